// How the page words dates, names and standings.
import locale
import text_search
import unicode
import ./rules/approval { Role }
import ./rules/changes { Change, Record }
import ./rules/cutoffs { Cause }
import ./rules/days { Day }
import ./rules/progress { Progress }
import ./rules/records { CourseId, InstallerId, Job, JobId, ModelId, Register, Route }
import ./rules/standing { Standing }

pub fn date(day: Day) -> Text { locale.date(day.date()) }

// The day that `date` words in this way, apart from capitals and outer spaces.
pub fn read_date(text: Str) -> Day? {
  typed = unicode.trim(text)
  [day, _, year] = typed.split(' ').list() else return none
  for month in 1..=12 {
    found = Day.read("{year}-{month.zero_pad(2)}-{day.pad_start(2, '0')}") else continue
    if text_search.equals_no_case(date(found), typed) { return found }
  }

  none
}

pub fn distance(day: Day, today: Day) -> Text {
  days = day.days_since(today).abs().with_noun("day", "days")
  if day < today { "{days} ago" } else if day > today { "In {days}" } else { "Today" }
}

// This is empty if there's neither a first day nor a last.
pub fn period(first: Day?, last: Day?) -> Text {
  match (first, last) {
    (some(start), some(end)) => "from {date(start)} to {date(end)}"
    (some(start), none) => "from {date(start)}"
    (none, some(end)) => "until {date(end)}"
    (none, none) => ""
  }
}

// Goes after a route's name, to tell it from others of that name.
pub fn route_dates(route: Route) -> Text {
  dates = period(route.first_day, route.last_day)
  if dates.is_empty() { "" } else { " ({dates})" }
}

// A few words to go under a status.
pub fn standing_detail(standing: Standing) -> Text {
  match standing.status {
    :approved => approval_end(standing)
    :left => ""
    _ if standing.is_approved_next_day() => "approved the next day"
    else => if standing.routes.first() is some(nearest) {
      "needs {steps(nearest)}"
    } else if standing.has_routes {
      "no open route"
    } else {
      "no route yet"
    }
  }
}

fn approval_end(standing: Standing) -> Text {
  last = standing.approved_until() else return "no end date"
  if not standing.ends_soon() { return "until {date(last)}" }
  days_left = last.days_since(standing.day)
  if days_left == 0 { "last day" } else { "ends in {days_left.with_noun("day", "days")}" }
}

pub fn steps(progress: Progress) -> Text {
  var parts = List<Text>()
  courses = progress.missing_courses.size
  if courses > 0 { parts.push(courses.with_noun("course", "courses")) }
  if progress.jobs_needed > 0 { parts.push(progress.jobs_needed.with_noun("job", "jobs")) }
  parts.join(", ")
}

// A sentence that reads the same before the change and after it.
pub fn cause(cause: Cause) -> Text {
  match cause {
    :ended(route) | :missed(route) => {
      last = route.last_day else panic("only a route with a last day closes")
      keeping = match route.keeping {
        :not_at_all => "isn't kept"
        :through(end) if cause is :ended(_) => "only kept through {date(end)}"
        else => "only kept by those who meet it on that day"
      }

      "The route “{route.name}” is closed after {date(last)}, and {keeping}."
    }
    :shorter_limit(change) => {
      days = change.practice_days else panic("never lapsing isn't a shorter limit")
      "The practice limit is shortened to {days.with_noun("day", "days")} from {date(change.from)}."
    }
  }
}

pub fn person(register: Register, id: InstallerId) -> Text {
  register.installer(id)?.name else "Someone"
}

pub fn people(register: Register, ids: [InstallerId]) -> Text {
  short_list(ids.map(id => person(register, id)))
}

const max_listed = 5

// Names the first few of a long list, and counts the rest.
pub fn short_list(items: [Text]) -> Text {
  var named: List<Text> = copy items[..min(items.size, max_listed)]
  if items.size > named.size { named.push("{items.size - named.size} more") }
  locale.list(named)
}

pub fn model(register: Register, id: ModelId) -> Text { register.model(id)?.name else "A model" }

pub fn course(register: Register, id: CourseId) -> Text {
  register.course(id)?.name else "A course"
}

pub fn job(register: Register, id: JobId) -> Text {
  job_name(register, register.job(id) else return "A job")
}

pub fn job_name(register: Register, job: Job) -> Text {
  if job.return_to is none { return job.number }
  "{job.number}, visit {register.visit_number(job)}"
}

pub table role(role: Role) -> Str {
  :trainee    => "fitted under supervision"
  :alone      => "fitted alone"
  :supervisor => "supervised others"
}

pub fn change(register: Register, change: Change) -> Text {
  match change {
    :save(it) => "Saved {record(register, it)}"
    :remove(it) => "Deleted {record(register, it)}"
    :revise(owner, it, revision) =>
      "Changed {model(register, owner)}'s route “{it.name}” from {date(revision.from)}"
  }
}

pub fn record(register: Register, record: Record) -> Text {
  match record {
    :course(it) => "the course {it.name}"
    :model(it) => "the model {it.name}"
    :route(owner, it) => "the route “{it.name}” to {model(register, owner)}{route_dates(it)}"
    :limit(owner, it) => "the practice limit for {model(register, owner)} from {date(it.from)}"
    :installer(it) => it.name
    :certificate(holder, it) =>
      "{person(register, holder)}'s {course(register, it.course)} certificate"
    :job(it) => "job {job_name(register, it)}"
  }
}

pub fn record_list(register: Register, listed: [Record]) -> Text {
  short_list(listed.map(it => record(register, it)))
}
