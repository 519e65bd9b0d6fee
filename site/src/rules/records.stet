// What the office writes down. No approval is stored here: ledger.stet works them all out.
import json { Json }
import unicode
import ./days { Day }

pub type InstallerId = distinct Int
pub type CertificateId = distinct Int
pub type CourseId = distinct Int
pub type ModelId = distinct Int
pub type RouteId = distinct Int
pub type LimitChangeId = distinct Int
pub type JobId = distinct Int

pub const max_job_count = 99
pub const max_practice_days = 3650

pub type Name = Text where not it.is_blank(), "Fill this in."
pub type JobCount = Int where 0 <= it <= max_job_count
pub type PracticeDays = Int where 1 <= it <= max_practice_days

pub data Course {
  key id: CourseId,
  name: Name,
  // Passing a hands-on course counts as practice, on the routes that ask for it.
  is_hands_on: Bool = false,
}

// A certificate is valid on the day that it's issued, and still valid on the day that it expires.
pub data Certificate {
  key id: CertificateId,
  course: CourseId,
  issued: Day,
  expires: Day? = none,
  reference: Text = "",
}

pub data Installer {
  key id: InstallerId,
  name: Name,
  team: Text = "",
  last_day: Day? = none,
  certificates: List<Certificate> = [],
}

// How long a closed route is kept by those who met it on its last day.
pub type Keeping = for_good | through(Day) | not_at_all

// One of the firm's ways to be approved for a model. It's open on both its first day and its last.
pub data Route {
  key id: RouteId,
  name: Name,
  courses: List<CourseId>,
  supervised_jobs: JobCount,
  first_day: Day? = none,
  last_day: Day? = none,
  keeping: Keeping = :for_good,
}

// A route's new requirements from a day on.
pub data Revision {
  from: Day,
  // How long the old route is kept.
  keeping: Keeping,
  // These are the new route's.
  id: RouteId,
  courses: List<CourseId>,
  supervised_jobs: JobCount,
}

// A model's practice limit from a day on, until its next change.
pub data LimitChange { key id: LimitChangeId, from: Day, practice_days: PracticeDays? = none }

pub data Model {
  key id: ModelId,
  name: Name,
  description: Text = "",
  // Approval lapses after this many days without practice. With none, it never does. This is the
  // first limit, so ask `limit_on` for a day's.
  practice_days: PracticeDays? = none,
  routes: List<Route> = [],
  // These may be in any order.
  limit_changes: List<LimitChange> = [],
}

// An installation of one model, which is booked until it's done. A return visit is a Job too, so
// every rule about a job's day and crew covers it.
pub data Job {
  key id: JobId,
  number: Name,
  day: Day,
  model: ModelId,
  site: Text = "",
  fitters: List<InstallerId>,
  supervisor: InstallerId? = none,
  is_done: Bool,
  // The job that this is a return visit to, whose number, model and site it has.
  return_to: JobId? = none,
}

pub data Register {
  courses: List<Course>,
  models: List<Model>,
  installers: List<Installer>,
  jobs: List<Job>,
}

pub Register is Json

pub fn Register.new() -> Register {
  Register { courses: [], models: [], installers: [], jobs: [] }
}

pub fn Register.course(self, id: CourseId) -> read Course? {
  @courses.first_where(it => it.id == id)
}

pub fn Register.model(self, id: ModelId) -> read Model? { @models.first_where(it => it.id == id) }

pub fn Register.installer(self, id: InstallerId) -> read Installer? {
  @installers.first_where(it => it.id == id)
}

pub fn Register.job(self, id: JobId) -> read Job? { @jobs.first_where(it => it.id == id) }

// Which visit to its job this is, in date order. It needn't have been saved yet.
pub fn Register.visit_number(self, job: Job) -> Int {
  if job.return_to is none { return 1 }
  2 + @jobs.count(it => it.return_to == job.return_to and it.day < job.day and it.id != job.id)
}

pub fn Model.limit_on(self, day: Day) -> PracticeDays? {
  claim if @limit_changes.all(it => it.from > day) {
    result == @practice_days
  } else {
    any latest in @limit_changes {
      result == latest.practice_days
        and latest.from <= day
        and every it in @limit_changes { not (latest.from < it.from <= day) }
    }
  }

  latest =
    @limit_changes.filter(it => it.from <= day).max_by(it => it.from) else return @practice_days
  latest.practice_days
}

pub fn Route.has_opened_by(self, day: Day) -> Bool { (@first_day else day) <= day }

pub fn Route.has_closed_by(self, day: Day) -> Bool { @last_day is some(last) and last < day }

pub fn Route.is_open_on(self, day: Day) -> Bool { @has_opened_by(day) and not @has_closed_by(day) }

// The last day on which it approves even those who keep it, if there is one.
pub fn Route.kept_until(self) -> Day? {
  last = try @last_day
  match @keeping {
    :for_good => none
    :through(end) => end
    :not_at_all => last
  }
}

pub fn Route.closed_for(self, revision: Revision) -> Route {
  Route { ..self, last_day: revision.from.plus(-1), keeping: revision.keeping }
}

pub fn Route.successor(self, revision: Revision) -> Route {
  Revision { from, id, courses, supervised_jobs, .. } = revision
  Route {
    id,
    name: @name,
    courses,
    supervised_jobs,
    first_day: from,
    last_day: none,
    keeping: :for_good,
  }
}

pub fn Certificate.is_valid_on(self, day: Day) -> Bool {
  @issued <= day and not (@expires is some(last) and last < day)
}

pub fn Installer.has_left_by(self, day: Day) -> Bool { @last_day is some(last) and last < day }

pub fn Installer.holds(self, course: CourseId, day: Day) -> Bool {
  @certificates.any(it => it.course == course and it.is_valid_on(day))
}

// A certificate can be saved ahead of its day if the clock was wrong. Until then it counts for
// nothing.
pub fn Installer.as_of(self, today: Day) -> Installer {
  Installer { ..self, certificates: @certificates.filter(it => it.issued <= today) }
}

// A job can be marked as done ahead of its day if the clock was wrong. It's still only a booking.
pub fn Job.is_completed(self, today: Day) -> Bool { @is_done and @day <= today }

// A booking whose day has passed can't be relied on, since nobody has said that it went ahead.
pub fn Job.is_expected(self, today: Day) -> Bool { not @is_completed(today) and @day >= today }

// A forecast supposes that each booking from today on goes ahead.
pub fn Job.is_in_forecast(self, today: Day) -> Bool { @is_completed(today) or @is_expected(today) }

// Sites that differ only in capitals or spaces, even invisible ones, have the same key.
pub fn Job.site_key(self) -> Text? {
  claim (result is none) == @site.is_blank()

  if @site.is_blank() { return none }
  name = unicode.name_key(@site)
  unicode.split_where(name, it => it.is_space() or unicode.is_default_ignorable(it)).join("")
}

// The same visit, with what it takes from its job.
pub fn Job.following(take self, job: Job) -> Job {
  Job { ..self, number: job.number, model: job.model, site: job.site }
}

pub fn Job.involves(self, person: InstallerId) -> Bool {
  @fitters.has(person) or @supervisor == person
}

// Everyone on the job, once each, even if they're listed twice.
pub fn Job.crew(self) -> List<InstallerId> {
  claim every person: InstallerId { result.has(person) == @involves(person) }
  claim every at in 0..result.size { not result[..at].has(result[at]) }
  claim (result.size >= @fitters.size + Int(@supervisor is not none))
    == (@fitters.all_distinct(it => it) and not @fitters.any(it => it == @supervisor))

  var crew = List<InstallerId>()
  if @supervisor is some(supervisor) { crew.push(supervisor) }
  for fitter in @fitters {
    if not crew.has(fitter) { crew.push(fitter) }
  }

  crew
}

// The same job with another supervisor, who stops being a fitter if they were one.
pub fn Job.supervised_by(self, person: InstallerId) -> Job {
  claim result == Job { ..self, supervisor: person, fitters: result.fitters }
  claim every it: InstallerId {
    result.fitters.has(it) == (@fitters.has(it) and it != person)
  }

  Job { ..self, supervisor: person, fitters: @fitters.filter(fitter => fitter != person) }
}
