// A slow, plain model of the README's rules, which calls none of the code that it's compared with.
// It lives through each day in turn, and keeps a tally for each person.
import ./days { Day }
import ./findings { Verdict }
import ./random_firms { all_days, today }
import ./records { Installer, InstallerId, Job, Model, ModelId, Register, Route, RouteId }
import ./standing { Status }

data Tally {
  supervised: Int = 0,
  last_practice: Day? = none,
  kept: List<RouteId> = [],
  // The numbers of the jobs that they've been supervised on.
  numbers: List<Text> = [],
}

// Where someone stands as a day begins.
pub data Morning { status: Status, supervised: Int, routes: List<RouteId> }

pub type Diary { mornings: Map<(ModelId, InstallerId, Day), Morning> }

pub fn Diary.new(firm: Register, counts_bookings: Bool = false) -> Diary {
  var diary = Diary { mornings: Map() }
  worked = firm.jobs.filter(
    job => (job.is_done and job.day <= today) or (counts_bookings and job.day >= today)
  )
  for model in firm.models {
    var tallies = Map.of(firm.installers, it => (it.id, Tally {}))
    var limit = model.practice_days
    for day in all_days {
      for change in model.limit_changes {
        if change.from == day { limit = change.practice_days }
      }

      for it in firm.installers {
        edit tally = tallies.get(it.id) else panic("everyone has a tally")
        routes = model.routes.filter(
          route => (route.first_day else day) <= day <= (route.last_day else day)
            or tally.kept.has(route.id)
        )
        rules = Model { ..model, routes, practice_days: limit }
        diary.mornings[(model.id, it.id, day)] = Morning {
          status: status(firm, rules, it, tally, day),
          supervised: tally.supervised,
          routes: routes.map(route => route.id),
        }

        for route in routes { settle_keeping(firm, rules, route, it, edit tally, day) }
      }

      jobs = worked.filter(job => job.model == model.id and job.day == day)
      for person, edit tally in tallies { diary.count_day(jobs, person, edit tally) }
    }
  }

  diary
}

// A route is handed out on its last day, before that day's jobs, and taken back when keeping ends.
fn settle_keeping(
  firm: Register,
  model: Model,
  route: Route,
  installer: Installer,
  edit tally: Tally,
  day: Day,
) {
  if route.last_day == day and route.keeping != :not_at_all {
    staying = Installer { ..installer, last_day: none }
    if status(firm, Model { ..model, routes: [route] }, staying, tally, day) == :approved {
      tally.kept.push(route.id)
    }
  }

  if route.keeping == :through(day) { tally.kept.retain(it => it != route.id) }
}

fn Diary.count_day(self, jobs: [Job], person: InstallerId, edit tally: Tally) {
  var watched = List<Job>()
  for job in jobs {
    is_watched = job.supervisor is some(supervisor) and @approves(job, supervisor)
    is_fitter = job.fitters.has(person)
    if is_fitter and is_watched { watched.push(job) }
    if (is_fitter or job.supervisor == person) and (is_watched or @approves(job, person)) {
      tally.last_practice = job.day
    }
  }

  // Going back to a job adds nothing, and nor does a new job that may be that visit.
  gone_back = watched.filter(job => tally.numbers.has(job.number))
  var sites = Set<Text>()
  for job in watched {
    may_be_one = job.return_to is none
      and gone_back.any(it => site_of(job) == "" or site_of(job) == site_of(it))
    if not gone_back.has(job) and not may_be_one { sites.add(site_of(job)) }
    tally.numbers.push(job.number)
  }

  // Once for each different site that they name, or once if none names a site.
  named = sites.size - Int(sites.has(""))
  tally.supervised += if named > 0 { named } else { sites.size }
}

fn site_of(job: Job) -> Text { job.site.lower_ascii().replace(" ", "") }

// The model has just that day's limit, and the routes that this installer can use.
fn status(firm: Register, model: Model, installer: Installer, tally: Tally, day: Day) -> Status {
  if day > (installer.last_day else day) { return :left }
  passed = installer.certificates.filter(it => it.issued <= day and it.issued <= today)
  valid = passed.filter(it => day <= (it.expires else day)).map(it => it.course)
  hands_on = firm.courses.filter(it => it.is_hands_on).map(it => it.id)
  var by_route = List<Status>()
  for route in model.routes {
    var practice = passed
      .filter(it => route.courses.has(it.course) and hands_on.has(it.course))
      .map(it => it.issued)
    if tally.last_practice is some(last) { practice.push(last) }
    if tally.supervised < route.supervised_jobs { continue }
    if route.courses.any(course => passed.all(it => it.course != course)) { continue }
    if model.practice_days is not none and practice.is_empty() { continue }

    if route.courses.any(course => not valid.has(course)) {
      by_route.push(:expired)
    } else if model.practice_days is some(limit)
        and practice.all(it => Int(day) - Int(it) > limit) {
      by_route.push(:lapsed)
    } else {
      by_route.push(:approved)
    }
  }

  for best in [Status.approved, :lapsed, :expired] {
    if by_route.has(best) { return best }
  }

  if tally.supervised > 0 { :training } else { :unapproved }
}

pub fn Diary.on(self, model: ModelId, person: InstallerId, day: Day) -> Morning {
  @mornings.get((model, person, day)) else panic("the diary has each of a random firm's days")
}

fn Diary.approves(self, job: Job, person: InstallerId) -> Bool {
  @on(job.model, person, job.day).status == :approved
}

fn Diary.covers(self, job: Job) -> Bool {
  fitters = job.fitters.map(it => @on(job.model, it, job.day).status)
  supervisor = job.supervisor.map(it => @on(job.model, it, job.day).status)
  if fitters.has(:left) or supervisor is some(:left) { return false }
  supervisor is some(:approved) or fitters.all(it => it == :approved)
}

// Each job's verdict, in the register's order.
pub fn verdicts(firm: Register) -> List<Verdict> {
  (recorded, forecast) = (Diary(firm), Diary(firm, counts_bookings: true))
  firm.jobs.map(job => {
    if job.is_done and job.day <= today {
      return if recorded.covers(job) { Verdict.done } else { Verdict.irregular }
    }

    if job.day < today { return Verdict.overdue }
    if recorded.covers(job) { return Verdict.covered }
    if forecast.covers(job) { Verdict.dependent } else { Verdict.uncovered }
  })
}

pub fn name(firm: Register, job: Job) -> Text {
  days = firm.jobs.filter(it => it.number == job.number).map(it => it.day).sorted()
  at = days.find(job.day) else panic("the job is in the firm")
  if at == 0 { job.number } else { "{job.number}, visit {at + 1}" }
}
