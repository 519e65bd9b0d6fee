// What must be true of any register that the page keeps, whether it was edited, saved or restored.
import unicode
import ./days { Day }
import ./records { Installer, InstallerId, Job, Model, ModelId, Register, Route }

part validity

pub table Refusal      | message: Str {
  repeated_id          | "Two records have the same id."
  repeated_name        | "That name is already in the register."
  repeated_number      | "That job number is already in the register, and a job only counts once."
  twice_at_site        | "That fitter already has this model at this site on this day. If it's a second charger, say so in the site."
  missing_record       | "This refers to a record that's no longer in the register."
  out_of_date          | "This record has been changed or deleted since the form was opened. Cancel, and open it again."
  has_jobs             | "There are jobs that name this record, so it has to stay."
  course_in_use        | "A route or a certificate names this course, so it has to stay."
  expires_before_issue | "A certificate can't expire before it's issued."
  issued_in_future     | "A certificate can't be issued in the future."
  done_in_future       | "A job can't be completed in the future. Book it instead."
  date_out_of_range    | "Every date has to be from 1980 to 2099. Check this computer's date."
  empty_route          | "A route needs a course or a supervised job, or it would approve everyone."
  rule_out_of_range    | "A route's or a limit's dates have to be from 1980 to 2099."
  closes_before_open   | "A route's last day can't be before its first."
  revised_too_soon     | "The route's last day would be before its first. Choose a later date, or edit the route to correct all its days."
  already_closed       | "This route already has a last day, so it can't be changed from a date."
  keeping_too_short    | "Keeping can't end before the route's last day."
  overlapping_routes   | "Two routes with the same name can't be open on the same day."
  repeated_limit       | "A model can't have two practice limits from the same date."
  return_too_soon      | "A return visit has to be after the job's own day."
  returns_on_one_day   | "A job can't have two visits on one day."
  return_differs       | "A return visit has to have its job's number, model and site."
  twice_on_visit_day   | "On the day of a return visit, a fitter would have this model at this site twice. If it's a second charger, say so in the site."
  has_returns          | "This job has return visits, so it has to stay until they're deleted."
  no_fitter            | "Choose at least one fitter."
  listed_twice         | "Nobody can be on a job twice, so the supervisor can't be a fitter too."
}

pub fn check(register: Register) fails Refusal {
  claim succeeds == is_valid(register)
  claim if succeeds {
    every job in register.jobs { register.jobs.count(it => it.id == job.id) <= 1 }
  }

  check_list(register.courses, it => it.id, it => it.name)
  check_list(register.models, it => it.id, it => it.name)
  check_list(register.installers, it => it.id, it => it.name)
  for at, model in register.models {
    invariant register.models[..at].all(
      it => has_valid_routes(register, it) and has_valid_limits(it)
    )

    check_routes(register, model)
    check_limits(model)
  }

  for at, installer in register.installers {
    invariant register.installers[..at].all(it => has_valid_certificates(register, it))

    check_certificates(register, installer)
  }

  for at, job in register.jobs {
    invariant register.jobs[..at].all(it => is_valid_job(register, it))

    check_job(register, job)
  }

  if not are_distinct(register.jobs.map(job => job.id)) { fail Refusal.repeated_id }
  numbers = register.jobs.filter(it => it.return_to is none).map(it => unicode.name_key(it.number))
  if not are_distinct(numbers) { fail Refusal.repeated_number }

  check_return_visits(register.jobs)
  check_sites(register.jobs) catch _ {
    // The clash may be on a day that the form isn't showing.
    check_sites(register.jobs.filter(it => it.return_to is none))
    fail Refusal.twice_on_visit_day
  }

  check_days(register)
}

fn check_days(register: Register) {
  claim succeeds == has_readable_days(register)

  if register.jobs.any(job => is_unreadable(job.day)) { fail Refusal.date_out_of_range }
  for installer in register.installers {
    if is_unreadable(installer.last_day)
        or installer.certificates.any(it => is_unreadable(it.issued) or is_unreadable(it.expires)) {
      fail Refusal.date_out_of_range
    }
  }
}

fn is_unreadable(day: Day?) -> Bool { day is some(it) and not it.is_readable() }

fn check_list<T, Id: Key + Copy + Owned>(records: [T], id_of: fn(T) -> Id, name_of: fn(T) -> Text) {
  if not are_distinct(records.map(id_of)) { fail Refusal.repeated_id }
  if not are_distinct(records.map(it => unicode.name_key(name_of(it)))) {
    fail Refusal.repeated_name
  }
}

fn check_routes(register: Register, model: Model) {
  claim succeeds == has_valid_routes(register, model)

  if not are_distinct(model.routes.map(it => it.id)) { fail Refusal.repeated_id }
  for route in model.routes {
    check_dates(route)
    if route.courses.is_empty() and route.supervised_jobs == 0 { fail Refusal.empty_route }
    if not are_distinct(route.courses) { fail Refusal.repeated_id }
    if route.courses.any(id => register.course(id) is none) { fail Refusal.missing_record }
  }

  for at, route in model.routes {
    if model.routes[..at].any(it => clash(it, route)) { fail Refusal.overlapping_routes }
  }
}

fn check_dates(route: Route) {
  claim succeeds == has_valid_dates(route)

  if is_unreadable(route.first_day)
      or is_unreadable(route.last_day)
      or (route.keeping is :through(it) and is_unreadable(it)) {
    fail Refusal.rule_out_of_range
  }

  last = route.last_day else return
  if not route.has_opened_by(last) { fail Refusal.closes_before_open }
  if route.keeping is :through(end) and end < last { fail Refusal.keeping_too_short }
}

fn clash(one: Route, other: Route) -> Bool {
  not (one.first_day is some(first) and other.has_closed_by(first))
    and not (other.first_day is some(start) and one.has_closed_by(start))
    and unicode.name_key(one.name) == unicode.name_key(other.name)
}

fn check_limits(model: Model) {
  claim succeeds == has_valid_limits(model)

  if not are_distinct(model.limit_changes.map(it => it.id)) { fail Refusal.repeated_id }
  if not are_distinct(model.limit_changes.map(it => it.from)) { fail Refusal.repeated_limit }
  if model.limit_changes.any(it => is_unreadable(it.from)) { fail Refusal.rule_out_of_range }
}

fn check_certificates(register: Register, installer: Installer) {
  claim succeeds == has_valid_certificates(register, installer)

  if not are_distinct(installer.certificates.map(it => it.id)) { fail Refusal.repeated_id }
  for it in installer.certificates {
    if register.course(it.course) is none { fail Refusal.missing_record }
    if it.expires is some(last) and last < it.issued { fail Refusal.expires_before_issue }
  }
}

fn check_job(register: Register, job: Job) {
  claim succeeds == is_valid_job(register, job)

  crew = job.crew()
  if job.fitters.is_empty() { fail Refusal.no_fitter }
  if crew.size < job.fitters.size + (if job.supervisor is none { 0 } else { 1 }) {
    fail Refusal.listed_twice
  }

  if register.model(job.model) is none or crew.any(id => register.installer(id) is none) {
    fail Refusal.missing_record
  }
}

fn check_return_visits(jobs: [Job]) {
  proved require has_no_repeats(jobs.map(it => it.id))
  claim succeeds == has_valid_return_visits(jobs)

  visits = jobs.filter(it => it.return_to is not none)
  if visits.is_empty() { return }

  by_id = Map.of(jobs, it => (it.id, copy it))
  for visit in visits {
    job = by_id.get(visit.return_to else panic("it's a return visit"))
      else fail Refusal.missing_record
    if job.return_to is not none { fail Refusal.missing_record }
    if visit != visit.following(job) { fail Refusal.return_differs }
    if visit.day <= job.day { fail Refusal.return_too_soon }
  }

  if not are_distinct(visits.map(it => (it.return_to, it.day))) { fail Refusal.returns_on_one_day }
}

// One installation that's entered under two numbers would otherwise count twice.
fn check_sites(jobs: [Job]) {
  proved require every job in jobs { has_no_repeats(job.fitters) }
  claim succeeds == has_nobody_twice_at_site(jobs)

  attendances = jobs
    .filter(job => not job.site.is_blank())
    .flat_map(
      job => job.fitters.map(fitter => (fitter, job.day, job.model, unicode.name_key(job.site)))
    )
  prove attendances == all_attendances(jobs)
  proof attendances_repeat_when_jobs_do(jobs)
  if not are_distinct(attendances) { fail Refusal.twice_at_site }
}

// The other supervised jobs that may be this same installation. A site can be left blank or spelled
// two ways, and a trainee may really fit two in a day, so only the office can tell.
pub fn possible_repeats(jobs: [Job], job: Job) -> List<Job> {
  if job.supervisor is none { return [] }
  jobs.filter(
    other => (other.return_to else other.id) != (job.return_to else job.id)
      and (other.day, other.model) == (job.day, job.model)
      and other.supervisor is not none
      and other.fitters.any(fitter => job.fitters.has(fitter))
  )
}

fn are_distinct<K: Key + Copy + Owned>(keys: [K]) -> Bool {
  claim result == has_no_repeats(keys)
  claim if result {
    every it in keys { keys.count(other => other == it) <= 1 }
  }

  var seen = Set<K>()
  for at, it in keys {
    invariant every other: K { seen.has(other) == keys[..at].has(other) }

    if seen.has(it) { return false }
    seen.add(it)
  }

  true
}
