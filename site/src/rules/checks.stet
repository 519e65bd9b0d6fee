// What must be true of any register that the page keeps, whether it was edited, saved or restored.
import unicode
import ./days { Day }
import ./records { Installer, InstallerId, Job, Model, ModelId, Register, Route }

part check_stages
part validity

// A form gives any of these messages, and most are worded for the record that it shows. So Restore
// only gives those that are marked, unless a return visit is to blame (`Problem.reason`).
pub table Refusal      | restore_gives: Bool | message: Str {
  repeated_id          | false               | "Two records have the same id."
  repeated_name        | false               | "That name is already in the register."
  repeated_number      | false               | "That job number is already in the register, and a job only counts once."
  twice_at_site        | false               | "That fitter already has this model at this site on this day. If it's a second charger, say so in the site."
  missing_record       | false               | "This refers to a record that's no longer in the register."
  out_of_date          | false               | "This record has been changed or deleted since the form was opened. Cancel, and open it again."
  has_jobs             | false               | "There are jobs that name this record, so it has to stay."
  course_in_use        | false               | "A route or a certificate names this course, so it has to stay."
  expires_before_issue | false               | "A certificate can't expire before it's issued."
  issued_in_future     | false               | "A certificate can't be issued in the future."
  done_in_future       | false               | "A job can't be completed in the future. Book it instead."
  date_out_of_range    | false               | "Every date has to be from 1980 to 2099. Check this computer's date."
  empty_route          | false               | "A route needs a course or a supervised job, or it would approve everyone."
  rule_out_of_range    | false               | "A route's or a limit's dates have to be from 1980 to 2099."
  closes_before_open   | true                | "A route's last day can't be before its first."
  revised_too_soon     | false               | "The route's last day would be before its first. Choose a later date, or edit the route to correct all its days."
  already_closed       | false               | "This route already has a last day, so it can't be changed from a date."
  keeping_too_short    | true                | "Keeping can't end before the route's last day."
  overlapping_routes   | true                | "Two routes with the same name can't be open on the same day."
  repeated_limit       | true                | "A model can't have two practice limits from the same date."
  return_too_soon      | false               | "A return visit has to be after the job's own day."
  returns_on_one_day   | false               | "A job can't have two visits on one day."
  return_differs       | false               | "A return visit has to have its job's number, model and site."
  twice_on_visit_day   | false               | "On the day of a return visit, a fitter would have this model at this site twice. If it's a second charger, say so in the site."
  has_returns          | false               | "This job has return visits, so it has to stay until they're deleted."
  no_fitter            | false               | "Choose at least one fitter."
  listed_twice         | false               | "Nobody can be on a job twice, so the supervisor can't be a fitter too."
}

// Something that's wrong with a register, and whether it's down to a return visit.
pub data Fault { refusal: Refusal, is_in_visit: Bool = false }

// The parts of the check. A change is refused for the first that finds a fault.
type Stage = records | return_visits | sites | days

pub fn check(register: Register) fails Refusal {
  claim succeeds == is_valid(register)
  claim if succeeds {
    every job in register.jobs { register.jobs.count(it => it.id == job.id) <= 1 }
  }

  proof stages_make_whole_check(register)
  for at, stage in Stage.all {
    invariant Stage.all[..at].all(it => passes(register, it))

    if fault_at(register, stage) is some(fault) { fail fault.refusal }
  }
}

// The same check for a register that may have any number of faults, as a backup may. A return visit
// is only blamed if nothing else is wrong.
pub fn main_fault(register: Register) -> Fault? {
  claim (result is none) == is_valid(register)

  proof stages_make_whole_check(register)
  Stage.all.filter_map(stage => fault_at(register, stage)).min_by(it => it.is_in_visit)
}

fn fault_at(register: Register, stage: Stage) -> Fault? {
  claim (result is none) == passes(register, stage)

  match stage {
    :records => check_records(register) catch refusal { return Fault { refusal } }
    :return_visits => check_return_visits(register) catch refusal {
      return Fault { refusal, is_in_visit: true }
    }
    :sites => return site_fault(register.jobs)
    :days => check_days(register) catch refusal { return Fault { refusal } }
  }

  none
}

// Every record but the return visits.
fn check_records(register: Register) {
  check_list(register.courses, it => it.id, it => it.name)
  check_list(register.models, it => it.id, it => it.name)
  check_list(register.installers, it => it.id, it => it.name)
  for at, model in register.models {
    invariant register.models[..at].all(
      it => has_valid_routes(register, it) and has_valid_limits(it)
    )

    check_routes(register, model)
    check_limits(model)
  }

  for at, installer in register.installers {
    invariant register.installers[..at].all(it => has_valid_certificates(register, it))

    check_certificates(register, installer)
  }

  jobs = register.jobs.filter(it => it.return_to is none)
  check_jobs(register, jobs)
  if not are_distinct(jobs.map(it => it.id)) { fail Refusal.repeated_id }
  if not are_distinct(jobs.map(it => unicode.name_key(it.number))) { fail Refusal.repeated_number }
}

fn check_days(register: Register) {
  claim succeeds == has_readable_days(register)

  if register.jobs.any(job => is_unreadable(job.day)) { fail Refusal.date_out_of_range }
  for installer in register.installers {
    if is_unreadable(installer.last_day)
        or installer.certificates.any(it => is_unreadable(it.issued) or is_unreadable(it.expires)) {
      fail Refusal.date_out_of_range
    }
  }
}

fn is_unreadable(day: Day?) -> Bool { day is some(it) and not it.is_readable() }

fn check_list<T, Id: Key + Copy + Owned>(records: [T], id_of: fn(T) -> Id, name_of: fn(T) -> Text) {
  if not are_distinct(records.map(id_of)) { fail Refusal.repeated_id }
  if not are_distinct(records.map(it => unicode.name_key(name_of(it)))) {
    fail Refusal.repeated_name
  }
}

fn check_routes(register: Register, model: Model) {
  claim succeeds == has_valid_routes(register, model)

  if not are_distinct(model.routes.map(it => it.id)) { fail Refusal.repeated_id }
  for route in model.routes {
    check_dates(route)
    if route.courses.is_empty() and route.supervised_jobs == 0 { fail Refusal.empty_route }
    if not are_distinct(route.courses) { fail Refusal.repeated_id }
    if route.courses.any(id => register.course(id) is none) { fail Refusal.missing_record }
  }

  for at, route in model.routes {
    if model.routes[..at].any(it => clash(it, route)) { fail Refusal.overlapping_routes }
  }
}

fn check_dates(route: Route) {
  claim succeeds == has_valid_dates(route)

  if is_unreadable(route.first_day)
      or is_unreadable(route.last_day)
      or (route.keeping is :through(it) and is_unreadable(it)) {
    fail Refusal.rule_out_of_range
  }

  last = route.last_day else return
  if not route.has_opened_by(last) { fail Refusal.closes_before_open }
  if route.keeping is :through(end) and end < last { fail Refusal.keeping_too_short }
}

fn clash(one: Route, other: Route) -> Bool {
  not (one.first_day is some(first) and other.has_closed_by(first))
    and not (other.first_day is some(start) and one.has_closed_by(start))
    and unicode.name_key(one.name) == unicode.name_key(other.name)
}

fn check_limits(model: Model) {
  claim succeeds == has_valid_limits(model)

  if not are_distinct(model.limit_changes.map(it => it.id)) { fail Refusal.repeated_id }
  if not are_distinct(model.limit_changes.map(it => it.from)) { fail Refusal.repeated_limit }
  if model.limit_changes.any(it => is_unreadable(it.from)) { fail Refusal.rule_out_of_range }
}

fn check_certificates(register: Register, installer: Installer) {
  claim succeeds == has_valid_certificates(register, installer)

  if not are_distinct(installer.certificates.map(it => it.id)) { fail Refusal.repeated_id }
  for it in installer.certificates {
    if register.course(it.course) is none { fail Refusal.missing_record }
    if it.expires is some(last) and last < it.issued { fail Refusal.expires_before_issue }
  }
}

fn check_jobs(register: Register, jobs: [Job]) {
  claim succeeds == jobs.all(it => is_valid_job(register, it))

  for job in jobs { check_job(register, job) }
}

fn check_job(register: Register, job: Job) {
  claim succeeds == is_valid_job(register, job)

  crew = job.crew()
  if job.fitters.is_empty() { fail Refusal.no_fitter }
  if crew.size < job.fitters.size + (if job.supervisor is none { 0 } else { 1 }) {
    fail Refusal.listed_twice
  }

  if register.model(job.model) is none or crew.any(id => register.installer(id) is none) {
    fail Refusal.missing_record
  }
}

fn check_return_visits(register: Register) {
  visits = register.jobs.filter(it => it.return_to is not none)
  if visits.is_empty() { return }

  check_jobs(register, visits)
  by_id = Map.of(register.jobs, it => (it.id, copy it))
  if by_id.size < register.jobs.size { fail Refusal.repeated_id }
  for visit in visits {
    job = by_id.get(visit.return_to else panic("it's a return visit"))
      else fail Refusal.missing_record
    if job.return_to is not none { fail Refusal.missing_record }
    if visit != visit.following(job) { fail Refusal.return_differs }
    if visit.day <= job.day { fail Refusal.return_too_soon }
  }

  if not are_distinct(visits.map(it => (it.return_to, it.day))) { fail Refusal.returns_on_one_day }
}

// One installation that's entered under two numbers would otherwise count twice. A clash with a
// return visit has its own refusal, since it may be on a day that the form isn't showing.
fn site_fault(jobs: [Job]) -> Fault? {
  claim (result is none) == has_no_repeats(all_attendances(jobs))

  on_jobs = attendances(jobs)
  on_visits = attendances(jobs, of_visits: true)
  proof visits_may_come_last(jobs)
  at = try first_repeat(on_jobs + on_visits)
  if at < on_jobs.size { return Fault { refusal: :twice_at_site } }
  Fault { refusal: :twice_on_visit_day, is_in_visit: true }
}

// Each fitter at each named site, on the jobs' own days or else on their return visits.
fn attendances(jobs: [Job], of_visits: Bool = false) -> List<(InstallerId, Day, ModelId, Text)> {
  claim result == all_attendances(jobs.filter(job => (job.return_to is not none) == of_visits))

  named = jobs.filter(job => (job.return_to is not none) == of_visits and not job.site.is_blank())
  found = named.flat_map(
    job => job.fitters.map(fitter => (fitter, job.day, job.model, unicode.name_key(job.site)))
  )
  prove found == named.flat_map(job => attendances_of(job))
  proof one_filter_does_for_two(jobs, of_visits)
  found
}

// The other supervised jobs that may be this same installation. A site can be left blank or spelled
// two ways, and a trainee may really fit two in a day, so only the office can tell.
pub fn possible_repeats(jobs: [Job], job: Job) -> List<Job> {
  if job.supervisor is none { return [] }
  jobs.filter(
    other => (other.return_to else other.id) != (job.return_to else job.id)
      and (other.day, other.model) == (job.day, job.model)
      and other.supervisor is not none
      and other.fitters.any(fitter => job.fitters.has(fitter))
  )
}

fn are_distinct<K: Key + Copy + Owned>(keys: [K]) -> Bool {
  claim result == has_no_repeats(keys)
  claim if result {
    every it in keys { keys.count(other => other == it) <= 1 }
  }

  first_repeat(keys) is none
}

// The position of the first key that's the same as an earlier one.
fn first_repeat<K: Key + Copy + Owned>(keys: [K]) -> Int? {
  claim (result is none) == has_no_repeats(keys)
  claim if result is none {
    every it in keys { keys.count(other => other == it) <= 1 }
  }

  var seen = Set<K>()
  for at, it in keys {
    invariant every other: K { seen.has(other) == keys[..at].has(other) }

    if seen.has(it) { return at }
    seen.add(it)
  }

  none
}
