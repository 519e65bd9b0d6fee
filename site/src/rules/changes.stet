// The ways in which the office can change its register.
import ./checks { Refusal }
import ./days { Day }
import ./findings
import ./records {
  Certificate, Course, Installer, InstallerId, Job, LimitChange, Model, ModelId, Register, Revision,
  Route,
}

part outcome

pub type Record =
  | course(Course)
  | model(Model)
  | route(model: ModelId, route: Route)
  | limit(model: ModelId, change: LimitChange)
  | installer(Installer)
  | certificate(holder: InstallerId, certificate: Certificate)
  | job(Job)

// Saving replaces the record that has the same id, or adds one if there's none. Revising a route
// closes it, and opens its successor the next day.
pub type Change =
  | save(Record)
  | remove(Record)
  | revise(model: ModelId, route: Route, revision: Revision)

// `seen` is the record as it was shown to whoever made the change, or none if they're adding one.
pub fn apply(take register: Register, change: Change, seen: Record?, today: Day) -> Register
    fails Refusal {
  claim if succeeds {
    checks.is_valid(result) and is_outcome(old register, change, result)
  }

  claim if succeeds and has_nothing_after(old register, today) { has_nothing_after(result, today) }

  claim if succeeds and starts_on(old register, change) is some(from) {
    findings.have_same_past(old register, result, from)
  }

  // Nobody overwrites a correction that they haven't seen, or brings back a deleted record.
  claim if succeeds and seen is some(it) { has_record(old register, it) }

  if seen is some(it) and not is_up_to_date(register, it) { fail Refusal.out_of_date }
  match change {
    :save(record) => save(edit register, record, today)
    :remove(record) => remove(edit register, record)
    :revise(owner, route, revision) => revise(edit register, owner, route, revision)
  }

  checks.check(register)
  register
}

// The jobs that are completed and the certificates that are issued after today. No change can add
// one, but a backup may have some, and so may a register that was saved under a wrong clock.
pub fn future_records(register: Register, today: Day) -> List<Record> {
  claim result.is_empty() == has_nothing_after(register, today)

  jobs = register.jobs.filter(job => job.is_done and job.day > today).map(job => Record.job(job))
  certificates = register.installers.flat_map(
    holder => holder.certificates
      .filter(it => it.issued > today)
      .map(it => Record.certificate(holder.id, it))
  )
  jobs + certificates
}

pub spec fn has_nothing_after(register: Register, today: Day) -> Bool {
  (every job in register.jobs {
    if job.is_done { job.day <= today }
  })
    and every installer in register.installers {
      every it in installer.certificates { it.issued <= today }
    }
}

// A change to a route, a limit or a certificate doesn't put its owner out of date.
fn is_up_to_date(register: Register, record: Record) -> Bool {
  match record {
    :course(it) => register.course(it.id) == it
    :model(it) => register.model(it.id) is some(now)
      and now == Model { ..it, routes: now.routes, limit_changes: now.limit_changes }
    :route(owner, it) => register.model(owner) is some(model) and model.routes.has(it)
    :limit(owner, it) => register.model(owner) is some(model) and model.limit_changes.has(it)
    :installer(it) => register.installer(it.id) is some(now)
      and now == Installer { ..it, certificates: now.certificates }
    :certificate(holder, it) =>
      register.installer(holder) is some(installer) and installer.certificates.has(it)
    :job(it) => register.job(it.id) == it
  }
}

// A model's routes and changes of limit, and an installer's certificates, are saved one by one, so
// saving their owner leaves them as they are.
fn save(edit register: Register, record: Record, today: Day) {
  claim succeeds == can_be_saved(old register, record, today)
  claim if succeeds { is_outcome(old register, :save(record), register) }
  claim if succeeds and starts_on(old register, :save(record)) is some(from) {
    findings.have_same_past(old register, register, from)
  }

  match record {
    :course(course) => put(edit register.courses, course, it => it.id == course.id)
    :model(model) => {
      routes = copy (register.model(model.id)?.routes else [])
      limit_changes = copy (register.model(model.id)?.limit_changes else [])
      put(edit register.models, Model { ..model, routes, limit_changes }, it => it.id == model.id)
    }
    :route(owner, route) => {
      at = register.models.find_where(it => it.id == owner) else fail Refusal.missing_record
      put(edit register.models[at].routes, route, it => it.id == route.id)
    }
    :limit(owner, change) => {
      at = register.models.find_where(it => it.id == owner) else fail Refusal.missing_record
      put(edit register.models[at].limit_changes, change, it => it.id == change.id)
    }
    :installer(installer) => {
      certificates = copy (register.installer(installer.id)?.certificates else [])
      put(
        edit register.installers,
        Installer { ..installer, certificates },
        it => it.id == installer.id,
      )
    }
    :certificate(holder, certificate) => {
      if certificate.issued > today { fail Refusal.issued_in_future }
      at = register.installers.find_where(it => it.id == holder) else fail Refusal.missing_record
      put(edit register.installers[at].certificates, certificate, it => it.id == certificate.id)
    }
    :job(job) => {
      if job.is_done and job.day > today { fail Refusal.done_in_future }
      for edit it in register.jobs {
        if it.return_to == job.id { it = it.following(job) }
      }

      put(edit register.jobs, job, it => it.id == job.id)
    }
  }
}

fn revise(edit register: Register, owner: ModelId, route: Route, revision: Revision) {
  claim if succeeds { is_revised(old register, owner, route, revision, register) }
  claim if succeeds {
    findings.have_same_past(old register, register, revision.from)
  }

  if route.last_day is not none { fail Refusal.already_closed }
  if not revision.from.is_readable() { fail Refusal.rule_out_of_range }
  if not route.has_opened_by(revision.from.plus(-1)) { fail Refusal.revised_too_soon }
  model = register.models.find_where(it => it.id == owner) else fail Refusal.missing_record
  edit routes = register.models[model].routes
  at = routes.find(route) else fail Refusal.out_of_date
  routes[at] = route.closed_for(revision)
  routes.insert(at + 1, route.successor(revision))
}

fn put<T>(edit records: List<T>, take record: T, is_same: fn(T) -> Bool) {
  if records.find_where(is_same) is some(at) { records[at] = record } else { records.push(record) }
}

fn remove(edit register: Register, record: Record) {
  claim fails == is_named(old register, record)
  claim if succeeds { is_outcome(old register, :remove(record), register) }

  match record {
    :course(course) => {
      if is_in_use(register, course) { fail Refusal.course_in_use }
      register.courses.retain(it => it.id != course.id)
    }
    :model(model) => {
      if register.jobs.any(job => job.model == model.id) { fail Refusal.has_jobs }
      register.models.retain(it => it.id != model.id)
    }
    :route(owner, route) => for edit model in register.models {
      if model.id == owner { model.routes.retain(it => it.id != route.id) }
    }
    :limit(owner, change) => for edit model in register.models {
      if model.id == owner { model.limit_changes.retain(it => it.id != change.id) }
    }
    :installer(installer) => {
      if register.jobs.any(job => job.involves(installer.id)) { fail Refusal.has_jobs }
      register.installers.retain(it => it.id != installer.id)
    }
    :certificate(holder, certificate) => for edit installer in register.installers {
      if installer.id == holder { installer.certificates.retain(it => it.id != certificate.id) }
    }
    :job(job) => {
      if register.jobs.any(it => it.return_to == job.id) { fail Refusal.has_returns }
      register.jobs.retain(it => it.id != job.id)
    }
  }
}

fn is_in_use(register: Register, course: Course) -> Bool {
  register.models.any(model => model.routes.any(route => route.courses.has(course.id)))
    or register.installers.any(person => person.certificates.any(it => it.course == course.id))
}
