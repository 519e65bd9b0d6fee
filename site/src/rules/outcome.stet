// What a change has to do to the register, and all that it has to leave alone.
part of changes

pub spec fn is_outcome(before: Register, change: Change, after: Register) -> Bool {
  match change {
    :save(:job(job)) => is_job_saved(before, job, after)
    :save(record) => has_record(after, record) and every other: Record {
      is_same_record(other, record) or has_record(after, other) == has_record(before, other)
    }
    :remove(record) => every other: Record {
      has_record(after, other)
        == (has_record(before, other)
          and not is_same_record(other, record)
          and not belongs_to(other, record))
    }
    :revise(owner, route, revision) => is_revised(before, owner, route, revision, after)
  }
}

// Its return visits take its number, model and site, and keep all that's their own.
spec fn is_job_saved(before: Register, job: Job, after: Register) -> Bool {
  after == Register { ..before, jobs: after.jobs }
    and after.jobs.has(job)
    and before.jobs.size <= after.jobs.size <= before.jobs.size + 1
    and every at, now in after.jobs {
      if before.jobs.get(at) is some(was) {
        followed = Job { ..was, number: job.number, model: job.model, site: job.site }
        expected = if was.return_to == job.id { followed } else { was }
        now == expected or (was.id == job.id and now.id == job.id)
      } else {
        now == job
      }
    }
}

// The route ends the day before, a copy with the new requirements follows it, and that's all.
spec fn is_revised(
  before: Register,
  owner: ModelId,
  route: Route,
  revision: Revision,
  after: Register,
) -> Bool {
  closed = Route { ..route, last_day: revision.from.plus(-1), keeping: revision.keeping }
  opened = Route {
    id: revision.id,
    name: route.name,
    courses: revision.courses,
    supervised_jobs: revision.supervised_jobs,
    first_day: revision.from,
  }

  route.last_day is none
    and after == Register { ..before, models: after.models }
    and after.models.size == before.models.size
    and any place, model in before.models {
      routes = after.models[place].routes
      model.id == owner
        and (every at, it in before.models { at == place or after.models[at] == it })
        and after.models[place] == Model { ..model, routes }
        and any at, it in model.routes {
          it == route and routes == model.routes[..at] + [closed, opened] + model.routes[at + 1..]
        }
    }
}

// The date of a change that's made from one: a route's revision, or a limit that isn't a
// correction.
spec fn starts_on(register: Register, change: Change) -> Day? {
  match change {
    :revise(_, _, revision) => revision.from
    :save(:limit(owner, limit))
      if register.models.all(
        model => model.id != owner or model.limit_changes.all(it => it.id != limit.id)
      ) => limit.from
    else => none
  }
}

// A model's routes and changes of limit, and an installer's certificates, are records of their own.
spec fn has_record(register: Register, record: Record) -> Bool {
  match record {
    :course(course) => register.courses.has(course)
    :model(model) => register.models.any(
      it => it == Model { ..model, routes: it.routes, limit_changes: it.limit_changes }
    )
    :route(owner, route) => register.models.any(it => it.id == owner and it.routes.has(route))
    :limit(owner, change) =>
      register.models.any(it => it.id == owner and it.limit_changes.has(change))
    :installer(installer) =>
      register.installers.any(it => it == Installer { ..installer, certificates: it.certificates })
    :certificate(holder, certificate) =>
      register.installers.any(it => it.id == holder and it.certificates.has(certificate))
    :job(job) => register.jobs.has(job)
  }
}

spec fn is_same_record(one: Record, other: Record) -> Bool {
  match (one, other) {
    (:course(a), :course(b)) => a.id == b.id
    (:model(a), :model(b)) => a.id == b.id
    (:route(a_owner, a), :route(b_owner, b)) => a_owner == b_owner and a.id == b.id
    (:limit(a_owner, a), :limit(b_owner, b)) => a_owner == b_owner and a.id == b.id
    (:installer(a), :installer(b)) => a.id == b.id
    (:certificate(a_holder, a), :certificate(b_holder, b)) => a_holder == b_holder and a.id == b.id
    (:job(a), :job(b)) => a.id == b.id
    else => false
  }
}

spec fn belongs_to(record: Record, owner: Record) -> Bool {
  match (record, owner) {
    (:route(id, _), :model(model)) => id == model.id
    (:limit(id, _), :model(model)) => id == model.id
    (:certificate(id, _), :installer(installer)) => id == installer.id
    else => false
  }
}

spec fn can_be_saved(register: Register, record: Record, today: Day) -> Bool {
  match record {
    :route(owner, _) | :limit(owner, _) => register.models.any(it => it.id == owner)
    :certificate(holder, certificate) =>
      certificate.issued <= today and register.installers.any(it => it.id == holder)
    :job(job) => not job.is_done or job.day <= today
    :course(_) | :model(_) | :installer(_) => true
  }
}

spec fn is_named(register: Register, record: Record) -> Bool {
  match record {
    :course(course) => (any model in register.models {
      any it in model.routes { it.courses.has(course.id) }
    })
      or any holder in register.installers {
        any it in holder.certificates { it.course == course.id }
      }
    :model(model) => register.jobs.any(job => job.model == model.id)
    :installer(it) => register.jobs.any(job => job.fitters.has(it.id) or job.supervisor == it.id)
    :job(job) => register.jobs.any(it => it.return_to == job.id)
    :route(_, _) | :limit(_, _) | :certificate(_, _) => false
  }
}
