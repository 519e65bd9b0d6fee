// Which registers make sense. `check` is proved to accept all of these, and no other.
part of checks

pub spec fn is_valid(register: Register) -> Bool {
  has_no_repeats(register.courses.map(it => it.id))
    and has_no_repeats(register.models.map(it => it.id))
    and has_no_repeats(register.installers.map(it => it.id))
    and has_no_repeats(register.jobs.map(it => it.id))
    and has_no_repeats(register.courses.map(it => unicode.name_key(it.name)))
    and has_no_repeats(register.models.map(it => unicode.name_key(it.name)))
    and has_no_repeats(register.installers.map(it => unicode.name_key(it.name)))
    and has_no_repeats(
      register.jobs.filter(it => it.return_to is none).map(it => unicode.name_key(it.number))
    )
    and register.models.all(it => has_valid_routes(register, it) and has_valid_limits(it))
    and register.installers.all(it => has_valid_certificates(register, it))
    and register.jobs.all(it => is_valid_job(register, it))
    and has_valid_return_visits(register.jobs)
    and has_nobody_twice_at_site(register.jobs)
    and has_readable_days(register)
}

// No other day can be read back once it's saved.
spec fn is_from_1980_to_2099(day: Day?) -> Bool {
  if day is some(it) { 3652 <= Int(it) <= 47_481 } else { true }
}

spec fn has_readable_days(register: Register) -> Bool {
  (every job in register.jobs { is_from_1980_to_2099(job.day) })
    and every installer in register.installers {
      is_from_1980_to_2099(installer.last_day) and every it in installer.certificates {
        is_from_1980_to_2099(it.issued) and is_from_1980_to_2099(it.expires)
      }
    }
}

spec fn has_valid_routes(register: Register, model: Model) -> Bool {
  has_no_repeats(model.routes.map(it => it.id))
    and (every later in 0..model.routes.size {
      every at in 0..later {
        not share_name_and_day(model.routes[at], model.routes[later])
      }
    })
    and every route in model.routes {
      route.courses.size + route.supervised_jobs > 0
        and has_valid_dates(route)
        and has_no_repeats(route.courses)
        and every id in route.courses {
          any it in register.courses { it.id == id }
        }
    }
}

spec fn share_name_and_day(one: Route, other: Route) -> Bool {
  unicode.name_key(one.name) == unicode.name_key(other.name) and any day: Day {
    (one.first_day else day) <= day <= (one.last_day else day)
      and (other.first_day else day) <= day <= (other.last_day else day)
  }
}

spec fn has_valid_dates(route: Route) -> Bool {
  is_from_1980_to_2099(route.first_day)
    and is_from_1980_to_2099(route.last_day)
    and (if route.last_day is some(last) { (route.first_day else last) <= last } else { true })
    and if route.keeping is :through(end) {
      is_from_1980_to_2099(end) and (route.last_day else end) <= end
    } else {
      true
    }
}

spec fn has_valid_limits(model: Model) -> Bool {
  has_no_repeats(model.limit_changes.map(it => it.id))
    and has_no_repeats(model.limit_changes.map(it => it.from))
    and every it in model.limit_changes { is_from_1980_to_2099(it.from) }
}

spec fn has_valid_certificates(register: Register, installer: Installer) -> Bool {
  has_no_repeats(installer.certificates.map(it => it.id)) and every it in installer.certificates {
    it.issued <= (it.expires else it.issued)
      and any course in register.courses { course.id == it.course }
  }
}

spec fn is_valid_job(register: Register, job: Job) -> Bool {
  job.fitters.size > 0
    and has_no_repeats(job.fitters)
    and register.models.any(it => it.id == job.model)
    and job.fitters.all(fitter => register.installers.any(it => it.id == fitter))
    and if job.supervisor is some(supervisor) {
      not job.fitters.has(supervisor) and register.installers.any(it => it.id == supervisor)
    } else {
      true
    }
}

// Each return visit comes after its job and has its number, model and site, and a day to itself.
spec fn has_valid_return_visits(jobs: [Job]) -> Bool {
  has_no_repeats(jobs.filter(it => it.return_to is not none).map(it => (it.return_to, it.day)))
    and every visit in jobs {
      visit.return_to is none or any job in jobs {
        visit.return_to == job.id
          and job.return_to is none
          and job.day < visit.day
          and (visit.number, visit.model, visit.site) == (job.number, job.model, job.site)
      }
    }
}

spec fn has_nobody_twice_at_site(jobs: [Job]) -> Bool {
  every later in 0..jobs.size {
    every at in 0..later { not share_an_attendance(jobs[at], jobs[later]) }
  }
}

// An attendance is one fitter at one named site, for one model on one day.
spec fn share_an_attendance(one: Job, other: Job) -> Bool {
  one.day == other.day
    and one.model == other.model
    and not one.site.is_blank()
    and not other.site.is_blank()
    and unicode.name_key(one.site) == unicode.name_key(other.site)
    and any fitter in one.fitters { other.fitters.has(fitter) }
}

spec fn has_no_repeats<K: Exact>(keys: [K]) -> Bool {
  every later in 0..keys.size {
    every at in 0..later { keys[at] != keys[later] }
  }
}

// Records only share a number if they're visits to one job, on different days.
pub proof fn one_number_is_one_job(register: Register, one: Job, other: Job) {
  require is_valid(register)
  require register.jobs.has(one) and register.jobs.has(other) and one.number == other.number
  claim one == other or is_later_visit(one, other) or is_later_visit(other, one)
  claim every it in register.jobs {
    (it.id != one.id or it == one) and (it.id != other.id or it == other)
  }
}

pub spec fn is_later_visit(visit: Job, earlier: Job) -> Bool {
  earlier.day < visit.day and visit.return_to == (earlier.return_to else earlier.id)
}

// The rest of this file shows that comparing attendances, as `site_fault` does, finds just the
// repeats.
spec fn all_attendances(jobs: [Job]) -> List<(InstallerId, Day, ModelId, Text)> {
  jobs.filter(job => not job.site.is_blank()).flat_map(job => attendances_of(job))
}

spec fn attendances_of(job: Job) -> List<(InstallerId, Day, ModelId, Text)> {
  job.fitters.map(fitter => (fitter, job.day, job.model, unicode.name_key(job.site)))
}

proof fn attendances_repeat_when_jobs_do(jobs: [Job]) {
  require every job in jobs { has_no_repeats(job.fitters) }
  claim has_no_repeats(all_attendances(jobs)) == has_nobody_twice_at_site(jobs)

  if jobs.last() is some(last) {
    earlier = jobs[..jobs.size - 1]
    attendances_repeat_when_jobs_do(earlier)
    if not last.site.is_blank() {
      prove all_attendances(jobs) == all_attendances(earlier) + attendances_of(last)
      shared_attendance(earlier, last)
    }
  }
}

proof fn shared_attendance(earlier: [Job], last: Job) {
  require not last.site.is_blank()
  claim attendances_of(last).any(it => all_attendances(earlier).has(it))
    == earlier.any(it => share_an_attendance(it, last))

  prove every job in earlier {
    share_an_attendance(job, last)
      == (not job.site.is_blank() and attendances_of(last).any(it => attendances_of(job).has(it)))
  }
}
