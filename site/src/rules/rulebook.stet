// The README's rule for approval, said again in terms of the records. It asks the ledger who was
// approved on an earlier day, and one_answer.stet shows that this isn't circular. Otherwise it
// calls nothing in approval.stet and reads no credit, so that a slip in those can't be shared. It
// does share `Job.site_key`, and `Model.limit_on`, which has a claim of its own.
part of ledger

spec fn Ledger.should_approve(
  self,
  register: Register,
  jobs: [Job],
  installer: Installer,
  day: Day,
) -> Bool {
  day <= (installer.last_day else day) and any route in @model.routes {
    @may_take(register, jobs, installer, route, day)
      and @has_met(register, jobs, installer, route, day)
  }
}

// The route is open, or they met it on its last day and it's still kept.
spec fn Ledger.may_take(
  self,
  register: Register,
  jobs: [Job],
  installer: Installer,
  route: Route,
  day: Day,
) -> Bool {
  if route.last_day is some(last) and last < day {
    is_kept = match route.keeping {
      :for_good => true
      :through(end) => day <= end
      :not_at_all => false
    }

    is_kept
      and (route.first_day else last) <= last
      and @has_met(register, jobs, installer, route, last)
  } else {
    (route.first_day else day) <= day
  }
}

spec fn Ledger.has_met(
  self,
  register: Register,
  jobs: [Job],
  installer: Installer,
  route: Route,
  day: Day,
) -> Bool {
  @has_certificates(installer, route, day)
    and @times_supervised(jobs, installer.id, day) >= route.supervised_jobs
    and if @model.limit_on(day) is some(limit) {
      @has_recent_job(jobs, installer.id, day, limit)
        or @has_recent_course(register, installer, route, day, limit)
    } else {
      true
    }
}

spec fn Ledger.has_certificates(self, installer: Installer, route: Route, day: Day) -> Bool {
  every course in route.courses {
    any it in installer.certificates {
      it.course == course and it.issued <= @today and it.issued <= day <= (it.expires else day)
    }
  }
}

spec fn Ledger.times_supervised(self, jobs: [Job], person: InstallerId, day: Day) -> Int {
  each_once(installations(without_follow_ups(@supervised_before(jobs, person, day)))).size
}

// `jobs` are one trainee's supervised ones. Each only counts on their first visit to it, even if a
// later visit is entered again as a new job, with its site or none.
spec fn without_follow_ups(jobs: [Job]) -> [Job] { jobs.filter(job => not is_follow_up(jobs, job)) }

spec fn is_follow_up(jobs: [Job], job: Job) -> Bool {
  if job.return_to is not none { return goes_back(jobs, job) }
  any visit in jobs {
    goes_back(jobs, visit)
      and visit.day == job.day
      and (job.site_key() is none or job.site_key() == visit.site_key())
  }
}

spec fn goes_back(jobs: [Job], visit: Job) -> Bool {
  any it in jobs {
    it.day < visit.day and visit.return_to == (it.return_to else it.id)
  }
}

spec fn Ledger.supervised_before(self, jobs: [Job], person: InstallerId, day: Day) -> [Job] {
  jobs.filter(job => job.model == @model.id and job.day < day and @was_supervised(job, person))
}

// A day's jobs count once for each different site that they name, or once if none names a site.
spec fn installations(jobs: [Job]) -> [(Day, Text?)] {
  claim every it: (Day, Text?) {
    result.has(it)
      == ((it.1 is not none or names_no_site(jobs, it.0))
        and any job in jobs { job.day == it.0 and job.site_key() == it.1 })
  }

  jobs
    .filter(job => job.site_key() is not none or names_no_site(jobs, job.day))
    .map(job => (job.day, job.site_key()))
}

spec fn names_no_site(jobs: [Job], day: Day) -> Bool {
  every job in jobs { job.day != day or job.site_key() is none }
}

spec fn each_once(items: [(Day, Text?)]) -> [(Day, Text?)] {
  claim result.all_distinct(it => it) and result.size <= items.size
  claim every it: (Day, Text?) { result.has(it) == items.has(it) }

  last = items.last() else return []
  earlier = each_once(items[..items.size - 1])
  if earlier.has(last) { earlier } else { earlier + [last] }
}

spec fn Ledger.was_supervised(self, job: Job, person: InstallerId) -> Bool {
  job.fitters.has(person)
    and job.supervisor is some(supervisor)
    and supervisor != person
    and @is_approved(supervisor, job.day)
}

spec fn Ledger.has_recent_job(
  self,
  jobs: [Job],
  person: InstallerId,
  day: Day,
  limit: Int,
) -> Bool {
  any job in jobs {
    job.model == @model.id
      and Int(day) - limit <= Int(job.day) < Int(day)
      and @was_practice(job, person)
  }
}

spec fn Ledger.was_practice(self, job: Job, person: InstallerId) -> Bool {
  was_there = job.fitters.has(person) or job.supervisor == person
  @was_supervised(job, person) or (was_there and @is_approved(person, job.day))
}

spec fn Ledger.has_recent_course(
  self,
  register: Register,
  installer: Installer,
  route: Route,
  day: Day,
  limit: Int,
) -> Bool {
  any it in installer.certificates {
    route.courses.has(it.course)
      and it.issued <= @today
      and Int(day) - limit <= Int(it.issued) <= Int(day)
      and any course in register.courses { course.id == it.course and course.is_hands_on }
  }
}
