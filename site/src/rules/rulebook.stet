// The README's rule for approval, in terms of the records alone. It calls nothing in approval.stet
// and reads no credit, so that a slip in those can't be shared. It does share `Job.site_key`,
// and `Model.limit_on`, which has a claim of its own.
part of ledger

// The ledger approves exactly those whom the rule approves, and counts as many supervised jobs, if
// these are the jobs that were done.
pub spec fn Ledger.obeys_rules(self, register: Register, jobs: [Job]) -> Bool {
  every person: InstallerId {
    every day: Day {
      @is_approved(person, day)
          == (register.installer(person) is some(it) and @should_approve(register, jobs, it, day))
        and @credits_of(person).count(it => it.counts_toward_routes() and it.day < day)
          == @times_supervised(jobs, person, day)
    }
  }
}

spec fn Ledger.should_approve(
  self,
  register: Register,
  jobs: [Job],
  installer: Installer,
  day: Day,
) -> Bool {
  day <= (installer.last_day else day) and any route in @model.routes {
    @may_take(register, jobs, installer, route, day)
      and @has_met(register, jobs, installer, route, day)
  }
}

// The route is open, or they met it on its last day and it's still kept.
spec fn Ledger.may_take(
  self,
  register: Register,
  jobs: [Job],
  installer: Installer,
  route: Route,
  day: Day,
) -> Bool {
  if route.last_day is some(last) and last < day {
    is_kept = match route.keeping {
      :for_good => true
      :through(end) => day <= end
      :not_at_all => false
    }

    is_kept
      and (route.first_day else last) <= last
      and @has_met(register, jobs, installer, route, last)
  } else {
    (route.first_day else day) <= day
  }
}

spec fn Ledger.has_met(
  self,
  register: Register,
  jobs: [Job],
  installer: Installer,
  route: Route,
  day: Day,
) -> Bool {
  @has_certificates(installer, route, day)
    and @times_supervised(jobs, installer.id, day) >= route.supervised_jobs
    and if @model.limit_on(day) is some(limit) {
      @has_recent_job(jobs, installer.id, day, limit)
        or @has_recent_course(register, installer, route, day, limit)
    } else {
      true
    }
}

spec fn Ledger.has_certificates(self, installer: Installer, route: Route, day: Day) -> Bool {
  every course in route.courses {
    any it in installer.certificates {
      it.course == course and it.issued <= @today and it.issued <= day <= (it.expires else day)
    }
  }
}

spec fn Ledger.times_supervised(self, jobs: [Job], person: InstallerId, day: Day) -> Int {
  each_once(installations(without_follow_ups(@supervised_before(jobs, person, day)))).size
}

// `jobs` are one trainee's supervised ones. Each only counts on their first visit to it, even if a
// later visit is entered again as a new job, with its site or none.
spec fn without_follow_ups(jobs: [Job]) -> [Job] { jobs.filter(job => not is_follow_up(jobs, job)) }

spec fn is_follow_up(jobs: [Job], job: Job) -> Bool {
  if job.return_to is not none { return goes_back(jobs, job) }
  any visit in jobs {
    goes_back(jobs, visit)
      and visit.day == job.day
      and (job.site_key() is none or job.site_key() == visit.site_key())
  }
}

spec fn goes_back(jobs: [Job], visit: Job) -> Bool {
  any it in jobs {
    it.day < visit.day and visit.return_to == (it.return_to else it.id)
  }
}

spec fn Ledger.supervised_before(self, jobs: [Job], person: InstallerId, day: Day) -> [Job] {
  jobs.filter(job => job.model == @model.id and job.day < day and @was_supervised(job, person))
}

// A day's jobs count once for each different site that they name, or once if none names a site.
spec fn installations(jobs: [Job]) -> [(Day, Text?)] {
  claim every it: (Day, Text?) {
    result.has(it)
      == ((it.1 is not none or names_no_site(jobs, it.0))
        and any job in jobs { job.day == it.0 and job.site_key() == it.1 })
  }

  jobs
    .filter(job => job.site_key() is not none or names_no_site(jobs, job.day))
    .map(job => (job.day, job.site_key()))
}

spec fn names_no_site(jobs: [Job], day: Day) -> Bool {
  every job in jobs { job.day != day or job.site_key() is none }
}

spec fn each_once(items: [(Day, Text?)]) -> [(Day, Text?)] {
  claim result.all_distinct(it => it) and result.size <= items.size
  claim every it: (Day, Text?) { result.has(it) == items.has(it) }

  last = items.last() else return []
  earlier = each_once(items[..items.size - 1])
  if earlier.has(last) { earlier } else { earlier + [last] }
}

spec fn Ledger.was_supervised(self, job: Job, person: InstallerId) -> Bool {
  job.fitters.has(person)
    and job.supervisor is some(supervisor)
    and supervisor != person
    and @is_approved(supervisor, job.day)
}

spec fn Ledger.has_recent_job(
  self,
  jobs: [Job],
  person: InstallerId,
  day: Day,
  limit: Int,
) -> Bool {
  any job in jobs {
    job.model == @model.id
      and Int(day) - limit <= Int(job.day) < Int(day)
      and @was_practice(job, person)
  }
}

spec fn Ledger.was_practice(self, job: Job, person: InstallerId) -> Bool {
  was_there = job.fitters.has(person) or job.supervisor == person
  @was_supervised(job, person) or (was_there and @is_approved(person, job.day))
}

spec fn Ledger.has_recent_course(
  self,
  register: Register,
  installer: Installer,
  route: Route,
  day: Day,
  limit: Int,
) -> Bool {
  any it in installer.certificates {
    route.courses.has(it.course)
      and it.issued <= @today
      and Int(day) - limit <= Int(it.issued) <= Int(day)
      and any course in register.courses { course.id == it.course and course.is_hands_on }
  }
}

// Each of the `jobs` is among the `others`, or is one of those entered again as a new job, which
// has no return visits, with its site or none.
spec fn has_no_new_work(jobs: [Job], others: [Job]) -> Bool {
  every job in jobs {
    others.has(job) or (is_lone(jobs, job) and any other in others { is_entry_of(job, other) })
  }
}

spec fn is_lone(jobs: [Job], job: Job) -> Bool {
  job.return_to is none and every it in jobs { it.return_to != job.id }
}

spec fn adds_nothing_to(jobs: [Job], others: [Job]) -> Bool {
  every job in jobs {
    any other in others { is_entry_of(job, other) }
  }
}

spec fn is_entry_of(job: Job, other: Job) -> Bool {
  job.day == other.day
    and job.model == other.model
    and job.supervisor == other.supervisor
    and (every it: InstallerId { job.fitters.has(it) == other.fitters.has(it) })
    and (job.site_key() is none or job.site_key() == other.site_key())
}

// The lowest value of a Day, where the induction below begins.
const earliest_day = -719_528

// The rule refers to other people's approvals, but only on earlier days, so it has just one answer.
// No ring of approvals can hold itself up, and neither the order in which jobs were entered nor how
// often can matter. Nor can any rule that only differs after the `last` day.
pub proof fn rules_have_one_answer(
  one: Ledger,
  other: Ledger,
  register: Register,
  jobs: [Job],
  reentered: [Job],
  last: Day,
) {
  require agree_until(one.model, other.model, last) and one.today == other.today
  require is_permutation(jobs, reentered)
    or (has_no_new_work(jobs, reentered) and has_no_new_work(reentered, jobs))
  require one.obeys_rules(register, jobs) and other.obeys_rules(register, reentered)
  claim every person: InstallerId {
    every day: Day {
      if day <= last {
        one.is_approved(person, day) == other.is_approved(person, day)
      }
    }
  }

  claim every person: InstallerId {
    every day: Day {
      if day <= last { have_same_work(one, other, jobs, reentered, person, day) }
    }
  }

  decreases Int(last) - earliest_day

  if Int(last) > earliest_day {
    rules_have_one_answer(one, other, register, jobs, reentered, last.plus(-1))
  }

  // They agree on every earlier day, so the same earlier jobs count in both.
  prove every person: InstallerId { have_same_work(one, other, jobs, reentered, person, last) } by {
    same_jobs_count(one, other, jobs, reentered, person, last)

    // The same holds the other way round.
    same_jobs_count(other, one, reentered, jobs, person, last)
    mine = one.supervised_before(jobs, person, last)
    theirs = other.supervised_before(reentered, person, last)
    same_follow_ups(mine, theirs)
    same_installations(without_follow_ups(mine), without_follow_ups(theirs))
  }

  prove every person: InstallerId {
    one.is_approved(person, last) == other.is_approved(person, last)
  } by {
    if register.installer(person) is some(it) {
      same_work_approves(one, other, register, jobs, reentered, it, last)
      same_work_approves(other, one, register, reentered, jobs, it, last)
    }
  }
}

spec fn have_same_work(
  one: Ledger,
  other: Ledger,
  jobs: [Job],
  others: [Job],
  person: InstallerId,
  day: Day,
) -> Bool {
  one.times_supervised(jobs, person, day) == other.times_supervised(others, person, day)
    and if one.model.limit_on(day) is some(limit) {
      one.has_recent_job(jobs, person, day, limit)
        == other.has_recent_job(others, person, day, limit)
    } else {
      true
    }
}

proof fn same_work_approves(
  one: Ledger,
  other: Ledger,
  register: Register,
  jobs: [Job],
  others: [Job],
  installer: Installer,
  last: Day,
) {
  require agree_until(one.model, other.model, last) and one.today == other.today
  require every day: Day {
    if day <= last { have_same_work(one, other, jobs, others, installer.id, day) }
  }

  claim if one.should_approve(register, jobs, installer, last) {
    other.should_approve(register, others, installer, last)
  }
}

proof fn same_jobs_count(
  one: Ledger,
  other: Ledger,
  jobs: [Job],
  others: [Job],
  person: InstallerId,
  last: Day,
) {
  require agree_until(one.model, other.model, last) and has_no_new_work(jobs, others)
  require every it: InstallerId {
    every day: Day {
      if day < last { one.is_approved(it, day) == other.is_approved(it, day) }
    }
  }

  claim has_no_new_work(
    one.supervised_before(jobs, person, last),
    other.supervised_before(others, person, last),
  )
  claim if one.model.limit_on(last) is some(limit)
      and one.has_recent_job(jobs, person, last, limit) {
    other.has_recent_job(others, person, last, limit)
  }
}

proof fn same_installations(jobs: [Job], others: [Job]) {
  require adds_nothing_to(jobs, others) and adds_nothing_to(others, jobs)
  claim each_once(installations(jobs)).size == each_once(installations(others)).size

  same_items_same_size(each_once(installations(jobs)), each_once(installations(others)))
}

proof fn same_follow_ups(jobs: [Job], others: [Job]) {
  require has_no_new_work(jobs, others) and has_no_new_work(others, jobs)
  claim adds_nothing_to(without_follow_ups(jobs), without_follow_ups(others))

  prove every it in jobs + others { goes_back(jobs, it) == goes_back(others, it) }
  prove every it in jobs + others { is_follow_up(jobs, it) == is_follow_up(others, it) }
}

proof fn accounts_obey_rules(ledger: Ledger, register: Register, jobs: [Job], ordered: [Job]) {
  require ledger.has_installers_of(register) and ledger.courses == register.courses
  require ledger.accounts_for(ordered) and every job in ordered { job.site_key() returns _ }
  require is_permutation(ordered, jobs.filter(job => job.model == ledger.model.id))
  claim ledger.obeys_rules(register, jobs)

  prove every person: InstallerId {
    every day: Day {
      ledger.is_approved(person, day)
          == (register.installer(person) is some(it)
            and ledger.should_approve(register, jobs, it, day))
        and ledger.credits_of(person).count(it => it.counts_toward_routes() and it.day < day)
          == ledger.times_supervised(jobs, person, day)
    }
  } by {
    prove every it: Day { ledger.has_credits_of(jobs, person, it) } by {
      credits_match_jobs(ledger, jobs, ordered, person, it)
    }

    if register.installer(person) is some(it) {
      evidence_obeys_rules(ledger, register, jobs, it, day)
    }
  }
}

spec fn Ledger.has_credits_of(self, jobs: [Job], person: InstallerId, day: Day) -> Bool {
  @credits_of(person).count(it => it.counts_toward_routes() and it.day < day)
      == @times_supervised(jobs, person, day)
    and if @model.limit_on(day) is some(limit) {
      @credits_of(person).any(it => it.day < day and day.days_since(it.day) <= limit)
        == @has_recent_job(jobs, person, day, limit)
    } else {
      true
    }
}

proof fn evidence_obeys_rules(
  ledger: Ledger,
  register: Register,
  jobs: [Job],
  installer: Installer,
  day: Day,
) {
  require ledger.courses == register.courses
  require every it: Day { ledger.has_credits_of(jobs, installer.id, it) }
  claim ledger.evidence_of(installer.as_of(ledger.today)).is_approved(day)
    == ledger.should_approve(register, jobs, installer, day)

  evidence = ledger.evidence_of(installer.as_of(ledger.today))
  prove every route in ledger.model.routes {
    evidence.meets(route, day) == ledger.has_met(register, jobs, installer, route, day)
      and evidence.can_use(route, day) == ledger.may_take(register, jobs, installer, route, day)
  } by {
    evidence_meets_route(ledger, register, jobs, installer, route, day)
    evidence_meets_route(ledger, register, jobs, installer, route, route.last_day else day)
  }
}

proof fn evidence_meets_route(
  ledger: Ledger,
  register: Register,
  jobs: [Job],
  installer: Installer,
  route: Route,
  day: Day,
) {
  require ledger.courses == register.courses and ledger.has_credits_of(jobs, installer.id, day)
  claim ledger.evidence_of(installer.as_of(ledger.today)).meets(route, day)
    == ledger.has_met(register, jobs, installer, route, day)
}

proof fn credits_match_jobs(
  ledger: Ledger,
  jobs: [Job],
  ordered: [Job],
  person: InstallerId,
  day: Day,
) {
  require ledger.accounts_for(ordered) and every job in ordered { job.site_key() returns _ }
  require is_permutation(ordered, jobs.filter(job => job.model == ledger.model.id))
  claim ledger.has_credits_of(jobs, person, day)

  credits_come_from_jobs(ledger, ordered, person)
  supervised = ledger.supervised_before(jobs, person, day)
  marks_match_follow_ups(ledger.credits_of(person), supervised, day)
  marks_count_installations(ledger.credits_of(person), without_follow_ups(supervised), day)
}
