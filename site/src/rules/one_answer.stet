// Shows that the rule in rulebook.stet has just one answer for any records.
part of ledger

// Each of the `jobs` is among the `others`, or is one of those entered again as a new job, which
// has no return visits, with its site or none.
spec fn has_no_new_work(jobs: [Job], others: [Job]) -> Bool {
  every job in jobs {
    others.has(job) or (is_lone(jobs, job) and any other in others { is_entry_of(job, other) })
  }
}

spec fn is_lone(jobs: [Job], job: Job) -> Bool {
  job.return_to is none and every it in jobs { it.return_to != job.id }
}

spec fn adds_nothing_to(jobs: [Job], others: [Job]) -> Bool {
  every job in jobs {
    any other in others { is_entry_of(job, other) }
  }
}

spec fn is_entry_of(job: Job, other: Job) -> Bool {
  job.day == other.day
    and job.model == other.model
    and job.supervisor == other.supervisor
    and (every it: InstallerId { job.fitters.has(it) == other.fitters.has(it) })
    and (job.site_key() is none or job.site_key() == other.site_key())
}

// The lowest value of a Day, where the induction below begins.
const earliest_day = -719_528

// The rule refers to other people's approvals, but only on earlier days, so it has just one answer.
// No ring of approvals can hold itself up, and neither the order in which jobs were entered nor how
// often can matter. Nor can any rule that only differs after the `last` day.
pub proof fn rules_have_one_answer(
  one: Ledger,
  other: Ledger,
  register: Register,
  jobs: [Job],
  reentered: [Job],
  last: Day,
) {
  require agree_until(one.model, other.model, last) and one.today == other.today
  require is_permutation(jobs, reentered)
    or (has_no_new_work(jobs, reentered) and has_no_new_work(reentered, jobs))
  require one.obeys_rules(register, jobs) and other.obeys_rules(register, reentered)
  claim every person: InstallerId {
    every day: Day {
      if day <= last {
        one.is_approved(person, day) == other.is_approved(person, day)
      }
    }
  }

  claim every person: InstallerId {
    every day: Day {
      if day <= last { have_same_work(one, other, jobs, reentered, person, day) }
    }
  }

  decreases Int(last) - earliest_day

  if Int(last) > earliest_day {
    rules_have_one_answer(one, other, register, jobs, reentered, last.plus(-1))
  }

  // They agree on every earlier day, so the same earlier jobs count in both.
  prove every person: InstallerId { have_same_work(one, other, jobs, reentered, person, last) } by {
    same_jobs_count(one, other, jobs, reentered, person, last)

    // The same holds the other way round.
    same_jobs_count(other, one, reentered, jobs, person, last)
    mine = one.supervised_before(jobs, person, last)
    theirs = other.supervised_before(reentered, person, last)
    same_follow_ups(mine, theirs)
    same_installations(without_follow_ups(mine), without_follow_ups(theirs))
  }

  prove every person: InstallerId {
    one.is_approved(person, last) == other.is_approved(person, last)
  } by {
    if register.installer(person) is some(it) {
      same_work_approves(one, other, register, jobs, reentered, it, last)
      same_work_approves(other, one, register, reentered, jobs, it, last)
    }
  }
}

spec fn have_same_work(
  one: Ledger,
  other: Ledger,
  jobs: [Job],
  others: [Job],
  person: InstallerId,
  day: Day,
) -> Bool {
  one.times_supervised(jobs, person, day) == other.times_supervised(others, person, day)
    and if one.model.limit_on(day) is some(limit) {
      one.has_recent_job(jobs, person, day, limit)
        == other.has_recent_job(others, person, day, limit)
    } else {
      true
    }
}

proof fn same_work_approves(
  one: Ledger,
  other: Ledger,
  register: Register,
  jobs: [Job],
  others: [Job],
  installer: Installer,
  last: Day,
) {
  require agree_until(one.model, other.model, last) and one.today == other.today
  require every day: Day {
    if day <= last { have_same_work(one, other, jobs, others, installer.id, day) }
  }

  claim if one.should_approve(register, jobs, installer, last) {
    other.should_approve(register, others, installer, last)
  }
}

proof fn same_jobs_count(
  one: Ledger,
  other: Ledger,
  jobs: [Job],
  others: [Job],
  person: InstallerId,
  last: Day,
) {
  require agree_until(one.model, other.model, last) and has_no_new_work(jobs, others)
  require every it: InstallerId {
    every day: Day {
      if day < last { one.is_approved(it, day) == other.is_approved(it, day) }
    }
  }

  claim has_no_new_work(
    one.supervised_before(jobs, person, last),
    other.supervised_before(others, person, last),
  )
  claim if one.model.limit_on(last) is some(limit)
      and one.has_recent_job(jobs, person, last, limit) {
    other.has_recent_job(others, person, last, limit)
  }
}

proof fn same_installations(jobs: [Job], others: [Job]) {
  require adds_nothing_to(jobs, others) and adds_nothing_to(others, jobs)
  claim each_once(installations(jobs)).size == each_once(installations(others)).size

  same_items_same_size(each_once(installations(jobs)), each_once(installations(others)))
}

proof fn same_follow_ups(jobs: [Job], others: [Job]) {
  require has_no_new_work(jobs, others) and has_no_new_work(others, jobs)
  claim adds_nothing_to(without_follow_ups(jobs), without_follow_ups(others))

  prove every it in jobs + others { goes_back(jobs, it) == goes_back(others, it) }
  prove every it in jobs + others { is_follow_up(jobs, it) == is_follow_up(others, it) }
}
