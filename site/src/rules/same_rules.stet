// Two ledgers of the same records agree for as long as their models' rules do.
part of ledger

pub spec fn have_same_rules(one: Model, other: Model, from: Day) -> Bool {
  every last: Day { last >= from or agree_until(one, other, last) }
}

// The two say the same of every day up to the `last`, whatever they say of later ones.
spec fn agree_until(one: Model, other: Model, last: Day) -> Bool {
  one.id == other.id
    and (every day: Day { day > last or one.limit_on(day) == other.limit_on(day) })
    and has_routes_of(one, other, last)
    and has_routes_of(other, one, last)
}

spec fn has_routes_of(one: Model, other: Model, last: Day) -> Bool {
  every route in other.routes {
    (route.first_day else last) > last or any it in one.routes { is_same_route(it, route, last) }
  }
}

spec fn is_same_route(one: Route, other: Route, last: Day) -> Bool {
  one == other
    or (one.courses == other.courses
      and one.supervised_jobs == other.supervised_jobs
      and one.first_day == other.first_day
      and (one.last_day else last) >= last
      and (other.last_day else last) >= last)
}

pub spec fn have_same_standing(one: Ledger, other: Ledger, installer: Installer, day: Day) -> Bool {
  (mine, theirs) = (one.evidence_of(installer), other.evidence_of(installer))
  standing.status_on(mine, day) == standing.status_on(theirs, day)
    and mine.supervised_jobs(day) == theirs.supervised_jobs(day)
}

pub proof fn same_rules_same_approvals(
  one: Ledger,
  other: Ledger,
  before: Register,
  after: Register,
  jobs: [Job],
  from: Day,
  last: Day,
) {
  require one.is_made_from(before, one.model, jobs, one.today)
  require other.is_made_from(after, other.model, jobs, one.today)
  require before.installers == after.installers and before.courses == after.courses
  require have_same_rules(one.model, other.model, from) and last < from
  claim one.installers == other.installers
  claim every person: InstallerId {
    every day: Day {
      if day <= last {
        one.is_approved(person, day) == other.is_approved(person, day)
          and one.times_supervised(jobs, person, day) == other.times_supervised(jobs, person, day)
      }
    }
  }

  prove other.obeys_rules(before, jobs)

  rules_have_one_answer(one, other, before, jobs, jobs, last)
}

pub proof fn same_rules_same_standing(
  one: Ledger,
  other: Ledger,
  before: Register,
  after: Register,
  jobs: [Job],
  from: Day,
  installer: Installer,
  day: Day,
) {
  require one.is_made_from(before, one.model, jobs, one.today)
  require other.is_made_from(after, other.model, jobs, one.today)
  require before.installers == after.installers and before.courses == after.courses
  require have_same_rules(one.model, other.model, from) and day < from
  claim have_same_standing(one, other, installer, day)

  same_rules_same_approvals(one, other, before, after, jobs, from, day)
  ordered = in_date_order(one.model, jobs)
  prove ordered == in_date_order(other.model, jobs)
  same_days_worked(one, other, ordered, installer.id, day)
  same_days_worked(other, one, ordered, installer.id, day)
  same_work_same_status(one.evidence_of(installer), other.evidence_of(installer), day)
}

proof fn same_days_worked(one: Ledger, other: Ledger, jobs: [Job], person: InstallerId, last: Day) {
  require one.accounts_for(jobs) and other.accounts_for(jobs)
  require every it: InstallerId {
    every day: Day {
      day > last or one.is_approved(it, day) == other.is_approved(it, day)
    }
  }

  claim has_days_of(other.credits_of(person), one.credits_of(person), last)

  credits_come_from_jobs(one, jobs, person)
  credits_come_from_jobs(other, jobs, person)
}

spec fn has_days_of(credits: [Credit], others: [Credit], last: Day) -> Bool {
  every other in others {
    other.day > last or any it in credits { it.day == other.day }
  }
}

spec fn have_same_evidence(one: Evidence, other: Evidence, last: Day) -> Bool {
  one.installer == other.installer
    and one.courses == other.courses
    and agree_until(one.model, other.model, last)
    and has_days_of(one.credits, other.credits, last)
    and has_days_of(other.credits, one.credits, last)
    and every day: Day {
      day > last or one.supervised_jobs(day) == other.supervised_jobs(day)
    }
}

proof fn same_work_same_status(one: Evidence, other: Evidence, day: Day) {
  require have_same_evidence(one, other, day)
  claim standing.status_on(one, day) == standing.status_on(other, day)

  prove every route in one.model.routes {
    every it in other.model.routes {
      if is_same_route(route, it, day) {
        one.meets(route, day) == other.meets(it, day)
          and one.can_use(route, day) == other.can_use(it, day)
      }
    }
  } by {
    same_route_is_met(one, other, route, it, day, day)
    if route.last_day is some(last) and last < day {
      same_route_is_met(one, other, route, it, last, day)
    }
  }
}

proof fn same_route_is_met(
  one: Evidence,
  other: Evidence,
  route: Route,
  same: Route,
  day: Day,
  last: Day,
) {
  require have_same_evidence(one, other, last) and day <= last
  claim if is_same_route(route, same, last) { one.meets(route, day) == other.meets(same, day) }
}
