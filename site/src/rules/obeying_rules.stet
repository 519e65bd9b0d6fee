// Shows that the ledger's credits, and the code in approval.stet that reads them, give the answers
// of the rule in rulebook.stet.
part of ledger

// The ledger approves exactly those whom the rule approves, and counts as many supervised jobs, if
// these are the jobs that were done.
pub spec fn Ledger.obeys_rules(self, register: Register, jobs: [Job]) -> Bool {
  every person: InstallerId {
    every day: Day {
      @is_approved(person, day)
          == (register.installer(person) is some(it) and @should_approve(register, jobs, it, day))
        and @credits_of(person).count(it => it.counts_toward_routes() and it.day < day)
          == @times_supervised(jobs, person, day)
    }
  }
}

proof fn accounts_obey_rules(ledger: Ledger, register: Register, jobs: [Job], ordered: [Job]) {
  require ledger.has_installers_of(register) and ledger.courses == register.courses
  require ledger.accounts_for(ordered) and every job in ordered { job.site_key() returns _ }
  require is_permutation(ordered, jobs.filter(job => job.model == ledger.model.id))
  claim ledger.obeys_rules(register, jobs)

  prove every person: InstallerId {
    every day: Day {
      ledger.is_approved(person, day)
          == (register.installer(person) is some(it)
            and ledger.should_approve(register, jobs, it, day))
        and ledger.credits_of(person).count(it => it.counts_toward_routes() and it.day < day)
          == ledger.times_supervised(jobs, person, day)
    }
  } by {
    prove every it: Day { ledger.has_credits_of(jobs, person, it) } by {
      credits_match_jobs(ledger, jobs, ordered, person, it)
    }

    if register.installer(person) is some(it) {
      evidence_obeys_rules(ledger, register, jobs, it, day)
    }
  }
}

spec fn Ledger.has_credits_of(self, jobs: [Job], person: InstallerId, day: Day) -> Bool {
  @credits_of(person).count(it => it.counts_toward_routes() and it.day < day)
      == @times_supervised(jobs, person, day)
    and if @model.limit_on(day) is some(limit) {
      @credits_of(person).any(it => it.day < day and day.days_since(it.day) <= limit)
        == @has_recent_job(jobs, person, day, limit)
    } else {
      true
    }
}

proof fn evidence_obeys_rules(
  ledger: Ledger,
  register: Register,
  jobs: [Job],
  installer: Installer,
  day: Day,
) {
  require ledger.courses == register.courses
  require every it: Day { ledger.has_credits_of(jobs, installer.id, it) }
  claim ledger.evidence_of(installer.as_of(ledger.today)).is_approved(day)
    == ledger.should_approve(register, jobs, installer, day)

  evidence = ledger.evidence_of(installer.as_of(ledger.today))
  prove every route in ledger.model.routes {
    evidence.meets(route, day) == ledger.has_met(register, jobs, installer, route, day)
      and evidence.can_use(route, day) == ledger.may_take(register, jobs, installer, route, day)
  } by {
    evidence_meets_route(ledger, register, jobs, installer, route, day)
    evidence_meets_route(ledger, register, jobs, installer, route, route.last_day else day)
  }
}

proof fn evidence_meets_route(
  ledger: Ledger,
  register: Register,
  jobs: [Job],
  installer: Installer,
  route: Route,
  day: Day,
) {
  require ledger.courses == register.courses and ledger.has_credits_of(jobs, installer.id, day)
  claim ledger.evidence_of(installer.as_of(ledger.today)).meets(route, day)
    == ledger.has_met(register, jobs, installer, route, day)
}

proof fn credits_match_jobs(
  ledger: Ledger,
  jobs: [Job],
  ordered: [Job],
  person: InstallerId,
  day: Day,
) {
  require ledger.accounts_for(ordered) and every job in ordered { job.site_key() returns _ }
  require is_permutation(ordered, jobs.filter(job => job.model == ledger.model.id))
  claim ledger.has_credits_of(jobs, person, day)

  credits_come_from_jobs(ledger, ordered, person)
  supervised = ledger.supervised_before(jobs, person, day)
  marks_match_follow_ups(ledger.credits_of(person), supervised, day)
  marks_count_installations(ledger.credits_of(person), without_follow_ups(supervised), day)
}
