// Changing a route or a limit from a date leaves every earlier day as it was. `changes.apply`
// claims that such a change leaves two registers with the same past.
part of findings

// The two differ only in what their routes and limits say of the days `from` this one.
pub spec fn have_same_past(before: Register, after: Register, from: Day) -> Bool {
  after == Register { ..before, models: after.models }
    and after.models.size == before.models.size
    and every at, model in before.models { ledger.have_same_rules(model, after.models[at], from) }
}

pub proof fn earlier_standings_stand(
  was: Findings,
  before: Register,
  now: Findings,
  after: Register,
  from: Day,
  at: Int,
  installer: Installer,
  day: Day,
) {
  require was.follow_from(before) and now.follow_from(after) and was.today == now.today
  require have_same_past(before, after, from) and day < from and 0 <= at < before.models.size
  claim ledger.have_same_standing(was.recorded[at], now.recorded[at], installer, day)
  claim ledger.have_same_standing(was.forecast[at], now.forecast[at], installer, day)

  ledger.same_rules_same_standing(
    was.recorded[at],
    now.recorded[at],
    before,
    after,
    completed_jobs(before, was.today),
    from,
    installer,
    day,
  )
  ledger.same_rules_same_standing(
    was.forecast[at],
    now.forecast[at],
    before,
    after,
    forecast_jobs(before, was.today),
    from,
    installer,
    day,
  )
}

pub proof fn earlier_verdicts_stand(
  was: Findings,
  before: Register,
  now: Findings,
  after: Register,
  from: Day,
  job: Job,
) {
  require was.follow_from(before) and now.follow_from(after) and was.today == now.today
  require have_same_past(before, after, from) and job.day < from
  require before.models.any(it => it.id == job.model)
  claim now.verdict(job) == was.verdict(job)

  done = completed_jobs(before, was.today)
  expected = forecast_jobs(before, was.today)
  cover_stands(was.recorded, before, now.recorded, after, done, was.today, from, job)
  cover_stands(was.forecast, before, now.forecast, after, expected, was.today, from, job)
  same_verdict(was, now, job)
}

proof fn cover_stands(
  was: [Ledger],
  before: Register,
  now: [Ledger],
  after: Register,
  jobs: [Job],
  today: Day,
  from: Day,
  job: Job,
) {
  require have_same_past(before, after, from) and job.day < from
  require was.size == before.models.size and now.size == was.size
  require every at, it in before.models {
    was[at].is_made_from(before, it, jobs, today)
      and now[at].is_made_from(after, after.models[at], jobs, today)
  }

  require before.models.any(it => it.id == job.model)
  claim has_cover(ledger_for(was, job.model), job) == has_cover(ledger_for(now, job.model), job)

  (one, other) = (ledger_for(was, job.model), ledger_for(now, job.model))
  if before.models.find_where(it => it.id == job.model) is some(at) {
    prove identical(one, was[at]) and identical(other, now[at])
    ledger.same_rules_same_approvals(one, other, before, after, jobs, from, job.day)
  }
}

proof fn same_verdict(was: Findings, now: Findings, job: Job) {
  require was.today == now.today
  require has_cover(ledger_for(was.recorded, job.model), job)
    == has_cover(ledger_for(now.recorded, job.model), job)
  require has_cover(ledger_for(was.forecast, job.model), job)
    == has_cover(ledger_for(now.forecast, job.model), job)
  claim now.verdict(job) == was.verdict(job)
}
