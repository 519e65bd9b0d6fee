// What return visits must never do, in any register that passes the check.
part of findings

// However often a trainee goes back, only one of the visits with a job's number counts toward their
// routes, with bookings counted or not.
pub proof fn no_job_number_counts_twice(
  found: Findings,
  register: Register,
  at: Int,
  trainee: InstallerId,
  one: Job,
  other: Job,
) {
  require checks.is_valid(register)
  require found.follow_from(register) and 0 <= at < register.models.size
  require register.jobs.has(one) and register.jobs.has(other) and one.number == other.number
  claim if counts_both(found.recorded[at], trainee, one, other) { one == other }
  claim if counts_both(found.forecast[at], trainee, one, other) { one == other }

  checks.one_number_is_one_job(register, one, other)
  done = completed_jobs(register, found.today)
  expected = forecast_jobs(register, found.today)
  for_model = register.models[at]
  only_one_counts(
    found.recorded[at],
    register,
    ledger.in_date_order(for_model, done),
    trainee,
    one,
    other,
  )
  only_one_counts(
    found.forecast[at],
    register,
    ledger.in_date_order(for_model, expected),
    trainee,
    one,
    other,
  )
}

spec fn counts_both(made: Ledger, trainee: InstallerId, one: Job, other: Job) -> Bool {
  counted = made.credits_of(trainee).filter(it => it.counts_toward_routes())
  counted.any(it => it.job == one.id) and counted.any(it => it.job == other.id)
}

proof fn only_one_counts(
  made: Ledger,
  register: Register,
  given: [Job],
  trainee: InstallerId,
  one: Job,
  other: Job,
) {
  require made.accounts_for(given) and every it in given { register.jobs.has(it) }
  require every it in register.jobs {
    (it.id != one.id or it == one) and (it.id != other.id or it == other)
  }

  require one == other or checks.is_later_visit(one, other) or checks.is_later_visit(other, one)
  claim if counts_both(made, trainee, one, other) { one == other }

  ledger.credits_come_from_jobs(made, given, trainee)
}

// A job's visits are numbered in date order, and no two have the same number.
pub proof fn visits_are_numbered_by_date(register: Register, one: Job, other: Job) {
  require checks.is_valid(register)
  require register.jobs.has(one) and register.jobs.has(other) and one.number == other.number
  claim (register.visit_number(one) < register.visit_number(other)) == (one.day < other.day)
  claim if register.visit_number(one) == register.visit_number(other) { one == other }

  checks.one_number_is_one_job(register, one, other)
}
