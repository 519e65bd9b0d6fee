// Warns that a job may be an installation that's already entered, and says how it would count.
import ./rules/checks
import ./rules/days { Day }
import ./rules/ledger { Ledger }
import ./rules/records { InstallerId, Job, Register }
import ./words

// `job` is as its form has it, and may be new or may replace one of the register's.
pub fn warning(register: Register, job: Job, today: Day) -> Text? {
  others = checks.possible_repeats(register.jobs, job)
  if others.is_empty() { return none }

  names = words.short_list(others.map(it => words.job_name(register, it)))
  var sentences: List<Text> = [
    "A fitter here has another supervised job on this model that day: {names}.",
  ]
  sentences.append(outlook(register, job, today))
  if (others + [job]).any(it => it.is_expected(today)) {
    sentences.push("That's if the bookings go ahead.")
  }

  sentences.push("If it's the same installation, keep only one.")
  sentences.join(" ")
}

table Addition | wording: Str {
  again        | "will count again"
  first        | "will be the only one that day to count"
  nothing      | "won't count again"
}

// A job can take another's place and so add nothing, though it isn't itself marked as a repeat, and
// a follow-up can stop another from counting. So this compares each fitter's count with it and
// without it.
fn outlook(register: Register, job: Job, today: Day) -> List<Text> {
  if job.day < today and not job.is_done {
    return ["This one counts for nobody until it's marked as done."]
  }

  model = register.model(job.model) else panic("a job's model is in the register")
  rest = register.jobs.filter(it => it.id != job.id and it.is_in_forecast(today))
  without = Ledger(register, model, rest, today)
  if not (job.supervisor is some(it) and without.is_approved(it, job.day)) {
    return ["This one won't count as supervised, since its supervisor isn't approved that day."]
  }

  saved = Ledger(register, model, rest + [job], today)
  Addition.all.filter_map(kind => {
    fitters = job.fitters.filter(it => addition(without, saved, it, job.day) == kind)
    if fitters.is_empty() { return none }
    some("This one {kind.wording} for {words.people(register, fitters)}.")
  })
}

fn addition(before: Ledger, after: Ledger, fitter: InstallerId, day: Day) -> Addition {
  had = counted_on(before, fitter, day)
  if counted_on(after, fitter, day) <= had { :nothing } else if had == 0 { :first } else { :again }
}

fn counted_on(ledger: Ledger, person: InstallerId, day: Day) -> Int {
  ledger.credits_of(person).count(it => it.day == day and it.counts_toward_routes())
}
