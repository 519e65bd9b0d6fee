// All that follows from the register: a ledger for each model, and a verdict on each job.
import ./approval { Credit }
import ./checks
import ./days { Day }
import ./ledger { Ledger }
import ./records { Installer, InstallerId, Job, ModelId, Register }
import ./standing { Standing }

part counted_work
part earlier_days
part return_visits

pub type Findings {
  pub readonly today: Day,
  // From completed jobs alone.
  pub readonly recorded: List<Ledger>,
  // As if every booking from today on goes ahead too.
  pub readonly forecast: List<Ledger>,
}

pub table Verdict | label: Str            | is_at_risk: Bool {
  uncovered       | "Not covered"         | true
  overdue         | "Overdue"             | true
  dependent       | "Relies on a booking" | true
  covered         | "Covered"             | false
  irregular       | "Done without cover"  | false
  done            | "Done"                | false
}

pub fn Findings.new(register: Register, today: Day) -> Findings {
  claim result.today == today and result.follow_from(register)

  done = register.jobs.filter(job => job.is_completed(today))
  expected = register.jobs.filter(job => job.is_in_forecast(today))
  Findings {
    today,
    recorded: register.models.map(model => Ledger(register, model, done, today)),
    forecast: register.models.map(model => Ledger(register, model, expected, today)),
  }
}

// Each model has its two ledgers, and each of those has been given just the jobs that it should.
pub spec fn Findings.follow_from(self, register: Register) -> Bool {
  @recorded.size == register.models.size
    and @forecast.size == register.models.size
    and every at, model in register.models {
      @recorded[at].is_made_from(register, model, completed_jobs(register, @today), @today)
        and @forecast[at].is_made_from(register, model, forecast_jobs(register, @today), @today)
    }
}

// These two say again what `Job.is_completed` and `Job.is_in_forecast` do, so that a slip in those
// can't be shared.
spec fn completed_jobs(register: Register, today: Day) -> [Job] {
  register.jobs.filter(job => job.is_done and job.day <= today)
}

spec fn forecast_jobs(register: Register, today: Day) -> [Job] {
  register.jobs.filter(job => job.is_done or job.day >= today)
}

pub fn ledger_for(ledgers: [Ledger], model: ModelId) -> read Ledger {
  claim result.model.id == model and ledgers.has(result)

  ledgers.first_where(it => it.model.id == model) else panic("a job's model is in the register")
}

// Someone's standing with each model.
pub fn standings(ledgers: [Ledger], person: InstallerId, day: Day) -> List<Standing> {
  claim result.size == ledgers.size
  claim every at, ledger in ledgers { result[at] == Standing(ledger.evidence(person), day) }

  ledgers.map(ledger => Standing(ledger.evidence(person), day))
}

pub fn Findings.verdict(self, job: Job) -> Verdict {
  spec is_booking = not job.is_done or job.day > @today
  spec is_safe = has_cover(ledger_for(@recorded, job.model), job)
  claim (result == :done) == (not is_booking and is_safe)
  claim (result == :irregular) == (not is_booking and not is_safe)
  claim (result == :overdue) == (is_booking and job.day < @today)
  claim if result is :dependent | :uncovered {
    (result == :dependent) == has_cover(ledger_for(@forecast, job.model), job)
  }

  // A booking is only called safe on the strength of work that has really been done.
  claim (result == :covered) == (is_booking and job.day >= @today and is_safe)
  claim result.is_at_risk == (is_booking and (job.day < @today or not is_safe))

  is_covered_already = is_covered(ledger_for(@recorded, job.model), job)
  if job.is_completed(@today) {
    return if is_covered_already { :done } else { :irregular }
  }

  if job.day < @today { return :overdue }
  if is_covered_already { return :covered }
  if is_covered(ledger_for(@forecast, job.model), job) { :dependent } else { :uncovered }
}

// The bookings that are overdue, or that completed work doesn't cover, soonest first.
pub fn Findings.at_risk(self, jobs: [Job]) -> List<Job> {
  claim is_permutation(result, jobs.filter(job => @verdict(job).is_at_risk))
  claim every at in 1..result.size { result[at - 1].day <= result[at].day }

  jobs.filter(job => @verdict(job).is_at_risk).sorted_by(job => job.day)
}

// A job is covered if its crew all still work here, and each fitter is approved or has an approved
// supervisor.
pub fn is_covered(ledger: Ledger, job: Job) -> Bool {
  claim result == has_cover(ledger, job)

  // Nobody is ever sent out without an approved person on site.
  claim if result and not job.fitters.is_empty() {
    any person: InstallerId { job.involves(person) and ledger.is_approved(person, job.day) }
  }

  if ledger.installers.any(it => job.involves(it.id) and it.has_left_by(job.day)) { return false }
  (job.supervisor is some(supervisor) and ledger.is_approved(supervisor, job.day))
    or job.fitters.all(fitter => ledger.is_approved(fitter, job.day))
}

// An approved workmate isn't enough: each fitter needs their own approval, or the supervisor's.
pub spec fn has_cover(ledger: Ledger, job: Job) -> Bool {
  is_supervised = job.supervisor is some(supervisor) and ledger.is_approved(supervisor, job.day)
  has_leaver = any it in ledger.installers {
    (job.fitters.has(it.id) or job.supervisor == it.id)
      and it.last_day is some(last)
      and last < job.day
  }

  not has_leaver
    and every fitter in job.fitters { is_supervised or ledger.is_approved(fitter, job.day) }
}

// The approved people who would cover a job by supervising it, and have no other job on that day.
pub fn free_supervisors(ledger: Ledger, jobs: [Job], job: Job) -> List<InstallerId> {
  claim every person: InstallerId {
    result.has(person)
      == (ledger.is_approved(person, job.day)
        and is_free_for(jobs, job, person)
        and (any fitter in job.fitters { fitter != person })
        and has_cover(ledger, job.supervised_by(person)))
  }

  others = jobs.filter(it => it.day == job.day and it.id != job.id)
  ledger.installers.map(it => it.id).filter(person => {
    changed = job.supervised_by(person)
    ledger.is_approved(person, job.day)
      and not changed.fitters.is_empty()
      and is_covered(ledger, changed)
      and not others.any(it => it.involves(person))
  })
}

spec fn is_free_for(jobs: [Job], job: Job, person: InstallerId) -> Bool {
  every other in jobs {
    if other.fitters.has(person) or other.supervisor == person {
      other.id == job.id or other.day != job.day
    }
  }
}
