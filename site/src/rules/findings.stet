// All that follows from the register: a ledger for each model, and a verdict on each job.
import ./days { Day }
import ./ledger { Ledger }
import ./records { Installer, InstallerId, Job, ModelId, Register }
import ./standing { Standing }

pub type Findings {
  pub readonly today: Day,
  // From completed jobs alone.
  pub readonly recorded: List<Ledger>,
  // As if every booking from today on goes ahead too.
  pub readonly forecast: List<Ledger>,
}

pub table Verdict | label: Str            | is_at_risk: Bool {
  uncovered       | "Not covered"         | true
  overdue         | "Overdue"             | true
  dependent       | "Relies on a booking" | true
  covered         | "Covered"             | false
  irregular       | "Done without cover"  | false
  done            | "Done"                | false
}

pub fn Findings.new(register: Register, today: Day) -> Findings {
  done = register.jobs.filter(job => job.is_completed(today))
  expected = register.jobs.filter(job => job.is_completed(today) or job.is_expected(today))
  Findings {
    today,
    recorded: register.models.map(model => Ledger(register, model, done)),
    forecast: register.models.map(model => Ledger(register, model, expected)),
  }
}

pub fn ledger_for(ledgers: [Ledger], model: ModelId) -> read Ledger {
  ledgers.first_where(it => it.model.id == model) else panic("a job's model is in the register")
}

// Someone's standing with each model.
pub fn standings(ledgers: [Ledger], installer: Installer, day: Day) -> List<Standing> {
  ledgers.map(ledger => Standing(ledger.evidence(installer), day))
}

pub fn Findings.verdict(self, job: Job) -> Verdict {
  // A booking is only called safe on the strength of work that has really been done.
  claim (result == :covered)
    == (job.is_expected(@today) and is_covered(ledger_for(@recorded, job.model), job))

  has_cover = is_covered(ledger_for(@recorded, job.model), job)
  if job.is_completed(@today) {
    return if has_cover { :done } else { :irregular }
  }

  if job.day < @today { return :overdue }
  if has_cover { return :covered }
  if is_covered(ledger_for(@forecast, job.model), job) { :dependent } else { :uncovered }
}

// A job is covered if its crew all still work here, and each fitter is approved or has an approved
// supervisor.
pub fn is_covered(ledger: Ledger, job: Job) -> Bool {
  // Nobody is ever sent out without an approved person on site.
  claim if result and not job.fitters.is_empty() {
    any person: InstallerId { job.involves(person) and ledger.is_approved(person, job.day) }
  }

  if ledger.installers.any(it => job.involves(it.id) and it.has_left_by(job.day)) { return false }
  (job.supervisor is some(supervisor) and ledger.is_approved(supervisor, job.day))
    or job.fitters.all(fitter => ledger.is_approved(fitter, job.day))
}

// The people who would cover a job by supervising it, and have no other job on that day.
pub fn free_supervisors(ledger: Ledger, jobs: [Job], job: Job) -> List<InstallerId> {
  others = jobs.filter(it => it.day == job.day and it.id != job.id)
  ledger.installers.map(it => it.id).filter(person => {
    changed = job.supervised_by(person)
    not changed.fitters.is_empty()
      and is_covered(ledger, changed)
      and not others.any(it => it.involves(person))
  })
}
