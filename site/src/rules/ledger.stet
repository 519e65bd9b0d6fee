// Works out which jobs count for whom. Each job's verdict depends on who was approved that day, and
// that depends on earlier jobs, so one pass in date order settles everything.
import ./approval { Credit, Evidence, Repeat, Role }
import ./days { Day }
import ./records { Course, Installer, InstallerId, Job, JobId, Model, Register, Route }
import ./standing

part guarantees
part obeying_rules
part one_answer
part repeat_marks
part rulebook
part same_rules

// Everyone's history with one model. It's made afresh whenever a record changes, so nothing in it
// can outlive a correction.
pub type Ledger {
  pub readonly model: Model,
  today: Day,
  // These only have the certificates that have been issued by today.
  pub readonly installers: List<Installer>,
  courses: List<Course>,
  credits: Map<InstallerId, List<Credit>>,
}

// `jobs` are those that have been done, or are supposed to be. They may be in any order.
pub fn Ledger.new(register: Register, model: Model, jobs: [Job], today: Day) -> Ledger {
  claim result.is_made_from(register, model, jobs, today)

  var ledger = Ledger {
    model,
    today,
    installers: register.installers.map(it => it.as_of(today)),
    courses: register.courses,
    credits: Map(),
  }

  ordered = in_date_order(model, jobs)
  for at, job in ordered {
    invariant ledger.accounts_for(ordered[..at])

    // The prover allows that making a key might run out of memory, so it's told that none has.
    invariant every it in ordered[..at] { it.site_key() returns _ }

    spec before = ledger
    ledger.enter(job)
    proof still_accounts(before, ledger, ordered[..at], job)
  }

  proof accounts_obey_rules(ledger, register, jobs, ordered)
  ledger
}

// Of the jobs that are one installation, the first in this order counts and the rest repeat it. So
// a day's jobs that name a site come first, and of those the return visits. Nothing is left to the
// order they were entered in.
pub fn in_date_order(model: Model, jobs: [Job]) -> List<Job> {
  claim is_permutation(result, jobs.filter(job => job.model == model.id))
  claim every later in 0..result.size {
    every at in 0..later { may_precede(result[at], result[later]) }
  }

  jobs
    .filter(job => job.model == model.id)
    .sorted_by(
      job => (
        job.day,
        job.site.is_blank(),
        job.return_to is none,
        not job.is_done,
        job.number.size,
        job.number[..],
      )
    )
}

spec fn may_precede(one: Job, other: Job) -> Bool {
  if one.day != other.day { return one.day < other.day }
  if one.site.is_blank() != other.site.is_blank() { return other.site.is_blank() }
  one.return_to is not none or other.return_to is none
}

fn Ledger.enter(edit self, job: Job) {
  claim @follows(old self, job, job.crew()) and job.site_key() returns _

  (crew, site) = (job.crew(), job.site_key())
  for at, person in crew {
    invariant @follows(old self, job, crew[..at])

    prove @role_in(job, person) == (old self).role_in(job, person)
    role = @role_in(job, person) else continue
    @add(person, Credit { job: job.id, day: job.day, role, site, return_to: job.return_to })
  }
}

fn Ledger.add(edit self, person: InstallerId, credit: Credit) {
  claim @agrees_with(old self, credit.day)
  claim @credits_of(person)
    == (old self).credits_of(person) + [marked((old self).credits_of(person), credit)]
  claim every other: InstallerId {
    other == person or @credits_of(other) == (old self).credits_of(other)
  }

  repeat = repeat_of(@credits_of(person), credit)
  @credits.get_or_insert(person, []).push(Credit { ..credit, repeat })
}

// What a job repeats among someone's `earlier` ones, if anything.
fn repeat_of(earlier: [Credit], credit: Credit) -> Repeat? {
  if credit.role != :trainee { return none }
  if credit.return_to is not none {
    if earlier.first_where(it => credit.goes_back_to(it)) is some(visited) {
      return Repeat { kind: :follow_up, original: visited.original() }
    }
  } else if earlier.first_where(it => credit.may_be_same_as(it) and it.is_follow_up())
      is some(visit) {
    return Repeat { kind: :follow_up_again, original: visit.original() }
  }

  counted = try earlier.first_where(it => credit.may_be_same_as(it) and it.counts_toward_routes())
  Repeat { kind: :same_day, original: counted.job }
}

// How a job counts for someone, if it does at all. Only its credit says whether it's a repeat.
fn Ledger.role_in(self, job: Job, person: InstallerId) -> Role? {
  if job.supervisor == person {
    return if @is_approved(person, job.day) { Role.supervisor } else { none }
  }

  if not job.fitters.has(person) { return none }
  if job.supervisor is some(supervisor) and @is_approved(supervisor, job.day) {
    return Role.trainee
  }

  if @is_approved(person, job.day) { Role.alone } else { none }
}

pub fn Ledger.is_approved(self, person: InstallerId, day: Day) -> Bool {
  installer = @installers.first_where(it => it.id == person) else return false
  @evidence_of(installer).is_approved(day)
}

pub fn Ledger.approved_on(self, day: Day) -> List<InstallerId> {
  claim every person: InstallerId { result.has(person) == @is_approved(person, day) }

  @installers.map(it => it.id).filter(person => @is_approved(person, day))
}

// This takes an id, so that no caller can bring in a certificate that the ledger has left out.
pub fn Ledger.evidence(self, person: InstallerId) -> Evidence {
  claim every day: Day { result.is_approved(day) == @is_approved(person, day) }

  @evidence_of(@installers.first_where(it => it.id == person) else panic("they're in the register"))
}

fn Ledger.evidence_of(self, installer: Installer) -> Evidence {
  Evidence { installer, model: @model, courses: @courses, credits: @credits_of(installer.id) }
}

// The jobs that count for someone, oldest first.
pub fn Ledger.credits_of(self, person: InstallerId) -> [Credit] { @credits.get(person) else [] }

pub fn Ledger.credit_for(self, job: Job, person: InstallerId) -> read Credit? {
  @credits_of(person).first_where(it => it.job == job.id)
}

// All that the proofs in the other files ask of a ledger.
pub spec fn Ledger.is_made_from(
  self,
  register: Register,
  model: Model,
  jobs: [Job],
  today: Day,
) -> Bool {
  @model == model
    and @today == today
    and @courses == register.courses
    and @has_installers_of(register)
    and @accounts_for(in_date_order(model, jobs))
    and @obeys_rules(register, jobs)
}

spec fn Ledger.has_installers_of(self, register: Register) -> Bool {
  @installers.size == register.installers.size
    and every at, it in register.installers { @installers[at] == it.as_of(@today) }
}

// Everyone has one credit for each of these jobs that counts for them, and no other. It's the
// finished ledger that judges each job here, so no verdict is left over from partway through.
pub spec fn Ledger.accounts_for(self, jobs: [Job]) -> Bool {
  every person: InstallerId {
    @credits_of(person).map(unmarked) == jobs.flat_map(job => @earned(job, person))
      and has_repeats_marked(@credits_of(person))
  }
}

spec fn Ledger.earned(self, job: Job, person: InstallerId) -> List<Credit> {
  if @role_in(job, person) is some(role) { [credit_from(job, role)] } else { [] }
}

spec fn credit_from(job: Job, role: Role) -> Credit {
  Credit { job: job.id, day: job.day, role, site: job.site_key(), return_to: job.return_to }
}

// The two differ only in their credits, and approve the same people up to and on the `last` day.
spec fn Ledger.agrees_with(self, other: Ledger, last: Day) -> Bool {
  @model == other.model
    and @today == other.today
    and @installers == other.installers
    and @courses == other.courses
    and every person: InstallerId {
      every day: Day {
        day > last or @is_approved(person, day) == other.is_approved(person, day)
      }
    }
}

// This ledger is the one `before`, with a job entered for some people.
spec fn Ledger.follows(self, before: Ledger, job: Job, people: [InstallerId]) -> Bool {
  @agrees_with(before, job.day) and every person: InstallerId {
    @credits_of(person)
      == before.credits_of(person)
        + if people.has(person) {
          before.earned(job, person).map(it => marked(before.credits_of(person), it))
        } else {
          []
        }
  }
}

proof fn still_accounts(before: Ledger, after: Ledger, earlier: [Job], job: Job) {
  require before.accounts_for(earlier) and after.follows(before, job, job.crew())
  require every other in earlier { may_precede(other, job) }
  require every it in earlier + [job] { it.site_key() returns _ }
  claim after.accounts_for(earlier + [job])

  prove every person: InstallerId {
    after.credits_of(person).map(unmarked)
      == (earlier + [job]).flat_map(it => after.earned(it, person))
  } by {
    verdicts_stand(before, after, earlier + [job], job.day, person)
  }

  prove every person: InstallerId { has_repeats_marked(after.credits_of(person)) } by {
    if before.role_in(job, person) is some(role) {
      credits_come_from_jobs(before, earlier, person)
      marks_stay_right(before.credits_of(person), credit_from(job, role))
    }
  }
}

// Entering a job changes no verdict on a job of that day or an earlier one.
proof fn verdicts_stand(
  before: Ledger,
  after: Ledger,
  jobs: [Job],
  last: Day,
  person: InstallerId,
) {
  require after.agrees_with(before, last) and every job in jobs { job.day <= last }
  claim jobs.flat_map(job => after.earned(job, person))
    == jobs.flat_map(job => before.earned(job, person))
}

// Each of someone's credits is from one of the jobs, and each job that counts for them has one.
pub proof fn credits_come_from_jobs(ledger: Ledger, jobs: [Job], person: InstallerId) {
  require ledger.accounts_for(jobs)
  claim every it in ledger.credits_of(person) {
    any job in jobs {
      ledger.role_in(job, person) == it.role and unmarked(it) == credit_from(job, it.role)
    }
  }

  claim every job in jobs {
    if ledger.role_in(job, person) is some(role) {
      any it in ledger.credits_of(person) { unmarked(it) == credit_from(job, role) }
    }
  }
}
