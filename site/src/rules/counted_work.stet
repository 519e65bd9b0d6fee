// The recorded ledgers count the work that the register has as completed, and nothing else. No
// ledger counts a certificate that's still to be issued.
part of findings

// Nobody gains from a booking, from a job on another model, or from a job that they weren't on.
pub proof fn only_completed_work_counts(
  found: Findings,
  register: Register,
  at: Int,
  person: InstallerId,
  credit: Credit,
) {
  require found.follow_from(register) and 0 <= at < register.models.size
  require found.recorded[at].credits_of(person).has(credit)
  claim any job in register.jobs {
    job.id == credit.job
      and job.day == credit.day
      and job.model == register.models[at].id
      and job.involves(person)
      and job.is_done
      and job.day <= found.today
  }

  given = ledger.in_date_order(register.models[at], completed_jobs(register, found.today))
  ledger.credit_has_its_job(found.recorded[at], given, person, credit)
}

// Nobody loses a supervised job that they've done, unless it repeats one that counts, or gets it
// twice.
pub proof fn completed_work_counts_once(
  found: Findings,
  register: Register,
  at: Int,
  job: Job,
  trainee: InstallerId,
) {
  require found.follow_from(register) and 0 <= at < register.models.size
  require register.jobs.has(job) and register.jobs.count(it => it.id == job.id) <= 1
  require job.is_done and job.day <= found.today and job.model == register.models[at].id
  require job.fitters.has(trainee)
    and job.supervisor is some(supervisor)
    and supervisor != trainee
    and found.recorded[at].is_approved(supervisor, job.day)
  claim ledger.is_credited(found.recorded[at].credits_of(trainee), job)
  claim found.recorded[at].credits_of(trainee).count(it => it.job == job.id) == 1

  given = ledger.in_date_order(register.models[at], completed_jobs(register, found.today))
  ledger.supervised_job_counts(found.recorded[at], given, job, trainee)
  ledger.job_counts_once(found.recorded[at], given, job, trainee)
}

// Whoever is approved, on any day and with bookings counted or not, has a certificate that's
// already been issued for every course of some route.
pub proof fn no_approval_from_a_future_certificate(
  found: Findings,
  register: Register,
  at: Int,
  person: InstallerId,
  day: Day,
) {
  require found.follow_from(register) and 0 <= at < register.models.size
  require found.recorded[at].is_approved(person, day) or found.forecast[at].is_approved(person, day)
  claim register.installer(person) is some(installer) and any route in register.models[at].routes {
    every course in route.courses {
      any it in installer.certificates {
        it.course == course
          and it.issued <= found.today
          and it.issued <= day <= (it.expires else day)
      }
    }
  }

  ledger.approval_has_its_certificates(
    found.recorded[at],
    register,
    completed_jobs(register, found.today),
    person,
    day,
  )
  ledger.approval_has_its_certificates(
    found.forecast[at],
    register,
    forecast_jobs(register, found.today),
    person,
    day,
  )
}
