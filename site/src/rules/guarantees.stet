// The brief's rules, proved of any ledger that accounts for its jobs, as `Ledger.new`'s does.
part of ledger

pub proof fn credit_has_its_job(ledger: Ledger, jobs: [Job], person: InstallerId, credit: Credit) {
  require ledger.accounts_for(jobs) and ledger.credits_of(person).has(credit)
  claim any job in jobs {
    job.id == credit.job and job.day == credit.day and job.involves(person)
  }
}

// Behind each supervised credit is a job that the trainee was on, whose supervisor was someone else
// and was approved on that day.
pub proof fn supervisor_was_approved(
  ledger: Ledger,
  jobs: [Job],
  trainee: InstallerId,
  credit: Credit,
) {
  require ledger.accounts_for(jobs)
    and ledger.credits_of(trainee).has(credit)
    and credit.role == :trainee
  claim any job in jobs {
    job.id == credit.job
      and job.day == credit.day
      and job.fitters.has(trainee)
      and job.supervisor is some(supervisor)
      and supervisor != trainee
      and ledger.is_approved(supervisor, job.day)
  }
}

// And every such job does count, or else repeats one that does: that day, and at its site if it has
// one. If it's a follow-up, which takes a return visit that day, the one that counts is earlier.
pub proof fn supervised_job_counts(ledger: Ledger, jobs: [Job], job: Job, trainee: InstallerId) {
  require ledger.accounts_for(jobs) and jobs.has(job) and job.fitters.has(trainee)
  require job.supervisor is some(supervisor)
    and supervisor != trainee
    and ledger.is_approved(supervisor, job.day)
  claim is_credited(ledger.credits_of(trainee), job)

  credits_come_from_jobs(ledger, jobs, trainee)
  marks_credit_job(ledger.credits_of(trainee), job)
}

proof fn marks_credit_job(credits: [Credit], job: Job) {
  require has_repeats_marked(credits)
  require any it in credits { unmarked(it) == credit_from(job, :trainee) }
  claim is_credited(credits, job)
}

pub spec fn is_credited(credits: [Credit], job: Job) -> Bool {
  any credit in credits {
    credit.job == job.id
      and credit.day == job.day
      and credit.role == :trainee
      and any it in credits {
        it.job == (credit.repeat?.original else job.id)
          and it.counts_toward_routes()
          and if repeats_earlier_day(credit) {
            it.day < job.day
              and credits.any(visit => visit.day == job.day and visit.return_to is not none)
          } else {
            it.day == job.day and (job.site_key() is none or it.site == job.site_key())
          }
      }
  }
}

pub proof fn job_counts_once(ledger: Ledger, jobs: [Job], job: Job, person: InstallerId) {
  require ledger.accounts_for(jobs) and jobs.count(it => it.id == job.id) <= 1
  claim ledger.credits_of(person).count(credit => credit.job == job.id) <= 1

  no_more_credits_than_jobs(ledger, jobs, job, person)
  prove ledger.credits_of(person).map(unmarked).count(it => it.job == job.id)
    == ledger.credits_of(person).count(it => it.job == job.id)
}

proof fn no_more_credits_than_jobs(ledger: Ledger, jobs: [Job], job: Job, person: InstallerId) {
  claim jobs.flat_map(it => ledger.earned(it, person)).count(credit => credit.job == job.id)
    <= jobs.count(it => it.id == job.id)
}

// A job or a visit that's entered again as a new job, with the same day, model and crew, and the
// same site or none, changes nobody's approval and nobody's number of supervised jobs.
pub proof fn job_entered_again_adds_nothing(
  once: Ledger,
  twice: Ledger,
  register: Register,
  model: Model,
  jobs: [Job],
  today: Day,
  again: Job,
  with_again: [Job],
  installer: Installer,
  day: Day,
) {
  require any job in jobs {
    (job.day, job.model, job.supervisor) == (again.day, again.model, again.supervisor)
      and (every it: InstallerId { job.fitters.has(it) == again.fitters.has(it) })
      and (again.site.is_blank() or again.site_key() == job.site_key())
  }

  require is_lone(jobs, again) and once.is_made_from(register, model, jobs, today)
  require is_permutation(with_again, jobs + [again])
  require twice.is_made_from(register, model, with_again, today)
  claim twice.is_approved(installer.id, day) == once.is_approved(installer.id, day)
  claim twice.evidence_of(installer).supervised_jobs(day)
    == once.evidence_of(installer).supervised_jobs(day)

  rules_have_one_answer(once, twice, register, jobs, with_again, day)
}

// With no return visits, every supervised job is counted by its day and site alone, as it was
// before there were any.
pub proof fn without_visits_counts_are_as_before(
  ledger: Ledger,
  register: Register,
  jobs: [Job],
  installer: Installer,
  day: Day,
) {
  require ledger.obeys_rules(register, jobs) and every job in jobs { job.return_to is none }
  claim ledger.evidence_of(installer).supervised_jobs(day)
    == each_once(installations(ledger.supervised_before(jobs, installer.id, day))).size

  supervised = ledger.supervised_before(jobs, installer.id, day)
  same_installations(without_follow_ups(supervised), supervised)
}

// Take any trainees, none of whom is approved on the `first` day. For as long as they pass no new
// course and are only supervised by each other, none of them is ever approved. The one exception is
// a day when a route opens or the limit lengthens, if their jobs from before `first` are then
// enough.
pub proof fn trainees_never_qualify_each_other(
  ledger: Ledger,
  jobs: [Job],
  trainees: [InstallerId],
  first: Day,
  last: Day,
) {
  require ledger.accounts_for(jobs) and first <= last
  require every trainee in trainees { not ledger.is_approved(trainee, first) }
  require every installer in ledger.installers {
    if trainees.has(installer.id) {
      every it in installer.certificates { not (first < it.issued <= last) }
    }
  }

  require every job in jobs {
    every trainee in trainees {
      if first <= job.day < last
          and job.fitters.has(trainee)
          and job.supervisor is some(supervisor) {
        trainees.has(supervisor)
      }
    }
  }

  require every trainee in trainees {
    every day: Day {
      if first < day <= last and is_eased_on(ledger.model, day) {
        not ledger.is_approved_by_jobs_before(first, trainee, day)
      }
    }
  }

  claim every trainee in trainees {
    every day: Day {
      if first <= day <= last { not ledger.is_approved(trainee, day) }
    }
  }

  decreases Int(last) - Int(first)

  // None was approved up to the day before, so none of their jobs since `first` has counted.
  if first < last {
    trainees_never_qualify_each_other(ledger, jobs, trainees, first, last.plus(-1))
    prove every trainee in trainees { not ledger.is_approved(trainee, last) } by {
      prove every job in jobs {
        if first <= job.day < last { ledger.role_in(job, trainee) is none }
      }

      credits_come_from_jobs(ledger, jobs, trainee)
      nothing_new_approves_nobody(ledger, trainee, first, last)
    }
  }
}

spec fn is_eased_on(model: Model, day: Day) -> Bool {
  (any route in model.routes { route.first_day == day })
    or (model.limit_on(day.plus(-1)) is some(before)
      and (model.limit_on(day) else before + 1) > before)
}

spec fn Ledger.is_approved_by_jobs_before(self, first: Day, person: InstallerId, day: Day) -> Bool {
  credits = @credits_of(person).filter(it => it.day < first)
  @installers.first_where(it => it.id == person) is some(installer)
    and Evidence { installer, model: @model, courses: @courses, credits }.is_approved(day)
}

proof fn nothing_new_approves_nobody(ledger: Ledger, person: InstallerId, first: Day, last: Day) {
  require first < last and not ledger.is_approved(person, last.plus(-1))
  require every credit in ledger.credits_of(person) { not (first <= credit.day < last) }
  require every installer in ledger.installers {
    if installer.id == person {
      every it in installer.certificates { it.issued != last }
    }
  }

  claim if ledger.is_approved(person, last) {
    is_eased_on(ledger.model, last) and ledger.is_approved_by_jobs_before(first, person, last)
  }
}

// Whoever is approved has met a route that has opened. If that has closed, it's still being kept,
// and they met it and were approved on its last day.
pub proof fn closed_route_approves_no_latecomer(
  ledger: Ledger,
  register: Register,
  jobs: [Job],
  person: InstallerId,
  day: Day,
) {
  require ledger.obeys_rules(register, jobs) and ledger.is_approved(person, day)
  claim register.installer(person) is some(installer) and any route in ledger.model.routes {
    (route.first_day else day) <= day
      and ledger.has_met(register, jobs, installer, route, day)
      and if route.last_day is some(last) and last < day {
        (route.keeping == :for_good or (route.keeping is :through(end) and day <= end))
          and ledger.has_met(register, jobs, installer, route, last)
          and ledger.is_approved(person, last)
      } else {
        true
      }
  }
}

pub proof fn no_approval_after_leaving(ledger: Ledger, person: InstallerId, day: Day) {
  require every it in ledger.installers {
    if it.id == person { it.last_day is some(last) and last < day }
  }

  claim not ledger.is_approved(person, day)
}

// Nobody works alone who has been out with a supervisor fewer times than any route asks, whatever
// else they've done.
pub proof fn no_approval_with_too_few_jobs(
  ledger: Ledger,
  register: Register,
  jobs: [Job],
  person: InstallerId,
  day: Day,
) {
  require ledger.obeys_rules(register, jobs)
  require every route in ledger.model.routes {
    route.supervised_jobs > jobs.count(
      job => job.model == ledger.model.id
        and job.day < day
        and job.fitters.has(person)
        and job.supervisor is not none
    )
  }

  claim not ledger.is_approved(person, day)

  no_more_installations_than_jobs(ledger, jobs, person, day)
}

proof fn no_more_installations_than_jobs(
  ledger: Ledger,
  jobs: [Job],
  person: InstallerId,
  day: Day,
) {
  claim ledger.times_supervised(jobs, person, day) <= jobs.count(
    job => job.model == ledger.model.id
      and job.day < day
      and job.fitters.has(person)
      and job.supervisor is not none
  )
}

pub proof fn approval_has_its_certificates(
  ledger: Ledger,
  register: Register,
  jobs: [Job],
  person: InstallerId,
  day: Day,
) {
  require ledger.obeys_rules(register, jobs)
  claim if ledger.is_approved(person, day) {
    register.installer(person) is some(installer)
      and any route in ledger.model.routes { ledger.has_certificates(installer, route, day) }
  }
}
