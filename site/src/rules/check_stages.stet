// Shows that the check's stages, between them, ask for just what validity.stet does.
part of checks

// What each stage of the check asks of a register.
spec fn passes(register: Register, stage: Stage) -> Bool {
  visits = register.jobs.filter(it => it.return_to is not none)
  match stage {
    :records => has_valid_records(register)
    :return_visits => visits.is_empty()
      or (visits.all(it => is_valid_job(register, it))
        and has_no_repeats(register.jobs.map(it => it.id))
        and has_valid_return_visits(register.jobs))
    :sites => has_no_repeats(all_attendances(register.jobs))
    :days => has_readable_days(register)
  }
}

spec fn has_valid_records(register: Register) -> Bool {
  own = register.jobs.filter(it => it.return_to is none)
  has_no_repeats(register.courses.map(it => it.id))
    and has_no_repeats(register.models.map(it => it.id))
    and has_no_repeats(register.installers.map(it => it.id))
    and has_no_repeats(own.map(it => it.id))
    and has_no_repeats(register.courses.map(it => unicode.name_key(it.name)))
    and has_no_repeats(register.models.map(it => unicode.name_key(it.name)))
    and has_no_repeats(register.installers.map(it => unicode.name_key(it.name)))
    and has_no_repeats(own.map(it => unicode.name_key(it.number)))
    and register.models.all(it => has_valid_routes(register, it) and has_valid_limits(it))
    and register.installers.all(it => has_valid_certificates(register, it))
    and own.all(it => is_valid_job(register, it))
}

proof fn stages_make_whole_check(register: Register) {
  claim is_valid(register)
    == (passes(register, :records)
      and passes(register, :return_visits)
      and passes(register, :sites)
      and passes(register, :days))
  claim if is_valid(register) {
    every job in register.jobs { register.jobs.count(it => it.id == job.id) <= 1 }
  }

  if register.jobs.all(it => is_valid_job(register, it)) {
    attendances_repeat_when_jobs_do(register.jobs)
  }
}

// Putting the return visits' attendances after the others neither makes a repeat nor hides one.
proof fn visits_may_come_last(jobs: [Job]) {
  spec own = jobs.filter(it => it.return_to is none)
  spec visits = jobs.filter(it => it.return_to is not none)
  claim has_no_repeats(all_attendances(own) + all_attendances(visits))
    == has_no_repeats(all_attendances(jobs))

  prove is_permutation(all_attendances(own) + all_attendances(visits), all_attendances(jobs))
  prove (all_attendances(own) + all_attendances(visits)).all_distinct(it => it)
    == all_attendances(jobs).all_distinct(it => it)
}

// `attendances` filters once, since each filter copies the jobs.
proof fn one_filter_does_for_two(jobs: [Job], of_visits: Bool) {
  spec named =
    jobs.filter(job => (job.return_to is not none) == of_visits and not job.site.is_blank())
  claim named.flat_map(job => attendances_of(job))
    == all_attendances(jobs.filter(job => (job.return_to is not none) == of_visits))

  if not jobs.is_empty() { one_filter_does_for_two(jobs[..jobs.size - 1], of_visits) }
}
