import ./fixtures {
  Event, add_job, add_visit, ann, assessment, basics, ben, cal, certify, day, firm_after, january,
  small_firm,
}

fn ledger_of(firm: Register) -> Ledger {
  Ledger(firm, firm.models[0], firm.jobs, day("2027-03-01"))
}

// Ann is approved from 1 January. Ben and Cal have the course, and need two supervised jobs each.
fn firm_with_trainees() -> Register {
  var firm = small_firm()
  certify(edit firm, ann, assessment, "2027-01-01", expires: "2027-01-31")
  certify(edit firm, ben, basics, "2027-01-01")
  certify(edit firm, cal, basics, "2027-01-01")
  firm
}

test "a supervised job counts only if the supervisor was approved on that day" {
  var firm = firm_with_trainees()
  for date in ["2027-02-01", "2027-01-31", "2026-12-31", "2027-01-01"] {
    add_job(edit firm, date, [ben], supervisor: ann)
  }

  // By 1 February Ann's certificate has expired, but Ben is approved himself.
  expect ledger_of(firm).credits_of(ben).map(credit => "{credit.day} {credit.role}")
    == ["2027-01-01 trainee", "2027-01-31 trainee", "2027-02-01 alone"]
}

test "a job counts once for each trainee, however often they're listed on it" {
  var firm = firm_with_trainees()
  add_job(edit firm, "2027-01-05", [ben, cal, ben, ann], supervisor: ann)
  ledger = ledger_of(firm)
  expect ledger.credits_of(ben).map(credit => credit.role) == [:trainee]
  expect ledger.credits_of(cal).map(credit => credit.role) == [:trainee]
  expect ledger.credits_of(ann).map(credit => credit.role) == [:supervisor]
}

test "two trainees who each need one more job can't finish by supervising each other" {
  var firm = firm_with_trainees()
  add_job(edit firm, "2027-01-05", [ben, cal], supervisor: ann)
  for date in ["2027-01-06", "2027-01-06", "2027-01-07"] {
    add_job(edit firm, date, [ben], supervisor: cal)
    add_job(edit firm, date, [cal], supervisor: ben)
  }

  expect not ledger_of(firm).is_approved(each(ben, cal), day("2027-01-08"))
}

test "someone who qualifies can supervise from the next day, and not the same afternoon" {
  var firm = firm_with_trainees()
  add_job(edit firm, "2027-01-05", [ben], supervisor: ann, site: "1 Mill Lane")
  add_job(edit firm, "2027-01-05", [ben], supervisor: ann, site: "2 Mill Lane")
  add_job(edit firm, "2027-01-05", [cal], supervisor: ben)
  add_job(edit firm, "2027-01-06", [cal], supervisor: ben)
  expect ledger_of(firm).credits_of(cal).map(credit => Int(credit.job)) == [4]
}

test "a job done alone without approval isn't practice" {
  var firm = small_firm()
  certify(edit firm, ann, assessment, "2026-01-01")
  add_job(edit firm, "2027-01-05", [ann])
  expect not ledger_of(firm).is_approved(ann, day("2027-01-06"))
}

// A plain model of the generated firm, which shares no code with the ledger. It lives through each
// day in turn, and keeps a tally and a countdown for each person.
test "the ledger agrees with a day-by-day model" (events: List<Event>) {
  firm = firm_after(events)
  ledger = ledger_of(firm)
  var supervised = [0; 4], days_of_practice_left = [0; 4]
  for date in 1..=20 {
    today = day(january(date))
    var approved = [false; 4]
    for installer in firm.installers {
      who = Int(installer.id)
      passed = installer.certificates.filter(it => it.issued <= today)
      valid = passed.filter(it => today <= (it.expires else today)).map(it => it.course)
      has_practised = days_of_practice_left[who] > 0
      was_just_assessed =
        passed.any(it => it.course == assessment and Int(today) - Int(it.issued) <= 4)
      by_assessment = valid.has(assessment) and (has_practised or was_just_assessed)
      by_jobs = valid.has(basics) and supervised[who] >= 2 and has_practised
      approved[who] = (by_assessment or by_jobs) and today <= (installer.last_day else today)
      expect ledger.is_approved(installer.id, today) == approved[who]
      days_of_practice_left[who] -= 1
    }

    for who in 1..=3 {
      var sites = Set<Text>()
      for job in firm.jobs.filter(it => it.day == today) {
        is_fitter = job.fitters.has(InstallerId(who))
        is_watched =
          is_fitter and job.supervisor is some(it) and Int(it) != who and approved[Int(it)]
        is_there = is_fitter or job.supervisor == InstallerId(who)
        if is_watched { sites.add(job.site) }
        if is_watched or (is_there and approved[who]) { days_of_practice_left[who] = 4 }
      }

      supervised[who] += sites.size - Int(sites.size > 1 and sites.has(""))
    }
  }
}

// What each of Ben's jobs on one day repeats, in order of their numbers. 0 is for one that counts.
fn repeated_by(sites: [Str]) -> List<Int> {
  var firm = firm_with_trainees()
  for site in sites {
    add_job(edit firm, "2027-01-05", [ben], supervisor: ann, site: site)
  }

  if each(false, true) { firm.jobs.reverse() }
  ledger_of(firm)
    .credits_of(ben)
    .sorted_by(it => Int(it.job))
    .map(it => Int(it.repeat?.original else 0))
}

test "a day's jobs count once for each site that they name, or once if none names a site" {
  (sites, repeated) = each<(List<Str>, List<Int>)>(
    (["", " ", "\u{200b}"], [0, 1, 1]),
    (["", "1 Mill Lane"], [2, 0]),
    (["", "1 Mill Lane", "2 Mill Lane", "2MILL  lane"], [2, 0, 0, 3]),
    (["1 Église Road", "1\u{a0}éGLISE\u{200b}\troad", "1, Église Road"], [0, 1, 0]),
    (List.filled(10, ""), [0, 1, 1, 1, 1, 1, 1, 1, 1, 1]),
  )
  expect repeated_by(sites) == repeated
}

test "a booking repeats a completed job, and not the reverse" {
  var firm = firm_with_trainees()
  for is_done in [false, true] {
    add_job(edit firm, "2027-01-05", [ben], supervisor: ann, is_done: is_done)
  }

  expect ledger_of(firm).credits_of(ben).map(it => Int(it.repeat?.original else 0)) == [0, 2]
}

// What each of someone's jobs repeats, oldest first. 0 is for one that counts.
fn repeats_for(firm: Register, person: InstallerId) -> List<Int> {
  ledger_of(firm).credits_of(person).map(it => Int(it.repeat?.original else 0))
}

test "a job counts once for each trainee, on the first visit when they're supervised" {
  var firm = firm_with_trainees()
  add_job(edit firm, "2027-01-05", [ben], supervisor: ann, site: each("", "1 Mill Lane"))
  add_visit(edit firm, 1, "2027-01-20", [ben, cal], supervisor: ann)
  add_visit(edit firm, 1, "2027-01-10", [ben, cal], supervisor: ann)
  add_visit(edit firm, 1, "2027-01-07", [cal], supervisor: ben)
  expect repeats_for(firm, ben) == [0, 1, 1] and repeats_for(firm, cal) == [0, 3]
  expect not ledger_of(firm).is_approved(each(ben, cal), day("2027-01-21"))
}

test "a follow-up is practice" {
  var firm = firm_with_trainees()
  for date in ["2027-01-05", "2027-01-06"] { add_job(edit firm, date, [ben, cal], supervisor: ann) }
  add_visit(edit firm, 1, "2027-01-20", [ben], supervisor: ann)
  expect ledger_of(firm).approved_on(day("2027-04-30")) == [ben]
  expect ledger_of(firm).approved_on(day("2027-05-01")) == []
}

test "a follow-up that's entered again as a new job adds nothing, unless it's at another site" {
  (site, repeated) = each(("", 1), ("1 MILL  lane", 1), ("2 Mill Lane", 0))
  var firm = firm_with_trainees()
  add_job(edit firm, "2027-01-05", [ben], supervisor: ann, site: "1 Mill Lane")
  add_job(edit firm, "2027-01-10", [ben], supervisor: ann, site: site)
  add_visit(edit firm, 1, "2027-01-10", [ben], supervisor: ann)
  firm.jobs[1].number = each("A", "J2")
  expect repeats_for(firm, ben) == [0, 1, repeated]
}

test "going back to a job that was entered twice adds nothing, whichever entry counts" {
  var firm = firm_with_trainees()
  for _ in 0..2 { add_job(edit firm, "2027-01-05", [ben], supervisor: ann) }
  add_visit(edit firm, each(1, 2), "2027-01-10", [ben], supervisor: ann)
  expect repeats_for(firm, ben) == [0, 1, 1]
}
