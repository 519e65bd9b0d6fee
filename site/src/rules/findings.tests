import random
import ./checks
import ./fixtures { add_job, ann, assessment, basics, ben, cal, certify, day, small_firm }
import ./plain { Diary, Morning }
import ./progress
import ./random_firms { all_days, random_firm }
import ./records { JobId }

fn verdicts(firm: Register) -> List<Verdict> {
  findings = Findings(firm, day("2027-03-01"))
  firm.jobs.map(job => findings.verdict(job))
}

// Ann is approved until 11 April, and Ben needs two supervised jobs.
fn firm_with_trainee() -> Register {
  var firm = small_firm()
  certify(edit firm, ann, assessment, "2027-01-01")
  certify(edit firm, ben, basics, "2027-01-01")
  firm
}

test "a booking is judged by who'll be approved on its own day" {
  var firm = firm_with_trainee()
  add_job(edit firm, "2027-04-12", [ann], is_done: false)
  expect verdicts(firm) == [:uncovered]
  add_job(edit firm, "2027-04-11", [ann], is_done: false)
  expect verdicts(firm) == [:dependent, :covered]
}

test "today's booking is relied on, but one whose date has passed isn't" {
  var firm = firm_with_trainee()
  add_job(edit firm, "2027-02-28", [ben], supervisor: ann, is_done: false)
  add_job(edit firm, "2027-03-02", [ben], supervisor: ann, is_done: false)
  add_job(edit firm, "2027-03-03", [ben], is_done: false)
  expect verdicts(firm) == [:overdue, :covered, :uncovered]
  firm.jobs[0].day = day("2027-03-01")
  expect verdicts(firm) == [:covered, :covered, :dependent]
}

test "an approved workmate isn't a supervisor, and a leaver can't be booked" {
  var firm = firm_with_trainee()
  add_job(edit firm, "2027-02-01", [ann])
  add_job(edit firm, "2027-02-02", [ann, ben])
  add_job(edit firm, "2027-03-02", [cal], supervisor: ann, is_done: false)
  firm.installers[2].last_day = day("2027-03-01")
  expect verdicts(firm) == [:done, :irregular, :uncovered]
}

test "only people who are approved and free are offered as supervisors" {
  var firm = firm_with_trainee()
  certify(edit firm, cal, assessment, "2027-01-01")
  add_job(edit firm, "2027-03-02", [ben], is_done: false)
  add_job(edit firm, "2027-03-02", [cal], is_done: false)
  ledger = Ledger(firm, firm.models[0], [], random_firms.today)
  expect free_supervisors(ledger, firm.jobs, firm.jobs[0]) == [ann]
}

test "a supervisor who has left uncovers a job, even if its fitters are approved" {
  var firm = firm_with_trainee()
  firm.installers[2].last_day = day("2027-03-02")
  for date in ["2027-03-02", "2027-03-03"] {
    add_job(edit firm, date, [ann], supervisor: cal, is_done: false)
  }

  expect verdicts(firm) == [:covered, :uncovered]
}

fn offered_for_first_job(firm: Register) -> List<InstallerId> {
  free_supervisors(Ledger(firm, firm.models[0], [], random_firms.today), firm.jobs, firm.jobs[0])
}

test "someone who supervises another job isn't free on that day, but is on the next" {
  var firm = firm_with_trainee()
  add_job(edit firm, "2027-03-02", [ben], is_done: false)
  add_job(edit firm, "2027-03-02", [cal], supervisor: ann, is_done: false)
  expect offered_for_first_job(firm).is_empty()
  firm.jobs[0].day = day("2027-03-03")
  expect offered_for_first_job(firm) == [ann]
}

test "a trainee isn't offered as the supervisor of an approved workmate" {
  var firm = firm_with_trainee()
  add_job(edit firm, "2027-03-02", [ann, ben], is_done: false)
  expect offered_for_first_job(firm) == [ann]
}

test "a trainee isn't offered in place of a supervisor who has left" {
  var firm = firm_with_trainee()
  firm.installers[2].last_day = day("2027-03-01")
  add_job(edit firm, "2027-03-02", [ann], supervisor: cal, is_done: false)
  expect offered_for_first_job(firm).is_empty()
}

test "a random firm's standings agree with the plain model, with and without bookings" (seed: u32) {
  firm = random_firm(seed)
  found = Findings(firm, random_firms.today)
  for counts_bookings in [false, true] {
    diary = Diary(firm, counts_bookings)
    for model in firm.models {
      ledger = ledger_for(if counts_bookings { found.forecast } else { found.recorded }, model.id)
      for installer in firm.installers {
        evidence = ledger.evidence(installer.id)
        turns = standing.timeline(evidence)
        for date in all_days {
          Morning { status, supervised, routes } = diary.on(model.id, installer.id, date)
          expect standing.status_on(evidence, date) == status
          expect (turns.last_where(it => it.day <= date)?.status else :unapproved) == status
          expect evidence.supervised_jobs(date) == supervised
          expect Set.of(progress.by_distance(evidence, date).map(it => it.route.id))
            == Set.of(routes)
        }
      }
    }
  }
}

test "a random firm's verdicts agree with the plain model" (seed: u32) {
  firm = random_firm(seed)
  expect checks.check(firm) succeeds
  expect verdicts(firm) == plain.verdicts(firm)
}

// Everyone's standing today and a week on, with and without bookings.
fn all_standings(firm: Register) -> List<Standing> {
  found = Findings(firm, random_firms.today)
  firm.installers.flat_map(
    it => [found.today, found.today.plus(7)].flat_map(
      date => standings(found.recorded + found.forecast, it.id, date)
    )
  )
}

test "entering every completed job again, with its site or none, moves no standing" (seed: u32) {
  firm = random_firm(seed)
  var rng = random.new(seed), doubled = copy firm
  for job in firm.jobs.filter(it => it.is_completed(random_firms.today)) {
    doubled.jobs.push(Job {
      ..job,
      id: JobId(doubled.jobs.size),
      number: "{if rng.chance(0.5) { "A" } else { "Z" }}{job.id}",
      site: if rng.chance(0.5) { "" } else { job.site.upper_ascii().replace("L", " L") },
      fitters: job.fitters.reversed(),
      return_to: none,
    })
  }

  rng.shuffle(edit doubled.jobs)
  expect all_standings(doubled) == all_standings(firm)
}

test "the same jobs count, and repeat the same ones, in whatever order they were entered" (
  seed: u32,
) {
  firm = random_firm(seed)
  var rng = random.new(seed), shuffled = copy firm
  rng.shuffle(edit shuffled.jobs)
  expect Findings(shuffled, random_firms.today) == Findings(firm, random_firms.today)
}

// Otherwise the comparisons above could pass on firms in which nothing happens.
test "each status and each verdict comes up in at least a tenth of the random firms" {
  var statuses = List<standing.Status>(), judged = List<Verdict>()
  for seed in 0..200 {
    firm = random_firm(u32(seed))
    ledgers = Findings(firm, random_firms.today).recorded
    now = firm.installers.flat_map(it => standings(ledgers, it.id, random_firms.today))
    for it in Set.of(now.map(it => it.status)) { statuses.push(it) }
    for it in Set.of(verdicts(firm)) { judged.push(it) }
  }

  expect standing.Status.all.filter(status => statuses.count(it => it == status) < 20) == []
  expect Verdict.all.filter(verdict => judged.count(it => it == verdict) < 20) == []
}

test "a repeat, and a second site in a day, each come up in at least a tenth of the random firms" {
  var with_repeat = 0, with_second_site = 0
  for seed in 0..200 {
    ledgers = Findings(random_firm(u32(seed)), random_firms.today).forecast
    histories =
      ledgers.flat_map(ledger => ledger.installers.map(it => ledger.credits_of(it.id).list()))
    days =
      histories.map(credits => credits.filter(it => it.counts_toward_routes()).map(it => it.day))
    with_repeat += Int(histories.flatten().any(it => it.repeat is not none))
    with_second_site += Int(days.any(it => Set.of(it).size < it.size))
  }

  expect with_repeat >= 20 and with_second_site >= 20
}

test "a visit that counts, a follow-up and a new job that may be one each come up in the random firms" {
  var with_counted = 0, with_follow_up = 0, with_second_entry = 0
  for seed in 0..200 {
    credits = Findings(random_firm(u32(seed)), random_firms.today).forecast
      .flat_map(ledger => ledger.installers.flat_map(it => ledger.credits_of(it.id).list()))
    with_counted += Int(credits.any(it => it.counts_toward_routes() and it.return_to is not none))
    with_follow_up += Int(credits.any(it => it.is_follow_up()))
    with_second_entry += Int(credits.any(it => it.repeat?.kind is some(:follow_up_again)))
  }

  expect with_counted >= 20 and with_follow_up >= 20 and with_second_entry >= 20
}
