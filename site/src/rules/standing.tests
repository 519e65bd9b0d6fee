import ./approval { Credit }
import ./fixtures {
  Event, Person, add_job, ann, assessment, basics, ben, certify, change_limit, day, firm_after,
  january, small_firm,
}
import ./ledger { Ledger }
import ./random_firms { random_firm }
import ./records { Certificate, CourseId, Installer, InstallerId, Keeping, Model, Register }

fn standing_of(firm: Register, person: InstallerId, date: Str) -> Standing {
  ledger = Ledger(firm, firm.models[0], firm.jobs, random_firms.today)
  Standing(ledger.evidence(person), day(date))
}

fn firm_where_ben_trained() -> Register {
  var firm = small_firm()
  certify(edit firm, ann, assessment, "2027-01-01")
  certify(edit firm, ben, basics, "2027-01-01", expires: "2027-06-30")
  add_job(edit firm, "2027-01-05", [ben], supervisor: ann)
  add_job(edit firm, "2027-01-10", [ben], supervisor: ann)
  firm.installers[1].last_day = day("2027-12-31")
  firm
}

test "a career runs from training through approval, lapse and expiry to leaving" {
  firm = firm_where_ben_trained()
  ledger = Ledger(firm, firm.models[0], firm.jobs, random_firms.today)
  expect timeline(ledger.evidence(firm.installers[1].id)).map(it => "{it.day} {it.status}") == [
    "2027-01-06 training",
    "2027-01-11 approved",
    "2027-04-21 lapsed",
    "2027-07-01 expired",
    "2028-01-01 left",
  ]
}

test "the warning begins 30 days before an approval's last day" {
  firm = firm_where_ben_trained()
  expect standing_of(firm, ben, "2027-03-20").approved_until() == day("2027-04-20")
  dates = ["2027-03-20", "2027-03-21", "2027-04-20", "2027-04-21"]
  expect dates.map(date => standing_of(firm, ben, date).ends_soon()) == [false, true, true, false]
}

test "of two routes that are as near, the one with fewer courses left comes first" {
  firm = firm_where_ben_trained()
  expect standing_of(firm, ben, "2027-01-05").routes.map(it => "{it.route.name} {it.steps()}")
    == ["Assessed 1", "On the job 2"]
  expect standing_of(firm, ben, "2027-01-06").routes.map(it => "{it.route.name} {it.steps()}")
    == ["On the job 1", "Assessed 1"]
}

test "of two approvals that are as near, the one with fewer courses left is next" {
  var firm = small_firm()
  certify(edit firm, ben, basics, "2027-01-01")
  by_course = Route { id: 1, name: "By course", courses: [assessment], supervised_jobs: 1 }
  by_jobs = Route { id: 1, name: "By jobs", courses: [basics], supervised_jobs: each(2, 3) }
  standings = each([by_course, by_jobs], [by_jobs, by_course]).map(route => {
    model = Model { ..firm.models[0], routes: [route] }
    standing_of(Register { ..firm, models: [model] }, ben, "2027-01-02")
  })

  nearest = if by_jobs.supervised_jobs == 2 { "By jobs" } else { "By course" }
  expect next_approval(standings)?.routes[0].route.name == nearest
}

test "a timeline misses no change of status" (events: List<Event>) {
  firm = firm_after(events)
  ledger = Ledger(firm, firm.models[0], firm.jobs, random_firms.today)
  for installer in firm.installers {
    evidence = ledger.evidence(installer.id)
    turns = timeline(evidence)
    for offset in 0..34 {
      today = day("2026-12-31").plus(offset)
      expect (turns.last_where(it => it.day <= today)?.status else :unapproved)
        == status_on(evidence, today)
    }
  }
}

test "taking a route's steps meets it, and one job fewer doesn't" (
  events: List<Event>,
  who: Person,
  is_nearest: Bool,
) {
  var firm = firm_after(events)
  (person, trainer) = (InstallerId(who), InstallerId(4))
  firm.installers.push(Installer { id: trainer, name: "Dee" })
  certify(edit firm, trainer, assessment, january(13))
  plan = standing_of(firm, person, january(14)).routes[if is_nearest { 0 } else { 1 }]
  for course in plan.missing_courses { certify(edit firm, person, course, january(14)) }
  for jobs_taken in 0..=plan.jobs_needed {
    ledger = Ledger(firm, firm.models[0], firm.jobs, random_firms.today)
    expect ledger.evidence(person).meets(plan.route, day(january(14)))
      == (jobs_taken == plan.jobs_needed)
    add_job(edit firm, january(13), [person], supervisor: trainer, site: "Plot {jobs_taken}")
  }
}

// Whether a route would be met on a day, after passing courses that day and doing supervised jobs
// the day before.
fn would_meet(evidence: Evidence, route: Route, date: Day, courses: [CourseId], jobs: Int) -> Bool {
  passed = courses.map(course => Certificate { id: 0, course, issued: date })
  installer = Installer {
    ..evidence.installer,
    certificates: evidence.installer.certificates + passed,
  }

  credits =
    evidence.credits + List.filled(jobs, Credit { job: 0, day: date.plus(-1), role: :trainee })
  Evidence { ..evidence, installer, credits }.meets(route, date)
}

test "in a random firm, each route's steps are enough, and none can be left out" (seed: u32) {
  (firm, date) = (random_firm(seed), random_firms.today)
  for model in firm.models {
    ledger = Ledger(firm, model, firm.jobs, random_firms.today)
    for installer in firm.installers {
      evidence = ledger.evidence(installer.id)
      for plan in Standing(evidence, date).routes {
        (courses, jobs) = (plan.missing_courses, plan.jobs_needed)
        expect would_meet(evidence, plan.route, date, courses, jobs)
        expect jobs == 0 or not would_meet(evidence, plan.route, date, courses, jobs - 1)
        for skipped in courses {
          expect not would_meet(
            evidence,
            plan.route,
            date,
            courses.filter(it => it != skipped),
            jobs,
          )
        }
      }
    }
  }
}

test "a lapse of a single day is on the timeline" {
  var firm = firm_where_ben_trained()
  add_job(edit firm, "2027-03-01", [ann])
  add_job(edit firm, "2027-04-21", [ben], supervisor: ann)
  expect standing_of(firm, ben, "2027-04-01").approved_until() == day("2027-04-20")
  expect standing_of(firm, ben, "2027-04-21").is_approved_next_day()
}

fn bens_turns(firm: Register) -> List<Text> {
  ledger = Ledger(firm, firm.models[0], firm.jobs, random_firms.today)
  timeline(ledger.evidence(ben)).map(it => "{it.day} {it.status}")
}

test "earlier work counts toward a route, but it approves nobody before it opens" {
  var firm = firm_where_ben_trained()
  firm.models[0].routes[1].first_day = day("2027-02-01")
  expect bens_turns(firm)[..3]
    == ["2027-01-06 training", "2027-02-01 approved", "2027-04-21 lapsed"]
  expect standing_of(firm, ben, "2027-01-31").routes.map(it => "{it.route.name}") == ["Assessed"]
}

test "a closed route is kept for good, through a date or not at all" {
  var firm = firm_where_ben_trained()
  (keeping, next) = each<(Keeping, Str)>(
    (:for_good, "2027-04-21 lapsed"),
    (:through(day("2027-02-10")), "2027-02-11 training"),
    (:through(day("2027-01-11")), "2027-01-12 training"),
    (:not_at_all, "2027-01-12 training"),
  )
  firm.models[0].routes[1].last_day = day("2027-01-11")
  firm.models[0].routes[1].keeping = keeping
  expect bens_turns(firm)[1..3] == ["2027-01-11 approved", "{next}"]
}

test "a job on a route's last day is too late" {
  var firm = firm_where_ben_trained()
  firm.models[0].routes[1].last_day = day("2027-01-10")
  expect bens_turns(firm) == ["2027-01-06 training", "2028-01-01 left"]
}

test "a job ends a lapse on a kept route, but not for someone who had lapsed on its last day" {
  var firm = firm_where_ben_trained()
  add_job(edit firm, "2027-03-01", [ann])
  add_job(edit firm, "2027-05-01", [ben], supervisor: ann)
  (last, status) = each(("2027-04-20", Status.approved), ("2027-04-21", Status.training))
  firm.models[0].routes[1].last_day = day(last)
  expect standing_of(firm, ben, "2027-05-02").status == status
}

test "each day has its own limit, measured from the last practice, in whatever order they came" {
  var firm = firm_where_ben_trained()
  change_limit(edit firm, "2027-02-01", 10)
  change_limit(edit firm, "2027-02-05", 30)
  change_limit(edit firm, "2027-03-01", none)
  change_limit(edit firm, "2027-06-01", 100)
  if each(false, true) { firm.models[0].limit_changes.reverse() }
  expect bens_turns(firm)[1..7] == [
    "2027-01-11 approved",
    "2027-02-01 lapsed",
    "2027-02-05 approved",
    "2027-02-10 lapsed",
    "2027-03-01 approved",
    "2027-06-01 lapsed",
  ]
}
