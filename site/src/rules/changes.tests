import random
import ./findings { Findings }
import ./random_firms { all_days, random_firm }
import ./records { JobId, Keeping }
import ./standing
import ./fixtures {
  add_job, add_visit, ann, assessment, ben, cal, certify, day, january, small_firm,
}

fn firm() -> Register {
  var register = small_firm()
  certify(edit register, ann, assessment, "2027-01-01")
  add_job(edit register, "2027-01-05", [ben], supervisor: ann)
  register.jobs[0].site = "1 Mill Lane"
  register
}

fn after(change: Change) -> Register { apply(firm(), change, none, day("2027-03-01")) }

test "a job can't be entered twice, under its own number or another" {
  again = Job { ..firm().jobs[0], id: 2 }
  expect after(:save(:job(Job { ..again, number: " j1", site: "" }))) fails Refusal.repeated_number
  expect after(:save(:job(Job {
    ..again,
    number: "J2",
    site: "1 mill lane ",
  }))) fails Refusal.twice_at_site

  expect after(:save(:job(Job { ..again, number: "J2", site: "1 Mill Lane, garage" }))).jobs.size
    == 2
  expect after(:save(:job(firm().jobs[0]))) == firm()
}

test "a job is a different one if its fitter, model or day differs, or if neither names a site" {
  var register = firm()
  register.models.push(Model { id: 2, name: "Amp" })
  again = Job { ..register.jobs[0], id: 2, number: "J2" }
  second = each(
    Job { ..again, fitters: [cal] },
    Job { ..again, model: 2 },
    Job { ..again, day: day("2027-01-06") },
    Job { ..again, site: "" },
  )
  register.jobs[0].site = second.site
  expect apply(register, :save(:job(second)), none, day("2027-03-01")).jobs
    == [register.jobs[0], second]
}

test "a job needs a fitter who isn't its supervisor, and can't be done tomorrow" {
  job = firm().jobs[0]
  expect after(:save(:job(Job { ..job, fitters: [] }))) fails Refusal.no_fitter
  expect after(:save(:job(Job {
    ..job,
    fitters: [ben, each(ann, ben)],
  }))) fails Refusal.listed_twice

  expect after(:save(:job(Job { ..job, fitters: [9] }))) fails Refusal.missing_record
  expect after(:save(:job(Job { ..job, day: day("2027-03-02") }))) fails Refusal.done_in_future
  expect after(:save(:job(Job { ..job, day: day("2027-03-01") }))).jobs.map(it => "{it.day}")
    == ["2027-03-01"]
}

// Ben's job of 5 January has return visits on the 20th and the 10th, and Cal has a job on the 10th.
fn firm_with_visits() -> Register {
  var register = firm()
  register.models.push(Model { id: 2, name: "Amp" })
  add_visit(edit register, 1, "2027-01-20", [ben], is_done: false)
  add_visit(edit register, 1, "2027-01-10", [cal], supervisor: ann)
  add_job(edit register, "2027-01-10", [cal], site: "2 Mill Lane")
  register
}

fn with_visits_after(change: Change) -> Register {
  apply(firm_with_visits(), change, none, day("2027-03-01"))
}

test "visits are numbered in date order, even one that's being moved" {
  register = firm_with_visits()
  expect register.jobs.map(it => register.visit_number(it)) == [1, 3, 2, 1]
  expect register.visit_number(Job { ..register.jobs[2], day: day("2027-01-21") }) == 3
}

test "a job's visits follow its number, model and site, and keep their own day and crew" {
  before = firm_with_visits().jobs
  job = Job {
    ..before[0],
    number: "J9",
    model: 2,
    site: "",
    day: day("2027-01-09"),
    fitters: [cal],
  }

  expect with_visits_after(:save(:job(job))).jobs == [
    job,
    Job { ..before[1], number: "J9", model: 2, site: "" },
    Job { ..before[2], number: "J9", model: 2, site: "" },
    before[3],
  ]
}

test "a visit or a correction that makes no sense is refused, with its own reason" {
  [job, visit, _, other] = firm_with_visits().jobs else panic("the firm has four")
  (saved, expected) = each(
    (Job { ..visit, day: day(each("2027-01-04", "2027-01-05")) }, Refusal.return_too_soon),
    (Job { ..job, day: day(each("2027-01-10", "2027-01-11")) }, Refusal.return_too_soon),
    (Job { ..visit, day: day("2027-01-10") }, Refusal.returns_on_one_day),
    (Job { ..visit, id: 9 }, Refusal.returns_on_one_day),
    (Job { ..visit, number: "J9" }, Refusal.return_differs),
    (Job { ..visit, model: 2 }, Refusal.return_differs),
    (Job { ..visit, site: "" }, Refusal.return_differs),
    (Job { ..visit, return_to: each<JobId>(2, 3, 9) }, Refusal.missing_record),
    (Job { ..visit, fitters: [] }, Refusal.no_fitter),
    (Job { ..visit, supervisor: ben }, Refusal.listed_twice),
    (Job { ..visit, day: day("2027-03-02"), is_done: true }, Refusal.done_in_future),
    (Job { ..job, site: other.site }, Refusal.twice_on_visit_day),
    (Job { ..other, site: job.site }, Refusal.twice_on_visit_day),
    (Job { ..other, number: job.number }, Refusal.repeated_number),
  )
  _ = with_visits_after(:save(:job(saved))) catch refusal {
    expect refusal == expected
    return
  }

  panic("it was accepted")
}

test "a job that's moved onto its visit's day and another job's site is refused for the visit" {
  var register = firm_with_visits()
  register.jobs[3].fitters = [ben]
  other = register.jobs[3]
  moved = Job { ..register.jobs[0], day: other.day, site: other.site }
  expect apply(register, :save(:job(moved)), none, day("2027-03-01")) fails Refusal.return_too_soon
}

test "a job can't be removed while it has return visits, nor someone who's only on one" {
  register = firm_with_visits()
  expect with_visits_after(:remove(:job(register.jobs[0]))) fails Refusal.has_returns
  expect with_visits_after(:remove(:job(register.jobs[1]))).jobs.map(it => Int(it.id)) == [1, 3, 4]

  rest = with_visits_after(:remove(:job(register.jobs[3])))
  expect apply(
    rest,
    :remove(:installer(rest.installers[2])),
    none,
    day("2027-03-01"),
  ) fails Refusal.has_jobs
}

test "a certificate's dates must make sense" {
  held = firm().installers[0].certificates[0]
  expect after(:save(:certificate(ann, Certificate {
    ..held,
    expires: day("2026-12-31"),
  }))) fails Refusal.expires_before_issue

  expect after(:save(:certificate(ann, Certificate {
    ..held,
    issued: day("2027-03-02"),
  }))) fails Refusal.issued_in_future
}

test "a route can't ask for nothing" {
  route = Route { id: 3, name: "Walk in", courses: [], supervised_jobs: 0 }
  expect after(:save(:route(1, route))) fails Refusal.empty_route
}

test "renaming someone keeps their certificates" {
  renamed = after(:save(:installer(Installer { id: ann, name: "Anne" }))).installers[0]
  expect renamed.name == "Anne" and renamed.certificates.size == 1
  expect after(:save(:installer(Installer { id: ann, name: "BEN" }))) fails Refusal.repeated_name
}

test "a record can only be removed once nothing names it" {
  expect after(:remove(:installer(firm().installers[each(0, 1)]))) fails Refusal.has_jobs
  expect after(:remove(:model(firm().models[0]))) fails Refusal.has_jobs
  expect after(:remove(:course(firm().courses[0]))) fails Refusal.course_in_use
  expect after(:remove(:installer(firm().installers[2]))).installer(cal) is none
}

test "a route can be open for one day, but can't close before it opens or be kept for less" {
  (eve, date) = (day("2027-03-31"), day("2027-04-01"))
  route = Route {
    ..firm().models[0].routes[1],
    first_day: date,
    last_day: date,
    keeping: :through(date),
  }

  expect after(:save(:route(1, route))).models[0].routes[1] == route
  expect after(:save(:route(1, Route { ..route, last_day: eve }))) fails Refusal.closes_before_open
  expect after(:save(:route(1, Route {
    ..route,
    keeping: :through(eve),
  }))) fails Refusal.keeping_too_short
}

test "two routes can share a name just when they're never open on the same day" {
  spans: List<(Int?, Int?)> = [
    (none, none), (none, 2), (2, none), (3, none), (1, 1), (1, 4), (2, 3),
  ]
  (one, other) = (each(spans), each(spans))
  var register = firm()
  for at, (first, last) in [one, other] {
    edit route = register.models[0].routes[at]
    route.name = if at == 0 { "Direct" } else { " DIRECT" }
    (route.first_day, route.last_day) =
      (first.map(it => day(january(it))), last.map(it => day(january(it))))
  }

  if max(one.0 else 0, other.0 else 0) <= min(one.1 else 9, other.1 else 9) {
    expect checks.check(register) fails Refusal.overlapping_routes
  } else {
    expect checks.check(register) succeeds
  }
}

test "a change of limit can be corrected and deleted, outlasts its model's form, and has its day to itself" {
  today = day("2027-03-01")
  change = LimitChange { id: 1, from: day("2027-05-01"), practice_days: 90 }
  register = after(:save(:limit(1, change)))
  expect apply(register, :save(:model(firm().models[0])), none, today) == register
  expect apply(register, :remove(:limit(1, change)), none, today) == firm()

  corrected = LimitChange { ..change, practice_days: none }
  expect apply(register, :save(:limit(1, corrected)), none, today).models[0].limit_changes
    == [corrected]
  second = LimitChange { ..corrected, id: 2 }
  expect apply(register, :save(:limit(1, second)), none, today) fails Refusal.repeated_limit
}

fn revised(register: Register, at: Int, from: Str, keeping: Keeping = :for_good) -> Register {
  revision = Revision { from: day(from), keeping, id: 7, courses: [assessment], supervised_jobs: 4 }
  apply(register, :revise(1, register.models[0].routes[at], revision), none, day("2027-03-01"))
}

test "changing a route from a date closes it the day before, and opens a copy" {
  [assessed, route] = firm().models[0].routes else panic("the small firm has two routes")
  expect revised(firm(), 1, "2027-04-01", keeping: :not_at_all).models[0].routes == [
    assessed,
    Route { ..route, last_day: day("2027-03-31"), keeping: :not_at_all },
    Route {
      id: 7,
      name: "On the job",
      courses: [assessment],
      supervised_jobs: 4,
      first_day: day("2027-04-01"),
    },
  ]
}

test "a route can't be changed once it has a last day, or in a way that makes no sense" {
  register = revised(firm(), 1, "2027-04-01")
  expect revised(register, 1, "2027-03-01") fails Refusal.already_closed
  expect revised(register, 2, "2027-04-01") fails Refusal.revised_too_soon
  expect revised(register, 2, "2027-04-02") fails Refusal.repeated_id
  expect revised(firm(), 1, "1980-01-01") fails Refusal.rule_out_of_range
  expect revised(
    firm(),
    1,
    "2027-04-01",
    keeping: :through(day("2027-03-30")),
  ) fails Refusal.keeping_too_short
}

// Every status, count of supervised jobs and verdict before a day, with and without bookings.
fn answers_before(register: Register, end: Day) -> List<Text> {
  found = Findings(register, random_firms.today)
  var answers = register.jobs.filter(job => job.day < end).map(job => "{found.verdict(job)}")
  for ledger in found.recorded + found.forecast {
    for installer in register.installers {
      evidence = ledger.evidence(installer.id)
      for date in all_days.filter(it => it < end) {
        answers.push("{standing.status_on(evidence, date)} {evidence.supervised_jobs(date)}")
      }
    }
  }

  answers
}

test "changing a route or a limit from a date changes no answer about an earlier day" (seed: u32) {
  var rng = random.stream(seed, 2)
  register = random_firm(seed)
  model = register.models[0]
  limit = random_firms.random_limit_change(edit rng, 9)
  from = limit.from
  var changes = List<Change>()
  if model.limit_changes.all(it => it.from != from) { changes.push(:save(:limit(model.id, limit))) }
  for route in model.routes {
    if route.last_day is not none or (route.first_day is some(first) and first >= from) { continue }
    Route { id, courses, supervised_jobs, .. } = random_firms.random_route(edit rng, 9)
    keeping = random_firms.random_keeping(edit rng, from.plus(-1))
    changes.push(:revise(model.id, route, Revision { from, keeping, id, courses, supervised_jobs }))
  }

  expected = answers_before(register, from)
  for change in changes {
    expect answers_before(apply(register, change, none, random_firms.today), from) == expected
  }
}
