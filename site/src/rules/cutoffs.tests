import ./fixtures { add_job, ann, assessment, basics, ben, certify, change_limit, day, small_firm }
import ./findings { Findings }
import ./ledger { Ledger }
import ./plain { Diary }
import ./random_firms { all_days, random_firm, today }
import ./records { Register }

// Ben is approved from 11 January until 20 April.
fn firm() -> Register {
  var register = small_firm()
  certify(edit register, ann, assessment, "2027-01-01")
  certify(edit register, ben, basics, "2027-01-01")
  for date in ["2027-01-05", "2027-01-10"] { add_job(edit register, date, [ben], supervisor: ann) }
  register
}

fn named(causes: [Cause]) -> Text {
  causes
    .map(cause => match cause {
      :ended(route) => "ended {route.name}"
      :missed(route) => "missed {route.name}"
      :shorter_limit(change) => "limit {change.from}"
    })
    .join(", ")
}

fn bens_cutoffs(register: Register, date: Str) -> List<Text> {
  ledger = Ledger(register, register.models[0], register.jobs, today)
  around(ledger.evidence(ben), day(date), today).map(it => "{it.last} {named(it.causes)}")
}

fn bens_obstacles(register: Register, date: Str) -> Text {
  ledger = Ledger(register, register.models[0], register.jobs, today)
  named(obstacles(ledger.evidence(ben), day(date), today))
}

test "the end of keeping is blamed, before it and after, unless a lapse or leaving comes first" {
  var register = firm()
  register.models[0].routes[1].last_day = day("2027-03-31")
  register.models[0].routes[1].keeping = :through(day("2027-04-19"))
  date = each("2027-01-01", "2027-03-01", "2027-12-01")
  expect bens_cutoffs(register, date) == ["2027-04-19 ended On the job"]
  if each(true, false) {
    register.models[0].routes[1].keeping = :through(day("2027-04-21"))
  } else {
    register.installers[1].last_day = day("2027-04-19")
  }

  expect bens_cutoffs(register, date) == []
}

test "a closing is blamed if it leaves someone on a route that ends sooner" {
  var register = firm()
  register.models[0].routes[1].last_day = day("2027-02-01")
  register.models[0].routes[1].keeping = :not_at_all
  certify(edit register, ben, assessment, "2027-01-01", expires: "2027-04-19")
  expect bens_cutoffs(register, "2027-03-01") == ["2027-04-19 ended On the job"]
  register.installers[1].certificates[1].expires = day("2027-04-20")
  expect bens_cutoffs(register, "2027-03-01") == []
}

test "a shorter limit is blamed if it brings a lapse forward, until approval comes back" {
  var register = firm()
  change_limit(edit register, "2027-02-01", 60)
  change_limit(edit register, "2027-02-10", 70)
  expect bens_cutoffs(register, "2027-03-01") == ["2027-03-21 limit 2027-02-01"]
  change_limit(edit register, "2027-04-01", 100)
  expect bens_cutoffs(register, "2027-03-31") == ["2027-03-21 limit 2027-02-01"]
  expect bens_cutoffs(register, "2027-04-01") == []
}

test "after real practice under a shorter limit, it's only named for a day that it costs" {
  var register = firm()
  change_limit(edit register, "2027-02-01", 30)
  add_job(edit register, "2027-02-01", [ben])
  expect bens_cutoffs(register, "2027-03-01") == []
  dates = ["2027-03-03", "2027-03-04", "2027-05-12", "2027-05-13"]
  expect dates.map(it => bens_obstacles(register, it))
    == ["", "limit 2027-02-01", "limit 2027-02-01", ""]
}

test "a booking under a coming limit doesn't hide that it's shorter" {
  var register = firm()
  change_limit(edit register, "2027-03-05", 60)
  add_job(edit register, "2027-03-06", [ben], is_done: false)
  expect bens_cutoffs(register, "2027-03-07") == ["2027-05-05 limit 2027-03-05"]
}

test "a route that was finished too late ends no approval, but stands in the way of one" {
  var register = firm()
  register.models[0].routes[1].last_day = day("2027-01-10")
  expect bens_cutoffs(register, "2027-03-01") == []
  expect bens_obstacles(register, "2027-03-01") == "missed On the job"
}

test "in a random firm, each cutoff ends an approval, and no other end is a change's doing" (
  seed: u32,
) {
  register = random_firm(seed)
  diary = Diary(register)
  for ledger in Findings(register, today).recorded {
    for installer in register.installers {
      evidence = ledger.evidence(installer.id)
      cut = around(evidence, all_days[0], today).map(it => it.last)
      for last in all_days[..all_days.size - 1] {
        next = last.plus(1)
        (was, now) = (
          diary.on(ledger.model.id, installer.id, last),
          diary.on(ledger.model.id, installer.id, next),
        )
        has_ended = was.status == :approved and now.status is not :approved | :left
        if cut.has(last) { expect has_ended }
        if not has_ended or cut.has(last) { continue }

        // The end is an ordinary one, so it would have come under the day before's rules too.
        routes = ledger.model.routes.filter(it => was.routes.has(it.id))
        frozen = Model {
          ..ledger.model,
          practice_days: ledger.model.limit_on(last),
          limit_changes: [],
        }

        expect not routes.any(it => Evidence { ..evidence, model: frozen }.meets(it, next))
      }
    }
  }
}
