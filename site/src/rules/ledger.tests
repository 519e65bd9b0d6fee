import ./fixtures { add_job, ann, assessment, basics, ben, cal, certify, day, small_firm }

fn ledger_of(firm: Register) -> Ledger { Ledger(firm, firm.models[0], firm.jobs) }

// Ann is approved from 1 January. Ben and Cal have the course, and need two supervised jobs each.
fn firm_with_trainees() -> Register {
  var firm = small_firm()
  certify(edit firm, ann, assessment, "2027-01-01", expires: "2027-01-31")
  certify(edit firm, ben, basics, "2027-01-01")
  certify(edit firm, cal, basics, "2027-01-01")
  firm
}

test "a supervised job counts only if the supervisor was approved on that day" {
  var firm = firm_with_trainees()
  for date in ["2027-02-01", "2027-01-31", "2026-12-31", "2027-01-01"] {
    add_job(edit firm, date, [ben], supervisor: ann)
  }

  // By 1 February Ann's certificate has expired, but Ben is approved himself.
  expect ledger_of(firm).credits_of(ben).map(credit => "{credit.day} {credit.role}")
    == ["2027-01-01 trainee", "2027-01-31 trainee", "2027-02-01 alone"]
}

test "a job counts once for each trainee, however often they're listed on it" {
  var firm = firm_with_trainees()
  add_job(edit firm, "2027-01-05", [ben, cal, ben, ann], supervisor: ann)
  ledger = ledger_of(firm)
  expect ledger.credits_of(ben).map(credit => credit.role) == [:trainee]
  expect ledger.credits_of(cal).map(credit => credit.role) == [:trainee]
  expect ledger.credits_of(ann).map(credit => credit.role) == [:supervisor]
}

test "two trainees who each need one more job can't finish by supervising each other" {
  var firm = firm_with_trainees()
  add_job(edit firm, "2027-01-05", [ben, cal], supervisor: ann)
  for date in ["2027-01-06", "2027-01-06", "2027-01-07"] {
    add_job(edit firm, date, [ben], supervisor: cal)
    add_job(edit firm, date, [cal], supervisor: ben)
  }

  expect not ledger_of(firm).is_approved(each(ben, cal), day("2027-01-08"))
}

test "someone who qualifies can supervise from the next day, and not the same afternoon" {
  var firm = firm_with_trainees()
  add_job(edit firm, "2027-01-05", [ben], supervisor: ann)
  add_job(edit firm, "2027-01-05", [ben], supervisor: ann)
  add_job(edit firm, "2027-01-05", [cal], supervisor: ben)
  add_job(edit firm, "2027-01-06", [cal], supervisor: ben)
  expect ledger_of(firm).credits_of(cal).map(credit => Int(credit.job)) == [4]
}

test "a job done alone without approval isn't practice" {
  var firm = small_firm()
  certify(edit firm, ann, assessment, "2026-01-01")
  add_job(edit firm, "2027-01-05", [ann])
  expect not ledger_of(firm).is_approved(ann, day("2027-01-06"))
}
