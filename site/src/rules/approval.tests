import ./fixtures { ann, assessment, basics, certify, day, small_firm }
import ./records { Register }

// Whether Ann is approved on each date, given her jobs that count.
fn approvals(firm: Register, jobs: [(Str, Role)], dates: [Str]) -> List<Bool> {
  credits = jobs.map(((date, role)) => Credit { job: 0, day: day(date), role })
  evidence = Evidence {
    installer: firm.installers[0],
    model: firm.models[0],
    courses: firm.courses,
    credits,
  }

  dates.map(date => evidence.is_approved(day(date)))
}

const two_supervised: [(Str, Role)] = [("2027-01-05", :trainee), ("2027-01-10", :trainee)]

test "a course and its supervised jobs approve someone from the day after the last job" {
  var firm = small_firm()
  expect approvals(firm, two_supervised, ["2027-01-11"]) == [false]
  certify(edit firm, ann, basics, "2027-01-01")
  expect approvals(firm, two_supervised, ["2027-01-06", "2027-01-10", "2027-01-11"])
    == [false, false, true]
}

test "approval lasts 100 days from the last practice, and a classroom course doesn't renew it" {
  var firm = small_firm()
  certify(edit firm, ann, basics, "2027-01-01")
  certify(edit firm, ann, basics, "2027-04-01")
  expect approvals(firm, two_supervised, ["2027-04-20", "2027-04-21"]) == [true, false]
}

test "a hands-on course starts the clock, and a job alone restarts it" {
  var firm = small_firm()
  certify(edit firm, ann, assessment, "2027-01-01")
  expect approvals(firm, [], ["2026-12-31", "2027-01-01", "2027-04-11", "2027-04-12"])
    == [false, true, true, false]
  expect approvals(firm, [("2027-04-11", :alone)], ["2027-07-20", "2027-07-21"]) == [true, false]
}

test "with no practice limit, approval only ends when the installer leaves" {
  var firm = small_firm()
  certify(edit firm, ann, assessment, "2027-01-01")
  firm.models[0].practice_days = none
  firm.installers[0].last_day = day("2090-01-01")
  expect approvals(firm, [], ["2090-01-01", "2090-01-02"]) == [true, false]
}
