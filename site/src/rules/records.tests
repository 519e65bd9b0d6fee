import json
import ./fixtures { add_job, ann, assessment, basics, ben, certify, day, small_firm }

test "a certificate is held from its first day to its last" {
  var firm = small_firm()
  certify(edit firm, ann, basics, "2027-01-10", expires: "2027-01-20")
  dates = ["2027-01-09", "2027-01-10", "2027-01-20", "2027-01-21"]
  expect dates.map(date => firm.installers[0].holds(basics, day(date)))
    == [false, true, true, false]
  expect not firm.installers[0].holds(assessment, day("2027-01-15"))
}

test "a register reads back as it was saved, with dates that a person can read" {
  var firm = small_firm()
  add_job(edit firm, "2027-01-10", [ben], supervisor: ann)
  saved = json.encode(firm)
  expect saved.contains(`"day":"2027-01-10"`)
  expect json.try_decode<Register>(saved) == firm
}
