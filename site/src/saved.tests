import ./rules/fixtures { add_job, ann, basics, certify, day, small_firm }
import ./rules/records { LimitChange }

// The same firm with each of its dates in turn set to this one.
fn firms_with(date: Day) -> List<Register> {
  var firm = small_firm()
  certify(edit firm, ann, basics, "1980-01-01")
  add_job(edit firm, "2027-01-05", [ann])
  var firms = List.filled(8, firm)
  firms[0].jobs[0].day = date
  firms[1].installers[0].last_day = date
  firms[2].installers[0].certificates[0].issued = date
  firms[3].installers[0].certificates[0].expires = date
  firms[4].models[0].routes[0].first_day = date
  firms[5].models[0].routes[0].last_day = date
  firms[6].models[0].routes[0].keeping = :through(date)
  firms[7].models[0].limit_changes.push(LimitChange { id: 1, from: date })
  firms
}

fn expect_check_to_match_reading(date: Day) {
  for register in firms_with(date) {
    if Day.read("{date}") is none {
      expect checks.check(register) fails _
    } else {
      expect from_text(json.encode(Saved { register })) == Saved { register }
    }
  }
}

test "a register with any date is either refused or read back as it was" (date: Day) {
  expect_check_to_match_reading(date)
}

test "the check and the reader agree at each end of the range of dates" {
  expect_check_to_match_reading(day(each("1980-01-01", "2099-12-31")).plus(each(-1, 0, 1)))
}

test "saved text that begins with a byte-order mark isn't read" {
  expect from_text("\u{feff}" + json.encode(Saved { register: small_firm() })) is none
}
