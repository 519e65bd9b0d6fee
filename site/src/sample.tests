import ./rules/changes
import ./rules/checks
import ./rules/findings { Findings }
import ./rules/fixtures { day }

test "on any day, the sample has the same few jobs that need attention" {
  today = day(each("2027-03-01", "2028-02-29"))
  register = firm(today)
  found = Findings(register, today)
  verdicts = register.jobs.map(job => found.verdict(job))
  expect verdicts.filter(it => it is not :done | :covered)
    == [:irregular, :irregular, :uncovered, :dependent, :uncovered, :uncovered]
}

test "the sample passes the checks that a backup has to" {
  today = day(each("2027-03-01", "2028-02-29"))
  expect checks.check(firm(today)) succeeds
  expect changes.future_records(firm(today), today).is_empty()
}
