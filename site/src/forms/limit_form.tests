// Changing a practice limit from a date, and what that does to the sample firm.
import test_tabs { BrowserTab, css, open_tab, role }
import ../page_steps { Staff, last_effects, revise_limit, standing_on, verdicts }

with test_tabs

test "a shorter limit lapses people from its first day, until it's deleted" {
  set_time_limit(120s)
  tab = open_tab("/")
  revise_limit(tab, "90", "2027-05-01")
  for person in [Staff.tom, :callum, :sofia] {
    expect standing_on(tab, person, "2027-03-01") == "Approved until 30 Apr 2027"
    expect standing_on(tab, person, "2027-05-01") == "Lapsed needs 1 job"
  }

  expect standing_on(tab, :gareth, "2027-03-01") == "Approved until 9 May 2027"
  expect standing_on(tab, :maya, "2027-03-01") == "Approved until 15 May 2027"
  expect last_effects(tab).all(it => it.contains("Wren 7: Now approved until"))
  tab.visit("/models/1")
  tab.click("Correct the limit from 1 May 2027")
  tab.click("Delete")
  tab.click("Delete it")
  expect standing_on(tab, :tom, "2027-03-01") == "Approved until 18 Jul 2027"
}

test "a longer limit brings someone back on its first day, and covers their booking" {
  tab = open_tab("/")
  revise_limit(tab, "240", "2027-03-07", model: 2)
  expect last_effects(tab)
    .has("Gareth Pugh, Kestrel 22: Approved from 7 Mar 2027 until 14 May 2027")
  expect standing_on(tab, :gareth, "2027-03-06", model: 2) == "Lapsed approved the next day"
  expect standing_on(tab, :gareth, "2027-03-07", model: 2) == "Approved until 14 May 2027"
  expect verdicts(tab, ["J-1100"]) == ["Covered"]
  tab.visit("/models/2")
  tab.click("Correct the limit from 7 Mar 2027")
  tab.type("From", "2027-03-08")
  tab.click("Save")
  expect verdicts(tab, ["J-1100"]) == ["Not covered"]
}
