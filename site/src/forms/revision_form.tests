// Changing a route from a date, and what that does to the sample firm.
import test_tabs { BrowserTab, css, open_tab, role }
import ../page_steps { Staff, board_cells, last_effects, revise_route, standing_on, verdicts }

with test_tabs

const on_the_job: List<Staff> = [:priya, :callum, :sofia, :hannah, :gareth]

test "a route that's tightened from next month leaves today alone, and is kept by those who meet it" {
  tab = open_tab("/")
  before = board_cells(tab)
  revise_route(tab, 4, "2027-04-01")
  expect board_cells(tab) == before and tab.texts(css(".count b"))[0] == "8"
  expect last_effects(tab) == ["No approval changed."]
  expect tab.texts(css(".entries h2")) == ["Changed Wren 7's route “On the job” from 1 Apr 2027"]
  expect standing_on(tab, :zara, "2027-03-31") == "In training needs 1 job"
  expect standing_on(tab, :zara, "2027-04-01") == "In training needs 2 jobs"
  expect standing_on(tab, :priya, "2027-04-01") == "Approved until 19 Aug 2027"
  expect standing_on(tab, :zara, "2027-04-01", counts_bookings: true)
    == "Approved until 5 Sept 2027"
}

test "one Undo brings back the single undated route" {
  tab = open_tab("/")
  revise_route(tab, 4, "2027-04-01")
  expect tab.texts(css(".dates")) == [
    "Current Open until 31 Mar 2027, then kept for good",
    "Current Always open",
    "Coming Open from 1 Apr 2027",
  ]
  expect tab.count(css(".revise")) == 2
  tab.click("Undo")
  expect tab.texts(css(".dates")) == ["Current Always open", "Current Always open"]
  expect tab.texts(css(".card:first-child li")).last() == "3 supervised jobs"
}

test "a booking on the old route's last day is too late, and one the day before is in time" {
  (from, expected) =
    each(("2027-03-10", "In training needs 1 job"), ("2027-03-11", "Approved until 5 Sept 2027"))
  tab = open_tab("/")
  revise_route(tab, 4, from)
  expect standing_on(tab, :zara, "2027-03-10", counts_bookings: true) == expected
}

test "correcting a certificate changes who keeps a route" {
  tab = open_tab("/")
  revise_route(tab, 4, "2027-03-10")
  expect standing_on(tab, :dev, "2027-03-26") == "Certificate expired needs 1 course"
  tab.click(role(:tab, "Certificates"))
  tab.click("Correct Wiring Regulations")
  tab.type("Valid until", "2027-03-08")
  tab.click("Save")
  expect standing_on(tab, :dev, "2027-03-26") == "In training needs 1 course, 1 job"
}

test "approval ends when the keeping does, except for those who have another route" {
  set_time_limit(120s)
  tab = open_tab("/")
  assessed = [Staff.maya, :tom].map(it => standing_on(tab, it, "2027-05-01"))
  revise_route(tab, 4, "2027-04-01", kept: "Through a date", through: "2027-04-30")
  for person in on_the_job {
    expect standing_on(tab, person, "2027-03-01") == "Approved until 30 Apr 2027"
    expect standing_on(tab, person, "2027-05-01") == "In training needs 1 job"
  }

  expect [Staff.maya, :tom].map(it => standing_on(tab, it, "2027-05-01")) == assessed
}

test "approval ends with a route that isn't kept at all" {
  tab = open_tab("/")
  revise_route(tab, 4, "2027-04-01", kept: "Not at all")
  for person in on_the_job {
    expect standing_on(tab, person, "2027-03-01") == "Approved ends in 30 days"
  }
}

test "a route that's eased from today approves from today, and excuses no earlier job" {
  tab = open_tab("/")
  revise_route(tab, 1, "2027-03-01")
  expect standing_on(tab, :zara, "2027-02-28") == "In training approved the next day"
  expect standing_on(tab, :zara, "2027-03-01") == "Approved until 14 Jul 2027"
  expect standing_on(tab, :owen, "2027-03-01") == "In training needs 1 course"
  for number in ["J-1086", "J-1091"] { expect verdicts(tab, [number]) == ["Done without cover"] }
}
