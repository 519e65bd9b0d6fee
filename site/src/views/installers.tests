import test_tabs { css, open_tab }

with test_tabs

test "a trainee's pane shows the nearest route, who can supervise and when they'll qualify" {
  tab = open_tab("/")
  tab.click("Callum Reid")
  expect tab.texts(css(".next h2, .next p")) == [
    "Next approval",
    "Kestrel 22",
    "The nearest route is “On the job”: 1 job to go.",
    "Maya Okafor and Priya Nair can supervise.",
    "Approved from 6 Mar 2027 if the bookings go ahead.",
  ]
  expect tab.texts(css(".next li")) == [
    "Wiring Regulations held until 19 Dec 2027",
    "Three-phase Supplies held",
    "Supervised jobs 2 of 3",
  ]
}

test "someone who has lapsed needs one job, and someone whose certificate expired must renew it" {
  tab = open_tab("/installers/8")
  expect tab.texts(css(".next li:not(.is-done)")) == ["Recent practice needs 1 supervised job"]
  tab.visit("/installers/11")
  expect tab.texts(css(".next li:not(.is-done)"))
    == ["Wiring Regulations to renew, expired 4 Feb 2027"]
}

test "a job that another trainee supervised isn't among those counted" {
  tab = open_tab("/installers/10")
  expect tab.texts(css(".next li:not(.is-done)"))
    == ["EV Charging Level 3 to take", "Supervised jobs 1 of 3"]
  expect tab.count(css(".next .pip")) == 3 and tab.count(css(".next .pip.is-done")) == 1
}

test "the pane follows the chosen date" {
  tab = open_tab("/installers/4")
  tab.type("Days from today", "-27")
  expect tab.texts(css(".next li:not(.is-done)")) == ["Supervised jobs 1 of 3"]
}

test "an old link to an installer says that they've gone" {
  expect open_tab("/installers/99").is_visible("That installer isn't in the register.")
}
