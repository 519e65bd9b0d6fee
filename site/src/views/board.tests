// A test's clock starts on 1 March 2027. The answers here are worked out by hand from sample.stet.
import test_tabs { css, open_tab, wait }

with test_tabs

test "the board gives each installer's standing with each model" {
  tab = open_tab("/")
  expect tab.texts(css(".tile")) == [
    "Wren 7 8 approved 1 ending soon 2 in training",
    "Kestrel 22 2 approved 1 in training",
    "Heron Solar 3 approved 2 ending soon 1 in training",
    "Osprey V2H 1 approved No backup 1 in training",
  ]
  tab.type("Search", "Gareth")
  wait(1s)
  expect tab.texts(css(".standing")) == [
    "Approved until 7 Aug 2027",
    "Lapsed needs 1 job",
    "Not approved needs 1 course, 2 jobs",
    "Not approved needs 3 courses",
  ]
}

test "picking a model lists the people who may fit it on the chosen date" {
  tab = open_tab("/")
  tab.click(css(".tile:nth-child(2)"))
  expect tab.texts(css(".who")) == ["Maya Okafor", "Priya Nair"]

  // Gareth last fitted one on 16 September, and this is 120 days later.
  tab.type("Standing on", "2027-01-14")
  tab.press("enter")
  expect tab.texts(css(".who")) == ["Gareth Pugh", "Maya Okafor", "Priya Nair"]
  expect tab.is_visible("last day") and tab.is_visible("46 days ago")
  tab.type("Days from today", "-45")
  expect tab.texts(css(".who")) == ["Maya Okafor", "Priya Nair"]
  tab.click("Back to today")
  expect tab.value("Standing on") == "2027-03-01"
}

test "a future date leaves bookings out, unless they're switched on" {
  tab = open_tab("/")
  expect tab.is_disabled("Count bookings")
  tab.type("Days from today", "19")
  expect tab.texts(css(".count b")) == ["7", "2", "1", "1"]

  // Zara and Callum each have their last supervised job booked.
  tab.click("Count bookings")
  expect tab.texts(css(".count b")) == ["8", "3", "1", "1"]
}

test "a page that's left open overnight moves on to the new day" {
  tab = open_tab("/")
  expect tab.is_visible("ends in 12 days")
  wait(24h)
  expect tab.value("Standing on") == "2027-03-02" and tab.is_visible("ends in 11 days")
}

test "a picked model's list leaves bookings out too, unless they're switched on" {
  tab = open_tab("/")
  tab.click(css(".tile:nth-child(2)"))
  tab.type("Days from today", "19")
  expect tab.texts(css(".who")) == ["Maya Okafor", "Priya Nair"]
  tab.click("Count bookings")
  expect tab.texts(css(".who")) == ["Callum Reid", "Maya Okafor", "Priya Nair"]
}
