import test_tabs { BrowserTab, css, open_tab, role, wait }
import ../page_steps { open_with }
import ../rules/fixtures { add_job, ann, small_firm }

with test_tabs

test "the jobs that two trainees signed for each other are flagged, with the reason" {
  tab = open_tab("/jobs?filter=verdict:irregular")
  expect tab.texts(css(".why")) == [
    "Supervisor Zara Ahmed was in training. Owen Fletcher was in training.",
    "Supervisor Owen Fletcher was in training. Zara Ahmed was in training.",
  ]
  expect tab.texts(css("tbody td:nth-child(2)")) == ["10 Feb 2027", "27 Jan 2027"]
}

test "an installer's pane says how each of their jobs counts" {
  tab = open_tab("/installers/9")
  tab.click(role(:tab, "Jobs"))
  expect tab.count(css("tbody tr")) == 5
  expect tab.texts(css(".counts")) == [
    "Doesn't count",
    "Doesn't count",
    "Counts: fitted under supervision",
    "Counts: fitted under supervision",
  ]
}

test "the view of booked jobs has all of them, soonest first" {
  tab = open_tab("/at-risk")
  tab.click("Booked")
  expect tab.texts(css(".job")) == List.filled_by(12, at => "J-{1096 + at}")
  expect tab.texts(css(".views [aria-current]")) == ["Booked"]
}

test "a view that's saved brings back its search and filter after a reload" {
  tab = open_tab("/jobs?filter=verdict:uncovered")
  tab.type("Search", "Dev Patel")
  wait(1s)
  tab.click("Save this view")
  tab.type("View name", "Dev's problems")
  tab.click("Save view")
  tab.click(role(:link, "All jobs"))
  tab.reload()
  expect tab.count(css(".job")) == 25
  tab.click("Dev's problems")
  expect tab.texts(css(".job")) == ["J-1107"]
  tab.click("Forget Dev's problems")
  expect not tab.is_visible("Dev's problems")
}

test "a job is found by its date, as it's shown or as it's saved" {
  (date, number) =
    each(("26 Mar 2027", "J-1107"), ("2027-03-26", "J-1107"), ("15 Jan 2027", "J-1082"))
  tab = open_tab("/jobs")
  tab.type("Search", date)
  wait(1s)
  expect tab.texts(css(".job")).has(number)
  expect not tab.texts(css(".job")).has("J-1106")
}

// Each column's own text, without the sentences that explain it.
const fields_shown = ".job, .job + small, td:nth-child(2), td:nth-child(3), .badge"

test "a job is found by each field that its row shows, and the list is still in date order" {
  tab = open_tab("/jobs?filter=verdict:{each("uncovered", "irregular", "done")}&sort=day")
  first = tab.texts(css("tbody tr"))[0]
  for shown in tab.texts(css("tbody tr:first-child :is({fields_shown})")) {
    tab.type("Search", shown)
    wait(1s)
    expect tab.texts(css("tbody tr")).first() == first
  }
}

fn search(tab: BrowserTab, text: Str) -> List<Text> {
  tab.type("Search", text)
  wait(1s)
  tab.texts(css(".job"))
}

test "a search for a whole date lists just that day's jobs and visits" {
  tab = open_tab("/jobs")
  expect search(tab, "2 Mar 2027") == ["J-1096"]
  expect search(tab, "2 feb 2027") == ["J-1088"]
  expect search(tab, "2 Sept 2026") == ["J-1055"]
  expect search(tab, "6 Mar 2027") == [] and not tab.is_visible("No jobs yet.")

  _ = search(tab, "J-1095")
  tab.click("Edit J-1095")
  tab.click("Add a return visit")
  tab.type("Date", "2027-03-02")
  tab.click("Save")
  for text in ["2 Mar 2027", "2027-03-02"] {
    expect search(tab, text).sorted() == ["J-1095, visit 2", "J-1096"]
  }

  expect search(tab, "Mill Lane 2027") == ["J-1101", "J-1090", "J-1079"]
}

const months = ["Jan", "Feb", "Mar", "Apr", "May", "Jun", "Jul", "Aug", "Sept", "Oct", "Nov", "Dec"]

test "any date finds its own day's jobs alone, even if others have all its words" {
  (month, year) = (each(1..=12), each(1980, 2099))
  name = months[month - 1]
  var firm = small_firm()
  for day in ["01", "01", "11", "19"] {
    add_job(edit firm, "{year}-{month.zero_pad(2)}-{day}", [ann])
  }

  add_job(edit firm, "2027-01-05", [ann])
  firm.jobs[4].site = "Put off from 1 {name} {year}, and 9 {name} {year}"
  tab = open_with(firm, "/jobs?sort=number")
  date = "1 {name} {year}"
  for text in [date, date.upper_ascii(), "  {date.lower_ascii()} ", "\u{a0}{date}\u{a0}"] {
    expect search(tab, text) == ["J1", "J2"]
  }

  expect search(tab, "9 {name} {year}") == []
}

test "a date's search keeps to the filters" {
  for (filter, jobs) in [
    ("model_id:1", 1), ("model:Wren 7", 1), ("model_id:2", 0), ("verdict:covered", 1),
    ("verdict:done", 0),
  ] {
    expect search(open_tab("/jobs?filter={filter}"), "2 Mar 2027").size == jobs
  }
}

test "a search that isn't just a date as it's shown still finds each word anywhere" {
  tab = open_tab("/jobs")
  for (text, jobs) in [
    ("2 Mar 27", 13), ("Mar 2 2027", 13), ("02 Mar 2027", 13), ("2 Sep 2026", 6),
    ("2 Mar 2027 Lane", 1),
  ] {
    expect search(tab, text).size == jobs
  }
}

test "the filter still offers every model that has jobs, during a date's search" {
  tab = open_tab("/jobs")
  _ = search(tab, "2 Mar 2027")
  tab.click("Filter by Model")
  expect tab.texts(css("[popover] label"))
    == ["Heron Solar 0", "Kestrel 22 0", "Osprey V2H 0", "Wren 7 1"]
  tab.click(role(:checkbox, "Kestrel 22"))
  expect tab.texts(css(".job")) == []
}
