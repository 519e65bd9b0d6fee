// One installation that's entered twice. In the sample, Zara has two Wren jobs that count and needs
// a third. One is J-1082, under Priya on 15 January, at 10 Canal Side.
import test_tabs { BrowserTab, css, open_tab, role }

with test_tabs

// Fills in J-1108 as a completed Wren job of Zara's.
fn record_for_zara(date: Str, supervisor: Str, site: Str) -> BrowserTab {
  tab = open_tab("/installers/9")
  tab.click("Add a supervised job")
  tab.type("Date", date)
  tab.type("Site", site)
  tab.type("Supervisor", "{supervisor} (approved)")
  tab.click("This job has been completed")
  tab
}

fn wren_standing(tab: BrowserTab) -> Text { tab.texts(css("summary .standing"))[0] }

fn verdicts(tab: BrowserTab, numbers: [Str]) -> List<Text> {
  numbers.flat_map(number => {
    tab.visit("/jobs?search={number}")
    tab.texts(css("tbody .badge"))
  })
}

test "a job that's entered again, with its site or none, is saved and approves nobody" {
  tab = record_for_zara("2027-01-15", "Priya Nair", each("", "10  canal side", "10CANALSIDE"))
  tab.click("Save")
  expect wren_standing(tab) == "In training needs 1 job"
  expect verdicts(tab, ["J-1108", "J-1086", "J-1091"])
    == ["Done", "Done without cover", "Done without cover"]
}

test "the same job at another site counts" {
  tab = record_for_zara("2027-01-15", "Priya Nair", "12 Canal Side")
  tab.click("Save")
  expect tab.is_visible(role(:img, "Approved from 16 Jan 2027 to 9 Aug 2027"))
  expect verdicts(tab, ["J-1086", "J-1091"]) == ["Done", "Done"]
}

fn add_fitter(tab: BrowserTab, name: Str) {
  tab.type("Fitters", name)
  tab.click(css("[role=listbox] [role=option]"))
}

test "a job that adds nothing for one fitter still counts for another" {
  tab = record_for_zara("2027-01-15", "Priya Nair", "")
  add_fitter(tab, "Owen")
  expect tab.texts(css(".effects li")) == ["Owen Fletcher, Wren 7: 1 supervised job gained"]
  tab.click("Save")
  expect wren_standing(tab) == "In training needs 1 job"
  tab.visit("/installers/10")
  expect wren_standing(tab) == "In training needs 1 course, 1 job"
}

test "a job isn't a repeat of one that doesn't count" {
  tab = record_for_zara("2027-01-27", "Tom Brennan", "")
  tab.click("Save")
  expect tab.is_visible(role(:img, "Approved from 28 Jan 2027 to 9 Aug 2027"))
  expect verdicts(tab, ["J-1086", "J-1091"]) == ["Done without cover", "Done"]
}

fn book_osprey_for_priya(tab: BrowserTab, date: Str, supervisor: Str) {
  tab.click("Add job")
  tab.type("Date", date)
  tab.type("Charger model", "Osprey V2H")
  add_fitter(tab, "Priya")
  tab.type("Supervisor", supervisor)
  tab.click("Save")
}

// Priya has one Osprey job of three, and J-1104 is booked for 14 March at 77 Canal Side.
test "a booking that repeats another can't be relied on, until it has its own site" {
  tab = open_tab("/jobs")
  book_osprey_for_priya(tab, "2027-03-14", "Maya Okafor (approved)")
  book_osprey_for_priya(tab, "2027-03-20", "Nobody")
  expect verdicts(tab, ["J-1109", "J-1108"]) == ["Not covered", "Covered"]
  tab.click("Edit J-1108")
  tab.type("Site", "5 Mill Lane")
  tab.click("Save")
  expect verdicts(tab, ["J-1109"]) == ["Relies on a booking"]
}
