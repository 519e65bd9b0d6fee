// The steps that page tests share. A test's page opens on the sample firm, on 1 March 2027.
import json
import test_tabs { BrowserTab, css, open_tab, role, wait }
import ./rules/fixtures { day }
import ./rules/records { Register }
import ./sample
import ./saved { Saved }

pub const limit_field = "Days without practice before approval lapses"

pub fn sample_firm() -> Register { sample.firm(day("2027-03-01")) }

// A register as the browser or a backup has it.
pub fn as_saved(register: Register) -> Text { json.encode(Saved { register }) }

// Saves a register as another tab would.
pub fn store_firm(tab: BrowserTab, register: Register, is_heard: Bool = true) {
  store_text(tab, as_saved(register), is_heard: is_heard)
}

pub fn store_text(tab: BrowserTab, text: Str, is_heard: Bool = true) {
  tab.store(:unsent, "register", text, is_heard: is_heard)
}

pub fn stored(tab: BrowserTab) -> Text? { tab.stored(:unsent, "register") }

pub fn open_with(register: Register, address: Str) -> BrowserTab {
  tab = open_tab(address)
  store_firm(tab, register)
  tab
}

pub fn start_own_register(tab: BrowserTab) {
  tab.visit("/")
  tab.click("Start your own register")
  tab.click("Replace")
}

pub fn backup_of(tab: BrowserTab) -> Text {
  tab.visit("/history")
  tab.click("Download backup")
  tab.downloads()[0].text()
}

// This leaves Restore's question unanswered, if it asks one.
pub fn choose_backup(tab: BrowserTab, text: Str) {
  tab.click("History")
  tab.add_file("backup.json", "application/json", text.bytes)
  tab.type("Restore", "backup.json")
  wait(1s)
}

pub fn add_course(tab: BrowserTab, name: Str) {
  tab.click("Add course")
  tab.type("Name", name)
  tab.click("Save")
}

// Chooses the one match for a name, in Fitters or Courses needed.
pub fn pick(tab: BrowserTab, field: Str, name: Str) {
  tab.type(field, name)
  tab.click(css("[role=listbox] [role=option]"))
}

// Fills in a booking's form. A supervisor is named as the form lists them, with their status.
pub fn start_booking(tab: BrowserTab, model: Str, fitter: Str, date: Str, under: Str = "Nobody") {
  tab.visit("/jobs")
  tab.click("Add job")
  tab.type("Date", date)
  tab.type("Charger model", model)
  pick(tab, "Fitters", fitter)
  tab.type("Supervisor", under)
}

pub fn book(tab: BrowserTab, model: Str, fitter: Str, date: Str, under: Str = "Nobody") {
  start_booking(tab, model, fitter, date, under: under)
  tab.click("Save")
}

// Fills in J-1108 as a completed Wren job of Zara's. She has two that count, and needs a third.
pub fn start_zaras_job(date: Str, supervisor: Str, site: Str = "") -> BrowserTab {
  tab = open_tab("/installers/9")
  tab.click("Add a supervised job")
  tab.type("Date", date)
  tab.type("Site", site)
  tab.type("Supervisor", supervisor)
  tab.click("This job has been completed")
  tab
}

// The verdicts of the jobs that each search finds, in date order.
pub fn verdicts(tab: BrowserTab, searches: [Str]) -> List<Text> {
  searches.flat_map(search => {
    tab.visit("/jobs?search={search}&sort=day")
    tab.texts(css("tbody .badge"))
  })
}

// What the open installer's pane says of the first model.
pub fn wren_standing(tab: BrowserTab) -> Text { tab.texts(css("summary .standing"))[0] }

// Each of an installer's jobs that adds nothing, and what their list says of it.
pub fn listed_repeats(tab: BrowserTab, address: Str) -> List<Text> {
  tab.visit(address)
  tab.click(role(:tab, "Jobs"))
  tab.texts(css("tr:has(.counts.warning) :is(.job, .counts)"))
}
