// The steps that page tests share. A test's page opens on the sample firm, on 1 March 2027.
import json
import test_tabs { BrowserTab, css, open_tab, role, wait }
import ./rules/fixtures { add_visit, day }
import ./rules/records { InstallerId, Register }
import ./sample
import ./saved { Saved }

// The sample and the saved register

// The sample's people, in the order of their ids.
pub type Staff = maya | tom | priya | callum | sofia | dev | hannah | gareth | zara | owen

pub fn Staff.id(self) -> InstallerId { InstallerId(Int(self) + 1) }

pub fn sample_firm() -> Register { sample.firm(day("2027-03-01")) }

// Zara goes back to J-1082, which she fitted under Priya on 15 January at 10 Canal Side.
pub fn firm_with_zaras_visit(date: Str, is_done: Bool = true) -> Register {
  var firm = sample_firm()
  add_visit(edit firm, 82, date, [Staff.zara.id()], supervisor: Staff.priya.id(), is_done: is_done)
  firm
}

// A register as the browser or a backup has it.
pub fn as_saved(register: Register) -> Text { json.encode(Saved { register }) }

// Saves a register as another tab would.
pub fn store_firm(tab: BrowserTab, register: Register, is_heard: Bool = true) {
  store_text(tab, as_saved(register), is_heard: is_heard)
}

pub fn store_text(tab: BrowserTab, text: Str, is_heard: Bool = true) {
  tab.store(:unsent, "register", text, is_heard: is_heard)
}

pub fn stored(tab: BrowserTab) -> Text? { tab.stored(:unsent, "register") }

pub fn open_with(register: Register, address: Str) -> BrowserTab {
  tab = open_tab(address)
  store_firm(tab, register)
  tab
}

pub fn start_own_register(tab: BrowserTab) {
  tab.visit("/")
  tab.click("Start your own register")
  tab.click("Replace")
}

pub fn open_empty_register() -> BrowserTab {
  tab = open_tab("/")
  start_own_register(tab)
  tab
}

// Backups

pub fn backup_of(tab: BrowserTab) -> Text {
  tab.visit("/history")
  tab.click("Download backup")
  tab.downloads()[0].text()
}

pub fn sample_backup() -> Text { backup_of(open_tab("/", browser: "another office")) }

// This leaves Restore's question unanswered, if it asks one.
pub fn choose_backup(tab: BrowserTab, text: Str) {
  tab.click("History")
  tab.add_file("backup.json", "application/json", text.bytes)
  tab.type("Restore", "backup.json")
  wait(1s)
}

// Courses, routes and limits

pub const limit_field = "Days without practice before approval lapses"

pub fn add_course(tab: BrowserTab, name: Str) {
  tab.click("Add course")
  tab.type("Name", name)
  tab.click("Save")
}

// Changes the Wren's "On the job" from a date.
pub fn revise_route(
  tab: BrowserTab,
  jobs: Int,
  from: Str,
  kept: Str = "For good",
  through: Str? = none,
) {
  tab.visit("/models/1")
  tab.click("Change from a date: On the job")
  tab.type("From", from)
  tab.type("Supervised jobs", "{jobs}")
  tab.type("The old route is kept", kept)
  if through is some(date) { tab.type("Kept through", date) }
  tab.click("Save")
}

pub fn revise_limit(tab: BrowserTab, days: Str, from: Str, model: Int = 1) {
  tab.visit("/models/{model}")
  tab.click("Change from a date: practice limit")
  tab.type("From", from)
  tab.type(limit_field, days)
  tab.click("Save")
}

// The Wren needs a fourth job from 1 April, and its limit is 90 days from 1 May.
pub fn open_with_dated_rules() -> BrowserTab {
  tab = open_tab("/")
  revise_route(tab, 4, "2027-04-01")
  revise_limit(tab, "90", "2027-05-01")
  tab
}

// Jobs and return visits

// Chooses the one match for a name, in Fitters or Courses needed.
pub fn pick(tab: BrowserTab, field: Str, name: Str) {
  tab.type(field, name)
  tab.click(css("[role=listbox] [role=option]"))
}

// Fills in a booking's form. A supervisor is named as the form lists them, with their status.
pub fn start_booking(tab: BrowserTab, model: Str, fitter: Str, date: Str, under: Str = "Nobody") {
  tab.visit("/jobs")
  tab.click("Add job")
  tab.type("Date", date)
  tab.type("Charger model", model)
  pick(tab, "Fitters", fitter)
  tab.type("Supervisor", under)
}

pub fn book(tab: BrowserTab, model: Str, fitter: Str, date: Str, under: Str = "Nobody") {
  start_booking(tab, model, fitter, date, under: under)
  tab.click("Save")
}

// Fills in J-1108 as a completed Wren job of Zara's. She has two that count, and needs a third.
pub fn start_zaras_job(date: Str, supervisor: Str, site: Str = "") -> BrowserTab {
  tab = open_tab("/installers/9")
  tab.click("Add a supervised job")
  tab.type("Date", date)
  tab.type("Site", site)
  tab.type("Supervisor", supervisor)
  tab.click("This job has been completed")
  tab
}

pub fn open_job(tab: BrowserTab, name: Str) {
  tab.visit("/jobs?search={name.cut(',').0}")
  tab.click("Edit {name}")
}

pub fn delete_job(tab: BrowserTab, name: Str) {
  open_job(tab, name)
  tab.click("Delete")
  tab.click("Delete it")
}

pub fn start_visit(tab: BrowserTab, number: Str, date: Str) {
  open_job(tab, number)
  tab.click("Add a return visit")
  tab.type("Date", date)
}

pub fn book_visit(tab: BrowserTab, number: Str, date: Str) {
  start_visit(tab, number, date)
  tab.click("Save")
}

// Hannah goes back alone to her own job.
pub fn record_hannahs_visit(tab: BrowserTab) {
  start_visit(tab, "J-1095", "2027-02-26")
  tab.click("This visit has been completed")
  tab.click("Save")
}

// Sofia is to go back to Tom's Heron job, on the last day that she's approved.
pub fn book_sofia_in_toms_place(tab: BrowserTab) {
  start_visit(tab, "J-1073", "2027-03-13")
  tab.click("Remove: Tom Brennan")
  pick(tab, "Fitters", "Sofia")
  tab.click("Save")
}

// Reading the screens

pub fn board_cells(tab: BrowserTab) -> List<Text> {
  tab.visit("/")
  tab.texts(css(".standing"))
}

// What the open installer's pane says of the first model.
pub fn wren_standing(tab: BrowserTab) -> Text { tab.texts(css("summary .standing"))[0] }

// Opens someone's pane on a date, and reads their standing with a model.
pub fn standing_on(
  tab: BrowserTab,
  person: Staff,
  date: Str,
  counts_bookings: Bool = false,
  model: Int = 1,
) -> Text {
  tab.visit("/installers/{person.id()}")
  tab.type("Standing on", date)
  tab.press("enter")
  if counts_bookings { tab.click("Count bookings") }
  tab.texts(css("summary .standing"))[model - 1]
}

// The verdicts of the jobs that each search finds, in date order.
pub fn verdicts(tab: BrowserTab, searches: [Str]) -> List<Text> {
  searches.flat_map(search => {
    tab.visit("/jobs?search={search}&sort=day")
    tab.texts(css("tbody .badge"))
  })
}

// Each of an installer's jobs that adds nothing, and what their list says of it.
pub fn listed_repeats(tab: BrowserTab, address: Str) -> List<Text> {
  tab.visit(address)
  tab.click(role(:tab, "Jobs"))
  tab.texts(css("tr:has(.counts.warning) :is(.job, .counts)"))
}

// What History says that the latest change moved.
pub fn last_effects(tab: BrowserTab) -> List<Text> {
  tab.visit("/history")
  tab.texts(css(".entries > li:first-child :is(.effects li, div > small)"))
}

// What the page says of the changes that several tests make.
pub const keeping_ends =
  "The route “On the job” is closed after 31 Mar 2027, and only kept through 30 Apr 2027."

pub const limit_shortens = "The practice limit is shortened to 90 days from 1 May 2027."
