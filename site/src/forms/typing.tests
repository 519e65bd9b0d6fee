// A form previews and saves just what it shows, or else nothing. Today is 1 March 2027.
import test_tabs { BrowserTab, css, open_tab, role }
import ../page_steps { limit_field, pick, start_booking, stored }
import ./sample_forms { Form, Kind, fields, open_form }

with test_tabs

fn has_preview(tab: BrowserTab) -> Bool { tab.count(css(".preview")) > 0 }

fn is_refused(tab: BrowserTab) -> Bool { tab.count(css("dialog")) == 1 and stored(tab) is none }

fn expect_unpicked(tab: BrowserTab, field: Str, text: Str) {
  expect is_refused(tab) and not has_preview(tab) and tab.value(field) == text
  expect tab.texts(css("dialog .alert"))
    == ["“{text}” hasn't been picked. Pick it from the list, or clear it."]
}

fn book_hannah() -> BrowserTab {
  tab = open_tab("/")
  start_booking(tab, "Wren 7", "Hannah", "2027-03-18")
  expect has_preview(tab)
  tab
}

fn booked_row(tab: BrowserTab) -> List<Text> { tab.texts(css("tbody tr", showing: "J-1108")) }

test "a fitter who's typed and not picked stops Save, until they're picked" {
  tab = book_hannah()
  tab.type("Fitters", "Owen Fletcher")
  tab.press("tab")
  expect not has_preview(tab)
  tab.click("Save")
  expect_unpicked(tab, "Fitters", "Owen Fletcher")
  tab.type("Fitters", "Owen Flecher")
  tab.press("enter")
  expect_unpicked(tab, "Fitters", "Owen Flecher")

  pick(tab, "Fitters", "Owen")
  expect has_preview(tab) and tab.count(css("dialog .alert")) == 0
  tab.click("Save")
  expect booked_row(tab) == [
    "J-1108 18 Mar 2027 Wren 7 Hannah Lowe, Owen Fletcher Not covered Owen Fletcher will be in training.",
  ]
}

test "a fitter's name that's cleared, or only spaces, counts as nothing" {
  tab = book_hannah()
  tab.type("Fitters", "Owen Fletcher")
  tab.press("tab")
  tab.click("Save")
  expect is_refused(tab)
  tab.type("Fitters", each("", " ", "   ", "\u{a0}"))
  tab.press("tab")
  expect has_preview(tab)
  tab.click("Save")
  expect booked_row(tab) == ["J-1108 18 Mar 2027 Wren 7 Hannah Lowe Covered"]
}

fn approved_for_wren(tab: BrowserTab) -> List<Text> {
  tab.visit("/")
  tab.click(css(".tile", showing: "Wren 7"))
  tab.texts(css(".who"))
}

test "a course that's typed and not picked stops Save, until it's picked" {
  tab = open_form(:route)
  tab.type("Courses needed", "Inspection and Testing")
  tab.press("tab")
  tab.click("Save")
  expect_unpicked(tab, "Courses needed", "Inspection and Testing")
  expect approved_for_wren(open_tab("/")).size == 8

  pick(tab, "Courses needed", "Inspection and Testing")
  tab.click("Save")
  expect approved_for_wren(tab) == ["Maya Okafor", "Tom Brennan"]
}

test "a course that isn't picked also stops a new route, and a change from a date" {
  (button, field, text) =
    each(("Add route", "Name", "Quick"), ("Change from a date: On the job", "From", "2027-04-01"))
  tab = open_tab("/models/1")
  tab.click(button)
  tab.type(field, text)
  expect has_preview(tab)
  tab.type("Courses needed", "Inspection and Testing")
  tab.press("tab")
  tab.click("Save")
  expect_unpicked(tab, "Courses needed", "Inspection and Testing")
  expect tab.value(field) == text
}

// Each form's fields of these kinds.
fn every_field(kinds: [Kind]) -> List<(Form, Text)> {
  Form.all.flat_map(form => fields(form).filter(it => kinds.has(it.1)).map(it => (form, copy it.0)))
}

// Opens a form, with a change in it that could be saved.
fn open_filled(form: Form) -> BrowserTab {
  tab = open_form(form)
  for (label, _, entry) in fields(form) {
    if label == "Kept through" { tab.type(css("dialog select"), "Through a date") }
    if not entry.is_empty() { tab.type(role(:field, label), entry) }
  }

  expect has_preview(tab)

  // A field that's added to a form has to be added to `fields`.
  expect tab.count(css("dialog input:not([type=checkbox], [type=hidden])")) == fields(form).size
  tab
}

// Changes the page under the fields, and comes back to them.
fn think_of_deleting(tab: BrowserTab) {
  if tab.count(css("dialog .delete")) == 0 { return }
  tab.click("Delete")
  expect not tab.is_visible(css("dialog input"))
  tab.click("Keep it")
}

test "whatever is typed in any form is either saved, or still there with nothing saved" {
  set_time_limit(120s)
  (form, label) = each(every_field([:words, :picker, :number]))
  text = each("Owen Fletcher?", "Solar")
  field = role(:field, label)
  tab = open_filled(form)
  tab.type(field, text)
  tab.focus("Save")
  if text == "Solar" { think_of_deleting(tab) }
  tab.click("Save")
  if stored(tab) is some(saved) {
    expect saved.contains("\"{text}\"")
  } else {
    expect is_refused(tab) and tab.value(field) == text
  }
}

test "a return visit can't take the place of a job's form in which anything has been typed" {
  (label, kind, _) = each(fields(:job))
  tab = open_form(:job)
  expect tab.is_enabled("Add a return visit")
  tab.type(role(:field, label), if kind == :date { "0027-03-26" } else { "Owen" })
  expect tab.is_disabled("Add a return visit")
}

fn expect_marked(tab: BrowserTab, label: Str) {
  expect not has_preview(tab)
  expect tab.attribute(role(:field, label), "aria-invalid") == "true"
  expect tab.count(css("dialog [aria-invalid=true]")) == 1
  tab.click("Save")
  expect is_refused(tab) and not has_preview(tab)
}

fn previews(tab: BrowserTab, effects: [Str]) -> Bool {
  shown = tab.texts(css(".effects li"))
  tab.count(css("dialog [aria-invalid=true]")) == 0
    and effects.all(effect => shown.any(it => it.starts_with(effect)))
}

// `type` only sets a date that exists. The test's browser puts the month first.
fn press_keys(tab: BrowserTab, label: Str, digits: Str) {
  tab.focus(role(:field, label))
  for _ in 0..2 { tab.press("left") }
  for digit in digits.chars { tab.press("{digit}") }
}

test "a practice limit that can't be read isn't previewed as never lapsing" {
  tab = open_tab("/models/2")
  tab.click("Edit details")
  for text in ["60 days", "0", "3651"] {
    tab.type(role(:field, limit_field), text)
    expect_marked(tab, limit_field)
  }

  tab.type(role(:field, limit_field), "60")
  expect previews(tab, [
    "Maya Okafor, Kestrel 22: Approved → Lapsed",
    "Priya Nair, Kestrel 22: Approved → Lapsed",
    "J-1099 and J-1103: Not covered",
  ])
  tab.type(role(:field, limit_field), "")
  expect previews(tab, ["Gareth Pugh, Kestrel 22: Lapsed → Approved", "J-1100: Covered"])
}

test "nor is a limit from a date" {
  tab = open_filled(:limit)
  tab.type(role(:field, limit_field), "6 months")
  expect_marked(tab, limit_field)
}

test "an expiry that can't be read isn't previewed as never expiring" {
  tab = open_form(:certificate)
  press_keys(tab, "Valid until", each("030227", "02312027"))
  expect_marked(tab, "Valid until")
  tab.type("Valid until", "2027-03-02")
  expect previews(tab, ["J-1098: Not covered"])
  tab.type("Valid until", "")
  expect previews(tab, ["J-1107: Covered"])
}

test "a last day in the year 27 gives no preview, though another field has changed" {
  (form, label) = each((Form.installer, "Team or depot"), (Form.route, "Supervised jobs"))
  tab = open_form(form)
  tab.type(label, "4")
  expect has_preview(tab)
  tab.type("Last day", "0027-03-02")
  expect_marked(tab, "Last day")
}

// The same, also after a click elsewhere has changed the page.
fn expect_to_stay_marked(tab: BrowserTab, label: Str) {
  expect_marked(tab, label)
  think_of_deleting(tab)
  expect_marked(tab, label)
}

test "any number that can't be read is marked and stops its form, until it's put right" {
  set_time_limit(120s)
  (form, label) = each(every_field([:number]))
  field = role(:field, label)
  tab = open_filled(form)
  (good, before) = (tab.value(field), tab.texts(css(".preview")))
  (too_few, too_many, advice) = if label == limit_field {
    ("0", "3651", "Enter a number of days from 1 to 3650.")
  } else {
    ("-1", "100", "Enter a number from 0 to 99.")
  }

  for text in ["3 jobs", "1.5", too_few, too_many, "99999999999999999999"] {
    tab.type(field, text)
    expect_to_stay_marked(tab, label)
    expect tab.value(field) == text and tab.texts(css("dialog .field-error")) == [advice]
  }

  tab.type(field, " +0{good} ")
  expect previews(tab, []) and tab.texts(css(".preview")) == before
}

test "any date that can't be read is marked and stops its form, until it's put right" {
  set_time_limit(120s)
  (form, label) = each(every_field([:date]))
  field = role(:field, label)
  tab = open_filled(form)
  (good, before) = (tab.value(field), tab.texts(css(".preview")))
  for text in ["1979-12-31", "2100-01-01"] {
    tab.type(field, text)
    expect_marked(tab, label)
  }

  // The browser gives each of these as blank, and sends no input event if it was blank before.
  for digits in ["03", "02312027"] {
    tab.type(field, "")
    press_keys(tab, label, digits)
    expect_to_stay_marked(tab, label)
    press_keys(tab, label, "")
    for key in ["backspace", "right", "backspace", "right", "backspace"] { tab.press(key) }
    expect tab.attribute(field, "aria-invalid") != "true"
  }

  tab.type(field, good)
  expect previews(tab, []) and tab.texts(css(".preview")) == before
}

test "a field that has to be filled in isn't marked while it's blank, and still stops its form" {
  tab = open_filled(:revision)
  if each(true, false) {
    tab.type("Supervised jobs", each("", "  "))
  } else {
    tab.type("Kept through", "0027-06-01")
    for length in ["For good", "Through a date"] { tab.type("The old route is kept", length) }
    expect tab.value("Kept through") == ""
  }

  expect not has_preview(tab) and tab.count(css("dialog [aria-invalid=true]")) == 0

  // The browser says why.
  expect tab.count(css("dialog input:invalid")) == 1
  tab.click("Save")
  expect is_refused(tab)
}

test "a record can be deleted whatever its fields hold" {
  tab = open_filled(:job)
  tab.type("Job number", "")
  tab.type("Date", "0027-03-26")
  tab.type("Fitters", "Nobody")
  tab.focus("Save")
  tab.click("Delete")
  tab.click("Delete it")
  expect tab.texts(css(".job"))[0] == "J-1106"
}

test "Enter after only spaces picks nothing, and saves as it does in an empty picker" {
  (form, label) = each(every_field([:picker]))
  tab = open_filled(form)
  tab.type(label, each("", " ", "  "))
  tab.press("enter")
  expect tab.count(css("dialog")) == 0
  expect stored(tab) is not none
}

test "text that isn't picked outlasts Escape, and the removal of another choice" {
  (form, label) = each(every_field([:picker]))
  tab = open_filled(form)
  tab.type(label, "e")
  tab.press("escape")
  tab.click(css(".chip:first-child .chip-remove"))
  tab.click("Save")
  expect_unpicked(tab, label, "e")
}
