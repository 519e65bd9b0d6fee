// A form previews and saves just what it shows, or else nothing. Today is 1 March 2027.
import test_tabs { BrowserTab, css, open_tab, role }

with test_tabs

fn has_preview(tab: BrowserTab) -> Bool { tab.count(css(".preview")) > 0 }

fn is_refused(tab: BrowserTab) -> Bool {
  tab.count(css("dialog")) == 1 and tab.stored(:unsent, "register") is none
}

fn pick(tab: BrowserTab, field: Str, name: Str) {
  tab.type(field, name)
  tab.click(css("[role=listbox] [role=option]"))
}

fn expect_unpicked(tab: BrowserTab, field: Str, text: Str) {
  expect is_refused(tab) and not has_preview(tab) and tab.value(field) == text
  expect tab.texts(css("dialog .alert"))
    == ["“{text}” hasn't been picked. Pick it from the list, or clear it."]
}

fn book_hannah() -> BrowserTab {
  tab = open_tab("/jobs")
  tab.click("Add job")
  tab.type("Date", "2027-03-18")
  tab.type("Charger model", "Wren 7")
  pick(tab, "Fitters", "Hannah")
  expect has_preview(tab)
  tab
}

fn booked_row(tab: BrowserTab) -> List<Text> { tab.texts(css("tbody tr", showing: "J-1108")) }

test "a fitter who's typed and not picked stops Save, until they're picked" {
  tab = book_hannah()
  tab.type("Fitters", "Owen Fletcher")
  tab.press("tab")
  expect not has_preview(tab)
  tab.click("Save")
  expect_unpicked(tab, "Fitters", "Owen Fletcher")
  tab.type("Fitters", "Owen Flecher")
  tab.press("enter")
  expect_unpicked(tab, "Fitters", "Owen Flecher")

  pick(tab, "Fitters", "Owen")
  expect has_preview(tab) and tab.count(css("dialog .alert")) == 0
  tab.click("Save")
  expect booked_row(tab) == [
    "J-1108 18 Mar 2027 Wren 7 Hannah Lowe, Owen Fletcher Not covered Owen Fletcher will be in training.",
  ]
}

test "a fitter's name that's cleared, or only spaces, counts as nothing" {
  tab = book_hannah()
  tab.type("Fitters", "Owen Fletcher")
  tab.press("tab")
  tab.click("Save")
  expect is_refused(tab)
  tab.type("Fitters", each("", " ", "   ", "\u{a0}"))
  tab.press("tab")
  expect has_preview(tab)
  tab.click("Save")
  expect booked_row(tab) == ["J-1108 18 Mar 2027 Wren 7 Hannah Lowe Covered"]
}

fn approved_for_wren(tab: BrowserTab) -> List<Text> {
  tab.visit("/")
  tab.click(css(".tile", showing: "Wren 7"))
  tab.texts(css(".who"))
}

test "a course that's typed and not picked stops Save, until it's picked" {
  tab = open_tab("/models/1")
  tab.click("Edit On the job")
  tab.type("Courses needed", "Inspection and Testing")
  tab.press("tab")
  tab.click("Save")
  expect_unpicked(tab, "Courses needed", "Inspection and Testing")
  expect approved_for_wren(open_tab("/")).size == 8

  pick(tab, "Courses needed", "Inspection and Testing")
  tab.click("Save")
  expect approved_for_wren(tab) == ["Maya Okafor", "Tom Brennan"]
}

test "a course that isn't picked also stops a new route, and a change from a date" {
  (button, field, text) =
    each(("Add route", "Name", "Quick"), ("Change from a date: On the job", "From", "2027-04-01"))
  tab = open_tab("/models/1")
  tab.click(button)
  tab.type(field, text)
  expect has_preview(tab)
  tab.type("Courses needed", "Inspection and Testing")
  tab.press("tab")
  tab.click("Save")
  expect_unpicked(tab, "Courses needed", "Inspection and Testing")
  expect tab.value(field) == text
}
