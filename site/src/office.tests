// Saving in the browser: Undo, two tabs, a lack of room, and a register that can't be read.
import clock { FakeClock }
import test_tabs { BrowserTab, css, open_tab, wait }
import ./page_steps {
  add_course, as_saved, open_with, sample_backup, store_firm, store_text, stored,
}
import ./rules/fixtures { small_firm }

with test_tabs

// Every way of writing to the browser.
type Write = form | undo | redo | replace

// This tab has one step to undo and one to redo.
fn busy_tab(is_full: Bool = false) -> BrowserTab {
  tab = open_tab("/courses")
  tab.set_storage_full(is_full)
  for name in ["Asbestos", "Ladders"] { add_course(tab, name) }
  tab.click("Undo")
  tab.set_storage_full(false)
  tab
}

fn ask_to_replace(tab: BrowserTab) {
  tab.click("History")
  tab.click("More")
  tab.click("Start an empty register")
}

fn try_to_write(tab: BrowserTab, how: Write) {
  match how {
    :form => add_course(tab, "First Aid")
    :undo => tab.click("Undo")
    :redo => tab.click("Redo")
    :replace => {
      ask_to_replace(tab)
      tab.click("Replace")
    }
  }
}

test "a tab with unsaved changes can save again, but never over another tab's work" {
  (how, has_other_saved) = (each(Write.all), each(true, false))
  tab = busy_tab(is_full: true)
  expect tab.is_visible("Not saved")
  if has_other_saved { store_firm(tab, small_firm()) }
  before = stored(tab)
  try_to_write(tab, how)
  expect (stored(tab) == before) == has_other_saved
  expect tab.has_text(css("body"), "Another tab has saved") == has_other_saved
}

test "a register that can't be read is only ever replaced after a question that says so" {
  how = each(Write.all)
  tab = busy_tab()
  store_text(tab, "damaged", is_heard: false)
  if how == :replace {
    ask_to_replace(tab)
    expect tab.has_text(css("dialog"), "What's saved now can't be read, and will be lost")
    tab.click("Replace")
    expect stored(tab) == as_saved(Register())
    expect not tab.is_visible("Can't be read")
  } else {
    try_to_write(tab, how)
    expect stored(tab) == "damaged"
    expect tab.has_text(css("body"), "Nothing can be saved")
  }
}

test "a tab keeps its last good register, but never passes the sample off as one" {
  tab = open_with(small_firm(), "/history")
  store_text(tab, "damaged")
  is_reloaded = each(true, false)
  if is_reloaded { tab.reload() }
  tab.click("Download backup")
  tab.click("Can't be read")
  tab.click("Download what was saved")
  expect tab.downloads().map(it => it.text())
    == [if is_reloaded { "damaged" } else { as_saved(small_firm()) }, "damaged"]
  expect tab.has_text(css(".alert"), "this is the sample firm") == is_reloaded
  ask_to_replace(tab)
  tab.click("Replace")
  expect tab.is_disabled("Undo") == is_reloaded and tab.is_visible("Undo this") != is_reloaded
}

test "Undo brings back just what a replacement overwrote, whenever another tab saved it" {
  (is_before_question, is_heard) = (each(true, false), each(true, false))
  tab = open_tab("/")
  if is_before_question { store_firm(tab, small_firm(), is_heard: is_heard) }

  ask_to_replace(tab)
  expect tab.has_text(css("dialog"), "It has 3 installers and 0 jobs now") == is_before_question
  if not is_before_question { store_firm(tab, small_firm(), is_heard: is_heard) }

  tab.click("Replace")
  tab.click("Undo")
  expect stored(tab) == as_saved(small_firm())
}

// The slot keeps a copy of text that it can't read, and a site has about 5 MB in all.
test "a register that can't be read can be replaced, however little room it leaves" {
  tab = open_tab("/")

  // Asking for layout moves the test to Chromium, which has the real limit.
  _ = tab.bounding_box(css("main"))
  store_text(tab, "x".repeat(each(1_000, 3_000_000, 5_200_000)))
  tab.reload()
  ask_to_replace(tab)
  tab.click("Replace")
  expect not tab.is_visible("Not saved")
  expect stored(tab) == as_saved(Register())
}

test "the browser asks before a tab is left, just while it has changes that aren't saved" {
  tab = open_tab("/courses")

  // Whether the browser is full at each of two changes. A save that works has the earlier one too.
  (was_full, is_full) = (each(true, false), each(true, false))
  tab.set_storage_full(was_full)
  add_course(tab, "Asbestos")
  tab.set_storage_full(is_full)
  add_course(tab, "Ladders")

  // Moving between screens loses nothing, so it isn't asked about.
  tab.click("History")
  tab.reload()
  expect tab.browser_messages().join(", ") == if is_full { "Leave site?" } else { "" }
  expect tab.count(css(".entries h2")) == if is_full { Int(not was_full) } else { 2 }
}

test "a replacement for unreadable text is like any other unsaved change, if it can't be saved" {
  tab = open_tab("/")
  store_text(tab, "damaged")
  tab.reload()
  tab.set_storage_full(true)
  ask_to_replace(tab)
  tab.click("Replace")
  expect tab.is_visible("Not saved") and not tab.is_visible("Can't be read")
  tab.click("Download backup")
  expect tab.downloads()[0].text() == as_saved(Register())
  tab.set_storage_full(false)
  tab.click("Courses")
  add_course(tab, "First Aid")
  tab.reload()
  expect tab.texts(css("td:first-child")) == ["First Aid"]
}

test "a saved register that can't be read is reported, and can be rescued" {
  tab = open_tab("/")
  store_text(tab, "damaged")
  tab.reload()
  tab.click("Download what was saved")
  expect tab.downloads()[0].text() == "damaged"
}

test "a change isn't called saved when the browser has no room for it" {
  tab = open_tab("/courses")
  is_full = each(false, true)
  tab.set_storage_full(is_full)
  add_course(tab, "First Aid")
  expect tab.is_visible("Saved the course First Aid") == not is_full
  expect tab.is_visible("Not saved") == is_full
}

test "changes that the browser had no room for are all in the next backup" {
  tab = open_tab("/courses")
  add_course(tab, "Asbestos")
  tab.set_storage_full(true)
  for name in ["First Aid", "Ladders"] { add_course(tab, name) }
  tab.click("Not saved")
  tab.click("Download backup")
  expect ["Asbestos", "First Aid", "Ladders"].all(name => tab.downloads()[0].text().contains(name))
}

test "neither Save nor Undo erases a change from a tab that this one hasn't yet heard from" {
  tab = open_tab("/courses")
  add_course(tab, "First Aid")
  store_text(tab, sample_backup().replace("Battery Safety", "Batteries"), is_heard: false)
  if each(true, false) { tab.click("Undo") } else { add_course(tab, "Ladders") }
  tab.reload()
  expect tab.is_visible("Batteries")
}

test "Redo doesn't erase a change from a tab that this one hasn't yet heard from" {
  tab = open_tab("/courses")
  add_course(tab, "First Aid")
  tab.click("Undo")
  store_text(tab, sample_backup().replace("Battery Safety", "Batteries"), is_heard: false)
  tab.click("Redo")
  tab.reload()
  expect tab.is_visible("Batteries")
}

test "a change to the sample doesn't overwrite a saved register that can't be read" {
  tab = open_tab("/courses")
  store_text(tab, "damaged")
  tab.reload()
  add_course(tab, "First Aid")
  tab.visit("/")
  tab.click("Download what was saved")
  expect tab.downloads()[0].text() == "damaged"
}

test "a tab that once had no room doesn't erase what another has saved since" {
  (tab, other) = (open_tab("/courses"), open_tab("/courses"))
  tab.set_storage_full(true)
  add_course(tab, "Asbestos")
  tab.set_storage_full(false)
  add_course(other, "First Aid")
  add_course(tab, "Ladders")
  other.reload()
  expect other.texts(css("td:first-child")).has("First Aid")
}

test "undoing a replacement brings back a register that this tab hadn't yet heard of" {
  tab = open_tab("/")
  store_firm(tab, small_firm(), is_heard: false)
  tab.click("Start your own register")
  tab.click("Replace")
  tab.click("Undo")
  expect tab.texts(css(".who")) == ["Ann", "Ben", "Cal"]
}

// A computer whose battery has gone starts in 1970.
test "a date from a wrong clock doesn't make the whole register unreadable"
    with Clock = FakeClock { ms: 0 } {
  tab = open_with(small_firm(), "/installers/2")
  tab.click("Record a course")
  tab.type("Course", "Basics")
  tab.click("Save")
  refusal = "Every date has to be from 1980 to 2099. Check this computer's date."
  expect tab.is_visible(refusal)
  tab.visit("/history")
  tab.click("More")
  tab.click("Load the sample firm")
  expect tab.is_visible(refusal)
  tab.visit("/")
  expect tab.texts(css(".who")) == ["Ann", "Ben", "Cal"]
}

test "Undo goes back 50 changes" {
  set_time_limit(120s)
  tab = open_tab("/courses")
  for number in 1..=51 { add_course(tab, "A{number}") }
  for _ in 0..50 { tab.click("Undo") }
  expect tab.texts(css("td:first-child")).filter(it => it.starts_with("A")) == ["A1"]
  expect tab.is_disabled("Undo")
}
