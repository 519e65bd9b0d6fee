import clock { FakeClock }
import test_tabs { BrowserTab, css, open_tab, role, wait }
import ../page_steps {
  add_course, as_saved, backup_of, choose_backup, open_with, start_own_register, store_firm,
  store_text, stored,
}
import ../rules/fixtures { add_job, ann, assessment, basics, ben, certify, small_firm }

with test_tabs

fn sample_backup() -> Text { backup_of(open_tab("/", browser: "another office")) }

fn open_empty_register() -> BrowserTab {
  tab = open_tab("/")
  start_own_register(tab)
  tab
}

test "a backup restores the register in another browser" {
  tab = open_empty_register()
  choose_backup(tab, sample_backup())
  expect tab.is_visible(
    "It has 0 installers and 0 jobs now, and will have 11 installers and 107 jobs."
  )
  tab.click("Replace")
  tab.click("Board")
  expect tab.texts(css(".count b")) == ["8", "2", "3", "1"]
}

test "a file that isn't a backup, or that has a job twice, is turned away" {
  tab = open_empty_register()
  choose_backup(
    tab,
    if each(true, false) { "hello" } else { sample_backup().replace("J-1002", "J-1001") },
  )
  expect tab.is_visible("That file isn't a valid backup, so nothing was changed.")
  expect not tab.is_visible("Replace")
}

// Today is 1 March. Ben's booking rests on his course and his two supervised jobs.
fn bens_training(course: Str, jobs: [Str]) -> Register {
  var firm = small_firm()
  certify(edit firm, ann, assessment, "2027-01-01")
  certify(edit firm, ben, basics, course)
  for at, date in jobs {
    add_job(edit firm, date, [ben], supervisor: ann, site: "Plot {at}")
  }

  add_job(edit firm, "2027-03-10", [ben], is_done: false)
  firm
}

test "a backup with work completed or a certificate issued in the future is turned away" {
  (firm, named) = each(
    (bens_training("2027-01-01", ["2027-03-05", "2027-03-06"]), "job J1 and job J2"),
    (bens_training("2027-01-01", ["2027-03-01", "2027-03-02"]), "job J2"),
    (bens_training("2027-03-02", ["2027-02-01", "2027-02-02"]), "Ben's Basics certificate"),
  )
  tab = open_empty_register()
  before = stored(tab)
  choose_backup(tab, as_saved(firm))
  expect tab.is_visible(
    "Nothing was changed, since that backup has records completed or issued after today: {named}."
  )
  expect not tab.is_visible("Replace") and stored(tab) == before
}

test "a backup with today's work, today's certificate and a later booking is restored" {
  tab = open_empty_register()
  choose_backup(tab, as_saved(bens_training("2027-03-01", ["2027-03-01", "2027-03-01"])))
  tab.click("Replace")
  tab.click("Jobs")
  expect tab.texts(css("tbody .badge")) == ["Covered", "Done", "Done"]
}

test "a saved register with work done in the future opens, and that work is only a booking" {
  tab = open_with(bens_training("2027-01-01", ["2027-03-05", "2027-03-06"]), "/")
  tab.reload()
  expect tab.texts(css(".alert")) == [
    "Some records are completed or issued after today: job J1 and job J2. Correct them, or this computer's date.",
  ]
  tab.visit("/at-risk")
  expect tab.is_visible("1 of 3 bookings, each judged by who'll be approved on its own day.")
  expect tab.texts(css(".why"))
    == ["Ben will only be approved if earlier work goes ahead: J1 and J2."]
  expect tab.count(css(".alert")) == 1

  // One can be put right while the other is still wrong.
  tab.visit("/installers/2")
  tab.click(role(:tab, "Jobs"))
  expect tab.count(css(".counts")) == 0
  for number in ["J1", "J2"] {
    tab.click("Edit {number}")
    tab.click("This job has been completed")
    tab.click("Save")
  }

  tab.click("Board")
  expect tab.count(css(".alert")) == 0
}

test "a saved register that can't be read is reported, and can be rescued" {
  tab = open_tab("/")
  store_text(tab, "damaged")
  tab.reload()
  tab.click("Download what was saved")
  expect tab.downloads()[0].text() == "damaged"
}

test "a change isn't called saved when the browser has no room for it" {
  tab = open_tab("/courses")
  is_full = each(false, true)
  tab.set_storage_full(is_full)
  add_course(tab, "First Aid")
  expect tab.is_visible("Saved the course First Aid") == not is_full
  expect tab.is_visible("Not saved") == is_full
}

test "each list has something to say when the register is empty" {
  tab = open_empty_register()
  for (link, sentence) in [
    ("Jobs", "No jobs yet."),
    ("At risk", "No booked job is at risk."),
    ("Courses", "No courses yet."),
  ] {
    tab.click(link)
    expect tab.is_visible(sentence)
  }
}

test "a new firm gets from an empty register to its first approval" {
  tab = open_empty_register()
  tab.click("Add course")
  tab.type("Name", "Factory day")
  tab.click("Hands-on, so passing it counts as practice")
  tab.click("Save")

  tab.click("Add model")
  tab.type("Name", "Volt")
  tab.click("Save")
  tab.click("Add route")
  tab.type("Name", "Direct")
  tab.type("Supervised jobs", "0")
  tab.type("Courses needed", "fac")
  tab.click(role(:option, "Factory day"))
  tab.click("Save")

  tab.click("Board")
  tab.click("Add installer")
  tab.type("Name", "Ada")
  tab.click("Save")
  tab.click("Record a course")
  tab.type("Course", "Factory day")
  tab.click("Save")
  expect tab.is_visible("Ada is approved for every model.")
  tab.click("Board")
  expect tab.texts(css(".standing")) == ["Approved until 28 Aug 2027"]
}

test "changes that the browser had no room for are all in the next backup" {
  tab = open_tab("/courses")
  add_course(tab, "Asbestos")
  tab.set_storage_full(true)
  for name in ["First Aid", "Ladders"] { add_course(tab, name) }
  tab.click("Not saved")
  tab.click("Download backup")
  expect ["Asbestos", "First Aid", "Ladders"].all(name => tab.downloads()[0].text().contains(name))
}

test "neither Save nor Undo erases a change from a tab that this one hasn't yet heard from" {
  tab = open_tab("/courses")
  add_course(tab, "First Aid")
  store_text(tab, sample_backup().replace("Battery Safety", "Batteries"), is_heard: false)
  if each(true, false) { tab.click("Undo") } else { add_course(tab, "Ladders") }
  tab.reload()
  expect tab.is_visible("Batteries")
}

test "Redo doesn't erase a change from a tab that this one hasn't yet heard from" {
  tab = open_tab("/courses")
  add_course(tab, "First Aid")
  tab.click("Undo")
  store_text(tab, sample_backup().replace("Battery Safety", "Batteries"), is_heard: false)
  tab.click("Redo")
  tab.reload()
  expect tab.is_visible("Batteries")
}

test "a change to the sample doesn't overwrite a saved register that can't be read" {
  tab = open_tab("/courses")
  store_text(tab, "damaged")
  tab.reload()
  add_course(tab, "First Aid")
  tab.visit("/")
  tab.click("Download what was saved")
  expect tab.downloads()[0].text() == "damaged"
}

test "a tab that once had no room doesn't erase what another has saved since" {
  (tab, other) = (open_tab("/courses"), open_tab("/courses"))
  tab.set_storage_full(true)
  add_course(tab, "Asbestos")
  tab.set_storage_full(false)
  add_course(other, "First Aid")
  add_course(tab, "Ladders")
  other.reload()
  expect other.texts(css("td:first-child")).has("First Aid")
}

test "undoing a replacement brings back a register that this tab hadn't yet heard of" {
  tab = open_tab("/")
  store_firm(tab, small_firm(), is_heard: false)
  tab.click("Start your own register")
  tab.click("Replace")
  tab.click("Undo")
  expect tab.texts(css(".who")) == ["Ann", "Ben", "Cal"]
}

// A computer whose battery has gone starts in 1970.
test "a date from a wrong clock doesn't make the whole register unreadable"
    with Clock = FakeClock { ms: 0 } {
  tab = open_with(small_firm(), "/installers/2")
  tab.click("Record a course")
  tab.type("Course", "Basics")
  tab.click("Save")
  refusal = "Every date has to be from 1980 to 2099. Check this computer's date."
  expect tab.is_visible(refusal)
  tab.visit("/history")
  tab.click("More")
  tab.click("Load the sample firm")
  expect tab.is_visible(refusal)
  tab.visit("/")
  expect tab.texts(css(".who")) == ["Ann", "Ben", "Cal"]
}

test "the office is told before it downloads a backup that Restore would refuse" {
  tab = open_with(bens_training("2037-01-01", []), "/history")
  expect tab.texts(css(".alert")) == [
    "A backup made now can't be restored until these are corrected or their days arrive, since they're completed or issued after today: Ben's Basics certificate.",
  ]
}

test "a backup is either restored as it was, or was warned of when it was downloaded" {
  dates = ["2027-03-01", "2027-03-02"]
  tab = open_with(bens_training(each(dates), [each(dates)]), "/history")
  tab.click("Download backup")
  elsewhere = open_tab("/", browser: "another office")
  choose_backup(elsewhere, tab.downloads()[0].text())
  if elsewhere.is_visible(role(:button, "Replace")) { elsewhere.click("Replace") }
  is_restored = stored(elsewhere) == stored(tab)
  expect tab.count(css(".alert")) == Int(not is_restored)
}
