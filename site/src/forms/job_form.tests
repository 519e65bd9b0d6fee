import test_tabs { BrowserTab, css, open_tab, role, wait }
import ../page_steps {
  Staff, book_sofia_in_toms_place, book_visit, delete_job, firm_with_zaras_visit, open_job,
  open_with, pick, record_hannahs_visit, sample_firm, start_visit, start_zaras_job, store_firm,
  stored, verdicts, wren_standing,
}
import ../rules/fixtures { add_job, add_visit, ann, ben, cal, day, small_firm }
import ../rules/records { Job, Model }

with test_tabs

test "a trainee's last supervised job approves them, and a double click saves it once" {
  tab = start_zaras_job("2027-02-27", "Tom Brennan (approved)")
  expect tab.texts(css(".effects li")) == [
    "Tom Brennan, Wren 7: Now approved until 26 Aug 2027",
    "Zara Ahmed, Wren 7: In training → Approved · 2 days of approval gained · 1 supervised job gained",
  ]
  tab.double_click("Save")
  expect wren_standing(tab) == "Approved until 26 Aug 2027"
  expect tab.count(css(".lane .dot.supervised")) == 3
}

test "a job that's done today approves them from tomorrow" {
  tab = start_zaras_job("2027-03-01", "Tom Brennan (approved)")
  expect tab.texts(css(".effects li"))[1]
    == "Zara Ahmed, Wren 7: Approved from 2 Mar 2027 · 1 supervised job gained"
  tab.click("Save")
  expect tab.texts(css(".next .success")) == ["Approved from 2 Mar 2027."]
  expect wren_standing(tab) == "In training approved the next day"
}

test "the form warns that a supervisor's certificate had expired on the day" {
  tab = start_zaras_job("2027-02-05", "Len Whitaker (certificate expired)")
  expect tab.texts(css(".effects li")) == ["J-1108: Done without cover"]
  tab.type("Date", "2027-02-04")
  expect tab.has_text(css(".effects"), "Zara Ahmed, Wren 7: In training → Approved")
}

test "a repeated number, a future completion and supervising oneself are each refused" {
  tab = start_zaras_job("2027-03-02", "Zara Ahmed (in training)")
  tab.type("Job number", "j-1001")
  tab.click("Save")
  expect tab.is_visible("A job can't be completed in the future. Book it instead.")
  tab.type("Date", "2027-02-27")
  expect tab.is_visible("Nobody can be on a job twice, so the supervisor can't be a fitter too.")
  tab.type("Supervisor", "Nobody")
  expect tab.is_visible("That job number is already in the register, and a job only counts once.")
}

test "a job is booked from the list, and a form that was abandoned starts afresh" {
  tab = open_tab("/jobs")
  tab.click("Add job")
  tab.type("Site", "Half typed")
  tab.press("escape")
  tab.click("Add job")
  tab.type("Date", "2027-04-30")
  tab.type("Charger model", "Kestrel 22")
  tab.click("Save")
  expect tab.is_visible("Choose at least one fitter.")
  pick(tab, "Fitters", "pri")
  tab.click("Save")
  expect tab.texts(css("tbody tr"))[0] == "J-1108 30 Apr 2027 Kestrel 22 Priya Nair Covered"

  tab.click("Edit J-1108")
  tab.click("Delete")
  tab.click("Delete it")
  expect tab.texts(css(".job"))[0] == "J-1107"
}

// Callum's last supervised job on the Kestrel is booked for 5 March, as J-1099.
test "recording a booked job afresh, and not from its booking, is warned of" {
  tab = open_tab("/installers/4")
  tab.click("Add a supervised job")
  tab.type("Date", "2027-03-05")
  tab.type("Supervisor", "Priya Nair (approved)")
  expect tab.texts(css("dialog .alert")) == [
    "A fitter here has another supervised job on this model that day: J-1099. This one won't count again for Callum Reid. That's if the bookings go ahead. If it's the same installation, keep only one.",
  ]
}

// J1 is Ben's job under Ann. However J2's site is written, it may be that same installation.
test "a job is warned of just when it and another could count as one trainee's same installation" {
  var firm = small_firm()
  firm.models.push(Model { id: 2, name: "Amp" })
  add_job(edit firm, "2027-02-01", [ben], supervisor: ann)
  firm.jobs[0].site = "1 Mill Lane"
  again = Job { ..firm.jobs[0], id: 2, number: "J2", site: "" }
  (second, is_warned) = each(
    (again, true),
    (Job { ..again, site: "1, Mill Ln" }, true),
    (Job { ..again, is_done: false }, true),
    (Job { ..again, fitters: [cal, ben] }, true),
    (Job { ..again, supervisor: cal }, true),
    (Job { ..again, supervisor: none }, false),
    (Job { ..again, fitters: [cal] }, false),
    (Job { ..again, fitters: [cal], supervisor: ben }, false),
    (Job { ..again, model: 2 }, false),
    (Job { ..again, day: day("2027-02-02") }, false),
  )
  firm.jobs.push(second)
  tab = open_with(firm, "/jobs")
  for (number, other) in [("J1", "J2"), ("J2", "J1")] {
    tab.click("Edit {number}")
    warnings = tab.texts(css("dialog .alert"))
    expect warnings.size == Int(is_warned) and warnings.all(it => it.contains("that day: {other}."))
    tab.click("Cancel")
  }
}

fn offered(tab: BrowserTab) -> List<Text> { tab.texts(css("[role=listbox] [role=option]")) }

test "Fitters finds people by name, and offers each with their status for the model and the day" {
  tab = open_tab("/jobs")
  tab.click("Add job")
  tab.type("Fitters", "Dev")
  expect offered(tab) == ["Dev Patel"]
  for (field, text, status) in [
    ("Charger model", "Wren 7", "approved"),
    ("Date", "2027-03-20", "certificate expired"),
  ] {
    tab.type(field, text)
    tab.press_in("Fitters", "down")
    expect offered(tab) == ["Dev Patel ({status})"]
  }

  pick(tab, "Fitters", "Dev")
  expect tab.texts(css(".chip")) == ["Dev Patel ×"]
  for text in ["Zed", "approved"] {
    tab.type("Fitters", text)
    expect tab.is_visible("No installer has that name.")
  }
}

// Return visits

fn rows(tab: BrowserTab, search: Str) -> List<Text> {
  tab.visit("/jobs?search={search}&sort=day")
  tab.texts(css("tbody tr"))
}

test "a completed visit is listed and is practice, until one Undo removes it" {
  tab = open_tab("/")
  record_hannahs_visit(tab)
  expect tab.texts(css("tbody tr")) == [
    "J-1095, visit 2 76 Station Road 26 Feb 2027 Wren 7 Hannah Lowe Done",
    "J-1095 76 Station Road 23 Feb 2027 Wren 7 Hannah Lowe Done",
  ]
  tab.click("Add job")
  expect tab.value("Job number") == "J-1108" and not tab.is_visible("Add a return visit")
  tab.click("Cancel")
  tab.click("History")
  expect tab.texts(css(".entries h2, .effects li"))
    == ["Saved job J-1095, visit 2", "Hannah Lowe, Wren 7: Now approved until 25 Aug 2027"]

  tab.click("Board")
  tab.click(css("a", showing: "Hannah Lowe"))
  expect wren_standing(tab) == "Approved until 25 Aug 2027"
  tab.click(role(:tab, "Jobs"))
  expect tab.texts(css(".job")).has("J-1095, visit 2")
  tab.click("Undo")
  expect not tab.texts(css(".job")).has("J-1095, visit 2")
  tab.click(role(:tab, "Standing"))
  expect wren_standing(tab) == "Approved until 22 Aug 2027"
}

test "a visit starts with its job's whole crew, no date, and not completed" {
  tab = open_tab("/")
  open_job(tab, "J-1082")
  tab.click("Add a return visit")
  expect tab.value("Date") == "" and not tab.is_checked("This visit has been completed")
  expect tab.has_text(css("dialog"), "A return visit to J-1082, on the Wren 7 at 10 Canal Side.")
  tab.click("Save")
  tab.type("Date", "2027-03-02")
  tab.click("Save")
  expect rows(tab, "visit") == [
    "J-1082, visit 2 10 Canal Side 2 Mar 2027 Wren 7 Zara Ahmed supervised by Priya Nair Covered",
  ]
}

test "a visit has its own verdict and its own supervisor" {
  tab = open_tab("/")
  start_visit(tab, "J-1098", "2027-03-22")
  expect tab.texts(css(".effects li")) == ["J-1098, visit 2: Not covered"]
  tab.click("Save")
  expect verdicts(tab, ["J-1098"]) == ["Covered", "Not covered"]
  tab.visit("/at-risk")
  expect tab.texts(css(".job")) == ["J-1100", "J-1103", "J-1106", "J-1098, visit 2", "J-1107"]
  expect tab.texts(css(".why"))[3]
    == "Dev Patel's Wiring Regulations certificate will have expired."
  tab.click("Maya Okafor to supervise J-1098, visit 2")
  expect tab.texts(css(".effects li")) == ["J-1098, visit 2: Covered"]
  tab.click("Save")
  expect verdicts(tab, ["J-1098"]) == ["Covered", "Covered"]
  expect tab.texts(css("tbody td:nth-child(2), tbody td:nth-child(4)"))
    == ["4 Mar 2027", "Dev Patel", "22 Mar 2027", "Dev Patel supervised by Maya Okafor"]
}

test "a booking can rely on a visit, while that's in time" {
  tab = open_tab("/")
  book_sofia_in_toms_place(tab)
  expect verdicts(tab, ["J-1073"]) == ["Done", "Covered"]
  expect verdicts(tab, ["J-1106"]) == ["Relies on a booking"]
  expect tab.texts(css(".why"))
    == ["Sofia Marchetti will only be approved if earlier work goes ahead: J-1073, visit 2."]
  open_job(tab, "J-1073, visit 2")
  tab.type("Date", "2027-03-14")
  expect tab.texts(css(".effects li")) == ["J-1106 and J-1073, visit 2: Not covered"]
  tab.click("Save")
  expect verdicts(tab, ["J-1073"]) == ["Done", "Not covered"]
  expect verdicts(tab, ["J-1106"]) == ["Not covered"]
}

fn correct_to_j2000(tab: BrowserTab) {
  open_job(tab, "J-1097")
  tab.type("Job number", "J-2000")
  tab.type("Charger model", "Kestrel 22")
  tab.type("Site", "69 Weavers Row")
}

test "visits are numbered by date, and follow their job's number, model and site" {
  tab = open_tab("/")
  for date in ["2027-03-15", "2027-03-08"] { book_visit(tab, "J-1097", date) }
  expect tab.texts(css(".job, tbody td:nth-child(2)"))
    == ["J-1097, visit 3", "15 Mar 2027", "J-1097, visit 2", "8 Mar 2027", "J-1097", "3 Mar 2027"]
  correct_to_j2000(tab)
  expect tab.texts(css(".effects li"))
    == ["J-2000, J-2000, visit 2 and J-2000, visit 3: Not covered"]
  tab.click("Save")
  rest = "Kestrel 22 Sofia Marchetti Not covered Sofia Marchetti won't be approved for this model."
  expect rows(tab, "J-2000") == [
    "J-2000 69 Weavers Row 3 Mar 2027 {rest}",
    "J-2000, visit 2 69 Weavers Row 8 Mar 2027 {rest}",
    "J-2000, visit 3 69 Weavers Row 15 Mar 2027 {rest}",
  ]
}

test "a visit, a correction or a deletion that makes no sense is refused, and nothing is saved" {
  set_time_limit(120s)
  tab = open_tab("/")
  book_visit(tab, "J-1097", "2027-03-08")
  before = stored(tab)
  too_soon = "A return visit has to be after the job's own day."
  attempts: List<(Str, Str?, Str)> = [
    ("2027-03-03", none, too_soon),
    ("2027-03-08", none, "A job can't have two visits on one day."),
    (
      "2027-03-10",
      "This visit has been completed",
      "A job can't be completed in the future. Book it instead.",
    ),
    ("2027-03-10", "Remove: Sofia Marchetti", "Choose at least one fitter."),
  ]
  for (date, button, message) in attempts {
    start_visit(tab, "J-1097", date)
    if button is some(it) { tab.click(it) }
    tab.click("Save")
    expect tab.texts(css("dialog .alert")) == [message]
  }

  open_job(tab, "J-1097")
  tab.type("Date", "2027-03-08")
  tab.click("Save")
  expect tab.texts(css("dialog .alert")) == [too_soon]
  tab.click("Delete")
  expect tab.is_disabled("Delete it")
  expect tab.texts(css("dialog .alert"))
    == ["This job has return visits, so it has to stay until they're deleted."]
  expect stored(tab) == before

  for name in ["J-1097, visit 2", "J-1097"] { delete_job(tab, name) }
  expect verdicts(tab, ["J-1097"]) == []
}

test "a job from a backup can have a visit, even with stray spaces in its number and site" {
  var firm = sample_firm()
  (firm.jobs[96].number, firm.jobs[96].site) = (" J-1097", "67 Weavers Row ")
  tab = open_with(firm, "/")
  book_visit(tab, "J-1097", "2027-03-08")
  expect verdicts(tab, ["J-1097"]) == ["Covered", "Covered"]
}

test "a job's unsaved changes can't be lost by starting a visit" {
  tab = open_tab("/")
  open_job(tab, "J-1097")
  tab.type("Date", "2027-03-04")
  expect tab.is_disabled("Add a return visit") and tab.is_visible("Save your changes first.")
  tab.type("Date", "2027-03-03")
  expect not tab.is_disabled("Add a return visit")
}

test "a job that's corrected while another tab adds a visit takes it along, whichever saves first" {
  (visiting, correcting) = (open_tab("/"), open_tab("/"))
  start_visit(visiting, "J-1097", "2027-03-08")
  correct_to_j2000(correcting)
  for tab in if each(true, false) { [visiting, correcting] } else { [correcting, visiting] } {
    tab.click("Save")
    wait(1s)
  }

  expect verdicts(visiting, ["J-2000 Kestrel Weavers"]) == ["Not covered", "Not covered"]
}

test "a visit doesn't move the next job's number, even to a job of another series" {
  var firm = sample_firm()
  firm.jobs[94].number = "WO-7"
  add_visit(edit firm, 95, "2027-02-26", [Staff.maya.id()])
  tab = open_with(firm, "/jobs")
  tab.click("Add job")
  expect tab.value("Job number") == "J-1108"
}

test "a fitter who'd be at one site twice is refused, with a word if that's on a visit's day" {
  (date, message) = each(
    ("2027-01-15", "That fitter already has this model at this site on this day."),
    (
      "2027-02-20",
      "On the day of a return visit, a fitter would have this model at this site twice.",
    ),
  )
  store_firm(open_tab("/"), firm_with_zaras_visit("2027-02-20"))
  tab = start_zaras_job(date, "Nobody", site: "10 canal side")
  tab.click("Save")
  expect tab.texts(css("dialog .alert"))
    == ["{message} If it's a second charger, say so in the site."]
}
