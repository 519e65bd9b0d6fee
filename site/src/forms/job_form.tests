import test_tabs { BrowserTab, css, open_tab, role }
import ../page_steps { open_with, pick, start_zaras_job, wren_standing }
import ../rules/fixtures { add_job, ann, ben, cal, day, small_firm }
import ../rules/records { Job, Model }

with test_tabs

test "a trainee's last supervised job approves them, and a double click saves it once" {
  tab = start_zaras_job("2027-02-27", "Tom Brennan (approved)")
  expect tab.texts(css(".effects li")) == [
    "Tom Brennan, Wren 7: Now approved until 26 Aug 2027",
    "Zara Ahmed, Wren 7: In training → Approved · 2 days of approval gained · 1 supervised job gained",
  ]
  tab.double_click("Save")
  expect wren_standing(tab) == "Approved until 26 Aug 2027"
  expect tab.count(css(".lane .dot.supervised")) == 3
}

test "a job that's done today approves them from tomorrow" {
  tab = start_zaras_job("2027-03-01", "Tom Brennan (approved)")
  expect tab.texts(css(".effects li"))[1]
    == "Zara Ahmed, Wren 7: Approved from 2 Mar 2027 · 1 supervised job gained"
  tab.click("Save")
  expect tab.texts(css(".next .success")) == ["Approved from 2 Mar 2027."]
  expect wren_standing(tab) == "In training approved the next day"
}

test "the form warns that a supervisor's certificate had expired on the day" {
  tab = start_zaras_job("2027-02-05", "Len Whitaker (certificate expired)")
  expect tab.texts(css(".effects li")) == ["J-1108: Done without cover"]
  tab.type("Date", "2027-02-04")
  expect tab.has_text(css(".effects"), "Zara Ahmed, Wren 7: In training → Approved")
}

test "a repeated number, a future completion and supervising oneself are each refused" {
  tab = start_zaras_job("2027-03-02", "Zara Ahmed (in training)")
  tab.type("Job number", "j-1001")
  tab.click("Save")
  expect tab.is_visible("A job can't be completed in the future. Book it instead.")
  tab.type("Date", "2027-02-27")
  expect tab.is_visible("Nobody can be on a job twice, so the supervisor can't be a fitter too.")
  tab.type("Supervisor", "Nobody")
  expect tab.is_visible("That job number is already in the register, and a job only counts once.")
}

test "a job is booked from the list, and a form that was abandoned starts afresh" {
  tab = open_tab("/jobs")
  tab.click("Add job")
  tab.type("Site", "Half typed")
  tab.press("escape")
  tab.click("Add job")
  tab.type("Date", "2027-04-30")
  tab.type("Charger model", "Kestrel 22")
  tab.click("Save")
  expect tab.is_visible("Choose at least one fitter.")
  pick(tab, "Fitters", "pri")
  tab.click("Save")
  expect tab.texts(css("tbody tr"))[0] == "J-1108 30 Apr 2027 Kestrel 22 Priya Nair Covered"

  tab.click("Edit J-1108")
  tab.click("Delete")
  tab.click("Delete it")
  expect tab.texts(css(".job"))[0] == "J-1107"
}

// Callum's last supervised job on the Kestrel is booked for 5 March, as J-1099.
test "recording a booked job afresh, and not from its booking, is warned of" {
  tab = open_tab("/installers/4")
  tab.click("Add a supervised job")
  tab.type("Date", "2027-03-05")
  tab.type("Supervisor", "Priya Nair (approved)")
  expect tab.texts(css("dialog .alert")) == [
    "A fitter here has another supervised job on this model that day: J-1099. This one won't count again for Callum Reid. That's if the bookings go ahead. If it's the same installation, keep only one.",
  ]
}

// J1 is Ben's job under Ann. However J2's site is written, it may be that same installation.
test "a job is warned of just when it and another could count as one trainee's same installation" {
  var firm = small_firm()
  firm.models.push(Model { id: 2, name: "Amp" })
  add_job(edit firm, "2027-02-01", [ben], supervisor: ann)
  firm.jobs[0].site = "1 Mill Lane"
  again = Job { ..firm.jobs[0], id: 2, number: "J2", site: "" }
  (second, is_warned) = each(
    (again, true),
    (Job { ..again, site: "1, Mill Ln" }, true),
    (Job { ..again, is_done: false }, true),
    (Job { ..again, fitters: [cal, ben] }, true),
    (Job { ..again, supervisor: cal }, true),
    (Job { ..again, supervisor: none }, false),
    (Job { ..again, fitters: [cal] }, false),
    (Job { ..again, fitters: [cal], supervisor: ben }, false),
    (Job { ..again, model: 2 }, false),
    (Job { ..again, day: day("2027-02-02") }, false),
  )
  firm.jobs.push(second)
  tab = open_with(firm, "/jobs")
  for (number, other) in [("J1", "J2"), ("J2", "J1")] {
    tab.click("Edit {number}")
    warnings = tab.texts(css("dialog .alert"))
    expect warnings.size == Int(is_warned) and warnings.all(it => it.contains("that day: {other}."))
    tab.click("Cancel")
  }
}
