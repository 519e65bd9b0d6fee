// Return visits, as the office would use them on the sample firm. Today is 1 March 2027.
import test_tabs { BrowserTab, css, open_tab, role, wait }
import ./page_steps {
  book_sofia_in_toms_place, book_visit, listed_repeats, open_job, open_with, record_hannahs_visit,
  sample_firm, start_visit, stored, verdicts, wren_standing,
}
import ./rules/fixtures { add_visit, day }
import ./rules/records { InstallerId, Job, Register }

with test_tabs

const maya = InstallerId(1)
const tom = InstallerId(2)
const priya = InstallerId(3)
const sofia = InstallerId(5)
const zara = InstallerId(9)

fn delete_job(tab: BrowserTab, name: Str) {
  open_job(tab, name)
  tab.click("Delete")
  tab.click("Delete it")
}

fn rows(tab: BrowserTab, search: Str) -> List<Text> {
  tab.visit("/jobs?search={search}&sort=day")
  tab.texts(css("tbody tr"))
}

test "a completed visit is listed and is practice, until one Undo removes it" {
  tab = open_tab("/")
  record_hannahs_visit(tab)
  expect tab.texts(css("tbody tr")) == [
    "J-1095, visit 2 76 Station Road 26 Feb 2027 Wren 7 Hannah Lowe Done",
    "J-1095 76 Station Road 23 Feb 2027 Wren 7 Hannah Lowe Done",
  ]
  tab.click("Add job")
  expect tab.value("Job number") == "J-1108" and not tab.is_visible("Add a return visit")
  tab.click("Cancel")
  tab.click("History")
  expect tab.texts(css(".entries h2, .effects li"))
    == ["Saved job J-1095, visit 2", "Hannah Lowe, Wren 7: Now approved until 25 Aug 2027"]

  tab.click("Board")
  tab.click(css("a", showing: "Hannah Lowe"))
  expect wren_standing(tab) == "Approved until 25 Aug 2027"
  tab.click(role(:tab, "Jobs"))
  expect tab.texts(css(".job")).has("J-1095, visit 2")
  tab.click("Undo")
  expect not tab.texts(css(".job")).has("J-1095, visit 2")
  tab.click(role(:tab, "Standing"))
  expect wren_standing(tab) == "Approved until 22 Aug 2027"
}

test "a visit starts with its job's whole crew, no date, and not completed" {
  tab = open_tab("/")
  open_job(tab, "J-1082")
  tab.click("Add a return visit")
  expect tab.value("Date") == "" and not tab.is_checked("This visit has been completed")
  expect tab.has_text(css("dialog"), "A return visit to J-1082, on the Wren 7 at 10 Canal Side.")
  tab.click("Save")
  tab.type("Date", "2027-03-02")
  tab.click("Save")
  expect rows(tab, "visit") == [
    "J-1082, visit 2 10 Canal Side 2 Mar 2027 Wren 7 Zara Ahmed supervised by Priya Nair Covered",
  ]
}

test "a visit has its own verdict and its own supervisor" {
  tab = open_tab("/")
  start_visit(tab, "J-1098", "2027-03-22")
  expect tab.texts(css(".effects li")) == ["J-1098, visit 2: Not covered"]
  tab.click("Save")
  expect verdicts(tab, ["J-1098"]) == ["Covered", "Not covered"]
  tab.visit("/at-risk")
  expect tab.texts(css(".job")) == ["J-1100", "J-1103", "J-1106", "J-1098, visit 2", "J-1107"]
  expect tab.texts(css(".why"))[3]
    == "Dev Patel's Wiring Regulations certificate will have expired."
  tab.click("Maya Okafor to supervise J-1098, visit 2")
  expect tab.texts(css(".effects li")) == ["J-1098, visit 2: Covered"]
  tab.click("Save")
  expect verdicts(tab, ["J-1098"]) == ["Covered", "Covered"]
  expect tab.texts(css("tbody td:nth-child(2), tbody td:nth-child(4)"))
    == ["4 Mar 2027", "Dev Patel", "22 Mar 2027", "Dev Patel supervised by Maya Okafor"]
}

test "a booking can rely on a visit, while that's in time" {
  tab = open_tab("/")
  book_sofia_in_toms_place(tab)
  expect verdicts(tab, ["J-1073"]) == ["Done", "Covered"]
  expect verdicts(tab, ["J-1106"]) == ["Relies on a booking"]
  expect tab.texts(css(".why"))
    == ["Sofia Marchetti will only be approved if earlier work goes ahead: J-1073, visit 2."]
  open_job(tab, "J-1073, visit 2")
  tab.type("Date", "2027-03-14")
  expect tab.texts(css(".effects li")) == ["J-1106 and J-1073, visit 2: Not covered"]
  tab.click("Save")
  expect verdicts(tab, ["J-1073"]) == ["Done", "Not covered"]
  expect verdicts(tab, ["J-1106"]) == ["Not covered"]
}

fn offered_for_first_risk(tab: BrowserTab) -> List<Text> {
  tab.visit("/at-risk")
  tab.texts(css(".risks li:first-child :is(.job, .fixes button)"))
}

test "a visit's crew isn't free to supervise that day" {
  tab = open_tab("/")
  book_visit(tab, "J-1085", "2027-03-07")
  expect offered_for_first_risk(tab) == ["J-1100", "Priya Nair"]
  delete_job(tab, "J-1085, visit 2")
  expect tab.is_visible("Deleted job J-1085, visit 2")
  expect offered_for_first_risk(tab) == ["J-1100", "Maya Okafor", "Priya Nair"]
}

fn correct_to_j2000(tab: BrowserTab) {
  open_job(tab, "J-1097")
  tab.type("Job number", "J-2000")
  tab.type("Charger model", "Kestrel 22")
  tab.type("Site", "69 Weavers Row")
}

test "visits are numbered by date, and follow their job's number, model and site" {
  tab = open_tab("/")
  for date in ["2027-03-15", "2027-03-08"] { book_visit(tab, "J-1097", date) }
  expect tab.texts(css(".job, tbody td:nth-child(2)"))
    == ["J-1097, visit 3", "15 Mar 2027", "J-1097, visit 2", "8 Mar 2027", "J-1097", "3 Mar 2027"]
  correct_to_j2000(tab)
  expect tab.texts(css(".effects li"))
    == ["J-2000, J-2000, visit 2 and J-2000, visit 3: Not covered"]
  tab.click("Save")
  rest = "Kestrel 22 Sofia Marchetti Not covered Sofia Marchetti won't be approved for this model."
  expect rows(tab, "J-2000") == [
    "J-2000 69 Weavers Row 3 Mar 2027 {rest}",
    "J-2000, visit 2 69 Weavers Row 8 Mar 2027 {rest}",
    "J-2000, visit 3 69 Weavers Row 15 Mar 2027 {rest}",
  ]
}

test "a visit, a correction or a deletion that makes no sense is refused, and nothing is saved" {
  set_time_limit(120s)
  tab = open_tab("/")
  book_visit(tab, "J-1097", "2027-03-08")
  before = stored(tab)
  too_soon = "A return visit has to be after the job's own day."
  attempts: List<(Str, Str?, Str)> = [
    ("2027-03-03", none, too_soon),
    ("2027-03-08", none, "A job can't have two visits on one day."),
    (
      "2027-03-10",
      "This visit has been completed",
      "A job can't be completed in the future. Book it instead.",
    ),
    ("2027-03-10", "Remove: Sofia Marchetti", "Choose at least one fitter."),
  ]
  for (date, button, message) in attempts {
    start_visit(tab, "J-1097", date)
    if button is some(it) { tab.click(it) }
    tab.click("Save")
    expect tab.texts(css("dialog .alert")) == [message]
  }

  open_job(tab, "J-1097")
  tab.type("Date", "2027-03-08")
  tab.click("Save")
  expect tab.texts(css("dialog .alert")) == [too_soon]
  tab.click("Delete")
  expect tab.is_disabled("Delete it")
  expect tab.texts(css("dialog .alert"))
    == ["This job has return visits, so it has to stay until they're deleted."]
  expect stored(tab) == before

  for name in ["J-1097, visit 2", "J-1097"] { delete_job(tab, name) }
  expect verdicts(tab, ["J-1097"]) == []
}

test "a job from a backup can have a visit, even with stray spaces in its number and site" {
  var firm = sample_firm()
  (firm.jobs[96].number, firm.jobs[96].site) = (" J-1097", "67 Weavers Row ")
  tab = open_with(firm, "/")
  book_visit(tab, "J-1097", "2027-03-08")
  expect verdicts(tab, ["J-1097"]) == ["Covered", "Covered"]
}

test "a job's unsaved changes can't be lost by starting a visit" {
  tab = open_tab("/")
  open_job(tab, "J-1097")
  tab.type("Date", "2027-03-04")
  expect tab.is_disabled("Add a return visit") and tab.is_visible("Save your changes first.")
  tab.type("Date", "2027-03-03")
  expect not tab.is_disabled("Add a return visit")
}

test "a job that's corrected while another tab adds a visit takes it along, whichever saves first" {
  (visiting, correcting) = (open_tab("/"), open_tab("/"))
  start_visit(visiting, "J-1097", "2027-03-08")
  correct_to_j2000(correcting)
  for tab in if each(true, false) { [visiting, correcting] } else { [correcting, visiting] } {
    tab.click("Save")
    wait(1s)
  }

  expect verdicts(visiting, ["J-2000 Kestrel Weavers"]) == ["Not covered", "Not covered"]
}

test "a visit can't be added to a job that another tab has deleted" {
  (visiting, deleting) = (open_tab("/"), open_tab("/"))
  start_visit(visiting, "J-1097", "2027-03-08")
  delete_job(deleting, "J-1097")
  visiting.click("Save")
  expect visiting.texts(css("dialog .alert"))
    == ["This refers to a record that's no longer in the register."]
}

// Zara has two Wren jobs that count, and needs a third. One is J-1082, under Priya.
test "a trainee's supervised return to a job is marked as practice, and approves nobody" {
  var firm = sample_firm()
  add_visit(edit firm, 82, "2027-02-20", [zara], supervisor: each(priya, tom))
  tab = open_with(firm, "/installers/9")
  expect wren_standing(tab) == "In training needs 1 job"
  expect tab.count(css(".lane .dot")) == 3
  expect listed_repeats(tab, "/installers/9")
    == ["J-1082, visit 2", "Practice only. Adds nothing toward a route: repeats J-1082"]
  tab.visit("/models/1")
  expect tab.count(css(`[aria-label$="20 Feb 2027. It adds nothing, since J-1082 counts."]`)) == 1
}

// J-1095 was Hannah's alone, and J-1086 was Zara's under Owen, who wasn't approved.
test "a visit counts for a trainee who hasn't yet been supervised on that job" {
  var firm = sample_firm()
  add_visit(edit firm, each(95, 86), "2027-02-26", [zara], supervisor: maya)
  tab = open_with(firm, "/installers/9")
  expect wren_standing(tab) == "Approved until 25 Aug 2027"
}

test "a booking names the follow-up that it relies on for practice" {
  var firm = sample_firm()
  trained = firm.jobs.first_where(it => Int(it.model) == 3 and it.fitters == [sofia])
    else panic("Sofia trained on the Heron")
  (id, number) = (Int(trained.id), "{trained.number}")
  add_visit(edit firm, id, "2027-03-13", [sofia], supervisor: tom, is_done: false)
  expect open_with(firm, "/jobs?search=J-1106").texts(css(".why"))
    == ["Sofia Marchetti will only be approved if earlier work goes ahead: {number}, visit 2."]
}

test "a visit doesn't move the next job's number, even to a job of another series" {
  var firm = sample_firm()
  firm.jobs[94].number = "WO-7"
  add_visit(edit firm, 95, "2027-02-26", [maya])
  tab = open_with(firm, "/jobs")
  tab.click("Add job")
  expect tab.value("Job number") == "J-1108"
}

test "a new job's form names the visit that it may repeat" {
  var firm = sample_firm()
  add_visit(edit firm, 82, "2027-03-01", [zara], supervisor: priya)
  tab = open_with(firm, "/installers/9")
  tab.click("Add a supervised job")
  tab.type("Supervisor", "Priya Nair (approved)")
  tab.click("This job has been completed")
  expect tab.texts(css("dialog .alert")) == [
    "A fitter here has another supervised job on this model that day: J-1082, visit 2. This one won't count again for Zara Ahmed. If it's the same installation, keep only one.",
  ]
}

test "a visit and its form fit a phone" {
  set_time_limit(120s)
  tab = open_tab("/")
  tab.resize(390, 800)
  book_visit(tab, "J-1098", "2027-03-22")
  expect not tab.overflows_horizontally(css("html"))
  tab.visit("/at-risk")
  tab.click("Edit J-1098, visit 2")
  expect not tab.overflows_horizontally(css("html"))
    and not tab.overflows_horizontally(css("dialog"))
}
