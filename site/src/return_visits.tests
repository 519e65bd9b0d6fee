// Return visits, as the office would use them on the sample firm. Today is 1 March 2027.
import json
import test_tabs { BrowserTab, css, open_tab, role }
import ./rules/fixtures { add_visit, day }
import ./rules/records { InstallerId, Register }
import ./sample
import ./saved { Saved }

with test_tabs

const maya = InstallerId(1)
const tom = InstallerId(2)
const priya = InstallerId(3)
const sofia = InstallerId(5)
const zara = InstallerId(9)

fn sample_firm() -> Register { sample.firm(day("2027-03-01")) }

fn open_with(register: Register, address: Str) -> BrowserTab {
  tab = open_tab(address)
  tab.store(:unsent, "register", json.encode(Saved { register }))
  tab
}

// Zara has two Wren jobs that count, and needs a third. One is J-1082, under Priya.
test "a trainee's supervised return to a job is marked as practice, and approves nobody" {
  var firm = sample_firm()
  add_visit(edit firm, 82, "2027-02-20", [zara], supervisor: each(priya, tom))
  tab = open_with(firm, "/installers/9")
  expect tab.texts(css("summary .standing"))[0] == "In training needs 1 job"
  expect tab.count(css(".lane .dot")) == 3
  tab.click(role(:tab, "Jobs"))
  expect tab.texts(css("tr:has(.counts.warning) :is(.job, .counts)"))
    == ["J-1082, visit 2", "Practice only. Adds nothing toward a route: repeats J-1082"]
  tab.visit("/models/1")
  expect tab.count(css(`[aria-label$="20 Feb 2027. It adds nothing, since J-1082 counts."]`)) == 1
}

// J-1095 was Hannah's alone, and J-1086 was Zara's under Owen, who wasn't approved.
test "a visit counts for a trainee who hasn't yet been supervised on that job" {
  var firm = sample_firm()
  add_visit(edit firm, each(95, 86), "2027-02-26", [zara], supervisor: maya)
  tab = open_with(firm, "/installers/9")
  expect tab.texts(css("summary .standing"))[0] == "Approved until 25 Aug 2027"
}

test "a booking names the follow-up that it relies on for practice" {
  var firm = sample_firm()
  trained = firm.jobs.first_where(it => Int(it.model) == 3 and it.fitters == [sofia])
    else panic("Sofia trained on the Heron")
  (id, number) = (Int(trained.id), "{trained.number}")
  add_visit(edit firm, id, "2027-03-13", [sofia], supervisor: tom, is_done: false)
  expect open_with(firm, "/jobs?search=J-1106").texts(css(".why"))
    == ["Sofia Marchetti will only be approved if earlier work goes ahead: {number}, visit 2."]
}

test "a visit doesn't move the next job's number, even to a job of another series" {
  var firm = sample_firm()
  firm.jobs[94].number = "WO-7"
  add_visit(edit firm, 95, "2027-02-26", [maya])
  tab = open_with(firm, "/jobs")
  tab.click("Add job")
  expect tab.value("Job number") == "J-1108"
}

test "a new job's form names the visit that it may repeat" {
  var firm = sample_firm()
  add_visit(edit firm, 82, "2027-03-01", [zara], supervisor: priya)
  tab = open_with(firm, "/installers/9")
  tab.click("Add a supervised job")
  tab.type("Supervisor", "Priya Nair (approved)")
  tab.click("This job has been completed")
  expect tab.texts(css("dialog .alert")) == [
    "A fitter here has another supervised job on this model that day: J-1082, visit 2. This one won't count again for Zara Ahmed. If it's the same installation, keep only one.",
  ]
}
