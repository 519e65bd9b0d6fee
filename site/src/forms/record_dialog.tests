import test_tabs { BrowserTab, css, open_tab, role, wait }
import ../page_steps {
  as_saved, delete_job, limit_field, open_with, open_with_dated_rules, revise_route, start_visit,
  stored,
}
import ../rules/fixtures {
  add_job, add_visit, ann, assessment, ben, cal, certify, change_limit, day, small_firm,
}
import ./sample_forms { Form, fields, open_form }

with test_tabs

test "a form that was left open doesn't bring back a leaver whom another tab has recorded" {
  (first, second) = (open_tab("/installers/2"), open_tab("/installers/2"))
  for tab in [first, second] { tab.click("Edit details") }
  first.type("Last day", "2027-02-01")
  first.click("Save")
  wait(1s)
  second.click("Save")
  first.reload()
  expect first.texts(css("summary .standing b"))[0] == "Left the firm"
}

fn text_field(form: Form) -> Text {
  fields(form).last_where(it => it.1 == :words)?.0 else panic("the form has a field for words")
}

fn save_as(tab: BrowserTab, form: Form, text: Str) {
  tab.type(role(:field, text_field(form)), text)
  tab.click("Save")
}

const out_of_date =
  "This record has been changed or deleted since the form was opened. Cancel, and open it again."

test "no form saves over a version of its record that it didn't show" {
  form = each(Form.course, Form.model, Form.route, Form.installer, Form.certificate, Form.job)
  (first, second) = (open_form(form), open_form(form))
  if form is :route | :certificate | :job and each(true, false) {
    first.click("Delete")
    first.click("Delete it")
  } else {
    save_as(first, form, "First")
  }

  kept = stored(first)
  save_as(second, form, "Second")
  expect stored(second) == kept
  expect second.texts(css("dialog .alert")) == [out_of_date]
  expect second.value(role(:field, text_field(form))) == "Second"
}

test "no form deletes a version of its record that it didn't show" {
  form = each(Form.route, Form.certificate, Form.job)
  (first, second) = (open_form(form), open_form(form))
  second.click("Delete")
  save_as(first, form, "First")
  wait(1s)
  expect second.is_disabled("Delete it") and second.texts(css("dialog .alert")) == [out_of_date]
}

test "a certificate or a route doesn't put its owner's form out of date, or the reverse" {
  (one, other) = each(
    (Form.certificate, Form.installer),
    (Form.installer, Form.certificate),
    (Form.route, Form.model),
    (Form.model, Form.route),
  )
  (first, second) = (open_form(one), open_form(other))
  save_as(first, one, "First")
  save_as(second, other, "Second")
  kept = stored(first) else ""
  expect kept.contains(`"First"`) and kept.contains(`"Second"`)
}

// A form rebuilds its record from its fields, and no claim says that they start out as the record.
test "a form that's saved untouched changes nothing, though no field has a new record's value" {
  var firm = small_firm()
  certify(edit firm, ann, assessment, "2027-01-01", expires: "2027-12-31")
  add_job(edit firm, "2027-01-05", [cal, ben], supervisor: ann)
  firm.jobs[0].site = "1 Mill Lane"
  add_visit(edit firm, 1, "2027-01-09", [ann, ben], supervisor: cal)
  firm.models[0].description = "7 kW"
  firm.installers[0].team = "North"
  firm.installers[0].last_day = day("2027-02-01")
  firm.installers[0].certificates[0].reference = "C-1"
  firm.models[0].routes[0].first_day = day("2026-01-01")
  firm.models[0].routes[0].last_day = day("2027-01-31")
  firm.models[0].routes[0].keeping = :through(day("2027-04-30"))
  change_limit(edit firm, "2027-02-01", none)
  change_limit(edit firm, "2027-05-01", 90)
  (address, button) = each(
    ("/courses", "Edit Assessment"),
    ("/models/1", "Edit details"),
    ("/models/1", "Edit On the job"),
    ("/models/1", "Edit Assessed (from 1 Jan 2026 to 31 Jan 2027)"),
    ("/models/1", "Correct the limit from 1 Feb 2027"),
    ("/models/1", "Correct the limit from 1 May 2027"),
    ("/installers/1", "Edit details"),
    ("/installers/1", "Correct Assessment"),
    ("/jobs", "Edit J1"),
    ("/jobs", "Edit J1, visit 2"),
  )
  if address == "/models/1" and each(true, false) { firm.models[0].practice_days = none }
  tab = open_with(firm, address)
  if button == "Correct Assessment" { tab.click(role(:tab, "Certificates")) }
  tab.click(button)
  tab.click("Save")
  expect tab.count(css("dialog")) == 0 and stored(tab) == as_saved(firm)
}

test "dates that make no sense are refused with the reason, and nothing is saved" {
  set_time_limit(120s)
  (button, fields, message) = each<(Str, List<(Str, Str)>, Str)>(
    (
      "Edit On the job (from 1 Apr 2027)",
      [("First day", "2027-03-31")],
      "Two routes with the same name can't be open on the same day.",
    ),
    (
      "Edit On the job (from 1 Apr 2027)",
      [("Last day", "2027-03-31")],
      "A route's last day can't be before its first.",
    ),
    (
      "Change from a date: On the job (from 1 Apr 2027)",
      [("From", "2027-04-01")],
      "The route's last day would be before its first. Choose a later date, or edit the route to correct all its days.",
    ),
    (
      "Edit On the job (until 31 Mar 2027)",
      [("Kept once it's closed", "Through a date"), ("Kept through", "2027-03-30")],
      "Keeping can't end before the route's last day.",
    ),
    (
      "Change from a date: practice limit",
      [("From", "2027-05-01")],
      "A model can't have two practice limits from the same date.",
    ),
    (
      "Change from a date: Factory assessed",
      [("From", "1980-01-01")],
      "A route's or a limit's dates have to be from 1980 to 2099.",
    ),
  )
  tab = open_with_dated_rules()
  before = stored(tab)
  tab.click(button)
  for (field, text) in fields { tab.type(field, text) }
  tab.click("Save")
  expect tab.texts(css("dialog .alert")) == ["{message}"]
  expect stored(tab) == before
}

test "when two tabs change one route from a date, only the first change is made" {
  (first, second) = (open_tab("/models/1"), open_tab("/models/1"))
  second.click("Change from a date: On the job")
  second.type("From", "2027-05-01")
  revise_route(first, 4, "2027-04-01")
  before = stored(first)
  second.click("Save")
  expect second.has_text(css("dialog .alert"), "has been changed or deleted")
  expect stored(second) == before
}

test "a change of limit puts another tab's form for it out of date, but not its model's" {
  (first, second) = (open_with_dated_rules(), open_tab("/models/1"))
  is_same_limit = each(true, false)
  second.click(if is_same_limit { "Correct the limit from 1 May 2027" } else { "Edit details" })
  first.click("Correct the limit from 1 May 2027")
  for (tab, days) in [(first, "60"), (second, "200")] {
    tab.type(limit_field, days)
    tab.click("Save")
  }

  first.reload()
  expect first.texts(css(".limits li")).map(it => it.first_bytes(3))
    == [if is_same_limit { "180" } else { "200" }, "60 "]
}

test "when two tabs have the same record open, the later save is refused and the others are kept" {
  (first, second) = (open_tab("/installers/1"), open_tab("/installers/1"))
  for tab in [first, second] { tab.click("Edit details") }
  second.type("Name", "Maya Second")
  first.type("Name", "Maya First")
  first.click("Save")
  first.visit("/installers/2")
  first.click("Edit details")
  first.type("Name", "Tom First")
  first.click("Save")
  second.click("Save")
  first.visit("/")
  expect first.texts(css(".who")).filter(it => it.starts_with("Maya") or it.starts_with("Tom"))
    == ["Maya First", "Tom First"]
}

test "a visit can't be added to a job that another tab has deleted" {
  (visiting, deleting) = (open_tab("/"), open_tab("/"))
  start_visit(visiting, "J-1097", "2027-03-08")
  delete_job(deleting, "J-1097")
  visiting.click("Save")
  expect visiting.texts(css("dialog .alert"))
    == ["This refers to a record that's no longer in the register."]
}
