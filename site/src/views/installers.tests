import test_tabs { BrowserTab, css, open_tab }
import ../page_steps { open_with, wren_standing }
import ../rules/fixtures { ann, assessment, basics, certify, day, small_firm }
import ../rules/ledger { Ledger }
import ../rules/records { Course, CourseId }

with test_tabs

test "a trainee's pane shows the nearest route, who can supervise and when they'll qualify" {
  tab = open_tab("/")
  tab.click("Callum Reid")
  expect tab.texts(css(".next h2, .next p")) == [
    "Next approval",
    "Kestrel 22",
    "The nearest route is “On the job”: 1 job to go.",
    "Maya Okafor and Priya Nair can supervise.",
    "Approved from 6 Mar 2027 if the bookings go ahead.",
  ]
  expect tab.texts(css(".next li")) == [
    "Wiring Regulations held until 19 Dec 2027",
    "Three-phase Supplies held",
    "Supervised jobs 2 of 3",
  ]
}

test "someone who has lapsed needs one job, and someone whose certificate expired must renew it" {
  tab = open_tab("/installers/8")
  expect tab.texts(css(".next li:not(.is-done)")) == ["Recent practice needs 1 supervised job"]
  tab.visit("/installers/11")
  expect tab.texts(css(".next li:not(.is-done)"))
    == ["Wiring Regulations to renew, expired 4 Feb 2027"]
}

test "a job that another trainee supervised isn't among those counted" {
  tab = open_tab("/installers/10")
  expect tab.texts(css(".next li:not(.is-done)"))
    == ["EV Charging Level 3 to take", "Supervised jobs 1 of 3"]
  expect tab.texts(css(".next .muted")) == [
    "Maya Okafor, Tom Brennan, Priya Nair, Callum Reid, Sofia Marchetti and 3 more can supervise.",
  ]
  expect tab.count(css(".next .pip")) == 3 and tab.count(css(".next .pip.is-done")) == 1
}

test "the pane follows the chosen date" {
  tab = open_tab("/installers/4")
  tab.type("Days from today", "-27")
  expect tab.texts(css(".next li:not(.is-done)")) == ["Supervised jobs 1 of 3"]
}

test "an old link to an installer says that they've gone" {
  expect open_tab("/installers/99").is_visible("That installer isn't in the register.")
}

test "a new installer's pane opens, and they can be deleted while they have no jobs" {
  tab = open_tab("/installers")
  tab.click("Add installer")
  tab.type("Name", "   ")
  tab.click("Save")
  tab.type("Name", " Ada Quinn ")
  tab.click("Save")
  expect tab.texts(css("h1")) == ["Ada Quinn"] and tab.count(css(".list li")) == 12
  tab.click("Edit details")
  tab.click("Delete")
  tab.click("Delete it")
  expect tab.address() == "/installers" and tab.count(css(".list li")) == 11
}

test "a supervisor can't be deleted, and their leaving doesn't undo the training that they gave" {
  tab = open_tab("/installers/2")
  tab.click("Edit details")
  tab.click("Delete")
  expect tab.is_disabled("Delete it")
  tab.click("Keep it")
  tab.type("Last day", "2027-02-28")
  expect tab.texts(css(".effects li")) == [
    "Tom Brennan, Wren 7: Approved → Left the firm · 1 day of approval lost",
    "Tom Brennan, Heron Solar: Approved → Left the firm · 1 day of approval lost",
    "J-1102: Not covered",
  ]
  tab.click("Save")
  tab.visit("/at-risk")
  expect tab.is_visible("Tom Brennan will have left the firm.")
  tab.click("Board")
  expect not tab.texts(css(".who")).has("Tom Brennan")
  tab.type("Days from today", "-1")
  expect tab.texts(css(".who")).has("Tom Brennan")
}

test "the list counts each installer's approvals on the chosen date" {
  tab = open_tab("/installers/4")
  expect tab.texts(css(".list small"))[..3] == ["1 approval", "2 approvals", "1 approval"]
  tab.type("Days from today", "19")
  expect tab.texts(css(".list small"))[..3] == ["1 approval", "0 approvals", "1 approval"]
}

test "a renewal brings back an approval, and the checklist gives the later expiry" {
  tab = open_tab("/installers/11")
  tab.click("Record a course")
  tab.type("Course", "Wiring Regulations")
  tab.type("Valid until", "2030-03-01")
  tab.click("Save")
  expect wren_standing(tab) == "Approved until 11 Jul 2027"
  expect tab.texts(css(".next li"))[0] == "Wiring Regulations held until 1 Mar 2030"
}

test "who can supervise follows the chosen date, and leaves bookings out unless they're counted" {
  tab = open_tab("/installers/8")
  tab.type("Days from today", "10")

  // Gareth was once approved for the Kestrel, but no booking will bring that back.
  expect tab.texts(css(".next .muted, .next .success"))
    == ["Maya Okafor and Priya Nair can supervise."]
  tab.click("Count bookings")
  expect tab.texts(css(".next .muted"))
    == ["Maya Okafor, Priya Nair and Callum Reid can supervise."]
}

test "the checklist has a certificate as held on its last day" {
  tab = open_tab("/installers/6")
  tab.type("Days from today", "18")
  expect tab.texts(css(".next li"))[0] == "Wiring Regulations held until 19 Mar 2027"
  tab.type("Days from today", "19")
  expect tab.texts(css(".next li"))[0] == "Wiring Regulations to renew, expired 19 Mar 2027"
}

test "a leaver has no next approval, and isn't called approved for every model" {
  tab = open_tab("/installers/1")
  tab.click("Edit details")
  tab.type("Last day", "2027-03-01")
  tab.click("Save")
  expect tab.texts(css(".next h2")) == ["Heron Solar"]
  tab.type("Days from today", "1")
  expect not tab.is_visible("Maya Okafor is approved for every model.")
  expect tab.count(css(".next")) == 0
}

// Maya is the only one approved for the Osprey, and lapses before 30 April.
test "someone who has lapsed and has no supervisor is told of the course that they can retake" {
  tab = open_tab("/installers/1")
  tab.type("Days from today", "60")
  expect tab.texts(css(".next .danger")) == ["Nobody is approved to supervise it."]
  expect tab.texts(css(".next li:not(.is-done)"))
    == ["Recent practice needs 1 supervised job, or to retake Osprey Factory Assessment"]
  tab.click("Record a course")
}

test "a lapse names just the courses that would end it if they were passed again" {
  var firm = small_firm()
  workshop = CourseId(3)
  firm.courses.push(Course { id: workshop, name: "Workshop", is_hands_on: true })
  asked = each(1, 2, 3)
  firm.models[0].routes.truncate(1)
  firm.models[0].routes[0].courses = [basics, assessment, workshop][..asked]
  for course in firm.courses.map(it => it.id) { certify(edit firm, ann, course, "2026-01-01") }
  tab = open_with(firm, "/installers/1")
  [step] = tab.texts(css(".next li:not(.is-done)")) else panic("practice is all that's lacking")
  for course in firm.courses {
    var retaken = copy firm
    certify(edit retaken, ann, course.id, "2027-03-01")
    would_end_it =
      Ledger(retaken, retaken.models[0], [], day("2027-03-01")).is_approved(ann, day("2027-03-01"))
    expect step.contains(course.name) == would_end_it
  }
}

fn approvals_listed(tab: BrowserTab, names: [Str]) -> List<Text> {
  names.flat_map(
    name => tab.texts(css(".list a", showing: name))
      .map(it => Text(it.cut_text("{name} ").1 else it))
  )
}

test "the list names the date that it counts for, unless that's today, and says if bookings count" {
  (names, note) = (["Zara Ahmed", "Sofia Marchetti", "Callum Reid"], css("section .as-of"))
  tab = open_tab("/")
  tab.type("Standing on", "2027-03-15")
  tab.click("Installers")
  expect tab.texts(note) == ["Standing on 15 Mar 2027"]
  expect approvals_listed(tab, names) == ["0 approvals", "1 approval", "1 approval"]

  tab.click("Board")
  tab.click("Count bookings")
  tab.click("Installers")
  expect tab.texts(note) == ["Standing on 15 Mar 2027, with bookings counted"]
  expect approvals_listed(tab, names) == ["1 approval", "1 approval", "2 approvals"]

  // The switch is still on, but no booking counts in the past.
  tab.click(css(".list a", showing: "Zara Ahmed"))
  tab.type("Days from today", "-1")
  expect tab.texts(note) == ["Standing on 28 Feb 2027"]
  tab.click("Back to today")
  expect tab.texts(note) == []
  expect approvals_listed(tab, names) == ["0 approvals", "2 approvals", "1 approval"]
}
