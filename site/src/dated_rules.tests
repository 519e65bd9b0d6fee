// Routes and limits that change from a date, as the office would use them on the sample firm.
// Today is 1 March 2027.
import test_tabs { BrowserTab, css, open_tab, role, wait }
import ./page_steps {
  Staff, board_cells, book, limit_field, open_with, open_with_dated_rules, revise_limit,
  revise_route, standing_on, stored, verdicts,
}
import ./rules/plain { Diary }
import ./rules/random_firms { random_firm, today }

with test_tabs

const on_the_job: List<Staff> = [:priya, :callum, :sofia, :hannah, :gareth]

fn last_effects(tab: BrowserTab) -> List<Text> {
  tab.visit("/history")
  tab.texts(css(".entries > li:first-child :is(.effects li, div > small)"))
}

test "a route that's tightened from next month leaves today alone, and is kept by those who meet it" {
  tab = open_tab("/")
  before = board_cells(tab)
  revise_route(tab, 4, "2027-04-01")
  expect board_cells(tab) == before and tab.texts(css(".count b"))[0] == "8"
  expect last_effects(tab) == ["No approval changed."]
  expect tab.texts(css(".entries h2")) == ["Changed Wren 7's route “On the job” from 1 Apr 2027"]
  expect standing_on(tab, :zara, "2027-03-31") == "In training needs 1 job"
  expect standing_on(tab, :zara, "2027-04-01") == "In training needs 2 jobs"
  expect standing_on(tab, :priya, "2027-04-01") == "Approved until 19 Aug 2027"
  expect standing_on(tab, :zara, "2027-04-01", counts_bookings: true)
    == "Approved until 5 Sept 2027"
}

test "one Undo brings back the single undated route" {
  tab = open_tab("/")
  revise_route(tab, 4, "2027-04-01")
  expect tab.texts(css(".dates")) == [
    "Current Open until 31 Mar 2027, then kept for good",
    "Current Always open",
    "Coming Open from 1 Apr 2027",
  ]
  expect tab.count(css(".revise")) == 2
  tab.click("Undo")
  expect tab.texts(css(".dates")) == ["Current Always open", "Current Always open"]
  expect tab.texts(css(".card:first-child li")).last() == "3 supervised jobs"
}

test "a booking on the old route's last day is too late, and one the day before is in time" {
  (from, expected) =
    each(("2027-03-10", "In training needs 1 job"), ("2027-03-11", "Approved until 5 Sept 2027"))
  tab = open_tab("/")
  revise_route(tab, 4, from)
  expect standing_on(tab, :zara, "2027-03-10", counts_bookings: true) == expected
}

test "correcting a certificate changes who keeps a route" {
  tab = open_tab("/")
  revise_route(tab, 4, "2027-03-10")
  expect standing_on(tab, :dev, "2027-03-26") == "Certificate expired needs 1 course"
  tab.click(role(:tab, "Certificates"))
  tab.click("Correct Wiring Regulations")
  tab.type("Valid until", "2027-03-08")
  tab.click("Save")
  expect standing_on(tab, :dev, "2027-03-26") == "In training needs 1 course, 1 job"
}

test "approval ends when the keeping does, except for those who have another route" {
  set_time_limit(120s)
  tab = open_tab("/")
  assessed = [Staff.maya, :tom].map(it => standing_on(tab, it, "2027-05-01"))
  revise_route(tab, 4, "2027-04-01", kept: "Through a date", through: "2027-04-30")
  for person in on_the_job {
    expect standing_on(tab, person, "2027-03-01") == "Approved until 30 Apr 2027"
    expect standing_on(tab, person, "2027-05-01") == "In training needs 1 job"
  }

  expect [Staff.maya, :tom].map(it => standing_on(tab, it, "2027-05-01")) == assessed
}

test "approval ends with a route that isn't kept at all" {
  tab = open_tab("/")
  revise_route(tab, 4, "2027-04-01", kept: "Not at all")
  for person in on_the_job {
    expect standing_on(tab, person, "2027-03-01") == "Approved ends in 30 days"
  }
}

test "a route that's eased from today approves from today, and excuses no earlier job" {
  tab = open_tab("/")
  revise_route(tab, 1, "2027-03-01")
  expect standing_on(tab, :zara, "2027-02-28") == "In training approved the next day"
  expect standing_on(tab, :zara, "2027-03-01") == "Approved until 14 Jul 2027"
  expect standing_on(tab, :owen, "2027-03-01") == "In training needs 1 course"
  for number in ["J-1086", "J-1091"] { expect verdicts(tab, [number]) == ["Done without cover"] }
}

test "a shorter limit lapses people from its first day, until it's deleted" {
  tab = open_tab("/")
  revise_limit(tab, "90", "2027-05-01")
  for person in [Staff.tom, :callum, :sofia] {
    expect standing_on(tab, person, "2027-03-01") == "Approved until 30 Apr 2027"
    expect standing_on(tab, person, "2027-05-01") == "Lapsed needs 1 job"
  }

  expect standing_on(tab, :gareth, "2027-03-01") == "Approved until 9 May 2027"
  expect standing_on(tab, :maya, "2027-03-01") == "Approved until 15 May 2027"
  expect last_effects(tab).all(it => it.contains("Wren 7: Now approved until"))
  tab.visit("/models/1")
  tab.click("Correct the limit from 1 May 2027")
  tab.click("Delete")
  tab.click("Delete it")
  expect standing_on(tab, :tom, "2027-03-01") == "Approved until 18 Jul 2027"
}

test "a longer limit brings someone back on its first day, and covers their booking" {
  tab = open_tab("/")
  revise_limit(tab, "240", "2027-03-07", model: 2)
  expect last_effects(tab)
    .has("Gareth Pugh, Kestrel 22: Approved from 7 Mar 2027 until 14 May 2027")
  expect standing_on(tab, :gareth, "2027-03-06", model: 2) == "Lapsed approved the next day"
  expect standing_on(tab, :gareth, "2027-03-07", model: 2) == "Approved until 14 May 2027"
  expect verdicts(tab, ["J-1100"]) == ["Covered"]
  tab.visit("/models/2")
  tab.click("Correct the limit from 7 Mar 2027")
  tab.type("From", "2027-03-08")
  tab.click("Save")
  expect verdicts(tab, ["J-1100"]) == ["Not covered"]
}

test "a model's pane has its past, current and coming limits, and is headed by today's" {
  tab = open_tab("/")
  revise_limit(tab, "", "2027-03-02")
  revise_limit(tab, "90", "2027-03-01")
  expect tab.texts(css(".limits li")) == [
    "180 days In force until 28 Feb 2027 Past",
    "90 days In force from 1 Mar 2027 to 1 Mar 2027 Current",
    "Never lapses In force from 2 Mar 2027 Coming",
  ]
  expect tab.is_visible("Approval lapses after 90 days without practice.")
  tab.click("Correct the first limit")
  tab.type(limit_field, "200")
  tab.click("Save")
  expect tab.texts(css(".limits li")).map(it => it.first_bytes(3)) == ["200", "90 ", "Nev"]
}

test "dates that make no sense are refused with the reason, and nothing is saved" {
  set_time_limit(120s)
  (button, fields, message) = each<(Str, List<(Str, Str)>, Str)>(
    (
      "Edit On the job (from 1 Apr 2027)",
      [("First day", "2027-03-31")],
      "Two routes with the same name can't be open on the same day.",
    ),
    (
      "Edit On the job (from 1 Apr 2027)",
      [("Last day", "2027-03-31")],
      "A route's last day can't be before its first.",
    ),
    (
      "Change from a date: On the job (from 1 Apr 2027)",
      [("From", "2027-04-01")],
      "The route's last day would be before its first. Choose a later date, or edit the route to correct all its days.",
    ),
    (
      "Edit On the job (until 31 Mar 2027)",
      [("Kept once it's closed", "Through a date"), ("Kept through", "2027-03-30")],
      "Keeping can't end before the route's last day.",
    ),
    (
      "Change from a date: practice limit",
      [("From", "2027-05-01")],
      "A model can't have two practice limits from the same date.",
    ),
    (
      "Change from a date: Factory assessed",
      [("From", "1980-01-01")],
      "A route's or a limit's dates have to be from 1980 to 2099.",
    ),
  )
  tab = open_with_dated_rules()
  before = stored(tab)
  tab.click(button)
  for (field, text) in fields { tab.type(field, text) }
  tab.click("Save")
  expect tab.texts(css("dialog .alert")) == ["{message}"]
  expect stored(tab) == before
}

test "when two tabs change one route from a date, only the first change is made" {
  (first, second) = (open_tab("/models/1"), open_tab("/models/1"))
  second.click("Change from a date: On the job")
  second.type("From", "2027-05-01")
  revise_route(first, 4, "2027-04-01")
  before = stored(first)
  second.click("Save")
  expect second.has_text(css("dialog .alert"), "has been changed or deleted")
  expect stored(second) == before
}

test "a change of limit puts another tab's form for it out of date, but not its model's" {
  (first, second) = (open_with_dated_rules(), open_tab("/models/1"))
  is_same_limit = each(true, false)
  second.click(if is_same_limit { "Correct the limit from 1 May 2027" } else { "Edit details" })
  first.click("Correct the limit from 1 May 2027")
  for (tab, days) in [(first, "60"), (second, "200")] {
    tab.type(limit_field, days)
    tab.click("Save")
  }

  first.reload()
  expect first.texts(css(".limits li")).map(it => it.first_bytes(3))
    == [if is_same_limit { "180" } else { "200" }, "60 "]
}

fn last_risk(tab: BrowserTab) -> List<Text> {
  tab.visit("/at-risk")
  tab.texts(css(".risks > li:last-child :is(.job, .badge, .why)"))
}

const keeping_ends =
  "The route “On the job” is closed after 31 Mar 2027, and only kept through 30 Apr 2027."

const limit_shortens = "The practice limit is shortened to 90 days from 1 May 2027."

test "a booking that a closed route puts at risk names it" {
  tab = open_tab("/")
  revise_route(tab, 4, "2027-04-01", kept: "Through a date", through: "2027-04-30")
  book(tab, "Wren 7", "Priya Nair", "2027-05-04")
  expect last_risk(tab)
    == ["Not covered", "J-1108", "Priya Nair will be in training. {keeping_ends}"]
  book(tab, "Wren 7", "Priya Nair", "2027-03-22", under: "Maya Okafor (approved)")
  expect last_risk(tab) == [
    "Relies on a booking",
    "J-1108",
    "Priya Nair will only be approved if earlier work goes ahead: J-1109. {keeping_ends}",
  ]
}

test "a booking that a shorter limit puts at risk names it" {
  tab = open_tab("/")
  revise_limit(tab, "90", "2027-05-01")
  book(tab, "Wren 7", "Gareth Pugh", "2027-05-10")
  expect last_risk(tab)[2]
    == "Gareth Pugh's approval will have lapsed for lack of practice. {limit_shortens}"
}

test "a booking names the route that a trainee will finish too late" {
  tab = open_tab("/")
  revise_route(tab, 4, "2027-03-10")
  book(tab, "Wren 7", "Zara Ahmed", "2027-04-01")
  expect last_risk(tab)[2]
    == "Zara Ahmed will be in training. The route “On the job” is closed after 9 Mar 2027, and only kept by those who meet it on that day."
}

// What someone's pane has in these elements, on a date.
fn pane(tab: BrowserTab, person: Staff, date: Str, selector: Str) -> List<Text> {
  _ = standing_on(tab, person, date)
  tab.click(css("summary", text: tab.texts(css("summary"))[0]))
  tab.texts(css(selector))
}

test "a pane gives the last day for jobs on a route that will close, and marks one that's kept" {
  tab = open_tab("/")
  revise_route(tab, 4, "2027-04-01")
  deadline = "A job is in time until 30 Mar 2027, since the route closes after 31 Mar 2027."
  for date in ["2027-03-01", "2027-03-31"] {
    expect pane(tab, :zara, date, ".deadline") == [deadline, deadline]
  }

  expect pane(tab, :zara, "2027-04-01", ".deadline, .kept, .cutoff") == []
  expect pane(tab, :priya, "2027-03-31", ".deadline, .kept, .cutoff") == []
  expect pane(tab, :priya, "2027-04-01", "details[open] :is(.model, h3)")
    == ["Wren 7 3 routes, 1 kept", "On the job Kept for good", "On the job", "Factory assessed"]
}

test "someone who has lapsed on a kept route has until its keeping ends" {
  tab = open_tab("/")
  revise_route(tab, 6, "2027-04-01", kept: "Through a date", through: "2027-12-31")
  expect pane(tab, :hannah, "2027-10-01", "details[open] :is(.kept, .deadline)") == [
    "Kept through 31 Dec 2027",
    "A job is in time until 30 Dec 2027, since its keeping ends after 31 Dec 2027.",
  ]
}

test "a pane says when a closed route ends an approval, and what it would take to get it back" {
  tab = open_tab("/")
  revise_route(tab, 4, "2027-04-01", kept: "Through a date", through: "2027-04-30")
  expect pane(tab, :priya, "2027-04-30", ".cutoff") == [
    "Approval for Wren 7 ends on 30 Apr 2027. {keeping_ends} They'd then need 1 job, on the route “On the job” (from 1 Apr 2027).",
  ]
  expect pane(tab, :priya, "2027-05-01", ".cutoff") == [
    "Approval for Wren 7 ended on 30 Apr 2027. {keeping_ends} They need 1 job, on the route “On the job” (from 1 Apr 2027).",
  ]
  for person in [Staff.maya, :dev, :zara] {
    expect pane(tab, person, "2027-03-01", ".cutoff") == []
  }
}

test "a pane names the courses that are needed once a route has closed with no successor" {
  tab = open_tab("/models/1")
  tab.click("Edit On the job")
  tab.type("Last day", "2027-03-31")
  tab.type("Kept once it's closed", "Not at all")
  tab.click("Save")
  expect pane(tab, :priya, "2027-03-01", ".cutoff") == [
    "Approval for Wren 7 ends on 31 Mar 2027. The route “On the job” is closed after 31 Mar 2027, and isn't kept. They'd then need 2 courses, on the route “Factory assessed”. To pass: Inspection and Testing, Wren Factory Assessment.",
  ]
}

test "a pane says when a shorter limit ends an approval, on its first day or later" {
  tab = open_tab("/")
  revise_limit(tab, "90", "2027-05-01")
  for (person, last) in [(Staff.callum, "30 Apr"), (Staff.gareth, "9 May")] {
    expect pane(tab, person, "2027-03-01", ".cutoff") == [
      "Approval for Wren 7 ends on {last} 2027. {limit_shortens} They'd then need 1 job, on the route “On the job”.",
    ]
  }

  expect pane(tab, :dev, "2027-03-01", ".cutoff") == []
}

test "an approval that a coming change brings isn't said to rest on bookings" {
  tab = open_tab("/")
  revise_limit(tab, "240", "2027-03-07", model: 2)
  revise_route(tab, 1, "2027-04-01")
  expect pane(tab, :gareth, "2027-03-01", ".next .success")
    == ["Approved from 7 Mar 2027, when the rules change."]
  expect pane(tab, :zara, "2027-03-01", ".next .success") == [
    "Approved from 10 Mar 2027 if the bookings go ahead.",
    "Approved from 1 Apr 2027, when the rules change.",
  ]
}

test "a random firm's panes mark the routes that the plain model has someone keep" {
  set_time_limit(120s)
  firm = random_firm(u32(each(0..8)))
  (diary, date) = (Diary(firm), today.plus(4))
  tab = open_with(firm, "/")
  for person in firm.installers {
    tab.visit("/installers/{person.id}")
    tab.type("Days from today", "4")
    expected = firm.models.map(model => {
      usable = model.routes.filter(it => diary.on(model.id, person.id, date).routes.has(it.id))
      kept = usable.count(it => it.last_day is some(last) and last < date)
      "{model.name} {usable.size.with_noun("route", "routes")}{if kept > 0 { ", {kept} kept" } else { "" }}"
    })

    expect tab.texts(css("summary .model")) == expected
  }
}

test "dated rules fit a phone" {
  set_time_limit(120s)
  tab = open_with_dated_rules()
  tab.resize(390, 800)
  for address in ["/models/1", "/installers/3", "/installers/9"] {
    tab.visit(address)
    expect not tab.overflows_horizontally(css("html"))
  }
}
