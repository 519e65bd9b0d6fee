// What an installer's pane says of routes that close and limits that change.
import test_tabs { BrowserTab, css, open_tab, role }
import ../page_steps {
  Staff, keeping_ends, limit_shortens, open_with, revise_limit, revise_route, standing_on,
}
import ../rules/plain { Diary }
import ../rules/random_firms { random_firm, today }

with test_tabs

// What someone's pane has in these elements, on a date.
fn pane(tab: BrowserTab, person: Staff, date: Str, selector: Str) -> List<Text> {
  _ = standing_on(tab, person, date)
  tab.click(css("summary", text: tab.texts(css("summary"))[0]))
  tab.texts(css(selector))
}

test "a pane gives the last day for jobs on a route that will close, and marks one that's kept" {
  tab = open_tab("/")
  revise_route(tab, 4, "2027-04-01")
  deadline = "A job is in time until 30 Mar 2027, since the route closes after 31 Mar 2027."
  for date in ["2027-03-01", "2027-03-31"] {
    expect pane(tab, :zara, date, ".deadline") == [deadline, deadline]
  }

  expect pane(tab, :zara, "2027-04-01", ".deadline, .kept, .cutoff") == []
  expect pane(tab, :priya, "2027-03-31", ".deadline, .kept, .cutoff") == []
  expect pane(tab, :priya, "2027-04-01", "details[open] :is(.model, h3)")
    == ["Wren 7 3 routes, 1 kept", "On the job Kept for good", "On the job", "Factory assessed"]
}

test "someone who has lapsed on a kept route has until its keeping ends" {
  tab = open_tab("/")
  revise_route(tab, 6, "2027-04-01", kept: "Through a date", through: "2027-12-31")
  expect pane(tab, :hannah, "2027-10-01", "details[open] :is(.kept, .deadline)") == [
    "Kept through 31 Dec 2027",
    "A job is in time until 30 Dec 2027, since its keeping ends after 31 Dec 2027.",
  ]
}

test "a pane says when a closed route ends an approval, and what it would take to get it back" {
  tab = open_tab("/")
  revise_route(tab, 4, "2027-04-01", kept: "Through a date", through: "2027-04-30")
  expect pane(tab, :priya, "2027-04-30", ".cutoff") == [
    "Approval for Wren 7 ends on 30 Apr 2027. {keeping_ends} They'd then need 1 job, on the route “On the job” (from 1 Apr 2027).",
  ]
  expect pane(tab, :priya, "2027-05-01", ".cutoff") == [
    "Approval for Wren 7 ended on 30 Apr 2027. {keeping_ends} They need 1 job, on the route “On the job” (from 1 Apr 2027).",
  ]
  for person in [Staff.maya, :dev, :zara] {
    expect pane(tab, person, "2027-03-01", ".cutoff") == []
  }
}

test "a pane names the courses that are needed once a route has closed with no successor" {
  tab = open_tab("/models/1")
  tab.click("Edit On the job")
  tab.type("Last day", "2027-03-31")
  tab.type("Kept once it's closed", "Not at all")
  tab.click("Save")
  expect pane(tab, :priya, "2027-03-01", ".cutoff") == [
    "Approval for Wren 7 ends on 31 Mar 2027. The route “On the job” is closed after 31 Mar 2027, and isn't kept. They'd then need 2 courses, on the route “Factory assessed”. To pass: Inspection and Testing, Wren Factory Assessment.",
  ]
}

test "a pane says when a shorter limit ends an approval, on its first day or later" {
  tab = open_tab("/")
  revise_limit(tab, "90", "2027-05-01")
  for (person, last) in [(Staff.callum, "30 Apr"), (Staff.gareth, "9 May")] {
    expect pane(tab, person, "2027-03-01", ".cutoff") == [
      "Approval for Wren 7 ends on {last} 2027. {limit_shortens} They'd then need 1 job, on the route “On the job”.",
    ]
  }

  expect pane(tab, :dev, "2027-03-01", ".cutoff") == []
}

test "an approval that a coming change brings isn't said to rest on bookings" {
  tab = open_tab("/")
  revise_limit(tab, "240", "2027-03-07", model: 2)
  revise_route(tab, 1, "2027-04-01")
  expect pane(tab, :gareth, "2027-03-01", ".next .success")
    == ["Approved from 7 Mar 2027, when the rules change."]
  expect pane(tab, :zara, "2027-03-01", ".next .success") == [
    "Approved from 10 Mar 2027 if the bookings go ahead.",
    "Approved from 1 Apr 2027, when the rules change.",
  ]
}

test "a random firm's panes mark the routes that the plain model has someone keep" {
  set_time_limit(120s)
  firm = random_firm(u32(each(0..8)))
  (diary, date) = (Diary(firm), today.plus(4))
  tab = open_with(firm, "/")
  for person in firm.installers {
    tab.visit("/installers/{person.id}")
    tab.type("Days from today", "4")
    expected = firm.models.map(model => {
      usable = model.routes.filter(it => diary.on(model.id, person.id, date).routes.has(it.id))
      kept = usable.count(it => it.last_day is some(last) and last < date)
      "{model.name} {usable.size.with_noun("route", "routes")}{if kept > 0 { ", {kept} kept" } else { "" }}"
    })

    expect tab.texts(css("summary .model")) == expected
  }
}
