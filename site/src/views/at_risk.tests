import test_tabs { BrowserTab, css, open_tab, wait }
import ../page_steps {
  Staff, book, book_visit, delete_job, keeping_ends, limit_shortens, open_with, pick, revise_limit,
  revise_route, sample_firm,
}
import ../rules/fixtures { add_visit }

with test_tabs

test "each booking at risk is listed in date order, with its reason" {
  tab = open_tab("/at-risk")
  expect tab.texts(css("nav .badge")) == ["4"]
  expect tab.is_visible("4 of 12 bookings, each judged by who'll be approved on its own day.")
  expect tab.texts(css("time b")) == ["7 Mar", "12 Mar", "21 Mar", "26 Mar"]
  expect tab.texts(css(".why")) == [
    "Gareth Pugh's approval will have lapsed for lack of practice.",
    "Callum Reid will only be approved if earlier work goes ahead: J-1099.",
    "Sofia Marchetti's approval will have lapsed for lack of practice.",
    "Dev Patel's Wiring Regulations certificate will have expired.",
  ]
}

test "sending a suggested supervisor takes the job off the list" {
  tab = open_tab("/at-risk")

  // Dev is approved for the Heron today, but won't be by the day of Sofia's job.
  expect tab.texts(css(".risks li:nth-child(3) .fixes button")) == ["Tom Brennan"]
  tab.click("Tom Brennan to supervise J-1106")
  expect tab.texts(css(".effects li")) == ["J-1106: Covered"]
  tab.click("Save")
  expect tab.texts(css(".job")) == ["J-1100", "J-1103", "J-1107"]
}

test "a booking whose day has passed is overdue until it's marked as done" {
  tab = open_tab("/at-risk")
  wait(48h)
  expect tab.texts(css(".risks .badge"))[0] == "Overdue"
  tab.click("Mark as done: J-1096")
  tab.click("Save")
  expect tab.texts(css(".risks .badge"))
    == ["Not covered", "Relies on a booking", "Not covered", "Not covered"]
}

test "a job that's moved takes its new place, and only blames who'll really be unapproved" {
  tab = open_tab("/at-risk")
  tab.click("Edit J-1100")
  tab.type("Date", "2027-03-30")
  pick(tab, "Fitters", "Callum")
  tab.click("Save")
  expect tab.texts(css(".job")) == ["J-1103", "J-1106", "J-1107", "J-1100"]
  expect tab.texts(css(".risks h2"))[3] == "Kestrel 22: Gareth Pugh and Callum Reid"
  expect tab.texts(css(".why"))[3]
    == "Gareth Pugh's approval will have lapsed for lack of practice."
}

// Callum's last supervised job on the Kestrel is booked for 5 March, and this job is on the 7th.
test "nobody is suggested or called approved on the strength of a booking" {
  tab = open_tab("/at-risk")
  expect tab.texts(css(".risks li:nth-child(1) .fixes button")) == ["Maya Okafor", "Priya Nair"]
  tab.click("Edit J-1100")
  tab.type("Supervisor", "Callum Reid (in training)")
  expect tab.texts(css(".effects li")) == ["J-1100: Relies on a booking"]
}

fn last_risk(tab: BrowserTab) -> List<Text> {
  tab.visit("/at-risk")
  tab.texts(css(".risks > li:last-child :is(.job, .badge, .why)"))
}

test "a booking that a closed route puts at risk names it" {
  set_time_limit(120s)
  tab = open_tab("/")
  revise_route(tab, 4, "2027-04-01", kept: "Through a date", through: "2027-04-30")
  book(tab, "Wren 7", "Priya Nair", "2027-05-04")
  expect last_risk(tab)
    == ["Not covered", "J-1108", "Priya Nair will be in training. {keeping_ends}"]
  book(tab, "Wren 7", "Priya Nair", "2027-03-22", under: "Maya Okafor (approved)")
  expect last_risk(tab) == [
    "Relies on a booking",
    "J-1108",
    "Priya Nair will only be approved if earlier work goes ahead: J-1109. {keeping_ends}",
  ]
}

test "a booking that a shorter limit puts at risk names it" {
  tab = open_tab("/")
  revise_limit(tab, "90", "2027-05-01")
  book(tab, "Wren 7", "Gareth Pugh", "2027-05-10")
  expect last_risk(tab)[2]
    == "Gareth Pugh's approval will have lapsed for lack of practice. {limit_shortens}"
}

test "a booking names the route that a trainee will finish too late" {
  tab = open_tab("/")
  revise_route(tab, 4, "2027-03-10")
  book(tab, "Wren 7", "Zara Ahmed", "2027-04-01")
  expect last_risk(tab)[2]
    == "Zara Ahmed will be in training. The route “On the job” is closed after 9 Mar 2027, and only kept by those who meet it on that day."
}

fn offered_for_first_risk(tab: BrowserTab) -> List<Text> {
  tab.visit("/at-risk")
  tab.texts(css(".risks li:first-child :is(.job, .fixes button)"))
}

test "a visit's crew isn't free to supervise that day" {
  tab = open_tab("/")
  book_visit(tab, "J-1085", "2027-03-07")
  expect offered_for_first_risk(tab) == ["J-1100", "Priya Nair"]
  delete_job(tab, "J-1085, visit 2")
  expect tab.is_visible("Deleted job J-1085, visit 2")
  expect offered_for_first_risk(tab) == ["J-1100", "Maya Okafor", "Priya Nair"]
}

test "a booking names the follow-up that it relies on for practice" {
  var firm = sample_firm()
  trained = firm.jobs.first_where(it => Int(it.model) == 3 and it.fitters == [Staff.sofia.id()])
    else panic("Sofia trained on the Heron")
  (id, number) = (Int(trained.id), "{trained.number}")
  add_visit(
    edit firm,
    id,
    "2027-03-13",
    [Staff.sofia.id()],
    supervisor: Staff.tom.id(),
    is_done: false,
  )
  expect open_with(firm, "/jobs?search=J-1106").texts(css(".why"))
    == ["Sofia Marchetti will only be approved if earlier work goes ahead: {number}, visit 2."]
}
