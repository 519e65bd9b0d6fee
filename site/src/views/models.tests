import test_tabs { css, open_tab, role }
import ../page_steps { limit_field, revise_limit, stored }

with test_tabs

test "a model's screen has its routes, and the people who've trained on it in order" {
  tab = open_tab("/models/2")
  expect tab.texts(css(".card:first-child li"))
    == ["Wiring Regulations", "Three-phase Supplies", "3 supervised jobs"]
  expect tab.texts(css(".labels span"))
    == ["Maya Okafor", "Gareth Pugh", "Priya Nair", "Callum Reid"]
  expect tab.count(css(".supervision")) == 8 and tab.count(css(".is-void")) == 0
}

test "a link runs from the supervisor's lane to the trainee's, on the job's day" {
  tab = open_tab("/models/1")
  expect tab.count(css(".is-void")) == 2
  expect tab.is_visible(
    role(:img, "Owen Fletcher supervised Zara Ahmed on 27 Jan 2027. It doesn't count.")
  )
  link = tab.bounding_box(role(:img, "Priya Nair supervised Zara Ahmed on 15 Jan 2027. It counts."))
  from = tab.bounding_box(role(:group, "Priya Nair"))
  to = tab.bounding_box(role(:group, "Zara Ahmed"))
  expect (link.y - (from.y + from.height / 2.0)).abs() < 0.25
  expect (link.y + link.height - (to.y + to.height / 2.0)).abs() < 0.25
  expect (link.x + link.width / 2.0 - (to.x + to.width * 495.0 / 810.0)).abs() < 0.25
}

test "asking for fewer supervised jobs approves the trainee who now has enough" {
  tab = open_tab("/models/2")
  tab.click("Edit On the job")
  tab.type("Supervised jobs", "2")
  tab.click("Save")
  tab.visit("/installers/4")
  expect tab.texts(css("summary .standing"))[1] == "Approved until 2 Jun 2027"
}

test "lifting the practice limit brings back someone who had lapsed" {
  tab = open_tab("/models/2")
  tab.click("Edit details")
  tab.type(limit_field, "")
  expect tab.texts(css(".effects li"))[2..] == [
    "Gareth Pugh, Kestrel 22: Lapsed → Approved · 46 days of approval gained",
    "J-1100: Covered",
  ]
  tab.click("Save")
  expect tab.is_visible("Approval doesn't lapse for lack of practice.")
    and tab.count(css(".card")) == 2
}

test "a booked supervision is only drawn while bookings are counted" {
  tab = open_tab("/models/2")
  tab.type("Days from today", "30")
  expect tab.count(css(".supervision")) == 8
  tab.click("Count bookings")
  expect tab.count(css(".supervision")) == 9
}

test "deleting a route leaves the other models' routes alone" {
  tab = open_tab("/models/2")
  tab.click("Edit On the job")
  tab.click("Delete")
  tab.click("Delete it")
  tab.click("Board")
  expect tab.texts(css(".count b")) == ["8", "1", "3", "1"]
}

test "a model warns when nobody could be the first to be approved for it" {
  tab = open_tab("/models/2")
  expect tab.count(css(".alert.warning")) == 0
  if each(true, false) {
    tab.click("Edit Factory assessed")
    tab.type("Supervised jobs", "1")
  } else {
    tab.click("Courses")
    tab.click("Edit Kestrel Factory Assessment")
    tab.click("Hands-on, so passing it counts as practice")
  }

  tab.click("Save")
  tab.visit("/models/2")
  expect tab.has_text(css(".alert.warning"), "Nobody can be the first to be approved")
  tab.click("Board")
  expect tab.texts(css(".count b")) == ["8", "0", "3", "1"]
}

test "with no practice limit, the first person needs no hands-on course" {
  tab = open_tab("/courses")
  tab.click("Edit Kestrel Factory Assessment")
  tab.click("Hands-on, so passing it counts as practice")
  tab.click("Save")
  tab.visit("/models/2")
  tab.click("Edit details")
  tab.type(limit_field, "")
  tab.click("Save")
  expect tab.count(css(".alert.warning")) == 0
}

test "a booked supervision whose day has passed isn't drawn" {
  tab = open_tab("/at-risk")
  tab.click("Edit J-1100")
  tab.type("Date", "2027-02-28")
  tab.type("Supervisor", "Maya Okafor (approved)")
  tab.click("Save")
  expect tab.texts(css(".risks .badge"))[0] == "Overdue"
  tab.visit("/models/2")
  expect tab.count(css(".supervision")) == 8
}

test "a route's dates and keeping are saved, and shown as past, current or coming" {
  tab = open_tab("/models/1")
  expect tab.texts(css(".dates")) == ["Current Always open", "Current Always open"]
  tab.click("Edit On the job")
  tab.type("Last day", "2027-02-28")
  tab.type("Kept once it's closed", "Through a date")
  tab.type("Kept through", "2027-04-30")
  tab.click("Save")
  for (first, last) in [("2027-03-02", ""), ("2027-03-01", "2027-03-01")] {
    tab.click("Add route")
    tab.type("Name", "On the job")
    tab.type("First day", first)
    tab.type("Last day", last)
    tab.click("Save")
  }

  expect tab.texts(css(".dates")) == [
    "Current Always open",
    "Current Open from 1 Mar 2027 to 1 Mar 2027, then kept for good",
    "Coming Open from 2 Mar 2027",
    "Past Open until 28 Feb 2027, then kept through 30 Apr 2027",
  ]
}

test "a closed first route only brings the warning if it leaves nobody to supervise" {
  tab = open_tab("/models/4")
  tab.click("Edit On the job")
  tab.type("Last day", "2027-02-28")
  tab.click("Save")
  tab.click("Edit Factory assessed")
  tab.type("Last day", "2027-02-28")
  is_kept = each(true, false)
  tab.type("Kept once it's closed", if is_kept { "For good" } else { "Not at all" })
  tab.click("Save")
  expect tab.count(css(".alert.warning")) == Int(not is_kept)
  tab.visit("/installers/1")
  expect tab.texts(css("summary .standing"))[3]
    == if is_kept { "Approved until 21 Apr 2027" } else { "Not approved no open route" }
}

test "a route's form doesn't take a date outside 1980 to 2099 for a blank one" {
  tab = open_tab("/models/1")
  tab.click("Edit On the job")
  tab.type("Supervised jobs", "4")
  tab.type(each("First day", "Last day"), each("1979-12-31", "2100-01-01"))
  tab.click("Save")
  expect tab.count(css("dialog")) == 1 and stored(tab) is none
}

test "a model's pane has its past, current and coming limits, and is headed by today's" {
  tab = open_tab("/")
  revise_limit(tab, "", "2027-03-02")
  revise_limit(tab, "90", "2027-03-01")
  expect tab.texts(css(".limits li")) == [
    "180 days In force until 28 Feb 2027 Past",
    "90 days In force from 1 Mar 2027 to 1 Mar 2027 Current",
    "Never lapses In force from 2 Mar 2027 Coming",
  ]
  expect tab.is_visible("Approval lapses after 90 days without practice.")
  tab.click("Correct the first limit")
  tab.type(limit_field, "200")
  tab.click("Save")
  expect tab.texts(css(".limits li")).map(it => it.first_bytes(3)) == ["200", "90 ", "Nev"]
}

test "Courses needed says where to add a course that it can't find" {
  tab = open_tab("/models/1")
  tab.click(each("Edit On the job", "Change from a date: On the job"))
  tab.type("Courses needed", "Zed")
  expect tab.is_visible("No course has that name. Add it under Courses.")
}
