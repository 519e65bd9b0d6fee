// Jobs and visits that add nothing toward a route. In the sample, Zara has two Wren jobs that count
// and needs a third. One is J-1082, under Priya on 15 January, at 10 Canal Side.
import messages
import test_tabs { BrowserTab, css, open_tab, role, wait }
import ./page_steps {
  Staff, book, book_visit, firm_with_zaras_visit, listed_repeats, open_with, pick, sample_firm,
  start_zaras_job, store_firm, verdicts, wren_standing,
}
import ./rules/fixtures { add_visit, day }
import ./rules/plain { Diary }
import ./rules/random_firms { random_firm }

test "a job that's entered again, with its site or none, is saved and approves nobody"
    with test_tabs {
  tab = start_zaras_job(
    "2027-01-15",
    "Priya Nair (approved)",
    site: each("", "10  canal side", "10CANALSIDE"),
  )
  tab.click("Save")
  expect wren_standing(tab) == "In training needs 1 job"
  expect verdicts(tab, ["J-1108", "J-1086", "J-1091"])
    == ["Done", "Done without cover", "Done without cover"]
}

test "the same job at another site counts" with test_tabs {
  tab = start_zaras_job("2027-01-15", "Priya Nair (approved)", site: "12 Canal Side")
  tab.click("Save")
  expect tab.is_visible(role(:img, "Approved from 16 Jan 2027 to 9 Aug 2027"))
  expect verdicts(tab, ["J-1086", "J-1091"]) == ["Done", "Done"]
}

test "a job that adds nothing for one fitter still counts for another" with test_tabs {
  tab = start_zaras_job("2027-01-15", "Priya Nair (approved)")
  pick(tab, "Fitters", "Owen")
  expect tab.texts(css(".effects li")) == ["Owen Fletcher, Wren 7: 1 supervised job gained"]
  tab.click("Save")
  expect wren_standing(tab) == "In training needs 1 job"
  tab.visit("/installers/10")
  expect wren_standing(tab) == "In training needs 1 course, 1 job"
}

test "a job isn't a repeat of one that doesn't count" with test_tabs {
  tab = start_zaras_job("2027-01-27", "Tom Brennan (approved)")
  tab.click("Save")
  expect tab.is_visible(role(:img, "Approved from 28 Jan 2027 to 9 Aug 2027"))
  expect verdicts(tab, ["J-1086", "J-1091"]) == ["Done without cover", "Done"]
}

// Priya has one Osprey job of three, and J-1104 is booked for 14 March at 77 Canal Side.
test "a booking that repeats another can't be relied on, until it has its own site" with test_tabs {
  tab = open_tab("/jobs")
  book(tab, "Osprey V2H", "Priya", "2027-03-14", under: "Maya Okafor (approved)")
  book(tab, "Osprey V2H", "Priya", "2027-03-20")
  expect verdicts(tab, ["J-1109", "J-1108"]) == ["Not covered", "Covered"]
  tab.click("Edit J-1108")
  tab.type("Site", "5 Mill Lane")
  tab.click("Save")
  expect verdicts(tab, ["J-1109"]) == ["Relies on a booking"]
}

test "the list and the charts show one of the two as a repeat of the other" with test_tabs {
  tab = start_zaras_job("2027-01-15", "Priya Nair (approved)", site: each("", "10  canal side"))
  tab.click("Save")
  expect tab.count(css(".lane .dot")) == 2 and tab.count(css(".lane .dot.supervised")) == 2
  expect listed_repeats(tab, "/installers/9")
    == ["J-1108", "Adds nothing toward a route: repeats J-1082"]
  expect listed_repeats(tab, "/installers/3") == []
  tab.visit("/models/1")
  expect tab.count(css(".is-void")) == 3
  for outcome in ["It counts.", "It adds nothing, since J-1082 counts."] {
    expect tab.count(role(:img, "Priya Nair supervised Zara Ahmed on 15 Jan 2027. {outcome}")) == 1
  }
}

test "a booking that will add nothing is marked, and isn't named as work that a job relies on"
    with test_tabs {
  set_time_limit(120s)
  tab = open_tab("/jobs")
  book(tab, "Osprey V2H", "Priya", "2027-03-14", under: "Maya Okafor (approved)")
  book(tab, "Osprey V2H", "Priya", "2027-03-15", under: "Maya Okafor (approved)")
  book(tab, "Osprey V2H", "Priya", "2027-03-20")
  expect listed_repeats(tab, "/installers/3")
    == ["J-1108", "Will add nothing toward a route: repeats J-1104"]
  tab.visit("/jobs?search=J-1110")
  expect tab.texts(css(".why"))
    == ["Priya Nair will only be approved if earlier work goes ahead: J-1104 and J-1109."]
}

fn expect_warning(tab: BrowserTab, other: Str, said: Str) {
  expect tab.texts(css("dialog .alert")) == [
    "A fitter here has another supervised job on this model that day: {other}. {said} If it's the same installation, keep only one.",
  ]
}

test "the form says whether the job will count again, as its fields change" with test_tabs {
  tab = start_zaras_job("2027-01-15", "Priya Nair (approved)", site: "10  canal side")
  expect_warning(tab, "J-1082", "This one won't count again for Zara Ahmed.")
  tab.type("Site", "12 Canal Side")
  expect_warning(tab, "J-1082", "This one will count again for Zara Ahmed.")
  tab.type("Date", "2027-01-27")
  expect_warning(tab, "J-1086", "This one will be the only one that day to count for Zara Ahmed.")
  tab.type("Supervisor", "Owen Fletcher (in training)")
  expect_warning(
    tab,
    "J-1086",
    "This one won't count as supervised, since its supervisor isn't approved that day.",
  )
  tab.click("This job has been completed")
  expect_warning(tab, "J-1086", "This one counts for nobody until it's marked as done.")
}

// How many of someone's supervised jobs on this job's model and day count.
fn counted_that_day(diary: Diary, job: Job, person: InstallerId) -> Int {
  diary.on(job.model, person, job.day.plus(1)).supervised
    - diary.on(job.model, person, job.day).supervised
}

test "a warning says that a job counts again just for those who'd have one fewer without it" (
  seed: u32,
) with Intl = messages.English {} {
  firm = random_firm(seed)
  diary = Diary(firm, counts_bookings: true)
  for job in firm.jobs
      .filter(it => warning(firm, it, random_firms.today) is not none)
      .last_items(3) {
    said = warning(firm, job, random_firms.today) else panic("it has one")
    rest = Register { ..firm, jobs: firm.jobs.filter(it => it.id != job.id) }
    without = Diary(rest, counts_bookings: true)
    for fitter in job.fitters {
      (had, has) = (counted_that_day(without, job, fitter), counted_that_day(diary, job, fitter))
      about_them = said.split('.').list().filter(it => it.contains(words.person(firm, fitter)))
      expect about_them.any(it => it.contains("will count again")) == (has > had > 0)
      expect about_them.any(it => it.contains("the only one")) == (has > had and had == 0)
    }
  }
}

test "a follow-up that stops a job beside it from counting isn't said to count again"
    with Intl = messages.English {} {
  today = day("2027-03-01")
  var firm = sample_firm()
  job = copy firm.jobs[81]
  visit = Job { ..job, id: 109, day: day("2027-02-20"), return_to: job.id }
  firm.jobs.push(Job { ..visit, id: 108, number: "J-1108", site: "", return_to: none })
  expect warning(firm, visit, today)?.contains("This one won't count again for Zara Ahmed.") == true
}

test "a trainee's supervised return to a job is marked as practice, and approves nobody"
    with test_tabs {
  var firm = sample_firm()
  add_visit(
    edit firm,
    82,
    "2027-02-20",
    [Staff.zara.id()],
    supervisor: each(Staff.priya.id(), Staff.tom.id()),
  )
  tab = open_with(firm, "/installers/9")
  expect wren_standing(tab) == "In training needs 1 job"
  expect tab.count(css(".lane .dot")) == 3
  expect listed_repeats(tab, "/installers/9")
    == ["J-1082, visit 2", "Practice only. Adds nothing toward a route: repeats J-1082"]
  tab.visit("/models/1")
  expect tab.count(css(`[aria-label$="20 Feb 2027. It adds nothing, since J-1082 counts."]`)) == 1
}

// J-1095 was Hannah's alone, and J-1086 was Zara's under Owen, who wasn't approved.
test "a visit counts for a trainee who hasn't yet been supervised on that job" with test_tabs {
  var firm = sample_firm()
  add_visit(edit firm, each(95, 86), "2027-02-26", [Staff.zara.id()], supervisor: Staff.maya.id())
  tab = open_with(firm, "/installers/9")
  expect wren_standing(tab) == "Approved until 25 Aug 2027"
}

test "a new job's form names the visit that it may repeat" with test_tabs {
  tab = open_with(firm_with_zaras_visit("2027-03-01"), "/installers/9")
  tab.click("Add a supervised job")
  tab.type("Supervisor", "Priya Nair (approved)")
  tab.click("This job has been completed")
  expect tab.texts(css("dialog .alert")) == [
    "A fitter here has another supervised job on this model that day: J-1082, visit 2. This one won't count again for Zara Ahmed. If it's the same installation, keep only one.",
  ]
}

test "a new job on a follow-up's day adds nothing and isn't practice, unless it has its own site"
    with test_tabs {
  follow_up: List<Text> = [
    "J-1082, visit 2",
    "Practice only. Adds nothing toward a route: repeats J-1082",
  ]
  (site, standing, marks, others) = each<(Str, Str, Int, List<Text>)>(
    ("", "In training needs 1 job", 3, ["J-1108", "Adds nothing toward a route: repeats J-1082"]),
    ("5 Mill Lane", "Approved until 19 Aug 2027", 4, []),
  )
  store_firm(open_tab("/"), firm_with_zaras_visit("2027-02-20"))
  tab = start_zaras_job("2027-02-20", "Priya Nair (approved)", site: site)
  tab.click("Save")
  expect wren_standing(tab) == standing and tab.count(css(".lane .dot")) == marks
  expect listed_repeats(tab, "/installers/9") == follow_up + others
}

test "a booked follow-up is marked, and is drawn with the other bookings that aren't overdue"
    with test_tabs {
  tab = open_tab("/")
  book_visit(tab, "J-1082", "2027-03-03")
  expect listed_repeats(tab, "/installers/9")
    == ["J-1082, visit 2", "Practice only. Will add nothing toward a route: repeats J-1082"]
  book(tab, "Wren 7", "Zara", "2027-02-28", under: "Priya Nair (approved)")
  tab.visit("/models/1")
  tab.type("Days from today", "30")
  expect tab.count(css(".supervision")) == 26 and tab.count(css(".is-void")) == 2
  tab.click("Count bookings")
  expect tab.count(css(".supervision")) == 29 and tab.count(css(".is-void")) == 3
  link = "Priya Nair supervised Zara Ahmed on 3 Mar 2027. It adds nothing, since J-1082 counts."
  expect tab.count(role(:img, link)) == 1
  expect tab.count(css(`.supervision[aria-label*="28 Feb 2027"]`)) == 0
}
