// Downloading a backup, Restore, and the warnings of records that are dated after today.
import codec
import sha256
import test_tabs { BrowserTab, css, open_tab, role, wait }
import ../page_steps {
  Staff, as_saved, backup_of, board_cells, book_sofia_in_toms_place, choose_backup,
  firm_with_zaras_visit, listed_repeats, open_empty_register, open_with, open_with_dated_rules,
  record_hannahs_visit, sample_backup, sample_firm, standing_on, start_own_register, store_firm,
  store_text, stored, verdicts,
}
import ../rules/fixtures {
  add_job, add_visit, ann, assessment, basics, ben, certify, day, small_firm,
}
import ../rules/records { Job, Register }

with test_tabs

const invalid = "That file isn't a valid backup, so nothing was changed."
const visit_refused = "{invalid} One of its return visits is refused."

test "a backup restores the register in another browser" {
  tab = open_empty_register()
  choose_backup(tab, sample_backup())
  expect tab.is_visible(
    "It has 0 installers and 0 jobs now, and will have 11 installers and 107 jobs."
  )
  tab.click("Replace")
  tab.click("Board")
  expect tab.texts(css(".count b")) == ["8", "2", "3", "1"]
}

test "a file that isn't a backup, or that has a job twice, is turned away" {
  tab = open_empty_register()
  choose_backup(
    tab,
    if each(true, false) { "hello" } else { sample_backup().replace("J-1002", "J-1001") },
  )
  expect tab.is_visible(invalid)
  expect not tab.is_visible("Replace")
}

// Today is 1 March. Ben's booking rests on his course and his two supervised jobs.
fn bens_training(course: Str, jobs: [Str]) -> Register {
  var firm = small_firm()
  certify(edit firm, ann, assessment, "2027-01-01")
  certify(edit firm, ben, basics, course)
  for at, date in jobs {
    add_job(edit firm, date, [ben], supervisor: ann, site: "Plot {at}")
  }

  add_job(edit firm, "2027-03-10", [ben], is_done: false)
  firm
}

test "a backup with work completed or a certificate issued in the future is turned away" {
  (firm, named) = each(
    (bens_training("2027-01-01", ["2027-03-05", "2027-03-06"]), "job J1 and job J2"),
    (bens_training("2027-01-01", ["2027-03-01", "2027-03-02"]), "job J2"),
    (bens_training("2027-03-02", ["2027-02-01", "2027-02-02"]), "Ben's Basics certificate"),
  )
  tab = open_empty_register()
  before = stored(tab)
  choose_backup(tab, as_saved(firm))
  expect tab.is_visible(
    "Nothing was changed, since that backup has records completed or issued after today: {named}."
  )
  expect not tab.is_visible("Replace") and stored(tab) == before
}

test "a backup with today's work, today's certificate and a later booking is restored" {
  tab = open_empty_register()
  choose_backup(tab, as_saved(bens_training("2027-03-01", ["2027-03-01", "2027-03-01"])))
  tab.click("Replace")
  tab.click("Jobs")
  expect tab.texts(css("tbody .badge")) == ["Covered", "Done", "Done"]
}

test "a saved register with work done in the future opens, and that work is only a booking" {
  tab = open_with(bens_training("2027-01-01", ["2027-03-05", "2027-03-06"]), "/")
  tab.reload()
  expect tab.texts(css(".alert")) == [
    "Some records are completed or issued after today: job J1 and job J2. Correct them, or this computer's date.",
  ]
  tab.visit("/at-risk")
  expect tab.is_visible("1 of 3 bookings, each judged by who'll be approved on its own day.")
  expect tab.texts(css(".why"))
    == ["Ben will only be approved if earlier work goes ahead: J1 and J2."]
  expect tab.count(css(".alert")) == 1

  // One can be put right while the other is still wrong.
  tab.visit("/installers/2")
  tab.click(role(:tab, "Jobs"))
  expect tab.count(css(".counts")) == 0
  for number in ["J1", "J2"] {
    tab.click("Edit {number}")
    tab.click("This job has been completed")
    tab.click("Save")
  }

  tab.click("Board")
  expect tab.count(css(".alert")) == 0
}

test "the office is told before it downloads a backup that Restore would refuse" {
  tab = open_with(bens_training("2037-01-01", []), "/history")
  expect tab.texts(css(".alert")) == [
    "A backup made now can't be restored until these are corrected or their days arrive, since they're completed or issued after today: Ben's Basics certificate.",
  ]
}

test "a backup is either restored as it was, or was warned of when it was downloaded" {
  dates = ["2027-03-01", "2027-03-02"]
  tab = open_with(bens_training(each(dates), [each(dates)]), "/history")
  tab.click("Download backup")
  elsewhere = open_tab("/", browser: "another office")
  choose_backup(elsewhere, tab.downloads()[0].text())
  if elsewhere.is_visible(role(:button, "Replace")) { elsewhere.click("Replace") }
  is_restored = stored(elsewhere) == stored(tab)
  expect tab.count(css(".alert")) == Int(not is_restored)
}

fn dates_and_answers(tab: BrowserTab) -> List<Text> {
  tab.visit("/models/1")
  dates = tab.texts(css(".dates, .limits li"))
  dates + board_cells(tab) + [standing_on(tab, :zara, "2027-04-01")]
}

test "a backup carries the dates" {
  set_time_limit(120s)
  tab = open_with_dated_rules()
  before = dates_and_answers(tab)
  backup = backup_of(tab)
  start_own_register(tab)
  choose_backup(tab, backup)
  tab.click("Replace")
  expect dates_and_answers(tab) == before
}

test "Restore refuses dates that make no sense, and says why" {
  set_time_limit(120s)
  (sound, spoiled, reason) = each(
    (
      `"last_day":"2027-03-31"`,
      `"first_day":"2027-04-01","last_day":"2027-03-31"`,
      "A route's last day can't be before its first.",
    ),
    (
      `31","keeping":"for_good"`,
      `31","keeping":{"through":"2027-03-30"}`,
      "Keeping can't end before the route's last day.",
    ),
    (
      `"first_day":"2027-04-01"`,
      `"first_day":"2027-03-31"`,
      "Two routes with the same name can't be open on the same day.",
    ),
    (
      `"limit_changes":[{`,
      `"limit_changes":[{"id":1,"from":"2027-05-01"},{`,
      "A model can't have two practice limits from the same date.",
    ),
    (`"from":"2027-05-01"`, `"from":"2100-01-01"`, "Every date has to be from 1980 to 2099."),
    (
      `31","keeping":"for_good"`,
      `31","keeping":{"through":"2100-01-01"}`,
      "Every date has to be from 1980 to 2099.",
    ),
  )
  tab = open_with_dated_rules()
  backup = backup_of(tab).replace(sound, spoiled)
  start_own_register(tab)
  choose_backup(tab, backup)
  expect tab.is_visible("{invalid} {reason}")
  expect not tab.is_visible("Replace") and board_cells(tab) == []
}

// The standings are those that the page gave before routes and limits had dates.
test "a backup or a saved register from before there were dates gives the answers that it did" {
  tab = open_tab("/")
  older = backup_of(tab).replace(`,"keeping":"for_good"`, "").replace(`,"limit_changes":[]`, "")
  expect not older.contains("keeping") and not older.contains("limit_changes")
  if each(true, false) {
    start_own_register(tab)
    choose_backup(tab, older)
    tab.click("Replace")
  } else {
    store_text(tab, older)
  }

  tab.visit("/")
  expect tab.texts(css("tbody td:nth-child(3) .standing")) == [
    "Approved until 29 Jul 2027",
    "Approved ends in 18 days",
    "Approved until 7 Aug 2027",
    "Approved until 22 Aug 2027",
    "Certificate expired needs 1 course",
    "Approved until 13 Aug 2027",
    "In training needs 1 course, 2 jobs",
    "Approved until 19 Aug 2027",
    "Approved until 7 Jul 2027",
    "Approved until 18 Jul 2027",
    "In training needs 1 job",
  ]
  expect tab.texts(css(".count b, .alert.danger")) == ["8", "2", "3", "1"]
  expect board_cells(tab) == board_cells(open_tab("/", browser: "another office"))
}

fn answers(tab: BrowserTab) -> List<Text> {
  ["/", "/jobs?page_size=100", "/at-risk"].flat_map(address => {
    tab.visit(address)
    tab.texts(css("tbody tr, .risks li"))
  })
}

test "a backup carries the visits" {
  set_time_limit(120s)
  tab = open_tab("/")
  record_hannahs_visit(tab)
  book_sofia_in_toms_place(tab)
  before = answers(tab)
  backup = backup_of(tab)
  start_own_register(tab)
  choose_backup(tab, backup)
  expect tab.has_text(css("dialog"), "will have 11 installers, 107 jobs and 2 return visits.")
  tab.click("Replace")
  expect answers(tab) == before
  expect verdicts(tab, ["visit"]) == ["Done", "Covered"]
}

fn digest(text: Str) -> Text { codec.hex(sha256.sha256(text.bytes)) }

// The digests are of the backup and the screens that the page gave before there were visits.
test "a backup of the sample from before there were visits gives the answers that it did" {
  tab = open_tab("/")
  older = backup_of(tab)
  expect digest(older) == "49eecbf401e63468f2ae4917bef0805dcc850ea06b0f66ba3c74fe9c83a0219e"
  start_own_register(tab)
  choose_backup(tab, older)
  tab.click("Replace")
  expect digest(answers(tab).join("\n"))
    == "a7604800f5d69bc953ef0d2678becdba07ecc93237ee9de6851ec9c63cb93ae7"
}

test "Restore refuses the visits that a form would, and says why" {
  var firm = sample_firm()
  for date in ["2027-03-08", "2027-03-10"] {
    add_visit(edit firm, 97, date, [Staff.sofia.id()], is_done: false)
  }

  visit = copy firm.jobs[108]
  (spoiled, message) = each(
    (
      Job { ..visit, day: day("2027-03-03") },
      "{visit_refused} A return visit has to be after the job's own day.",
    ),
    (
      Job { ..visit, day: day("2027-03-08") },
      "{visit_refused} A job can't have two visits on one day.",
    ),
    (Job { ..visit, fitters: [] }, "{visit_refused} Choose at least one fitter."),
    (
      Job { ..visit, site: "" },
      "{visit_refused} A return visit has to have its job's number, model and site.",
    ),
    (
      Job { ..visit, return_to: 999 },
      "{visit_refused} This refers to a record that's no longer in the register.",
    ),
    (
      Job { ..visit, day: day("2099-12-31").plus(1) },
      "{invalid} Every date has to be from 1980 to 2099.",
    ),
    (
      Job { ..visit, is_done: true },
      "Nothing was changed, since that backup has records completed or issued after today: job J-1097, visit 3.",
    ),
  )
  firm.jobs[108] = spoiled
  tab = open_tab("/")
  start_own_register(tab)
  choose_backup(tab, as_saved(firm))
  expect tab.is_visible(message) and not tab.is_visible("Replace")
  expect stored(tab) == as_saved(Register())
}

test "a saved register or a backup that has a repeat opens, and counts it once" {
  var register = sample_firm()
  original = copy register.jobs[81]
  register.jobs.insert(0, Job {
    ..original,
    id: 108,
    number: "J-1108",
    site: each("", "10  canal side"),
  })

  tab = open_tab("/")
  if each(true, false) {
    store_firm(tab, register)
  } else {
    choose_backup(tab, as_saved(register))
    tab.click("Replace")
  }

  expect listed_repeats(tab, "/installers/9")
    == ["J-1108", "Adds nothing toward a route: repeats J-1082"]
  expect tab.is_visible("The nearest route is “On the job”: 1 job to go.")
}

fn expect_refused(firm: Register, message: Str) {
  tab = open_tab("/")
  choose_backup(tab, as_saved(firm))
  expect tab.is_visible(message) and not tab.is_visible("Replace")
}

// Adds a new job of Zara's at J-1082's site.
fn add_job_at_canal_side(edit firm: Register, date: Str) {
  firm.jobs.push(Job {
    ..firm.jobs[81],
    id: 200,
    number: "J-1108",
    day: day(date),
    site: "10 canal side",
  })
}

test "Restore only says that a fitter is at one site twice if that's on a visit's day" {
  (date, message) = each<(Str, Text)>(
    ("2027-01-15", invalid),
    (
      "2027-02-20",
      "{visit_refused} On the day of a return visit, a fitter would have this model at this site twice. If it's a second charger, say so in the site.",
    ),
  )
  var firm = firm_with_zaras_visit("2027-02-20")
  add_job_at_canal_side(edit firm, date)
  expect_refused(firm, message)
}

test "Restore doesn't blame a return visit if something else is wrong too" {
  var firm = firm_with_zaras_visit("2027-01-15")
  if each(true, false) { firm.jobs[107].fitters = [] }
  match each(0..4) {
    0 => firm.jobs[1].number = "J-1001"
    1 => add_job_at_canal_side(edit firm, "2027-01-15")
    2 => firm.jobs.push(Job { ..firm.jobs[0], id: 200, number: "J-1108", fitters: [] })
    else => firm.jobs.push(Job { ..firm.jobs[0], number: "J-1108", site: "" })
  }

  expect_refused(firm, invalid)
}
