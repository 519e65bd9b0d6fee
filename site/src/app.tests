// Tests of the page as a whole. Each screen's own are beside it, in views/.
import test_tabs { BrowserTab, css, open_tab, wait }
import ./page_steps {
  book_visit, open_with, open_with_dated_rules, sample_firm, store_firm, wren_standing,
}
import ./rules/fixtures { add_job, ann, assessment, basics, certify, day, small_firm }
import ./rules/plain { Diary }
import ./rules/random_firms { random_firm, today }
import ./rules/records {
  Certificate, CertificateId, Installer, InstallerId, Model, ModelId, Register,
}

with test_tabs

test "README.md's example runs as it's written, on any day" {
  set_time_limit(120s)
  days_on = each(0, 305, 364, 4000)

  // A wait before the first tab opens moves the page's clock twice as far.
  open_tab("/").close()
  wait(24h * days_on)
  (tab, tomorrow) = (open_tab("/"), today.plus(days_on + 1))
  expect tab.value("Standing on") == "{today.plus(days_on)}"
  expect tab.texts(css(".count b"))[0] == "8"
  expect tab.texts(css("tbody tr:last-child :is(.who, .standing)"))[..2]
    == ["Zara Ahmed", "In training needs 1 job"]
  tab.click("Zara Ahmed")
  expect tab.is_visible("The nearest route is “On the job”: 1 job to go.")
  tab.click("Add a supervised job")
  tab.type("Supervisor", "Tom Brennan (approved)")
  tab.click("This job has been completed")
  gained = tab.texts(css(".effects li"))[1]
  expect gained.starts_with("Zara Ahmed, Wren 7: Approved from {tomorrow.date().day} ")
  expect gained.ends_with("1 supervised job gained")
  tab.click("Save")
  expect wren_standing(tab) == "In training approved the next day"
  tab.click("Board")
  tab.type("Standing on", "{tomorrow}")
  expect tab.texts(css(".count b"))[0] == "9"

  tab.click("Maya Okafor")
  tab.click("Certificates")
  tab.click("Correct Wren Factory Assessment")
  tab.click("Delete")
  lost = tab.texts(css(".effects li")).filter(it => it.contains("Wren 7: Approved → "))
  expect lost.map(it => Text(it.cut(' ').0)) == ["Maya", "Priya", "Callum", "Hannah"]
  tab.click("Keep it")
  tab.click("Cancel")
}

// Forty installers fit five models for a thousand days. Ann supervises for the first eighty.
fn large_firm() -> Register {
  var firm = small_firm()
  firm.installers =
    List.filled_by(41, at => Installer { id: InstallerId(at + 1), name: "Fitter {at + 1}" })
  volt = copy firm.models[0]
  firm.models =
    List.filled_by(5, at => Model { ..volt, id: ModelId(at + 1), name: "Volt {at + 1}" })
  certify(edit firm, ann, assessment, "2024-06-01")
  for id in 2..=41 { certify(edit firm, InstallerId(id), basics, "2024-06-01") }
  for at in 0..5000 {
    date = day("2024-06-01").plus(at / 5)
    add_job(edit firm, "{date}", [InstallerId(2 + at / 5 % 40)], if at < 400 { ann } else { none })
    firm.jobs[at].model = ModelId(1 + at % 5)
    firm.jobs[at].site = "{at} Mill Lane"
  }

  firm
}

test "a register of 5,000 jobs opens, and one correction rechecks all of it" {
  set_time_limit(120s)
  tab = open_with(large_firm(), "/")
  tab.reload()
  expect tab.texts(css(".count b")) == ["40", "40", "40", "40", "40"]
  tab.visit("/installers/1")
  tab.click("Certificates")
  tab.click("Correct Assessment")
  tab.type("Issued", "2024-06-11")
  tab.click("Save")
  tab.click("Board")
  expect tab.texts(css(".count b")) == ["30", "30", "30", "30", "30"]
}

test "a random firm's board and bookings at risk are those of the plain model" {
  firm = random_firm(u32(each(0..8)))
  tab = open_with(firm, "/at-risk")
  tab.reload()
  verdicts = plain.verdicts(firm)
  risks = List
    .filled_by(firm.jobs.size, at => (copy firm.jobs[at], verdicts[at]))
    .filter(it => it.1 is :uncovered | :overdue | :dependent)
    .sorted_by(it => it.0.day)
  expect tab.texts(css(".job")) == risks.map(it => plain.name(firm, it.0))
  expect tab.texts(css(".risks .badge")) == risks.map(it => "{it.1.label}")

  tab.click("Board")
  for (offset, counts_bookings) in [(-6, false), (0, false), (4, false), (4, true)] {
    tab.type("Days from today", "{offset}")
    if counts_bookings { tab.click("Count bookings") }
    diary = Diary(firm, counts_bookings)
    statuses = firm.installers.flat_map(
      person => firm.models.map(model => diary.on(model.id, person.id, today.plus(offset)).status)
    )
    expect tab.texts(css(".standing b"))
      == statuses.filter(it => it != :left).map(it => "{it.label}")
  }
}

// What the screens say of approvals and bookings, on a day two months on.
fn findings_shown(firm: Register, counts_bookings: Bool) -> List<Text> {
  tab = open_with(firm, "/")
  tab.type("Days from today", "60")
  if counts_bookings { tab.click("Count bookings") }
  var shown = List<Text>()
  for link in ["Len Whitaker", "Models", "Wren 7", "Courses", "Jobs", "At risk", "Board"] {
    tab.click(css("a", showing: link))
    shown.append(tab.texts(css("main :is(article, .tile, tbody tr, .risks li)")))
    shown.push("{tab.count(css(".bar"))} bars")
  }

  shown
}

test "no screen shows anyone better off for certificates that are issued after today" {
  set_time_limit(120s)
  firm = sample_firm()
  var early = copy firm
  for edit installer in early.installers {
    for course in firm.courses {
      id = CertificateId(100 + Int(course.id))
      installer.certificates.push(Certificate { id, course: course.id, issued: today.plus(1) })
    }
  }

  counts_bookings = each(false, true)
  expect findings_shown(early, counts_bookings) == findings_shown(firm, counts_bookings)
}

// What each part of each screen says, and whether it has the controls for the date.
fn parts_shown(tab: BrowserTab) -> List<(Text, Bool)> {
  var shown = List<(Text, Bool)>()
  for link in [
    "Installers", "Zara Ahmed", "Jobs", "At risk", "Models", "Wren 7", "Courses", "History",
    "Board",
  ] {
    tab.click(css("a", showing: link))
    for part in ["main.flow", "main.split > section", "main.split > article"] {
      shown.push((tab.texts(css(part)).join(" "), tab.is_visible(css("{part} .date-bar"))))
    }
  }

  shown
}

test "any part of a screen that follows the chosen date says which it is, and if bookings count" {
  set_time_limit(120s)
  tab = open_tab("/")
  tab.resize(each(1280, 390), 800)
  before = parts_shown(tab)
  for (offset, date, counts_bookings) in [(-200, "13 Aug 2026", false), (14, "15 Mar 2027", true)] {
    tab.type("Days from today", "{offset}")
    if counts_bookings { tab.click("Count bookings") }
    for at, (text, has_controls) in parts_shown(tab) {
      if text == before[at].0 or has_controls { continue }
      expect text.contains(date) and text.contains("bookings counted") == counts_bookings
    }
  }
}

test "no screen is too wide for a phone" {
  set_time_limit(120s)
  tab = open_tab("/")
  tab.resize(390, 800)
  for address in [
    "/", "/installers", "/installers/4", "/jobs", "/at-risk", "/models/1", "/courses", "/history",
  ] {
    tab.visit(address)
    expect not tab.overflows_horizontally(css("html"))
  }
}

test "dated rules fit a phone" {
  set_time_limit(120s)
  tab = open_with_dated_rules()
  tab.resize(390, 800)
  for address in ["/models/1", "/installers/3", "/installers/9"] {
    tab.visit(address)
    expect not tab.overflows_horizontally(css("html"))
  }
}

test "a visit and its form fit a phone" {
  set_time_limit(120s)
  tab = open_tab("/")
  tab.resize(390, 800)
  book_visit(tab, "J-1098", "2027-03-22")
  expect not tab.overflows_horizontally(css("html"))
  tab.visit("/at-risk")
  tab.click("Edit J-1098, visit 2")
  expect not tab.overflows_horizontally(css("html"))
    and not tab.overflows_horizontally(css("dialog"))
}

// A chart's job marks and links are left out, since an installer's Jobs tab says all that they do.
test "every tip is on something that the keyboard can reach" {
  tab = open_tab(
    each("/", "/installers/4", "/jobs", "/at-risk", "/models/1", "/courses", "/history")
  )
  reached = `button, a, input, [tabindex="0"], label:has(> input[data-tip])`
  expect tab.count(css("[data-tip]")) > 0
  expect tab.count(css("[data-tip]:not({reached}, .dot, .supervision)")) == 0
}

test "nothing that a person does at random makes the page panic" {
  set_time_limit(120s)
  open_tab(each("/", "/installers/1", "/jobs", "/at-risk", "/models/1", "/courses", "/history"))
    .run_random_steps(40)
}

test "a screen follows when another tab removes the people that it shows" {
  (address, sentence) = each(
    ("/installers/6", "That installer isn't in the register."),
    ("/jobs", "No jobs yet."),
    ("/at-risk", "No booked job is at risk."),
    ("/models/1", "Nobody has begun on this model."),
  )
  tab = open_tab(address)
  expect tab.has_text(css("main"), "Dev Patel")
  register = Register { ..sample_firm(), installers: [], jobs: [] }
  store_firm(tab, register)
  expect tab.is_visible(sentence)
}
