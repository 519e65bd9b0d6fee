import test_tabs { BrowserTab, css, open_tab, role, wait }
import ../page_steps { open_with, sample_firm, wren_standing }
import ../rules/fixtures { certify, day }

with test_tabs

fn open_certificates(address: Str) -> BrowserTab {
  tab = open_tab(address)
  tab.click(role(:tab, "Certificates"))
  tab
}

// Maya first supervised Priya on the Wren on 6 November 2025.
fn move_mayas_assessment() -> BrowserTab {
  tab = open_certificates("/installers/1")
  tab.click("Correct Wren Factory Assessment")
  tab.type("Issued", "2025-11-07")
  tab
}

fn count_for_wren(tab: BrowserTab) -> Text {
  tab.click("Board")
  tab.texts(css(".count b"))[0]
}

test "a correction names everyone who depended on it, before it's saved" {
  tab = move_mayas_assessment()
  expect tab.texts(css(".effects b"))[..6]
    == [
      "Maya Okafor", "Priya Nair", "Callum Reid", "Hannah Lowe", "Zara Ahmed", "Owen Fletcher",
    ].map(name => "{name}, Wren 7:")
  expect tab.texts(css(".effects li"))[3]
    == "Hannah Lowe, Wren 7: Approved → Not approved · 221 days of approval lost · 3 supervised jobs lost"
  tab.click("Cancel")
  expect count_for_wren(tab) == "8"
}

test "a saved correction can be undone and redone, and outlasts a reload" {
  tab = move_mayas_assessment()
  tab.click("Save")
  expect count_for_wren(tab) == "5"
  tab.click("Undo this")
  expect count_for_wren(tab) == "8" and tab.is_disabled("Undo")
  tab.click("Redo")
  tab.reload()
  expect count_for_wren(tab) == "5"
}

test "Undo can't erase what another tab has saved since" {
  tab = move_mayas_assessment()
  tab.click("Save")
  expect tab.is_enabled("Undo") and tab.is_visible("Undo this")
  other = open_certificates("/installers/11")
  other.click("Add certificate")
  other.type(role(:field, "Course"), "Wiring Regulations")
  other.click("Save")
  wait(1s)
  expect tab.is_disabled("Undo") and not tab.is_visible("Undo this")
  expect count_for_wren(tab) == "6"
}

test "a certificate that expires before it's issued is refused, and the form keeps what was typed" {
  tab = move_mayas_assessment()
  tab.type("Valid until", "2025-11-06")
  tab.click("Save")
  expect tab.is_visible("A certificate can't expire before it's issued.")
  expect tab.value("Issued") == "2025-11-07"
}

test "a mistyped expiry isn't saved as one that never expires" {
  tab = open_certificates("/installers/11")
  tab.click("Correct Wiring Regulations")
  tab.type("Valid until", "0027-02-04")
  tab.click("Save")
  tab.click("Cancel")
  expect tab.texts(css("tbody tr")) == [
    "EV Charging Level 3 C-5481 17 Sept 2025 Never expires",
    "Wiring Regulations C-5470 5 Feb 2024 4 Feb 2027 Expired",
  ]
}

test "deleting a certificate shows what goes with it, and asks first" {
  tab = open_certificates("/installers/8")
  tab.click("Correct EV Charging Level 3")
  tab.click("Delete")
  expect tab.texts(css(".effects li"))[0]
    == "Gareth Pugh, Wren 7: Approved → In training · 440 days of approval lost"
  tab.click("Delete it")
  expect count_for_wren(tab) == "7"
}

test "the history keeps what the preview showed, newest first, until a change is undone" {
  tab = move_mayas_assessment()
  previewed = tab.texts(css(".effects li"))
  tab.click("Save")
  tab.click("Correct Battery Safety")
  tab.type("Certificate number", "B-1")
  tab.click("Save")
  tab.click("History")
  expect tab.texts(css(".entries h2")) == [
    "Saved Maya Okafor's Battery Safety certificate",
    "Saved Maya Okafor's Wren Factory Assessment certificate",
  ]
  expect previewed.size == 8 and tab.texts(css(".effects li")) == previewed
  for _ in 0..2 { tab.click("Undo") }
  expect tab.is_visible("Nothing has been changed yet.")
}

// Today is 1 March. Dev's Wiring Regulations expire on 19 March, and J-1107 is his on the 26th.
fn open_with_early_renewal(address: Str) -> BrowserTab {
  var register = sample_firm()
  certify(edit register, person: 6, course: 0, issued: "2027-03-04")
  open_with(register, address)
}

test "a certificate covers no booking until today reaches its date of issue" {
  tab = open_with_early_renewal("/at-risk")
  for delay in [48h, 24h] {
    expect tab.texts(css(".risks li:last-child :is(.badge, .job, .why)"))
      == ["Not covered", "J-1107", "Dev Patel's Wiring Regulations certificate will have expired."]
    wait(delay)
  }

  expect not tab.texts(css(".job")).has("J-1107")
  tab.visit("/jobs?search=J-1107")
  expect tab.texts(css("tbody .badge")) == ["Covered"]
}

test "a certificate that's still to be issued counts on no date, is warned of and can be corrected" {
  tab = open_with_early_renewal("/at-risk")
  for link in ["Board", "At risk"] {
    tab.click(css("nav a", showing: link))
    expect tab.texts(css(".alert")) == [
      "Some records are completed or issued after today: Dev Patel's Wiring Regulations certificate. A certificate isn't counted until its date of issue. Correct them, or this computer's date.",
    ]
  }

  tab.visit("/installers/6")
  expect wren_standing(tab) == "Approved ends in 18 days"
  tab.type("Days from today", "25")
  if each(false, true) { tab.click("Count bookings") }
  expect wren_standing(tab) == "Certificate expired needs 1 course"

  tab.click(role(:tab, "Certificates"))
  tab.click(css("tbody tr:first-child button"))
  tab.type("Issued", "2027-03-01")
  expect tab.texts(css(".effects li")).last() == "J-1107: Covered"
  tab.click("Save")
  tab.click("Board")
  expect tab.count(css(".alert")) == 0
}
