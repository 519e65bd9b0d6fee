import test_tabs { css, open_tab, role, wait }

with test_tabs

test "a lane has a bar for each spell, and a mark for each job that counts" {
  tab = open_tab("/installers/8")
  lane = `.lane[aria-label="Kestrel 22"]`
  expect [1, 2, 3].map(at => tab.name_of(css("{lane} .bar:nth-child({at})"))) == [
    "In training from 6 Jan 2026 to 8 Feb 2026",
    "Approved from 9 Feb 2026 to 14 Jan 2027",
    "Lapsed from 15 Jan 2027 to 21 Apr 2028",  // After that, his certificate has expired too.
  ]
  expect tab.count(css("{lane} .dot")) == 6 and tab.count(css("{lane} .dot.supervised")) == 3
}

test "on the day of a lapse, the cursor stands where one bar ends and the next begins" {
  tab = open_tab("/installers/8")
  tab.type("Days from today", "-45")
  plot = tab.bounding_box(css(".plot"))
  expected = plot.x + plot.width * 495.0 / 810.0
  approved = tab.bounding_box(css(`.lane[aria-label="Kestrel 22"] .is-approved`))
  lapsed = tab.bounding_box(css(`.lane[aria-label="Kestrel 22"] .is-lapsed`))
  cursor = tab.bounding_box(css(".cursor"))
  for x in [approved.x + approved.width, lapsed.x, cursor.x + cursor.width / 2.0] {
    expect (x - expected).abs() < 0.25
  }
}

test "the chart moves to a date that's years away" {
  tab = open_tab("/installers/8")
  expect tab.texts(css(".tick.year")) == ["2026", "2027"]
  tab.type("Standing on", "2020-03-01")
  tab.press("enter")
  expect tab.texts(css(".tick.year")) == ["2019", "2020"] and tab.count(css(".bar")) == 0
}

test "the keyboard can bring up the dates of a spell" {
  tab = open_tab("/installers/8")
  tab.focus(role(:img, "Approved from 9 Feb 2026 to 14 Jan 2027"))
  tab.press("tab")
  wait(1s)
  expect tab.texts(role(:tooltip)) == ["Lapsed from 15 Jan 2027 to 21 Apr 2028"]
}

test "the keyboard can bring up what counting bookings means" {
  tab = open_tab("/installers/8")
  tab.type("Days from today", "5")
  tab.press("tab")
  wait(1s)
  expect tab.texts(role(:tooltip))
    == ["For a future date, suppose that the jobs booked before it go ahead"]
}
