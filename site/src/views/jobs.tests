import test_tabs { css, open_tab, role }

with test_tabs

test "the jobs that two trainees signed for each other are flagged, with the reason" {
  tab = open_tab("/jobs?filter=verdict:irregular")
  expect tab.texts(css(".why")) == [
    "Supervisor Zara Ahmed was in training. Owen Fletcher was in training.",
    "Supervisor Owen Fletcher was in training. Zara Ahmed was in training.",
  ]
  expect tab.texts(css("tbody td:nth-child(2)")) == ["10 Feb 2027", "27 Jan 2027"]
}

test "an installer's pane says how each of their jobs counts" {
  tab = open_tab("/installers/9")
  tab.click(role(:tab, "Jobs"))
  expect tab.count(css("tbody tr")) == 5
  expect tab.texts(css(".counts")) == [
    "Doesn't count",
    "Doesn't count",
    "Counts: fitted under supervision",
    "Counts: fitted under supervision",
  ]
}
