import test_tabs { BrowserTab, css, open_tab, role, wait }

with test_tabs

test "a form that was left open doesn't bring back a leaver whom another tab has recorded" {
  (first, second) = (open_tab("/installers/2"), open_tab("/installers/2"))
  for tab in [first, second] { tab.click("Edit details") }
  first.type("Last day", "2027-02-01")
  first.click("Save")
  wait(1s)
  second.click("Save")
  first.reload()
  expect first.texts(css("summary .standing b"))[0] == "Left the firm"
}
