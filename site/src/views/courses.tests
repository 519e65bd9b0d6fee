import test_tabs { css, open_tab }

with test_tabs

test "a course's row has the models that ask for it, and counts only valid certificates" {
  rows = open_tab("/courses").texts(css("tbody tr"))
  expect rows[8..] == [
    "Wiring Regulations Classroom Wren 7, Kestrel 22, Heron Solar, Osprey V2H 10",
    "Wren Factory Assessment Hands-on Wren 7 2",
  ]
}

test "an assessment that stops being hands-on can't approve the first installer" {
  tab = open_tab("/courses")
  tab.click("Edit Osprey Factory Assessment")
  tab.click("Hands-on, so passing it counts as practice")
  expect tab.texts(css(".effects li"))[0]
    == "Maya Okafor, Osprey V2H: Approved → Not approved · 201 days of approval lost"
  tab.click("Save")
  tab.visit("/models/4")
  expect tab.has_text(css(".alert.warning"), "Nobody can be the first")
}
