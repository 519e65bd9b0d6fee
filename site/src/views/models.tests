import test_tabs { css, open_tab, role }

with test_tabs

test "a model's screen has its routes, and the people who've trained on it in order" {
  tab = open_tab("/models/2")
  expect tab.texts(css(".card:first-child li"))
    == ["Wiring Regulations", "Three-phase Supplies", "3 supervised jobs"]
  expect tab.texts(css(".labels span"))
    == ["Maya Okafor", "Gareth Pugh", "Priya Nair", "Callum Reid"]
  expect tab.count(css(".supervision")) == 8 and tab.count(css(".is-void")) == 0
}

test "a link runs from the supervisor's lane to the trainee's, on the job's day" {
  tab = open_tab("/models/1")
  expect tab.count(css(".is-void")) == 2
  expect tab.is_visible(
    role(:img, "Owen Fletcher supervised Zara Ahmed on 27 Jan 2027. It doesn't count.")
  )
  link = tab.bounding_box(role(:img, "Priya Nair supervised Zara Ahmed on 15 Jan 2027. It counts."))
  from = tab.bounding_box(role(:group, "Priya Nair"))
  to = tab.bounding_box(role(:group, "Zara Ahmed"))
  expect (link.y - (from.y + from.height / 2.0)).abs() < 0.25
  expect (link.y + link.height - (to.y + to.height / 2.0)).abs() < 0.25
  expect (link.x + link.width / 2.0 - (to.x + to.width * 495.0 / 810.0)).abs() < 0.25
}
