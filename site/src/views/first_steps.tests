import test_tabs { css, role }
import ../page_steps { open_empty_register }

with test_tabs

test "each list has something to say when the register is empty" {
  tab = open_empty_register()
  for (link, sentence) in [
    ("Jobs", "No jobs yet."),
    ("At risk", "No booked job is at risk."),
    ("Courses", "No courses yet."),
  ] {
    tab.click(link)
    expect tab.is_visible(sentence)
  }
}

test "a new firm gets from an empty register to its first approval" {
  tab = open_empty_register()
  tab.click("Add course")
  tab.type("Name", "Factory day")
  tab.click("Hands-on, so passing it counts as practice")
  tab.click("Save")

  tab.click("Add model")
  tab.type("Name", "Volt")
  tab.click("Save")
  tab.click("Add route")
  tab.type("Name", "Direct")
  tab.type("Supervised jobs", "0")
  tab.type("Courses needed", "fac")
  tab.click(role(:option, "Factory day"))
  tab.click("Save")

  tab.click("Board")
  tab.click("Add installer")
  tab.type("Name", "Ada")
  tab.click("Save")
  tab.click("Record a course")
  tab.type("Course", "Factory day")
  tab.click("Save")
  expect tab.is_visible("Ada is approved for every model.")
  tab.click("Board")
  expect tab.texts(css(".standing")) == ["Approved until 28 Aug 2027"]
}
