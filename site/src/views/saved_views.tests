import test_tabs { BrowserTab, css, open_tab, role }

with test_tabs

const missing = "A model that this view filters on can't be found in the register."

fn tick(tab: BrowserTab, column: Str, labels: [Text]) {
  tab.click("Filter by {column}")
  for label in labels { tab.click(role(:checkbox, label)) }
  tab.press("escape")
}

fn save_view(tab: BrowserTab, name: Str) {
  tab.click("Save this view")
  tab.type("View name", name)
  tab.click("Save view")
}

fn rename(tab: BrowserTab, from: Str, to: Str) {
  tab.click(role(:link, "Models"))
  tab.click(css(".list a", showing: from))
  tab.click("Edit details")
  tab.type("Name", to)
  tab.click("Save")
  expect tab.texts(css("h1")) == [to]
}

fn listed(tab: BrowserTab, view: Str) -> List<Text> {
  tab.click(role(:link, "Jobs"))
  tab.click(role(:link, view))
  tab.texts(css(".job"))
}

fn save_wren_view() -> BrowserTab {
  tab = open_tab("/jobs")
  tick(tab, "Model", ["Wren 7"])
  tick(tab, "Status", ["Not covered"])
  save_view(tab, "Mine")
  expect listed(tab, "Mine") == ["J-1107"]
  tab
}

test "a saved view stays with its model through renames, their Undo and a reload" {
  tab = save_wren_view()
  rename(tab, "Wren 7", "Wren 7 kW")
  expect listed(tab, "Mine") == ["J-1107"]
  rename(tab, "Kestrel 22", "Wren 7")
  expect listed(tab, "Mine") == ["J-1107"]
  for _ in 0..2 {
    tab.click("Undo")
    expect tab.texts(css(".job")) == ["J-1107"]
  }

  tab.reload()
  expect tab.texts(css(".job")) == ["J-1107"] and listed(tab, "Mine") == ["J-1107"]
  expect not tab.is_visible(missing)
}

test "a view says so when its model isn't in the register" {
  tab = save_wren_view()
  tab.click(role(:link, "Board"))
  tab.click("Start your own register")
  tab.click("Replace")
  expect listed(tab, "Mine") == [] and tab.is_visible(missing)
  tab.click("Undo")
  expect tab.texts(css(".job")) == ["J-1107"] and not tab.is_visible(missing)
}

// As the page saved it while views named their models.
fn open_with_old_view() -> BrowserTab {
  tab = open_tab("/jobs")
  view = `{"name":"Old","search":"","filter":"model:Wren 7,verdict:uncovered","sort":""}`
  tab.store(:local, "views", `{"all":[` + view + "]}")
  tab
}

test "a view that names its model lists whichever has that name, or says that none has" {
  tab = open_with_old_view()
  expect listed(tab, "Old") == ["J-1107"] and not tab.is_visible(missing)
  expect tab.texts(css(".views [aria-current]")) == ["Old"]
  rename(tab, "Wren 7", "Wren 7 kW")
  expect listed(tab, "Old") == [] and tab.is_visible(missing)
  rename(tab, "Kestrel 22", "Wren 7")
  expect listed(tab, "Old") == ["J-1100"] and not tab.is_visible(missing)
}
