import random
import test_tabs { BrowserTab, css, open_tab, role }
import ../page_steps { open_with, sample_firm, store_firm }
import ../rules/records { Name, Register }

with test_tabs

const missing = "A model that this view filters on can't be found in the register."

fn tick(tab: BrowserTab, column: Str, labels: [Text]) {
  tab.click(css(`button[aria-label^="Filter by"]`, showing: column))
  for label in labels { tab.click(role(:checkbox, label)) }
  tab.press("escape")
}

fn save_view(tab: BrowserTab, name: Str) {
  tab.click("Save this view")
  tab.type("View name", name)
  tab.click("Save view")
}

fn rename(tab: BrowserTab, from: Str, to: Str) {
  tab.click(role(:link, "Models"))
  tab.click(css(".list a", showing: from))
  tab.click("Edit details")
  tab.type("Name", to)
  tab.click("Save")
  expect tab.texts(css("h1")) == [to]
}

fn listed(tab: BrowserTab, view: Str) -> List<Text> {
  tab.click(role(:link, "Jobs"))
  tab.click(role(:link, view))
  tab.texts(css(".job"))
}

fn save_wren_view() -> BrowserTab {
  tab = open_tab("/jobs")
  tick(tab, "Model", ["Wren 7"])
  tick(tab, "Status", ["Not covered"])
  save_view(tab, "Mine")
  expect listed(tab, "Mine") == ["J-1107"]
  tab
}

test "a saved view stays with its model through renames, their Undo and a reload" {
  tab = save_wren_view()
  rename(tab, "Wren 7", "Wren 7 kW")
  expect listed(tab, "Mine") == ["J-1107"]
  rename(tab, "Kestrel 22", "Wren 7")
  expect listed(tab, "Mine") == ["J-1107"]
  for _ in 0..2 {
    tab.click("Undo")
    expect tab.texts(css(".job")) == ["J-1107"]
  }

  tab.reload()
  expect tab.texts(css(".job")) == ["J-1107"] and listed(tab, "Mine") == ["J-1107"]
  expect not tab.is_visible(missing)
}

test "a view says so when its model isn't in the register" {
  tab = save_wren_view()
  tab.click(role(:link, "Board"))
  tab.click("Start your own register")
  tab.click("Replace")
  expect listed(tab, "Mine") == [] and tab.is_visible(missing)
  tab.click("Undo")
  expect tab.texts(css(".job")) == ["J-1107"] and not tab.is_visible(missing)
}

// As the page saved it while views named their models.
fn open_with_old_view() -> BrowserTab {
  tab = open_tab("/jobs")
  view = `{"name":"Old","search":"","filter":"model:Wren 7,verdict:uncovered","sort":""}`
  tab.store(:local, "views", `{"all":[` + view + "]}")
  tab
}

test "a view that names its model lists whichever has that name, or says that none has" {
  tab = open_with_old_view()
  expect listed(tab, "Old") == ["J-1107"] and not tab.is_visible(missing)
  expect tab.texts(css(".views [aria-current]")) == ["Old"]
  rename(tab, "Wren 7", "Wren 7 kW")
  expect listed(tab, "Old") == [] and tab.is_visible(missing)
  rename(tab, "Kestrel 22", "Wren 7")
  expect listed(tab, "Old") == ["J-1100"] and not tab.is_visible(missing)
}

// Some of these look like ids, or like the marks that a filter is written with.
const names: List<Name> = [
  "Wren 7", "wren 7 kW", "1", "2", "none", "a,b", "50%2C", "model:1", "É & #",
]

test "a view lists the jobs of the models that were ticked, whatever any model is called later" {
  set_time_limit(120s)
  var rng = random.new(each(0..8))
  var firm = sample_firm()
  firm.jobs.retain(it => not it.is_done)
  var (pool, chosen) = (copy names, List.filled_by(4, at => at))
  rng.shuffle(edit pool)
  rng.shuffle(edit chosen)
  chosen.truncate(1 + rng.below(3))
  for at, edit model in firm.models { model.name = pool[at] }
  wanted = firm.jobs
    .filter(job => chosen.any(at => firm.models[at].id == job.model))
    .map(job => "{job.number}")
    .reversed()

  tab = open_with(firm, "/jobs")
  tick(tab, "Model", chosen.map(at => "{pool[at]}"))
  save_view(tab, "Mine")
  for _ in 0..4 {
    rng.shuffle(edit pool)
    for at, edit model in firm.models { model.name = pool[at] }
    store_firm(tab, firm)
    expect tab.texts(css(".job")) == wanted and listed(tab, "Mine") == wanted
    expect tab.texts(css(".views [aria-current]")) == ["Mine"] and not tab.is_visible(missing)
  }

  // Another model with the same name isn't the one that was ticked.
  gone = firm.models[chosen[0]].id
  left = wanted.filter(it => firm.jobs.any(job => job.number == it and job.model != gone))
  firm.models[chosen[0]].id = 99
  for edit job in firm.jobs {
    if job.model == gone { job.model = 99 }
  }

  store_firm(tab, firm)
  expect listed(tab, "Mine") == left and tab.is_visible(missing)
  tab.click("Reset")
  expect tab.count(css(".job")) == firm.jobs.size and not tab.is_visible(missing)
}

test "a view that's saved from an older one doesn't change with a rename either" {
  tab = open_with_old_view()
  is_found = each(true, false)
  if not is_found { rename(tab, "Wren 7", "Wren 7 kW") }
  before = listed(tab, "Old")
  expect before.size == Int(is_found)
  save_view(tab, "New")
  if is_found { rename(tab, "Wren 7", "Wren 7 kW") }
  rename(tab, "Kestrel 22", "Wren 7")
  expect listed(tab, "New") == before and tab.is_visible(missing) == not is_found
}

test "a view of a model can be paged, and stays the current one" {
  tab = open_tab("/jobs")
  tick(tab, "Model", ["Wren 7"])
  tick(tab, "Status", ["Done"])
  save_view(tab, "Mine")
  first = listed(tab, "Mine")
  tab.click("Next page")
  expect tab.texts(css(".job")).size == 25 and not tab.texts(css(".job")).has(first[0])
  expect tab.texts(css(".views [aria-current]")) == ["Mine"]
}

test "a view that's saved under a name that's taken replaces the old one" {
  tab = save_wren_view()
  tick(tab, "Model", ["Wren 7", "Kestrel 22"])
  tab.click("Save this view")
  tab.type("View name", " Mine ")
  tab.click("Replace view")
  expect tab.count(role(:link, "Mine")) == 1 and listed(tab, "Mine") == ["J-1100"]
}

// The page saves the second for an older view whose model's name it couldn't find.
test "a model that can't be found is still warned of once another is ticked" {
  tab = open_tab("/jobs?filter=model_id:{each("99", "none")},verdict:uncovered")
  expect tab.texts(css(".job")) == [] and tab.is_visible(missing)
  tick(tab, "Model", ["Kestrel 22"])
  expect tab.texts(css(".job")) == ["J-1100"] and tab.is_visible(missing)
}
