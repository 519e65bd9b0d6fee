// One installation that's entered twice. In the sample, Zara has two Wren jobs that count and needs
// a third. One is J-1082, under Priya on 15 January, at 10 Canal Side.
import test_tabs { BrowserTab, css, open_tab, role }

with test_tabs

// Fills in J-1108 as a completed Wren job of Zara's.
fn record_for_zara(date: Str, supervisor: Str, site: Str) -> BrowserTab {
  tab = open_tab("/installers/9")
  tab.click("Add a supervised job")
  tab.type("Date", date)
  tab.type("Site", site)
  tab.type("Supervisor", "{supervisor} (approved)")
  tab.click("This job has been completed")
  tab
}

fn wren_standing(tab: BrowserTab) -> Text { tab.texts(css("summary .standing"))[0] }

fn verdicts(tab: BrowserTab, numbers: [Str]) -> List<Text> {
  numbers.flat_map(number => {
    tab.visit("/jobs?search={number}")
    tab.texts(css("tbody .badge"))
  })
}

test "a job that's entered again, with its site or none, is saved and approves nobody" {
  tab = record_for_zara("2027-01-15", "Priya Nair", each("", "10  canal side", "10CANALSIDE"))
  tab.click("Save")
  expect wren_standing(tab) == "In training needs 1 job"
  expect verdicts(tab, ["J-1108", "J-1086", "J-1091"])
    == ["Done", "Done without cover", "Done without cover"]
}
