import test_tabs { BrowserTab, css, open_tab }
import ../helpers { add_to_store, expect_bundles, open_with, unfold }
import ../rules/examples

with test_tabs

fn listed(tab: BrowserTab) -> List<Text> {
  unfold(tab, "The store")
  tab.texts(css(".stored td:first-child")).map(name => "{name}: {tab.value("Count of {name}")}")
}

test "plumes are added, changed and removed, and the bundles follow" {
  set_time_limit(120s)
  tab = open_with(examples.firebird, "dye")
  expect listed(tab) == [] and tab.is_visible("The store is empty.")
  add_to_store(tab, "Violet", "Ostrich", 60, "27")
  add_to_store(tab, "White", "Ostrich", 70, "1000")
  expect listed(tab) == ["White ostrich, 70 cm: 1000", "Violet ostrich, 60 cm: 27"]
  expect tab.texts(css("summary"))[2] == "The store 1,027 plumes"
  expect_bundles(tab, "178")

  tab.type("Count of Violet ostrich, 60 cm", "28")
  tab.reload()
  expect listed(tab)[1] == "Violet ostrich, 60 cm: 28"
  expect_bundles(tab, "177")

  tab.click("Remove Violet ostrich, 60 cm")
  expect tab.is_visible("Removed Violet ostrich, 60 cm. Its count was 28.")
  tab.reload()
  expect listed(tab) == ["White ostrich, 70 cm: 1000"]
  expect_bundles(tab, "178")
}

test "a stock has one count, and the button says when that would be replaced" {
  tab = open_with(examples.firebird)
  add_to_store(tab, "Gold", "Goose", 35, "1500")
  tab.type("Stored count", "40")
  tab.click("Replace its count of 1,500")
  expect listed(tab) == ["Gold goose, 35 cm: 40"]
}

test "only the lengths that a feather is sold in are offered" {
  tab = open_with(examples.firebird)
  add_to_store(tab, "Gold", "Pheasant", 130, "5")
  tab.type("Stored feather", "Goose")
  expect tab.texts(css("[aria-label='Stored length'] option")) == ["20 cm", "30 cm", "35 cm"]
  expect tab.value("Stored length") == "35"
  tab.type("Stored count", "6")
  tab.click("Add to the store")
  expect listed(tab) == ["Gold goose, 35 cm: 6", "Gold pheasant, 130 cm: 5"]
}

test "a count that's refused changes nothing" {
  set_time_limit(120s)
  tab = open_with(examples.firebird)
  text = each("", "0", "1000001", "1,000")
  add_to_store(tab, "Gold", "Goose", 35, text)
  expect tab.texts(css(".refusal")) == ["Enter a whole number from 1 to 1000000."]
    and listed(tab) == []

  add_to_store(tab, "Gold", "Goose", 35, "40")
  tab.type("Count of Gold goose, 35 cm", text)
  expect tab.texts(css(".refusal")) == ["Enter a whole number from 1 to 1000000. It's still 40."]
  tab.reload()
  expect listed(tab) == ["Gold goose, 35 cm: 40"]
}

test "a mistake stays with its own row while another tab adds and removes rows" {
  set_time_limit(120s)
  (first, second) = (open_with(examples.firebird), open_tab("/?show=silhouette"))
  add_to_store(first, "Gold", "Goose", 35, "40")
  first.type("Count of Gold goose, 35 cm", "4x")
  add_to_store(second, "White", "Goose", 20, "9")
  expect listed(first) == ["White goose, 20 cm: 9", "Gold goose, 35 cm: 4x"]
  second.click("Remove Gold goose, 35 cm")
  expect listed(first) == ["White goose, 20 cm: 9"]
}

test "a saved length that isn't sold makes the materials unreadable" {
  tab = open_with(examples.firebird)
  add_to_store(tab, "Gold", "Goose", 35, "40")
  saved = tab.stored(:unsent, "materials") else panic("plumes were stored")
  tab.store(:unsent, "materials", saved.replace("35", "36"))
  tab.reload()
  expect tab.is_visible("The saved materials couldn't be read. Check them under Workshop.")
}
