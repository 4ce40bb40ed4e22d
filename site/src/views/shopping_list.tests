import json
import test_tabs { BrowserTab, css }
import ../helpers {
  add_to_store, expect_rows_on_paper, open_example, open_with, store_gold_pheasant, unfold, weigh,
}
import ../rules/catalog { Feather, Trimming }
import ../rules/design { Design, Ring }
import ../rules/examples
import ../rules/samples { five_plumes }

with test_tabs

fn column_of(tab: BrowserTab, number: Int) -> List<Text> {
  tab.texts(css(".paper tbody td:nth-child({number})"))
}

fn to_buy(tab: BrowserTab) -> List<Text> {
  (names, amounts) = (column_of(tab, 1), column_of(tab, 2))
  List.filled_by(names.size, at => "{names[at]}: {amounts[at]}")
}

test "Firebird's list has sixteen lines" {
  expect to_buy(open_with(examples.firebird, "shopping")) == [
    "Goose, 30 cm: 34 bundles of 50",
    "Ostrich, 40 cm: 11 bundles of 50",
    "Ostrich, 50 cm: 23 bundles of 50",
    "Ostrich, 60 cm: 26 bundles of 50",
    "Ostrich, 70 cm: 28 bundles of 50",
    "Pheasant, 60 cm: 8 bundles of 50",
    "Pheasant, 70 cm: 12 bundles of 50",
    "Pheasant, 80 cm: 19 bundles of 50",
    "Pheasant, 90 cm: 8 bundles of 50",
    "Pheasant, 100 cm: 9 bundles of 50",
    "Crystal tip: 4,224",
    "Socket: 7,680",
    "Wire: 424 m",
    "Shell frame: 80",
    "Gold medallion: 80",
    "Jeweled collar: 80",
  ]
}

test "the list leaves out what the store has, and gives each feather's bundle size" {
  tab = open_with(examples.firebird, "shopping")
  store_gold_pheasant(tab)
  expect to_buy(tab)[7..10] == [
    "Pheasant, 80 cm: 17 bundles of 50",
    "Pheasant, 90 cm: 6 bundles of 50",
    "Crystal tip: 4,224",
  ]

  // White and canary need 792 and 880 plumes, which are dyed apart.
  unfold(tab, "Bundle sizes")
  tab.type("Goose plumes in a bundle", "1000")
  expect to_buy(tab)[..2]
    == ["Goose, 30 cm: 2 bundles of 1,000", "Ostrich, 40 cm: 11 bundles of 50"]
}

fn sums(tab: BrowserTab) -> List<Text> { tab.texts(css(".fact:not(:first-child), .unpriced")) }

test "with no prices, every line says so" {
  tab = open_with(examples.firebird, "shopping")
  expect column_of(tab, 4) == List.filled(16, "No price")
  expect sums(tab)
    == ["Total at least R$ 0.00", "For a dancer at least R$ 0.00", "16 lines have no price."]
}

test "prices give each line's cost, the total and a dancer's share" {
  set_time_limit(120s)
  tab = open_with(examples.firebird, "shopping")
  prices = "0,40 3 4.50 6 8 7 9 11 14 17.99 0.15 0.10 2.50 frame 12 0".words().list()
  for at, name in column_of(tab, 1) {
    if name != "Shell frame" { tab.type("Price of {name}", prices[at]) }
  }

  expect column_of(tab, 4)[9..]
    == ["R$ 8,095.50", "R$ 633.60", "R$ 768.00", "R$ 1,060.00", "No price", "R$ 960.00", "R$ 0.00"]
  expect sums(tab)
    == ["Total at least R$ 62,272.10", "For a dancer at least R$ 778.41", "1 line has no price."]

  tab.type("Price of Shell frame", "85")
  tab.reload()
  expect sums(tab) == ["Total R$ 69,072.10", "For a dancer R$ 863.41"]
  add_to_store(tab, "White", "Goose", 35, "800")
  expect sums(tab)[0] == "Total R$ 68,752.10"
    and tab.texts(css(".paper .verdict")) == ["Ready to make"]

  tab.type("Price of Jeweled collar", "")
  expect sums(tab)[0] == "Total at least R$ 68,752.10"
}

test "paper has the price that's in use, and not one that's refused" {
  tab = open_with(five_plumes(), "shopping")
  tab.type("Price of Ostrich, 60 cm", "1500")
  tab.type("Price of Wire", "2,5")
  tab.press("enter")
  tab.type("Price of Wire", "3,000")
  expect tab.texts(css(".refusal"))
    == ["Enter 0 to 100000, with up to two decimals. It's still 2.50."]
  tab.set_printing(true)
  expect not tab.is_visible(css(".refusal"))
  expect tab.texts(css("tbody tr"))[2..5] == [
    "Ostrich, 60 cm 2 bundles of 50 R$ 1,500.00 a plume R$ 150,000.00",
    "Socket 400 No price",
    "Wire 51 m R$ 2.50 a meter R$ 127.50",
  ]
}

test "a price stays with its own line when another design changes the list" {
  tab = open_with(five_plumes(), "shopping")
  tab.type("Price of Ostrich, 40 cm", "3")
  tab.type("Price of Ostrich, 50 cm", "4x")
  open_example(tab, "Firebird")
  expect ["Goose, 30 cm", "Ostrich, 40 cm", "Ostrich, 50 cm"].map(it => tab.value("Price of {it}"))
    == ["", "3.00", "4x"]
}

test "no file, example or Undo changes the materials" {
  set_time_limit(120s)
  tab = open_with(examples.firebird, "shopping")
  tab.type("Design name", "Toucan")
  tab.type("Price of Wire", "2.50")
  weigh(tab, "Socket", "6")
  add_to_store(tab, "White", "Goose", 35, "800")
  unfold(tab, "Bundle sizes")
  tab.type("Goose plumes in a bundle", "20")
  saved = tab.stored(:unsent, "materials") else panic("materials were given")

  open_example(tab, "Amazon")
  file = json.encode(five_plumes()).replace(`{"name"`, `{"materials":{"weights":[]},"name"`)
  tab.add_file("sample.json", "application/json", file.bytes)
  tab.type("Open a file", "sample.json")
  expect tab.value("Design name") == "Sample"
  for step in ["Undo", "Undo", "Undo", "Redo"] { tab.click(step) }
  expect tab.value("Design name") == "Toucan" and tab.value("Price of Wire") == "2.50"
  expect tab.stored(:unsent, "materials") == saved
}

test "the longest list is printed whole" {
  var rings =
    Feather.all.map(feather => Ring(feather, 41, feather.longest, feather.shortest, [:gold]))
  (rings[0].tip, rings[1].tip) = (:crystal, :mirror)
  tab = open_with(Design { ..five_plumes(), rings, trimmings: Trimming.all }, "shopping")
  expect_rows_on_paper(tab, 27 + 2 + 3 + 4)
}
