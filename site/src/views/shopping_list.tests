import test_tabs { BrowserTab, css }
import ../helpers { add_to_store, expect_rows_on_paper, open_with, unfold }
import ../rules/catalog { Feather, Trimming }
import ../rules/design { Design, Ring }
import ../rules/examples
import ../rules/samples { five_plumes }

with test_tabs

fn column_of(tab: BrowserTab, number: Int) -> List<Text> {
  tab.texts(css(".paper tbody td:nth-child({number})"))
}

fn to_buy(tab: BrowserTab) -> List<Text> {
  (names, amounts) = (column_of(tab, 1), column_of(tab, 2))
  List.filled_by(names.size, at => "{names[at]}: {amounts[at]}")
}

test "Firebird's list has sixteen lines" {
  expect to_buy(open_with(examples.firebird, "shopping")) == [
    "Goose, 30 cm: 34 bundles of 50",
    "Ostrich, 40 cm: 11 bundles of 50",
    "Ostrich, 50 cm: 23 bundles of 50",
    "Ostrich, 60 cm: 26 bundles of 50",
    "Ostrich, 70 cm: 28 bundles of 50",
    "Pheasant, 60 cm: 8 bundles of 50",
    "Pheasant, 70 cm: 12 bundles of 50",
    "Pheasant, 80 cm: 19 bundles of 50",
    "Pheasant, 90 cm: 8 bundles of 50",
    "Pheasant, 100 cm: 9 bundles of 50",
    "Crystal tip: 4,224",
    "Socket: 7,680",
    "Wire: 424 m",
    "Shell frame: 80",
    "Gold medallion: 80",
    "Jeweled collar: 80",
  ]
}

test "the list leaves out what the store has, and gives each feather's bundle size" {
  tab = open_with(examples.firebird, "shopping")
  for (length, count) in [(110, "500"), (80, "60"), (60, "900")] {
    add_to_store(tab, "Gold", "Pheasant", length, count)
  }

  expect to_buy(tab)[7..10] == [
    "Pheasant, 80 cm: 17 bundles of 50",
    "Pheasant, 90 cm: 6 bundles of 50",
    "Crystal tip: 4,224",
  ]

  // White and canary need 792 and 880 plumes, which are dyed apart.
  unfold(tab, "Bundle sizes")
  tab.type("Goose plumes in a bundle", "1000")
  expect to_buy(tab)[..2]
    == ["Goose, 30 cm: 2 bundles of 1,000", "Ostrich, 40 cm: 11 bundles of 50"]
}

test "the longest list is printed whole" {
  var rings =
    Feather.all.map(feather => Ring(feather, 41, feather.longest, feather.shortest, [:gold]))
  (rings[0].tip, rings[1].tip) = (:crystal, :mirror)
  tab = open_with(Design { ..five_plumes(), rings, trimmings: Trimming.all }, "shopping")
  expect_rows_on_paper(tab, 27 + 2 + 3 + 4)
}
