import test_tabs { css }
import ../helpers { enter, open_with }
import ../rules/examples

with test_tabs

test "every sheet gives the loads, their limits and the wind that the verdict rests on" {
  tab = open_with(examples.firebird, each("card", "dye", "shopping"))
  basis = css(".paper .basis > *")
  expect tab.texts(css(".paper .verdict")) == ["Ready to make"]
  expect tab.texts(basis) == [
    "Weight 4.07 kg, limit 5.00 kg",
    "Backward pull 2.93 kg, limit 5.00 kg",
    "Headwind 10 km/h",
    "Gusts and dancing aren't counted.",
  ]

  enter(tab, "Headwind", "15")
  expect tab.texts(css(".paper .verdict strong")) == ["Not ready"]
  expect tab.texts(basis)[1..3] == ["Backward pull 5.02 kg, limit 5.00 kg", "Headwind 15 km/h"]

  enter(tab, "Weight limit", "4.5")
  enter(tab, "Pull limit", "6")
  expect tab.texts(basis)[..2]
    == ["Weight 4.07 kg, limit 4.50 kg", "Backward pull 5.02 kg, limit 6.00 kg"]
}
