import test_tabs { css }
import ../helpers { open_with, weigh }
import ../rules/examples
import ../rules/samples { five_plumes }

with test_tabs

test "the Load view and the sheets name Firebird's guesses, which don't hold it back" {
  set_time_limit(120s)
  tab = open_with(examples.firebird, each("load", "card", "dye", "shopping"))
  expect tab.texts(css(".guesses")) == [
    "9 weights are still guesses: shell frame, wire, socket, goose, ostrich, pheasant, crystal, medallion and collar.",
  ]
  expect tab.texts(css(".checks .verdict")) == ["Ready to make"]

  weigh(tab, "Shell frame", "2100")
  weigh(tab, "Ostrich, 80 cm", "24")
  expect tab.texts(css(".guesses")) == [
    "7 weights are still guesses: wire, socket, goose, pheasant, crystal, medallion and collar.",
  ]
}

test "a weight that's given isn't a guess, even if it's the same number" {
  tab = open_with(five_plumes(), "dye")
  for (material, grams) in [("Half moon frame", "1200"), ("Wire, a meter", "60"), ("Socket", "5")] {
    weigh(tab, material, grams)
  }

  expect tab.texts(css(".guesses")) == ["1 weight is still a guess: ostrich."]
  weigh(tab, "Ostrich, 80 cm", "15.2")
  expect tab.texts(css(".guesses")) == ["None of this design's weights is a guess."]
}
