import test_tabs { css, open_tab }
import ../helpers { enter, figures, loads, open_with }
import ../rules/design { Design, Ring }
import ../rules/examples
import ../rules/samples { fan_of, five_plumes, six_rings }

with test_tabs

test "the figures are the design's own" {
  tab = open_with(five_plumes())
  expect figures(tab) == [
    "Width 1.20 m",
    "Bald gaps 4",
    "Dancers abreast 8",
    "Plumes in a fan 5",
    "Plumes for 80 dancers 400",
    "Bundles, with spares 10",
  ]
  expect tab.texts(css(".verdict li")) == ["It has 4 bald gaps."]
}

test "the figures take in all six rings" {
  // The fifth ring is the widest, at 60 + 100 cm each way. The lots are 6, 8, 11, 25 and 13
  // bundles.
  tab = open_with(six_rings())
  expect figures(tab)[0] == "Width 3.20 m"
  expect figures(tab)[2..] == [
    "Dancers abreast 3",
    "Plumes in a fan 34",
    "Plumes for 80 dancers 2,720",
    "Bundles, with spares 63",
  ]
}

test "going over either limit takes the ready mark away, and shows in the figures" {
  // This weighs 1,662 + 450 g, and pulls 475 + 180 g in still air.
  tab = open_with(Design { ..fan_of(Ring(:ostrich, 21, 80, 80, [:white])), trimmings: [:fringe] })
  expect tab.is_visible("Ready to make")

  tab.store(:unsent, "workshop", `{"headwind": 0, "weight_limit": 2110}`)
  expect tab.is_visible("Not ready") and not tab.is_visible("Ready to make")
  expect loads(tab) == ["2.12 kg", "0.66 kg"]
  expect tab.texts(css(".gauge.over small")) == ["limit 2.11 kg"]
  expect tab.texts(css(".verdict li")) == ["It weighs 0.01 kg too much."]

  tab.store(:unsent, "workshop", `{"headwind": 0, "pull_limit": 600}`)
  expect tab.texts(css(".gauge.over small")) == ["limit 0.60 kg"]
  expect tab.texts(css(".verdict li")) == ["It pulls back 0.06 kg too hard."]
}

test "a fan that weighs half the limit fills its gauge halfway to the mark" {
  tab = open_with(five_plumes())
  tab.store(:unsent, "workshop", `{"weight_limit": 2618}`)
  level = tab.bounding_box(css(".outcome + .gauge .level"))
  mark = tab.bounding_box(css(".outcome + .gauge .limit"))
  expect (2.0 * level.width).is_near(mark.x - level.x, 1.0)
}

test "a design with every fault has them all listed, on the screen and on every sheet" {
  long = Ring(:pheasant, 5, 130, 130, [:white])
  var design = Design { ..fan_of(long), frame: :sunburst, rings: List.filled(6, long) }
  design.rings[0].sockets = 61
  tab = open_with(design, each("card", "dye", "shopping"))
  tab.store(
    :unsent,
    "workshop",
    `{"headwind": 0, "weight_limit": 4000, "pull_limit": 1000, "avenue_width": 300}`,
  )

  // The wires weigh 712.5 g, and the 86 plumes with their sockets 1,771.6 g. The frame pulls 729 g,
  // and the rings 562, 89, 114, 141, 172 and 206 g. At the sixth ring's shoulders, 115 cm out, the
  // first ring's vanes are 4 cm wide and their quills 9.3 cm apart, so each space is bald.
  faults: List<Text> = [
    "It weighs 0.19 kg too much.",
    "It pulls back 1.02 kg too hard.",
    "It has 60 bald gaps.",
    "It's wider than the avenue.",
    "Its lowest plumes drag on the road.",
    "Ring 1 only has room for 59 plumes.",
  ]
  expect tab.texts(css(".checks .verdict li")) == faults
  expect tab.texts(css(".paper .verdict li")) == faults
  expect tab.texts(css(".verdict strong")) == ["Not ready", "Not ready"]
  expect tab.count(css(".verdict.ready")) == 0
}

test "a change to the design, or to a limit in another tab, reaches the printed verdict" {
  // Firebird pulls 2,927 g, and 377 g more without its collar.
  tab = open_with(examples.firebird, "dye")
  other = open_tab("/?show=card")
  enter(other, "Pull limit", "2.92")
  expect tab.texts(css(".paper .verdict")) == ["Not ready It pulls back 0.01 kg too hard."]
  enter(other, "Pull limit", "2.93")
  expect tab.texts(css(".paper .verdict.ready")) == ["Ready to make"]
  tab.click("Frame & trim")
  tab.click("Jeweled collar")
  expect other.texts(css(".paper .verdict")) == ["Not ready It pulls back 0.38 kg too hard."]
}
