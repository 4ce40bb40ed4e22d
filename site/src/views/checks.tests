import test_tabs { css }
import ../helpers { open_with }
import ../rules/design { Design, Ring }
import ../rules/samples { fan_of, five_plumes, six_rings }

with test_tabs

test "the figures are the design's own" {
  tab = open_with(five_plumes())
  expect tab.texts(css(".figures dd")) == ["1.20 m", "4", "8", "5", "400", "10"]
  expect tab.texts(css(".verdict li")) == ["It has 4 bald gaps."]
}

test "the figures take in all six rings" {
  // The fifth ring is the widest, at 60 + 100 cm each way. The lots are 6, 8, 11, 25 and 13
  // bundles.
  tab = open_with(six_rings())
  figures = tab.texts(css(".figures > div"))
  expect figures[0] == "Width 3.20 m"
  expect figures[2..] == [
    "Dancers abreast 3",
    "Plumes in a fan 34",
    "Plumes for 80 dancers 2,720",
    "Bundles, with spares 63",
  ]
}

test "going over either limit takes the ready mark away, and shows in the figures" {
  // This weighs 1,662 + 450 g, and pulls 475 + 180 g in still air.
  tab = open_with(Design { ..fan_of(Ring(:ostrich, 21, 80, 80, [:white])), trimmings: [:fringe] })
  expect tab.is_visible("Ready to make")

  tab.store(:local, "workshop", `{"headwind": 0, "weight_limit": 2110}`)
  expect tab.is_visible("Not ready") and not tab.is_visible("Ready to make")
  expect tab.texts(css(".gauge b")) == ["2.12 kg", "0.66 kg"]
  expect tab.texts(css(".gauge.over small")) == ["limit 2.11 kg"]
  expect tab.texts(css(".verdict li")) == ["It weighs 0.01 kg too much."]

  tab.store(:local, "workshop", `{"headwind": 0, "pull_limit": 600}`)
  expect tab.texts(css(".gauge.over small")) == ["limit 0.60 kg"]
  expect tab.texts(css(".verdict li")) == ["It pulls back 0.06 kg too hard."]
}

test "a fan that weighs half the limit fills its gauge halfway to the mark" {
  tab = open_with(five_plumes())
  tab.store(:local, "workshop", `{"weight_limit": 2618}`)
  level = tab.bounding_box(css(".outcome + .gauge .level"))
  mark = tab.bounding_box(css(".outcome + .gauge .limit"))
  expect (2.0 * level.width).is_near(mark.x - level.x, 1.0)
}
