import test_tabs { css }
import ../helpers { open_with }
import ../rules/catalog { Dye }
import ../rules/samples { five_plumes }

with test_tabs

test "the plan draws each plume in its place and color, with the fan's size and its gaps" {
  tab = open_with(five_plumes())
  expect tab.count(css(".plume")) == 5
  left = css(`.plume[data-place="-1"]`)
  expect tab.attribute(left, "transform") == "rotate(-45) translate(0 -20)"
  expect tab.attribute(left, "fill") == Dye.scarlet.color
  expect tab.texts(css(".dimensions text")) == ["1.20 m wide", "0.88 m tall"]
  expect tab.count(css(".gap")) == 4
}

test "plumes and gaps are drawn to scale" {
  tab = open_with(five_plumes())
  center = tab.bounding_box(css(".plume[data-place='0'] path"))
  end = tab.bounding_box(css(".plume[data-place='2'] path"))
  expect (center.height / end.width).is_near(60.0 / 40.0, 0.02)

  // The widest gap is beside the center, and runs from the wire to a 50 cm plume's shoulder.
  hatching = tab.attribute(css(".plume + .gap"), "d") else ""
  expect hatching.contains("A20.5 ")
    and hatching.contains("A57.5 ")
    and not hatching.contains("A58.5 ")
}
