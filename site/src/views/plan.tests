import test_tabs { css }
import ../helpers { open_with }
import ../rules/catalog { Dye }
import ../rules/samples { five_plumes }

with test_tabs

test "the plan draws each plume in its place and color, with the fan's size and its gaps" {
  tab = open_with(five_plumes())
  expect tab.count(css(".plume")) == 5
  left = css(`.plume[data-place="-1"]`)
  expect tab.attribute(left, "transform") == "rotate(-45) translate(0 -20)"
  expect tab.attribute(left, "fill") == Dye.scarlet.color
  expect tab.texts(css(".dimensions text")) == ["1.20 m wide", "0.88 m tall"]
  expect tab.count(css(".gap")) == 4
}
