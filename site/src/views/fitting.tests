import test_tabs { css, open_blank_tab, wait }
import ../helpers { open_with, stripes, two_tone }

with test_tabs

test "the picture has the design's colors, which change sides from behind" {
  tab = open_with(two_tone(), "dancer")
  tab.type("Turn", "5")
  expect stripes(tab, 0.4) == "SE"
  tab.type("Turn", "180")
  expect stripes(tab, 0.4) == "ES"
  tab.click("Change to Emerald")
  expect stripes(tab, 0.4) == "E"
}

test "the dancer turns until she's paused, and stays paused" {
  tab = open_with(two_tone(), "dancer")
  tab.set_frame_rate(10)
  wait(500ms)
  tab.click("Pause")
  paused_at = tab.value("Turn")
  tab.click("Silhouette")
  tab.click("Dancer")
  wait(500ms)
  expect paused_at != "0" and tab.value("Turn") == paused_at
}

test "with reduced motion she stands still, and only turns while she's dragged" {
  tab = open_blank_tab()
  tab.set_reduced_motion(true)
  tab.visit("/")
  wait(500ms)
  tab.point_at(css("canvas"), 200.0, 200.0)
  tab.pointer_down()
  tab.point_at(css("canvas"), 100.0, 200.0)
  tab.pointer_up()
  tab.point_at(css("canvas"), 50.0, 200.0)
  expect tab.value("Turn") == "60"
}

test "the dancer is dressed to match, and the medallion covers her back only when it's worn" {
  tab = open_with(two_tone(), "dancer")
  tab.type("Turn", "180")
  canvas = css("canvas")
  box = tab.bounding_box(canvas)

  // This is just below her shoulder blade.
  (x, y) = (box.width / 2.0 + 12.0, box.height * 0.54)
  cloth = tab.color_at(canvas, x, y)
  expect cloth.g > 2 * cloth.r
  tab.click("Frame & trim")
  tab.click("Gold medallion")
  expect tab.color_at(canvas, x, y) != cloth
}
