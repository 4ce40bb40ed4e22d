import test_tabs { BrowserTab, css }
import ../helpers { drawn_colors, enter, open_with }
import ../rules/design { Ring }
import ../rules/samples { fan_of, five_plumes }

with test_tabs

fn switch_symmetry(tab: BrowserTab) {
  tab.click("Frame & trim")
  tab.click("Symmetrical")
}

test "painting a plume paints its twin, by pointer or by key" {
  tab = open_with(five_plumes())
  tab.click("Paint with Lime")
  tab.click("Paint R1 of ring 1")
  tab.press_in("Paint C of ring 1", "enter")
  expect drawn_colors(tab) == "gold lime lime lime gold"
  tab.click("Clear the painting")
  expect drawn_colors(tab) == "gold scarlet gold scarlet gold"
}

test "the plume that Enter would paint is outlined in front of all the others" {
  // The second ring is white, and is wholly hidden behind the first.
  var design = fan_of(Ring(:ostrich, 5, 80, 80, [:white]))
  design.rings.push(Ring(:goose, 3, 20, 20, [:white]))
  tab = open_with(design)
  tab.click("Paint with Lime")
  outline = css(".plan > .focus:last-child")
  tab.focus("Paint L1 of ring 2")
  for _ in 0..8 {
    expect tab.count(outline) == 1
    expect tab.attribute(outline, "transform") == tab.attribute(css(".plume:focus"), "transform")
    tab.press("tab")
  }

  expect tab.count(outline) == 0
}

test "Tab passes over the plumes while there's no brush" {
  tab = open_with(five_plumes())
  tab.focus("Silhouette")
  for _ in 0..5 {
    tab.press("tab")
    expect tab.count(css(".plume:focus")) == 0
  }
}

test "once the brush is put down, a click paints nothing" {
  tab = open_with(five_plumes())
  tab.click("Paint with Lime")
  tab.click("Paint with Lime")
  tab.click(css(".plume[data-place='0']"))
  expect tab.is_disabled("Undo")
}

test "a lopsided painting is mirrored from the left when symmetry comes back" {
  tab = open_with(five_plumes())
  switch_symmetry(tab)
  tab.click("Paint with Lime")
  tab.click("Paint L2 of ring 1")
  tab.click("Paint R1 of ring 1")
  expect drawn_colors(tab) == "lime scarlet gold lime gold"
  switch_symmetry(tab)
  expect drawn_colors(tab) == "lime scarlet gold scarlet lime"
}

test "the verdict leads to the gaps, and filling them makes the design ready" {
  tab = open_with(fan_of(Ring(:ostrich, 11, 80, 80, [:white])), "load")
  tab.click("Show the gaps")
  expect tab.has_text(css(".gap-notice"), "The widest gap is 5.7 cm across")

  // Thirteen plumes would still leave 4.6 cm between their roots, and fifteen leave 3.8 cm.
  tab.click("Fill the gaps")
  expect tab.is_visible("Added 4 plumes.") and tab.is_visible("Ready to make")
  expect tab.count(css(".gap")) == 0
  tab.click("Undo")
  expect tab.value("Plumes") == "11"
}

test "gaps that more sockets can't fill are explained" {
  tab = open_with(fan_of(Ring(:peacock, 42, 110, 110, [:white])))
  enter(tab, "Widest gap allowed", "1")
  tab.click("Fill the gaps")
  expect tab.has_text(css(".toast"), "The wires beside the remaining gaps are full.")
  expect tab.is_visible("Not ready") and tab.is_disabled("Undo")
}

test "dragging a zoomed fan doesn't paint it" {
  tab = open_with(five_plumes())
  tab.click("Paint with Lime")
  tab.click("Zoom in")
  box = tab.bounding_box("Paint C of ring 1")
  tab.point_at("Paint C of ring 1", box.width / 2.0, box.height / 2.0)
  tab.pointer_down()
  tab.point_at("Paint C of ring 1", box.width / 2.0 + 40.0, box.height / 2.0)
  tab.pointer_up()
  expect tab.is_disabled("Undo")
  tab.click("Paint C of ring 1")
  expect drawn_colors(tab) == "gold scarlet lime scarlet gold"
}
