import test_tabs { BrowserTab, css }
import ../helpers { expect_bundles, open_on_phone }

with test_tabs

// Puts a finger this share of the way along the slider, and gives its place there.
fn land_on(tab: BrowserTab, slider: Str, share: F64) -> (F64, F64) {
  box = tab.bounding_box(slider)
  (x, y) = (box.width * share, box.height / 2.0)
  tab.finger_down(slider, x, y)
  (x, y)
}

fn swipe_up_from(tab: BrowserTab, slider: Str) {
  (x, y) = land_on(tab, slider, 0.93)
  top = tab.bounding_box(slider).y
  tab.finger_move(slider, x, y - 200.0)
  tab.finger_up()
  expect tab.bounding_box(slider).y < top - 100.0
}

test "a swipe up from a slider scrolls the page, and leaves the design alone" {
  set_time_limit(120s)
  (slider, amount) = each(
    ("Center length", "28"),
    ("Plumes", "19"),
    ("End length", "24"),
    ("Stripe width", "1"),
    ("Lean back", "8"),
  )

  tab = open_on_phone(390, 844, "dye")
  section = if slider == "Lean back" { "Frame & trim" } else { "Rings" }
  tab.click(section)
  swipe_up_from(tab, slider)
  for _ in 0..2 {
    expect tab.value(slider) == amount and tab.is_disabled("Undo")
    expect_bundles(tab, "178")
    tab.reload()
    tab.click(section)
  }
}

test "a tap sets a slider, but not if the phone is turned under the finger" {
  set_time_limit(120s)
  tab = open_on_phone(390, 844, "dye")
  is_turned = each(false, true)
  _ = land_on(tab, "End length", 0.93)
  if is_turned { tab.resize(844, 390) }
  tab.finger_up()
  expect tab.value("End length") == if is_turned { "24" } else { "34" }
}

test "a finger's slide is one step to undo, which a swipe doesn't take from Redo" {
  set_time_limit(120s)
  tab = open_on_phone(390, 844, "dye")
  slider = "Center length"
  (_, y) = land_on(tab, slider, 0.65)
  tab.finger_move(slider, tab.bounding_box(slider).width, y)

  // The figures follow the finger before it's lifted.
  expect_bundles(tab, "180")
  tab.finger_up()
  expect tab.value(slider) == "35"
  tab.click("Undo")
  expect tab.value(slider) == "28" and tab.is_disabled("Undo")
  expect_bundles(tab, "178")

  swipe_up_from(tab, slider)
  tab.click("Redo")
  expect tab.value(slider) == "35"
  expect_bundles(tab, "180")
}
