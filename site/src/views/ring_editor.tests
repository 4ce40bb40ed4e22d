import test_tabs { BrowserTab, css }
import ../helpers { drawn_colors, open_with }
import ../rules/samples { five_plumes }

with test_tabs

fn listed(tab: BrowserTab) -> List<Text> { tab.texts(css(".choose span")) }

fn size(tab: BrowserTab) -> List<Text> { tab.texts(css(".dimensions text")) }

test "lengths and counts reshape the fan" {
  tab = open_with(five_plumes())
  tab.type("End length", "80")
  tab.type("Center length", "70")
  expect size(tab) == ["2.00 m wide", "1.00 m tall"]

  tab.click("Frame & trim")
  tab.click("Symmetrical")
  tab.click("Rings")
  expect tab.value("Right length") == "80"
  tab.type("Right length", "50")
  tab.type("Left length", "75")
  expect size(tab)[0] == "1.65 m wide"
  tab.type("Plumes", "12")
  expect tab.count(css(".plume")) == 12
}

test "trying another feather doesn't lose the lengths" {
  tab = open_with(five_plumes())
  tab.type("Feather", "Goose")
  expect tab.value("Center length") == "35" and size(tab)[0] == "1.10 m wide"
  tab.type("Feather", "Ostrich")
  expect tab.value("Center length") == "60"
}

test "colors are added, changed, moved and removed" {
  tab = open_with(five_plumes())
  tab.click("Add a color")
  tab.click("Change to Lime")
  expect drawn_colors(tab) == "lime scarlet gold scarlet lime"
  tab.press_in("Move Lime", "space")
  tab.press("left")
  tab.press("space")
  expect drawn_colors(tab) == "scarlet lime gold lime scarlet"
  tab.click("Remove this color")
  tab.type("Stripe width", "2")
  expect drawn_colors(tab) == "scarlet gold gold gold scarlet"
  tab.click("Remove this color")
  expect drawn_colors(tab) == "gold gold gold gold gold" and tab.is_disabled("Remove this color")
}

test "the controls stay with their ring as others are moved and removed" {
  tab = open_with(five_plumes())
  expect tab.is_disabled("Remove ring 1")
  for count in ["7", "9"] {
    tab.click("Add a ring")
    tab.type("Plumes", count)
  }

  tab.press_in("Move Ring 3", "space")
  tab.press("up")
  tab.press("space")
  expect listed(tab) == ["5 ostrich", "9 ostrich", "7 ostrich"]
  tab.click("Remove ring 1")
  tab.type("Plumes", "11")
  expect listed(tab) == ["11 ostrich", "7 ostrich"]
}

test "a frame takes six rings, and undoing the chosen one chooses another" {
  tab = open_with(five_plumes())
  for _ in 0..5 { tab.click("Add a ring") }
  expect tab.is_disabled("Add a ring") and tab.is_visible("Ring 6")
  tab.click("Undo")
  expect tab.is_visible("Ring 5") and listed(tab).size == 5
}

test "colors, edges and paint go to their own ring, and leave the others alone" {
  tab = open_with(five_plumes())
  tab.click("Add a ring")
  tab.click("Change to Violet")
  tab.type("Edge", "Staggered")
  tab.click("Paint with Lime")
  tab.press_in("Paint L2 of ring 2", "enter")
  tab.click("Assembly card")
  expect tab.texts(css("tbody tr")) == [
    "C 0.0° Violet 60 cm 60 cm 1",
    "L1 + R1 45.0° Violet 40 cm 40 cm 2",
    "L2 + R2 90.0° Lime 40 cm 40 cm 2",
    "C 0.0° Gold 60 cm 60 cm 1",
    "L1 + R1 45.0° Scarlet 50 cm 50 cm 2",
    "L2 + R2 90.0° Gold 40 cm 40 cm 2",
  ]
}
