import test_tabs { BrowserTab, css, open_tab }
import ./helpers { enter, expect_bundles, violet, weigh, weight }

with test_tabs

// Measuring the page moves a test to Chromium, whose Undo this is about.
fn open_in_chromium(showing: Str) -> BrowserTab {
  tab = open_tab("/?show={showing}")
  _ = tab.bounding_box(css(".stage"))
  tab
}

fn expect_too_heavy(tab: BrowserTab, excess: Str) {
  expect tab.texts(css(".checks .verdict")) == ["Not ready It weighs {excess} kg too much."]
}

test "Ctrl+Z in another field leaves a lowered weight limit alone" {
  set_time_limit(120s)
  (showing, field) = each(
    ("dye", "Design name"),
    ("shopping", "Price of Ostrich, 60 cm"),
    ("dye", violet),
    ("dye", "Dancers"),
  )

  tab = open_in_chromium(showing)
  enter(tab, "Weight limit", "4")
  tab.click(field)
  for key in ["ctrl+z", "ctrl+shift+z"] {
    for _ in 0..5 {
      tab.press(key)
      expect tab.value("Weight limit") == "4" and tab.is_focused(field)
      expect_too_heavy(tab, "0.07")
    }
  }

  tab.reload()
  expect tab.is_visible("limit 4.00 kg")
  expect_too_heavy(tab, "0.07")
}

test "Ctrl+Z takes back a count but not a weight that's folded away, and nothing from Dancers" {
  set_time_limit(120s)
  tab = open_in_chromium("dye")
  weigh(tab, "Shell frame", "2500")
  tab.click(css("summary b", text: "Weights"))
  tab.type(violet, "15")
  tab.press("enter")
  expect_bundles(tab, "182")
  for _ in 0..5 {
    tab.press("ctrl+z")
    expect_too_heavy(tab, "0.17")
  }

  expect tab.value(violet) == ""
  expect_bundles(tab, "178")
  tab.reload()
  expect weight(tab) == "5.17 kg"
  expect_too_heavy(tab, "0.17")

  tab.click("Workshop")
  tab.type(violet, "15")
  tab.click("Dancers")
  tab.press("ctrl+z")
  expect_bundles(tab, "182")
}

test "Ctrl+Z and Ctrl+Shift+Z still work on a workshop's number in its own field" {
  tab = open_in_chromium("dye")
  enter(tab, "Weight limit", "4")
  tab.press("ctrl+z")
  expect tab.is_visible("limit 5.00 kg")
  tab.press("ctrl+shift+z")
  expect tab.is_visible("limit 4.00 kg")
}

test "Ctrl+Z still takes back a count from the next count's field" {
  tab = open_in_chromium("dye")
  tab.type(violet, "15")
  tab.click("Our count of Gold pheasant, 100 cm")
  for _ in 0..2 { tab.press("ctrl+z") }
  expect_bundles(tab, "178")
}
