import json
import test_tabs { BrowserTab, css, open_tab }
import ../helpers { earlier_names, named, open_example, open_with, open_with_two_put_aside }
import ../rules/design { Design }
import ../rules/samples { five_plumes }

with test_tabs

test "Earlier designs lists the latest first" {
  set_time_limit(120s)
  expect earlier_names(open_with_two_put_aside()) == ["Macaw", "Toucan"]
}

// Leaves the question open. The top row is 1.
fn choose_to_remove(tab: BrowserTab, row: Int) {
  tab.click("Earlier designs")
  tab.click(css(".earlier:nth-child({row}) [aria-label^='Remove']"))
}

test "a design that's removed stays gone, and the one in use stays" {
  set_time_limit(120s)
  tab = open_with_two_put_aside()
  for step in ["Earlier designs", "Remove Macaw"] { tab.click(step) }
  expect tab.is_visible("Remove Macaw from Earlier designs?")
  tab.click("Remove")
  expect earlier_names(tab) == ["Toucan"]
  tab.reload()
  expect earlier_names(tab) == ["Toucan"] and tab.value("Design name") == "Flamingo"

  for step in ["Earlier designs", "Remove Toucan", "Remove"] { tab.click(step) }
  tab.reload()
  expect not tab.is_visible("Earlier designs") and tab.count(css(".lost")) == 0
}

// Three designs with one name, which lean back 1°, 2° and 3°.
const namesakes =
  List.filled_by(3, at => Design { ..five_plumes(), name: "Firebird", lean: 1 + at })

fn open_with_namesakes() -> BrowserTab {
  tab = open_with(five_plumes())
  tab.store(:unsent, "shelf", json.encode(namesakes))
  tab
}

fn saved_shelf(tab: BrowserTab) -> List<Design>? {
  json.try_decode<List<Design>>(try tab.stored(:unsent, "shelf"))
}

test "the keyboard can remove a design, but one Enter too many doesn't" {
  tab = open_with_namesakes()
  for answer in [["enter"][..], ["escape"][..], ["tab", "enter"][..]] {
    expect saved_shelf(tab) == namesakes
    tab.press_in("Earlier designs", "enter")
    for key in ["down", "down", "down", "enter"] { tab.press(key) }
    expect tab.is_visible("Remove Firebird from Earlier designs?")
    for key in answer { tab.press(key) }
    expect tab.is_focused("Earlier designs")
  }

  expect saved_shelf(tab) == [namesakes[0], namesakes[2]] and tab.value("Design name") == "Sample"
}

test "only the chosen one of three namesakes goes, although this tab missed another's save" {
  set_time_limit(120s)
  tab = open_with_namesakes()
  toucan = named("Toucan")
  tab.store(:unsent, "shelf", json.encode([toucan] + namesakes), is_heard: false)
  choose_to_remove(tab, 2)
  tab.click("Remove")
  tab.reload()
  expect earlier_names(tab) == ["Toucan", "Firebird", "Firebird"]

  // Opening the first puts Sample on top, so the others are a row further down.
  for (row, design) in [(1, toucan), (3, namesakes[0]), (4, namesakes[2])] {
    tab.click("Earlier designs")
    tab.click(css(".earlier:nth-child({row}) > :first-child"))
    expect tab.stored(:unsent, "design") == json.encode(design)
  }
}

test "whatever another tab does while the question is open, no other design goes" {
  set_time_limit(120s)
  tab = open_with_namesakes()
  other = open_tab("/?show=silhouette")
  choose_to_remove(tab, 2)
  row = each(0..=3)
  if row == 0 {
    open_example(other, "Amazon")
  } else {
    choose_to_remove(other, row)
    other.click("Remove")
  }

  tab.click("Remove")
  left: List<Design> = match row {
    0 => [five_plumes(), namesakes[0], namesakes[2]]
    1 => [namesakes[2]]
    2 => [namesakes[0], namesakes[2]]
    else => [namesakes[0]]
  }

  expect saved_shelf(tab) == left and earlier_names(other).size == left.size
}

test "a removal from a list that can no longer be read says so" {
  tab = open_with_namesakes()
  tab.store(:unsent, "shelf", "[", is_heard: false)
  choose_to_remove(tab, 1)
  tab.click("Remove")
  expect saved_shelf(tab) == namesakes[1..] and tab.has_text(css(".lost"), "earlier designs")
}
