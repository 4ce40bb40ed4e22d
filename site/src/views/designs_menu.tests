import json
import random
import test_tabs { BrowserTab, css, open_tab, role }
import ../helpers {
  choose_file, drawn_colors, earlier_names, enter, expect_bundles, is_kept, miss_save, named,
  open_example, open_with, open_with_two_put_aside, violet,
}
import ../rules/design { Design }
import ../rules/examples
import ../rules/samples { five_plumes }

with test_tabs

test "an example replaces the design but not the workshop, and can be undone" {
  tab = open_with(five_plumes())
  enter(tab, "Dancers", "10")
  tab.click("Examples")
  tab.click("Amazon")
  expect tab.value("Design name") == "Amazon" and tab.value("Dancers") == "10"
  tab.click("Undo")
  expect tab.count(css(".plan .plume")) == 5
}

test "a saved copy opens as it was, painting and all" {
  tab = open_with(five_plumes())
  tab.click("Paint with Lime")
  tab.click("Paint L2 of ring 1")
  tab.type("Design name", " ")
  tab.click("Save a copy")
  saved = tab.downloads()[0]
  expect saved.name == "Untitled.json"

  tab.click("Clear the painting")
  choose_file(tab, saved.text())
  expect drawn_colors(tab) == "lime scarlet gold scarlet lime"
}

test "a copy has the whole design, and opening one leaves the workshop's limits in force" {
  tab = open_with(examples.firebird)
  enter(tab, "Weight limit", "3")
  enter(tab, "Pull limit", "2")
  workshop = tab.stored(:unsent, "workshop")
  tab.click("Save a copy")
  expect tab.downloads()[0].text() == json.encode(examples.firebird)

  tab.type("Design name", "Toucan")
  choose_file(tab, tab.downloads()[0].text())
  expect tab.stored(:unsent, "design") == json.encode(examples.firebird)
  expect tab.stored(:unsent, "workshop") == workshop
  expect tab.texts(css(".gauge.over small")) == ["limit 3.00 kg", "limit 2.00 kg"]
}

test "a file that isn't a possible design is refused" {
  good = json.encode(five_plumes())
  tab = open_with(five_plumes())
  choose_file(
    tab,
    each(
      "",
      "[]",
      good.replace(`"sockets":5`, `"sockets":1`),
      good.replace(`"gold","scarlet"`, ""),
    ),
  )
  expect tab.is_visible("That file isn't a backpiece design.") and tab.is_disabled("Undo")
}

test "a design that an example replaced can be opened again after a reload" {
  set_time_limit(120s)
  tab = open_with(five_plumes())
  for example in ["Amazon", "Flamingo"] {
    tab.click("Examples")
    tab.click(example)
  }

  tab.reload()
  expect is_kept(tab, five_plumes())
  expect earlier_names(tab) == ["Sample"]
  tab.click("Earlier designs")
  tab.click("Sample")
  expect tab.count(css(".plan .plume")) == 5
}

test "Earlier designs lists the latest first" {
  set_time_limit(120s)
  expect earlier_names(open_with_two_put_aside()) == ["Macaw", "Toucan"]
}

test "opening a design puts aside the one that was saved last, even if this tab missed that save" {
  tab = open_with(examples.firebird)
  tab.type("Design name", "Toucan")
  macaw = Design { ..examples.firebird, name: "Macaw" }
  miss_save(tab, macaw)
  open_example(tab, "Amazon")
  expect tab.value("Design name") == "Amazon" and earlier_names(tab) == ["Macaw"]
}

test "no run of opening, undoing and reloading loses a design that was on the page" {
  set_time_limit(120s)
  var lot = random.new(u32(each(0..4)))
  var shown: List<Design> = [five_plumes()]
  tab = open_with(five_plumes())
  for step in 0..8 {
    design = Design { ..five_plumes(), lean: 1 + step }
    choose_file(tab, json.encode(design))
    match lot.below(3) {
      // A file whose opening is undone is still on the disk.
      0 => {
        tab.click("Undo")
        continue
      }
      1 => tab.reload()
      else => {}
    }

    shown.push(design)
  }

  for design in shown { expect is_kept(tab, design) }
}

// Leaves the question open. The top row is 1.
fn choose_to_remove(tab: BrowserTab, row: Int) {
  tab.click("Earlier designs")
  tab.click(css(".earlier:nth-child({row}) [aria-label^='Remove']"))
}

test "a design that's removed stays gone, and the one in use stays" {
  set_time_limit(120s)
  tab = open_with_two_put_aside()
  for step in ["Earlier designs", "Remove Macaw"] { tab.click(step) }
  expect tab.is_visible("Remove Macaw from Earlier designs?")
  tab.click("Remove")
  expect earlier_names(tab) == ["Toucan"]
  tab.reload()
  expect earlier_names(tab) == ["Toucan"] and tab.value("Design name") == "Flamingo"

  for step in ["Earlier designs", "Remove Toucan", "Remove"] { tab.click(step) }
  tab.reload()
  expect not tab.is_visible("Earlier designs") and tab.count(css(".lost")) == 0
}

// Three designs with one name, which lean back 1°, 2° and 3°.
const namesakes =
  List.filled_by(3, at => Design { ..five_plumes(), name: "Firebird", lean: 1 + at })

fn open_with_namesakes() -> BrowserTab {
  tab = open_with(five_plumes())
  tab.store(:unsent, "shelf", json.encode(namesakes))
  tab
}

fn saved_shelf(tab: BrowserTab) -> List<Design>? {
  json.try_decode<List<Design>>(try tab.stored(:unsent, "shelf"))
}

test "the keyboard can remove a design, but one Enter too many doesn't" {
  tab = open_with_namesakes()
  for answer in [["enter"][..], ["escape"][..], ["tab", "enter"][..]] {
    expect saved_shelf(tab) == namesakes
    tab.press_in("Earlier designs", "enter")
    for key in ["down", "down", "down", "enter"] { tab.press(key) }
    expect tab.is_visible("Remove Firebird from Earlier designs?")
    for key in answer { tab.press(key) }
    expect tab.is_focused("Earlier designs")
  }

  expect saved_shelf(tab) == [namesakes[0], namesakes[2]] and tab.value("Design name") == "Sample"
}

test "only the chosen one of three namesakes goes, although this tab missed another's save" {
  set_time_limit(120s)
  tab = open_with_namesakes()
  toucan = named("Toucan")
  tab.store(:unsent, "shelf", json.encode([toucan] + namesakes), is_heard: false)
  choose_to_remove(tab, 2)
  tab.click("Remove")
  tab.reload()
  expect earlier_names(tab) == ["Toucan", "Firebird", "Firebird"]

  // Opening the first puts Sample on top, so the others are a row further down.
  for (row, design) in [(1, toucan), (3, namesakes[0]), (4, namesakes[2])] {
    tab.click("Earlier designs")
    tab.click(css(".earlier:nth-child({row}) > :first-child"))
    expect tab.stored(:unsent, "design") == json.encode(design)
  }
}

test "whatever another tab does while the question is open, no other design goes" {
  set_time_limit(120s)
  tab = open_with_namesakes()
  other = open_tab("/?show=silhouette")
  choose_to_remove(tab, 2)
  row = each(0..=3)
  if row == 0 {
    open_example(other, "Amazon")
  } else {
    choose_to_remove(other, row)
    other.click("Remove")
  }

  tab.click("Remove")
  left: List<Design> = match row {
    0 => [five_plumes(), namesakes[0], namesakes[2]]
    1 => [namesakes[2]]
    2 => [namesakes[0], namesakes[2]]
    else => [namesakes[0]]
  }

  expect saved_shelf(tab) == left and earlier_names(other).size == left.size
}

test "a removal from a list that can no longer be read says so" {
  tab = open_with_namesakes()
  tab.store(:unsent, "shelf", "[", is_heard: false)
  choose_to_remove(tab, 1)
  tab.click("Remove")
  expect saved_shelf(tab) == namesakes[1..] and tab.has_text(css(".lost"), "earlier designs")
}

test "a design that can't be put aside is only replaced after a yes" {
  set_time_limit(120s)
  tab = open_tab("/?show=dye")
  tab.type(violet, "15")
  tab.set_storage_full(true)
  for _ in 0..2 {
    open_example(tab, "Amazon")
    expect tab.is_visible("Open Amazon and lose Firebird?")
    tab.click("Cancel")
    expect tab.value("Design name") == "Firebird" and earlier_names(tab) == []
    expect_bundles(tab, "182")
    tab.reload()
  }

  open_example(tab, "Amazon")
  tab.click("Open anyway")
  expect tab.value("Design name") == "Amazon"
  expect_bundles(tab, "203")
}

test "nothing is asked if there's room, or if the design needs no keeping" {
  tab = open_tab("/?show=dye")
  if each(true, false) { tab.type(violet, "15") } else { tab.set_storage_full(true) }
  open_example(tab, "Amazon")
  expect not tab.is_visible(role(:dialog)) and tab.value("Design name") == "Amazon"
  expect_bundles(tab, "203")
}

test "the notice names the design that Undo brings back, even if this tab missed a save" {
  tab = open_with(examples.firebird)
  tab.type("Design name", "Toucan")
  macaw = Design { ..examples.firebird, name: "Macaw" }
  miss_save(tab, macaw)
  open_example(tab, "Amazon")
  expect tab.is_visible("Opened Amazon. Undo brings back Macaw.")
  tab.click("Undo")
  expect tab.value("Design name") == "Macaw"
}
