import test_tabs { BrowserTab, open_tab }
import ../helpers { enter, miss_save, open_with, weight }
import ../rules/examples
import ../rules/samples { five_plumes }

with test_tabs

fn open_frame_editor() -> BrowserTab {
  tab = open_with(five_plumes())
  tab.click("Frame & trim")
  tab
}

test "a frame and its trimmings change the weight, and outlast a reload" {
  tab = open_frame_editor()
  expect weight(tab) == "1.31 kg"
  tab.click("Bead fringe")
  tab.click("Gold medallion")
  tab.click("Bead fringe")
  expect weight(tab) == "1.63 kg"

  // The crest is 200 g lighter, and its wire is 10 g lighter.
  tab.click("Crest")
  tab.reload()
  expect weight(tab) == "1.42 kg"
}

test "a slide is one step to undo, and a choice that changes nothing is none" {
  tab = open_frame_editor()
  tab.click("Half moon")
  expect tab.is_disabled("Undo")
  for degrees in ["5", "12", "20"] { tab.type("Lean back", degrees) }
  tab.click("Fairy lights")
  tab.click("Undo")
  expect tab.value("Lean back") == "20" and not tab.is_checked("Fairy lights")
  tab.press("ctrl+z")
  expect tab.value("Lean back") == "0" and tab.is_disabled("Undo")
  tab.press("ctrl+shift+z")
  expect tab.value("Lean back") == "20"
}

test "a slide that goes on after an undo can be undone too" {
  tab = open_frame_editor()
  tab.type("Lean back", "5")
  tab.press("ctrl+z")
  tab.type("Lean back", "9")
  expect tab.is_disabled("Redo")
  tab.click("Undo")
  expect tab.value("Lean back") == "0"
}

test "Undo goes back two hundred steps, and no further" {
  set_time_limit(120s)
  tab = open_with(examples.firebird)
  tab.click("Frame & trim")
  for _ in 0..201 { tab.click("Fairy lights") }
  expect tab.is_checked("Fairy lights") and weight(tab) == "4.45 kg"
  for _ in 0..199 { tab.click("Undo") }
  expect not tab.is_checked("Fairy lights") and not tab.is_disabled("Undo")
  tab.click("Undo")
  expect tab.is_checked("Fairy lights") and tab.is_disabled("Undo")
}

test "two tabs edit one design, and neither undoes the other's work" {
  first = open_frame_editor()
  second = open_tab("/?show=silhouette")
  first.type("Lean back", "5")
  second.type("Design name", "Toucan")
  expect first.value("Design name") == "Toucan" and first.is_disabled("Undo")
  first.type("Lean back", "9")
  first.click("Undo")
  expect first.value("Lean back") == "5" and second.value("Design name") == "Toucan"
}

test "a tab that missed another's save doesn't put the old design back" {
  tab = open_frame_editor()
  for step in ["Crest", "Shell", "Undo"] { tab.click(step) }
  miss_save(tab, examples.firebird)
  tab.click(each("Sunburst", "Undo", "Redo"))
  tab.reload()
  expect tab.value("Design name") == "Firebird"
}

test "changes add up even while the browser can't save them" {
  tab = open_frame_editor()
  tab.set_storage_full(true)
  for step in ["Gold medallion", "Crest", "Shell", "Undo"] { tab.click(step) }
  enter(tab, "Weight limit", "2")
  enter(tab, "Dancers", "90")
  expect weight(tab) == "1.42 kg" and tab.is_visible("limit 2.00 kg")
}
