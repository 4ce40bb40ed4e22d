import json
import random
import test_tabs { BrowserTab, css, open_tab, role }
import ../helpers {
  choose_file, drawn_colors, earlier_names, enter, expect_bundles, is_kept, miss_save, named,
  open_example, open_with, open_with_two_put_aside, violet,
}
import ../rules/examples
import ../rules/samples { five_plumes }

with test_tabs

test "an example replaces the design but not the workshop, and can be undone" {
  tab = open_with(five_plumes())
  enter(tab, "Dancers", "10")
  tab.click("Examples")
  tab.click("Amazon")
  expect tab.value("Design name") == "Amazon" and tab.value("Dancers") == "10"
  tab.click("Undo")
  expect tab.count(css(".plan .plume")) == 5
}

test "a saved copy opens as it was, painting and all" {
  tab = open_with(five_plumes())
  tab.click("Paint with Lime")
  tab.click("Paint L2 of ring 1")
  tab.type("Design name", " ")
  tab.click("Save a copy")
  saved = tab.downloads()[0]
  expect saved.name == "Untitled.json"

  tab.click("Clear the painting")
  choose_file(tab, saved.text())
  expect drawn_colors(tab) == "lime scarlet gold scarlet lime"
}

test "a copy has the whole design, and opening one leaves the workshop's limits in force" {
  tab = open_with(examples.firebird)
  enter(tab, "Weight limit", "3")
  enter(tab, "Pull limit", "2")
  workshop = tab.stored(:unsent, "workshop")
  tab.click("Save a copy")
  expect tab.downloads()[0].text() == json.encode(examples.firebird)

  tab.type("Design name", "Toucan")
  choose_file(tab, tab.downloads()[0].text())
  expect tab.stored(:unsent, "design") == json.encode(examples.firebird)
  expect tab.stored(:unsent, "workshop") == workshop
  expect tab.texts(css(".gauge.over small")) == ["limit 3.00 kg", "limit 2.00 kg"]
}

test "a file that isn't a possible design is refused" {
  good = json.encode(five_plumes())
  tab = open_with(five_plumes())
  choose_file(
    tab,
    each(
      "",
      "[]",
      good.replace(`"sockets":5`, `"sockets":1`),
      good.replace(`"gold","scarlet"`, ""),
    ),
  )
  expect tab.is_visible("That file isn't a backpiece design.") and tab.is_disabled("Undo")
}

test "a design that an example replaced can be opened again after a reload" {
  set_time_limit(120s)
  tab = open_with(five_plumes())
  for example in ["Amazon", "Flamingo"] {
    tab.click("Examples")
    tab.click(example)
  }

  tab.reload()
  expect is_kept(tab, five_plumes())
  expect earlier_names(tab) == ["Sample"]
  tab.click("Earlier designs")
  tab.click("Sample")
  expect tab.count(css(".plan .plume")) == 5
}

test "no run of opening, undoing and reloading loses a design that was on the page" {
  set_time_limit(120s)
  var lot = random.new(u32(each(0..4)))
  var shown: List<Design> = [five_plumes()]
  tab = open_with(five_plumes())
  for step in 0..8 {
    design = Design { ..five_plumes(), lean: 1 + step }
    choose_file(tab, json.encode(design))
    match lot.below(3) {
      // A file whose opening is undone is still on the disk.
      0 => {
        tab.click("Undo")
        continue
      }
      1 => tab.reload()
      else => {}
    }

    shown.push(design)
  }

  for design in shown { expect is_kept(tab, design) }
}

test "a design that can't be put aside is only replaced after a yes" {
  set_time_limit(120s)
  tab = open_tab("/?show=dye")
  tab.type(violet, "15")
  tab.set_storage_full(true)
  for _ in 0..2 {
    open_example(tab, "Amazon")
    expect tab.is_visible("Open Amazon and lose Firebird?")
    tab.click("Cancel")
    expect tab.value("Design name") == "Firebird" and earlier_names(tab) == []
    expect_bundles(tab, "182")
    tab.reload()
  }

  open_example(tab, "Amazon")
  tab.click("Open anyway")
  expect tab.value("Design name") == "Amazon"
  expect_bundles(tab, "203")
}

test "nothing is asked if there's room, or if the design needs no keeping" {
  tab = open_tab("/?show=dye")
  if each(true, false) { tab.type(violet, "15") } else { tab.set_storage_full(true) }
  open_example(tab, "Amazon")
  expect not tab.is_visible(role(:dialog)) and tab.value("Design name") == "Amazon"
  expect_bundles(tab, "203")
}

test "designs that are put aside stay listed while the browser can't save them" {
  set_time_limit(120s)
  tab = open_with_two_put_aside()
  tab.set_storage_full(true)
  for (name, example) in [("Ibis", "Amazon"), ("Heron", "Moon queen")] {
    tab.type("Design name", name)
    open_example(tab, example)
    tab.click("Open anyway")
  }

  expect earlier_names(tab) == ["Heron", "Ibis", "Macaw", "Toucan"]
  expect tab.has_text(css("[role=alert]"), "Your changes couldn't be saved on this device.")
}

test "if this tab missed a save, that's the design that's put aside, named and brought back" {
  tab = open_with(examples.firebird)
  tab.type("Design name", "Toucan")
  miss_save(tab, Design { ..examples.firebird, name: "Macaw" })
  open_example(tab, "Amazon")
  expect tab.is_visible("Opened Amazon. Undo brings back Macaw.")
  expect tab.value("Design name") == "Amazon" and earlier_names(tab) == ["Macaw"]
  tab.click("Undo")
  expect tab.value("Design name") == "Macaw"
}

// The next test opens a design in each way, over one in each state, with and without room to save.
type Source = example | file | earlier

table Mine                | needs_keeping: Bool {
  an_example              | false
  put_aside               | false
  changed                 | true
  changed_but_not_saved   | true
  listed_but_not_saved    | true
  changed_in_other_tab    | true
  saved_over_by_other_tab | true
}

fn is_asking(tab: BrowserTab) -> Bool { tab.is_visible("Open anyway") }

fn open_earlier(tab: BrowserTab, name: Str) {
  for step in ["Earlier designs", name] { tab.click(step) }
}

fn rename_without_saving(tab: BrowserTab) {
  tab.set_storage_full(true)
  tab.type("Design name", "Toucan")
}

// Gives the designs that are at stake, with the one in use first.
fn arrange(tab: BrowserTab, mine: Mine) -> List<Design> {
  match mine {
    :an_example => {
      open_example(tab, "Firebird")
      return [examples.firebird]
    }
    :put_aside => {
      open_earlier(tab, "Ibis")
      return [named("Ibis")]
    }
    :changed => tab.type("Design name", "Toucan")
    :changed_but_not_saved => rename_without_saving(tab)
    :listed_but_not_saved => {
      rename_without_saving(tab)
      open_example(tab, "Flamingo")
      if is_asking(tab) { tab.click("Open anyway") }
      tab.click("Undo")
    }
    :changed_in_other_tab => miss_save(tab, named("Toucan"))
    :saved_over_by_other_tab => {
      rename_without_saving(tab)
      miss_save(tab, named("Macaw"))
      return [named("Toucan"), named("Macaw")]
    }
  }

  [named("Toucan")]
}

fn open_from(tab: BrowserTab, source: Source) {
  match source {
    :example => open_example(tab, "Amazon")
    :file => choose_file(tab, json.encode(named("Amazon")))
    :earlier => open_earlier(tab, "Amazon")
  }
}

// All that's stored, and what the page has of the earlier designs and of failed saves.
fn everything(tab: BrowserTab) -> Text {
  stored = tab.stored_keys(:unsent).map(key => "{key} {tab.stored(:unsent, key) else ""}")
  (stored + earlier_names(tab) + tab.texts(css("[role=alert]"))).join("\n")
}

test "opening a design asks exactly when mine would be lost, and a no changes nothing" {
  set_time_limit(120s)
  (source, mine) = (Source.all[each(0..Source.all.size)], Mine.all[each(0..Mine.all.size)])
  is_full = each(true, false)
  tab = open_with(five_plumes())
  tab.store(:unsent, "shelf", json.encode<List<Design>>([named("Ibis"), named("Amazon")]))
  at_stake = arrange(tab, mine)
  name = at_stake[0].name
  tab.set_storage_full(is_full)

  before = everything(tab)
  open_from(tab, source)
  expect is_asking(tab) == (is_full and mine.needs_keeping)
  if is_asking(tab) {
    tab.click("Cancel")
    expect everything(tab) == before and tab.value("Design name") == name
    open_from(tab, source)
    tab.click("Open anyway")
  } else {
    expect at_stake.all(design => examples.all.has(design) or is_kept(tab, design))
  }

  expect tab.value("Design name") == "Amazon"
  expect tab.is_visible("Opened Amazon. Undo brings back {name}.")
  tab.click("Undo")
  expect tab.value("Design name") == name
}

test "a yes doesn't cover a design that another tab has saved since the question" {
  set_time_limit(120s)
  tab = open_with(named("Toucan"))
  tab.set_storage_full(true)
  open_example(tab, "Amazon")
  tab.store(:unsent, "design", json.encode(named("Macaw")), is_heard: each(true, false))
  tab.click("Open anyway")
  expect tab.is_visible("Open Amazon and lose Macaw?")
  tab.press("escape")
  tab.reload()
  expect tab.value("Design name") == "Macaw"
}

test "the design that this tab shows can be opened over one whose save it missed" {
  tab = open_tab("/?show=silhouette")
  miss_save(tab, named("Macaw"))
  open_example(tab, "Firebird")
  tab.reload()
  expect tab.value("Design name") == "Firebird" and earlier_names(tab) == ["Macaw"]
}
