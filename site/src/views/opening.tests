// Opens a design in each way, over a design in each state, with and without room to save.
import json
import test_tabs { BrowserTab, css, open_tab }
import ../helpers { choose_file, earlier_names, is_kept, miss_save, named, open_example, open_with }
import ../rules/design { Design }
import ../rules/examples
import ../rules/samples { five_plumes }

with test_tabs

type Source = example | file | earlier

table Mine                | needs_keeping: Bool {
  an_example              | false
  put_aside               | false
  changed                 | true
  changed_but_not_saved   | true
  listed_but_not_saved    | true
  changed_in_other_tab    | true
  saved_over_by_other_tab | true
}

fn is_asking(tab: BrowserTab) -> Bool { tab.is_visible("Open anyway") }

fn open_earlier(tab: BrowserTab, name: Str) {
  for step in ["Earlier designs", name] { tab.click(step) }
}

fn rename_without_saving(tab: BrowserTab) {
  tab.set_storage_full(true)
  tab.type("Design name", "Toucan")
}

// Gives the designs that are at stake, with the one in use first.
fn arrange(tab: BrowserTab, mine: Mine) -> List<Design> {
  match mine {
    :an_example => {
      open_example(tab, "Firebird")
      return [examples.firebird]
    }
    :put_aside => {
      open_earlier(tab, "Ibis")
      return [named("Ibis")]
    }
    :changed => tab.type("Design name", "Toucan")
    :changed_but_not_saved => rename_without_saving(tab)
    :listed_but_not_saved => {
      rename_without_saving(tab)
      open_example(tab, "Flamingo")
      if is_asking(tab) { tab.click("Open anyway") }
      tab.click("Undo")
    }
    :changed_in_other_tab => miss_save(tab, named("Toucan"))
    :saved_over_by_other_tab => {
      rename_without_saving(tab)
      miss_save(tab, named("Macaw"))
      return [named("Toucan"), named("Macaw")]
    }
  }

  [named("Toucan")]
}

fn open_from(tab: BrowserTab, source: Source) {
  match source {
    :example => open_example(tab, "Amazon")
    :file => choose_file(tab, json.encode(named("Amazon")))
    :earlier => open_earlier(tab, "Amazon")
  }
}

// All that's stored, and what the page has of the earlier designs and of failed saves.
fn everything(tab: BrowserTab) -> Text {
  stored = tab.stored_keys(:unsent).map(key => "{key} {tab.stored(:unsent, key) else ""}")
  (stored + earlier_names(tab) + tab.texts(css("[role=alert]"))).join("\n")
}

test "opening a design asks exactly when mine would be lost, and a no changes nothing" {
  set_time_limit(120s)
  (source, mine) = (Source.all[each(0..Source.all.size)], Mine.all[each(0..Mine.all.size)])
  is_full = each(true, false)
  tab = open_with(five_plumes())
  tab.store(:unsent, "shelf", json.encode<List<Design>>([named("Ibis"), named("Amazon")]))
  at_stake = arrange(tab, mine)
  name = at_stake[0].name
  tab.set_storage_full(is_full)

  before = everything(tab)
  open_from(tab, source)
  expect is_asking(tab) == (is_full and mine.needs_keeping)
  if is_asking(tab) {
    tab.click("Cancel")
    expect everything(tab) == before and tab.value("Design name") == name
    open_from(tab, source)
    tab.click("Open anyway")
  } else {
    expect at_stake.all(design => examples.all.has(design) or is_kept(tab, design))
  }

  expect tab.value("Design name") == "Amazon"
  expect tab.is_visible("Opened Amazon. Undo brings back {name}.")
  tab.click("Undo")
  expect tab.value("Design name") == name
}

test "a yes doesn't cover a design that another tab has saved since the question" {
  set_time_limit(120s)
  tab = open_with(named("Toucan"))
  tab.set_storage_full(true)
  open_example(tab, "Amazon")
  tab.store(:unsent, "design", json.encode(named("Macaw")), is_heard: each(true, false))
  tab.click("Open anyway")
  expect tab.is_visible("Open Amazon and lose Macaw?")
  tab.press("escape")
  tab.reload()
  expect tab.value("Design name") == "Macaw"
}

test "the design that this tab shows can be opened over one whose save it missed" {
  tab = open_tab("/?show=silhouette")
  miss_save(tab, named("Macaw"))
  open_example(tab, "Firebird")
  tab.reload()
  expect tab.value("Design name") == "Firebird" and earlier_names(tab) == ["Macaw"]
}
