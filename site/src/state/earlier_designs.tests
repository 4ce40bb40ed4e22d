import test_tabs { css }
import ../helpers {
  earlier_names, enter, named, open_example, open_with, open_with_two_put_aside, two_tone,
}
import ../rules/samples { five_plumes }

with test_tabs

const shelf_notice = "Your earlier designs couldn't be read. If you saved copies, open those files."

test "earlier designs that can't be read don't vanish in silence, or change the verdict" {
  set_time_limit(120s)
  tab = open_with_two_put_aside()
  (limit, verdict) = each(("5", "Ready to make"), ("1", "Not ready"))
  enter(tab, "Weight limit", limit)
  expect tab.texts(css(".verdict strong")) == [verdict] and tab.count(css(".lost")) == 0

  saved = tab.stored(:unsent, "shelf") else panic("two designs were put aside")
  tab.store(:unsent, "shelf", saved.replace("half_moon", "half_mon"))
  tab.reload()
  expect tab.texts(css(".lost[role=alert]")) == [shelf_notice] and earlier_names(tab) == []
  expect tab.value("Design name") == "Flamingo" and tab.texts(css(".verdict strong")) == [verdict]
}

test "however their list is damaged, and whenever that's found, the page says so" {
  set_time_limit(120s)
  saved = json.encode<List<Design>>([five_plumes(), two_tone()])
  tab = open_with(named("Toucan"))
  tab.store(:unsent, "shelf", saved)
  damaged = each(saved[..saved.size / 2], "", "null", saved.replace(`"sockets":16`, `"sockets":62`))
  moment = each("at once", "on opening the page", "on saving over it")
  tab.store(:unsent, "shelf", damaged, is_heard: moment == "at once")
  if moment == "on opening the page" { tab.reload() }
  if moment != "on saving over it" { expect tab.is_visible(shelf_notice) }

  // Putting a design aside saves the last list that this page could read, which mustn't pass for
  // the whole one.
  left: List<Text> = if moment == "on opening the page" {
    ["Toucan"]
  } else {
    ["Toucan", "Sample", "Sample"]
  }

  open_example(tab, "Amazon")
  expect earlier_names(tab) == left and tab.is_visible(shelf_notice)
  expect tab.stored(:unsent, "shelf.unread") == damaged
  tab.reload()
  expect earlier_names(tab) == left and not tab.is_visible(shelf_notice)
}
