// The workshop's own counts of bundles, as they're typed on the dye order.
import test_tabs { BrowserTab, css, open_tab }
import ../helpers {
  add_to_store, enter, expect_bundles, lines_under, open_example, sheet_facts, sheet_values,
  store_gold_pheasant, violet, weight,
}

with test_tabs

const gold = "Our count of Gold pheasant, 100 cm"
const our_violet = "Ostrich, 60 cm 6 480 48 50 ours: 15 page's: 11"
const the_pages_violet = "Ostrich, 60 cm 6 480 48 50 11"

fn open_with_15() -> BrowserTab {
  tab = open_tab("/?show=dye")
  tab.type(violet, "15")
  tab.press("tab")
  tab
}

fn sheet_rows(tab: BrowserTab) -> List<Text> { tab.texts(css(".paper tbody tr")) }

test "our count is shown beside the page's, and the totals and costs follow it until it's cleared" {
  set_time_limit(120s)
  tab = open_with_15()
  expect lines_under(tab, :violet) == [our_violet] and tab.is_visible("Violet: 15 bundles")
  expect_bundles(tab, "182")
  expect weight(tab) == "4.07 kg"
  expect tab.texts(css(".verdict")) == ["Ready to make", "Ready to make"]

  tab.set_printing(true)
  expect lines_under(tab, :violet) == [our_violet] and not tab.is_visible(violet)
  tab.set_printing(false)

  tab.click("Shopping list")
  tab.type("Price of Ostrich, 60 cm", "6")
  expect sheet_rows(tab)[3] == "Ostrich, 60 cm 30 bundles of 50 R$ a plume R$ 9,000.00"
  expect sheet_values(tab)[1..] == ["at least R$ 9,000.00", "at least R$ 112.50"]

  tab.click("Dye order")
  tab.type(violet, "")
  expect lines_under(tab, :violet) == [the_pages_violet]
  expect_bundles(tab, "178")
}

test "each count is one step to undo, and outlasts a reload" {
  set_time_limit(120s)
  tab = open_with_15()
  tab.type(gold, "12")
  expect tab.is_visible("Gold: 66 bundles")
  expect_bundles(tab, "185")
  for (step, total) in [("Undo", "182"), ("Undo", "178"), ("Redo", "182"), ("Redo", "185")] {
    tab.click(step)
    expect_bundles(tab, total)
    expect tab.value(gold) == if total == "185" { "12" } else { "" }
  }

  tab.reload()
  expect_bundles(tab, "185")
  expect tab.value(violet) == "15" and tab.value(gold) == "12"
}

test "anything but a whole number of up to seven digits is refused, on paper too" {
  set_time_limit(120s)
  tab = open_with_15()
  for text in ["15.5", "1,000", "-3", "10000000", "lots"] {
    tab.type(violet, text)
    expect tab.texts(css(".refusal"))
      == ["Enter a whole number of up to seven digits. It's still 15."]
    expect_bundles(tab, "182")
    tab.set_printing(true)
    expect lines_under(tab, :violet) == [our_violet]
    expect sheet_facts(tab).last() == "Bundles of 50 182"
    tab.set_printing(false)
  }
}

test "a count can have zeros in front and spaces around it" {
  tab = open_tab("/?show=dye")
  tab.type(violet, each("0000015", " 15 "))
  tab.press("enter")
  expect tab.value(violet) == "15"
  expect_bundles(tab, "182")
}

test "a count can't have a sign, an eighth digit or a point" {
  tab = open_tab("/?show=dye")
  tab.type(violet, each("+15", "00000015", "15."))
  expect tab.has_text(css(".refusal"), "It's still blank.")
  expect_bundles(tab, "178")
}

test "a mistake that's typed over a count goes back to it, even if the field wasn't left" {
  set_time_limit(120s)
  tab = open_tab("/?show=dye")
  tab.type(violet, "15.5")
  expect_bundles(tab, "178")
  for text in ["15.5", "1,000", "-3", "10000000", "lots"] {
    tab.type(violet, "15")
    tab.type(violet, text)
    expect tab.has_text(css(".refusal"), "It's still 15.")
    expect_bundles(tab, "182")
  }
}

test "a refused count leaves no step to undo, and takes none from Redo" {
  set_time_limit(120s)
  tab = open_with_15()
  tab.type(gold, "12")
  tab.click("Undo")

  // Its first seven digits are a count, and take effect on the way.
  tab.type(violet, "10000000")
  tab.click("Redo")
  expect_bundles(tab, "185")
  tab.type(gold, "1,000")
  for total in ["182", "178"] {
    tab.click("Undo")
    expect_bundles(tab, total)
  }

  expect tab.is_disabled("Undo")
}

// Save a copy wrote this before a design had counts.
const earlier_firebird = `{"name":"Firebird","frame":"shell","rings":[{"feather":"goose","sockets":19,"left_length":24,"center_length":28,"right_length":24,"colors":["white","canary"],"band":1,"edge":"smooth","tip":"crystal","painted":[]},{"feather":"ostrich","sockets":19,"left_length":38,"center_length":48,"right_length":38,"colors":["gold"],"band":1,"edge":"smooth","tip":"bare","painted":[]},{"feather":"ostrich","sockets":29,"left_length":52,"center_length":70,"right_length":52,"colors":["tangerine","scarlet","fuchsia","violet"],"band":4,"edge":"smooth","tip":"bare","painted":[]},{"feather":"pheasant","sockets":29,"left_length":70,"center_length":100,"right_length":70,"colors":["gold","scarlet"],"band":1,"edge":"staggered","tip":"crystal","painted":[]}],"is_symmetrical":true,"lean":8,"trimmings":["medallion","collar"]}`

test "a count goes with its design, into Earlier designs and a copy" {
  set_time_limit(120s)
  tab = open_with_15()
  tab.click("Save a copy")
  open_example(tab, "Amazon")
  expect_bundles(tab, "203")
  expect not tab.has_text(css(".paper"), "ours:")
  for step in ["Earlier designs", "Firebird"] { tab.click(step) }
  expect_bundles(tab, "182")

  other = open_tab("/?show=dye", browser: "another")
  expect_bundles(other, "178")
  for (text, total) in [(tab.downloads()[0].text(), "182"), (Text(earlier_firebird), "178")] {
    other.add_file("{total}.json", "application/json", text.bytes)
    other.type("Open a file", "{total}.json")
    expect_bundles(other, total)
  }
}

test "what the browser kept before there were counts still opens, with the same order" {
  tab = open_with_15()
  tab.store(:unsent, "design", earlier_firebird)
  tab.store(:unsent, "shelf", "[{earlier_firebird}]")
  tab.reload()
  expect tab.count(css(".lost")) == 0 and tab.is_visible("Earlier designs")
  expect_bundles(tab, "178")
}

test "a count is kept while its line is gone, and while the group changes" {
  set_time_limit(120s)
  tab = open_with_15()
  for step in ["3 29 ostrich", "Color 4, Violet", "Change to Wine"] { tab.click(step) }
  expect lines_under(tab, :wine) == [the_pages_violet] and lines_under(tab, :violet) == []
  expect_bundles(tab, "178")
  tab.click("Change to Violet")
  expect_bundles(tab, "182")
  enter(tab, "Dancers", "40")
  expect lines_under(tab, :violet) == ["Ostrich, 60 cm 6 240 24 50 ours: 15 page's: 6"]
  expect_bundles(tab, "102")
}

test "stored plumes that our count doesn't need go to the shorter lines" {
  set_time_limit(120s)
  tab = open_tab("/?show=dye")
  store_gold_pheasant(tab)
  tab.type(gold, "9")
  expect lines_under(tab, :gold)[2..] == [
    "Pheasant, 70 cm 2 160 16 0 50 4",
    "Pheasant, 80 cm 4 320 32 60 of 80 cm 142 of 110 cm 50 3",
    "Pheasant, 90 cm 4 320 32 352 of 110 cm 50 0",
    "Pheasant, 100 cm 5 400 40 0 50 ours: 9 page's: 0",
  ]
  expect_bundles(tab, "165")
  tab.click("Shopping list")
  expect sheet_rows(tab).filter(line => line.starts_with("Pheasant"))[2..] == [
    "Pheasant, 80 cm 14 bundles of 50 R$ a plume No price",
    "Pheasant, 100 cm 9 bundles of 50 R$ a plume No price",
  ]
}

test "the field keeps the focus when a count takes the store's column away" {
  set_time_limit(120s)
  tab = open_tab("/?show=dye")
  add_to_store(tab, "Violet", "Ostrich", 60, "600")
  expect tab.is_visible(css(".pile"))
  tab.type(violet, "150")
  expect lines_under(tab, :violet) == ["Ostrich, 60 cm 6 480 48 50 ours: 150 page's: 0"]
  expect tab.is_focused(violet)
}

test "a count that's too few for the group is kept and shown, but only ordered while it's enough" {
  set_time_limit(120s)
  why = "Where our count is too few for the group and its spares, the page's is ordered."
  tab = open_tab("/?show=dye")
  tab.type(violet, "10")
  tab.reload()
  expect_bundles(tab, "178")
  for is_paper in [true, false] {
    tab.set_printing(is_paper)
    expect lines_under(tab, :violet) == ["{the_pages_violet} our 10 is too few"]
    expect tab.has_text(css(".paper"), why)
  }

  // Ten bundles are enough for 75 dancers, who need 495 plumes, but 76 need 502.
  enter(tab, "Dancers", "75")
  expect lines_under(tab, :violet) == ["Ostrich, 60 cm 6 450 45 50 ours: 10 page's: 10"]
  expect not tab.has_text(css(".paper"), why)
  enter(tab, "Dancers", "76")
  expect lines_under(tab, :violet) == ["Ostrich, 60 cm 6 456 46 50 11 our 10 is too few"]
}

test "two tabs type counts into one design, and neither loses the other's" {
  set_time_limit(120s)
  first = open_with_15()
  second = open_tab("/?show=dye")
  second.type(gold, "12")
  first.type(violet, "16")
  for tab in [first, second] { expect_bundles(tab, "186") }
}
