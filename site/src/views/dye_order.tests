import json
import test_tabs { BrowserTab, css }
import ../helpers {
  a4_width, add_to_store, enter, expect_bundles, expect_rows_on_paper, figures, lines_under,
  open_with, sheet_facts, sheet_values, store_gold_pheasant, unfold, violet,
}
import ../rules/catalog { Dye, Feather }
import ../rules/design { Design, Ring }
import ../rules/examples
import ../rules/layout
import ../rules/samples { drawn, five_plumes, six_rings }
import ../rules/workshop { Workshop }

with test_tabs

test "the order lists each color's bundles for eighty dancers and their spares" {
  tab = open_with(five_plumes(), "dye")
  expect sheet_facts(tab)
    == ["Dancers 80", "Plumes worn 400", "Spares, at 10% 40", "Bundles of 50 10"]
  expect tab.texts(css("h3")) == ["Gold: 6 bundles", "Scarlet: 4 bundles"]
  expect tab.texts(css("thead tr"))[0]
    == "Plume In a fan Group Spares Bundle size Bundles Our count"
  expect tab.texts(css("tbody tr")) == [
    "Ostrich, 40 cm 2 160 16 50 4",
    "Ostrich, 60 cm 1 80 8 50 2",
    "Ostrich, 50 cm 2 160 16 50 4",
  ]
}

test "the order follows the workshop's numbers, and plumes that were painted by hand" {
  tab = open_with(five_plumes())
  tab.click("Paint with Lime")
  tab.click("Paint C of ring 1")
  tab.click("Dye order")
  enter(tab, "Dancers", "33")
  enter(tab, "Spare plumes", "7")
  enter(tab, "Plumes in a bundle", "35")
  expect tab.texts(css("h3")) == ["Gold: 3 bundles", "Scarlet: 3 bundles", "Lime: 2 bundles"]
  expect tab.texts(css("tbody tr"))[2] == "Ostrich, 60 cm 1 33 3 35 2"

  // Each line's spares are rounded up, to 5, 5 and 3.
  expect sheet_facts(tab)
    == ["Dancers 33", "Plumes worn 165", "Spares, at 7% 13", "Bundles of 35 8"]
}

test "thousands have commas, in the lines and in the headings" {
  tab = open_with(five_plumes(), "dye")
  tab.store(:unsent, "workshop", `{"dancers": 5000, "bundle_size": 1}`)
  expect tab.texts(css("h3, tbody tr"))[..2]
    == ["Gold: 16,500 bundles", "Ostrich, 40 cm 2 10,000 1,000 1 11,000"]
}

test "the order has all six rings, and rings of the same plume share a line" {
  tab = open_with(six_rings(), "dye")
  expect sheet_values(tab) == ["80", "2,720", "272", "63"]
  expect tab.texts(css("h3, tbody tr")) == [
    "White: 6 bundles",
    "Goose, 20 cm 3 240 24 50 6",
    "Gold: 19 bundles",
    "Rooster, 30 cm 4 320 32 50 8",
    "Peacock, 50 cm 6 480 48 50 11",
    "Scarlet: 25 bundles",
    "Ostrich, 40 cm 14 1,120 112 50 25",
    "Black: 13 bundles",
    "Pheasant, 100 cm 7 560 56 50 13",
  ]
}

test "Firebird's gold has all six of its lines" {
  expect lines_under(open_with(examples.firebird, "dye"), :gold) == [
    "Ostrich, 40 cm 6 480 48 50 11",
    "Ostrich, 50 cm 13 1,040 104 50 23",
    "Pheasant, 70 cm 2 160 16 50 4",
    "Pheasant, 80 cm 4 320 32 50 8",
    "Pheasant, 90 cm 4 320 32 50 8",
    "Pheasant, 100 cm 5 400 40 50 9",
  ]
}

test "a feather's own bundle size is used for its lines alone, and each line gives its size" {
  tab = open_with(examples.firebird, "dye")
  unfold(tab, "Bundle sizes")
  tab.type("Pheasant plumes in a bundle", "12")
  tab.reload()
  expect lines_under(tab, :white) == ["Goose, 30 cm 9 720 72 50 16"]
  expect lines_under(tab, :gold)[0] == "Ostrich, 40 cm 6 480 48 50 11"
  expect lines_under(tab, :gold)[5] == "Pheasant, 100 cm 5 400 40 12 37"
  expect lines_under(tab, :scarlet).has("Pheasant, 80 cm 6 480 48 12 44")
  expect sheet_facts(tab).last() == "Bundles 338"
  expect figures(tab).last() == "Bundles, with spares 338"

  unfold(tab, "Bundle sizes")
  tab.type("Pheasant plumes in a bundle", "")
  expect sheet_facts(tab).last() == "Bundles of 50 178"
}

test "the total names a size only if it's the one that every line uses" {
  tab = open_with(five_plumes(), "dye")
  unfold(tab, "Bundle sizes")
  tab.type("Ostrich plumes in a bundle", "100")
  expect sheet_facts(tab).last() == "Bundles of 100 5"
}

test "each line shows what it takes from the store, and looking uses nothing up" {
  set_time_limit(120s)
  tab = open_with(examples.firebird, "dye")
  scarlet = lines_under(tab, :scarlet)
  store_gold_pheasant(tab)
  for _ in 0..2 {
    expect tab.texts(css(".paper thead tr"))[0]
      == "Plume In a fan Group Spares From the store Bundle size Bundles Our count"
    expect lines_under(tab, :gold)[2..] == [
      "Pheasant, 70 cm 2 160 16 0 50 4",
      "Pheasant, 80 cm 4 320 32 52 of 80 cm 50 6",
      "Pheasant, 90 cm 4 320 32 52 of 110 cm 50 6",
      "Pheasant, 100 cm 5 400 40 440 of 110 cm 50 0",
    ]
    expect lines_under(tab, :scarlet).map(line => line.replace(" 0 50 ", " 50 ")) == scarlet
    expect tab.is_visible("Gold: 50 bundles")
    expect sheet_facts(tab)[3..] == ["From the store 544", "Bundles of 50 165"]

    tab.click("Print the dye order")
    tab.reload()
    unfold(tab, "The store")
    expect [110, 80, 60].map(length => tab.value("Count of Gold pheasant, {length} cm"))
      == ["500", "60", "900"]
  }
}

test "paper has every column but Our count, and the store's only if something comes from it" {
  set_time_limit(120s)
  tab = open_with(examples.firebird, "dye")
  (has_store, store_heading, gold, total) =
    each((true, " From the store", 50, "169"), (false, "", 63, "182"))
  if has_store { store_gold_pheasant(tab) }
  tab.type(violet, "15")
  tab.type("Our count of Gold ostrich, 40 cm", "3")
  expect_bundles(tab, total)

  tab.resize(a4_width, 1000)
  tab.set_printing(true)
  expect tab.is_visible("Gold: {gold} bundles")
  expect tab.texts(css("table[aria-label='Gold bundles'] thead tr"))
    == ["Plume In a fan Group Spares{store_heading} Bundle size Bundles"]
  expect lines_under(tab, :gold)[0].ends_with(" 50 11 our 3 is too few")
}

test "a color that comes wholly from the store stays listed, with each length that it takes" {
  tab = open_with(examples.firebird, "dye")
  add_to_store(tab, "Violet", "Ostrich", 80, "2000")
  add_to_store(tab, "Violet", "Ostrich", 60, "28")
  expect tab.is_visible("Violet: 0 bundles")
  expect lines_under(tab, :violet) == ["Ostrich, 60 cm 6 480 48 28 of 60 cm 500 of 80 cm 50 0"]
}

test "the longest goose plumes are ordered at 35 cm, since there are none of 40" {
  tab = open_with(Design { ..five_plumes(), rings: [Ring(:goose, 5, 35, 29, [:white])] }, "dye")
  expect lines_under(tab, :white) == ["Goose, 30 cm 2 160 16 50 4", "Goose, 35 cm 3 240 24 50 6"]
}

test "a color is printed whole, even with every length of every feather" {
  rings = Feather.all.map(feather => Ring(feather, 41, feather.longest, feather.shortest, [:gold]))
  tab = open_with(Design { ..five_plumes(), rings }, "dye")
  expect_rows_on_paper(tab, 3 + 3 + 5 + 7 + 9)
}

test "all fifteen colors are listed" {
  rings: List<Ring> = [
    Ring(:goose, 16, 20, 20, Dye.all[..8]),
    Ring(:goose, 14, 20, 20, Dye.all[8..]),
  ]
  tab = open_with(Design { ..five_plumes(), rings }, "dye")
  expect tab.texts(css("h3")) == Dye.all.map(dye => "{dye.label}: 4 bundles")
}

test "whoever dyes what the sheet says can dress the group, and has the spares left" {
  set_time_limit(120s)
  seed = each(0..25)
  design = drawn(u32(seed))
  workshop = Workshop {
    dancers: 1 + 37 * seed,
    spare_percent: 4 * seed,
    bundle_size: 73 - 3 * seed,
  }

  tab = open_with(design, "dye")
  tab.store(:unsent, "workshop", json.encode(workshop))

  var worn = Map<(Dye, Text), Int>()
  for socket in layout.sockets(design) {
    plume = socket.plume
    name = "{plume.feather.label}, {min((plume.length + 9) / 10 * 10, plume.feather.longest)} cm"
    worn.get_or_insert((plume.dye, name), 0) += workshop.dancers
  }

  var total = 0
  for dye in Dye.all {
    for line in lines_under(tab, dye) {
      words = line.words().list()
      ordered = words[7].replace(",", "").to_int() else panic("a line ends with its bundles")
      needed = worn.swap_remove((dye, words[..3].join(" "))) else panic("nobody wears {line}")
      expect (ordered * workshop.bundle_size - needed) * 100 >= needed * workshop.spare_percent
      total += ordered
    }
  }

  expect worn.is_empty()
  expect_bundles(tab, total.with_commas())
}
