import json
import test_tabs { css, open_blank_tab, open_tab }
import ./helpers {
  add_to_store, enter, expect_bundles, figures, lines_under, loads, open_with, sheet_facts,
  sheet_values, two_tone, unfold, weight,
}
import ./rules/catalog { Item, Trimming }
import ./rules/design { Design, Ring }
import ./rules/examples
import ./rules/materials { Centavos, Materials, blank }
import ./rules/samples { every_stock, five_plumes, largest_order }
import ./rules/weights { all_materials }

with test_tabs

test "the example in README.md goes just as it says" {
  set_time_limit(120s)
  verdict = css(".checks .verdict")
  tab = open_tab("/?show=silhouette")
  expect tab.texts(verdict) == ["Ready to make"] and loads(tab) == ["4.07 kg", "2.93 kg"]
  expect figures(tab)[4..] == ["Plumes for 80 dancers 7,680", "Bundles, with spares 178"]

  tab.type("Design name", "Toucan")
  for step in ["3 29 ostrich", "Color 4, Violet", "Change to Emerald"] { tab.click(step) }
  enter(tab, "Dancers", "40")
  expect figures(tab).last() == "Bundles, with spares 93"
  enter(tab, "Weight limit", "4")
  expect tab.texts(verdict) == ["Not ready It weighs 0.07 kg too much."]
  for step in ["Frame & trim", "Gold medallion"] { tab.click(step) }
  expect tab.texts(verdict) == ["Ready to make"] and loads(tab) == ["3.75 kg", "2.77 kg"]

  tab.click("Assembly card")
  expect tab.texts(css("h3, tbody tr"))[..3] == [
    "Ring 4: 29 pheasant plumes with crystal tips, 51 cm from the hub",
    "C 0.0° Gold 100 cm 100 cm 1",
    "L1 + R1 7.9° Scarlet 80 cm 78 cm 2",
  ]
  tab.click("Print the assembly card")

  tab.click("Dye order")
  expect sheet_facts(tab)[1..] == ["Plumes worn 3,840", "Spares, at 10% 384", "Bundles of 50 93"]
  expect tab.is_visible("Emerald: 6 bundles")
  expect lines_under(tab, :emerald) == ["Ostrich, 60 cm 6 240 24 50 6"]
  tab.click("Print the dye order")
}

test "every view fits a phone" {
  set_time_limit(120s)
  tab = open_with(examples.firebird)
  tab.resize(360, 740)
  for showing in Showing.all {
    tab.click(showing.label)
    expect not tab.overflows_horizontally(css("html"))
  }
}

test "no number on the dye order or the shopping list is cut off, on a phone, a desk or paper" {
  set_time_limit(120s)
  tab = open_with(five_plumes(), "shopping")
  enter(tab, "Dancers", "1000")
  tab.type("Price of Ostrich, 60 cm", "99999.99")
  add_to_store(tab, "Gold", "Ostrich", 50, "1200")
  tab.click("Dye order")
  tab.type("Our count of Gold ostrich, 60 cm", "9999999")
  (width, is_paper) = each((360, false), (1280, false), (454, true))
  for sheet in ["Dye order", "Shopping list"] {
    tab.set_printing(false)
    tab.click(sheet)
    tab.resize(width, 900)
    tab.set_printing(is_paper)
    paper = tab.bounding_box(css(".paper"))
    expect tab.bounding_boxes(css(".paper td"))
      .all(cell => cell.x + cell.width <= paper.x + paper.width + 1.0)
    table = if sheet == "Dye order" { "table[aria-label='Gold bundles']" } else { ".paper table" }

    // The dye order's last column is the field, which isn't printed.
    unprinted = if is_paper and sheet == "Dye order" { 1 } else { 0 }
    for at in 1..=tab.count(css("{table} th")) - unprinted {
      expect not tab.overflows_horizontally(css("{table} tbody tr:first-child td:nth-child({at})"))
    }
  }
}

test "on a phone or a tablet, each line of the dye order is a card whose cells stand apart" {
  set_time_limit(120s)
  tab = open_with(five_plumes(), "dye")
  tab.store(:unsent, "workshop", `{"dancers": 5000, "bundle_size": 1}`)
  for color in ["Gold", "Scarlet"] { add_to_store(tab, color, "Ostrich", 80, "1200") }
  field = "Our count of Scarlet ostrich, 50 cm"
  row = "table[aria-label='Scarlet bundles'] tbody tr"
  for (width, count) in [(320, "9999999"), (360, "1000"), (390, "lots"), (820, "10000")] {
    tab.resize(width, 900)
    tab.type(field, count)
    expect not tab.is_visible(css(".paper th")) and not tab.overflows_horizontally(css("html"))
    expect not tab.overflows_horizontally(field) and tab.bounding_box(field).width >= 90.0

    card = tab.bounding_box(css(row))
    cells = tab.bounding_boxes(css("{row} td"))
    expect cells.size == 8 and card.x + card.width <= F64(width)
    for at, cell in cells {
      expect not tab.overflows_horizontally(css("{row} td:nth-child({at + 1})"))
      expect cell.x + cell.width <= card.x + card.width + 1.0
      for other in cells[..at].filter(other => other.y == cell.y) {
        expect other.x + other.width + 10.0 <= cell.x
      }
    }

    // The plume's name takes one line.
    expect cells[0].height < 25.0
  }
}

test "the workshop's materials fit a phone" {
  set_time_limit(120s)
  tab = open_with(five_plumes())
  tab.resize(360, 740)
  add_to_store(tab, "Royal blue", "Pheasant", 130, "1000000")
  expect not tab.overflows_horizontally("Count of Royal blue pheasant, 130 cm")
  for part in ["The store", "Weights", "Bundle sizes"] {
    unfold(tab, part)
    expect not tab.overflows_horizontally(css("html"))
    expect not tab.overflows_horizontally(css(".editor [role=tabpanel]"))
  }
}

test "on a phone, a warning beside the dancer leads to the checks" {
  tab = open_with(five_plumes(), "dancer")
  tab.click("Pause")
  tab.resize(360, 740)
  expect tab.bounding_box(css(".verdict")).y > 740.0
  tab.click("Not ready")
  stage = tab.bounding_box(css(".stage"))
  expect stage.y + stage.height <= tab.bounding_box(css(".verdict")).y < 740.0
}

test "on a phone, that warning also shows for a full fan that's too heavy" {
  tab = open_with(two_tone(), "dancer")
  tab.click("Pause")
  tab.resize(360, 740)
  warning = css(".stage button", text: "Not ready")
  expect not tab.is_visible(warning)
  enter(tab, "Weight limit", "1.5")
  expect tab.is_visible(warning)
}

test "the largest design, for the largest group, opens in every view" {
  set_time_limit(120s)
  rings = List.filled(6, Ring { ..Ring(:pheasant, 61, 130, 130, [:gold]), tip: :mirror })
  tab = open_with(Design {
    name: "Largest",
    frame: :sunburst,
    rings,
    lean: 30,
    trimmings: Trimming.all,
  })

  tab.set_frame_rate(2)
  tab.store(:unsent, "workshop", `{"dancers": 5000, "spare_percent": 100, "bundle_size": 1}`)
  for showing in Showing.all { tab.click(showing.label) }
  tab.click("Dye order")
  expect sheet_values(tab) == ["5,000", "1,830,000", "1,830,000", "3,660,000"]

  // That's 1,700 g of frame, 1,750 g of trimmings, 712.5 g of wire and 366 sockets of 27.6 g.
  expect weight(tab) == "14.27 kg"

  materials = Materials {
    ..blank,
    weights: Map.of(all_materials(), material => (material, 1_000_000)),
    store: Map.of(every_stock(), stock => (stock, 1_000_000)),
    prices: Map.of_pairs([(:plume(:pheasant, 130), 10_000_000), (:tip(:mirror), 10_000_000)]),
  }

  tab.store(:unsent, "materials", json.encode(materials))
  for showing in Showing.all { tab.click(showing.label) }
  unfold(tab, "The store")
  expect tab.count(css(".stored tbody tr")) == 15 * 27

  // At 10 kg each, there are 5 fixed parts, 11.875 m of wire and 366 sockets, plumes and mirrors.
  expect weight(tab) == "11148.76 kg"

  // The store leaves 2,660,000 plumes to buy, with 3,660,000 mirrors.
  expect sheet_values(tab)[1] == "at least R$ 632,000,000,000.00"
}

test "the largest counts on three hundred lines are totaled and priced" {
  set_time_limit(120s)
  tab = open_with(largest_order(), "dye")
  prices = Map.of(every_stock(), it => (Item.plume(it.feather, it.length), Centavos(10_000_000)))
  tab.store(:unsent, "workshop", `{"dancers": 5000, "bundle_size": 1000}`)
  tab.store(:unsent, "materials", json.encode(Materials { ..blank, prices }))
  expect_bundles(tab, "2,999,999,700")
  tab.click("Shopping list")
  expect sheet_values(tab)[1..]
    == ["at least R$ 299,999,970,000,000,000.00", "at least R$ 59,999,994,000,000.00"]
}

test "a damaged save, or an address that's wrong, still opens the page" {
  tab = open_blank_tab()
  tab.store(:local, "design", "not a design")
  tab.visit("/?show=nothing")
  expect tab.value("Design name") == "Firebird"
}

test "random clicks and typing don't break the page" {
  set_time_limit(120s)
  tab = open_with(five_plumes())
  tab.set_reduced_motion(true)
  tab.set_frame_rate(2)
  tab.run_random_steps(80)
}
