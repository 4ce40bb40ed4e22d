import ./catalog { Feather }
import ./design { Design }
import ./examples
import ./layout
import ./materials { blank }
import ./samples { drawn, drawn_counts, drawn_store, five_plumes }

fn described(workshop: Workshop) -> List<Text> {
  lots(layout.sockets(five_plumes()), Map(), workshop, blank)
    .sorted_by(lot => lot.stock.length)
    .map(
      lot => "{lot.stock.dye.name} {lot.stock.length}: {lot.for_group}+{lot.spares} in {lot.bundles}"
    )
}

test "the center plume is ordered once for each dancer, and the others twice" {
  expect described(Workshop {})
    == ["gold 40: 160+16 in 4", "scarlet 50: 160+16 in 4", "gold 60: 80+8 in 2"]
}

test "an exact fit takes no extra bundle, and part of a spare takes a whole one" {
  exact = Workshop { dancers: 25, spare_percent: 0 }
  expect described(exact)[0] == "gold 40: 50+0 in 1"
  expect described(Workshop { ..exact, spare_percent: 1 })[0] == "gold 40: 50+1 in 2"
}

test "lots of one color share a bath" {
  found = baths(lots(layout.sockets(five_plumes()), Map(), Workshop {}, blank))
  expect found.map(bath => (bath.dye, bath.bundles())) == [(:gold, 6), (:scarlet, 4)]
}

test "dressing the group from the baths leaves the spares on the shelf" (
  design: Design,
  workshop: Workshop,
  materials: Materials,
  seed: u32,
) {
  own_counts = each(design.own_counts, drawn_counts(seed, 9))
  sockets = layout.sockets(design)
  var dyed = Map<Stock, Int>(), used = Map<Stock, Int>()
  for bath in baths(lots(sockets, own_counts, workshop, materials)) {
    for lot in bath.lots {
      dyed.get_or_insert(Stock { ..lot.stock, dye: bath.dye }, 0) += lot.bundles
        * (materials.bundle_sizes.get(lot.stock.feather) else workshop.bundle_size)
      for pile in lot.from_store { dyed.get_or_insert(lot.stock, 0) += pile.count }
    }
  }

  for socket in sockets {
    used.get_or_insert(stock_for(socket.plume), 0) += workshop.dancers
  }

  expect dyed.size == used.size
  for stock, taken in used {
    left = (dyed.get(stock) else 0) - taken
    expect left * 100 >= taken * workshop.spare_percent
  }
}

fn firebird_from(
  piles: [(Dye, Feather, Int, store.Count)],
  own_counts: OwnCounts = Map(),
) -> Order {
  stored = Map.of(piles, ((dye, feather, length, count)) => (Stock { dye, feather, length }, count))
  order_for(
    layout.sockets(examples.firebird),
    own_counts,
    Workshop {},
    Materials { ..blank, store: stored },
  )
}

// Each line's length and bundles, and the length and count of each pile that it takes.
fn served(order: Order, dye: Dye, feather: Feather) -> List<(Int, Int, List<(Int, Int)>)> {
  order.lots()
    .filter(lot => lot.stock.dye == dye and lot.stock.feather == feather)
    .map(
      lot => (lot.stock.length, lot.bundles, lot.from_store.map(it => (it.stock.length, it.count)))
    )
}

test "longer lines are served first, and take only what their bundles leave them short of" {
  order = firebird_from([
    (:gold, :pheasant, 110, 500), (:gold, :pheasant, 80, 60), (:gold, :pheasant, 60, 900),
  ])
  expect served(order, :gold, :pheasant)
    == [(70, 4, []), (80, 6, [(80, 52)]), (90, 6, [(110, 52)]), (100, 0, [(110, 440)])]
  expect served(order, :scarlet, :pheasant) == served(firebird_from([]), :scarlet, :pheasant)
  expect order.bundles == 165
}

test "stored plumes are left alone unless they save a bundle" {
  unused = firebird_from([(:white, :ostrich, 70, 1000), (:violet, :ostrich, 60, 27)])
  expect unused == firebird_from([]) and unused.bundles == 178

  used = firebird_from([(:white, :ostrich, 70, 1000), (:violet, :ostrich, 60, 28)])
  expect served(used, :violet, :ostrich) == [(60, 10, [(60, 28)])] and used.bundles == 177
}

test "a line takes the shortest plumes first, whichever were stored first" {
  order = firebird_from([
    (:violet, :ostrich, 80, 20), (:violet, :ostrich, 60, 5), (:violet, :ostrich, 70, 10),
  ])
  expect served(order, :violet, :ostrich) == [(60, 10, [(60, 5), (70, 10), (80, 13)])]
}

const violet_60 = Stock { dye: :violet, feather: :ostrich, length: 60 }

test "a line with our count takes only what that leaves it short of, and the rest goes to shorter lines" {
  order = firebird_from(
    [(:gold, :pheasant, 110, 500), (:gold, :pheasant, 80, 60), (:gold, :pheasant, 60, 900)],
    own_counts: Map.of_pairs([(Stock { dye: :gold, feather: :pheasant, length: 100 }, 9)]),
  )
  expect served(order, :gold, :pheasant)
    == [(70, 4, []), (80, 3, [(80, 60), (110, 142)]), (90, 0, [(110, 352)]), (100, 9, [])]
  expect order.bundles == 165
}

test "our count is ordered if the store can make up the rest, and not if it's a plume short" {
  // The line needs 528 plumes.
  for (count, stored, line) in [
    (10, 28, (60, 10, [(60, 28)])),
    (10, 27, (60, 11, List<(Int, Int)>())),
    (0, 528, (60, 0, [(60, 528)])),
    (0, 527, (60, 1, [(60, 478)])),
    (4, 900, (60, 4, [(60, 328)])),
  ] {
    own_counts: OwnCounts = Map.of_pairs([(violet_60, count)])
    order = firebird_from([(:violet, :ostrich, 60, stored)], own_counts: own_counts)
    expect served(order, :violet, :ostrich) == [line]
  }
}

test "a count for another color, feather or length orders nothing" {
  stock = each(
    Stock { ..violet_60, dye: :wine },
    Stock { ..violet_60, feather: :peacock },
    Stock { ..violet_60, length: 70 },
  )
  expect firebird_from([], own_counts: Map.of_pairs([(stock, 15)])) == firebird_from([])
}

// This plain model follows the rule's words, a bundle and a plume at a time.
test "each line is served as it would be by hand" (seed: u32) {
  set_time_limit(120s)
  (design, stored) = (drawn(seed), drawn_store(seed, 60))
  own_counts = each(Map<Stock, OwnCount>(), drawn_counts(seed, 6))
  workshop = Workshop { dancers: 1 + Int(seed) % 23, spare_percent: Int(seed) % 31, bundle_size: 7 }
  materials = Materials {
    ..blank,
    store: stored,
    bundle_sizes: Map.of_pairs([(:ostrich, 1), (:pheasant, 24)]),
  }

  sockets = layout.sockets(design)
  var left = Map.of(stored.keys(), stock => (stock, Int(stored[stock])))
  for lot in order_for(sockets, own_counts, workshop, materials)
      .lots()
      .sorted_by(lot => -lot.stock.length) {
    line = lot.stock
    worn = sockets.count(socket => stock_for(socket.plume) == line) * workshop.dancers
    size = match line.feather {
      :ostrich => 1
      :pheasant => 24
      else => 7
    }

    usable = left.keys()
      .filter(it => it.dye == line.dye and it.feather == line.feather and it.length >= line.length)
      .sorted_by(it => it.length)

    var needed = worn, bundles = 0, taken = List<Pile>()
    while (needed - worn) * 100 < worn * workshop.spare_percent { needed += 1 }
    while bundles * size + usable.sum(it => left[it]) < needed { bundles += 1 }
    expect (lot.fewest, lot.own_count) == (bundles, own_counts.get(line))
    if own_counts.get(line) is some(ours) and ours * size + usable.sum(it => left[it]) >= needed {
      bundles = ours
    }

    var in_hand = bundles * size
    for stock in usable {
      var count = 0
      while in_hand < needed and left[stock] > 0 {
        left[stock] -= 1
        in_hand += 1
        count += 1
      }

      if count > 0 { taken.push(Pile { stock, count }) }
    }

    expect (lot.bundles, lot.from_store) == (bundles, taken)
  }
}
