import ./design { Design }
import ./materials { Materials, blank }
import ./samples { drawn, drawn_counts, drawn_store, five_plumes, largest_order, six_rings }
import ./workshop { Workshop }

test "only tips have spares, and they and the wire are rounded up once for the whole group" {
  design = Design { ..six_rings(), trimmings: [:collar, :fringe, :collar] }
  review = Review(design, Workshop { dancers: 3, spare_percent: 1 }, blank)

  // Two rings have ten crystals between them, and the six half circles are 8.48 m long.
  expect lines(review).filter(line => line.item is not :plume(_, _)) == [
    Line { item: :tip(:crystal), count: 31 },
    Line { item: :tip(:mirror), count: 16 },
    Line { item: :socket, count: 102 },
    Line { item: :wire, count: 26 },
    Line { item: :frame(:half_moon), count: 3 },
    Line { item: :trimming(:fringe), count: 3 },
    Line { item: :trimming(:collar), count: 3 },
  ]
}

test "a plain fan needs no tips or trimmings" {
  expect lines(Review(five_plumes(), Workshop {}, blank)).map(line => line.item) == [
    :plume(:ostrich, 40), :plume(:ostrich, 50), :plume(:ostrich, 60), :socket, :wire,
    :frame(:half_moon),
  ]
}

test "the list buys just the dye order's plumes" (seed: u32) {
  set_time_limit(120s)
  materials = Materials {
    ..blank,
    store: drawn_store(seed, 900),
    bundle_sizes: Map.of_pairs([(:peacock, 12)]),
  }

  design = each(drawn(seed), Design { ..drawn(seed), own_counts: drawn_counts(seed, 20) })
  review = Review(design, Workshop {}, materials)
  var to_dye = Map<Item, Int>()
  for bath in review.order.baths {
    for lot in bath.lots.filter(lot => lot.bundles > 0) {
      to_dye.get_or_insert(:plume(lot.stock.feather, lot.stock.length), 0) += lot.bundles
        * lot.bundle_size
    }
  }

  bought = lines(review).filter(line => line.item is :plume(_, _))
  expect Map.of(bought, line => (line.item, line.count * line.size)) == to_dye
  expect bought.sum(line => line.count) == review.order.bundles
}

test "prices never affect the verdict or the order" (
  seed: u32,
  materials: Materials,
  price: Centavos,
) {
  set_time_limit(120s)
  unpriced = Review(drawn(seed), Workshop {}, Materials { ..materials, prices: Map() })
  prices = Map.of(lines(unpriced), line => (line.item, price))
  priced = Review(drawn(seed), Workshop {}, Materials { ..materials, prices })
  expect priced.problems == unpriced.problems and priced.order == unpriced.order
  expect bill_for(priced).unpriced == 0 and bill_for(unpriced).total == 0
}

test "the largest counts, bundles and prices still add up" {
  workshop = Workshop { dancers: 1, bundle_size: 1000 }
  unpriced = Review(largest_order(), workshop, blank)
  plumes = lines(unpriced).filter(line => line.item is :plume(_, _))
  prices = Map.of(plumes, line => (line.item, Centavos(10_000_000)))
  bill = bill_for(Review(largest_order(), workshop, Materials { ..blank, prices }))
  expect unpriced.order.lots().size == 300
  expect bill.total == 29_999_997_000_000_000_000 and bill.per_dancer == bill.total
}
