import ./design { Design }
import ./layout
import ./materials { blank }
import ./samples { five_plumes }

fn described(workshop: Workshop) -> List<Text> {
  lots(layout.sockets(five_plumes()), workshop, blank).map(
    lot => "{lot.stock.dye.name} {lot.stock.length}: {lot.for_group}+{lot.spares} in {lot.bundles}"
  )
}

test "the center plume is ordered once for each dancer, and the others twice" {
  expect described(Workshop {})
    == ["gold 40: 160+16 in 4", "scarlet 50: 160+16 in 4", "gold 60: 80+8 in 2"]
}

test "an exact fit takes no extra bundle, and part of a spare takes a whole one" {
  exact = Workshop { dancers: 25, spare_percent: 0 }
  expect described(exact)[0] == "gold 40: 50+0 in 1"
  expect described(Workshop { ..exact, spare_percent: 1 })[0] == "gold 40: 50+1 in 2"
}

test "lots of one color share a bath" {
  found = baths(lots(layout.sockets(five_plumes()), Workshop {}, blank))
  expect found.map(bath => (bath.dye, bath.bundles())) == [(:gold, 6), (:scarlet, 4)]
}

test "dressing the group from the baths leaves the spares on the shelf" (
  design: Design,
  workshop: Workshop,
  materials: Materials,
) {
  sockets = layout.sockets(design)
  var dyed = Map<Stock, Int>(), used = Map<Stock, Int>()
  for bath in baths(lots(sockets, workshop, materials)) {
    for lot in bath.lots {
      dyed.get_or_insert(Stock { ..lot.stock, dye: bath.dye }, 0) += lot.bundles
        * (materials.bundle_sizes.get(lot.stock.feather) else workshop.bundle_size)
    }
  }

  for socket in sockets {
    used.get_or_insert(stock_for(socket.plume), 0) += workshop.dancers
  }

  expect dyed.size == used.size
  for stock, taken in used {
    left = (dyed.get(stock) else 0) - taken
    expect left * 100 >= taken * workshop.spare_percent
  }
}
