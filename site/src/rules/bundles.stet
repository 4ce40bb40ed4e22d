// Turns one fan's sockets into the bundles to dye for the whole group.
import fields
import ./catalog { Dye, Stock, length_step }
import ./design { OwnCount, OwnCounts }
import ./layout { Plume, Socket }
import ./materials { Materials }
import ./store { Pile }
import ./workshop { BundleSize, Workshop }

part proofs/bundles

// One line of the order: all the plumes of one stock, whether they're bought or already in the
// store.
pub data Lot {
  stock: Stock,
  per_fan: Int,
  for_group: Int,
  spares: Int,
  bundle_size: BundleSize,
  // The page's own count, which is the fewest bundles that cover the line.
  fewest: Int,
  own_count: OwnCount?,
  // What's ordered, which is the workshop's own count unless that's missing or too few.
  bundles: Int,
  from_store: List<Pile>,
} where bundles >= 0

pub Lot is fields.Fields

// What became of the workshop's own count.
pub type OwnCountUse = not_given | ordered | too_few(Int)

pub fn Lot.own_count_use(self) -> OwnCountUse {
  count = @own_count else return :not_given
  if count == @bundles { :ordered } else { :too_few(count) }
}

// The plumes that a lot brings to the bench.
spec fn supply(lot: Lot) -> Int { lot.bundles * lot.bundle_size + store.total(lot.from_store) }

// All the lots that are dyed one color.
pub data Bath { dye: Dye, lots: List<Lot> }

pub fn Bath.bundles(self) -> Int {
  claim result == bundles_in(@lots)

  @lots.sum(lot => lot.bundles)
}

spec fn bundles_in(all: [Lot]) -> Int { all.sum(lot => lot.bundles) }
spec fn plumes_in(all: [Lot]) -> Int { all.sum(lot => supply(lot)) }

// All that's dyed for the group, with its totals.
pub data Order { baths: List<Bath>, for_group: Int, spares: Int, bundles: Int }

// The plumes in all of an order's bundles, and those that it takes from the store.
pub spec fn plumes_ordered(order: Order) -> Int { order.baths.sum(bath => plumes_in(bath.lots)) }

// The bundles on all of an order's lines.
pub spec fn bundles_ordered(order: Order) -> Int { order.baths.sum(bath => bundles_in(bath.lots)) }

pub fn Order.lots(self) -> List<Lot> {
  claim every lot: Lot {
    result.has(lot) == any bath in @baths { bath.lots.has(lot) }
  }

  claim bundles_in(result) == bundles_ordered(self)

  @baths.flat_map(bath => bath.lots)
}

pub fn stock_for(plume: Plume) -> Stock {
  claim result.dye == plume.dye and result.feather == plume.feather

  // A plume can be cut shorter, but not longer.
  claim plume.length <= result.length < plume.length + 10

  // Nobody is sent for a length that the feather doesn't come in.
  claim plume.feather.shortest <= result.length <= plume.feather.longest

  length = min(plume.length.ceil_div(length_step) * length_step, plume.feather.longest)
  Stock { dye: plume.dye, feather: plume.feather, length }
}

// Whether these plumes fill that many sockets on every dancer, and leave the workshop's spares.
pub spec fn covers(plumes: Int, per_fan: Int, workshop: Workshop) -> Bool {
  plumes * 100 >= per_fan * workshop.dancers * (100 + workshop.spare_percent)
}

// Whether a lot only takes stored plumes of its own color and feather that are long enough, and
// only as many as its bundles leave it short of.
pub spec fn takes_fairly(lot: Lot, workshop: Workshop) -> Bool {
  (lot.from_store.is_empty() or not covers(supply(lot) - 1, lot.per_fan, workshop))
    and every pile in lot.from_store {
      pile.stock.dye == lot.stock.dye
        and pile.stock.feather == lot.stock.feather
        and pile.stock.length >= lot.stock.length
    }
}

// Whether a lot orders the workshop's own count, or else more than that but not a bundle too many.
spec fn is_own_or_fewest(lot: Lot, workshop: Workshop) -> Bool {
  lot.own_count == lot.bundles
    or (lot.bundles >= (lot.own_count else 0)
      and lot.bundles == lot.fewest
      and not covers(supply(lot) - lot.bundle_size, lot.per_fan, workshop))
}

// How many stored plumes of one stock these lots count on.
spec fn promised(stock: Stock, all: [Lot]) -> Int {
  all.sum(lot => store.count_of(stock, lot.from_store))
}

fn lot_for(
  stock: Stock,
  per_fan: Int,
  own_count: OwnCount?,
  workshop: Workshop,
  bundle_size: BundleSize,
  edit left: List<Pile>,
) -> Lot {
  require per_fan >= 0
  claim result.stock == stock and result.per_fan == per_fan and result.bundle_size == bundle_size
  claim result.for_group == per_fan * workshop.dancers and result.own_count == own_count
  claim covers(supply(result), per_fan, workshop)
  claim is_own_or_fewest(result, workshop)
  claim takes_fairly(result, workshop)

  // The page's count is enough, and even all that's left in the store wouldn't save another bundle.
  spec in_store = store.serving(old left, stock)
  claim 0 <= result.fewest <= result.bundles
  claim covers(result.fewest * bundle_size + in_store, per_fan, workshop)
  claim if result.fewest > 0 {
    not covers((result.fewest - 1) * bundle_size + in_store, per_fan, workshop)
  }

  // The workshop's own count is ordered exactly when it's enough.
  claim if own_count is some(count) {
    (result.bundles == count) == covers(count * bundle_size + in_store, per_fan, workshop)
  }

  claim every stored: Stock {
    store.count_of(stored, left) + store.count_of(stored, result.from_store)
      == store.count_of(stored, old left)
  }

  for_group = per_fan * workshop.dancers
  spares = (for_group * workshop.spare_percent).ceil_div(100)
  needed = for_group + spares
  fewest = max(0, needed - store.available(left, stock)).ceil_div(bundle_size)
  bundles = max(fewest, own_count else 0)
  from_store = store.draw(edit left, stock, max(0, needed - bundles * bundle_size))
  Lot { stock, per_fan, for_group, spares, bundle_size, fewest, own_count, bundles, from_store }
}

fn lots(
  sockets: [Socket],
  own_counts: OwnCounts,
  workshop: Workshop,
  materials: Materials,
) -> List<Lot> {
  // No socket is forgotten, and nothing is ordered twice.
  claim every socket in sockets {
    any lot in result { lot.stock == stock_for(socket.plume) }
  }

  claim every later in 0..result.size {
    every earlier in 0..later { result[earlier].stock != result[later].stock }
  }

  claim every lot in result { lot.per_fan > 0 }

  // Each lot covers the whole group and its spares, whatever count was typed for it.
  claim every lot in result {
    lot.per_fan == sockets.count(socket => stock_for(socket.plume) == lot.stock)
      and lot.for_group == lot.per_fan * workshop.dancers
      and covers(supply(lot), lot.per_fan, workshop)
      and lot.own_count == own_counts.get(lot.stock)
      and is_own_or_fewest(lot, workshop)
      and lot.bundle_size == materials.bundle_size(lot.stock.feather, workshop)
      and takes_fairly(lot, workshop)
  }

  claim every stock: Stock {
    promised(stock, result) <= (materials.store.get(stock) else 0)
  }

  claim result.sum(lot => lot.for_group) == sockets.size * workshop.dancers
  claim covers(plumes_in(result), sockets.size, workshop)

  // Longer lines are served first.
  stocks = stocks_used(sockets).sorted_by(stock => -stock.length)
  var all = List<Lot>(), left = store.laid_out(materials.store)
  for at, stock in stocks {
    invariant all.map(lot => lot.stock) == stocks[..at]
    invariant every stored: Stock {
      promised(stored, all) + store.count_of(stored, left) == (materials.store.get(stored) else 0)
    }

    invariant all.sum(lot => lot.per_fan)
      == stocks[..at].sum(done => sockets.count(socket => stock_for(socket.plume) == done))

    per_fan = sockets.count(socket => stock_for(socket.plume) == stock)
    bundle_size = materials.bundle_size(stock.feather, workshop)
    all.push(lot_for(stock, per_fan, own_counts.get(stock), workshop, bundle_size, edit left))
  }

  proof stocks_add_up(sockets, stocks)
  proof lots_add_up(all, workshop)
  all
}

fn stocks_used(sockets: [Socket]) -> List<Stock> {
  claim every socket in sockets { result.has(stock_for(socket.plume)) }
  claim every stock in result {
    sockets.count(socket => stock_for(socket.plume) == stock) > 0
  }

  claim every later in 0..result.size {
    every earlier in 0..later { result[earlier] != result[later] }
  }

  var stocks = List<Stock>()
  for socket in sockets {
    stock = stock_for(socket.plume)
    if not stocks.has(stock) { stocks.push(stock) }
  }

  stocks
}

// Groups the lots by color, in the catalog's order.
fn baths(all: [Lot]) -> List<Bath> {
  claim every lot in all {
    any bath in result { bath.dye == lot.stock.dye and bath.lots.has(lot) }
  }

  claim every bath in result {
    every lot in bath.lots { all.has(lot) and lot.stock.dye == bath.dye }
  }

  claim result.sum(bath => bundles_in(bath.lots)) == bundles_in(all)
  claim result.sum(bath => plumes_in(bath.lots)) == plumes_in(all)
  claim every stock: Stock {
    result.sum(bath => promised(stock, bath.lots)) == promised(stock, all)
  }

  proof colors_add_up(all, lot => lot.bundles)
  proof colors_add_up(all, lot => supply(lot))
  prove every stock: Stock {
    Dye.all.sum(dye => promised(stock, all.filter(lot => lot.stock.dye == dye)))
      == promised(stock, all)
  } by {
    colors_add_up(all, lot => store.count_of(stock, lot.from_store))
  }

  var found = List<Bath>()
  for at, dye in Dye.all {
    invariant every lot in all {
      if Int(lot.stock.dye) < at {
        any bath in found { bath.dye == lot.stock.dye and bath.lots.has(lot) }
      }
    }

    invariant found.sum(bath => bundles_in(bath.lots))
      == Dye.all[..at].sum(done => bundles_in(all.filter(lot => lot.stock.dye == done)))

    invariant found.sum(bath => plumes_in(bath.lots))
      == Dye.all[..at].sum(done => plumes_in(all.filter(lot => lot.stock.dye == done)))

    invariant every stock: Stock {
      found.sum(bath => promised(stock, bath.lots))
        == Dye.all[..at].sum(done => promised(stock, all.filter(lot => lot.stock.dye == done)))
    }

    bath = bath_of(dye, all)
    if not bath.lots.is_empty() { found.push(bath) }
  }

  found
}

fn bath_of(dye: Dye, all: [Lot]) -> Bath {
  claim result.dye == dye
  claim every lot: Lot {
    result.lots.has(lot) == (all.has(lot) and lot.stock.dye == dye)
  }

  claim bundles_in(result.lots) == bundles_in(all.filter(lot => lot.stock.dye == dye))
  claim plumes_in(result.lots) == plumes_in(all.filter(lot => lot.stock.dye == dye))
  claim every stock: Stock {
    promised(stock, result.lots) == promised(stock, all.filter(lot => lot.stock.dye == dye))
  }

  alike = all.filter(lot => lot.stock.dye == dye)
  Bath { dye, lots: alike.sorted_by(lot => (Int(lot.stock.feather), lot.stock.length)) }
}

// Whether every socket has a line under its own color, with enough plumes for all the sockets that
// share it on every dancer, and for their spares.
pub spec fn dresses_the_group(order: Order, sockets: [Socket], workshop: Workshop) -> Bool {
  every socket in sockets {
    any bath in order.baths {
      bath.dye == socket.plume.dye and any lot in bath.lots {
        lot.stock == stock_for(socket.plume)
          and covers(supply(lot), sockets.count(it => stock_for(it.plume) == lot.stock), workshop)
      }
    }
  }
}

// Whether no stored plume is promised twice, or to a line that it can't serve.
pub spec fn keeps_to_the_store(order: Order, workshop: Workshop, materials: Materials) -> Bool {
  (every bath in order.baths {
    every lot in bath.lots { takes_fairly(lot, workshop) }
  })
    and every stock: Stock {
      order.baths.sum(bath => promised(stock, bath.lots)) <= (materials.store.get(stock) else 0)
    }
}

pub fn order_for(
  sockets: [Socket],
  own_counts: OwnCounts,
  workshop: Workshop,
  materials: Materials,
) -> Order {
  claim dresses_the_group(result, sockets, workshop)
  claim keeps_to_the_store(result, workshop, materials)

  // Each line has its feather's bundle size, and no bundle too many but those that were typed.
  claim every bath in result.baths {
    every lot in bath.lots {
      lot.per_fan == sockets.count(socket => stock_for(socket.plume) == lot.stock)
        and lot.bundle_size == materials.bundle_size(lot.stock.feather, workshop)
        and lot.own_count == own_counts.get(lot.stock)
        and is_own_or_fewest(lot, workshop)
    }
  }

  // A count for plumes that nobody wears orders nothing.
  claim every bath in result.baths {
    every lot in bath.lots { lot.per_fan > 0 }
  }

  // The totals are for the whole fan, and agree with the lines below them.
  claim result.for_group == sockets.size * workshop.dancers
  claim covers(plumes_ordered(result), sockets.size, workshop)
  claim result.bundles == bundles_ordered(result)

  all = lots(sockets, own_counts, workshop, materials)
  Order {
    baths: baths(all),
    for_group: all.sum(lot => lot.for_group),
    spares: all.sum(lot => lot.spares),
    bundles: all.sum(lot => lot.bundles),
  }
}
