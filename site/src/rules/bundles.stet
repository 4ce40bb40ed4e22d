// Turns one fan's sockets into the bundles to dye for the whole group.
import ./catalog { Dye, Feather }
import ./layout { Plume, Socket }
import ./workshop { Workshop }

// Plumes are sold in lengths that go up by this many centimeters, and are then cut to size.
const length_step = 10

// The plumes in a bundle are all alike, and are dyed together.
pub data Stock { dye: Dye, feather: Feather, length: Int }

// All the bundles of one stock.
pub data Lot { stock: Stock, per_fan: Int, for_group: Int, spares: Int, bundles: Int }

// All the lots that are dyed one color.
pub data Bath { dye: Dye, lots: List<Lot> }

pub fn Bath.bundles(self) -> Int { @lots.sum(lot => lot.bundles) }

pub fn stock_for(plume: Plume) -> Stock {
  claim result.dye == plume.dye and result.feather == plume.feather

  // A plume can be cut shorter, but not longer.
  claim plume.length <= result.length < plume.length + 10

  length = plume.length.ceil_div(length_step) * length_step
  Stock { dye: plume.dye, feather: plume.feather, length }
}

// Whether these bundles fill that many sockets on every dancer, and leave the workshop's spares.
pub spec fn covers(bundles: Int, per_fan: Int, workshop: Workshop) -> Bool {
  bundles * workshop.bundle_size * 100
    >= per_fan * workshop.dancers * (100 + workshop.spare_percent)
}

fn lot_for(stock: Stock, per_fan: Int, workshop: Workshop) -> Lot {
  claim covers(result.bundles, per_fan, workshop)
  claim not covers(result.bundles - 1, per_fan, workshop)

  for_group = per_fan * workshop.dancers
  spares = (for_group * workshop.spare_percent).ceil_div(100)
  Lot {
    stock,
    per_fan,
    for_group,
    spares,
    bundles: (for_group + spares).ceil_div(workshop.bundle_size),
  }
}

pub fn lots(sockets: [Socket], workshop: Workshop) -> List<Lot> {
  // No socket is forgotten, and nothing is ordered twice.
  claim every socket in sockets {
    any lot in result { lot.stock == stock_for(socket.plume) }
  }

  claim every later in 0..result.size {
    every earlier in 0..later { result[earlier].stock != result[later].stock }
  }

  // Each lot covers the whole group and its spares, and wouldn't with one bundle fewer.
  claim every lot in result {
    lot.per_fan == sockets.count(socket => stock_for(socket.plume) == lot.stock)
      and covers(lot.bundles, lot.per_fan, workshop)
      and not covers(lot.bundles - 1, lot.per_fan, workshop)
  }

  stocks_used(sockets).map(
    stock => lot_for(stock, sockets.count(socket => stock_for(socket.plume) == stock), workshop)
  )
}

fn stocks_used(sockets: [Socket]) -> List<Stock> {
  claim every socket in sockets { result.has(stock_for(socket.plume)) }
  claim every later in 0..result.size {
    every earlier in 0..later { result[earlier] != result[later] }
  }

  var stocks = List<Stock>()
  for socket in sockets {
    stock = stock_for(socket.plume)
    if not stocks.has(stock) { stocks.push(stock) }
  }

  stocks
}

// Groups the lots by color, in the catalog's order.
pub fn baths(all: [Lot]) -> List<Bath> {
  claim every lot in all {
    any bath in result { bath.dye == lot.stock.dye and bath.lots.has(lot) }
  }

  every_bath = Dye.all.map(dye => Bath { dye, lots: all.filter(lot => lot.stock.dye == dye) })
  every_bath.filter(bath => not bath.lots.is_empty())
}
