part of bundles

// If each lot covers its own sockets, then together they cover them all.
proof fn lots_add_up(all: [Lot], workshop: Workshop) {
  require every lot in all {
    covers(supply(lot), lot.per_fan, workshop) and lot.for_group == lot.per_fan * workshop.dancers
  }

  claim covers(plumes_in(all), all.sum(lot => lot.per_fan), workshop)
  claim all.sum(lot => lot.for_group) == all.sum(lot => lot.per_fan) * workshop.dancers

  if all.size > 0 { lots_add_up(all[1..], workshop) }
}

// Counting stock by stock counts each socket once.
proof fn stocks_add_up(sockets: [Socket], stocks: [Stock]) {
  require every socket in sockets { stocks.has(stock_for(socket.plume)) }
  require every later in 0..stocks.size {
    every earlier in 0..later { stocks[earlier] != stocks[later] }
  }

  claim stocks.sum(stock => sockets.count(it => stock_for(it.plume) == stock)) == sockets.size

  first = sockets.first() else return
  stocks_add_up(sockets[1..], stocks)
  at = stocks.find(stock_for(first.plume)) else return
  sum_differs_at(
    stocks,
    at,
    stock => sockets.count(it => stock_for(it.plume) == stock),
    stock => sockets[1..].count(it => stock_for(it.plume) == stock),
  )
}

// Adding up color by color counts each lot once.
proof fn colors_add_up(all: [Lot], amount: fn(Lot) -> Int) {
  claim Dye.all.sum(dye => all.filter(lot => lot.stock.dye == dye).sum(amount)) == all.sum(amount)

  first = all.first() else return
  colors_add_up(all[1..], amount)
  sum_differs_at(
    Dye.all,
    Int(first.stock.dye),
    dye => all.filter(lot => lot.stock.dye == dye).sum(amount),
    dye => all[1..].filter(lot => lot.stock.dye == dye).sum(amount),
  )
}
