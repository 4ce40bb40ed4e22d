part of shopping

// Adding up length by length counts each of a feather's lots once.
proof fn lengths_add_up(feather: Feather, lengths: [Int], lots: [Lot]) {
  require every lot in lots {
    lot.stock.feather != feather or lengths.has(lot.stock.length)
  }

  require every later in 0..lengths.size {
    every earlier in 0..later { lengths[earlier] != lengths[later] }
  }

  claim lengths.sum(length => bundles_dyed(feather, length, lots))
    == lots.sum(lot => if lot.stock.feather == feather { lot.bundles } else { 0 })

  if lots.size > 0 { lengths_add_up(feather, lengths, lots[1..]) }
}
