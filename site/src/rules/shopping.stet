// What has to be bought for the whole group, and what it costs.
import ./bundles { Lot }
import ./catalog { Feather, Item, Tip }
import ./layout
import ./materials { Centavos }
import ./review { Review }

part proofs/shopping

// `count` is in bundles for plumes, in meters for wire, and otherwise in pieces. `size` is the
// plumes in a bundle, or else 1.
pub data Line { item: Item, count: Int, size: Int = 1 }

// A line with no price has no cost.
pub data Charge { line: Line, price: Centavos?, cost: Int? }

// Sums are in centavos, and leave out the lines that are `unpriced`. With the largest counts of
// bundles, they don't fit an Int.
pub data Bill { charges: List<Charge>, total: i128, per_dancer: i128, unpriced: Int }

pub fn bill_for(review: Review) -> Bill {
  spec prices = review.materials.prices
  spec dancers = review.workshop.dancers
  claim result.charges.map(charge => charge.line) == lines(review)

  // Each line pays for whole bundles, at its own item's price.
  claim every charge in result.charges {
    if prices.get(charge.line.item) is some(price) {
      charge.price == price and charge.cost == some(charge.line.count * charge.line.size * price)
    } else {
      charge.price is none and charge.cost is none
    }
  }

  claim result.total == result.charges.sum(charge => charge.cost else 0)
  claim result.unpriced == result.charges.count(charge => charge.cost is none)

  // The dancers' shares pay the total, and wouldn't if each were a centavo less.
  claim (result.per_dancer - 1) * dancers < result.total <= result.per_dancer * dancers

  charges = lines(review).map(line => charge_for(line, review.materials.prices.get(line.item)))
  var total: i128 = 0
  for charge in charges { total += charge.cost else 0 }

  Bill {
    charges,
    total,
    per_dancer: (total + review.workshop.dancers - 1).floor_div(review.workshop.dancers),
    unpriced: charges.count(charge => charge.cost is none),
  }
}

fn charge_for(line: Line, price: Centavos?) -> Charge {
  Charge { line, price, cost: price.map(each => line.count * line.size * each) }
}

spec fn bundles_bought(all: [Line]) -> Int {
  all.sum(line => if line.item is :plume(_, _) { line.count } else { 0 })
}

spec fn bundles_dyed(feather: Feather, length: Int, lots: [Lot]) -> Int {
  lots.sum(lot => if lot.stock.feather == feather and lot.stock.length == length {
    lot.bundles
  } else {
    0
  })
}

// Whether a line of plumes has these lots' bundles of its feather and length, in that feather's
// size.
spec fn follows(line: Line, lots: [Lot], review: Review) -> Bool {
  match line.item {
    :plume(feather, length) => line.count == bundles_dyed(feather, length, lots)
      and line.size == review.materials.bundle_size(feather, review.workshop)
    else => true
  }
}

fn lines(review: Review) -> List<Line> {
  claim every line in result { line.count > 0 }

  // The list agrees with the dye order, line by line and in all.
  claim every line in result { follows(line, review.order.lots(), review) }
  claim bundles_bought(result) == review.order.bundles

  (plume_lines(review.order.lots(), review) + other_lines(review)).filter(line => line.count > 0)
}

fn plume_lines(lots: [Lot], review: Review) -> List<Line> {
  claim every line in result { line.count >= 0 and follows(line, lots, review) }
  claim bundles_bought(result) == lots.sum(lot => lot.bundles)

  var all = List<Line>()
  for at, feather in Feather.all {
    invariant bundles_bought(all)
      == lots.sum(lot => if Int(lot.stock.feather) < at { lot.bundles } else { 0 })

    all.append(feather_lines(feather, lots, review))
  }

  all
}

fn feather_lines(feather: Feather, lots: [Lot], review: Review) -> List<Line> {
  claim every line in result { line.count >= 0 and follows(line, lots, review) }
  claim bundles_bought(result)
    == lots.sum(lot => if lot.stock.feather == feather { lot.bundles } else { 0 })

  lengths = feather.sold_lengths()
  proof lengths_add_up(feather, lengths, lots)
  lengths.map(length => plume_line(feather, length, lots, review))
}

fn other_lines(review: Review) -> List<Line> {
  claim every line in result { line.item is not :plume(_, _) }

  (design, dancers) = (review.design, review.workshop.dancers)
  var all = List<Line>()
  for tip in Tip.all.filter(tip => tip != :bare) { all.push(tip_line(tip, review)) }
  all.push(Line { item: :socket, count: review.sockets.size * dancers })
  all.push(Line { item: :wire, count: wire_meters(review) })
  all.push(Line { item: :frame(design.frame), count: dancers })
  for trimming in design.worn_trimmings() {
    all.push(Line { item: :trimming(trimming), count: dancers })
  }

  all
}

fn plume_line(feather: Feather, length: Int, lots: [Lot], review: Review) -> Line {
  claim result.item == :plume(feather, length)
    and result.count == bundles_dyed(feather, length, lots)
  claim result.size == review.materials.bundle_size(feather, review.workshop)

  alike = lots.filter(lot => lot.stock.feather == feather and lot.stock.length == length)
  Line {
    item: :plume(feather, length),
    count: alike.sum(lot => lot.bundles),
    size: review.materials.bundle_size(feather, review.workshop),
  }
}

fn tip_line(tip: Tip, review: Review) -> Line {
  worn = review.sockets.count(socket => socket.plume.tip == tip) * review.workshop.dancers
  Line { item: :tip(tip), count: (worn * (100 + review.workshop.spare_percent)).ceil_div(100) }
}

fn wire_meters(review: Review) -> Int {
  var centimeters = 0.0
  for ring in 0..review.design.rings.size {
    centimeters += layout.wire_length(review.design.frame, ring)
  }

  meters = centimeters * F64(review.workshop.dancers) / 100.0
  meters.ceil().to_int() else panic("a wire's length is a finite number")
}
