// Small designs whose figures can be worked out by hand, and full-sized ones that are drawn by lot.
import random
import ./catalog { Dye, Feather, Frame, Stock, Tip, Trimming }
import ./design { Design, Edge, Length, OwnCount, OwnCounts, Ring }
import ./store { Count, Store }
import ./weights { Weights, all_materials }

// An upright half moon with one ring and no trimmings.
pub fn fan_of(ring: Ring) -> Design {
  Design { name: "Sample", frame: :half_moon, rings: [ring], lean: 0 }
}

// From the left, the plumes are gold 40, scarlet 50, gold 60, scarlet 50 and gold 40.
pub fn five_plumes() -> Design { fan_of(Ring(:ostrich, 5, 60, 40, [:gold, :scarlet])) }

// A crest that's small enough for the dancer to stick out past its short side.
pub fn goose_crest(left: Length, center: Length, right: Length) -> Design {
  ring = Ring { ..Ring(:goose, 21, center, left, [:white]), right_length: right }
  Design { ..fan_of(ring), frame: :crest, is_symmetrical: false }
}

// An upright half moon with all six rings, no two alike, and every kind of feather and tip.
pub fn six_rings() -> Design {
  Design {
    ..five_plumes(),
    rings: [
      Ring { ..Ring(:goose, 3, 20, 20, [:white]), tip: :crystal },
      Ring(:rooster, 4, 30, 30, [:gold]),
      Ring { ..Ring(:ostrich, 5, 40, 40, [:scarlet]), tip: :mirror },
      Ring(:peacock, 6, 50, 50, [:gold]),
      Ring { ..Ring(:pheasant, 7, 100, 100, [:black]), tip: :crystal },
      Ring(:ostrich, 9, 40, 40, [:scarlet]),
    ],
  }
}

// Every socket that a fan can have, painted to make as many lines as possible, each of which has
// the largest count.
pub fn largest_order() -> Design {
  feathers = Feather.all[..] + [Feather.pheasant]
  rings = List.filled_by(6, at => Ring {
    ..Ring(feathers[at], 61, feathers[at].longest, feathers[at].shortest, [:gold]),
    painted: Map.of(List.filled_by(61, it => it), it => (it - 30, Dye.all[(it + 7 * at) % 15])),
  })

  own_counts = Map.of(every_stock(), stock => (stock, OwnCount(9_999_999)))
  Design { name: "Largest", frame: :sunburst, rings, is_symmetrical: false, own_counts }
}

// A generated Design leans toward small numbers and the ends of ranges. Here every choice that the
// editors offer is as likely as any other.
pub fn drawn(seed: u32) -> Design {
  var lot = random.new(seed)
  rings = List.filled_by(1 + lot.below(6), _ => {
    feather = Feather.all[lot.below(Feather.all.size)]
    lengths = feather.longest - feather.shortest + 1
    Ring {
      feather,
      sockets: 3 + lot.below(59),
      left_length: feather.shortest + lot.below(lengths),
      center_length: feather.shortest + lot.below(lengths),
      right_length: feather.shortest + lot.below(lengths),
      colors: List.filled_by(1 + lot.below(8), _ => Dye.all[lot.below(Dye.all.size)]),
      band: 1 + lot.below(8),
      edge: Edge.all[lot.below(Edge.all.size)],
      tip: Tip.all[lot.below(Tip.all.size)],
    }
  })

  Design {
    name: "Drawn",
    frame: Frame.all[lot.below(Frame.all.size)],
    rings,
    is_symmetrical: lot.below(2) == 0,
    lean: lot.below(31),
    trimmings: Trimming.all.filter(_ => lot.below(2) == 0),
  }
}

// About two thirds of the materials get a weight, of up to three times the guess.
pub fn drawn_weights(seed: u32) -> Weights {
  var lot = random.new(seed), weights: Weights = Map()
  for material in all_materials() {
    if lot.below(3) > 0 {
      weights[material] = 1 + lot.below(material.guessed_milligrams() * 3 / 10)
    }
  }

  weights
}

// About half of all the stocks, in no order, each with up to `most` plumes.
pub fn drawn_store(seed: u32, most: Count) -> Store {
  var lot = random.new(seed), stocks = every_stock()
  lot.shuffle(edit stocks)
  Map.of(stocks[..stocks.size / 2], stock => (stock, Count(1 + lot.below(most))))
}

// About half of all the stocks, each with a count of up to `most` bundles.
pub fn drawn_counts(seed: u32, most: OwnCount) -> OwnCounts {
  var lot = random.new(seed)
  stocks = every_stock().filter(_ => lot.below(2) == 0)
  Map.of(stocks, stock => (stock, OwnCount(lot.below(most + 1))))
}

pub fn every_stock() -> List<Stock> {
  Dye.all.flat_map(
    dye => Feather.all.flat_map(feather => feather.sold_lengths()
      .map(length => Stock { dye, feather, length }))
  )
}
