// What the workshop knows of its own materials. Like its numbers, this is the same for any design.
import json { Json }
import ./catalog { Feather, Item }
import ./store { Store }
import ./weights { Weights }
import ./workshop { BundleSize, Workshop }

// From 0 to 100,000 reais.
pub type Centavos = Int where 0 <= it <= 10_000_000

// No field has a default, so a save that has lost one can't be read as if it were blank.
pub data Materials {
  weights: Weights,
  bundle_sizes: Map<Feather, BundleSize>,
  store: Store,
  // Each is for one plume, one piece or a meter of wire.
  prices: Map<Item, Centavos>,
  // Whether these replaced saved ones that couldn't be read, and nobody has checked them.
  is_stand_in: Bool,
}

pub Materials is Json

pub const blank = Materials {
  weights: Map(),
  bundle_sizes: Map(),
  store: Map(),
  prices: Map(),
  is_stand_in: false,
}

pub fn Materials.bundle_size(self, feather: Feather, workshop: Workshop) -> BundleSize {
  claim result
    == if @bundle_sizes.has(feather) { @bundle_sizes[feather] } else { workshop.bundle_size }

  @bundle_sizes.get(feather) else workshop.bundle_size
}
