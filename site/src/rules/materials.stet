// What the workshop knows of its own materials. Like its numbers, this is the same for any design.
import json { Json }
import ./weights { Weights }

// No field has a default, so a save that has lost one can't be read as if it were blank.
pub data Materials {
  weights: Weights,
  // Whether these replaced saved ones that couldn't be read, and nobody has checked them.
  is_stand_in: Bool,
}

pub Materials is Json

pub const blank = Materials { weights: Map(), is_stand_in: false }
