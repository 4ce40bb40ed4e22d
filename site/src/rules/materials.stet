// What the workshop knows of its own materials. Like its numbers, this is the same for any design.
import json { Json }
import ./weights { Weights }

// No field has a default, so a save that has lost one can't be read as if it were blank.
pub data Materials { weights: Weights }

pub Materials is Json

pub const blank = Materials { weights: Map() }
