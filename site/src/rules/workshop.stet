// The facts that a design is judged against. They stay the same when another design is opened.
import json { Json }

pub type Dancers = Int where 1 <= it <= 5000
pub type Percent = Int where 0 <= it <= 100
pub type BundleSize = Int where 1 <= it <= 1000
pub type LimitGrams = Int where 500 <= it <= 30_000
pub type Headwind = Int where 0 <= it <= 40
pub type AvenueWidth = Int where 100 <= it <= 5000
pub type Clearance = Int where 0 <= it <= 300
pub type GapWidth = Int where 1 <= it <= 30

// Lengths are in centimeters, and the headwind is in kilometers an hour.
pub data Workshop {
  dancers: Dancers = 80,
  spare_percent: Percent = 10,
  bundle_size: BundleSize = 50,
  weight_limit: LimitGrams = 5000,
  pull_limit: LimitGrams = 5000,
  headwind: Headwind = 10,
  avenue_width: AvenueWidth = 1300,
  clearance: Clearance = 30,
  widest_gap: GapWidth = 4,
  // Whether these numbers replaced saved ones that couldn't be read, and nobody has checked them.
  is_stand_in: Bool = false,
}

pub Workshop is Json
