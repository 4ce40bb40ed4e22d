// Lines the group up across the avenue. Widths are in centimeters.
import ./silhouette { Extent }
import ./workshop { Workshop }

// A dancer takes up this much room, however small the fan is.
const dancer_width = 80

// `width` is the room that one dancer takes. If nobody fits across, there are no rows.
pub data Formation { width: Int, across: Int, rows: Int }

// How many dancers are in each row, from the front.
pub fn Formation.row_sizes(self, dancers: Int) -> List<Int> {
  List.filled_by(@rows, row => min(@across, dancers - row * @across))
}

pub fn row_width(dancers: Int, width: Int, clearance: Int) -> Int {
  dancers * width + (dancers - 1) * clearance
}

pub fn formation(fan_width: Int, workshop: Workshop) -> Formation {
  claim result.width == max(fan_width, 80)

  // That many dancers fit side by side, and one more wouldn't.
  claim fits(result.across, result.width, workshop)
  claim not fits(result.across + 1, result.width, workshop)

  // Everyone has a place, and no row is empty.
  claim if result.across > 0 {
    (result.rows - 1) * result.across < workshop.dancers <= result.rows * result.across
  }

  width = max(fan_width, dancer_width)
  across = (workshop.avenue_width + workshop.clearance) / (width + workshop.clearance)
  Formation { width, across, rows: if across > 0 { workshop.dancers.ceil_div(across) } else { 0 } }
}

// Whether this is the fewest whole centimeters that hold a fan and the dancer under its hub, to a
// hair. No fan reaches a fifth of the ten meters that this covers.
pub spec fn is_just_enough(width: Int, fan: Extent) -> Bool {
  needed = max(fan.left, 40.0) + max(fan.right, 40.0)
  if 0.0 <= fan.left <= 1000.0 and 0.0 <= fan.right <= 1000.0 {
    needed - 0.00001 <= F64(width) < needed + 1.0
  }
}

spec fn fits(dancers: Int, width: Int, workshop: Workshop) -> Bool {
  dancers * width + (dancers - 1) * workshop.clearance <= workshop.avenue_width
}

// Five fans of 236 cm and four spaces of 30 cm make exactly 13 m.
expect formation(236, Workshop {}) == Formation { width: 236, across: 5, rows: 16 }
expect formation(237, Workshop { dancers: 81 }) == Formation { width: 237, across: 4, rows: 21 }
expect formation(64, Workshop {}) == Formation { width: 80, across: 12, rows: 7 }

expect formation(101, Workshop { avenue_width: 100 })
  == Formation { width: 101, across: 0, rows: 0 }

expect formation(236, Workshop { dancers: 12 }).row_sizes(12) == [5, 5, 2]
