// Lines the group up across the avenue. Widths are in centimeters.
import ./silhouette { Extent }
import ./workshop { Workshop }

// A dancer stands under the hub, and takes this much on each side of it.
const body_reach = 40.0

// A dancer takes at least this much, however small her fan is.
pub type Room = Int where it >= 80

// `width` is the room that one dancer takes. If nobody fits across, there are no rows.
pub data Formation { width: Room, across: Int, rows: Int }

// How many dancers are in each row, from the front.
pub fn Formation.row_sizes(self, dancers: Int) -> List<Int> {
  List.filled_by(@rows, row => min(@across, dancers - row * @across))
}

pub fn row_width(dancers: Int, width: Int, clearance: Int) -> Int {
  dancers * width + (dancers - 1) * clearance
}

// How far a dancer and her fan reach together.
pub fn with_dancer(fan: Extent) -> Extent {
  Extent { ..fan, left: max(fan.left, body_reach), right: max(fan.right, body_reach) }
}

pub fn formation(fan: Extent, workshop: Workshop) -> Formation {
  claim is_just_enough(result.width, fan)

  // That many dancers fit side by side, and one more wouldn't.
  claim fits(result.across, result.width, workshop)
  claim not fits(result.across + 1, result.width, workshop)

  // Everyone has a place, and no row is empty.
  claim if result.across > 0 {
    (result.rows - 1) * result.across < workshop.dancers <= result.rows * result.across
  }

  width: Room = with_dancer(fan).width()
  across = (workshop.avenue_width + workshop.clearance) / (width + workshop.clearance)
  Formation { width, across, rows: if across > 0 { workshop.dancers.ceil_div(across) } else { 0 } }
}

// Whether this is the fewest whole centimeters that hold a fan and the dancer under its hub, to a
// hair. No fan reaches a quarter of the ten meters that this covers.
pub spec fn is_just_enough(width: Int, fan: Extent) -> Bool {
  needed = max(fan.left, 40.0) + max(fan.right, 40.0)
  if 0.0 <= fan.left <= 1000.0 and 0.0 <= fan.right <= 1000.0 {
    needed - 0.00001 <= F64(width) < needed + 1.0
  }
}

spec fn fits(dancers: Int, width: Int, workshop: Workshop) -> Bool {
  dancers * width + (dancers - 1) * workshop.clearance <= workshop.avenue_width
}
