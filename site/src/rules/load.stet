// Estimates what the wearer carries. The harness pivots on its waist belt, so whatever hangs behind
// the back, and the wind on the fan, is felt as a backward pull at the shoulder straps.
import ./catalog { Trimming }
import ./design { Design }
import ./layout { Socket }
import ./silhouette
import ./workshop { Headwind }

// The centimeters from the waist belt up to the shoulder straps, which are level with the hub.
pub const harness_height = 35.0

// Each ring stands this many centimeters behind the one before it.
const ring_depth = 2.0
const socket_milligrams = 5000
const wire_milligrams_per_cm = 600.0

// In kilograms for each cubic meter, and meters a second squared.
const air_density = 1.2
const gravity = 9.81

// Feathers let some air through, so this is less than a solid plate's 1.2.
const drag_coefficient = 0.8

pub type Source = frame | ring(Int) | trimming(Trimming) | wind

// `pull` is in grams too: it's the weight that would pull as hard on a rope.
pub data Part { source: Source, grams: Int, pull: Int }

// A point in centimeters. `up` is measured from the hub, and `behind` from the wearer's back.
pub data Position { across: F64, up: F64, behind: F64 }

// Where a point of a ring is when the fan is worn.
pub fn position(design: Design, ring: Int, radians: F64, radius: F64) -> Position {
  lean = F64(design.lean).to_radians()
  height = radius * radians.cos()
  Position {
    across: radius * radians.sin(),
    up: height * lean.cos(),
    behind: F64(design.frame.standoff) + F64(ring) * ring_depth + height * lean.sin(),
  }
}

pub fn weight(design: Design) -> Int { solid_parts(design).sum(part => part.grams) }

// A fan that pulls forward has no backward pull.
pub fn backward_pull(design: Design, headwind: Headwind) -> Int {
  max(0, parts(design, headwind).sum(part => part.pull))
}

pub fn parts(design: Design, headwind: Headwind) -> List<Part> {
  solid_parts(design) + [wind_part(design, headwind)]
}

fn solid_parts(design: Design) -> List<Part> {
  var all: List<Part> = [hanging(:frame, design.frame.grams, design.frame.standoff)]
  for index in 0..design.rings.size { all.push(ring_part(design, index)) }
  for trimming in Trimming.all.filter(it => design.trimmings.has(it)) {
    all.push(hanging(:trimming(trimming), trimming.grams, trimming.behind))
  }

  all
}

fn hanging(source: Source, grams: Int, behind: Int) -> Part {
  Part { source, grams, pull: rounded_up(F64(grams * behind) / harness_height) }
}

fn ring_part(design: Design, index: Int) -> Part {
  sockets = layout.ring_sockets(design, index)
  wire = layout.wire_length(design.frame, index) * wire_milligrams_per_cm
  mount = F64(socket_milligrams) + wire / F64(sockets.size)
  var milligrams = 0.0, moment = 0.0
  for socket in sockets {
    plume = socket.plume
    vane = F64(plume.length * plume.feather.milligrams_per_cm)
    for (mass, along) in [(mount, 0.0), (vane, 0.5), (F64(plume.tip.milligrams), 1.0)] {
      radius = F64(socket.radius) + F64(plume.length) * along
      milligrams += mass
      moment += mass * position(design, index, socket.radians(), radius).behind
    }
  }

  Part {
    source: :ring(index),
    grams: rounded_up(milligrams / 1000.0),
    pull: rounded_up(moment / 1000.0 / harness_height),
  }
}

// Wind pushes square to a plate's face, and about as hard at any lean that a fan can have.
fn wind_part(design: Design, headwind: Headwind) -> Part {
  claim result.pull >= 0

  sail = silhouette.sail(layout.sockets(design))
  lean = F64(design.lean).to_radians()
  meters_a_second = F64(headwind) / 3.6
  square_meters = sail.area / 10_000.0
  newtons = air_density / 2.0 * meters_a_second.powi(2) * drag_coefficient * square_meters
  lever = sail.height + harness_height * lean.cos() + F64(design.frame.standoff) * lean.sin()

  // Wind below the belt tips the fan forward. That can't be counted on, since the dancer may stop.
  pull = max(0, rounded_up(newtons / gravity * 1000.0 * lever / harness_height))
  Part { source: :wind, grams: 0, pull }
}

// Rounding must never bring a design under a limit.
fn rounded_up(grams: F64) -> Int {
  grams.ceil().to_int() else panic("a load is a finite number")
}
