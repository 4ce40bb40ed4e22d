// Estimates what the wearer carries. The harness pivots on its waist belt, so whatever hangs behind
// the back, and the wind on the fan, is felt as a backward pull at the shoulder straps.
import ./catalog { Frame, Trimming }
import ./design { Design, max_rings }
import ./layout { Plume, Socket }
import ./silhouette
import ./weights { Weights, milligrams }
import ./workshop { Headwind }

// The centimeters from the waist belt up to the shoulder straps, which are level with the hub.
pub const harness_height = 35.0

// Each ring stands this many centimeters behind the one before it.
const ring_depth = 2.0

// In kilograms for each cubic meter, and meters a second squared.
const air_density = 1.2
const gravity = 9.81

// Feathers let some air through, so this is less than a solid plate's 1.2.
const drag_coefficient = 0.8

pub type Source = frame | ring(Int) | trimming(Trimming) | wind

// `pull` is in grams too: it's the weight that would pull as hard on a rope.
pub data Part { source: Source, grams: Int, pull: Int }

// A point in centimeters. `up` is measured from the hub, and `behind` from the wearer's back.
pub data Position { across: F64, up: F64, behind: F64 }

// Where a point of a ring is when the fan is worn.
pub fn position(design: Design, ring: Int, radians: F64, radius: F64) -> Position {
  lean = F64(design.lean).to_radians()
  height = radius * radians.cos()
  Position {
    across: radius * radians.sin(),
    up: height * lean.cos(),
    behind: F64(design.frame.standoff) + F64(ring) * ring_depth + height * lean.sin(),
  }
}

// All that a fan is made of, in milligrams.
pub spec fn fan_mass(design: Design, weights: Weights) -> Int {
  milligrams(:frame(design.frame), weights)
    + range_list(0, design.rings.size).sum(ring => ring_mass(design, ring, weights))
    + design.worn_trimmings().sum(trimming => milligrams(:trimming(trimming), weights))
}

spec fn ring_mass(design: Design, ring: Int, weights: Weights) -> Int {
  wire_mass(design.frame, ring, weights)
    + layout.ring_sockets(design, ring).sum(socket => socket_mass(socket, weights))
}

// A degree of wire is a little over 0.1745 mm long for each centimeter of its radius.
spec fn wire_mass(frame: Frame, ring: Int, weights: Weights) -> Int {
  radius = frame.hub_radius + ring * frame.ring_spacing
  radius * frame.degrees * 1745 * milligrams(:wire, weights) / 10_000_000
}

spec fn socket_mass(socket: Socket, weights: Weights) -> Int {
  plume = socket.plume
  vane = plume.length * milligrams(:feather(plume.feather), weights)
  milligrams(:socket, weights)
    + vane.ceil_div(plume.feather.longest)
    + milligrams(:tip(plume.tip), weights)
}

pub fn weight(design: Design, weights: Weights) -> Int {
  // Nothing is left out.
  claim result * 1000 >= fan_mass(design, weights)

  solid_parts(design, weights).sum(part => part.grams)
}

// The pull of the frame, every ring and every trimming, on a dancer who's standing still.
pub spec fn standing_pull(design: Design, weights: Weights) -> Int {
  frame_part(design.frame, weights).pull
    + range_list(0, design.rings.size).sum(ring => ring_part(design, ring, weights).pull)
    + design.worn_trimmings().sum(trimming => trimming_part(trimming, weights).pull)
}

// A fan that pulls forward has no backward pull.
pub fn backward_pull(design: Design, headwind: Headwind, weights: Weights) -> Int {
  claim result >= standing_pull(design, weights)
  claim result == max(0, standing_pull(design, weights) + wind_part(design, headwind).pull)

  max(0, parts(design, headwind, weights).sum(part => part.pull))
}

pub fn parts(design: Design, headwind: Headwind, weights: Weights) -> List<Part> {
  solid_parts(design, weights) + [wind_part(design, headwind)]
}

fn solid_parts(design: Design, weights: Weights) -> List<Part> {
  claim result.sum(part => part.grams) * 1000 >= fan_mass(design, weights)
  claim result.sum(part => part.pull) == standing_pull(design, weights)

  [frame_part(design.frame, weights)]
    + ring_parts(design, weights)
    + trimming_parts(design, weights)
}

fn frame_part(frame: Frame, weights: Weights) -> Part {
  hanging(:frame, milligrams(:frame(frame), weights), frame.standoff)
}

fn ring_parts(design: Design, weights: Weights) -> List<Part> {
  spec rings = range_list(0, design.rings.size)
  claim result.sum(part => part.grams) * 1000 >= rings.sum(ring => ring_mass(design, ring, weights))
  claim result.sum(part => part.pull) == rings.sum(ring => ring_part(design, ring, weights).pull)

  var all = List<Part>()
  for index in 0..design.rings.size {
    invariant all.sum(part => part.grams) * 1000
      >= range_list(0, index).sum(ring => ring_mass(design, ring, weights))

    all.push(ring_part(design, index, weights))
  }

  all
}

fn trimming_parts(design: Design, weights: Weights) -> List<Part> {
  design.worn_trimmings().map(trimming => trimming_part(trimming, weights))
}

fn trimming_part(trimming: Trimming, weights: Weights) -> Part {
  hanging(:trimming(trimming), milligrams(:trimming(trimming), weights), trimming.behind)
}

// `mass` is in milligrams.
fn hanging(source: Source, mass: Int, behind: Int) -> Part {
  pull = rounded_up(F64(mass * behind) / 1000.0 / harness_height)
  Part { source, grams: mass.ceil_div(1000), pull }
}

fn ring_part(design: Design, index: Int, weights: Weights) -> Part {
  claim result.grams * 1000 >= ring_mass(design, index, weights)

  sockets = layout.ring_sockets(design, index)
  wire = wire_milligrams(design.frame, index, weights)
  plumes = sockets.sum(socket => mounted_milligrams(socket.plume, weights))
  Part {
    source: :ring(index),
    grams: (wire + plumes).ceil_div(1000),
    pull: ring_pull(design, index, sockets, wire, weights),
  }
}

fn wire_milligrams(frame: Frame, ring: Int, weights: Weights) -> Int {
  require 0 <= ring < max_rings
  claim result >= wire_mass(frame, ring, weights)

  rounded_up(layout.wire_length(frame, ring) * (F64(milligrams(:wire, weights)) / 100.0))
}

// A plume with its socket and its tip.
fn mounted_milligrams(plume: Plume, weights: Weights) -> Int {
  longest = milligrams(:feather(plume.feather), weights)
  vane = (plume.length * longest).ceil_div(plume.feather.longest)
  milligrams(:socket, weights) + vane + milligrams(:tip(plume.tip), weights)
}

// An arc balances on its center line, and the longer it is, the nearer that is to the hub.
fn wire_center(design: Design, ring: Int) -> Position {
  half = F64(design.frame.degrees).to_radians() / 2.0
  position(design, ring, 0.0, F64(layout.wire_radius(design.frame, ring)) * half.sin() / half)
}

// The ring's wire weighs `wire` milligrams.
fn ring_pull(design: Design, ring: Int, sockets: [Socket], wire: Int, weights: Weights) -> Int {
  mount = F64(milligrams(:socket, weights))
  var moment = F64(wire) * wire_center(design, ring).behind
  for socket in sockets {
    plume = socket.plume
    longest = milligrams(:feather(plume.feather), weights)
    vane = F64(plume.length * longest) / F64(plume.feather.longest)
    tip = F64(milligrams(:tip(plume.tip), weights))
    for (mass, along) in [(mount, 0.0), (vane, 0.5), (tip, 1.0)] {
      radius = F64(socket.radius) + F64(plume.length) * along
      moment += mass * position(design, ring, socket.radians(), radius).behind
    }
  }

  rounded_up(moment / 1000.0 / harness_height)
}

// Wind pushes square to a plate's face, and about as hard at any lean that a fan can have.
fn wind_part(design: Design, headwind: Headwind) -> Part {
  claim result.pull >= 0

  sockets = layout.sockets(design)
  sail = silhouette.sail(sockets)
  lean = F64(design.lean).to_radians()
  meters_a_second = F64(headwind) / 3.6
  square_meters = sail.area / 10_000.0
  newtons = air_density / 2.0 * meters_a_second.powi(2) * drag_coefficient * square_meters
  behind = sail_depth(design, sockets, sail.area)
  lever = sail.height + harness_height * lean.cos() + behind * lean.sin()

  // Wind below the belt tips the fan forward. That can't be counted on, since the dancer may stop.
  pull = max(0, rounded_up(newtons / gravity * 1000.0 * lever / harness_height))
  Part { source: :wind, grams: 0, pull }
}

// How far behind the wearer's back the wind meets an upright fan, on average over its `area`. What
// gets past the rings in front goes on to the next one.
fn sail_depth(design: Design, sockets: [Socket], area: F64) -> F64 {
  var depth = F64(design.frame.standoff)
  for ring in 1..design.rings.size {
    in_front = silhouette.sail(sockets.filter(socket => socket.ring < ring))
    depth += ring_depth * (1.0 - in_front.area / area)
  }

  depth
}

// Rounding must never bring a design under a limit.
fn rounded_up(amount: F64) -> Int {
  amount.ceil().to_int() else panic("a load is a finite number")
}
