// Decides which plume goes in each socket. The pictures, the load, the assembly card and the dye
// order all start from these sockets.
import ./catalog { Dye, Feather, Frame, Tip }
import ./design { Design, Edge, Length, Ring }

pub data Plume { feather: Feather, dye: Dye, length: Length, tip: Tip }
  where feather.shortest <= length <= feather.longest

// Left and right are as seen from the front.
pub data Socket {
  ring: Int,
  // The center socket is 0. The others count outward from 1, and are negative on the left.
  place: Int,
  // In tenths of a degree from straight up, and negative on the left.
  angle: Int,
  radius: Int,
  plume: Plume,
}

pub fn Socket.name(self) -> Text {
  if @place == 0 { "C" } else if @place < 0 { "L{-@place}" } else { "R{@place}" }
}

pub fn Socket.full_name(self) -> Text { "{@name()} of ring {@ring + 1}" }

pub fn Socket.radians(self) -> F64 { (F64(@angle) / 10.0).to_radians() }

pub spec fn are_twins(a: Socket, b: Socket) -> Bool {
  a.plume == b.plume and a.radius == b.radius and a.angle == -b.angle and a.place == -b.place
}

pub fn wire_radius(frame: Frame, ring: Int) -> Int { frame.hub_radius + ring * frame.ring_spacing }

// Sockets can't be soldered closer together than this many centimeters.
const socket_pitch = 1.5

// How many sockets fit on a ring's wire.
pub fn wire_room(frame: Frame, ring: Int) -> Int {
  (wire_length(frame, ring) / socket_pitch).floor().to_int_clamped() + 1
}

pub fn wire_length(frame: Frame, ring: Int) -> F64 {
  F64(wire_radius(frame, ring)) * F64(frame.degrees).to_radians()
}

// Every socket of the fan, from the innermost ring outward.
pub fn sockets(design: Design) -> List<Socket> {
  claim result.size == design.rings.sum(ring => ring.sockets)
  claim result == range_list(0, design.rings.size).flat_map(index => ring_sockets(design, index))

  var all = List<Socket>()
  for index in 0..design.rings.size { all.append(ring_sockets(design, index)) }
  all
}

// One ring's sockets, from left to right.
pub fn ring_sockets(design: Design, index: Int) -> List<Socket> {
  require 0 <= index < design.rings.size
  claim result.size == design.rings[index].sockets

  // Each is on this ring's wire, with the ring's tip and a length that its feather comes in.
  claim every socket in result {
    socket.ring == index
      and socket.radius == design.frame.hub_radius + index * design.frame.ring_spacing
      and socket.plume.feather == design.rings[index].feather
      and socket.plume.tip == design.rings[index].tip
      and socket.plume.feather.shortest <= socket.plume.length <= socket.plume.feather.longest
  }

  // A symmetrical design matches plume for plume.
  claim if design.is_symmetrical {
    every at in 0..result.size { are_twins(result[at], result[result.size - 1 - at]) }
  }

  // Only the middle socket of an odd ring is the center, and no socket is listed twice.
  claim every at in 0..result.size { (result[at].place == 0) == (2 * at + 1 == result.size) }
  claim every at in 1..result.size { result[at - 1].place < result[at].place }

  List.filled_by(design.rings[index].sockets, at => socket_at(design, index, at))
}

fn socket_at(design: Design, index: Int, at: Int) -> Socket {
  ring = design.rings[index]
  last = ring.sockets - 1

  // The right half of a symmetrical design has no plumes of its own. It repeats the left's.
  source = if design.is_symmetrical { min(at, last - at) } else { at }
  position = if design.is_symmetrical { steps_from_center(ring, source) } else { at }
  Socket {
    ring: index,
    place: place_at(ring, at),
    angle: angle_at(design.frame, ring, at),
    radius: wire_radius(design.frame, index),
    plume: plume_at(ring, source, position),
  }
}

// This is 0 for the center socket, or for both of the middle two in an even ring.
fn steps_from_center(ring: Ring, at: Int) -> Int { half_steps(ring, at).abs() / 2 }

// The distance from the center line, in halves of the space between two sockets.
fn half_steps(ring: Ring, at: Int) -> Int { 2 * at - (ring.sockets - 1) }

fn place_at(ring: Ring, at: Int) -> Int {
  offset = half_steps(ring, at)
  if offset < 0 { -((1 - offset) / 2) } else { (offset + 1) / 2 }
}

fn angle_at(frame: Frame, ring: Ring, at: Int) -> Int {
  size = toward_end(ring, at, 0, frame.degrees * 10 / 2)
  if half_steps(ring, at) < 0 { -size } else { size }
}

// Goes evenly from `center` on the center line to `end` at the last socket, to the nearest unit.
fn toward_end(ring: Ring, at: Int, center: Int, end: Int) -> Int {
  (part, whole) = (half_steps(ring, at).abs(), ring.sockets - 1)
  (center * (whole - part) + end * part + whole / 2) / whole
}

// `position` is how far along the color sequence the plume is.
fn plume_at(ring: Ring, at: Int, position: Int) -> Plume {
  in_sequence = ring.colors[(position / ring.band) % ring.colors.size]
  dye = ring.painted.get(place_at(ring, at)) else in_sequence
  Plume { feather: ring.feather, dye, length: length_at(ring, at), tip: ring.tip }
}

fn length_at(ring: Ring, at: Int) -> Length {
  claim ring.feather.shortest <= result <= ring.feather.longest

  end = if half_steps(ring, at) < 0 { ring.left_length } else { ring.right_length }
  tapered = toward_end(ring, at, ring.available(ring.center_length), ring.available(end))
  ring.available(tapered * percent_kept(ring.edge, steps_from_center(ring, at) % 4) / 100)
}

// An edge's pattern repeats every four sockets.
table percent_kept(edge: Edge, step: Int) -> Int {
  :staggered | 1 or 3 => 80
  :points    | 1 or 3 => 88
  :points    | 2      => 76
  _          | _      => 100
}
