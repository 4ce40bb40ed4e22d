// Finds bald gaps, which are places where the fan should look solid but can be seen through.
import ./catalog { Feather, Frame }
import ./design { Design, Ring, max_sockets }
import ./layout { Socket }
import ./silhouette
import ./workshop { GapWidth }

// A bare stretch of one band of the fan, between the plumes in two sockets. A band is a centimeter
// deep, and `from` and `to` are in radians.
pub data Opening { band: Int, from: F64, to: F64, left: Socket, right: Socket }

pub fn Opening.radius(self) -> F64 { F64(@band) + 0.5 }

pub fn Opening.width(self) -> F64 { (@to - @from) * @radius() }

// Openings that touch each other, in order from the hub outward.
pub data Gap { openings: List<Opening> } where openings.size > 0

pub fn Gap.widest(self) -> Opening {
  @openings.max_by(opening => opening.width().ordered_bits()) else panic("a gap has an opening")
}

// The gaps that are wider than `allowed`, with the widest first.
pub fn find(sockets: [Socket], allowed: GapWidth) -> List<Gap> {
  var gaps = List<Gap>()
  for band in 0..silhouette.outer_radius(sockets) {
    for opening in openings_in(sockets, band) {
      if opening.width() > F64(allowed) and not responsible_for(sockets, opening).is_empty() {
        add_opening(edit gaps, opening)
      }
    }
  }

  gaps.sorted_by(gap => -(gap.widest().width() * 100.0).to_int_clamped())
}

// Openings are only looked for between vanes, so every plume has to reach past the next wire. A
// band that was bare all the way round would be missed.
claim every frame: Frame {
  every feather: Feather { feather.shortest > frame.ring_spacing }
}

fn openings_in(sockets: [Socket], band: Int) -> List<Opening> {
  covers = silhouette.covers_at(sockets, F64(band) + 0.5)
  var openings = List<Opening>()
  for at in 1..covers.size {
    (before, after) = (covers[at - 1], covers[at])
    (left, right) = (sockets[before.last], sockets[after.first])
    openings.push(Opening { band, from: before.to, to: after.from, left, right })
  }

  openings
}

// The fan should be solid from the hub out to the shoulders of any two neighbors in a ring. This
// returns the left one of each pair that should make it solid at this opening.
fn responsible_for(sockets: [Socket], opening: Opening) -> List<Socket> {
  middle = (opening.from + opening.to) / 2.0
  var found = List<Socket>()
  for at in 1..sockets.size {
    (left, right) = (sockets[at - 1], sockets[at])
    is_between = left.ring == right.ring and left.radians() <= middle <= right.radians()
    if is_between and opening.radius() <= min(shoulder(left), shoulder(right)) { found.push(left) }
  }

  found
}

fn shoulder(socket: Socket) -> F64 {
  F64(socket.radius) + F64(socket.plume.length * socket.plume.feather.solid_percent) / 100.0
}

// An opening can join several gaps, as it does past the tip of a plume that stood between them.
fn add_opening(edit gaps: List<Gap>, opening: Opening) {
  var openings = List<Opening>()
  for at in reverse 0..gaps.size {
    if gaps[at].leads_to(opening) { openings.append(gaps.remove(at).openings) }
  }

  openings.push(opening)
  openings.sort_by(it => it.band)
  gaps.push(Gap { openings })
}

fn Gap.leads_to(self, next: Opening) -> Bool {
  for opening in reverse @openings {
    if opening.band < next.band - 1 { break }
    if opening.from < next.to and next.from < opening.to { return true }
  }

  false
}

// Adds sockets beside the widest gap until there are no gaps, or no room for more sockets.
pub fn filled(take design: Design, allowed: GapWidth) -> Design {
  // Only the counts change. None goes down, or up past the room on its wire.
  claim identical(result, Design { ..old design, rings: result.rings })
  claim result.rings.size == old design.rings.size
  claim every index, ring in result.rings {
    is_thickened(old design.rings[index], ring, layout.wire_room(result.frame, index))
  }

  while ring_to_thicken(design, allowed) is some(index) {
    // Adding a pair keeps the center plume, if there is one.
    design.rings[index].sockets += 2
  }

  design
}

spec fn is_thickened(before: Ring, after: Ring, room: Int) -> Bool {
  identical(after, Ring { ..before, sockets: after.sockets })
    and before.sockets <= after.sockets <= max(before.sockets, room)
}

// The widest feather that reaches a gap will close it with the fewest plumes.
fn ring_to_thicken(design: Design, allowed: GapWidth) -> Int? {
  claim if result is some(index) {
    0 <= index < design.rings.size
      and design.rings[index].sockets + 2 <= min(max_sockets, layout.wire_room(design.frame, index))
  }

  sockets = layout.sockets(design)
  for gap in find(sockets, allowed) {
    widest = gap.widest()
    reaching = responsible_for(sockets, widest).filter(socket => socket.radius <= widest.band)
    for socket in (reaching + [widest.left, widest.right]).sorted_by(
      it => -it.plume.feather.width
    ) {
      most = min(max_sockets, layout.wire_room(design.frame, socket.ring))
      if design.rings[socket.ring].sockets + 2 <= most { return socket.ring }
    }
  }

  none
}
