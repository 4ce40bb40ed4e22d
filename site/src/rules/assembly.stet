// Turns a ring into the steps on its assembly card.
import ./design { Design }
import ./layout { Socket, are_twins }

// One step fills a socket, and also its twin if that takes the same plume.
pub data Step { socket: Socket, twin: Socket? }

pub fn Step.plume_count(self) -> Int {
  if @twin is none { 1 } else { 2 }
}

pub fn steps(design: Design, ring: Int) -> List<Step> {
  require 0 <= ring < design.rings.size

  // The steps call for exactly as many plumes as there are sockets, so the center counts once.
  claim result.sum(step => step.plume_count()) == design.rings[ring].sockets

  // Every socket has a step, with the plume that the design has there.
  claim every socket in layout.ring_sockets(design, ring) {
    any step in result { step.socket == socket or step.twin == socket }
  }

  // Two sockets only share a step if they're mirror images, and a center socket never does.
  claim every step in result {
    if step.twin is some(twin) { are_twins(step.socket, twin) and twin.place != 0 }
  }

  sockets = layout.ring_sockets(design, ring)
  if design.is_symmetrical { in_pairs(sockets) } else { one_by_one(sockets) }
}

fn one_by_one(sockets: [Socket]) -> List<Step> {
  sockets.map(socket => Step { socket, twin: none })
}

// Works from the center outward, which keeps the frame balanced on the bench.
fn in_pairs(sockets: [Socket]) -> List<Step> {
  pairs = sockets.size / 2
  var found = List<Step>()
  if sockets.size % 2 == 1 { found.push(Step { socket: sockets[pairs], twin: none }) }
  for done in 0..pairs {
    invariant found.sum(step => step.plume_count()) == sockets.size % 2 + 2 * done

    left = pairs - 1 - done
    found.push(Step { socket: sockets[left], twin: sockets[sockets.size - 1 - left] })
  }

  found
}
