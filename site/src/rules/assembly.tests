test "following the card fills every socket once, with the plume that the design has there" (
  design: Design,
) {
  for ring in 0..design.rings.size {
    var built = List<Socket>()
    for step in steps(design, ring) {
      built.push(step.socket)
      if step.twin is some(twin) { built.push(Socket { ..twin, plume: step.socket.plume }) }
    }

    expect built.sorted_by(socket => socket.place) == layout.ring_sockets(design, ring)
  }
}
