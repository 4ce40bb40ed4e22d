import ./samples { fan_of, five_plumes }

fn described(design: Design) -> List<Text> {
  sockets(design).map(socket => "{socket.name()} {socket.plume.dye.name} {socket.plume.length}")
}

fn lengths(ring: Ring) -> List<Int> {
  sockets(fan_of(ring)).map(socket => Int(socket.plume.length))
}

test "an odd ring has one center plume, and its colors run outward" {
  expect described(five_plumes())
    == ["L2 gold 40", "L1 scarlet 50", "C gold 60", "R1 scarlet 50", "R2 gold 40"]
  expect sockets(five_plumes()).map(socket => socket.angle) == [-900, -450, 0, 450, 900]
}

test "an even ring has no center plume" {
  design = fan_of(Ring(:ostrich, 4, 70, 40, [:gold, :scarlet]))
  expect described(design) == ["L2 scarlet 40", "L1 gold 60", "R1 gold 60", "R2 scarlet 40"]
  expect sockets(design).map(socket => socket.angle) == [-900, -300, 300, 900]
}

test "without symmetry, colors run from the left and each end has its own length" {
  var design = Design { ..five_plumes(), is_symmetrical: false }
  design.rings[0].right_length = 80
  design.rings[0].band = 2
  expect described(design)
    == ["L2 gold 40", "L1 gold 50", "C scarlet 60", "R1 scarlet 70", "R2 gold 80"]
}

test "wide stripes go through the whole sequence, and then start again" {
  ring = Ring { ..Ring(:goose, 15, 20, 20, [:gold, :lime, :sky]), band: 2 }
  expect sockets(fan_of(ring))[7..].map(socket => socket.plume.dye)
    == [:gold, :gold, :lime, :lime, :sky, :sky, :gold, :gold]
}

test "an edge shortens plumes in a pattern from the center" {
  ring = Ring(:pheasant, 7, 100, 100, [:gold])
  expect lengths(Ring { ..ring, edge: :staggered }) == [80, 100, 80, 100, 80, 100, 80]
  expect lengths(Ring { ..ring, edge: :points }) == [88, 76, 88, 100, 88, 76, 88]
}

test "a length that the feather doesn't come in becomes the nearest that it does" {
  expect lengths(Ring(:rooster, 5, 130, 15, [:gold])) == [25, 38, 50, 38, 25]
}

test "each ring sits on its own wire" {
  var design = five_plumes()
  design.rings.push(Ring(:goose, 3, 20, 20, [:white]))
  expect sockets(design).map(socket => socket.radius) == [20, 20, 20, 20, 20, 30, 30, 30]
}

test "every socket of a symmetrical fan has exactly one mirror image" (any_design: Design) {
  all = sockets(Design { ..any_design, is_symmetrical: true })
  for socket in all {
    mirrored = Socket { ..socket, place: -socket.place, angle: -socket.angle }
    expect all.count(other => other == mirrored) == 1
  }
}
