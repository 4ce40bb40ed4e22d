import ./design { Ring }
import ./model
import ./samples { drawn, fan_of, five_plumes }

fn gaps_in(design: Design, allowed: GapWidth = 4) -> List<Gap> {
  find(layout.sockets(design), allowed)
}

fn borders(gap: Gap) -> Text { "{gap.widest().left.name()}-{gap.widest().right.name()}" }

test "a sparse ring is bald between each two neighbors" {
  expect gaps_in(five_plumes()).map(borders).sorted() == ["C-R1", "L1-C", "L2-L1", "R1-R2"]
}

test "a gap is measured at the shoulders, and only counts if it's wider than is allowed" {
  // The last band below the shoulders is at 79.5 cm. Sockets 18° apart are 24.98 cm apart there,
  // and a vane that's 74% of the way along is 19.35 cm wide.
  design = fan_of(Ring(:ostrich, 11, 80, 80, [:white]))
  outer = gaps_in(design, 5).filter(gap => gap.widest().band == 79)
  expect outer.size == 10
  expect outer.all(gap => gap.widest().width().is_near(5.63, 0.02))
  expect gaps_in(design, 6).is_empty()
}

test "the spaces between the tips of a full ring aren't bald" {
  expect gaps_in(fan_of(Ring(:ostrich, 21, 80, 80, [:white]))).is_empty()
}

test "one ring covers the gaps of another" {
  var design = fan_of(Ring(:pheasant, 7, 100, 100, [:white]))
  expect gaps_in(design).size == 6
  design.rings.insert(0, Ring(:ostrich, 21, 80, 80, [:white]))
  expect gaps_in(design).is_empty()
}

test "gaps on both sides of a short plume are one gap if they meet past its tip" {
  var design = fan_of(Ring(:goose, 5, 15, 15, [:white]))
  design.rings.push(Ring(:ostrich, 3, 80, 80, [:white]))
  expect gaps_in(design).map(borders).sorted() == ["C-R1", "L1-C"]
}

test "filling adds just enough pairs of sockets, and changes nothing else" {
  var design = filled(five_plumes(), 4)
  expect gaps_in(design).is_empty() and design.rings[0].sockets % 2 == 1
  design.rings[0].sockets -= 2
  expect not gaps_in(design).is_empty()
  design.rings[0].sockets = 5
  expect design == five_plumes()
}

test "filling stops when the wire is full" {
  // The wire is 62.8 cm long, which is 41 spaces of 1.5 cm.
  expect layout.wire_room(:half_moon, 0) == 42
  expect filled(fan_of(Ring(:peacock, 4, 110, 110, [:white])), 1).rings[0].sockets == 42
}

test "filling thickens the ring with the wider feather" {
  var design = fan_of(Ring(:ostrich, 3, 80, 80, [:white]))
  design.rings.push(Ring(:pheasant, 21, 100, 100, [:white]))
  expect filled(design, 4).rings[1].sockets == 21 and gaps_in(filled(design, 4)).is_empty()
}

test "a symmetrical fan's gaps are symmetrical" (any_design: Design) {
  design = Design { ..any_design, is_symmetrical: true }
  middles = gaps_in(design).flat_map(gap => gap.openings.map(it => it.from + it.to))
  expect middles.count(it => it < -0.001) == middles.count(it => it > 0.001)
}

test "the gaps are the plain model's bald stretches, with the widest first" (seed: u32) {
  set_time_limit(120s)
  var design = drawn(seed)

  // Few fans would be bald with all their sockets.
  for edit ring in design.rings { ring.sockets = 3 + ring.sockets / 4 }
  (sockets, allowed) = (layout.sockets(design), 1 + Int(seed) % 8)
  found = find(sockets, allowed)
  openings = found.flat_map(gap => gap.openings).sorted_by(opening => opening.from)
  for band in 0..220 {
    widths = openings.filter(opening => opening.band == band).map(opening => opening.width())
    expected = model.bald_widths(sockets, F64(band) + 0.5, allowed)
    expect widths.size == expected.size
    for at, width in widths { expect width.is_near(expected[at], 1e-6) }
  }

  widest = found.first()?.widest().width() else 0.0
  expect openings.all(opening => opening.width() < widest + 0.01)
}
