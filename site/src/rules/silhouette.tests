import ./design { Design, Ring }
import ./layout
import ./model
import ./samples { drawn, fan_of, five_plumes }

test "a half moon is as wide as its end plumes reach" {
  reach = extent(layout.sockets(five_plumes()))
  expect reach.width() == 2 * (20 + 40)
  expect reach.up.is_near(20.0 + 60.0, 0.01)

  // Half of a level plume's vane hangs below the hub, and that vane is 20 * sqrt(40 / 80) wide.
  expect reach.down.is_near(7.07, 0.01)
}

test "a lopsided fan reaches further on its long side" {
  var design = Design { ..five_plumes(), is_symmetrical: false }
  design.rings[0].right_length = 80
  reach = extent(layout.sockets(design))
  expect reach.left.is_near(60.0, 0.01) and reach.right.is_near(100.0, 0.01)
}

test "a blunt tip's corner counts toward the width" {
  // A crest's end plumes are 60° from upright. A vane that's 0.8 cm short of its tip is 5.66 cm
  // wide, and reaches 101.2 * sin 60° + 2.83 * cos 60° = 89.06 cm, where the tip reaches 88.33 cm.
  design = Design { ..fan_of(Ring(:ostrich, 15, 80, 80, [:white])), frame: :crest }
  expect model.reach(layout.sockets(design), 90.0).is_near(89.06, 0.01)
  expect extent(layout.sockets(design)).width() == 179
}

test "a fan reaches as far each way as the plain model's, to 2 mm" {
  sockets = layout.sockets(drawn(u32(each(0..60))))
  reach = extent(sockets)
  for (found, degrees) in [
    (reach.up, 0.0),
    (reach.right, 90.0),
    (reach.down, 180.0),
    (reach.left, 270.0),
  ] {
    expect found.is_near(model.reach(sockets, degrees), 0.2)
  }
}

test "plumes that stand apart add their areas, and one that's hidden adds none" {
  sockets = layout.sockets(fan_of(Ring(:ostrich, 3, 80, 80, [:white])))

  // By the beta function, an ostrich vane fills 0.733 of its 80 by 20 box, and its middle is 0.554
  // of the way along it. Only one of the three plumes stands up.
  expect sail(sockets).area.is_near(3.0 * 1600.0 * 0.733, 5.0)
  expect sail(sockets).height.is_near((20.0 + 80.0 * 0.554) / 3.0, 0.2)
  expect sail(sockets + sockets) == sail(sockets)
}

expect sail([]) == Sail { area: 0.0, height: 0.0 }
