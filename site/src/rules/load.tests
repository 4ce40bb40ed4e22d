import ./design { Ring }
import ./examples
import ./model
import ./samples { drawn, drawn_weights, fan_of, five_plumes, six_rings }

const guesses: Weights = Map()

test "an upright fan's load, part by part" {
  design = Design { ..five_plumes(), trimmings: [:collar, :medallion] }

  // The ring has 37.7 g of wire, 25 g of sockets and 240 cm of ostrich at 0.19 g, all 10 cm back.
  expect parts(design, 0, guesses) == [
    Part { source: :frame, grams: 1200, pull: 343 },
    Part { source: :ring(0), grams: 109, pull: 31 },
    Part { source: :trimming(:medallion), grams: 320, pull: 165 },
    Part { source: :trimming(:collar), grams: 600, pull: -377 },
    Part { source: :wind, grams: 0, pull: 0 },
  ]
  expect weight(design, guesses) == 2229 and backward_pull(design, 0, guesses) == 162
}

test "each of the workshop's weights takes the place of its own guess" {
  ring = Ring { ..Ring(:ostrich, 5, 60, 40, [:gold]), tip: :mirror }
  design = Design { ..fan_of(ring), trimmings: [:collar, :medallion] }
  weights: Weights = Map.of_pairs([
    (:frame(:half_moon), 140_001), (:frame(:shell), 1), (:wire, 10_000), (:socket, 250),
    (:feather(:ostrich), 2400), (:tip(:mirror), 1100), (:trimming(:collar), 25_000),
  ])

  // The ring has 62.8 g of wire, 12.5 g of sockets, three times 80 cm of ostrich at 24 g and 55 g
  // of mirrors. A hundredth of a gram rounds the frame up.
  expect parts(design, 0, weights)[..4] == [
    Part { source: :frame, grams: 1401, pull: 401 },
    Part { source: :ring(0), grams: 203, pull: 58 },
    Part { source: :trimming(:medallion), grams: 320, pull: 165 },
    Part { source: :trimming(:collar), grams: 250, pull: -157 },
  ]
}

test "each of six rings has its own wire, plumes and tips, and hangs 2 cm further back" {
  // The wires weigh 37.7, 56.5, 75.4, 94.2, 113.1 and 131.9 g. A socket with its plume and tip
  // weighs 9.8, 7.1, 19.6, 9, 20 and 12.6 g. The rings are from 10 to 20 cm behind the back.
  expect parts(six_rings(), 0, guesses)[1..7] == [
    Part { source: :ring(0), grams: 68, pull: 20 },
    Part { source: :ring(1), grams: 85, pull: 30 },
    Part { source: :ring(2), grams: 174, pull: 70 },
    Part { source: :ring(3), grams: 149, pull: 68 },
    Part { source: :ring(4), grams: 254, pull: 131 },
    Part { source: :ring(5), grams: 246, pull: 141 },
  ]
  expect weight(six_rings(), guesses) == 1200 + 976
    and backward_pull(six_rings(), 0, guesses) == 343 + 460
}

test "the wind meets all four of Firebird's rings" {
  expect backward_pull(examples.firebird, 10, guesses) == 2927
  expect_the_models_load(examples.firebird, 10)
}

test "the load is the plain model's" (design: Design, seed: u32, headwind: Headwind) {
  set_time_limit(120s)
  expect_the_models_load(design, 40)
  expect_the_models_load(drawn(seed), headwind)
}

test "the load by the workshop's weights is the plain model's" (seed: u32, generated: Weights) {
  set_time_limit(120s)
  design = drawn(seed)
  for weights in [generated, drawn_weights(seed)] {
    // Each part is rounded up by less than a gram, and each plume by less than a milligram. The
    // model cuts a wire into pieces, which puts the heaviest wire's pull up to 0.05 g out.
    count = F64(solid_parts(design, weights).size)
    plumes = F64(layout.sockets(design).size)
    expect -1e-6
      < F64(weight(design, weights)) - model.weight(design, weights)
      < count + plumes / 1000.0

    still = solid_parts(design, weights).sum(part => part.pull)
    expect -0.05 < F64(still) - model.still_air_pull(design, weights) < count + 0.05
    expect backward_pull(design, 20, weights) == max(0, still + wind_part(design, 20).pull)
  }
}

fn expect_the_models_load(design: Design, headwind: Headwind) {
  // Each ring's weight and each part's pull is rounded up, by less than a gram.
  (rings, trimmings) = (F64(design.rings.size), F64(Set.of(design.trimmings).size))
  expect -1e-6 < F64(weight(design, guesses)) - model.weight(design, guesses) < rings

  still = solid_parts(design, guesses).sum(part => part.pull)
  expect -1e-6 < F64(still) - model.still_air_pull(design, guesses) < 1.0 + rings + trimmings

  (blown, wind) = (wind_part(design, headwind).pull, model.wind(design, headwind))
  expect -wind.margin <= F64(blown) - wind.pull < wind.margin + 1.0
  expect backward_pull(design, headwind, guesses) == max(0, still + blown)
}

test "leaning puts a tip's weight furthest back" {
  ring = Ring { ..Ring(:ostrich, 3, 80, 80, [:white]), tip: :mirror }

  // All 119.3 g is 10 cm back. At 30°, the 37.7 g wire is 6.37 cm further back, the center plume's
  // 5 g socket 10 cm, its 15.2 g vane 30 cm and its 7 g mirror 50 cm. That's 2,289 g cm, over 35
  // cm.
  expect parts(Design { ..fan_of(ring), lean: 30 }, 0, guesses)[1]
    == Part { source: :ring(0), grams: 120, pull: 66 }
}

test "a wire leans back with its whole arc, however few sockets it has" {
  design = Design {
    ..five_plumes(),
    rings: List.filled(6, Ring(:goose, 3, 20, 20, [:white])),
    lean: 30,
  }

  // All 152.3 g of the sixth ring is 20 cm back. A half circle balances at 2/π of its radius, so at
  // 30° the 131.9 g wire is 22.3 cm further back. The center plume's 5 g socket is 35 cm further,
  // and its 1.8 g vane 40 cm. That's 6,234 g cm, over 35 cm.
  expect parts(design, 0, guesses)[6] == Part { source: :ring(5), grams: 153, pull: 179 }
}

test "the wind's pull grows with the square of its speed" {
  design = fan_of(Ring(:ostrich, 3, 80, 80, [:white]))

  // At 5 m/s, 12 Pa on 0.352 m² is 430 g, which acts 35 + 21.4 cm above the belt.
  expect (wind_part(design, 18).pull - 694).abs() <= 2
  expect (wind_part(design, 36).pull - 4 * 694).abs() <= 8
}

test "a fan that pulls forward has no backward pull" {
  expect backward_pull(Design { ..five_plumes(), frame: :crest, trimmings: [:collar] }, 0, guesses)
    == 0
}

test "no design weighs less than its frame and feathers" (design: Design) {
  feathers = layout.sockets(design)
    .sum(socket => socket.plume.length * socket.plume.feather.milligrams_per_cm)
  expect weight(design, guesses) * 1000 > design.frame.grams * 1000 + feathers
}

test "wind never eases the pull" (design: Design, headwind: Headwind) {
  expect backward_pull(design, headwind, guesses) >= backward_pull(design, 0, guesses)
}

test "wind doesn't ease the pull of a fan that hangs below the belt" {
  // The long end plumes point 40° from straight down, so the wind tips this fan forward.
  drooping = Ring(:ostrich, 3, 35, 80, [:white])
  design = Design { ..fan_of(drooping), frame: :sunburst, rings: List.filled(6, drooping) }
  expect backward_pull(design, 30, guesses) == backward_pull(design, 0, guesses)
}

test "leaning a fan back is no way round the limit, even in a strong wind" {
  design = examples.all[each(0..examples.all.size)]
  expect backward_pull(Design { ..design, lean: 30 }, 30, guesses)
    > backward_pull(Design { ..design, lean: 0 }, 30, guesses)
}
