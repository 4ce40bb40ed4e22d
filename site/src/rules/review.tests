import ./design { Length, Ring }
import ./catalog { Frame }
import ./examples
import ./materials { blank }
import ./model
import ./samples { drawn, drawn_weights, fan_of, five_plumes, goose_crest, six_rings }

// The frame is 1,200 g and pulls 343 g. The ring is 37.7 + 21 * (5 + 15.2) g, and pulls 132 g.
fn full_fan() -> Design { fan_of(Ring(:ostrich, 21, 80, 80, [:white])) }

test "a design is ready at the weight limit, but not a gram over it" {
  expect Review(full_fan(), Workshop { weight_limit: 1662 }, blank).is_ready
  expect Review(full_fan(), Workshop { weight_limit: 1661 }, blank).problems == [:too_heavy(1)]
}

test "a design is ready at the limit for pull, but not a gram over it" {
  design = Design { ..full_fan(), trimmings: [:fringe] }
  calm = Workshop { headwind: 0, pull_limit: 343 + 132 + 180 }
  expect Review(design, calm, blank).is_ready
  expect Review(design, Workshop { ..calm, pull_limit: 654 }, blank).problems
    == [:pulls_too_hard(1)]
  expect not Review(design, Workshop { ..calm, headwind: 1 }, blank).is_ready
}

test "the wind on a ring that stands far back can put a leaning fan over the limit" {
  // The ostrich ring stands 10 cm behind the first, so at 30° the 900 g of wind on it has 5 cm more
  // lever. That's 130 g at the straps, without which the fan would pass.
  rings =
    List.filled(5, Ring(:goose, 41, 20, 20, [:white])) + [Ring(:ostrich, 25, 80, 80, [:white])]
  review = Review(Design { ..full_fan(), rings, lean: 30 }, Workshop { pull_limit: 6200 }, blank)
  expect review.problems is [:pulls_too_hard(_)]
}

test "a fan that's bald, too wide or can't be soldered isn't ready" {
  expect Review(five_plumes(), Workshop {}, blank).problems == [:bald(4)]
  expect Review(full_fan(), Workshop { avenue_width: 199 }, blank).problems == [:too_wide]
  expect Review(fan_of(Ring(:ostrich, 42, 80, 80, [:white])), Workshop {}, blank).is_ready
  expect Review(fan_of(Ring(:ostrich, 43, 80, 80, [:white])), Workshop {}, blank).problems
    == [:crowded(0, 42)]
}

test "a fan that reaches the road isn't ready" {
  // The sixth wire's end plumes point 40° from straight down, and reach (63 + 130) * 0.766 cm.
  long = Ring(:pheasant, 21, 130, 130, [:white])
  design = Design { ..fan_of(long), frame: :sunburst, rings: List.filled(6, long) }
  expect Review(design, Workshop {}, blank).problems.has(:drags)
  expect not Review(Design { ..design, frame: :shell }, Workshop {}, blank).problems.has(:drags)
}

test "a fan that's just clear of the road doesn't drag" {
  // The end plumes reach (63 + 117) * 0.766 = 137.9 cm below the hub, or 138.7 cm if they're
  // longer.
  length = each(117, 118)
  ring = Ring(:pheasant, 21, length, length, [:white])
  design = Design { ..fan_of(ring), frame: :sunburst, rings: List.filled(6, ring) }
  expect Review(design, Workshop {}, blank).problems.has(:drags) == (length == 118)
}

test "each wire has its own room" {
  // A crest's first three wires are 46.1, 73.3 and 100.5 cm long, and a socket takes 1.5 cm.
  var design = Design { ..six_rings(), frame: :crest }
  for edit ring in design.rings { ring.sockets = 61 }
  expect Review(design, Workshop {}, blank).problems.filter(it => it is :crowded(_, _))
    == [:crowded(0, 31), :crowded(1, 49)]
}

test "a limit just under the plain model's load holds any design back, and says why" (seed: u32) {
  set_time_limit(120s)
  design = drawn(seed)
  wind = model.wind(design, 15)
  weight = model.weight(design, Map())
  pull = model.still_air_pull(design, Map()) + wind.pull - wind.margin
  workshop = Workshop {
    headwind: 15,
    weight_limit: (weight - 1.0).to_int_clamped(500, 30_000),
    pull_limit: (pull - 1.0).to_int_clamped(500, 30_000),
  }

  review = Review(design, workshop, blank)
  expect not review.is_ready and review.problems.any(it => it is :too_heavy(_))

  // No workshop can set a limit below 500 g.
  if pull > 500.0 { expect review.problems.any(it => it is :pulls_too_hard(_)) }
}

test "by the plain model, a row of bodies and fans fits the avenue, and one more wouldn't" {
  lengths: List<Length> = [15, 22, 28, 35]
  small = goose_crest(lengths[each(0..4)], 25, lengths[each(0..4)])
  design = Design { ..small, frame: Frame.all[each(0..Frame.all.size)] }
  sockets = layout.sockets(design)

  // From the hub, whichever sticks out further. The page's reach can be 2 mm out on each side.
  room = [270.0, 90.0].sum(side => max(model.reach(sockets, side), 40.0))
  for clearance in [0, 30] {
    workshop = Workshop { avenue_width: 5000, clearance }
    across = F64(Review(design, workshop, blank).formation.across)
    expect across * (room - 0.4) + (across - 1.0) * F64(clearance) <= 5000.0
    expect (across + 1.0) * (room + 0.4).ceil() + across * F64(clearance) > 5000.0
  }
}

test "the workshop's own weights decide the verdict" {
  heavy = Materials {
    ..blank,
    weights: Map.of_pairs([(:frame(:shell), 210_000), (:feather(:ostrich), 2400)]),
  }

  review = Review(examples.firebird, Workshop {}, heavy)
  expect (review.weight.ceil_div(10), review.pull.ceil_div(10)) == (505, 333)
  expect review.problems == [:too_heavy(review.weight - 5000)]
}

test "a design that the plain model puts beyond a limit, by any weights, isn't ready" (seed: u32) {
  set_time_limit(120s)
  (design, weights) = (drawn(seed), drawn_weights(seed))
  (weight, pull) = (model.weight(design, weights), model.still_air_pull(design, weights))
  workshop = Workshop {
    headwind: 0,
    weight_limit: (weight - 0.01).floor().to_int_clamped(500, 30_000),
    pull_limit: (pull - 0.01).floor().to_int_clamped(500, 30_000),
  }

  review = Review(design, workshop, Materials { ..blank, weights })
  if weight > 501.0 {
    expect not review.is_ready and review.problems.any(it => it is :too_heavy(_))
  }

  if pull > 501.0 {
    expect not review.is_ready and review.problems.any(it => it is :pulls_too_hard(_))
  }
}
