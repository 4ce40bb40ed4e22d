import ./design { Ring }
import ./samples { fan_of, five_plumes }

// The frame is 1,200 g and pulls 343 g. The ring is 37.7 + 21 * (5 + 15.2) g, and pulls 132 g.
fn full_fan() -> Design { fan_of(Ring(:ostrich, 21, 80, 80, [:white])) }

test "a design is ready at the weight limit, but not a gram over it" {
  expect Review(full_fan(), Workshop { weight_limit: 1662 }).is_ready
  expect Review(full_fan(), Workshop { weight_limit: 1661 }).problems == [:too_heavy(1)]
}

test "a design is ready at the limit for pull, but not a gram over it" {
  design = Design { ..full_fan(), trimmings: [:fringe] }
  calm = Workshop { headwind: 0, pull_limit: 343 + 132 + 180 }
  expect Review(design, calm).is_ready
  expect Review(design, Workshop { ..calm, pull_limit: 654 }).problems == [:pulls_too_hard(1)]
  expect not Review(design, Workshop { ..calm, headwind: 1 }).is_ready
}

test "a fan that's bald, too wide or can't be soldered isn't ready" {
  expect Review(five_plumes(), Workshop {}).problems == [:bald(4)]
  expect Review(full_fan(), Workshop { avenue_width: 199 }).problems == [:too_wide]
  expect Review(fan_of(Ring(:ostrich, 42, 80, 80, [:white])), Workshop {}).is_ready
  expect Review(fan_of(Ring(:ostrich, 43, 80, 80, [:white])), Workshop {}).problems
    == [:crowded(0, 42)]
}

test "a fan that reaches the road isn't ready" {
  // The sixth wire's end plumes point 40° from straight down, and reach (63 + 130) * 0.766 cm.
  long = Ring(:pheasant, 21, 130, 130, [:white])
  design = Design { ..fan_of(long), frame: :sunburst, rings: List.filled(6, long) }
  expect Review(design, Workshop {}).problems.has(:drags)
  expect not Review(Design { ..design, frame: :shell }, Workshop {}).problems.has(:drags)
}
