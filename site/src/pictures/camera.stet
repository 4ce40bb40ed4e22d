// Flattens the dancer's space onto the picture. Both are measured in centimeters.

// `across` is to the right as seen from the front, and `up` is from the road.
pub data Spot { across: F64, up: F64, behind: F64 }

pub fn Spot.new(across: F64, up: F64, behind: F64) -> Spot { Spot { across, up, behind } }

pub fn Spot.plus(self, across: F64, up: F64, behind: F64) -> Spot {
  Spot(@across + across, @up + up, @behind + behind)
}

// `y` is downward, and `depth` is away from the viewer.
pub data Point { x: F64, y: F64, depth: F64 = 0.0 }

pub fn Point.toward(self, other: Point, share: F64) -> Point {
  Point {
    x: @x + (other.x - @x) * share,
    y: @y + (other.y - @y) * share,
    depth: @depth + (other.depth - @depth) * share,
  }
}

// The viewer looks slightly down, so a circle on the road is this tall for its width.
pub const tilt = 0.11

// `turn` is in radians, and is 0 when the dancer faces the viewer. `seconds` is how far she is
// into her dance.
pub data Camera { turn: F64 = 0.0, seconds: F64 = 0.0 }

pub fn Camera.project(self, spot: Spot) -> Point {
  (sine, cosine) = (@turn.sin(), @turn.cos())
  depth = spot.behind * cosine - spot.across * sine
  Point { x: spot.across * cosine + spot.behind * sine, y: -spot.up - depth * tilt, depth }
}

// This is 1 from the front, 0 from either side and -1 from behind.
pub fn Camera.facing(self) -> F64 { @turn.cos() }

// Swings between -1 and 1 in time with the dance, but `lag` radians behind it.
pub fn Camera.swing(self, lag: F64) -> F64 { (@seconds * 4.4 - lag).sin() }

// This is -1 when the dancer's weight is on the left foot, and 1 when it's on the right.
pub fn Camera.step(self) -> F64 { @swing(0.0) }

// How far the dancer's whole body has dipped in her step.
pub fn Camera.dip(self) -> F64 { 1.4 * @step().powi(2) }

test "a quarter turn brings what's behind the dancer to the right" {
  point = Camera { turn: 90.0.to_radians() }.project(Spot(0.0, 100.0, 30.0))
  expect point.x.is_near(30.0, 0.001) and point.y.is_near(-100.0, 0.001)
}
