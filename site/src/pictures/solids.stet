// The rounded shapes that the dancer is built from.
import browser
import math { pi }
import ./camera { Camera, Point, Spot }
import ./pen { Pen, shaded }

// Each shape is painted once for each coat. A coat is narrower and lighter than the one before, and
// nearer to the light on the left, which makes the shape look round.
data Coat { width: F64, light: F64 }

const coats = [
  Coat { width: 1.0, light: -0.38 },
  Coat { width: 0.86, light: -0.18 },
  Coat { width: 0.66, light: 0.0 },
  Coat { width: 0.34, light: 0.08 },
]

fn Coat.shift(self, radius: F64) -> F64 { -0.45 * radius * (1.0 - @width) }

pub data Joint { spot: Spot, radius: F64 }

pub fn Joint.new(across: F64, up: F64, behind: F64, radius: F64) -> Joint {
  Joint { spot: Spot(across, up, behind), radius }
}

// Draws a ball at each joint, and tapers from each one to the next.
pub fn limb(pen: Pen, camera: Camera, joints: [Joint], color: Str) {
  for coat in coats {
    pen.begin_path()
    for at in 1..joints.size {
      (first, second) = (joints[at - 1], joints[at])
      (from, to) = (camera.project(first.spot), camera.project(second.spot))
      side = (to.y - from.y).atan2(to.x - from.x) + pi / 2.0
      (x, radius) = (from.x + coat.shift(first.radius), first.radius * coat.width)
      pen.move_to(x + radius * side.cos(), from.y + radius * side.sin())
      pen.arc(x, from.y, radius, side, side + pi)
      pen.arc(to.x + coat.shift(second.radius), to.y, second.radius * coat.width, side + pi, side)
    }

    pen.fill_style = shaded(color, coat.light)
    pen.fill()
  }
}

// A level, oval cut through the body.
pub data Girth { center: Spot, half_width: F64, half_depth: F64 }

// The point on its edge that's this many radians round from the front.
pub fn Girth.edge(self, angle: F64) -> Spot {
  @center.plus(@half_width * angle.sin(), 0.0, -@half_depth * angle.cos())
}

// Draws a smooth skin over a stack of girths.
pub fn trunk(pen: Pen, camera: Camera, girths: [Girth], color: Str) {
  for coat in coats {
    pen.begin_path()
    curve_along(pen, girths.map(girth => side_of(girth, camera, coat, -1.0)))
    curve_along(pen, girths.reversed().map(girth => side_of(girth, camera, coat, 1.0)))
    pen.fill_style = shaded(color, coat.light)
    pen.fill()
  }
}

fn side_of(girth: Girth, camera: Camera, coat: Coat, side: F64) -> Point {
  radius = (girth.half_width * camera.turn.cos()).hypot(girth.half_depth * camera.turn.sin())
  center = camera.project(girth.center)
  Point { ..center, x: center.x + coat.shift(radius) + side * radius * coat.width }
}

fn curve_along(pen: Pen, points: [Point]) {
  pen.line_to(points[0].x, points[0].y)
  for at in 1..points.size {
    end = points[at].toward(points[min(at + 1, points.size - 1)], 0.5)
    pen.quadratic_curve_to(points[at].x, points[at].y, end.x, end.y)
  }
}
