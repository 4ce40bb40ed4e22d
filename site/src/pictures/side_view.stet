// The dancer from the side, with arrows for the forces on her harness.
import browser
import ../rules/review { Review, hub_height }
import ../units { kilograms }
import ./camera { Camera, Point }
import ./costume
import ./pen { Pen, line }

const within_limit = "#6fe39a"
const over_limit = "#ff8a8a"
const night = "#1f1133"
const breeze = "#a9c9f5"

// An arrow is this many centimeters long when its force is at the limit.
const limit_length = 70.0

pub fn draw(pen: Pen, review: Review, width: F64, height: F64) {
  above = hub_height + max(100.0, review.extent.up) + 16.0
  scale = min(width / 250.0, height / (above + 10.0))
  pen.translate(width / 2.0 - 28.0 * scale, (height + (above - 10.0) * scale) / 2.0)
  pen.scale(scale, scale)
  costume.draw(pen, review, Camera { turn: 80.0.to_radians() })

  workshop = review.workshop
  pen.font = "600 {13.0 / scale}px sans-serif"
  pull = force(review.pull, workshop.pull_limit)
  straps = Point { x: 55.0, y: -hub_height }
  draw_arrow(pen, straps, Point { ..straps, x: straps.x + pull.length }, pull.color)
  write(pen, "Pull {kilograms(review.pull)}", straps.x, straps.y + 8.0 + 13.0 / scale, pull.color)

  weight = force(review.weight, workshop.weight_limit)
  belt = Point { x: 40.0, y: -105.0 }
  draw_arrow(pen, belt, Point { ..belt, y: belt.y + weight.length }, weight.color)
  write(pen, "Weight {kilograms(review.weight)}", belt.x + 8.0, belt.y + 35.0, weight.color)
  if workshop.headwind > 0 { draw_wind(pen, workshop.headwind) }
}

data Force { length: F64, color: Str }

fn force(grams: Int, limit: Int) -> Force {
  Force {
    length: limit_length * (F64(grams) / F64(limit)).clamp(0.05, 1.4),
    color: if grams > limit { over_limit } else { within_limit },
  }
}

fn draw_wind(pen: Pen, speed: Int) {
  for gust in 0..3 {
    from = Point { x: -95.0 + 8.0 * F64(gust), y: -215.0 + 14.0 * F64(gust) }
    draw_arrow(pen, from, Point { ..from, x: from.x + 30.0 + F64(speed) }, breeze)
  }

  write(pen, "Wind {speed} km/h", -95.0, -228.0, breeze)
}

fn draw_arrow(pen: Pen, from: Point, to: Point, color: Str) {
  backward = (from.y - to.y).atan2(from.x - to.x)
  barbs = [backward - 0.6, backward + 0.6].map(angle => Point {
    x: to.x + 7.0 * angle.cos(),
    y: to.y + 7.0 * angle.sin(),
  })

  line(pen, [from, to, barbs[0], to, barbs[1]], 2.0, color)
}

// The dark outline keeps the words readable where they cross a plume.
fn write(pen: Pen, text: Str, x: F64, y: F64, color: Str) {
  pen.stroke_style = night
  pen.line_width = 4
  pen.stroke_text(text, x, y)
  pen.fill_style = color
  pen.fill_text(text, x, y)
}
