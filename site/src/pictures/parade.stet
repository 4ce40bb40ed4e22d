// The whole group coming down the avenue. The front row is to scale with the avenue's width.
import browser
import ../rules/avenue
import ../rules/catalog { Dye }
import ../rules/review { Review, hub_height }
import ./camera { Camera, Point }
import ./costume
import ./pen { Pen, dot, follow, gold, line, scatter, scratch }

// Rows further back than this would be too small to make out.
const most_rows = 40

// The space between two rows, as a share of the viewer's distance from the first.
const row_spacing = 0.2
const spectators = 1400

// Everything shrinks toward `horizon`. `scale` is the pixels in a centimeter at the front row,
// which stands `drop` pixels below the horizon.
data Perspective { horizon: Point, drop: F64, scale: F64 }

// `size` is 1 at the front row, and 0 at the horizon.
fn Perspective.point(self, across: F64, up: F64, size: F64) -> Point {
  Point { x: @horizon.x + across * @scale * size, y: @horizon.y + (@drop - up * @scale) * size }
}

pub fn draw(pen: Pen, review: Review, width: F64, height: F64) {
  road = F64(review.workshop.avenue_width)
  tallest = hub_height + review.extent.up
  perspective = Perspective {
    horizon: Point { x: width / 2.0, y: height * 0.1 },
    drop: height * 0.84,
    scale: min(0.92 * width / road, 0.6 * height / tallest),
  }

  draw_road(pen, perspective, road / 2.0)
  draw_crowd(pen, perspective, road / 2.0)
  draw_rows(pen, perspective, review)
}

fn draw_road(pen: Pen, perspective: Perspective, half: F64) {
  curbs = [
    perspective.point(-half, 0.0, 1.1),
    perspective.horizon,
    perspective.point(half, 0.0, 1.1),
  ]
  light = pen.create_linear_gradient(0, perspective.horizon.y, 0, curbs[0].y)
  light.add_color_stop(0, "#2a1747")
  light.add_color_stop(1, "#5d4788")
  follow(pen, curbs)
  pen.fill_style = light
  pen.fill()
  line(pen, curbs, 1.5, gold)
}

fn draw_crowd(pen: Pen, perspective: Perspective, half: F64) {
  pen.global_alpha = 0.4
  for person in 0..spectators {
    size = 0.03 + 1.1 * scatter(person).powi(2)
    tier = F64(person / 2 % 12)
    side = if person % 2 == 0 { -1.0 } else { 1.0 }
    seat = perspective.point(side * (half + 60.0 + 70.0 * tier), 60.0 + 75.0 * tier, size)
    dot(pen, seat, 0.5 + 4.5 * size, Dye.all[person % Dye.all.size].color)
  }

  pen.global_alpha = 1
}

fn draw_rows(pen: Pen, perspective: Perspective, review: Review) {
  (formation, workshop) = (review.formation, review.workshop)
  reach = avenue.with_dancer(review.extent)
  (width, height) = (F64(formation.width) + 80.0, hub_height + reach.up + 20.0)

  // One dancer is drawn in full, at twice the size for sharpness, and the rest are copies.
  detail = 2.0 * perspective.scale
  model = scratch(width * detail, height * detail)
  model.scale(detail, detail)
  model.translate((width + reach.left - reach.right) / 2.0, height - 2.0)
  costume.draw(model, review, Camera {})

  rows = formation.row_sizes(workshop.dancers)
  for row, count in reverse rows[..min(rows.size, most_rows)] {
    size = 1.0 / (1.0 + row_spacing * F64(row))
    scale = perspective.scale * size
    for dancer in 0..count {
      middle = (F64(dancer) - F64(count - 1) / 2.0) * F64(formation.width + workshop.clearance)
      corner = perspective.point(middle - width / 2.0, height, size)
      pen.draw_image(model.canvas, corner.x, corner.y, width * scale, height * scale)
    }
  }
}
