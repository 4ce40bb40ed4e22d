// Paints each feather in each color once, barb by barb, and then stamps that picture for every
// plume that's like it.
import browser
import ../rules/catalog { Dye, Feather }
import ../rules/layout { Plume }
import ../rules/silhouette
import ./camera { Point }
import ./pen { Pen, follow, line, oval, scatter, scratch, shaded }

const pixels_per_cm = 4.0

// This leaves room round the vane for stray barbs.
const margin = 3.0

// `sweep` is how many centimeters a barb rises on its way out, and `fluff` is how unruly it is.
// `core` is the share of the vane's width that no light gets through.
data Texture { sweep: F64, fluff: F64, core: F64 }

table texture(feather: Feather) -> Texture {
  :goose    => Texture { sweep: 3.0, fluff: 0.08, core: 1.0 }
  :rooster  => Texture { sweep: 7.0, fluff: 0.35, core: 0.9 }
  :ostrich  => Texture { sweep: 8.0, fluff: 1.0, core: 0.78 }
  :peacock  => Texture { sweep: 12.0, fluff: 0.8, core: 0.65 }
  :pheasant => Texture { sweep: 4.0, fluff: 0.05, core: 1.0 }
}

var pictures = Map<(Feather, Dye), HTMLCanvasElement>()

// Draws a plume from `root` to `tip`. `breadth` is the share of its width that faces the viewer.
pub fn stamp(pen: Pen, plume: Plume, root: Point, tip: Point, breadth: F64) {
  (run, rise) = (tip.x - root.x, tip.y - root.y)
  (width, length) = (F64(plume.feather.width), F64(plume.feather.longest))
  pen.save()
  pen.translate(root.x, root.y)
  pen.rotate(run.atan2(-rise))
  pen.scale(breadth * silhouette.vane_width(plume) / width, run.hypot(rise) / length)
  picture = picture_of(plume.feather, plume.dye)
  pen.draw_image(
    picture,
    -width / 2.0 - margin,
    -length - margin,
    width + 2.0 * margin,
    length + margin,
  )
  pen.restore()
}

fn picture_of(feather: Feather, dye: Dye) -> HTMLCanvasElement {
  if @pictures.get((feather, dye)) is some(picture) { return picture }
  (width, height) = (F64(feather.width) + 2.0 * margin, F64(feather.longest) + margin)
  pen = scratch(width * pixels_per_cm, height * pixels_per_cm)
  pen.scale(pixels_per_cm, pixels_per_cm)
  pen.translate(width / 2.0, height)
  pen.line_cap = :round
  paint_core(pen, feather, dye)
  paint_barbs(pen, feather, dye)
  line(pen, [on_vane(feather, 0.0, 0.0), on_vane(feather, 0.88, 0.0)], 0.4, shaded(dye.color, 0.45))
  if feather == :peacock { paint_eye(pen) }

  // What's painted from here on only lands on the feather itself.
  pen.global_composite_operation = :source_atop
  if feather == :pheasant { paint_bars(pen) }
  paint_shadow(pen, feather)
  @pictures[(feather, dye)] = pen.canvas
  pen.canvas
}

// `out` is -1 at the vane's left edge and 1 at its right.
fn on_vane(feather: Feather, along: F64, out: F64) -> Point {
  half = F64(feather.width) * silhouette.fullness(feather, along) / 2.0
  Point { x: out * half, y: -along * F64(feather.longest) }
}

fn paint_core(pen: Pen, feather: Feather, dye: Dye) {
  core = texture(feather).core
  left = List.filled_by(50, step => on_vane(feather, F64(step) / 50.0, -core))
  follow(pen, left + left.reversed().map(point => Point { ..point, x: -point.x }))
  pen.save()
  pen.shadow_color = "rgb(20 0 30 / 0.55)"
  pen.shadow_blur = 2.0 * pixels_per_cm
  pen.fill_style = shaded(dye.color, -0.1)
  pen.fill()
  pen.restore()
}

fn paint_barbs(pen: Pen, feather: Feather, dye: Dye) {
  look = texture(feather)
  count = feather.longest * 7
  pen.line_width = 0.36
  for barb in 0..count {
    // Barbs crowd toward the tip, where they have more of the outline to fill.
    along = 1.0 - (1.0 - F64(barb) / F64(count)).pow(1.4)
    side = if barb % 2 == 0 { -1.0 } else { 1.0 }
    end = on_vane(feather, along, side * (1.0 + look.fluff * 0.35 * (scatter(barb) - 0.5)))
    start = min(0.0, end.y + look.sweep)
    droop = look.fluff * 3.5 * (scatter(barb + count) - 0.4)
    pen.stroke_style = shaded(dye.color, 0.42 * scatter(barb + 2 * count) - 0.14)
    pen.begin_path()
    pen.move_to(0, start)
    pen.quadratic_curve_to(
      end.x * 0.5,
      end.y + (start - end.y) * 0.5 * (1.0 - look.fluff),
      end.x,
      end.y + droop,
    )
    pen.stroke()
  }
}

fn paint_eye(pen: Pen) {
  center = on_vane(:peacock, 0.89, 0.0)
  for (radius, color) in [(4.9, "#b5d64a"), (4.3, "#b9802c"), (3.0, "#19c4c4"), (1.9, "#141f78")] {
    oval(pen, center, radius, radius * 1.35)
    pen.fill_style = color
    pen.fill()
  }
}

fn paint_bars(pen: Pen) {
  for height in 0..Feather.pheasant.longest by 5 {
    y = -F64(height)
    chevron = [Point { x: -4.0, y: y - 2.5 }, Point { x: 0.0, y }, Point { x: 4.0, y: y - 2.5 }]
    line(pen, chevron, 1.2, "rgb(30 8 20 / 0.5)")
  }
}

// A plume's root is in the shade of the ring in front of it.
fn paint_shadow(pen: Pen, feather: Feather) {
  shadow = pen.create_linear_gradient(0, 0, 0, -0.8 * F64(feather.longest))
  shadow.add_color_stop(0, "rgb(30 0 30 / 0.5)")
  shadow.add_color_stop(1, "rgb(30 0 30 / 0)")
  pen.fill_style = shadow
  pen.fill_rect(-feather.width, -feather.longest, 2 * feather.width, feather.longest)
}
