// Draws each of the trimmings.
import browser
import math { tau }
import ../rules/design { Design }
import ../rules/layout { Socket }
import ./camera { Camera, Point, Spot }
import ./dancer
import ./fan
import ./pen { Pen, dark_gold, dot, follow, gold, line, pale_gold, shaded }
import ./solids { Girth }

pub fn draw_medallion(pen: Pen, design: Design, camera: Camera, cloth: Str) {
  radius = F64(design.frame.hub_radius) + 3.0
  for (share, color) in [
    (1.0, gold),
    (0.84, shaded(cloth, -0.55)),
    (0.45, dark_gold),
    (0.3, gold),
  ] {
    follow(pen, round_hub(design, camera, radius * share, 40))
    pen.fill_style = color
    pen.fill()
  }

  for stud in round_hub(design, camera, radius * 0.92, 28) { dot(pen, stud, 1.0, "white") }
  for stud in round_hub(design, camera, radius * 0.65, 14) { dot(pen, stud, 1.1, gold) }
}

fn round_hub(design: Design, camera: Camera, radius: F64, count: Int) -> List<Point> {
  List.filled_by(
    count,
    at => camera.project(fan.spot(design, camera, 0, tau * F64(at) / F64(count), radius)),
  )
}

// The strands hang from the frame's two lowest spokes.
pub fn draw_fringe(pen: Pen, design: Design, camera: Camera) {
  half = F64(design.frame.degrees).to_radians() / 2.0
  spoke_length = layout.wire_radius(design.frame, design.rings.size - 1)
  for radians in [-half, half] {
    for radius in 12..=spoke_length by 4 {
      top = fan.spot(design, camera, 0, radians, F64(radius))
      swing = 4.0 * camera.swing(F64(radius) / 30.0)
      (from, to) =
        (camera.project(top), camera.project(top.plus(swing, F64(radius) * 0.6 - 72.0, 0.0)))
      line(pen, [from, to], 0.4, dark_gold)
      for bead in 1..10 { dot(pen, from.toward(to, F64(bead) / 10.0), 0.8, gold) }
      dot(pen, to, 1.4, pale_gold)
    }
  }
}

pub fn draw_lights(pen: Pen, design: Design, sockets: [Socket], camera: Camera) {
  for socket in sockets.filter(it => it.place % 2 == 0) {
    (root, tip) = fan.quill(design, socket, camera)
    bulb = root.toward(tip, 0.7)
    glow = 3.0 + camera.swing(F64(socket.place.abs()) / 2.0)
    dot(pen, bulb, glow, "rgb(255 214 110 / 0.3)")
    dot(pen, bulb, glow / 2.0, "rgb(255 228 140 / 0.8)")
    dot(pen, bulb, 0.8, "white")
  }
}

pub fn draw_collar(pen: Pen, camera: Camera) {
  for row, color in [gold, "#7fe9ff", gold, pale_gold] {
    out = F64(row)
    center = Spot(0.0, 145.5 - 1.3 * out - camera.dip(), 0.0)
    strand = Girth { center, half_width: 5.2 + 2.2 * out, half_depth: 5.0 + 1.2 * out }
    beads = 18 + 7 * row
    for at in 0..beads {
      angle = tau * F64(at) / F64(beads)
      bead = strand.edge(angle).plus(0.0, -1.3 * out * max(0.0, angle.cos()), 0.0)
      if dancer.is_in_view(camera, angle) { dot(pen, camera.project(bead), 1.15, color) }
    }
  }
}
