// One dancer on a lit platform.
import browser
import math { tau }
import ../rules/review { Review, hub_height }
import ./camera { Camera, Point, Spot, tilt }
import ./costume
import ./pen { Pen, dot, oval, pale_gold }

const platform_radius = 78.0
const lamps = 28

pub fn draw(pen: Pen, review: Review, camera: Camera, width: F64, height: F64) {
  frame_the_dancer(pen, review, width, height)
  draw_platform(pen, camera)
  costume.draw(pen, review, camera)
}

// The scale only shrinks for a very large fan, so that longer plumes are seen to grow.
fn frame_the_dancer(pen: Pen, review: Review, width: F64, height: F64) {
  reach = review.extent
  across = 2.0 * max(135.0, max(reach.left, reach.right)) + 20.0
  (above, below) = (hub_height + max(150.0, reach.up) + 16.0, 24.0)
  scale = min(width / across, height / (above + below))
  pen.translate(width / 2.0, (height + (above - below) * scale) / 2.0)
  pen.scale(scale, scale)
}

fn draw_platform(pen: Pen, camera: Camera) {
  for (drop, radius, color) in [
    (5.0, platform_radius, "#1b0f2e"),
    (0.0, platform_radius, "#55357f"),
    (0.0, 28.0, "#40266380"),
  ] {
    oval(pen, Point { x: 0.0, y: drop }, radius, radius * tilt)
    pen.fill_style = color
    pen.fill()
  }

  for lamp in 0..lamps {
    angle = tau * F64(lamp) / F64(lamps)
    rim = Spot(platform_radius * angle.sin(), 0.0, platform_radius * angle.cos())
    dot(pen, camera.project(rim), 0.8, pale_gold)
  }
}
