// Draws the whole costume from back to front, with the dancer's feet at the pen's origin.
import ../rules/review { Review }
import ./camera { Camera }
import ./fan
import ./pen { Pen }

pub fn draw(pen: Pen, review: Review, camera: Camera) {
  design = review.design
  if camera.facing() > 0.0 {
    fan.draw_frame(pen, design, camera)
    fan.draw_plumes(pen, design, review.sockets, camera)
  } else {
    fan.draw_plumes(pen, design, review.sockets, camera)
    fan.draw_frame(pen, design, camera)
  }
}
