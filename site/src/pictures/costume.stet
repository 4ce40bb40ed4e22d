// Draws the whole costume from back to front, with the dancer's feet at the pen's origin.
import browser
import ../rules/catalog { Trimming }
import ../rules/review { Review }
import ./camera { Camera }
import ./dancer
import ./fan
import ./pen { Pen }
import ./trimmings

type Layer = frame | plumes | dancer | trimming(Trimming)

const from_the_front: List<Layer> = [
  :frame, :trimming(:fringe), :plumes, :trimming(:lights), :trimming(:medallion), :dancer,
  :trimming(:collar),
]

const from_behind: List<Layer> = [
  :dancer, :trimming(:collar), :trimming(:fringe), :plumes, :trimming(:lights), :frame,
  :trimming(:medallion),
]

pub fn draw(pen: Pen, review: Review, camera: Camera) {
  design = review.design

  // The dancer is dressed to match the fan's outer edge.
  outer_colors = design.rings[design.rings.size - 1].colors
  cloth = outer_colors[outer_colors.size - 1].color
  pen.line_cap = :round
  pen.line_join = :round
  layers = if camera.facing() > 0.0 { from_the_front } else { from_behind }
  for layer in layers {
    match layer {
      :frame => fan.draw_frame(pen, design, camera)
      :plumes => fan.draw_plumes(pen, design, review.sockets, camera)
      :dancer => dancer.draw(pen, camera, cloth)
      :trimming(trimming) if not design.trimmings.has(trimming) => {}
      :trimming(:medallion) => trimmings.draw_medallion(pen, design, camera, cloth)
      :trimming(:fringe) => trimmings.draw_fringe(pen, design, camera)
      :trimming(:lights) => trimmings.draw_lights(pen, design, review.sockets, camera)
      :trimming(:collar) => trimmings.draw_collar(pen, camera)
    }
  }
}
