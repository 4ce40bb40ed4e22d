// A canvas that fills its space, and is painted again whenever its scene or its size changes.
import browser
import ../pictures/camera { Camera }
import ../pictures/parade
import ../pictures/side_view
import ../pictures/turntable
import ../state/facts
import ../state/studio

pub type Scene = turntable(Camera) | side_view | parade

pub view Picture(scene: Scene, label: Str) {
  var size = (0, 0)

  fn watch(canvas: HTMLCanvasElement) {
    ResizeObserver(_ => @size = (canvas.client_width, canvas.client_height)).observe(canvas)
  }

  task repaint {
    restart on scene, studio.design, facts.workshop, facts.materials, @size

    await next_draw()
    paint(document.element("canvas#picture"), scene)
  }

  <div class="picture">
    <canvas id="picture" role="img" aria-label={label} on.mount={watch(element)}></canvas>
  </div>
}

fn paint(canvas: HTMLCanvasElement, scene: Scene) {
  pen = canvas.get_context("2d") else return
  (width, height) = (F64(canvas.client_width), F64(canvas.client_height))
  ratio = min(window.device_pixel_ratio, 2.0)
  pixels = ((width * ratio).to_int_clamped(), (height * ratio).to_int_clamped())
  if (canvas.width, canvas.height) != pixels {
    canvas.width = pixels.0
    canvas.height = pixels.1
  }

  pen.reset()
  pen.image_smoothing_quality = :medium
  pen.scale(ratio, ratio)
  match scene {
    :turntable(camera) => turntable.draw(pen, studio.review, camera, width, height)
    :parade => parade.draw(pen, studio.review, width, height)
    :side_view => side_view.draw(pen, studio.review, width, height)
  }
}
