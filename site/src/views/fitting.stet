// The rotating dancer, and the controls that turn her.
import icons { Icon }
import ../pictures/camera { Camera }
import ../state/studio
import ./picture { Picture }

const degrees_a_pixel = 0.6

// These outlast the view, so the dancer is as she was left after a look at another tab.
var degrees = 0.0
var seconds = 0.0
var is_playing = not Window.matches_media("(prefers-reduced-motion: reduce)")

pub view Fitting() {
  var is_held = false

  fn turn(amount: F64) {
    @degrees = (@degrees + amount + 180.0).floor_mod(360.0) - 180.0
  }

  fn stop_at(angle: Int) {
    @is_playing = false
    @degrees = F64(angle)
  }

  task dance {
    run while @is_playing

    var last_frame = await Window.next_frame()
    loop {
      now = await Window.next_frame()

      // A hidden tab gets no frames, so this limits the gap.
      elapsed = min(now - last_frame, 100.0) / 1000.0
      last_frame = now
      @seconds += elapsed
      if not @is_held { turn(degrees_a_second(@degrees) * elapsed) }
    }
  }

  <div
    class="turntable"
    on.pointerdown={@is_held = event.button == 0}
    on.pointermove={if @is_held { turn(-event.dx * degrees_a_pixel) }}
    on.pointerup={@is_held = false}
    on.pointercancel={@is_held = false}
  >
    <Picture
      scene={:turntable(Camera { turn: @degrees.to_radians(), seconds: @seconds })}
      label="A dancer wearing the fan"
    />
  </div>
  <footer class="stage-bar">
    <button class="small" on.click={@is_playing = not @is_playing}>
      if @is_playing { <Icon name={icons.pause}/>"Pause" } else { <Icon name={icons.play}/>"Dance" }
    </button>
    <input
      type="range"
      aria-label="Turn"
      min="-180"
      max="180"
      value={@degrees.round().to_int_clamped()}
      on.input={stop_at(value)}
    />
    <p class="hint wide-only">"Drag the dancer to turn her."</p>
    // On a phone the checks are out of sight, below the controls.
    if not studio.review.is_ready {
      <button class="small danger narrow-only" on.click={Window.scroll_to("checks")}>
        "Not ready"
      </button>
    }
  </footer>
}

// She lingers while the fan is in full view, and hurries while it's edge on.
fn degrees_a_second(degrees: F64) -> F64 { 12.0 + 50.0 * degrees.to_radians().sin().powi(2) }
