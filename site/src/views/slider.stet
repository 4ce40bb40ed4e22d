import browser
import ../state/studio

// A finger that has gone further sideways than this, in pixels, is sliding.
const least_slide = 16.0

// The browser moves the knob as soon as a finger lands, before it knows whether that's to scroll.
// So a finger that has only landed holds its amount back. `top` and `width` are the slider's then.
data Landing { x: F64, y: F64, top: F64, width: F64, amount: Int? = none }
type Finger = away | landed(Landing) | sliding | scrolling

// A slider for one of the design's numbers. Its `on.slide` should call `studio.adjust`.
pub view Slider(label: Str, amount: Int, least: Int, most: Int, unit: Str = "", on.slide: Int) {
  var finger = Finger.away

  fn land(pointer: PointerEvent) {
    landing = Landing {
      x: pointer.client_x,
      y: pointer.client_y,
      top: top_of_slider(pointer),
      width: pointer.width,
    }

    @finger = if pointer.touch or pointer.pen { :landed(landing) } else { :away }
  }

  // A finger that lands during another's scroll sends no pointer events. One that stops a coasting
  // page does, but its touch can't be canceled.
  fn touch(handle: EventHandle) {
    if @finger is :away or browser.event_of(handle)?.cancelable == false { @finger = :scrolling }
  }

  fn set(chosen: Int) {
    match @finger {
      :away | :sliding => on.slide(chosen)
      :landed(landing) => @finger = :landed(Landing { ..landing, amount: chosen })
      :scrolling => {}
    }
  }

  fn begin_slide(landing: Landing) {
    // A finger doesn't take the focus, so a field's typing may still be an open step.
    studio.finish_adjusting()
    @finger = :sliding
    if landing.amount is some(chosen) { on.slide(chosen) }
  }

  fn move(pointer: PointerEvent) {
    :landed(landing) = copy @finger else return
    (across, down) = ((pointer.client_x - landing.x).abs(), (pointer.client_y - landing.y).abs())
    if across > max(least_slide, down) and pointer.width == landing.width { begin_slide(landing) }
  }

  fn lift(pointer: PointerEvent) {
    if copy @finger is :landed(landing) and is_tap(landing, pointer) { begin_slide(landing) }
    @finger = :away
    studio.finish_adjusting()
  }

  fn give_way_to_scroll() {
    if @finger is :sliding { studio.cancel_adjusting() }
    if @finger is not :away { @finger = :scrolling }
  }

  <div class="slider">
    <span>{label}</span>
    // The key replaces the field when its range changes, or the browser would move its value.
    <input
      type="range"
      key={(least, most)}
      aria-label={label}
      min={least}
      max={most}
      value={amount}
      on.input={set(value)}
      on.pointerdown={land(event)}
      on.pointermove={move(event)}
      on.pointerup={lift(event)}
      on.pointercancel={give_way_to_scroll()}
      on.touchstart={touch(event.handle)}
      on.touchend={@finger = :away}
      on.touchcancel={@finger = :away}
      on.blur={studio.finish_adjusting()}
    />
    <b>"{amount}{unit}"</b>
  </div>
}

// It's no tap if the page moved under the finger, or the phone was turned.
fn is_tap(landing: Landing, lifted: PointerEvent) -> Bool {
  (top_of_slider(lifted) - landing.top).abs() < 0.5 and lifted.width == landing.width
}

fn top_of_slider(pointer: PointerEvent) -> F64 { pointer.client_y - pointer.y }
