// The choices that apply to the whole fan: its frame, its lean, its symmetry and its trimmings.
import ../rules/catalog { Frame, Trimming }
import ../rules/design { max_lean }
import ../rules/weights { milligrams }
import ../state/facts
import ../state/studio
import ./plan
import ./slider { Slider }
import ../units

pub view FrameEditor() {
  <div class="frames" role="group" aria-label="Wire frame">
    for frame in Frame.all { <FrameButton frame={frame}/> }
  </div>
  <Slider
    label="Lean back"
    amount={studio.design.lean}
    least={0}
    most={max_lean}
    unit="°"
    on.slide={studio.adjust(it => it.lean = value)}
  />
  <Switch
    label="Symmetrical"
    is_on={studio.design.is_symmetrical}
    on.switch={studio.change(it => it.is_symmetrical = value)}
  >
    if studio.design.is_symmetrical {
      "Both sides match, plume for plume."
    } else {
      "Colors run left to right, and the ends can differ."
    }
  </Switch>
  <h2>"Trimmings"</h2>
  for trimming in Trimming.all {
    <Switch
      label={trimming.label}
      is_on={studio.design.trimmings.has(trimming)}
      on.switch={studio.change(it => it.set_trimming(trimming, value))}
    >
      "{units.grams(milligrams(:trimming(trimming), facts.materials.weights))}. {purpose(trimming)}"
    </Switch>
  }
}

table purpose(trimming: Trimming) -> Str {
  :medallion => "Hides the hub and the spokes."
  :fringe    => "Swings from the bottom of the frame."
  :lights    => "Shine among the plumes."
  :collar    => "Worn in front, so it eases the pull."
}

view FrameButton(frame: Frame) {
  half = F64(frame.degrees).to_radians() / 2.0
  grams = milligrams(:frame(frame), facts.materials.weights).ceil_div(1000)

  <button
    class="plain frame"
    aria-label={frame.label}
    aria-pressed={studio.design.frame == frame}
    on.click={studio.change(it => it.frame = frame)}
  >
    <svg viewBox="-22 -22 44 40" aria-hidden="true">
      for radius in [8, 14] { <path d={plan.arc(F64(radius), -half, half)}/> }
      for spoke in -3..=3 {
        <path d="M0 0 V-20" transform="rotate({frame.degrees * spoke / 6})"/>
      }
    </svg>
    <span>
      <b>{frame.label}</b><small>"{frame.degrees}°, {units.kilograms(grams)}"</small>
    </span>
  </button>
}

view Switch(label: Str, is_on: Bool, on.switch: Bool, children: view()) {
  <label class="switch">
    <input
      type="checkbox"
      role="switch"
      aria-label={label}
      checked={is_on}
      on.change={on.switch(checked)}
    />
    <span>{label}<small>children()</small></span>
  </label>
}
