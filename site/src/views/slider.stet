import ../studio

// A slider for one of the design's numbers. Its `on.slide` should call `studio.adjust`.
pub view Slider(label: Str, amount: Int, least: Int, most: Int, unit: Str = "", on.slide: Int) {
  <div class="slider">
    <span>{label}</span>
    // The key replaces the field when its range changes, or the browser would move its value.
    <input
      type="range"
      key={(least, most)}
      aria-label={label}
      min={least}
      max={most}
      value={amount}
      on.input={on.slide(value)}
      on.pointerup={studio.finish_adjusting()}
      on.blur={studio.finish_adjusting()}
    />
    <b>"{amount}{unit}"</b>
  </div>
}
