import ../rules/catalog { Dye }

// It's an SVG so that it's printed, which a background color isn't.
pub view Swatch(dye: Dye) {
  <svg class="swatch" viewBox="0 0 20 20" aria-hidden="true">
    <circle cx="10" cy="10" r="9.5" fill={dye.color}/>
  </svg>
}

pub view Palette(label: Str, chosen: Dye?, on.pick: Dye) {
  <div class="dyes" role="group" aria-label={label}>
    for dye in Dye.all {
      <button
        class="plain"
        aria-label="{label} {dye.label}"
        aria-pressed={chosen == dye}
        data-tip={dye.label}
        on.click={on.pick(dye)}
      >
        <Swatch dye={dye}/>
      </button>
    }
  </div>
}
