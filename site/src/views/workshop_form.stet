// The size of the group, and the limits that every design is held to.
import ../rules/settings { Setting }
import ../studio

pub view WorkshopForm() {
  if studio.workshop.is_stand_in {
    <div class="group">
      <p class="refusal">"Your saved numbers couldn't be read, so check each of these."</p>
      <button on.click={studio.change_workshop(it => it.is_stand_in = false)}>
        "These numbers are right"
      </button>
    </div>
  }
  <Group title="The group" settings={[:dancers, :spares, :bundle_size]}>
    "Spares are added to each color and size separately."
  </Group>
  <Group title="Limits" settings={[:weight_limit, :pull_limit, :headwind, :widest_gap]}>
    "The headwind is the dancer's own speed plus any breeze."
  </Group>
  <Group title="The avenue" settings={[:avenue_width, :clearance]}>
    "Rio's Sambadrome is about 13 m wide."
  </Group>
}

view Group(title: Str, settings: [Setting], children: view()) {
  <div class="group">
    <h2>{title}</h2>
    for setting in settings {
      <Field setting={setting}/>
    }
    <p class="hint">children()</p>
  </div>
}

view Field(setting: Setting) {
  // What's typed stays as it's written until the field is left, or if it's refused, until it's
  // corrected.
  var typed: Text? = none

  // The number that was in use before this typing changed it.
  var earlier: Text? = none
  live in_use = setting.text_in(studio.workshop)
  live is_refused = @typed is some(typed) and not setting.allows(typed)

  fn put_in_use(text: Str) {
    studio.change_workshop(it => if setting.applied(text, it) is some(changed) { it = changed })
  }

  // Each key takes effect, since a sheet can be printed without leaving the field.
  fn enter(text: Str) {
    @typed = text
    if not @is_refused {
      if @earlier is none { @earlier = @in_use }
      put_in_use(text)
    } else if @earlier.take() is some(earlier) {
      put_in_use(earlier)
    }
  }

  fn finish() {
    @earlier = none
    if not @is_refused { @typed = none }
  }

  <label class="setting">
    {setting.label}
    <span class="input">
      <input
        inputmode="decimal"
        aria-label={setting.label}
        aria-invalid={@is_refused}
        value={@typed else @in_use}
        on.input={enter(value)}
        on.change={finish()}
        on.blur={finish()}
      />
      <span class="muted">{setting.unit}</span>
    </span>
  </label>
  if @is_refused {
    <p class="refusal" role="alert">"Enter {setting.allowed}. It's still {@in_use}."</p>
  }
}
