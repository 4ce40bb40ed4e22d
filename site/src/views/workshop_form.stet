// The size of the group, and the limits that every design is held to.
import ../rules/settings { Setting }
import ../rules/workshop { Workshop }
import ../studio

pub view WorkshopForm() {
  if studio.workshop.is_stand_in {
    <div class="group">
      <p class="refusal">"Your saved numbers couldn't be read, so check each of these."</p>
      <button on.click={studio.set_workshop(Workshop { ..studio.workshop, is_stand_in: false })}>
        "These numbers are right"
      </button>
    </div>
  }
  <Group title="The group" settings={[:dancers, :spares, :bundle_size]}>
    "Spares are added to each color and size separately."
  </Group>
  <Group title="Limits" settings={[:weight_limit, :pull_limit, :headwind, :widest_gap]}>
    "The headwind is the dancer's own speed plus any breeze."
  </Group>
  <Group title="The avenue" settings={[:avenue_width, :clearance]}>
    "Rio's Sambadrome is about 13 m wide."
  </Group>
}

view Group(title: Str, settings: [Setting], children: view()) {
  <div class="group">
    <h2>{title}</h2>
    for setting in settings {
      <Field setting={setting}/>
    }
    <p class="hint">children()</p>
  </div>
}

view Field(setting: Setting) {
  // A refused entry stays in the field, so that it can be corrected.
  var refused: Text? = none
  live in_use = setting.text_in(studio.workshop)

  fn enter(text: Str) {
    changed = setting.applied(text, studio.workshop) else {
      @refused = text
      return
    }

    @refused = none
    studio.set_workshop(changed)
  }

  <label class="setting">
    {setting.label}
    <span class="input">
      <input
        inputmode="decimal"
        aria-label={setting.label}
        aria-invalid={@refused is not none}
        value={@refused else @in_use}
        on.change={enter(value)}
      />
      <span class="muted">{setting.unit}</span>
    </span>
  </label>
  if @refused is not none {
    <p class="refusal" role="alert">"Enter {setting.allowed}. It's still {@in_use}."</p>
  }
}
