// The size of the group, the limits that every design is held to, and the workshop's materials.
import ../rules/settings { Setting }
import ../state/facts
import ./field { Field }
import ./materials_form { MaterialsForm }

pub view WorkshopForm() {
  if facts.workshop.is_stand_in {
    <div class="group">
      <p class="refusal">"Your saved numbers couldn't be read, so check each of these."</p>
      <button on.click={facts.change_workshop(it => it.is_stand_in = false)}>
        "These numbers are right"
      </button>
    </div>
  }
  if facts.materials.is_stand_in {
    <div class="group">
      <p class="refusal">
        "Your saved weights, bundle sizes, store and prices couldn't be read. "
        "Check them under Your materials, below, and on the shopping list."
      </p>
      <button on.click={facts.change_materials(it => it.is_stand_in = false)}>
        "These materials are right"
      </button>
    </div>
  }
  <Group title="The group" settings={[:dancers, :spares, :bundle_size]}>
    "Spares are added to each color and size separately."
  </Group>
  <Group title="Limits" settings={[:weight_limit, :pull_limit, :headwind, :widest_gap]}>
    "The headwind is the dancer's own speed plus any breeze."
  </Group>
  <Group title="The avenue" settings={[:avenue_width, :clearance]}>
    "Rio's Sambadrome is about 13 m wide."
  </Group>
  <MaterialsForm/>
}

view Group(title: Str, settings: [Setting], children: view()) {
  <div class="group">
    <h2>{title}</h2>
    for setting in settings {
      <Field entry={:setting(setting)} label={setting.label} unit={setting.unit}>
        {setting.label}
      </Field>
    }
    <p class="hint">children()</p>
  </div>
}
