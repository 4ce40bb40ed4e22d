// The workshop's own materials. Each part folds away, since there are many fields.
import ../rules/catalog { Feather }
import ../rules/weights { all_materials }
import ../state/facts
import ../units { grams }
import ./field { Field }
import ./store_form { StoreForm }

pub view MaterialsForm() {
  <div class="materials">
    <h2>"Your materials"</h2>
    <Fold title="Weights" status="{facts.materials.weights.size} of {all_materials().size} given">
      <Weights/>
    </Fold>
    <Fold
      title="Bundle sizes"
      status="{facts.materials.bundle_sizes.size} of {Feather.all.size} given"
    >
      <BundleSizes/>
    </Fold>
    <Fold
      title="The store"
      status={facts.materials.store.values().sum(it => Int(it)).with_noun("plume", "plumes")}
    >
      <StoreForm/>
    </Fold>
  </div>
}

view Fold(title: Str, status: Str, children: view()) {
  <details name="materials">
    <summary><b>{title}</b><small>{status}</small></summary>
    <div class="group">children()</div>
  </details>
}

view Weights() {
  <p class="hint">
    "A blank means the guess. Weigh a frame without its wires, and each feather's longest plume. "
    "A shorter one weighs in proportion."
  </p>
  for index, material in all_materials() key index {
    <Field entry={:detail(:weight(material))} label="Weight of {material.label()}" unit="g">
      <span>{material.label()}<small>"Guess: {grams(material.guessed_milligrams())}"</small></span>
    </Field>
  }
}

view BundleSizes() {
  <p class="hint">"A blank means the workshop's size, which is {facts.workshop.bundle_size}."</p>
  for feather in Feather.all {
    <Field
      entry={:detail(:bundle_size(feather))}
      label="{feather.label} plumes in a bundle"
      unit="plumes"
    >
      {feather.label}
    </Field>
  }
}
