// A field for one of the workshop's numbers, or for its own count of bundles.
import ../rules/entries { Entry }
import ../state/facts

// `children` is what's written beside it. `allowed` puts the rule of `allows` in words. With
// `keeps_typed_over`, a mistake that's typed over a number goes back to it, even if the field
// wasn't left in between. The field is the workshop's, for undo_keys, unless it `edits_design`.
pub view Field(
  label: Str,
  unit: Str,
  in_use: Str,
  allowed: Str,
  allows: fn(Str) -> Bool,
  keeps_typed_over: Bool = false,
  edits_design: Bool = false,
  on.enter: Text,
  on.finish,
  children: view(),
) {
  // What's typed stays as it's written until the field is left, or if it's refused, until it's
  // corrected.
  var typed: Text? = none

  // The number that was in use before this typing changed it.
  var earlier: Text? = none
  live is_refused = @typed is some(typed) and not allows(typed)

  // Each key takes effect, since a sheet can be printed without leaving the field.
  fn enter(text: Str) {
    @typed = text
    if not @is_refused {
      if @earlier is none { @earlier = in_use }
      on.enter(text)
    } else if @earlier.take() is some(earlier) {
      on.enter(earlier)
    }
  }

  fn finish() {
    @earlier = none
    if not @is_refused { @typed = none }
    on.finish()
  }

  <label class="setting" data-workshop={if edits_design { none } else { "" }}>
    children()
    <span class="input">
      <input
        inputmode="decimal"
        aria-label={label}
        aria-invalid={@is_refused}
        value={@typed else in_use}
        on.beforeinput={
          if keeps_typed_over and event.selection is some((from, to)) and from < to {
            @earlier = none
          }
        }
        on.input={enter(value)}
        on.change={finish()}
        on.blur={finish()}
      />
      <span class="muted">{unit}</span>
    </span>
  </label>
  if @is_refused {
    <p class="refusal" role="alert">
      "Enter {allowed}. It's still {if in_use.is_empty() { "blank" } else { in_use }}."
    </p>
  }
}

pub view EntryField(entry: Entry, label: Str, unit: Str, children: view() = view() {}) {
  <Field
    label={label}
    unit={unit}
    in_use={entry.text_in(facts.materials)}
    allowed={entry.allowed()}
    allows={Entry.allows(entry, _)}
    on.enter={facts.change_materials(it => if entry.applied(value, it) is some(changed) {
      it = changed
    })}
  >
    children()
  </Field>
}
