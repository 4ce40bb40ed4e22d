// A field for any number that's typed.
import ../rules/entries { Entry }
import ../state/typing

// `children` is what's written beside it.
pub view Field(entry: Entry, label: Str, unit: Str = "", children: view() = view() {}) {
  live in_use = typing.in_use(entry)

  // What's typed stays as it's written until the field is left, or if it's refused, until it's
  // corrected.
  var typed: Text? = none

  // The number that was in use before this typing changed it.
  var earlier: Text? = none
  live is_refused = @typed is some(typed) and not entry.allows(typed)

  // Each key takes effect, since a sheet can be printed without leaving the field.
  fn enter(text: Str) {
    @typed = text
    if not @is_refused {
      if @earlier is none { @earlier = @in_use }
      typing.put(entry, text)
    } else if @earlier.take() is some(earlier) {
      typing.put(entry, earlier)
    }
  }

  fn finish() {
    @earlier = none
    if not @is_refused { @typed = none }
    typing.finish(entry)
  }

  // undo_keys knows the workshop's fields by this attribute.
  <label class="setting" data-workshop={if entry.is_the_workshops() { "" } else { none }}>
    children()
    <span class="input">
      <input
        inputmode="decimal"
        aria-label={label}
        aria-invalid={@is_refused}
        value={@typed else @in_use}
        on.beforeinput={
          if entry.keeps_typed_over() and event.selection is some((from, to)) and from < to {
            @earlier = none
          }
        }
        on.input={enter(value)}
        on.change={finish()}
        on.blur={finish()}
      />
      <span class="muted">{unit}</span>
    </span>
  </label>
  if @is_refused {
    <p class="refusal" role="alert">
      "Enter {entry.allowed()}. It's still {if @in_use.is_empty() { "blank" } else { @in_use }}."
    </p>
  }
}
