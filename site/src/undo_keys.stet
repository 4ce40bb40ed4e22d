// The browser has an Undo of its own, with one history for all of a page's fields. This keeps it,
// and the page's own keys, from reaching into or out of a workshop's field.
import browser

// Each of the workshop's fields has to be inside an element with this attribute.
const workshops_field = "[data-workshop] :is(input, select)"

pub fn is_in_workshops_field() -> Bool { document.active_element?.matches(workshops_field) == true }

// By keys or from its menu, the browser tells the field that it's about to change.
pub fn confine_browsers_undo() {
  document.on_beforeinput(event => {
    if not event.input_type.starts_with("history") { return }
    field = event.target?.as<Element>() else return
    if document.active_element == field { return }
    if field.matches(workshops_field) or is_in_workshops_field() { event.prevent_default() }
  })
}
