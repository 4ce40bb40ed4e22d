// Ties each typed number to the place where it's kept.
import ../rules/entries { Entry }
import ./facts
import ./studio

// This is empty for a blank.
pub fn in_use(entry: Entry) -> Text {
  match entry {
    :setting(setting) => setting.text_in(facts.workshop)
    :detail(detail) => detail.text_in(facts.materials)
    :own_count(_, count) => count?.text() else ""
  }
}

// Text that the entry refuses changes nothing.
pub fn put(entry: Entry, text: Str) {
  reading = entry.read(text) else return
  match (entry, reading) {
    (:setting(setting), :number(number)) =>
      facts.change_workshop(it => setting.set(edit it, number))
    (:setting(_), :blank) => panic("no setting may be blank")
    (:detail(detail), :number(number)) => facts.change_materials(it => detail.set(edit it, number))
    (:detail(detail), :blank) => facts.change_materials(it => detail.clear(edit it))
    (:own_count(stock, _), :number(count)) => studio.adjust(it => it.set_own_count(stock, count))
    (:own_count(stock, _), :blank) => studio.adjust(it => it.set_own_count(stock, none))
  }
}

// Only the design has Undo, for which all that was put since the last finish is one step.
pub fn finish(entry: Entry) {
  if not entry.is_the_workshops() { studio.finish_adjusting() }
}
