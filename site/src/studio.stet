// The page's state: the design, its history and the workshop's facts.
import json
import storage
import extra/undo
import ./rules/design { Design }
import ./rules/examples
import ./rules/materials { Materials, blank }
import ./rules/review { Review }
import ./rules/shelf
import ./rules/workshop { Workshop }

const shelf_key = "shelf"

// Earlier versions of the page saved here. These are only read, until there's a newer save.
live old_design = storage.slot("design", examples.firebird)
live old_workshop = storage.slot("workshop", Workshop {})

// This area outlasts a browser that's killed. Undoing after another tab has changed the design
// would erase that tab's work.
live saved_design =
  storage.slot("design", @old_design.value, area: :unsent, on.outside_change: forget_history())

live saved_workshop = storage.slot("workshop", @old_workshop.value, area: :unsent)

// These have a slot of their own, so that a tab with an earlier version of the page can't drop them
// as it saves the workshop, and damage to them doesn't cost the limits.
live saved_materials = storage.slot("materials", blank, area: :unsent)
live saved_shelf = storage.slot(shelf_key, List<Design>(), area: :unsent)

pub live is_design_lost =
  @saved_design.found is none and (@saved_design.is_unreadable or @old_design.is_unreadable)

live is_workshop_lost =
  @saved_workshop.found is none and (@saved_workshop.is_unreadable or @old_workshop.is_unreadable)

// If the browser couldn't save over the damage, the slot's value is still the latest.
live are_materials_lost = @saved_materials.is_unreadable and not @saved_materials.has_failed

// A save replaces a list that can't be read, perhaps before anyone has seen the notice.
var has_replaced_lost_shelf = false
pub live is_shelf_lost = @saved_shelf.is_unreadable or @has_replaced_lost_shelf

pub live design: Design = if @is_design_lost { examples.firebird } else { @saved_design.value }

pub live workshop: Workshop = if @is_workshop_lost {
  Workshop { is_stand_in: true }
} else {
  @saved_workshop.value
}

// What this tab last read may be older than what was damaged, so it has to be confirmed too.
pub live materials: Materials = if @are_materials_lost {
  Materials { ..@saved_materials.value, is_stand_in: true }
} else {
  @saved_materials.value
}

pub live earlier_designs: List<Design> = @saved_shelf.value
pub live review = Review(@design, @workshop, @materials)

// The verdict and the order are always for the design and the workshop that the editors show.
tested claim @review.design == @design and @review.workshop == @workshop
tested claim @review.materials == @materials

var history = undo.History<Design>.new(200)

// The design as it was before the drag or typing that's under way. That only makes a step if it
// ends somewhere else, which a refused count doesn't.
var adjusted_from: Design? = none
live has_open_step = @adjusted_from is some(earlier) and earlier != @design

pub live can_undo = @history.can_undo() or @has_open_step
pub live can_redo = @history.can_redo() and not @has_open_step

pub fn change_workshop(make_change: fn(edit Workshop)) {
  // A tab that was frozen hasn't heard what the others saved.
  @saved_workshop.read_again()
  var changed = copy @workshop

  // A slot only saves over damage if its value changes, which confirming alone wouldn't do.
  if @is_workshop_lost { @saved_workshop.set(changed) }
  make_change(edit changed)
  @saved_workshop.set(changed)
}

pub fn change_materials(make_change: fn(edit Materials)) {
  @saved_materials.read_again()
  var changed = copy @materials

  // As for the workshop, this makes sure that confirming is saved.
  if @are_materials_lost { @saved_materials.set(changed) }
  make_change(edit changed)
  @saved_materials.set(changed)
}

// The design in use, even if another tab's save of it was missed.
pub fn latest_design() -> Design {
  @saved_design.read_again()
  @design
}

// Undo doesn't outlast a reload, so a design goes on the shelf before it's replaced. This returns
// false, and changes nothing, if a reload would lose it all the same.
pub fn try_to_keep(design: Design) -> Bool {
  if not is_kept(design) and has_room_for(design) {
    @saved_shelf.read_again()
    listed = copy @earlier_designs
    change_shelf(it => shelf.put_aside(edit it, design))
    if @saved_shelf.has_failed { change_shelf(it => it = listed) }
  }

  is_kept(design)
}

// The slot would also list what it couldn't save, so this reads the storage itself.
fn is_kept(design: Design) -> Bool {
  saved = json.try_decode<List<Design>>(Storage.get(:unsent, shelf_key) else "[]")
  examples.all.has(design) or saved?.has(design) == true
}

// This tries a spare key, since a slot whose first save fails goes on saying so.
fn has_room_for(design: Design) -> Bool {
  fits = Storage.set(:local, "room for a design", "[{json.encode(design)}]")
  _ = Storage.set(:local, "room for a design", none)
  fits
}

// Returns false, and changes nothing, if another tab's design has taken the place of `replaced`.
pub fn open(opened: Design, replaced: Design) -> Bool {
  if latest_design() != replaced { return false }

  // One that couldn't be kept is still listed until a reload, and saved if room turns up.
  change_shelf(it => shelf.put_aside(edit it, replaced))
  finish_adjusting()
  @history.record(replaced)

  // After a failed save this tab can't hear the others, and `set` would erase their design.
  @saved_design.change(it => it = opened)
  true
}

pub fn remove_earlier(design: Design) { change_shelf(it => shelf.remove(edit it, design)) }

fn change_shelf(make_change: pure fn(edit List<Design>)) {
  @saved_shelf.read_again()
  if @saved_shelf.is_unreadable { @has_replaced_lost_shelf = true }
  @saved_shelf.change(make_change)
}

// Changes the design, as one step for Undo.
pub fn change(make_change: fn(edit Design)) {
  finish_adjusting()
  adjust(make_change)
  finish_adjusting()
}

// Changes the design as part of a drag or a burst of typing, all of which is one step for Undo.
pub fn adjust(make_change: fn(edit Design)) {
  var changed = copy @design

  // If another tab's design turns up, this change wasn't meant for it.
  @saved_design.read_again()
  if changed != @design { return }
  make_change(edit changed)
  if changed == @design { return }
  if @adjusted_from is none { @adjusted_from = @design }
  @saved_design.set(changed)
}

pub fn finish_adjusting() {
  if @adjusted_from.take() is some(earlier) and earlier != @design { @history.record(earlier) }
}

// Takes back the drag that's under way, and leaves Undo and Redo as they were before it.
pub fn cancel_adjusting() {
  @saved_design.read_again()
  if @adjusted_from.take() is some(earlier) { @saved_design.set(earlier) }
}

pub fn undo_change() {
  finish_adjusting()
  @saved_design.read_again()
  var restored = copy @design
  if @history.undo(edit restored) { @saved_design.set(restored) }
}

pub fn redo_change() {
  finish_adjusting()
  @saved_design.read_again()
  var restored = copy @design
  if @history.redo(edit restored) { @saved_design.set(restored) }
}

fn forget_history() {
  @adjusted_from = none
  @history.clear()
}
