// The page's state: the design, its history and the earlier designs.
import json
import storage
import extra/undo
import ../rules/design { Design }
import ../rules/examples
import ../rules/review { Review }
import ../rules/shelf
import ./facts
import ./saves

const shelf_key = "shelf"

// Earlier versions of the page saved here. It's only read, until there's a newer save.
live old_design_slot = storage.slot("design", examples.firebird)

// This area outlasts a browser that's killed. Undoing after another tab has changed the design
// would erase that tab's work.
live design_slot =
  storage.slot("design", @old_design_slot.value, area: :unsent, on.outside_change: forget_history())

live saved_design = saves.guarded(
  @design_slot,
  trusts: :any_copy,
  stand_in: examples.firebird,
  is_old_save_damaged: @old_design_slot.is_unreadable,
)

live saved_shelf = storage.slot(shelf_key, List<Design>(), area: :unsent)

// A save replaces a list that can't be read, perhaps before anyone has seen the notice.
var has_replaced_lost_shelf = false
pub live is_shelf_lost = @saved_shelf.is_unreadable or @has_replaced_lost_shelf
pub live earlier_designs: List<Design> = @saved_shelf.value

pub live is_design_lost = @saved_design.is_lost
pub live design: Design = @saved_design.value
pub live review = Review(@design, facts.workshop, facts.materials)

// The verdict and the order are always for the design and the workshop that the editors show.
tested claim @review.design == @design and @review.workshop == facts.workshop
tested claim @review.materials == facts.materials

var history = undo.History<Design>.new(200)

// The design as it was before the drag or typing that's under way. That only makes a step if it
// ends somewhere else, which a refused count doesn't.
var adjusted_from: Design? = none
live has_open_step = @adjusted_from is some(earlier) and earlier != @design

pub live can_undo = @history.can_undo() or @has_open_step
pub live can_redo = @history.can_redo() and not @has_open_step

// The design in use, even if another tab's save of it was missed.
pub fn latest_design() -> Design { @saved_design.latest() }

// Undo doesn't outlast a reload, so a design goes on the shelf before it's replaced. This returns
// false, and changes nothing, if a reload would lose it all the same.
pub fn try_to_keep(design: Design) -> Bool {
  if not is_kept(design) and has_room_for(design) {
    @saved_shelf.read_again()
    listed = copy @earlier_designs
    change_shelf(it => shelf.put_aside(edit it, design))
    if @saved_shelf.has_failed { change_shelf(it => it = listed) }
  }

  is_kept(design)
}

// The slot would also list what it couldn't save, so this reads the storage itself.
fn is_kept(design: Design) -> Bool {
  listed = json.try_decode<List<Design>>(Storage.get(:unsent, shelf_key) else "[]")
  examples.all.has(design) or listed?.has(design) == true
}

// This tries a spare key, since a slot whose first save fails goes on saying so.
fn has_room_for(design: Design) -> Bool {
  fits = Storage.set(:local, "room for a design", "[{json.encode(design)}]")
  _ = Storage.set(:local, "room for a design", none)
  fits
}

// Returns false, and changes nothing, if another tab's design has taken the place of `replaced`.
pub fn open(opened: Design, replaced: Design) -> Bool {
  if latest_design() != replaced { return false }

  // One that couldn't be kept is still listed until a reload, and saved if room turns up.
  change_shelf(it => shelf.put_aside(edit it, replaced))
  finish_adjusting()
  @history.record(replaced)

  // After a failed save this tab can't hear the others, and `set` would erase their design.
  @design_slot.change(it => it = opened)
  true
}

pub fn remove_earlier(design: Design) { change_shelf(it => shelf.remove(edit it, design)) }

fn change_shelf(make_change: pure fn(edit List<Design>)) {
  @saved_shelf.read_again()
  if @saved_shelf.is_unreadable { @has_replaced_lost_shelf = true }
  @saved_shelf.change(make_change)
}

// Changes the design, as one step for Undo.
pub fn change(make_change: fn(edit Design)) {
  finish_adjusting()
  adjust(make_change)
  finish_adjusting()
}

// Changes the design as part of a drag or a burst of typing, all of which is one step for Undo.
pub fn adjust(make_change: fn(edit Design)) {
  var changed = copy @design

  // If another tab's design turns up, this change wasn't meant for it.
  if latest_design() != changed { return }
  make_change(edit changed)
  if changed == @design { return }
  if @adjusted_from is none { @adjusted_from = @design }
  @design_slot.set(changed)
}

pub fn finish_adjusting() {
  if @adjusted_from.take() is some(earlier) and earlier != @design { @history.record(earlier) }
}

// Takes back the drag that's under way, and leaves Undo and Redo as they were before it.
pub fn cancel_adjusting() {
  // If another tab's design turns up, there's no drag left to take back.
  _ = latest_design()
  if @adjusted_from.take() is some(earlier) { @design_slot.set(earlier) }
}

pub fn undo_change() { step(:back) }
pub fn redo_change() { step(:forward) }

type Direction = back | forward

fn step(direction: Direction) {
  finish_adjusting()
  var restored = latest_design()
  has_moved = match direction {
    :back => @history.undo(edit restored)
    :forward => @history.redo(edit restored)
  }

  if has_moved { @design_slot.set(restored) }
}

fn forget_history() {
  @adjusted_from = none
  @history.clear()
}
