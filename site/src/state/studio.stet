// The design in use, with its Undo and its review.
import storage
import extra/undo
import ../rules/design { Design }
import ../rules/examples
import ../rules/review { Review }
import ./facts
import ./saves

// Earlier versions of the page saved here. It's only read, until there's a newer save.
live old_design_slot = storage.slot("design", examples.firebird)

// This area outlasts a browser that's killed. Undoing after another tab has changed the design
// would erase that tab's work.
live design_slot =
  storage.slot("design", @old_design_slot.value, area: :unsent, on.outside_change: forget_history())

live saved_design = saves.guarded(
  @design_slot,
  trusts: :any_copy,
  stand_in: examples.firebird,
  is_old_save_damaged: @old_design_slot.is_unreadable,
)

pub live is_design_lost = @saved_design.is_lost
pub live design: Design = @saved_design.value
pub live review = Review(@design, facts.workshop, facts.materials)

// The verdict and the order are always for the design and the workshop that the editors show.
tested claim @review.design == @design and @review.workshop == facts.workshop
tested claim @review.materials == facts.materials

var history = undo.History<Design>.new(200)

// The design as it was before the drag or typing that's under way. That only makes a step if it
// ends somewhere else, which a refused count doesn't.
var adjusted_from: Design? = none
live has_open_step = @adjusted_from is some(earlier) and earlier != @design

pub live can_undo = @history.can_undo() or @has_open_step
pub live can_redo = @history.can_redo() and not @has_open_step

// The design in use, even if another tab's save of it was missed.
pub fn latest_design() -> Design { @saved_design.latest() }

// This is one step for Undo. It's only for opening.stet, which first makes it safe.
pub fn replace_design(replaced: Design, opened: Design) {
  finish_adjusting()
  @history.record(replaced)

  // After a failed save this tab can't hear the others, and `set` would erase their design.
  @design_slot.change(it => it = opened)
}

// Changes the design, as one step for Undo.
pub fn change(make_change: fn(edit Design)) {
  finish_adjusting()
  adjust(make_change)
  finish_adjusting()
}

// Changes the design as part of a drag or a burst of typing, all of which is one step for Undo.
pub fn adjust(make_change: fn(edit Design)) {
  var changed = copy @design

  // If another tab's design turns up, this change wasn't meant for it.
  if latest_design() != changed { return }
  make_change(edit changed)
  if changed == @design { return }
  if @adjusted_from is none { @adjusted_from = @design }
  @design_slot.set(changed)
}

pub fn finish_adjusting() {
  if @adjusted_from.take() is some(earlier) and earlier != @design { @history.record(earlier) }
}

// Takes back the drag that's under way, and leaves Undo and Redo as they were before it.
pub fn cancel_adjusting() {
  // If another tab's design turns up, there's no drag left to take back.
  _ = latest_design()
  if @adjusted_from.take() is some(earlier) { @design_slot.set(earlier) }
}

pub fn undo_change() { step(:back) }
pub fn redo_change() { step(:forward) }

type Direction = back | forward

fn step(direction: Direction) {
  finish_adjusting()
  var restored = latest_design()
  has_moved = match direction {
    :back => @history.undo(edit restored)
    :forward => @history.redo(edit restored)
  }

  if has_moved { @design_slot.set(restored) }
}

fn forget_history() {
  @adjusted_from = none
  @history.clear()
}
