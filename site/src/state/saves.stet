// Guards each thing that the page saves against two accidents: its save has been damaged, or this
// tab was frozen and has missed another's save.
import json { Json }
import storage

// What a tab may carry on with, as if nothing had happened, once it finds that a save is damaged.
pub type Trusted =
  // Whatever it last read or set.
  | any_copy
  // Only a change of its own that the browser couldn't save over the damage.
  | unsaved_change
  | no_copy

// `stand_in` is used while the save is lost. `is_old_save_damaged` is for a slot that falls back on
// what an earlier version of the page saved.
pub helper guarded<T: Json + Copy + Owned>(
  slot: storage.slot<T>,
  trusts: Trusted,
  stand_in: T,
  is_old_save_damaged: Bool = false,
) {
  live has_trusted_copy = match trusts {
    :any_copy => slot.found is not none
    :unsaved_change => slot.has_failed
    :no_copy => false
  }

  pub live is_lost = (slot.is_unreadable or is_old_save_damaged) and not @has_trusted_copy
  pub live value: T = if @is_lost { stand_in } else { slot.value }

  // Every change starts from this and not from `value`, so that it can't erase a missed save.
  // A tab whose own save has failed no longer hears the others, even here.
  pub fn latest() -> T {
    slot.read_again()
    @value
  }

  pub fn change(make_change: fn(edit T)) {
    var changed = latest()

    // A slot only saves over damage if its value changes, which confirming alone wouldn't do.
    if @is_lost { slot.set(changed) }
    make_change(edit changed)
    slot.set(changed)
  }
}
