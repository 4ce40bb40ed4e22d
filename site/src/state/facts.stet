// The workshop's numbers and materials. No file, example or Undo changes them.
import storage
import ../rules/materials { Materials, blank }
import ../rules/workshop { Workshop }
import ./saves

// Earlier versions of the page saved here. It's only read, until there's a newer save.
live old_workshop_slot = storage.slot("workshop", Workshop {})

// This area outlasts a browser that's killed.
live workshop_slot = storage.slot("workshop", @old_workshop_slot.value, area: :unsent)

// These have a slot of their own, so that a tab with an earlier version of the page can't drop them
// as it saves the workshop, and damage to them doesn't cost the limits.
live materials_slot = storage.slot("materials", blank, area: :unsent)

live saved_workshop = saves.guarded(
  @workshop_slot,
  trusts: :any_copy,
  stand_in: Workshop { is_stand_in: true },
  is_old_save_damaged: @old_workshop_slot.is_unreadable,
)

// What this tab last read may be older than what was damaged, so it has to be confirmed.
live saved_materials = saves.guarded(@materials_slot, trusts: :unsaved_change, stand_in: Materials {
  ..@materials_slot.value,
  is_stand_in: true,
})

pub live workshop: Workshop = @saved_workshop.value
pub live materials: Materials = @saved_materials.value

pub fn change_workshop(make_change: fn(edit Workshop)) { @saved_workshop.change(make_change) }
pub fn change_materials(make_change: fn(edit Materials)) { @saved_materials.change(make_change) }
