// The designs that others have taken the place of, as this browser keeps them.
import json
import storage
import ../rules/design { Design }
import ../rules/examples
import ../rules/shelf
import ./saves

const shelf_key = "shelf"

// This area outlasts a browser that's killed.
live slot = storage.slot(shelf_key, List<Design>(), area: :unsent)

// What this tab last read stays listed, but mustn't pass for the whole list.
live saved_list = saves.guarded(@slot, trusts: :no_copy, stand_in: @slot.value)

// A save replaces a list that can't be read, perhaps before anyone has seen the notice.
var has_replaced_lost_list = false

pub live all: List<Design> = @saved_list.value
pub live are_lost = @saved_list.is_lost or @has_replaced_lost_list

// If the browser can't save it, it's still listed until a reload, and saved if room turns up.
pub fn put_aside(design: Design) { change(it => shelf.put_aside(edit it, design)) }

pub fn remove(design: Design) { change(it => shelf.remove(edit it, design)) }

// Puts a design aside only if that can be saved. Returns whether it would now outlast a reload.
pub fn try_to_keep(design: Design) -> Bool {
  if not outlasts_reload(design) and has_room_for(design) {
    before = @saved_list.latest()
    put_aside(design)
    if @slot.has_failed { change(it => it = before) }
  }

  outlasts_reload(design)
}

// The slot would also list what it couldn't save, so this reads the storage itself.
fn outlasts_reload(design: Design) -> Bool {
  saved = json.try_decode<List<Design>>(Storage.get(:unsent, shelf_key) else "[]")
  examples.all.has(design) or saved?.has(design) == true
}

// This tries a spare key, since a slot whose first save fails goes on saying so.
fn has_room_for(design: Design) -> Bool {
  fits = Storage.set(:local, "room for a design", "[{json.encode(design)}]")
  _ = Storage.set(:local, "room for a design", none)
  fits
}

// The slot's own `change` is made again on top of another tab's save, so neither loses a design.
fn change(make_change: pure fn(edit List<Design>)) {
  _ = @saved_list.latest()
  if @saved_list.is_lost { @has_replaced_lost_list = true }
  @slot.change(make_change)
}
