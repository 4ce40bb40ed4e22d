import test_tabs { BrowserTab, css, open_blank_tab, open_tab }
import ../helpers { enter, expect_bundles, open_with, two_tone, weigh, weight }
import ../rules/examples
import ../rules/samples { five_plumes }
import ../rules/settings { Setting }
import ../rules/workshop { Workshop }

with test_tabs

test "a tab that missed another's save doesn't put the old limit back" {
  tab = open_with(examples.firebird)
  tab.store(:unsent, "workshop", `{"weight_limit": 2000}`, is_heard: false)
  enter(tab, "Dancers", "90")
  tab.reload()
  expect tab.is_visible("limit 2.00 kg") and tab.is_visible("Plumes for 90 dancers")
}

test "the latest work outlasts a browser that's killed" {
  tab = open_tab("/?show=silhouette")
  tab.type("Design name", "Toucan")
  enter(tab, "Weight limit", "2")

  // A crash takes the last minute of saves from this area.
  for key in tab.stored_keys(:local) { tab.store(:local, key, none, is_heard: false) }
  tab.reload()
  expect tab.value("Design name") == "Toucan" and tab.is_visible("limit 2.00 kg")
}

fn open_after_upgrade(design_text: Str, workshop_text: Str) -> BrowserTab {
  tab = open_blank_tab()
  tab.store(:local, "design", design_text)
  tab.store(:local, "workshop", workshop_text)
  tab.visit("/?show=silhouette")
  tab
}

test "what an earlier version saved is carried on" {
  tab = open_after_upgrade(json.encode(five_plumes()), `{"weight_limit": 2000}`)
  tab.type("Design name", "Toucan")
  enter(tab, "Dancers", "90")
  tab.reload()
  expect tab.value("Design name") == "Toucan" and weight(tab) == "1.31 kg"
  expect tab.is_visible("limit 2.00 kg") and tab.is_visible("Plumes for 90 dancers")
}

test "an earlier version's saves that can't be read are reported until they're replaced" {
  tab = open_after_upgrade("not a design", "not a workshop")
  expect tab.count(css(".lost")) == 1 and tab.is_visible("Not ready")
  tab.type("Design name", "Toucan")
  for step in ["Workshop", "These numbers are right"] { tab.click(step) }
  tab.reload()
  expect tab.count(css(".lost")) == 0 and tab.is_visible("Ready to make")
}

test "a design isn't ready just because the workshop's limits can't be read" {
  tab = open_with(examples.firebird, "dye")
  tab.store(:unsent, "workshop", `{"dancers": 300, "weight_limit": 2000, "headwind": 41}`)
  tab.reload()
  expect tab.texts(css(".verdict strong")) == ["Not ready", "Not ready"]
}

test "no damage to the saved workshop makes an overweight design ready, even after another save" {
  set_time_limit(120s)
  saved = json.encode(Workshop { weight_limit: 1000, pull_limit: 500 })
  setting = Setting.all[each(0..Setting.all.size)]
  cut = saved.size * Int(setting) / Setting.all.size
  tab = open_with(two_tone(), "dye")
  tab.store(
    :unsent,
    "workshop",
    each(saved[..cut], saved[cut..], saved.replace(":{Int(setting)}", ":-1")),
  )
  tab.reload()
  expect tab.texts(css(".verdict strong")) == ["Not ready", "Not ready"]

  // The design is beyond both limits, so no one setting can let it through.
  enter(tab, setting.label, "7")
  tab.reload()
  expect tab.texts(css(".verdict strong")) == ["Not ready", "Not ready"]
}

const materials_lost = "The saved materials couldn't be read. Check them under Workshop."

test "an earlier workshop keeps its numbers, and a damaged weight holds Firebird back until it's confirmed" {
  set_time_limit(120s)
  tab = open_tab("/?show=silhouette")
  tab.store(
    :unsent,
    "workshop",
    `{"dancers":120,"spare_percent":10,"bundle_size":50,"weight_limit":4500,"pull_limit":5000,"headwind":10,"avenue_width":1300,"clearance":30,"widest_gap":4,"is_stand_in":false}`,
  )
  tab.reload()
  expect tab.is_visible("Plumes for 120 dancers") and tab.is_visible("limit 4.50 kg")
  expect weight(tab) == "4.07 kg" and tab.is_visible("Ready to make")
  tab.click("Workshop")
  expect tab.texts(css("summary"))
    == ["Weights 0 of 17 given", "Bundle sizes 0 of 5 given", "The store 0 plumes"]

  weigh(tab, "Shell frame", "2100")
  saved = tab.stored(:unsent, "materials") else panic("a weight was given")
  tab.store(:unsent, "materials", saved.replace("210000", "21x000"))
  for _ in 0..2 {
    tab.reload()
    expect tab.texts(css(".verdict")) == ["Not ready {materials_lost}"]
  }

  for step in ["Workshop", "These materials are right"] { tab.click(step) }
  expect tab.is_visible("Ready to make")
  tab.reload()
  expect tab.is_visible("Ready to make")
  expect tab.is_visible("Plumes for 120 dancers") and tab.is_visible("limit 4.50 kg")
}

test "however the materials are damaged, and whenever that's found, another save doesn't confirm them" {
  set_time_limit(120s)
  tab = open_with(two_tone(), "dye")
  weigh(tab, "Half moon frame", "9000")
  saved = tab.stored(:unsent, "materials") else panic("a weight was given")
  damaged = each(
    saved[..saved.size / 2],
    "",
    saved.replace("900000", "0"),
    saved.replace("900000", "null"),
    saved.replace("half_moon", "half_mon"),
    saved.replace("weights", "weighs"),
  )

  moment = each("at once", "on opening the page", "on saving over it")
  tab.store(:unsent, "materials", damaged, is_heard: moment == "at once")
  if moment == "on opening the page" { tab.reload() }
  if moment != "on saving over it" { expect tab.is_visible(materials_lost) }
  weigh(tab, "Socket", "4")
  tab.reload()
  expect tab.texts(css(".verdict strong")) == ["Not ready", "Not ready"]
  expect tab.texts(css(".paper .verdict li"))[0] == materials_lost
}

test "the numbers and the materials are each confirmed on their own" {
  tab = open_with(examples.firebird)
  for key in ["workshop", "materials"] { tab.store(:unsent, key, "damaged") }
  (first, second) = each(("numbers", "materials"), ("materials", "numbers"))
  for step in ["Workshop", "These {first} are right"] { tab.click(step) }
  expect tab.is_visible("Not ready")
  tab.click("These {second} are right")
  expect tab.is_visible("Ready to make")

  // Nothing but the confirmation has changed, and that has to be saved too.
  tab.reload()
  expect tab.is_visible("Ready to make")
}

test "numbers can be given and confirmed while the browser can't save them, until a reload" {
  set_time_limit(120s)
  held_back = "Not ready The saved limits couldn't be read. Check the numbers under Workshop."
  tab = open_with(examples.firebird, "dye")
  tab.store(:unsent, "workshop", "damaged")
  tab.reload()
  tab.set_storage_full(true)
  enter(tab, "Dancers", "40")
  expect tab.texts(css(".checks .verdict")) == [held_back]
  expect_bundles(tab, "93")

  tab.click("These numbers are right")
  expect tab.texts(css(".checks .verdict")) == ["Ready to make"]
  expect tab.has_text(css("[role=alert]"), "Your changes couldn't be saved on this device.")
  expect_bundles(tab, "93")

  tab.reload()
  expect tab.texts(css(".checks .verdict")) == [held_back]
  expect_bundles(tab, "178")
}

test "damage to the design or the numbers costs nothing in a tab that has already read them" {
  tab = open_with(two_tone())
  enter(tab, "Dancers", "40")
  for key in ["design", "workshop"] { tab.store(:unsent, key, "damaged") }
  expect tab.value("Design name") == "Sample" and tab.count(css(".lost")) == 0
  expect tab.value("Dancers") == "40" and tab.is_visible("Ready to make")
}

test "materials can be given and confirmed while the browser can't save them" {
  tab = open_with(examples.firebird)
  tab.store(:unsent, "materials", "damaged")
  tab.set_storage_full(true)
  weigh(tab, "Shell frame", "1500")
  weigh(tab, "Gold medallion", "420")
  expect tab.is_visible(materials_lost)
  tab.click("These materials are right")
  expect weight(tab) == "4.27 kg" and tab.is_visible("Ready to make")
}

test "a design that can't be read isn't replaced in silence" {
  tab = open_with(five_plumes())
  expect tab.count(css(".lost")) == 0
  tab.store(:unsent, "design", `{"name": "Sample", "frame": "half_`)
  tab.reload()
  expect tab.texts(css(".lost")) == [
    "Your saved design couldn't be read, so this is an example. If you saved a copy, open that file.",
  ]
}
