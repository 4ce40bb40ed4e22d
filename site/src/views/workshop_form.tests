import test_tabs { css }
import ../helpers { enter, figures, open_with }
import ../rules/design { Ring }
import ../rules/examples
import ../rules/samples { fan_of, five_plumes }
import ../rules/settings { Setting }

with test_tabs

test "the group's size and the avenue's width change the figures, and outlast a reload" {
  tab = open_with(five_plumes())
  enter(tab, "Dancers", "300")
  enter(tab, "Avenue width", "5.7")
  tab.reload()

  // The lots are 660, 660 and 330 plumes. Four fans and three spaces are exactly 5.7 m.
  expect figures(tab) == [
    "Width 1.20 m",
    "Bald gaps 4",
    "Dancers abreast 4",
    "Plumes in a fan 5",
    "Plumes for 300 dancers 1,500",
    "Bundles, with spares 35",
  ]
}

test "lowering a limit, with a decimal comma, takes the ready mark away" {
  tab = open_with(fan_of(Ring(:ostrich, 21, 80, 80, [:white])))
  enter(tab, "Weight limit", "1,67")
  expect tab.is_visible("Ready to make")
  enter(tab, "Weight limit", "1,66")
  expect not tab.is_visible("Ready to make")
}

test "a mistake is explained, and the last good value stays in use" {
  tab = open_with(five_plumes())
  enter(tab, "Dancers", each("", "0", "eighty"))
  expect tab.texts(css(".refusal")) == ["Enter a whole number from 1 to 5000. It's still 80."]
  expect tab.is_visible("Plumes for 80 dancers")
  enter(tab, "Dancers", "80")
  expect tab.count(css(".refusal")) == 0 and tab.value("Dancers") == "80"
}

test "numbers that stand in for unreadable ones hold a design back until they're confirmed" {
  tab = open_with(fan_of(Ring(:ostrich, 21, 80, 80, [:white])))
  tab.store(:unsent, "workshop", "not a workshop")
  enter(tab, "Dancers", "300")
  expect tab.texts(css(".verdict li"))
    == ["The saved limits couldn't be read. Check the numbers under Workshop."]
  tab.click("These numbers are right")
  tab.reload()
  expect tab.is_visible("Ready to make") and tab.is_visible("Plumes for 300 dancers")
}

test "a limit that's typed is in force without Enter, as it must be for Ctrl+P or a reload" {
  tab = open_with(examples.firebird, "dye")
  tab.click("Workshop")
  tab.type("Weight limit", "2")
  expect tab.texts(css(".paper .verdict strong")) == ["Not ready"]
  tab.reload()
  expect tab.texts(css(".paper .verdict strong")) == ["Not ready"]
}

test "whatever is in a field is either saved, or refused with the earlier number kept" {
  set_time_limit(120s)
  setting = Setting.all[each(0..Setting.all.size)]
  tab = open_with(five_plumes())
  tab.click("Workshop")

  // Each mistake passes through a number that's allowed, on its way into the field.
  for (typed, kept) in [("7", "7"), ("20001", "7"), ("12", "12"), ("3x", "12")] {
    tab.type(setting.label, typed)
    expect tab.value(setting.label) == typed
    expect tab.count(css(".refusal")) == if typed == kept { 0 } else { 1 }
    tab.reload()
    tab.click("Workshop")
    expect tab.value(setting.label) == kept
  }
}

test "a limit or the avenue's width can have a sign or a third decimal, if that's a zero" {
  setting = each("Weight limit", "Avenue width")
  tab = open_with(examples.firebird)
  for (typed, taken) in [("4.500", "4.5"), ("+4", "4")] {
    enter(tab, setting, typed)
    expect tab.value(setting) == taken and tab.count(css(".refusal")) == 0
  }

  enter(tab, setting, "4.505")
  expect tab.has_text(css(".refusal"), "with up to two decimals. It's still 4.")
}

test "a mistake that's typed over a limit goes back to the one from before the field was entered" {
  tab = open_with(examples.firebird)
  tab.click("Workshop")
  for text in ["4", "lots"] { tab.type("Weight limit", text) }
  expect tab.texts(css(".refusal")) == ["Enter 0.5 to 30, with up to two decimals. It's still 5."]
  expect tab.is_visible("limit 5.00 kg")
}
