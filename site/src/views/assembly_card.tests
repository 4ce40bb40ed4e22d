import test_tabs { css }
import ../helpers { enter, open_with, two_tone }
import ../rules/design { Design, Ring }
import ../rules/samples { fan_of, five_plumes }

with test_tabs

test "the card pairs twins, and lists the center plume once" {
  tab = open_with(fan_of(Ring(:ostrich, 5, 62, 40, [:gold, :scarlet])), "card")
  tab.type("Tips", "Mirror")
  expect tab.texts(css("h3")) == ["Ring 1: 5 ostrich plumes with mirror tips, 20 cm from the hub"]
  expect tab.texts(css("tbody tr")) == [
    "C 0.0° Gold 70 cm 62 cm 1",
    "L1 + R1 45.0° Scarlet 60 cm 51 cm 2",
    "L2 + R2 90.0° Gold 40 cm 40 cm 2",
  ]
}

test "a lopsided ring has a line for every socket, however many there are" {
  tab = open_with(two_tone(), "card")
  tab.type("Plumes", "61")
  rows = tab.texts(css("tbody tr"))
  expect rows.size == 61
  expect rows[0] == "L30 90.0° Scarlet 80 cm 80 cm 1"
    and rows[60] == "R30 90.0° Emerald 80 cm 80 cm 1"
}

test "the card follows the rings as they come and go" {
  tab = open_with(two_tone(), "card")
  tab.click("Add a ring")
  tab.type("Feather", "Goose")
  expect tab.texts(css("h3"))[0] == "Ring 2: 16 goose plumes, 30 cm from the hub"
  tab.click("Remove ring 1")
  expect tab.texts(css("h3")) == ["Ring 1: 16 goose plumes, 20 cm from the hub"]
}

test "the card of a design that's too heavy says so" {
  tab = open_with(two_tone(), "card")
  expect tab.texts(css(".paper .verdict")) == ["Ready to make"]

  // The fan weighs 1,200 + 37.7 + 16 * 20.2 g.
  enter(tab, "Weight limit", "1.5")
  expect tab.texts(css(".paper .verdict")) == ["Not ready It weighs 0.07 kg too much."]
}

test "a printout has the whole card, and none of the controls" {
  tab = open_with(two_tone(), "card")
  expect tab.is_visible("Print the assembly card") and tab.is_visible("Add a ring")
  tab.set_printing(true)
  expect not tab.is_visible("Print the assembly card") and not tab.is_visible("Add a ring")
  expect tab.bounding_box(css(".app")).height >= tab.bounding_box(css(".paper")).height
}

test "the card's summary has the frame, the trimmings and the load" {
  tab = open_with(Design { ..five_plumes(), trimmings: [:collar, :medallion] }, "card")
  enter(tab, "Headwind", "0")
  expect tab.texts(css(".fact dd")) == [
    "Half moon, leaning back 0°",
    "5",
    "Jeweled collar, Gold medallion",
    "2.23 kg and 0.17 kg",
    "80",
  ]
}
