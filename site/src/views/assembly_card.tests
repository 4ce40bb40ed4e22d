import test_tabs { css }
import ../helpers {
  enter, expect_rows_on_paper, loads, open_with, sheet_facts, sheet_values, two_tone,
}
import ../rules/design { Design, Ring }
import ../rules/examples
import ../rules/layout
import ../rules/samples { drawn, fan_of, five_plumes, six_rings }

with test_tabs

test "the card pairs twins, and lists the center plume once" {
  tab = open_with(fan_of(Ring(:ostrich, 5, 62, 40, [:gold, :scarlet])), "card")
  tab.type("Tips", "Mirror")
  expect tab.texts(css("h3")) == ["Ring 1: 5 ostrich plumes with mirror tips, 20 cm from the hub"]
  expect tab.texts(css("thead tr")) == ["Socket Angle Color Bundle Cut to Plumes"]
  expect tab.texts(css("tbody tr")) == [
    "C 0.0° Gold 70 cm 62 cm 1",
    "L1 + R1 45.0° Scarlet 60 cm 51 cm 2",
    "L2 + R2 90.0° Gold 40 cm 40 cm 2",
  ]
}

test "a lopsided ring has a line for every socket, however many there are" {
  tab = open_with(two_tone(), "card")
  tab.type("Plumes", "61")
  rows = tab.texts(css("tbody tr"))
  expect rows.size == 61
  expect rows[0] == "L30 90.0° Scarlet 80 cm 80 cm 1"
    and rows[60] == "R30 90.0° Emerald 80 cm 80 cm 1"
  expect_rows_on_paper(tab, 61)
}

test "the card has all six rings, from the outside in" {
  tab = open_with(six_rings(), "card")
  expect sheet_facts(tab)[1] == "Plumes in one fan 34"
  expect tab.texts(css("h3")) == [
    "Ring 6: 9 ostrich plumes, 70 cm from the hub",
    "Ring 5: 7 pheasant plumes with crystal tips, 60 cm from the hub",
    "Ring 4: 6 peacock plumes, 50 cm from the hub",
    "Ring 3: 5 ostrich plumes with mirror tips, 40 cm from the hub",
    "Ring 2: 4 rooster plumes, 30 cm from the hub",
    "Ring 1: 3 goose plumes with crystal tips, 20 cm from the hub",
  ]
  expect tab.count(css(".paper .plume")) == 34
}

test "whoever follows the printed card fills each socket once, with the design's plume" {
  set_time_limit(120s)
  design = drawn(u32(each(0..15)))
  tab = open_with(design, "card")
  for ring in 0..design.rings.size {
    var built = List<Text>()
    for line in tab.texts(css("table[aria-label^='Ring {ring + 1}'] tbody tr")) {
      words = line.words().list()
      (names, angle_at) = if words[1] == "+" {
        ([words[0], words[2]][..], 3)
      } else {
        (words[..1], 1)
      }

      expect words[words.size - 1] == "{names.size}"
      for name in names {
        built.push("{name} {words[angle_at..words.size - 1].join(" ")}")
      }
    }

    designed = layout.ring_sockets(design, ring).map(socket => {
      (angle, length) = (socket.angle.abs(), socket.plume.length)
      bundle = min((length + 9) / 10 * 10, socket.plume.feather.longest)
      "{socket.name()} {angle / 10}.{angle % 10}° {socket.plume.dye.label} {bundle} cm {length} cm"
    })

    expect built.sorted() == designed.sorted()
  }
}

test "a trimming that a file lists twice is on the card once, as it's weighed" {
  tab = open_with(Design { ..five_plumes(), trimmings: [:fringe, :fringe] }, "card")
  enter(tab, "Headwind", "0")
  expect sheet_values(tab)[2..4] == ["Bead fringe", "1.76 kg and 0.56 kg"]
}

test "the card follows the rings as they come and go" {
  tab = open_with(two_tone(), "card")
  tab.click("Add a ring")
  tab.type("Feather", "Goose")
  expect tab.texts(css("h3"))[0] == "Ring 2: 16 goose plumes, 30 cm from the hub"
  tab.click("Remove ring 1")
  expect tab.texts(css("h3")) == ["Ring 1: 16 goose plumes, 20 cm from the hub"]
}

test "the card of a design that's too heavy says so" {
  tab = open_with(two_tone(), "card")
  expect tab.texts(css(".paper .verdict")) == ["Ready to make"]

  // The fan weighs 1,200 + 37.7 + 16 * 20.2 g.
  enter(tab, "Weight limit", "1.5")
  expect tab.texts(css(".paper .verdict")) == ["Not ready It weighs 0.07 kg too much."]
}

test "a printout has the whole card, and none of the controls" {
  tab = open_with(two_tone(), "card")
  expect tab.is_visible("Print the assembly card") and tab.is_visible("Add a ring")
  tab.set_printing(true)
  expect not tab.is_visible("Print the assembly card") and not tab.is_visible("Add a ring")
  expect tab.bounding_box(css(".app")).height >= tab.bounding_box(css(".paper")).height
}

test "the card's summary has the frame, the trimmings and the load" {
  tab = open_with(Design { ..five_plumes(), trimmings: [:collar, :medallion] }, "card")
  enter(tab, "Headwind", "0")
  expect sheet_values(tab) == [
    "Half moon, leaning back 0°",
    "5",
    "Jeweled collar, Gold medallion",
    "2.23 kg and 0.17 kg",
    "80",
  ]
  enter(tab, "Dancers", "1200")
  expect sheet_facts(tab)[4] == "Fans to make 1,200"
}

test "the card has the trimmings as they were switched on, and the other views in a fixed order" {
  tab = open_with(examples.firebird, "card")
  for step in ["Frame & trim", "Fairy lights", "Bead fringe"] { tab.click(step) }
  expect loads(tab) == ["4.90 kg", "3.29 kg"]
  expect sheet_values(tab)[2] == "Gold medallion, Jeweled collar, Fairy lights, Bead fringe"
  for (showing, first) in [("Shopping list", 14), ("Load", 5)] {
    tab.click(showing)
    expect tab.texts(css("tbody td:first-child"))[first..first + 4]
      == ["Gold medallion", "Bead fringe", "Fairy lights", "Jeweled collar"]
  }
}
