import test_tabs { BrowserTab, css, open_tab }
import ../helpers { enter, loads, open_example, open_with, unfold, weigh, weight }
import ../rules/examples
import ../rules/samples { five_plumes }

with test_tabs

test "the workshop's weights decide the verdict of any design, and outlast a reload" {
  set_time_limit(120s)
  tab = open_with(examples.firebird, "dye")
  expect loads(tab) == ["4.07 kg", "2.93 kg"] and tab.is_visible("Ready to make")
  weigh(tab, "Shell frame", "2100")
  weigh(tab, "Ostrich, 80 cm", "24")
  expect loads(tab) == ["5.05 kg", "3.33 kg"]
  expect tab.texts(css(".paper .verdict")) == ["Not ready It weighs 0.05 kg too much."]

  open_example(tab, "Amazon")
  tab.reload()
  expect weight(tab) == "3.88 kg"
  weigh(tab, "Ostrich, 80 cm", "")
  expect weight(tab) == "3.61 kg"
}

test "a weight that's refused leaves the earlier one in use" {
  tab = open_with(examples.firebird)
  weigh(tab, "Shell frame", "2100")
  tab.type("Weight of Shell frame", each("2.100", "2,100", "0", "-5"))
  expect tab.texts(css(".refusal"))
    == ["Enter 0.01 to 10000, with up to two decimals. It's still 2100."]
  tab.reload()
  unfold(tab, "Weights")
  expect tab.value("Weight of Shell frame") == "2100" and weight(tab) == "4.77 kg"
}

test "a mistake in a blank field leaves the guess in use" {
  tab = open_with(examples.firebird)
  weigh(tab, "Shell frame", "2.100")
  expect tab.texts(css(".refusal"))
    == ["Enter 0.01 to 10000, with up to two decimals. It's still blank."]
  expect weight(tab) == "4.07 kg"
}

test "a lighter collar can put a design over the limit for pull" {
  tab = open_with(examples.firebird)
  enter(tab, "Pull limit", "3")
  expect tab.is_visible("Ready to make")
  weigh(tab, "Jeweled collar", "250")
  expect loads(tab) == ["3.72 kg", "3.15 kg"]
  expect tab.texts(css(".verdict")) == ["Not ready It pulls back 0.15 kg too hard."]
}

test "every material has a field, and its guess stays in sight" {
  tab = open_with(five_plumes())
  weigh(tab, "Socket", "6,5")
  expect tab.texts(css("summary"))[0] == "Weights 1 of 17 given"
  expect tab.texts(css("details[open] label > :first-child")) == [
    "Crest frame Guess: 1000 g",
    "Half moon frame Guess: 1200 g",
    "Shell frame Guess: 1400 g",
    "Sunburst frame Guess: 1700 g",
    "Wire, a meter Guess: 60 g",
    "Socket Guess: 5 g",
    "Goose, 35 cm Guess: 3.15 g",
    "Rooster, 50 cm Guess: 3.5 g",
    "Ostrich, 80 cm Guess: 15.2 g",
    "Peacock, 110 cm Guess: 8.8 g",
    "Pheasant, 130 cm Guess: 15.6 g",
    "Crystal tip Guess: 3 g",
    "Mirror tip Guess: 7 g",
    "Gold medallion Guess: 320 g",
    "Bead fringe Guess: 450 g",
    "Fairy lights Guess: 380 g",
    "Jeweled collar Guess: 600 g",
  ]
}

test "the frames, the trimmings and the Load view show the workshop's weights" {
  tab = open_with(examples.firebird, "load")
  weigh(tab, "Shell frame", "2100")
  weigh(tab, "Jeweled collar", "250,5")
  rows = tab.texts(css(".parts tbody tr"))
  expect rows[0] == "Shell frame 2,100 720" and rows[6] == "Jeweled collar 251 -157"

  tab.click("Frame & trim")
  expect tab.is_visible("220°, 2.10 kg") and tab.is_visible("180°, 1.20 kg")
  expect tab.is_visible("250.5 g. Worn in front, so it eases the pull.")
}

test "the side view is painted again when a weight changes" {
  tab = open_with(five_plumes(), "load")
  box = tab.bounding_box(css("canvas"))

  // The picture is 250 by 264 cm, and this is on the arrow for weight, just under the belt.
  scale = min(box.width / 250.0, box.height / 264.0)
  (x, y) = (box.width / 2.0 + 12.0 * scale, box.height / 2.0 + 22.0 * scale)
  within = tab.color_at(css("canvas"), x, y)
  weigh(tab, "Half moon frame", "9000")
  over = tab.color_at(css("canvas"), x, y)
  expect within.g > within.r + 50 and over.r > over.g + 50
}

test "two tabs share the weights, and one that missed a save doesn't erase it" {
  first = open_with(examples.firebird)
  second = open_tab("/?show=card")
  weigh(first, "Shell frame", "2100")
  expect weight(second) == "4.77 kg"

  saved = first.stored(:unsent, "materials") else panic("a weight was given")
  first.store(:unsent, "materials", saved.replace("210000", "220000"), is_heard: false)
  weigh(second, "Jeweled collar", "250")
  expect weight(first) == "4.52 kg" and weight(second) == "4.52 kg"
}

test "a weight or a price can't have a sign or a third decimal" {
  (field, shown) = each(("Weight of Socket", "4.5"), ("Price of Socket", "4.50"))
  tab = open_with(examples.firebird, "shopping")
  unfold(tab, "Weights")
  for text in ["4.500", "+4"] {
    tab.type(field, text)
    tab.press("enter")
    expect tab.has_text(css(".refusal"), "with up to two decimals. It's still blank.")
  }

  tab.type(field, "4,5")
  tab.press("enter")
  expect tab.value(field) == shown and tab.count(css(".refusal")) == 0
}

test "a mistake that's typed over a weight goes back to the one from before the field was entered" {
  tab = open_with(examples.firebird)
  unfold(tab, "Weights")
  for text in ["2500", "lots"] { tab.type("Weight of Shell frame", text) }
  expect tab.has_text(css(".refusal"), "It's still blank.") and weight(tab) == "4.07 kg"
}
