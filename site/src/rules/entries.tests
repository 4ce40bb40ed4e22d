import ./materials { Materials, blank }
import ./workshop { Workshop }

fn with_setting(setting: Setting, text: Str) -> Workshop? {
  :number(number) = try Entry.setting(setting).read(text) else panic("no setting may be blank")
  var workshop = Workshop {}
  setting.set(edit workshop, number)
  workshop
}

test "each setting reads back what was typed, and leaves the others alone" (setting: Setting) {
  changed = with_setting(setting, " 7 ") else panic("every setting allows 7")
  for other in Setting.all {
    expect other.text_in(changed) == if other == setting { "7" } else { other.text_in(Workshop {}) }
  }
}

test "nonsense is refused" (setting: Setting) {
  text = each("", "-1", "lots", "5001", "4.567", "1,2,3", "NaN", "90000000000000000")
  expect with_setting(setting, text) is none
}

// This must not be taken for one dancer.
expect with_setting(:dancers, "1,000") is none

test "each setting takes both ends of the range that it names, and nothing beyond them" {
  for (setting, below, least, most, above) in [
    (Setting.dancers, "0", "1", "5000", "5001"),
    (Setting.spares, "-1", "0", "100", "101"),
    (Setting.bundle_size, "0", "1", "1000", "1001"),
    (Setting.weight_limit, "0.49", "0.5", "30", "30.01"),
    (Setting.pull_limit, "0.49", "0.5", "30", "30.01"),
    (Setting.headwind, "-1", "0", "40", "41"),
    (Setting.widest_gap, "0", "1", "30", "31"),
    (Setting.avenue_width, "0.99", "1", "50", "50.01"),
    (Setting.clearance, "-1", "0", "300", "301"),
  ] {
    for text in [least, most] {
      expect with_setting(setting, text).map(it => setting.text_in(it)) == text
    }

    for text in [below, above] { expect with_setting(setting, text) is none }
    expect Entry.setting(setting).allowed().contains("{least} to {most}")
  }
}

fn with_detail(detail: Detail, text: Str, take materials: Materials) -> Materials? {
  match try Entry.detail(detail).read(text) {
    :number(number) => detail.set(edit materials, number)
    :blank => detail.clear(edit materials)
  }

  materials
}

fn read_back(detail: Detail, text: Str) -> Text? {
  detail.text_in(try with_detail(detail, text, blank))
}

test "a weight takes up to two decimals, after a comma or a point" {
  (typed, shown) = each(
    ("0.01", "0.01"),
    ("10000", "10000"),
    ("10000,00", "10000"),
    (" 2100 ", "2100"),
    ("2,1", "2.1"),
    ("17,99", "17.99"),
    ("5,", "5"),
    (",5", "0.5"),
    ("", ""),
    ("  ", ""),
  )

  expect read_back(:weight(:wire), typed) == shown
}

test "any other weight is refused" {
  text = each(
    "2.100",
    "2,100",
    "0",
    "0.00",
    "0.001",
    "-5",
    "10000.01",
    "1,000.5",
    "1e3",
    "+5",
    ".",
    "5 g",
    "NaN",
    "90000000000000000000",
  )
  expect read_back(:weight(:wire), text) is none
}

test "a bundle holds 1 to 1000 plumes, or is left blank" {
  for text in ["1", "1000", ""] { expect read_back(:bundle_size(:goose), text) == text }
  for text in ["0", "1001", "1,000", "2.5", "-1"] {
    expect read_back(:bundle_size(:goose), text) is none
  }
}

test "a stored count is 1 to 1000000, and can't be blank" {
  detail = Detail.stored(Stock { dye: :gold, feather: :goose, length: 35 })
  for text in ["1", "1000000"] { expect read_back(detail, text) == text }
  for text in ["", "0", "1000001", "1,000", "1.000", "-1"] {
    expect read_back(detail, text) is none
  }
}

test "a price is 0 to 100000, and zero isn't blank" {
  for (typed, shown) in [("0", "0.00"), ("0,4", "0.40"), ("100000", "100000.00"), ("", "")] {
    expect read_back(:price(:wire), typed) == shown
  }

  for text in ["100000.01", "-0.01", "1,500", "1.500,00", "R$ 5", ","] {
    expect read_back(:price(:wire), text) is none
  }
}

// A field puts its earlier text back when a new one is refused.
test "what a field shows can be typed back, and changes nothing" (
  detail: Detail,
  materials: Materials,
) {
  // A stock that isn't in the store has no field.
  if detail is :stored(stock) and not materials.store.has(stock) { return }
  expect with_detail(detail, detail.text_in(materials), materials) == materials
}

test "a detail leaves the others alone" (detail: Detail, other: Detail, materials: Materials) {
  changed = with_detail(detail, "7", materials) else panic("every detail allows 7")
  expect detail.text_in(changed) == if detail is :price(_) { "7.00" } else { "7" }
  if other != detail { expect other.text_in(changed) == other.text_in(materials) }
}

test "a count of bundles is a whole number of up to seven digits" (stock: Stock) {
  entry = Entry.own_count(stock, none)
  for (text, count) in [("0", 0), (" 15 ", 15), ("015", 15), ("9999999", 9_999_999)] {
    expect entry.read(text) == some(:number(count)) and OwnCount.of(count) is not none
  }

  for text in "15.5 15.0 1,000 1.000 -3 -0 +3 1e1 1_0 10000000 00000015 lots".words() {
    expect entry.read(text) is none
  }
}
