fn read_back(entry: Entry, text: Str) -> Text? { entry.text_in(try entry.applied(text, blank)) }

test "a weight takes up to two decimals, after a comma or a point" {
  (typed, shown) = each(
    ("0.01", "0.01"),
    ("10000", "10000"),
    ("10000,00", "10000"),
    (" 2100 ", "2100"),
    ("2,1", "2.1"),
    ("17,99", "17.99"),
    ("5,", "5"),
    (",5", "0.5"),
    ("", ""),
    ("  ", ""),
  )

  expect read_back(:weight(:wire), typed) == shown
}

test "any other weight is refused" {
  text = each(
    "2.100",
    "2,100",
    "0",
    "0.00",
    "0.001",
    "-5",
    "10000.01",
    "1,000.5",
    "1e3",
    "+5",
    ".",
    "5 g",
    "NaN",
    "90000000000000000000",
  )
  expect read_back(:weight(:wire), text) is none
}

test "a bundle holds 1 to 1000 plumes, or is left blank" {
  for text in ["1", "1000", ""] { expect read_back(:bundle_size(:goose), text) == text }
  for text in ["0", "1001", "1,000", "2.5", "-1"] {
    expect read_back(:bundle_size(:goose), text) is none
  }
}

test "a stored count is 1 to 1000000, and can't be blank" {
  entry = Entry.stored(Stock { dye: :gold, feather: :goose, length: 35 })
  for text in ["1", "1000000"] { expect read_back(entry, text) == text }
  for text in ["", "0", "1000001", "1,000", "1.000", "-1"] { expect read_back(entry, text) is none }
}

test "a price is 0 to 100000, and zero isn't blank" {
  for (typed, shown) in [("0", "0.00"), ("0,4", "0.40"), ("100000", "100000.00"), ("", "")] {
    expect read_back(:price(:wire), typed) == shown
  }

  for text in ["100000.01", "-0.01", "1,500", "1.500,00", "R$ 5", ","] {
    expect read_back(:price(:wire), text) is none
  }
}

// A field puts its earlier text back when a new one is refused.
test "what a field shows can be typed back, and changes nothing" (
  entry: Entry,
  materials: Materials,
) {
  // A stock that isn't in the store has no field.
  if entry is :stored(stock) and not materials.store.has(stock) { return }
  expect entry.applied(entry.text_in(materials), materials) == materials
}

test "an entry leaves the others alone" (entry: Entry, other: Entry, materials: Materials) {
  changed = entry.applied("7", materials) else panic("every entry allows 7")
  expect entry.text_in(changed) == if entry is :price(_) { "7.00" } else { "7" }
  if other != entry { expect other.text_in(changed) == other.text_in(materials) }
}
