test "each notation reads the same text in its own way" {
  // The columns are whole, seven_digits, lenient_decimal and strict_decimal.
  for (text, numbers) in [
    (" 4 ", "4 4 400 400"),
    ("+4", "4 no 400 no"),
    ("0000004", "4 4 400 400"),
    ("00000004", "4 no 400 400"),
    ("4,5", "no no 450 450"),
    ("4.", "no no 400 400"),
    ("4.500", "no no 450 no"),
    ("4.505", "no no no no"),
    ("lots", "no no no no"),
  ] {
    expect Notation.all.map(it => it.read(text)?.text() else "no").join(" ") == numbers
  }
}
