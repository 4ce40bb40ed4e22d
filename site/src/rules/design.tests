test "a count of bundles is a whole number of up to seven digits" {
  for (text, count) in [("0", 0), (" 15 ", 15), ("015", 15), ("9999999", 9_999_999)] {
    expect parse_own_count(text) == OwnCount.of(count)
  }

  for text in "15.5 15.0 1,000 1.000 -3 -0 +3 1e1 1_0 10000000 00000015 lots".words() {
    expect parse_own_count(text) is none
  }
}
