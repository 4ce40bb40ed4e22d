import test_tabs { css }
import ../helpers { enter, open_with, stripes, two_tone }

with test_tabs

test "the picture's front row has as many dancers as the caption says" {
  tab = open_with(two_tone(), "avenue")
  enter(tab, "Dancers", "6")
  expect tab.texts(css(".caption > *")) == [
    "Room for 5 abreast, so the group makes 2 rows",
    "With 30 cm between fans, a full row takes 11.20 m of the avenue's 13.00 m.",
  ]
  expect stripes(tab, 0.8) == "SE".repeat(5)

  enter(tab, "Avenue width", "1.99")
  expect tab.is_visible("Not one dancer fits across")
    and tab.is_visible("It's wider than the avenue.")
}

test "the space between fans counts toward a row's width" {
  tab = open_with(two_tone(), "avenue")
  enter(tab, "Space between fans", "76")
  expect tab.texts(css(".caption > *")) == [
    "Room for 4 abreast, so the group makes 20 rows",
    "With 76 cm between fans, a full row takes 10.28 m of the avenue's 13.00 m.",
  ]
}
