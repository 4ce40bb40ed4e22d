import test_tabs { css }
import ../helpers { enter, figures, open_with, stripes, two_tone }
import ../rules/design { Design, Ring }
import ../rules/examples
import ../rules/samples { fan_of, goose_crest }

with test_tabs

test "the picture's front row has as many dancers as the caption says" {
  tab = open_with(two_tone(), "avenue")
  enter(tab, "Dancers", "6")
  expect tab.texts(css(".caption > *")) == [
    "Room for 5 abreast, so the group makes 2 rows",
    "With 30 cm between fans, a full row takes 11.20 m of the avenue's 13.00 m.",
  ]
  expect stripes(tab, 0.8) == "SE".repeat(5)

  enter(tab, "Avenue width", "1.99")
  expect tab.is_visible("Not one dancer fits across")
    and tab.is_visible("It's wider than the avenue.")
  expect tab.is_visible("The fan is 2.00 m wide, and the avenue only 1.99 m.")
}

test "the space between fans counts toward a row's width" {
  tab = open_with(two_tone(), "avenue")
  enter(tab, "Space between fans", "76")
  expect tab.texts(css(".caption > *")) == [
    "Room for 4 abreast, so the group makes 20 rows",
    "With 76 cm between fans, a full row takes 10.28 m of the avenue's 13.00 m.",
  ]
}

test "a dancer who sticks out past a lopsided fan takes 40 cm on that side" {
  // The fan reaches 32.2 cm one way and 45.3 cm the other, so she takes 86 cm.
  tab = open_with(each(goose_crest(15, 25, 30), goose_crest(30, 25, 15)), "avenue")
  expect tab.texts(css(".caption > *")) == [
    "Room for 11 abreast, so the group makes 8 rows",
    "With 30 cm between fans, a full row takes 12.46 m of the avenue's 13.00 m.",
  ]
  expect figures(tab)[0] == "Width 0.78 m" and figures(tab)[2] == "Dancers abreast 11"
}

test "with no space between fans, bodies still don't overlap them" {
  tab = open_with(goose_crest(15, 25, 35), "avenue")
  enter(tab, "Space between fans", "0")
  expect tab.texts(css(".caption > *")) == [
    "Room for 14 abreast, so the group makes 6 rows",
    "With 0 cm between fans, a full row takes 12.60 m of the avenue's 13.00 m.",
  ]
  expect figures(tab)[0] == "Width 0.82 m"
}

test "a symmetrical fan takes its own width, or the dancer's if that's more" {
  small = Design { ..goose_crest(15, 15, 15), is_symmetrical: true }
  (design, abreast) = each((small, 12), (examples.firebird, 4))
  expect figures(open_with(design))[2] == "Dancers abreast {abreast}"
}

test "a fan that fits the avenue alone, but not with its dancer, is too wide" {
  // The fan reaches 35.8 cm to the left and 62.3 cm to the right.
  ring = Ring { ..Ring(:ostrich, 3, 35, 35, [:white]), right_length: 76 }
  tab = open_with(Design { ..fan_of(ring), frame: :sunburst, is_symmetrical: false }, "avenue")
  enter(tab, "Avenue width", "1.03")
  expect tab.is_visible("Room for 1 abreast, so the group makes 80 rows")
    and not tab.is_visible("It's wider than the avenue.")

  enter(tab, "Avenue width", "1.02")
  expect tab.is_visible("It's wider than the avenue.")
  expect tab.texts(css(".caption > *")) == [
    "Not one dancer fits across",
    "The fan is 0.99 m wide, but takes 1.03 m with its dancer, and the avenue is only 1.02 m.",
  ]
}

test "the picture stands a dancer 40 cm from the edge of her room, on her fan's short side" {
  // The fan reaches 35 cm to the left and 55 cm to the right, so she's 7.5 cm left of the middle.
  tab = open_with(Design { ..goose_crest(15, 25, 35), frame: :half_moon }, "avenue")
  tab.store(:unsent, "workshop", `{"dancers": 1, "avenue_width": 400}`)
  canvas = css("canvas")
  box = tab.bounding_box(canvas)
  pixels_a_centimeter = 0.92 * box.width / 400.0
  boots = List.filled_by(55, at => at - 35).filter(across => {
    color =
      tab.color_at(canvas, box.width / 2.0 + F64(across) * pixels_a_centimeter, box.height * 0.88)
    color.r > 150 and color.r > color.b
  })

  expect (F64(boots[0] + boots[boots.size - 1]) / 2.0).is_near(-7.5, 1.0)
}
