import test_tabs { css }
import ../helpers { enter, open_with }
import ../rules/samples { five_plumes }

with test_tabs

test "the order lists each color's bundles for eighty dancers and their spares" {
  tab = open_with(five_plumes(), "dye")
  expect tab.texts(css(".fact"))
    == ["Dancers 80", "Plumes worn 400", "Spares, at 10% 40", "Bundles of 50 10"]
  expect tab.texts(css("h3")) == ["Gold: 6 bundles", "Scarlet: 4 bundles"]
  expect tab.texts(css("tbody tr"))
    == ["Ostrich, 40 cm 2 160 16 4", "Ostrich, 60 cm 1 80 8 2", "Ostrich, 50 cm 2 160 16 4"]
}

test "the order follows the workshop's numbers, and plumes that were painted by hand" {
  tab = open_with(five_plumes())
  tab.click("Paint with Lime")
  tab.click("Paint C of ring 1")
  tab.click("Dye order")
  enter(tab, "Dancers", "33")
  enter(tab, "Spare plumes", "7")
  enter(tab, "Plumes in a bundle", "35")
  expect tab.texts(css("h3")) == ["Gold: 3 bundles", "Scarlet: 3 bundles", "Lime: 2 bundles"]
  expect tab.texts(css("tbody tr"))[2] == "Ostrich, 60 cm 1 33 3 2"
}
