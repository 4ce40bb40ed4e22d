import test_tabs { css }
import ../helpers { enter, loads, open_with }
import ../rules/catalog { Trimming }
import ../rules/design { Design }
import ../rules/model
import ../rules/samples { five_plumes, six_rings }
import ../units { kilograms }

with test_tabs

test "the parts add up to the gauges" {
  tab = open_with(Design { ..five_plumes(), trimmings: [:collar, :medallion] }, "load")
  enter(tab, "Headwind", "0")
  expect tab.texts(css("tbody tr")) == [
    "Half moon frame 1,200 343",
    "Ring 1, ostrich 109 31",
    "Gold medallion 320 165",
    "Jeweled collar 600 -377",
    "Headwind 0 0",
  ]
  expect loads(tab) == ["2.23 kg", "0.17 kg"]
}

test "every part of the fullest design is listed, with the workshop's wind" {
  tab = open_with(Design { ..six_rings(), trimmings: Trimming.all }, "load")
  enter(tab, "Headwind", "25")
  rows = tab.texts(css("tbody tr"))
  expect rows.size == 12
  expect rows[..11] == [
    "Half moon frame 1,200 343",
    "Ring 1, goose 68 20",
    "Ring 2, rooster 85 30",
    "Ring 3, ostrich 174 70",
    "Ring 4, peacock 149 68",
    "Ring 5, pheasant 254 131",
    "Ring 6, ostrich 246 141",
    "Gold medallion 320 165",
    "Bead fringe 450 180",
    "Fairy lights 380 174",
    "Jeweled collar 600 -377",
  ]

  shown = rows[11].strip_prefix("Headwind 0 ")?.replace(",", "").to_int()
    else panic("the last row is the wind's")
  wind = model.wind(six_rings(), 25)
  expect F64(shown).is_near(wind.pull, wind.margin)
  expect loads(tab) == ["3.93 kg", kilograms(945 + shown)]
}
