import test_tabs { css }
import ../helpers { enter, open_with }
import ../rules/design { Design }
import ../rules/samples { five_plumes }

with test_tabs

test "the parts add up to the gauges" {
  tab = open_with(Design { ..five_plumes(), trimmings: [:collar, :medallion] }, "load")
  enter(tab, "Headwind", "0")
  expect tab.texts(css("tbody tr")) == [
    "Half moon frame 1200 343",
    "Ring 1, ostrich 109 31",
    "Gold medallion 320 165",
    "Jeweled collar 600 -377",
    "Headwind 0 0",
  ]
  expect tab.texts(css(".gauge b")) == ["2.23 kg", "0.17 kg"]
}
