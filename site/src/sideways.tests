import test_tabs { BrowserTab, css, open_blank_tab }
import ./helpers { enter, open_on_phone }

with test_tabs

test "a phone that's held sideways has a dancer, an avenue and room to read the dye order" {
  set_time_limit(120s)
  (width, height) = each((844, 390), (640, 360), (915, 412), (932, 430))
  tab = open_on_phone(width, height, "dancer", is_still: true)
  for showing in ["Dancer", "Silhouette", "Load", "Avenue"] {
    tab.click(showing)
    expect 200.0 <= tab.bounding_box(css("canvas, .plan")).height <= F64(height)
  }

  tab.click("Dye order")
  expect tab.bounding_box(css(".stage [role=tabpanel]")).height >= 200.0
}

// Where a panel is, as seen from the picture.
fn place_of(tab: BrowserTab, panel: Str) -> Str {
  (box, stage) = (tab.bounding_box(css(panel)), tab.bounding_box(css(".stage")))
  if box.y >= stage.y + stage.height - 1.0 { "under" } else { "beside" }
}

test "the panels regroup, and the top bar loses its words, at exactly these sizes" {
  set_time_limit(120s)
  tab = open_blank_tab()
  tab.set_reduced_motion(true)
  tab.visit("/")
  enter(tab, "Weight limit", "4")
  for (width, height, controls, checks, is_sideways) in [
    (960, 480, "under", "under", true),
    (961, 480, "beside", "under", false),
    (960, 481, "beside", "under", false),
    (1121, 700, "beside", "beside", false),
    (1120, 700, "beside", "under", false),
    (801, 900, "beside", "under", false),
    (800, 900, "under", "under", false),
  ] {
    tab.resize(width, height)
    expect place_of(tab, ".editor") == controls and place_of(tab, ".checks") == checks
    expect tab.is_visible(css(".stage button", text: "Not ready")) == is_sideways
    for words in ["Examples", "Open a file", "Save a copy"] {
      expect tab.is_visible(css(".top-bar span", text: words)) == not is_sideways
    }
  }
}
