import test_tabs { BrowserTab, css, open_blank_tab }

with test_tabs

fn open_on_phone(width: Int, height: Int, showing: Str) -> BrowserTab {
  tab = open_blank_tab()
  tab.add_touch_screen()
  tab.set_reduced_motion(true)
  tab.resize(width, height)
  tab.visit("/?show={showing}")
  tab
}

test "a phone that's held sideways has a dancer, an avenue and room to read the dye order" {
  set_time_limit(120s)
  (width, height) = each((844, 390), (640, 360), (915, 412), (932, 430))
  tab = open_on_phone(width, height, "dancer")
  for showing in ["Dancer", "Silhouette", "Load", "Avenue"] {
    tab.click(showing)
    expect 200.0 <= tab.bounding_box(css("canvas, .plan")).height <= F64(height)
  }

  tab.click("Dye order")
  expect tab.bounding_box(css(".stage [role=tabpanel]")).height >= 200.0
}
