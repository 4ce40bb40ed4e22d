import json
import test_tabs { BrowserTab, css, open_blank_tab }
import ./rules/catalog { Dye }
import ./rules/design { Design }

// Opens the page as someone would find it who had left this design in it.
pub fn open_with(design: Design, showing: Str = "silhouette") -> BrowserTab {
  tab = open_blank_tab()
  tab.store(:local, "design", json.encode(design))
  tab.visit("/?show={showing}")
  tab
}

// The colors that the plan shows in a ring of five plumes, from left to right.
pub fn drawn_colors(tab: BrowserTab, ring: Int = 1) -> Text {
  names = [-2, -1, 0, 1, 2].map(place => {
    fill = tab.attribute(css(".plume[data-ring='{ring}'][data-place='{place}']"), "fill")
    Dye.all.first_where(dye => fill == dye.color)?.name else "unknown"
  })

  names.join(" ")
}

pub fn enter(tab: BrowserTab, setting: Str, text: Str) {
  tab.click("Workshop")
  tab.type(setting, text)
  tab.press("enter")
}
