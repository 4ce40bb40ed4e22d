import json
import test_tabs { BrowserTab, open_blank_tab }
import ./rules/design { Design }

// Opens the page as someone would find it who had left this design in it.
pub fn open_with(design: Design, showing: Str = "silhouette") -> BrowserTab {
  tab = open_blank_tab()
  tab.store(:local, "design", json.encode(design))
  tab.visit("/?show={showing}")
  tab
}
