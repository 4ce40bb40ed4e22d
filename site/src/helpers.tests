import json
import test_tabs { BrowserTab, css, open_blank_tab, open_tab }
import ./rules/catalog { Dye }
import ./rules/design { Design, Ring }
import ./rules/samples { fan_of, five_plumes }

// The field of a line of Firebird's order, for which the page's own count is 11.
pub const violet = "Our count of Violet ostrich, 60 cm"

// The pixels across an A4 sheet, inside its margins.
pub const a4_width = 688

// Opens the page as someone would find it who had left this design in it.
pub fn open_with(design: Design, showing: Str = "silhouette") -> BrowserTab {
  tab = open_tab("/?show={showing}")
  tab.store(:unsent, "design", json.encode(design))
  tab
}

// With `is_still`, the phone asks for less motion, so the dancer doesn't turn.
pub fn open_on_phone(width: Int, height: Int, showing: Str, is_still: Bool = false) -> BrowserTab {
  tab = open_blank_tab()
  tab.add_touch_screen()
  if is_still { tab.set_reduced_motion(true) }
  tab.resize(width, height)
  tab.visit("/?show={showing}")
  tab
}

// Another tab saves this design, and this one doesn't hear of it.
pub fn miss_save(tab: BrowserTab, design: Design) {
  tab.store(:unsent, "design", json.encode(design), is_heard: false)
}

pub fn named(name: Str) -> Design { Design { ..five_plumes(), name } }

// The colors that the plan shows in a ring of five plumes, from left to right.
pub fn drawn_colors(tab: BrowserTab, ring: Int = 1) -> Text {
  names = [-2, -1, 0, 1, 2].map(place => {
    fill = tab.attribute(css(".plume[data-ring='{ring}'][data-place='{place}']"), "fill")
    Dye.all.first_where(dye => fill == dye.color)?.name else "unknown"
  })

  names.join(" ")
}

pub fn enter(tab: BrowserTab, setting: Str, text: Str) {
  tab.click("Workshop")
  tab.type(setting, text)
  tab.press("enter")
}

// Unfolds a part of the workshop's materials.
pub fn unfold(tab: BrowserTab, title: Str) {
  tab.click("Workshop")
  heading = css("details:not([open]) summary b", text: title)
  if tab.is_visible(heading) { tab.click(heading) }
}

pub fn weigh(tab: BrowserTab, material: Str, grams: Str) {
  unfold(tab, "Weights")
  tab.type("Weight of {material}", grams)
  tab.press("enter")
}

pub fn add_to_store(tab: BrowserTab, color: Str, feather: Str, length: Int, count: Str) {
  unfold(tab, "The store")
  tab.type("Stored color", color)
  tab.type("Stored feather", feather)
  tab.type("Stored length", "{length} cm")
  tab.type("Stored count", count)
  tab.click(css("details[open] form button"))
}

// Some of these serve Firebird's gold lines, and those of 60 cm are too short.
pub fn store_gold_pheasant(tab: BrowserTab) {
  for (length, count) in [(110, "500"), (80, "60"), (60, "900")] {
    add_to_store(tab, "Gold", "Pheasant", length, count)
  }
}

// The gauges' weight and backward pull.
pub fn loads(tab: BrowserTab) -> List<Text> { tab.texts(css(".gauge b")) }

pub fn weight(tab: BrowserTab) -> Text { loads(tab)[0] }

// The figures under the gauges, as in "Width 1.20 m".
pub fn figures(tab: BrowserTab) -> List<Text> { tab.texts(css(".figures > div")) }

// The facts at the top of a sheet, as in "Dancers 80", and then the same without their labels.
pub fn sheet_facts(tab: BrowserTab) -> List<Text> { tab.texts(css(".fact")) }
pub fn sheet_values(tab: BrowserTab) -> List<Text> { tab.texts(css(".fact dd")) }

// One color's lines of the dye order.
pub fn lines_under(tab: BrowserTab, dye: Dye) -> List<Text> {
  tab.texts(css("table[aria-label='{dye.label} bundles'] tbody tr"))
}

// The order's total and the Bundles figure.
pub fn expect_bundles(tab: BrowserTab, total: Str) {
  expect tab.texts(css(".fact:last-child dd, .figures > :last-child dd")) == [total, total]
}

// In print, the sheet has its verdict and one table of this many rows, none of which is cut off.
pub fn expect_rows_on_paper(tab: BrowserTab, count: Int) {
  tab.resize(a4_width, 1000)
  tab.set_printing(true)
  expect tab.is_visible(css(".paper .verdict"))
  rows = tab.bounding_boxes(css("tbody tr"))
  expect rows.size == count
  expect rows.all(row => row.x >= 0.0 and row.x + row.width <= F64(a4_width))
  expect tab.texts(css("td")).size == count * tab.texts(css("th")).size

  last = rows[count - 1]
  for around in tab.bounding_boxes(css(":has(tbody)")) {
    expect last.y + last.height <= around.y + around.height + 1.0
  }
}

// A fan that's scarlet on the left and emerald on the right.
pub fn two_tone() -> Design {
  ring = Ring { ..Ring(:ostrich, 16, 80, 80, [:scarlet, :emerald]), band: 8 }
  Design { ..fan_of(ring), is_symmetrical: false }
}

// The runs of scarlet and of emerald along a line across the canvas, as in "SESE". The line is this
// share of the way down.
pub fn stripes(tab: BrowserTab, down: F64) -> Text {
  canvas = css("canvas")
  box = tab.bounding_box(canvas)
  var found = ""
  for step in 0..50 {
    color = tab.color_at(canvas, box.width * F64(step) / 50.0, box.height * down)
    is_scarlet = color.r > 120 and color.r > 2 * color.g
    is_emerald = color.g > 80 and color.g > 2 * color.r
    letter = if is_scarlet { "S" } else if is_emerald { "E" } else { "" }
    if not found.ends_with(letter) { found.add(letter) }
  }

  found
}

pub fn open_example(tab: BrowserTab, name: Str) {
  tab.click("Examples")
  tab.click(name)
}

pub fn choose_file(tab: BrowserTab, text: Str) {
  tab.add_file("fan.json", "application/json", text.bytes)
  tab.type(css("input[type=file]"), "fan.json")
}

pub fn is_kept(tab: BrowserTab, design: Design) -> Bool {
  tab.stored_keys(:unsent)
    .any(key => tab.stored(:unsent, key)?.contains(json.encode(design)) == true)
}

// Leaves Flamingo in use, with Firebird put aside as Toucan and then Amazon as Macaw.
pub fn open_with_two_put_aside() -> BrowserTab {
  tab = open_tab("/?show=silhouette")
  for (name, example) in [("Toucan", "Amazon"), ("Macaw", "Flamingo")] {
    tab.type("Design name", name)
    open_example(tab, example)
  }

  tab
}

// The names in the Earlier designs menu, from the top.
pub fn earlier_names(tab: BrowserTab) -> List<Text> {
  if not tab.is_visible("Earlier designs") { return [] }
  tab.click("Earlier designs")
  names = tab.texts(css("[role=menuitem]:has(.thumbnail)"))
  tab.press("escape")
  names
}
