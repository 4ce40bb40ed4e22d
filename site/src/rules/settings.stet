// Each of the workshop's numbers, as a field shows it and sets it.
import ./workshop { Workshop }

pub table Setting | label: Str           | unit: Str {
  dancers         | "Dancers"            | ""
  spares          | "Spare plumes"       | "%"
  bundle_size     | "Plumes in a bundle" | ""
  weight_limit    | "Weight limit"       | "kg"
  pull_limit      | "Pull limit"         | "kg"
  headwind        | "Headwind"           | "km/h"
  widest_gap      | "Widest gap allowed" | "cm"
  avenue_width    | "Avenue width"       | "m"
  clearance       | "Space between fans" | "cm"
}

pub fn Setting.text_in(self, workshop: Workshop) -> Text {
  match self {
    :dancers => "{workshop.dancers}"
    :spares => "{workshop.spare_percent}"
    :bundle_size => "{workshop.bundle_size}"
    :weight_limit => "{F64(workshop.weight_limit) / 1000.0}"
    :pull_limit => "{F64(workshop.pull_limit) / 1000.0}"
    :headwind => "{workshop.headwind}"
    :widest_gap => "{workshop.widest_gap}"
    :avenue_width => "{F64(workshop.avenue_width) / 100.0}"
    :clearance => "{workshop.clearance}"
  }
}

// The number is one that `Entry.read` gave, so a limit is in hundredths of a kilogram.
pub fn Setting.set(self, edit workshop: Workshop, number: Int) {
  match self {
    :dancers => workshop.dancers = number
    :spares => workshop.spare_percent = number
    :bundle_size => workshop.bundle_size = number
    :weight_limit => workshop.weight_limit = number * 10
    :pull_limit => workshop.pull_limit = number * 10
    :headwind => workshop.headwind = number
    :widest_gap => workshop.widest_gap = number
    :avenue_width => workshop.avenue_width = number
    :clearance => workshop.clearance = number
  }
}
