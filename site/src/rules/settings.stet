// Each of the workshop's facts, as it's typed into a field.
import ./notation { Notation }
import ./workshop {
  AvenueWidth, BundleSize, Clearance, Dancers, GapWidth, Headwind, LimitGrams, Percent, Workshop,
}

pub table Setting | label: Str           | unit: Str | allowed: Str {
  dancers         | "Dancers"            | ""        | "a whole number from 1 to 5000"
  spares          | "Spare plumes"       | "%"       | "a whole number from 0 to 100"
  bundle_size     | "Plumes in a bundle" | ""        | "a whole number from 1 to 1000"
  weight_limit    | "Weight limit"       | "kg"      | "0.5 to 30, with up to two decimals"
  pull_limit      | "Pull limit"         | "kg"      | "0.5 to 30, with up to two decimals"
  headwind        | "Headwind"           | "km/h"    | "a whole number from 0 to 40"
  widest_gap      | "Widest gap allowed" | "cm"      | "a whole number from 1 to 30"
  avenue_width    | "Avenue width"       | "m"       | "1 to 50, with up to two decimals"
  clearance       | "Space between fans" | "cm"      | "a whole number from 0 to 300"
}

pub fn Setting.text_in(self, workshop: Workshop) -> Text {
  match self {
    :dancers => "{workshop.dancers}"
    :spares => "{workshop.spare_percent}"
    :bundle_size => "{workshop.bundle_size}"
    :weight_limit => "{F64(workshop.weight_limit) / 1000.0}"
    :pull_limit => "{F64(workshop.pull_limit) / 1000.0}"
    :headwind => "{workshop.headwind}"
    :widest_gap => "{workshop.widest_gap}"
    :avenue_width => "{F64(workshop.avenue_width) / 100.0}"
    :clearance => "{workshop.clearance}"
  }
}

// The workshop with this setting changed, or none if the text isn't a value that it allows.
pub fn Setting.applied(self, text: Str, take workshop: Workshop) -> Workshop? {
  whole = Notation.whole.read(text)
  match self {
    :dancers => workshop.dancers = try Dancers.of(try whole)
    :spares => workshop.spare_percent = try Percent.of(try whole)
    :bundle_size => workshop.bundle_size = try BundleSize.of(try whole)
    :weight_limit => workshop.weight_limit = try limit_in(text)
    :pull_limit => workshop.pull_limit = try limit_in(text)
    :headwind => workshop.headwind = try Headwind.of(try whole)
    :widest_gap => workshop.widest_gap = try GapWidth.of(try whole)
    :avenue_width =>
      workshop.avenue_width = try AvenueWidth.of(try Notation.lenient_decimal.read(text))
    :clearance => workshop.clearance = try Clearance.of(try whole)
  }

  workshop
}

pub fn Setting.allows(self, text: Str) -> Bool { @applied(text, Workshop {}) is not none }

fn limit_in(text: Str) -> LimitGrams? {
  LimitGrams.of(try (try Notation.lenient_decimal.read(text)).checked_mul(10))
}

test "each setting reads back what was typed, and leaves the others alone" (setting: Setting) {
  changed = setting.applied(" 7 ", Workshop {}) else panic("every setting allows 7")
  for other in Setting.all {
    expect other.text_in(changed) == if other == setting { "7" } else { other.text_in(Workshop {}) }
  }
}

test "nonsense is refused" (setting: Setting) {
  text = each("", "-1", "lots", "5001", "4.567", "1,2,3", "NaN", "90000000000000000")
  expect setting.applied(text, Workshop {}) is none
}

// This must not be taken for one dancer.
expect Setting.dancers.applied("1,000", Workshop {}) is none
