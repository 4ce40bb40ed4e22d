// Each number that's typed into a field, and what that field accepts.
import ./catalog { Stock }
import ./design { OwnCount }
import ./details { Detail }
import ./notation { Notation }
import ./settings { Setting }

// A setting or a detail belongs to the workshop, and a count of bundles to the design. A count
// comes with its line's number, so that hundreds of fields needn't each follow the whole design.
pub type Entry = setting(Setting) | detail(Detail) | own_count(stock: Stock, in_use: OwnCount?)

pub fn Entry.is_the_workshops(self) -> Bool { self is not :own_count(_, _) }

// A mistake goes back to the number from before this typing. But one that's typed over a count goes
// back to that count, even if the field wasn't left in between.
pub fn Entry.keeps_typed_over(self) -> Bool { self is :own_count(_, _) }

// A decimal's ends are in hundredths. They're those of the type that the number is kept in.
type Rule { notation: Notation, least: Int, most: Int, may_be_blank: Bool }

fn required(notation: Notation, least: Int, most: Int) -> Rule {
  Rule { notation, least, most, may_be_blank: false }
}

fn optional(notation: Notation, least: Int, most: Int) -> Rule {
  Rule { notation, least, most, may_be_blank: true }
}

table rule_for(entry: Entry) -> Rule {
  :setting(:dancers)       => required(:whole, 1, 5000)
  :setting(:spares)        => required(:whole, 0, 100)
  :setting(:bundle_size)   => required(:whole, 1, 1000)
  :setting(:weight_limit)  => required(:lenient_decimal, 50, 3000)
  :setting(:pull_limit)    => required(:lenient_decimal, 50, 3000)
  :setting(:headwind)      => required(:whole, 0, 40)
  :setting(:widest_gap)    => required(:whole, 1, 30)
  :setting(:avenue_width)  => required(:lenient_decimal, 100, 5000)
  :setting(:clearance)     => required(:whole, 0, 300)
  :detail(:weight(_))      => optional(:strict_decimal, 1, 1_000_000)
  :detail(:bundle_size(_)) => optional(:whole, 1, 1000)
  :detail(:stored(_))      => required(:whole, 1, 1_000_000)
  :detail(:price(_))       => optional(:strict_decimal, 0, 10_000_000)
  :own_count(_, _)         => optional(:seven_digits, 0, 9_999_999)
}

pub type Reading = number(Int) | blank

// This is none if the text is refused.
pub fn Entry.read(self, text: Str) -> Reading? {
  rule = rule_for(self)
  if rule.may_be_blank and text.is_blank() { return :blank }
  number = try rule.notation.read(text)
  if rule.least <= number <= rule.most { :number(number) } else { none }
}

pub fn Entry.allows(self, text: Str) -> Bool { @read(text) is not none }

// What it allows, in words.
pub fn Entry.allowed(self) -> Text {
  rule = rule_for(self)
  match rule.notation {
    :whole => "a whole number from {rule.least} to {rule.most}"
    :seven_digits => "a whole number of up to seven digits"
    :lenient_decimal | :strict_decimal =>
      "{F64(rule.least) / 100.0} to {F64(rule.most) / 100.0}, with up to two decimals"
  }
}
