// The ways in which a field lets a number be written. notation.tests has them side by side.

type Hundredths = Decimal(2)

pub type Notation =
  // This may have a sign.
  | whole
  // This has no sign, and zeros in front count among the seven.
  | seven_digits
  // This may have a sign, and zeros after its second decimal.
  | lenient_decimal
  // This has neither, since 2.100 may mean two thousand one hundred.
  | strict_decimal

// A decimal is given in hundredths.
pub fn Notation.read(self, text: Str) -> Int? {
  written = text.trim()

  // Brazilians write four and a half as 4,5.
  decimal = written.replace(",", ".")
  match self {
    :whole => written.to_int()
    :seven_digits => if written.size <= 7 { written.parse_digits(10) } else { none }
    :lenient_decimal => Hundredths.read(decimal)?.units
    :strict_decimal => if is_strict(decimal) { Hundredths.read(decimal)?.units } else { none }
  }
}

fn is_strict(decimal: Str) -> Bool {
  (whole, rest) = decimal.cut('.')
  decimals = rest else ""
  decimals.size <= 2 and "{whole}{decimals}".bytes.all(it => it.is_digit())
}
