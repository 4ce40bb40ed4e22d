// Writes measurements for people to read.

// This rounds up, so a load that's over a limit never reads as if it were at the limit.
pub fn kilograms(grams: Int) -> Text { "{(F64(grams.ceil_div(10)) / 100.0).to_fixed(2)} kg" }

pub fn grams(milligrams: Int) -> Text { "{F64(milligrams) / 1000.0} g" }

pub fn meters(centimeters: Int) -> Text { "{(F64(centimeters) / 100.0).to_fixed(2)} m" }

pub fn reais(centavos: i128) -> Text {
  "R$ {(centavos / 100).text().with_commas()}.{Int(centavos % 100).zero_pad(2)}"
}

expect reais(809_550) == "R$ 8,095.50" and reais(5) == "R$ 0.05"
expect reais(29_999_997_000_000_000_001) == "R$ 299,999,970,000,000,000.01"
expect kilograms(5000) == "5.00 kg" and kilograms(5001) == "5.01 kg"
expect grams(3150) == "3.15 g" and grams(1_400_000) == "1400 g"
expect meters(205) == "2.05 m"
