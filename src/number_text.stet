// How numbers are printed, in the report and in the CSV.

pub const usual_digits = 4

// This holds any concentration exactly as it's printed.
pub type Printed = Decimal(12)

pub fn short<D: Decimal>(number: D) -> Text { number.text().without_trailing_zeros() }

pub fn percent(fraction: F64) -> Text { (fraction * 100.0).to_fixed(1) }

// Returns the number to that many significant digits, and at most 12 places.
pub fn rounded(number: F64, digits: Int = usual_digits) -> Text {
  if number == 0.0 { return "0" }
  places = (F64(digits - 1) - number.abs().log10().floor()).to_int_clamped(0, Printed.places)
  number.to_fixed(places).without_trailing_zeros()
}

expect [0.0, 0.000123456, 9.99996, 262.24, 123400.0].map(rounded)
  == ["0", "0.0001235", "10", "262.2", "123400"]
