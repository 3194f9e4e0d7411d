// Reads the numbers in both input files, and checks their ranges.
import ./rules { Uncertainty, Unit }

// A mistake in an input file. It has no line if it's about the file as a whole.
pub data Mistake { line: Int?, message: Text }

// A word or a cell, with the line that it's on.
pub data Field { text: Str, line: Int }

// Misses are divided by the uncertainty, and have to stay finite in single precision.
pub const min_uncertainty = 1e-9

pub fn Field.mistake(self, take message: Text) -> Mistake { Mistake { line: @line, message } }

pub fn Field.number(self, what: Str, low: F64, high: F64) -> F64 {
  claim if succeeds { low <= result <= high }

  if @text.to_float() is some(number) and low <= number <= high { return number }
  range = "from {low.without_exponent()} to {high.without_exponent()}"
  fail @mistake("{what} must be a number {range}, not '{@text}'")
}

pub fn Field.concentration(self, name: Str, unit: Unit) -> F64 {
  @number("{name} in {unit.symbol}", 0.0, unit.whole)
}

// Reads "0.5", which is in the element's unit, or "5%", which is a share of the measured value.
pub fn Field.uncertainty(self, name: Str, unit: Unit) -> Uncertainty {
  if @text.strip_suffix("%") is some(text) {
    percent = Field { text, line: @line }
    :percent_of_value(percent.number("{name}'s uncertainty in %", min_uncertainty, 100.0))
  } else {
    :absolute(@number("{name}'s uncertainty", min_uncertainty, unit.whole))
  }
}
