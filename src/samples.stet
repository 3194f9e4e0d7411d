// The lava analyses, and the CSV file that they come in.
import csv
import ./fields { Field, Mistake, min_uncertainty }
import ./rules { Element }

// The value and the uncertainty are in the element's own unit.
pub data Measurement { element: Size, value: F64, uncertainty: F64, is_required: Bool }
  where 0.0 <= value <= 1e6 and min_uncertainty <= uncertainty <= 1e6

// Returns how many uncertainties the measurement is above the liquid, which is negative if it's
// below.
pub fn Measurement.offset(self, liquid: [F32]) -> F64 {
  (@value - F64(liquid[@element])) / @uncertainty
}

pub fn Measurement.is_met(self, liquid: [F32]) -> Bool {
  (@value - F64(liquid[@element])).abs() <= @uncertainty
}

pub data Sample { name: Text, measurements: List<Measurement> }

pub data Analyses { samples: List<Sample>, unused_columns: List<Text> }

const uncertainty_suffix = "_err"

pub fn parse(text: Str, elements: [Element]) -> Analyses {
  read_rows(text, elements) catch csv.ParseError(error) {
    fail Mistake { line: error.line, message: "{error.kind.message()}" }
  }
}

fn read_rows(text: Str, elements: [Element]) -> Analyses {
  var reader = csv.named_reader(text, csv.guess_separator(text))
  reader.rename_columns(name => name.trim())
  if reader.names.is_empty() { fail Mistake { line: none, message: "there's no header" } }
  if is_used(reader.names[0], elements) {
    fail Mistake { line: reader.line, message: "the first column must hold the samples' names" }
  }

  for element in elements {
    if element.is_required and not reader.names.has(element.name) {
      fail Mistake { line: reader.line, message: "there's no column for {element.name}" }
    }
  }

  var samples = List<Sample>(), names = Set<Text>()
  while reader.next() {
    if reader.row.all(cell => cell.is_blank()) { continue }
    name = Field { text: reader.row[0].trim(), line: reader.line }
    if name.text.is_empty() { fail name.mistake("the sample has no name") }
    if names.has(name.text) { fail name.mistake("sample {name.text} is given twice") }
    names.add(name.text)
    samples.push(Sample { name: name.text, measurements: read_measurements(reader, elements) })
  }

  if samples.is_empty() { fail Mistake { line: none, message: "there are no samples" } }
  Analyses {
    samples,
    unused_columns: reader.names[1..].filter(name => not is_used(name, elements)),
  }
}

fn is_used(column: Str, elements: [Element]) -> Bool {
  elements.any(element => column == element.name or column == element.name + uncertainty_suffix)
}

// Returns none if the cell is blank, or there's no such column.
fn filled_cell(reader: csv.Reader, column: Str) -> Field? {
  text = (try reader.get(column)).trim()
  if text.is_empty() { none } else { Field { text, line: reader.line } }
}

fn read_measurements(reader: csv.Reader, elements: [Element]) -> List<Measurement> {
  var measurements = List<Measurement>()
  for index, element in elements {
    name = element.name
    cell = filled_cell(reader, name) else {
      if not element.is_required { continue }
      fail Mistake { line: reader.line, message: "{name} is blank, and isn't optional" }
    }

    value = cell.concentration(name, element.unit)
    stated = if filled_cell(reader, name + uncertainty_suffix) is some(own) {
      own.uncertainty(name, element.unit)
    } else {
      element.uncertainty
    }

    uncertainty = match stated {
      :absolute(amount) => amount
      :percent_of_value(percent) => value * percent / 100.0
    }

    if uncertainty < min_uncertainty {
      fail cell.mistake("{name} is {cell.text}, so it needs an uncertainty that isn't a percentage")
    }

    measurements.push(Measurement {
      element: index,
      value,
      uncertainty,
      is_required: element.is_required,
    })
  }

  measurements
}
