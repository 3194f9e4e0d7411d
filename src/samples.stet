// The lava analyses, and the CSV file that they come in.
import csv
import ./fields { Field, Mistake, min_uncertainty }
import ./rules { Element }

// The value and the uncertainty are in the element's own unit.
pub data Measurement { element: Size, value: F64, uncertainty: F64, is_required: Bool }
  where 0.0 <= value <= 1e6 and min_uncertainty <= uncertainty <= 1e6

// Returns how many uncertainties the measurement is above the liquid, which is negative if it's
// below.
pub fn Measurement.offset(self, liquid: [F32]) -> F64 {
  (@value - F64(liquid[@element])) / @uncertainty
}

pub fn Measurement.is_met(self, liquid: [F32]) -> Bool {
  (@value - F64(liquid[@element])).abs() <= @uncertainty
}

pub data Sample { name: Text, measurements: List<Measurement> }

pub data Analyses { samples: List<Sample>, unused_columns: List<Text> }

// Returns the names of the elements that no sample has a value for.
pub fn unmeasured(samples: [Sample], elements: [Element]) -> List<Text> {
  var is_measured = List.filled(elements.size, false)
  for sample in samples {
    for measurement in sample.measurements { is_measured[measurement.element] = true }
  }

  var names = List<Text>()
  for index, element in elements {
    if not is_measured[index] { names.push(element.name) }
  }

  names
}

const uncertainty_suffix = "_err"
const separators: List<csv.Separator> = [',', ';', '\t']

// A cell holds a line break, in the row that begins on this line. CSV allows that, but it's also
// how a pair of ditto marks is read, with the lavas between them as the cell.
type BrokenCell { line: Int }

pub fn parse(text: Str, elements: [Element]) -> Analyses {
  read_rows(text, elements) catch failure {
    fail match failure {
      Mistake(mistake) => mistake
      csv.ParseError(error) => Mistake { line: error.line, message: "{error.kind.message()}" }
      BrokenCell(cell) => Mistake {
        line: cell.line,
        message: `a cell holds a line break, and a stray quote (") may be why`,
      }
    }
  }
}

fn read_rows(text: Str, elements: [Element]) -> Analyses {
  var reader = csv.reader(text, separator_of(text, elements))
  columns = read_header(edit reader, elements)
  if (misspelling(columns, elements) else missing_column(columns, elements)) is some(message) {
    fail Mistake { line: reader.line, message }
  }

  var samples = List<Sample>(), names = Set<Text>()
  while next_filled_row(edit reader) {
    if reader.row.size != columns.size {
      fail csv.ParseError { line: reader.line, kind: :wrong_cell_count }
    }

    row = Row { columns, cells: reader.row, line: reader.line }
    name = Field { text: row.cells[0].trim(), line: row.line }
    if name.text.is_empty() { fail name.mistake("the sample has no name") }
    if names.has(name.text) { fail name.mistake("sample {name.text} is given twice") }
    names.add(name.text)
    samples.push(Sample { name: name.text, measurements: read_measurements(row, elements) })
  }

  if samples.is_empty() { fail Mistake { line: none, message: "there are no samples" } }
  Analyses { samples, unused_columns: unused_columns(columns, elements) }
}

// The right one gives a header with each required column, or else with a misspelled or a broken
// one. A guess from the shape of the rows can be misled by blank ones, but it's the best way to say
// what's wrong with any other header.
fn separator_of(text: Str, elements: [Element]) -> csv.Separator {
  var second_best: csv.Separator? = none
  for separator in separators {
    var reader = csv.reader(text, separator)
    columns = read_header(edit reader, elements) catch failure {
      if second_best is none and failure is BrokenCell(_) { second_best = separator }
      continue
    }

    if missing_column(columns, elements) is none { return separator }
    if second_best is none and misspelling(columns, elements) is not none {
      second_best = separator
    }
  }

  second_best else csv.guess_separator(text)
}

// Returns false if there are no more rows.
fn next_row(edit reader: csv.Reader) -> Bool {
  has_row = reader.next() catch error {
    // A quote that was left open can end at a cell that's rightly quoted, on a later line.
    if error.line > reader.line { fail BrokenCell { line: reader.line } }
    fail error
  }

  if has_row and reader.row.any(cell => cell.has('\n') or cell.has('\r')) {
    fail BrokenCell { line: reader.line }
  }

  has_row
}

// Passes over blank rows, and returns false if there's no other.
fn next_filled_row(edit reader: csv.Reader) -> Bool {
  while next_row(edit reader) {
    if not reader.row.all(cell => cell.is_blank()) { return true }
  }

  false
}

// Returns the columns' names.
fn read_header(edit reader: csv.Reader, elements: [Element]) -> List<Text> {
  if not next_filled_row(edit reader) { fail Mistake { line: none, message: "there's no header" } }
  columns: List<Text> = reader.row.map(column => column.trim())
  line = reader.line
  if is_used(columns[0], elements) {
    fail Mistake { line, message: "the first column must hold the samples' names" }
  }

  var seen = Set<Text>()
  for column in columns {
    if seen.has(column) {
      fail Mistake { line, message: "column {column} is given twice" }
    }

    if is_used(column, elements) { seen.add(column) }
  }

  columns
}

// Returns a message if a required element has no column.
fn missing_column(columns: [Text], elements: [Element]) -> Text? {
  missing = try elements.first_where(each => each.is_required and not columns.has(each.name))
  "there's no column for {missing.name}"
}

// Returns a message if a column that isn't used looks like one that would be, and isn't there.
fn misspelling(columns: [Text], elements: [Element]) -> Text? {
  names = elements.flat_map(element => [element.name, element.name + uncertainty_suffix])
  absent = names.filter(name => not columns.has(name))
  keys = absent.map(spelling_key)
  for column in columns[1..] {
    if keys.find(spelling_key(column)) is some(at) and not is_used(column, elements) {
      return "column '{column}' isn't used, and should be spelled '{absent[at]}'"
    }
  }

  none
}

// Names have the same key if they differ only in letter case, spaces, hyphens or underscores.
fn spelling_key(name: Str) -> Text {
  name.lower_ascii().replace(" ", "").replace("-", "").replace("_", "")
}

fn is_used(column: Str, elements: [Element]) -> Bool {
  elements.any(element => column == element.name or column == element.name + uncertainty_suffix)
}

// Has each name once.
fn unused_columns(columns: [Text], elements: [Element]) -> List<Text> {
  var unused = Set<Text>()
  for column in columns[1..] {
    if not is_used(column, elements) {
      unused.add(if column.is_empty() { "(no name)" } else { column })
    }
  }

  unused.keys()
}

type Row { columns: [Text], cells: [Text], line: Int } where cells.size == columns.size

// Returns none if the cell is blank, or there's no such column.
fn Row.filled_cell(self, column: Str) -> Field? {
  text = @cells[try @columns.find(column)].trim()
  if text.is_empty() { none } else { Field { text, line: @line } }
}

fn read_measurements(row: Row, elements: [Element]) -> List<Measurement> {
  var measurements = List<Measurement>()
  for index, element in elements {
    name = element.name
    cell = row.filled_cell(name) else {
      if not element.is_required { continue }
      fail Mistake { line: row.line, message: "{name} is blank, and isn't optional" }
    }

    value = cell.concentration(name, element.unit)
    stated = if row.filled_cell(name + uncertainty_suffix) is some(own) {
      own.uncertainty(name, element.unit)
    } else {
      element.uncertainty
    }

    uncertainty = match stated {
      :absolute(amount) => amount
      :percent_of_value(percent) => value * percent / 100.0
    }

    if uncertainty < min_uncertainty {
      fail cell.mistake("{name} is {cell.text}, so it needs an uncertainty that isn't a percentage")
    }

    measurements.push(Measurement {
      element: index,
      value,
      uncertainty,
      is_required: element.is_required,
    })
  }

  measurements
}
