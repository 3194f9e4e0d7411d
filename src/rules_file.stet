// Reads a rules file, whose format is in README.md.
import ./fields { Field, Mistake }
import ./rules { Celsius, Element, Percent, Rules, Unit, water_name }

// No rock is still solid at this temperature.
const max_celsius = 3000

// A good analysis can add up to a little over 100 wt%. More than this is taken for a slip.
const max_total = 1.02

// A line that isn't blank, without its comment.
type Line { number: Int, keyword: Str, words: List<Str> }

fn Line.field(self, text: Str) -> Field { Field { text, line: @number } }
fn Line.mistake(self, take message: Text) -> Mistake { Mistake { line: @number, message } }
fn Line.expected(self, form: Str) -> Mistake { @mistake("expected '{@keyword} {form}'") }

pub fn parse(text: Str) -> Rules {
  lines = split_lines(text)
  for line in lines {
    if line.keyword is not ("element" | "water" | "wall" | "cool") {
      fail line.mistake("no rule begins with '{line.keyword}'")
    }
  }

  Rules {
    elements: read_elements(lines),
    minerals: [],
    waters: read_range<Percent>(required_line(lines, "water"), :rising, 99),
    walls: read_range<Percent>(required_line(lines, "wall"), :rising, 100),
    temperatures: read_range<Celsius>(required_line(lines, "cool"), :falling, max_celsius),
  }
}

fn split_lines(text: Str) -> List<Line> {
  var lines = List<Line>()
  for index, line in text.trim_prefix("\u{feff}").lines() {
    words = line.cut('#').0.words().list()
    if words.is_empty() { continue }
    lines.push(Line { number: index + 1, keyword: words[0], words: copy words[1..] })
  }

  lines
}

// Finds a line that may be there at most once.
fn single_line(lines: [Line], keyword: Str) -> Line? {
  found = lines.filter(line => line.keyword == keyword)
  if found.get(1) is some(second) { fail second.mistake("'{keyword}' is given twice") }
  found.first()
}

fn required_line(lines: [Line], keyword: Str) -> Line {
  single_line(lines, keyword)
    else fail Mistake { line: none, message: "there's no '{keyword}' line" }
}

table Direction | sign: Int | order: Str {
  rising        | 1         | "from low to high"
  falling       | -1        | "from high to low"
}

// Ranges are exact decimals, so that rounding can't drop the last value.
fn read_range<D: Decimal>(line: Line, direction: Direction, limit: Int) -> List<D> {
  if line.words is [only] { return [read_decimal<D>(line.field(only), limit)] }
  [from, "to", to, "by", by] = line.words else fail line.expected("FIRST to LAST by STEP")
  first = read_decimal<D>(line.field(from), limit).units
  span = (read_decimal<D>(line.field(to), limit).units - first) * direction.sign
  step = read_decimal<D>(line.field(by), limit).units
  if span < 0 {
    fail line.mistake("'{line.keyword}' must go {direction.order}")
  }

  if step == 0 or span % step != 0 {
    fail line.mistake("steps of {by} from {from} don't land on {to}")
  }

  List.filled_by(span / step + 1, i => D.units(first + i * step * direction.sign))
}

fn read_decimal<D: Decimal>(field: Field, limit: Int) -> D {
  if D.read(field.text) is some(value) and 0 <= value.units <= limit * 10.pow(D.places) {
    return value
  }

  fail field.mistake("expected a multiple of {D.units(1)} from 0 to {limit}, not '{field.text}'")
}

fn read_elements(lines: [Line]) -> List<Element> {
  var elements = List<Element>()
  for line in lines {
    if line.keyword != "element" { continue }
    element = read_element(line)
    if elements.any(other => other.name == element.name) {
      fail line.mistake("element {element.name} is given twice")
    }

    elements.push(element)
  }

  if not elements.any(element => element.is_required) {
    fail Mistake { line: none, message: "there must be an element that isn't optional" }
  }

  parent_mass = rock_mass("parent", elements.sum(element => element.in_parent))
  wall_mass = rock_mass("wall rock", elements.sum(element => element.in_wall))
  for edit element in elements {
    element.in_parent /= parent_mass
    element.in_wall /= wall_mass
  }

  elements
}

// Returns the mass of a rock whose elements add up to `total`. Unlisted rock fills any shortfall.
fn rock_mass(rock: Str, total: F64) -> F64 {
  if total > max_total {
    fail Mistake { line: none, message: "the {rock} adds up to {(total * 100.0).to_fixed(2)} wt%" }
  }

  max(total, 1.0)
}

fn read_element(line: Line) -> Element {
  is_optional = line.words.last() == "optional"
  [name, symbol, parent, wall, uncertainty] = line.words[..line.words.size - Int(is_optional)]
    else fail line.expected("NAME UNIT PARENT WALL UNCERTAINTY [optional]")
  if name == water_name { fail line.mistake("{water_name} is set by the 'water' line") }
  unit = Unit.all.first_where(each => each.symbol == symbol)
    else fail line.mistake("the unit must be wt% or ppm, not '{symbol}'")

  Element {
    name,
    unit,
    in_parent: line.field(parent).concentration(name, unit) / unit.whole,
    in_wall: line.field(wall).concentration(name, unit) / unit.whole,
    uncertainty: line.field(uncertainty).uncertainty(name, unit),
    is_required: not is_optional,
  }
}
