// Reads a rules file, whose format is in README.md.
import ./fields { Field, Mistake }
import ./rules {
  Celsius, Component, Content, Element, Mineral, Partition, Percent, R, Rules, Side, Threshold,
  Unit, total_rounding, water_name,
}

// No rock is still solid at this temperature.
const max_celsius: Celsius = 3000

// A good analysis can add up to a little over 100 wt%. More than this is taken for a slip.
const max_total = 1.02

// This is well above any that has been measured.
const max_coefficient = 1e9

// A line that isn't blank, without its comment.
type Line { number: Int, keyword: Str, words: List<Str> }

fn Line.field(self, text: Str) -> Field { Field { text, line: @number } }
fn Line.mistake(self, take message: Text) -> Mistake { Mistake { line: @number, message } }
fn Line.expected(self, form: Str) -> Mistake { @mistake("expected '{@keyword} {form}'") }

pub fn parse(text: Str) -> Rules {
  lines = split_lines(text)
  blocks = mineral_blocks(lines)
  var elements = read_elements(lines)
  (parent_total, wall_total) = scale_rocks(edit elements)
  assimilate = single_line(lines, "assimilate")

  Rules {
    minerals: read_minerals(blocks, elements),
    elements,
    parent_total,
    wall_total,
    waters: read_range<Percent>(required_line(lines, "water"), :rising, 99),
    walls: read_range<Percent>(required_line(lines, "wall"), :rising, 100),
    has_assimilate_line: assimilate is not none,
    r_values: if assimilate is some(line) { read_range<R>(line, :rising, 0.99) } else { [0] },
    wall_solidus: read_solidus(lines, assimilate is not none),
    temperatures: read_range<Celsius>(required_line(lines, "cool"), :falling, max_celsius),
  }
}

// Without the line, wall rock melts at every temperature.
fn read_solidus(lines: [Line], has_assimilate_line: Bool) -> Celsius {
  line = single_line(lines, "wall-solidus") else return 0
  if not has_assimilate_line {
    fail line.mistake("'wall-solidus' needs an 'assimilate' line")
  }

  [word] = line.words else fail line.expected("TEMPERATURE")
  read_decimal<Celsius>(line.field(word), max_celsius)
}

fn split_lines(text: Str) -> List<Line> {
  var lines = List<Line>()
  for index, line in text.trim_prefix("\u{feff}").lines() {
    // An editor may show this as the end of a line, and a comment would hide the rule after it.
    if line.has('\r') {
      fail Mistake { line: index + 1, message: "a CR isn't followed by an LF" }
    }

    words = line.cut('#').0.words().list()
    if words.is_empty() { continue }
    lines.push(Line { number: index + 1, keyword: words[0], words: copy words[1..] })
  }

  lines
}

// Finds a line that may be there at most once.
fn single_line(lines: [Line], keyword: Str) -> Line? {
  found = lines.filter(line => line.keyword == keyword)
  if found.get(1) is some(second) { fail second.mistake("'{keyword}' is given twice") }
  found.first()
}

fn required_line(lines: [Line], keyword: Str) -> Line {
  single_line(lines, keyword)
    else fail Mistake { line: none, message: "there's no '{keyword}' line" }
}

table Direction | sign: Int | order: Str {
  rising        | 1         | "from low to high"
  falling       | -1        | "from high to low"
}

// Ranges are exact decimals, so that rounding can't drop the last value.
fn read_range<D: Decimal>(line: Line, direction: Direction, limit: D) -> List<D> {
  if line.words is [only] { return [read_decimal<D>(line.field(only), limit)] }
  [from, "to", to, "by", by] = line.words else fail line.expected("FIRST to LAST by STEP")
  first = read_decimal<D>(line.field(from), limit).units
  span = (read_decimal<D>(line.field(to), limit).units - first) * direction.sign
  step = read_decimal<D>(line.field(by), limit).units
  if span < 0 {
    fail line.mistake("'{line.keyword}' must go {direction.order}")
  }

  if step == 0 or span % step != 0 {
    fail line.mistake("steps of {by} from {from} don't land on {to}")
  }

  List.filled_by(span / step + 1, i => D.units(first + i * step * direction.sign))
}

fn read_decimal<D: Decimal>(field: Field, limit: D) -> D {
  if D.read(field.text) is some(value) and 0 <= value.units <= limit.units { return value }
  range = "from 0 to {limit.text().without_trailing_zeros()}"
  fail field.mistake("expected a multiple of {D.units(1)} {range}, not '{field.text}'")
}

fn read_elements(lines: [Line]) -> List<Element> {
  var elements = List<Element>()
  for line in lines {
    if line.keyword != "element" { continue }
    element = read_element(line)
    if elements.any(other => other.name == element.name) {
      fail line.mistake("element {element.name} is given twice")
    }

    elements.push(element)
  }

  if not elements.any(element => element.is_required) {
    fail Mistake { line: none, message: "there must be an element that isn't optional" }
  }

  elements
}

// Scales down a rock that's over 100 wt%. Returns what the parent and the wall rock added up to.
fn scale_rocks(edit elements: [Element]) -> (Percent, Percent) {
  parent_total = elements.sum(element => element.in_parent)
  wall_total = elements.sum(element => element.in_wall)
  parent_mass = rock_mass("parent", parent_total)
  wall_mass = rock_mass("wall rock", wall_total)
  for edit element in elements {
    element.in_parent /= parent_mass
    element.in_wall /= wall_mass
  }

  (as_percent(parent_total), as_percent(wall_total))
}

// A tie, such as 100 wt% and 50 ppm, goes up whichever way its sum was rounded.
fn as_percent(total: F64) -> Percent {
  Percent.from_float((total + total_rounding) * 100.0, :half_up)
    else panic("a rock is at most 102 wt%")
}

// Returns the mass of a rock whose elements add up to `total`. Unlisted rock fills any shortfall.
fn rock_mass(rock: Str, total: F64, line: Int? = none) -> F64 {
  if total > max_total + total_rounding {
    fail Mistake { line, message: "the {rock} adds up to {(total * 100.0).to_fixed(2)} wt%" }
  }

  max(total, 1.0)
}

fn read_element(line: Line) -> Element {
  is_optional = line.words.last() == "optional"
  [name, symbol, parent, wall, uncertainty] = line.words[..line.words.size - Int(is_optional)]
    else fail line.expected("NAME UNIT PARENT WALL UNCERTAINTY [optional]")
  if name == water_name { fail line.mistake("{water_name} is set by the 'water' line") }
  unit = Unit.all.first_where(each => each.symbol == symbol)
    else fail line.mistake("the unit must be wt% or ppm, not '{symbol}'")

  Element {
    name,
    unit,
    in_parent: line.field(parent).concentration(name, unit) / unit.whole,
    in_wall: line.field(wall).concentration(name, unit) / unit.whole,
    uncertainty: line.field(uncertainty).uncertainty(name, unit),
    is_required: not is_optional,
  }
}

// A 'mineral' line, and the lines below it that describe the mineral.
type MineralBlock { heading: Line, lines: List<Line> }

fn mineral_blocks(lines: [Line]) -> List<MineralBlock> {
  var blocks = List<MineralBlock>()
  for line in lines {
    match line.keyword {
      "element" | "water" | "wall" | "assimilate" | "wall-solidus" | "cool" => {}
      "mineral" => blocks.push(MineralBlock { heading: line, lines: [] })
      "below" | "per-water" | "rate" | "needs" | "contains" | "partition" => {
        edit block =
          blocks.last() else fail line.mistake("'{line.keyword}' must come after a 'mineral' line")
        block.lines.push(line)
      }
      else => fail line.mistake("no rule begins with '{line.keyword}'")
    }
  }

  blocks
}

fn read_minerals(blocks: [MineralBlock], elements: [Element]) -> List<Mineral> {
  var minerals = List<Mineral>()
  for block in blocks {
    mineral = read_mineral(block, elements)
    if minerals.any(other => other.name == mineral.name) {
      fail block.heading.mistake("mineral {mineral.name} is given twice")
    }

    minerals.push(mineral)
  }

  minerals
}

fn read_mineral(block: MineralBlock, elements: [Element]) -> Mineral {
  heading = block.heading
  if heading.words.is_empty() { fail heading.expected("NAME") }
  name = heading.words.join(" ")
  forms_below = block.number("below", 0.0, F64(max_celsius))
    else fail heading.mistake("{name} has no 'below' line")
  percent_rate =
    block.number("rate", 0.0, 100.0) else fail heading.mistake("{name} has no 'rate' line")
  shift_per_water = block.number("per-water", -F64(max_celsius), F64(max_celsius)) else 0.0

  var mineral = Mineral { name, forms_below, shift_per_water, rate: percent_rate / 100.0 }
  for line in block.lines {
    if line.keyword == "needs" { mineral.thresholds.push(read_threshold(line, elements)) }
    if line.keyword is "contains" | "partition" { add_uptakes(edit mineral, line, elements) }
  }

  total = mineral.contents.sum(content => content.fraction)
  mass = rock_mass(name, total, heading.number)
  for edit content in mineral.contents { content.fraction /= mass }
  mineral
}

// Reads a line such as "rate 0.2", or returns none if the mineral has no such line.
fn MineralBlock.number(self, keyword: Str, low: F64, high: F64) -> F64? {
  line = try single_line(@lines, keyword)
  [word] = line.words else fail line.expected("NUMBER")
  line.field(word).number("'{keyword}'", low, high)
}

fn read_component(name: Field, elements: [Element]) -> (Component, Unit) {
  if name.text == water_name { return (elements.size, :percent) }
  index = elements.find_where(element => element.name == name.text)
    else fail name.mistake("there's no element named '{name.text}'")
  (index, elements[index].unit)
}

fn read_threshold(line: Line, elements: [Element]) -> Threshold {
  form = "ELEMENT above|below LEVEL"
  [name, side, level] = line.words else fail line.expected(form)
  (component, unit) = read_component(line.field(name), elements)

  Threshold {
    component,
    side: Side.from_name(side) else fail line.expected(form),
    level: line.field(level).concentration(name, unit),
  }
}

fn add_uptakes(edit mineral: Mineral, line: Line, elements: [Element]) {
  for pair in line.words.chunks(2) {
    [name, amount] = pair else fail line.expected("ELEMENT NUMBER ELEMENT NUMBER ...")
    (component, unit) = read_component(line.field(name), elements)
    is_repeated = mineral.contents.any(content => content.component == component)
      or mineral.partitions.any(partition => partition.component == component)
    if is_repeated { fail line.mistake("{mineral.name} takes up {name} twice") }

    if line.keyword == "contains" {
      fraction = line.field(amount).concentration(name, unit) / unit.whole
      mineral.contents.push(Content { component, fraction })
    } else {
      coefficient = line.field(amount).number("{name}'s coefficient", 0.0, max_coefficient)
      mineral.partitions.push(Partition { component, coefficient })
    }
  }
}
