// A box of neighboring candidates, and how it lies on the map.
import ./rules { Rules }

// The map has to suit a terminal. In a larger grid, neighbors share a cell.
const max_columns = 64
const max_rows = 25

// Otherwise the map's rows are wall rock, and each cell covers every r.
pub fn rows_are_r(rules: Rules) -> Bool { rules.walls.size == 1 and rules.r_values.size > 1 }

// How a list of waters, of walls or of r is shared out among the map's columns or rows.
pub data Axis { size: Size, cells: Size }

pub fn Axis.of_waters(rules: Rules) -> Axis {
  Axis { size: rules.waters.size, cells: min(rules.waters.size, max_columns) }
}

pub fn Axis.of_rows(rules: Rules) -> Axis {
  size = if rows_are_r(rules) { rules.r_values.size } else { rules.walls.size }
  Axis { size, cells: min(size, max_rows) }
}

pub fn Axis.cell_of(self, position: Size) -> Size { position * @cells / @size }
pub fn Axis.first_in(self, cell: Size) -> Size { (cell * @size).ceil_div(@cells) }

pub fn Axis.cells_of(self, run: Run) -> Run {
  claim every position: Size {
    if run.holds(position) { result.holds(scaled(position, @cells, @size)) }
  }

  Run { first: @cell_of(run.first), last: @cell_of(run.last) }
}

// Where a candidate is on the map.
pub spec fn column_of(rules: Rules, number: Size) -> Int {
  require rules.has_number(number)

  water = number / rules.r_values.size / rules.walls.size
  scaled(water, min(rules.waters.size, max_columns), rules.waters.size)
}

pub spec fn row_of(rules: Rules, number: Size) -> Int {
  require rules.has_number(number)

  (walls, r_values) = (rules.walls.size, rules.r_values.size)
  if walls == 1 and r_values > 1 {
    scaled(number % r_values, min(r_values, max_rows), r_values)
  } else {
    scaled(number / r_values % walls, min(walls, max_rows), walls)
  }
}

spec fn scaled(position: Int, cells: Int, size: Int) -> Int {
  if size > 0 { position * cells / size } else { 0 }
}

// Some positions along an axis, including `last`.
pub data Run { first: Size, last: Size } where first <= last

fn Run.size(self) -> Size { @last - @first + 1 }
fn Run.middle(self) -> Size { @first + @size() / 2 }

// Visits the parts before and from `at`. Cutting at `first` leaves the run whole.
fn Run.cut(self, at: Size, visit: fn(Run)) {
  if at > @first { visit(Run { first: @first, last: at - 1 }) }
  visit(Run { first: at, last: @last })
}

pub spec fn Run.holds(self, position: Int) -> Bool { @first <= position <= @last }

pub data Tile { waters: Run, walls: Run, r_values: Run = Run { first: 0, last: 0 } }

spec fn Tile.spans(self, water: Int, wall: Int, r: Int) -> Bool {
  @waters.holds(water) and @walls.holds(wall) and @r_values.holds(r)
}

// Says whether the candidate with this number is in the tile.
pub spec fn Tile.holds(self, rules: Rules, number: Size) -> Bool {
  (walls, r_values) = (rules.walls.size, rules.r_values.size)
  walls > 0
    and r_values > 0
    and @spans(number / r_values / walls, number / r_values % walls, number % r_values)
}

pub fn Tile.whole(rules: Rules) -> Tile {
  claim every number: Size { result.holds(rules, number) == rules.has_number(number) }

  Tile {
    waters: Run { first: 0, last: rules.waters.size - 1 },
    walls: Run { first: 0, last: rules.walls.size - 1 },
    r_values: Run { first: 0, last: rules.r_values.size - 1 },
  }
}

pub fn Tile.size(self) -> Size { @waters.size() * @walls.size() * @r_values.size() }

pub fn Tile.first_number(self, rules: Rules) -> Size {
  rules.number(@waters.first, @walls.first, @r_values.first)
}

pub fn Tile.last_number(self, rules: Rules) -> Size {
  rules.number(@waters.last, @walls.last, @r_values.last)
}

pub fn Tile.middle_number(self, rules: Rules) -> Size {
  rules.number(@waters.middle(), @walls.middle(), @r_values.middle())
}

pub fn Tile.numbers(self, rules: Rules) -> List<Size> {
  require @walls.last < rules.walls.size, @r_values.last < rules.r_values.size

  // Each of its candidates is listed exactly once, and no other is.
  claim every number: Size { result.count_of(number) == Int(@holds(rules, number)) }

  var numbers = List<Size>()
  numbers.reserve(@size())
  for water in @waters.first..@waters.last + 1 {
    for wall in @walls.first..@walls.last + 1 {
      for r in @r_values.first..@r_values.last + 1 {
        invariant every number: Size {
          numbers.count_of(number) == Int(
            @holds(rules, number)
              and number < (water * rules.walls.size + wall) * rules.r_values.size + r
          )
        }

        numbers.push(rules.number(water, wall, r))
      }
    }
  }

  numbers
}

// Returns the columns and the rows of the map that it touches.
pub fn Tile.cells(self, rules: Rules) -> (Run, Run) {
  claim every number: Size {
    if rules.has_number(number) and @holds(rules, number) {
      result.0.holds(column_of(rules, number)) and result.1.holds(row_of(rules, number))
    }
  }

  down = if rows_are_r(rules) { @r_values } else { @walls }
  (Axis.of_waters(rules).cells_of(@waters), Axis.of_rows(rules).cells_of(down))
}

pub fn Tile.is_in_one_cell(self, rules: Rules) -> Bool {
  (columns, rows) = @cells(rules)
  columns.size() == 1 and rows.size() == 1
}

// Cuts it into as many as eight parts.
pub fn Tile.split(self, rules: Rules) -> List<Tile> {
  // Each of its candidates is in exactly one part, and no other candidate is in any.
  claim every number: Size {
    result.count(part => part.holds(rules, number)) == Int(@holds(rules, number))
  }

  (water, wall, r) = @where_to_cut(rules)
  @cut(water, wall, r)
}

// Until it's in one cell it's cut between cells, and only across its longer side if it's far from
// square there.
fn Tile.where_to_cut(self, rules: Rules) -> (Size, Size, Size) {
  var water = @waters.middle(), wall = @walls.middle(), r = @r_values.middle()
  if not @is_in_one_cell(rules) {
    (columns, rows) = @cells(rules)
    water = cut_between_cells(Axis.of_waters(rules), @waters, rows.size())
    if rows_are_r(rules) {
      r = cut_between_cells(Axis.of_rows(rules), @r_values, columns.size())
    } else {
      wall = cut_between_cells(Axis.of_rows(rules), @walls, columns.size())
    }
  }

  if @is_wider_in_wall(rules) { r = @r_values.first }
  (water, wall, r)
}

// Cutting r does little to narrow an envelope while the walls differ by more wall rock than the
// values of r would melt, if about half of the magma crystallized. This only affects time.
fn Tile.is_wider_in_wall(self, rules: Rules) -> Bool {
  percent_mixed_in = rules.walls[@walls.last] - rules.walls[@walls.first]
  percent_melted = (rules.r_values[@r_values.last] - rules.r_values[@r_values.first]) * 50
  percent_mixed_in.units > percent_melted.units
}

fn Tile.cut(self, water: Size, wall: Size, r: Size) -> List<Tile> {
  require @waters.first <= water <= @waters.last, @walls.first <= wall <= @walls.last
  require @r_values.first <= r <= @r_values.last

  claim every x: Size {
    every y: Size {
      every z: Size {
        result.count(part => part.spans(x, y, z)) == Int(@spans(x, y, z))
      }
    }
  }

  var parts = List<Tile>()
  @waters.cut(water, waters => @walls.cut(wall, walls => {
    @r_values.cut(r, r_values => parts.push(Tile { waters, walls, r_values }))
  }))

  parts
}

fn cut_between_cells(axis: Axis, run: Run, other_side: Size) -> Size {
  cells = axis.cells_of(run)
  if cells.size() * 2 <= other_side { run.first } else { axis.first_in(cells.middle()) }
}
