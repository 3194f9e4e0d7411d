// What all the candidates showed, in a size that doesn't grow with their number.
import ./rules { Percent, Rules }
import ./score { Score }

// The map has to suit a terminal. In a larger grid, neighbors share a cell.
const max_columns = 64
const max_rows = 25

// These go from worst to best.
pub table Grade | symbol: Str | meaning: Str {
  nothing       | "."         | "no sample placed"
  few           | "-"         | "under half"
  most          | "+"         | "half or more"
  fit           | "#"         | "fit"
}

fn Grade.of(score: Score) -> Grade {
  claim (result is :fit) == (score.unexplained == 0)

  if score.unexplained == 0 { return :fit }
  if score.placed == 0 { return :nothing }
  if score.placed < score.unexplained { :few } else { :most }
}

fn better(a: Grade, b: Grade) -> Grade {
  if Int(a) > Int(b) { a } else { b }
}

pub data Extent { low: Percent, high: Percent }

fn Extent.new(only: Percent) -> Extent { Extent { low: only, high: only } }

fn Extent.joined(self, other: Extent) -> Extent {
  Extent { low: min(@low, other.low), high: max(@high, other.high) }
}

pub data Fits { count: Size, water: Extent, wall: Extent }

pub type Survey {
  pub readonly fits: Fits? = none,
  // The best grade in each cell, by wall rock and then by water.
  pub readonly cells: List<List<Grade>>,
}

pub fn Survey.new(rules: Rules) -> Survey {
  row = List.filled(min(rules.waters.size, max_columns), Grade.nothing)
  Survey { cells: List.filled(min(rules.walls.size, max_rows), row) }
}

pub fn Survey.add(edit self, rules: Rules, score: Score) {
  (water, wall) = rules.position(score.number)
  edit row = @cells[wall * @cells.size / rules.walls.size]
  column = water * row.size / rules.waters.size
  row[column] = better(row[column], Grade.of(score))

  if score.unexplained == 0 {
    @add_fits(Fits {
      count: 1,
      water: Extent(rules.waters[water]),
      wall: Extent(rules.walls[wall]),
    })
  }
}

// The other survey must be for the same rules.
pub fn Survey.merge(edit self, other: Survey) {
  if other.fits is some(fits) { @add_fits(fits) }
  for y, edit row in @cells {
    for x, edit grade in row { grade = better(grade, other.cells[y][x]) }
  }
}

fn Survey.add_fits(edit self, more: Fits) {
  @fits = if @fits is some(fits) {
    Fits {
      count: fits.count + more.count,
      water: fits.water.joined(more.water),
      wall: fits.wall.joined(more.wall),
    }
  } else {
    more
  }
}

// Returns the least share of wall rock that falls in a row of the map.
pub fn Survey.first_wall(self, rules: Rules, row: Size) -> Percent {
  rules.walls[(row * rules.walls.size).ceil_div(@cells.size)]
}
