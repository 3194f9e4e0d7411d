// What all the candidates showed, in a size that doesn't grow with their number.
import ./rules { Percent, Rules }
import ./score { Score }
import ./tile { Axis, Tile }

// These go from worst to best.
pub table Grade | symbol: Str | meaning: Str {
  nothing       | "."         | "no sample placed"
  few           | "-"         | "under half"
  most          | "+"         | "half or more"
  fit           | "#"         | "fit"
}

fn Grade.of(score: Score) -> Grade {
  claim (result is :fit) == score.is_fit()

  if score.is_fit() { return :fit }
  if score.placed == 0 { return :nothing }
  if score.placed < score.unexplained { :few } else { :most }
}

fn better(a: Grade, b: Grade) -> Grade {
  if Int(a) > Int(b) { a } else { b }
}

pub data Extent { low: Percent, high: Percent }

fn Extent.new(only: Percent) -> Extent { Extent { low: only, high: only } }

fn Extent.joined(self, other: Extent) -> Extent {
  Extent { low: min(@low, other.low), high: max(@high, other.high) }
}

pub data Fits { count: Size, water: Extent, wall: Extent }

pub type Survey {
  pub readonly fits: Fits? = none,
  // The best grade in each cell, by wall rock and then by water.
  pub readonly cells: List<List<Grade>>,
}

pub fn Survey.new(rules: Rules) -> Survey {
  row = List.filled(Axis.of_waters(rules).cells, Grade.nothing)
  Survey { cells: List.filled(Axis.of_walls(rules).cells, row) }
}

// Puts a candidate on the map, which does no harm if it's there already.
pub fn Survey.mark(edit self, rules: Rules, score: Score) {
  (water, wall) = rules.position(score.number)
  edit grade = @cells[Axis.of_walls(rules).cell_of(wall)][Axis.of_waters(rules).cell_of(water)]
  grade = better(grade, Grade.of(score))
}

// Also counts it if it fits, so this is called at most once for each candidate.
pub fn Survey.add(edit self, rules: Rules, score: Score) {
  @mark(rules, score)
  if score.is_fit() {
    candidate = rules.candidate(score.number)
    @add_fits(Fits { count: 1, water: Extent(candidate.water), wall: Extent(candidate.wall) })
  }
}

// The other survey must be for the same rules.
pub fn Survey.merge(edit self, other: Survey) {
  if other.fits is some(fits) { @add_fits(fits) }
  for y, edit row in @cells {
    for x, edit grade in row { grade = better(grade, other.cells[y][x]) }
  }
}

fn Survey.add_fits(edit self, more: Fits) {
  @fits = if @fits is some(fits) {
    Fits {
      count: fits.count + more.count,
      water: fits.water.joined(more.water),
      wall: fits.wall.joined(more.wall),
    }
  } else {
    more
  }
}

// Says whether a candidate in the tile, with a score up to `bound`, could change the survey.
pub fn Survey.could_change(self, rules: Rules, tile: Tile, bound: Score) -> Bool {
  best = Grade.of(bound)
  if best is :fit { return true }

  (columns, rows) = tile.cells(rules)
  @cells[rows.first..rows.last + 1].any(row => {
    row[columns.first..columns.last + 1].any(grade => better(grade, best) != grade)
  })
}

// Returns the least share of wall rock that falls in a row of the map.
pub fn first_wall(rules: Rules, row: Size) -> Percent {
  rules.walls[Axis.of_walls(rules).first_in(row)]
}
