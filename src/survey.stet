// What all the candidates showed, in a size that doesn't grow with their number.
import ./rules { Candidate, Percent, R, Rules }
import ./score { PathScore, Score }
import ./tile { Axis, Tile, column_of, row_of, rows_are_r }

// These go from worst to best.
pub table Grade | symbol: Str | meaning: Str {
  nothing       | "."         | "no sample placed"
  few           | "-"         | "under half"
  most          | "+"         | "half or more"
  fit           | "#"         | "fit"
}

pub fn Grade.of(score: Score) -> Grade {
  claim (result is :fit) == score.is_fit()

  if score.is_fit() { return :fit }
  if score.placed == 0 { return :nothing }
  if score.placed < score.unexplained { :few } else { :most }
}

fn better(a: Grade, b: Grade) -> Grade {
  if Int(a) > Int(b) { a } else { b }
}

pub data Extent<D: Decimal> { low: D, high: D }

fn Extent.new(only: D) -> Extent<D> { Extent { low: only, high: only } }

fn Extent.joined(self, other: Extent<D>) -> Extent<D> {
  Extent { low: min(@low, other.low), high: max(@high, other.high) }
}

pub data Fits { count: Size, water: Extent<Percent>, wall: Extent<Percent>, r: Extent<R> }

// A cooled candidate, and where it is in the grid and on the map.
pub spec data Entry { path: PathScore, candidate: Candidate, column: Int, row: Int }

pub spec fn Entry.new(rules: Rules, path: PathScore) -> Entry {
  require rules.has_number(path.score.number)

  number = path.score.number
  mixture = number / rules.r_values.size
  candidate = Candidate {
    water: rules.waters[mixture / rules.walls.size],
    wall: rules.walls[mixture % rules.walls.size],
    r: rules.r_values[number % rules.r_values.size],
  }

  Entry { path, candidate, column: column_of(rules, number), row: row_of(rules, number) }
}

pub spec fn Entry.is_fit(self) -> Bool { @path.score.is_fit() }

// The extent runs from the least value among the fits to the greatest.
spec fn Extent.spans(self, entries: [Entry], value: fn(Candidate) -> D) -> Bool {
  (every entry in entries {
    if entry.is_fit() { @low <= value(entry.candidate) <= @high }
  })
    and (any entry in entries { entry.is_fit() and value(entry.candidate) == @low })
    and (any entry in entries { entry.is_fit() and value(entry.candidate) == @high })
}

spec fn sums_up(fits: Fits?, entries: [Entry]) -> Bool {
  count = entries.count(entry => entry.is_fit())
  summary = fits else return count == 0
  summary.count == count
    and summary.water.spans(entries, candidate => candidate.water)
    and summary.wall.spans(entries, candidate => candidate.wall)
    and summary.r.spans(entries, candidate => candidate.r)
}

// The grade is the best among the entries in that cell.
spec fn is_best_grade(grade: Grade, entries: [Entry], column: Int, row: Int) -> Bool {
  (every entry in entries {
    if entry.column == column and entry.row == row { Int(Grade.of(entry.path.score)) <= Int(grade) }
  })
    and (grade is :nothing or any entry in entries {
      entry.column == column and entry.row == row and Grade.of(entry.path.score) == grade
    })
}

spec fn is_map_of(cells: [List<Grade>], entries: [Entry]) -> Bool {
  every y, row in cells {
    every x, grade in row { is_best_grade(grade, entries, x, y) }
  }
}

pub type Survey {
  pub readonly fits: Fits? = none,
  // The best grade in each cell, by row and then by column.
  pub readonly cells: List<List<Grade>>,
  pub readonly counted: ProofOnly<List<Entry>> = proof_only([]),
  pub readonly marked: ProofOnly<List<Entry>> = proof_only([]),
}
  // The count, the ranges and each `#` come from the scores of paths that were really cooled.
  claim sums_up(@fits, @counted)
  claim is_map_of(@cells, @marked)
  claim every entry in @counted {
    any other in @marked { identical(other, entry) }
  }

pub spec fn Survey.times_counted(self, number: Size) -> Int {
  @counted.count(entry => entry.path.score.number == number)
}

// The map already shows this grade or a better one in the cell.
pub spec fn Survey.shows(self, column: Int, row: Int, grade: Grade) -> Bool {
  @cells.get(row) is some(grades) and grades.get(column) is some(shown) and Int(shown) >= Int(grade)
}

// Counting a candidate with this score would change neither the fits nor the map.
pub spec fn Survey.can_ignore(self, rules: Rules, score: Score) -> Bool {
  not score.is_fit()
    and rules.has_number(score.number)
    and @shows(column_of(rules, score.number), row_of(rules, score.number), Grade.of(score))
}

// No cell's grade has fallen.
pub spec fn Survey.builds_on(self, before: Survey) -> Bool {
  @cells.size == before.cells.size and every y, row in before.cells {
    @cells[y].size == row.size and every x, grade in row { Int(@cells[y][x]) >= Int(grade) }
  }
}

pub fn Survey.new(rules: Rules) -> Survey {
  claim result.counted.is_empty() and result.marked.is_empty()

  row = List.filled(Axis.of_waters(rules).cells, Grade.nothing)
  Survey { cells: List.filled(Axis.of_rows(rules).cells, row) }
}

// Puts a candidate on the map, which does no harm if it's there already.
pub fn Survey.mark(edit self, rules: Rules, path: PathScore) {
  claim identical(@marked, old @marked + [Entry(rules, path)]) and identical(@counted, old @counted)
  claim @builds_on(old self)

  (water, wall, r) = rules.position(path.score.number)
  row = Axis.of_rows(rules).cell_of(if rows_are_r(rules) { r } else { wall })
  edit grade = @cells[row][Axis.of_waters(rules).cell_of(water)]
  grade = better(grade, Grade.of(path.score))
  @marked = proof_only(@marked + [Entry(rules, path)])
}

// Also counts it if it fits, so this is called at most once for each candidate.
pub fn Survey.add(edit self, rules: Rules, path: PathScore) {
  claim identical(@marked, old @marked + [Entry(rules, path)])
  claim identical(@counted, old @counted + [Entry(rules, path)])
  claim @builds_on(old self)

  @mark(rules, path)
  if path.score.is_fit() {
    candidate = rules.candidate(path.score.number)
    @fits = combined(@fits, Fits {
      count: 1,
      water: Extent(candidate.water),
      wall: Extent(candidate.wall),
      r: Extent(candidate.r),
    })
  }

  @counted = proof_only(@counted + [Entry(rules, path)])
}

// The other survey must be for the same rules.
pub fn Survey.merge(edit self, other: Survey) {
  claim identical(@marked, old @marked + other.marked)
  claim identical(@counted, old @counted + other.counted)
  claim @builds_on(old self)

  if other.fits is some(fits) { @fits = combined(@fits, fits) }
  overlay(edit @cells, other.cells)
  @marked = proof_only(@marked + other.marked)
  @counted = proof_only(@counted + other.counted)
}

fn overlay(edit cells: [List<Grade>], other: [List<Grade>]) {
  claim cells.size == old cells.size
    and every y, row in cells { is_overlaid(row, (old cells)[y], other, y) }

  for y, edit row in cells {
    invariant every rest in y..cells.size { cells[rest] == (old cells)[rest] }

    spec before = row
    for x, edit grade in row {
      invariant row.size == before.size and is_overlaid(row[..x], before[..x], other, y)

      grade = better(grade, other[y][x])
    }
  }
}

spec fn is_overlaid(row: [Grade], before: [Grade], other: [List<Grade>], y: Size) -> Bool {
  row.size == before.size and every x, grade in row {
    y < other.size and x < other[y].size and grade == better(before[x], other[y][x])
  }
}

fn combined(so_far: Fits?, more: Fits) -> Fits {
  fits = so_far else return more

  Fits {
    count: fits.count + more.count,
    water: fits.water.joined(more.water),
    wall: fits.wall.joined(more.wall),
    r: fits.r.joined(more.r),
  }
}

// Says whether a candidate in the tile, with a score up to `bound`, could change the survey.
pub fn Survey.could_change(self, rules: Rules, tile: Tile, bound: Score) -> Bool {
  claim every score: Score {
    if not result
        and tile.holds(rules, score.number)
        and rules.has_number(score.number)
        and score.is_under(bound) {
      @can_ignore(rules, score)
    }
  }

  best = Grade.of(bound)
  if best is :fit { return true }

  (columns, rows) = tile.cells(rules)
  @cells[rows.first..rows.last + 1].any(row => {
    row[columns.first..columns.last + 1].any(grade => better(grade, best) != grade)
  })
}
