// What the user is told beside the results: notes on the input, and warnings about minerals.
import parallel
import ./history { History }
import ./layout { printable }
import ./rules { Candidate, Rules, total_rounding }
import ./samples { Analyses, unmeasured }
import ./totals { mineral_totals }
import ./trial { Trial }

// A mineral gets a warning if its total is outside these, in wt%.
const lowest_total = 98.0
const highest_total = 102.0

pub fn input_notes(rules: Rules, analyses: Analyses) -> List<Text> {
  var lines = List<Text>()
  if not analyses.unused_columns.is_empty() {
    lines.push("Columns not used: {analyses.unused_columns.join(", ")}")
  }

  missing = unmeasured(analyses.samples, rules.elements)
  if not missing.is_empty() {
    lines.push("Not measured in any sample: {missing.join(", ")}")
  }

  for (rock, total) in [("parent", rules.parent_total), ("wall rock", rules.wall_total)] {
    if total > 100 {
      lines.push("The {rock} adds up to {total} wt% and is scaled to 100. Samples are not scaled.")
    }
  }

  lines
}

pub fn mineral_warnings(rules: Rules, candidate: Candidate, history: History) -> List<Text> {
  var warnings = List<Text>()
  for index, fraction in mineral_totals(rules, candidate, history) {
    total = rounded_total(fraction else continue)
    if lowest_total <= total <= highest_total { continue }
    name = rules.minerals[index].name
    warnings.push(
      "{name} adds up to {total.to_fixed(1)} wt%, so its makeup is not what the rules give."
    )
  }

  warnings
}

// Returns wt%, to one decimal. A tie, such as 97.95, goes up whichever way its sums were rounded.
fn rounded_total(fraction: F64) -> F64 { ((fraction + total_rounding) * 1000.0).round() / 10.0 }

// Returns all of the report's notes and warnings, in its order, for output that has no place for
// them. Each is safe to print as a line.
pub fn all_notes(rules: Rules, analyses: Analyses, best: [Trial]) -> List<Text> {
  by_path = parallel.filled_by(best.size, index => {
    candidate = rules.candidate(best[index].number)
    warnings = mineral_warnings(rules, candidate, History(rules, candidate))
    warnings.map(warning => "path {index + 1}: {warning}")
  })

  lines = input_notes(rules, analyses) + by_path.flat_map(warnings => warnings)
  lines.map(line => printable(line))
}
