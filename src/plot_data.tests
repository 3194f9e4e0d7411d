import sim
import ./generated { any_samples, for_drawn_rules }
import ./samples { Analyses }
import ./search
import ./report

data Shown { path: Text, name: Text, outcome: Text, celsius: Text }

// Reads the samples off the printed report, where a name is one word.
fn shown_in_report(printed: Str) -> List<Shown> {
  var shown = List<Shown>()
  for section in printed.split_text("\nPath ").list()[1..] {
    path = section.cut(':').0
    for line in section.lines() {
      if line.words().list() is [name, outcome, celsius, ..] and name.starts_with("lava-") {
        shown.push(Shown { path, name, outcome, celsius })
      }
    }
  }

  shown
}

fn shown_in_csv(rows: [List<Text>]) -> List<Shown> {
  column = rows[0].find("celsius") else panic("there's no such column")
  rows[1..].filter_map(row => {
    (name, outcome) = (row[row.size - 2], row[row.size - 1])
    if name.is_empty() and outcome.is_empty() { return none }
    Shown { path: row[0], name, outcome, celsius: row[column].without_trailing_zeros() }
  })
}

fn in_order(shown: [Shown]) -> List<Shown> { shown.sorted_by(one => (one.path[..], one.name[..])) }

test "the labels are just what the report shows, on the same paths as without them" (_run: u8) {
  for_drawn_rules(draws: 1000, rules => {
    lavas = any_samples(rules, 1 + Sim.below(6))
    results = search.run(rules, lavas, 1 + Sim.below(3))
    labeled = csv_text(rules, lavas, results.best, has_labels: true)
    rows = csv.rows(labeled, ',')
    shown = shown_in_csv(rows)
    printed = report.text(rules, Analyses { samples: lavas, unused_columns: [] }, results)
    expect shown.size == lavas.size * results.best.size
    expect in_order(shown) == in_order(shown_in_report(printed))

    // A step has one row for each of its samples, or else one blank row, and the rest is unchanged.
    var numbers = List<Str>(), was_blank = false
    for line in labeled.lines() {
      (start, is_blank) = (line.cut_last(',').0.cut_last(',').0, line.ends_with(",,"))
      if numbers.last() == start {
        expect not is_blank and not was_blank
      } else {
        numbers.push(start)
      }

      was_blank = is_blank
    }

    expect numbers == csv_text(rules, lavas, results.best, has_labels: false).lines()
  })
}
