import sim
import ./generated { any_samples, for_drawn_rules }
import ./report { report_of }
import ./search

test "each element is either measured in some sample, or named as not measured" (count: u8) {
  var rules_text = "water 0\nwall 0\ncool 900\nelement K wt% 50 0 1\n"
  var rows: List<List<Text>> = [["id", "K"], ["a", "50"], ["b", "50"], ["c", "50"]]
  var unmeasured = List<Text>()
  for number in reverse 0..Int(count % 5) {
    name = "E{number}"
    rules_text += "element {name} ppm 7 0 1 optional\n"
    (column, at) = (sim.one_of([name, name, "{name}_err"]), 1 + Sim.below(rows[0].size))
    cells = List.filled_by(3, _ => sim.one_of(["", "", " ", "7"]))
    rows[0].insert(at, column)
    for index, cell in cells { rows[1 + index].insert(at, cell) }
    if column != name or not cells.has("7") { unmeasured.push(name) }
  }

  lines = report_of(rules_text, rows.map(row => row.join(",")).join("\n")).lines()
  expect lines.count(line => line.contains("Not measured")) == Int(not unmeasured.is_empty())
  if unmeasured.is_empty() {
    expect lines.last() == "  Every element is explained."
  } else {
    expect lines[1] == "  Not measured in any sample: {unmeasured.join(", ")}"
    expect lines.last() == "  Every measured element is explained."
  }
}

type Hundredths = Decimal(2)

// Returns five amounts in ppm, which often add up to exactly 100 wt% or to a tie in rounding.
fn any_rock() -> List<Int> {
  excess = sim.one_of([0, 49, 50, 51, 20_000, 50 * Sim.below(400), Sim.below(40_000) - 20_000])
  amounts = List.filled_by(4, _ => 10_000 + Sim.below(200_000))
  amounts + [1_000_000 + excess - amounts.sum()]
}

test "a rock is said to be scaled exactly if its total rounds to over 100" (_run: u8) {
  (parent, wall) = (any_rock(), any_rock())
  var rules_text = "water 0\nwall 0\ncool 900\n"
  for index in 0..5 {
    rules_text += if Sim.below(2) == 0 {
      "element E{index} ppm {parent[index]} {wall[index]} 1\n"
    } else {
      "element E{index} wt% {F64(parent[index]) / 1e4} {F64(wall[index]) / 1e4} 1\n"
    }
  }

  var expected = ""
  for (rock, ppm) in [("parent", parent.sum()), ("wall rock", wall.sum())] {
    total = Hundredths.units((ppm + 50) / 100)
    if total > 100 {
      expected += "  The {rock} adds up to {total} wt% and is scaled to 100. "
      expected += "Samples are not scaled.\n"
    }
  }

  printed = report_of(rules_text, "id,E0,E1,E2,E3,E4\na,0,0,0,0,0")
  expect printed.cut('\n').1?.cut_text("No candidate fits").0 == expected
}

type Tenths = Decimal(1)

test "on each path, a mineral gets a warning exactly when its total is off" (_run: u8) {
  for_drawn_rules(draws: 1000, rules => {
    lavas = any_samples(rules, 2)
    results = search.run(rules, lavas, 3)
    printed = report.text(rules, Analyses { samples: lavas, unused_columns: [] }, results)
    for rank, section in printed.split_text("\nPath ").list()[1..] {
      var expected = List<Text>()
      candidate = rules.candidate(results.best[rank].number)
      for index, found in mineral_totals(rules, candidate, History(rules, candidate)) {
        total = found else continue
        name = rules.minerals[index].name
        shown = Tenths.from_float(100.0 * total + 1e-10, :half_up) else panic("the total is huge")
        if shown < 98.0 or shown > 102.0 {
          expected.push(
            "  {name} adds up to {shown} wt%, so its makeup is not what the rules give."
          )
        }
      }

      // They lie between the table of minerals and the next blank line.
      expect section.cut_text("\n\n").0.lines()[2 + rules.minerals.size..].join("\n")
        == expected.join("\n")
    }
  })
}

// The mineral is to grow half of the liquid, and takes all of A and nothing else.
test "a mineral's total is rounded before it's judged, and one that took nothing has none" {
  (total, shown) =
    each((0.0, ""), (0.01, "0.0"), (97.94, "97.9"), (97.96, ""), (102.04, ""), (102.06, "102.1"))
  elements = "element A wt% {total / 2.0} 0 1\nelement B wt% {100.0 - total / 2.0} 0 1"
  mineral = "mineral m\nbelow 9\nrate 50\npartition A 1000"
  printed = report_of("water 0\nwall 0\ncool 9 to 8 by 1\n{elements}\n{mineral}", "id,A,B\na,1,1")
  expect (printed.cut_text("\n  m adds up to ").1 else "").cut(' ').0 == shown
}

test "a total that's exactly a tie goes up, whatever the rate" {
  (total, shown) = each(("91.65", "91.7"), ("97.85", "97.9"), ("97.95", ""))
  mineral = "mineral m\nbelow 9\nrate {each(1..10)}\ncontains A {total}"
  rules_text = "water 0\nwall 0\ncool 9 to 0 by 1\nelement A wt% 100 0 1\n{mineral}"
  printed = report_of(rules_text, "id,A\na,1")
  expect (printed.cut_text("\n  m adds up to ").1 else "").cut(' ').0 == shown
}
