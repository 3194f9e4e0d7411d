import sim
import ./generated { any_gentle_rules, any_rules, any_samples }
import ./rules_file

expect [0.0, 0.000123456, 9.99996, 262.24, 123400.0].map(rounded)
  == ["0", "0.0001235", "10", "262.2", "123400"]

fn can_explain(liquid: [F32], sample: Sample) -> Bool {
  sample.measurements.all(measured => {
    not measured.is_required
      or (F64(liquid[measured.element]) - measured.value).abs() <= measured.uncertainty
  })
}

test "what's printed lists each sample once, and places it only where it matches" (
  minerals: u8,
  extra: u8,
) {
  rules = any_rules(minerals % 4)
  lavas = any_samples(rules, 1 + extra % 4)
  results = search.run(rules, lavas, 2)
  printed = text(rules, Analyses { samples: lavas, unused_columns: [] }, results)
  sections = printed.split_text("\nPath ").list()
  expect sections.size == 3
  for rank, section in sections[1..] {
    liquids = History(rules, rules.candidate(results.best[rank].number)).liquids
    lines = section.lines()
    expect lines[0].ends_with(", fit") == not section.contains("unexplained")
    for lava in lavas {
      rows = lines.filter(line => line.starts_with("  {lava.name} "))
      expect rows.size == 1
      words = rows[0].words().list()
      step = rules.temperatures.find_where(temperature => short(temperature) == words[2])
        else panic("the temperature isn't one of the path's")
      expect words[1] == if can_explain(liquids[step], lava) { "placed" } else { "unexplained" }
    }
  }
}

// Only the second of the three candidates has 50 wt%.
fn report_on(good: Int, last_value: Str) -> List<Text> {
  rules = rules_file.parse("water 0\nwall 0 to 100 by 50\ncool 900\nelement K wt% 0 100 0.5")
  rows = List.filled_by(good, number => "lava-{number},50\n").join("")
  analyses = samples.parse("id,K\n{rows}last,{last_value}", rules.elements)
  printed = text(rules, analyses, search.run(rules, analyses.samples, 1))
  printed.lines().map(line => line.words().list().join(" "))
}

test "one sample that barely misses spoils a fit everywhere, however many are placed" {
  good = each(1, 41, 300)
  lines = report_on(good, "50.5000001")
  expect lines[1] == "No candidate fits every sample."
  expect lines[4..7] == ["100 .", "50 +", "0 ."]
  expect lines.has("1 0.00 50.00 {good}/{good + 1} 0.000 no fit")
  expect lines.has("Path 1: 0 wt% water, 50% wall rock, no fit")
  expect lines.count(line => line.ends_with(" placed 900 100.0")) == good
  expect lines.count(line => line.starts_with("last ")) == 1
  expect lines.has("last unexplained 900 100.0 K 50.5000001 ± 0.5, path has 50")
}

test "a narrow miss is printed with enough digits to see it" {
  expect report_on(1, "50.503").has("last unexplained 900 100.0 K 50.503 ± 0.5, path has 50")
}

// In double precision, 50.6 is a little more than 0.6 from 50.
test "a miss that no digits can show is printed as usual" {
  rules = rules_file.parse("water 0\nwall 0\ncool 900\nelement K wt% 50 0 0.6")
  miss = Measurement { element: 0, value: 50.6, uncertainty: 0.6, is_required: true }
  expect miss_text(rules, miss, [50.0]) == "K 50.6 ± 0.6, path has 50"
}

test "a fit is called one everywhere" {
  lines = report_on(3, "50.5")
  expect lines[1] == "1 candidate fits every sample, with 0 wt% water and 50% wall rock."
  expect lines[4..7] == ["100 .", "50 #", "0 ."]
  expect lines.has("1 0.00 50.00 4/4 0.250 fit")
  expect lines.has("Path 1: 0 wt% water, 50% wall rock, fit")
  expect lines.count(line => line.ends_with(" placed 900 100.0")) == 4
}

test "a name can't send control characters to the terminal" {
  expect table_text([:left], [["a\u{1b}[2J\nb"]]) == "  a\u{fffd}[2J\u{fffd}b\n"
}

type Exact = Decimal(12)

fn exact(word: Str) -> Exact {
  Exact.read(word.trim_suffix(",")) else panic("it isn't a number")
}

test "a reader who does the sum finds each miss, on the right side" (is_above: Bool) {
  rules = rules_file.parse("water 0\nwall 0\ncool 900\nelement K ppm 0 0 1")
  modeled = F32(F64(1000 + Sim.below(99_000)) / (10.0).powi(Sim.below(7)))
  uncertainty = F64(modeled) * F64(1 + Sim.below(999)) / (10.0).powi(4 + Sim.below(3))
  gap = uncertainty + F64(modeled) / (10.0).powi(1 + Sim.below(8))
  value = F64(modeled) + if is_above { gap } else { -gap }
  miss = Measurement { element: 0, value, uncertainty, is_required: true }

  words = miss_text(rules, miss, [modeled]).words().list()
  (shown, allowed, on_path) = (exact(words[1]), exact(words[3]), exact(words[6]))
  expect if is_above { shown > on_path + allowed } else { shown < on_path - allowed }
  for (printed, number) in [(shown, value), (allowed, uncertainty), (on_path, F64(modeled))] {
    expect F64(printed).is_near(number, number * 5.001e-4)
  }
}

type Tenths = Decimal(1)

test "on each path, a mineral gets a warning exactly when its total is off" (minerals: u8) {
  count = 1 + minerals % 4
  rules = sim.one_of([any_rules(count), any_gentle_rules(count)])
  lavas = any_samples(rules, 2)
  results = search.run(rules, lavas, 3)
  printed = text(rules, Analyses { samples: lavas, unused_columns: [] }, results)
  for rank, section in printed.split_text("\nPath ").list()[1..] {
    var expected = List<Text>()
    candidate = rules.candidate(results.best[rank].number)
    for index, found in mineral_totals(rules, candidate, History(rules, candidate)) {
      total = found else continue
      name = rules.minerals[index].name
      shown = Tenths.from_float(100.0 * total + 1e-10, :half_up) else panic("the total is huge")
      if shown < 98.0 or shown > 102.0 {
        expected.push("  {name} adds up to {shown} wt%, so its makeup is not what the rules give.")
      }
    }

    // They lie between the table of minerals and the next blank line.
    expect section.cut_text("\n\n").0.lines()[2 + count..].join("\n") == expected.join("\n")
  }
}

fn report_of(rules_text: Str, lavas_text: Str) -> Text {
  rules = rules_file.parse(rules_text)
  analyses = samples.parse(lavas_text, rules.elements)
  text(rules, analyses, search.run(rules, analyses.samples, 1))
}

// The mineral is to grow half of the liquid, and takes all of A and nothing else.
test "a mineral's total is rounded before it's judged, and one that took nothing has none" {
  (total, shown) =
    each((0.0, ""), (0.01, "0.0"), (97.94, "97.9"), (97.96, ""), (102.04, ""), (102.06, "102.1"))
  elements = "element A wt% {total / 2.0} 0 1\nelement B wt% {100.0 - total / 2.0} 0 1"
  mineral = "mineral m\nbelow 9\nrate 50\npartition A 1000"
  printed = report_of("water 0\nwall 0\ncool 9 to 8 by 1\n{elements}\n{mineral}", "id,A,B\na,1,1")
  expect (printed.cut_text("\n  m adds up to ").1 else "").cut(' ').0 == shown
}

test "a total that's exactly a tie goes up, whatever the rate" {
  (total, shown) = each(("91.65", "91.7"), ("97.85", "97.9"), ("97.95", ""))
  mineral = "mineral m\nbelow 9\nrate {each(1..10)}\ncontains A {total}"
  rules_text = "water 0\nwall 0\ncool 9 to 0 by 1\nelement A wt% 100 0 1\n{mineral}"
  printed = report_of(rules_text, "id,A\na,1")
  expect (printed.cut_text("\n  m adds up to ").1 else "").cut(' ').0 == shown
}

test "each element is either measured in some sample, or named as not measured" (count: u8) {
  var rules_text = "water 0\nwall 0\ncool 900\nelement K wt% 50 0 1\n"
  var rows: List<List<Text>> = [["id", "K"], ["a", "50"], ["b", "50"], ["c", "50"]]
  var unmeasured = List<Text>()
  for number in reverse 0..Int(count % 5) {
    name = "E{number}"
    rules_text += "element {name} ppm 7 0 1 optional\n"
    (column, at) = (sim.one_of([name, name, "{name}_err"]), 1 + Sim.below(rows[0].size))
    cells = List.filled_by(3, _ => sim.one_of(["", "", " ", "7"]))
    rows[0].insert(at, column)
    for index, cell in cells { rows[1 + index].insert(at, cell) }
    if column != name or not cells.has("7") { unmeasured.push(name) }
  }

  lines = report_of(rules_text, rows.map(row => row.join(",")).join("\n")).lines()
  expect lines.count(line => line.contains("Not measured")) == Int(not unmeasured.is_empty())
  if unmeasured.is_empty() {
    expect lines.last() == "  Every element is explained."
  } else {
    expect lines[1] == "  Not measured in any sample: {unmeasured.join(", ")}"
    expect lines.last() == "  Every measured element is explained."
  }
}

type Hundredths = Decimal(2)

// Returns five amounts in ppm, which often add up to exactly 100 wt% or to a tie in rounding.
fn any_rock() -> List<Int> {
  excess = sim.one_of([0, 49, 50, 51, 20_000, 50 * Sim.below(400), Sim.below(40_000) - 20_000])
  amounts = List.filled_by(4, _ => 10_000 + Sim.below(200_000))
  amounts + [1_000_000 + excess - amounts.sum()]
}

test "a rock is said to be scaled exactly if its total rounds to over 100" (_run: u8) {
  (parent, wall) = (any_rock(), any_rock())
  var rules_text = "water 0\nwall 0\ncool 900\n"
  for index in 0..5 {
    rules_text += if Sim.below(2) == 0 {
      "element E{index} ppm {parent[index]} {wall[index]} 1\n"
    } else {
      "element E{index} wt% {F64(parent[index]) / 1e4} {F64(wall[index]) / 1e4} 1\n"
    }
  }

  var expected = ""
  for (rock, ppm) in [("parent", parent.sum()), ("wall rock", wall.sum())] {
    total = Hundredths.units((ppm + 50) / 100)
    if total > 100 {
      expected += "  The {rock} adds up to {total} wt% and is scaled to 100. "
      expected += "Samples are not scaled.\n"
    }
  }

  printed = report_of(rules_text, "id,E0,E1,E2,E3,E4\na,0,0,0,0,0")
  expect printed.cut('\n').1?.cut_text("No candidate fits").0 == expected
}

// The wall rock brings back a tenth of the P2O5 that each step's crystals took, or less.
test "a mineral that dwindles on the wall rock it melts ends where single precision does" {
  rules_text = """
    water 0
    wall 0
    assimilate 0.5
    cool 1200 to 1100 by 1
    element P2O5 wt% 0.4 8 0.1
    mineral apatite
      below 1300
      rate 5
      contains P2O5 40
    """
  expect report_of(rules_text, "id,P2O5\nA,0.4").contains("\n  apatite     1199   1167     1.1\n")
}
