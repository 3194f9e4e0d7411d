import sim
import ./generated { any_extreme_rules, any_samples }
import ./rules_file

fn can_explain(liquid: [F32], sample: Sample) -> Bool {
  sample.measurements.all(measured => {
    not measured.is_required
      or (F64(liquid[measured.element]) - measured.value).abs() <= measured.uncertainty
  })
}

test "what's printed lists each sample once, and places it only where it matches" (
  minerals: u8,
  extra: u8,
) {
  rules = any_extreme_rules(minerals % 4)
  lavas = any_samples(rules, 1 + extra % 4)
  results = search.run(rules, lavas, 2)
  printed = text(rules, Analyses { samples: lavas, unused_columns: [] }, results)
  sections = printed.split_text("\nPath ").list()
  expect sections.size == 3
  for rank, section in sections[1..] {
    liquids = History(rules, rules.candidate(results.best[rank].number)).liquids
    lines = section.lines()
    expect lines[0].ends_with(", fit") == not section.contains("unexplained")
    for lava in lavas {
      rows = lines.filter(line => line.starts_with("  {lava.name} "))
      expect rows.size == 1
      words = rows[0].words().list()
      step = rules.temperatures.find_where(temperature => short(temperature) == words[2])
        else panic("the temperature isn't one of the path's")
      expect words[1] == if can_explain(liquids[step], lava) { "placed" } else { "unexplained" }
    }
  }
}

// Only the second of the three candidates has 50 wt%.
fn report_on(good: Int, last_value: Str) -> List<Text> {
  rules = rules_file.parse("water 0\nwall 0 to 100 by 50\ncool 900\nelement K wt% 0 100 0.5")
  rows = List.filled_by(good, number => "lava-{number},50\n").join("")
  analyses = samples.parse("id,K\n{rows}last,{last_value}", rules.elements)
  printed = text(rules, analyses, search.run(rules, analyses.samples, 1))
  printed.lines().map(line => line.words().list().join(" "))
}

test "one sample that barely misses spoils a fit everywhere, however many are placed" {
  good = each(1, 41, 300)
  lines = report_on(good, "50.5000001")
  expect lines[1] == "No candidate fits every sample."
  expect lines[4..7] == ["100 .", "50 +", "0 ."]
  expect lines.has("1 0.00 50.00 {good}/{good + 1} 0.000 no fit")
  expect lines.has("Path 1: 0 wt% water, 50% wall rock, no fit")
  expect lines.count(line => line.ends_with(" placed 900 100.0")) == good
  expect lines.count(line => line.starts_with("last ")) == 1
  expect lines.has("last unexplained 900 100.0 K 50.5000001 ± 0.5, path has 50")
}

test "a narrow miss is printed with enough digits to see it" {
  expect report_on(1, "50.503").has("last unexplained 900 100.0 K 50.503 ± 0.5, path has 50")
}

// In double precision, 50.6 is a little more than 0.6 from 50.
test "a miss that no digits can show is printed as usual" {
  rules = rules_file.parse("water 0\nwall 0\ncool 900\nelement K wt% 50 0 0.6")
  miss = Measurement { element: 0, value: 50.6, uncertainty: 0.6, is_required: true }
  expect miss_text(rules, miss, [50.0]) == "K 50.6 ± 0.6, path has 50"
}

test "a fit is called one everywhere" {
  lines = report_on(3, "50.5")
  expect lines[1] == "1 candidate fits every sample, with 0 wt% water and 50% wall rock."
  expect lines[4..7] == ["100 .", "50 #", "0 ."]
  expect lines.has("1 0.00 50.00 4/4 0.250 fit")
  expect lines.has("Path 1: 0 wt% water, 50% wall rock, fit")
  expect lines.count(line => line.ends_with(" placed 900 100.0")) == 4
}

type Exact = Decimal(12)

fn exact(word: Str) -> Exact {
  Exact.read(word.trim_suffix(",")) else panic("it isn't a number")
}

test "a reader who does the sum finds each miss, on the right side" (is_above: Bool) {
  rules = rules_file.parse("water 0\nwall 0\ncool 900\nelement K ppm 0 0 1")
  modeled = F32(F64(1000 + Sim.below(99_000)) / (10.0).powi(Sim.below(7)))
  uncertainty = F64(modeled) * F64(1 + Sim.below(999)) / (10.0).powi(4 + Sim.below(3))
  gap = uncertainty + F64(modeled) / (10.0).powi(1 + Sim.below(8))
  value = F64(modeled) + if is_above { gap } else { -gap }
  miss = Measurement { element: 0, value, uncertainty, is_required: true }

  words = miss_text(rules, miss, [modeled]).words().list()
  (shown, allowed, on_path) = (exact(words[1]), exact(words[3]), exact(words[6]))
  expect if is_above { shown > on_path + allowed } else { shown < on_path - allowed }
  for (printed, number) in [(shown, value), (allowed, uncertainty), (on_path, F64(modeled))] {
    expect F64(printed).is_near(number, number * 5.001e-4)
  }
}

pub fn report_of(rules_text: Str, lavas_text: Str) -> Text {
  rules = rules_file.parse(rules_text)
  analyses = samples.parse(lavas_text, rules.elements)
  text(rules, analyses, search.run(rules, analyses.samples, 1))
}

// The wall rock brings back a tenth of the P2O5 that each step's crystals took, or less.
test "a mineral that dwindles on the wall rock it melts ends where single precision does" {
  rules_text = """
    water 0
    wall 0
    assimilate 0.5
    cool 1200 to 1100 by 1
    element P2O5 wt% 0.4 8 0.1
    mineral apatite
      below 1300
      rate 5
      contains P2O5 40
    """
  expect report_of(rules_text, "id,P2O5\nA,0.4").contains("\n  apatite     1199   1167     1.1\n")
}
