import ./generated { any_rules, any_samples }

expect [0.0, 0.000123456, 9.99996, 262.24, 123400.0].map(rounded)
  == ["0", "0.0001235", "10", "262.2", "123400"]

fn can_explain(liquid: [F32], sample: Sample) -> Bool {
  sample.measurements.all(measured => {
    not measured.is_required
      or (F64(liquid[measured.element]) - measured.value).abs() <= measured.uncertainty
  })
}

test "what's printed lists each sample once, and places it only where it matches" (
  minerals: u8,
  extra: u8,
) {
  rules = any_rules(minerals % 4)
  lavas = any_samples(rules, 1 + extra % 4)
  results = search.run(rules, lavas, 2)
  printed = text(rules, Analyses { samples: lavas, unused_columns: [] }, results)
  sections = printed.split_text("\nPath ").list()
  expect sections.size == 3
  for rank, section in sections[1..] {
    liquids = History(rules, rules.candidate(results.best[rank].number)).liquids
    lines = section.lines()
    expect lines[0].ends_with(", fit") == not section.contains("unexplained")
    for lava in lavas {
      rows = lines.filter(line => line.starts_with("  {lava.name} "))
      expect rows.size == 1
      words = rows[0].words().list()
      step = rules.temperatures.find_where(temperature => short(temperature) == words[2])
        else panic("the temperature isn't one of the path's")
      expect words[1] == if can_explain(liquids[step], lava) { "placed" } else { "unexplained" }
    }
  }
}

test "a name can't send control characters to the terminal" {
  expect table_text("l", [["a\u{1b}[2J\nb"]]) == "  a\u{fffd}[2J\u{fffd}b\n"
}
