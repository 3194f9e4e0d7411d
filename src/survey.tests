import ./generated { any_extreme_rules, any_samples }
import ./report { row_label }
import ./rules_file
import ./samples
import ./search

test "the survey agrees with the whole ranking" (minerals: u8) {
  rules = any_extreme_rules(minerals % 4)
  results = search.run(rules, any_samples(rules, 3), 35)
  for trial in results.best {
    grade = results.survey.cells[trial.number % 5][trial.number / 5]
    expect grade.symbol == [".", "-", "+", "#"][trial.verdict.placed.size]
  }

  fits =
    results.best.filter(trial => trial.verdict.is_fit()).map(trial => rules.candidate(trial.number))
  if fits.is_empty() {
    expect results.survey.fits is none
    return
  }

  waters = fits.map(fit => fit.water).sorted()
  walls = fits.map(fit => fit.wall).sorted()
  expect results.survey.fits == Fits {
    count: fits.size,
    water: Extent { low: waters[0], high: waters[fits.size - 1] },
    wall: Extent { low: walls[0], high: walls[fits.size - 1] },
    r: Extent { low: 0, high: 0 },
  }
}

test "a lone fit still shows when neighbors share a cell" {
  rules = rules_file.parse("water 0\nwall 0 to 100 by 1\ncool 900\nelement K wt% 0 100 0.1")
  survey = search.run(rules, samples.parse("id,K\na,44", rules.elements).samples, 1).survey
  expect survey.cells.count(row => row == [Grade.fit]) == 1 and survey.cells[10] == [Grade.fit]
  expect row_label(rules, 10) == "41" and row_label(rules, 11) == "45"
}

// Half of the liquid crystallizes, so r of 0.45 leaves 31.03 wt%.
test "a hundred values of r share the map's 25 rows" {
  rules = rules_file.parse("""
    water 0
    wall 0
    assimilate 0 to 0.99 by 0.01
    cool 9 to 8 by 1
    element K wt% 0 100 0.1
    mineral m
      below 9
      rate 50
    """)
  survey = search.run(rules, samples.parse("id,K\na,31", rules.elements).samples, 1).survey
  expect survey.cells.size == 25 and survey.fits?.r == Extent { low: 0.45, high: 0.45 }
  expect survey.cells.count(row => row == [Grade.fit]) == 1 and survey.cells[11] == [Grade.fit]
  expect row_label(rules, 11) == "0.44" and row_label(rules, 24) == "0.96"
}
