import ./generated { any_rules, any_samples }
import ./rules_file
import ./samples
import ./search

test "the survey agrees with the whole ranking" (minerals: u8) {
  rules = any_rules(minerals % 4)
  results = search.run(rules, any_samples(rules, 3), 35)
  for trial in results.best {
    grade = results.survey.cells[trial.number % 5][trial.number / 5]
    expect grade.symbol == [".", "-", "+", "#"][trial.verdict.placed.size]
  }

  fits =
    results.best.filter(trial => trial.verdict.is_fit()).map(trial => rules.candidate(trial.number))
  if fits.is_empty() {
    expect results.survey.fits is none
    return
  }

  waters = fits.map(fit => fit.water).sorted()
  walls = fits.map(fit => fit.wall).sorted()
  expect results.survey.fits == Fits {
    count: fits.size,
    water: Extent { low: waters[0], high: waters[fits.size - 1] },
    wall: Extent { low: walls[0], high: walls[fits.size - 1] },
    r: Extent { low: 0, high: 0 },
  }
}

test "a lone fit still shows when neighbors share a cell" {
  rules = rules_file.parse("water 0\nwall 0 to 100 by 1\ncool 900\nelement K wt% 0 100 0.1")
  survey = search.run(rules, samples.parse("id,K\na,44", rules.elements).samples, 1).survey
  expect survey.cells.count(row => row == [Grade.fit]) == 1 and survey.cells[10] == [Grade.fit]
  expect first_wall(rules, 10) == 41 and first_wall(rules, 11) == 45
}
