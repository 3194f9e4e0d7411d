import sim
import ./generated { any_samples, any_tile, for_drawn_rules }
import ./nearest { Horizon }
import ./plain
import ./rules { Rules }
import ./rules_file
import ./samples

fn scores(rules: Rules, targets: Targets, numbers: [Size]) -> List<Score> {
  score_candidates(Plan(rules), targets, numbers, rules.temperatures.size).map(path => path.score)
}

test "each lane's score is that of its own trial" (_run: u8) {
  for_drawn_rules(rules => {
    lavas = any_samples(rules, 1 + Sim.below(4))
    numbers: List<Size> =
      List.filled_by(sim.one_of([2, lanes]), _ => Sim.below(rules.candidate_count()))
    expected = numbers.map(number => plain.score_of(plain.trial(rules, lavas, number)))
    expect scores(rules, Targets(lavas, :unlimited), numbers) == expected

    for lane, score in scores(rules, Targets(lavas, :placement), numbers) {
      expect score.placed == expected[lane].placed
      if score.placed > 0 { expect score == expected[lane] }
    }
  })
}

// The liquid has exactly 50 wt%. Single precision can't tell the two values in each pair apart.
test "a sample at the edge of its uncertainty is judged in double precision" {
  (value, uncertainty, placed) = each(
    ("50.5", "0.5", 1),
    ("50.5000000001", "0.5", 0),
    ("50.0000000005", "1e-9", 1),
    ("50.000000002", "1e-9", 0),
  )

  rules = rules_file.parse("water 0\nwall 0\ncool 900\nelement K wt% 50 0 {uncertainty}")
  lavas = samples.parse("id,K\na,{value}", rules.elements).samples
  expect scores(rules, Targets(lavas, :placement), [0])[0].placed == placed
}

test "no candidate beats its tile's bound, or needs more steps" (horizon: Horizon) {
  for_drawn_rules(rules => expect_bounded(rules, horizon))
}

fn expect_bounded(rules: Rules, horizon: Horizon) {
  lavas = any_samples(rules, 3)
  targets = Targets(lavas, horizon)
  (bound, steps) = (Score.perfect(0, targets), rules.temperatures.size)
  prospects = List.filled_by(3, _ => Prospect { tile: any_tile(rules), bound, steps })
  for prospect in narrowed(Plan(rules), targets, prospects) {
    for number in prospect.tile.numbers(rules) {
      trial = plain.trial(rules, lavas, number)
      expect not plain.score_of(trial).beats(prospect.bound)
      for sample, step in trial.steps {
        if horizon is :unlimited or trial.verdict.placed.has(sample) {
          expect step < prospect.steps
        }
      }
    }
  }
}
