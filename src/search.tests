import sim
import ./generated { any_extreme_rules, any_samples, for_drawn_rules }
import ./history { History }
import ./plain
import ./rules { Candidate }
import ./rules_file
import ./samples

// Wall rock adds K2O, and water delays the plagioclase that takes up Sr.
const telling_rules = """
  water 0 to 4 by 1
  wall 0 to 20 by 5
  cool 1200 to 1100 by 2
  element MgO wt% 10 0 0.2
  element K2O wt% 0 5 0.05
  element Sr ppm 400 400 8
  mineral olivine
    below 1300
    rate 0.1
    partition MgO 5
  mineral plagioclase
    below 1201
    per-water -20
    rate 0.2
    partition Sr 4
  """

fn ranking(rows: Str) -> List<(Candidate, Bool)> {
  rules = rules_file.parse(telling_rules)
  lavas = samples.parse("name,MgO,K2O,Sr\n{rows}", rules.elements).samples
  run(rules, lavas, 3).best.map(trial => (rules.candidate(trial.number), trial.verdict.is_fit()))
}

// These were worked out by Rayleigh's law, for 2% water and 10% wall rock at 1200 and 1100 degrees.
const first_lava = "a,9,0.5,400\n"
const last_lava = "b,6.76,0.62,312\n"

test "the mixture that made the lavas comes first" {
  best = ranking(first_lava + last_lava)
  expect best[0] == (Candidate { water: 2, wall: 10 }, true)
  expect not best[1].1
}

test "a stray lava spoils the fit, but doesn't move the best mixture" {
  expect ranking("{first_lava}{last_lava}stray,1,9,900")[0]
    == (Candidate { water: 2, wall: 10 }, false)
}

test "ties go to the drier mixture" {
  expect ranking("a,10,0,400").map(((candidate, _)) => candidate.water) == [0, 1, 2]
}

fn plain_misfit(sample: Sample, liquid: [F32]) -> F64 {
  required = sample.measurements.filter(measured => measured.is_required)
  misses = required.map(m => (m.value - F64(liquid[m.element])).abs() / m.uncertainty)
  misses.max() else panic("there's always a required element")
}

test "every trial agrees with trying each step of its path alone" (minerals: u8, extra: u8) {
  rules = any_extreme_rules(minerals % 4)
  lavas = any_samples(rules, 1 + extra % 3)
  trial = run(rules, lavas, 35).best[sim.one_of([0, Sim.below(35)])]
  liquids = History(rules, rules.candidate(trial.number)).liquids
  misfits = lavas.map(lava => {
    liquids.map(liquid => plain_misfit(lava, liquid)).min() else panic("a path has a step")
  })

  for sample in trial.verdict.placed { expect misfits[sample] <= 1.0 }

  // Single precision can't tell which of two steps is nearer, if both are right at the edge.
  for sample in trial.verdict.unexplained { expect misfits[sample] > 0.99999 }

  placed = trial.verdict.placed.map(sample => misfits[sample])
  counted = if placed.is_empty() { misfits } else { placed }
  half_a_place = 0.0005
  expect trial.misfit.is_near(counted.sum() / F64(counted.size), half_a_place + 1e-4)
}

test "the top few are the start of the whole ranking, which is in order" (minerals: u8, top: u8) {
  rules = any_extreme_rules(minerals % 4)
  lavas = any_samples(rules, 2)
  whole = run(rules, lavas, 1000).best
  expect whole.map(trial => trial.number).sorted() == List.filled_by(35, number => number)
  expect whole.map(trial => (-trial.verdict.placed.size, trial.misfit, trial.number)).is_sorted()
  expect run(rules, lavas, 1 + top % 20).best == whole[..1 + top % 20]
}

test "the results are exactly the plain search's" (_run: u8) {
  for_drawn_rules(draws: 2000, rules => {
    lavas = any_samples(rules, 1 + Sim.below(4))
    top = sim.one_of([3, 1, 20])
    results = run(rules, lavas, top)
    expect (results.best, plain.overview_of(results.survey)) == plain.search(rules, lavas, top)
  })
}
