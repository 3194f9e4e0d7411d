import ./rules_file
import ./search

const halving = """
  water 0
  wall 0
  cool 1200 to 1197 by 1
  element MgO wt% 8 0 0.1
  element Ni ppm 80 0 1
  element Rb ppm 10 0 1
  element Ba ppm 100 0 1 optional
  mineral olivine
    below 1300
    rate 50
    partition MgO 2 Ni 2
  """

test "only the elements at fault are named, and samples run from hot to cold" {
  rules = rules_file.parse(halving)
  text = "name,MgO,Ni,Rb,Ba\nlate,2,20,40,300\naltered,4,40,99,999\nearly,8,80,10,100"
  lavas = samples.parse(text, rules.elements).samples
  history = History(rules, rules.candidate(0))
  trial = search.run(rules, lavas, 1).best[0]
  diagnosis = Diagnosis(trial, lavas, history)

  expect diagnosis.placed == [
    Finding { sample: 2, step: 0, misses: [] },
    Finding { sample: 0, step: 2, misses: [lavas[0].measurements[3]] },
  ]

  expect trial.steps[1] == 3
  expect diagnosis.unexplained
    == [Finding { sample: 1, step: 1, misses: copy lavas[1].measurements[2..] }]

  expect [0, 1, 2, 3].map(element => diagnosis.miss_counts(element, history))
    == [(0, 0), (0, 0), (1, 0), (1, 1)]
}
