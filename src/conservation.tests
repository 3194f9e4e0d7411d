// No element is made or lost, and no crystal takes more than the liquid holds.
import sim
import ./cooling { Plan }
import ./generated { any_extreme_rules, for_drawn_rules }
import ./rules { Candidate, Rules }
import ./rules_file
import ./stock { lanes }

test "in every lane, crystals take only what's there, and the books balance" (minerals: u8) {
  rules = any_extreme_rules(minerals % 5)
  candidates = List.filled_by(lanes, _ => rules.candidate(Sim.below(35)))
  starts = candidates.map(candidate => rules.mixture(candidate).map(mass => F64(F32(mass))))
  var books = copy starts
  left = Plan(rules).cool(candidates, rules.temperatures.size, on_transfer: (transfer, taken) => {
    for k in 0..lanes {
      edit held = books[k][transfer.component]
      expect 0.0 <= F64(taken[k]) <= held
      held -= F64(taken[k])
    }
  })

  for k in 0..lanes {
    expect starts[k].sum().is_near(1.0, 1e-6)
    expect left.map(stock => F64(stock.held[k])) == books[k]
  }
}

// Checks each lane's books from the crystals alone, without asking how much wall rock melted.
fn expect_balanced(rules: Rules, candidates: [Candidate]) {
  var settled = List.filled(candidates.size, List.filled(rules.component_count(), 0.0))
  var grown = List.filled(candidates.size, List.filled(rules.temperatures.size, 0.0))
  left = Plan(rules).cool(candidates, rules.temperatures.size, on_transfer: (transfer, taken) => {
    for k in 0..candidates.size {
      settled[k][transfer.component] += F64(taken[k])
      grown[k][transfer.step] += F64(taken[k])
    }
  })

  for k, candidate in candidates {
    end = left.map(stock => F64(stock.held[k]))
    is_solid = F32(end.sum() - end[rules.water()]) < 1e-4
    if is_solid and grown[k].find_last_where(mass => mass > 0.0) is some(last) {
      grown[k][last] = 0.0
    }

    hot_steps = rules.temperatures.count(temperature => temperature >= rules.wall_solidus)
    melted = F64(candidate.r) * grown[k][..hot_steps].sum()
    start = rules.mixture(candidate)
    for index, element in rules.elements {
      supplied = start[index] + melted * element.in_wall
      expect (end[index] + settled[k][index]).is_near(supplied, 1e-6 * supplied + 1e-38)
    }

    expect (end.sum() + settled[k].sum()).is_near(1.0 + melted, 1e-6 * (1.0 + melted))
  }
}

test "liquid and crystals add up to the mixture and the wall rock melted" (_run: u8) {
  for_drawn_rules(rules => {
    candidates = List.filled_by(4, _ => rules.candidate(Sim.below(rules.candidate_count())))
    expect_balanced(rules, candidates)
  })
}

// Each step's wall rock brings too little A to change its last digit, so a plain sum would lose it
// all. At the faster rate, about 95 times the starting mass melts.
test "rounding doesn't build up over a long path with assimilation" {
  rules = rules_file.parse("""
    water 0
    wall 0
    assimilate 0.99
    cool 300 to 0 by 0.1
    element A wt% 60 0.02 1
    element B wt% 30 70 1
    mineral m
      below 3000
      rate {each("0.1", "65")}
      partition A {each("0", "1")} B 1
    """)
  expect_balanced(rules, [rules.candidate(0)])
}
