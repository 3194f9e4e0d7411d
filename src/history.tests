import sim
import ./cooling { Transfer }
import ./generated { assimilating, for_drawn_rules, kinds_without_r }
import ./plain
import ./precise_model { Model, forms }
import ./rules_file
import ./stock { lanes }

expect is_conserved(0.5, 0.5000001) and is_conserved(0.0, 0.0)
expect not is_conserved(1e-9, 1.00001e-9) and not is_conserved(0.5, F64.nan())

test "a history says when each mineral formed, and how much liquid is left" {
  rules = rules_file.parse("""
    water 0
    wall 0
    cool 1200 to 1196 by 1
    element Rb ppm 0 0 1
    mineral early
      below 1199
      rate 50
    mineral late
      below 900
      rate 1
    """)
  history = History(rules, rules.candidate(0))
  expect history.melts == [1.0, 1.0, 0.5, 0.25, 0.125]
  expect history.crops == [some(Crop { first_step: 2, last_step: 4, mass: 0.875 }), none]
}

test "a candidate's path doesn't depend on its neighbors" (_run: u8) {
  for_drawn_rules(rules => {
    candidates =
      List.filled_by(1 + Sim.below(lanes), _ => rules.candidate(Sim.below(rules.candidate_count())))
    lane = Sim.below(candidates.size)
    var beside_others = List<List<F32>>()
    _ = Plan(rules).cool(candidates, rules.temperatures.size, on_liquids: (step, rows) => {
      repeat_last(edit beside_others, step)
      beside_others.push(rows.map(row => row[lane]))
    })

    repeat_last(edit beside_others, rules.temperatures.size)
    expect beside_others == History(rules, candidates[lane]).liquids
    expect beside_others == plain.path(rules, candidates[lane])
    for liquid in beside_others {
      expect liquid.all(concentration => concentration.is_finite() and concentration >= 0.0)
    }
  })
}

test "each crystal and each liquid agrees with a plain model" (_run: u8) {
  for_drawn_rules(rules => {
    candidate = rules.candidate(Sim.below(rules.candidate_count()))
    history = History(rules, candidate)
    var transfers = Map<Transfer, F64>(), gains = Map<(Size, Size), F64>()
    plan = Plan(rules)
    _ = plan.cool(
      [candidate],
      rules.temperatures.size,
      on_transfer: (transfer, taken) => { transfers[transfer] = F64(taken[0]) },
      on_gain: gain => {
        gains[(gain.step, gain.component)] = F64(gain.after[0]) - F64(gain.before[0])
      },
    )

    var model = Model(rules, candidate)
    var masses = rules.mixture(candidate).map(mass => F64(F32(mass)))
    var assimilated = 0.0
    model.catch_up(masses, 1e-7)
    for step, temperature in rules.temperatures {
      can_grow = step > 0 and not model.is_solid()
      before = masses.sum()
      tolerance = 1e-6 * before
      for number, mineral in rules.minerals {
        if can_grow and forms(mineral, F32(F64(temperature)), history.liquids[step - 1]) {
          _ = model.grow(mineral, F64(rules.temperatures[step - 1] - temperature))
        }

        for component in 0..masses.size {
          masses[component] -= transfers.get(Transfer { step, mineral: number, component }) else 0.0
        }

        model.catch_up(masses, tolerance)
      }

      if temperature >= rules.wall_solidus and not model.is_solid() {
        melted = F64(candidate.r) * (before - masses.sum())
        model.melt_wall(melted)
        assimilated += melted
      }

      for component in 0..masses.size {
        masses[component] += (gains.get((step, component)) else 0.0)
      }

      model.catch_up(masses, tolerance)
      expect history.assimilated[step].is_near(assimilated, 1e-6 * assimilated + 1e-14)
      expect history.melts[step].is_near(masses.sum(), 1e-12)
      if model.is_solid() {
        expect history.liquids[step] == history.liquids[step - 1]
        continue
      }

      for component, expected in model.liquid() {
        expect F64(history.liquids[step][component]).is_near(expected, 1e-6 * expected + 1e-30)
      }
    }
  })
}

test "with r of 0, a path is exactly what it is without assimilation" (_run: u8) {
  for_drawn_rules(kinds_without_r, rules => {
    candidate = rules.candidate(Sim.below(rules.candidate_count()))
    expect History(assimilating(rules), candidate) == History(rules, candidate)
  })
}
