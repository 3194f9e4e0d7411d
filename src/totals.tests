import sim
import ./generated { for_drawn_rules }
import ./precise_model { Model, forms }
import ./rules_file

// The model never catches up with the path, so it has none of the path's rounding.
test "each total is a plain model's, with the same minerals on at each step" (_run: u8) {
  for_drawn_rules(rules => {
    candidate = rules.candidate(Sim.below(rules.candidate_count()))
    history = History(rules, candidate)
    var model = Model(rules, candidate)
    var to_grow = List.filled(rules.minerals.size, 0.0), took = copy to_grow
    for step in 1..rules.temperatures.size {
      if model.is_solid() { break }
      temperature = rules.temperatures[step]
      var grown = 0.0
      for number, mineral in rules.minerals {
        if not forms(mineral, F32(F64(temperature)), history.liquids[step - 1]) { continue }
        (crystal, taken) = model.grow(mineral, F64(rules.temperatures[step - 1] - temperature))
        to_grow[number] += crystal
        took[number] += taken
        grown += taken
      }

      if temperature >= rules.wall_solidus and not model.is_solid() {
        model.melt_wall(F64(candidate.r) * grown)
      }
    }

    for number, total in mineral_totals(rules, candidate, history) {
      expect (total is none) == (history.crops[number] is none or to_grow[number] == 0.0)
      if total is some(found) { expect found.is_near(took[number] / to_grow[number], 1e-4) }
    }
  })
}

// The mineral has plenty of what it contains, and the rock has at most a trace to make up the rest.
test "a total is right however rare the mineral or small the step" (_run: u8) {
  (rate, step) = ((10.0).powi(-2 - Sim.below(12)), sim.one_of([1.0, 0.1, 5.0]))
  (contents, unlisted) = (sim.one_of([100, 90, 97, 99]), sim.one_of([0.0, 1e-7, 1e-5, 1e-9]))
  rules = rules_file.parse("""
    water 0
    wall 0
    cool 20 to 0 by {step}
    element A wt% 72 0 1
    element B wt% {28.0 - 100.0 * (unlisted + rate)} 0 1
    element C wt% {100.0 * rate} 0 1
    mineral rare
      below 3000
      rate {rate}
      contains A {contents - 60} C 60
    """)
  to_grow = -(20.0 * (-rate / 100.0).log1p()).expm1()
  candidate = rules.candidate(0)
  total =
    mineral_totals(rules, candidate, History(rules, candidate))[0] else panic("it takes some C")
  expect total.is_near(min(F64(contents) / 100.0 + unlisted / to_grow, 1.0), 1e-4)
}
