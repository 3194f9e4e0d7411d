import sim
import ./cooling { Transfer }
import ./generated {
  any_assimilating_rules, any_coarse_rules, any_gentle_rules, any_rules, any_starved_rules,
  assimilating,
}
import ./plain
import ./rules { Mineral }
import ./rules_file
import ./stock { lanes }
import ./totals { mineral_totals }

expect is_conserved(0.5, 0.5000001) and is_conserved(0.0, 0.0)
expect not is_conserved(1e-9, 1.00001e-9) and not is_conserved(0.5, F64.nan())

test "a history says when each mineral formed, and how much liquid is left" {
  rules = rules_file.parse("""
    water 0
    wall 0
    cool 1200 to 1196 by 1
    element Rb ppm 0 0 1
    mineral early
      below 1199
      rate 50
    mineral late
      below 900
      rate 1
    """)
  history = History(rules, rules.candidate(0))
  expect history.melts == [1.0, 1.0, 0.5, 0.25, 0.125]
  expect history.crops == [some(Crop { first_step: 2, last_step: 4, mass: 0.875 }), none]
}

// The second step of apatite takes the last of the phosphorus.
test "no mineral goes on forming once what it contains has run out" {
  rules = rules_file.parse("""
    water 0
    wall 0
    cool 1200 to 1000 by 10
    element P2O5 wt% 0.15 0 0.05
    mineral apatite
      below 1200
      rate 0.02
      contains P2O5 42
    mineral monazite
      below 1175
      rate 0.02
      contains P2O5 30
    """)
  last_steps = History(rules, rules.candidate(0)).crops.map(crop => crop?.last_step)
  expect last_steps == [some(2), none]
}

test "in every lane, crystals take only what's there, and the books balance" (minerals: u8) {
  rules = any_rules(minerals % 5)
  candidates = List.filled_by(lanes, _ => rules.candidate(Sim.below(35)))
  starts = candidates.map(candidate => rules.mixture(candidate).map(mass => F64(F32(mass))))
  var books = copy starts
  left = Plan(rules).cool(candidates, rules.temperatures.size, on_transfer: (transfer, taken) => {
    for k in 0..lanes {
      edit held = books[k][transfer.component]
      expect 0.0 <= F64(taken[k]) <= held
      held -= F64(taken[k])
    }
  })

  for k in 0..lanes {
    expect starts[k].sum().is_near(1.0, 1e-6)
    expect left.map(stock => F64(stock.held[k])) == books[k]
  }
}

test "a candidate's path doesn't depend on its neighbors" (minerals: u8, assimilates: Bool) {
  rules = if assimilates { any_assimilating_rules(minerals % 5) } else { any_rules(minerals % 5) }
  candidates =
    List.filled_by(1 + Sim.below(lanes), _ => rules.candidate(Sim.below(rules.candidate_count())))
  lane = Sim.below(candidates.size)
  var beside_others = List<List<F32>>()
  _ = Plan(rules).cool(candidates, rules.temperatures.size, on_liquids: (step, rows) => {
    repeat_last(edit beside_others, step)
    beside_others.push(rows.map(row => row[lane]))
  })

  repeat_last(edit beside_others, rules.temperatures.size)
  expect beside_others == History(rules, candidates[lane]).liquids
  expect beside_others == plain.path(rules, candidates[lane])
  for liquid in beside_others {
    expect liquid.all(concentration => concentration.is_finite() and concentration >= 0.0)
  }
}

// A plain model of one magma, in double precision, written from the description in README.md.
type Model { rules: Rules, masses: List<F64> }

fn Model.new(rules: Rules, candidate: Candidate) -> Model {
  (water, wall) = (F64(candidate.water) / 100.0, F64(candidate.wall) / 100.0)
  var masses =
    rules.elements.map(e => (e.in_parent + (e.in_wall - e.in_parent) * wall) * (1.0 - water))
  masses.push(water)
  masses.push(max(1.0 - masses.sum(), 0.0))
  Model { rules, masses }
}

fn Model.rock(self) -> F64 { @masses.sum() - @masses[@rules.elements.size] }

// The masses are in single precision, where exactly 0.01% is a little under the double 1e-4.
fn Model.is_solid(self) -> Bool { F32(@rock()) < 1e-4 }

fn Model.liquid(self) -> List<F64> {
  count = @rules.elements.size
  List.filled_by(count, i => @masses[i] / @rock() * @rules.elements[i].unit.whole)
    + [@masses[count] / @masses.sum() * 100.0]
}

// This is in single precision, so that it settles a tie as the code does.
fn forms(mineral: Mineral, temperature: F32, liquid: [F32]) -> Bool {
  temperature < F32(mineral.forms_below) + F32(mineral.shift_per_water) * liquid[liquid.size - 1]
    and mineral.thresholds.all(threshold => match threshold.side {
      :above => liquid[threshold.component] > F32(threshold.level)
      :below => liquid[threshold.component] < F32(threshold.level)
    })
}

// Returns the mass that the crystal was to grow, and the mass that it took.
fn Model.grow(edit self, mineral: Mineral, degrees: F64) -> (F64, F64) {
  remaining = (1.0 - mineral.rate).pow(degrees)
  before = @masses.sum()
  full = before * (1.0 - remaining)
  if full == 0.0 { return (0.0, 0.0) }

  var crystal = full, taken = List.filled(@masses.size, 0.0)
  for content in mineral.contents {
    if content.fraction < 1e-38 { continue }
    crystal = min(crystal, @masses[content.component] / content.fraction)
  }

  for content in mineral.contents {
    taken[content.component] = min(crystal * content.fraction, @masses[content.component])
  }

  log_left = if crystal < full * 0.999999 { (-crystal / before).log1p() } else { remaining.ln() }
  for partition in mineral.partitions {
    if partition.coefficient == 0.0 { continue }
    share = -(partition.coefficient * log_left).expm1()
    taken[partition.component] = @masses[partition.component] * share
  }

  unlisted = @rules.elements.size + 1
  taken[unlisted] = (crystal - taken.sum()).clamp(0.0, @masses[unlisted])
  for component, mass in taken { @masses[component] -= mass }
  (crystal, taken.sum())
}

fn Model.melt_wall(edit self, mass: F64) {
  for index, element in @rules.elements { @masses[index] += mass * element.in_wall }
  listed = @rules.elements.sum(element => element.in_wall)
  @masses[@rules.elements.size + 1] += mass * max(1.0 - listed, 0.0)
}

// Compares the masses, and then carries on from the code's. Otherwise a crystal that's limited by
// a nearly spent element would magnify the earlier rounding of that element without bound.
fn Model.catch_up(edit self, masses: [F64], tolerance: F64) {
  for component, mass in masses { expect mass.is_near(@masses[component], tolerance) }
  @masses = copy masses
}

test "each crystal and each liquid agrees with a plain model" (minerals: u8, assimilates: Bool) {
  rules = if assimilates { assimilating(any_rules(minerals % 5)) } else { any_rules(minerals % 5) }
  candidate = rules.candidate(Sim.below(rules.candidate_count()))
  history = History(rules, candidate)
  var transfers = Map<Transfer, F64>(), gains = Map<(Size, Size), F64>()
  _ = Plan(rules)
    .cool(
      [candidate],
      rules.temperatures.size,
      on_transfer: (transfer, taken) => { transfers[transfer] = F64(taken[0]) },
      on_gain: gain => {
        gains[(gain.step, gain.component)] = F64(gain.after[0]) - F64(gain.before[0])
      },
    )

  var model = Model(rules, candidate)
  var masses = rules.mixture(candidate).map(mass => F64(F32(mass)))
  var assimilated = 0.0
  model.catch_up(masses, 1e-7)
  for step, temperature in rules.temperatures {
    can_grow = step > 0 and not model.is_solid()
    before = masses.sum()
    tolerance = 1e-6 * before
    for number, mineral in rules.minerals {
      if can_grow and forms(mineral, F32(F64(temperature)), history.liquids[step - 1]) {
        _ = model.grow(mineral, F64(rules.temperatures[step - 1] - temperature))
      }

      for component in 0..masses.size {
        masses[component] -= transfers.get(Transfer { step, mineral: number, component }) else 0.0
      }

      model.catch_up(masses, tolerance)
    }

    if temperature >= rules.wall_solidus and not model.is_solid() {
      melted = F64(candidate.r) * (before - masses.sum())
      model.melt_wall(melted)
      assimilated += melted
    }

    for component in 0..masses.size { masses[component] += (gains.get((step, component)) else 0.0) }
    model.catch_up(masses, tolerance)
    expect history.assimilated[step].is_near(assimilated, 1e-6 * assimilated + 1e-14)
    expect history.melts[step].is_near(masses.sum(), 1e-12)
    if model.is_solid() {
      expect history.liquids[step] == history.liquids[step - 1]
      continue
    }

    for component, expected in model.liquid() {
      expect F64(history.liquids[step][component]).is_near(expected, 1e-6 * expected + 1e-30)
    }
  }
}

// Unlike above, the model never catches up, so it has none of the path's rounding.
test "each total is a plain model's, with the same minerals on at each step" (minerals: u8) {
  base = match Sim.below(3) {
    0 => any_gentle_rules(1 + minerals % 4)
    1 => any_rules(1 + minerals % 4)
    else => any_starved_rules()
  }

  rules = if Sim.below(2) == 1 { assimilating(base) } else { base }
  candidate = rules.candidate(Sim.below(rules.candidate_count()))
  history = History(rules, candidate)
  var model = Model(rules, candidate)
  var to_grow = List.filled(rules.minerals.size, 0.0), took = copy to_grow
  for step in 1..rules.temperatures.size {
    if model.is_solid() { break }
    temperature = rules.temperatures[step]
    var grown = 0.0
    for number, mineral in rules.minerals {
      if not forms(mineral, F32(F64(temperature)), history.liquids[step - 1]) { continue }
      (crystal, taken) = model.grow(mineral, F64(rules.temperatures[step - 1] - temperature))
      to_grow[number] += crystal
      took[number] += taken
      grown += taken
    }

    if temperature >= rules.wall_solidus and not model.is_solid() {
      model.melt_wall(F64(candidate.r) * grown)
    }
  }

  for number, total in mineral_totals(rules, candidate, history) {
    expect (total is none) == (history.crops[number] is none or to_grow[number] == 0.0)
    if total is some(found) { expect found.is_near(took[number] / to_grow[number], 1e-4) }
  }
}

// The mineral has plenty of what it contains, and the rock has at most a trace to make up the rest.
test "a total is right however rare the mineral or small the step" (_run: u8) {
  (rate, step) = ((10.0).powi(-2 - Sim.below(12)), sim.one_of([1.0, 0.1, 5.0]))
  (contents, unlisted) = (sim.one_of([100, 90, 97, 99]), sim.one_of([0.0, 1e-7, 1e-5, 1e-9]))
  rules = rules_file.parse("""
    water 0
    wall 0
    cool 20 to 0 by {step}
    element A wt% 72 0 1
    element B wt% {28.0 - 100.0 * (unlisted + rate)} 0 1
    element C wt% {100.0 * rate} 0 1
    mineral rare
      below 3000
      rate {rate}
      contains A {contents - 60} C 60
    """)
  to_grow = -(20.0 * (-rate / 100.0).log1p()).expm1()
  candidate = rules.candidate(0)
  total =
    mineral_totals(rules, candidate, History(rules, candidate))[0] else panic("it takes some C")
  expect total.is_near(min(F64(contents) / 100.0 + unlisted / to_grow, 1.0), 1e-4)
}

// Says whether there's too little of one of its contents for a whole step, by more than rounding.
fn is_short(mineral: Mineral, masses: [F64], degrees: F64) -> Bool {
  full = (masses.sum() - 1e-5) * (1.0 - (1.0 - mineral.rate).pow(degrees))
  mineral.contents.any(content => {
    content.fraction >= 1e-38 and masses[content.component] < 0.999 * full * content.fraction
  })
}

// No tolerance would do here, since the table of minerals counts any mass at all as growth.
test "a mineral that runs short leaves none of something, and stops for good" (minerals: u8) {
  count = 1 + minerals % 4
  rules = sim.one_of([any_rules(count), any_gentle_rules(count), any_coarse_rules()])
  candidate = rules.candidate(Sim.below(rules.candidate_count()))
  crops = History(rules, candidate).crops
  var masses = rules.mixture(candidate).map(mass => F64(F32(mass))), before = copy masses
  _ = Plan(rules).cool([candidate], rules.temperatures.size, on_transfer: (transfer, taken) => {
    masses[transfer.component] -= F64(taken[0])
    if transfer.component != rules.unlisted() { return }  // That's the last that a crystal takes.

    mineral = rules.minerals[transfer.mineral]
    if is_short(mineral, before, F64(rules.temperatures[0] - rules.temperatures[1])) {
      expect mineral.contents.any(content => masses[content.component] == 0.0)
      expect (crops[transfer.mineral]?.last_step else 0) <= transfer.step
    }

    before = copy masses
  })
}

test "a mineral that runs short takes what it would at a rate that's just enough" (_run: u8) {
  var rules = any_starved_rules()
  rules.temperatures.truncate(2)
  if Sim.below(2) == 1 { rules = assimilating(rules) }
  candidate = rules.candidate(Sim.below(rules.candidate_count()))
  rules.minerals[1].rate = sim.one_of([0.3, 0.9, 1.0])
  starved = History(rules, candidate)

  scarce = rules.minerals[1].contents[0]
  crystal = rules.mixture(candidate)[scarce.component] / scarce.fraction
  share = crystal / (1.0 - (starved.crops[0]?.mass else 0.0))
  degrees = F64(rules.temperatures[0] - rules.temperatures[1])
  rules.minerals[1].rate = 1.0 - (1.0 - share).pow(1.0 / degrees)
  for component, fed in History(rules, candidate).liquids[1] {
    tolerance = 1e-5 * (fed + starved.liquids[0][component])
    expect starved.liquids[1][component].is_near(fed, tolerance)
  }
}

test "with r of 0, a path is exactly what it is without assimilation" (minerals: u8) {
  rules = sim.one_of([any_rules(minerals % 5), any_gentle_rules(minerals % 5)])
  candidate = rules.candidate(Sim.below(rules.candidate_count()))
  expect History(assimilating(rules), candidate) == History(rules, candidate)
}

// Checks each lane's books from the crystals alone, without asking how much wall rock melted.
fn expect_balanced(rules: Rules, candidates: [Candidate]) {
  var settled = List.filled(candidates.size, List.filled(rules.component_count(), 0.0))
  var grown = List.filled(candidates.size, List.filled(rules.temperatures.size, 0.0))
  left = Plan(rules).cool(candidates, rules.temperatures.size, on_transfer: (transfer, taken) => {
    for k in 0..candidates.size {
      settled[k][transfer.component] += F64(taken[k])
      grown[k][transfer.step] += F64(taken[k])
    }
  })

  for k, candidate in candidates {
    end = left.map(stock => F64(stock.held[k]))
    is_solid = F32(end.sum() - end[rules.water()]) < 1e-4
    if is_solid and grown[k].find_last_where(mass => mass > 0.0) is some(last) {
      grown[k][last] = 0.0
    }

    hot_steps = rules.temperatures.count(temperature => temperature >= rules.wall_solidus)
    melted = F64(candidate.r) * grown[k][..hot_steps].sum()
    start = rules.mixture(candidate)
    for index, element in rules.elements {
      supplied = start[index] + melted * element.in_wall
      expect (end[index] + settled[k][index]).is_near(supplied, 1e-6 * supplied + 1e-38)
    }

    expect (end.sum() + settled[k].sum()).is_near(1.0 + melted, 1e-6 * (1.0 + melted))
  }
}

test "liquid and crystals add up to the mixture and the wall rock melted" (minerals: u8) {
  rules = any_assimilating_rules(1 + minerals % 4)
  expect_balanced(
    rules,
    List.filled_by(4, _ => rules.candidate(Sim.below(rules.candidate_count()))),
  )
}

// Each step's wall rock brings too little A to change its last digit, so a plain sum would lose it
// all. At the faster rate, about 95 times the starting mass melts.
test "rounding doesn't build up over a long path with assimilation" {
  rules = rules_file.parse("""
    water 0
    wall 0
    assimilate 0.99
    cool 300 to 0 by 0.1
    element A wt% 60 0.02 1
    element B wt% 30 70 1
    mineral m
      below 3000
      rate {each("0.1", "65")}
      partition A {each("0", "1")} B 1
    """)
  expect_balanced(rules, [rules.candidate(0)])
}

// Scaling leaves some of these a little short of 100 wt%.
test "a wall rock that's listed in full brings no unlisted rock for a mineral to grow from" {
  rules = rules_file.parse("""
    water 0
    wall 0
    assimilate 0.5
    cool 5 to 0 by 1
    element A wt% 50 {each("60.1", "60.2", "60.3", "60.4", "60.5", "60.6", "60.7")} 1
    element B wt% 50 40 1
    mineral steady
      below 3000
      rate 1
      contains A 100
    mineral unlisted
      below 3000
      rate 1
    """)
  expect History(rules, rules.candidate(0)).crops[1] is none
}
