// Fractional crystallization and assimilation, with one candidate in each lane of a vector.
// A change to how a crystal grows has to be made in envelope.stet and totals.stet too.
import ./rules { Candidate, Component, Mineral, Rules }
import ./stock {
  Deposit, Row, Stock, entries_per_deposit, greater, is_any_positive, lanes, lanes_where, lesser,
  mass_is_conserved, max_entries, zeros,
}

// A magma with less molten rock than this, as a fraction of its starting mass, is solid.
const min_melt: F32 = 1e-4

// This is more than any concentration in a liquid, even after rounding.
pub const max_concentration: F32 = 1e11

// Every concentration is a number. One that wasn't would seem to be near any sample.
pub spec fn is_sane(liquids: [Row]) -> Bool {
  every row in liquids {
    every k in 0..lanes { 0.0 <= row[k] <= max_concentration }
  }
}

// A threshold, which is met if `sign * concentration > signed_level`.
pub data Gate { component: Component, sign: F32, signed_level: F32 }

pub inline fn Gate.is_open(self, concentration: F32) -> Bool {
  @sign * concentration > @signed_level
}

// `fraction` is of the crystal's mass.
pub data FixedUptake { component: Component, fraction: F32, reciprocal: F32 }

// `fraction` is of what the liquid holds, for a step in which the crystal grows at its full rate.
pub data PartitionedUptake { component: Component, coefficient: F32, fraction: F32 }

// A mineral's rules, worked out for one step of cooling.
pub data Recipe {
  forms_below: F32,
  shift_per_water: F32,
  hottest: F32,  // It can't form at this temperature or above, whatever the water.
  growth: F32,   // The fraction of the liquid that crystallizes.
  gates: List<Gate>,
  fixed: List<FixedUptake>,
  partitioned: List<PartitionedUptake>,
}

fn Recipe.new(mineral: Mineral, degrees: F64) -> Recipe {
  remaining = (1.0 - mineral.rate).pow(degrees)
  gates = mineral.thresholds.map(threshold => {
    sign: F32 = if threshold.side is :above { 1.0 } else { -1.0 }
    Gate { component: threshold.component, sign, signed_level: sign * F32(threshold.level) }
  })

  fixed = mineral.contents.filter_map(content => {
    if content.is_negligible() { return none }
    fraction = F32(content.fraction)
    some(FixedUptake { component: content.component, fraction, reciprocal: 1.0 / fraction })
  })

  // This is Rayleigh's law, which holds however large the step or the coefficient is.
  partitioned = mineral.partitions.map(partition => PartitionedUptake {
    component: partition.component,
    coefficient: F32(partition.coefficient),
    fraction: F32(1.0 - remaining.pow(partition.coefficient)),
  })

  (forms_below, shift_per_water) = (F32(mineral.forms_below), F32(mineral.shift_per_water))

  Recipe {
    forms_below,
    shift_per_water,
    hottest: forms_below + max(shift_per_water, 0.0) * 101.0,  // Rounding can take water past 100%.
    growth: F32(1.0 - remaining),
    gates,
    fixed,
    partitioned,
  }
}

// Returns the temperature that it forms below, in a liquid with this wt% of water.
pub inline fn Recipe.onset(self, water: F32) -> F32 { @forms_below + @shift_per_water * water }

// The rules, in the form that the hot loop reads.
pub type Plan {
  pub readonly rules: Rules,
  pub readonly recipes: List<Recipe>,
  pub readonly temperatures: List<F32>,
  pub readonly wholes: List<F32>,     // What turns each element's fraction into its own unit.
  pub readonly wall_rock: List<F32>,  // Each component's fraction of it.
  pub readonly melting_steps: Size,   // Wall rock can only melt at steps before this one.
}
  claim every whole in @wholes { 0.0 <= whole <= 1e6 }

pub fn Plan.new(rules: Rules) -> Plan {
  degrees = rules.degrees_per_step()
  can_melt = rules.r_values.any(r => r > 0)

  Plan {
    rules,
    recipes: rules.minerals.map(mineral => Recipe(mineral, degrees)),
    temperatures: rules.temperatures.map(temperature => F32(F64(temperature))),
    wholes: rules.elements.map(element => F32(element.unit.whole)),
    wall_rock: rules.wall_rock().map(fraction => F32(fraction)),
    melting_steps: rules.temperatures.count(each => can_melt and each >= rules.wall_solidus),
  }
}

// The most times that one step's crystals draw on a component.
pub spec fn draws_per_step(recipes: [Recipe]) -> Int {
  claim result >= 0

  recipes.sum(recipe => recipe.fixed.size + recipe.partitioned.size + 1)
}

// Each stock's books open with that component's mass in the lane's candidate.
pub spec fn starts_from(stocks: [Stock], rules: Rules, candidates: [Candidate]) -> Bool {
  stocks.size == rules.component_count() and every component, stock in stocks {
    every k in 0..min(candidates.size, lanes) {
      is_starting_mass(stock.start[k], rules, candidates[k], component)
    }
  }
}

pub spec fn is_starting_mass(
  held: F32,
  rules: Rules,
  candidate: Candidate,
  component: Int,
) -> Bool {
  rules.mixture(candidate).get(component) is some(mass) and identical(held, F32(mass))
}

// All the stocks were given the same masses of wall rock, each with its own fraction of that rock.
pub spec fn share_wall_rock(stocks: [Stock], wall_rock: [F32]) -> Bool {
  every component, stock in stocks {
    stock.deposits.size == stocks[0].deposits.size and every i, deposit in stock.deposits {
      identical(deposit.melted, stocks[0].deposits[i].melted)
        and component < wall_rock.size
        and identical(deposit.fraction, wall_rock[component])
    }
  }
}

// The same books, with at most this many more entries in each.
spec fn carries_on(before: [Stock], after: [Stock], entries: Int) -> Bool {
  after.size == before.size and every i, stock in after {
    identical(stock.start, before[i].start) and stock.entries() <= before[i].entries() + entries
  }
}

// Those entries are all withdrawals.
spec fn draws_on(before: [Stock], after: [Stock], draws: Int) -> Bool {
  carries_on(before, after, draws)
    and every i, stock in after { identical(stock.deposits, before[i].deposits) }
}

// The most entries that this many steps make in a stock's books.
pub spec fn Plan.entries(self, steps: Int) -> Int {
  steps * draws_per_step(@recipes) + min(steps, @melting_steps) * entries_per_deposit
}

// A step at which a mineral was on, even if it took nothing.
pub data Turn { step: Size, mineral: Size }

// Says where a mass went, when a crystal takes it from the liquid.
pub data Transfer { step: Size, mineral: Size, component: Component }

// The mass of a component that the liquid held before a step's wall rock melted, and after.
pub data Gain { step: Size, component: Component, before: Row, after: Row }

// Cools the candidates through the first `steps` temperatures, and returns what's left of them. Any
// spare lanes repeat the last candidate.
//
// A caller names the events that it watches. Within a step, they come in this order:
// - `on_turn` gets each mineral that's on in some lane.
// - `on_transfer` gets each mass that this mineral takes.
// - `on_melt` gets the step, and the mass of wall rock that its crystals melt.
// - `on_gain` gets what that wall rock does to each component.
// - `on_liquids` gets the step and its liquids, at the start and whenever a mineral had a turn. A
//   liquid is each element's concentration in its own unit, leaving out water as a lava does, and
//   then the water in wt% of the whole liquid.
pub simd fn Plan.cool(
  self,
  candidates: [Candidate],
  steps: Size,
  on_turn: fn(Turn) = ignore_turn,
  on_transfer: fn(Transfer, Row) = ignore_transfer,
  on_melt: fn(Size, Row) = ignore_melt,
  on_gain: fn(Gain) = ignore_gain,
  on_liquids: fn(Size, [Row]) = ignore_liquids,
) -> List<Stock> {
  require 1 <= candidates.size <= lanes, 1 <= steps <= @temperatures.size

  // No element is made or lost, in any lane, over the whole path.
  claim starts_from(result, @rules, candidates) and share_wall_rock(result, @wall_rock)
  claim if @entries(steps) <= max_entries {
    every stock in result {
      every k in 0..lanes { stock.is_conserved(k) }
    }
  }

  var stocks = mix(@rules, candidates)
  spec mixed = stocks
  r = if @melting_steps > 0 { r_values(candidates) } else { zeros }
  var liquids = List.filled(@wholes.size + 1, zeros), mass = zeros
  for step, temperature in @temperatures[..steps] {
    invariant carries_on(mixed, stocks, @entries(step))
    invariant share_wall_rock(stocks, @wall_rock)

    // The search's proof relies on this of each liquid that `on_liquids` gets.
    invariant is_sane(liquids)

    if step > 0 {
      var has_grown = false, crystals = zeros
      spec before = stocks
      for mineral, recipe in @recipes {
        invariant draws_on(before, stocks, draws_per_step(@recipes[..mineral]))

        if temperature >= recipe.hottest { continue }
        wanted = recipe.wanted_growth(temperature, liquids, mass)
        if not is_any_positive(wanted) { continue }
        has_grown = true
        on_turn(Turn { step, mineral })
        grown = recipe.grow(edit stocks, mass, wanted, (component, taken) => {
          on_transfer(Transfer { step, mineral, component }, taken)
        })

        for k in 0..lanes {
          mass[k] = greater(mass[k] - grown[k], 0.0)
          crystals[k] += grown[k]
        }
      }

      if not has_grown { continue }
      if step < @melting_steps {
        melted = wall_to_melt(stocks, r, crystals)
        on_melt(step, melted)
        melt_wall(edit stocks, @wall_rock, melted, (component, held, now_held) => {
          on_gain(Gain { step, component, before: held, after: now_held })
        })
      }
    }

    mass = analyze(stocks, @wholes, edit liquids)
    on_liquids(step, liquids)
  }

  prove every stock in stocks {
    every k in 0..lanes {
      if stock.entries() <= max_entries { stock.is_conserved(k) }
    }
  } by {
    mass_is_conserved(stock, k)
  }

  stocks
}

pub inline fn ignore_turn(_turn: Turn) {}
pub inline fn ignore_transfer(_transfer: Transfer, _taken: Row) {}
pub inline fn ignore_melt(_step: Size, _melted: Row) {}
pub inline fn ignore_gain(_gain: Gain) {}
pub inline fn ignore_liquids(_step: Size, _liquids: [Row]) {}

inline fn mix(rules: Rules, candidates: [Candidate]) -> List<Stock> {
  claim starts_from(result, rules, candidates)
  claim every stock in result { stock.withdrawals.is_empty() and stock.deposits.is_empty() }

  var rows = List.filled(rules.component_count(), zeros)
  for k in 0..lanes {
    invariant every component, row in rows {
      every j in 0..min(k, candidates.size) {
        is_starting_mass(row[j], rules, candidates[j], component)
      }
    }

    masses = rules.mixture(candidates[min(k, candidates.size - 1)])
    for component, mass in masses { rows[component][k] = F32(mass) }
  }

  rows.map(row => Stock(row))
}

inline fn r_values(candidates: [Candidate]) -> Row {
  var r = zeros
  for k in 0..lanes { r[k] = F32(F64(candidates[min(k, candidates.size - 1)].r)) }
  r
}

// Returns the mass of wall rock that a step's crystals melt. It's none where they've left the magma
// solid.
inline fn wall_to_melt(stocks: [Stock], r: Row, crystals: Row) -> Row {
  claim every k in 0..lanes { 0.0 <= result[k] <= 1.0 }

  rock = molten_rock(stocks)
  var melted = zeros
  for k in 0..lanes {
    melted[k] = if rock[k] >= min_melt { r[k] * crystals[k] } else { 0.0 }
  }

  if lanes_where(k => (melted[k] >= 0.0) & (melted[k] <= 1.0)) != u32.max_value() {
    panic("a step melts less than the starting mass")
  }

  melted
}

inline fn melt_wall(
  edit stocks: [Stock],
  wall_rock: [F32],
  melted: Row,
  record: fn(Component, Row, Row),
) {
  require wall_rock.size == stocks.size
  proved require every k in 0..lanes { 0.0 <= melted[k] <= 1.0 }

  claim carries_on(old stocks, stocks, entries_per_deposit)
  claim if share_wall_rock(old stocks, wall_rock) { share_wall_rock(stocks, wall_rock) }

  for component, fraction in wall_rock {
    edit stock = stocks[component]
    held = stock.held
    stock.deposit(melted, fraction)
    record(component, held, stock.held)
  }
}

// Returns the mass of each liquid without its water.
inline fn molten_rock(stocks: [Stock]) -> Row {
  water = stocks.size - 2
  var rock = stocks[water + 1].held
  for element in 0..water {
    for k in 0..lanes { rock[k] += stocks[element].held[k] }
  }

  rock
}

// Writes the liquids' concentrations, and returns their masses. A lane that has turned solid has
// no mass for minerals to grow from, and keeps its previous liquid, so no sample is placed there.
inline fn analyze(stocks: [Stock], wholes: [F32], edit liquids: [Row]) -> Row {
  require stocks.size == wholes.size + 2, liquids.size == wholes.size + 1

  claim if is_sane(old liquids) and every whole in wholes { 0.0 <= whole <= 1e6 } {
    is_sane(liquids)
  }

  spec was_sane = is_sane(liquids) and every whole in wholes { 0.0 <= whole <= 1e6 }
  water = wholes.size
  rock = molten_rock(stocks)
  var per_rock = zeros, mass = zeros, next = zeros
  for k in 0..lanes { per_rock[k] = 1.0 / rock[k] }
  prove every k in 0..lanes { identical(per_rock[k], 1.0 / rock[k]) }
  for element, whole in wholes {
    invariant if was_sane { is_sane(liquids) }

    for k in 0..lanes {
      invariant if was_sane {
        every j in 0..k { 0.0 <= next[j] <= max_concentration }
      }

      proof reciprocal_is_bounded(rock[k])
      prove if rock[k] >= min_melt { 0.0 <= per_rock[k] <= 2e4 }
      concentration = stocks[element].held[k] * whole * per_rock[k]
      next[k] = if rock[k] >= min_melt { concentration } else { liquids[element][k] }
    }

    liquids[element] = next
  }

  for k in 0..lanes {
    invariant if was_sane {
      every j in 0..k { 0.0 <= next[j] <= max_concentration }
    }

    total = rock[k] + stocks[water].held[k]
    concentration = stocks[water].held[k] * 100.0 / total
    next[k] = if rock[k] >= min_melt { concentration } else { liquids[water][k] }
    mass[k] = if rock[k] >= min_melt { total } else { 0.0 }
  }

  liquids[water] = next
  mass
}

// Without this lemma, the proof of `analyze` takes a long search.
proof fn reciprocal_is_bounded(rock: F32) {
  claim if rock >= min_melt { 0.0 <= 1.0 / rock <= 2e4 }
}

// Returns the mass of crystals that each lane would grow if nothing ran short. It's zero in the
// lanes where the mineral is switched off.
inline fn Recipe.wanted_growth(self, temperature: F32, liquids: [Row], mass: Row) -> Row {
  water = liquids[liquids.size - 1]
  var wanted = zeros
  for k in 0..lanes {
    is_cool_enough = temperature < @onset(water[k])
    wanted[k] = if is_cool_enough { @growth * mass[k] } else { 0.0 }
  }

  for gate in @gates {
    concentration = liquids[gate.component]
    for k in 0..lanes {
      wanted[k] = if gate.is_open(concentration[k]) { wanted[k] } else { 0.0 }
    }
  }

  wanted
}

// The scarcest of the fixed contents limits the whole crystal, so that it keeps its makeup.
inline fn Recipe.possible_growth(self, stocks: [Stock], wanted: Row) -> Row {
  var possible = wanted
  for uptake in @fixed {
    held = stocks[uptake.component].held
    for k in 0..lanes {
      possible[k] = lesser(held[k] * uptake.reciprocal, possible[k])
    }
  }

  possible
}

// A crystal counts as whole from this share of what it wanted, since the rest may only be rounding.
// If it wants all of the liquid, Rayleigh's law would make far more of so small a cut.
pub const nearly_whole: F32 = 0.999999

// How far a crystal grows in each lane.
type Pace {
  full: Row,      // This is 1 where it grows at its full rate, and otherwise 0.
  log_left: Row,  // Where it's cut short, the logarithm of the share of the liquid that it leaves.
  is_any_cut: Bool,
}

// Logarithms and powers are slow, so they're left out unless some lane grows part of its crystal.
inline fn Pace.new(mass: Row, wanted: Row, possible: Row) -> Pace {
  var full = zeros, cut = zeros, log_left = zeros
  for k in 0..lanes {
    is_whole = (wanted[k] > 0.0) & (possible[k] >= wanted[k] * nearly_whole)
    full[k] = if is_whole { 1.0 } else { 0.0 }
    cut[k] = if is_whole { 0.0 } else { possible[k] }
  }

  is_any_cut = is_any_positive(cut)
  if is_any_cut {
    for k in 0..lanes {
      log_left[k] = if cut[k] > 0.0 { (-cut[k] / mass[k]).log1p() } else { 0.0 }
    }
  }

  Pace { full, log_left, is_any_cut }
}

// Returns the share of a component that Rayleigh's law gives to each lane's crystal.
inline fn Pace.share(self, uptake: PartitionedUptake) -> Row {
  var share = zeros
  for k in 0..lanes { share[k] = uptake.fraction * @full[k] }
  if @is_any_cut {
    for k in 0..lanes { share[k] -= (uptake.coefficient * @log_left[k]).expm1() }
  }

  share
}

// Takes one step's crystals out of a liquid of this mass, and returns their mass.
inline fn Recipe.grow(
  self,
  edit stocks: [Stock],
  mass: Row,
  wanted: Row,
  record: fn(Component, Row),
) -> Row {
  claim draws_on(old stocks, stocks, @fixed.size + @partitioned.size + 1)

  possible = @possible_growth(stocks, wanted)
  pace = Pace(mass, wanted, possible)
  var grown = zeros, request = zeros

  // What limits it is taken whole, or rounding would leave a trace for minerals to grow from.
  for uptake in @fixed {
    edit stock = stocks[uptake.component]
    for k in 0..lanes {
      is_limiting = stock.held[k] * uptake.reciprocal <= possible[k]
      request[k] = if is_limiting { stock.held[k] } else { possible[k] * uptake.fraction }
    }

    record(uptake.component, settle(edit stock, request, edit grown))
  }

  for done, uptake in @partitioned {
    invariant draws_on(old stocks, stocks, @fixed.size + done)

    edit stock = stocks[uptake.component]
    share = pace.share(uptake)
    for k in 0..lanes { request[k] = stock.held[k] * share[k] }
    record(uptake.component, settle(edit stock, request, edit grown))
  }

  // Unlisted rock makes up the rest of the crystal, as long as there is any.
  unlisted = stocks.size - 1
  for k in 0..lanes { request[k] = possible[k] - grown[k] }
  record(unlisted, settle(edit stocks[unlisted], request, edit grown))
  grown
}

inline fn settle(edit stock: Stock, request: Row, edit grown: Row) -> Row {
  taken = stock.withdraw(request)
  for k in 0..lanes { grown[k] += taken[k] }
  taken
}
