// Bounds the liquids of every candidate in a tile, without cooling any. Each lane has one tile.
//
// This is interval arithmetic on `Plan.cool`, including its rounding, so a change to how a crystal
// grows has to be made in both. It follows each component's ratio to the molten rock. Those hardly
// depend on each other, so their bounds stay narrow, as bounds on the masses wouldn't.
part lag

import ./cooling { Plan, Recipe }
import ./rules { Component }
import ./stock { Lane, Row, greater, is_any_positive, lanes, lanes_where, lesser, zeros }
import ./tile { Tile }

// The most that one rounding changes a number by, as a fraction of it.
const rounding: F32 = F32.epsilon() / 2.0

// A crystal can move a ratio by four roundings: of the component and of the rock, both in the real
// cooling and here. The fifth is a margin.
const drift: F32 = 5.0 * rounding

// This is more than all that underflow can lose from a ratio over a path.
const trace_amount: F32 = 1e-30

// The allowances for rounding only hold for steps that take at most this share of the rock, and
// while the bound on the rock is far from underflow.
const max_strain: F32 = 0.25
const min_rock: F32 = 1e-10

// One side of the envelope. It bounds a component's ratio by `amounts[component] / rock`, so that a
// crystal only has to change the rock and the components that it takes.
type Bound { amounts: List<Row>, rock: Row = [1.0; lanes] }

// What scales an amount down or up, by more than the rounding of the sums that went into it.
type Margin { less: F32, more: F32 }

fn Margin.new(plan: Plan) -> Margin {
  error = F32(4 * plan.rules.component_count() + 2 * plan.recipes.size + 24) * rounding
  Margin { less: 1.0 - error, more: 1.0 + error }
}

type Envelope {
  margin: Margin,
  low: Bound,
  high: Bound,
  lows: List<Row>,  // The least liquid at the end of the last step.
  highs: List<Row>,
  lags: List<Lag>,      // By mineral.
  strain: Row = zeros,  // The share of the rock that this step has taken so far.
}

// Gives `visit` the least and the greatest liquids that each tile can have, at the start and after
// each of the first `steps` that changes them. Returns the lanes where the rules were too extreme
// to follow, whose bounds mean nothing. Any spare lanes repeat the last tile.
//
// A magma that turns solid needs no care, because it keeps a liquid that was already visited.
pub simd fn follow(plan: Plan, tiles: [Tile], steps: Size, visit: fn(Size, [Row], [Row])) -> u32 {
  require 1 <= tiles.size <= lanes, 1 <= steps <= plan.temperatures.size

  var envelope = Envelope(plan, tiles), lost: u32 = 0
  for step, temperature in plan.temperatures[..steps] {
    if step > 0 and not envelope.cool(plan, temperature) { continue }
    lost |= envelope.strained_lanes()
    if lost == u32.max_value() { break }

    envelope.low.analyze(plan.wholes, envelope.margin.less, -trace_amount, edit envelope.lows)
    envelope.high.analyze(plan.wholes, envelope.margin.more, trace_amount, edit envelope.highs)
    visit(step, envelope.lows, envelope.highs)
  }

  lost
}

// Takes one step, and returns whether anything may have grown.
inline fn Envelope.cool(edit self, plan: Plan, temperature: F32) -> Bool {
  var has_grown = false
  @strain = zeros
  for mineral, recipe in plan.recipes {
    if temperature >= recipe.hottest { continue }
    on = Switches(recipe, temperature, plan.wholes.size, each => (@lows[each], @highs[each]))
    if not is_any_positive(on.may) { continue }
    has_grown = true
    @grow(mineral, recipe, on, temperature)
  }

  has_grown
}

inline fn Envelope.strained_lanes(self) -> u32 {
  ~lanes_where(k => (@strain[k] <= max_strain) & (@high.rock[k] >= min_rock))
}

// Each ratio moves one way with the water or the wall rock, so two corners have its extremes.
fn Envelope.new(plan: Plan, tiles: [Tile]) -> Envelope {
  (rules, margin) = (plan.rules, Margin(plan))
  var lows = List.filled(rules.component_count(), zeros), highs = copy lows
  for k in 0..lanes {
    tile = tiles[min(k, tiles.size - 1)]
    first = rules.mixture(rules.candidate(tile.first_number(rules)))
    last = rules.mixture(rules.candidate(tile.last_number(rules)))
    (first_rock, last_rock) = (1.0 - first[rules.water()], 1.0 - last[rules.water()])
    for component in 0..first.size {
      (a, b) = (F32(first[component] / first_rock), F32(last[component] / last_rock))

      // Unlisted rock is what's left after a subtraction, so its error isn't in proportion to it.
      error = if component == rules.unlisted() { rounding } else { trace_amount }
      lows[component][k] = greater(lesser(a, b) * margin.less - error, 0.0)
      highs[component][k] = greater(a, b) * margin.more + error
    }
  }

  liquids = List.filled(plan.wholes.size + 1, zeros)

  Envelope {
    margin,
    low: Bound { amounts: lows },
    high: Bound { amounts: highs },
    lows: liquids,
    highs: liquids,
    lags: plan.recipes.map(recipe => Lag(recipe, liquids.size, margin)),
  }
}

inline fn Bound.analyze(self, wholes: [F32], scale: F32, shift: F32, edit liquids: [Row]) {
  require @amounts.size == wholes.size + 2, liquids.size == wholes.size + 1

  var per_rock = zeros, next = zeros
  for k in 0..lanes { per_rock[k] = scale / @rock[k] }
  for element, whole in wholes {
    for k in 0..lanes {
      next[k] = (@amounts[element][k] + shift) * whole * per_rock[k]
    }

    liquids[element] = next
  }

  water = @amounts[wholes.size]
  for k in 0..lanes {
    next[k] = (water[k] + shift) * (100.0 * scale) / (@rock[k] + water[k])
  }

  liquids[wholes.size] = next
}

// These are 1 in the lanes where a mineral is on for some of a tile's candidates, and for them all.
// The other lanes have 0.
type Switches { may: Row, must: Row }

// `span` gives the least and the greatest concentration of a component.
inline fn Switches.new(
  recipe: Recipe,
  temperature: F32,
  water: Component,
  span: fn(Component) -> (Row, Row),
) -> Switches {
  (driest, wettest) = span(water)
  var may = zeros, must = zeros
  for k in 0..lanes {
    (a, b) = (recipe.onset(driest[k]), recipe.onset(wettest[k]))
    may[k] = if temperature < greater(a, b) { 1.0 } else { 0.0 }
    must[k] = if temperature < lesser(a, b) { 1.0 } else { 0.0 }
  }

  for gate in recipe.gates {
    (low, high) = span(gate.component)
    for k in 0..lanes {
      (a, b) = (gate.is_open(low[k]), gate.is_open(high[k]))
      may[k] = if a | b { may[k] } else { 0.0 }
      must[k] = if a & b { must[k] } else { 0.0 }
    }
  }

  Switches { may, must }
}

// The least or the most that a crystal takes at its full rate. These are ratios to the rock.
type Crystal {
  wanted: Row,  // The mass that it aims for.
  listed: Row,  // What it takes of the elements.
  water: Row,
  per_rock: Row,
}

inline fn Bound.crystal(self, recipe: Recipe, scale: F32) -> Crystal {
  water = @amounts.size - 2
  var listed = zeros, fixed: F32 = 0.0, fixed_water: F32 = 0.0, partitioned_water: F32 = 0.0
  for uptake in recipe.fixed {
    if uptake.component == water { fixed_water = uptake.fraction } else { fixed += uptake.fraction }
  }

  for uptake in recipe.partitioned {
    if uptake.component == water {
      partitioned_water = uptake.fraction
      continue
    }

    amount = @amounts[uptake.component]
    for k in 0..lanes { listed[k] = amount[k].mul_add(uptake.fraction, listed[k]) }
  }

  var wanted = zeros, taken_water = zeros, per_rock = zeros
  for k in 0..lanes {
    per_rock[k] = 1.0 / @rock[k]
    wetness = @amounts[water][k] * per_rock[k]
    wanted[k] = wetness.mul_add(recipe.growth * scale, recipe.growth * scale)
    listed[k] = wanted[k].mul_add(fixed, listed[k] * per_rock[k] * scale)
    taken_water[k] = wanted[k].mul_add(fixed_water, wetness * (partitioned_water * scale))
  }

  Crystal { wanted, listed, water: taken_water, per_rock }
}

// Returns the most crystal that the scarcest of its fixed contents is sure to be enough for.
inline fn Bound.supply(self, recipe: Recipe, per_rock: Row) -> Row {
  var supply = [F32.infinity(); lanes]
  for uptake in recipe.fixed {
    amount = @amounts[uptake.component]
    for k in 0..lanes {
      supply[k] = lesser((amount[k] - trace_amount) * uptake.reciprocal, supply[k])
    }
  }

  for k in 0..lanes { supply[k] *= per_rock[k] }
  supply
}

// Takes one step's crystals from both bounds, and adds the share that they take to `strain`.
//
// Where the mineral may be off, or short of something, it grows at anything from none of its rate
// to all of it. A ratio moves one way as that pace rises, so only the two ends need to be tried.
inline fn Envelope.grow(edit self, mineral: Size, recipe: Recipe, on: Switches, temperature: F32) {
  least = @low.crystal(recipe, @margin.less)
  most = @high.crystal(recipe, @margin.more)
  supply = @low.supply(recipe, least.per_rock)

  var may = on.may, full = zeros, slack = zeros, least_loss = zeros, most_loss = zeros
  (water, unlisted) = (@low.amounts.size - 2, @low.amounts.size - 1)
  (low_unlisted, high_unlisted) = (@low.amounts[unlisted], @high.amounts[unlisted])
  var next_low = zeros, next_high = zeros
  for k in 0..lanes {
    full[k] = if supply[k] >= most.wanted[k] { on.must[k] } else { 0.0 }

    // The rounding of the water that's taken counts too, since unlisted rock makes up for it.
    slack[k] = (@high.amounts[water][k] * most.per_rock[k]).mul_add(drift, drift)

    // Unlisted rock makes up the rest of the crystal, as long as there is any.
    (least_dry, most_dry) = (least.wanted[k] - most.water[k], most.wanted[k] - least.water[k])
    least_rest = greater(least_dry - most.listed[k] - 0.25 * slack[k], 0.0)
    most_rest = greater(most_dry - least.listed[k] + 0.25 * slack[k], 0.0)
    next_low[k] = greater((-may[k] * most_rest).mul_add(@low.rock[k], low_unlisted[k]), 0.0)
    next_high[k] =
      greater((-full[k] * least_rest).mul_add(@high.rock[k], high_unlisted[k]), trace_amount)

    least_loss[k] = loss(least.listed[k], least_dry, low_unlisted[k] * least.per_rock[k]) - slack[k]
    most_loss[k] = loss(most.listed[k], most_dry, high_unlisted[k] * most.per_rock[k]) + slack[k]

    // Past too much strain a loss can be negative, which mustn't undo it.
    @strain[k] = may[k].mul_add((most_loss[k] + most.water[k]).abs(), @strain[k])
  }

  (@low.amounts[unlisted], @high.amounts[unlisted]) = (next_low, next_high)
  if lanes_where(k => full[k] < may[k]) == 0 {
    for k in 0..lanes {
      (next_low[k], next_high[k]) = (full[k] * most.wanted[k], full[k] * least.wanted[k])
    }

    @low.withdraw(
      recipe,
      full,
      next_low,
      least_loss,
      @margin.more,
      (_, _, left) => greater(left, 0.0),
    )
    @high.withdraw(
      recipe,
      full,
      next_high,
      most_loss,
      @margin.less,
      (_, _, left) => greater(left, trace_amount),
    )
    return
  }

  // A lag is only kept where there's enough of everything for all the steps in it, and a few more.
  edit lag = @lags[mineral]
  var can_lag = zeros
  for k in 0..lanes {
    is_ample = supply[k] >= (lag.steps[k] + 4.0) * most.wanted[k]
    can_lag[k] = if is_ample { may[k] - full[k] } else { 0.0 }
    lag.steps[k] *= can_lag[k]
  }

  ahead = Switches(recipe, temperature, water, each => lag.span(:ahead, each, @lows, @highs))
  behind = Switches(recipe, temperature, water, each => lag.span(:behind, each, @lows, @highs))
  lag.low.update(recipe, :low, lag.steps, can_lag, most.wanted, least_loss, edit @low, edit @strain)
  lag.high.update(
    recipe,
    :high,
    lag.steps,
    can_lag,
    least.wanted,
    most_loss,
    edit @high,
    edit @strain,
  )

  // The rock of each bound changes as if the crystal did what's worst for that bound. If it may do
  // the opposite, `boost` and `keep` make up the difference for the components that it takes.
  var boost = zeros, keep = zeros
  for k in 0..lanes {
    may[k] = lesser(ahead.may[k], may[k])
    full[k] = greater(behind.must[k] * can_lag[k] * may[k], full[k])
    doubt = may[k] - full[k]
    lag.steps[k] += doubt * can_lag[k]
    boost[k] = doubt.mul_add(least.listed[k] - 0.5 * slack[k], 1.0)
    keep[k] = doubt * (1.0 - (most.listed[k] - 0.5 * slack[k]))
    least_loss[k] = if doubt > 0.0 { -slack[k] } else { least_loss[k] }
    (next_low[k], next_high[k]) = (may[k] * most.wanted[k], may[k] * least.wanted[k])
  }

  @low.withdraw(recipe, may, next_low, least_loss, @margin.more, (k, amount, left) => {
    greater(lesser(left * boost[k], amount), 0.0)
  })

  @high.withdraw(recipe, may, next_high, most_loss, @margin.less, (k, amount, left) => {
    greater(left, amount.mul_add(keep[k], trace_amount))
  })
}

// Returns the share of the rock that a crystal takes. It rises with each argument.
inline fn loss(listed: F32, wanted: F32, unlisted: F32) -> F32 {
  greater(lesser(wanted, listed + unlisted), listed)
}

// Takes a whole crystal from the lanes where `on` is 1. `settle` gets a lane's amount before and
// after that, and returns the one to keep.
inline fn Bound.withdraw(
  edit self,
  recipe: Recipe,
  on: Row,
  wanted: Row,
  rock_loss: Row,
  scale: F32,
  settle: fn(Lane, F32, F32) -> F32,
) {
  var crystal = zeros, next = zeros
  for k in 0..lanes {
    crystal[k] = wanted[k] * @rock[k]
    @rock[k] = (-on[k] * rock_loss[k]).mul_add(@rock[k], @rock[k])
  }

  for uptake in recipe.fixed {
    amount = @amounts[uptake.component]
    for k in 0..lanes {
      next[k] = settle(k, amount[k], crystal[k].mul_add(-uptake.fraction, amount[k]))
    }

    @amounts[uptake.component] = next
  }

  for uptake in recipe.partitioned {
    (amount, share) = (@amounts[uptake.component], -uptake.fraction * scale)
    for k in 0..lanes {
      next[k] = settle(k, amount[k], (on[k] * amount[k]).mul_add(share, amount[k]))
    }

    @amounts[uptake.component] = next
  }
}
