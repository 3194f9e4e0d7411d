// Bounds the liquids of every candidate in a tile, without cooling any. Each lane has one tile.
//
// This is interval arithmetic on `Plan.cool`, including its rounding, so a change to how a crystal
// grows has to be made in both. It follows each component's ratio to the molten rock. Those hardly
// depend on each other, so their bounds stay narrow, as bounds on the masses wouldn't.
import ./cooling { Plan, Recipe }
import ./stock { Row, greater, is_any_positive, lanes, lanes_where, lesser, zeros }
import ./tile { Tile }

// The most that one rounding changes a number by, as a fraction of it.
const rounding: F32 = F32.epsilon() / 2.0

// A crystal can move a ratio by four roundings: of the component and of the rock, both in the real
// cooling and here. The fifth is a margin.
const drift: F32 = 5.0 * rounding

// This is more than all that underflow can lose from a ratio over a path.
const trace_amount: F32 = 1e-30

// The allowances for rounding only hold for steps that take at most this share of the rock, and
// while the bound on the rock is far from underflow.
const max_strain: F32 = 0.25
const min_rock: F32 = 1e-10

// One side of the envelope. It bounds a component's ratio by `amounts[component] / rock`, so that a
// crystal only has to change the rock and the components that it takes.
type Bound { amounts: List<Row>, rock: Row = [1.0; lanes] }

// What scales an amount down or up, by more than the rounding of the sums that went into it.
type Margin { less: F32, more: F32 }

fn Margin.new(plan: Plan) -> Margin {
  error = F32(4 * plan.rules.component_count() + 2 * plan.recipes.size + 24) * rounding
  Margin { less: 1.0 - error, more: 1.0 + error }
}

// Gives `visit` the least and the greatest liquids that each tile can have, at the start and after
// each step in which they change. Returns the lanes where the rules were too extreme to follow,
// whose bounds mean nothing. Any spare lanes repeat the last tile.
//
// A magma that turns solid needs no care, because it keeps a liquid that was already visited.
pub simd fn follow(plan: Plan, tiles: [Tile], visit: fn(Size, [Row], [Row])) -> u32 {
  require 1 <= tiles.size <= lanes

  margin = Margin(plan)
  (start_low, start_high) = mix(plan, tiles, margin)
  var low = start_low, high = start_high, lost: u32 = 0
  var lows = List.filled(plan.wholes.size + 1, zeros), highs = copy lows
  for step, temperature in plan.temperatures {
    if step > 0 {
      var has_grown = false, strain = zeros
      for recipe in plan.recipes {
        (may, must) = switches(recipe, temperature, lows, highs)
        if not is_any_positive(may) { continue }
        has_grown = true
        grow(recipe, may, must, margin, edit low, edit high, edit strain)
      }

      if not has_grown { continue }
      lost |= ~lanes_where(k => (strain[k] <= max_strain) & (high.rock[k] >= min_rock))
      if lost == u32.max_value() { break }
    }

    low.analyze(plan.wholes, margin.less, -trace_amount, edit lows)
    high.analyze(plan.wholes, margin.more, trace_amount, edit highs)
    visit(step, lows, highs)
  }

  lost
}

// Each ratio moves one way with the water or the wall rock, so two corners have its extremes.
fn mix(plan: Plan, tiles: [Tile], margin: Margin) -> (Bound, Bound) {
  rules = plan.rules
  var lows = List.filled(rules.component_count(), zeros), highs = copy lows
  for k in 0..lanes {
    tile = tiles[min(k, tiles.size - 1)]
    first = rules.mixture(rules.candidate(tile.first_number(rules)))
    last = rules.mixture(rules.candidate(tile.last_number(rules)))
    (first_rock, last_rock) = (1.0 - first[rules.water()], 1.0 - last[rules.water()])
    for component in 0..first.size {
      (a, b) = (F32(first[component] / first_rock), F32(last[component] / last_rock))

      // Unlisted rock is what's left after a subtraction, so its error isn't in proportion to it.
      error = if component == rules.unlisted() { rounding } else { trace_amount }
      lows[component][k] = greater(lesser(a, b) * margin.less - error, 0.0)
      highs[component][k] = greater(a, b) * margin.more + error
    }
  }

  (Bound { amounts: lows }, Bound { amounts: highs })
}

inline fn Bound.analyze(self, wholes: [F32], scale: F32, shift: F32, edit liquids: [Row]) {
  require @amounts.size == wholes.size + 2, liquids.size == wholes.size + 1

  var per_rock = zeros, next = zeros
  for k in 0..lanes { per_rock[k] = scale / @rock[k] }
  for element, whole in wholes {
    for k in 0..lanes {
      next[k] = (@amounts[element][k] + shift) * whole * per_rock[k]
    }

    liquids[element] = next
  }

  water = @amounts[wholes.size]
  for k in 0..lanes {
    next[k] = (water[k] + shift) * (100.0 * scale) / (@rock[k] + water[k])
  }

  liquids[wholes.size] = next
}

// Returns 1 in the lanes where the mineral is on for some of the tile's candidates, and then 1 in
// those where it's on for them all. The other lanes have 0.
inline fn switches(recipe: Recipe, temperature: F32, lows: [Row], highs: [Row]) -> (Row, Row) {
  (driest, wettest) = (lows[lows.size - 1], highs[highs.size - 1])
  var may = zeros, must = zeros
  for k in 0..lanes {
    (a, b) = (recipe.onset(driest[k]), recipe.onset(wettest[k]))
    may[k] = if temperature < greater(a, b) { 1.0 } else { 0.0 }
    must[k] = if temperature < lesser(a, b) { 1.0 } else { 0.0 }
  }

  for gate in recipe.gates {
    (low, high) = (lows[gate.component], highs[gate.component])
    for k in 0..lanes {
      (a, b) = (gate.is_open(low[k]), gate.is_open(high[k]))
      may[k] = if a | b { may[k] } else { 0.0 }
      must[k] = if a & b { must[k] } else { 0.0 }
    }
  }

  (may, must)
}

// A crystal that grows at its full rate, as one side of the envelope sees it. These are ratios to
// the rock.
type Crystal {
  wanted: Row,  // The mass that it aims for.
  listed: Row,  // What it takes of the elements.
  water: Row,   // What it takes of the water.
  per_rock: Row,
}

inline fn Bound.crystal(self, recipe: Recipe, scale: F32) -> Crystal {
  water = @amounts.size - 2
  var listed = zeros, fixed: F32 = 0.0, fixed_water: F32 = 0.0, partitioned_water: F32 = 0.0
  for uptake in recipe.fixed {
    if uptake.component == water { fixed_water = uptake.fraction } else { fixed += uptake.fraction }
  }

  for uptake in recipe.partitioned {
    if uptake.component == water {
      partitioned_water = uptake.fraction
      continue
    }

    amount = @amounts[uptake.component]
    for k in 0..lanes { listed[k] = amount[k].mul_add(uptake.fraction, listed[k]) }
  }

  var wanted = zeros, taken_water = zeros, per_rock = zeros
  for k in 0..lanes {
    per_rock[k] = 1.0 / @rock[k]
    wetness = @amounts[water][k] * per_rock[k]
    wanted[k] = wetness.mul_add(recipe.growth * scale, recipe.growth * scale)
    listed[k] = wanted[k].mul_add(fixed, listed[k] * per_rock[k] * scale)
    taken_water[k] = wanted[k].mul_add(fixed_water, wetness * (partitioned_water * scale))
  }

  Crystal { wanted, listed, water: taken_water, per_rock }
}

// Takes one step's crystals from both bounds, and adds the share that they take to `strain`.
//
// Where the mineral may be off, or short of something, it grows at anything from none of its rate
// to all of it. A ratio moves one way as that pace rises, so only the two ends need to be tried.
inline fn grow(
  recipe: Recipe,
  may: Row,
  must: Row,
  margin: Margin,
  edit low: Bound,
  edit high: Bound,
  edit strain: Row,
) {
  least = low.crystal(recipe, margin.less)
  most = high.crystal(recipe, margin.more)
  var supply = [F32.infinity(); lanes]
  for uptake in recipe.fixed {
    amount = low.amounts[uptake.component]
    for k in 0..lanes {
      supply[k] = lesser((amount[k] - trace_amount) * uptake.reciprocal, supply[k])
    }
  }

  // The rock of each bound changes as if the crystal did what's worst for that bound. If it may do
  // the opposite, `boost` and `keep` make up the difference for the components that it takes.
  var boost = zeros, keep = zeros, most_wanted = zeros, least_wanted = zeros
  (water, unlisted) = (low.amounts.size - 2, low.amounts.size - 1)
  (low_unlisted, high_unlisted) = (low.amounts[unlisted], high.amounts[unlisted])
  var next_low = zeros, next_high = zeros
  for k in 0..lanes {
    full = if supply[k] * least.per_rock[k] >= most.wanted[k] { must[k] } else { 0.0 }

    // The rounding of the water that's taken counts too, since unlisted rock makes up for it.
    slack = (high.amounts[water][k] * most.per_rock[k]).mul_add(drift, drift)
    boost[k] = (may[k] - full).mul_add(least.listed[k] - 0.5 * slack, 1.0)
    keep[k] = (full - may[k]).mul_add(most.listed[k] - 0.5 * slack, 1.0 - full)
    most_wanted[k] = may[k] * most.wanted[k] * low.rock[k]
    least_wanted[k] = least.wanted[k] * high.rock[k]

    // Unlisted rock makes up the rest of the crystal, as long as there is any.
    (least_dry, most_dry) = (least.wanted[k] - most.water[k], most.wanted[k] - least.water[k])
    least_rest = greater(least_dry - most.listed[k] - 0.25 * slack, 0.0)
    most_rest = greater(most_dry - least.listed[k] + 0.25 * slack, 0.0)
    next_low[k] = greater((-may[k] * most_rest).mul_add(low.rock[k], low_unlisted[k]), 0.0)
    next_high[k] =
      greater((-full * least_rest).mul_add(high.rock[k], high_unlisted[k]), trace_amount)

    least_loss = loss(least.listed[k], least_dry, low_unlisted[k] * least.per_rock[k])
    most_loss = loss(most.listed[k], most_dry, high_unlisted[k] * most.per_rock[k])
    low.rock[k] = (may[k] * slack - full * least_loss).mul_add(low.rock[k], low.rock[k])
    high.rock[k] = (-may[k] * (most_loss + slack)).mul_add(high.rock[k], high.rock[k])

    // Past too much strain a loss can be negative, which mustn't undo it.
    strain[k] = may[k].mul_add((most_loss + most.water[k]).abs(), strain[k])
  }

  (low.amounts[unlisted], high.amounts[unlisted]) = (next_low, next_high)
  for uptake in recipe.fixed {
    (component, share) = (uptake.component, -uptake.fraction)
    (lows, highs) = (low.amounts[component], high.amounts[component])
    for k in 0..lanes {
      next_low[k] = lowest(lows[k], most_wanted[k].mul_add(share, lows[k]), boost[k])
      next_high[k] = highest(highs[k], least_wanted[k].mul_add(share, highs[k]), keep[k])
    }

    (low.amounts[component], high.amounts[component]) = (next_low, next_high)
  }

  for uptake in recipe.partitioned {
    component = uptake.component
    (most_share, least_share) = (-uptake.fraction * margin.more, -uptake.fraction * margin.less)
    (lows, highs) = (low.amounts[component], high.amounts[component])
    for k in 0..lanes {
      next_low[k] = lowest(lows[k], (may[k] * lows[k]).mul_add(most_share, lows[k]), boost[k])
      next_high[k] = highest(highs[k], highs[k].mul_add(least_share, highs[k]), keep[k])
    }

    (low.amounts[component], high.amounts[component]) = (next_low, next_high)
  }
}

// Returns the share of the rock that a crystal takes. It rises with each argument.
inline fn loss(listed: F32, wanted: F32, unlisted: F32) -> F32 {
  greater(lesser(wanted, listed + unlisted), listed)
}

// `left` is the amount after a crystal that grows at its full rate, here and in `highest`.
inline fn lowest(amount: F32, left: F32, boost: F32) -> F32 {
  greater(lesser(left * boost, amount), 0.0)
}

inline fn highest(amount: F32, left: F32, keep: F32) -> F32 {
  greater(left, amount.mul_add(keep, trace_amount))
}
