// Bounds the liquids of every candidate in a tile, without cooling any. Each lane has one tile.
//
// This is interval arithmetic on `Plan.cool`, including its rounding. It follows each component's
// ratio to the molten rock. Those hardly depend on each other, so their bounds stay narrow, as
// bounds on the masses wouldn't.
//
// A change to how a crystal grows has to be made in three places: in cooling.stet, here (mostly in
// growing.stet and bound.stet), and in totals.stet.
part bound, growing, lag, melting

import ./cooling { Plan, Recipe }
import ./rules { Component }
import ./stock { Lane, Row, greater, is_any_positive, lanes, lanes_where, lesser, zeros }
import ./tile { Tile }

// The most that one rounding changes a number by, as a fraction of it.
const rounding: F32 = F32.epsilon() / 2.0

// A crystal can move a ratio by four roundings: of the component and of the rock, both in the real
// cooling and here. The fifth is a margin.
const drift: F32 = 5.0 * rounding

// This is more than all that underflow can lose from a ratio over a path.
const trace_amount: F32 = 1e-30

// The allowances for rounding only hold for steps that take at most this share of the rock, and
// while the bound on the rock is far from underflow.
const max_strain: F32 = 0.25
const min_rock: F32 = 1e-10

// What scales an amount down or up, by more than the rounding of the sums that went into it.
type Margin { less: F32, more: F32 }

fn Margin.new(plan: Plan) -> Margin {
  error = F32(4 * plan.rules.component_count() + 2 * plan.recipes.size + 24) * rounding
  Margin { less: 1.0 - error, more: 1.0 + error }
}

type Envelope {
  margin: Margin,
  low: Bound,
  high: Bound,
  lows: List<Row>,      // The least liquid at the end of the last step.
  highs: List<Row>,     // And the greatest.
  lags: List<Lag>,      // By mineral.
  strain: Row = zeros,  // The share of the rock that this step has taken so far.
  least_melt: Melt,
  most_melt: Melt,
  pending: List<Row>,  // More than each stock has pending, on the scale of the high bound.
}

// Gives `visit` the least and the greatest liquids that each tile can have, at the start and after
// each of the first `steps` that changes them. Returns the lanes where the rules were too extreme
// to follow, whose bounds mean nothing. Any spare lanes repeat the last tile.
//
// A magma that turns solid needs no care, because it keeps a liquid that was already visited.
pub simd fn follow(plan: Plan, tiles: [Tile], steps: Size, visit: fn(Size, [Row], [Row])) -> u32 {
  require 1 <= tiles.size <= lanes, 1 <= steps <= plan.temperatures.size

  var envelope = Envelope(plan, tiles), lost: u32 = 0
  for step in 0..steps {
    if step > 0 and not envelope.cool(plan, step) { continue }
    lost |= envelope.strained_lanes()
    if lost == u32.max_value() { break }

    envelope.low.analyze(plan.wholes, envelope.margin.less, -trace_amount, edit envelope.lows)
    envelope.high.analyze(plan.wholes, envelope.margin.more, trace_amount, edit envelope.highs)
    visit(step, envelope.lows, envelope.highs)
  }

  lost
}

// Takes one step, and returns whether anything may have grown.
inline fn Envelope.cool(edit self, plan: Plan, step: Size) -> Bool {
  (temperature, is_melting) = (plan.temperatures[step], step < plan.melting_steps)
  var has_grown = false
  @strain = zeros
  for mineral, recipe in plan.recipes {
    if temperature >= recipe.hottest { continue }
    on = Switches(recipe, temperature, plan.wholes.size, each => (@lows[each], @highs[each]))
    if not is_any_positive(on.may) { continue }
    has_grown = true
    @grow(mineral, recipe, on, temperature, is_melting)
  }

  if has_grown and is_melting { @melt_wall(plan.wall_rock) }
  has_grown
}

inline fn Envelope.strained_lanes(self) -> u32 {
  ~lanes_where(k => (@strain[k] <= max_strain) & (@high.rock[k] >= min_rock))
}

// Each ratio moves one way with the water or the wall rock, so two corners have its extremes.
fn Envelope.new(plan: Plan, tiles: [Tile]) -> Envelope {
  (rules, margin) = (plan.rules, Margin(plan))
  var lows = List.filled(rules.component_count(), zeros), highs = copy lows
  var least_melt = Melt {}, most_melt = Melt {}
  for k in 0..lanes {
    tile = tiles[min(k, tiles.size - 1)]
    corners = (rules.candidate(tile.first_number(rules)), rules.candidate(tile.last_number(rules)))
    (least_melt.r[k], most_melt.r[k]) = (F32(F64(corners.0.r)), F32(F64(corners.1.r)))
    (first, last) = (rules.mixture(corners.0), rules.mixture(corners.1))
    (first_rock, last_rock) = (1.0 - first[rules.water()], 1.0 - last[rules.water()])
    for component in 0..first.size {
      (a, b) = (F32(first[component] / first_rock), F32(last[component] / last_rock))

      // Unlisted rock is what's left after a subtraction, so its error isn't in proportion to it.
      error = if component == rules.unlisted() { rounding } else { trace_amount }
      lows[component][k] = greater(lesser(a, b) * margin.less - error, 0.0)
      highs[component][k] = greater(a, b) * margin.more + error
    }
  }

  liquids = List.filled(plan.wholes.size + 1, zeros)

  Envelope {
    margin,
    low: Bound { amounts: lows },
    high: Bound { amounts: highs },
    lows: liquids,
    highs: liquids,
    lags: plan.recipes.map(recipe => Lag(recipe, liquids.size, margin)),
    least_melt,
    most_melt,
    pending: List.filled(rules.component_count(), zeros),
  }
}

// These are 1 in the lanes where a mineral is on for some of a tile's candidates, and for them all.
// The other lanes have 0.
type Switches { may: Row, must: Row }

inline fn Switches.has_doubt(self) -> Bool { lanes_where(k => @must[k] < @may[k]) != 0 }

// `span` gives the least and the greatest concentration of a component.
inline fn Switches.new(
  recipe: Recipe,
  temperature: F32,
  water: Component,
  span: fn(Component) -> (Row, Row),
) -> Switches {
  (driest, wettest) = span(water)
  var may = zeros, must = zeros
  for k in 0..lanes {
    (a, b) = (recipe.onset(driest[k]), recipe.onset(wettest[k]))
    may[k] = if temperature < greater(a, b) { 1.0 } else { 0.0 }
    must[k] = if temperature < lesser(a, b) { 1.0 } else { 0.0 }
  }

  for gate in recipe.gates {
    (low, high) = span(gate.component)
    for k in 0..lanes {
      (a, b) = (gate.is_open(low[k]), gate.is_open(high[k]))
      may[k] = if a | b { may[k] } else { 0.0 }
      must[k] = if a & b { must[k] } else { 0.0 }
    }
  }

  Switches { may, must }
}
