// Keeps an envelope narrow while a mineral flickers at a threshold.
//
// A mineral often turns itself off, as olivine does by using up magnesium, and comes on again a few
// steps later. The threshold is then inside the envelope, which would widen at every step. But the
// candidates that have had the most of the mineral are the ones that are off, and those that have
// had the least are on, so they never get more than a few steps apart.
//
// So the envelope promises more than its bounds. Each candidate is a whole number of steps, from 0
// to `steps`, ahead of the least that it might have grown. Each of those steps, and each that it's
// short of `steps`, keeps its ratios one step's effect inside the bound that they move away from.
// Other minerals keep that true, since they scale no ratio by more than they scale its bounds.
part of envelope

// One step of the mineral scales a bound on a ratio by `(1 - shares[component]) / (1 - loss)`.
type Effect { shares: List<Row>, loss: Row = zeros }

fn Effect.new(recipe: Recipe, width: Size, scale: F32) -> Effect {
  var shares = List.filled(width, zeros)
  for uptake in recipe.partitioned { shares[uptake.component] = [uptake.fraction * scale; lanes] }
  Effect { shares }
}

type Lag { steps: Row = zeros, low: Effect, high: Effect }

fn Lag.new(recipe: Recipe, width: Size, margin: Margin) -> Lag {
  Lag { low: Effect(recipe, width, margin.more), high: Effect(recipe, width, margin.less) }
}

// Takes a lag through one step. Returns `on` with the doubts that the lag settles: no step is
// added to the most that's been grown if those ahead are off, and one is added to the least if
// those behind are on.
inline fn Envelope.advance_lag(
  edit self,
  mineral: Size,
  recipe: Recipe,
  temperature: F32,
  on: Switches,
  supply: Row,
  for_low: Portion,
  for_high: Portion,
) -> Switches {
  // A lag is only kept where there's enough of everything for all the steps in it, and a few more.
  edit lag = @lags[mineral]
  var can_lag = zeros
  for k in 0..lanes {
    is_ample = supply[k] >= (lag.steps[k] + 4.0) * for_low.wanted[k]
    can_lag[k] = if is_ample { on.may[k] - on.must[k] } else { 0.0 }
    lag.steps[k] *= can_lag[k]
  }

  water = @lows.size - 1
  ahead = Switches(recipe, temperature, water, each => lag.span(:ahead, each, @lows, @highs))
  behind = Switches(recipe, temperature, water, each => lag.span(:behind, each, @lows, @highs))
  low_change = lag.low.update(recipe, :low, lag.steps, can_lag, for_low, edit @low)
  high_change = lag.high.update(recipe, :high, lag.steps, can_lag, for_high, edit @high)

  var may = zeros, must = zeros
  for k in 0..lanes {
    may[k] = lesser(ahead.may[k], on.may[k])
    must[k] = greater(behind.must[k] * can_lag[k] * may[k], on.must[k])
    lag.steps[k] += (may[k] - must[k]) * can_lag[k]
    @strain[k] += low_change[k] + high_change[k]
  }

  Switches { may, must }
}

// The candidates that are all of `steps` ahead, and those that are none.
type Group = ahead | behind

// Returns the least and the greatest concentration of a component in one group.
inline fn Lag.span(
  self,
  group: Group,
  component: Component,
  lows: [Row],
  highs: [Row],
) -> (Row, Row) {
  (low, high) = (lows[component], highs[component])

  // Water is a share of the whole liquid, so it changes less than its ratio to the rock does.
  damping: F32 = if component == lows.size - 1 { 0.01 } else { 0.0 }
  var least = zeros, most = zeros
  for k in 0..lanes {
    a = @low.loss[k] - @low.shares[component][k]
    b = @high.loss[k] - @high.shares[component][k]

    // The 0.999 allows for rounding.
    reach = @steps[k] * greater(low[k], 0.0) * greater(0.999 - damping * high[k], 0.0)
    (rise, fall) = (reach * greater(lesser(a, b), 0.0), -reach * lesser(greater(a, b), 0.0))
    least[k] = low[k] + (if group is :ahead { rise } else { fall })
    most[k] = high[k] - (if group is :ahead { fall } else { rise })
  }

  (least, most)
}

// Which of the envelope's two bounds.
type Edge = low | high

// A share is at most `max_strain`, where the logarithm of what it leaves has less than this slope.
const max_slope: F32 = 1.4

claim max_slope * (1.0 - max_strain) > 1.0

// The effect of a step changes as the liquid does. This sets it to the current one, and widens the
// bound by the difference for each step of the lag. Returns how much that changed its rock.
inline fn Effect.update(
  edit self,
  recipe: Recipe,
  edge: Edge,
  steps: Row,
  can_lag: Row,
  portion: Portion,
  edit bound: Bound,
) -> Row {
  var change = zeros, crystal = zeros, weight = zeros, next = zeros, share = zeros
  for k in 0..lanes {
    (crystal[k], weight[k]) = (portion.wanted[k] * bound.rock[k], steps[k] * max_slope)

    // A lag needs its own allowance for rounding, since it may skip a step that a candidate takes.
    change[k] = (portion.loss[k] - @loss[k]).abs().mul_add(weight[k], can_lag[k] * 2.0 * drift)
    bound.rock[k] = scaled(bound.rock[k], change[k], is_up: edge is :low)
  }

  @loss = portion.loss
  for uptake in recipe.fixed {
    (amount, before) = (bound.amounts[uptake.component], @shares[uptake.component])
    for k in 0..lanes {
      share[k] = lesser(crystal[k] * uptake.fraction / amount[k], 1.0)
      next[k] = scaled(amount[k], (share[k] - before[k]).abs() * weight[k], is_up: edge is :high)
    }

    (bound.amounts[uptake.component], @shares[uptake.component]) = (next, share)
  }

  change
}

// Scales a number up or down by at least e to the power of `change`, which is at most `max_slope`.
inline fn scaled(number: F32, change: F32, is_up: Bool) -> F32 {
  if is_up {
    change.mul_add(change, change).mul_add(number, number)
  } else {
    greater((-change).mul_add(number, number), 0.0)
  }
}
