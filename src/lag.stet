// Keeps an envelope narrow while a mineral flickers at a threshold.
//
// A mineral often turns itself off, as olivine does by using up magnesium, and comes on again a few
// steps later. The threshold is then inside the envelope, which would widen at every step. But the
// candidates that have had the most of the mineral are the ones that are off, and those that have
// had the least are on, so they never get more than a few steps apart.
//
// So the envelope promises more than its bounds. Each candidate is a whole number of steps, from 0
// to `steps`, ahead of the least that it might have grown. Each of those steps, and each that it's
// short of `steps`, keeps its ratios one step's effect inside the bound that they move away from.
// Other minerals keep that true, since they scale no ratio by more than they scale its bounds.
part of envelope

// One step of the mineral scales a bound on a ratio by `(1 - shares[component]) / (1 - loss)`.
type Effect { shares: List<Row>, loss: Row = zeros }

fn Effect.new(recipe: Recipe, width: Size, scale: F32) -> Effect {
  var shares = List.filled(width, zeros)
  for uptake in recipe.partitioned { shares[uptake.component] = [uptake.fraction * scale; lanes] }
  Effect { shares }
}

type Lag { steps: Row = zeros, low: Effect, high: Effect }

fn Lag.new(recipe: Recipe, width: Size, margin: Margin) -> Lag {
  Lag { low: Effect(recipe, width, margin.more), high: Effect(recipe, width, margin.less) }
}

// The candidates that are all of `steps` ahead, and those that are none.
type Group = ahead | behind

// Returns the least and the greatest concentration of a component in one group.
inline fn Lag.span(
  self,
  group: Group,
  component: Component,
  lows: [Row],
  highs: [Row],
) -> (Row, Row) {
  (low, high) = (lows[component], highs[component])

  // Water is a share of the whole liquid, so it changes less than its ratio to the rock does.
  damping: F32 = if component == lows.size - 1 { 0.01 } else { 0.0 }
  var least = zeros, most = zeros
  for k in 0..lanes {
    a = @low.loss[k] - @low.shares[component][k]
    b = @high.loss[k] - @high.shares[component][k]

    // The 0.999 allows for rounding.
    reach = @steps[k] * greater(low[k], 0.0) * greater(0.999 - damping * high[k], 0.0)
    (rise, fall) = (reach * greater(lesser(a, b), 0.0), -reach * lesser(greater(a, b), 0.0))
    least[k] = low[k] + (if group is :ahead { rise } else { fall })
    most[k] = high[k] - (if group is :ahead { fall } else { rise })
  }

  (least, most)
}

type Side = low | high

// A share is at most `max_strain`, where the logarithm of what it leaves has less than this slope.
const max_slope: F32 = 1.4

// The effect of a step changes as the liquid does. This sets it to the current one, and widens the
// bound by the difference for each step of the lag.
inline fn Effect.update(
  edit self,
  recipe: Recipe,
  side: Side,
  steps: Row,
  can_lag: Row,
  wanted: Row,
  loss: Row,
  edit bound: Bound,
  edit strain: Row,
) {
  var crystal = zeros, weight = zeros, next = zeros, share = zeros
  for k in 0..lanes {
    (crystal[k], weight[k]) = (wanted[k] * bound.rock[k], steps[k] * max_slope)

    // A lag needs its own allowance for rounding, since it may skip a step that a candidate takes.
    change = (loss[k] - @loss[k]).abs().mul_add(weight[k], can_lag[k] * 2.0 * drift)
    bound.rock[k] = scaled(bound.rock[k], change, is_up: side is :low)
    strain[k] += change
  }

  @loss = loss
  for uptake in recipe.fixed {
    (amount, before) = (bound.amounts[uptake.component], @shares[uptake.component])
    for k in 0..lanes {
      share[k] = lesser(crystal[k] * uptake.fraction / amount[k], 1.0)
      next[k] = scaled(amount[k], (share[k] - before[k]).abs() * weight[k], is_up: side is :high)
    }

    (bound.amounts[uptake.component], @shares[uptake.component]) = (next, share)
  }
}

// Scales a number up or down by at least e to the power of `change`, which is at most `max_slope`.
inline fn scaled(number: F32, change: F32, is_up: Bool) -> F32 {
  if is_up {
    change.mul_add(change, change).mul_add(number, number)
  } else {
    greater((-change).mul_add(number, number), 0.0)
  }
}
