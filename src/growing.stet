// Takes an envelope through one step of one mineral.
part of envelope

// Takes the crystal from both bounds, and adds the share that it takes to `strain`.
inline fn Envelope.grow(
  edit self,
  mineral: Size,
  recipe: Recipe,
  by_rules: Switches,
  temperature: F32,
  is_melting: Bool,
) {
  forecast = @forecast(recipe)
  var on = forecast.doubt_if_short(by_rules)
  (for_low, for_high) = @take_unlisted(forecast, on)
  if is_melting {
    @least_melt.count(on.must, for_low.loss, forecast.least.water, @low.rock)
    @most_melt.count(on.may, for_high.loss, forecast.most.water, @high.rock)
  }

  if not on.has_doubt() {
    @take_for_certain(recipe, on, for_low, for_high)
    return
  }

  // A lag can't begin until wall rock has stopped melting, which would change a step's effect.
  if not is_melting {
    on = @advance_lag(mineral, recipe, temperature, on, forecast.supply, for_low, for_high)
  }

  @take_low_in_doubt(recipe, forecast, on, for_low)
  @take_high_in_doubt(recipe, forecast, on, for_high)
}

// What a crystal would take from any of a tile's candidates, in ratios to the rock.
type Forecast {
  least: Crystal,
  most: Crystal,
  supply: Row,     // The most crystal that there's sure to be enough of everything for.
  is_ample: Row,   // This is 1 where that's a whole crystal, and 0 where it may be cut short.
  shortfall: Row,  // How much less a cut crystal may take than its part of what a whole one does.
  slack: Row,      // The allowance for rounding, which is five roundings of the whole liquid.
}

inline fn Envelope.forecast(self, recipe: Recipe) -> Forecast {
  least = @low.crystal(recipe, @margin.less)
  most = @high.crystal(recipe, @margin.more)
  supply = @low.supply(recipe, least.per_rock)
  water = @high.amounts[@high.amounts.size - 2]
  var is_ample = zeros, shortfall = zeros, slack = zeros
  for k in 0..lanes {
    is_ample[k] = if supply[k] >= most.wanted[k] { 1.0 } else { 0.0 }

    // It arises where a coefficient is under 1, and is at most `growth` squared of the liquid.
    shortfall[k] = (1.0 - is_ample[k]) * recipe.growth * most.wanted[k]

    // The rounding of the water that's taken counts too, since unlisted rock makes up for it.
    slack[k] = (water[k] * most.per_rock[k]).mul_add(drift, drift)
  }

  Forecast { least, most, supply, is_ample, shortfall, slack }
}

// A mineral that may be short of something isn't sure to grow at its full rate.
inline fn Forecast.doubt_if_short(self, on: Switches) -> Switches {
  var must = zeros
  for k in 0..lanes { must[k] = on.must[k] * @is_ample[k] }
  Switches { may: on.may, must }
}

// The cooling rounds each uptake to the last digit of its stock, and unlisted rock makes up the
// difference. Together that's at most one rounding of the whole liquid. This share of the slack's
// five covers it, with a margin.
const slack_for_unlisted: F32 = 0.25

// Unlisted rock makes up the rest of a crystal, as long as there is any. This takes it, and returns
// the low and the high bounds' portions, whose losses include it.
inline fn Envelope.take_unlisted(
  edit self,
  forecast: Forecast,
  on: Switches,
) -> (Portion, Portion) {
  Forecast { least, most, shortfall, slack, .. } = forecast
  unlisted = @low.amounts.size - 1
  var low = @low.amounts[unlisted], high = @high.amounts[unlisted]
  var least_loss = zeros, most_loss = zeros
  for k in 0..lanes {
    (least_dry, most_dry) = (least.wanted[k] - most.water[k], most.wanted[k] - least.water[k])
    least_loss[k] = loss(least.listed[k], least_dry, low[k] * least.per_rock[k]) - slack[k]
    most_loss[k] = loss(most.listed[k], most_dry, high[k] * most.per_rock[k]) + slack[k]

    // Past too much strain a loss can be negative, which mustn't undo it.
    @strain[k] = on.may[k].mul_add((most_loss[k] + most.water[k]).abs(), @strain[k])

    error = slack_for_unlisted * slack[k]
    least_rest = greater(least_dry - most.listed[k] - error, 0.0)
    most_rest = greater(most_dry - least.listed[k] + shortfall[k] + error, 0.0)
    low[k] = greater((-on.may[k] * most_rest).mul_add(@low.rock[k], low[k]), 0.0)
    high[k] = greater((-on.must[k] * least_rest).mul_add(@high.rock[k], high[k]), trace_amount)
  }

  (@low.amounts[unlisted], @high.amounts[unlisted]) = (low, high)

  (
    Portion { wanted: most.wanted, loss: least_loss, partition_scale: @margin.more },
    Portion { wanted: least.wanted, loss: most_loss, partition_scale: @margin.less },
  )
}

// Returns the share of the rock that a crystal takes. It rises with each argument.
inline fn loss(listed: F32, wanted: F32, unlisted: F32) -> F32 {
  greater(lesser(wanted, listed + unlisted), listed)
}

// In each lane, either all of the candidates grow a whole crystal or none grows any.
inline fn Envelope.take_for_certain(
  edit self,
  recipe: Recipe,
  on: Switches,
  for_low: Portion,
  for_high: Portion,
) {
  @low.withdraw(recipe, on.may, for_low, (_, _, left) => greater(left, 0.0))
  @high.withdraw(recipe, on.may, for_high, (_, _, left) => greater(left, trace_amount))
}

// Where a crystal is in doubt, a bound scales the amounts that it takes by a factor near 1. Working
// that out is one more rounding, and applying it is another. This share of the slack's five covers
// both, with a margin.
const slack_for_scaling: F32 = 0.5

// In a lane that's in doubt, the low bound keeps all of its rock, as if no crystal grew. A ratio is
// always least with no crystal or with a whole one. So for what the crystal takes, this also tries
// what a whole one leaves, enriched by the rock that it would have taken.
inline fn Envelope.take_low_in_doubt(
  edit self,
  recipe: Recipe,
  forecast: Forecast,
  on: Switches,
  for_low: Portion,
) {
  var enrichment = zeros, portion = copy for_low
  for k in 0..lanes {
    doubt = on.may[k] - on.must[k]
    rock_taken = greater(forecast.least.listed[k] - forecast.shortfall[k], 0.0)
    enrichment[k] = doubt.mul_add(rock_taken - slack_for_scaling * forecast.slack[k], 1.0)
    portion.loss[k] = if doubt > 0.0 { -forecast.slack[k] } else { for_low.loss[k] }
  }

  @low.withdraw(recipe, on.may, portion, (k, amount, left) => {
    greater(lesser(left * enrichment[k], amount), 0.0)
  })
}

// In a lane that's in doubt, the high bound's rock loses a whole crystal. So for what the crystal
// takes, this also tries none: the whole amount, diluted by the rock that would have stayed. A
// ratio can peak between those ends, so where a crystal may be cut short, nothing is diluted.
inline fn Envelope.take_high_in_doubt(
  edit self,
  recipe: Recipe,
  forecast: Forecast,
  on: Switches,
  for_high: Portion,
) {
  var dilution = zeros
  for k in 0..lanes {
    doubt = on.may[k] - on.must[k]
    rock_spared = forecast.most.listed[k] * forecast.is_ample[k]
    dilution[k] = doubt * (1.0 - (rock_spared - slack_for_scaling * forecast.slack[k]))
  }

  @high.withdraw(recipe, on.may, for_high, (k, amount, left) => {
    greater(left, amount.mul_add(dilution[k], trace_amount))
  })
}
