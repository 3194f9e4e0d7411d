// Takes an envelope through the wall rock that melts at the end of a step.
//
// If wall rock then makes up `share` of the molten rock, each ratio moves that share of the way to
// the wall rock's. It still rises with the ratio that it came from, and moves one way as the share
// does, so each bound only has to try the least and the greatest share.
part of envelope

// Melting can move a ratio by 13 roundings: five of the component and four of the rock in the real
// cooling, and four here.
const melting_drift: F32 = 3.0 * drift

// The least or the most that melts for a tile's candidates. `crystals` is what this step has grown
// so far, which is a ratio once it's divided by that bound's rock, as its amounts are.
type Melt { r: Row = zeros, crystals: Row = zeros }

// Counts a crystal in the lanes where `on` is 1, before the bound's rock has lost it.
inline fn Melt.count(edit self, on: Row, loss: Row, water: Row, rock: Row) {
  for k in 0..lanes { @crystals[k] += on[k] * (loss[k] + water[k]) * rock[k] }
}

// Returns the wall rock's share of the molten rock once it has melted, and starts the next step.
inline fn Melt.finish(edit self, rock: Row, scale: F32) -> Row {
  var share = zeros
  for k in 0..lanes {
    melted = greater(@crystals[k], 0.0) * @r[k]
    share[k] = melted / (rock[k] + melted) * scale
  }

  @crystals = zeros
  share
}

inline fn Envelope.melt_wall(edit self, wall_rock: [F32]) {
  least = @least_melt.finish(@low.rock, @margin.less)
  most = @most_melt.finish(@high.rock, @margin.more)
  var low = zeros, high = zeros, pending = zeros
  for component, fraction in wall_rock {
    (lows, highs) = (@low.amounts[component], @high.amounts[component])
    for k in 0..lanes {
      (to_low, to_high) = (fraction * @low.rock[k] - lows[k], fraction * @high.rock[k] - highs[k])
      low[k] = lows[k] + lesser(to_low * least[k], to_low * most[k])
      high[k] = highs[k] + greater(to_high * least[k], to_high * most[k])

      // What a stock has pending is small beside what it held then, but crystals may have taken
      // that.
      high[k] = greater(high[k] + @pending[component][k], trace_amount)
      pending[k] = high[k] * drift
    }

    (@low.amounts[component], @high.amounts[component]) = (low, high)
    @pending[component] = pending
  }

  for k in 0..lanes {
    error = if most[k] > 0.0 { melting_drift } else { 0.0 }
    @low.rock[k] = error.mul_add(@low.rock[k], @low.rock[k])
    @high.rock[k] = (-error).mul_add(@high.rock[k], @high.rock[k])
  }
}
