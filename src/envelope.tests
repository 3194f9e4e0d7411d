import sim
import ./generated { any_coarse_rules, any_tile, for_drawn_rules }
import ./plain
import ./rules { Rules }
import ./rules_file
import ./tile { Run }

type Limits { lows: List<F32>, highs: List<F32> }

// Returns the limits of one lane's liquid at each step, or none if the lane was lost.
fn limits(rules: Rules, tiles: [Tile], lane: Size) -> List<Limits>? {
  var by_step = List<Limits>()
  lost = follow(Plan(rules), tiles, rules.temperatures.size, (step, lows, highs) => {
    by_step.truncate(step)
    here = Limits { lows: lows.map(row => row[lane]), highs: highs.map(row => row[lane]) }
    by_step.grow_to(rules.temperatures.size, here)
  })

  if lost & (u32(1) << lane) == 0 { by_step } else { none }
}

// The same for a tile that's followed alone, whose lane mustn't be lost.
fn tile_limits(rules: Rules, tile: Tile) -> List<Limits> {
  limits(rules, [tile], 0) else panic("the lane was lost")
}

fn Limits.holds(self, liquid: [F32]) -> Bool {
  every i in 0..liquid.size { @lows[i] <= liquid[i] <= @highs[i] }
}

fn expect_enclosed(rules: Rules, tile: Tile, by_step: [Limits]) {
  for number in tile.numbers(rules) {
    liquids = plain.path(rules, rules.candidate(number))
    for step, liquid in liquids {
      // An envelope goes on without a magma that has turned solid.
      has_stopped = step > 0 and liquids[step - 1..].all(later => later == liquid)
      expect has_stopped or by_step[step].holds(liquid)
    }
  }
}

fn expect_tile_enclosed(rules: Rules, tile: Tile) {
  expect_enclosed(rules, tile, tile_limits(rules, tile))
}

test "every path in a tile stays inside its envelope" (_run: u8) {
  for_drawn_rules(rules => {
    var tiles = List.filled_by(1 + Sim.below(3), _ => any_tile(rules))

    // The coarse kind's grid is small enough to try whole.
    if rules.candidate_count() <= 5 { tiles.push(Tile.whole(rules)) }
    for lane, tile in tiles {
      if limits(rules, tiles, lane) is some(by_step) { expect_enclosed(rules, tile, by_step) }
    }
  })
}

const sweep: [u8] = embed "../examples/sweep.rules"

fn sweep_rules() -> Rules { rules_file.parse(sweep.utf8_lossy()) }

// Olivine flickers at its threshold in the first. Elements run out in the second, and amphibole
// takes up water in the third.
test "the sweep's paths stay inside their envelopes" {
  (water, wall) = each((213, 837), (0, 3997), (498, 0))
  tile = Tile {
    waters: Run { first: water, last: water + each(0, 1) },
    walls: Run { first: wall, last: wall + each(0, 2) },
  }

  expect_tile_enclosed(sweep_rules(), tile)
}

// Olivine flickers both above and below the solidus of 1080.
test "the sweep's paths stay inside their envelopes as they melt wall rock" {
  lines = "assimilate 0 to 0.99 by 0.01\nwall-solidus {each(0, 1080)}\n"
  rules = rules_file.parse(lines + sweep.utf8_lossy())
  (water, wall, r) = each((213, 837, 5), (0, 3997, 30), (498, 0, 98))
  tile = Tile {
    waters: Run { first: water, last: water + each(0, 1) },
    walls: Run { first: wall, last: wall },
    r_values: Run { first: r, last: r + each(0, 1) },
  }

  expect_tile_enclosed(rules, tile)
}

test "melting wall rock keeps the envelope of one candidate narrow" {
  rules = rules_file.parse(
    "water 2.13\nwall 4\nassimilate 0.3\ncool {sweep.utf8_lossy().cut_text("\ncool").1 else ""}"
  )
  by_step = tile_limits(rules, Tile.whole(rules))
  for i, low in by_step[300].lows { expect by_step[300].highs[i] < low * 1.002 }
}

// Wall rock brings too little A to change its last digit, so some is pending when the second
// mineral takes all the rest. It shows up in the liquid at the end of that step.
test "what a stock has pending stays inside the envelope" {
  rules = rules_file.parse("""
    water 0
    wall 0
    assimilate 0.5
    cool 100 to 0 by 1
    element A wt% 10 {each("1e-7", "3e-7", "1e-6")} 1
    mineral steady
      below 3000
      rate 1
    mineral greedy
      below 50
      rate 1
      partition A 1e6
    """)
  expect_tile_enclosed(rules, Tile.whole(rules))
}

test "the envelope of one candidate is narrow, until a threshold is in doubt" {
  tile = Tile { waters: Run { first: 213, last: 213 }, walls: Run { first: 837, last: 837 } }
  by_step = tile_limits(sweep_rules(), tile)
  for i, low in by_step[300].lows { expect by_step[300].highs[i] < low * 1.001 }
}

test "a step that takes most of the liquid loses the lane" {
  text = "water 0\nwall 0\ncool 9 to 8 by 1\nelement Rb ppm 1 0 1\nmineral m\nbelow 9\nrate 60"
  only = Run { first: 0, last: 0 }
  expect limits(rules_file.parse(text), [Tile { waters: only, walls: only }], 0) is none
}

// Olivine flickers at 4 wt% MgO for 100 steps in the first, and plagioclase at its temperature in
// the second. Rubidium would be about 7% and 15% in doubt if each of those steps widened it.
test "a mineral that flickers doesn't widen the envelope at every step" {
  (water, wall) = each((213, 837), (330, 2700))
  tile = Tile { waters: Run { first: water, last: water }, walls: Run { first: wall, last: wall } }
  by_step = tile_limits(sweep_rules(), tile)
  rubidium = 9
  expect by_step[490].highs[rubidium] < by_step[490].lows[rubidium] * 1.02
}

// Each step asks for about half of the last digit, so its rounding always goes the same way.
test "rounding that builds up over a long path stays inside the envelope" {
  rules = rules_file.parse("""
    water {each(0, 40)}
    wall 0
    assimilate {each("0", "0.99")}
    cool 1000 to 0 by 1
    element A wt% {each(26, 49)} {each(0, 90)} 1
    mineral m
      below 3000
      rate 2e-6
      partition A 2
    """)
  expect_tile_enclosed(rules, Tile.whole(rules))
}

// This path leaves its envelope if the bounds don't follow the change in the mineral's effect.
test "a lag follows an effect that changes quickly" {
  rules = rules_file.parse("""
    water 5
    wall 0 to 100 by 10
    cool 2 to 0 by 1
    element A wt% 43 43 1
    mineral flickering
      below 3000
      rate 7
      needs A above 43
      partition A 5 H2O 0.5
    mineral steady
      below 3000
      rate 3
    """)
  expect_tile_enclosed(rules, Tile.whole(rules))
}

// The water that's asked for rounds away, so the crystal takes the scarce unlisted rock in its
// place.
test "the rounding of a very wet magma's water stays inside the envelope" {
  rules = rules_file.parse("""
    water 99
    wall 0
    cool 200 to 0 by 1
    element A wt% 50 0 1
    mineral ice
      below 3000
      rate 2.5e-6
      contains H2O 100
    """)
  expect_tile_enclosed(rules, Tile.whole(rules))
}

// A whole crystal would leave B about level, and one that's cut to a third lowers it.
test "a ratio that dips where a crystal is cut short stays inside the envelope" {
  rules = rules_file.parse("""
    water 0
    wall 0
    cool 1 to 0 by 1
    element A wt% 60 0 1
    element B wt% 40 0 1
    element S ppm 30 0 1
    mineral m
      below 3000
      rate 90
      contains S 100 B 2
      partition A 0.02
    """)
  expect_tile_enclosed(rules, Tile.whole(rules))
}

// A whole crystal would need hardly any, and the half that grows takes half of what there is.
test "the low bound allows for the unlisted rock that a cut crystal takes" {
  rules = rules_file.parse("""
    water 0
    wall 0
    cool 1 to 0 by 1
    element A wt% 98.9 0 1
    element S wt% 1 0 1
    mineral m
      below 3000
      rate 20
      contains S 10
      partition A 0.9
    """)
  low = cool_envelope(Plan(rules), _ => {}).low
  unlisted = 1.0 - plain.path(rules, rules.candidate(0))[1].sum() / 100.0
  expect low.amounts[rules.unlisted()][0] / low.rock[0] <= unlisted
}

// No path is known that leaves its envelope without one of the allowances below, since the others
// have some room to spare. So each is tested against the premise that it's there to keep true.

fn is_lost(rate: Str, steps: Int) -> Bool {
  rules = rules_file.parse(
    "water 0\nwall 0\ncool {steps} to 0 by 1\nelement Rb ppm 0 0 1\nmineral m\nbelow 3000\nrate {rate}"
  )
  limits(rules, [Tile.whole(rules)], 0) is none
}

test "a lane is followed until a step takes over a quarter of the rock" {
  expect not is_lost("24.9", 1) and is_lost("25.1", 1)
}

// A fifth at each step leaves 1.04e-10 of the rock after 103 steps.
test "a lane is given up long before its rock could underflow" {
  expect not is_lost("20", 103) and is_lost("20", 104)
}

test "up to the greatest strain, a lag's widening covers the change in a step's effect" {
  (a, b) = (max_strain * F32(each(0..=8)) / 8.0, max_strain * F32(each(0..=8)) / 8.0)
  steps = F32(each(1, 2, 4))
  factor = (F64(1.0 - min(a, b)) / F64(1.0 - max(a, b))).pow(F64(steps))
  change = (a - b).abs() * steps * max_slope
  expect F64(scaled(1.0, change, is_up: true)) >= factor
  expect F64(scaled(1.0, change, is_up: false)) <= 1.0 / factor
}

// The tile straddles the threshold, and a step takes a tenth of A for each percent of the rate.
fn lag_after_one_step(rate: Str) -> F32 {
  rules = rules_file.parse("""
    water 0
    wall 0 to 1 by 1
    cool 1 to 0 by 1
    element A wt% 10 11 1
    mineral m
      below 3000
      rate {rate}
      needs A above 10.005
      contains A 100
    """)
  cool_envelope(Plan(rules), _ => {}).lags[0].steps[0]
}

// Takes the whole grid's envelope through each step, as `follow` does, until it's lost.
fn cool_envelope(plan: Plan, after_step: fn(Envelope)) -> Envelope {
  var envelope = Envelope(plan, [Tile.whole(plan.rules)])
  for step in 1..plan.temperatures.size {
    envelope.low.analyze(plan.wholes, envelope.margin.less, -trace_amount, edit envelope.lows)
    envelope.high.analyze(plan.wholes, envelope.margin.more, trace_amount, edit envelope.highs)
    _ = envelope.cool(plan, step)
    if envelope.strained_lanes() != 0 { break }
    after_step(envelope)
  }

  envelope
}

test "no lag begins where a step takes over a quarter of something that the mineral contains" {
  expect lag_after_one_step("2.4") == 1.0 and lag_after_one_step("2.6") == 0.0
}

test "a lag's shares stay where its slope holds, with enough for all its steps" (_seed: u8) {
  plan = Plan(any_coarse_rules())
  _ = cool_envelope(plan, envelope => {
    for mineral, lag in envelope.lags {
      for uptake in plan.recipes[mineral].fixed {
        share = lag.low.shares[uptake.component][0]
        expect lag.steps[0] == 0.0 or (share <= max_strain * 1.0001 and lag.steps[0] * share < 1.0)
      }
    }
  })
}

// A crystal can move a ratio by four roundings. The allowance is twice that, even after its own.
test "a lag allows for rounding at each step, even if the mineral's effect is steady" {
  edge = each(Edge.low, Edge.high)
  rock: F32 = each(1.0, 0.75, 0.5001, 1e-3)
  recipe = Plan(sweep_rules()).recipes[0]
  var bound = Bound { amounts: List.filled(14, [0.1; lanes]), rock: [rock; lanes] }
  var effect = Effect(recipe, 13, 1.0), can_lag = zeros
  can_lag[0] = 1.0
  steady = Portion { wanted: zeros, loss: zeros, partition_scale: 1.0 }
  _ = effect.update(recipe, edge, can_lag, can_lag, steady, edit bound)

  widening = (F64(bound.rock[0]) / F64(rock) - 1.0) * if edge is :low { 1.0 } else { -1.0 }
  expect widening >= 8.0 * F64(rounding)
  expect bound.rock[1] == rock
}

// Two steps that each take a tenth of the rock are sure to raise 10 wt% by 2 wt%, before rounding.
test "a lag narrows a span by a little less than its steps are sure to" {
  effect = Effect { shares: [zeros, zeros], loss: [0.1; lanes] }
  lag = Lag { steps: [2.0; lanes], low: effect, high: effect }
  (least, most) = lag.span(:ahead, 0, [[10.0; lanes], zeros], [[20.0; lanes], zeros])
  expect 11.99 < least[0] < 11.999 and most[0] == 20.0
}

// Both rocks are listed in full, so unlisted rock is only what rounding leaves. It's zero at the
// corners of some tiles and not between them.
test "an envelope starts around every mixture, even where unlisted rock is only rounding" {
  rules = rules_file.parse("""
    water {each("0", "0 to 0.3 by 0.1")}
    wall 0 to 100 by 2.5
    cool 900
    element A wt% 50 70 1
    element B wt% 50 30 1
    """)
  tile = Tile.whole(rules)
  envelope = Envelope(Plan(rules), [tile])
  mixtures = tile.numbers(rules).map(number => rules.mixture(rules.candidate(number)))
  expect mixtures.any(masses => masses[rules.unlisted()] > 0.0)
  for masses in mixtures {
    rock = masses[..rules.water()].sum() + masses[rules.unlisted()]
    for component, mass in masses {
      (low, high) = (envelope.low.amounts[component][0], envelope.high.amounts[component][0])
      expect F64(low) <= mass / rock <= F64(high)
    }
  }
}

// Returns the envelope of a liquid that's half A, and can melt wall rock that has none.
fn melting_envelope() -> (Envelope, List<F32>) {
  rules = rules_file.parse("water 0\nwall 0\nassimilate 0.5\ncool 900\nelement A wt% 50 0 1")
  plan = Plan(rules)
  var envelope = Envelope(plan, [Tile.whole(rules)])
  envelope.most_melt.crystals[0] = 1e-20
  (envelope, plan.wall_rock)
}

test "melting allows for its rounding, however little may melt" {
  var (envelope, wall_rock) = melting_envelope()
  envelope.melt_wall(wall_rock)
  expect envelope.low.rock[0] >= 1.0 + 13.0 * rounding and envelope.low.rock[1] == 1.0
  expect envelope.high.rock[0] <= 1.0 - 13.0 * rounding and envelope.high.rock[1] == 1.0
}

// A stock has at most three roundings pending, which stock.stet tests.
test "the high bound keeps room for what's pending, even if crystals take all that's held" {
  var (envelope, wall_rock) = melting_envelope()
  envelope.melt_wall(wall_rock)
  envelope.high.amounts[0] = zeros
  envelope.melt_wall(wall_rock)
  expect envelope.high.amounts[0][0] >= 0.5 * 3.0 * rounding
}
