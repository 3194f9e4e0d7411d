import sim
import ./generated { any_gentle_rules, any_rules, any_tile }
import ./plain
import ./rules { Rules }
import ./rules_file
import ./tile { Run }

type Limits { lows: List<F32>, highs: List<F32> }

// Returns the limits of one lane's liquid at each step, or none if the lane was lost.
fn limits(rules: Rules, tiles: [Tile], lane: Size) -> List<Limits>? {
  var by_step = List<Limits>()
  lost = follow(Plan(rules), tiles, rules.temperatures.size, (step, lows, highs) => {
    by_step.truncate(step)
    here = Limits { lows: lows.map(row => row[lane]), highs: highs.map(row => row[lane]) }
    by_step.grow_to(rules.temperatures.size, here)
  })

  if lost & (u32(1) << lane) == 0 { by_step } else { none }
}

fn Limits.holds(self, liquid: [F32]) -> Bool {
  every i in 0..liquid.size { @lows[i] <= liquid[i] <= @highs[i] }
}

fn expect_enclosed(rules: Rules, tile: Tile, by_step: [Limits]) {
  for number in tile.numbers(rules) {
    liquids = plain.path(rules, rules.candidate(number))
    for step, liquid in liquids {
      // An envelope goes on without a magma that has turned solid.
      has_stopped = step > 0 and liquids[step - 1..].all(later => later == liquid)
      expect has_stopped or by_step[step].holds(liquid)
    }
  }
}

test "every path in a tile stays inside its envelope" (is_gentle: Bool, minerals: u8) {
  rules = if is_gentle { any_gentle_rules(minerals % 5) } else { any_rules(minerals % 5) }
  tiles = List.filled_by(1 + Sim.below(3), _ => any_tile(rules))
  for lane, tile in tiles {
    if limits(rules, tiles, lane) is some(by_step) { expect_enclosed(rules, tile, by_step) }
  }
}

const sweep: [u8] = embed "../examples/sweep.rules"

fn sweep_rules() -> Rules { rules_file.parse(sweep.utf8_lossy()) }

// Olivine flickers at its threshold in the first. Elements run out in the second, and amphibole
// takes up water in the third.
test "the sweep's paths stay inside their envelopes" {
  (water, wall) = each((213, 837), (0, 3997), (498, 0))
  tile = Tile {
    waters: Run { first: water, last: water + each(0, 1) },
    walls: Run { first: wall, last: wall + each(0, 2) },
  }

  rules = sweep_rules()
  expect_enclosed(rules, tile, limits(rules, [tile], 0) else panic("the lane was lost"))
}

test "the envelope of one candidate is narrow, until a threshold is in doubt" {
  tile = Tile { waters: Run { first: 213, last: 213 }, walls: Run { first: 837, last: 837 } }
  by_step = limits(sweep_rules(), [tile], 0) else panic("the lane was lost")
  for i, low in by_step[300].lows { expect by_step[300].highs[i] < low * 1.001 }
}

test "a step that takes most of the liquid loses the lane" {
  text = "water 0\nwall 0\ncool 9 to 8 by 1\nelement Rb ppm 1 0 1\nmineral m\nbelow 9\nrate 60"
  only = Run { first: 0, last: 0 }
  expect limits(rules_file.parse(text), [Tile { waters: only, walls: only }], 0) is none
}

// Olivine flickers at 4 wt% MgO for 100 steps in the first, and plagioclase at its temperature in
// the second. Rubidium would be about 7% and 15% in doubt if each of those steps widened it.
test "a mineral that flickers doesn't widen the envelope at every step" {
  (water, wall) = each((213, 837), (330, 2700))
  tile = Tile { waters: Run { first: water, last: water }, walls: Run { first: wall, last: wall } }
  by_step = limits(sweep_rules(), [tile], 0) else panic("the lane was lost")
  rubidium = 9
  expect by_step[490].highs[rubidium] < by_step[490].lows[rubidium] * 1.02
}

// Each step asks for about half of the last digit, so its rounding always goes the same way.
test "rounding that builds up over a long path stays inside the envelope" {
  rules = rules_file.parse("""
    water {each(0, 40)}
    wall 0
    cool 1000 to 0 by 1
    element A wt% {each(26, 49)} 0 1
    mineral m
      below 3000
      rate 2e-6
      partition A 2
    """)
  tile = Tile.whole(rules)
  expect_enclosed(rules, tile, limits(rules, [tile], 0) else panic("the lane was lost"))
}
