// One candidate's cooling in full, with an account of where each element went.
import ./cooling { Plan, Turn }
import ./rules { Candidate, Rules }

// How far an element's books may be out, as a fraction of all that the mixture and the wall rock
// supplied.
const mass_tolerance = 1e-6

// What one mineral grew over a whole path. The mass is a fraction of the starting mixture.
pub data Crop { first_step: Size, last_step: Size, mass: F64 }

pub data History {
  liquids: List<List<F32>>,  // By step.
  melts: List<F64>,          // By step, the fraction of the starting mixture that's still liquid.
  assimilated: List<F64>,    // By step, all the wall rock melted so far, as a fraction of the same.
  crops: List<Crop?>,        // By mineral. It's none for one that never formed.
  turns: List<Turn>,         // In the order that they were taken.
}

// Panics if an element's mass isn't conserved, which only a bug could cause.
pub fn History.new(rules: Rules, candidate: Candidate) -> History {
  step_count = rules.temperatures.size
  var liquids = List<List<F32>>()
  var settled = List.filled(rules.component_count(), 0.0)
  var grown_in_step = List.filled(step_count, 0.0), gained_in_step = List.filled(step_count, 0.0)
  var assimilated = List.filled(step_count, 0.0)
  var crops: List<Crop?> = List.filled(rules.minerals.size, none)
  var turns = List<Turn>()
  plan = Plan(rules)
  left = plan.cool(
    [candidate],
    step_count,
    on_turn: turn => turns.push(turn),
    on_transfer: (transfer, taken) => {
      mass = F64(taken[0])
      if mass == 0.0 { return }
      step = transfer.step
      settled[transfer.component] += mass
      grown_in_step[step] += mass
      crop = crops[transfer.mineral] else Crop { first_step: step, last_step: step, mass: 0.0 }
      crops[transfer.mineral] = Crop { ..crop, last_step: step, mass: crop.mass + mass }
    },
    on_melt: (step, melted) => { assimilated[step] = F64(melted[0]) },
    on_gain: gain => {
      gained_in_step[gain.step] += F64(gain.after[0]) - F64(gain.before[0])
    },
    on_liquids: (step, rows) => {
      repeat_last(edit liquids, step)
      liquids.push(rows.map(row => row[0]))
    },
  )

  repeat_last(edit liquids, step_count)
  for step in 1..step_count { assimilated[step] += assimilated[step - 1] }

  wall_rock = rules.wall_rock()
  for component, start in rules.mixture(candidate) {
    supplied = start + assimilated[step_count - 1] * wall_rock[component]
    if not is_conserved(supplied, F64(left[component].held[0]) + settled[component]) {
      panic("an element's mass wasn't conserved")
    }
  }

  last_melt = left.sum(stock => F64(stock.held[0]))
  lost_in_step = List.filled_by(step_count, step => grown_in_step[step] - gained_in_step[step])
  History { liquids, melts: melts(last_melt, lost_in_step), assimilated, crops, turns }
}

// Fills in the steps where nothing grew.
fn repeat_last(edit liquids: List<List<F32>>, size: Size) {
  while liquids.size < size { liquids.push(liquids[liquids.size - 1]) }
}

// The second term is for masses that are too small for single precision to hold.
fn is_conserved(supplied: F64, end: F64) -> Bool {
  (end - supplied).abs() <= supplied * mass_tolerance + F64(F32.smallest_normal())
}

// Counts back from the end, so that rounding can't take a magma that's solid below zero.
fn melts(last_melt: F64, lost_in_step: [F64]) -> List<F64> {
  var by_step = List.filled(lost_in_step.size, last_melt)
  for step in reverse 1..by_step.size { by_step[step - 1] = by_step[step] + lost_in_step[step] }
  by_step
}
