// What each mineral adds up to over a path.
//
// The cooling rounds each uptake to the last digit of what the liquid holds, which can be as much
// as a rare mineral takes in a step. So this grows the path's crystals again, in double precision.
// A change to how a crystal grows has to be made in cooling.stet and envelope.stet too.
import ./cooling { nearly_whole }
import ./history { History }
import ./rules { Candidate, Mineral, Rules, total_rounding }

type Growth { to_grow: F64 = 0.0, taken: F64 = 0.0 }

// By mineral, returns what it took as a fraction of what it was to grow, or none if it never
// formed.
pub fn mineral_totals(rules: Rules, candidate: Candidate, history: History) -> List<F64?> {
  // A rare enough mineral could fill itself from what rounding leaves of a rock that's all listed.
  var held = rules.mixture(candidate)
  if held[rules.unlisted()] <= total_rounding { held[rules.unlisted()] = 0.0 }

  (wall_rock, degrees) = (rules.wall_rock(), rules.degrees_per_step())
  var sums = List.filled(rules.minerals.size, Growth {})
  for turns in history.turns.chunks_by(turn => turn.step) {
    var crystals = 0.0
    for turn in turns {
      growth = grow(rules.minerals[turn.mineral], degrees, edit held)
      sums[turn.mineral].to_grow += growth.to_grow
      sums[turn.mineral].taken += growth.taken
      crystals += growth.taken
    }

    // A magma that has turned solid needs no care, because no mineral is on after that.
    if rules.temperatures[turns[0].step] >= rules.wall_solidus {
      melted = F64(candidate.r) * crystals
      for component, fraction in wall_rock { held[component] += melted * fraction }
    }
  }

  List.filled_by(sums.size, mineral => {
    sum = sums[mineral]
    if history.crops[mineral] is none or sum.to_grow == 0.0 { return none }
    some(sum.taken / sum.to_grow)
  })
}

// Takes one step's crystal from the masses that the liquid holds.
fn grow(mineral: Mineral, degrees: F64, edit held: [F64]) -> Growth {
  mass = held.sum()
  full_log = degrees * (-mineral.rate).log1p()
  wanted = -full_log.expm1() * mass
  contents = mineral.contents.filter(content => not content.is_negligible())
  var to_grow = wanted, taken = 0.0
  for content in contents {
    to_grow = min(to_grow, held[content.component] / content.fraction)
  }

  for content in contents {
    edit stock = held[content.component]
    request = if stock / content.fraction <= to_grow { stock } else { to_grow * content.fraction }
    taken += withdraw(edit stock, request)
  }

  // At a rate of 100% the logarithm is infinite, so it mustn't meet a coefficient of zero.
  is_cut = to_grow < wanted * F64(nearly_whole)
  log_left = if is_cut { (-to_grow / mass).log1p() } else { full_log }
  for partition in mineral.partitions {
    if partition.coefficient == 0.0 { continue }
    edit stock = held[partition.component]
    taken += withdraw(edit stock, -(partition.coefficient * log_left).expm1() * stock)
  }

  unlisted = held.size - 1
  if taken < to_grow { taken += withdraw(edit held[unlisted], to_grow - taken) }
  Growth { to_grow, taken }
}

fn withdraw(edit held: F64, wanted: F64) -> F64 {
  taken = min(wanted, held)
  held -= taken
  taken
}
