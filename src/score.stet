// What the search needs to know of a candidate: how many samples it places, and how closely.
import ./cooling { Plan }
import ./envelope
import ./nearest { Finder, Stretch, Targets, passes_by }
import ./stock { Lane, Row, greater, lanes, lesser }
import ./tile { Tile }

pub data Score { number: Size, placed: Size, unexplained: Size, misfit: F64 }
  where not misfit.is_nan()

pub fn Score.perfect(number: Size, targets: Targets) -> Score {
  Score { number, placed: targets.list.size, unexplained: 0, misfit: 0.0 }
}

pub fn Score.is_fit(self) -> Bool { @unexplained == 0 }
pub fn Score.is_perfect(self) -> Bool { @is_fit() and @misfit == 0.0 }

pub fn Score.beats(self, other: Score) -> Bool {
  // More samples placed comes first, then less misfit, and then the earlier candidate.
  claim result
    == if @unexplained != other.unexplained {
      @unexplained < other.unexplained
    } else if @misfit != other.misfit {
      @misfit < other.misfit
    } else {
      @number < other.number
    }

  (@unexplained, @misfit, @number) < (other.unexplained, other.misfit, other.number)
}

// The score is for the same samples as the bound, and no better.
pub spec fn Score.is_under(self, bound: Score) -> Bool {
  not @beats(bound) and @placed + @unexplained == bound.placed + bound.unexplained
}

// The mean is rounded to the places that are printed, so that noise doesn't break a tie.
pub fn mean_misfit(total: F64, count: Size) -> F64 {
  (total / F64(count) * 1000.0).round() / 1000.0
}

// The score of a path that was really cooled, which a tile's bound isn't. The path itself is only
// kept for the proof, as the liquids of its lane.
pub type PathScore {
  pub readonly score: Score,
  pub readonly targets: ProofOnly<Targets>,
  path: ProofOnly<List<List<Row>>>,
  lane: ProofOnly<Lane>,
}
  // It's never a fit if, all along the path, a required element of some sample misses.
  claim if @score.is_fit() {
    every target in @targets.list { passes_by(@path, @lane, target.sample) }
  }

// Cools the candidates with these numbers, one in each lane, for the first `steps` of their paths.
pub fn score_candidates(
  plan: Plan,
  targets: Targets,
  numbers: [Size],
  steps: Size,
) -> List<PathScore> {
  claim result.size == numbers.size and every k, each in result {
    each.score.number == numbers[k] and identical(each.targets, targets)
  }

  var finder = Finder(targets), stretch = Stretch(plan.rules)
  candidates = numbers.map(number => plan.rules.candidate(number))
  _ = plan.cool(candidates, steps, on_liquids: (_, liquids) => {
    invariant finder.is_true_to(targets, stretch.path) and stretch.is_on_path()

    if stretch.is_full() { finder.search_paths(targets, edit stretch) }
    stretch.push(liquids)
  })

  finder.search_paths(targets, edit stretch)
  var scores = List<PathScore>()
  for lane, score in tally(finder, targets, numbers) {
    scores.push(PathScore {
      score,
      targets: proof_only(targets),
      path: stretch.path,
      lane: proof_only(lane),
    })
  }

  scores
}

// A tile, with a score that none of its candidates beats. After the first `steps` of their paths,
// they're beyond the horizon of every sample.
pub data Prospect { tile: Tile, bound: Score, steps: Size }

pub fn most_steps(prospects: [Prospect]) -> Size {
  prospects.map(prospect => prospect.steps).max() else 0
}

// Returns the prospects with the bounds and the steps that their own envelopes show.
pub fn narrowed(plan: Plan, targets: Targets, prospects: [Prospect]) -> List<Prospect> {
  claim result.size == prospects.size
    and every i, prospect in prospects { result[i].tile == prospect.tile }

  var finder = Finder(targets), lows = Stretch(plan.rules), highs = Stretch(plan.rules)
  var needed = [1; lanes], visits = 0
  (tiles, steps) = (prospects.map(prospect => prospect.tile), most_steps(prospects))
  lost = envelope.follow(plan, tiles, steps, (step, low, high) => {
    // Searching two steps as one takes half the time, and hardly loosens the bound.
    visits += 1
    if visits % 2 == 0 {
      lows.widen(low, lesser)
      highs.widen(high, greater)
      return
    }

    if lows.is_full() {
      set_lanes(edit needed, finder.search_envelopes(targets, edit lows, edit highs), step)
    }

    lows.push(low)
    highs.push(high)
  })

  set_lanes(edit needed, finder.search_envelopes(targets, edit lows, edit highs), steps)
  bounds = tally(finder, targets, tiles.map(tile => tile.first_number(plan.rules)))
  List.filled_by(prospects.size, lane => {
    before = prospects[lane]
    if lost & (u32(1) << lane) != 0 { return before }
    Prospect { tile: before.tile, bound: bounds[lane], steps: min(needed[lane], before.steps) }
  })
}

inline fn set_lanes(edit numbers: [Int; lanes], chosen: u32, value: Int) {
  for k in 0..lanes {
    numbers[k] = if chosen & (u32(1) << k) != 0 { value } else { numbers[k] }
  }
}

// Unexplained samples only count toward the misfit if there are no others, or one stray lava would
// pull the ranking toward itself.
simd fn tally(finder: Finder, targets: Targets, numbers: [Size]) -> List<Score> {
  require numbers.size <= lanes

  claim result.size == numbers.size and every k, score in result { score.number == numbers[k] }
  claim every k, score in result {
    score.placed == range_list(0, finder.closest.size).count(i => finder.places(targets, i, k))
      and score.placed + score.unexplained == finder.closest.size
  }

  var counts = [0; lanes], placed_totals = [0.0; lanes], totals = [0.0; lanes]
  for sample, closest in finder.closest {
    invariant every k in 0..lanes {
      counts[k] == range_list(0, sample).count(i => finder.places(targets, i, k))
    }

    placed = closest.placed_lanes(targets.list[sample])
    for k in 0..lanes {
      is_placed = placed & (u32(1) << k) != 0
      counts[k] += Int(is_placed)
      placed_totals[k] += if is_placed { F64(closest.distances[k]) } else { 0.0 }
      totals[k] += F64(closest.distances[k])
    }
  }

  List.filled_by(numbers.size, k => {
    placed = counts[k]
    unexplained = finder.closest.size - placed
    misfit = if placed == 0 {
      mean_misfit(totals[k], unexplained)
    } else {
      mean_misfit(placed_totals[k], placed)
    }

    Score { number: numbers[k], placed, unexplained, misfit }
  })
}
