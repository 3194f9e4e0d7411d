// Decides which candidates have to be cooled.
//
// It starts with one tile that covers the grid. A tile is dropped once its bound shows that none of
// its candidates fits, would be among the leaders or would change the map. Otherwise it's split,
// until its parts are small enough to cool. The findings are those of cooling every candidate,
// whatever order the jobs finish in.
import ./cooling { Plan }
import ./leaders { Leaders, Top }
import ./nearest { Targets }
import ./rules { Rules }
import ./score { Score, bound_tiles, score_candidates }
import ./stock { lanes }
import ./survey { Survey }
import ./tile { Tile }

// These only affect time and memory.
pub data Sizes {
  // It's quicker to cool this many candidates than to try to rule them out.
  max_cooled: Int where it >= 1 = 10,
  // The grid is cut into this many tiles before any is bounded, as larger ones are seldom dropped.
  min_tiles: Size = 128,
  // Past this many, the newest prospects are taken first, so that memory doesn't grow with the
  // grid.
  max_prospects: Size = 2048,
}

// A tile, with a score that none of its candidates beats.
type Prospect { tile: Tile, bound: Score }

// Each job has work for up to one row of lanes. A probe cools just the middle of each tile, which
// often shows that the rest of it has nothing to add.
pub type Job = bound(List<Tile>) | probe(List<Prospect>) | cool(List<Size>)

pub type Outcome =
  | bounded(List<Prospect>)
  | probed(List<Prospect>, List<Score>)
  | cooled(List<Score>)

pub fn Job.run(take self, plan: Plan, targets: Targets) -> Outcome {
  match take self {
    :bound(tiles) => {
      bounds = bound_tiles(plan, targets, tiles)
      :bounded(List.filled_by(tiles.size, i => Prospect { tile: tiles[i], bound: bounds[i] }))
    }
    :probe(prospects) => {
      middles = prospects.map(prospect => prospect.tile.middle_number(plan.rules))
      :probed(prospects, score_candidates(plan, targets, middles))
    }
    :cool(numbers) => :cooled(score_candidates(plan, targets, numbers))
  }
}

pub type Agenda {
  pub readonly leaders: Leaders,
  pub readonly survey: Survey,
  // Large tiles come first, as what they show helps to drop small ones.
  sizes: Sizes,
  prospects: Deque<Prospect>,
  to_bound: List<Tile> = [],
  to_probe: List<Prospect> = [],
  to_cool: List<Size> = [],
}

pub fn Agenda.new(rules: Rules, targets: Targets, top: Top, sizes: Sizes = Sizes {}) -> Agenda {
  whole = Prospect { tile: Tile.whole(rules), bound: Score.perfect(0, targets) }

  Agenda {
    leaders: Leaders(top, targets.horizon),
    survey: Survey(rules),
    sizes,
    prospects: Deque.of([whole]),
  }
}

// A job only has spare lanes if there's nothing else to do.
pub fn Agenda.next_job(edit self, rules: Rules) -> Job? {
  while @longest_queue() < lanes {
    next = if @prospects.size > @sizes.max_prospects {
      @prospects.pop_back()
    } else {
      @prospects.pop_front()
    }

    prospect = next else break
    if @matters(rules, prospect) { @open(rules, prospect) }
  }

  count = min(@longest_queue(), lanes)
  if count == 0 { return none }
  if @to_probe.size >= count { return :probe(take_first(edit @to_probe, count)) }
  if @to_bound.size >= count { return :bound(take_first(edit @to_bound, count)) }
  :cool(take_first(edit @to_cool, count))
}

fn Agenda.longest_queue(self) -> Size { max(max(@to_bound.size, @to_probe.size), @to_cool.size) }

fn take_first<T: Owned>(edit queue: List<T>, count: Size) -> List<T> {
  rest = queue.split_off(count)
  replace(edit queue, rest)
}

fn Agenda.matters(self, rules: Rules, prospect: Prospect) -> Bool {
  @leaders.would_take(prospect.bound) or @survey.could_change(rules, prospect.tile, prospect.bound)
}

fn Agenda.open(edit self, rules: Rules, prospect: Prospect) {
  prospect.tile.split(rules, tile => {
    part = Prospect { tile, bound: prospect.bound }
    if not @matters(rules, part) { return }
    if tile.size() <= @sizes.max_cooled {
      tile.each_number(rules, number => @to_cool.push(number))
    } else if tile.size() * @sizes.min_tiles <= rules.candidate_count() {
      @to_bound.push(tile)
    } else {
      @prospects.push_back(part)
    }
  })
}

pub fn Agenda.record(edit self, rules: Rules, take outcome: Outcome) {
  match take outcome {
    :bounded(prospects) => for prospect in prospects {
      if not @matters(rules, prospect) { continue }
      if prospect.tile.is_in_one_cell(rules) {
        @to_probe.push(prospect)
      } else {
        @prospects.push_back(prospect)
      }
    }
    :probed(prospects, scores) => {
      // A fit isn't counted yet. Its tile can't be dropped, so it will be cooled again.
      for score in scores {
        @survey.mark(rules, score)
        @leaders.offer(score)
      }

      for prospect in prospects { @prospects.push_back(prospect) }
    }
    :cooled(scores) => for score in scores {
      @survey.add(rules, score)
      @leaders.offer(score)
    }
  }
}
