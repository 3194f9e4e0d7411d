// Decides which candidates have to be cooled.
//
// It starts with one tile that covers the grid. A tile is dropped once its bound shows that none of
// its candidates fits, would be among the leaders or would change the map. Otherwise it's split,
// until its parts are small enough to cool. The findings are those of cooling every candidate,
// whatever order the jobs finish in.
import ./cooling { Plan }
import ./findings { Findings }
import ./leaders { Top }
import ./nearest { Targets }
import ./rules { Rules }
import ./score { PathScore, Prospect, Score, most_steps, narrowed, score_candidates }
import ./stock { lanes }
import ./tile { Tile }

// These only affect time and memory.
pub data Sizes {
  // It's quicker to cool this many candidates than to try to rule them out.
  max_cooled: Int where it >= 1 = 10,
  // So it is for this many, if one of them fits or their envelope shows nothing at all.
  max_stubborn: Size = 256,
  // The grid is cut into this many tiles before any is bounded, as larger ones are seldom dropped.
  min_tiles: Size = 128,
  // Tiles are queued in batches of about this many, so that similar ones can share a job.
  queued: Int where it >= 1 = 512,
  // Past this many, the newest tiles are split first, so that memory doesn't grow with the grid.
  max_to_split: Size = 1024,
}

// Large tiles come first, as what they show helps to drop small ones. A job cools for as long as
// its longest lane needs, so those that need as many steps are kept together.
fn comes_before(a: Prospect, b: Prospect) -> Bool { priority(a) > priority(b) }

fn priority(prospect: Prospect) -> (Int, Size, Int) {
  (-u64(prospect.tile.size()).leading_zeros() / 2, prospect.steps, -prospect.bound.number)
}

// A probe cools just the middle of each tile, which often shows that the rest has nothing to add.
pub type Job = bound(List<Prospect>) | probe(List<Prospect>) | cool(List<Prospect>, Top)

pub type Outcome =
  | bounded(List<Prospect>)
  | probed(List<Prospect>, List<PathScore>)
  | cooled(Findings)

pub fn Job.run(take self, plan: Plan, targets: Targets) -> Outcome {
  match take self {
    :bound(prospects) => :bounded(narrowed(plan, targets, prospects))
    :probe(prospects) => {
      middles = prospects.map(prospect => prospect.tile.middle_number(plan.rules))
      :probed(prospects, score_candidates(plan, targets, middles, most_steps(prospects)))
    }
    :cool(prospects, top) => cool_all(plan, targets, prospects, top)
  }
}

fn cool_all(plan: Plan, targets: Targets, prospects: [Prospect], top: Top) -> Outcome {
  rules = plan.rules
  var numbers = List<Size>(), findings = Findings(rules, top, targets.horizon)
  for prospect in prospects { numbers.append(prospect.tile.numbers(rules)) }

  steps = most_steps(prospects)
  for batch in numbers.chunks(lanes) {
    for path in score_candidates(plan, targets, batch, steps) { findings.add(rules, path) }
  }

  :cooled(findings)
}

pub type Agenda {
  pub readonly findings: Findings,
  sizes: Sizes,
  to_split: Deque<Prospect>,
  to_bound: Heap<Prospect> = Heap(),
  to_probe: Heap<Prospect> = Heap(),
  to_cool: Deque<Prospect> = Deque(),
}

pub fn Agenda.new(rules: Rules, targets: Targets, top: Top, sizes: Sizes = Sizes {}) -> Agenda {
  whole = Prospect {
    tile: Tile.whole(rules),
    bound: Score.perfect(0, targets),
    steps: rules.temperatures.size,
  }

  Agenda { findings: Findings(rules, top, targets.horizon), sizes, to_split: Deque.of([whole]) }
}

// A job only has spare lanes if there's nothing else to do.
pub fn Agenda.next_job(edit self, rules: Rules) -> Job? {
  if @longest_queue() < lanes { @fill_queues(rules) }
  count = min(@longest_queue(), lanes)
  if count == 0 { return none }
  if @to_bound.size >= count { return :bound(take_first(edit @to_bound, count)) }
  if @to_probe.size >= count { return :probe(take_first(edit @to_probe, count)) }
  :cool(@take_to_cool(), @findings.leaders.top)
}

// While there's plenty to cool, jobs are large, so that the cores don't queue for the agenda.
// Toward the end they shrink to one row of lanes, so that the cores finish together.
fn Agenda.take_to_cool(edit self) -> List<Prospect> {
  count = @to_cool.size / 16
  var taken = List<Prospect>(), size = 0
  while @to_cool.first() is some(next) {
    fills_spare_lanes = size + next.tile.size() <= size.round_up(lanes)
    if taken.size > count and not fills_spare_lanes { break }
    size += next.tile.size()
    taken.push(next)
    @to_cool.pop_front()
  }

  taken
}

fn Agenda.longest_queue(self) -> Size { max(max(@to_bound.size, @to_probe.size), @to_cool.size) }

fn take_first(edit queue: Heap<Prospect>, count: Size) -> List<Prospect> {
  var first = List<Prospect>()
  while first.size < count and queue.pop(comes_before) is some(prospect) { first.push(prospect) }
  first
}

fn Agenda.matters(self, rules: Rules, prospect: Prospect) -> Bool {
  @findings.could_change(rules, prospect)
}

fn Agenda.fill_queues(edit self, rules: Rules) {
  while @longest_queue() < @sizes.queued {
    is_long = @to_split.size > @sizes.max_to_split
    prospect = (if is_long { @to_split.pop_back() } else { @to_split.pop_front() }) else return
    if not @matters(rules, prospect) { continue }
    for tile in prospect.tile.split(rules) { @queue(rules, Prospect { ..prospect, tile }) }
  }
}

fn Agenda.queue(edit self, rules: Rules, part: Prospect) {
  if not @matters(rules, part) { return }
  if part.tile.size() <= @sizes.max_cooled {
    @to_cool.push_back(part)
  } else if part.tile.size() * @sizes.min_tiles <= rules.candidate_count() {
    @to_bound.push(part, comes_before)
  } else {
    @to_split.push_back(part)
  }
}

// Smaller parts of such a tile are unlikely to be dropped either, so it's cooled sooner.
fn Agenda.keep_stubborn(edit self, prospect: Prospect) {
  if prospect.tile.size() <= @sizes.max_stubborn {
    @to_cool.push_back(prospect)
  } else {
    @to_split.push_back(prospect)
  }
}

pub fn Agenda.record(edit self, rules: Rules, take outcome: Outcome) {
  match take outcome {
    :bounded(prospects) => for prospect in prospects {
      if not @matters(rules, prospect) { continue }
      if prospect.bound.is_perfect() {
        @keep_stubborn(prospect)
      } else if prospect.tile.is_in_one_cell(rules) {
        @to_probe.push(prospect, comes_before)
      } else {
        @to_split.push_back(prospect)
      }
    }
    :probed(prospects, paths) => {
      // A fit isn't counted yet. Its tile can't be dropped, so it will be cooled again.
      for lane, prospect in prospects {
        @findings.preview(rules, paths[lane])
        if paths[lane].score.is_fit() {
          @keep_stubborn(prospect)
        } else {
          @to_split.push_back(prospect)
        }
      }
    }
    :cooled(findings) => @findings.merge(findings)
  }
}
