// Decides which candidates have to be cooled.
//
// It starts with one tile that covers the grid. A tile is dropped once its bound shows that none of
// its candidates fits, would be among the leaders or would change the map. Otherwise it's split,
// until its parts are small enough to cool. The standings are those of cooling every candidate,
// whatever order the jobs finish in.
import ./cooling { Plan }
import ./leaders { Top }
import ./nearest { Targets }
import ./rules { Rules }
import ./score { PathScore, Prospect, Score, most_steps, narrowed, score_candidates }
import ./standings { Standings }
import ./stock { lanes }
import ./tile { Tile }

// These only affect time and memory.
pub data Sizes {
  // It's quicker to cool this many candidates than to try to rule them out.
  max_cooled: Int where it >= 1 = 10,
  // So it is for this many, if one of them fits or their envelope shows nothing at all.
  max_stubborn: Size = 256,
  // The grid is cut into this many tiles before any is bounded, as larger ones are seldom dropped.
  min_tiles: Size = 128,
  // Tiles are queued in batches of about this many, so that similar ones can share a job.
  queued: Int where it >= 1 = 512,
  // Past this many, the newest tiles are split first, so that memory doesn't grow with the grid.
  max_to_split: Size = 1024,
}

// Large tiles come first, as what they show helps to drop small ones. A job cools for as long as
// its longest lane needs, so those that need as many steps are kept together.
fn comes_before(a: Prospect, b: Prospect) -> Bool { priority(a) > priority(b) }

fn priority(prospect: Prospect) -> (Int, Size, Int) {
  (-u64(prospect.tile.size()).leading_zeros() / 2, prospect.steps, -prospect.bound.number)
}

// A probe cools just the middle of each tile, which often shows that the rest has nothing to add.
pub type Job = bound(List<Prospect>) | probe(List<Prospect>) | cool(List<Prospect>, Top)

pub type Outcome =
  | bounded(List<Prospect>)
  | probed(List<Prospect>, List<PathScore>)
  | cooled(Standings)

spec fn times_in(prospects: [Prospect], rules: Rules, number: Size) -> Int {
  prospects.count(prospect => prospect.tile.holds(rules, number))
}

spec fn Job.prospects(self) -> [Prospect] {
  match self {
    :bound(prospects) | :probe(prospects) | :cool(prospects, _) => prospects
  }
}

spec fn Outcome.times_in(self, rules: Rules, number: Size) -> Int {
  match self {
    :bounded(prospects) | :probed(prospects, _) => times_in(prospects, rules, number)
    :cooled(standings) => standings.survey.times_counted(number)
  }
}

pub fn Job.run(take self, plan: Plan, targets: Targets) -> Outcome {
  // It hands back or counts each of its candidates once, and no others.
  claim every number: Size {
    result.times_in(plan.rules, number) == times_in((old self).prospects(), plan.rules, number)
  }

  match take self {
    :bound(prospects) => :bounded(narrowed(plan, targets, prospects))
    :probe(prospects) => {
      middles = prospects.map(prospect => prospect.tile.middle_number(plan.rules))
      :probed(prospects, score_candidates(plan, targets, middles, most_steps(prospects)))
    }
    :cool(prospects, top) => :cooled(cool_all(plan, targets, prospects, top))
  }
}

fn cool_all(plan: Plan, targets: Targets, prospects: [Prospect], top: Top) -> Standings {
  claim every number: Size {
    result.survey.times_counted(number) == times_in(prospects, plan.rules, number)
  }

  rules = plan.rules
  var numbers = List<Size>(), standings = Standings(rules, top, targets.horizon)
  for done, prospect in prospects {
    invariant every number: Size {
      numbers.count_of(number) == times_in(prospects[..done], rules, number)
    }

    numbers.append(prospect.tile.numbers(rules))
  }

  steps = most_steps(prospects)
  var first: Size = 0
  while first < numbers.size {
    end = min(first + lanes, numbers.size)
    for lane, path in score_candidates(plan, targets, numbers[first..end], steps) {
      invariant every number: Size {
        standings.survey.times_counted(number) == numbers[..first + lane].count_of(number)
      }

      standings.add(rules, path)
    }

    first = end
  }

  standings
}

pub type Agenda {
  pub readonly standings: Standings,
  rules: Rules,
  sizes: Sizes,
  to_split: Deque<Prospect>,
  to_bound: Heap<Prospect> = Heap(),
  to_probe: Heap<Prospect> = Heap(),
  to_cool: Deque<Prospect> = Deque(),
  dropped: ProofOnly<List<Prospect>> = proof_only([]),
}
  // Nothing within a dropped tile's bound could change the standings, then or later.
  claim every prospect in @dropped { @standings.can_drop(@rules, prospect) }

// How many times a candidate is queued, dropped or counted. The claims below keep this at one,
// apart from while a job has it.
spec fn Agenda.times_held(self, number: Size) -> Int {
  times_in(@to_split.items(), @rules, number)
    + times_in(@to_bound.items(), @rules, number)
    + times_in(@to_probe.items(), @rules, number)
    + times_in(@to_cool.items(), @rules, number)
    + times_in(@dropped, @rules, number)
    + @standings.survey.times_counted(number)
}

// It holds what it did before, and these too.
spec fn Agenda.has_gained(self, before: Agenda, prospects: [Prospect]) -> Bool {
  identical(@rules, before.rules) and every number: Size {
    @times_held(number) == before.times_held(number) + times_in(prospects, @rules, number)
  }
}

spec fn Agenda.is_idle(self) -> Bool {
  @to_split.size == 0 and @to_bound.size == 0 and @to_probe.size == 0 and @to_cool.size == 0
}

// Once all the jobs are back, a candidate was counted exactly once and offered to the leaders, or
// else it's in a dropped tile, and can't matter unless it beats that tile's bound.
pub proof fn nothing_is_missed(agenda: Agenda, score: Score) {
  spec (rules, standings, number) = (agenda.rules, agenda.standings, score.number)

  require agenda.is_idle(), rules.has_number(number), agenda.times_held(number) == 1

  claim if standings.survey.times_counted(number) > 0 {
    standings.survey.times_counted(number) == 1
      and any offered in standings.leaders.offered { offered.number == number }
  } else {
    any prospect in agenda.dropped {
      prospect.tile.holds(rules, number)
        and (standings.can_ignore(rules, score) or not score.is_under(prospect.bound))
    }
  }
}

pub fn Agenda.new(rules: Rules, targets: Targets, top: Top, sizes: Sizes = Sizes {}) -> Agenda {
  claim identical(result.rules, rules)
  claim every number: Size { result.times_held(number) == Int(rules.has_number(number)) }

  whole = Prospect {
    tile: Tile.whole(rules),
    bound: Score.perfect(0, targets),
    steps: rules.temperatures.size,
  }

  Agenda {
    standings: Standings(rules, top, targets.horizon),
    rules,
    sizes,
    to_split: Deque.of([whole]),
  }
}

// A job only has spare lanes if there's nothing else to do.
pub fn Agenda.next_job(edit self) -> Job? {
  claim if result is some(job) {
    (old self).has_gained(self, job.prospects())
  } else {
    @has_gained(old self, []) and @is_idle()
  }

  if @longest_queue() < lanes { @fill_queues() }
  count = min(@longest_queue(), lanes)
  if count == 0 { return none }
  if @to_bound.size >= count { return :bound(take_first(edit @to_bound, count)) }
  if @to_probe.size >= count { return :probe(take_first(edit @to_probe, count)) }
  :cool(take_to_cool(edit @to_cool), @standings.leaders.top)
}

// While there's plenty to cool, jobs are large, so that the cores don't queue for the agenda.
// Toward the end they shrink to one row of lanes, so that the cores finish together.
fn take_to_cool(edit queue: Deque<Prospect>) -> List<Prospect> {
  claim identical(result + queue.items(), old queue.items())

  count = queue.size / 16
  var taken = List<Prospect>(), size = 0
  while queue.first() is some(next) {
    fills_spare_lanes = size + next.tile.size() <= size.round_up(lanes)
    if taken.size > count and not fills_spare_lanes { break }
    size += next.tile.size()
    taken.push(next)
    queue.pop_front()
  }

  taken
}

fn Agenda.longest_queue(self) -> Size { max(max(@to_bound.size, @to_probe.size), @to_cool.size) }

fn take_first(edit queue: Heap<Prospect>, count: Size) -> List<Prospect> {
  claim is_permutation(result + queue.items(), old queue.items())

  var first = List<Prospect>()
  while first.size < count and queue.pop(comes_before) is some(prospect) { first.push(prospect) }
  first
}

// Drops the tile if it can't change the standings, and returns whether it did.
fn Agenda.try_drop(edit self, prospect: Prospect) -> Bool {
  claim if result { @has_gained(old self, [prospect]) } else { identical(self, old self) }

  if @standings.could_change(@rules, prospect) { return false }
  @dropped = proof_only(@dropped + [prospect])
  true
}

fn Agenda.fill_queues(edit self) {
  claim @has_gained(old self, [])
  claim @longest_queue() > 0 or @is_idle()

  while @longest_queue() < @sizes.queued {
    invariant @has_gained(old self, [])

    is_long = @to_split.size > @sizes.max_to_split
    prospect = (if is_long { @to_split.pop_back() } else { @to_split.pop_front() }) else return
    if not @try_drop(prospect) { @queue_parts(prospect) }
  }
}

fn Agenda.queue_parts(edit self, prospect: Prospect) {
  claim @has_gained(old self, [prospect])

  tiles = prospect.tile.split(@rules)
  for done, tile in tiles {
    invariant identical(@rules, old @rules) and every number: Size {
      @times_held(number)
        == (old self).times_held(number) + tiles[..done].count(part => part.holds(@rules, number))
    }

    @queue(Prospect { ..prospect, tile })
  }
}

fn Agenda.queue(edit self, part: Prospect) {
  claim @has_gained(old self, [part])

  if @try_drop(part) { return }
  if part.tile.size() <= @sizes.max_cooled {
    @to_cool.push_back(part)
  } else if part.tile.size() * @sizes.min_tiles <= @rules.candidate_count() {
    @to_bound.push(part, comes_before)
  } else {
    @to_split.push_back(part)
  }
}

// Smaller parts of such a tile are unlikely to be dropped either, so it's cooled sooner.
fn Agenda.keep_stubborn(edit self, prospect: Prospect) {
  claim @has_gained(old self, [prospect])

  if prospect.tile.size() <= @sizes.max_stubborn {
    @to_cool.push_back(prospect)
  } else {
    @to_split.push_back(prospect)
  }
}

pub fn Agenda.record(edit self, take outcome: Outcome) {
  claim identical(@rules, old @rules) and every number: Size {
    @times_held(number) == (old self).times_held(number) + (old outcome).times_in(@rules, number)
  }

  match take outcome {
    :bounded(prospects) => for done, prospect in prospects {
      invariant @has_gained(old self, prospects[..done])

      @record_bound(prospect)
    }
    :probed(prospects, paths) => for lane, prospect in prospects {
      invariant @has_gained(old self, prospects[..lane])

      @record_probe(prospect, paths[lane])
    }
    :cooled(standings) => @standings.merge(standings)
  }
}

fn Agenda.record_bound(edit self, prospect: Prospect) {
  claim @has_gained(old self, [prospect])

  if @try_drop(prospect) { return }
  if prospect.bound.is_perfect() {
    @keep_stubborn(prospect)
  } else if prospect.tile.is_in_one_cell(@rules) {
    @to_probe.push(prospect, comes_before)
  } else {
    @to_split.push_back(prospect)
  }
}

// A fit isn't counted yet. Its tile can't be dropped, so it will be cooled again.
fn Agenda.record_probe(edit self, prospect: Prospect, middle: PathScore) {
  claim @has_gained(old self, [prospect])

  @standings.preview(@rules, middle)
  if middle.score.is_fit() { @keep_stubborn(prospect) } else { @to_split.push_back(prospect) }
}
