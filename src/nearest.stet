// Finds how near each lane's path comes to each sample.
//
// The distance is the worst miss among the required elements, counted in uncertainties. Paths
// aren't kept. They're searched a short stretch at a time as they cool, and a sample skips a
// stretch if the box around it is too far away in every lane.
part proofs/nearest

import masks
import ./cooling { is_sane, max_concentration }
import ./rules { Rules }
import ./samples { Measurement, Sample }
import ./stock { Lane, Row, greater, has_lane, lanes, lanes_where, lesser, zeros }
import ./verdict { is_placed, is_within }

type Aim { element: Size, value: F32, weight: F32 }

inline fn Aim.distance(self, concentration: F32) -> F32 { (concentration - @value).abs() * @weight }

// A sample's required elements. Distances are rounded, so they only say whether it's placed if
// they're less than `inside`, or at least `outside`. Both are usually very close to 1.
pub type Target { pub readonly sample: Sample, aims: List<Aim>, inside: F32, outside: F32 }
  claim not @inside.is_nan() and every aim in @aims { aim.is_sane() }
  claim every measured in @sample.measurements {
    if measured.is_required {
      any aim in @aims { aim.vouches_for(measured, @inside) }
    }
  }

pub fn Target.new(sample: Sample) -> Target {
  claim identical(result.sample, sample)

  var aims = List<Aim>(), shift = 0.0
  for at, measured in sample.measurements {
    invariant 0.0 <= shift <= 1e16 and every aim in aims { aim.is_sane() }
    invariant every earlier in sample.measurements[..at] {
      if earlier.is_required {
        shift_of(earlier) <= shift and any aim in aims { identical(aim, aim_at(earlier)) }
      }
    }

    if not measured.is_required { continue }
    value = F32(measured.value)
    aims.push(Aim { element: measured.element, value, weight: F32(1.0 / measured.uncertainty) })
    shift = max(shift, (F64(value) - measured.value).abs() / measured.uncertainty)
  }

  prove every measured in sample.measurements {
    if measured.is_required and shift_of(measured) <= shift {
      aim_at(measured).vouches_for(measured, inside_for(shift))
    }
  } by {
    aim_vouches(measured, shift)
  }

  // Rounding a value shifts the distance, and four more roundings scale it by up to 6e-8 each.
  Target {
    sample,
    aims,
    inside: F32(1.0 - shift - 1e-6),
    outside: F32((1.0 + shift) * (1.0 + 1e-6)),
  }
}

pub data Approach { step: Size, distance: F32 }

// Searches one path. Of steps that are equally near, this finds the earliest.
pub fn Target.approach(self, liquids: [List<F32>]) -> Approach {
  var best = Approach { step: 0, distance: F32.infinity() }
  for step, liquid in liquids {
    var distance: F32 = 0.0
    for aim in @aims {
      distance = greater(aim.distance(liquid[aim.element]), distance)
      if distance >= best.distance { break }
    }

    if distance < best.distance { best = Approach { step, distance } }
  }

  best
}

// How far from a sample the search looks. It's much quicker to stop where it can't be placed.
pub type Horizon = placement | unlimited

inline fn Target.reach(self, horizon: Horizon) -> F32 {
  if horizon is :placement { @outside } else { F32.infinity() }
}

pub type Targets { pub readonly list: List<Target>, pub readonly horizon: Horizon }

pub fn Targets.new(samples: [Sample], horizon: Horizon) -> Targets {
  claim result.list.size == samples.size and result.horizon == horizon
  claim every i, sample in samples { identical(result.list[i].sample, sample) }

  Targets { list: samples.map(sample => Target(sample)), horizon }
}

// One element's rows for this many steps fit in registers, and a whole stretch in the first cache.
const stretch_steps = 8

type Block = [Row; stretch_steps]

// The last few liquids of each lane, with a block for each element.
pub type Stretch {
  blocks: List<Block>,
  size: Int where 0 <= it <= stretch_steps = 0,
  pub readonly path: ProofOnly<List<List<Row>>> = proof_only([]),  // All that was ever pushed.
}

// Each of its steps is a liquid of its path, and those have only sane concentrations.
pub spec fn Stretch.is_on_path(self) -> Bool {
  (every liquids in @path { is_sane(liquids) }) and are_steps_of(@blocks, @size, @path)
}

pub fn Stretch.new(rules: Rules) -> Stretch {
  claim result.path.is_empty() and result.is_on_path()

  Stretch { blocks: List.filled(rules.elements.size, [zeros; stretch_steps]) }
}

pub fn Stretch.is_full(self) -> Bool { @size == stretch_steps }

pub inline fn Stretch.push(edit self, liquids: [Row]) {
  require @size < stretch_steps, liquids.size >= @blocks.size

  claim identical(@path, old @path + [liquids])
  claim if (old self).is_on_path() and is_sane(liquids) { @is_on_path() }

  step = @size
  for element, edit block in @blocks { block[step] = liquids[element] }
  @size += 1
  @path = proof_only(@path + [liquids])
}

// Makes the last step cover these liquids too. `outer` picks the bound to keep.
pub inline fn Stretch.widen(edit self, liquids: [Row], outer: fn(F32, F32) -> F32) {
  require @size > 0, liquids.size >= @blocks.size

  step = @size - 1
  for element, edit block in @blocks {
    var row = block[step]
    for k in 0..lanes { row[k] = outer(liquids[element][k], row[k]) }
    block[step] = row
  }
}

// Fills any spare steps with the last one, and makes the next push start a new stretch.
inline fn Stretch.close(edit self) {
  require @size > 0

  claim @size == 0 and identical(@path, old @path)
  claim repeats_last(old @blocks, @blocks, old @size, stretch_steps)

  for step in @size..stretch_steps {
    for edit block in @blocks { block[step] = block[step - 1] }
  }

  @size = 0
}

// How near the lanes have come to one sample so far.
pub type Closest {
  pub readonly distances: Row,  // These start at the horizon.
  refused: u32 = 0,             // The lanes that are nearer than `outside`, but don't place it.
  telling_aim: Size = 0,        // This ruled out the last stretch, so it's tried first on the next.
}

pub spec fn Closest.places(self, target: Target, k: Lane) -> Bool {
  @distances[k] < target.outside and not has_lane(@refused, k)
}

pub inline fn Closest.placed_lanes(self, target: Target) -> u32 {
  claim every k in 0..lanes { has_lane(result, k) == @places(target, k) }

  lanes_where(k => @distances[k] < target.outside) & ~@refused
}

type Span { low: Row, high: Row }

pub type Finder { pub readonly closest: List<Closest>, box: List<Span> = [] }

// Some liquid on a lane's path is within the uncertainty of each of the sample's required elements.
pub spec fn passes_by(path: [List<Row>], k: Lane, sample: Sample) -> Bool {
  any liquids in path { is_within(sample, liquids.map(row => row[k])) }
}

pub spec fn Finder.places(self, targets: Targets, sample: Int, k: Int) -> Bool {
  0 <= sample < min(@closest.size, targets.list.size)
    and 0 <= k < lanes
    and @closest[sample].places(targets.list[sample], k)
}

// A lane only places the samples that its path passes by.
pub spec fn Finder.is_true_to(self, targets: Targets, path: [List<Row>]) -> Bool {
  @closest.size == targets.list.size and every i, target in targets.list {
    every k in 0..lanes {
      if @closest[i].places(target, k) { passes_by(path, k, target.sample) }
    }
  }
}

pub fn Finder.new(targets: Targets) -> Finder {
  claim result.is_true_to(targets, [])

  Finder {
    closest: targets.list.map(target => Closest {
      distances: [target.reach(targets.horizon); lanes],
    }),
  }
}

// Searches the stretch, and empties it.
pub simd fn Finder.search_paths(edit self, targets: Targets, edit stretch: Stretch) {
  spec was_true = (old self).is_true_to(targets, old stretch.path) and (old stretch).is_on_path()
  claim if was_true { @is_true_to(targets, stretch.path) and stretch.is_on_path() }
  claim identical(stretch.path, old stretch.path)

  stretch.close()
  blocks = stretch.blocks[..]
  proof if was_true { closed_is_on_path(old stretch, blocks) }
  enclose(blocks, blocks, edit @box)
  for sample, edit closest in @closest {
    target = targets.list[sample]
    closest.update(target, @box, blocks)
    prove every k in 0..lanes {
      if was_true and is_met_in(blocks, k, target.sample) {
        passes_by(stretch.path, k, target.sample)
      }
    } by {
      met_on_path(blocks, stretch.path, k, target.sample)
    }
  }
}

inline fn Closest.update(edit self, target: Target, box: [Span], blocks: [Block]) {
  spec is_sound = is_boxed(box, blocks, blocks)
  claim every k in 0..lanes {
    if is_sound and @places(target, k) {
      (old self).places(target, k) or is_met_in(blocks, k, target.sample)
    }
  }

  known = @distances
  least = search(target.aims, edit @telling_aim, known, box, blocks, blocks) else return
  prove every k in 0..lanes {
    if is_sound and least[k] < known[k] and least[k] < target.inside {
      is_met_in(blocks, k, target.sample)
    }
  } by {
    inside_is_met(target, box, blocks, k, least[k])
  }

  nearer = lanes_where(k => least[k] < known[k])
  @distances = least
  @refused &= ~nearer
  var unsure = u64(nearer & lanes_where(k => least[k] >= target.inside) & @placed_lanes(target))
  while unsure != 0 {
    invariant every k in 0..lanes {
      if is_sound and @places(target, k) and not has_bit(unsure, k) {
        (old self).places(target, k) or is_met_in(blocks, k, target.sample)
      }
    }

    lane = masks.first_set_bit(unsure)
    if not is_placed_in(target, blocks, lane, least[lane]) { @refused |= u32(1) << lane }
    unsure = masks.clear_first_set_bit(unsure)
  }
}

// The same for envelopes, whose liquids are only known to be between those of two stretches. No
// path inside an envelope comes nearer than the distance that's found. Returns the lanes where this
// stretch is within the horizon of some sample.
pub simd fn Finder.search_envelopes(
  edit self,
  targets: Targets,
  edit lows: Stretch,
  edit highs: Stretch,
) -> u32 {
  lows.close()
  highs.close()
  enclose(lows.blocks, highs.blocks, edit @box)

  // Once a lane is known to be in range, only what would bring it nearer is of interest.
  var in_range = zeros
  for sample, edit closest in @closest {
    target = targets.list[sample]
    horizon = target.reach(targets.horizon)
    var limit = zeros
    for k in 0..lanes {
      limit[k] = if in_range[k] > 0.0 { closest.distances[k] } else { horizon }
    }

    least = search(target.aims, edit closest.telling_aim, limit, @box, lows.blocks, highs.blocks)
      else continue
    for k in 0..lanes {
      in_range[k] = if least[k] < limit[k] { 1.0 } else { in_range[k] }
      closest.distances[k] = lesser(least[k], closest.distances[k])
    }
  }

  lanes_where(k => in_range[k] > 0.0)
}

// Judges the sample at the first step of a stretch that's as near as `least`.
fn is_placed_in(target: Target, blocks: [Block], lane: Lane, least: F32) -> Bool {
  claim if result { is_met_in(blocks, lane, target.sample) }

  for step in 0..stretch_steps {
    if target.aims.all(aim => aim.distance(blocks[aim.element][step][lane]) <= least) {
      return is_placed(target.sample, blocks.map(block => block[step][lane]))
    }
  }

  panic("the distance came from this stretch")
}

inline fn enclose(lows: [Block], highs: [Block], edit box: List<Span>) {
  require highs.size == lows.size

  claim if are_ordered(lows, highs) { is_boxed(box, lows, highs) }

  box.clear()
  for element in 0..lows.size {
    var low = lows[element][0], high = highs[element][0]
    for step in 1..stretch_steps {
      invariant if are_ordered(lows, highs) {
        Span { low, high }.holds(lows[element], highs[element], step)
      }

      for k in 0..lanes {
        low[k] = lesser(lows[element][step][k], low[k])
        high[k] = greater(highs[element][step][k], high[k])
      }
    }

    box.push(Span { low, high })
  }
}

// Each step's liquid is somewhere from its low to its high. Returns the least of `limit` and each
// step's distance, or none if the box shows that no lane is under the limit.
inline fn search(
  aims: [Aim],
  edit telling_aim: Size,
  limit: Row,
  box: [Span],
  lows: [Block],
  highs: [Block],
) -> Row? {
  // A distance under the limit is that of a real step.
  claim if result is some(least)
      and is_boxed(box, lows, highs)
      and every aim in aims { aim.is_sane() } {
    every k in 0..lanes {
      identical(least[k], limit[k])
        or (least[k] < limit[k] and is_reached(aims, lows, highs, k, least[k]))
    }
  }

  spec is_sound = is_boxed(box, lows, highs) and every aim in aims { aim.is_sane() }
  var floor = aims[telling_aim].distance_to(box, zeros)
  if lanes_where(k => floor[k] < limit[k]) == 0 { return none }

  var open: u32 = 0
  for index, aim in aims {
    invariant every k in 0..lanes { floor[k] >= 0.0 }
    invariant if index > 0 {
      every k in 0..lanes { has_lane(open, k) == (floor[k] < limit[k]) }
    }

    floor = aim.distance_to(box, floor)
    open = lanes_where(k => floor[k] < limit[k])
    if open == 0 {
      telling_aim = index
      return none
    }
  }

  // No step is nearer than the box, so an element only matters if it can be farther than that.
  var by_step = [floor; stretch_steps]
  for done, aim in aims {
    invariant every step in 0..stretch_steps {
      every k in 0..lanes { by_step[step][k] >= floor[k] }
    }

    invariant if is_sound {
      every step in 0..stretch_steps {
        every k in 0..lanes {
          if floor[k] < limit[k] {
            every i in 0..done { aims[i].reaches(lows, highs, step, k, by_step[step][k]) }
          }
        }
      }
    }

    span = box[aim.element]
    farther = lanes_where(k => miss(span.high[k], span.low[k], aim.value, aim.weight) > floor[k])
    if farther & open == 0 {
      prove every step in 0..stretch_steps {
        every k in 0..lanes {
          if is_sound and floor[k] < limit[k] { aim.reaches(lows, highs, step, k, floor[k]) }
        }
      } by {
        box_is_farthest(aim, box, lows, highs, step, k)
      }

      continue
    }

    aim.raise(edit by_step, lows, highs)
  }

  least_of(by_step, limit)
}

// Makes each step's distance at least what it is in this element.
inline fn Aim.raise(self, edit by_step: Block, lows: [Block], highs: [Block]) {
  require @element < lows.size, @element < highs.size

  claim every step in 0..stretch_steps {
    every k in 0..lanes {
      identical(by_step[step][k], greater(@miss_at(lows, highs, step, k), (old by_step)[step][k]))
    }
  }

  (element, value, weight) = (@element, @value, @weight)
  for step in 0..stretch_steps {
    for k in 0..lanes {
      here = miss(lows[element][step][k], highs[element][step][k], value, weight)
      by_step[step][k] = greater(here, by_step[step][k])
    }
  }
}

inline fn least_of(by_step: Block, limit: Row) -> Row {
  claim every k in 0..lanes { is_least_or_limit(result[k], by_step, k, limit[k]) }

  var least = limit
  for step in 0..stretch_steps {
    for k in 0..lanes { least[k] = lesser(by_step[step][k], least[k]) }
  }

  least
}

// Returns the distance to the box in this element, or `floor` if that's more.
inline fn Aim.distance_to(self, box: [Span], floor: Row) -> Row {
  span = box[@element]
  var worst = zeros
  for k in 0..lanes {
    worst[k] = greater(miss(span.low[k], span.high[k], @value, @weight), floor[k])
  }

  worst
}

// This rounds as `Aim.distance` does, so it's never more than the distance of anything from `low`
// to `high`. With those two swapped, it's never less.
inline fn miss(low: F32, high: F32, value: F32, weight: F32) -> F32 {
  greater(low - value, value - high) * weight
}
