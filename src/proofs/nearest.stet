// Why a sample that the search places is within its uncertainties, in spite of rounding.
part of nearest

spec fn Aim.is_sane(self) -> Bool { 0.0 <= @value <= 2e6 and 0.0 < @weight <= 2e9 }

spec fn aim_at(measured: Measurement) -> Aim {
  Aim {
    element: measured.element,
    value: F32(measured.value),
    weight: F32(1.0 / measured.uncertainty),
  }
}

// How far rounding moves the value, in uncertainties.
spec fn shift_of(measured: Measurement) -> F64 {
  (F64(F32(measured.value)) - measured.value).abs() / measured.uncertainty
}

spec fn inside_for(shift: F64) -> F32 { F32(1.0 - shift - 1e-6) }

// Any concentration that's nearer than `inside` is within the measurement's uncertainty.
spec fn Aim.vouches_for(self, measured: Measurement, inside: F32) -> Bool {
  @element == measured.element and every x: F32 {
    if 0.0 <= x <= max_concentration and miss(x, x, @value, @weight) < inside {
      (measured.value - F64(x)).abs() <= measured.uncertainty
    }
  }
}

proof fn aim_vouches(measured: Measurement, shift: F64) {
  require 0.0 <= shift <= 1e16, shift_of(measured) <= shift
  claim aim_at(measured).vouches_for(measured, inside_for(shift))

  aim = aim_at(measured)
  prove every x: F32 {
    if 0.0 <= x <= max_concentration and miss(x, x, aim.value, aim.weight) < inside_for(shift) {
      (measured.value - F64(x)).abs() <= measured.uncertainty
    }
  } by {
    rounding_is_allowed_for(x, measured.value, measured.uncertainty, shift)
  }
}

proof fn rounding_is_allowed_for(x: F32, value: F64, uncertainty: F64, shift: F64) {
  require 0.0 <= x <= max_concentration, 0.0 <= value <= 1e6, 1e-9 <= uncertainty <= 1e6
  require 0.0 <= shift <= 1e16, (F64(F32(value)) - value).abs() / uncertainty <= shift
  require miss(x, x, F32(value), F32(1.0 / uncertainty)) < inside_for(shift)
  claim (value - F64(x)).abs() <= uncertainty

  gap = greater(x - F32(value), F32(value) - x)
  gap_is_close(x, F32(value))

  // The gap to the rounded value and the value's own shift together are under one uncertainty.
  prove F64(gap) <= (1.0 - shift) * uncertainty - uncertainty * 5e-7
  shift_is_small((F64(F32(value)) - value).abs(), uncertainty, shift)
  gaps_add_up(F64(x), F64(F32(value)), value, F64(gap), uncertainty, shift)
}

proof fn gap_is_close(x: F32, y: F32) {
  require 0.0 <= x <= max_concentration, 0.0 <= y <= 2e6
  claim 0.0 <= greater(x - y, y - x) <= 2e11
  claim (F64(x) - F64(y)).abs() <= F64(greater(x - y, y - x)) * (1.0 + 1e-7) + 1e-30
}

proof fn shift_is_small(error: F64, uncertainty: F64, shift: F64) {
  require 0.0 <= error <= 2e6, 1e-9 <= uncertainty <= 1e6, error / uncertainty <= shift <= 1.0
  claim error <= shift * uncertainty * (1.0 + 1e-15) + 1e-40
}

proof fn gaps_add_up(x: F64, rounded: F64, value: F64, gap: F64, uncertainty: F64, shift: F64) {
  require 0.0 <= x <= 2e11, 0.0 <= rounded <= 2e6, 0.0 <= value <= 1e6, 0.0 <= gap <= 3e11
  require 1e-9 <= uncertainty <= 1e6, 0.0 <= shift <= 1.0
  require (x - rounded).abs() <= gap * (1.0 + 1e-7) + 1e-30
  require gap <= (1.0 - shift) * uncertainty - uncertainty * 5e-7
  require (rounded - value).abs() <= shift * uncertainty * (1.0 + 1e-15) + 1e-40
  claim (value - x).abs() <= uncertainty
}

spec fn is_step_of(blocks: [Block], step: Int, liquids: [Row]) -> Bool {
  0 <= step < stretch_steps
    and blocks.size <= liquids.size
    and every element, block in blocks { identical(block[step], liquids[element]) }
}

// The steps from `size` to `end` are copies of the one before them.
spec fn repeats_last(before: [Block], after: [Block], size: Int, end: Int) -> Bool {
  1 <= size and after.size == before.size and every element, block in after {
    every step in 0..min(end, stretch_steps) {
      identical(block[step], before[element][min(step, size - 1)])
    }
  }
}

spec fn are_ordered(lows: [Block], highs: [Block]) -> Bool {
  lows.size == highs.size and every element in 0..lows.size {
    every step in 0..stretch_steps {
      every k in 0..lanes {
        0.0 <= lows[element][step][k] <= highs[element][step][k] <= max_concentration
      }
    }
  }
}

spec fn Span.holds(self, lows: Block, highs: Block, steps: Int) -> Bool {
  every step in 0..min(steps, stretch_steps) {
    every k in 0..lanes {
      0.0 <= @low[k] <= lows[step][k] and highs[step][k] <= @high[k] <= max_concentration
    }
  }
}

spec fn is_boxed(box: [Span], lows: [Block], highs: [Block]) -> Bool {
  are_ordered(lows, highs)
    and box.size == lows.size
    and every element, span in box { span.holds(lows[element], highs[element], stretch_steps) }
}

spec fn Aim.miss_at(self, lows: [Block], highs: [Block], step: Int, k: Lane) -> F32 {
  require @element < lows.size, @element < highs.size, 0 <= step < stretch_steps

  miss(lows[@element][step][k], highs[@element][step][k], @value, @weight)
}

// In this element, the step is no farther than `distance`.
spec fn Aim.reaches(
  self,
  lows: [Block],
  highs: [Block],
  step: Int,
  k: Lane,
  distance: F32,
) -> Bool {
  @element < lows.size
    and @element < highs.size
    and 0 <= step < stretch_steps
    and @miss_at(lows, highs, step, k) <= distance
}

spec fn is_reached(aims: [Aim], lows: [Block], highs: [Block], k: Lane, distance: F32) -> Bool {
  any step in 0..stretch_steps {
    every aim in aims { aim.reaches(lows, highs, step, k, distance) }
  }
}

spec fn is_least_or_limit(least: F32, by_step: Block, k: Lane, limit: F32) -> Bool {
  identical(least, limit)
    or (least < limit and any step in 0..stretch_steps { identical(least, by_step[step][k]) })
}

spec fn is_met_in(blocks: [Block], k: Lane, sample: Sample) -> Bool {
  any step in 0..stretch_steps { is_within(sample, blocks.map(block => block[step][k])) }
}

proof fn box_is_farthest(aim: Aim, box: [Span], lows: [Block], highs: [Block], step: Int, k: Lane) {
  require aim.element < box.size, 0 <= step < stretch_steps
  claim if aim.is_sane() and is_boxed(box, lows, highs) {
    aim.miss_at(lows, highs, step, k)
      <= miss(box[aim.element].high[k], box[aim.element].low[k], aim.value, aim.weight)
  }
}

proof fn inside_is_met(target: Target, box: [Span], blocks: [Block], k: Lane, distance: F32) {
  require is_boxed(box, blocks, blocks)
  claim if distance < target.inside and is_reached(target.aims, blocks, blocks, k, distance) {
    is_met_in(blocks, k, target.sample)
  }

  prove every step in 0..stretch_steps {
    if distance < target.inside
        and every aim in target.aims { aim.reaches(blocks, blocks, step, k, distance) } {
      is_within(target.sample, blocks.map(block => block[step][k]))
    }
  }
}

spec fn are_steps_of(blocks: [Block], count: Int, path: [List<Row>]) -> Bool {
  every step in 0..count {
    any liquids in path { is_step_of(blocks, step, liquids) }
  }
}

proof fn closed_is_on_path(stretch: Stretch, blocks: [Block]) {
  require stretch.is_on_path(), repeats_last(stretch.blocks, blocks, stretch.size, stretch_steps)
  claim are_steps_of(blocks, stretch_steps, stretch.path) and are_ordered(blocks, blocks)
}

proof fn met_on_path(blocks: [Block], path: [List<Row>], k: Lane, sample: Sample) {
  require are_steps_of(blocks, stretch_steps, path)
  claim if is_met_in(blocks, k, sample) { passes_by(path, k, sample) }

  prove every step in 0..stretch_steps {
    every liquids in path {
      if is_step_of(blocks, step, liquids)
          and is_within(sample, blocks.map(block => block[step][k])) {
        is_within(sample, liquids.map(row => row[k]))
      }
    }
  }
}
