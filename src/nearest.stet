// Finds the step at which each lane's path comes nearest to a sample.
//
// The distance is the worst miss among the required elements, counted in uncertainties. The paths
// are cut into stretches, each with a box around its liquids, and a stretch is skipped if its box
// is too far away in every lane.
import ./cooling { Paths }
import ./samples { Sample }
import ./stock { Row, greater, is_any_positive, lanes, lesser, zeros }

type Aim { element: Size, value: F32, weight: F32 }

pub data Approach { steps: [u32; lanes], misfits: Row }

// A sample's required elements, and the steps where the last batch of paths came nearest to it.
// Those only speed up the next search, and don't change its answer.
pub type Target { aims: List<Aim>, hints: [u32; 2] = [0, 0] }

pub fn Target.new(sample: Sample) -> Target {
  required = sample.measurements.filter(measured => measured.is_required)

  Target {
    aims: required.map(measured => Aim {
      element: measured.element,
      value: F32(measured.value),
      weight: F32(1.0 / measured.uncertainty),
    }),
  }
}

type Span { low: Row, high: Row }

// For each stretch of some paths, the span of each concentration.
pub type Boxes { spans: List<Span>, stretch_steps: Size }

pub fn Boxes.new(paths: Paths) -> Boxes {
  // This balances the work of testing every box against that of going through a few stretches.
  stretch_steps = (paths.step_count / 2).isqrt() + 1
  count = paths.step_count.ceil_div(stretch_steps) * paths.width
  Boxes { spans: List.filled(count, Span { low: zeros, high: zeros }), stretch_steps }
}

pub simd fn Boxes.enclose(edit self, paths: Paths) {
  for first in 0..paths.step_count by @stretch_steps {
    at = first / @stretch_steps * paths.width
    for component, start in paths.liquids(first) {
      var low = start, high = start
      for step in first + 1..min(first + @stretch_steps, paths.step_count) {
        row = paths.liquids(step)[component]
        for k in 0..lanes {
          (low[k], high[k]) = (lesser(row[k], low[k]), greater(row[k], high[k]))
        }
      }

      @spans[at + component] = Span { low, high }
    }
  }
}

// The boxes must enclose these paths. Of steps that are equally near, this finds the earliest.
pub simd fn Target.approach(edit self, paths: Paths, boxes: Boxes) -> Approach {
  var steps = [u32(0); lanes], misfits = [F32.infinity(); lanes]

  // Start just beyond a step that's known, so that the search finds it again or does better.
  for hint in @hints {
    known = distance(@aims, paths.liquids(hint))
    for k in 0..lanes { misfits[k] = lesser(known[k] * 1.001 + 0.001, misfits[k]) }
  }

  var at: Size = 0
  for first in 0..paths.step_count by boxes.stretch_steps {
    var room = distance_to_box(@aims, boxes.spans[at..at + paths.width])
    at += paths.width
    for k in 0..lanes { room[k] = misfits[k] - room[k] }
    if not is_any_positive(room) { continue }

    for step in first..min(first + boxes.stretch_steps, paths.step_count) {
      here = distance(@aims, paths.liquids(step))
      number = u32(step)
      for k in 0..lanes {
        steps[k] = if here[k] < misfits[k] { number } else { steps[k] }
        misfits[k] = lesser(here[k], misfits[k])
      }
    }
  }

  @hints = [steps[0], steps[lanes - 1]]
  Approach { steps, misfits }
}

inline fn distance(aims: [Aim], liquids: [Row]) -> Row {
  var worst = zeros
  for aim in aims {
    row = liquids[aim.element]
    for k in 0..lanes {
      worst[k] = greater((row[k] - aim.value).abs() * aim.weight, worst[k])
    }
  }

  worst
}

// This rounds as `distance` does, so it's never more than the distance to a liquid in the box.
inline fn distance_to_box(aims: [Aim], spans: [Span]) -> Row {
  var worst = zeros
  for aim in aims {
    span = spans[aim.element]
    for k in 0..lanes {
      gap = greater(span.low[k] - aim.value, aim.value - span.high[k])
      worst[k] = greater(gap * aim.weight, worst[k])
    }
  }

  worst
}
