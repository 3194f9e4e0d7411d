import sim
import ./cooling { Plan }
import ./generated { any_rules, any_samples }

fn plain_distance(sample: Sample, liquid: [F32]) -> F32 {
  var worst: F32 = 0.0
  for measured in sample.measurements {
    miss = (liquid[measured.element] - F32(measured.value)).abs()
    if measured.is_required { worst = max(worst, miss * F32(1.0 / measured.uncertainty)) }
  }

  worst
}

test "skipping stretches finds what trying every step does, batch after batch" (minerals: u8) {
  rules = any_rules(minerals % 5)
  sample = any_samples(rules, 1)[0]
  var paths = Paths(rules), boxes = Boxes(paths), target = Target(sample)
  for _ in 0..3 {
    candidates = List.filled_by(sim.one_of([1, 2, lanes]), _ => rules.candidate(Sim.below(35)))
    _ = Plan(rules).cool(candidates, edit paths, (_, _) => {})
    boxes.enclose(paths)
    approach = target.approach(paths, boxes)
    for lane in 0..candidates.size {
      distances =
        List.filled_by(paths.step_count, step => plain_distance(sample, paths.liquid(step, lane)))
      expect distances.min() == approach.misfits[lane]
      expect distances.find(approach.misfits[lane]) == Int(approach.steps[lane])
    }
  }
}
