// Tries every candidate, on all cores, and keeps the best.
import parallel
import ./cooling { Paths, Plan }
import ./nearest { Approach, Boxes, Target }
import ./rules { Candidate, Rules }
import ./samples { Sample }
import ./stock { Lane, lanes }
import ./survey { Survey }
import ./verdict { Verdict, judge }

// This is enough to keep the cores busy when some candidates take longer than others.
const max_parts = 64

// How one candidate's path did.
pub data Trial {
  number: Size,
  verdict: Verdict,
  steps: List<Size>,  // By sample, the step that it was judged at.
  misfit: F64,
}

fn Trial.beats(self, other: Trial) -> Bool {
  (@verdict.unexplained.size, @misfit, @number)
    < (other.verdict.unexplained.size, other.misfit, other.number)
}

pub type Top = Int where it >= 1, "must be at least 1"

// The best trials so far. The heap has the worst of them first.
type Leaders { top: Top, heap: Heap<Trial> = Heap() }

fn Leaders.offer(edit self, take trial: Trial) {
  if @heap.size < @top {
    @heap.push(trial, (a, b) => b.beats(a))
  } else if @heap.peek() is some(worst) and trial.beats(worst) {
    @heap.replace_first(trial, (a, b) => b.beats(a))
  }
}

// `best` has the `top` best trials, best first.
pub data Results { best: List<Trial>, survey: Survey }

pub fn run(rules: Rules, samples: [Sample], top: Top) -> Results {
  plan = Plan(rules)
  count = rules.candidate_count()
  part_size = count.ceil_div(max_parts).round_up(lanes)
  parts = parallel.filled_by(count.ceil_div(part_size), part => {
    var leaders = Leaders { top }, seen = Survey(rules)
    first = part * part_size
    try_candidates(plan, samples, first, min(first + part_size, count), (take trial) => {
      seen.add(rules, trial.number, trial.verdict)
      leaders.offer(trial)
    })

    Results { best: (take leaders.heap).into_list(), survey: seen }
  })

  var best = List<Trial>(), survey = Survey(rules)
  for part in take parts {
    survey.merge(part.survey)
    best.append(take part.best)
  }

  best.sort_with((a, b) => a.beats(b))
  best.truncate(top)
  Results { best, survey }
}

fn try_candidates(plan: Plan, samples: [Sample], first: Size, end: Size, keep: fn(take Trial)) {
  var paths = Paths(plan.rules), boxes = Boxes(paths)
  var targets = samples.map(sample => Target(sample))
  var candidates = List<Candidate>(), approaches = List<Approach>()
  var liquids = List.filled(samples.size, List.filled(paths.width, F32(0)))
  for batch in first..end by lanes {
    candidates.clear()
    for number in batch..min(batch + lanes, end) { candidates.push(plan.rules.candidate(number)) }
    _ = plan.cool(candidates, edit paths, (_, _) => {})

    boxes.enclose(paths)
    approaches.clear()
    for edit target in targets { approaches.push(target.approach(paths, boxes)) }

    for lane in 0..candidates.size {
      steps: List<Size> = approaches.map(approach => approach.steps[lane])
      for sample, edit liquid in liquids {
        for component, row in paths.liquids(steps[sample]) { liquid[component] = row[lane] }
      }

      verdict = judge(samples, liquids)
      keep(Trial {
        number: batch + lane,
        misfit: mean_misfit(verdict, approaches, lane),
        verdict,
        steps,
      })
    }
  }
}

// Unexplained samples only count if there are no others, or one stray lava would pull the ranking
// toward itself. The mean is rounded to the places that are printed, so that noise doesn't
// break a tie.
fn mean_misfit(verdict: Verdict, approaches: [Approach], lane: Lane) -> F64 {
  counted = if verdict.placed.is_empty() { verdict.unexplained[..] } else { verdict.placed[..] }
  mean = counted.sum(sample => F64(approaches[sample].misfits[lane])) / F64(counted.size)
  (mean * 1000.0).round() / 1000.0
}
