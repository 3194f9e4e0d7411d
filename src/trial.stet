// How one of the best candidates did, in enough detail to show it.
import ./history { History }
import ./nearest { Target }
import ./rules { Rules }
import ./samples { Sample }
import ./score { mean_misfit }
import ./verdict { Verdict, judge }

pub data Trial {
  number: Size,
  verdict: Verdict,
  steps: List<Size>,  // By sample, the step that it was judged at.
  misfit: F64,
}

pub fn Trial.new(rules: Rules, samples: [Sample], number: Size) -> Trial {
  liquids = History(rules, rules.candidate(number)).liquids
  approaches = samples.map(sample => Target(sample).approach(liquids))
  nearest: List<List<F32>> = approaches.map(approach => liquids[approach.step])
  verdict = judge(samples, nearest)
  counted = if verdict.placed.is_empty() { verdict.unexplained[..] } else { verdict.placed[..] }

  Trial {
    number,
    steps: approaches.map(approach => approach.step),
    misfit: mean_misfit(counted.sum(sample => F64(approaches[sample].distance)), counted.size),
    verdict,
  }
}
