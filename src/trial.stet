// How one of the best candidates did, in enough detail to show it.
import ./history { History }
import ./nearest { Target }
import ./rules { Rules }
import ./samples { Sample }
import ./score { Score, mean_misfit }
import ./verdict { Verdict, is_within, judge }

pub data Trial {
  number: Size,
  verdict: Verdict,
  steps: List<Size>,  // By sample, the step that it was judged at.
  misfit: F64,
}

// Each sample is placed exactly if it's within its uncertainties at its own step of this path, and
// it's a fit exactly if they all are.
pub spec fn Trial.is_true_to(self, samples: [Sample], liquids: [List<F32>]) -> Bool {
  @steps.size == samples.size
    and @verdict.size() == samples.size
    and (every step in @steps { step < liquids.size })
    and (every i, sample in samples {
      @verdict.placed.has(i) == is_within(sample, liquids[@steps[i]])
    })
    and @verdict.is_fit() == every i, sample in samples { is_within(sample, liquids[@steps[i]]) }
}

// Cools the candidate again, alone and to the end, and judges it. Panics if that disagrees with the
// score that ranked it, which only a bug could cause.
pub fn Trial.new(rules: Rules, samples: [Sample], ranked: Score) -> Trial {
  claim result.number == ranked.number and result.agrees_with(ranked)
  claim result.is_true_to(samples, History(rules, rules.candidate(ranked.number)).liquids)

  liquids = History(rules, rules.candidate(ranked.number)).liquids
  approaches = samples.map(sample => Target(sample).approach(liquids))
  nearest: List<List<F32>> = approaches.map(approach => liquids[approach.step])
  verdict = judge(samples, nearest)
  counted = if verdict.placed.is_empty() { verdict.unexplained[..] } else { verdict.placed[..] }

  trial = Trial {
    number: ranked.number,
    steps: approaches.map(approach => approach.step),
    misfit: mean_misfit(counted.sum(sample => F64(approaches[sample].distance)), counted.size),
    verdict,
  }

  if not trial.agrees_with(ranked) { panic("a path's verdict disagrees with its score") }
  trial
}

pub fn Trial.agrees_with(self, score: Score) -> Bool {
  @verdict.placed.size == score.placed
    and @verdict.unexplained.size == score.unexplained
    and @misfit == score.misfit
}
