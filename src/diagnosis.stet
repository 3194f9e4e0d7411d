// Works out where each sample lies on a ranked path, and which elements the path fails to explain.
import ./history { History }
import ./samples { Measurement, Sample }
import ./trial { Trial }
import ./verdict { Verdict }

pub data Finding { sample: Size, step: Size, misses: List<Measurement> }

// Both lists run from hot to cold.
pub data Diagnosis { placed: List<Finding>, unexplained: List<Finding> }

// Its lists have the verdict's samples, and only their order differs.
pub spec fn Diagnosis.follows(self, verdict: Verdict) -> Bool {
  is_permutation(@placed.map(finding => finding.sample), verdict.placed)
    and is_permutation(@unexplained.map(finding => finding.sample), verdict.unexplained)
}

pub fn Diagnosis.new(trial: Trial, samples: [Sample], history: History) -> Diagnosis {
  claim result.follows(trial.verdict)

  liquids = history.liquids

  Diagnosis {
    placed: findings(trial.verdict.placed, samples, liquids, sample => trial.steps[sample]),
    unexplained: findings(trial.verdict.unexplained, samples, liquids, sample => {
      most_telling_step(samples[sample], liquids)
    }),
  }
}

fn findings(
  chosen: [Size],
  samples: [Sample],
  liquids: [List<F32>],
  step_of: fn(Size) -> Size,
) -> List<Finding> {
  claim is_permutation(result.map(finding => finding.sample), chosen)

  var found = chosen.map(sample => {
    step = step_of(sample)
    misses = samples[sample].measurements.filter(measured => not measured.is_met(liquids[step]))
    Finding { sample, step, misses }
  })

  found.sort_by(finding => finding.step)
  found
}

// The nearest step is a poor place to say what's wrong with an unexplained sample, because it gives
// up on every good element to get closer to one bad one. This finds where the fewest elements miss.
// It passes over a step where none does, which rounding can hide from the search at the very edge
// of an uncertainty, so that there's always an element to name.
fn most_telling_step(sample: Sample, liquids: [List<F32>]) -> Size {
  required = sample.measurements.filter(measured => measured.is_required)
  best = liquids.find_min_by(liquid => {
    misses = required.count(measured => not measured.is_met(liquid))
    (misses == 0, misses, required.sum(measured => measured.offset(liquid).abs()))
  })

  best else panic("a path has at least one step")
}

// Returns how many samples have more of the element than the path allows, and how many have less.
pub fn Diagnosis.miss_counts(self, element: Size, history: History) -> (Int, Int) {
  var high = 0, low = 0
  for finding in @placed + @unexplained {
    miss = finding.misses.first_where(miss => miss.element == element) else continue
    if miss.offset(history.liquids[finding.step]) > 0.0 { high += 1 } else { low += 1 }
  }

  (high, low)
}
