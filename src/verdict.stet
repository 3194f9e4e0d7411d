// Decides which samples a path explains. The search only proposes a liquid for each sample, and
// nothing but `judge` can make a Verdict.
import ./samples { Sample }

pub type Verdict {
  // These are positions in the list of samples.
  pub readonly placed: List<Size>,
  pub readonly unexplained: List<Size>,
}

// The number of samples.
pub spec fn Verdict.size(self) -> Int { @placed.size + @unexplained.size }

pub fn Verdict.is_fit(self) -> Bool { @unexplained.is_empty() }

// Judges each sample against the liquid at the same position.
pub fn judge(samples: [Sample], liquids: [List<F32>]) -> Verdict {
  require liquids.size == samples.size

  // Every sample is listed exactly once, and nothing else is.
  claim every i in 0..samples.size { times_listed(result.placed, result.unexplained, i) == 1 }
  claim result.placed.size + result.unexplained.size == samples.size

  // A sample is placed exactly when none of its required elements misses.
  claim every i, sample in samples { result.placed.has(i) == is_within(sample, liquids[i]) }

  // A path is a fit exactly when that goes for every sample.
  claim result.is_fit() == every i, sample in samples { is_within(sample, liquids[i]) }

  var placed = List<Size>(), unexplained = List<Size>()
  for at, sample in samples {
    invariant every i in 0..samples.size { times_listed(placed, unexplained, i) == Int(i < at) }

    if is_placed(sample, liquids[at]) { placed.push(at) } else { unexplained.push(at) }
  }

  Verdict { placed, unexplained }
}

pub fn is_placed(sample: Sample, liquid: [F32]) -> Bool {
  claim result == is_within(sample, liquid)

  sample.measurements.all(each => not each.is_required or each.is_met(liquid))
}

pub spec fn times_listed(placed: [Size], unexplained: [Size], sample: Int) -> Int {
  placed.count(each => each == sample) + unexplained.count(each => each == sample)
}

pub spec fn is_within(sample: Sample, liquid: [F32]) -> Bool {
  every measured in sample.measurements {
    if measured.is_required {
      liquid.get(measured.element) is some(modeled)
        and (measured.value - F64(modeled)).abs() <= measured.uncertainty
    }
  }
}
