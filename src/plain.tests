// The whole search, written plainly: one candidate at a time, and every step against every sample.
// It rounds as the real one does, so the two have to agree exactly.
import ./rules { Candidate, Mineral, Rules }
import ./samples { Sample }
import ./score { Score }
import ./survey { Extent, Fits, Grade, Survey }
import ./trial { Trial }
import ./verdict { judge }

type Magma {
  held: List<F32>,
  pending: List<F32>,
  grown: F32 = 0.0,  // In this step.
  mass: F32 = 0.0,
  liquid: List<F32> = [],
}

fn Magma.rock(self, rules: Rules) -> F32 {
  var rock = @held[rules.unlisted()]
  for held in @held[..rules.water()] { rock += held }
  rock
}

fn Magma.analyze(edit self, rules: Rules) {
  rock = @rock(rules)
  if rock < 1e-4 {
    @mass = 0.0
    return
  }

  @mass = rock + @held[rules.water()]
  @liquid.clear()
  for index, element in rules.elements {
    @liquid.push(@held[index] * F32(element.unit.whole) * (1.0 / rock))
  }

  @liquid.push(@held[rules.water()] * 100.0 / @mass)
}

fn Magma.forms(self, mineral: Mineral, temperature: F32) -> Bool {
  water = @liquid[@liquid.size - 1]
  temperature < F32(mineral.forms_below) + F32(mineral.shift_per_water) * water
    and mineral.thresholds.all(threshold => match threshold.side {
      :above => @liquid[threshold.component] > F32(threshold.level)
      :below => @liquid[threshold.component] < F32(threshold.level)
    })
}

fn withdraw(edit held: F32, wanted: F32) -> F32 {
  before = held
  held = (held - wanted).clamp(0.0, held)
  before - held
}

fn Magma.grow(edit self, mineral: Mineral, degrees: F64) {
  remaining = (1.0 - mineral.rate).pow(degrees)
  wanted = F32(1.0 - remaining) * @mass
  if wanted == 0.0 { return }

  contents = mineral.contents.filter(content => F32(content.fraction) >= F32.smallest_normal())
  var possible = wanted, grown: F32 = 0.0
  for content in contents {
    possible = min(possible, @held[content.component] * (1.0 / F32(content.fraction)))
  }

  for content in contents {
    edit held = @held[content.component]
    is_enough = held * (1.0 / F32(content.fraction)) > possible
    request = if is_enough { possible * F32(content.fraction) } else { held }
    grown += withdraw(edit held, request)
  }

  for partition in mineral.partitions {
    edit held = @held[partition.component]
    share = if possible < wanted * 0.999999 {
      -(F32(partition.coefficient) * (-possible / @mass).log1p()).expm1()
    } else {
      F32(1.0 - remaining.pow(partition.coefficient))
    }

    grown += withdraw(edit held, held * share)
  }

  unlisted = @held.size - 1
  grown += withdraw(edit @held[unlisted], possible - grown)
  @mass = max(@mass - grown, 0.0)
  @grown += grown
}

fn Magma.melt_wall(edit self, rules: Rules, melted: F32) {
  if melted == 0.0 or @rock(rules) < 1e-4 { return }
  for component, fraction in rules.wall_rock() {
    (before, owed) = (@held[component], @pending[component] + melted * F32(fraction))
    var after = before + owed
    if after - before > owed { after = after.nextafter(0.0) }
    (@held[component], @pending[component]) = (after, owed - (after - before))
  }
}

// Returns the liquid at each step.
pub fn path(rules: Rules, candidate: Candidate) -> List<List<F32>> {
  held = rules.mixture(candidate).map(mass => F32(mass))
  var magma = Magma { pending: held.map(_ => F32(0.0)), held }
  var liquids = List<List<F32>>()
  for step, temperature in rules.temperatures {
    for mineral in rules.minerals {
      if step > 0 and magma.forms(mineral, F32(F64(temperature))) {
        magma.grow(mineral, F64(rules.temperatures[step - 1] - temperature))
      }
    }

    if temperature >= rules.wall_solidus {
      magma.melt_wall(rules, F32(F64(candidate.r)) * magma.grown)
    }

    magma.grown = 0.0
    magma.analyze(rules)
    liquids.push(magma.liquid)
  }

  liquids
}

pub fn distance(sample: Sample, liquid: [F32]) -> F32 {
  var worst: F32 = 0.0
  for measured in sample.measurements {
    miss = (liquid[measured.element] - F32(measured.value)).abs()
    if measured.is_required { worst = max(worst, miss * F32(1.0 / measured.uncertainty)) }
  }

  worst
}

pub fn trial(rules: Rules, samples: [Sample], number: Size) -> Trial {
  liquids = path(rules, rules.candidate(number))
  steps: List<Size> = samples.map(sample => {
    liquids.find_min_by(liquid => distance(sample, liquid)) else panic("a path has a step")
  })

  nearest: List<List<F32>> = steps.map(step => liquids[step])
  verdict = judge(samples, nearest)
  counted = if verdict.placed.is_empty() { verdict.unexplained } else { verdict.placed }
  mean = counted.sum(at => F64(distance(samples[at], nearest[at]))) / F64(counted.size)
  Trial { number, verdict, steps, misfit: (mean * 1000.0).round() / 1000.0 }
}

pub fn score_of(one: Trial) -> Score {
  (placed, unexplained) = (one.verdict.placed.size, one.verdict.unexplained.size)
  Score { number: one.number, placed, unexplained, misfit: one.misfit }
}

// What the report says of all the candidates.
pub data Overview { fits: Fits?, cells: List<List<Grade>> }

pub fn overview_of(survey: Survey) -> Overview {
  Overview { fits: survey.fits, cells: survey.cells }
}

fn fits_among(rules: Rules, trials: [Trial]) -> Fits? {
  fits = trials.filter(one => one.verdict.is_fit()).map(one => rules.candidate(one.number))
  (waters, walls) = (fits.map(fit => fit.water), fits.map(fit => fit.wall))
  r_values = fits.map(fit => fit.r)

  Fits {
    count: fits.size,
    water: Extent { low: try waters.min(), high: try waters.max() },
    wall: Extent { low: try walls.min(), high: try walls.max() },
    r: Extent { low: try r_values.min(), high: try r_values.max() },
  }
}

fn map_of(rules: Rules, trials: [Trial], samples: Size) -> List<List<Grade>> {
  is_by_r = rules.walls.size == 1 and rules.r_values.size > 1
  (width, height) =
    (rules.waters.size, if is_by_r { rules.r_values.size } else { rules.walls.size })
  (columns, rows) = (min(width, 64), min(height, 25))
  var most_placed = List.filled(rows, List.filled(columns, 0))
  for one in trials {
    candidate = rules.candidate(one.number)
    x = rules.waters.count(water => water < candidate.water)
    y = if is_by_r {
      rules.r_values.count(r => r < candidate.r)
    } else {
      rules.walls.count(wall => wall < candidate.wall)
    }

    edit most = most_placed[y * rows / height][x * columns / width]
    most = max(most, one.verdict.placed.size)
  }

  most_placed.map(row => row.map(placed => grade_of(placed, samples)))
}

fn grade_of(placed: Int, samples: Size) -> Grade {
  if placed == samples { return :fit }
  if placed * 2 >= samples { return :most }
  if placed > 0 { :few } else { :nothing }
}

pub fn search(rules: Rules, samples: [Sample], top: Size) -> (List<Trial>, Overview) {
  var best = List.filled_by(rules.candidate_count(), number => trial(rules, samples, number))
  overview = Overview { fits: fits_among(rules, best), cells: map_of(rules, best, samples.size) }
  best.sort_by(one => (one.verdict.unexplained.size, one.misfit))
  best.truncate(top)
  (best, overview)
}
