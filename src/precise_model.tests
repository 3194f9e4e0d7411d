// A plain model of one magma, in double precision, written from the description in README.md. It
// says what the right amounts are. The one in plain.tests rounds as the code does, and is kept
// apart.
import ./rules { Candidate, Mineral, Rules }

pub type Model { rules: Rules, masses: List<F64> }

pub fn Model.new(rules: Rules, candidate: Candidate) -> Model {
  (water, wall) = (F64(candidate.water) / 100.0, F64(candidate.wall) / 100.0)
  var masses =
    rules.elements.map(e => (e.in_parent + (e.in_wall - e.in_parent) * wall) * (1.0 - water))
  masses.push(water)
  masses.push(max(1.0 - masses.sum(), 0.0))
  Model { rules, masses }
}

fn Model.rock(self) -> F64 { @masses.sum() - @masses[@rules.elements.size] }

// The masses are in single precision, where exactly 0.01% is a little under the double 1e-4.
pub fn Model.is_solid(self) -> Bool { F32(@rock()) < 1e-4 }

pub fn Model.liquid(self) -> List<F64> {
  count = @rules.elements.size
  List.filled_by(count, i => @masses[i] / @rock() * @rules.elements[i].unit.whole)
    + [@masses[count] / @masses.sum() * 100.0]
}

// This is in single precision, so that it settles a tie as the code does.
pub fn forms(mineral: Mineral, temperature: F32, liquid: [F32]) -> Bool {
  temperature < F32(mineral.forms_below) + F32(mineral.shift_per_water) * liquid[liquid.size - 1]
    and mineral.thresholds.all(threshold => match threshold.side {
      :above => liquid[threshold.component] > F32(threshold.level)
      :below => liquid[threshold.component] < F32(threshold.level)
    })
}

// Returns the mass that the crystal was to grow, and the mass that it took.
pub fn Model.grow(edit self, mineral: Mineral, degrees: F64) -> (F64, F64) {
  remaining = (1.0 - mineral.rate).pow(degrees)
  before = @masses.sum()
  full = before * (1.0 - remaining)
  if full == 0.0 { return (0.0, 0.0) }

  var crystal = full, taken = List.filled(@masses.size, 0.0)
  for content in mineral.contents {
    if content.fraction < 1e-38 { continue }
    crystal = min(crystal, @masses[content.component] / content.fraction)
  }

  for content in mineral.contents {
    taken[content.component] = min(crystal * content.fraction, @masses[content.component])
  }

  log_left = if crystal < full * 0.999999 { (-crystal / before).log1p() } else { remaining.ln() }
  for partition in mineral.partitions {
    if partition.coefficient == 0.0 { continue }
    share = -(partition.coefficient * log_left).expm1()
    taken[partition.component] = @masses[partition.component] * share
  }

  unlisted = @rules.elements.size + 1
  taken[unlisted] = (crystal - taken.sum()).clamp(0.0, @masses[unlisted])
  for component, mass in taken { @masses[component] -= mass }
  (crystal, taken.sum())
}

pub fn Model.melt_wall(edit self, mass: F64) {
  for index, element in @rules.elements { @masses[index] += mass * element.in_wall }
  listed = @rules.elements.sum(element => element.in_wall)
  @masses[@rules.elements.size + 1] += mass * max(1.0 - listed, 0.0)
}

// Compares the masses, and then carries on from the code's. Otherwise a crystal that's limited by
// a nearly spent element would magnify the earlier rounding of that element without bound.
pub fn Model.catch_up(edit self, masses: [F64], tolerance: F64) {
  for component, mass in masses { expect mass.is_near(@masses[component], tolerance) }
  @masses = copy masses
}
