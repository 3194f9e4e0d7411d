// What a student says about the magma: its elements, its minerals and the mixtures to try.

pub type Percent = Decimal(2)
pub type Celsius = Decimal(1)

// DePaolo's r: the mass of wall rock that melts, over the mass that crystallizes.
pub type R = Decimal(2)

// `whole` is the concentration of a pure substance.
pub table Unit | symbol: Str | whole: F64 {
  percent      | "wt%"       | 100.0
  ppm          | "ppm"       | 1_000_000.0
}

pub type Uncertainty = absolute(F64) | percent_of_value(F64)

pub data Element {
  name: Text,
  unit: Unit,
  in_parent: F64,  // A fraction of the rock's mass, as `in_wall` is.
  in_wall: F64,
  uncertainty: Uncertainty,
  is_required: Bool,
}

// The liquid's components are numbered: first the elements, then water, and last all the rock that
// the rules don't list.
pub type Component = Size

pub type Side = above | below

// `level` is in the component's own unit.
pub data Threshold { component: Component, side: Side, level: F64 }

// A component that makes up a fixed fraction of a crystal's mass.
pub data Content { component: Component, fraction: F64 }

// Such a content has no reciprocal in single precision. It takes nothing, and limits nothing.
pub fn Content.is_negligible(self) -> Bool { F32(@fraction) < F32.smallest_normal() }

// A component whose concentration in a crystal is a multiple of that in the liquid.
pub data Partition { component: Component, coefficient: F64 }

pub data Mineral {
  name: Text,
  forms_below: F64,            // In a dry liquid, in degrees.
  shift_per_water: F64 = 0.0,  // Degrees for each wt% of water in the liquid.
  rate: F64,                   // The fraction of the liquid that it takes in one degree of cooling.
  thresholds: List<Threshold> = [],
  contents: List<Content> = [],
  partitions: List<Partition> = [],
}

pub data Rules {
  elements: List<Element>,
  parent_total: Percent,  // In wt%, before any scaling, as `wall_total` is.
  wall_total: Percent,
  minerals: List<Mineral>,
  waters: List<Percent>,
  walls: List<Percent>,
  has_assimilate_line: Bool,
  r_values: List<R>,            // Without that line, this is just 0.
  wall_solidus: Celsius,        // No wall rock melts below this.
  temperatures: List<Celsius>,  // Falling. The first is that of the starting mixture.
}

// A starting mixture, and how fast it melts more wall rock.
pub data Candidate { water: Percent, wall: Percent, r: R = 0 }

pub const water_name = "H2O"

// This is more than rounding adds to a total, and far less than any analysis can tell.
pub const total_rounding = 1e-12

pub fn Rules.water(self) -> Component { @elements.size }
pub fn Rules.unlisted(self) -> Component { @elements.size + 1 }
pub fn Rules.component_count(self) -> Size { @elements.size + 2 }

pub fn Rules.degrees_per_step(self) -> F64 {
  if @temperatures is [first, second, ..] { F64(first - second) } else { 0.0 }
}

pub fn Rules.candidate_count(self) -> Size { @waters.size * @walls.size * @r_values.size }

pub spec fn Rules.has_number(self, number: Size) -> Bool {
  number < @waters.size * @walls.size * @r_values.size
}

// Candidates are numbered by water, then by wall rock and then by r. Neighbors then tend to grow
// the same minerals at the same time, which keeps the lanes of a vector busy together.
pub fn Rules.position(self, number: Size) -> (Size, Size, Size) {
  require number < @candidate_count()

  // A division is slow enough to show in the time of a short path.
  if @r_values.size == 1 { return (number / @walls.size, number % @walls.size, 0) }
  mixture = number / @r_values.size
  (mixture / @walls.size, mixture % @walls.size, number % @r_values.size)
}

pub fn Rules.number(self, water: Size, wall: Size, r: Size) -> Size {
  (water * @walls.size + wall) * @r_values.size + r
}

pub fn Rules.candidate(self, number: Size) -> Candidate {
  (water, wall, r) = @position(number)
  Candidate { water: @waters[water], wall: @walls[wall], r: @r_values[r] }
}

// Returns the mass of each component in a unit mass of the candidate's starting mixture.
pub fn Rules.mixture(self, candidate: Candidate) -> List<F64> {
  claim result.size == @component_count()

  water = F64(candidate.water) / 100.0
  wall = F64(candidate.wall) / 100.0
  var masses = List.filled(@component_count(), 0.0), unlisted = 1.0 - water
  for index, element in @elements {
    masses[index] = (element.in_parent * (1.0 - wall) + element.in_wall * wall) * (1.0 - water)
    unlisted -= masses[index]
  }

  masses[@water()] = water
  masses[@unlisted()] = max(unlisted, 0.0)  // Rounding can take a full analysis past 100%.
  masses
}

// The same for the wall rock, which is dry. If it's listed in full it has no unlisted rock at all,
// or minerals would go on growing from what rounding leaves.
pub fn Rules.wall_rock(self) -> List<F64> {
  listed = @elements.map(element => element.in_wall)
  unlisted = 1.0 - listed.sum()
  listed + [0.0, if unlisted > total_rounding { unlisted } else { 0.0 }]
}
