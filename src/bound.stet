part of envelope

// One edge of the envelope. It bounds a component's ratio by `amounts[component] / rock`, so that a
// crystal only has to change the rock and the components that it takes.
type Bound { amounts: List<Row>, rock: Row = [1.0; lanes] }

inline fn Bound.analyze(self, wholes: [F32], scale: F32, shift: F32, edit liquids: [Row]) {
  require @amounts.size == wholes.size + 2, liquids.size == wholes.size + 1

  var per_rock = zeros, next = zeros
  for k in 0..lanes { per_rock[k] = scale / @rock[k] }
  for element, whole in wholes {
    for k in 0..lanes {
      next[k] = (@amounts[element][k] + shift) * whole * per_rock[k]
    }

    liquids[element] = next
  }

  water = @amounts[wholes.size]
  for k in 0..lanes {
    next[k] = (water[k] + shift) * (100.0 * scale) / (@rock[k] + water[k])
  }

  liquids[wholes.size] = next
}

// The least or the most that a crystal takes at its full rate. These are ratios to the rock.
type Crystal {
  wanted: Row,  // The mass that it aims for.
  listed: Row,  // What it takes of the elements.
  water: Row,
  per_rock: Row,
}

inline fn Bound.crystal(self, recipe: Recipe, scale: F32) -> Crystal {
  water = @amounts.size - 2
  var listed = zeros, fixed: F32 = 0.0, fixed_water: F32 = 0.0, partitioned_water: F32 = 0.0
  for uptake in recipe.fixed {
    if uptake.component == water { fixed_water = uptake.fraction } else { fixed += uptake.fraction }
  }

  for uptake in recipe.partitioned {
    if uptake.component == water {
      partitioned_water = uptake.fraction
      continue
    }

    amount = @amounts[uptake.component]
    for k in 0..lanes { listed[k] = amount[k].mul_add(uptake.fraction, listed[k]) }
  }

  var wanted = zeros, taken_water = zeros, per_rock = zeros
  for k in 0..lanes {
    per_rock[k] = 1.0 / @rock[k]
    wetness = @amounts[water][k] * per_rock[k]
    wanted[k] = wetness.mul_add(recipe.growth * scale, recipe.growth * scale)
    listed[k] = wanted[k].mul_add(fixed, listed[k] * per_rock[k] * scale)
    taken_water[k] = wanted[k].mul_add(fixed_water, wetness * (partitioned_water * scale))
  }

  Crystal { wanted, listed, water: taken_water, per_rock }
}

// Returns the most crystal that the scarcest of its fixed contents is sure to be enough for.
inline fn Bound.supply(self, recipe: Recipe, per_rock: Row) -> Row {
  var supply = [F32.infinity(); lanes]
  for uptake in recipe.fixed {
    amount = @amounts[uptake.component]
    for k in 0..lanes {
      supply[k] = lesser((amount[k] - trace_amount) * uptake.reciprocal, supply[k])
    }
  }

  for k in 0..lanes { supply[k] *= per_rock[k] }
  supply
}

// What a whole crystal does to one bound. Each part is the worst case for that bound, so the low
// bound's has the most that's wanted, and the least loss of rock.
type Portion { wanted: Row, loss: Row, partition_scale: F32 }

// Takes the portion from the lanes where `on` is 1. `settle` gets a lane's amount before and after
// that, and returns the one to keep.
inline fn Bound.withdraw(
  edit self,
  recipe: Recipe,
  on: Row,
  portion: Portion,
  settle: fn(Lane, F32, F32) -> F32,
) {
  var crystal = zeros, next = zeros
  for k in 0..lanes {
    crystal[k] = on[k] * portion.wanted[k] * @rock[k]
    @rock[k] = (-on[k] * portion.loss[k]).mul_add(@rock[k], @rock[k])
  }

  for uptake in recipe.fixed {
    amount = @amounts[uptake.component]
    for k in 0..lanes {
      next[k] = settle(k, amount[k], crystal[k].mul_add(-uptake.fraction, amount[k]))
    }

    @amounts[uptake.component] = next
  }

  for uptake in recipe.partitioned {
    (amount, share) = (@amounts[uptake.component], -uptake.fraction * portion.partition_scale)
    for k in 0..lanes {
      next[k] = settle(k, amount[k], (on[k] * amount[k]).mul_add(share, amount[k]))
    }

    @amounts[uptake.component] = next
  }
}
