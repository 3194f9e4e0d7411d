// Makes up inputs for other tests. They lean toward the extremes: elements that are absent or
// run out, huge coefficients, rocks with nothing unlisted, and magmas that turn solid.
import sim
import ./history { History }
import ./rules { R, Rules }
import ./rules_file
import ./samples { Sample }
import ./tile { Run, Tile }

// Each kind of rules is described at the function that `draw` calls for it.
pub type Kind =
  | extreme
  | gentle
  | coarse
  | starved
  | extreme_with_r
  | gentle_with_r
  | coarse_with_r
  | starved_with_r
  | grid_with_r

pub const kinds_without_r: List<Kind> = [:extreme, :gentle, :coarse, :starved]

fn Kind.draw(self) -> Rules {
  match self {
    :extreme => any_extreme_rules(Sim.below(5))
    :gentle => any_gentle_rules(Sim.below(5))
    :coarse => any_coarse_rules()
    :starved => any_starved_rules()
    :extreme_with_r => assimilating(Kind.extreme.draw())
    :gentle_with_r => assimilating(Kind.gentle.draw())
    :coarse_with_r => assimilating(Kind.coarse.draw())
    :starved_with_r => assimilating(Kind.starved.draw())
    :grid_with_r => any_assimilating_grid(1 + Sim.below(3))
  }
}

// `stet test --thorough` runs a quick test 4,000 times, but cuts a slow one down to as few as this
// for each choice that `each` makes.
const fewest_runs = 256

// Calls `check` with drawn rules of each of the kinds. A thorough test gets at least `draws` of
// every kind, however slow it is, so a new kind takes no draws from the others. The test needs a
// parameter, or it can't draw anything.
pub fn for_drawn_rules(kinds: [Kind] = Kind.all, draws: Int = 4000, check: fn(Rules)) {
  kind = each(kinds)
  for _ in 0..draws.ceil_div(fewest_runs) { check(kind.draw()) }
}

fn any_mineral(name: Str) -> Text {
  var text = "mineral {name}\nbelow {1100 + Sim.below(150)}\nper-water {10 - Sim.below(40)}\n"
  text += "rate {sim.one_of(["0.1", "0.3", "1", "0", "8", "100"])}\n"
  for component in ["A", "B", "C", "H2O"] {
    match Sim.below(3) {
      0 => text += "partition {component} {sim.one_of(["4", "0", "0.3", "1", "900"])}\n"
      1 => text += "contains {component} {sim.one_of(["33", "5", "0", "1e-44"])}\n"
      else => {}
    }

    if Sim.below(6) == 5 {
      text += "needs {component} {sim.one_of(["above", "below"])} {Sim.below(40)}.37\n"
    }
  }

  text
}

// These lean furthest toward the extremes. They have 35 candidates, which fill one row of lanes and
// part of another.
pub fn any_extreme_rules(mineral_count: Int) -> Rules {
  var text = """
    water {sim.one_of(["0 to 6 by 1", "0 to 99 by 16.5"])}
    wall 0 to 100 by 25
    cool {sim.one_of(["1200.5 to 1100.5 by 5", "1200.5 to 1000.5 by 100", "1200.5"])}
    element A wt% {sim.one_of(["50", "60", "0"])} 70 {sim.one_of(["1", "5"])}
    element B wt% {sim.one_of(["10", "40", "41", "1e-50"])} {sim.one_of(["30", "0.5"])} 2
    element C ppm {Sim.below(300)} 20 10 {sim.one_of(["", "optional"])}

    """
  for number in 0..mineral_count { text += any_mineral("m{number}") }
  rules_file.parse(text)
}

fn any_gentle_mineral(name: Str) -> Text {
  var text = "mineral {name}\nbelow {1150 + Sim.below(120)}\nper-water {10 - Sim.below(40)}\n"
  text += "rate {sim.one_of(["0.2", "0.05", "0.6", "1e-6"])}\n"
  for (component, level) in [("A", 53), ("B", 9), ("C", 80), ("H2O", 2)] {
    match Sim.below(3) {
      0 => text += "partition {component} {sim.one_of(["0.3", "1", "5", "0"])}\n"
      1 => text += "contains {component} {sim.one_of(["33", "5", "0.4"])}\n"
      else => {}
    }

    if Sim.below(5) == 4 {
      text += "needs {component} {sim.one_of(["above", "below"])} {level + Sim.below(3)}\n"
    }
  }

  text
}

// These are more like a student's: small steps, and a fine grid whose neighbors have similar paths.
// Thresholds are near the liquid's makeup, so minerals switch on and off along the way.
fn any_gentle_rules(mineral_count: Int) -> Rules {
  grid = sim.one_of([
    "water 1.5 to 2.5 by 0.1\nwall 5 to 18 by 1",
    "water 2 to 2.02 by 0.01\nwall 0 to 12 by 0.2",
    "water 0 to 3.9 by 0.03\nwall 10",
    "water 0 to 60 by 60\nwall 0 to 100 by 1.25",
  ])

  var text = """
    {grid}
    cool 1200 to 1140 by 3
    element A wt% {sim.one_of(["52", "89.5"])} 70 {sim.one_of(["0.3", "1"])}
    element B wt% {sim.one_of(["11", "2"])} {sim.one_of(["1", "30"])} {sim.one_of(["0.25", "1"])}
    element C ppm {sim.one_of(["70", "0"])} 200 {sim.one_of(["2", "8", "8 optional"])}

    """
  for number in 0..mineral_count { text += any_gentle_mineral("m{number}") }
  rules_file.parse(text)
}

// Each step takes several percent of the liquid, and the first mineral starts at its threshold. It
// then flickers while its effect changes quickly, which is the hardest case for a lag.
pub fn any_coarse_rules() -> Rules {
  (a, b) = (4 + Sim.below(44), 4 + Sim.below(44))
  var text = """
    water {sim.one_of(["0", "5", "30"])}
    wall 0 to 10 by 2.5
    cool {sim.one_of([3, 8, 20])} to 0 by 1
    element A wt% {a} {a + Sim.below(3)} 1
    element B wt% {b} {Sim.below(50)} 1

    """
  for number in 0..2 {
    text += "mineral m{number}\nbelow 3000\nrate {1 + Sim.below(9)}\n"
    if number == 0 { text += "needs A {sim.one_of(["above", "below"])} {a}\n" }
    for component in ["A", "B"] {
      match Sim.below(3) {
        0 => text += "partition {component} {sim.one_of(["5", "0.1", "10", "2"])}\n"
        1 => text += "contains {component} {1 + Sim.below(50)}\n"
        else => {}
      }
    }
  }

  rules_file.parse(text)
}

// The second mineral soon runs short of S, and wall rock may bring it a little more at each step.
// Its coefficients are on both sides of 1, where its uptake bends opposite ways as it's cut.
fn any_starved_rules() -> Rules {
  (a, b) = sim.one_of([(50, 10), (90, 5), (60, 40)])
  var text = """
    water {sim.one_of(["0", "4 to 4.02 by 0.01", "40"])}
    wall {sim.one_of(["0 to 0.04 by 0.01", "0 to 100 by 12.5"])}
    cool {sim.one_of([2, 6, 20])} to 0 by {sim.one_of([1, 2])}
    element A wt% {a} {a} 1
    element B wt% {b} {sim.one_of([b, 1])} 0.25
    element C ppm 90 {sim.one_of([90, 20])} 2
    element S wt% {sim.one_of(["0.1", "0", "1.5", "1e-5"])} {sim.one_of(["0.3", "0", "1.5"])} 1 optional
    mineral steady
    below 3000
    rate {sim.one_of(["0", "0.5", "4"])}
    needs B above {sim.one_of([0, b - 1])}
    partition B 3
    mineral starved
    below 3000
    rate {sim.one_of(["1", "0.1", "10", "20", "100"])}
    contains S {sim.one_of([35, 10])}

    """
  text += "partition C {sim.one_of(["1000", "30", "0.5", "1e7"])}\n"
  text += "{sim.one_of(["contains A 40", "partition A 0.5", "partition A 0.9", "partition A 2"])}\n"
  for component in ["B", "H2O"] {
    text += "partition {component} {sim.one_of(["0", "0.5", "0.9", "1", "2", "50"])}\n"
  }

  rules_file.parse(text)
}

// Each sample is on or near the path of one of three candidates, so that some paths fit them all.
pub fn any_samples(rules: Rules, count: Int) -> List<Sample> {
  names = rules.elements.first_items(3).map(element => element.name)
  var text = "name,{names.join(",")}\n"
  first_source = Sim.below(rules.candidate_count() - 2)
  for number in 0..count {
    liquids = History(rules, rules.candidate(first_source + Sim.below(3))).liquids
    values = liquids[Sim.below(liquids.size)][..names.size].map(
      value => (F64(value) + sim.one_of([0.0, 0.7, -1.0, 3.0])).clamp(0.0, 100.0)
    )
    text += "lava-{number},{values.map(value => "{value}").join(",")}\n"
  }

  samples.parse(text, rules.elements).samples
}

fn any_run(size: Size) -> Run {
  first = Sim.below(size)
  Run { first, last: min(first + sim.one_of([0, 1, 2, 6]), size - 1) }
}

pub fn any_tile(rules: Rules) -> Tile {
  Tile {
    waters: any_run(rules.waters.size),
    walls: any_run(rules.walls.size),
    r_values: any_run(rules.r_values.size),
  }
}

// Gives the rules a few values of r, and often a solidus at or between their temperatures.
pub fn assimilating(rules: Rules) -> Rules {
  lists: List<List<R>> = [[0.3], [0, 0.01, 0.02], [0.29, 0.3], [0, 0.99], [0.98, 0.99]]
  temperature = sim.one_of(rules.temperatures)

  Rules {
    ..rules,
    has_assimilate_line: true,
    r_values: sim.one_of(lists),
    wall_solidus: sim.one_of([0, 0, temperature, temperature + 0.1]),
  }
}

// Has at most a few hundred candidates, so that the plain search can cool them all. The map's rows
// may be wall rock or r, and there may be more values of r than rows.
fn any_assimilating_grid(mineral_count: Int) -> Rules {
  base = if Sim.below(4) < 3 {
    any_gentle_rules(mineral_count)
  } else {
    any_extreme_rules(mineral_count)
  }

  (waters, walls, count) = sim.one_of([(4, 4, 8), (4, 1, 30), (70, 1, 3), (2, 30, 3), (6, 6, 1)])
  first = sim.one_of([20, 0, 100 - count])

  Rules {
    ..assimilating(base),
    waters: base.waters.first_items(waters),
    walls: base.walls.first_items(walls),
    r_values: List.filled_by(count, i => R.units(first + i)),
  }
}
