import ./history { History }
import ./rules_file

const dry = Candidate { water: 0, wall: 0 }

const magma = """
  water 0
  wall 0
  cool 1200 to 1100 by 2
  element MgO wt% 10 2 1
  element Ni ppm 200 0 1
  element Rb ppm 10 110 1

  """

// Returns each step's MgO, Ni, Rb and water.
fn path(minerals: Str, candidate: Candidate = dry) -> List<List<F32>> {
  History(rules_file.parse(magma + minerals), candidate).liquids
}

fn is_close(liquid: [F32], expected: [F64]) -> Bool {
  every i in 0..expected.size {
    F64(liquid[i]).is_near(expected[i], 1e-5 * expected[i] + 1e-6)
  }
}

fn first_change(liquids: [List<F32>]) -> Int? { liquids.find_where(liquid => liquid != liquids[0]) }

test "a mixture starts between its parent and its wall rock, and water doesn't dilute it" {
  expect is_close(path("", Candidate { water: 4, wall: 25 })[0], [8.0, 150.0, 35.0, 4.0])
}

test "trace elements follow Rayleigh's law" {
  for step, liquid in path("mineral olivine\nbelow 1300\nrate 1\npartition Ni 5 MgO 1") {
    melt = (0.99).powi(2 * step)
    expect is_close(liquid, [10.0, 200.0 * melt.powi(4), 10.0 / melt, 0.0])
  }
}

test "a fixed makeup follows the lever rule, and stops growing when its element runs out" {
  for step, liquid in path("mineral olivine\nbelow 1300\nrate 1\ncontains MgO 50 Ni 0") {
    melt = max((0.99).powi(2 * step), 0.8)
    expect is_close(liquid, [(10.0 - 50.0 * (1.0 - melt)) / melt, 200.0 / melt, 10.0 / melt, 0.0])
  }
}

test "water moves the temperature at which a mineral switches on" {
  mineral = "mineral plagioclase\nbelow 1181\nper-water -20\nrate 1"
  expect first_change(path(mineral)) == 10
  expect first_change(path(mineral, Candidate { water: 2, wall: 0 })) == 30
  expect first_change(path(mineral, Candidate { water: 5, wall: 0 })) is none
}

test "a mineral forms only while its thresholds hold" {
  liquids = path("mineral olivine\nbelow 1300\nrate 1\nneeds MgO above 8\ncontains MgO 50")
  expect liquids[2][0] > 8.0 > liquids[3][0] and liquids[50] == liquids[3]

  mica = "mineral mica\nbelow 1300\nrate 1\nneeds MgO below 9"
  expect first_change(path(mica)) is none
  expect first_change(path(mica, Candidate { water: 0, wall: 25 })) == 1
}

test "a magma that turns solid keeps its last liquid" {
  candidate = Candidate { water: each(0, 3), wall: 0 }
  expect first_change(
    path("mineral glass\nbelow 1150\nrate 100\npartition MgO 1 Ni 1 Rb 1", candidate)
  ) is none
}

test "a melt of exactly 0.01% is still liquid, and a smaller one isn't" {
  (ppm, expected) = each((100, 1_000_000.0), (99, 99.0))
  text = "water 0\nwall 0\ncool 9 to 8 by 1\nelement Rb ppm {ppm} 0 1\nmineral m\nbelow 9\nrate 100"
  expect is_close(History(rules_file.parse(text), dry).liquids[1], [expected, 0.0])
}

// This is DePaolo's (1981) equation, which holds in the limit of small steps.
test "trace elements follow the equations of AFC" {
  r = each(0.3, 0.8)
  text = magma.replace("by 2", "by 0.1") + "assimilate {r}\nmineral m\nbelow 1300\nrate 0.2\n"
  rules = rules_file.parse(text + "partition Ni 5 MgO 1")
  history = History(rules, rules.candidate(0))
  (melt, liquid) = (history.melts[1000], history.liquids[1000])
  expect history.assimilated[1000].is_near((1.0 - melt) * r / (1.0 - r), 1e-6)
  for index, (start, wall, coefficient) in [
    (10.0, 2.0, 1.0),
    (200.0, 0.0, 5.0),
    (10.0, 110.0, 0.0),
  ] {
    z = (r + coefficient - 1.0) / (r - 1.0)
    expected = start * melt.pow(-z) + r / (r - 1.0) * wall / z * (1.0 - melt.pow(-z))
    expect F64(liquid[index]).is_near(expected, 2e-4 * expected)
  }
}

test "wall rock melts at its solidus, and not below" {
  (solidus, last_step) = each(("1190", 5), ("1190.1", 4), ("1189.9", 5), ("1200", 0), ("0", 50))
  text = "{magma}assimilate 0.5\nwall-solidus {solidus}\nmineral m\nbelow 1300\nrate 1"
  rules = rules_file.parse(text)
  assimilated = History(rules, rules.candidate(0)).assimilated
  expect assimilated.find(assimilated[50]) == last_step
}

test "wall rock can't melt a magma again that crystals have left solid" {
  (ppm, assimilated) = each((100, 0.5 * 0.9999), (99, 0.0))
  text = "water 0\nwall 0\nassimilate 0.5\ncool 9 to 8 by 1\nelement Rb ppm {ppm} 0 1\n"
  rules = rules_file.parse(text + "mineral m\nbelow 9\nrate 100")
  expect History(rules, rules.candidate(0)).assimilated[1].is_near(assimilated, 1e-7)
}

// With a small coefficient, a ten-millionth of the liquid would keep a fifth of the Rb.
test "rounding doesn't cut a mineral that has just enough to take the whole liquid" {
  amount = each(1..40)
  rules = rules_file.parse("""
    water 0
    wall 0
    cool 9 to 8 by 1
    element A wt% {amount} 0 1
    element B wt% 50 0 1
    element Rb ppm 10 0 1
    mineral m
      below 9
      rate 100
      contains A {amount}
      partition Rb 0.1
    """)
  expect History(rules, dry).liquids[1][2] == 0.0
}
