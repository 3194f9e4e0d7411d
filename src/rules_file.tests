import sim
import ./rules { Candidate }

const ranges = "water 0 to 1 by 0.5\nwall 10 to 20 by 10\ncool 1200 to 1199 by 0.5\n"
const silica = "element SiO2 wt% 50 75 0.5\n"

fn refusal(text: Str) -> Text {
  _ = parse(text) catch mistake { return "{mistake.line else 0}: {mistake.message}" }
  "accepted"
}

test "ranges include both ends, and every pair of water and wall rock is a candidate" {
  rules = parse(ranges + silica)
  expect rules.temperatures == [1200, 1199.5, 1199]
  expect rules.candidate_count() == 6
  expect rules.candidate(0) == Candidate { water: 0, wall: 10 }
  expect rules.candidate(3) == Candidate { water: 0.5, wall: 20 }
  expect rules.candidate(5) == Candidate { water: 1, wall: 20 }
  expect parse("water 2\nwall 0\ncool 900\n{silica}").waters == [2]
}

test "each combination of water, wall rock and r is a candidate" {
  rules = parse("{ranges}assimilate 0.09 to 0.99 by 0.45\nwall-solidus 1100.5\n{silica}")
  expect rules.has_assimilate_line and rules.wall_solidus == 1100.5
  expect rules.candidate_count() == 18
  expect rules.candidate(1) == Candidate { water: 0, wall: 10, r: 0.54 }
  expect rules.candidate(3) == Candidate { water: 0, wall: 20, r: 0.09 }
  expect rules.candidate(8) == Candidate { water: 0.5, wall: 10, r: 0.99 }
}

test "a bad 'assimilate' or 'wall-solidus' line is refused" {
  (lines, message) = each(
    ("assimilate 0\nwall-solidus 3000", "accepted"),
    ("wall-solidus 0\nassimilate 0.99", "accepted"),
    ("assimilate", "1: expected 'assimilate FIRST to LAST by STEP'"),
    ("assimilate 1", "1: expected a multiple of 0.01 from 0 to 0.99, not '1'"),
    ("assimilate -0.1", "1: expected a multiple of 0.01 from 0 to 0.99, not '-0.1'"),
    ("assimilate 0.125", "1: expected a multiple of 0.01 from 0 to 0.99, not '0.125'"),
    ("assimilate 0.5 to 0 by 0.1", "1: 'assimilate' must go from low to high"),
    ("assimilate 0 to 0.5 by 0.2", "1: steps of 0.2 from 0 don't land on 0.5"),
    ("assimilate 0\nassimilate 0", "2: 'assimilate' is given twice"),
    ("wall-solidus 900", "1: 'wall-solidus' needs an 'assimilate' line"),
    ("assimilate 0\nwall-solidus 9\nwall-solidus 9", "3: 'wall-solidus' is given twice"),
    ("assimilate 0\nwall-solidus 8 to 9 by 1", "2: expected 'wall-solidus TEMPERATURE'"),
    ("assimilate 0\nwall-solidus 3001", "2: expected a multiple of 0.1 from 0 to 3000, not '3001'"),
    ("assimilate 0\nwall-solidus 9.25", "2: expected a multiple of 0.1 from 0 to 3000, not '9.25'"),
  )
  expect refusal("{lines}\n{ranges}{silica}") == message
}

expect refusal("water 0\nassimilate 0.3\ncool 900\n{silica}") == "0: there's no 'wall' line"

test "elements are read as fractions, past comments, CR LF and a byte-order mark" {
  rules = parse("\u{feff}{ranges}# note\r\n\r\n{silica}\telement Ni ppm 250 0 10% optional # x\r\n")
  expect rules.elements[0].is_required and rules.elements[0].uncertainty == :absolute(0.5)
  expect rules.elements[1] == Element {
    name: "Ni",
    unit: :ppm,
    in_parent: 0.00025,
    in_wall: 0.0,
    uncertainty: :percent_of_value(10.0),
    is_required: false,
  }
}

test "a rock that adds up to just over 100 wt% is scaled down" {
  elements = parse("{ranges}element A wt% 50.5 10 1\nelement B wt% 50.5 10 1").elements
  expect elements[0].in_parent == 0.5 and elements[0].in_wall == 0.1
}

test "a rock of exactly 102 wt% is accepted" {
  lines = ["48.2", "14.4", "7.4", "32"].map(amount => "element E{amount} wt% {amount} 0 1")
  expect refusal(ranges + lines.join("\n")) == "accepted"
}

test "a rock or a mineral is refused exactly if it adds up to over 102 wt%" (is_over: Bool) {
  var hundredths = List.filled_by(19, _ => 100 + Sim.below(400))
  hundredths.push(10_200 + Int(is_over) - hundredths.sum())
  rock = sim.one_of(["parent", "wall rock", "mica"])
  var text = "{ranges}mineral mica\nbelow 900\nrate 1\n"
  for index, amount in hundredths {
    parent = Percent.units(if rock == "parent" { amount } else { 0 })
    wall = Percent.units(if rock == "wall rock" { amount } else { 0 })
    mica = Percent.units(if rock == "mica" { amount } else { 0 })
    text += "element E{index} wt% {parent} {wall} 1\ncontains E{index} {mica}\n"
  }

  expect refusal(text).ends_with(if is_over { "{rock} adds up to 102.01 wt%" } else { "accepted" })
}

test "a bad range is refused" {
  (line, message) = each(
    ("", "0: there's no 'water' line"),
    ("water 1\nwater 2", "2: 'water' is given twice"),
    ("water 0 to 4", "1: expected 'water FIRST to LAST by STEP'"),
    ("water 4 to 0 by 1", "1: 'water' must go from low to high"),
    ("water 0 to 4 by 0", "1: steps of 0 from 0 don't land on 4"),
    ("water 0 to 4 by 3", "1: steps of 3 from 0 don't land on 4"),
    ("water 100", "1: expected a multiple of 0.01 from 0 to 99, not '100'"),
    ("water -1", "1: expected a multiple of 0.01 from 0 to 99, not '-1'"),
    ("water 0.001", "1: expected a multiple of 0.01 from 0 to 99, not '0.001'"),
    ("steam 1", "1: no rule begins with 'steam'"),
  )
  expect refusal("{line}\nwall 0\ncool 900\n{silica}") == message
}

test "a bad element is refused" {
  (line, message) = each(
    ("A wt% 1 1", "4: expected 'element NAME UNIT PARENT WALL UNCERTAINTY [optional]'"),
    ("A ppb 1 1 1", "4: the unit must be wt% or ppm, not 'ppb'"),
    ("A wt% 101 1 1", "4: A in wt% must be a number from 0 to 100, not '101'"),
    ("A ppm 1 NaN 1", "4: A in ppm must be a number from 0 to 1000000, not 'NaN'"),
    ("A wt% 1 1 0", "4: A's uncertainty must be a number from 0.000000001 to 100, not '0'"),
    ("H2O wt% 1 1 1", "4: H2O is set by the 'water' line"),
    ("A wt% 1 1 1 optional", "0: there must be an element that isn't optional"),
    ("A wt% 1 1 1\nelement A ppm 1 1 1", "5: element A is given twice"),
    ("A wt% 1 60 1\nelement B wt% 1 43 1", "0: the wall rock adds up to 103.00 wt%"),
  )
  expect refusal("{ranges}element {line}") == message
}

test "a mineral's lines are read, and water is the component after the elements" {
  text = """
    mineral brown mica
      below 950
      per-water -12.5
      rate 0.5
      needs H2O above 3
      needs SiO2 below 70
      contains SiO2 40
      partition H2O 0.8
    """
  expect parse(ranges + silica + text).minerals == [
    Mineral {
      name: "brown mica",
      forms_below: 950.0,
      shift_per_water: -12.5,
      rate: 0.005,
      thresholds: [
        Threshold { component: 1, side: :above, level: 3.0 },
        Threshold { component: 0, side: :below, level: 70.0 },
      ],
      contents: [Content { component: 0, fraction: 0.4 }],
      partitions: [Partition { component: 1, coefficient: 0.8 }],
    },
  ]
}

test "a bad mineral is refused" {
  (lines, message) = each(
    ("", "5: mica has no 'rate' line"),
    ("rate 101", "7: 'rate' must be a number from 0 to 100, not '101'"),
    ("rate 1 2", "7: expected 'rate NUMBER'"),
    ("rate 1\nbelow 5", "8: 'below' is given twice"),
    ("rate 1\nneeds SiO2 near 5", "8: expected 'needs ELEMENT above|below LEVEL'"),
    ("rate 1\ncontains Mg 5", "8: there's no element named 'Mg'"),
    ("rate 1\ncontains SiO2", "8: expected 'contains ELEMENT NUMBER ELEMENT NUMBER ...'"),
    ("rate 1\ncontains SiO2 5\npartition SiO2 1", "9: mica takes up SiO2 twice"),
    ("rate 1\ncontains SiO2 95 H2O 9", "5: the mica adds up to 104.00 wt%"),
    ("rate 1\nmineral mica\nbelow 1\nrate 1", "8: mineral mica is given twice"),
  )
  expect refusal("{ranges}{silica}mineral mica\nbelow 900\n{lines}") == message
}

expect refusal("rate 1") == "1: 'rate' must come after a 'mineral' line"

test "however its lines end, a file keeps every rule or is refused at its first lone CR" (
  _run: u8,
) {
  tidy = "{ranges}\n{silica}mineral mica\nbelow 900\nrate 1\nneeds SiO2 above 4\ncontains SiO2 40"
  var text: Text = sim.one_of(["", "\u{feff}"]), first_lone: Int? = none
  for index, line in tidy.lines() {
    text += line + sim.one_of([" # note", "", " "])
    if Sim.below(10) == 9 {
      text += sim.one_of(["\r ", "\r\r\n"])
      if first_lone is none { first_lone = index + 1 }
    } else {
      text += sim.one_of(["\n", "\r\n"])
    }
  }

  if first_lone is some(line) {
    expect refusal(text) == "{line}: a CR isn't followed by an LF"
  } else {
    expect parse(text) == parse(tidy)
  }
}

expect refusal("{ranges}{silica}# end\r") == "5: a CR isn't followed by an LF"
