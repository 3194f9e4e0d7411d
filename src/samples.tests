import sim
import ./rules_file

const two_elements = """
  water 0
  wall 0
  cool 1200
  element MgO wt% 10 1 0.5
  element Ni ppm 200 5 10% optional
  """

fn analyses(text: Str) -> Analyses { parse(text, rules_file.parse(two_elements).elements) }

fn mgo(value: F64, uncertainty: F64) -> Measurement {
  Measurement { element: 0, value, uncertainty, is_required: true }
}

fn ni(value: F64, uncertainty: F64) -> Measurement {
  Measurement { element: 1, value, uncertainty, is_required: false }
}

test "a sample's own uncertainty wins, and an optional element may be blank" {
  text = "id, Ni ,site,MgO,MgO_err\r\na,150,rim, 8 ,\r\n,,,,\r\nb,,vent,4,25%\r\n"
  expect analyses(text.replace(",", each(",", "\t", ";"))) == Analyses {
    samples: [
      Sample { name: "a", measurements: [mgo(8.0, 0.5), ni(150.0, 15.0)] },
      Sample { name: "b", measurements: [mgo(4.0, 1.0)] },
    ],
    unused_columns: ["site"],
  }
}

test "unused columns may share a name or have none, and a blank line may have spaces" {
  (text, unused) = each(
    ("id,MgO,2SD,Ni,2SD\na,8,0.1,150,3\n", "2SD"),
    ("id,MgO,Ni,,\na,8,150,,\n", "(no name)"),
    ("id,MgO,Ni\na,8,150\n \n", ""),
    (" \nid;MgO;Ni;site, area, zone, unit, bed\n \na;8;150;rim\n", "site, area, zone, unit, bed"),
  )

  found = analyses(text)
  expect found.samples == [Sample { name: "a", measurements: [mgo(8.0, 0.5), ni(150.0, 15.0)] }]
  expect found.unused_columns.join(", ") == unused
}

test "unused columns and blank lines change no sample" (columns: u8, blanks: u8) {
  var rows: List<List<Text>> = [
    ["id", "MgO", "MgO_err", "Ni"],
    ["a", "8", "1", "150"],
    ["b", "4", "", ""],
  ]
  expected = analyses(rows.map(row => row.join(",")).join("\n")).samples
  var added = Set<Text>()
  for _ in 0..columns % 6 {
    (at, name) = (1 + Sim.below(rows[0].size), sim.one_of(["2SD", " 2SD", "id", "mgo", "", " "]))
    rows[0].insert(at, name)
    for edit row in rows[1..] { row.insert(at, sim.one_of(["7", "", "n.d.", "\"a, b; c\""])) }
    added.add(if name.is_blank() { "(no name)" } else { name.trim() })
  }

  for _ in 0..blanks % 4 {
    rows.insert(Sim.below(rows.size + 1), List.filled(1 + Sim.below(9), sim.one_of(["", " "])))
  }

  separator = sim.one_of([",", ";", "\t"])
  found = analyses(rows.map(row => row.join(separator)).join("\n"))
  expect found.samples == expected
  expect found.unused_columns.sorted() == added.keys().sorted()
}

fn refusal(text: Str) -> Text {
  _ = analyses(text) catch mistake { return "{mistake.line else 0}: {mistake.message}" }
  "accepted"
}

test "bad analyses are refused" {
  (text, message) = each(
    ("", "0: there's no header"),
    ("id,MgO\n", "0: there are no samples"),
    ("MgO,Ni\n1,2", "1: the first column must hold the samples' names"),
    ("id,Ni\na,1", "1: there's no column for MgO"),
    ("id,MgO, MgO\na,1,2", "1: column MgO is given twice"),
    ("id,Ni_err,MgO,Ni_err\na,1,2,3", "1: column Ni_err is given twice"),
    ("id,MgO\na,", "2: MgO is blank, and isn't optional"),
    ("id,MgO\n,1", "2: the sample has no name"),
    ("id,MgO\na,1\na ,2", "3: sample a is given twice"),
    ("id,MgO\na,<0.1", "2: MgO in wt% must be a number from 0 to 100, not '<0.1'"),
    ("id,MgO\na,-1", "2: MgO in wt% must be a number from 0 to 100, not '-1'"),
    ("id,MgO,Ni\na,1,0", "2: Ni is 0, so it needs an uncertainty that isn't a percentage"),
    ("id,MgO\na,1,2", "2: a row has a different number of cells than the header"),
    ("id,MgO,Ni\na,1", "2: a row has a different number of cells than the header"),
  )
  expect refusal(text) == message
}

// Changes nothing but letter case, spaces, hyphens and underscores.
fn respelled(name: Str) -> Text {
  var text = ""
  for letter in name.replace("_", "").chars {
    text += sim.one_of(["", "", "", " ", "-", "_", "_ -"])
    text += if Sim.below(2) == 0 { "{letter}".lower_ascii() } else { "{letter}".upper_ascii() }
  }

  if text.trim() == name { name + "_" } else { text.trim() }
}

type Placing = instead | beside | as_first

test "a column that's nearly right is refused, unless it's first or has its twin" (
  placing: Placing,
  blanks: u8,
) {
  // With blank lines, the commas in the last name mislead a guess at the separator.
  var rows: List<List<Text>> = [
    ["id", "MgO", "MgO_err", "Ni", "Ni_err", "site, area, zone, unit, bed, bag, box, tag"],
    ["a", "8", "1", "150", "2", "rim"],
  ]
  at = 1 + Sim.below(4)
  right: Text = copy rows[0][at]
  column = respelled(right)
  match placing {
    :instead => rows[0][at] = column
    :beside => {
      extra = 1 + Sim.below(6)
      rows[0].insert(extra, column)
      rows[1].insert(extra, "3")
    }
    :as_first => {
      rows[0][0] = column
      if right != "MgO" { rows[0][at] = right + "2" }
    }
  }

  separator = sim.one_of([",", ";", "\t"])
  if separator == "," { rows[0] = rows[0].map(name => name.replace(",", "")) }
  blank = " \n".repeat(Int(blanks % 3))
  text = rows.map(row => blank + row.join(separator)).join("\n")
  mistake = "{1 + blanks % 3}: column '{column}' isn't used, and should be spelled '{right}'"
  expect refusal(text) == if placing is :instead { mistake } else { "accepted" }
}

test "a column that differs in any other way is only unused" {
  column = each("MgO_sd", "MgO.err", "MgO_error", "Mg0", "Ni (ppm)", "Ní", "err", "_")
  expect analyses("id,MgO,{column}\na,8,1").unused_columns == [column]
}

test "elements whose names are alike each keep their own column" {
  alike = "\nelement Co ppm 1 1 1 optional\nelement CO ppm 1 1 1 optional"
  elements = rules_file.parse(two_elements + alike).elements
  expect parse("id,MgO,CO\na,8,1", elements).samples[0].measurements[1].element == 3
  expect parse("id,MgO,Co,CO,co\na,8,1,2,3", elements).unused_columns == ["co"]
  expect parse("id,MgO,Co,co\na,8,1,3", elements) fails Mistake { line: some(1), .. }
}

test "whatever quotes it has, a file gives each lava its own analysis or is refused" (count: u8) {
  remarks = ["rim", `"`, `"`, "", `""`, `"a, b; c"`, `"a ""b"""`, `"rim`, `5"`, `" `]
  lavas = List.filled_by(1 + Int(count % 5), number => {
    Sample { name: "lava-{number}", measurements: [mgo(F64(number), 0.5)] }
  })

  var rows: List<List<Text>> = [["id", "MgO"]]
  for number, lava in lavas { rows.push([lava.name, "{number}"]) }
  for _ in 0..1 + Sim.below(2) {
    at = 1 + Sim.below(rows[0].size)
    for edit row in rows { row.insert(at, sim.one_of(remarks)) }
  }

  separator = sim.one_of([",", ";", "\t"])
  text = rows.map(row => row.join(separator)).join(sim.one_of(["\n", "\r\n"]))
  found = analyses(text) catch _ {
    expect rows.any(row => row.any(cell => cell.count("\"") % 2 == 1))
    return
  }

  expect found.samples == lavas
}

const broken_cell = `a cell holds a line break, and a stray quote (") may be why`

test "a line break in any cell is refused, at the line where its row begins" (blanks: u8) {
  var rows: List<List<Text>> = [
    ["id", "MgO", "site"],
    ["a", "8", "rim"],
    ["", "", ""],
    ["b", "4", ""],
  ]
  at = Sim.below(rows.size)
  edit cell = rows[at][Sim.below(3)]
  cell = "\"{cell}{sim.one_of(["\n", "\r\n", "\r", "\n\nmore, and, more, yet"])}\""

  (separator, gap) = (sim.one_of([",", ";", "\t"]), Int(blanks % 3))
  text = rows.map(row => " \n".repeat(gap) + row.join(separator)).join("\n")
  expect refusal(text) == "{(at + 1) * (gap + 1)}: {broken_cell}"
}

test "a ditto mark with no partner is refused at its own line" {
  expect refusal("id,MgO,site\na,8,\"\nb,4,rim\nc,2,\"rim, top\"\n") == "2: {broken_cell}"
  expect refusal("id,MgO,site\na,8,\"\nb,4,rim\n") == "2: a quote isn't closed"
}
