// With `--csv`, the notes and the warnings go to standard error.
import sim
import server/scenarios { CommandResult }
import /src/main { run_all, run_on }
import ./inputs { nearly_all_listed, short_path }

with scenarios

test "with --csv, a column that isn't used is named on standard error" {
  stdout = """
    path,water,wall,celsius,melt,SiO2,MgO,H2O,sample,outcome
    1,0.00,0.00,1220.0,100.000,50,10,0,,
    1,0.00,0.00,1210.0,100.000,50,10,0,,
    1,0.00,0.00,1200.0,96.071,50.4089,8.5687,0,B,placed
    1,0.00,0.00,1200.0,96.071,50.4089,8.5687,0,A,placed
    1,0.00,0.00,1200.0,96.071,50.4089,8.5687,0,X,unexplained
    1,0.00,0.00,1190.0,92.297,50.8346,7.07887,0,,

    """
  stderr = "magmas: Columns not used: MgO_sd\n"
  analyses = "id,SiO2,MgO,MgO_sd\nX,53,8.6,0.01\nB,50.4,8.5,0.01\nA,50.3,8.7,0.01\n"
  expect run_on(short_path, analyses, "--csv --labels") == CommandResult { stdout, stderr }
}

test "with --csv, a warning on standard error names its path" {
  stdout = """
    path,water,wall,celsius,melt,SiO2,MgO,CaO,H2O
    1,0.00,50.00,1200.0,100.000,55,9,30.5,0
    1,0.00,50.00,1195.0,95.099,55.773,7.40239,32.0718,0
    1,0.00,50.00,1190.0,90.438,56.5859,5.72245,33.7247,0
    2,0.00,0.00,1200.0,100.000,50,10,39,0
    2,0.00,0.00,1195.0,95.099,50.5154,8.45393,41.0099,0
    2,0.00,0.00,1190.0,91.351,50.5473,6.75998,42.6927,0

    """
  stderr =
    "magmas: path 2: olivine adds up to 90.5 wt%, so its makeup is not what the rules give.\n"
  analyses = "id,SiO2,MgO,CaO\nA,55.8,7.4,32\n"
  expect run_on(nearly_all_listed, analyses, "--csv --top 2") == CommandResult { stdout, stderr }
}

// Goes by where the report has its notes and warnings, so that it would find a new kind too.
fn notes_in(printed: Str, mineral_count: Int) -> Text {
  sections = printed.split_text("\nPath ").map(section => section.cut_text("\n\n").0.lines())
  var notes = ""
  for line in sections[0][1..sections[0].size - 1] { notes += "magmas: {line.trim()}\n" }
  for index, lines in sections[1..] {
    for line in lines[2 + mineral_count..] { notes += "magmas: path {index + 1}: {line.trim()}\n" }
  }

  notes
}

test "--csv has just the report's notes and warnings, in its order" (minerals: u8) {
  count = Int(minerals % 4)
  var rules = """
    water 0
    wall 0 to 100 by 50
    {sim.one_of(["", "assimilate 0 to 0.5 by 0.5"])}
    cool 1200 to 1190 by 5
    element A wt% 60 {sim.one_of([40, 61])} 1
    element B wt% {sim.one_of([20, 39, 41])} 40 1
    element C ppm 5 5 1 optional

    """
  for number in 0..count {
    rules += "mineral {sim.one_of(["m", "brown mica ", "\u{1b}[31m"])}{number}\n"
    rules += "below {sim.one_of([1300, 900])}\nrate 1\ncontains A {sim.one_of([60, 30, 90])}\n"
    rules += "partition B 1\n"
  }

  column = sim.one_of(["C", "A_sd", "site name", "Ní\u{7}\u{200f}", "x".repeat(20_000)])
  analyses = "id,A,B,{column}\na,{sim.one_of([60, 40])},40,5\n"
  command = "a.rules a.csv --top {1 + Sim.below(4)}"
  results = run_all(rules, analyses, [command, "{command} --csv {sim.one_of(["", "--labels"])}"])
  (in_report, in_csv) = (results[0], results[1])
  expect (in_report.exit_code, in_report.stderr) == (0, "")
  expect (in_csv.exit_code, in_csv.stderr) == (0, notes_in(in_report.stdout, count))
}
