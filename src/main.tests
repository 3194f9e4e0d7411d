// These tests run the real main on a simulated machine. Those in end_to_end/ do too, with a file
// for each subject.
import server/scenarios { CommandResult, run_command }
import ./end_to_end/inputs { halving, lavas }

with scenarios

// Runs each command line on one new machine, whose files a.rules and a.csv hold these texts.
pub fn run_all(rules_text: Str, lavas_text: Str, commands: [Str]) -> List<CommandResult> {
  files = [("a.rules", rules_text.bytes), ("a.csv", lavas_text.bytes)]
  var results = List<CommandResult>()
  scenarios.run(main, autostart: false, files: files, () => {
    for command in commands { results.push(run_command(command)) }
  })

  results
}

pub fn run_on(rules_text: Str, lavas_text: Str, options: Str = "") -> CommandResult {
  run_all(rules_text, lavas_text, ["a.rules a.csv {options}"])[0]
}

test "a whole report" {
  expected = """
    Cooled 2 candidates from 1200 to 1198 °C in 2 steps, against 3 samples.
      Columns not used: site
    No candidate fits every sample.

    Wall rock %
      50  +
       0  -
          0  water wt%
      . no sample placed   - under half   + half or more   # fit

    Best paths
      path  water wt%  wall rock %  placed  misfit  verdict
         1       0.00        50.00     2/3   0.250  no fit

    Path 1: 0 wt% water, 50% wall rock, no fit
      mineral  from °C  to °C  mass %
      olivine     1199   1198    75.0
      mica       never

      sample  outcome        °C  melt %  misses
      early   placed       1200   100.0
      late    placed       1198    25.0
      odd     unexplained  1199    50.0  Rb 90 ± 2, path has 40
                                         Ba 150 ± 1, path has 200 (optional)

      fails to explain            samples above  samples below
      Rb                required              1              0
      Ba                optional              0              1

    """
  expect run_on(halving, lavas, "--top 1") == CommandResult { stdout: expected }
}

test "a grid that's larger than the map shares its cells" {
  rules = """
    water 0 to 6.9 by 0.1
    wall 0 to 29 by 1
    cool 1200 to 1150 by 10
    element MgO wt% 10 1 0.2
    element K2O wt% 0.5 5 0.06
    mineral olivine
      below 1213
      per-water -9
      rate 0.4
      partition MgO 4
    """
  stdout = """
    Cooled 2,100 candidates from 1200 to 1150 °C in 5 steps, against 3 samples.
    102 candidates fit every sample, with 0 to 3.6 wt% water and 11 to 13% wall rock.

    Wall rock %
      29  ................................................................
      28  ................................................................
      27  ................................................................
      26  ................................................................
      24  ................................................................
      23  ................................................................
      22  ................................................................
      21  ................................................................
      20  ................................................................
      18  ................................................................
      17  ................................................................
      16  ................................................................
      15  ................................................................
      14  ................................................................
      12  #################################+++++++++++++++++++++----------
      11  #################################+++++++++++++++++++++----------
      10  ................................................................
       9  ................................................................
       8  ................................................................
       6  ................................................................
       5  ................................................................
       4  ................................................................
       3  ................................................................
       2  ................................................................
       0  ................................................................
          0                                                            6.9  water wt%
      . no sample placed   - under half   + half or more   # fit

    Best paths
      path  water wt%  wall rock %  placed  misfit  verdict
         1       0.00        12.00     3/3   0.079  fit

    Path 1: 0 wt% water, 12% wall rock, fit
      mineral  from °C  to °C  mass %
      olivine     1190   1150    18.2

      sample  outcome    °C  melt %  misses
      A       placed   1200   100.0
      B       placed   1180    92.3
      C       placed   1160    85.2

      Every element is explained.

    """
  expect run_on(rules, "id,MgO,K2O\nA,8.9,1.04\nB,7.0,1.13\nC,5.5,1.22\n", "--top 1")
    == CommandResult { stdout }
}

test "a file with a byte-order mark, semicolons, CR LF and its own uncertainties is read" {
  rules = """
    water 0
    wall 0
    cool 900
    element SiO2 wt% 50 0 0.5
    element Ni ppm 200 0 5%
    """
  stdout = """
    Cooled 1 candidate from 900 to 900 °C in 0 steps, against 2 samples.
    No candidate fits every sample.

    Wall rock %
      0  +
         0  water wt%
      . no sample placed   - under half   + half or more   # fit

    Best paths
      path  water wt%  wall rock %  placed  misfit  verdict
         1       0.00         0.00     1/2   0.800  no fit

    Path 1: 0 wt% water, 0% wall rock, no fit
      mineral  from °C  to °C  mass %

      sample  outcome       °C  melt %  misses
      A       placed       900   100.0
      B       unexplained  900   100.0  SiO2 50.503 ± 0.5, path has 50

      fails to explain            samples above  samples below
      SiO2              required              1              0

    """
  expect run_on(
    rules,
    "\u{feff}id;SiO2;SiO2_err;Ni;Ni_err\r\nA;50.8;1;230;20%\r\n;;;;\r\nB;50.503;;200;\r\n",
  ) == CommandResult { stdout }
}

test "the best paths as CSV" {
  expected = """
    path,water,wall,celsius,melt,MgO,Rb,Ba,H2O
    1,0.00,50.00,1200.0,100.000,4,20,100,0
    1,0.00,50.00,1199.0,50.000,2,40,200,0
    1,0.00,50.00,1198.0,25.000,1,80,400,0
    2,0.00,0.00,1200.0,100.000,8,10,100,0
    2,0.00,0.00,1199.0,50.000,4,20,200,0
    2,0.00,0.00,1198.0,25.000,2,40,400,0

    """
  expect run_on(halving, lavas, "--csv")
    == CommandResult { stdout: expected, stderr: "magmas: Columns not used: site\n" }
}

test "each exit code" {
  expect run_on("\nmelt", lavas)
    == CommandResult { exit_code: 1, stderr: "magmas: a.rules:2: no rule begins with 'melt'\n" }
  expect run_on(halving, "\nmelt")
    == CommandResult { exit_code: 1, stderr: "magmas: a.csv:2: there's no column for MgO\n" }
  expect run_all(halving, lavas, ["a.rules x"])[0]
    == CommandResult { exit_code: 2, stderr: "magmas: \"x\": no such file or folder\n" }
  expect run_on(halving, lavas, "--top 0").exit_code == 2
  expect run_all("", "", ["--help"])[0].stdout.contains("usage")
}

// Changes one byte of the text, or cuts it off there.
fn damaged(text: Str, position: u16, new_byte: u8?) -> Text {
  var bytes = copy text.bytes
  index = Int(position) % bytes.size
  if new_byte is some(byte) { bytes[index] = byte } else { bytes.truncate(index) }
  bytes.utf8_lossy()
}

test "damaged input is refused or reported on" (in_rules: Bool, position: u16, new_byte: u8?) {
  rules_text: Text = if in_rules { damaged(halving, position, new_byte) } else { halving }
  lavas_text: Text = if in_rules { lavas } else { damaged(lavas, position, new_byte) }
  rules = rules_file.parse(rules_text) catch _ { return }
  analyses = samples.parse(lavas_text, rules.elements) catch _ { return }
  expect report.text(rules, analyses, search.run(rules, analyses.samples, 1)).contains("Path 1")
}
