// These tests run the real main on a simulated machine. Those in end_to_end/ do too, with a file
// for each subject.
import server/scenarios { CommandResult, run_command }
import ./end_to_end/inputs { halving, lavas, rubidium_rules }

with scenarios

// Runs the command on a new machine, whose files a.rules and a.csv hold these texts.
pub fn run_with(rules_text: Str, lavas_text: Str, arguments: Str) -> CommandResult {
  files = [("a.rules", rules_text.bytes), ("a.csv", lavas_text.bytes)]
  var outcome = CommandResult {}
  scenarios.run(main, autostart: false, files: files, () => { outcome = run_command(arguments) })
  outcome
}

pub fn run_on(rules_text: Str, lavas_text: Str, options: Str = "") -> CommandResult {
  run_with(rules_text, lavas_text, "a.rules a.csv {options}")
}

test "a whole report" {
  expected = """
    Cooled 2 candidates from 1200 to 1198 °C in 2 steps, against 3 samples.
      Columns not used: site
    No candidate fits every sample.

    Wall rock %
      50  +
       0  -
          0  water wt%
      . no sample placed   - under half   + half or more   # fit

    Best paths
      path  water wt%  wall rock %  placed  misfit  verdict
         1       0.00        50.00     2/3   0.250  no fit

    Path 1: 0 wt% water, 50% wall rock, no fit
      mineral  from °C  to °C  mass %
      olivine     1199   1198    75.0
      mica       never

      sample  outcome        °C  melt %  misses
      early   placed       1200   100.0
      late    placed       1198    25.0
      odd     unexplained  1199    50.0  Rb 90 ± 2, path has 40
                                         Ba 150 ± 1, path has 200 (optional)

      fails to explain            samples above  samples below
      Rb                required              1              0
      Ba                optional              0              1

    """
  expect run_on(halving, lavas, "--top 1") == CommandResult { stdout: expected }
}

test "the best paths as CSV" {
  expected = """
    path,water,wall,celsius,melt,MgO,Rb,Ba,H2O
    1,0.00,50.00,1200.0,100.000,4,20,100,0
    1,0.00,50.00,1199.0,50.000,2,40,200,0
    1,0.00,50.00,1198.0,25.000,1,80,400,0
    2,0.00,0.00,1200.0,100.000,8,10,100,0
    2,0.00,0.00,1199.0,50.000,4,20,200,0
    2,0.00,0.00,1198.0,25.000,2,40,400,0

    """
  expect run_on(halving, lavas, "--csv")
    == CommandResult { stdout: expected, stderr: "magmas: Columns not used: site\n" }
}

test "each exit code" {
  expect run_on("\nmelt", lavas)
    == CommandResult { exit_code: 1, stderr: "magmas: a.rules:2: no rule begins with 'melt'\n" }
  expect run_on(halving, "\nmelt")
    == CommandResult { exit_code: 1, stderr: "magmas: a.csv:2: there's no column for MgO\n" }
  expect run_with(halving, lavas, "a.rules x")
    == CommandResult { exit_code: 2, stderr: "magmas: \"x\": no such file or folder\n" }
  expect run_on(halving, lavas, "--top 0").exit_code == 2
  expect run_with("", "", "--help").stdout.contains("usage")
}

// Changes one byte of the text, or cuts it off there.
fn damaged(text: Str, position: u16, new_byte: u8?) -> Text {
  var bytes = copy text.bytes
  index = Int(position) % bytes.size
  if new_byte is some(byte) { bytes[index] = byte } else { bytes.truncate(index) }
  bytes.utf8_lossy()
}

test "damaged input is refused or reported on" (in_rules: Bool, position: u16, new_byte: u8?) {
  rules_text: Text = if in_rules { damaged(halving, position, new_byte) } else { halving }
  lavas_text: Text = if in_rules { lavas } else { damaged(lavas, position, new_byte) }
  rules = rules_file.parse(rules_text) catch _ { return }
  analyses = samples.parse(lavas_text, rules.elements) catch _ { return }
  expect report.text(rules, analyses, search.run(rules, analyses.samples, 1)).contains("Path 1")
}

test "with several walls, each cell of the map shows its best r" {
  grid = "water 0 to 2 by 2\nwall 0 to 4 by 2\nassimilate 0.1 to 0.5 by 0.2"
  rules = rubidium_rules("{grid}\ncool 1200 to 1170 by 10") + "\nper-water -70"
  expected = """
    Cooled 18 candidates from 1200 to 1170 °C in 3 steps, against 1 sample.
    3 candidates fit every sample, with 0 wt% water, 0 to 4% wall rock and r 0.1 to 0.5.

    Wall rock %
      4  #.
      2  #.
      0  #.
         0 2  water wt%
      . no sample placed   - under half   + half or more   # fit

    Best paths
      path  water wt%  wall rock %     r  placed  misfit  verdict
         1       0.00         0.00  0.50     1/1   0.328  fit

    Path 1: 0 wt% water, 0% wall rock, r 0.5, fit
      mineral  from °C  to °C  mass %
      olivine     1190   1170    14.3

      sample  outcome    °C  melt %  assimilated %  misses
      A       placed   1180    95.2            4.8

      Every element is explained.

    """
  expect run_on(rules, "id,SiO2,MgO,Rb\nA,52,8,20\n", "--top 1")
    == CommandResult { stdout: expected }
}

test "the CSV has r and what was assimilated, which stops below the wall's solidus" {
  rules = """
    water 2.5
    wall 10
    assimilate 0.5
    wall-solidus 1198
    cool 1200 to 1197 by 1
    element CaO wt% 13 2 0.3
    element Rb ppm 10 30 10%
    mineral amphibole
      below 1300
      rate 10
      contains CaO 11 H2O 2
    """
  expected = """
    path,water,wall,r,celsius,melt,assimilated,CaO,Rb,H2O
    1,2.50,10.00,0.50,1200.0,100.000,0.000,11.9,12,2.5
    1,2.50,10.00,0.50,1199.0,95.000,5.000,11.4374,14.2395,2.42105
    1,2.50,10.00,0.50,1198.0,90.250,9.750,10.9513,16.5929,2.33795
    1,2.50,10.00,0.50,1197.0,81.225,9.750,10.9209,18.4437,2.3755

    """
  expect run_on(rules, "id,CaO,Rb\nA,11.0,17\n", "--csv") == CommandResult { stdout: expected }
}

test "no wall rock melts in the step that leaves the magma solid" {
  rules = """
    water 0
    wall 0
    assimilate 0.5
    cool 1200 to 1198 by 1
    element SiO2 wt% 50 72 0.5
    mineral gabbro
      below 1300
      rate 100
      partition SiO2 1
    """
  expected = """
    Cooled 1 candidate from 1200 to 1198 °C in 2 steps, against 2 samples.
    No candidate fits every sample.

    Wall rock %
      0  +
         0  water wt%
      . no sample placed   - under half   + half or more   # fit

    Best paths
      path  water wt%  wall rock %     r  placed  misfit  verdict
         1       0.00         0.00  0.50     1/2   0.400  no fit

    Path 1: 0 wt% water, 0% wall rock, r 0.5, no fit
      mineral  from °C  to °C  mass %
      gabbro      1199   1199   100.0

      sample  outcome        °C  melt %  assimilated %  misses
      A       placed       1200   100.0            0.0
      B       unexplained  1200   100.0            0.0  SiO2 72 ± 0.5, path has 50

      fails to explain            samples above  samples below
      SiO2              required              1              0

    """
  expect run_on(rules, "id,SiO2\nA,50.2\nB,72\n") == CommandResult { stdout: expected }
}

test "wall rock can start a mineral, and the minerals can pass 100%" {
  rules = """
    water 0
    wall 0
    assimilate 0.8
    cool 1200 to 1196 by 1
    element SiO2 wt% 50 70 0.6
    element K2O wt% 0 5 0.1
    mineral pyroxene
      below 1300
      rate 30
      contains SiO2 52
    mineral biotite
      below 1300
      rate 20
      needs K2O above 1
      contains SiO2 38 K2O 10
    """
  expected = """
    Cooled 1 candidate from 1200 to 1196 °C in 4 steps, against 2 samples.
    No candidate fits every sample.

    Wall rock %
      0  +
         0  water wt%
      . no sample placed   - under half   + half or more   # fit

    Best paths
      path  water wt%  wall rock %     r  placed  misfit  verdict
         1       0.00         0.00  0.80     1/2   0.234  no fit

    Path 1: 0 wt% water, 0% wall rock, r 0.8, no fit
      mineral   from °C  to °C  mass %
      pyroxene     1199   1196   107.5
      biotite      1198   1196    35.0

      sample  outcome        °C  melt %  assimilated %  misses
      A       placed       1199    94.0           24.0
      B       unexplained  1198    86.0           56.2  SiO2 62 ± 0.6, path has 63.39
                                                        K2O 1.7 ± 0.1, path has 1.871

      fails to explain            samples above  samples below
      SiO2              required              0              1
      K2O               required              0              1

    """
  expect run_on(rules, "id,SiO2,K2O\nA,54.5,1.3\nB,62,1.7\n") == CommandResult { stdout: expected }
}

test "'assimilate 0' shows r, on the same paths" {
  rules = "assimilate 0\n{halving}"
  expect run_on(rules, lavas, "--csv --top 1").stdout.lines() == [
    "path,water,wall,r,celsius,melt,assimilated,MgO,Rb,Ba,H2O",
    "1,0.00,50.00,0.00,1200.0,100.000,0.000,4,20,100,0",
    "1,0.00,50.00,0.00,1199.0,50.000,0.000,2,40,200,0",
    "1,0.00,50.00,0.00,1198.0,25.000,0.000,1,80,400,0",
  ]

  lines = run_on(rules, lavas, "--top 1").stdout.lines().map(line => line.words().list().join(" "))
  expect lines.has("1 0.00 50.00 0.00 2/3 0.250 no fit")
  expect lines.has("Path 1: 0 wt% water, 50% wall rock, r 0, no fit")
  expect lines.has("late placed 1198 25.0 0.0")
}

test "with one wall and several r, the map's rows are r" {
  rules = rubidium_rules("water 0\nwall 0\nassimilate 0 to 0.5 by 0.25\ncool 1200 to 1170 by 10")
  expected = """
    Cooled 3 candidates from 1200 to 1170 °C in 3 steps, against 2 samples.
    1 candidate fits every sample, with 0 wt% water, 0% wall rock and r 0.5.

    Assimilation r
       0.5  #
      0.25  .
         0  .
            0  water wt%
      . no sample placed   - under half   + half or more   # fit

    Best paths
      path  water wt%  wall rock %     r  placed  misfit  verdict
         1       0.00         0.00  0.50     2/2   0.364  fit
         2       0.00         0.00  0.25     0/2   2.350  no fit

    Path 1: 0 wt% water, 0% wall rock, r 0.5, fit
      mineral  from °C  to °C  mass %
      olivine     1190   1170    14.3

      sample  outcome    °C  melt %  assimilated %  misses
      A       placed   1190    97.6            2.4
      B       placed   1170    92.8            7.2

      Every element is explained.

    Path 2: 0 wt% water, 0% wall rock, r 0.25, no fit
      mineral  from °C  to °C  mass %
      olivine     1190   1170    14.1

      sample  outcome        °C  melt %  assimilated %  misses
      A       unexplained  1190    96.3            1.2  Rb 15.7 ± 1.57, path has 12.92
      B       unexplained  1170    89.4            3.5  Rb 27 ± 2.7, path has 19.09

      fails to explain            samples above  samples below
      Rb                required              2              0

    """
  expect run_on(rules, "id,SiO2,MgO,Rb\nA,51,10.1,15.7\nB,53,6.2,27\n", "--top 2")
    == CommandResult { stdout: expected }
}

test "a tie goes to less water, and then to less r" {
  grid = "water 0 to 1 by 1\nwall 0\nassimilate 0.98 to 0.99 by 0.01"
  rules = rubidium_rules("{grid}\ncool 1400 to 1380 by 10")
  expected = """
    Cooled 4 candidates from 1400 to 1380 °C in 2 steps, against 1 sample.
    4 candidates fit every sample, with 0 to 1 wt% water, 0% wall rock and r 0.98 to 0.99.

    Assimilation r
      0.99  ##
      0.98  ##
            0 1  water wt%
      . no sample placed   - under half   + half or more   # fit

    Best paths
      path  water wt%  wall rock %     r  placed  misfit  verdict
         1       0.00         0.00  0.98     1/1   0.500  fit
         2       0.00         0.00  0.99     1/1   0.500  fit
         3       1.00         0.00  0.98     1/1   0.500  fit

    Path 1: 0 wt% water, 0% wall rock, r 0.98, fit
      mineral  from °C  to °C  mass %
      olivine    never

      sample  outcome    °C  melt %  assimilated %  misses
      A       placed   1400   100.0            0.0

      Every element is explained.

    Path 2: 0 wt% water, 0% wall rock, r 0.99, fit
      mineral  from °C  to °C  mass %
      olivine    never

      sample  outcome    °C  melt %  assimilated %  misses
      A       placed   1400   100.0            0.0

      Every element is explained.

    Path 3: 1 wt% water, 0% wall rock, r 0.98, fit
      mineral  from °C  to °C  mass %
      olivine    never

      sample  outcome    °C  melt %  assimilated %  misses
      A       placed   1400   100.0            0.0

      Every element is explained.

    """
  expect run_on(rules, "id,SiO2,MgO,Rb\nA,50.3,12,10\n") == CommandResult { stdout: expected }
}

test "a sulfide that runs out of sulfur takes copper by Rayleigh's law" {
  rules = """
    water 0
    wall 0
    cool 1200 to 1100 by 1
    element S ppm 1000 0 10 optional
    element Cu ppm 100 0 5%
    mineral sulfide
      below 1200
      rate 1
      contains S 350000
      partition Cu 1000
    """
  expected = """
    Cooled 1 candidate from 1200 to 1100 °C in 100 steps, against 1 sample.
      Not measured in any sample: S
    1 candidate fits every sample, with 0 wt% water and 0% wall rock.

    Wall rock %
      0  #
         0  water wt%
      . no sample placed   - under half   + half or more   # fit

    Best paths
      path  water wt%  wall rock %  placed  misfit  verdict
         1       0.00         0.00     1/1   0.013  fit

    Path 1: 0 wt% water, 0% wall rock, fit
      mineral  from °C  to °C  mass %
      sulfide     1199   1199     0.3

      sample  outcome    °C  melt %  misses
      A       placed   1199    99.7

      Every measured element is explained.

    """
  expect run_on(rules, "id,Cu\nA,5.74\n") == CommandResult { stdout: expected }
}

test "a sulfide runs short after another mineral, in a wet magma that melts its walls" {
  rules = """
    water 4
    wall 0
    assimilate 0 to 0.4 by 0.4
    cool 1200 to 1170 by 10
    element MgO wt% 12 1 0.3
    element S ppm 500 3000 20 optional
    element Cu ppm 100 40 10%
    mineral olivine
      below 1300
      rate 0.8
      contains MgO 45
    mineral sulfide
      below 1300
      rate 0.5
      contains S 350000
      partition Cu 600
    """
  expected = """
    Cooled 2 candidates from 1200 to 1170 °C in 3 steps, against 2 samples.
      Not measured in any sample: S
    1 candidate fits every sample, with 4 wt% water, 0% wall rock and r 0.

    Assimilation r
      0.4  +
        0  #
           4  water wt%
      . no sample placed   - under half   + half or more   # fit

    Best paths
      path  water wt%  wall rock %     r  placed  misfit  verdict
         1       4.00         0.00  0.00     2/2   0.413  fit
         2       4.00         0.00  0.40     1/2   0.669  no fit

    Path 1: 4 wt% water, 0% wall rock, r 0, fit
      mineral  from °C  to °C  mass %
      olivine     1190   1170    21.4
      sulfide     1190   1190     0.1

      sample  outcome    °C  melt %  assimilated %  misses
      A       placed   1190    92.1            0.0
      B       placed   1170    78.5            0.0

      Every measured element is explained.

    Path 2: 4 wt% water, 0% wall rock, r 0.4, no fit
      mineral  from °C  to °C  mass %
      olivine     1190   1170    22.1
      sulfide     1190   1170     0.2

      sample  outcome        °C  melt %  assimilated %  misses
      A       placed       1190    95.3            3.1
      B       unexplained  1170    86.6            8.9  MgO 2.5 ± 0.3, path has 2.022
                                                        Cu 50 ± 5, path has 36.65

      fails to explain            samples above  samples below
      MgO               required              1              0
      Cu                required              1              0

    """
  expect run_on(rules, "id,MgO,Cu\nA,9.05,44\nB,2.5,50\n") == CommandResult { stdout: expected }
}

test "'needs' and the CSV leave out the water, and 'partition' doesn't" {
  rules = """
    water 6
    wall 0
    cool 1200 to 1160 by 10
    element MgO wt% 4.2 0 0.1
    element Sr ppm 300 0 5%
    mineral feldspar
      below 1300
      rate 1
      needs MgO above 4
      partition Sr 1
    """
  stdout = """
    path,water,wall,celsius,melt,MgO,Sr,H2O
    1,6.00,0.00,1200.0,100.000,4.2,300,6
    1,6.00,0.00,1190.0,90.438,4.67561,302.038,6.63436
    1,6.00,0.00,1180.0,81.791,5.20908,304.325,7.3358
    1,6.00,0.00,1170.0,73.970,5.80844,306.893,8.11139
    1,6.00,0.00,1160.0,66.897,6.48306,309.785,8.96899

    """
  expect run_on(rules, "id,MgO,Sr\nA,4.2,300\n", "--csv") == CommandResult { stdout }
}

test "a file with a byte-order mark, semicolons, CR LF and its own uncertainties is read" {
  rules = """
    water 0
    wall 0
    cool 900
    element SiO2 wt% 50 0 0.5
    element Ni ppm 200 0 5%
    """
  stdout = """
    Cooled 1 candidate from 900 to 900 °C in 0 steps, against 2 samples.
    No candidate fits every sample.

    Wall rock %
      0  +
         0  water wt%
      . no sample placed   - under half   + half or more   # fit

    Best paths
      path  water wt%  wall rock %  placed  misfit  verdict
         1       0.00         0.00     1/2   0.800  no fit

    Path 1: 0 wt% water, 0% wall rock, no fit
      mineral  from °C  to °C  mass %

      sample  outcome       °C  melt %  misses
      A       placed       900   100.0
      B       unexplained  900   100.0  SiO2 50.503 ± 0.5, path has 50

      fails to explain            samples above  samples below
      SiO2              required              1              0

    """
  expect run_on(
    rules,
    "\u{feff}id;SiO2;SiO2_err;Ni;Ni_err\r\nA;50.8;1;230;20%\r\n;;;;\r\nB;50.503;;200;\r\n",
  ) == CommandResult { stdout }
}

test "a grid that's larger than the map shares its cells" {
  rules = """
    water 0 to 6.9 by 0.1
    wall 0 to 29 by 1
    cool 1200 to 1150 by 10
    element MgO wt% 10 1 0.2
    element K2O wt% 0.5 5 0.06
    mineral olivine
      below 1213
      per-water -9
      rate 0.4
      partition MgO 4
    """
  stdout = """
    Cooled 2,100 candidates from 1200 to 1150 °C in 5 steps, against 3 samples.
    102 candidates fit every sample, with 0 to 3.6 wt% water and 11 to 13% wall rock.

    Wall rock %
      29  ................................................................
      28  ................................................................
      27  ................................................................
      26  ................................................................
      24  ................................................................
      23  ................................................................
      22  ................................................................
      21  ................................................................
      20  ................................................................
      18  ................................................................
      17  ................................................................
      16  ................................................................
      15  ................................................................
      14  ................................................................
      12  #################################+++++++++++++++++++++----------
      11  #################################+++++++++++++++++++++----------
      10  ................................................................
       9  ................................................................
       8  ................................................................
       6  ................................................................
       5  ................................................................
       4  ................................................................
       3  ................................................................
       2  ................................................................
       0  ................................................................
          0                                                            6.9  water wt%
      . no sample placed   - under half   + half or more   # fit

    Best paths
      path  water wt%  wall rock %  placed  misfit  verdict
         1       0.00        12.00     3/3   0.079  fit

    Path 1: 0 wt% water, 12% wall rock, fit
      mineral  from °C  to °C  mass %
      olivine     1190   1150    18.2

      sample  outcome    °C  melt %  misses
      A       placed   1200   100.0
      B       placed   1180    92.3
      C       placed   1160    85.2

      Every element is explained.

    """
  expect run_on(rules, "id,MgO,K2O\nA,8.9,1.04\nB,7.0,1.13\nC,5.5,1.22\n", "--top 1")
    == CommandResult { stdout }
}

test "minerals take turns at a threshold" {
  rules = """
    water 0
    wall 0
    cool 1200 to 1192 by 1
    element MgO wt% 5 0 0.1
    element Al2O3 wt% 16 0 0.3
    mineral olivine
      below 1300
      rate 2
      needs MgO above 4.5
      contains MgO 45
    mineral plagioclase
      below 1300
      rate 4
      needs MgO below 4.5
      contains Al2O3 32
    """
  stdout = """
    path,water,wall,celsius,melt,MgO,Al2O3,H2O
    1,0.00,0.00,1200.0,100.000,5,16,0
    1,0.00,0.00,1199.0,98.000,4.18367,16.3265,0
    1,0.00,0.00,1198.0,94.080,4.35799,15.6735,0
    1,0.00,0.00,1197.0,90.317,4.53958,14.9932,0
    1,0.00,0.00,1196.0,88.510,3.71385,15.2992,0
    1,0.00,0.00,1195.0,84.970,3.8686,14.6033,0
    1,0.00,0.00,1194.0,81.571,4.02979,13.8785,0
    1,0.00,0.00,1193.0,78.308,4.1977,13.1234,0
    1,0.00,0.00,1192.0,75.176,4.3726,12.3369,0

    """
  expect run_on(rules, "id,MgO,Al2O3\nA,5,16\n", "--csv") == CommandResult { stdout }
}

test "a magma that turns solid keeps its water and repeats its last liquid" {
  rules = """
    water 2
    wall 0
    cool 1200 to 1197 by 1
    element SiO2 wt% 50 0 0.5
    element MgO wt% 8 0 0.3
    mineral olivine
      below 1300
      rate 10
      contains SiO2 40 MgO 45
    mineral glass
      below 1199
      rate 100
      partition SiO2 1 MgO 1
    """
  stdout = """
    path,water,wall,celsius,melt,SiO2,MgO,H2O
    1,2.00,0.00,1200.0,100.000,50,8,2
    1,2.00,0.00,1199.0,90.000,51.1364,3.79545,2.22222
    1,2.00,0.00,1198.0,2.000,51.1364,3.79545,2.22222
    1,2.00,0.00,1197.0,2.000,51.1364,3.79545,2.22222

    """
  stderr = "magmas: path 1: glass adds up to 97.6 wt%, so its makeup is not what the rules give.\n"
  expect run_on(rules, "id,SiO2,MgO\nA,50,8\n", "--csv") == CommandResult { stdout, stderr }
}
