// Wall rock that melts on the way, and how r is shown.
import server/scenarios { CommandResult }
import /src/main { run_on }
import ./inputs { halving, lavas, rubidium_rules }

with scenarios

test "with one wall and several r, the map's rows are r" {
  rules = rubidium_rules("water 0\nwall 0\nassimilate 0 to 0.5 by 0.25\ncool 1200 to 1170 by 10")
  expected = """
    Cooled 3 candidates from 1200 to 1170 °C in 3 steps, against 2 samples.
    1 candidate fits every sample, with 0 wt% water, 0% wall rock and r 0.5.

    Assimilation r
       0.5  #
      0.25  .
         0  .
            0  water wt%
      . no sample placed   - under half   + half or more   # fit

    Best paths
      path  water wt%  wall rock %     r  placed  misfit  verdict
         1       0.00         0.00  0.50     2/2   0.364  fit
         2       0.00         0.00  0.25     0/2   2.350  no fit

    Path 1: 0 wt% water, 0% wall rock, r 0.5, fit
      mineral  from °C  to °C  mass %
      olivine     1190   1170    14.3

      sample  outcome    °C  melt %  assimilated %  misses
      A       placed   1190    97.6            2.4
      B       placed   1170    92.8            7.2

      Every element is explained.

    Path 2: 0 wt% water, 0% wall rock, r 0.25, no fit
      mineral  from °C  to °C  mass %
      olivine     1190   1170    14.1

      sample  outcome        °C  melt %  assimilated %  misses
      A       unexplained  1190    96.3            1.2  Rb 15.7 ± 1.57, path has 12.92
      B       unexplained  1170    89.4            3.5  Rb 27 ± 2.7, path has 19.09

      fails to explain            samples above  samples below
      Rb                required              2              0

    """
  expect run_on(rules, "id,SiO2,MgO,Rb\nA,51,10.1,15.7\nB,53,6.2,27\n", "--top 2")
    == CommandResult { stdout: expected }
}

test "with several walls, each cell of the map shows its best r" {
  grid = "water 0 to 2 by 2\nwall 0 to 4 by 2\nassimilate 0.1 to 0.5 by 0.2"
  rules = rubidium_rules("{grid}\ncool 1200 to 1170 by 10") + "\nper-water -70"
  expected = """
    Cooled 18 candidates from 1200 to 1170 °C in 3 steps, against 1 sample.
    3 candidates fit every sample, with 0 wt% water, 0 to 4% wall rock and r 0.1 to 0.5.

    Wall rock %
      4  #.
      2  #.
      0  #.
         0 2  water wt%
      . no sample placed   - under half   + half or more   # fit

    Best paths
      path  water wt%  wall rock %     r  placed  misfit  verdict
         1       0.00         0.00  0.50     1/1   0.328  fit

    Path 1: 0 wt% water, 0% wall rock, r 0.5, fit
      mineral  from °C  to °C  mass %
      olivine     1190   1170    14.3

      sample  outcome    °C  melt %  assimilated %  misses
      A       placed   1180    95.2            4.8

      Every element is explained.

    """
  expect run_on(rules, "id,SiO2,MgO,Rb\nA,52,8,20\n", "--top 1")
    == CommandResult { stdout: expected }
}

test "a tie goes to less water, and then to less r" {
  grid = "water 0 to 1 by 1\nwall 0\nassimilate 0.98 to 0.99 by 0.01"
  rules = rubidium_rules("{grid}\ncool 1400 to 1380 by 10")
  expected = """
    Cooled 4 candidates from 1400 to 1380 °C in 2 steps, against 1 sample.
    4 candidates fit every sample, with 0 to 1 wt% water, 0% wall rock and r 0.98 to 0.99.

    Assimilation r
      0.99  ##
      0.98  ##
            0 1  water wt%
      . no sample placed   - under half   + half or more   # fit

    Best paths
      path  water wt%  wall rock %     r  placed  misfit  verdict
         1       0.00         0.00  0.98     1/1   0.500  fit
         2       0.00         0.00  0.99     1/1   0.500  fit
         3       1.00         0.00  0.98     1/1   0.500  fit

    Path 1: 0 wt% water, 0% wall rock, r 0.98, fit
      mineral  from °C  to °C  mass %
      olivine    never

      sample  outcome    °C  melt %  assimilated %  misses
      A       placed   1400   100.0            0.0

      Every element is explained.

    Path 2: 0 wt% water, 0% wall rock, r 0.99, fit
      mineral  from °C  to °C  mass %
      olivine    never

      sample  outcome    °C  melt %  assimilated %  misses
      A       placed   1400   100.0            0.0

      Every element is explained.

    Path 3: 1 wt% water, 0% wall rock, r 0.98, fit
      mineral  from °C  to °C  mass %
      olivine    never

      sample  outcome    °C  melt %  assimilated %  misses
      A       placed   1400   100.0            0.0

      Every element is explained.

    """
  expect run_on(rules, "id,SiO2,MgO,Rb\nA,50.3,12,10\n") == CommandResult { stdout: expected }
}

test "'assimilate 0' shows r, on the same paths" {
  rules = "assimilate 0\n{halving}"
  expect run_on(rules, lavas, "--csv --top 1").stdout.lines() == [
    "path,water,wall,r,celsius,melt,assimilated,MgO,Rb,Ba,H2O",
    "1,0.00,50.00,0.00,1200.0,100.000,0.000,4,20,100,0",
    "1,0.00,50.00,0.00,1199.0,50.000,0.000,2,40,200,0",
    "1,0.00,50.00,0.00,1198.0,25.000,0.000,1,80,400,0",
  ]

  lines = run_on(rules, lavas, "--top 1").stdout.lines().map(line => line.words().list().join(" "))
  expect lines.has("1 0.00 50.00 0.00 2/3 0.250 no fit")
  expect lines.has("Path 1: 0 wt% water, 50% wall rock, r 0, no fit")
  expect lines.has("late placed 1198 25.0 0.0")
}

test "the CSV has r and what was assimilated, which stops below the wall's solidus" {
  rules = """
    water 2.5
    wall 10
    assimilate 0.5
    wall-solidus 1198
    cool 1200 to 1197 by 1
    element CaO wt% 13 2 0.3
    element Rb ppm 10 30 10%
    mineral amphibole
      below 1300
      rate 10
      contains CaO 11 H2O 2
    """
  expected = """
    path,water,wall,r,celsius,melt,assimilated,CaO,Rb,H2O
    1,2.50,10.00,0.50,1200.0,100.000,0.000,11.9,12,2.5
    1,2.50,10.00,0.50,1199.0,95.000,5.000,11.4374,14.2395,2.42105
    1,2.50,10.00,0.50,1198.0,90.250,9.750,10.9513,16.5929,2.33795
    1,2.50,10.00,0.50,1197.0,81.225,9.750,10.9209,18.4437,2.3755

    """
  expect run_on(rules, "id,CaO,Rb\nA,11.0,17\n", "--csv") == CommandResult { stdout: expected }
}

test "wall rock can start a mineral, and the minerals can pass 100%" {
  rules = """
    water 0
    wall 0
    assimilate 0.8
    cool 1200 to 1196 by 1
    element SiO2 wt% 50 70 0.6
    element K2O wt% 0 5 0.1
    mineral pyroxene
      below 1300
      rate 30
      contains SiO2 52
    mineral biotite
      below 1300
      rate 20
      needs K2O above 1
      contains SiO2 38 K2O 10
    """
  expected = """
    Cooled 1 candidate from 1200 to 1196 °C in 4 steps, against 2 samples.
    No candidate fits every sample.

    Wall rock %
      0  +
         0  water wt%
      . no sample placed   - under half   + half or more   # fit

    Best paths
      path  water wt%  wall rock %     r  placed  misfit  verdict
         1       0.00         0.00  0.80     1/2   0.234  no fit

    Path 1: 0 wt% water, 0% wall rock, r 0.8, no fit
      mineral   from °C  to °C  mass %
      pyroxene     1199   1196   107.5
      biotite      1198   1196    35.0

      sample  outcome        °C  melt %  assimilated %  misses
      A       placed       1199    94.0           24.0
      B       unexplained  1198    86.0           56.2  SiO2 62 ± 0.6, path has 63.39
                                                        K2O 1.7 ± 0.1, path has 1.871

      fails to explain            samples above  samples below
      SiO2              required              0              1
      K2O               required              0              1

    """
  expect run_on(rules, "id,SiO2,K2O\nA,54.5,1.3\nB,62,1.7\n") == CommandResult { stdout: expected }
}

test "no wall rock melts in the step that leaves the magma solid" {
  rules = """
    water 0
    wall 0
    assimilate 0.5
    cool 1200 to 1198 by 1
    element SiO2 wt% 50 72 0.5
    mineral gabbro
      below 1300
      rate 100
      partition SiO2 1
    """
  expected = """
    Cooled 1 candidate from 1200 to 1198 °C in 2 steps, against 2 samples.
    No candidate fits every sample.

    Wall rock %
      0  +
         0  water wt%
      . no sample placed   - under half   + half or more   # fit

    Best paths
      path  water wt%  wall rock %     r  placed  misfit  verdict
         1       0.00         0.00  0.50     1/2   0.400  no fit

    Path 1: 0 wt% water, 0% wall rock, r 0.5, no fit
      mineral  from °C  to °C  mass %
      gabbro      1199   1199   100.0

      sample  outcome        °C  melt %  assimilated %  misses
      A       placed       1200   100.0            0.0
      B       unexplained  1200   100.0            0.0  SiO2 72 ± 0.5, path has 50

      fails to explain            samples above  samples below
      SiO2              required              1              0

    """
  expect run_on(rules, "id,SiO2\nA,50.2\nB,72\n") == CommandResult { stdout: expected }
}
