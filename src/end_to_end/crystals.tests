// What crystals do to the liquid: thresholds, water, running short and turning solid.
import server/scenarios { CommandResult }
import /src/main { run_on }

with scenarios

test "minerals take turns at a threshold" {
  rules = """
    water 0
    wall 0
    cool 1200 to 1192 by 1
    element MgO wt% 5 0 0.1
    element Al2O3 wt% 16 0 0.3
    mineral olivine
      below 1300
      rate 2
      needs MgO above 4.5
      contains MgO 45
    mineral plagioclase
      below 1300
      rate 4
      needs MgO below 4.5
      contains Al2O3 32
    """
  stdout = """
    path,water,wall,celsius,melt,MgO,Al2O3,H2O
    1,0.00,0.00,1200.0,100.000,5,16,0
    1,0.00,0.00,1199.0,98.000,4.18367,16.3265,0
    1,0.00,0.00,1198.0,94.080,4.35799,15.6735,0
    1,0.00,0.00,1197.0,90.317,4.53958,14.9932,0
    1,0.00,0.00,1196.0,88.510,3.71385,15.2992,0
    1,0.00,0.00,1195.0,84.970,3.8686,14.6033,0
    1,0.00,0.00,1194.0,81.571,4.02979,13.8785,0
    1,0.00,0.00,1193.0,78.308,4.1977,13.1234,0
    1,0.00,0.00,1192.0,75.176,4.3726,12.3369,0

    """
  expect run_on(rules, "id,MgO,Al2O3\nA,5,16\n", "--csv") == CommandResult { stdout }
}

test "'needs' and the CSV leave out the water, and 'partition' doesn't" {
  rules = """
    water 6
    wall 0
    cool 1200 to 1160 by 10
    element MgO wt% 4.2 0 0.1
    element Sr ppm 300 0 5%
    mineral feldspar
      below 1300
      rate 1
      needs MgO above 4
      partition Sr 1
    """
  stdout = """
    path,water,wall,celsius,melt,MgO,Sr,H2O
    1,6.00,0.00,1200.0,100.000,4.2,300,6
    1,6.00,0.00,1190.0,90.438,4.67561,302.038,6.63436
    1,6.00,0.00,1180.0,81.791,5.20908,304.325,7.3358
    1,6.00,0.00,1170.0,73.970,5.80844,306.893,8.11139
    1,6.00,0.00,1160.0,66.897,6.48306,309.785,8.96899

    """
  expect run_on(rules, "id,MgO,Sr\nA,4.2,300\n", "--csv") == CommandResult { stdout }
}

test "a sulfide that runs out of sulfur takes copper by Rayleigh's law" {
  rules = """
    water 0
    wall 0
    cool 1200 to 1100 by 1
    element S ppm 1000 0 10 optional
    element Cu ppm 100 0 5%
    mineral sulfide
      below 1200
      rate 1
      contains S 350000
      partition Cu 1000
    """
  expected = """
    Cooled 1 candidate from 1200 to 1100 °C in 100 steps, against 1 sample.
      Not measured in any sample: S
    1 candidate fits every sample, with 0 wt% water and 0% wall rock.

    Wall rock %
      0  #
         0  water wt%
      . no sample placed   - under half   + half or more   # fit

    Best paths
      path  water wt%  wall rock %  placed  misfit  verdict
         1       0.00         0.00     1/1   0.013  fit

    Path 1: 0 wt% water, 0% wall rock, fit
      mineral  from °C  to °C  mass %
      sulfide     1199   1199     0.3

      sample  outcome    °C  melt %  misses
      A       placed   1199    99.7

      Every measured element is explained.

    """
  expect run_on(rules, "id,Cu\nA,5.74\n") == CommandResult { stdout: expected }
}

test "a sulfide runs short after another mineral, in a wet magma that melts its walls" {
  rules = """
    water 4
    wall 0
    assimilate 0 to 0.4 by 0.4
    cool 1200 to 1170 by 10
    element MgO wt% 12 1 0.3
    element S ppm 500 3000 20 optional
    element Cu ppm 100 40 10%
    mineral olivine
      below 1300
      rate 0.8
      contains MgO 45
    mineral sulfide
      below 1300
      rate 0.5
      contains S 350000
      partition Cu 600
    """
  expected = """
    Cooled 2 candidates from 1200 to 1170 °C in 3 steps, against 2 samples.
      Not measured in any sample: S
    1 candidate fits every sample, with 4 wt% water, 0% wall rock and r 0.

    Assimilation r
      0.4  +
        0  #
           4  water wt%
      . no sample placed   - under half   + half or more   # fit

    Best paths
      path  water wt%  wall rock %     r  placed  misfit  verdict
         1       4.00         0.00  0.00     2/2   0.413  fit
         2       4.00         0.00  0.40     1/2   0.669  no fit

    Path 1: 4 wt% water, 0% wall rock, r 0, fit
      mineral  from °C  to °C  mass %
      olivine     1190   1170    21.4
      sulfide     1190   1190     0.1

      sample  outcome    °C  melt %  assimilated %  misses
      A       placed   1190    92.1            0.0
      B       placed   1170    78.5            0.0

      Every measured element is explained.

    Path 2: 4 wt% water, 0% wall rock, r 0.4, no fit
      mineral  from °C  to °C  mass %
      olivine     1190   1170    22.1
      sulfide     1190   1170     0.2

      sample  outcome        °C  melt %  assimilated %  misses
      A       placed       1190    95.3            3.1
      B       unexplained  1170    86.6            8.9  MgO 2.5 ± 0.3, path has 2.022
                                                        Cu 50 ± 5, path has 36.65

      fails to explain            samples above  samples below
      MgO               required              1              0
      Cu                required              1              0

    """
  expect run_on(rules, "id,MgO,Cu\nA,9.05,44\nB,2.5,50\n") == CommandResult { stdout: expected }
}

test "a magma that turns solid keeps its water and repeats its last liquid" {
  rules = """
    water 2
    wall 0
    cool 1200 to 1197 by 1
    element SiO2 wt% 50 0 0.5
    element MgO wt% 8 0 0.3
    mineral olivine
      below 1300
      rate 10
      contains SiO2 40 MgO 45
    mineral glass
      below 1199
      rate 100
      partition SiO2 1 MgO 1
    """
  stdout = """
    path,water,wall,celsius,melt,SiO2,MgO,H2O
    1,2.00,0.00,1200.0,100.000,50,8,2
    1,2.00,0.00,1199.0,90.000,51.1364,3.79545,2.22222
    1,2.00,0.00,1198.0,2.000,51.1364,3.79545,2.22222
    1,2.00,0.00,1197.0,2.000,51.1364,3.79545,2.22222

    """
  stderr = "magmas: path 1: glass adds up to 97.6 wt%, so its makeup is not what the rules give.\n"
  expect run_on(rules, "id,SiO2,MgO\nA,50,8\n", "--csv") == CommandResult { stdout, stderr }
}
