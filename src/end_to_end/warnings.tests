// The warning that a mineral doesn't add up.
import server/scenarios { CommandResult }
import /src/main { run_on }
import ./inputs { nearly_all_listed }

with scenarios

test "a mineral that runs out of unlisted rock gets a warning, on that path alone" {
  rules = "{nearly_all_listed}\nmineral quartz\nbelow 900\nrate 1\ncontains SiO2 90"
  expected = """
    Cooled 2 candidates from 1200 to 1190 °C in 2 steps, against 1 sample.
    1 candidate fits every sample, with 0 wt% water and 0% wall rock.

    Wall rock %
      50  .
       0  #
          0  water wt%
      . no sample placed   - under half   + half or more   # fit

    Best paths
      path  water wt%  wall rock %  placed  misfit  verdict
         1       0.00         0.00     1/1   0.154  fit
         2       0.00        50.00     0/1   8.928  no fit

    Path 1: 0 wt% water, 0% wall rock, fit
      mineral  from °C  to °C  mass %
      olivine     1195   1190     8.6
      quartz     never
      olivine adds up to 90.5 wt%, so its makeup is not what the rules give.

      sample  outcome    °C  melt %  misses
      A       placed   1195    95.1

      Every element is explained.

    Path 2: 0 wt% water, 50% wall rock, no fit
      mineral  from °C  to °C  mass %
      olivine     1195   1190     9.6
      quartz     never

      sample  outcome        °C  melt %  misses
      A       unexplained  1200   100.0  SiO2 50.5 ± 0.6, path has 55
                                         MgO 8.5 ± 0.3, path has 9
                                         CaO 41 ± 1, path has 30.5

      fails to explain            samples above  samples below
      SiO2              required              0              1
      MgO               required              0              1
      CaO               required              1              0

    """
  expect run_on(rules, "id,SiO2,MgO,CaO\nA,50.5,8.5,41\n", "--top 2")
    == CommandResult { stdout: expected }
}

test "a mineral's total may be too high or too low, and running short doesn't count" {
  rules = """
    water 0
    wall 0
    cool 1200 to 1198 by 1
    element SiO2 wt% 50 0 0.6
    element MgO wt% 20 0 0.3
    element CaO wt% 29.9 0 1
    element P2O5 wt% 0.1 0 0.02
    mineral olivine
      below 1300
      rate 1
      contains SiO2 40
      partition MgO 3.55
    mineral diopside
      below 1300
      rate 1
      contains SiO2 55 MgO 18 CaO 25
    mineral wollastonite
      below 1300
      rate 1
      contains SiO2 51 CaO 46.9
    mineral apatite
      below 1300
      rate 1
      contains CaO 58 P2O5 42
    """
  expected = """
    Cooled 1 candidate from 1200 to 1198 °C in 2 steps, against 1 sample.
    1 candidate fits every sample, with 0 wt% water and 0% wall rock.

    Wall rock %
      0  #
         0  water wt%
      . no sample placed   - under half   + half or more   # fit

    Best paths
      path  water wt%  wall rock %  placed  misfit  verdict
         1       0.00         0.00     1/1   0.333  fit

    Path 1: 0 wt% water, 0% wall rock, fit
      mineral       from °C  to °C  mass %
      olivine          1199   1198     2.2
      diopside         1199   1198     1.9
      wollastonite     1199   1198     1.9
      apatite          1199   1199     0.2
      olivine adds up to 109.7 wt%, so its makeup is not what the rules give.
      wollastonite adds up to 97.9 wt%, so its makeup is not what the rules give.

      sample  outcome    °C  melt %  misses
      A       placed   1200   100.0

      Every element is explained.

    """
  expect run_on(rules, "id,SiO2,MgO,CaO,P2O5\nA,50.2,20,29.9,0.1\n")
    == CommandResult { stdout: expected }
}

test "of two rare minerals, only the one that's really off gets a warning" {
  rules = """
    water 0
    wall 0
    cool 900 to 700 by 0.1
    element SiO2 wt% 72 0 0.6
    element ZrO2 wt% 0.027 0 5%
    element Ce ppm 200 0 10% optional
    mineral zircon
      below 900
      rate 0.0001
      contains SiO2 32.8 ZrO2 67.2
    mineral allanite
      below 900
      rate 0.0001
      contains SiO2 90
      partition Ce 800
    """
  expected = """
    Cooled 1 candidate from 900 to 700 °C in 2,000 steps, against 1 sample.
    1 candidate fits every sample, with 0 wt% water and 0% wall rock.

    Wall rock %
      0  #
         0  water wt%
      . no sample placed   - under half   + half or more   # fit

    Best paths
      path  water wt%  wall rock %  placed  misfit  verdict
         1       0.00         0.00     1/1   0.000  fit

    Path 1: 0 wt% water, 0% wall rock, fit
      mineral   from °C  to °C  mass %
      zircon      899.9    700     0.0
      allanite    899.9    700     0.0
      allanite adds up to 104.8 wt%, so its makeup is not what the rules give.

      sample  outcome   °C  melt %  misses
      A       placed   900   100.0

      Every element is explained.

    """
  expect run_on(rules, "id,SiO2,ZrO2,Ce\nA,72,0.027,200\n") == CommandResult { stdout: expected }
}

test "a mineral that rounding leaves with nothing never formed, and gets no warning" {
  rules = """
    water 0
    wall 0
    cool 900 to 890 by 1
    element SiO2 wt% 72 0 0.6
    element Al2O3 wt% 28 0 0.4
    mineral speck
      below 900
      rate 0.000000001
      contains SiO2 50
    """
  stdout = """
    Cooled 1 candidate from 900 to 890 °C in 10 steps, against 1 sample.
    1 candidate fits every sample, with 0 wt% water and 0% wall rock.

    Wall rock %
      0  #
         0  water wt%
      . no sample placed   - under half   + half or more   # fit

    Best paths
      path  water wt%  wall rock %  placed  misfit  verdict
         1       0.00         0.00     1/1   0.500  fit

    Path 1: 0 wt% water, 0% wall rock, fit
      mineral  from °C  to °C  mass %
      speck      never

      sample  outcome   °C  melt %  misses
      A       placed   900   100.0

      Every element is explained.

    """
  expect run_on(rules, "id,SiO2,Al2O3\nA,72.3,28\n") == CommandResult { stdout }
}
