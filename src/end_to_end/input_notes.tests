// The notes on columns, elements and rocks at the top of the report.
import server/scenarios { CommandResult }
import /src/main { run_on }
import ./inputs { with_traces }

with scenarios

test "elements that no sample measures are named, and aren't called explained" {
  expected = """
    Cooled 1 candidate from 1200 to 1200 °C in 0 steps, against 2 samples.
      Columns not used: x, y
      Not measured in any sample: Sr, Ba
    1 candidate fits every sample, with 0 wt% water and 0% wall rock.

    Wall rock %
      0  #
         0  water wt%
      . no sample placed   - under half   + half or more   # fit

    Best paths
      path  water wt%  wall rock %  placed  misfit  verdict
         1       0.00         0.00     2/2   0.650  fit

    Path 1: 0 wt% water, 0% wall rock, fit
      mineral  from °C  to °C  mass %

      sample  outcome    °C  melt %  misses
      A       placed   1200   100.0
      B       placed   1200   100.0

      Every measured element is explained.

    """
  expect run_on(with_traces, "id,x,y,SiO2,MgO,Y,Ba\nA,3,4,51,10.4,21,\nB,5,6,51.3,10,,\n")
    == CommandResult { stdout: expected }
}

test "a rock that's scaled is named, after the other notes on the input" {
  rules = """
    water 0
    wall 0
    cool 1200
    element SiO2 wt% 51 72 0.6
    element MgO wt% 10 1 0.5
    element CaO wt% 40.5 27.4 1
    element Ba ppm 0 0 10% optional
    """
  expected = """
    Cooled 1 candidate from 1200 to 1200 °C in 0 steps, against 1 sample.
      Columns not used: LOI
      Not measured in any sample: Ba
      The parent adds up to 101.50 wt% and is scaled to 100. Samples are not scaled.
      The wall rock adds up to 100.40 wt% and is scaled to 100. Samples are not scaled.
    No candidate fits every sample.

    Wall rock %
      0  .
         0  water wt%
      . no sample placed   - under half   + half or more   # fit

    Best paths
      path  water wt%  wall rock %  placed  misfit  verdict
         1       0.00         0.00     0/1   1.256  no fit

    Path 1: 0 wt% water, 0% wall rock, no fit
      mineral  from °C  to °C  mass %

      sample  outcome        °C  melt %  misses
      A       unexplained  1200   100.0  SiO2 51 ± 0.6, path has 50.25

      fails to explain            samples above  samples below
      SiO2              required              1              0

    """
  expect run_on(rules, "id,SiO2,MgO,CaO,LOI\nA,51,10,40.5,0.3\n")
    == CommandResult { stdout: expected }
}

test "a rock whose total rounds to 100.00 isn't named" {
  rules = """
    water 0
    wall 0
    cool 1200
    element SiO2 wt% 50 72 0.6
    element MgO wt% 10 1 0.5
    element CaO wt% 40 28 1
    element Ni ppm 30 0 10%
    """
  expected = """
    Cooled 1 candidate from 1200 to 1200 °C in 0 steps, against 1 sample.
      The wall rock adds up to 101.00 wt% and is scaled to 100. Samples are not scaled.
    1 candidate fits every sample, with 0 wt% water and 0% wall rock.

    Wall rock %
      0  #
         0  water wt%
      . no sample placed   - under half   + half or more   # fit

    Best paths
      path  water wt%  wall rock %  placed  misfit  verdict
         1       0.00         0.00     1/1   0.401  fit

    Path 1: 0 wt% water, 0% wall rock, fit
      mineral  from °C  to °C  mass %

      sample  outcome    °C  melt %  misses
      A       placed   1200   100.0

      Every element is explained.

    """
  expect run_on(rules, "id,SiO2,MgO,CaO,Ni\nA,50,10.2,40,30\n")
    == CommandResult { stdout: expected }
}
