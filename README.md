# Cooling a Thousand Magmas

`magmas` is a command for earth sciences students. It finds which starting magmas could explain a
series of sampled lavas.

As a magma cools, crystals settle out and change the makeup of the liquid that's left. You give the
program your lava analyses, and simple rules for when each mineral forms and what it takes up. It
cools many candidate magmas step by step, ranks them, and names the elements that the best of them
fail to explain.

- **Wall rock** is the rock around the magma, which can melt and mix into it.
- A **candidate** is your parent magma with its own water content and its own share of wall rock.
  Its **path** is the series of liquids that it goes through as it cools.
- A sample is **placed** on a path if, at some step, every required element is within its
  uncertainty of the liquid. Otherwise it's **unexplained**.
- A path is a **fit** if it places every sample.

## A first run

The program reads two files. The first has the rules, and examples/small.rules is a short one. It
tries a dry magma with 0, 10 and 20% wall rock, and lets one mineral grow.

    water 0
    wall  0 to 20 by 10
    cool  1200 to 1100 by 5

    #        name  unit  parent  wall rock  uncertainty
    element  MgO   wt%   10      1          0.2
    element  K2O   wt%   0.5     5          0.05
    element  Ba    ppm   100     600        10%  optional

    mineral olivine
      below 1190
      rate 0.2
      partition MgO 4

The second has the lavas, as examples/small.csv does.

    sample,MgO,K2O,Ba
    early,9.1,0.96,148
    middle,7.3,1.02,165
    late,5.6,1.11,240

These commands build the program and show the best path. Without `--top`, it shows the best three.

    stet build -o tmp/magmas
    tmp/magmas examples/small.rules examples/small.csv --top 1

The program prints this report:

    Cooled 3 candidates from 1200 to 1100 °C in 20 steps, against 3 samples.
    1 candidate fits every sample, with 0 wt% water and 10% wall rock.

    Wall rock %
      20  .
      10  #
       0  .
          0  water wt%
      . no sample placed   - under half   + half or more   # fit

    Best paths
      path  water wt%  wall rock %  placed  misfit  verdict
         1       0.00        10.00     3/3   0.238  fit

    Path 1: 0 wt% water, 10% wall rock, fit
      mineral  from °C  to °C  mass %
      olivine     1185   1100    16.5

      sample  outcome    °C  melt %  misses
      early   placed   1200   100.0
      middle  placed   1155    93.2
      late    placed   1110    85.2  Ba 240 ± 24, path has 176.1 (optional)

      fails to explain            samples above  samples below
      Ba                optional              1              0

The report says how many candidates fit, maps them by water and wall rock, and ranks the best. For
each of those it lists the minerals that formed, places the samples, and names the elements that
miss. Here only the magma with 10% wall rock fits. The late lava has more Ba than that path does,
but Ba is optional. An optional element is named when it misses, and never affects a sample's place
or a path's rank.

There are two fuller examples. The first tries a thousand candidates for an arc volcano, and the
second has lavas that only fit if wall rock goes on melting as the magma cools.

    tmp/magmas examples/arc.rules examples/lavas.csv
    tmp/magmas examples/afc.rules examples/afc.csv

The program exits with 0 whether or not anything fits. It exits with 1 for a mistake in a file, with
2 for a wrong option or a file that can't be read, and with 3 if output was lost.

## The rules file

The rules give the mixtures to try, the temperatures, the elements and the minerals.

    water 0 to 4 by 0.5       # wt% of the starting mixture. A single number will do too
    wall  0 to 20 by 2        # wall rock mixed in at the start, as % of the mixture's rock
    cool  1250 to 1000 by 1   # degrees Celsius

    #        name  unit  parent  wall rock  uncertainty
    element  SiO2  wt%   50.0    72.5       0.6
    element  MgO   wt%   9.5     0.5        0.25
    element  Ni    ppm   190     5          15%  optional

    mineral olivine
      below 1240              # it forms below this temperature in a dry liquid,
      per-water -18           # which moves this far for each wt% of water in the liquid
      needs MgO above 4       # any number of thresholds, above or below
      rate 0.13               # % of the liquid that it takes in each degree of cooling
      contains SiO2 39.5      # fixed concentrations in the crystal, in each element's unit
      partition MgO 5.4 Ni 12 # concentration in the crystal, over that in the liquid

A mineral must have `below` and `rate`. It can name water as `H2O`, in wt%. An uncertainty is in the
element's unit, or with `%` it's a share of the measured value. Lines end in LF or CR LF, here and
in the samples file, and a file with any other CR is refused.

A parent or a wall rock that adds up to between 100 and 102 wt%, with its trace elements, is scaled
to 100. The report says so if its total, to two decimals, is over 100.00. Samples are never scaled,
so a scaled parent may fail to explain its own analysis. Recalculate the rocks and the samples in
the same way, such as to 100 wt% without water, before you enter them.

## The samples file

The samples file is CSV, with the samples' names in the first column, and a column for each element
in the unit that the rules give. A column such as `MgO_err` states a sample's own uncertainty. Only
an optional element may be blank. Lavas lose their water, so they're compared with the water-free
liquid: recalculate your analyses without water first.

A cell may be in quotes, but none may hold a line break, even a heading or a cell that isn't used.
Such a file is refused, because a ditto mark (`"`) can't be told from a quote, and a pair of them
would swallow the lavas between. Write the value out in place of a ditto mark.

If an optional element has no column, or is blank in every sample, the report names it after "Not
measured in any sample". A path with no misses then says "Every measured element is explained."

The file is refused if a column differs from an element's name, or from that name with `_err`, only
in letter case (A to Z), spaces, hyphens or underscores, as `MgO_Err` does. That doesn't apply to
the first column, or where the rightly spelled one is there too: `y` beside `Y` is just unused. Any
other name, such as `MgO_sd`, is only listed as not used.

## Melting wall rock on the way

A real magma melts its walls as its crystals give off heat. That's assimilation and fractional
crystallization, or AFC (DePaolo, 1981), and **r** is the mass assimilated over the mass
crystallized. Two optional lines turn it on:

    assimilate 0 to 0.6 by 0.05  # r, in hundredths up to 0.99. A single number will do too
    wall-solidus 1100            # no wall rock melts below this. Without it, there's no limit

Each combination of water, `wall` and r is a candidate. After each step's minerals have grown, r
times the mass that they really took, with their water, melts into the liquid. It's dry, has the
wall rock's makeup and never runs out. That step's liquid includes it. None melts once crystals have
left the magma solid.

**Heat isn't modeled.** Nothing checks that the crystals give off enough to melt that much, melting
doesn't cool the magma, and r stays the same all along a path. So a fit doesn't show that its r is
physically possible.

The lavas of examples/afc.csv were made with r of 0.3. With examples/arc.rules, the best path places
two of the six. With examples/afc.rules, which adds `assimilate`, the report has this:

    8 candidates fit every sample, with 1.9 to 2.1 wt% water, 0% wall rock and r 0.25 to 0.35.

    Assimilation r
       0.4  -------------------++++---++++++++++++++
      0.35  -----------------+++##++++++++++++++++++
       0.3  ----------------+++###++++++++++++++++++
      0.25  ----------------+++###++++++++++++++++++
       0.2  ----------------+++++++++++++++---------
            0                                    3.9  water wt%

The map's rows are r if `wall` has one value and r has several, as here. Otherwise they're wall
rock, and each cell shows its best candidate over every r.

The table of samples and `--csv` then say how much has been **assimilated**. That's all the wall
rock melted up to and including that step, without what was mixed in at the start. Like `melt %` and
a mineral's `mass %`, it's a share of the starting mixture, so the minerals can pass 100.

## How it works

At each step, a mineral is on if the new temperature is below its own and the previous step's liquid
meets its thresholds, so it can stop and start again. Those that are on grow in the order listed,
each from what the ones before it have left, and settle out for good.

- If something that a crystal `contains` runs short, the whole crystal grows that much less.
- Partitioned elements follow Rayleigh's law, for the mass that's to grow after any such cut. If
  that's a share g of the liquid that the minerals before it left, water included, the crystal takes
  1 − (1 − g)^D of an element whose coefficient is D.
- Rock that the rules don't list makes up the rest of a crystal, while there is any. A crystal
  weighs what it takes, so if you list all the major elements, give each mineral all of its own.
- Water stays dissolved, and builds up in the liquid unless a mineral takes it.

Nothing is placed between steps, so keep them small. Paths are ranked by how many samples they
place, and then by **misfit**. That's each placed sample's worst required element, counted in
uncertainties, and averaged over those samples.

## Limits of the model

- **`partition` works on the liquid with its water.** But an element's `needs`, the lavas and the
  elements in `--csv` use the water-free liquid. So in a wet magma, an element with a coefficient of
  1 rises, where a textbook keeps it level. With `water 6` and `rate 1`, 300 ppm becomes 337 in
  100 °C.
- **With `assimilate`, an element with a large coefficient ends above DePaolo's equation.** Take 100
  ppm in the parent, 20 in the wall rock, r of 0.5 and `rate 0.5`, for 100 °C. A coefficient of 15
  ends 3% too high in steps of 1 °C. One of 1000 ends five times too high, and is still 27% too high
  in steps of 0.1 °C, which are the finest allowed.
- **An uncertainty is a hard limit on every required element.** With a dozen of those, one standard
  deviation leaves most good lavas unexplained, so give two or three standard deviations.

## When a mineral doesn't add up

The report may have a warning under a path's minerals, as it does for examples/arc.rules:

      olivine adds up to 91.8 wt%, so its makeup is not what the rules give.

A mineral's **total** is all the mass that it took on a path, as a percentage of all that it was to
grow. That's its `rate`'s share of the liquid at each step where it's on, after any cut because
something that it `contains` ran short. It gets this warning if the total, to one decimal, is under
98.0 or over 102.0. A mineral that never formed gets none. The warning changes no path or verdict.
A total is worked out apart from the path's own rounding, and is good to 0.1 however rare the
mineral or small the step.

- **Under 98,** unlisted rock ran out, as it does for that olivine. The crystal is too light, and so
  richer in each element than its rules say. Give it the major elements that it lacks, or raise its
  major elements' coefficients.
- **Over 102,** its partitioned elements overfill it, so it's poorer in what it `contains`. Lower
  its major elements' coefficients, or what it `contains`.
- Either way, the surest mend is to give all of its major elements with `contains`, so that they add
  up to 100, and to `partition` only trace elements.

The total judges the whole path, to the end of `cool`, and not single steps. Some steps may be far
off though there's no warning, and a sample may be placed before the steps that caused one.

## Plotting a path

`--csv` prints the best paths step by step, in place of the report, for plotting in a spreadsheet.

    tmp/magmas examples/arc.rules examples/lavas.csv --top 1 --csv

The report's notes and warnings then go to standard error, one on a line and in the same order:
unused columns, unmeasured elements, scaled rocks, and each shown path's totals. Otherwise a run
that succeeds writes nothing there. They look like this:

    magmas: Columns not used: MgO_sd
    magmas: path 2: olivine adds up to 90.5 wt%, so its makeup is not what the rules give.

With `--csv`, `--labels` adds two columns after `H2O`. On the row of the step where the report shows
a sample on that path, they have its name and its outcome, `placed` or `unexplained`. On other rows
they're empty.

    tmp/magmas examples/arc.rules examples/lavas.csv --top 1 --csv --labels

This is part of what that prints, with most of the elements left out:

    path,water,wall,celsius,melt,SiO2,...,Ni,Rb,Sr,Ba,H2O,sample,outcome
    1,2.00,8.00,1196.0,98.964,51.9317,...,156.284,21.8712,364.655,181.519,2.02094,,
    1,2.00,8.00,1195.0,98.835,51.9482,...,154.068,21.9003,365.139,181.76,2.02357,AV-1,placed
    1,2.00,8.00,1194.0,98.707,51.9647,...,151.883,21.9294,365.624,182.001,2.0262,,

A row's numbers are the path's, and not the lava's own analysis. If several samples share a step,
its row is repeated for each of them, in the report's order, so the table can be longer than it is
without `--labels`.

## Speed

Candidates are cooled side by side, each in its own SIMD lane. On four cores, the thousand of
examples/arc.rules take 2 ms, and the two million of examples/sweep.rules and sweep.csv take 8 ms
and 4 MB. Two million with r take 50 ms and 4 MB: that's examples/afc.rules with
`water 0 to 3.98 by 0.02`, `wall 0 to 19.8 by 0.2` and `assimilate 0 to 0.99 by 0.01`.

Most of a fine grid never has to be cooled. The search bounds the paths of a whole tile of
neighboring candidates at once, allowing for rounding, and drops the tile if none of them could fit,
be among the best or change the map. The report is the same as if every candidate had been cooled,
and counts them all. Tiles can't be dropped where the candidates fit, where a step takes over a
quarter of the liquid, or where a path goes on long after a mineral has run out of something. Each
million such candidates take about 0.2 s for 250 steps, or 0.3 s with r. Fewer tiles are dropped
where a mineral switches on and off while wall rock melts. A mineral that's short at every step, as
one that lives on the wall rock is, adds about a third.

## What's proved and what's tested

Reading the files is only tested, so the proofs start from the rules and the samples as they were
read. What's printed is only tested too, apart from the few things that are named here.

**Mass.** These are proved, for every candidate that's cooled:
- A crystal never takes more of an element than the liquid holds, or less than nothing.
- No element is made or lost. What's left of it and all that crystals took add up to what the
  starting mixture and the melted wall rock brought, to one part in a million (plus 1e-30 of the
  mixture's mass). This covers even the longest path, for up to 3,300 minerals and `contains` or
  `partition` entries in all.

It isn't proved that a crystal takes the *right* amount. That's only tested, as are the makeup of
the mixture and of the wall rock, how much wall rock melts and when, the liquid's concentrations,
and that r of 0 leaves a path as it is without `assimilate`.

**Fits.** These are proved:
- A candidate is only counted as a fit, or marked `#`, if each sample matches some liquid on its
  path, with every required element within its uncertainty. The count of fits, their ranges and
  each `#` come only from candidates that were really cooled.
- Each path that's shown lists every sample exactly once. A sample is judged at one step of the
  path, and is placed exactly when it matches the liquid there. The path is a fit exactly when every
  sample is placed.
- The report prints those results: "fit" or "no fit" in the ranking and in each path's heading, each
  sample's outcome, the count of fits, and each `#` within its row of the map.

Choosing the best step for a sample is only tested, on every path. So **it's tested, and not proved,
that an unexplained sample matches no step, and that no fit is missed.** For a path that isn't
shown, it's also only tested that the search is given all the samples and that path's own liquids.

**Labels.** It's proved that the labels made for a step name exactly the samples that were found
there, each with its outcome. A step with no sample gets one blank label. It's only tested that the
rows carry those labels, that they agree with the printed report, and that the paths and their
numbers are the same as without `--labels`.

**Ranking.** These are proved:
- The paths that are shown are in order, by samples placed and then by misfit, and none is there
  twice. Working out the misfit is only tested.
- A cooled candidate that places a sample is only left out of the ranking if that's full, and it
  beats none of those in it. It's only tested that candidates that place nothing fill any spare
  places, and that all of the ranking is shown.

**Skipping.** The search cuts the grid into tiles of neighboring candidates, and works out a bound
for each, which is the best that any of its candidates could do. These are proved:
- The first tile is the whole grid, and no single step of the search loses or repeats a candidate.
  Running those steps together until none is left, on several cores, is only tested.
- A tile is only skipped if, going by its bound, none of its candidates could fit, be ranked or
  change the map.

The bounds themselves are only tested, and so is stopping a path early once it has passed every
sample. So **it's tested, and not proved, that the report is the same as if every candidate had been
cooled.** The tests compare it with a plain search that cools and judges them all.

**These are checked on every run,** and the program stops if one fails. The proofs of the ranking
rely on the first two, and the proof of the mass on the last.
- Each path that's shown is cooled again, alone, and must place as many samples, with the same
  misfit, as it did when it was ranked.
- No candidate is ranked with two different results.
- On each path that's shown, the crystals and the melted wall rock balance the liquid, element by
  element, to one part in a million.
- No step melts more than the starting mass, adds more of an element than the wall rock brought, or
  leaves over twice the starting mass of one.

**The notes on the input are only tested,** each on drawn inputs: that a misspelled column is
refused, that unmeasured elements and scaled rocks are named, that a mineral's total is a plain
model's, that it gets a warning exactly when that's outside the limits, and that `--csv` gives the
same notes and warnings as the report.

**These are only tested too:** the cooling agrees with a plain model, with Rayleigh's law, with the
lever rule and with DePaolo's equation; a mineral that runs short takes what it would at a rate
that's just enough; a lane isn't affected by its neighbors; the search ends; and the elements that
are named are right.