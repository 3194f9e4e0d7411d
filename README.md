# Cooling a Thousand Magmas

`magmas` crystallizes many candidate magmas step by step, and finds which starting mixtures could
explain a series of sampled lavas. Each candidate is one parent magma with its own water content and
share of melted wall rock, and is cooled in its own SIMD lane.

    stet build -o tmp/magmas
    tmp/magmas examples/arc.rules examples/lavas.csv                # the three best paths
    tmp/magmas examples/arc.rules examples/lavas.csv --top 1 --csv  # the best one, for plotting

The report says how many candidates fit, maps them by water and wall rock, and ranks the best. For
each of those it lists the minerals that formed, places the samples, and names the elements that the
path fails to explain. This is part of it:

    Path 1: 2 wt% water, 8% wall rock, fit

      sample  outcome    °C  melt %  misses
      AV-1    placed   1195    98.8
      AV-4    placed   1111    79.1
      AV-5    placed   1085    66.1  Ba 343 ± 34.3, path has 262.2 (optional)

It exits with 0 whether or not anything fits, 1 for a mistake in a file, 2 for a wrong option or a
file that can't be read, and 3 if output was lost. On four cores, the example's thousand candidates
take 3 ms, and the two million of examples/sweep.rules and sweep.csv take 14 ms and 3.4 MB.

## The rules file

    water 0 to 4 by 0.5       # wt% of the starting mixture. A single number will do too
    wall  0 to 20 by 2        # melted wall rock, as % of the mixture's rock
    cool  1250 to 1000 by 1   # degrees Celsius

    #        name  unit  parent  wall rock  uncertainty
    element  SiO2  wt%   50.0    72.5       0.6
    element  MgO   wt%   9.5     0.5        0.25
    element  Ni    ppm   190     5          15%  optional

    mineral olivine
      below 1240              # it forms below this temperature in a dry liquid,
      per-water -18           # which moves this far for each wt% of water in the liquid
      needs MgO above 4       # any number of thresholds, above or below
      rate 0.13               # % of the liquid that it takes in each degree of cooling
      contains SiO2 39.5      # fixed concentrations in the crystal, in each element's unit
      partition MgO 5.4 Ni 12 # concentration in the crystal, over that in the liquid

A mineral must have `below` and `rate`. It can name water as `H2O`, in wt%. An uncertainty is in the
element's unit, or with `%` it's a share of the measured value.

## The samples file

This is CSV, with the samples' names in the first column, and a column for each element in the unit
that the rules give. A column such as `MgO_err` states a sample's own uncertainty. Only an optional
element may be blank. Lavas lose their water, so they're compared with the water-free liquid:
recalculate your analyses without water first.

## How it works

At each step, a mineral is on if the new temperature is below its own and the previous step's liquid
meets its thresholds. Those that are on grow in the order listed, and settle out for good.

- Partitioned elements follow Rayleigh's law.
- If something that a crystal `contains` runs short, the whole crystal grows that much less.
- Rock that the rules don't list makes up the rest of a crystal, while there is any. A crystal weighs
  what it takes, so if you list all the major elements, give each mineral all of its own.
- Water stays dissolved, and builds up in the liquid unless a mineral takes it.

A sample is **placed** at a step where every required element is within its uncertainty, and
otherwise it's **unexplained**. Nothing is placed between steps, so keep them small. A path is a
**fit** if it places every sample. Paths are ranked by how many they place, and then by **misfit**:
each placed sample's worst required element, counted in uncertainties, averaged over those samples.

Most of a fine grid never has to be cooled. The search bounds the paths of a whole tile of
neighboring candidates at once, allowing for rounding, and drops the tile if none of them could fit,
be among the best or change the map. The report is the same as if every candidate had been cooled,
and counts them all. Tiles can't be dropped where the candidates fit, where a step takes over a
quarter of the liquid, or where a path goes on long after a mineral has run out of something. Each
million such candidates take about 0.4 s for 250 steps.

## What's proved and what's tested

Proved:
- A crystal never takes more of an element than the liquid holds, or less than nothing. What it
  takes and what's left add up to what was there, to one part in a million plus 1e-30 of the
  mixture's mass.
- The verdict on a path that's shown lists every sample exactly once, as placed or unexplained.
- There, a sample is placed exactly when each required element is within its uncertainty of the
  liquid that it was compared with, and a path is a fit exactly when that goes for every sample.
  Reading the files, choosing that liquid and printing the verdict are only tested.

Checked on every run: over each whole path that's shown, every element's mass in the liquid and the
crystals adds up to its starting mass, to one part in a million. If not, the program stops.

Only tested: the cooling agrees with a plain model, with Rayleigh's law and with the lever rule; a
lane isn't affected by its neighbors; the search finds each sample's nearest step; every path stays
inside its tile's bounds; and the elements that are named are right. The count of fits, the map and
the ranking come from quicker scores and not from verdicts, so they're only tested too, against a
plain search that cools and judges every candidate.
