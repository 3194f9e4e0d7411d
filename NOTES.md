# Notes

## Rules that must always hold
1. No element is made or lost: what's in the liquid and the crystals adds up to the starting mixture
   plus the wall rock melted, to one part in a million of that sum, over the whole path.
2. No crystal takes more of anything than the liquid holds.
3. For each path that's shown, every sample is listed exactly once, as placed or as unexplained.
4. A path is never called a fit if a required element of any sample misses its stated uncertainty.
5. A candidate's path doesn't depend on which candidates are cooled beside it.
6. No candidate that's left out of the ranking is better than one that's in it.
7. The report is exactly what cooling every candidate would give, on any number of cores. One that
   can't change the report may be skipped, and "Cooled N candidates" still counts it.
8. On each path that's shown, a mineral that formed gets a warning exactly when its total, rounded
   half up, is outside the limits. The total is what exact arithmetic gives, to within 0.1. It's
   worked out from the starting mixture, and counts just the steps where the path has the mineral
   on, even those where it takes nothing. A mineral that only grew on what rounding left of
   something that it contains has no total.
9. With r of 0, a candidate's path is exactly what it is without `assimilate`.
10. A label never disagrees with the report for the same files and `--top`, in its path, its
    temperature or its outcome. The paths, their order and their numbers are the same with
    `--labels` as without it.
11. A mineral that runs short takes what it would if its rate were just enough to grow that mass in
    that step. A crystal that's cut by less than a millionth takes partitioned elements as a whole
    one does.
12. Every lava in a samples file is listed with its own analysis, or the file is refused.

## Other rules that a user would notice

### The rules file
- Water goes from 0 to 99 wt% and wall rock from 0 to 100%, in hundredths. Temperatures go from 3000
  to 0 °C, in tenths. A range's steps have to land on its last value.
- `wall-solidus` is refused without `assimilate`.
- A mineral that adds up to between 100 and 102 wt% is scaled to 100, as a rock is, but the report
  never names it. A rock or a mineral of more than that is refused.
- The report names a scaled rock even if no candidate has any of it. Its total is rounded half up,
  so 100.005 is shown as 100.01.
- At least one element must be required, and no two elements, minerals or samples may share a name.
- An uncertainty is at least 1e-9, so a value of 0 needs one that isn't a percentage. A partition
  coefficient is at most 1e9.

### The samples file
- Cells may be separated by commas, semicolons or tabs, and numbers have a decimal point. Only
  columns that aren't used may share a name.
- A blank row is ignored, unless one of its cells holds a line break, which is an LF or a CR.
- Only the first misspelled column is named. If the rules have two names that it could be, such as
  `Co` and `CO`, it's refused unless both are there. Only a plain space counts as a space.

### Cooling
- Each step is worked out to about seven digits, and the errors add up, so a path of thousands of
  steps may only be good to three. A threshold that's exactly at its edge may fall either way. An
  uptake of less than about 3e-8 of what the liquid holds takes nothing, and one near that is
  rounded coarsely, so a rare mineral's mass can be well off.
- A mineral that took nothing never formed, even if it was on. That includes one that rounding
  leaves with nothing at every step, which gets no warning whatever its rules add up to.
- A mineral that ran out of something forms again if wall rock brings more. One that lives only on
  the wall rock that its own crystals melt dwindles without stopping. Its "to °C" is the last step
  at which it takes any mass that single precision can hold, about 1e-45, and no printed mass
  depends on this.
- It's a step's new temperature that's compared with `wall-solidus`.
- A magma is solid once its molten rock is under 0.01% of its starting mass. From that same step on,
  no wall rock melts and no sample is placed. Its water still counts as melt, and `--csv` repeats
  its last liquid.

### Placing and ranking
- Samples have no order. Each is placed by its makeup alone, whatever its row in the file.
- Rounding decides at the exact edge of an uncertainty: 50.6 ± 0.6 misses a liquid of 50, while
  50.5 ± 0.5 is placed.
- A placed sample is shown where its worst required element is nearest, and at the hottest such
  step. An unexplained one is shown where the fewest required elements miss, and then where their
  summed distance is least.
- If a path places nothing, its misfit is averaged over all the samples.
- Misfits are compared to the three places that are printed. A tie goes to less water, then to less
  wall rock, and then to less r.

### What's printed
- A miss is printed to four digits, or to as many more as it takes to see that it misses.
- The map is at most 64 by 25 cells. In a larger grid, each cell shows its best candidate.
- The report and `--csv` show r and what was assimilated whenever there's an `assimilate` line, even
  `assimilate 0`.
- With `--csv`, the notes and warnings are written before the table. If they can't be written, the
  table and the exit code are the same.
- A label's name is quoted as the header's names are. One that a spreadsheet could run as a formula,
  such as `=A1`, gets a `'` before it. An unusual one, such as `#3`, is put in quotes, and so is its
  outcome, but the row's numbers never are.
