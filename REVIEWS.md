# Reviews

Both bugs below have since been fixed, and so have the notes that `--csv` dropped, the ditto marks
and the lone CR.

## 2027-01-09, at 0d50384

One bug was found.

### Bug: a mineral that runs short doesn't follow Rayleigh's law, so the verdict is wrong

The rules:

    water 0
    wall 0
    cool 1200 to 1100 by 1
    element S  ppm 1000 0 10 optional
    element Cu ppm 100  0 5%
    mineral sulfide
      below 1200
      rate 1
      contains S 350000
      partition Cu 1000

The samples:

    sample,Cu
    lava,5.74

**The right answer** is a fit. There's sulfur for 1/350 of the magma to become sulfide. README.md
says that the whole crystal then grows that much less, and that partitioned elements follow
Rayleigh's law. That leaves 100 × (349/350)^999 = 5.74 ppm of Cu in the liquid.

**The program** says "No candidate fits every sample" and "Cu 5.74 ± 0.287, path has 71.63", with
no warning. The same mass of sulfide leaves different amounts of Cu, as `--csv` shows:

| `rate` | melt % at the end | Cu, ppm |
|-|-|-|
| 0.01 | 99.714 | 5.743 |
| 0.2857 | 99.714 | 5.737 |
| 1 | 99.714 | 71.63 |
| 5 | 99.714 | 94.56 |

It isn't only a matter of coarse steps, since `rate 0.2857` takes nearly all of it in one step and
is right. It shows with an accessory mineral, such as sulfide or zircon, that has a large
coefficient. Add this sulfide to examples/arc.rules with `below 1150` and `rate 0.1`, and with wall
rock of 100 ppm S and 20 ppm Cu. At 2 wt% water, 8% wall rock and 1100 °C, Cu is then 7.8 ppm in
steps of 0.1 °C, 8.6 in steps of 1 and 56.8 in steps of 5.

### For the owner to decide

README.md or NOTES.md names each of these, so they aren't counted as bugs, but they could mislead a
student.

- **`--csv` drops every note and warning, though `--labels` now prints verdicts there.** Give
  examples/lavas.csv a column `MgO_sd` of 0.001. The best path then has six labels of `placed`, and
  nothing says that the column was ignored. Spelled `MgO_err`, it has one. Nor does `--csv` say that
  a rock was scaled, or that a mineral doesn't add up. Should those go to standard error?
- **Coarse steps turn a fit into none, and the report doesn't hint at why.** examples/arc.rules has
  6 fits in steps of 1 °C, 9 in steps of 5, 1 in steps of 10 and none in steps of 25.
- **A mineral's errors can cancel, so that it gets no warning.** Take a parent of 50 wt% A and 50 of
  B, and a mineral with `below 1200`, `rate 1`, `contains A 10` and `partition B 2.4`. Cooled from
  1200 to 1199 by 1, it's said to add up to 129.2 wt%. Cooled to 1150, through that same step, it
  gets no warning.
- **A lava that's exactly one uncertainty away can be unexplained.** The report then reads "SiO2
  50.6 ± 0.6, path has 50", which a reader takes for a match.

### What was tried, and held

- **Skipping:** 58,000 drawn inputs of up to 60,000 candidates, with and without r, against a build
  that cools every candidate. Every report was the same, byte for byte, and none panicked.
- **Cooling and verdicts:** 3,000 drawn paths against a separate model in double precision, which
  treats a mineral that runs short as the program does. Five differed, each with a threshold exactly
  at its edge, as NOTES.md allows. On the rest, the verdicts agreed with the model, and the labels
  with the report.
- **Odd files:** byte-order marks, CR and CR LF, tabs, semicolons, decimal commas, Latin-1, files cut
  short or given twice, a pipe, the program's own output, and names with quotes, commas, newlines,
  formulas or other scripts. Each was read rightly, or refused with a message.
- **Size:** 20,000 samples against two million candidates took 1 s, 800 million candidates 0.2 s,
  and `--top 20000` 3 s. The slowest was examples/sweep.rules cooled to 0 °C by 0.1, at 26 s, which
  is about what README.md predicts.

## 2027-01-09, a second review, at 748b2b4

One new bug was found. It's the lesser of the two: the sulfide above still gives 71.63.

### Bug: a rare mineral that adds up to exactly 100 is said not to

The rules, for a granite with 200 ppm of Zr, half of which goes into zircon:

    water 0
    wall 0
    cool 900 to 700 by 0.1
    element SiO2 wt% 72    0 0.6
    element ZrO2 wt% 0.027 0 5%
    mineral zircon
      below 900
      rate 0.0001
      contains SiO2 32.8 ZrO2 67.2

The samples:

    sample,SiO2,ZrO2
    lava,72,0.02

**The right answer** is no warning, and 99.980% melt at 700 °C. The zircon's contents add up to 100,
it partitions nothing, and nothing runs short. That's just what README.md calls "the surest mend"
for the warning.

**The program** says "zircon adds up to 126.8 wt%, so its makeup is not what the rules give", and
`--csv` ends at 99.975% melt, so there's a quarter too much zircon. The total jumps about with the
step, and is worst at the small steps that README.md asks for:

| step, °C | `rate 0.0001` | `rate 0.00001` |
|-|-|-|
| 5 | no warning | 103.0 |
| 1 | 103.0 | 126.8 |
| 0.5 | 103.0 | 126.8 |
| 0.1 | 126.8 | 67.2 |

README.md says that a total over 102 comes from partitioned elements, so a student is sent to mend
rules that are right. NOTES.md allows for a tiny uptake that *lowers* a total, which may cover the
67.2, but not for one that raises it. It also shows in examples/arc.rules in steps of 0.1, with
`element ZrO2 wt% 0.02 0.03 5% optional` and this zircon at `below 1100`: the best path says 114.6.
No verdict was seen to change.

### For the owner to decide

An owner could fairly have wanted each of these, so they aren't counted as bugs.

- **"The liquid" is wet for `partition`, but water-free for `needs`, and README.md says neither.**
  With `water 6` and a parent of 4.2 wt% MgO, `needs MgO above 4` is met, though the wet liquid has
  3.95. With the same water, `rate 1` and `partition Sr 1`, the Sr that lavas are compared with
  rises from 300 to 337 ppm in 100 °C, where a textbook keeps it level.
- **With `assimilate`, an element with a large coefficient stays well above DePaolo's equation.**
  This may follow from the rule that a step's liquid includes the wall rock that has just melted.
  Take 100 ppm in the parent, 20 in the wall rock, r 0.5 and `rate 0.5`, for 100 °C. A coefficient
  of 15 ends 3% too high in steps of 1 °C. One of 1000 ends five times too high, and still 27% too
  high in steps of 0.1, the finest allowed.
- **Ditto marks in a hand-typed samples file lose lavas, with no warning.** Give examples/lavas.csv a
  last column `site`, with a lone `"` for AV-2 to AV-5. That's valid CSV, in which each pair of marks
  quotes a row. AV-3 and AV-5 vanish, and 7 candidates fit "every sample" in place of 6. Only
  "against 4 samples" shows it.
- **A lone CR in a rules file doesn't end a comment.** Put `# note` and a CR before olivine's `needs`
  line in examples/arc.rules. An editor may show two lines, but the rule is dropped, and nothing
  fits.

### What was tried, and held

- **Extreme rules:** 5,880 drawn inputs, with up to 99 wt% water, r to 0.99, rates from 1e-30 to 100,
  coefficients to 1e9, concentrations down to 1e-40, and lavas at the edge of their uncertainties.
  None panicked, or printed a NaN, a negative amount or over 100% melt. The count of fits, the map
  and the ranking didn't change with the samples' order or a larger `--top`, and the best path was
  the same when it was the only candidate.
- **The minerals' order:** all 120 orders of examples/arc.rules gave the same count of fits, ranges
  and best candidate.
- **Options and files:** wrong, repeated and huge options, `-`, a folder, links, UTF-16, stray quotes,
  and numbers such as `1e1`, `0x10`, `nan` and `-0`. Each was read rightly, or refused with a message.
- **Size:** 100,000 samples with 170 unused columns took 2 s. Labels for 20,000 samples on the
  longest path took 10 s, and `--top 200000` 12 s and 1 GB. Lavas in the wrong unit are slowest: Ni
  in wt% for ppm takes 100 million candidates from 0.1 s to 27 s, within what README.md predicts.
