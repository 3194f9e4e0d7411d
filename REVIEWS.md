# Reviews

## 2027-01-09, at 0d50384

One bug was found.

### Bug: a mineral that runs short doesn't follow Rayleigh's law, so the verdict is wrong

The rules:

    water 0
    wall 0
    cool 1200 to 1100 by 1
    element S  ppm 1000 0 10 optional
    element Cu ppm 100  0 5%
    mineral sulfide
      below 1200
      rate 1
      contains S 350000
      partition Cu 1000

The samples:

    sample,Cu
    lava,5.74

**The right answer** is a fit. There's sulfur for 1/350 of the magma to become sulfide. README.md
says that the whole crystal then grows that much less, and that partitioned elements follow
Rayleigh's law. That leaves 100 × (349/350)^999 = 5.74 ppm of Cu in the liquid.

**The program** says "No candidate fits every sample" and "Cu 5.74 ± 0.287, path has 71.63", with
no warning. The same mass of sulfide leaves different amounts of Cu, as `--csv` shows:

| `rate` | melt % at the end | Cu, ppm |
|-|-|-|
| 0.01 | 99.714 | 5.743 |
| 0.2857 | 99.714 | 5.737 |
| 1 | 99.714 | 71.63 |
| 5 | 99.714 | 94.56 |

It isn't only a matter of coarse steps, since `rate 0.2857` takes nearly all of it in one step and
is right. It shows with an accessory mineral, such as sulfide or zircon, that has a large
coefficient. Add this sulfide to examples/arc.rules with `below 1150` and `rate 0.1`, and with wall
rock of 100 ppm S and 20 ppm Cu. At 2 wt% water, 8% wall rock and 1100 °C, Cu is then 7.8 ppm in
steps of 0.1 °C, 8.6 in steps of 1 and 56.8 in steps of 5.

### For the owner to decide

README.md or NOTES.md names each of these, so they aren't counted as bugs, but they could mislead a
student.

- **`--csv` drops every note and warning, though `--labels` now prints verdicts there.** Give
  examples/lavas.csv a column `MgO_sd` of 0.001. The best path then has six labels of `placed`, and
  nothing says that the column was ignored. Spelled `MgO_err`, it has one. Nor does `--csv` say that
  a rock was scaled, or that a mineral doesn't add up. Should those go to standard error?
- **Coarse steps turn a fit into none, and the report doesn't hint at why.** examples/arc.rules has
  6 fits in steps of 1 °C, 9 in steps of 5, 1 in steps of 10 and none in steps of 25.
- **A mineral's errors can cancel, so that it gets no warning.** Take a parent of 50 wt% A and 50 of
  B, and a mineral with `below 1200`, `rate 1`, `contains A 10` and `partition B 2.4`. Cooled from
  1200 to 1199 by 1, it's said to add up to 129.2 wt%. Cooled to 1150, through that same step, it
  gets no warning.
- **A lava that's exactly one uncertainty away can be unexplained.** The report then reads "SiO2
  50.6 ± 0.6, path has 50", which a reader takes for a match.

### What was tried, and held

- **Skipping:** 58,000 drawn inputs of up to 60,000 candidates, with and without r, against a build
  that cools every candidate. Every report was the same, byte for byte, and none panicked.
- **Cooling and verdicts:** 3,000 drawn paths against a separate model in double precision, which
  treats a mineral that runs short as the program does. Five differed, each with a threshold exactly
  at its edge, as NOTES.md allows. On the rest, the verdicts agreed with the model, and the labels
  with the report.
- **Odd files:** byte-order marks, CR and CR LF, tabs, semicolons, decimal commas, Latin-1, files cut
  short or given twice, a pipe, the program's own output, and names with quotes, commas, newlines,
  formulas or other scripts. Each was read rightly, or refused with a message.
- **Size:** 20,000 samples against two million candidates took 1 s, 800 million candidates 0.2 s,
  and `--top 20000` 3 s. The slowest was examples/sweep.rules cooled to 0 °C by 0.1, at 26 s, which
  is about what README.md predicts.
