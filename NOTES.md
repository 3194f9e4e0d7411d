# Notes

## Open questions about the spec
- **Does a mineral stay on once its threshold is crossed?** Here it forms only while its thresholds
  hold, so olivine can stop when the magnesium runs low, and start again if it recovers.
- **When does the wall rock melt in?** The spec speaks of starting mixtures, so all of it is mixed
  in before cooling begins, and none is added on the way.
- **Is a series of lavas in order?** Here it isn't. Each sample is placed by its makeup alone,
  whatever its row in the file.
- **What if a sample lacks a required element?** The file is refused, since a fit couldn't be
  checked against that element.

## Rules that must always hold
1. No element is made or lost: what's in the liquid and the crystals adds up to what the mixture
   began with.
2. No crystal takes more of anything than the liquid holds.
3. For each path that's shown, every sample is listed exactly once, as placed or as unexplained.
4. A path is never called a fit if a required element of any sample misses its stated uncertainty.
5. A candidate's path doesn't depend on which candidates are cooled beside it.
6. No candidate that's left out of the ranking is better than one that's in it.
