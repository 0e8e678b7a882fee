# Notes

## Open questions
None.

## Rules that must always hold
1. Nobody outside my group can see, count or change our studies, or see, change or use our blanks.
   Apart from timing, nothing that they're sent depends on our data.
2. A peak is the largest current in its half of the sweep, and its index lies inside that half. Where
   a blank fits the sweep, that's the largest corrected current.
3. A sweep or a blank whose potential doesn't turn back exactly once is refused.
4. I'm never shown a diffusion coefficient for a study that fails any of the eight tests, whenever it
   was stored, and I'm told which failed. It needs three scan rates that fit with a correlation above
   my group's threshold, no forward peak more than 10% from the expected one, reversible sweeps that
   are all of one couple, a size that's possible, and either no blanks or one for every sweep.
5. The peaks and the result that I see are for the sweeps, the blanks, the conditions and the
   threshold as they are now, whatever order things were sent or deleted in.
6. A sweep that was accepted is kept as I sent it, apart from a correction of its area or
   concentration, and gets analyzed, even if the server crashes. Subtracting never changes a sweep or
   a blank that I sent, and a correction never changes their points.
7. A study's sweeps all have the same electrode area and concentration, and its blanks have that area.
8. No fit or coefficient ever comes from a mix of corrected and uncorrected sweeps.
9. A correction of the area or the concentration reaches all of a study's sweeps, or none of them.
10. A search for a status or a test that doesn't exist is refused.

## Other rules
These are the ones that neither SPEC.md nor README.md gives.

### Halves, peaks and blanks
- A repeated potential isn't a turn. The forward half ends with the turning point, and the reverse half
  has the rest, except that a blank's turning point is in both. Indexes count over the whole curve.
- Currents may have either sign convention, even from one sweep of a study to the next.
- One blank serves all the repeats that it fits. It's never a point of the fit, and one that fits no
  sweep is kept.
- Where a blank fits, the current at the turn, all the tests and the fit use corrected currents, which
  may be as large as ±2,000 A. A sweep that no blank fits shows its uncorrected peaks, and is tested
  by those.
- When a sweep gains or loses its blank, its `blank_id` and `corrected_points` change at once, and
  its `peaks` are null until they're found again. The study's other sweeps keep their peaks.

### The tests
- Only the threshold differs between groups. Setting it, even to the same value, has all of the
  group's studies judged again.
- For a return peak on the wrong side of the forward one, `separation_mv` is negative.
- The ratio is −reverse/forward + 0.485 × switching/forward + 0.086, where the switching current is the
  one at the turn. If the forward peak is under 1e-18 A, there's no ratio, and that test fails.
- The fit measures each forward peak from zero, and has a free intercept. Its correlation is Pearson's
  r, not r². If every peak current is the same, there's no correlation, and that test fails.
- Rounding may decide a correlation that equals the threshold, a step of exactly 5% between scan
  rates, a peak that's exactly 10% off, and a tie between corrected currents.

### Changes
- When their area or concentration is corrected, sweeps keep their ids, blanks and peaks. If neither
  value changes, the study keeps its result. To change anything else in a sweep or a blank, delete it
  and upload it again.
- Any member may add, correct or delete any of the group's studies, sweeps and blanks. Deleting a study
  deletes its sweeps and blanks, and no deletion can be undone.

### Limits and refusals
- A sweep or a blank has at most 100,000 points in 10 MiB, and a name at most 500 characters. A study
  has at most 1,000 sweeps and 1,000 blanks. A group has no quota on what it sends or stores.
- A number outside its range gets a 400 that gives the range. Potentials are within ±100 V, currents
  within ±1,000 A, electrons 1 to 20 and temperatures 1 to 3,000 K. Scan rates, areas and
  concentrations are above zero, and a threshold is at least 0 and less than 1.
- A date can't be in the year 0000, and a name can't have a NUL character.
- An upload gets the first of these that applies: 422 `not_one_turn`, 409 `blank_exists` for a second
  blank at one scan rate, 409 `study_full`, and 409 `different_setup` if it would break rule 7.
- A correction of the sweeps gets the first of 404, a 400 that names a bad, null or unknown field, and
  409 `no_sweeps`. That last is for any study without sweeps, even if it has blanks or the body is
  `{}`. A correction that's refused changes nothing.

### Searches
- Searches ignore the case of compounds and solvents, and spaces at the ends of a whole name. Spaces
  count in a part of one, so `contains " ethanol"` doesn't find methanol.
- The newest date comes first unless a sort is given, and studies that lack the value that's sorted
  by always come last.

### Groups and tokens
- Another group's study gets 404, as if it didn't exist. The admin is in no group and is shown no
  studies, but can issue a token for any group.
- Timing may show that another group is busy, since all groups share the background workers and take
  turns at the database's connections.
- A token belongs to one member of one group. Replacing it, or removing the member, ends it. What a
  removed member uploaded stays with the group.
- A route that takes a token replies with a random `x-request-id`, to find a failure in the log by.
