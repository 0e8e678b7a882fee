# Notes

## Open questions
None.

## Rules that must always hold
1. Nobody outside my group can see, count or change our studies, or see, change or use our blanks.
   Apart from timing, nothing that they're sent depends on our data.
2. A peak is the largest current in its half of the sweep, and its index lies inside that half. Where
   a blank fits the sweep, that's the largest corrected current.
3. A sweep or a blank whose potential doesn't turn back exactly once is refused.
4. I'm never shown a diffusion coefficient for a study that fails any of the eight tests, whenever it
   was stored, and I'm told which failed. It needs three scan rates that fit with a correlation above
   my group's threshold, no forward peak more than 10% from the expected one, reversible sweeps that
   are all of one couple, a size that's possible, and either no blanks or one for every sweep.
5. The peaks and the result that I see are for the sweeps, the blanks, the conditions and the
   threshold as they are now, whatever order things were sent or deleted in.
6. A sweep that was accepted is kept as I sent it, apart from a correction of its area or
   concentration, and gets analyzed, even if the server crashes. Subtracting never changes a sweep or
   a blank that I sent, and a correction never changes their points.
7. A study's sweeps all have the same electrode area and concentration, and its blanks have that area.
8. No fit or coefficient ever comes from a mix of corrected and uncorrected sweeps.
9. A correction of the area or the concentration reaches all of a study's sweeps, or none of them.
10. A search for a status or a test that doesn't exist is refused.

## Other rules
- A potential that's repeated isn't a turn, but any step back is, however small. The forward half
  ends with the last point before the potential moves back, and the reverse half has the rest.
  Indexes count from 0 over the whole sweep.
- A peak is the largest current in size, so either sign convention works. A solvent wall that's
  higher than the wave is taken for the peak, unless a blank takes it off. So is the forward wave's
  tail just after the turn, if it's larger than the return peak.
- If two currents in a half are equally large, the earlier is the peak. Rounding may decide between
  corrected currents that tie on paper.
- A blank fits a sweep of its study if their scan rates are exactly equal, they set off the same way,
  and none of the sweep's potentials in either half is over 10 mV outside those of the blank's same
  half. Rounding may decide exactly 10 mV. A blank's turning point is in both of its halves, and a
  sweep's is only in its forward half.
- One blank serves all the repeats that it fits. It's never a point of the fit, and one that fits no
  sweep is kept.
- Each current of a sweep loses its blank's current at that potential, in the same half. That's on a
  straight line between the blank's points, and is the end's current beyond a half's end. Where the
  half repeats a potential, only its last current there counts, for the lines on both sides too.
- Where a blank fits, the peaks, the current at the turn, all the tests and the fit use corrected
  currents. Those may be as large as ±2,000 A.
- Once a study has any blank, a sweep that no blank fits shows its uncorrected peaks and fails
  `blanks`. The study then fails `blanks` too and has no fit, so `correlation` isn't listed. Its
  other tests go by the peaks that its sweeps show.
- The reversible limits are the same for every group, and include their ends. The peaks are 50/n to
  80/n mV apart at 298.15 K, for n electrons, and both ends scale with the absolute temperature. The
  peak current ratio is 0.9 to 1.1.
- The separation is measured from the forward peak back toward the sweep's starting side. For a
  return peak on the other side, `separation_mv` is negative, and the sweep fails.
- The ratio has Nicholson's correction, since the return peak stands on the forward wave's tail:
  −reverse/forward + 0.485 × switching/forward + 0.086.
- `same_couple` compares only the sweeps that pass both reversibility tests, however few scan rates
  there are. It fails if they don't all set off the same way, or if their midpoints (the mean of the
  two peak potentials) span more than 100 mV. The sign of the currents doesn't matter.
- The forward peak is the one that's fitted, measured from zero. The line has a free intercept, and
  the correlation is Pearson's r, not r². Rounding may decide one that equals the threshold.
- `proportionality` is tried whenever a study has a fit that passes `correlation`, even if other tests
  fail. A sweep's expected peak is the slope times the square root of its scan rate, with no intercept,
  and the size of its forward peak has to be within 10% of that. Rounding may decide exactly 10%. The
  limit is the same for every group. A study that fails still shows its fit, and no sweep lists the test.
- Three scan rates means three sweeps, each over 5% faster than the one before. Rounding may decide a
  step of exactly 5%. Repeats and near repeats all go into the fit.
- So that rounding can't fail what's exactly at a limit, the separation and the midpoints' span may
  pass their limits by about a nanovolt, and the ratio by 1e-9.
- With fewer than three scan rates there's no fit, so `scan_rates` is listed and `correlation` isn't.
  A study with no sweeps fails that way too.
- A study fails `coefficient_size` if it passes every other test, but its coefficient would be over
  1e-3 cm²/s. It still shows its fit. There's no lower limit.
- If every peak current is the same, there's no correlation, and that test fails. If a forward peak
  is under 1e-18 A, there's no ratio, and that test fails.
- Adding or deleting a sweep or a blank, changing a study's electrons or temperature or its sweeps'
  area or concentration, or setting the threshold makes the study `pending` at once, with no
  coefficient, until it has been judged again. A new threshold applies to all of the group's studies.
- When a sweep gains or loses its blank, its `blank_id` and `corrected_points` change at once, and
  its `peaks` are null until they're found again. The study's other sweeps keep their peaks.
- Only the area and the concentration of a study's sweeps can be edited, and a new area goes to its
  blanks too. Sweeps keep their ids, blanks and peaks. If neither value changes, the study keeps its
  result. To change anything else in a sweep or a blank, delete it and upload it again. Deleting a
  study deletes its sweeps and blanks.
- A correction of the sweeps gets the first of 404, a 400 that names a bad, null or unknown field, and
  409 `no_sweeps`. That last is for any study without sweeps, even if it has blanks or the body is
  `{}`. A correction that's refused changes nothing.
- A retried upload's reply has the area and the concentration that were sent, even if they've been
  corrected since.
- A sweep or a blank that doesn't turn back once gets 422 `not_one_turn`. Its `error` gives the indexes
  of the first two turning points, or says that the potential never turns back.
- A sweep or a blank with another area than the study's sweeps or blanks gets 409 `different_setup`, as
  does a sweep of another concentration.
- A study has at most one blank for a scan rate (409 `blank_exists`). A blank with several faults
  gets the first of `not_one_turn`, `blank_exists`, `study_full` and `different_setup`.
- A sweep or a blank has at most 100,000 points in 10 MiB, a study at most 1,000 sweeps and 1,000
  blanks (409 `study_full`), and a name at most 500 characters. A group may have any number of studies.
- A number outside its range gets a 400 that gives the range. Potentials are within ±100 V, currents
  within ±1,000 A, electrons 1 to 20 and temperatures 1 to 3,000 K. Scan rates, areas and
  concentrations are above zero, and a threshold is at least 0 and less than 1.
- A date in the year 0000, or a name that has a NUL character, gets a 400 that names its field.
- Searches ignore the case of compounds and solvents, and spaces at the ends of a whole name. Spaces
  count in a part of one, so `contains " ethanol"` doesn't find methanol.
- The newest date comes first unless a sort is given, and studies that lack the value that's sorted
  by always come last.
- The archive's admin manages groups and members, and can issue a token for any group. A group's
  lead sets its threshold. Any member may add, correct or delete any of the group's studies,
  sweeps and blanks, and a deletion can't be undone.
- Timing may show that another group is busy, since all groups share the background workers and take
  turns at the database's connections. There are no quotas on what a group sends or stores.
- Another group's study gets 404, as if it didn't exist. The admin is in no group and is shown no
  studies.
- A token belongs to one member of one group. Replacing it, or removing the member, ends it, even for
  requests that are already waiting. What a removed member uploaded stays with the group.
- A route that takes a token replies with a random `x-request-id`, to find a failure in the log by.
