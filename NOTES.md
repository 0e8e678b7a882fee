# Notes

## Open questions
SPEC.md leaves these open. Each has the answer that the program gives today.

1. **What are the reversible limits?** The peaks are 50/n to 80/n mV apart at 298.15 K, for n
   electrons, and both ends scale with the absolute temperature. The peak current ratio is 0.9 to
   1.1. The ends count as within. Every group has the same limits, and only the correlation
   threshold is its own. A cell with much uncompensated resistance will fail on its separation.
2. **Is the "largest current" signed?** No, it's the largest in size, so that a reduction peak is
   found and either sign convention works. No background is subtracted, so a solvent wall that's
   higher than the wave is taken for the peak.
3. **How is the peak current ratio measured?** Measured from zero, even an ideal reversible sweep
   has a ratio near 0.75, since the return peak stands on the forward wave's tail. So it has
   Nicholson's correction: −reverse/forward + 0.485 × switching/forward + 0.086.
4. **Which peak is fitted?** The forward one, whose baseline is zero. The line has a free intercept,
   and the correlation is Pearson's r, not r².
5. **May a study's sweeps differ in area or concentration?** No, since their currents wouldn't lie
   on one line. A sweep that differs from those already there is refused.
6. **Does a new threshold apply to old studies?** Yes, they're all judged again.
7. **Who may change what?** The archive's admin manages groups and members. A group's lead sets its
   threshold. Any member may add, correct or delete any of the group's studies and sweeps.

## Rules that must always hold
1. Nobody outside my group can see, count or change our studies.
2. A peak is the largest current in its half of the sweep, and its index lies inside that half.
3. A sweep whose potential doesn't turn back exactly once is refused.
4. I'm given a diffusion coefficient only when at least three scan rates fit with a correlation
   above my group's threshold, and every sweep is within the reversible limits. Otherwise I'm told
   which tests failed.
5. The result that I see is for the sweeps, the conditions and the threshold as they are now.
6. A sweep that was accepted is kept as I sent it and gets analyzed, even if the server crashes.

## Other rules
- A potential that's repeated isn't a turn. The forward half ends with the last point before the
  potential moves back, and the reverse half has the rest. Indexes count from 0 over the whole sweep.
- If two currents in a half are equally large, the earlier is the peak.
- Repeats at one scan rate all go into the fit, but count as one scan rate.
