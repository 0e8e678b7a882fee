# Reviews

## 2027-01-07, at d9473d4
**No bug was found.** One sentence of README.md is too broad, and some known gaps are listed below
for the owner to decide.

### What was tried
All of it went over HTTP, to the server and Postgres that `stet run` starts.
- **Results:** 200 studies got about 9,400 random uploads, deletions, corrections and thresholds, from
  five callers at once. Their blanks, corrected currents, peaks, failed tests and coefficients all
  matched a separate model of NOTES.md, which was compared three times for each study.
- **Corrections:** both ends of each range, nulls, unknown and repeated fields, a stranger, the admin,
  and a key that's repeated, reused or shared by two members.
- **Odd curves:** empty, flat, turning twice, at ±100 V and ±1,000 A, with currents of 5e-324 A, a
  sweep as its own blank, and one file for every scan rate.
- **Searches:** about 60 filters, on names with accents, Greek, quotes and wildcards. Paging by each
  field, both ways, and by names of 500 characters.
- **A crash:** `kill -9` while 12 callers uploaded and corrected. After a restart, all 424 accepted
  sweeps were there, their retries added nothing, and every study matched the model.
- **Size:** 1,000 sweeps of 100,000 points, up to 40 at once. A correction took 2 to 3 s, and deleting
  the study 6 s. A blank for 998 of them took 4 s, and the result came about 80 s later. A new
  threshold for 3,000 studies took 0.3 s, and they were all judged within 40 s.

### Where README.md says too much
It says that a repeated `Idempotency-Key` gets its first reply, or for a correction the study as it
is now. But upload a sweep or a blank with a key, delete it, and send the upload again: the reply is
409 `already_done`. So is a repeated correction of a deleted study. Nothing is saved twice, and the
tests expect this of corrections, so it seems to be the sentence that needs changing.

### For the owner to decide
Each of these follows README.md and NOTES.md. In the first four, a wrong coefficient is `reported`
with no warning. They use a simulated couple of 2.4e-5 cm²/s, at 1 mmol/L, 0.07 cm² and 0.05, 0.1,
0.2 and 0.5 V/s, which is reported as 2.39e-5 when all is well.
1. **Should a large intercept fail a study?** Scale that couple's 0.1 V/s sweep in proportion to the
   scan rate, and not its square root. Such currents aren't controlled by diffusion, yet r is 0.99004
   and the study is reported as 2.16e-4. Without the fastest sweep, r is 0.996 and it's 1.10e-4. The
   only sign is an intercept that's about as large as a peak.
2. **Should a coefficient have a lower limit?** An area in mm² gives 2.39e-9, scan rates in mV/s give
   2.39e-8, and a concentration in µmol/L gives 2.39e-11. A correction can make the first or the last
   of those slips in one request, and the old value isn't kept.
3. **Should a blank's currents be checked?** With 3 µF of charging, blanks in the other sign
   convention double it, and give 2.70e-5. Blanks that hold 30% of the compound give 1.17e-5.
4. **Should a study without blanks carry a warning?** 3 µF gives 2.54e-5 and 10 µF gives 2.91e-5, as
   README.md says. Blanks bring the latter back to 2.39e-5.
5. **May one group hold up another's reads?** While the largest study was being corrected and 30 of
   its group's writes waited behind that, another group's `GET /studies` took 2.7 s.
6. **Should a search for a status or a test that doesn't exist be refused?** `status = "Reported"`
   and `failed_tests contains "nonsense"` each get 200 and no studies, as if none matched.
