# Reviews

## 2027-01-07, at d9473d4
**No bug was found.** One sentence of README.md is too broad, and some known gaps are listed below
for the owner to decide.

### What was tried
All of it went over HTTP, to the server and Postgres that `stet run` starts.
- **Results:** 200 studies got about 9,400 random uploads, deletions, corrections and thresholds, from
  five callers at once. Their blanks, corrected currents, peaks, failed tests and coefficients all
  matched a separate model of NOTES.md, which was compared three times for each study.
- **Corrections:** both ends of each range, nulls, unknown and repeated fields, a stranger, the admin,
  and a key that's repeated, reused or shared by two members.
- **Odd curves:** empty, flat, turning twice, at ±100 V and ±1,000 A, with currents of 5e-324 A, a
  sweep as its own blank, and one file for every scan rate.
- **Searches:** about 60 filters, on names with accents, Greek, quotes and wildcards. Paging by each
  field, both ways, and by names of 500 characters.
- **A crash:** `kill -9` while 12 callers uploaded and corrected. After a restart, all 424 accepted
  sweeps were there, their retries added nothing, and every study matched the model.
- **Size:** 1,000 sweeps of 100,000 points, up to 40 at once. A correction took 2 to 3 s, and deleting
  the study 6 s. A blank for 998 of them took 4 s, and the result came about 80 s later. A new
  threshold for 3,000 studies took 0.3 s, and they were all judged within 40 s.

### Where README.md says too much
It says that a repeated `Idempotency-Key` gets its first reply, or for a correction the study as it
is now. But upload a sweep or a blank with a key, delete it, and send the upload again: the reply is
409 `already_done`. So is a repeated correction of a deleted study. Nothing is saved twice, and the
tests expect this of corrections, so it seems to be the sentence that needs changing.

### For the owner to decide
Each of these follows README.md and NOTES.md. In the first four, a wrong coefficient is `reported`
with no warning. They use a simulated couple of 2.4e-5 cm²/s, at 1 mmol/L, 0.07 cm² and 0.05, 0.1,
0.2 and 0.5 V/s, which is reported as 2.39e-5 when all is well.
1. **Should a large intercept fail a study?** Scale that couple's 0.1 V/s sweep in proportion to the
   scan rate, and not its square root. Such currents aren't controlled by diffusion, yet r is 0.99004
   and the study is reported as 2.16e-4. Without the fastest sweep, r is 0.996 and it's 1.10e-4. The
   only sign is an intercept that's about as large as a peak.
2. **Should a coefficient have a lower limit?** An area in mm² gives 2.39e-9, scan rates in mV/s give
   2.39e-8, and a concentration in µmol/L gives 2.39e-11. A correction can make the first or the last
   of those slips in one request, and the old value isn't kept.
3. **Should a blank's currents be checked?** With 3 µF of charging, blanks in the other sign
   convention double it, and give 2.70e-5. Blanks that hold 30% of the compound give 1.17e-5.
4. **Should a study without blanks carry a warning?** 3 µF gives 2.54e-5 and 10 µF gives 2.91e-5, as
   README.md says. Blanks bring the latter back to 2.39e-5.
5. **May one group hold up another's reads?** While the largest study was being corrected and 30 of
   its group's writes waited behind that, another group's `GET /studies` took 2.7 s.
6. **Should a search for a status or a test that doesn't exist be refused?** `status = "Reported"`
   and `failed_tests contains "nonsense"` each get 200 and no studies, as if none matched.

## 2027-01-07, at 0431743
**No bug was found.** This review looked where the one above didn't. Its questions are still open.

### What was tried
All of it went over HTTP, to built servers on the Postgres 15 that `stet run` starts.
- **Two copies, through outages:** they started at once on an empty schema, and 24 callers made about
  12,000 keyed writes to either, retrying until they were answered. Meanwhile the database was cut off
  or silent for up to 25 s, 558 replies to commits were lost, and a copy was frozen or killed. Nothing
  was lost or saved twice, nothing got a 500, and each of 1,750 results that were read matched a model.
- **Upgrades:** from 04b9389, c63ea0d, af5f27c and 679be6b, each killed with 140 studies and some jobs
  waiting. Every study ended with the result that it gets when it's uploaded afresh, and retried
  uploads got their first replies. A `pg_dump` that was restored kept everything too.
- **Size:** a study with 1,000 sweeps and 1,000 blanks, each of 100,000 points, was reported 19 s after
  its last upload. Correcting its area took 3 to 5 s, and deleting it 10 s. With 20,000 studies that
  were added by SQL, a new threshold took 2 s, and they were judged in about 75 s. Another group's
  study took 2 s meanwhile.
- **Limits:** 400 studies at and just past the limits, from 1 to 3,000 K and with 1 to 20 electrons.
  None was left pending, as one would be if the database's rules refused the program's result.
- **Searches:** 1,200 random filters on those, each paged and sorted by up to four fields, matched a model.
- **Simulated couples:** 1, 2 and 4 electrons from 195 to 373 K gave the right coefficient, and
  README.md's advice on when to turn back held. Also noise, coarse steps, clipped peaks, a late start,
  a file cut short, swapped columns and points in reverse order.
- **Requests:** misspelled and null fields of a study, a body that stalls, and a key that's sent 20
  times at once, to two studies, after a refusal or with a new token.

Not tried: a crash or a failover of Postgres itself, other versions of it, and a pooler.

### For the owner to decide
Each of these follows README.md and NOTES.md. The first three use a simulated couple of 2.4e-5 cm²/s,
at 1 mmol/L and 0.07 cm², in steps of 1 mV.

7. **Should one bad sweep be able to pass the correlation test?** At 0.01, 0.05 and 1 V/s, make the
   fastest sweep's currents 30% too large. The study is reported as 4.39e-5, with r = 0.9994. Doubled,
   they give 1.13e-4, with r = 0.9976. A rate that's far from the others sets the slope almost alone,
   so even a threshold of 0.999 lets the first through. This is close to question 1.
8. **Should a spike count as a peak?** At 0.05, 0.1, 0.2 and 0.5 V/s, raise just the highest of the
   fastest sweep's 1,200 points by 10%. The study is reported as 3.18e-5, a third too high. A spike of
   20% fails `peak_current_ratio`. SPEC.md does say that a peak is the largest current.
9. **Should measured potentials be accepted?** With 0.3 mV of noise on its potentials, the sweep gets
   422 `not_one_turn`, and the reply doesn't say which point stepped back. README.md's advice on
   recording doesn't say to send the applied potential.
10. **Should `failed_tests contains` match only whole names?** `failed_tests contains "ratio"` found 75
    studies, of which only 16 had failed `peak_current_ratio`. The rest had failed `peak_separation`,
    which has those letters in it. Whole names find the right studies.
11. **Should an old copy be stopped from taking uploads?** README.md says to stop those that have no
    blanks before an upgrade. One that was left running accepted sweeps for 10 studies that had fitting
    blanks. All 10 failed `blanks`, and stayed so after it was stopped. No wrong coefficient was shown.
12. **Should a student be able to delete anyone's study for good?** One request from a student removed
    the lead's reported study, and no route brings it back.
