# Scan Rate Study Archive

The archive tells an electrochemistry group how fast its compound diffuses. It's an HTTP service that
keeps its data in Postgres, and no group can see another's.

A *study* is one solution, measured at several scan rates. You upload each cyclic voltammogram as a
*sweep*, and may add *blanks*, which are sweeps of the electrolyte alone. In the background, the archive
subtracts the blanks, finds the peaks, and fits peak current against the square root of scan rate. If
the study passes eight tests, it gets a diffusion coefficient by the Randles–Ševčík equation. Otherwise
it says which tests failed.

## Your first study
You need Stet, Postgres 14 or later, curl 7.82 or later, Python 3 and OpenSSL. Run these commands in
one shell, in this folder. First start the server, and wait until it answers. Unless you've set
DATABASE_URL, `stet run` gives it a database of its own. If it doesn't start, archive.log says why.

    export ADMIN_TOKEN=$(openssl rand -hex 16)
    stet run > archive.log 2>&1 &
    until curl -sf -o /dev/null 127.0.0.1:8080/healthz; do sleep 1; done

As the archive's admin, add a group and its lead, Ann. Then add a study with her token:

    api() { token=$1 route=$2; shift 2; curl -s "127.0.0.1:8080$route" -H "Authorization: Bearer $token" "$@"; }
    field() { python3 -c "import json, sys; print(json.load(sys.stdin)['$1'])"; }

    group=$(api $ADMIN_TOKEN /groups --json '{"name": "Volta lab"}' | field id)
    ann=$(api $ADMIN_TOKEN /groups/$group/members --json '{"name": "Ann", "role": "lead"}' | field token)
    study=$(api $ann /studies --json '{"compound": "Ferrocene", "solvent": "MeCN", "date": "2027-01-07"}' | field id)

Upload three sweeps, and a blank for each. A point is a pair of volts and amperes, and a real sweep
would have far more of them. Each upload prints its id:

    sweep() {
      api $ann /studies/$study/sweeps --json '{"scan_rate_v_per_s": '$1', "area_cm2": 0.07,
        "concentration_mmol_per_l": 1,
        "points": [[0, '$2'], [0.28, '$3'], [0.5, '$4'], [0.22, '$5'], [0, -'$2']]}' | field id
    }
    sweep 0.1 1e-6 30e-6 13e-6 -22e-6
    sweep 0.4 4e-6 62e-6 28e-6 -46e-6
    sweep 0.9 9e-6 96e-6 45e-6 -72e-6

    blank() {
      api $ann /studies/$study/blanks --json '{"scan_rate_v_per_s": '$1', "area_cm2": 0.07,
        "points": [[0, '$2'], [0.5, '$2'], [0.4, -'$2'], [0, -'$2']]}' | field id
    }
    blank 0.1 1e-6
    blank 0.4 4e-6
    blank 0.9 9e-6

Wait for the study to be judged, and then read it:

    while [ "$(api $ann /studies/$study | field status)" = pending ]; do sleep 1; done
    api $ann /studies/$study | python3 -m json.tool

You'll get this reply, with another `id`:

    {
        "id": "8432d9e3-b4c2-46b2-9b28-ddb70f9f15d3",
        "compound": "Ferrocene",
        "solvent": "MeCN",
        "date": "2027-01-07",
        "electrons": 1,
        "temperature_k": 298.15,
        "blank_count": 3,
        "status": "reported",
        "diffusion_cm2_per_s": 2.378106240186682e-05,
        "failed_tests": [],
        "correlation": 1,
        "slope": 9.170605214488301e-05,
        "intercept_a": -6.776263578034403e-21
    }

So the coefficient is 2.378e-5 cm²/s. Without the blanks, it would be 3.079e-5. The last three fields
describe the fit, whose `slope` is in A/√(V/s). This search finds the same study:

    api $ann /studies -G -d sort=-diffusion_cm2_per_s --data-urlencode 'filter=solvent = "mecn" and status = "reported"'

Stop the server with `kill %1`. Its data is kept, so give the group another name if you start again.

## Reading a result
A study's `status` is `pending` until it has been judged, and again whenever something that its result
depends on changes. It then becomes `reported`, with a `diffusion_cm2_per_s`, or `failed`, with its
`failed_tests` in this order:

| Test | What a study needs to pass it |
|-|-|
| `scan_rates` | It has three scan rates, each over 5% faster than the one before. |
| `correlation` | The fit's correlation is above the group's threshold. |
| `proportionality` | The size of every forward peak is within 10% of the fit's slope times the square root of its scan rate. |
| `peak_separation` | Every return peak is 50/n to 80/n mV from its forward peak, on the side that the sweep started from. That's for n electrons at 298.15 K, and both ends scale with the absolute temperature. |
| `peak_current_ratio` | Every sweep's ratio of return peak to forward peak is 0.9 to 1.1, after Nicholson's correction. |
| `same_couple` | The sweeps that pass those two tests all set off the same way, and the midpoints between their peaks span at most 100 mV. |
| `coefficient_size` | The coefficient is at most 1e-3 cm²/s. There's no lower limit. |
| `blanks` | It has no blanks, or every sweep has one that fits. |

A study that fails `scan_rates` or `blanks` has no fit, so `correlation` isn't tried. Only a fit that
passes `correlation` is tried for `proportionality`, and `coefficient_size` is only tried if no other
test has failed. The rest are always tried, and a failed study still shows any fit that it has.

To find the sweep that's at fault, list the study's sweeps. Each shows the `blank_id` of the blank that
fits it. Its `peaks` has its two peaks, their separation and ratio, and which of `peak_separation`,
`peak_current_ratio` and `blanks` it failed. NOTES.md has the finer points, and the limits on what you
can send.

## Recording sweeps
- **Send one cycle, and the applied potential** rather than the measured one. Any step back is a turn,
  so noise or a second cycle gets 422 `not_one_turn`. Its `error` gives the indexes of the first two
  turning points. Each is the last point before the potential moves back, counting from 0.
- **Sweep at least 150/n mV past the forward peak before you turn back,** for n electrons at room
  temperature. A peak is the largest current in its half, so after an early turn the forward wave's
  tail is taken for the return peak. Even an ideal couple fails if it's turned back 90/n mV or less
  past its peak. Without a blank, stop short of the solvent wall, or that's taken for the peak.
- **Upload a blank for each scan rate,** which is a sweep of the electrolyte alone, and send your
  sweeps as they were measured. Without blanks, charging current raises the coefficient with no
  warning, until it's large enough to fail `proportionality`. For 1 mM at 0.07 cm² and 0.05 to
  0.5 V/s, 3 µF adds 6% and 10 µF adds 22%, and both are reported.
- **Run the blank as you ran the sweep.** It needs exactly the same scan rate and area, has to set
  off the same way, and has to cover each half to within 10 mV. Once a study has any blank, it fails
  `blanks` until every sweep has one that fits. Look for the sweeps whose `blank_id` is null.
- **A blank needs its sweeps' sign convention, and none of the compound.** Neither is checked. The
  other sign doubles the charging current, and any compound in a blank lowers the coefficient.
- **If a study fails `proportionality`, look for the sweep whose peak over the root of its rate stands
  out.** Each forward peak has to be within 10% of the fit's `slope` times the square root of its scan
  rate. If that quotient climbs steadily with the rate, suspect charging current or adsorption. An
  error within the limit goes unnoticed. At 0.01, 0.04 and 1 V/s, a fastest sweep that's 9% too large
  passes, and adds 22% to the coefficient.
- **Check your units.** A coefficient over 1e-3 cm²/s is withheld, and the study fails
  `coefficient_size`. That usually means wrong units, such as currents in microamperes or a
  concentration in moles a liter. Smaller slips go unnoticed, as does any that lowers the coefficient.
  To correct the concentration, or the area once the electrode has been calibrated, send it to
  `PATCH /studies/:id/sweeps`. Both count twice, so an area that's 1% too small adds 2%.

## Routes
Each route takes a bearer token, apart from `GET /healthz`. A list returns `items`, up to `limit` of
them (from 1 to 100), and a `next` to pass as `after`. It refuses a query parameter that it doesn't
take, with a 400 that names it.

| Route | Who | Body or query |
|-|-|-|
| `POST`, `GET /groups` | admin | `name` |
| `POST`, `GET /groups/:id/members` | admin | `name`, and `role`, which is `student` or `lead`. A new member's `token` is shown once |
| `POST /members/:id/token`, `DELETE /members/:id` | admin | |
| `GET /group` | member | |
| `PATCH /group` | lead | `correlation_threshold`, which starts at 0.99 |
| `POST /studies` | member | `compound`, `solvent` and `date`. `electrons` is 1 and `temperature_k` is 298.15, unless they're given |
| `GET`, `PATCH`, `DELETE /studies/:id` | member | any of those |
| `GET /studies` | member | `filter` and `sort` |
| `POST`, `GET /studies/:id/sweeps` | member | `scan_rate_v_per_s`, `area_cm2`, `concentration_mmol_per_l`, and `points` as `[volts, amperes]` pairs |
| `PATCH /studies/:id/sweeps` | member | `area_cm2`, `concentration_mmol_per_l` or both, for every sweep in the study. Its blanks get the new area too. The reply is the study, or 409 `no_sweeps` |
| `GET`, `DELETE /studies/:id/sweeps/:id` | member | Getting one adds its `points` as they were sent, and its `corrected_points`, which are null if no blank fits |
| `POST`, `GET /studies/:id/blanks` | member | `scan_rate_v_per_s`, `area_cm2` and `points`. The list has the slowest first |
| `GET`, `DELETE /studies/:id/blanks/:id` | member | Getting one adds its `points` |

### Searching
A search can use any field of a study. A filter has `=`, `!=`, `<`, `<=`, `>`, `>=`, `in (…)`,
`contains`, `starts_with`, `and`, `or` and `not`, as in `compound contains "ferro" and date >=
2027-01-01`, `diffusion_cm2_per_s > 1e-5` or `failed_tests contains "correlation"`. That list can
only be searched with `contains`, and the text after that has to be exactly one test's whole name. A
text that's compared with `status` by `=`, `!=` or `in` has to be exactly `pending`, `reported` or
`failed`, apart from spaces at its ends. Any other word gets a 400 that quotes it and lists those that
are allowed. A sort is a list such as `solvent,-date`, where a minus sign means descending.

### Retrying
A member's write that repeats an `Idempotency-Key` header within a day is saved once. A repeated
correction of a study or its sweeps shows the study as it is now, and any other repeat gets its first
reply. But if the study, sweep or blank that it added or corrected has since been deleted, it gets 409
`already_done`, and nothing is added. Use a new key to add it again. A write that was refused is tried
afresh, and a different request with a used key gets 409 `key_reused`.

## Running it for your groups
Build the server with `stet build`. Set DATABASE_URL to a Postgres database, as in
`postgres://archive@localhost/archive`, and ADMIN_TOKEN to a secret of at least 16 bytes. Then run
`tmp/main`, which creates its own tables. It listens on 127.0.0.1:8080, unless you set HOST or PORT.
HOSTS lists the public names that it answers to. Several copies can share a database.

**Stop every old copy before you start a newer release.** An old copy may judge a study by fewer tests,
be unable to show a study that failed a newer one, or store a sweep without pairing it with its blank.
The new release updates the database as it starts. If it has added a test, every stored study is
`pending` until it has been judged again, and the old release won't start on that database any more.

## What's proved and what's tested
`stet prove --thorough` checks the proofs, and `stet test --thorough --scripts` runs the tests.

### Proved for every input
The proofs are about the calculations, and don't see the database. It's only tested that the routes
and jobs give them the right sweeps, blanks, currents and settings, and save and show their answers.

These are proved of sweeps and blanks:
- A sweep or a blank passes the check of its shape exactly when its potential turns back once. The
  check doesn't change its points. For a curve that fails, it finds the first two turning points, or
  that there are none. Putting those in the reply is only tested.
- A blank passes the check against a sweep exactly when it sets off the same way, and covers both
  halves to within 10 mV, give or take a picovolt. Finding the blank of the same study and scan rate
  is only tested.
- Subtracting takes from each current the blank's current at that potential, in the same half.
  Between two of the blank's points it uses a straight line, and beyond an end it uses that end's
  current. Where the blank repeats a potential, only its last current there counts, for the lines on
  both sides too.
- Each peak is a point inside its half, and no current in that half is larger in size. In a tie, it's
  the earliest. That the corrected currents are used when a blank fits is only tested.

These are proved of the eight tests:
- A sweep passes the separation and ratio tests if it's within the limits above, ends included. It
  fails if it's more than 2 nV or 2e-9 outside them, or if its return peak is on the wrong side of
  the forward one.
- `same_couple` compares the sweeps that pass both of those tests. It passes if they set off the same
  way, and their midpoints span at most 100 mV. It fails if their directions differ, or the span is
  more than 2 nV over that.
- A sweep fails `blanks` exactly when its study has blanks and none was subtracted from it.
- A study gets a coefficient exactly when it passes all eight tests. Otherwise it names exactly those
  that were tried and failed. Their order is only tested.

These are proved of the coefficient:
- The fit is given the size of every sweep's forward peak, against the square root of its scan rate.
  That it finds the right line and correlation for those points is only tested.
- Put back in the Randles–Ševčík equation, a coefficient gives that line's slope to 12 digits. This
  isn't proved for a slope whose true coefficient is under 1e-40 or over 1e30 cm²/s.
- No fit or coefficient comes from a mix of corrected and uncorrected sweeps.
- No coefficient comes from a falling line, or from a sweep whose two peak currents have the same sign.

Checking a sweep, subtracting a blank and finding peaks never panic. Nor does judging a study, as long
as its sweeps have one area and one concentration, and none is corrected unless the study has blanks.

A background job is proved to ask for a lock as it starts a change. That this is its group's lock,
and keeps the group's other changes out, is only tested.

### Checked by the database
The database checks these rules at each commit, whichever route or job made the change:
- A study that has a coefficient has three scan rates that are over 5% apart, a correlation above its
  group's threshold, and sweeps of one couple that are all within the reversible limits, give or take
  10 nV and 1e-8. The coefficient is at most 1e-3 cm²/s.
- Each forward peak of such a study is within 10% of its saved slope times the square root of the scan
  rate, give or take 1e-8.
- A study that has blanks has no fit or coefficient while any of its sweeps lacks one.
- Adding or deleting a sweep or a blank, changing a sweep's scan rate, setup, blank or peaks, or
  changing the electrons, the temperature or the threshold, leaves each study that it affects pending,
  with no result, and due to be judged again.
- A study's sweeps have one area and one concentration, so a correction can't reach only some. Its
  blanks have that area and different scan rates, and `blank_count` is their number.
- A sweep's blank is of its own study and scan rate, and its peaks were saved for that blank.
- Each saved peak has the index and the current of a point in its own half of that sweep. A corrected
  one has the point's index and potential. The direction that's saved for a sweep is the way that its
  points set off.

The database doesn't check that a blank covers its sweep, or work out a corrected current, the fit or
the coefficient again. It doesn't withdraw a result if a sweep's points are edited by hand, or the
peaks if a blank's are.

### Checked by the compiler
A statement only gets a table from src/access.stet. No code may use the library's opt-outs, such as
reading another group's rows, apart from the job that finds due studies. It's only tested that the
rows which src/access.stet gives are the caller's.

### Only tested
- The fit's sums agree with exact ones on generated points. The whole calculation recovers a
  simulated electrode's coefficient to within 1%. It does so for a 0.2 mM solution on 30 µF/cm² too,
  once its blanks are subtracted.
- The coefficient that any one sweep gives alone is 0.81 to 1.21 times the reported one.
- Each sweep shows the blank that fits it, and only peaks for that blank, whatever order things are
  sent or deleted in. What was sent reads back unchanged.
- A correction of the sweeps saves the values that were sent, even through races and faults, and
  changes nothing else in a sweep or a blank. `stet test` also rejects any update of their points.
- Searches find the right studies, and one for a status or a test that doesn't exist is refused.
- Studies that an earlier release stored are judged again if the tests have changed since, and show
  no wrong coefficient meanwhile.
- Every list refuses the query parameters that it doesn't take. A date or a name that the database
  can't store gets a 400 that names its field.
- Groups are kept apart. Every member's route is tried on another group's ids. A member's replies are
  also compared byte for byte with and without another group's data, on every route and on chosen
  searches, pages and refusals. Timing isn't compared, and isn't hidden (NOTES.md).
- A token that has ended is refused on every member's route, even if its request was already waiting.
  A busy group doesn't keep another waiting for its whole queue.
- Results stay current and uploads get analyzed through races, crashes and database outages.
  Members' generated requests get no 500.
- Two copies of the built server handle the largest sweep and blank, and a study with the most of
  each, and can correct those.
