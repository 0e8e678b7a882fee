// The background job that finds a sweep's peaks. One is saved with the sweep, and another whenever
// its blank changes.
import json
import sql { Row }
import server/db { Tx }
import server/jobs { Job }
import server/jobs_sql
import server/row_ids { Id }
import ./access { Blanks, GroupAccess, Studies, Sweeps, Worker }
import ./curves { Curve }
import ./fitting
import ./voltammogram { Peaks }

// A job holds its sweep's id.
data PeakJobs {}
PeakJobs is jobs_sql.Queue<GroupAccess> { name = "find_peaks" }

pub fn schedule(edit tx: Tx, group: GroupAccess, sweep_id: Id<Sweeps>) {
  PeakJobs {}.add(edit tx, group, "{sweep_id.value}")
}

// A job is never given up, since its study would then be pending for ever.
pub fn run() {
  PeakJobs {}.run(:exact, find, save, jobs.Options { give_up: :not_ever, max_concurrent: 4 })
}

data Waiting is Row { curve: Curve, blank_id: Id<Blanks>? }
data Found { peaks: Peaks, blank_id: Id<Blanks>? }

// Returns none if the sweep or its blank has been deleted, or another job has found its peaks.
fn find(worker: Worker, job: Job<Text>) -> Found? {
  Waiting { curve, blank_id } = try db.one<Waiting>("""
    select potentials_v, currents_a, blank_id from {access.sweeps(worker.group)}
    where id = {job.value}::uuid and peaks is null
    """)

  sweep = curve.voltammogram()
  id = blank_id else return Found { peaks: sweep.peaks(), blank_id }
  net_currents = try curves.subtract_stored_blank(sweep, worker.group, id, query => db.one(query))
  Found { peaks: sweep.peaks_of(net_currents), blank_id }
}

// The group wasn't locked during `find`. If the sweep's blank has changed since, these peaks are
// dropped, and the job that came with that change finds the right ones.
fn save(worker: Worker, edit tx: Tx, sweep_id: Text, found: Found?) {
  Found { peaks, blank_id } = found else return
  study_id = tx.execute_one<Id<Studies>>("""
    update {access.sweeps(worker.group)}
    set peaks = {json.AsText(peaks)}, peaks_blank_id = {blank_id}
    where id = {sweep_id}::uuid and peaks is null and blank_id is not distinct from {blank_id}
    returning study_id
    """)
    else return

  fitting.start_over(edit tx, access.study(worker.group, study_id))
}
