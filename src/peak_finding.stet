// The background job that finds a sweep's peaks. It's saved with the sweep, and runs once for each.
import json
import server/db { Tx }
import server/jobs { Job }
import server/jobs_sql
import server/row_ids { Id }
import ./access { GroupAccess, Studies, Sweeps, Worker }
import ./curves { Curve }
import ./fitting
import ./voltammogram { Peaks }

// A job holds its sweep's id.
data PeakJobs {}
PeakJobs is jobs_sql.Queue<GroupAccess> { name = "find_peaks" }

pub fn schedule(edit tx: Tx, group: GroupAccess, sweep_id: Id<Sweeps>) {
  PeakJobs {}.add(edit tx, group, "{sweep_id.value}")
}

// A job is never given up, since its study would then be pending for ever.
pub fn run() {
  PeakJobs {}.run(:exact, find, save, jobs.Options { give_up: :not_ever, max_concurrent: 4 })
}

// Returns none if the sweep has been deleted.
fn find(worker: Worker, job: Job<Text>) -> Peaks? {
  curve = try db.one<Curve>("""
    select potentials_v, currents_a from {access.sweeps(worker.group)} where id = {job.value}::uuid
    """)

  curve.voltammogram().peaks()
}

fn save(worker: Worker, edit tx: Tx, sweep_id: Text, found: Peaks?) {
  peaks = found else return
  study_id = tx.execute_one<Id<Studies>>("""
    update {access.sweeps(worker.group)} set peaks = {json.AsText(peaks)}
    where id = {sweep_id}::uuid returning study_id
    """)
    else return

  fitting.start_over(edit tx, access.study(worker.group, study_id))
}
