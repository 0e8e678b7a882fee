// The background job that judges a study, and saves its result.
//
// Whatever changes something that a result depends on calls `start_over` in the same transaction,
// or the database refuses it. The job reads its inputs and saves the result in one transaction too,
// with the group locked. So a saved result is never out of date.
import json { Json }
import sql { Row }
import server/db { Tx }
import server/jobs_sql
import server/row
import ./access { GroupAccess, Studies, Worker }
import ./analysis { Measurement, Test }
import ./quantities { Area, Concentration, ScanRate, Threshold }
import ./reversibility { Conditions }
import ./voltammogram { Direction, Peaks }

pub type Status = pending | reported | failed
pub Status is Json, Row

// Withdraws these studies' results, and has them worked out again.
pub fn start_over(edit tx: Tx, studies: sql.Writable<Studies>) {
  tx.execute("""
    update {studies} set status = 'pending', fit_due_at = now(), failed_tests = '[]',
      diffusion_cm2_per_s = null, correlation = null, slope = null, intercept_a = null
    """)
}

pub fn run() {
  jobs_sql.times(access.studies_to_fit(), "fit_due_at", key: "id").when_due_as_owner(fit_study)
}

fn fit_study(worker: Worker, edit tx: Tx, id: Str) {
  study = access.studies(worker.group).where("id = {id}::uuid")

  // Each job that finds peaks makes the study due again, so it can rest until then.
  sweeps = read_measurements(edit tx, worker.group, id) else {
    tx.must_change("update {study} set fit_due_at = null")
    return
  }

  SavedStudy { conditions, blank_count } =
    row.required(tx.one<SavedStudy>("select electrons, temperature_k, blank_count from {study}"))
  threshold = row.required(
    tx.one<Threshold>("select correlation_threshold from {access.own_group(worker.group)}")
  )

  outcome = analysis.judge(sweeps, conditions, threshold, has_blanks: blank_count > 0)
  status: Status = if outcome.failed_tests.is_empty() { :reported } else { :failed }
  tx.must_change("""
    update {study} set status = {status}, fit_due_at = null,
      failed_tests = {json.AsText(outcome.failed_tests)},
      diffusion_cm2_per_s = {outcome.diffusion_cm2_per_s},
      correlation = {outcome.line?.correlation},
      slope = {outcome.line?.slope},
      intercept_a = {outcome.line?.intercept}
    """)
}

data SavedStudy is Row { conditions: Conditions, blank_count: Int }

data SavedSweep is Row {
  scan_rate_v_per_s: ScanRate,
  area_cm2: Area,
  concentration_mmol_per_l: Concentration,
  sets_off: Direction,
  peaks: json.AsText<Peaks>?,
  is_subtracted: Bool,
}

// Returns none if any sweep's peaks haven't been found yet. They're in a fixed order, so that the
// same sweeps always round to the same result.
fn read_measurements(edit tx: Tx, group: GroupAccess, study_id: Str) -> List<Measurement>? {
  saved = tx.all<SavedSweep>("""
    select scan_rate_v_per_s, area_cm2, concentration_mmol_per_l, sets_off, peaks,
      blank_id is not null as is_subtracted
    from {access.sweeps(group)}
    where study_id = {study_id}::uuid order by scan_rate_v_per_s, id
    """)

  var measurements = List<Measurement>()
  for sweep in saved {
    measurements.push(Measurement {
      scan_rate_v_per_s: sweep.scan_rate_v_per_s,
      area_cm2: sweep.area_cm2,
      concentration_mmol_per_l: sweep.concentration_mmol_per_l,
      sets_off: sweep.sets_off,
      peaks: (try sweep.peaks).value,
      is_subtracted: sweep.is_subtracted,
    })
  }

  measurements
}
