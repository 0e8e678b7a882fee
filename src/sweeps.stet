// Uploading a study's sweeps, and reading them back. A sweep can be deleted. Only its area and its
// concentration can be changed, which setups.stet does.
import error
import format
import json { Json }
import sql { Row }
import server/db { Page, Tx }
import server/http { Created }
import server/row
import server/row_ids { Id }
import server/verbs { Verbs }
import ./access { Bearer, Blanks, Member, Studies, Sweeps }
import ./analysis { Test }
import ./blanks
import ./curves { Curve, Points }
import ./fitting
import ./lists { Paging }
import ./peak_finding
import ./quantities { Area, Concentration, ScanRate }
import ./reversibility
import ./setups { Setup }
import ./studies { Study }
import ./voltammogram { Direction, Peak, Peaks }

pub fn add_routes(edit router: http.Router<Bearer>) {
  router.with(curves.route_limits, large => {
    large.change("POST /studies/:study_id/sweeps", upload)
    large.query("GET /studies/:study_id/sweeps/:id", show_sweep)
  })

  router.query("GET /studies/:study_id/sweeps", list_sweeps)
  router.change("DELETE /studies/:study_id/sweeps/:id", delete_sweep)
}

data Upload is Json {
  scan_rate_v_per_s: ScanRate,
  area_cm2: Area,
  concentration_mmol_per_l: Concentration,
  points: Points,
}

fn Upload.setup(self) -> Setup {
  Setup { area_cm2: @area_cm2, concentration_mmol_per_l: @concentration_mmol_per_l }
}

// A sweep without its points, which are large, so only `show_sweep` reads them.
data Summary is Row {
  id: Id<Sweeps>,
  scan_rate_v_per_s: F64,
  area_cm2: F64,
  concentration_mmol_per_l: F64,
  turn_index: Int,
  sets_off: Direction,
  blank_id: Id<Blanks>?,
  peaks: json.AsText<Peaks>?,
}

const summary_columns: Sql =
  "id, scan_rate_v_per_s, area_cm2, concentration_mmol_per_l, turn_index, sets_off, blank_id, peaks"

// `blank_id` is null if no blank fits, and `peaks` is null until they've been found.
data SweepView {
  id: Id<Sweeps>,
  scan_rate_v_per_s: F64,
  area_cm2: F64,
  concentration_mmol_per_l: F64,
  turn_index: Int,
  blank_id: Id<Blanks>?,
  peaks: PeaksView?,
}

SweepView is Json { writes_null = true }

// A retried upload still gets its first reply if the blank has been deleted since.
SweepView is row_ids.Searchable { skip blank_id }

data PeaksView {
  forward: Peak,
  reverse: Peak,
  separation_mv: F64,
  current_ratio: F64?,
  failed_tests: List<Test>,
}

PeaksView is Json { writes_null = true }

fn Summary.view(self, study: Study) -> SweepView {
  SweepView {
    id: @id,
    scan_rate_v_per_s: @scan_rate_v_per_s,
    area_cm2: @area_cm2,
    concentration_mmol_per_l: @concentration_mmol_per_l,
    turn_index: @turn_index,
    blank_id: @blank_id,
    peaks: @peaks.map(saved => @view_peaks(saved.value, study)),
  }
}

fn Summary.view_peaks(self, peaks: Peaks, study: Study) -> PeaksView {
  PeaksView {
    forward: peaks.forward,
    reverse: peaks.reverse,
    separation_mv: reversibility.separation_mv(peaks, @sets_off),
    current_ratio: reversibility.current_ratio(peaks),
    failed_tests: analysis.failed_by(
      peaks,
      @sets_off,
      study.conditions(),
      is_subtracted: @blank_id is not none,
      has_blanks: study.blank_count > 0,
    ),
  }
}

fn upload(me: Member, edit tx: Tx, study_id: Id<Studies>, new: Upload) -> Created<SweepView> {
  study = studies.find(edit tx, me, study_id)
  curve = curves.accept(new.points)
  others = tally(edit tx, access.sweeps_of(me.group, study.id))
  curves.require_room_for_another("sweeps", others?.count else 0)
  setups.require_matching_sweep(edit tx, me, study, new.setup(), others?.setup)

  blank_id = blanks.blank_that_fits(edit tx, me, study, new.scan_rate_v_per_s, curve)
  added = row.required(tx.execute_one<Summary>("""
    insert into {access.sweeps(me.group)} (
      study_id, scan_rate_v_per_s, area_cm2, concentration_mmol_per_l,
      potentials_v, currents_a, turn_index, sets_off, blank_id)
    values (
      {study.id}, {new.scan_rate_v_per_s}, {new.area_cm2}, {new.concentration_mmol_per_l},
      {curve.potentials}::float8[], {curve.currents}::float8[], {curve.turn}, {curve.sets_off()},
      {blank_id})
    returning {summary_columns}
    """))

  peak_finding.schedule(edit tx, me.group, added.id)
  fitting.start_over(edit tx, access.study(me.group, study.id))
  Created(added.view(study))
}

data Tally is Row { count: Int, setup: Setup }

// Counts a study's sweeps and reads their setup, in one statement. Returns none if it has none.
fn tally(edit tx: Tx, sweeps: sql.Writable<Sweeps>) -> Tally? {
  tx.one<Tally>("""
    select count(*), area_cm2, concentration_mmol_per_l from {sweeps}
    group by area_cm2, concentration_mmol_per_l
    """)
}

fn list_sweeps(
  me: Member,
  edit tx: Tx,
  study_id: Id<Studies>,
  request: http.Request,
  paging: Paging,
) -> Page<SweepView> {
  wanted = lists.wanted_page(request, paging)
  study = studies.find(edit tx, me, study_id)
  sweeps = access.sweeps_of(me.group, study.id)
  page = tx.page<Summary>(sweeps, "scan_rate_v_per_s, id", wanted)
  Page { items: page.items.map(sweep => sweep.view(study)), next: page.next }
}

data Stored is Row { summary: Summary, curve: Curve }

data Whole {
  sweep: format.Flat<SweepView>,
  points: List<(F64, F64)>,
  corrected_points: List<(F64, F64)>?,
}

Whole is Json { writes_null = true }

fn show_sweep(me: Member, edit tx: Tx, study_id: Id<Studies>, id: Id<Sweeps>) -> Whole {
  study = studies.find(edit tx, me, study_id)
  Stored { summary, curve } = error.found(tx.one<Stored>("""
    select {summary_columns}, potentials_v, currents_a
    from {access.sweeps_of(me.group, study.id)} where id = {id}
    """))

  corrected_points = summary.blank_id.map(blank_id => {
    net_currents =
      curves.subtract_stored_blank(curve.voltammogram(), me.group, blank_id, query => tx.one(query))
    curve.points_with(row.required(net_currents))
  })

  Whole { sweep: format.Flat(summary.view(study)), points: curve.points(), corrected_points }
}

fn delete_sweep(me: Member, edit tx: Tx, study_id: Id<Studies>, id: Id<Sweeps>) {
  tx.must_change("delete from {access.sweeps_of(me.group, study_id)} where id = {id}")
  fitting.start_over(edit tx, access.study(me.group, study_id))
}
