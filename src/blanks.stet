// Uploading a study's blanks, which are sweeps of the electrolyte alone, and reading them back.
// A blank can be deleted. Only its area can be changed, which setups.stet does.
//
// A sweep's `blank_id` is always the blank that fits it. Whichever of the two comes second sets it.
import error
import format
import json { Json }
import sql { Row }
import server/db { Page, Tx }
import server/http { Created }
import server/row
import server/row_ids { Id }
import server/verbs { Verbs }
import ./access { Bearer, Blanks, Member, Studies, Sweeps }
import ./curves { Curve, Points }
import ./fitting
import ./lists { Paging }
import ./peak_finding
import ./quantities { Area, ScanRate }
import ./setups
import ./studies { Study }
import ./subtraction { Extent }
import ./voltammogram { Voltammogram }

pub fn add_routes(edit router: http.Router<Bearer>) {
  router.with(curves.route_limits, large => {
    large.change("POST /studies/:study_id/blanks", upload)
    large.query("GET /studies/:study_id/blanks/:id", show_blank)
  })

  router.query("GET /studies/:study_id/blanks", list_blanks)
  router.change("DELETE /studies/:study_id/blanks/:id", delete_blank)
}

data Upload is Json { scan_rate_v_per_s: ScanRate, area_cm2: Area, points: Points }

// A blank without its points.
data Summary is Json, Row { id: Id<Blanks>, scan_rate_v_per_s: F64, area_cm2: F64, turn_index: Int }

const summary_columns: Sql = "id, scan_rate_v_per_s, area_cm2, turn_index"

fn upload(me: Member, edit tx: Tx, study_id: Id<Studies>, new: Upload) -> Created<Summary> {
  study = studies.find(edit tx, me, study_id)
  curve = curves.accept(new.points)
  require_unused_scan_rate(edit tx, me, study, new.scan_rate_v_per_s)
  curves.require_room_for_another("blanks", study.blank_count)
  setups.require_matching_blank(edit tx, me, study, new.area_cm2)

  added = row.required(tx.execute_one<Summary>("""
    insert into {access.blanks(me.group)} (
      study_id, scan_rate_v_per_s, area_cm2, potentials_v, currents_a, turn_index)
    values (
      {study.id}, {new.scan_rate_v_per_s}, {new.area_cm2},
      {curve.potentials}::float8[], {curve.currents}::float8[], {curve.turn})
    returning {summary_columns}
    """))

  fitted = sweeps_that_it_fits(edit tx, me, study, new.scan_rate_v_per_s, curve)
  change_blank(edit tx, me, access.sweeps(me.group).where("id = any({fitted})"), added.id)
  withdraw_result_and_adjust_count(edit tx, access.study(me.group, study.id), change: 1)
  Created(added)
}

fn require_unused_scan_rate(edit tx: Tx, me: Member, study: Study, scan_rate_v_per_s: ScanRate) {
  same_rate = tx.one<Id<Blanks>>("""
    select id from {access.blanks_of(me.group, study.id)}
    where scan_rate_v_per_s = {scan_rate_v_per_s}
    """)

  if same_rate is not none {
    fail error.conflict("the study already has a blank for that scan rate", code: "blank_exists")
  }
}

fn list_blanks(
  me: Member,
  edit tx: Tx,
  study_id: Id<Studies>,
  request: http.Request,
  paging: Paging,
) -> Page<Summary> {
  wanted = lists.wanted_page(request, paging)
  study = studies.find(edit tx, me, study_id)
  tx.page<Summary>(access.blanks_of(me.group, study.id), "scan_rate_v_per_s, id", wanted)
}

data Stored is Row { summary: Summary, curve: Curve }
data Whole is Json { blank: format.Flat<Summary>, points: List<(F64, F64)> }

fn show_blank(me: Member, edit tx: Tx, study_id: Id<Studies>, id: Id<Blanks>) -> Whole {
  Stored { summary, curve } = error.found(tx.one<Stored>("""
    select {summary_columns}, potentials_v, currents_a
    from {access.blanks_of(me.group, study_id)} where id = {id}
    """))

  Whole { blank: format.Flat(summary), points: curve.points() }
}

fn delete_blank(me: Member, edit tx: Tx, study_id: Id<Studies>, id: Id<Blanks>) {
  change_blank(edit tx, me, access.sweeps_of(me.group, study_id).where("blank_id = {id}"), none)
  tx.must_change("delete from {access.blanks_of(me.group, study_id)} where id = {id}")
  withdraw_result_and_adjust_count(edit tx, access.study(me.group, study_id), change: -1)
}

// The result goes first, since the database checks any that a study has as it's updated.
fn withdraw_result_and_adjust_count(edit tx: Tx, study: sql.Writable<Studies>, change: Int) {
  fitting.start_over(edit tx, study)
  tx.must_change("update {study} set blank_count = blank_count + {change}")
}

// ## Pairing sweeps with blanks

// This reads an Extent without sending all of the points. SQL's arrays count from 1.
const extent_columns: Sql = """
  potentials_v[1] as start_v, potentials_v[turn_index + 1] as turn_v,
  potentials_v[cardinality(potentials_v)] as end_v
  """

data BlankExtent is Row { id: Id<Blanks>, extent: Extent }
data SweepExtent is Row { id: Id<Sweeps>, extent: Extent }

pub fn blank_that_fits(
  edit tx: Tx,
  me: Member,
  study: Study,
  scan_rate_v_per_s: ScanRate,
  sweep: Voltammogram,
) -> Id<Blanks>? {
  if study.blank_count == 0 { return none }

  blank = try tx.one<BlankExtent>("""
    select id, {extent_columns} from {access.blanks_of(me.group, study.id)}
    where scan_rate_v_per_s = {scan_rate_v_per_s}
    """)

  if subtraction.covers(blank.extent, subtraction.extent_of(sweep)) { blank.id } else { none }
}

fn sweeps_that_it_fits(
  edit tx: Tx,
  me: Member,
  study: Study,
  scan_rate_v_per_s: ScanRate,
  blank: Voltammogram,
) -> List<Id<Sweeps>> {
  repeats = tx.all<SweepExtent>("""
    select id, {extent_columns} from {access.sweeps_of(me.group, study.id)}
    where scan_rate_v_per_s = {scan_rate_v_per_s}
    """)

  repeats
    .filter(sweep => subtraction.covers(subtraction.extent_of(blank), sweep.extent))
    .map(sweep => sweep.id)
}

// Gives these sweeps this blank, or none, and has their peaks found again.
fn change_blank(edit tx: Tx, me: Member, sweeps: sql.Writable<Sweeps>, blank_id: Id<Blanks>?) {
  changed = tx.execute_all<Id<Sweeps>>(
    "update {sweeps} set blank_id = {blank_id}, peaks = null, peaks_blank_id = null returning id"
  )

  for id in changed { peak_finding.schedule(edit tx, me.group, id) }
}
