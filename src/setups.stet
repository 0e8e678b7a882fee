// A study's sweeps all have one electrode area and one concentration, and its blanks have that
// area. This refuses an upload that differs, and lets a member correct them all at once.
import error
import json { Json }
import sql { Row }
import server/db { Tx }
import server/http
import server/row
import server/row_ids { Id }
import server/verbs { Verbs }
import ./access { Bearer, Member, Studies }
import ./fitting
import ./quantities { Area, Concentration }
import ./studies { Study }

pub fn add_routes(edit router: http.Router<Bearer>) {
  router.change_then("PATCH /studies/:study_id/sweeps", correct_setup, studies.show_current)
}

pub data Setup { area_cm2: F64, concentration_mmol_per_l: F64 }
pub Setup is Row

// Returns none if the study has no sweeps.
fn setup_of_sweeps(edit tx: Tx, me: Member, study: Study) -> Setup? {
  sweeps = access.sweeps_of(me.group, study.id)
  tx.one<Setup>("select area_cm2, concentration_mmol_per_l from {sweeps} limit 1")
}

// ## Refusing another setup

// `others` is the setup of the study's other sweeps, which an upload reads as it counts them.
pub fn require_matching_sweep(edit tx: Tx, me: Member, study: Study, new: Setup, others: Setup?) {
  if others is some(theirs) and theirs != new {
    fail different("the study's other sweeps have a different electrode area or concentration")
  }

  require_area_of_blanks(edit tx, me, study, new.area_cm2)
}

pub fn require_matching_blank(edit tx: Tx, me: Member, study: Study, area_cm2: F64) {
  require_area_of_blanks(edit tx, me, study, area_cm2)
  if setup_of_sweeps(edit tx, me, study) is some(theirs) and theirs.area_cm2 != area_cm2 {
    fail different("the study's sweeps have a different electrode area")
  }
}

fn require_area_of_blanks(edit tx: Tx, me: Member, study: Study, area_cm2: F64) {
  if study.blank_count == 0 { return }

  blanks = access.blanks_of(me.group, study.id)
  if row.required(tx.one<F64>("select area_cm2 from {blanks} limit 1")) != area_cm2 {
    fail different("the study's blanks have a different electrode area")
  }
}

fn different(reason: error.Sentence) -> error.Error {
  error.conflict(reason, code: "different_setup")
}

// ## Correcting the setup

data Correction { area_cm2: Area?, concentration_mmol_per_l: Concentration? }
Correction is Json { null_is_none = false }

// Peaks don't depend on the area or the concentration, so they're kept.
fn correct_setup(
  me: Member,
  edit tx: Tx,
  study_id: Id<Studies>,
  body: http.Later<Correction>,
) -> http.Noted<(), Id<Studies>> {
  study = studies.find(edit tx, me, study_id)
  correction = body.read()
  before = setup_of_sweeps(edit tx, me, study)
    else fail error.conflict("the study has no sweeps to correct", code: "no_sweeps")

  area = correction.area_cm2 else before.area_cm2
  concentration = correction.concentration_mmol_per_l else before.concentration_mmol_per_l
  if area != before.area_cm2 or concentration != before.concentration_mmol_per_l {
    sweeps = access.sweeps_of(me.group, study.id)
    tx.execute("update {sweeps} set area_cm2 = {area}, concentration_mmol_per_l = {concentration}")

    // The blanks were run on the sweeps' electrode, so they follow a correction of its area.
    if area != before.area_cm2 {
      tx.execute("update {access.blanks_of(me.group, study.id)} set area_cm2 = {area}")
    }

    fitting.start_over(edit tx, access.study(me.group, study.id))
  }

  http.Noted { note: (), reply: study.id }
}
