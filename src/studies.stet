// A study is one solution's sweeps. Any member of its group may add, correct or delete one.
import error
import json { Json }
import sql { Row }
import time { Date }
import unicode
import server/db { Tx }
import server/http { Created }
import server/row
import server/row_ids { Id }
import server/verbs { Verbs }
import ./access { Bearer, Member, Studies }
import ./analysis { Test }
import ./fitting { Status }
import ./names { Name }
import ./reversibility { Conditions, Electrons, Kelvins }

pub fn add_routes(edit router: http.Router<Bearer>) {
  router.change("POST /studies", add_study)
  router.query("GET /studies/:id", show_study)
  router.change("DELETE /studies/:id", delete_study)

  // A retry isn't sent the first reply, whose result may have been withdrawn since.
  router.change_then("PATCH /studies/:id", correct_study, show_current)
}

pub data Study is Row {
  id: Id<Studies>,
  compound: Text,
  solvent: Text,
  date: Date,
  electrons: Electrons,
  temperature_k: Kelvins,
  blank_count: Int,
  status: Status,
  diffusion_cm2_per_s: F64?,
  failed_tests: json.AsText<List<Test>>,
  correlation: F64?,
  slope: F64?,  // in A/√(V/s)
  intercept_a: F64?,
}

pub Study is Json { writes_null = true }

pub fn Study.conditions(self) -> Conditions {
  Conditions { electrons: @electrons, temperature_k: @temperature_k }
}

// Another group's study gets 404, as if it didn't exist.
pub fn find(edit tx: Tx, me: Member, id: Id<Studies>) -> Study {
  error.found(tx.find<Study>(access.studies(me.group), id))
}

// Postgres has no year 0.
type StudyDate = Date where it.year >= 1, "must be in the year 0001 or later"

// What a member says of a study.
data Details is Json, Row {
  compound: Name,
  solvent: Name,
  date: StudyDate,
  electrons: Electrons = 1,
  temperature_k: Kelvins = reversibility.room_temperature_k,
}

// A search compares these keys in place of the names, so that it ignores case.
data Saved is Row { details: Details, compound_key: Text, solvent_key: Text }

fn Details.with_keys(self) -> Saved {
  Saved {
    details: self,
    compound_key: unicode.name_key(@compound),
    solvent_key: unicode.name_key(@solvent),
  }
}

fn add_study(me: Member, edit tx: Tx, new: Details) -> Created<Study> {
  Saved { compound_key, solvent_key, .. } = new.with_keys()
  Created(row.required(tx.execute_one<Study>("""
    insert into {access.studies(me.group)} (
      compound, compound_key, solvent, solvent_key, date, electrons, temperature_k)
    values (
      {new.compound}, {compound_key}, {new.solvent}, {solvent_key},
      {new.date}, {new.electrons}, {new.temperature_k})
    returning *
    """)))
}

fn show_study(me: Member, edit tx: Tx, id: Id<Studies>) -> Study { find(edit tx, me, id) }

data Editable is Row { id: Id<Studies>, saved: Saved }

fn correct_study(
  me: Member,
  edit tx: Tx,
  id: Id<Studies>,
  patch: http.Patch<Details>,
) -> http.Noted<(), Id<Studies>> {
  studies = access.studies(me.group)
  editable = error.found(tx.find<Editable>(studies, id))
  before = editable.saved.details
  after = patch.applied_to(before)
  tx.save(studies, editable, Editable { id, saved: after.with_keys() })
  if after.electrons != before.electrons or after.temperature_k != before.temperature_k {
    fitting.start_over(edit tx, access.study(me.group, id))
  }

  http.Noted { note: (), reply: id }
}

// The reply to a correction, or to its retry, is the study as it is now. It may have been deleted.
pub fn show_current(me: Member, edit tx: Tx, id: Id<Studies>) -> Study? {
  tx.find<Study>(access.studies(me.group), id)
}

// Its sweeps and blanks go with it.
fn delete_study(me: Member, edit tx: Tx, id: Id<Studies>) {
  tx.must_change("delete from {access.study(me.group, id)}")
}
