// What sweeps and blanks have in common: their limits, and their points as they're sent and stored.
import error
import sql { Row }
import server/http
import server/row_ids { Id }
import ./access { Blanks, GroupAccess }
import ./subtraction
import ./voltammogram { Amperes, NetAmperes, Voltammogram, Volts }

const max_points = 100_000

pub type Points = List<(Volts, Amperes)>
  where it.size <= max_points, "can have at most 100,000 points"

// This has room for `max_points` at full precision, even if they're indented.
pub const route_limits = http.Options { max_body: 10 << 20, cpu: 2s }

pub fn accept(points: Points) -> Voltammogram {
  Voltammogram.of(points.map(point => point.0), points.map(point => point.1)) catch turns {
    fault: error.Sentence = match turns {
      :no_turn => "the potential never turns back"
      :more_turns(first, second) =>
        "the potential's first two turning points are at indexes {first} and {second}"
    }

    fail error.new(422, "there has to be exactly one turn, but {fault}", code: "not_one_turn")
  }
}

// A study may have this many sweeps, and as many blanks.
const max_per_study = 1000

// `count` is how many of this kind the study has already.
pub fn require_room_for_another(kind: error.Sentence, count: Int) {
  if count >= max_per_study {
    fail error.conflict("a study can have at most {max_per_study} {kind}", code: "study_full")
  }
}

pub data Curve is Row { potentials_v: List<Volts>, currents_a: List<Amperes> }

pub fn Curve.voltammogram(self) -> Voltammogram {
  Voltammogram.of(@potentials_v, @currents_a) catch _ { panic("a saved curve turns back once") }
}

pub fn Curve.points(self) -> List<(F64, F64)> { @points_with(@currents_a) }

pub fn Curve.points_with(self, currents_a: [F64]) -> List<(F64, F64)> {
  List.filled_by(@potentials_v.size, i => (@potentials_v[i], currents_a[i]))
}

// Returns the sweep's currents less this stored blank's, or none if the blank has been deleted.
// The caller says how to `fetch` a row, since a route reads in a transaction and a job doesn't.
pub fn subtract_stored_blank(
  sweep: Voltammogram,
  group: GroupAccess,
  blank_id: Id<Blanks>,
  fetch: fn(sql.Statement<Curve>) -> Curve? fails error.Error,
) -> List<NetAmperes>? {
  blank =
    try fetch("select potentials_v, currents_a from {access.blanks(group)} where id = {blank_id}")
  subtraction.subtract(sweep, blank.voltammogram())
}
