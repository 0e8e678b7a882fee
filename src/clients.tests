// The people who call the server in main.tests.
import json { Json }
import server/scenarios { Reply, TestClient, as_user, becomes_true }

pub const admin_token: Str = "the admin's token for tests"

pub fn with_token(name: Str, token: Str) -> TestClient {
  as_user(name).with_header("authorization", "Bearer {token}")
}

pub fn admin() -> TestClient { with_token("admin", admin_token) }

pub data Person { id: Text, client: TestClient }

pub fn add_group(name: Str) -> Text {
  admin().post("/groups", json.object().put("name", name).finish()).text_at("id")
}

pub fn add_member(group_id: Str, name: Str, role: Str) -> Person {
  body = json.object().put("name", name).put("role", role).finish()
  added = admin().post("/groups/{group_id}/members", body)
  Person { id: added.text_at("id"), client: with_token(name, added.text_at("token")) }
}

// The lead of a new group.
pub fn new_lead(name: Str) -> TestClient { add_member(add_group(name), name, "lead").client }

// Returns the study's path.
pub fn add_study(
  by: TestClient,
  compound: Str = "ferrocene",
  solvent: Str = "acetonitrile",
  date: Str = "2027-02-26",
) -> Text {
  body = json.object().put("compound", compound).put("solvent", solvent).put("date", date).finish()
  "/studies/{by.post("/studies", body).text_at("id")}"
}

pub data Sweep is Json {
  scan_rate_v_per_s: F64,
  area_cm2: F64 = 0.07,
  concentration_mmol_per_l: F64 = 1.0,
  points: List<(F64, F64)>,
}

// The outline of a reversible wave, for a coefficient of 2.4e-5 cm²/s if `gain` is 1.
pub fn wave(scan_rate_v_per_s: F64, gain: F64 = 1.0) -> Sweep {
  peak = gain * 9.212e-5 * scan_rate_v_per_s.sqrt()
  Sweep {
    scan_rate_v_per_s,
    points: [(0.0, 0.0), (0.28, peak), (0.5, 0.4 * peak), (0.22, -0.72 * peak), (0.0, -0.2 * peak)],
  }
}

// Like `wave`, but with this separation, and this ratio after Nicholson's correction.
pub fn shaped_wave(scan_rate_v_per_s: F64, separation_mv: F64, ratio: F64) -> Sweep {
  var sweep = wave(scan_rate_v_per_s)
  (potential_v, peak) = sweep.points[1]
  sweep.points[3] = (potential_v - separation_mv / 1000.0, (0.28 - ratio) * peak)
  sweep
}

// A reversible wave whose forward peak is `k` times 29 µA.
pub fn base_sweep(k: F64, scan_rate_v_per_s: F64) -> Sweep {
  Sweep {
    scan_rate_v_per_s,
    points: [(0.0, 0.0), (0.28, k * 29e-6), (0.5, k * 12e-6), (0.22, k * -21e-6), (0.0, 0.0)],
  }
}

// These are reported as 2.378e-5 cm²/s.
pub fn base_sweeps() -> List<Sweep> {
  [base_sweep(1.0, 0.1), base_sweep(2.0, 0.4), base_sweep(3.0, 0.9)]
}

// Reversible waves at these scan rates, whose forward peaks are these many microamperes.
pub fn waves_with_peaks(rates: [F64], peaks: [F64]) -> List<Sweep> {
  List.filled_by(rates.size, i => {
    h = peaks[i]
    Sweep {
      scan_rate_v_per_s: rates[i],
      points: micro([(0.0, 0.0), (0.28, h), (0.5, 0.4 * h), (0.22, -0.72 * h), (0.0, 0.0)]),
    }
  })
}

pub fn Sweep.with_potentials(self, change: fn(F64) -> F64) -> Sweep {
  Sweep { ..self, points: @points.map(((potential, current)) => (change(potential), current)) }
}

pub fn Sweep.with_currents(self, change: fn(F64) -> F64) -> Sweep {
  Sweep { ..self, points: @points.map(((potential, current)) => (potential, change(current))) }
}

pub fn upload(by: TestClient, study: Str, sweep: Sweep) -> Reply {
  by.post("{study}/sweeps", json.encode(sweep))
}

// Returns the sweep's path.
pub fn add_sweep(by: TestClient, study: Str, sweep: Sweep) -> Text {
  "{study}/sweeps/{upload(by, study, sweep).text_at("id")}"
}

// Returns the study's path.
pub fn add_study_of(by: TestClient, sweeps: [Sweep], compound: Str = "ferrocene") -> Text {
  study = add_study(by, compound)
  for sweep in sweeps { _ = add_sweep(by, study, sweep) }
  study
}

pub data Blank is Json { scan_rate_v_per_s: F64, area_cm2: F64 = 0.07, points: List<(F64, F64)> }

// Takes currents in microamperes, and returns them in amperes.
pub fn micro(points: [(F64, F64)]) -> List<(F64, F64)> {
  points.map(((potential, current)) => (potential, current * 1e-6))
}

// A charging current of k² µA, at k²/10 V/s.
pub fn base_blank(k: F64) -> Blank {
  c = k * k
  Blank { scan_rate_v_per_s: c / 10.0, points: micro([(0.0, c), (0.5, c), (0.4, -c), (0.0, -c)]) }
}

pub fn base_blanks() -> List<Blank> { [base_blank(1.0), base_blank(2.0), base_blank(3.0)] }

// `base_sweep`, on top of `base_blank`.
pub fn charged_sweep(k: F64) -> Sweep {
  c = k * k
  Sweep {
    scan_rate_v_per_s: c / 10.0,
    points: micro([
      (0.0, c),
      (0.28, 29.0 * k + c),
      (0.5, 12.0 * k + c),
      (0.22, -21.0 * k - c),
      (0.0, -c),
    ]),
  }
}

// These are reported as 3.079e-5 cm²/s, or with `base_blanks` as 2.378e-5.
pub fn charged_sweeps() -> List<Sweep> {
  [charged_sweep(1.0), charged_sweep(2.0), charged_sweep(3.0)]
}

// The paths of a study, and of its sweeps and blanks.
pub data Paths { study: Text, sweeps: List<Text>, blanks: List<Text> }

pub fn add_corrected_study(
  by: TestClient,
  sweeps: [Sweep] = charged_sweeps(),
  blanks: [Blank] = base_blanks(),
) -> Paths {
  study = add_study(by)
  Paths {
    sweeps: sweeps.map(sweep => add_sweep(by, study, sweep)),
    blanks: blanks.map(blank => add_blank(by, study, blank)),
    study,
  }
}

pub fn upload_blank(by: TestClient, study: Str, blank: Blank) -> Reply {
  by.post("{study}/blanks", json.encode(blank))
}

// Returns the blank's path.
pub fn add_blank(by: TestClient, study: Str, blank: Blank) -> Text {
  "{study}/blanks/{upload_blank(by, study, blank).text_at("id")}"
}

pub fn correct_sweeps(by: TestClient, study: Str, body: Str) -> Reply {
  by.patch("{study}/sweeps", body)
}

// Waits for the study's result.
pub fn settled(by: TestClient, study: Str) -> Reply {
  expect becomes_true(2m, () => by.get(study).text_at("status") != "pending")
  by.get(study)
}

// Whether a number in the reply is within a millionth of what's expected.
pub fn is_near(reply: Reply, path: Str, expected: F64) -> Bool {
  reply.json_at(path).to_float() is some(found) and (found / expected - 1.0).abs() < 1e-6
}

// Whether a sweep's corrected points are these, which are in microamperes.
pub fn has_corrected_points(sweep: Reply, expected: [(F64, F64)]) -> Bool {
  points = json.try_decode<List<(F64, F64)>>(sweep.json_at("corrected_points")) else return false
  points.map(((potential, current)) => (potential, (current * 1e15).round() / 1e9)) == expected
}

pub fn has_blank(sweep: Reply, blank_path: Str) -> Bool {
  blank_path.ends_with("/blanks/{sweep.text_at("blank_id")}")
}

pub fn has_coefficient(study: Reply, expected: F64) -> Bool {
  study.text_at("status") == "reported"
    and study.json_at("failed_tests") == "[]"
    and study.json_at("diffusion_cm2_per_s").to_float() is some(found)
    and (found / expected - 1.0).abs() < 0.001
}

pub fn has_failed(study: Reply, tests: [Text]) -> Bool {
  study.text_at("status") == "failed"
    and study.json_at("failed_tests") == json.encode(tests)
    and study.json_at("diffusion_cm2_per_s") == "null"
}

pub fn is_pending(study: Reply) -> Bool {
  study.text_at("status") == "pending" and study.json_at("diffusion_cm2_per_s") == "null"
}

pub fn refuses_field(reply: Reply, name: Str) -> Bool {
  reply.status() == 400
    and reply.text_at("error").starts_with(name)
    and reply.text_at("field") == name
}

pub fn is_refused(reply: Reply, status: Int, code: Str) -> Bool {
  reply.status() == status and reply.text_at("code") == code
}
