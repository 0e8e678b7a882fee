// What the scenes expect of replies.
import json
import server/scenarios { Reply, TestClient }

// Whether a number in the reply is within a millionth of what's expected.
pub fn is_near(reply: Reply, path: Str, expected: F64) -> Bool {
  reply.json_at(path).to_float() is some(found) and (found / expected - 1.0).abs() < 1e-6
}

// Whether a sweep's corrected points are these, which are in microamperes.
pub fn has_corrected_points(sweep: Reply, expected: [(F64, F64)]) -> Bool {
  points = json.try_decode<List<(F64, F64)>>(sweep.json_at("corrected_points")) else return false
  points.map(((potential, current)) => (potential, (current * 1e15).round() / 1e9)) == expected
}

pub fn has_blank(sweep: Reply, blank_path: Str) -> Bool {
  blank_path.ends_with("/blanks/{sweep.text_at("blank_id")}")
}

pub fn has_coefficient(study: Reply, expected: F64) -> Bool {
  study.text_at("status") == "reported"
    and study.json_at("failed_tests") == "[]"
    and study.json_at("diffusion_cm2_per_s").to_float() is some(found)
    and (found / expected - 1.0).abs() < 0.001
}

pub fn has_failed(study: Reply, tests: [Text]) -> Bool {
  study.text_at("status") == "failed"
    and study.json_at("failed_tests") == json.encode(tests)
    and study.json_at("diffusion_cm2_per_s") == "null"
}

pub fn is_pending(study: Reply) -> Bool {
  study.text_at("status") == "pending" and study.json_at("diffusion_cm2_per_s") == "null"
}

pub fn refuses_field(reply: Reply, name: Str) -> Bool {
  reply.status() == 400
    and reply.text_at("error").starts_with(name)
    and reply.text_at("field") == name
}

pub fn is_refused(reply: Reply, status: Int, code: Str) -> Bool {
  reply.status() == status and reply.text_at("code") == code
}

// Whether the study has sweeps, and each shows this area and concentration.
pub fn has_setup(by: TestClient, study: Str, area_cm2: F64, concentration_mmol_per_l: F64) -> Bool {
  page = by.get("{study}/sweeps")
  count = page.int_at("items.size")
  setups = List.filled_by(
    count,
    i => (
      page.json_at("items.{i}.area_cm2").to_float(),
      page.json_at("items.{i}.concentration_mmol_per_l").to_float(),
    ),
  )

  count > 0 and setups.all(setup => setup == (some(area_cm2), some(concentration_mmol_per_l)))
}

pub fn with_new_area(shown: [Text]) -> List<Text> {
  shown.map(body => body.replace(`"area_cm2":0.07,`, `"area_cm2":0.0707,`))
}
