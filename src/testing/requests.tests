// The requests that a group's members make.
import json
import server/scenarios { Reply, TestClient, becomes_true }
import ./samples { Blank, Sweep, example_blanks, example_sweeps, wave, waves_with_peaks }

// ## Writing

const usual_compound: Str = "ferrocene"
const usual_solvent: Str = "acetonitrile"
const usual_date: Str = "2027-02-26"

// Returns the study's path.
pub fn add_study(
  by: TestClient,
  compound: Str = usual_compound,
  solvent: Str = usual_solvent,
  date: Str = usual_date,
) -> Text {
  body = json.object().put("compound", compound).put("solvent", solvent).put("date", date).finish()
  "/studies/{by.post("/studies", body).text_at("id")}"
}

pub fn upload(by: TestClient, study: Str, sweep: Sweep) -> Reply {
  by.post("{study}/sweeps", json.encode(sweep))
}

// Returns the sweep's path.
pub fn add_sweep(by: TestClient, study: Str, sweep: Sweep) -> Text {
  "{study}/sweeps/{upload(by, study, sweep).text_at("id")}"
}

pub fn add_sweeps(by: TestClient, study: Str, sweeps: [Sweep]) -> List<Text> {
  sweeps.map(sweep => add_sweep(by, study, sweep))
}

pub fn upload_blank(by: TestClient, study: Str, blank: Blank) -> Reply {
  by.post("{study}/blanks", json.encode(blank))
}

// Returns the blank's path.
pub fn add_blank(by: TestClient, study: Str, blank: Blank) -> Text {
  "{study}/blanks/{upload_blank(by, study, blank).text_at("id")}"
}

pub fn add_blanks(by: TestClient, study: Str, blanks: [Blank]) -> List<Text> {
  blanks.map(blank => add_blank(by, study, blank))
}

// Adds a study that has these sweeps and no blanks, and returns its path.
pub fn add_study_of(
  by: TestClient,
  sweeps: [Sweep],
  compound: Str = usual_compound,
  solvent: Str = usual_solvent,
  date: Str = usual_date,
) -> Text {
  study = add_study(by, compound, solvent, date)
  _ = add_sweeps(by, study, sweeps)
  study
}

// Its correlation is 0.9934, and its slope is that of `waves()`.
pub fn add_scattered_study(by: TestClient) -> Text {
  add_study_of(by, [wave(0.1, gain: 0.94), wave(0.4, gain: 1.07), wave(0.9, gain: 0.98)])
}

// The paths of a study, and of its sweeps and blanks.
pub data Paths { study: Text, sweeps: List<Text>, blanks: List<Text> }

// The sweeps go first. With no curves given, this is README.md's example.
pub fn add_study_with_blanks(
  by: TestClient,
  sweeps: [Sweep] = example_sweeps(),
  blanks: [Blank] = example_blanks(),
) -> Paths {
  require not blanks.is_empty()

  study = add_study(by)
  Paths { sweeps: add_sweeps(by, study, sweeps), blanks: add_blanks(by, study, blanks), study }
}

pub fn correct_sweeps(by: TestClient, study: Str, body: Str) -> Reply {
  by.patch("{study}/sweeps", body)
}

// ## Reading

// Waits for the study's result.
pub fn settled(by: TestClient, study: Str) -> Reply {
  expect becomes_true(2m, () => by.get(study).text_at("status") != "pending")
  by.get(study)
}

pub fn result_of(by: TestClient, sweeps: [Sweep]) -> Reply { settled(by, add_study_of(by, sweeps)) }

// The result of two waves and this sweep. With 87 µA at 0.9 V/s, that's 2.378e-5 cm²/s.
pub fn result_with_third(by: TestClient, third: Sweep) -> Reply {
  result_of(by, waves_with_peaks([0.1, 0.4], [29.0, 58.0]) + [third])
}

// Returns a field of each sweep's peaks, from the slowest sweep to the fastest.
pub fn peak_fields(by: TestClient, study: Str, field: Str) -> List<Text> {
  listed = by.get("{study}/sweeps")
  List.filled_by(listed.int_at("items.size"), i => listed.json_at("items.{i}.peaks.{field}"))
}

pub fn blank_areas(by: TestClient, study: Str) -> List<F64> {
  page = by.get("{study}/blanks")
  List.filled_by(
    page.int_at("items.size"),
    i => json.decode<F64>(page.json_at("items.{i}.area_cm2")),
  )
}

// All that the sweeps and the blanks show, including their points.
pub fn Paths.curves_shown(self, by: TestClient) -> List<Text> {
  (@sweeps + @blanks).map(path => by.get(path).body)
}

// Returns each page of a list. `path` has to have its `?` already.
pub fn pages(by: TestClient, path: Str, limit: Int = 1) -> List<Reply> {
  var replies = List<Reply>(), after = ""
  loop {
    page = by.get("{path}&limit={limit}&after={after}")
    next = json.parse(page.body).at("next").opt_text()
    replies.push(page)
    after = next else return replies
  }
}

pub fn search_path(filter: Str, sort: Str) -> Text {
  "/studies?filter={filter.percent_encode()}&sort={sort.percent_encode()}"
}

// Returns the compounds that a search finds, reading two to a page.
pub fn found(by: TestClient, filter: Str, sort: Str = "") -> Text {
  pages(by, search_path(filter, sort), limit: 2).flat_map(compounds_on).join(", ")
}

fn compounds_on(page: Reply) -> List<Text> {
  List.filled_by(page.int_at("items.size"), i => page.text_at("items.{i}.compound"))
}
