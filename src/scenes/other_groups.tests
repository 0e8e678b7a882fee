// What one group can tell of another, and how long it has to wait for it.
import json
import tasks
import uuid
import server/scenarios { Reply, TestClient, checkpoint, set_peer, wait }
import server/two_worlds
import ../main { with_server }
import ../testing/clients { add_group, add_member, new_lead }
import ../testing/direct_sql { broken_rule, postpone_new_jobs }
import ../testing/requests {
  add_blank, add_scattered_study, add_study, add_study_of, add_sweep, correct_sweeps, pages,
  search_path, settled, upload, upload_blank,
}
import ../testing/samples { Blank, Sweep, example_blank, wave, waves }

with main

// Returns the sweep. `two_worlds` tries each word of a scene in each input, so this has few.
fn add_small_study(by: TestClient, area_cm2: F64) -> Reply {
  points: List<(F64, F64)> = [(0.0, 0.0), (1.0, 1.0), (0.0, 0.0)]
  study = add_study(by)
  _ = add_blank(by, study, Blank { scan_rate_v_per_s: 1.0, area_cm2, points })
  sweep = add_sweep(by, study, Sweep { scan_rate_v_per_s: 1.0, area_cm2, points })
  wait(2s)
  by.get(sweep)
}

// This plays the scene with Ann's study and without it. Bo then tries every route, including any
// that's added later, and has to be sent the same bytes in both worlds.
test "no route's reply depends on whether another group has a study" {
  set_time_limit(10m)
  two_worlds.run(with_server, worlds => {
    (ann, bo) = (new_lead("ann"), new_lead("bo"))
    _ = (add_small_study(bo, 1.0), add_study(bo))
    _ = worlds.secretly(owner: ann, outsiders: [bo], () => add_small_study(ann, 2.0))
    worlds.also_get(["/studies?limit=1"])

    // Jobs are looked for at random moments, so one of Bo's could end before a request of his in
    // one world, and after it in the other. How long a study is pending isn't hidden (NOTES.md).
    postpone_new_jobs()
  })
}

// Returns what Bo can learn from searches and refusals. `hers` is the path of Ann's sweep. Each
// page has one item, so that he sees every `next`.
fn snoop(bo: TestClient, his: Str, hers: Str, her_blank: Str) -> List<Text> {
  var replies = [bo.get("/group")] + pages(bo, "{his}/sweeps?") + pages(bo, "{his}/blanks?")
  for sort in ["", "compound", "status,solvent", "-diffusion_cm2_per_s", "-blank_count"] {
    replies.append(pages(bo, search_path("", sort)))
  }

  her_study = hers.cut_text("/sweeps").0
  for filter in [
    `compound = "cobaltocene"`,
    `true or status = "reported"`,
    `not (compound contains "benz")`,
    "id = {json.quote(her_study.trim_prefix("/studies/"))}",
    "electrons > 99999999999",
    "blank_count > 0",
  ] {
    replies.append(pages(bo, search_path(filter, "")))
  }

  for path in [
    copy her_study,
    copy hers,
    hers.replace(her_study, his),
    copy her_blank,
    her_blank.replace(her_study, his),
  ] {
    replies.append([bo.get(path), bo.delete(path)])
  }

  replies.append([bo.get("{her_study}/sweeps"), bo.patch(her_study, `{"electrons":0}`)])
  replies.push(bo.get("{her_study}/blanks"))
  for study in [her_study, his] {
    replies.push(upload_blank(bo, study, Blank { ..example_blank(1.0), area_cm2: 0.02 }))
    replies.push(upload(bo, study, Sweep { ..wave(0.2), area_cm2: 0.02 }))
    replies.push(upload(bo, study, Sweep { ..wave(0.2), points: [] }))
    for body in [`{}`, `{"area_cm2":0}`] { replies.push(correct_sweeps(bo, study, body)) }
  }

  replies.map(reply => "{reply.status()} {reply.body}")
}

test "Bo's lists, pages and refusals stay the same, whatever another group does" {
  with_server(() => {
    (ann, bo) = (new_lead("ann"), new_lead("bo"))
    his = add_scattered_study(bo)
    _ = settled(bo, add_study_of(bo, waves(0.5), "benzoquinone", date: "2027-01-10"))
    hers = add_study(ann, "viologen")
    her_sweep = add_sweep(ann, hers, Sweep { ..wave(0.2), area_cm2: 0.02 })
    her_blank = add_blank(ann, hers, Blank { ..example_blank(1.0), area_cm2: 0.02 })
    before = snoop(bo, his, her_sweep, her_blank)

    // These sort before, between and after his, by name, by date and by coefficient.
    _ = settled(ann, add_study_of(ann, waves(0.1), "anthracene", date: "2027-01-01"))
    _ = settled(ann, add_study_of(ann, waves(0.7), "cobaltocene", date: "2027-01-15"))
    _ = settled(ann, add_study_of(ann, waves(2.0), "TEMPO", date: "2027-02-28"))
    expect snoop(bo, his, her_sweep, her_blank) == before

    // He's still judged by his own threshold, when it's done again.
    expect ann.patch("/group", `{"correlation_threshold":0.9999}`).status() == 200
    expect snoop(bo, his, her_sweep, her_blank) == before
    expect bo.patch("/group", `{"correlation_threshold":0.99}`).status() == 200
    wait(5s)
    expect snoop(bo, his, her_sweep, her_blank) == before

    // So nothing above told him that these ever existed.
    expect ann.delete(her_sweep).status() == 204 and ann.delete(her_blank).status() == 204
    expect snoop(bo, his, her_sweep, her_blank) == before
    expect ann.delete(hers).status() == 204
    expect snoop(bo, his, her_sweep, her_blank) == before
  })
}

test "another group's `next` or idempotency key brings nothing of theirs" {
  with_server(() => {
    (ann, bo) = (new_lead("ann"), new_lead("bo"))
    for date in ["2027-01-01", "2027-01-02"] { _ = add_study(ann, "hers", date: date) }
    _ = add_study(bo, "his", date: "2026-01-01")
    page = bo.get("/studies?after={ann.get("/studies?limit=1").text_at("next")}")
    expect page.int_at("items.size") == 1 and page.text_at("items.0.compound") == "his"

    hers = add_study(ann.with_header("idempotency-key", "k"))
    his = add_study(bo.with_header("idempotency-key", "k"))
    expect his != hers and bo.get(his).status() == 200
  })
}

test "the id on a failed request doesn't count other groups' requests" {
  with_server(() => {
    bo = new_lead("bo")
    study = add_study(bo)
    expect broken_rule(["update study set temperature_k = 1e6"]) == ""  // It can't be read now.
    since = checkpoint()
    failed = bo.get(study)
    expect failed.status() == 500 and uuid.parse(failed.header("x-request-id")) is not none
    expect since.was_logged(failed.header("x-request-id"))

    set_peer("sql", :down)
    refused = bo.get("/group")
    expect refused.status() == 503 and uuid.parse(refused.header("x-request-id")) is not none
  })
}

// A write holds one of the database's connections while it waits for its group's lock.
test "another group doesn't wait for a whole class's uploads" {
  with_server(() => {
    (group, bo) = (add_group("Volta"), new_lead("bo"))
    class = List.filled_by(80, i => add_member(group, "student {i}", "student").client)
    (theirs, his) = (add_study(class[0]), add_study(bo))
    began = Clock.monotonic()
    (their_ends, his_end) = tasks.all(
      () => tasks.map(class, student => {
        expect upload(student, theirs, wave(0.1)).status() == 201
        Clock.monotonic() - began
      }),
      () => {
        wait(200ms)
        expect upload(bo, his, wave(0.1)).status() == 201
        Clock.monotonic() - began
      },
    )

    expect their_ends.count(end => end < his_end) < class.size / 4
  })
}
