// A scene runs the real server beside its own database, on a simulated network and clock. This file
// starts one, and has those that try every route. The others are in scenes/, by subject.
import json
import sql
import tasks
import uuid
import server/access_test { Customer }
import server/db { Schema }
import server/request_search
import server/scenarios { Reply, TestClient, becomes_true, checkpoint, kill, set_peer, start, wait }
import server/test_db
import server/two_worlds
import ./testing/checks { has_coefficient, has_failed, has_setup, is_pending, with_new_area }
import ./testing/clients { add_group, add_member, admin, new_lead }
import ./testing/direct_sql { broken_rule, postpone_new_jobs }
import ./testing/requests {
  Paths, add_blank, add_blanks, add_scattered_study, add_study, add_study_of, add_study_with_blanks,
  add_sweep, blank_areas, correct_sweeps, found, pages, search_path, settled, upload, upload_blank,
}
import ./testing/samples {
  Blank, Sweep, example_blank, example_blanks, example_sweep, example_sweeps, wave, waves,
}

with main

pub fn with_server(scene: fn()) { test_db.run(main, database.Migrations.steps, scene) }

// The database has only this many of its steps, and these rows. The server runs the other steps.
pub fn with_upgraded_server(step_count: Int, inserts: [Sql], scene: fn()) {
  test_db.run(main, database.Migrations.steps[..step_count], inserts: inserts, scene)
}

// ## Races and faults

test "a result is right after sweeps and changes of blanks race with each other and the jobs" {
  set_time_limit(3m)
  with_server(() => {
    group = add_group("Volta")
    (ann, bo) = (add_member(group, "ann", "lead").client, add_member(group, "bo", "student").client)
    wrong = Blank { ..example_blank(3.0), scan_rate_v_per_s: 0.1 }
    Paths { study, blanks, .. } = add_study_with_blanks(ann, example_sweeps()[..2], [wrong])
    since = checkpoint()
    statuses = simulate(only: [], () => tasks.map_index(4, i => match i {
      0 => upload(ann, study, example_sweep(3.0)).status()
      1 => upload_blank(bo, study, example_blank(3.0)).status()
      2 => upload_blank(ann, study, example_blank(2.0)).status()
      else => {
        expect bo.delete(blanks[0]).status() == 204
        upload_blank(bo, study, example_blank(1.0)).status()
      }
    }))

    expect statuses == [201, 201, 201, 201]
    expect has_coefficient(settled(ann, study), 2.378e-5)
    expect not since.was_logged("broke the rule") and not since.was_logged("find_peaks failed")
  })
}

test "whatever fails as a blank is added and subtracted, the study ends with the right result" {
  set_time_limit(5m)
  with_server(() => {
    ann = new_lead("ann")
    study = add_study_with_blanks(ann, blanks: example_blanks()[..2]).study
    retrying = ann.with_header("idempotency-key", "k")
    expect has_failed(settled(ann, study), ["blanks"])
    simulate(() => {
      _ = upload_blank(retrying, study, example_blank(3.0))
      wait(1s)
    })

    expect becomes_true(
      2m,
      () => upload_blank(retrying, study, example_blank(3.0)).end is :status(201),
    )
    expect has_coefficient(settled(ann, study), 2.378e-5)
  })
}

test "corrections that race with each other, uploads and the jobs reach every sweep and blank" {
  set_time_limit(3m)
  with_server(() => {
    group = add_group("Volta")
    (ann, bo) = (add_member(group, "ann", "lead").client, add_member(group, "bo", "student").client)
    (study, since) = (add_study_with_blanks(ann).study, checkpoint())
    statuses = simulate(only: [], () => tasks.map_index(4, i => match i {
      0 => upload(ann, study, example_sweep(3.0)).status()
      1 => correct_sweeps(bo, study, `{"area_cm2":0.14}`).status()
      2 => correct_sweeps(ann, study, `{"concentration_mmol_per_l":2}`).status()
      else => upload_blank(bo, study, example_blank(4.0)).status()
    }))

    // An upload has the old values, so it's corrected with the rest or refused, as it comes.
    expect statuses is [201 | 409, 200, 200, 201 | 409]
    expect ann.get("{study}/sweeps").int_at("items.size") == if statuses[0] == 201 { 4 } else { 3 }
    expect blank_areas(ann, study) == List.filled(if statuses[3] == 201 { 4 } else { 3 }, 0.14)
    expect has_setup(ann, study, 0.14, 2.0)
    expect has_coefficient(settled(ann, study), 2.378e-5 / 16.0)
    expect not since.was_logged("broke the rule")
  })
}

test "whatever fails during a correction, it reaches all of the sweeps and blanks or none" {
  set_time_limit(5m)
  with_server(() => {
    ann = new_lead("ann")
    paths = add_study_with_blanks(ann)
    (study, retrying) = (paths.study, ann.with_header("idempotency-key", "k"))
    expect has_coefficient(settled(ann, study), 2.378e-5)
    before = paths.curves_shown(ann)
    first = simulate(() => {
      reply = correct_sweeps(retrying, study, `{"area_cm2":0.0707}`)
      wait(1s)
      reply
    })

    expect becomes_true(2m, () => ann.get(study).end is :status(200))
    if paths.curves_shown(ann) == before {
      expect first.end is not :status(200) and has_coefficient(ann.get(study), 2.378e-5)
    } else {
      expect paths.curves_shown(ann) == with_new_area(before)
      expect has_coefficient(settled(ann, study), 2.331e-5)
    }

    expect becomes_true(
      2m,
      () => correct_sweeps(retrying, study, `{"area_cm2":0.0707}`).end is :status(200),
    )
    expect has_coefficient(settled(ann, study), 2.331e-5)
    expect paths.curves_shown(ann) == with_new_area(before)
  })
}

test "a result is right after uploads, a deletion and a new threshold race with the jobs" {
  set_time_limit(3m)
  with_server(() => {
    group = add_group("Volta")
    (ann, bo) = (add_member(group, "ann", "lead").client, add_member(group, "bo", "student").client)
    study = add_study(ann)
    outlier = add_sweep(ann, study, wave(0.2, gain: 3.0))
    _ = add_sweep(ann, study, wave(0.1))
    statuses = simulate(only: [], () => tasks.map_index(4, i => match i {
      0 => upload(ann, study, wave(0.4, gain: 1.1)).status()
      1 => upload(bo, study, wave(0.9)).status()
      2 => bo.delete(outlier).status()
      else => ann.patch("/group", `{"correlation_threshold":0.994}`).status()
    }))

    expect statuses == [201, 201, 204, 200]
    judged = settled(ann, study)
    expect has_failed(judged, ["correlation"])
      and judged.json_at("correlation").starts_with("0.9933")
  })
}

test "an accepted sweep is analyzed after a crash, or an outage of the database" {
  with_server(() => {
    ann = new_lead("ann")
    study = add_study_of(ann, waves())
    expect is_pending(ann.get(study))
    if each(true, false) {
      kill()
      start([])
    } else {
      set_peer("sql", :down)
      wait(1m)
      set_peer("sql", :ok)
      wait(1m)
    }

    expect has_coefficient(settled(ann, study), 2.4e-5)
  })
}

test "whatever fails during an upload and its jobs, the study ends with the right result" {
  set_time_limit(5m)
  with_server(() => {
    ann = new_lead("ann")
    study = add_study_of(ann, [wave(0.1), wave(0.4)])
    retrying = ann.with_header("idempotency-key", "k")
    expect has_failed(settled(ann, study), ["scan_rates"])
    simulate(() => {
      _ = upload(retrying, study, wave(0.9))
      wait(1s)
    })

    expect becomes_true(2m, () => upload(retrying, study, wave(0.9)).end is :status(201))
    expect has_coefficient(settled(ann, study), 2.4e-5)
    expect ann.get("{study}/sweeps").int_at("items.size") == 3
  })
}

// ## Requests that wait

// A write holds one of the database's connections while it waits for its group's lock.
test "another group doesn't wait for a whole class's uploads" {
  with_server(() => {
    (group, bo) = (add_group("Volta"), new_lead("bo"))
    class = List.filled_by(80, i => add_member(group, "student {i}", "student").client)
    (theirs, his) = (add_study(class[0]), add_study(bo))
    began = Clock.monotonic()
    (their_ends, his_end) = tasks.all(
      () => tasks.map(class, student => {
        expect upload(student, theirs, wave(0.1)).status() == 201
        Clock.monotonic() - began
      }),
      () => {
        wait(200ms)
        expect upload(bo, his, wave(0.1)).status() == 201
        Clock.monotonic() - began
      },
    )

    expect their_ends.count(end => end < his_end) < class.size / 4
  })
}

// ## What another group can tell

// Returns the sweep. `two_worlds` tries each word of a scene in each input, so this has few.
fn add_small_study(by: TestClient, area_cm2: F64) -> Reply {
  points: List<(F64, F64)> = [(0.0, 0.0), (1.0, 1.0), (0.0, 0.0)]
  study = add_study(by)
  _ = add_blank(by, study, Blank { scan_rate_v_per_s: 1.0, area_cm2, points })
  sweep = add_sweep(by, study, Sweep { scan_rate_v_per_s: 1.0, area_cm2, points })
  wait(2s)
  by.get(sweep)
}

// This plays the scene with Ann's study and without it. Bo then tries every route, including any
// that's added later, and has to be sent the same bytes in both worlds.
test "no route's reply depends on whether another group has a study" {
  set_time_limit(10m)
  two_worlds.run(with_server, worlds => {
    (ann, bo) = (new_lead("ann"), new_lead("bo"))
    _ = (add_small_study(bo, 1.0), add_study(bo))
    _ = worlds.secretly(owner: ann, outsiders: [bo], () => add_small_study(ann, 2.0))
    worlds.also_get(["/studies?limit=1"])

    // Jobs are looked for at random moments, so one of Bo's could end before a request of his in
    // one world, and after it in the other. How long a study is pending isn't hidden (NOTES.md).
    postpone_new_jobs()
  })
}

// Returns what Bo can learn from searches and refusals. `hers` is the path of Ann's sweep. Each
// page has one item, so that he sees every `next`.
fn snoop(bo: TestClient, his: Str, hers: Str, her_blank: Str) -> List<Text> {
  var replies = [bo.get("/group")] + pages(bo, "{his}/sweeps?") + pages(bo, "{his}/blanks?")
  for sort in ["", "compound", "status,solvent", "-diffusion_cm2_per_s", "-blank_count"] {
    replies.append(pages(bo, search_path("", sort)))
  }

  her_study = hers.cut_text("/sweeps").0
  for filter in [
    `compound = "cobaltocene"`,
    `true or status = "reported"`,
    `not (compound contains "benz")`,
    "id = {json.quote(her_study.trim_prefix("/studies/"))}",
    "electrons > 99999999999",
    "blank_count > 0",
  ] {
    replies.append(pages(bo, search_path(filter, "")))
  }

  for path in [
    copy her_study,
    copy hers,
    hers.replace(her_study, his),
    copy her_blank,
    her_blank.replace(her_study, his),
  ] {
    replies.append([bo.get(path), bo.delete(path)])
  }

  replies.append([bo.get("{her_study}/sweeps"), bo.patch(her_study, `{"electrons":0}`)])
  replies.push(bo.get("{her_study}/blanks"))
  for study in [her_study, his] {
    replies.push(upload_blank(bo, study, Blank { ..example_blank(1.0), area_cm2: 0.02 }))
    replies.push(upload(bo, study, Sweep { ..wave(0.2), area_cm2: 0.02 }))
    replies.push(upload(bo, study, Sweep { ..wave(0.2), points: [] }))
    for body in [`{}`, `{"area_cm2":0}`] { replies.push(correct_sweeps(bo, study, body)) }
  }

  replies.map(reply => "{reply.status()} {reply.body}")
}

test "Bo's lists, pages and refusals stay the same, whatever another group does" {
  with_server(() => {
    (ann, bo) = (new_lead("ann"), new_lead("bo"))
    his = add_scattered_study(bo)
    _ = settled(bo, add_study_of(bo, waves(0.5), "benzoquinone", date: "2027-01-10"))
    hers = add_study(ann, "viologen")
    her_sweep = add_sweep(ann, hers, Sweep { ..wave(0.2), area_cm2: 0.02 })
    her_blank = add_blank(ann, hers, Blank { ..example_blank(1.0), area_cm2: 0.02 })
    before = snoop(bo, his, her_sweep, her_blank)

    // These sort before, between and after his, by name, by date and by coefficient.
    _ = settled(ann, add_study_of(ann, waves(0.1), "anthracene", date: "2027-01-01"))
    _ = settled(ann, add_study_of(ann, waves(0.7), "cobaltocene", date: "2027-01-15"))
    _ = settled(ann, add_study_of(ann, waves(2.0), "TEMPO", date: "2027-02-28"))
    expect snoop(bo, his, her_sweep, her_blank) == before

    // He's still judged by his own threshold, when it's done again.
    expect ann.patch("/group", `{"correlation_threshold":0.9999}`).status() == 200
    expect snoop(bo, his, her_sweep, her_blank) == before
    expect bo.patch("/group", `{"correlation_threshold":0.99}`).status() == 200
    wait(5s)
    expect snoop(bo, his, her_sweep, her_blank) == before

    // So nothing above told him that these ever existed.
    expect ann.delete(her_sweep).status() == 204 and ann.delete(her_blank).status() == 204
    expect snoop(bo, his, her_sweep, her_blank) == before
    expect ann.delete(hers).status() == 204
    expect snoop(bo, his, her_sweep, her_blank) == before
  })
}

test "another group's `next` or idempotency key brings nothing of theirs" {
  with_server(() => {
    (ann, bo) = (new_lead("ann"), new_lead("bo"))
    for date in ["2027-01-01", "2027-01-02"] { _ = add_study(ann, "hers", date: date) }
    _ = add_study(bo, "his", date: "2026-01-01")
    page = bo.get("/studies?after={ann.get("/studies?limit=1").text_at("next")}")
    expect page.int_at("items.size") == 1 and page.text_at("items.0.compound") == "his"

    hers = add_study(ann.with_header("idempotency-key", "k"))
    his = add_study(bo.with_header("idempotency-key", "k"))
    expect his != hers and bo.get(his).status() == 200
  })
}

test "the id on a failed request doesn't count other groups' requests" {
  with_server(() => {
    bo = new_lead("bo")
    study = add_study(bo)
    expect broken_rule(["update study set temperature_k = 1e6"]) == ""  // It can't be read now.
    since = checkpoint()
    failed = bo.get(study)
    expect failed.status() == 500 and uuid.parse(failed.header("x-request-id")) is not none
    expect since.was_logged(failed.header("x-request-id"))

    set_peer("sql", :down)
    refused = bo.get("/group")
    expect refused.status() == 503 and uuid.parse(refused.header("x-request-id")) is not none
  })
}

// ## Every route

fn set_up_group(name: Str) -> Customer {
  group = add_group(name)
  lead = add_member(group, "{name} lead", "lead").client
  student = add_member(group, "{name} student", "student").client
  leaver = add_member(group, "{name} leaver", "lead")
  for _ in 0..2 {
    sweeps = [wave(0.1), wave(0.2), wave(0.5)]
    _ = add_study_of(student, sweeps, "{name} compound", "{name} solvent")
  }

  with_blanks = add_study_of(student, [wave(0.1)], "{name} corrected")
  _ = add_blanks(student, with_blanks, example_blanks()[..2])

  expect found(student, `solvent contains "solvent"`, "-compound").contains(name)
  Customer {
    people: [lead, student],
    refused: [(student, "PATCH /group")],
    leavers: [(leaver.client, admin().new_request("DELETE", "/members/{leaver.id}", ""))],
  }
}

// This finds each route by itself, and fails if one group can see or change another's data.
test "each route keeps groups apart" {
  set_time_limit(5m)
  access_test.run(with_server, set_up_group, [:untested("/groups/*"), :untested("/members/*")])
}

// The database refuses a route that breaks one of its rules with a 500, which this looks for.
test "no sequence of members' requests breaks a rule, panics or gets a 500" (
  seed: request_search.Seed,
) {
  set_time_limit(10m)
  admin_routes = [
    "POST /groups",
    "POST /groups/:group_id/members",
    "POST /members/:id/token",
    "DELETE /members/:id",
  ]
  request_search.run(with_server, seed, set_up_group, except: admin_routes, requests: 100)
}
