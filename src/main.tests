// A scene runs the real server beside its own database, on a simulated network and clock. This file
// starts one, and has those that try every route. The others are in scenes/, by subject.
import json
import sql
import tasks
import unicode
import uuid
import server/access_test { Customer }
import server/db { Schema }
import server/request_search
import server/scenarios {
  Reply, TestClient, becomes_true, checkpoint, fill_in_path, kill, served_routes, set_peer, start,
  wait,
}
import server/test_db
import server/two_worlds
import ./analysis
import ./testing/checks {
  has_coefficient, has_failed, has_setup, is_pending, refuses_field, with_new_area,
}
import ./testing/clients { add_group, add_member, admin, new_lead }
import ./testing/direct_sql { broken_rule, postpone_new_jobs }
import ./testing/requests {
  Paths, add_blank, add_blanks, add_scattered_study, add_study, add_study_of, add_study_with_blanks,
  add_sweep, blank_areas, correct_sweeps, found, pages, search_path, settled, upload, upload_blank,
}
import ./testing/samples {
  Blank, Sweep, example_blank, example_blanks, example_sweep, example_sweeps, wave, waves,
  waves_with_peaks,
}

with main

pub fn with_server(scene: fn()) { test_db.run(main, database.Migrations.steps, scene) }

// The database has only this many of its steps, and these rows. The server runs the other steps.
pub fn with_upgraded_server(step_count: Int, inserts: [Sql], scene: fn()) {
  test_db.run(main, database.Migrations.steps[..step_count], inserts: inserts, scene)
}

// ## Races and faults

test "a result is right after sweeps and changes of blanks race with each other and the jobs" {
  set_time_limit(3m)
  with_server(() => {
    group = add_group("Volta")
    (ann, bo) = (add_member(group, "ann", "lead").client, add_member(group, "bo", "student").client)
    wrong = Blank { ..example_blank(3.0), scan_rate_v_per_s: 0.1 }
    Paths { study, blanks, .. } = add_study_with_blanks(ann, example_sweeps()[..2], [wrong])
    since = checkpoint()
    statuses = simulate(only: [], () => tasks.map_index(4, i => match i {
      0 => upload(ann, study, example_sweep(3.0)).status()
      1 => upload_blank(bo, study, example_blank(3.0)).status()
      2 => upload_blank(ann, study, example_blank(2.0)).status()
      else => {
        expect bo.delete(blanks[0]).status() == 204
        upload_blank(bo, study, example_blank(1.0)).status()
      }
    }))

    expect statuses == [201, 201, 201, 201]
    expect has_coefficient(settled(ann, study), 2.378e-5)
    expect not since.was_logged("broke the rule") and not since.was_logged("find_peaks failed")
  })
}

test "whatever fails as a blank is added and subtracted, the study ends with the right result" {
  set_time_limit(5m)
  with_server(() => {
    ann = new_lead("ann")
    study = add_study_with_blanks(ann, blanks: example_blanks()[..2]).study
    retrying = ann.with_header("idempotency-key", "k")
    expect has_failed(settled(ann, study), ["blanks"])
    simulate(() => {
      _ = upload_blank(retrying, study, example_blank(3.0))
      wait(1s)
    })

    expect becomes_true(
      2m,
      () => upload_blank(retrying, study, example_blank(3.0)).end is :status(201),
    )
    expect has_coefficient(settled(ann, study), 2.378e-5)
  })
}

test "corrections that race with each other, uploads and the jobs reach every sweep and blank" {
  set_time_limit(3m)
  with_server(() => {
    group = add_group("Volta")
    (ann, bo) = (add_member(group, "ann", "lead").client, add_member(group, "bo", "student").client)
    (study, since) = (add_study_with_blanks(ann).study, checkpoint())
    statuses = simulate(only: [], () => tasks.map_index(4, i => match i {
      0 => upload(ann, study, example_sweep(3.0)).status()
      1 => correct_sweeps(bo, study, `{"area_cm2":0.14}`).status()
      2 => correct_sweeps(ann, study, `{"concentration_mmol_per_l":2}`).status()
      else => upload_blank(bo, study, example_blank(4.0)).status()
    }))

    // An upload has the old values, so it's corrected with the rest or refused, as it comes.
    expect statuses is [201 | 409, 200, 200, 201 | 409]
    expect ann.get("{study}/sweeps").int_at("items.size") == if statuses[0] == 201 { 4 } else { 3 }
    expect blank_areas(ann, study) == List.filled(if statuses[3] == 201 { 4 } else { 3 }, 0.14)
    expect has_setup(ann, study, 0.14, 2.0)
    expect has_coefficient(settled(ann, study), 2.378e-5 / 16.0)
    expect not since.was_logged("broke the rule")
  })
}

test "whatever fails during a correction, it reaches all of the sweeps and blanks or none" {
  set_time_limit(5m)
  with_server(() => {
    ann = new_lead("ann")
    paths = add_study_with_blanks(ann)
    (study, retrying) = (paths.study, ann.with_header("idempotency-key", "k"))
    expect has_coefficient(settled(ann, study), 2.378e-5)
    before = paths.curves_shown(ann)
    first = simulate(() => {
      reply = correct_sweeps(retrying, study, `{"area_cm2":0.0707}`)
      wait(1s)
      reply
    })

    expect becomes_true(2m, () => ann.get(study).end is :status(200))
    if paths.curves_shown(ann) == before {
      expect first.end is not :status(200) and has_coefficient(ann.get(study), 2.378e-5)
    } else {
      expect paths.curves_shown(ann) == with_new_area(before)
      expect has_coefficient(settled(ann, study), 2.331e-5)
    }

    expect becomes_true(
      2m,
      () => correct_sweeps(retrying, study, `{"area_cm2":0.0707}`).end is :status(200),
    )
    expect has_coefficient(settled(ann, study), 2.331e-5)
    expect paths.curves_shown(ann) == with_new_area(before)
  })
}

test "a result is right after uploads, a deletion and a new threshold race with the jobs" {
  set_time_limit(3m)
  with_server(() => {
    group = add_group("Volta")
    (ann, bo) = (add_member(group, "ann", "lead").client, add_member(group, "bo", "student").client)
    study = add_study(ann)
    outlier = add_sweep(ann, study, wave(0.2, gain: 3.0))
    _ = add_sweep(ann, study, wave(0.1))
    statuses = simulate(only: [], () => tasks.map_index(4, i => match i {
      0 => upload(ann, study, wave(0.4, gain: 1.1)).status()
      1 => upload(bo, study, wave(0.9)).status()
      2 => bo.delete(outlier).status()
      else => ann.patch("/group", `{"correlation_threshold":0.994}`).status()
    }))

    expect statuses == [201, 201, 204, 200]
    judged = settled(ann, study)
    expect has_failed(judged, ["correlation"])
      and judged.json_at("correlation").starts_with("0.9933")
  })
}

test "an accepted sweep is analyzed after a crash, or an outage of the database" {
  with_server(() => {
    ann = new_lead("ann")
    study = add_study_of(ann, waves())
    expect is_pending(ann.get(study))
    if each(true, false) {
      kill()
      start([])
    } else {
      set_peer("sql", :down)
      wait(1m)
      set_peer("sql", :ok)
      wait(1m)
    }

    expect has_coefficient(settled(ann, study), 2.4e-5)
  })
}

test "whatever fails during an upload and its jobs, the study ends with the right result" {
  set_time_limit(5m)
  with_server(() => {
    ann = new_lead("ann")
    study = add_study_of(ann, [wave(0.1), wave(0.4)])
    retrying = ann.with_header("idempotency-key", "k")
    expect has_failed(settled(ann, study), ["scan_rates"])
    simulate(() => {
      _ = upload(retrying, study, wave(0.9))
      wait(1s)
    })

    expect becomes_true(2m, () => upload(retrying, study, wave(0.9)).end is :status(201))
    expect has_coefficient(settled(ann, study), 2.4e-5)
    expect ann.get("{study}/sweeps").int_at("items.size") == 3
  })
}

// ## Requests that wait

// A write holds one of the database's connections while it waits for its group's lock.
test "another group doesn't wait for a whole class's uploads" {
  with_server(() => {
    (group, bo) = (add_group("Volta"), new_lead("bo"))
    class = List.filled_by(80, i => add_member(group, "student {i}", "student").client)
    (theirs, his) = (add_study(class[0]), add_study(bo))
    began = Clock.monotonic()
    (their_ends, his_end) = tasks.all(
      () => tasks.map(class, student => {
        expect upload(student, theirs, wave(0.1)).status() == 201
        Clock.monotonic() - began
      }),
      () => {
        wait(200ms)
        expect upload(bo, his, wave(0.1)).status() == 201
        Clock.monotonic() - began
      },
    )

    expect their_ends.count(end => end < his_end) < class.size / 4
  })
}

// ## Search

test "members search and sort by compound, solvent, date and result" {
  with_server(() => {
    (ann, bo) = (new_lead("ann"), new_lead("bo"))
    _ = add_study(bo, "bo's ferrocene")
    for (compound, solvent, date, gain) in [
      ("Ferrocene", "MeCN", "2027-01-10", 1.0),
      ("ferricyanide", "water", "2026-11-02", 0.5),
      ("α-Tocopherol", "mecn", "2027-02-01", 0.8),
      ("Quinone", "DMF", "2026-12-24", 0.0),
    ] {
      _ = settled(ann, add_study_of(ann, waves(gain), compound, solvent, date))
    }

    for (filter, sort, compounds) in [
      ("", "", "α-Tocopherol, Ferrocene, Quinone, ferricyanide"),
      ("", "compound", "ferricyanide, Ferrocene, Quinone, α-Tocopherol"),
      ("", "solvent,-date", "Quinone, α-Tocopherol, Ferrocene, ferricyanide"),
      ("", "diffusion_cm2_per_s", "ferricyanide, α-Tocopherol, Ferrocene, Quinone"),
      ("", "-diffusion_cm2_per_s", "Ferrocene, α-Tocopherol, ferricyanide, Quinone"),
      (`compound contains "FERR"`, "date", "ferricyanide, Ferrocene"),
      (`compound starts_with "Α-toco"`, "", "α-Tocopherol"),
      (`compound contains "%"`, "", ""),
      (`solvent = "MECN"`, "", "α-Tocopherol, Ferrocene"),
      (`solvent in ("Water", "dmf")`, "", "Quinone, ferricyanide"),
      ("date >= 2026-12-24 and date < 2027-02-01", "", "Ferrocene, Quinone"),
      (`status = "reported" and diffusion_cm2_per_s < 2e-5`, "", "α-Tocopherol, ferricyanide"),
      (`failed_tests contains "peak_current_ratio"`, "", "Quinone"),
    ] {
      expect found(ann, filter, sort) == compounds
    }

    expect found(bo, `true or solvent = "water"`) == "bo's ferrocene"
  })
}

test "a space at the end of a search's text counts" {
  with_server(() => {
    ann = new_lead("ann")
    _ = add_study(ann, "methyl viologen", "50% ethanol")
    _ = add_study(ann, "methylene blue", "methanol")
    expect found(ann, `compound starts_with "methyl "`) == "methyl viologen"
    expect found(ann, `solvent contains " ethanol"`) == "methyl viologen"
  })
}

test "spaces are ignored around a whole name, on either side of a comparison, but not in a pattern" {
  with_server(() => {
    ann = new_lead("ann")
    for name in ["first", "second", "third"] { _ = add_study(ann, name) }
    for (filter, compounds) in [
      (`compound >= " second "`, "second, third"),
      (`" First " = compound`, "first"),
      (`compound like "SEC%"`, "second"),
      (`compound like " sec%"`, ""),
    ] {
      expect found(ann, filter, "compound") == compounds
    }
  })
}

// Every text of up to three of these characters.
fn short_texts() -> List<Text> {
  parts: List<Text> = ["", "a", "É", " "]
  Set.of(parts.flat_map(a => parts.flat_map(b => parts.map(c => a + b + c)))).keys()
}

test "a search for any short text finds the names that a plain comparison does" {
  with_server(() => {
    ann = new_lead("ann")
    names: List<Text> = [" A ", "a A", "a é", "aé", "É", "é A", "éa"]  // in the order of their keys
    for name in names { _ = add_study(ann, name) }
    for text in short_texts() {
      (quoted, part) = (json.quote(text), unicode.lower(text))
      for comparison in ["contains", "starts_with", "=", "in"] {
        expected = names.filter(name => {
          whole = unicode.lower(name.trim())
          match comparison {
            "contains" => whole.contains(part)
            "starts_with" => whole.starts_with(part)
            else => whole == part.trim()
          }
        })

        // The comparison is nested, as a longer filter's would be.
        value = if comparison == "in" { "({quoted})" } else { copy quoted }
        expect found(ann, "not (false or not compound {comparison} {value})", "compound")
          == expected.join(", ")
      }
    }
  })
}

test "a search for studies whose failed tests equal a test's name is refused" {
  with_server(() => {
    ann = new_lead("ann")
    expect has_failed(settled(ann, add_study(ann)), ["scan_rates"])
    expect ann.get(search_path(`failed_tests = "scan_rates"`, "")).status() == 400
  })
}

// Whether the search gets a 400 that quotes the word, and lists those that are allowed.
fn refuses_word(by: TestClient, filter: Str, word: Str, allowed: [Text]) -> Bool {
  reply = by.get(search_path(filter, ""))
  reply.status() == 400
    and reply.text_at("error").contains(`"` + word + `"`)
    and reply.text_at("error").ends_with(allowed.join(", "))
}

const status_names: List<Text> = ["pending", "reported", "failed"]

const test_names: List<Text> = [
  "scan_rates", "correlation", "proportionality", "peak_separation", "peak_current_ratio",
  "same_couple", "coefficient_size", "blanks",
]

test "a search for a misspelt status or test is refused, and told the right words" {
  with_server(() => {
    ann = new_lead("ann")
    for (filter, word) in [
      (`status = "Reported"`, "Reported"),
      (`status != "faild"`, "faild"),
      (`"faild" = status`, "faild"),
      (`status in ("failed", "pendng")`, "pendng"),
    ] {
      expect refuses_word(ann, filter, word, status_names)
    }

    for (filter, word) in [
      (`failed_tests contains "ratio"`, "ratio"),
      (`solvent = "mecn" or not failed_tests contains "corelation"`, "corelation"),
    ] {
      expect refuses_word(ann, filter, word, test_names)
    }
  })
}

test "a filter that has two mistakes is refused for the earlier one" {
  with_server(() => {
    ann = new_lead("ann")
    for (filter, why) in [
      (
        `status = "faild" and failed_tests = "blanks"`,
        `"faild" isn't a status, so use one of pending, reported, failed`,
      ),
      (
        `failed_tests = "blanks" and status = "faild"`,
        `failed_tests is a list, so write failed_tests contains "correlation"`,
      ),
    ] {
      refused = ann.get(search_path(filter, ""))
      expect refused.status() == 400 and refused.text_at("error") == why
    }
  })
}

test "a search for a whole status or test finds its studies, and other searches take any word" {
  with_server(() => {
    ann = new_lead("ann")
    for (name, sweeps) in [
      ("first", waves_with_peaks([0.01, 0.04, 1.0], [9.0, 18.0, 90.0])),
      ("second", waves_with_peaks([0.01, 0.04, 1.0], [9.0, 18.0, 117.0])),
      ("third", waves_with_peaks([0.01, 0.04, 0.09, 1.0], [9.0, 21.0, 27.0, 90.0])),
    ] {
      _ = settled(ann, add_study_of(ann, sweeps, name))
    }

    for (filter, compounds) in [
      (`failed_tests contains "proportionality"`, "second, third"),
      (`status = " failed "`, "second, third"),
      (`status starts_with "rep"`, "first"),
      (`failed_tests contains "peak_separation"`, ""),
      (`compound = "faild"`, ""),
      (`status contains "AIL"`, "second, third"),
      (`status like "rep%"`, "first"),
      (`status > "g"`, "first"),
      (`status != null and status != compound`, "first, second, third"),
    ] {
      expect found(ann, filter, "compound") == compounds
    }
  })
}

// Each of the program's statuses and tests, some slips in typing it, and some odd texts.
fn search_words() -> List<Text> {
  names = fitting.Status.all.map(status => "{status}") + analysis.Test.all.map(test => "{test}")
  odd: List<Text> = [
    "",
    " ",
    "%",
    "[]",
    `","`,
    `a\b`,
    "é\n",
    "\{word}",
    "\{allowed}",
    "x".repeat(2000),
  ]
  odd + names.flat_map(name => [
    copy name,
    " {name} ",
    name.upper_ascii(),
    name + "s",
    copy name[1..],
    copy name[..name.size - 1],
  ])
}

// The condition by itself, and in each way that a longer filter can hold it.
fn placements(condition: Str) -> List<Text> {
  [
    "{condition}",
    "true or {condition}",
    "not ({condition}) and false",
    "electrons = 1 and (false or not (true and {condition}))",
  ]
}

test "a search is answered just when each status or test that it names exists" {
  with_server(() => {
    ann = new_lead("ann")
    for word in search_words() {
      text = `"` + word.replace(`\`, `\\`).replace(`"`, `\"`) + `"`
      for (conditions, meant, allowed) in [
        (
          [
            "status = {text}",
            "status != {text}",
            "{text} = status",
            "{text} != status",
            "status in ({text}, 'failed')",
            "status not in ('failed', {text})",
          ][..],
          word.trim(),
          status_names,
        ),
        (
          ["failed_tests contains {text}", "failed_tests not contains {text}"][..],
          word,
          test_names,
        ),
      ] {
        for filter in conditions.flat_map(placements) {
          expect if allowed.has(meant) {
            ann.get(search_path(filter, "")).status() == 200
          } else {
            refuses_word(ann, filter, meant, allowed)
          }
        }
      }
    }
  })
}

// The failed tests are searched as one text, so such a name would find the other's studies too.
test "no test's name is part of another's" {
  for test in analysis.Test.all {
    expect analysis.Test.all.count(other => other.name.contains(test.name)) == 1
  }
}

// This goes by the fields that a study shows, so it covers any that's added later.
test "a search by any value that a study shows either finds it or is refused" {
  with_server(() => {
    ann = new_lead("ann")
    _ = add_study(ann, "empty")
    _ = settled(ann, add_study_of(ann, waves(), "reported", date: "2027-01-10"))
    for study in json.parse(ann.get("/studies").body).at("items").items() {
      name = study.at("compound").text()
      this = "compound = {json.quote(name)}"
      for entry in study.entries() {
        (field, value) = (entry.name, entry.value)
        if value.as_list() is some(items) {
          for item in items {
            expect found(ann, "{this} and {field} contains {item.json()}") == name
            for wrong in [
              "{field} = {item.json()}",
              "{field} != {item.json()}",
              "{field} in ({item.json()})",
              "{field} starts_with {item.json()}",
              "{item.json()} = {field}",
              "{field} = null",
            ] {
              expect ann.get(search_path("{this} and {wrong}", "")).status() == 400
            }
          }
        } else {
          written = if field == "date" { value.text() } else { value.json() }
          expect found(ann, "{this} and {field} = {written}") == name
          expect found(ann, "{this} and {field} != {written}") == ""
        }
      }
    }
  })
}

test "a search follows a corrected name, and refuses what it can't understand" {
  with_server(() => {
    ann = new_lead("ann")
    expect ann.patch(add_study(ann), `{"compound":"TEMPO","solvent":"DCM"}`).status() == 200
    expect found(ann, `compound = "tempo" and solvent = "dcm"`) == "TEMPO"
    for (filter, sort) in [
      ("compound =", ""),
      ("group_id != null", ""),
      (`date > "soon"`, ""),
      ("", "fit_due_at"),
    ] {
      expect ann.get(search_path(filter, sort)).status() == 400
    }
  })
}

test "a search by a query parameter that the list doesn't take is refused" {
  with_server(() => {
    ann = new_lead("ann")
    study = add_study(ann)
    expect refuses_field(ann.get("/studies?compound=nothing"), "compound")
    expect refuses_field(ann.get("{study}/sweeps?filter=x"), "filter")
  })
}

test "a page's limit is from 1 to 100" {
  with_server(() => {
    ann = new_lead("ann")
    expect ann.get("/studies?limit=100").status() == 200
    for limit in [0, 101] {
      expect refuses_field(ann.get("/studies?limit={limit}"), "limit")
    }
  })
}

// This finds the lists by their replies, so it covers any that's added later.
test "every list refuses just the query parameters that it doesn't take" {
  with_server(() => {
    group = add_group("Volta")
    ann = add_member(group, "ann", "lead").client
    study = add_study(ann).trim_prefix("/studies/")
    var lists = 0
    for (method, pattern) in served_routes() {
      (by, id) = if pattern.starts_with("/groups") { (admin(), group) } else { (ann, study) }
      path = fill_in_path(pattern, [id])[0]
      if method != "GET" or not by.get(path).body.starts_with(`{"items":`) { continue }

      lists += 1
      taken: List<Text> = if pattern == "/studies" {
        ["limit", "after", "filter", "sort"]
      } else {
        ["limit", "after"]
      }

      for name in ["after", "filter", "sort", "compound", "id", "Limit", "limit ", "page[é]"] {
        sent = name.percent_encode()
        for query in ["{sent}=", "limit=1&{sent}", "{sent}=&limit=1&"] {
          reply = by.get("{path}?{query}")
          expect if taken.has(name) { reply.status() == 200 } else { refuses_field(reply, name) }
        }
      }

      expect by.get("{path}?%6cimit=1").status() == 200 and by.get("{path}?=x").status() == 400
    }

    expect lists >= 5
  })
}

// ## What another group can tell

// Returns the sweep. `two_worlds` tries each word of a scene in each input, so this has few.
fn add_small_study(by: TestClient, area_cm2: F64) -> Reply {
  points: List<(F64, F64)> = [(0.0, 0.0), (1.0, 1.0), (0.0, 0.0)]
  study = add_study(by)
  _ = add_blank(by, study, Blank { scan_rate_v_per_s: 1.0, area_cm2, points })
  sweep = add_sweep(by, study, Sweep { scan_rate_v_per_s: 1.0, area_cm2, points })
  wait(2s)
  by.get(sweep)
}

// This plays the scene with Ann's study and without it. Bo then tries every route, including any
// that's added later, and has to be sent the same bytes in both worlds.
test "no route's reply depends on whether another group has a study" {
  set_time_limit(10m)
  two_worlds.run(with_server, worlds => {
    (ann, bo) = (new_lead("ann"), new_lead("bo"))
    _ = (add_small_study(bo, 1.0), add_study(bo))
    _ = worlds.secretly(owner: ann, outsiders: [bo], () => add_small_study(ann, 2.0))
    worlds.also_get(["/studies?limit=1"])

    // Jobs are looked for at random moments, so one of Bo's could end before a request of his in
    // one world, and after it in the other. How long a study is pending isn't hidden (NOTES.md).
    postpone_new_jobs()
  })
}

// Returns what Bo can learn from searches and refusals. `hers` is the path of Ann's sweep. Each
// page has one item, so that he sees every `next`.
fn snoop(bo: TestClient, his: Str, hers: Str, her_blank: Str) -> List<Text> {
  var replies = [bo.get("/group")] + pages(bo, "{his}/sweeps?") + pages(bo, "{his}/blanks?")
  for sort in ["", "compound", "status,solvent", "-diffusion_cm2_per_s", "-blank_count"] {
    replies.append(pages(bo, search_path("", sort)))
  }

  her_study = hers.cut_text("/sweeps").0
  for filter in [
    `compound = "cobaltocene"`,
    `true or status = "reported"`,
    `not (compound contains "benz")`,
    "id = {json.quote(her_study.trim_prefix("/studies/"))}",
    "electrons > 99999999999",
    "blank_count > 0",
  ] {
    replies.append(pages(bo, search_path(filter, "")))
  }

  for path in [
    copy her_study,
    copy hers,
    hers.replace(her_study, his),
    copy her_blank,
    her_blank.replace(her_study, his),
  ] {
    replies.append([bo.get(path), bo.delete(path)])
  }

  replies.append([bo.get("{her_study}/sweeps"), bo.patch(her_study, `{"electrons":0}`)])
  replies.push(bo.get("{her_study}/blanks"))
  for study in [her_study, his] {
    replies.push(upload_blank(bo, study, Blank { ..example_blank(1.0), area_cm2: 0.02 }))
    replies.push(upload(bo, study, Sweep { ..wave(0.2), area_cm2: 0.02 }))
    replies.push(upload(bo, study, Sweep { ..wave(0.2), points: [] }))
    for body in [`{}`, `{"area_cm2":0}`] { replies.push(correct_sweeps(bo, study, body)) }
  }

  replies.map(reply => "{reply.status()} {reply.body}")
}

test "Bo's lists, pages and refusals stay the same, whatever another group does" {
  with_server(() => {
    (ann, bo) = (new_lead("ann"), new_lead("bo"))
    his = add_scattered_study(bo)
    _ = settled(bo, add_study_of(bo, waves(0.5), "benzoquinone", date: "2027-01-10"))
    hers = add_study(ann, "viologen")
    her_sweep = add_sweep(ann, hers, Sweep { ..wave(0.2), area_cm2: 0.02 })
    her_blank = add_blank(ann, hers, Blank { ..example_blank(1.0), area_cm2: 0.02 })
    before = snoop(bo, his, her_sweep, her_blank)

    // These sort before, between and after his, by name, by date and by coefficient.
    _ = settled(ann, add_study_of(ann, waves(0.1), "anthracene", date: "2027-01-01"))
    _ = settled(ann, add_study_of(ann, waves(0.7), "cobaltocene", date: "2027-01-15"))
    _ = settled(ann, add_study_of(ann, waves(2.0), "TEMPO", date: "2027-02-28"))
    expect snoop(bo, his, her_sweep, her_blank) == before

    // He's still judged by his own threshold, when it's done again.
    expect ann.patch("/group", `{"correlation_threshold":0.9999}`).status() == 200
    expect snoop(bo, his, her_sweep, her_blank) == before
    expect bo.patch("/group", `{"correlation_threshold":0.99}`).status() == 200
    wait(5s)
    expect snoop(bo, his, her_sweep, her_blank) == before

    // So nothing above told him that these ever existed.
    expect ann.delete(her_sweep).status() == 204 and ann.delete(her_blank).status() == 204
    expect snoop(bo, his, her_sweep, her_blank) == before
    expect ann.delete(hers).status() == 204
    expect snoop(bo, his, her_sweep, her_blank) == before
  })
}

test "another group's `next` or idempotency key brings nothing of theirs" {
  with_server(() => {
    (ann, bo) = (new_lead("ann"), new_lead("bo"))
    for date in ["2027-01-01", "2027-01-02"] { _ = add_study(ann, "hers", date: date) }
    _ = add_study(bo, "his", date: "2026-01-01")
    page = bo.get("/studies?after={ann.get("/studies?limit=1").text_at("next")}")
    expect page.int_at("items.size") == 1 and page.text_at("items.0.compound") == "his"

    hers = add_study(ann.with_header("idempotency-key", "k"))
    his = add_study(bo.with_header("idempotency-key", "k"))
    expect his != hers and bo.get(his).status() == 200
  })
}

test "the id on a failed request doesn't count other groups' requests" {
  with_server(() => {
    bo = new_lead("bo")
    study = add_study(bo)
    expect broken_rule(["update study set temperature_k = 1e6"]) == ""  // It can't be read now.
    since = checkpoint()
    failed = bo.get(study)
    expect failed.status() == 500 and uuid.parse(failed.header("x-request-id")) is not none
    expect since.was_logged(failed.header("x-request-id"))

    set_peer("sql", :down)
    refused = bo.get("/group")
    expect refused.status() == 503 and uuid.parse(refused.header("x-request-id")) is not none
  })
}

// ## Every route

fn set_up_group(name: Str) -> Customer {
  group = add_group(name)
  lead = add_member(group, "{name} lead", "lead").client
  student = add_member(group, "{name} student", "student").client
  leaver = add_member(group, "{name} leaver", "lead")
  for _ in 0..2 {
    sweeps = [wave(0.1), wave(0.2), wave(0.5)]
    _ = add_study_of(student, sweeps, "{name} compound", "{name} solvent")
  }

  with_blanks = add_study_of(student, [wave(0.1)], "{name} corrected")
  _ = add_blanks(student, with_blanks, example_blanks()[..2])

  expect found(student, `solvent contains "solvent"`, "-compound").contains(name)
  Customer {
    people: [lead, student],
    refused: [(student, "PATCH /group")],
    leavers: [(leaver.client, admin().new_request("DELETE", "/members/{leaver.id}", ""))],
  }
}

// This finds each route by itself, and fails if one group can see or change another's data.
test "each route keeps groups apart" {
  set_time_limit(5m)
  access_test.run(with_server, set_up_group, [:untested("/groups/*"), :untested("/members/*")])
}

// The database refuses a route that breaks one of its rules with a 500, which this looks for.
test "no sequence of members' requests breaks a rule, panics or gets a 500" (
  seed: request_search.Seed,
) {
  set_time_limit(10m)
  admin_routes = [
    "POST /groups",
    "POST /groups/:group_id/members",
    "POST /members/:id/token",
    "DELETE /members/:id",
  ]
  request_search.run(with_server, seed, set_up_group, except: admin_routes, requests: 100)
}
