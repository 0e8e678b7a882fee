// Uploading a sweep, and what it shows.
import json
import server/scenarios { becomes_true }
import server/test_db
import ../main { with_server }
import ../testing/checks { is_refused }
import ../testing/clients { new_lead }
import ../testing/requests { add_study, add_sweep, settled, upload, upload_blank }
import ../testing/samples { Blank, Sweep, wave }

with main

// ## Storing sweeps

test "a sweep reads back exactly as it was sent, for its group alone" {
  with_server(() => {
    ann = new_lead("ann")
    (study, other_study) = (add_study(ann), add_study(ann))
    points: List<(F64, F64)> = [
      (0.1 + 0.2, 5e-324),
      (1.0 / 3.0, -1.2345678901234567e-7),
      (-100.0, 1000.0),
    ]
    sweep = add_sweep(ann, study, Sweep { scan_rate_v_per_s: 0.1, points })
    expect ann.get(sweep).json_at("points") == json.encode(points)
    expect ann.get("{study}/sweeps").int_at("items.0.turn_index") == 1

    stranger = new_lead("bo")
    for path in [copy sweep, sweep.replace(study, add_study(stranger))] {
      expect stranger.get(path).status() == 404 and stranger.delete(path).status() == 404
    }

    misplaced = sweep.replace(study, other_study)
    expect ann.get(misplaced).status() == 404 and ann.delete(misplaced).status() == 404
    expect ann.delete(sweep).status() == 204 and ann.get(sweep).status() == 404

    _ = add_sweep(ann, study, wave(0.1))
    expect ann.delete(study).status() == 204
    expect test_db.rows("select id from sweep").is_empty()
  })
}

test "a sweep is refused if it doesn't turn back exactly once, or a number is out of range" {
  with_server(() => {
    ann = new_lead("ann")
    study = add_study(ann)
    paths: List<List<F64>> = [[], [0.1, 0.1, 0.1], [0.0, 0.1, 0.2], [0.0, 0.5, -0.5, 0.0]]
    for potentials in paths {
      refused = upload(ann, study, Sweep { ..wave(0.1), points: potentials.map(e => (e, 1e-6)) })
      expect refused.status() == 422 and refused.text_at("code") == "not_one_turn"
    }

    for bad in [
      Sweep { ..wave(0.1), scan_rate_v_per_s: 0.0 },
      Sweep { ..wave(0.1), area_cm2: -0.07 },
      Sweep { ..wave(0.1), concentration_mmol_per_l: 0.0 },
      Sweep { ..wave(0.1), points: [(0.0, 0.0), (500.0, 1e-6), (0.0, 0.0)] },
      Sweep { ..wave(0.1), points: [(0.0, 0.0), (0.5, F64.nan()), (0.0, 0.0)] },
    ] {
      expect upload(ann, study, bad).status() == 400
    }

    expect ann.get("{study}/sweeps").int_at("items.size") == 0
  })
}

test "a sweep or a blank that's refused says where it turned, or that it never did" {
  with_server(() => {
    ann = new_lead("ann")
    study = add_study(ann)
    paths: List<(List<F64>, Text)> = [
      ([0.0, 0.1, 0.2, 0.2, 0.19, 0.3, 0.5, 0.2, 0.0], "indexes 3 and 4"),
      ([0.0, 0.25, 0.5, 0.25, 0.0, 0.0, 0.5, 0.0], "indexes 2 and 5"),
      ([0.0, 0.25, 0.5], "the potential never turns back"),
      ([], "the potential never turns back"),
    ]
    for (potentials, why) in paths {
      points = potentials.map(e => (e, 1e-6))
      for refused in [
        upload(ann, study, Sweep { scan_rate_v_per_s: 0.1, points }),
        upload_blank(ann, study, Blank { scan_rate_v_per_s: 0.1, points }),
      ] {
        expect is_refused(refused, 422, "not_one_turn") and refused.text_at("error").ends_with(why)
      }
    }
  })
}

// ## Peaks

test "a sweep's peaks are found in the background, with the tests that it fails" {
  with_server(() => {
    ann = new_lead("ann")
    study = add_study(ann)
    points: List<(F64, F64)> = [(0.5, 0.0), (0.2, -4e-6), (0.0, -2e-6), (0.1, 0.0), (0.32, 2.6e-6)]
    added = upload(ann, study, Sweep { scan_rate_v_per_s: 0.1, points })
    expect added.json_at("peaks") == "null"

    sweep = "{study}/sweeps/{added.text_at("id")}"
    expect becomes_true(5s, () => ann.get(sweep).json_at("peaks") != "null")
    found = ann.get(sweep)
    expect found.json_at("peaks.forward") == `{"index":1,"potential_v":0.2,"current_a":-0.000004}`
    expect found.int_at("peaks.reverse.index") == 4 and found.int_at("peaks.separation_mv") == 120
    expect found.json_at("peaks.current_ratio").starts_with("0.978")
    expect found.json_at("peaks.failed_tests") == `["peak_separation"]`
    expect ann.get("{study}/sweeps").json_at("items.0.peaks") == found.json_at("peaks")
  })
}

test "a job ends quietly if its sweep is deleted first" {
  with_server(() => {
    ann = new_lead("ann")
    study = add_study(ann)
    expect simulate(only: [], () => ann.delete(add_sweep(ann, study, wave(0.1))).status()) == 204
    expect becomes_true(5s, () => test_db.rows("select id from st_jobs").is_empty())
  })
}

test "a sweep shows its setup, and is tested under its study's conditions as they are now" {
  with_server(() => {
    ann = new_lead("ann")
    study = add_study(ann)
    sent = Sweep { ..wave(0.25), area_cm2: 0.02, concentration_mmol_per_l: 5.0 }
    added = upload(ann, study, sent)
    sweep = "{study}/sweeps/{added.text_at("id")}"
    _ = settled(ann, study)
    for (reply, at) in [
      (added, ""),
      (ann.get(sweep), ""),
      (ann.get("{study}/sweeps"), "items.0."),
    ] {
      expect reply.json_at("{at}scan_rate_v_per_s") == "0.25"
      expect reply.json_at("{at}area_cm2") == "0.02"
      expect reply.json_at("{at}concentration_mmol_per_l") == "5"
    }

    expect ann.get(sweep).json_at("peaks.failed_tests") == "[]"
    expect ann.patch(study, `{"electrons":2}`).status() == 200
    expect ann.get(sweep).json_at("peaks.failed_tests") == `["peak_separation"]`
    expect ann.get("{study}/sweeps").json_at("items.0.peaks") == ann.get(sweep).json_at("peaks")
  })
}
