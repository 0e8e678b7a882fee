// Uploading a blank, and reading it back.
import json
import server/test_db
import ../main { with_server }
import ../testing/checks { has_failed, is_refused }
import ../testing/clients { new_lead }
import ../testing/requests {
  add_blank, add_blanks, add_study, add_study_of, pages, settled, upload, upload_blank,
}
import ../testing/samples { Blank, Sweep, example_blank, wave }

with main

test "a blank reads back exactly as it was sent, and the list has the slowest first" {
  with_server(() => {
    ann = new_lead("ann")
    study = add_study(ann)
    points: List<(F64, F64)> = [(0.1 + 0.2, 5e-324), (1.0 / 3.0, -1.23456789e-7), (-100.0, 1000.0)]
    added = upload_blank(ann, study, Blank { scan_rate_v_per_s: 0.25, points })
    id = added.text_at("id")
    fields = `"id":"` + id + `","scan_rate_v_per_s":0.25,"area_cm2":0.07,"turn_index":1`
    expect added.status() == 201 and added.body == "\{{fields}}"
    expect ann.get("{study}/blanks/{id}").body == "\{{fields},\"points\":{json.encode(points)}}"

    _ = add_blanks(ann, study, [3.0, 1.0, 2.0].map(example_blank))
    listed = pages(ann, "{study}/blanks?")
    expect listed.map(page => page.json_at("items.0.scan_rate_v_per_s"))
      == ["0.1", "0.25", "0.4", "0.9"]
    expect listed[1].json_at("items.0") == added.body
    expect ann.get(study).int_at("blank_count") == 4

    expect ann.delete("{study}/blanks/{id}").status() == 204
    expect ann.delete("{study}/blanks/{id}").status() == 404
    expect ann.get(study).int_at("blank_count") == 3
    expect ann.delete(study).status() == 204
    expect test_db.rows("select id from blank").is_empty()
  })
}

test "a blank can only be reached by its own group, and under its own study" {
  with_server(() => {
    (ann, bo) = (new_lead("ann"), new_lead("bo"))
    study = add_study(ann)
    blank = add_blank(ann, study, example_blank(1.0))
    expect bo.get("{study}/blanks").status() == 404
    expect upload_blank(bo, study, example_blank(each(1.0, 2.0))).status() == 404
    for (by, path) in [
      (copy bo, copy blank),
      (copy bo, blank.replace(study, add_study(bo))),
      (copy ann, blank.replace(study, add_study(ann))),
    ] {
      expect by.get(path).status() == 404 and by.delete(path).status() == 404
    }

    expect ann.get(blank).status() == 200 and ann.get(study).int_at("blank_count") == 1
  })
}

test "a blank is refused as a sweep is, or if its scan rate has one already" {
  with_server(() => {
    ann = new_lead("ann")
    study = add_study(ann)
    _ = add_blank(ann, study, example_blank(1.0))
    expect has_failed(settled(ann, study), ["scan_rates"])

    fast = Blank { ..example_blank(1.0), scan_rate_v_per_s: 2.0 }
    for (bad, status, code) in [
      (example_blank(1.0), 409, "blank_exists"),
      (Blank { ..example_blank(1.0), area_cm2: 0.08 }, 409, "blank_exists"),
      (Blank { ..fast, area_cm2: 0.08 }, 409, "different_setup"),
      (Blank { ..fast, points: [(0.0, 0.0), (0.5, 0.0)] }, 422, "not_one_turn"),
    ] {
      expect is_refused(upload_blank(ann, study, bad), status, code)
    }

    for bad in [
      Blank { ..fast, scan_rate_v_per_s: 0.0 },
      Blank { ..fast, area_cm2: -0.07 },
      Blank { ..fast, points: [(0.0, 0.0), (500.0, 1e-6), (0.0, 0.0)] },
      Blank { ..fast, points: [(0.0, 0.0), (0.5, 1000.1), (0.0, 0.0)] },
    ] {
      expect upload_blank(ann, study, bad).status() == 400
    }

    wider = Sweep { ..wave(0.1), area_cm2: 0.08 }
    expect is_refused(upload(ann, study, wider), 409, "different_setup")
    expect has_failed(ann.get(study), ["scan_rates"]) and ann.get(study).int_at("blank_count") == 1
    expect is_refused(upload_blank(ann, add_study_of(ann, [wider]), fast), 409, "different_setup")
  })
}
