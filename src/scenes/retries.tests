// Writes that repeat an `Idempotency-Key`.
import json
import ../main { with_server }
import ../testing/checks { has_blank, has_coefficient, has_failed, has_setup, is_refused }
import ../testing/clients { new_lead }
import ../testing/requests {
  add_blank, add_scattered_study, add_study, add_study_of, correct_sweeps, settled, upload,
  upload_blank,
}
import ../testing/samples { example_blank, example_sweep, example_sweeps, wave }

with main

// ## Uploads and deletions

test "a retry doesn't add a sweep twice, even if a reply is lost" {
  with_server(() => {
    ann = new_lead("ann")
    (study, retrying) = (add_study(ann), ann.with_header("idempotency-key", "k"))
    _ = simulate(only: [:lost_reply], () => upload(retrying, study, wave(0.1)))
    expect upload(retrying, study, wave(0.1)).status() == 201
    expect ann.get("{study}/sweeps").int_at("items.size") == 1
  })
}

test "a retry of a blank gets its first reply, even if that was lost" {
  with_server(() => {
    ann = new_lead("ann")
    (study, retrying) = (add_study(ann), ann.with_header("idempotency-key", "k"))
    _ = simulate(only: [:lost_reply], () => upload_blank(retrying, study, example_blank(1.0)))
    expect upload_blank(retrying, study, example_blank(1.0)).status() == 201
    expect ann.get(study).int_at("blank_count") == 1
  })
}

test "a retried sweep gets its first reply, even if its blank has been deleted" {
  with_server(() => {
    ann = new_lead("ann")
    (study, retrying) = (add_study(ann), ann.with_header("idempotency-key", "k"))
    blank = add_blank(ann, study, example_blank(1.0))
    first = upload(retrying, study, example_sweep(1.0))
    expect has_blank(first, blank) and ann.delete(blank).status() == 204
    retried = upload(retrying, study, example_sweep(1.0))
    expect retried.status() == 201 and retried.body == first.body
  })
}

test "a retried sweep gets its first reply, even if its area has been corrected since" {
  with_server(() => {
    ann = new_lead("ann")
    (study, retrying) = (add_study(ann), ann.with_header("idempotency-key", "k"))
    first = upload(retrying, study, example_sweep(1.0))
    expect correct_sweeps(ann, study, `{"area_cm2":0.0707}`).status() == 200

    retried = upload(retrying, study, example_sweep(1.0))
    expect retried.status() == 201 and retried.body == first.body
    expect retried.json_at("area_cm2") == "0.07"
    listed = ann.get("{study}/sweeps")
    expect listed.int_at("items.size") == 1 and listed.json_at("items.0.area_cm2") == "0.0707"
  })
}

test "a retry gets 409 once what it added has been deleted, and adds nothing" {
  with_server(() => {
    ann = new_lead("ann")
    study = add_study(ann)
    for (path, body) in [
      ("{study}/blanks", json.encode(example_blank(1.0))),
      ("{study}/sweeps", json.encode(wave(0.1))),
      ("/studies", `{"compound":"Fc","solvent":"DMF","date":"2027-01-07"}`),
    ] {
      (count, retrying) =
        (ann.get(path).int_at("items.size"), ann.with_header("idempotency-key", path))
      first = retrying.post(path, body)
      expect first.status() == 201 and retrying.post(path, body).body == first.body

      expect ann.delete("{path}/{first.text_at("id")}").status() == 204
      expect is_refused(retrying.post(path, body), 409, "already_done")
      expect ann.get(path).int_at("items.size") == count
      expect ann.post(path, body).status() == 201
    }
  })
}

test "a retried deletion gets its first reply, and a write that was refused is tried again" {
  with_server(() => {
    ann = new_lead("ann")
    study = add_study(ann)
    blank = add_blank(ann, study, example_blank(1.0))
    (adding, deleting) =
      (ann.with_header("idempotency-key", "a"), ann.with_header("idempotency-key", "d"))
    expect is_refused(upload_blank(adding, study, example_blank(1.0)), 409, "blank_exists")
    for _ in 0..2 { expect deleting.delete(blank).status() == 204 }
    expect upload_blank(adding, study, example_blank(1.0)).status() == 201

    expect ann.delete(study).status() == 204
    expect is_refused(upload_blank(adding, study, example_blank(1.0)), 409, "already_done")
  })
}

// ## Corrections

test "a retried correction is saved once, and doesn't show a coefficient that's been withdrawn" {
  with_server(() => {
    ann = new_lead("ann")
    (study, retrying) = (add_scattered_study(ann), ann.with_header("idempotency-key", "k"))
    _ = settled(ann, study)
    expect has_coefficient(retrying.patch(study, `{"solvent":"DMF"}`), 2.4e-5)

    expect ann.patch(study, `{"solvent":"water","electrons":2}`).status() == 200
    expect has_failed(settled(ann, study), ["peak_separation"])
    retried = retrying.patch(study, `{"solvent":"DMF"}`)
    expect has_failed(retried, ["peak_separation"])
    expect retried.text_at("solvent") == "water"

    expect ann.delete(study).status() == 204
    expect retrying.patch(study, `{"solvent":"DMF"}`).text_at("code") == "already_done"
  })
}

test "a retried correction of the sweeps is saved once, and shows the study as it is now" {
  with_server(() => {
    ann = new_lead("ann")
    study = add_study_of(ann, example_sweeps())
    (retrying, first) = (ann.with_header("idempotency-key", "k"), `{"concentration_mmol_per_l":2}`)
    expect correct_sweeps(retrying, study, first).status() == 200
    expect has_coefficient(settled(ann, study), 7.698e-6)
    expect correct_sweeps(ann, study, `{"concentration_mmol_per_l":1}`).status() == 200
    _ = settled(ann, study)

    retried = correct_sweeps(retrying, study, first)
    expect retried.status() == 200 and has_coefficient(retried, 3.079e-5)
    expect has_setup(ann, study, 0.07, 1.0)
    expect is_refused(correct_sweeps(retrying, study, `{}`), 409, "key_reused")

    expect ann.delete(study).status() == 204
    expect is_refused(correct_sweeps(retrying, study, first), 409, "already_done")
  })
}
