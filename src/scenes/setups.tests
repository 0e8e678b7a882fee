// The electrode area and the concentration that a study's sweeps share.
import tasks
import ../main { with_server }
import ../testing/checks {
  has_blank, has_coefficient, has_failed, has_setup, is_near, is_pending, is_refused, refuses_field,
  with_new_area,
}
import ../testing/clients { add_group, add_member, new_lead }
import ../testing/direct_sql { postpone_new_jobs }
import ../testing/requests {
  Paths, add_blank, add_study, add_study_of, add_study_with_blanks, add_sweeps, blank_areas,
  correct_sweeps, settled, upload, upload_blank,
}
import ../testing/samples {
  Blank, Sweep, example_blank, example_blanks, example_sweep, example_sweeps, wave,
}

with main

// ## Refusing another setup

test "a sweep or a blank of another area is told which of the study's curves it differs from" {
  with_server(() => {
    ann = new_lead("ann")
    (study, without_blanks) =
      (add_study_with_blanks(ann).study, add_study_of(ann, example_sweeps()))
    sweep = Sweep { ..example_sweep(1.0), area_cm2: 0.08 }
    blank = Blank { ..example_blank(1.0), scan_rate_v_per_s: 2.0, area_cm2: 0.08 }
    for (refused, why) in [
      (
        upload(ann, study, sweep),
        "the study's other sweeps have a different electrode area or concentration",
      ),
      (upload_blank(ann, study, blank), "the study's blanks have a different electrode area"),
      (
        upload_blank(ann, without_blanks, blank),
        "the study's sweeps have a different electrode area",
      ),
    ] {
      expect is_refused(refused, 409, "different_setup") and refused.text_at("error") == why
    }
  })
}

test "a curve that doesn't turn back is refused for that, even if it has another area too" {
  with_server(() => {
    ann = new_lead("ann")
    study = add_study_with_blanks(ann).study
    _ = settled(ann, study)
    points: List<(F64, F64)> = [(0.0, 0.0), (0.5, 0.0)]
    for refused in [
      upload(ann, study, Sweep { scan_rate_v_per_s: 0.1, area_cm2: 0.08, points }),
      upload_blank(ann, study, Blank { scan_rate_v_per_s: 0.1, area_cm2: 0.08, points }),
    ] {
      expect is_refused(refused, 422, "not_one_turn")
    }

    expect has_coefficient(ann.get(study), 2.378e-5)
  })
}

test "a study's blanks hold it to their area, but to no concentration, until they're deleted" {
  with_server(() => {
    ann = new_lead("ann")
    Paths { study, sweeps, blanks } = add_study_with_blanks(ann)
    for sweep in sweeps { expect ann.delete(sweep).status() == 204 }
    wider = Sweep { ..example_sweep(1.0), area_cm2: 0.08 }
    refused = upload(ann, study, wider)
    expect is_refused(refused, 409, "different_setup")
    expect refused.text_at("error") == "the study's blanks have a different electrode area"

    stronger = upload(ann, study, Sweep { ..example_sweep(1.0), concentration_mmol_per_l: 2.0 })
    expect stronger.status() == 201 and has_blank(stronger, blanks[0])

    expect ann.delete("{study}/sweeps/{stronger.text_at("id")}").status() == 204
    for blank in blanks { expect ann.delete(blank).status() == 204 }
    expect upload(ann, study, wider).status() == 201
  })
}

test "a study's sweeps share one area and concentration, even if they arrive at once" {
  with_server(() => {
    ann = new_lead("ann")
    study = add_study(ann)
    rivals = [
      wave(0.1),
      Sweep { ..wave(0.2), area_cm2: 0.02 },
      Sweep { ..wave(0.5), concentration_mmol_per_l: 2.0 },
    ]
    statuses =
      simulate(only: [], () => tasks.map_index(3, i => upload(ann, study, rivals[i]).status()))
    expect statuses.sorted() == [201, 409, 409]
  })
}

test "blanks and sweeps that arrive at once share one area, and a scan rate gets one blank" {
  with_server(() => {
    ann = new_lead("ann")
    study = add_study(ann)
    statuses = simulate(only: [], () => tasks.map_index(3, i => match i {
      0 => upload(ann, study, Sweep { ..wave(0.1), area_cm2: 0.02 }).status()
      else => upload_blank(ann, study, example_blank(1.0)).status()
    }))

    expect statuses.sorted() == [201, 409, 409]
  })
}

// ## Correcting the setup

test "a student corrects the area of a study's sweeps, and nothing else changes" {
  with_server(() => {
    group = add_group("Volta")
    (ann, bo) = (add_member(group, "ann", "lead").client, add_member(group, "bo", "student").client)
    study = add_study(ann)
    paths = Paths { study, sweeps: add_sweeps(ann, study, example_sweeps()), blanks: [] }
    (twin, before) = (add_study_of(ann, example_sweeps()), settled(ann, study))
    expect has_coefficient(before, 3.079e-5) and has_coefficient(settled(ann, twin), 3.079e-5)
    expected = with_new_area(paths.curves_shown(ann))

    corrected = correct_sweeps(bo, study, `{"area_cm2":0.0707}`)
    expect corrected.status() == 200 and is_pending(corrected)
    expect corrected.text_at("id") == before.text_at("id")
    expect paths.curves_shown(ann) == expected and has_setup(ann, study, 0.0707, 1.0)
    expect has_coefficient(ann.get(twin), 3.079e-5) and has_setup(ann, twin, 0.07, 1.0)

    after = settled(ann, study)
    expect has_coefficient(after, 3.019e-5) and is_near(after, "slope", 1.043552e-4)
    expect after.json_at("slope") == before.json_at("slope")
    expect paths.curves_shown(ann) == expected

    // A later upload has to match the new area.
    expect is_refused(upload(ann, study, example_sweep(1.0)), 409, "different_setup")
    expect upload(ann, study, Sweep { ..example_sweep(1.0), area_cm2: 0.0707 }).status() == 201
  })
}

test "a corrected area goes to all of the study's blanks, which still fit the same sweeps" {
  with_server(() => {
    ann = new_lead("ann")
    paths = add_study_with_blanks(ann, blanks: example_blanks() + [example_blank(4.0)])
    (study, twin) = (paths.study, add_study_with_blanks(ann))
    _ = (settled(ann, study), settled(ann, twin.study))
    (expected, twin_before) = (with_new_area(paths.curves_shown(ann)), twin.curves_shown(ann))

    expect is_pending(correct_sweeps(ann, study, `{"area_cm2":0.0707}`))
    expect paths.curves_shown(ann) == expected and twin.curves_shown(ann) == twin_before
    expect blank_areas(ann, study) == List.filled(4, 0.0707)
    expect has_coefficient(settled(ann, study), 2.331e-5)

    expect is_pending(correct_sweeps(ann, study, `{"concentration_mmol_per_l":2}`))
    expect has_coefficient(settled(ann, study), 5.828e-6)

    expect is_refused(upload_blank(ann, study, example_blank(5.0)), 409, "different_setup")
    expect upload_blank(ann, study, Blank { ..example_blank(5.0), area_cm2: 0.0707 }).status()
      == 201
  })
}

test "a correction of the sweeps gives the concentration, or both values, or the area" {
  with_server(() => {
    ann = new_lead("ann")
    study = add_study_of(ann, example_sweeps())
    _ = settled(ann, study)
    for (body, area, concentration, coefficient) in [
      (`{"concentration_mmol_per_l":2}`, 0.07, 2.0, 7.698e-6),
      (`{"area_cm2":0.14,"concentration_mmol_per_l":0.25}`, 0.14, 0.25, 1.232e-4),
      (`{"area_cm2":0.28}`, 0.28, 0.25, 3.079e-5),
    ] {
      expect is_pending(correct_sweeps(ann, study, body))
      expect has_coefficient(settled(ann, study), coefficient)
      expect has_setup(ann, study, area, concentration)
    }
  })
}

test "a corrected concentration can make a study pass `coefficient_size`, or fail it" {
  with_server(() => {
    ann = new_lead("ann")
    molar = example_sweeps().map(sweep => Sweep { ..sweep, concentration_mmol_per_l: 0.001 })
    study = add_study_of(ann, molar)
    expect has_failed(settled(ann, study), ["coefficient_size"])
    expect is_pending(correct_sweeps(ann, study, `{"concentration_mmol_per_l":1}`))
    expect has_coefficient(settled(ann, study), 3.079e-5)
    expect is_pending(correct_sweeps(ann, study, `{"concentration_mmol_per_l":0.1}`))
    expect has_failed(settled(ann, study), ["coefficient_size"])
  })
}

test "a correction of the sweeps that changes neither value keeps the result" {
  with_server(() => {
    ann = new_lead("ann")
    study = add_study_of(ann, example_sweeps())
    before = settled(ann, study)
    expect has_coefficient(before, 3.079e-5)
    postpone_new_jobs()
    for body in [`{}`, `{"area_cm2":0.07}`, `{"area_cm2":7e-2,"concentration_mmol_per_l":1.0}`] {
      kept = correct_sweeps(ann, study, body)
      expect kept.status() == 200 and kept.body == before.body
    }
  })
}

test "a correction of the sweeps has an upload's ranges, and one that's refused changes nothing" {
  with_server(() => {
    (ann, outsider) = (new_lead("ann"), new_lead("bo"))
    study = add_study_of(ann, example_sweeps())
    before = settled(ann, study)
    for (body, field) in [
      (`{"area_cm2":0.0707,"concentration_mmol_per_l":0}`, "concentration_mmol_per_l"),
      (`{"concentration_mmol_per_l":100001}`, "concentration_mmol_per_l"),
      (`{"concentration_mmol_per_l":null}`, "concentration_mmol_per_l"),
      (`{"area_cm2":null}`, "area_cm2"),
      (`{"area_cm2":9e-17,"concentration_mmol_per_l":2}`, "area_cm2"),
      (`{"area_cm2":1000001}`, "area_cm2"),
      (`{"area_cm2":"0.0707"}`, "area_cm2"),
      (`{"scan_rate_v_per_s":1}`, "scan_rate_v_per_s"),
      (`{"area_cm2":0.0707,"points":null}`, "points"),
    ] {
      expect refuses_field(correct_sweeps(ann, study, body), field)
      expect correct_sweeps(outsider, study, body).status() == 404
    }

    expect correct_sweeps(outsider, study, `{"area_cm2":0.0707}`).status() == 404
    expect has_setup(ann, study, 0.07, 1.0) and ann.get(study).body == before.body

    _ = correct_sweeps(ann, study, `{"area_cm2":1e-16,"concentration_mmol_per_l":1e-12}`)
    expect has_failed(settled(ann, study), ["coefficient_size"])
    _ = correct_sweeps(ann, study, `{"area_cm2":1e6,"concentration_mmol_per_l":1e5}`)
    expect has_coefficient(settled(ann, study), 3.079e-5 * 0.07e-11 * 0.07e-11)
  })
}

test "a study that has no sweeps can't have them corrected" {
  with_server(() => {
    ann = new_lead("ann")
    study = add_study(ann)
    for body in [`{"area_cm2":0.07}`, `{}`] {
      expect is_refused(correct_sweeps(ann, study, body), 409, "no_sweeps")
    }

    expect refuses_field(correct_sweeps(ann, study, `{"area_cm2":0}`), "area_cm2")

    blank = add_blank(ann, study, example_blank(1.0))
    expect is_refused(correct_sweeps(ann, study, `{"area_cm2":0.0707}`), 409, "no_sweeps")
    expect ann.get(blank).json_at("area_cm2") == "0.07"
  })
}
