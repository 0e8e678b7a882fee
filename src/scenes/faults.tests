// Requests that race with each other and the jobs, and those that meet a crash or an outage.
import tasks
import server/scenarios { becomes_true, checkpoint, kill, set_peer, start, wait }
import ../main { with_server }
import ../testing/checks { has_coefficient, has_failed, has_setup, is_pending, with_new_area }
import ../testing/clients { add_group, add_member, new_lead }
import ../testing/requests {
  Paths, add_study, add_study_of, add_study_with_blanks, add_sweep, blank_areas, correct_sweeps,
  settled, upload, upload_blank,
}
import ../testing/samples {
  Blank, example_blank, example_blanks, example_sweep, example_sweeps, wave, waves,
}

with main

// ## Races

test "a result is right after uploads, a deletion and a new threshold race with the jobs" {
  set_time_limit(3m)
  with_server(() => {
    group = add_group("Volta")
    (ann, bo) = (add_member(group, "ann", "lead").client, add_member(group, "bo", "student").client)
    study = add_study(ann)
    outlier = add_sweep(ann, study, wave(0.2, gain: 3.0))
    _ = add_sweep(ann, study, wave(0.1))
    statuses = simulate(only: [], () => tasks.map_index(4, i => match i {
      0 => upload(ann, study, wave(0.4, gain: 1.1)).status()
      1 => upload(bo, study, wave(0.9)).status()
      2 => bo.delete(outlier).status()
      else => ann.patch("/group", `{"correlation_threshold":0.994}`).status()
    }))

    expect statuses == [201, 201, 204, 200]
    judged = settled(ann, study)
    expect has_failed(judged, ["correlation"])
      and judged.json_at("correlation").starts_with("0.9933")
  })
}

test "a result is right after sweeps and changes of blanks race with each other and the jobs" {
  set_time_limit(3m)
  with_server(() => {
    group = add_group("Volta")
    (ann, bo) = (add_member(group, "ann", "lead").client, add_member(group, "bo", "student").client)
    wrong = Blank { ..example_blank(3.0), scan_rate_v_per_s: 0.1 }
    Paths { study, blanks, .. } = add_study_with_blanks(ann, example_sweeps()[..2], [wrong])
    since = checkpoint()
    statuses = simulate(only: [], () => tasks.map_index(4, i => match i {
      0 => upload(ann, study, example_sweep(3.0)).status()
      1 => upload_blank(bo, study, example_blank(3.0)).status()
      2 => upload_blank(ann, study, example_blank(2.0)).status()
      else => {
        expect bo.delete(blanks[0]).status() == 204
        upload_blank(bo, study, example_blank(1.0)).status()
      }
    }))

    expect statuses == [201, 201, 201, 201]
    expect has_coefficient(settled(ann, study), 2.378e-5)
    expect not since.was_logged("broke the rule") and not since.was_logged("find_peaks failed")
  })
}

test "corrections that race with each other, uploads and the jobs reach every sweep and blank" {
  set_time_limit(3m)
  with_server(() => {
    group = add_group("Volta")
    (ann, bo) = (add_member(group, "ann", "lead").client, add_member(group, "bo", "student").client)
    (study, since) = (add_study_with_blanks(ann).study, checkpoint())
    statuses = simulate(only: [], () => tasks.map_index(4, i => match i {
      0 => upload(ann, study, example_sweep(3.0)).status()
      1 => correct_sweeps(bo, study, `{"area_cm2":0.14}`).status()
      2 => correct_sweeps(ann, study, `{"concentration_mmol_per_l":2}`).status()
      else => upload_blank(bo, study, example_blank(4.0)).status()
    }))

    // An upload has the old values, so it's corrected with the rest or refused, as it comes.
    expect statuses is [201 | 409, 200, 200, 201 | 409]
    expect ann.get("{study}/sweeps").int_at("items.size") == if statuses[0] == 201 { 4 } else { 3 }
    expect blank_areas(ann, study) == List.filled(if statuses[3] == 201 { 4 } else { 3 }, 0.14)
    expect has_setup(ann, study, 0.14, 2.0)
    expect has_coefficient(settled(ann, study), 2.378e-5 / 16.0)
    expect not since.was_logged("broke the rule")
  })
}

// ## Faults

test "an accepted sweep is analyzed after a crash, or an outage of the database" {
  with_server(() => {
    ann = new_lead("ann")
    study = add_study_of(ann, waves())
    expect is_pending(ann.get(study))
    if each(true, false) {
      kill()
      start([])
    } else {
      set_peer("sql", :down)
      wait(1m)
      set_peer("sql", :ok)
      wait(1m)
    }

    expect has_coefficient(settled(ann, study), 2.4e-5)
  })
}

test "whatever fails during an upload and its jobs, the study ends with the right result" {
  set_time_limit(5m)
  with_server(() => {
    ann = new_lead("ann")
    study = add_study_of(ann, [wave(0.1), wave(0.4)])
    retrying = ann.with_header("idempotency-key", "k")
    expect has_failed(settled(ann, study), ["scan_rates"])
    simulate(() => {
      _ = upload(retrying, study, wave(0.9))
      wait(1s)
    })

    expect becomes_true(2m, () => upload(retrying, study, wave(0.9)).end is :status(201))
    expect has_coefficient(settled(ann, study), 2.4e-5)
    expect ann.get("{study}/sweeps").int_at("items.size") == 3
  })
}

test "whatever fails as a blank is added and subtracted, the study ends with the right result" {
  set_time_limit(5m)
  with_server(() => {
    ann = new_lead("ann")
    study = add_study_with_blanks(ann, blanks: example_blanks()[..2]).study
    retrying = ann.with_header("idempotency-key", "k")
    expect has_failed(settled(ann, study), ["blanks"])
    simulate(() => {
      _ = upload_blank(retrying, study, example_blank(3.0))
      wait(1s)
    })

    expect becomes_true(
      2m,
      () => upload_blank(retrying, study, example_blank(3.0)).end is :status(201),
    )
    expect has_coefficient(settled(ann, study), 2.378e-5)
  })
}

test "whatever fails during a correction, it reaches all of the sweeps and blanks or none" {
  set_time_limit(5m)
  with_server(() => {
    ann = new_lead("ann")
    paths = add_study_with_blanks(ann)
    (study, retrying) = (paths.study, ann.with_header("idempotency-key", "k"))
    expect has_coefficient(settled(ann, study), 2.378e-5)
    before = paths.curves_shown(ann)
    first = simulate(() => {
      reply = correct_sweeps(retrying, study, `{"area_cm2":0.0707}`)
      wait(1s)
      reply
    })

    expect becomes_true(2m, () => ann.get(study).end is :status(200))
    if paths.curves_shown(ann) == before {
      expect first.end is not :status(200) and has_coefficient(ann.get(study), 2.378e-5)
    } else {
      expect paths.curves_shown(ann) == with_new_area(before)
      expect has_coefficient(settled(ann, study), 2.331e-5)
    }

    expect becomes_true(
      2m,
      () => correct_sweeps(retrying, study, `{"area_cm2":0.0707}`).end is :status(200),
    )
    expect has_coefficient(settled(ann, study), 2.331e-5)
    expect paths.curves_shown(ann) == with_new_area(before)
  })
}
