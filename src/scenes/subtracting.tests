// Which blank is taken off a sweep, and what that leaves.
import json
import tasks
import server/scenarios { TestClient, becomes_true, checkpoint, wait }
import server/test_db
import ../main { with_server }
import ../testing/checks {
  has_blank, has_coefficient, has_corrected_points, has_failed, is_near, is_pending,
}
import ../testing/clients { new_lead }
import ../testing/direct_sql {
  broken_rule, during_slow_change, postpone_new_jobs, release_postponed_jobs, resume_jobs,
  stop_postponing,
}
import ../testing/requests {
  Paths, add_blank, add_blanks, add_study, add_study_of, add_study_with_blanks, add_sweep,
  add_sweeps, found, peak_fields, settled, upload,
}
import ../testing/samples {
  Blank, Sweep, example_blank, example_blanks, example_sweep, example_sweeps, micro,
}

with main

// ## Subtracting blanks

test "blanks are subtracted, whether they come before their sweeps or after" {
  with_server(() => {
    ann = new_lead("ann")
    study = add_study(ann)
    var sweeps = List<Text>(), blanks = List<Text>()
    if each("blanks first", "sweeps first") == "blanks first" {
      blanks = add_blanks(ann, study, example_blanks())
      sweeps = add_sweeps(ann, study, example_sweeps())
    } else {
      sweeps = add_sweeps(ann, study, example_sweeps())
      before = settled(ann, study)
      expect has_coefficient(before, 3.079e-5) and before.int_at("blank_count") == 0
      expect ann.get(sweeps[2]).json_at("blank_id") == "null"
      expect ann.get(sweeps[2]).json_at("corrected_points") == "null"
      blanks = add_blanks(ann, study, example_blanks())
    }

    expect has_coefficient(settled(ann, study), 2.378e-5)
    third = ann.get(sweeps[2])
    expect has_blank(third, blanks[2])
    expect is_near(third, "peaks.forward.current_a", 87e-6)
    expect is_near(third, "peaks.reverse.current_a", -63e-6)
    expect is_near(third, "peaks.current_ratio", (63.0 + 0.485 * 36.0) / 87.0 + 0.086)
    expect third.json_at("points") == json.encode(example_sweep(3.0).points)
    expect has_corrected_points(third, [
      (0.0, 0.0),
      (0.28, 87.0),
      (0.5, 36.0),
      (0.22, -63.0),
      (0.0, 0.0),
    ])
    expect ann.get("{study}/sweeps").text_at("items.2.blank_id") == third.text_at("blank_id")
  })
}

fn negated(points: [(F64, F64)]) -> List<(F64, F64)> { points.map(((e, i)) => (-e, -i)) }

test "blanks are subtracted from reductions too" {
  with_server(() => {
    ann = new_lead("ann")
    added = add_study_with_blanks(
      ann,
      example_sweeps().map(sweep => Sweep { ..sweep, points: negated(sweep.points) }),
      example_blanks().map(blank => Blank { ..blank, points: negated(blank.points) }),
    )

    expect has_coefficient(settled(ann, added.study), 2.378e-5)
  })
}

// The example's sweeps, with these points in microamperes for the slowest.
fn with_first_sweep(points: [(F64, F64)]) -> List<Sweep> {
  [Sweep { scan_rate_v_per_s: 0.1, points: micro(points) }, example_sweep(2.0), example_sweep(3.0)]
}

fn with_first_blank(points: [(F64, F64)]) -> List<Blank> {
  [Blank { scan_rate_v_per_s: 0.1, points: micro(points) }, example_blank(2.0), example_blank(3.0)]
}

test "a blank takes off a solvent wall that would be taken for the peak" {
  with_server(() => {
    ann = new_lead("ann")
    sweeps = with_first_sweep([(0.0, 0.0), (0.28, 35.0), (0.5, 52.0), (0.22, -24.6), (0.0, 0.0)])
    study = add_study(ann)
    paths = add_sweeps(ann, study, sweeps)
    expect has_failed(settled(ann, study), ["correlation", "peak_separation"])
    expect ann.get(paths[0]).int_at("peaks.forward.index") == 2

    wall = [(0.0, 0.0), (0.2, 2.0), (0.4, 12.0), (0.5, 40.0), (0.3, -2.0), (0.1, -6.0), (0.0, 0.0)]
    _ = add_blanks(ann, study, with_first_blank(wall))
    expect has_coefficient(settled(ann, study), 2.378e-5)
    first = ann.get(paths[0])
    expect first.int_at("peaks.forward.index") == 1
    expect is_near(first, "peaks.forward.current_a", 29e-6)
    expect is_near(first, "peaks.reverse.current_a", -21e-6)
  })
}

test "a blank's repeated potential counts once, and its turning point counts in both halves" {
  with_server(() => {
    ann = new_lead("ann")
    added = add_study_with_blanks(
      ann,
      with_first_sweep([
        (0.0, 1.0),
        (0.28, 32.0),
        (0.5, 16.0),
        (0.45, 10.0),
        (0.22, -23.0),
        (0.0, -2.0),
      ]),
      with_first_blank([
        (0.0, 1.0),
        (0.28, 5.0),
        (0.28, 3.0),
        (0.5, 4.0),
        (0.4, -2.0),
        (0.0, -2.0),
      ]),
    )

    expect has_corrected_points(ann.get(added.sweeps[0]), [
      (0.0, 0.0),
      (0.28, 29.0),
      (0.5, 12.0),
      (0.45, 9.0),
      (0.22, -21.0),
      (0.0, 0.0),
    ])
  })
}

test "a blank serves all of its repeats, and a spare one is only counted" {
  with_server(() => {
    ann = new_lead("ann")
    spare = Blank { ..example_blank(1.0), scan_rate_v_per_s: 5.0 }
    added = add_study_with_blanks(
      ann,
      example_sweeps() + [example_sweep(2.0)],
      example_blanks() + [spare],
    )
    judged = settled(ann, added.study)
    expect has_coefficient(judged, 2.378e-5) and judged.int_at("blank_count") == 4
    expect has_blank(ann.get(added.sweeps[3]), added.blanks[1])

    _ = add_study(ann, "no blanks")
    expect found(ann, "blank_count > 0") == "ferrocene"
    expect found(ann, "", "-blank_count") == "ferrocene, no blanks"
    expect found(ann, "", "blank_count") == "no blanks, ferrocene"
  })
}

test "once a study has any blank, every sweep needs one" {
  with_server(() => {
    ann = new_lead("ann")
    Paths { study, sweeps, blanks } = add_study_with_blanks(ann)
    expect has_coefficient(settled(ann, study), 2.378e-5)

    expect ann.delete(blanks[1]).status() == 204
    judged = settled(ann, study)
    expect has_failed(judged, ["blanks"])
    for field in ["correlation", "slope", "intercept_a"] { expect judged.json_at(field) == "null" }
    second = ann.get(sweeps[1])
    expect second.json_at("blank_id") == "null" and second.json_at("corrected_points") == "null"
    expect is_near(second, "peaks.forward.current_a", 62e-6)
    expect peak_fields(ann, study, "failed_tests") == ["[]", `["blanks"]`, "[]"]
    expect found(ann, `failed_tests contains "blanks"`) == "ferrocene"

    near = add_blank(ann, study, Blank { ..example_blank(2.0), scan_rate_v_per_s: 0.41 })
    expect has_failed(settled(ann, study), ["blanks"])

    for blank in [copy blanks[0], copy blanks[2]] { expect ann.delete(blank).status() == 204 }
    expect has_failed(settled(ann, study), ["blanks"])
    expect peak_fields(ann, study, "failed_tests") == List.filled(3, `["blanks"]`)

    expect ann.delete(near).status() == 204
    expect has_coefficient(settled(ann, study), 3.079e-5)
    expect peak_fields(ann, study, "failed_tests") == ["[]", "[]", "[]"]
  })
}

test "a blank has to set off as its sweep does, and cover both halves to within 10 mV" {
  with_server(() => {
    ann = new_lead("ann")
    are_blanks_first = each(false, true)
    cases: List<(List<(F64, F64)>, Bool)> = [
      ([(0.0, 1.0), (0.495, 1.0), (0.4, -1.0), (0.0, -1.0)], true),
      ([(0.0, 1.0), (0.48, 1.0), (0.4, -1.0), (0.0, -1.0)], false),
      ([(0.0, 1.0), (0.5, 1.0), (0.4, -1.0), (0.02, -1.0)], false),
      ([(0.02, 1.0), (0.5, 1.0), (0.4, -1.0), (0.0, -1.0)], false),
      ([(0.5, -1.0), (0.0, -1.0), (0.1, 1.0), (0.5, 1.0)], false),
    ]
    for (points, fits) in cases {
      study = add_study_of(ann, if are_blanks_first { List<Sweep>() } else { example_sweeps() })
      _ = add_blanks(ann, study, with_first_blank(points))
      if are_blanks_first { _ = add_sweeps(ann, study, example_sweeps()) }

      judged = settled(ann, study)
      expect if fits { has_coefficient(judged, 2.378e-5) } else { has_failed(judged, ["blanks"]) }
    }
  })
}

test "a blank may fit one repeat and not another, and never fits another study's sweep" {
  with_server(() => {
    (ann, bo) = (new_lead("ann"), new_lead("bo"))
    (hers, his) = (add_study_of(ann, example_sweeps()), add_study_of(bo, example_sweeps()))
    moved = example_sweep(2.0).with_potentials(e => e + 0.05)
    added = add_study_with_blanks(ann, example_sweeps() + [moved])
    expect has_failed(settled(ann, added.study), ["blanks"])
    expect has_blank(ann.get(added.sweeps[1]), added.blanks[1])
    expect ann.get(added.sweeps[3]).json_at("blank_id") == "null"
    expect ann.delete(added.sweeps[3]).status() == 204
    expect has_coefficient(settled(ann, added.study), 2.378e-5)

    for (by, study) in [(ann, hers), (bo, his)] {
      expect has_coefficient(settled(by, study), 3.079e-5)
      _ = add_blank(by, study, Blank { ..example_blank(1.0), scan_rate_v_per_s: 5.0 })
      expect upload(by, study, example_sweep(1.0)).json_at("blank_id") == "null"
    }
  })
}

test "a sweep that's its own blank is left with no current, and has no ratio" {
  with_server(() => {
    ann = new_lead("ann")
    sweep = example_sweep(1.0)
    added =
      add_study_with_blanks(ann, [sweep], [Blank { scan_rate_v_per_s: 0.1, points: sweep.points }])
    judged = settled(ann, added.study)
    expect has_failed(judged, ["scan_rates", "peak_separation", "peak_current_ratio"])

    shown = ann.get(added.sweeps[0])
    expect shown.json_at("corrected_points") == "[[0,0],[0.28,0],[0.5,0],[0.22,0],[0,0]]"
    expect shown.int_at("peaks.forward.index") == 0 and shown.int_at("peaks.reverse.index") == 3
    expect shown.int_at("peaks.separation_mv") == -220
    expect shown.json_at("peaks.current_ratio") == "null"
  })
}

test "a corrected peak may be larger than any current that can be sent" {
  with_server(() => {
    ann = new_lead("ann")
    points: List<(F64, F64)> = [(0.0, 1000.0), (0.5, 1000.0), (0.0, -1000.0)]
    added = add_study_with_blanks(
      ann,
      [Sweep { scan_rate_v_per_s: 0.1, points }],
      [Blank { scan_rate_v_per_s: 0.1, points: points.map(((e, i)) => (e, -i)) }],
    )

    _ = settled(ann, added.study)
    expect ann.get(added.sweeps[0]).int_at("peaks.forward.current_a") == 2000
    expect ann.get(added.sweeps[0]).int_at("peaks.reverse.current_a") == -2000
  })
}

// ## Changing blanks

test "a change of blanks withdraws the result at once, and the peaks of just the sweeps that it fits" {
  with_server(() => {
    ann = new_lead("ann")
    Paths { study, sweeps, blanks } = add_study_with_blanks(ann)
    expect has_coefficient(settled(ann, study), 2.378e-5)
    postpone_new_jobs()
    match each("delete", "replace", "add a spare") {
      "delete" => {
        expect ann.delete(blanks[1]).status() == 204
        expect ann.get(sweeps[1]).json_at("peaks") == "null"
        expect ann.get(sweeps[1]).json_at("corrected_points") == "null"
      }
      "replace" => {
        expect ann.delete(blanks[1]).status() == 204
        weaker = add_blank(ann, study, Blank { ..example_blank(1.0), scan_rate_v_per_s: 0.4 })
        second = ann.get(sweeps[1])
        expect has_blank(second, weaker) and second.json_at("peaks") == "null"
        expect has_corrected_points(second, [
          (0.0, 3.0),
          (0.28, 61.0),
          (0.5, 27.0),
          (0.22, -45.0),
          (0.0, -3.0),
        ])
      }
      else => _ = add_blank(ann, study, example_blank(4.0))
    }

    expect is_pending(ann.get(study))
    expect is_near(ann.get(sweeps[0]), "peaks.forward.current_a", 29e-6)
  })
}

test "a result isn't withdrawn again by a job that had nothing left to do" {
  with_server(() => {
    ann = new_lead("ann")
    expect broken_rule([
      """
        create function refuse() returns trigger language plpgsql as $$
        begin raise 'peaks were saved twice'; end $$
        """,
      """
        create trigger refuse before update on sweep for each row
        when (old.peaks is not null and new.peaks is not null) execute function refuse()
        """,
    ]) == ""

    // Each sweep has two jobs, one of its own and one of its blank's.
    postpone_new_jobs()
    (study, since) = (add_study_with_blanks(ann).study, checkpoint())
    resume_jobs()
    expect has_coefficient(settled(ann, study), 2.378e-5)
    expect becomes_true(1m, () => test_db.rows("select id from st_jobs").is_empty())
    expect not since.was_logged("find_peaks failed")
  })
}

// The job reads its sweep while a blank's upload waits for the group's lock, and saves after it.
test "a job drops the peaks that it found if its sweep's blank has changed meanwhile" {
  with_server(() => {
    ann = new_lead("ann")
    (study, other) = (add_study(ann), add_study(ann))
    _ = (settled(ann, study), settled(ann, other))
    postpone_new_jobs()
    (sweep, since) = (add_sweep(ann, study, example_sweep(1.0)), checkpoint())
    stop_postponing()
    during_slow_change(ann, other, () => {
      _ = tasks.all(
        () => add_blank(ann, study, example_blank(1.0)),
        () => {
          wait(1s)
          release_postponed_jobs()
        },
      )
    })

    _ = settled(ann, study)
    expect is_near(ann.get(sweep), "peaks.forward.current_a", 29e-6)
    expect not since.was_logged("find_peaks failed")
  })
}

type Slot = Int where 0 <= it <= 2
type Edit = toggle_sweep(Slot) | toggle_blank(Slot) | let_jobs_run
type Edits = List<Edit> where it.size <= 10

// Each sweep shows its blank, and either no peaks or the ones for that blank.
fn expect_current_peaks(by: TestClient, sweeps: [Text?], blanks: [Text?]) {
  for slot, path in sweeps {
    shown = by.get(path else continue)
    k = F64(slot + 1)
    expect if blanks[slot] is some(blank) {
      has_blank(shown, blank)
    } else {
      shown.json_at("blank_id") == "null"
    }

    height_ua = if blanks[slot] is none { 29.0 * k + k * k } else { 29.0 * k }
    expect shown.json_at("peaks") == "null"
      or is_near(shown, "peaks.forward.current_a", height_ua * 1e-6)
  }
}

test "the peaks and the result don't depend on the order of uploads and deletions" (edits: Edits) {
  set_time_limit(3m)
  with_server(() => {
    ann = new_lead("ann")
    study = add_study(ann)
    var sweeps = List<Text?>.filled(3, none), blanks = List<Text?>.filled(3, none)
    for step in edits {
      match step {
        :toggle_sweep(slot) => if sweeps[slot].take() is some(path) {
          expect ann.delete(path).status() == 204
        } else {
          sweeps[slot] = add_sweep(ann, study, example_sweeps()[slot])
        }
        :toggle_blank(slot) => if blanks[slot].take() is some(path) {
          expect ann.delete(path).status() == 204
        } else {
          blanks[slot] = add_blank(ann, study, example_blanks()[slot])
        }
        :let_jobs_run => wait(1s)
      }

      expect_current_peaks(ann, sweeps, blanks)
    }

    for slot in 0..3 {
      if sweeps[slot] is none { sweeps[slot] = add_sweep(ann, study, example_sweeps()[slot]) }
    }

    judged = settled(ann, study)
    expect_current_peaks(ann, sweeps, blanks)
    blank_count = blanks.count(blank => blank is not none)
    expect judged.int_at("blank_count") == blank_count
    expect match blank_count {
      0 => has_coefficient(judged, 3.079e-5)
      3 => has_coefficient(judged, 2.378e-5)
      else => has_failed(judged, ["blanks"])
    }
  })
}
