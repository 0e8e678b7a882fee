// The database's own rules. These send the statements that a faulty route might.
import sql
import ../main { with_server }
import ../testing/checks { has_coefficient, has_failed, is_pending }
import ../testing/clients { new_lead }
import ../testing/direct_sql { broken_rule }
import ../testing/requests {
  add_blank, add_blanks, add_scattered_study, add_study, add_study_of, add_study_with_blanks,
  add_sweep, add_sweeps, result_with_third, settled,
}
import ../testing/samples {
  Sweep, example_blank, example_blanks, reduction, shaped_wave, wave, wave_with_peak,
  waves_with_peaks,
}

with main

fn withdraw() -> sql.Statement {
  """
    update study set status = 'pending', fit_due_at = now(), failed_tests = '[]',
      diffusion_cm2_per_s = null, correlation = null, slope = null, intercept_a = null
    """
}

fn report(
  correlation: F64,
  diffusion_cm2_per_s: F64 = 1e-5,
  slope: F64? = 9.212e-5,
) -> sql.Statement {
  """
    update study set status = 'reported', fit_due_at = null, failed_tests = '[]',
      diffusion_cm2_per_s = {diffusion_cm2_per_s}, correlation = {correlation}, slope = {slope},
      intercept_a = 0
    """
}

// Adds a copy of the slowest sweep, with this area and concentration.
fn copy_sweep(area_cm2: F64, concentration_mmol_per_l: F64) -> sql.Statement {
  """
    insert into sweep (group_id, study_id, scan_rate_v_per_s, area_cm2, concentration_mmol_per_l,
      potentials_v, currents_a, turn_index, sets_off, peaks)
    select group_id, study_id, scan_rate_v_per_s, {area_cm2}, {concentration_mmol_per_l},
      potentials_v, currents_a, turn_index, sets_off, peaks
    from sweep order by scan_rate_v_per_s limit 1
    """
}

test "the database refuses a coefficient that isn't earned" {
  with_server(() => {
    ann = new_lead("ann")
    expect has_coefficient(settled(ann, add_scattered_study(ann)), 2.4e-5)
    expect broken_rule([report(0.991)]) == ""
    expect broken_rule([report(0.99)]) == "coefficient_passes_every_test"
    expect broken_rule(["update study set status = 'failed'"]).contains("failed_says_why")

    expect broken_rule([withdraw(), "update research_group set correlation_threshold = 0.994"])
      == ""
    expect broken_rule([report(0.993)]) == "coefficient_passes_every_test"

    // It has three sweeps, but two scan rates.
    expect broken_rule([
      withdraw(),
      copy_sweep(0.07, 1.0),
      "delete from sweep where scan_rate_v_per_s > 0.5",
    ]) == ""
    expect broken_rule([report(0.999)]) == "coefficient_passes_every_test"
  })
}

test "the database refuses a coefficient while a sweep waits for its peaks" {
  with_server(() => {
    ann = new_lead("ann")
    expect has_coefficient(settled(ann, add_scattered_study(ann)), 2.4e-5)
    expect broken_rule([withdraw(), "update sweep set peaks = null"]) == ""
    expect broken_rule([report(0.999)]) == "coefficient_passes_every_test"
  })
}

// Each leaves a study of four sweeps fit for a coefficient, but perhaps not for the one it has.
fn changes_to_inputs() -> List<(sql.Statement, Text)> {
  [
    (copy_sweep(0.07, 1.0), "sweeps_withdraw_result"),
    ("delete from sweep where scan_rate_v_per_s = 0.2", "sweeps_withdraw_result"),
    ("update sweep set area_cm2 = 0.08", "sweeps_withdraw_result"),
    ("update sweep set concentration_mmol_per_l = 2", "sweeps_withdraw_result"),
    ("update study set temperature_k = 300", "conditions_withdraw_result"),
    ("update study set electrons = 11", "conditions_withdraw_result"),
    ("update research_group set correlation_threshold = 0.98", "threshold_withdraws_results"),
  ]
}

test "the database refuses to change what a result depends on, unless it's withdrawn" {
  with_server(() => {
    ann = new_lead("ann")
    for (gain, status) in [(1.0, "reported"), (3.0, "failed")] {
      for (change, rule) in changes_to_inputs() {
        expect ann.patch("/group", `{"correlation_threshold":0.99}`).status() == 200
        study = add_study(ann)
        expect ann.patch(study, `{"electrons":10}`).status() == 200
        _ = add_sweeps(ann, study, [0.1, 0.4, 0.9].map(rate => shaped_wave(rate, 6.0, 1.0)))
        _ = add_sweep(ann, study, Sweep {
          ..shaped_wave(0.2 * gain, 6.0, 1.0),
          scan_rate_v_per_s: 0.2,
        })

        expect settled(ann, study).text_at("status") == status
        expect broken_rule([copy change]) == rule
        expect broken_rule([change, withdraw()]) == ""
        expect ann.delete(study).status() == 204
      }
    }
  })
}

test "the database refuses a withdrawal that's only half done" {
  with_server(() => {
    ann = new_lead("ann")
    expect has_coefficient(settled(ann, add_scattered_study(ann)), 2.4e-5)
    slips: List<sql.Statement> = [
      "update study set correlation = 0.999",
      "update study set slope = 1e-4",
      "update study set intercept_a = 0",
    ]
    for slip in slips {
      expect broken_rule([withdraw(), slip]).contains("pending_has_no_fit")
    }
  })
}

test "the database refuses a coefficient if one sweep is outside the reversible limits" {
  with_server(() => {
    ann = new_lead("ann")
    study = add_scattered_study(ann)
    for odd in [
      shaped_wave(0.2, 49.9999, 1.0),
      shaped_wave(0.2, 80.0001, 1.0),
      shaped_wave(0.2, 60.0, 0.8999999),
      shaped_wave(0.2, 60.0, 1.1000001),
      wave(0.2, gain: 1e-15),
    ] {
      added = add_sweep(ann, study, odd)
      expect settled(ann, study).text_at("status") == "failed"
      expect broken_rule([report(0.999)]) == "coefficient_passes_every_test"
      expect ann.delete(added).status() == 204
    }

    for conditions in [`{"electrons":2}`, `{"electrons":1,"temperature_k":200}`] {
      expect is_pending(ann.patch(study, conditions))
      expect broken_rule([report(0.999)]) == "coefficient_passes_every_test"
    }

    expect is_pending(ann.patch(study, `{"temperature_k":298.15}`))
    expect broken_rule([report(0.999)]) == ""
  })
}

test "the database refuses a coefficient that the sweeps don't support" {
  with_server(() => {
    ann = new_lead("ann")
    for third in [
      shaped_wave(0.9, -60.0, 1.0),
      wave_with_peak(0.9, 87.0).with_potentials(e => e + 0.1000001),
      reduction(),
      wave_with_peak(0.4199, 58.0),
      wave_with_peak(0.1049, 29.0),
    ] {
      judged = result_with_third(ann, third)
      expect judged.text_at("status") == "failed"
      expect broken_rule([report(0.999)]) == "sweeps_support_coefficient"
      expect ann.delete("/studies/{judged.text_at("id")}").status() == 204
    }

    // This is as far out as the slack allows, and the study would stay pending if they disagreed.
    at_limits = wave_with_peak(0.42000000001, 59.43231).with_potentials(e => e + 0.1 + 1.4e-9)
    expect has_coefficient(result_with_third(ann, at_limits), 2.378e-5)
    expect broken_rule([report(0.999, 1e-3)]) == ""
    expect broken_rule([report(0.999, 1.0000001e-3)]) == "sweeps_support_coefficient"
  })
}

test "the database refuses a coefficient if a peak is over 10% from the expected one" {
  with_server(() => {
    ann = new_lead("ann")
    for sign in [1.0, -1.0] {
      // Over the roots of their rates, these are 95, 105 and 99 µA.
      study = add_study_of(ann, waves_with_peaks([1.0, 4.0, 9.0], [sign * 95.0, 210.0, 297.0]))
      _ = settled(ann, study)
      for slope in [105e-6 / 1.1, 95e-6 / 0.9] {
        expect broken_rule([report(0.999, slope: slope)]) == ""
      }

      wrong: [F64?] = [105e-6 / 1.1000001, 95e-6 / 0.8999999, -100e-6, 0.0, none]
      for slope in wrong {
        expect broken_rule([report(0.999, slope: slope)]) == "sweeps_are_in_proportion"
      }

      expect ann.delete(study).status() == 204
    }
  })
}

test "the database keeps a study's sweeps at one area and concentration" {
  with_server(() => {
    _ = add_scattered_study(new_lead("ann"))
    expect broken_rule([withdraw(), copy_sweep(0.08, 1.0)]) == "sweeps_share_setup"
    expect broken_rule([withdraw(), copy_sweep(0.07, 0.5)]) == "sweeps_share_setup"
    expect broken_rule([withdraw(), "update sweep set area_cm2 = 1 where scan_rate_v_per_s = 0.1"])
      == "sweeps_share_setup"

    expect broken_rule([withdraw(), copy_sweep(0.07, 1.0)]) == ""
    expect broken_rule([withdraw(), "update sweep set area_cm2 = 1"]) == ""
  })
}

test "the database refuses a peak that isn't one of its own half's points" {
  with_server(() => {
    ann = new_lead("ann")
    study = add_study(ann)
    points: List<(F64, F64)> = [(0.0, 5e-324), (0.5, -0.0), (0.2, 5e-324), (0.0, -0.0)]
    _ = add_sweep(ann, study, Sweep { scan_rate_v_per_s: 0.1, points })
    expect settled(ann, study).text_at("status") == "failed"

    slips: List<sql.Statement> = [
      "update sweep set peaks = jsonb_set(peaks, array['forward', 'index'], '2')",
      "update sweep set peaks = jsonb_set(peaks, array['reverse', 'index'], '0')",
      "update sweep set peaks = jsonb_set(peaks, array['forward', 'index'], '-1')",
      "update sweep set peaks = jsonb_set(peaks, array['reverse', 'index'], '4')",
      "update sweep set peaks = jsonb_set(peaks, array['forward', 'current_a'], '1')",
      "update sweep set peaks = jsonb_set(peaks, array['reverse', 'current_a'], '1')",
    ]
    for slip in slips {
      expect broken_rule([withdraw(), slip]).contains("peaks_are_in_their_halves")
    }
  })
}

test "the database refuses a direction that isn't the sweep's own" {
  with_server(() => {
    _ = add_scattered_study(new_lead("ann"))
    expect broken_rule(["update sweep set sets_off = 'falling'"]).contains("direction_fits_points")
  })
}

test "the database keeps a study's blanks counted, at its area, and no newer than its result" {
  with_server(() => {
    ann = new_lead("ann")
    study = add_study(ann)
    _ = add_blanks(ann, study, example_blanks()[..2])
    _ = settled(ann, study)
    expect broken_rule(["delete from blank", "update study set blank_count = 0"])
      == "blanks_withdraw_result"
    expect broken_rule([withdraw(), "delete from blank"]) == "blanks_are_counted"
    expect broken_rule([withdraw(), "update study set blank_count = 0"]) == "blanks_are_counted"
    expect broken_rule([withdraw(), "update blank set area_cm2 = scan_rate_v_per_s"])
      == "blanks_share_area"

    _ = add_sweep(ann, study, wave(0.1))
    expect broken_rule([withdraw(), "update blank set area_cm2 = 1"]) == "blanks_share_area"
    expect broken_rule([withdraw(), "update sweep set area_cm2 = 1"]) == "blanks_share_area"
  })
}

test "the database refuses a sweep's peaks for another blank, or a blank that isn't its own" {
  with_server(() => {
    ann = new_lead("ann")
    added = add_study_with_blanks(ann)
    _ = add_study_with_blanks(new_lead("bo"), [], [example_blank(1.0)])
    expect has_coefficient(settled(ann, added.study), 2.378e-5)

    slips: List<(sql.Statement, Text)> = [
      ("update sweep set peaks_blank_id = null", "peaks_are_for_its_blank"),
      (
        """
          update sweep set peaks = null,
            blank_id = (select id from blank where scan_rate_v_per_s = 0.9)
          """,
        "blank_is_of_its_study_and_rate",
      ),
      (
        """
          update sweep set peaks = null, blank_id = (select id from blank where group_id <> sweep.group_id)
          where scan_rate_v_per_s = 0.1
          """,
        "blank_is_of_its_study_and_rate",
      ),
      ("update sweep set blank_id = null, peaks_blank_id = null", "peaks_are_in_their_halves"),
      (
        "update sweep set peaks = jsonb_set(peaks, array['forward', 'index'], '2')",
        "peaks_are_in_their_halves",
      ),
      (
        "update sweep set peaks = jsonb_set(peaks, array['reverse', 'index'], '5')",
        "peaks_are_in_their_halves",
      ),
    ]
    for (slip, rule) in slips { expect broken_rule([withdraw(), slip]).contains(rule) }

    expect broken_rule(["update sweep set blank_id = blank_id"]) == "pairing_withdraws_result"
    expect ann.delete(added.study).status() == 204
  })
}

test "the database refuses a fit while a sweep lacks a blank" {
  with_server(() => {
    ann = new_lead("ann")
    added = add_study_with_blanks(ann, blanks: example_blanks()[..2])
    expect has_failed(settled(ann, added.study), ["blanks"])
    expect broken_rule([report(0.999)]) == "fit_lacks_no_blank"
    expect broken_rule(["update study set slope = 1e-4"]) == "fit_lacks_no_blank"

    _ = add_blank(ann, added.study, example_blank(3.0))
    expect has_coefficient(settled(ann, added.study), 2.378e-5)
    expect broken_rule([report(0.999)]) == ""
  })
}
