// A study's coefficient, or the tests that it fails. Those are in the order that it lists them.
import json
import ../main { with_server }
import ../testing/checks { has_coefficient, has_failed, is_near, is_pending }
import ../testing/clients { new_lead }
import ../testing/requests {
  add_blank, add_scattered_study, add_study, add_study_of, add_sweep, add_sweeps, found,
  peak_fields, result_of, result_with_third, search_path, settled,
}
import ../testing/samples {
  Blank, Sweep, example_blank, reduction, shaped_wave, wave, wave_with_peak, waves,
  waves_with_peaks,
}

with main

// At 1 mmol/L, these are reported as 2.378e-5 cm²/s.
fn passing_waves(concentration_mmol_per_l: F64 = 1.0) -> List<Sweep> {
  waves_with_peaks([0.1, 0.4, 0.9], [29.0, 58.0, 87.0])
    .map(sweep => Sweep { ..sweep, concentration_mmol_per_l })
}

// ## Showing the current result

// The roots of the rates are 1, 2 and 3, and the forward peaks are 21, 39 and 61 µA. By hand, the
// line is 20 µA × √v + ⅓ µA. The reverse peaks would give another, since the ratios differ.
test "a study shows the line through its forward peaks, and the coefficient for its setup" {
  with_server(() => {
    ann = new_lead("ann")
    study = add_study(ann)
    expect ann.patch(study, `{"electrons":2,"temperature_k":310}`).status() == 200
    for (rate, peak, back) in [(9.0, -61e-6, 0.8), (1.0, -21e-6, 0.65), (4.0, -39e-6, 0.72)] {
      _ = add_sweep(ann, study, Sweep {
        scan_rate_v_per_s: rate,
        area_cm2: 0.02,
        concentration_mmol_per_l: 0.5,
        points: [(0.5, 0.0), (0.22, peak), (0.0, 0.4 * peak), (0.25, -back * peak)],
      })
    }

    shown = settled(ann, study)
    expect is_near(shown, "slope", 20e-6) and is_near(shown, "intercept_a", 1e-6 / 3.0)
    expect is_near(shown, "correlation", 0.99833749)
    expect is_near(shown, "diffusion_cm2_per_s", 7.2032456e-06)

    wanted = "slope > 1.9e-5 and intercept_a < 3.4e-7 and correlation > 0.998 and electrons = 2"
    listed = ann.get(search_path("{wanted} and temperature_k = 310", ""))
    expect listed.json_at("items") == "[{shown.body}]"

    // A study that fails still shows its line.
    expect ann.patch("/group", `{"correlation_threshold":0.999}`).status() == 200
    failed = settled(ann, study)
    expect has_failed(failed, ["correlation"])
    expect is_near(failed, "slope", 20e-6) and is_near(failed, "intercept_a", 1e-6 / 3.0)
  })
}

test "a study's result follows its sweeps, and an old one is never shown" {
  with_server(() => {
    ann = new_lead("ann")
    study = add_study(ann)
    expect has_failed(settled(ann, study), ["scan_rates"])
    _ = add_sweeps(ann, study, [wave(0.1), wave(0.4), wave(0.1)])
    expect has_failed(settled(ann, study), ["scan_rates"])
    _ = add_sweep(ann, study, wave(0.9))
    expect has_coefficient(settled(ann, study), 2.4e-5)

    no_return: List<(F64, F64)> = [(0.0, 0.0), (0.28, 9e-4), (0.5, 4e-4), (0.4, 3e-4)]
    spoiler = add_sweep(ann, study, Sweep { scan_rate_v_per_s: 0.2, points: no_return })
    expect is_pending(ann.get(study))
    expect has_failed(settled(ann, study), ["correlation", "peak_separation", "peak_current_ratio"])

    expect ann.delete(spoiler).status() == 204
    expect has_coefficient(settled(ann, study), 2.4e-5)
  })
}

test "a study is judged again when its conditions change, but not when it's renamed" {
  with_server(() => {
    ann = new_lead("ann")
    study = add_study_of(ann, waves())
    expect has_coefficient(settled(ann, study), 2.4e-5)
    expect has_coefficient(ann.patch(study, `{"compound":"Fc"}`), 2.4e-5)

    expect is_pending(ann.patch(study, `{"temperature_k":273.15}`))
    expect has_coefficient(settled(ann, study), 2.4e-5 * 273.15 / 298.15)
    expect is_pending(ann.patch(study, `{"electrons":2}`))
    expect has_failed(settled(ann, study), ["peak_separation"])
  })
}

// ## `scan_rates` and `correlation`

test "a near repeat isn't a third scan rate, but it goes into the fit" {
  with_server(() => {
    ann = new_lead("ann")
    near = add_study_of(ann, [
      wave_with_peak(0.1, 29.0),
      wave_with_peak(0.101, 29.0),
      wave_with_peak(0.4, 87.0),
    ])
    judged = settled(ann, near)
    expect has_failed(judged, ["scan_rates"])
    for field in ["correlation", "slope", "intercept_a"] { expect judged.json_at(field) == "null" }

    apart = add_study_of(ann, [
      wave_with_peak(0.1, 29.0),
      wave_with_peak(0.106, 29.0),
      wave_with_peak(0.4, 58.0),
    ])
    expect has_coefficient(settled(ann, apart), 2.447e-5)

    repeated = add_study_of(ann, passing_waves() + [wave_with_peak(0.101, 87.0)])
    expect has_failed(settled(ann, repeated), ["correlation"])
  })
}

test "a new threshold applies to all of the group's studies, and to nobody else's" {
  with_server(() => {
    (ann, bo) = (new_lead("ann"), new_lead("bo"))
    (hers, his) = (add_scattered_study(ann), add_scattered_study(bo))
    expect has_coefficient(settled(ann, hers), 2.4e-5) and has_coefficient(settled(bo, his), 2.4e-5)

    expect ann.patch("/group", `{"correlation_threshold":0.994}`).status() == 200
    expect ann.get(hers).json_at("diffusion_cm2_per_s") == "null"
    expect has_coefficient(bo.get(his), 2.4e-5)
    expect has_failed(settled(ann, hers), ["correlation"])
    expect ann.get(hers).json_at("correlation").starts_with("0.9933")

    expect ann.patch("/group", `{"correlation_threshold":0.993}`).status() == 200
    expect has_coefficient(settled(ann, hers), 2.4e-5)
  })
}

// ## `proportionality`

test "peaks that grow with the scan rate itself fail `proportionality`, and still show their fit" {
  with_server(() => {
    ann = new_lead("ann")
    sweeps = waves_with_peaks([0.05, 0.1, 0.2], [10.0, 20.0, 40.0])
    study = add_study_of(ann, sweeps)
    judged = settled(ann, study)
    expect has_failed(judged, ["proportionality"])
    expect is_near(judged, "correlation", 0.9958268) and is_near(judged, "slope", 1.353932e-4)
    expect peak_fields(ann, study, "failed_tests") == ["[]", "[]", "[]"]

    wide = sweeps.map(sweep => sweep.with_potentials(e => if e == 0.22 { 0.18 } else { e }))
    expect has_failed(result_of(ann, wide), ["proportionality", "peak_separation"])

    dilute = sweeps.map(sweep => Sweep { ..sweep, concentration_mmol_per_l: 0.001 })
    expect has_failed(result_of(ann, dilute), ["proportionality"])

    expect ann.patch("/group", `{"correlation_threshold":0.999}`).status() == 200
    expect has_failed(settled(ann, study), ["correlation"])
  })
}

test "one peak that's out of proportion fails the study, though the line fits" {
  with_server(() => {
    ann = new_lead("ann")
    for (rates, peaks) in [
      ([0.01, 0.04, 1.0][..], [9.0, 18.0, 117.0][..]),
      ([0.01, 0.04, 0.09, 1.0][..], [9.0, 21.0, 27.0, 90.0][..]),
    ] {
      expect has_failed(result_of(ann, waves_with_peaks(rates, peaks)), ["proportionality"])
    }

    right = waves_with_peaks([0.01, 0.04, 1.0], [9.0, 18.0, 90.0])
    expect has_coefficient(result_of(ann, right), 2.290e-5)
  })
}

// The expected peaks are 30, 60 and 90 µA.
fn offset_waves(offset: F64) -> List<Sweep> {
  waves_with_peaks([0.1, 0.4, 0.9], [30.0 + offset, 60.0 + offset, 90.0 + offset])
}

test "a peak may be up to 10% above or below the expected one, in either sign convention" {
  with_server(() => {
    ann = new_lead("ann")
    for sign in [1.0, -1.0] {
      for (offset, passes) in [(2.9, true), (-2.9, true), (3.1, false), (-3.1, false)] {
        sweeps = offset_waves(offset).map(sweep => sweep.with_currents(i => sign * i))
        judged = result_of(ann, sweeps)
        expect if passes {
          has_coefficient(judged, 2.545e-5)
        } else {
          has_failed(judged, ["proportionality"])
        }
      }
    }
  })
}

test "where a blank fits, it's the corrected peak that has to be in proportion" {
  with_server(() => {
    ann = new_lead("ann")
    study = add_study_of(ann, offset_waves(4.0))
    expect has_failed(settled(ann, study), ["proportionality"])

    for rate in [0.1, 0.4, 0.9] {
      _ = add_blank(ann, study, Blank { ..example_blank(2.0), scan_rate_v_per_s: rate })
    }

    expect has_coefficient(settled(ann, study), 2.545e-5)
  })
}

// ## `peak_separation` and `peak_current_ratio`

// The database checks these limits too, and a study would stay pending if it disagreed.
test "a study whose sweeps are at the very ends of the reversible limits gets its coefficient" {
  with_server(() => {
    ann = new_lead("ann")
    for (electrons, temperature_k) in [(1, 298.15), (3, 298.15), (2, 193.7975)] {
      study = add_study(ann)
      conditions = json.object().put("electrons", electrons).put("temperature_k", temperature_k)
      expect ann.patch(study, conditions.finish()).status() == 200
      scale = temperature_k / 298.15 / F64(electrons)
      _ = add_sweep(ann, study, shaped_wave(0.1, 50.0 * scale, 0.9))
      _ = add_sweep(ann, study, shaped_wave(0.4, 80.0 * scale, 1.1))

      // This is as far out as the slack allows.
      _ = add_sweep(ann, study, shaped_wave(0.9, 80.0 * scale + 4e-7, 0.9 - 9e-10))
      expect has_coefficient(settled(ann, study), 2.4e-5 * scale / F64(electrons * electrons))
    }
  })
}

test "a study gets its coefficient from reductions, and with the least current at the turn" {
  with_server(() => {
    ann = new_lead("ann")
    study = add_study(ann)
    for rate in [1.0, 4.0, 9.0] {
      peak = -3.0 * rate.sqrt()
      points: List<(F64, F64)> = [(0.5, 0.0), (0.22, peak), (5e-324, 5e-324), (0.28, -0.9 * peak)]
      _ = add_sweep(ann, study, Sweep { scan_rate_v_per_s: rate, area_cm2: 7000.0, points })
    }

    expect has_coefficient(settled(ann, study), 2.4e-5 * (3.0 / 9.212).powi(2))
  })
}

test "a return peak on the wrong side fails, whichever way the sweep sets off" {
  with_server(() => {
    ann = new_lead("ann")
    for sign in [1.0, -1.0] {
      sweeps = passing_waves()
        .map(sweep => sweep.with_potentials(e => sign * e).with_currents(i => sign * i))
      right = add_study_of(ann, sweeps)
      expect has_coefficient(settled(ann, right), 2.378e-5)
      expect peak_fields(ann, right, "separation_mv") == ["60", "60", "60"]

      wrong = add_study_of(ann, sweeps.map(sweep => sweep.with_potentials(e => if e.abs() == 0.22 {
        sign * 0.34
      } else {
        e
      })))

      expect has_failed(settled(ann, wrong), ["peak_separation"])
      expect peak_fields(ann, wrong, "separation_mv") == ["-60", "-60", "-60"]
      expect peak_fields(ann, wrong, "failed_tests") == List.filled(3, `["peak_separation"]`)
    }
  })
}

// ## `same_couple`

test "sweeps whose midpoints span more than 100 mV aren't fitted as one couple" {
  with_server(() => {
    ann = new_lead("ann")
    third = wave_with_peak(0.9, 87.0)
    expect has_coefficient(result_with_third(ann, third.with_potentials(e => e + 0.1)), 2.378e-5)
    for shift in [0.101, 1.0] {
      judged = result_with_third(ann, third.with_potentials(e => e + shift))
      expect has_failed(judged, ["same_couple"])

      study = "/studies/{judged.text_at("id")}"
      expect peak_fields(ann, study, "failed_tests") == ["[]", "[]", "[]"]
      second = ann.get("{study}/sweeps").text_at("items.1.id")
      expect ann.delete("{study}/sweeps/{second}").status() == 204
      expect has_failed(settled(ann, study), ["scan_rates", "same_couple"])
    }

    expect found(ann, `failed_tests contains "same_couple"`) == "ferrocene, ferrocene"
  })
}

test "a reduction isn't fitted with oxidations, but the sign of the currents doesn't matter" {
  with_server(() => {
    ann = new_lead("ann")
    expect has_failed(result_with_third(ann, reduction()), ["same_couple"])
    expect has_coefficient(result_with_third(ann, wave_with_peak(0.9, -87.0)), 2.378e-5)
  })
}

test "a sweep that isn't reversible isn't compared with the others" {
  with_server(() => {
    ann = new_lead("ann")
    moved = wave_with_peak(0.9, 87.0).with_potentials(e => e + 1.0)
    var weak = copy moved, wide = moved
    weak.points[3] = (1.22, -10e-6)
    wide.points[3] = (1.1, -63e-6)
    expect has_failed(result_with_third(ann, weak), ["peak_current_ratio"])
    expect has_failed(result_with_third(ann, wide), ["peak_separation"])
  })
}

// ## `coefficient_size`

test "a coefficient over 1e-3 is withheld, but the study shows its fit and can be searched for" {
  with_server(() => {
    ann = new_lead("ann")
    expect has_coefficient(settled(ann, add_study_of(ann, passing_waves(0.16))), 9.289e-4)
    expect has_coefficient(settled(ann, add_study_of(ann, passing_waves(1e5))), 2.378e-15)

    in_microamperes = passing_waves().map(sweep => sweep.with_currents(i => i * 1e6))
    for (name, sweeps, slope) in [
      ("dilute", passing_waves(0.15), 9.170605e-5),
      ("microamperes", in_microamperes, 91.70605),
    ] {
      judged = settled(ann, add_study_of(ann, sweeps, name))
      expect has_failed(judged, ["coefficient_size"])
      expect is_near(judged, "correlation", 1.0) and is_near(judged, "slope", slope)
    }

    expect found(ann, `failed_tests contains "coefficient_size"`, "compound")
      == "dilute, microamperes"
  })
}
