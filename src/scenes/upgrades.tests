// Starting the server on a database that an earlier release left.
import json
import sql
import server/scenarios { TestClient, becomes_true }
import server/test_db
import ../main { with_upgraded_server }
import ../testing/checks { has_coefficient, has_failed }
import ../testing/clients { add_member, admin }
import ../testing/requests { add_blanks, found, peak_fields, search_path, settled }
import ../testing/samples { example_blanks }

with main

// How many of the steps in database.stet each earlier release ran, and the first that it lacked.
table Release            | step_count: Int {
  without_rounding_slack | 11  // judge_irreversible_studies_again
  counting_close_rates   | 21  // judge_close_scan_rates_again
  with_four_tests        | 22  // add_sweep_direction
  without_blanks         | 28  // create_blank
  with_seven_tests       | 36  // sweeps_are_in_proportion
}

// A test describes each stored sweep by a row of this table. Its second point is the forward peak,
// its third is the turn, and its fourth is the return peak.
const create_outline: Sql = """
  create table outline (
    compound text default 'Fc',
    scan_rate_v_per_s float8,
    concentration_mmol_per_l float8 default 1,
    potentials_v float8[] default array[0, 0.28, 0.5, 0.22, 0],
    currents_a float8[])
  """

// These add a group, a study for each of the outlines' compounds, and their sweeps. A sweep goes by
// way of JSON, which leaves out `sets_off` for a release that had no such column.
const store_outlines: [Sql] = [
  "insert into research_group (name) values ('Volta')",
  """
    insert into study (group_id, compound, compound_key, solvent, solvent_key, date, electrons,
      temperature_k)
    select id, compound, lower(compound), 'DMF', 'dmf', '2027-01-07', 1, 298.15
    from research_group, (select distinct compound from outline order by compound) compounds
    """,
  """
    with wanted as (
      select outline.*, gen_random_uuid() as id, group_id, study.id as study_id, 0.07 as area_cm2,
        2 as turn_index,
        case when potentials_v[1] < potentials_v[3] then 'rising' else 'falling' end as sets_off,
        jsonb_build_object(
          'forward', jsonb_build_object(
            'index', 1, 'potential_v', potentials_v[2], 'current_a', currents_a[2]),
          'reverse', jsonb_build_object(
            'index', 3, 'potential_v', potentials_v[4], 'current_a', currents_a[4]),
          'switching_current_a', currents_a[3]) as peaks
      from study join outline using (compound))
    insert into sweep
    select stored.* from wanted, jsonb_populate_record(null::sweep, to_jsonb(wanted)) stored
    """,
  "drop table outline",
]

// `sweeps` adds rows to `outline`, and `results` save what that release made of their studies.
fn after_upgrade_from(release: Release, sweeps: Sql, results: [Sql], scene: fn()) {
  inserts: List<Sql> = [create_outline, sweeps]
  with_upgraded_server(release.step_count, inserts + store_outlines + results, scene)
}

fn join_stored_group() -> TestClient {
  add_member(admin().get("/groups").text_at("items.0.id"), "ann", "student").client
}

test "a study that an earlier release failed at the ratio's very limit is judged again" {
  sweeps: Sql = """
    insert into outline (scan_rate_v_per_s, currents_a)
    select n * n, array[0, n * 1e-5, n * 4e-6, n * -6.2e-6, 0] from generate_series(1, 3) n
    """
  results: [Sql] = [
    """
      update study set status = 'failed', fit_due_at = null, failed_tests = '["peak_current_ratio"]'
      """,
  ]

  after_upgrade_from(:without_rounding_slack, sweeps, results, () => {
    expect becomes_true(
      1m,
      () => test_db.rows("select 1 from study where status = 'reported'").size == 1,
    )
  })
}

test "a coefficient that an earlier release gave for two scan rates is withdrawn" {
  sweeps: Sql = """
    insert into outline (scan_rate_v_per_s, currents_a)
    select rate, array[0, rate, 0.4 * rate, -0.72 * rate, 0]
    from unnest(array[0.1, 0.10000000149, 0.4]) rate
    """
  results: [Sql] = [
    """
      update study set status = 'reported', fit_due_at = null, diffusion_cm2_per_s = 1e-5,
        correlation = 1, slope = 1, intercept_a = 0
      """,
  ]

  after_upgrade_from(:counting_close_rates, sweeps, results, () => {
    expect becomes_true(
      1m,
      () => test_db.rows("select failed_tests from study") == [[`["scan_rates"]`]],
    )
  })
}

test "stored studies are judged by all six tests, and show no wrong coefficient meanwhile" {
  sweeps: Sql = """
    insert into outline (compound, scan_rate_v_per_s, potentials_v, currents_a)
    select name, rate, array[start_v, forward_v, turn_v, reverse_v, start_v],
      array[0, k * 29e-6, k * 12e-6, k * -21e-6, 0]
    from (values
      ('base', 0.1, 1, 0, 0.28, 0.5, 0.22),
      ('base', 0.4, 2, 0, 0.28, 0.5, 0.22),
      ('base', 0.9, 3, 0, 0.28, 0.5, 0.22),
      ('falling', 0.1, -1, 0, -0.28, -0.5, -0.22),
      ('falling', 0.4, -2, 0, -0.28, -0.5, -0.22),
      ('falling', 0.9, -3, 0, -0.28, -0.5, -0.22),
      ('wrong side', 0.1, 1, 0, 0.28, 0.5, 0.34),
      ('wrong side', 0.4, 2, 0, 0.28, 0.5, 0.34),
      ('wrong side', 0.9, 3, 0, 0.28, 0.5, 0.34),
      ('two couples', 0.1, 1, 0, 0.28, 0.5, 0.22),
      ('two couples', 0.4, 2, 0, 0.28, 0.5, 0.22),
      ('two couples', 0.9, 3, 1, 1.28, 1.5, 1.22),
      ('near repeat', 0.1, 1, 0, 0.28, 0.5, 0.22),
      ('near repeat', 0.101, 1, 0, 0.28, 0.5, 0.22),
      ('near repeat', 0.4, 3, 0, 0.28, 0.5, 0.22),
      ('wrong units', 0.1, 1e6, 0, 0.28, 0.5, 0.22),
      ('wrong units', 0.4, 2e6, 0, 0.28, 0.5, 0.22),
      ('wrong units', 0.9, 3e6, 0, 0.28, 0.5, 0.22),
      ('two sweeps', 0.1, 1, 0, 0.28, 0.5, 0.22),
      ('two sweeps', 0.9, -3, 0.5, 0.22, 0, 0.28)
    ) wave (name, rate, k, start_v, forward_v, turn_v, reverse_v)
    """
  results: [Sql] = [
    """
      update study set status = 'reported', fit_due_at = null, correlation = 1, slope = 9.17e-5,
        intercept_a = 0, diffusion_cm2_per_s = case compound
          when 'wrong units' then 2.378e7 when 'near repeat' then 9.6e-5 else 2.378e-5 end
      where compound <> 'two sweeps'
      """,
    """
      update study set status = 'failed', fit_due_at = null, failed_tests = '["scan_rates"]'
      where compound = 'two sweeps'
      """,
  ]

  after_upgrade_from(:with_four_tests, sweeps, results, () => {
    ann = join_stored_group()
    expect becomes_true(1m, () => {
      expect found(ann, `diffusion_cm2_per_s > 0 and not compound in ("base", "falling")`) == ""
      found(ann, `status = "pending"`) == ""
    })

    outcomes: List<(Text, List<Text>)> = [
      ("base", []),
      ("falling", []),
      ("wrong side", ["peak_separation"]),
      ("two couples", ["same_couple"]),
      ("near repeat", ["scan_rates"]),
      ("wrong units", ["coefficient_size"]),
      ("two sweeps", ["scan_rates", "same_couple"]),
    ]
    for (name, tests) in outcomes {
      id = ann.get(search_path("compound = {json.quote(name)}", "")).text_at("items.0.id")
      study = ann.get("/studies/{id}")
      expect if tests.is_empty() {
        has_coefficient(study, 2.378e-5)
      } else {
        has_failed(study, tests)
      }
    }
  })
}

test "a study that was stored before there were blanks gets the same result, and can be given some" {
  // These are `example_sweeps()`.
  sweeps: Sql = """
    insert into outline (scan_rate_v_per_s, currents_a) values
      (0.1, array[1e-6, 30e-6, 13e-6, -22e-6, -1e-6]),
      (0.4, array[4e-6, 62e-6, 28e-6, -46e-6, -4e-6]),
      (0.9, array[9e-6, 96e-6, 45e-6, -72e-6, -9e-6])
    """
  results: [Sql] = [
    """
      update study set status = 'reported', fit_due_at = null, diffusion_cm2_per_s = 3.079e-5,
        correlation = 0.9998, slope = 1.0436e-4, intercept_a = -3.33e-6
      """,
  ]

  after_upgrade_from(:without_blanks, sweeps, results, () => {
    ann = join_stored_group()
    study = "/studies/{ann.get("/studies").text_at("items.0.id")}"
    expect has_coefficient(settled(ann, study), 3.079e-5)
    expect ann.get(study).int_at("blank_count") == 0
    expect peak_fields(ann, study, "failed_tests") == ["[]", "[]", "[]"]

    _ = add_blanks(ann, study, example_blanks())
    expect has_coefficient(settled(ann, study), 2.378e-5)
  })
}

test "stored studies are judged for `proportionality`, and show no wrong coefficient meanwhile" {
  // Each study is named for its fastest peak, in µA.
  sweeps: Sql = """
    insert into outline (compound, scan_rate_v_per_s, concentration_mmol_per_l, currents_a)
    select name, rate, concentration, array[0, peak, 0.4 * peak, -0.72 * peak, 0]
    from (values ('90', 1, 90e-6), ('117', 1, 117e-6), ('117, dilute', 0.001, 117e-6))
        solution (name, concentration, fastest),
      lateral (values (0.01, 9e-6), (0.04, 18e-6), (1, fastest)) wave (rate, peak)
    """
  results: [Sql] = [
    """
      update study set status = 'reported', fit_due_at = null, diffusion_cm2_per_s = 2.290e-5,
        correlation = 1, slope = 9e-5, intercept_a = 0
      where compound = '90'
      """,
    """
      update study set status = 'reported', fit_due_at = null, diffusion_cm2_per_s = 4.170e-5,
        correlation = 0.9997, slope = 1.2144e-4, intercept_a = -4.62e-6
      where compound = '117'
      """,
    """
      update study set status = 'failed', fit_due_at = null, failed_tests = '["coefficient_size"]',
        correlation = 0.9997, slope = 1.2144e-4, intercept_a = -4.62e-6
      where compound = '117, dilute'
      """,
  ]

  after_upgrade_from(:with_seven_tests, sweeps, results, () => {
    ann = join_stored_group()
    expect becomes_true(1m, () => {
      expect found(ann, "diffusion_cm2_per_s > 3e-5") == ""
      found(ann, `status = "pending"`) == ""
    })

    listed = ann.get(search_path("", "compound"))
    studies = List.filled_by(3, i => ann.get("/studies/{listed.text_at("items.{i}.id")}"))
    expect studies.map(study => study.text_at("compound")) == ["117", "117, dilute", "90"]
    expect studies[..2].all(study => has_failed(study, ["proportionality"]))
    expect has_coefficient(studies[2], 2.290e-5)
  })
}
