// The steps that build the tables, in the order that they run. For what the database checks today,
// read database_rules.stet.
import server/db
import server/db_rules
import server/idempotency_sql
import server/jobs_sql
import ./database_rules as rules

pub type Migrations {}

// At startup the server runs any of these that it hasn't run before. To change a table, add a step
// at the end, and never edit one that has run. Ids are random, so that they don't tell one group
// how much the others have stored.
pub Migrations is db.Schema {
  steps = [
    db.app_id("c53777c0ff80fac5"),
    idempotency_sql.create_table,
    db.step(
      "create_research_group",
      """
        create table research_group (
          id uuid primary key default gen_random_uuid(),
          name text not null unique,
          correlation_threshold float8 not null default 0.99
            check (correlation_threshold >= 0 and correlation_threshold < 1))
        """,
    ),
    db.step(
      "create_member",
      """
        create table member (
          id uuid primary key default gen_random_uuid(),
          group_id uuid not null references research_group,
          name text not null,
          role text not null check (role in ('student', 'lead')),
          token_hash bytea not null unique);
        create index member_by_group on member (group_id)
        """,
    ),
    db.step(
      "create_study",
      """
        create table study (
          id uuid primary key default gen_random_uuid(),
          group_id uuid not null references research_group,
          compound text not null,
          solvent text not null,
          date date not null,
          electrons int not null check (electrons >= 1),
          temperature_k float8 not null check (temperature_k > 0),
          unique (group_id, id))
        """,
    ),
    db.step(
      "create_sweep",
      """
        create table sweep (
          id uuid primary key default gen_random_uuid(),
          group_id uuid not null,
          study_id uuid not null,
          scan_rate_v_per_s float8 not null check (scan_rate_v_per_s > 0),
          area_cm2 float8 not null check (area_cm2 > 0),
          concentration_mmol_per_l float8 not null check (concentration_mmol_per_l > 0),
          potentials_v float8[] not null,
          currents_a float8[] not null check (cardinality(currents_a) = cardinality(potentials_v)),
          turn_index int not null,
          foreign key (group_id, study_id) references study (group_id, id) on delete cascade);
        create index sweep_by_study on sweep (study_id, scan_rate_v_per_s, id)
        """,
    ),
    jobs_sql.create_calls_table,
    db.step("add_sweep_peaks", "alter table sweep add column peaks jsonb"),
    db.step(
      "add_study_result",
      """
        alter table study
          add column status text not null default 'pending',
          add column fit_due_at timestamptz default now(),
          add column failed_tests text not null default '[]',
          add column diffusion_cm2_per_s float8,
          add column correlation float8,
          add column slope float8,
          add column intercept_a float8,
          add constraint status_is_known check (status in ('pending', 'reported', 'failed')),
          add constraint reported_has_coefficient
            check ((status = 'reported') = (diffusion_cm2_per_s is not null)),
          add constraint failed_says_why check ((status = 'failed') = (failed_tests <> '[]'));
        create index study_to_fit on study (fit_due_at, id) where fit_due_at is not null
        """,
    ),

    // This rule is no longer in force. It's dropped below.
    db_rules.always(
      "coefficient_is_earned",
      "study",
      """
        status <> 'reported' or (
          correlation > (select correlation_threshold from research_group where id = study.group_id)
          and (select count(distinct scan_rate_v_per_s) from sweep where study_id = study.id) >= 3
          and not exists (select 1 from sweep where study_id = study.id and peaks is null))
        """,
    ),
    db.step(
      "add_study_search_keys",
      """
        alter table study add column compound_key text, add column solvent_key text;
        update study set compound_key = lower(compound), solvent_key = lower(solvent);
        alter table study alter compound_key set not null, alter solvent_key set not null;
        create index study_by_date on study (group_id, date, id)
        """,
    ),

    // Rounding used to fail some sweeps that were exactly at a reversible limit.
    db.step(
      "judge_irreversible_studies_again",
      """
        update study set status = 'pending', fit_due_at = now(), failed_tests = '[]',
          correlation = null, slope = null, intercept_a = null
        where failed_tests like '%peak%'
        """,
    ).ignorable(),
    rules.sweeps_share_setup,
    rules.coefficient_passes_every_test,
    db_rules.drop("coefficient_is_earned"),
    rules.require_withdrawal,
    rules.sweeps_withdraw_result,
    rules.conditions_withdraw_result,
    rules.threshold_withdraws_results,

    // This rule is no longer in force. `rules.corrected_peaks_are_in_their_halves` replaces it.
    db.step(
      "peaks_are_in_their_halves",
      """
        alter table sweep add constraint peaks_are_in_their_halves check (peaks is null or coalesce(
          (peaks -> 'forward' ->> 'index')::int <= turn_index
          and (peaks -> 'reverse' ->> 'index')::int > turn_index
          and (peaks -> 'forward' ->> 'current_a')::float8
            = currents_a[(peaks -> 'forward' ->> 'index')::int + 1]
          and (peaks -> 'reverse' ->> 'current_a')::float8
            = currents_a[(peaks -> 'reverse' ->> 'index')::int + 1],
          false)) not valid
        """,
    ),
    db.step("validate_peaks", "alter table sweep validate constraint peaks_are_in_their_halves"),

    // Scan rates that differed only by rounding used to count separately.
    db.step(
      "judge_close_scan_rates_again",
      """
        update study set status = 'pending', fit_due_at = now(), failed_tests = '[]',
          diffusion_cm2_per_s = null, correlation = null, slope = null, intercept_a = null
        where id in (
          select study_id from (
            select study_id, scan_rate_v_per_s as rate, lag(scan_rate_v_per_s)
              over (partition by study_id order by scan_rate_v_per_s) as slower
            from sweep) steps
          where slower < rate and rate <= slower * 1.0001)
        """,
    ).ignorable(),

    // This has a column, since reading it from the points of a study's sweeps would be slow.
    db.step(
      "add_sweep_direction",
      """
        alter table sweep add column sets_off text, add constraint direction_fits_points check (
          sets_off is not distinct from
            case when potentials_v[1] < potentials_v[turn_index + 1] then 'rising' else 'falling' end
          ) not valid
        """,
    ),
    db.step(
      "fill_sweep_direction",
      """
        update sweep set sets_off =
          case when potentials_v[1] < potentials_v[turn_index + 1] then 'rising' else 'falling' end
        """,
    ),
    db.step("validate_direction", "alter table sweep validate constraint direction_fits_points"),
    db.step("require_direction", "alter table sweep alter sets_off set not null"),
    rules.sweeps_support_coefficient,

    // A study that failed before `same_couple` and `coefficient_size` may fail more tests, so every
    // one is judged. An older build would list too few, and can't read those names.
    db.step(
      "judge_by_six_tests",
      """
        update study set status = 'pending', fit_due_at = now(), failed_tests = '[]',
          diffusion_cm2_per_s = null, correlation = null, slope = null, intercept_a = null
        """,
    ).block_rollback(),

    // An older build would judge a study as if it had no blanks.
    db.step(
      "create_blank",
      """
        create table blank (
          id uuid primary key default gen_random_uuid(),
          group_id uuid not null,
          study_id uuid not null,
          scan_rate_v_per_s float8 not null check (scan_rate_v_per_s > 0),
          area_cm2 float8 not null check (area_cm2 > 0),
          potentials_v float8[] not null,
          currents_a float8[] not null check (cardinality(currents_a) = cardinality(potentials_v)),
          turn_index int not null,
          foreign key (group_id, study_id) references study (group_id, id) on delete cascade,
          constraint one_blank_for_a_scan_rate unique (group_id, study_id, scan_rate_v_per_s));
        create unique index blank_by_study on blank (study_id, scan_rate_v_per_s, id);
        create constraint trigger blanks_withdraw_result
          after insert or delete or update
          on blank initially deferred for each row execute function require_withdrawal()
        """,
    ).block_rollback(),

    // This has a column so that studies can be searched and sorted by it.
    db.step("add_blank_count", "alter table study add column blank_count int not null default 0"),
    rules.blanks_are_counted,
    rules.blanks_share_area,

    // A sweep's blank is of its own study and scan rate. `peaks_blank_id` is the one that its peaks
    // were found with, so they can't outlast it, or be saved by a job that had read an earlier one.
    db.step(
      "add_sweep_blank",
      """
        alter table sweep add column blank_id uuid, add column peaks_blank_id uuid,
          add constraint blank_is_of_its_study_and_rate
            foreign key (study_id, scan_rate_v_per_s, blank_id)
            references blank (study_id, scan_rate_v_per_s, id),
          add foreign key (study_id, scan_rate_v_per_s, peaks_blank_id)
            references blank (study_id, scan_rate_v_per_s, id),
          add constraint peaks_are_for_its_blank
            check (peaks is null or peaks_blank_id is not distinct from blank_id);
        create constraint trigger pairing_withdraws_result after update of blank_id
          on sweep initially deferred for each row execute function require_withdrawal()
        """,
    ),
    rules.corrected_peaks_are_in_their_halves,
    db.step(
      "validate_corrected_peaks",
      "alter table sweep validate constraint peaks_are_in_their_halves",
    ),
    rules.fit_lacks_no_blank,
    rules.sweeps_are_in_proportion,

    // A failed study may fail `proportionality` too, so every one is judged. An older build can't
    // read that test's name.
    db.step(
      "judge_by_eight_tests",
      """
        update study set status = 'pending', fit_due_at = now(), failed_tests = '[]',
          diffusion_cm2_per_s = null, correlation = null, slope = null, intercept_a = null
        """,
    ).block_rollback(),
  ]
}
