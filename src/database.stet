// The tables.
import server/db
import server/db_rules
import server/idempotency_sql
import server/jobs_sql

pub type Migrations {}

// At startup the server runs any of these that it hasn't run before. To change a table, add a step
// at the end, and never edit one that has run. Ids are random, so that they don't tell one group
// how much the others have stored.
pub Migrations is db.Schema {
  steps = [
    db.app_id("c53777c0ff80fac5"),
    idempotency_sql.create_table,
    db.step(
      "create_research_group",
      """
        create table research_group (
          id uuid primary key default gen_random_uuid(),
          name text not null unique,
          correlation_threshold float8 not null default 0.99
            check (correlation_threshold >= 0 and correlation_threshold < 1))
        """,
    ),
    db.step(
      "create_member",
      """
        create table member (
          id uuid primary key default gen_random_uuid(),
          group_id uuid not null references research_group,
          name text not null,
          role text not null check (role in ('student', 'lead')),
          token_hash bytea not null unique);
        create index member_by_group on member (group_id)
        """,
    ),
    db.step(
      "create_study",
      """
        create table study (
          id uuid primary key default gen_random_uuid(),
          group_id uuid not null references research_group,
          compound text not null,
          solvent text not null,
          date date not null,
          electrons int not null check (electrons >= 1),
          temperature_k float8 not null check (temperature_k > 0),
          unique (group_id, id))
        """,
    ),
    db.step(
      "create_sweep",
      """
        create table sweep (
          id uuid primary key default gen_random_uuid(),
          group_id uuid not null,
          study_id uuid not null,
          scan_rate_v_per_s float8 not null check (scan_rate_v_per_s > 0),
          area_cm2 float8 not null check (area_cm2 > 0),
          concentration_mmol_per_l float8 not null check (concentration_mmol_per_l > 0),
          potentials_v float8[] not null,
          currents_a float8[] not null check (cardinality(currents_a) = cardinality(potentials_v)),
          turn_index int not null,
          foreign key (group_id, study_id) references study (group_id, id) on delete cascade);
        create index sweep_by_study on sweep (study_id, scan_rate_v_per_s, id)
        """,
    ),
    jobs_sql.create_calls_table,
    db.step("add_sweep_peaks", "alter table sweep add column peaks jsonb"),
    db.step(
      "add_study_result",
      """
        alter table study
          add column status text not null default 'pending',
          add column fit_due_at timestamptz default now(),
          add column failed_tests text not null default '[]',
          add column diffusion_cm2_per_s float8,
          add column correlation float8,
          add column slope float8,
          add column intercept_a float8,
          add constraint status_is_known check (status in ('pending', 'reported', 'failed')),
          add constraint reported_has_coefficient
            check ((status = 'reported') = (diffusion_cm2_per_s is not null)),
          add constraint failed_says_why check ((status = 'failed') = (failed_tests <> '[]'));
        create index study_to_fit on study (fit_due_at, id) where fit_due_at is not null
        """,
    ),

    // This stops a route that forgets to withdraw a coefficient from doing the worst harm.
    db_rules.always(
      "coefficient_is_earned",
      "study",
      """
        status <> 'reported' or (
          correlation > (select correlation_threshold from research_group where id = study.group_id)
          and (select count(distinct scan_rate_v_per_s) from sweep where study_id = study.id) >= 3
          and not exists (select 1 from sweep where study_id = study.id and peaks is null))
        """,
    ),
    db.step(
      "add_study_search_keys",
      """
        alter table study add column compound_key text, add column solvent_key text;
        update study set compound_key = lower(compound), solvent_key = lower(solvent);
        alter table study alter compound_key set not null, alter solvent_key set not null;
        create index study_by_date on study (group_id, date, id)
        """,
    ),

    // Rounding used to fail some sweeps that were exactly at a reversible limit.
    db.step(
      "judge_irreversible_studies_again",
      """
        update study set status = 'pending', fit_due_at = now(), failed_tests = '[]',
          correlation = null, slope = null, intercept_a = null
        where failed_tests like '%peak%'
        """,
    ).ignorable(),

    // Judging a study requires this. An upload tests it first, to refuse with its own code.
    db_rules.always(
      "sweeps_share_setup",
      "study",
      """
        (select count(*) = 0
            or min(area_cm2) = max(area_cm2)
              and min(concentration_mmol_per_l) = max(concentration_mmol_per_l)
          from sweep where study_id = study.id)
        """,
    ),

    // This adds the reversible limits. They have more slack than in reversibility.stet, so that
    // rounding can't refuse a right result, and use `numeric`, since a float's underflow is an
    // error here. It's one rule because each that reads `status` slows every change of it.
    db_rules.always(
      "coefficient_passes_every_test",
      "study",
      """
        status <> 'reported' or (
          correlation > (select correlation_threshold from research_group where id = study.group_id)
          and (
            select count(distinct scan_rate_v_per_s) >= 3 and bool_and(coalesce(
              1000 * abs(
                  (peaks -> 'forward' ->> 'potential_v')::numeric
                  - (peaks -> 'reverse' ->> 'potential_v')::numeric)
                between 50 * study.temperature_k::numeric / 298.15 / study.electrons - 0.00001
                and 80 * study.temperature_k::numeric / 298.15 / study.electrons + 0.00001
              and abs((peaks -> 'forward' ->> 'current_a')::numeric) >= 1e-18
              and 0.086 + (
                  0.485 * (peaks ->> 'switching_current_a')::numeric
                  - (peaks -> 'reverse' ->> 'current_a')::numeric)
                / nullif((peaks -> 'forward' ->> 'current_a')::numeric, 0)
                between 0.89999999 and 1.10000001,
              false))
            from sweep where study_id = study.id))
        """,
    ),
    db_rules.drop("coefficient_is_earned"),

    // A change to anything that a result depends on has to leave the study pending and due at the
    // commit, so a route can't forget `fitting.start_over`. The group's lock keeps a job from
    // running meanwhile. Rules of db_rules' would also run whenever a status changes, which made
    // uploads and judging a third slower. 23R01 is their code, which gets a 500 and logs the name.
    db.step(
      "require_withdrawal",
      """
        create function require_withdrawal() returns trigger language plpgsql as $$
        declare
          is_stale boolean;
        begin
          if tg_table_name = 'research_group' then
            is_stale = exists (select 1 from study where group_id = new.id
              and (status <> 'pending' or fit_due_at is null));
          elsif tg_table_name = 'study' then
            is_stale = exists (select 1 from study where id = new.id
              and (status <> 'pending' or fit_due_at is null));
          else
            is_stale = exists (select 1 from study where id in (old.study_id, new.study_id)
              and (status <> 'pending' or fit_due_at is null));
          end if;

          if is_stale then
            raise 'a result is out of date' using errcode = '23R01', constraint = tg_name;
          end if;
          return null;
        end $$
        """,
    ),
    db.step(
      "sweeps_withdraw_result",
      """
        create constraint trigger sweeps_withdraw_result
          after insert or delete
            or update of study_id, scan_rate_v_per_s, area_cm2, concentration_mmol_per_l, peaks
          on sweep initially deferred for each row execute function require_withdrawal()
        """,
    ),
    db.step(
      "conditions_withdraw_result",
      """
        create constraint trigger conditions_withdraw_result
          after update on study initially deferred for each row
          when (new.electrons <> old.electrons or new.temperature_k <> old.temperature_k)
          execute function require_withdrawal();
        alter table study add constraint pending_has_no_fit
          check (status <> 'pending' or coalesce(correlation, slope, intercept_a) is null)
        """,
    ),
    db.step(
      "threshold_withdraws_results",
      """
        create constraint trigger threshold_withdraws_results
          after update on research_group initially deferred for each row
          when (new.correlation_threshold <> old.correlation_threshold)
          execute function require_withdrawal()
        """,
    ),

    // Peaks are proved for a curve, and this ties them to the sweep that they're saved with. SQL's
    // arrays count from 1.
    db.step(
      "peaks_are_in_their_halves",
      """
        alter table sweep add constraint peaks_are_in_their_halves check (peaks is null or coalesce(
          (peaks -> 'forward' ->> 'index')::int <= turn_index
          and (peaks -> 'reverse' ->> 'index')::int > turn_index
          and (peaks -> 'forward' ->> 'current_a')::float8
            = currents_a[(peaks -> 'forward' ->> 'index')::int + 1]
          and (peaks -> 'reverse' ->> 'current_a')::float8
            = currents_a[(peaks -> 'reverse' ->> 'index')::int + 1],
          false)) not valid
        """,
    ),
    db.step("validate_peaks", "alter table sweep validate constraint peaks_are_in_their_halves"),

    // Scan rates that differed only by rounding used to count separately.
    db.step(
      "judge_close_scan_rates_again",
      """
        update study set status = 'pending', fit_due_at = now(), failed_tests = '[]',
          diffusion_cm2_per_s = null, correlation = null, slope = null, intercept_a = null
        where id in (
          select study_id from (
            select study_id, scan_rate_v_per_s as rate, lag(scan_rate_v_per_s)
              over (partition by study_id order by scan_rate_v_per_s) as slower
            from sweep) steps
          where slower < rate and rate <= slower * 1.0001)
        """,
    ).ignorable(),

    // This has a column, since reading it from the points of a study's sweeps would be slow.
    db.step(
      "add_sweep_direction",
      """
        alter table sweep add column sets_off text, add constraint direction_fits_points check (
          sets_off is not distinct from
            case when potentials_v[1] < potentials_v[turn_index + 1] then 'rising' else 'falling' end
          ) not valid
        """,
    ),
    db.step(
      "fill_sweep_direction",
      """
        update sweep set sets_off =
          case when potentials_v[1] < potentials_v[turn_index + 1] then 'rising' else 'falling' end
        """,
    ),
    db.step("validate_direction", "alter table sweep validate constraint direction_fits_points"),
    db.step("require_direction", "alter table sweep alter sets_off set not null"),

    // This adds what `coefficient_passes_every_test` leaves out, with the same slack. Checking as a
    // result is saved is enough, since any change to a study's sweeps has to withdraw it. A rule of
    // db_rules' would also slow each upload, which updates its study.
    db.step(
      "sweeps_support_coefficient",
      """
        create function require_support() returns trigger language plpgsql as $$
        declare
          is_supported boolean;
        begin
          with wave as (
            select scan_rate_v_per_s as rate, sets_off,
              (peaks -> 'forward' ->> 'potential_v')::numeric as forward_v,
              (peaks -> 'reverse' ->> 'potential_v')::numeric as reverse_v
            from sweep where study_id = new.id)
          select bool_or((select min(rate) from wave) * 1.05 < rate
              and rate * 1.05 < (select max(rate) from wave))
            and bool_and((reverse_v < forward_v) = (sets_off = 'rising'))
            and min(sets_off) = max(sets_off)
            and max(forward_v + reverse_v) / 2 - min(forward_v + reverse_v) / 2 <= 0.10000001
            and new.diffusion_cm2_per_s <= 1e-3
          into is_supported from wave;

          if is_supported is not true then
            raise 'a coefficient is unsupported' using errcode = '23R01', constraint = tg_name;
          end if;
          return null;
        end $$;
        create constraint trigger sweeps_support_coefficient
          after update on study initially deferred for each row when (new.status = 'reported')
          execute function require_support()
        """,
    ),

    // A failed study may fail more tests now, so every one is judged. An older build would list
    // too few, and can't read the new ones.
    db.step(
      "judge_by_six_tests",
      """
        update study set status = 'pending', fit_due_at = now(), failed_tests = '[]',
          diffusion_cm2_per_s = null, correlation = null, slope = null, intercept_a = null
        """,
    ).block_rollback(),

    // An older build would judge a study as if it had no blanks.
    db.step(
      "create_blank",
      """
        create table blank (
          id uuid primary key default gen_random_uuid(),
          group_id uuid not null,
          study_id uuid not null,
          scan_rate_v_per_s float8 not null check (scan_rate_v_per_s > 0),
          area_cm2 float8 not null check (area_cm2 > 0),
          potentials_v float8[] not null,
          currents_a float8[] not null check (cardinality(currents_a) = cardinality(potentials_v)),
          turn_index int not null,
          foreign key (group_id, study_id) references study (group_id, id) on delete cascade,
          constraint one_blank_for_a_scan_rate unique (group_id, study_id, scan_rate_v_per_s));
        create unique index blank_by_study on blank (study_id, scan_rate_v_per_s, id);
        create constraint trigger blanks_withdraw_result
          after insert or delete or update
          on blank initially deferred for each row execute function require_withdrawal()
        """,
    ).block_rollback(),

    // This has a column so that studies can be searched and sorted by it.
    db.step("add_blank_count", "alter table study add column blank_count int not null default 0"),
    db_rules.always(
      "blanks_are_counted",
      "study",
      "blank_count = (select count(*) from blank where study_id = study.id)",
    ),

    // `sweeps_share_setup` gives the sweeps one area, so it's enough to compare with their least.
    db_rules.always(
      "blanks_share_area",
      "study",
      """
        (select count(*) = 0
            or min(area_cm2) = max(area_cm2)
              and coalesce(
                min(area_cm2) = (select min(area_cm2) from sweep where study_id = study.id), true)
          from blank where study_id = study.id)
        """,
    ),

    // A sweep's blank is of its own study and scan rate. `peaks_blank_id` is the one that its peaks
    // were found with, so they can't outlast it, or be saved by a job that had read an earlier one.
    db.step(
      "add_sweep_blank",
      """
        alter table sweep add column blank_id uuid, add column peaks_blank_id uuid,
          add constraint blank_is_of_its_study_and_rate
            foreign key (study_id, scan_rate_v_per_s, blank_id)
            references blank (study_id, scan_rate_v_per_s, id),
          add foreign key (study_id, scan_rate_v_per_s, peaks_blank_id)
            references blank (study_id, scan_rate_v_per_s, id),
          add constraint peaks_are_for_its_blank
            check (peaks is null or peaks_blank_id is not distinct from blank_id);
        create constraint trigger pairing_withdraws_result after update of blank_id
          on sweep initially deferred for each row execute function require_withdrawal()
        """,
    ),

    // A corrected current isn't one that was sent, so its peak is tied to a point by its potential.
    db.step(
      "corrected_peaks_are_in_their_halves",
      """
        alter table sweep drop constraint peaks_are_in_their_halves,
          add constraint peaks_are_in_their_halves check (peaks is null or coalesce(
            (peaks -> 'forward' ->> 'index')::int <= turn_index
            and (peaks -> 'reverse' ->> 'index')::int > turn_index
            and case when blank_id is null then
              (peaks -> 'forward' ->> 'current_a')::float8
                = currents_a[(peaks -> 'forward' ->> 'index')::int + 1]
              and (peaks -> 'reverse' ->> 'current_a')::float8
                = currents_a[(peaks -> 'reverse' ->> 'index')::int + 1]
            else
              (peaks -> 'forward' ->> 'potential_v')::float8
                = potentials_v[(peaks -> 'forward' ->> 'index')::int + 1]
              and (peaks -> 'reverse' ->> 'potential_v')::float8
                = potentials_v[(peaks -> 'reverse' ->> 'index')::int + 1]
            end,
            false)) not valid
        """,
    ),
    db.step(
      "validate_corrected_peaks",
      "alter table sweep validate constraint peaks_are_in_their_halves",
    ),

    // Checking as a fit is saved is enough, since a change of blanks has to withdraw it.
    db.step(
      "fit_lacks_no_blank",
      """
        create function require_blanks() returns trigger language plpgsql as $$
        begin
          if exists (select 1 from sweep where study_id = new.id and blank_id is null) then
            raise 'a fitted sweep lacks a blank' using errcode = '23R01', constraint = tg_name;
          end if;
          return null;
        end $$;
        create constraint trigger fit_lacks_no_blank
          after update on study initially deferred for each row
          when (new.blank_count > 0 and coalesce(
            new.correlation, new.slope, new.intercept_a, new.diffusion_cm2_per_s) is not null)
          execute function require_blanks()
        """,
    ),

    // This has slack and uses `numeric`, as `coefficient_passes_every_test` does. It also stops an
    // older build that's still serving from reporting a study that fails `proportionality`.
    db.step(
      "sweeps_are_in_proportion",
      """
        create function require_proportion() returns trigger language plpgsql as $$
        begin
          if exists (select 1 from sweep where study_id = new.id and (
              abs((peaks -> 'forward' ->> 'current_a')::numeric)
                / nullif(new.slope::numeric * sqrt(scan_rate_v_per_s)::numeric, 0)
              between 0.89999999 and 1.10000001) is not true) then
            raise 'a peak is out of proportion' using errcode = '23R01', constraint = tg_name;
          end if;
          return null;
        end $$;
        create constraint trigger sweeps_are_in_proportion
          after update on study initially deferred for each row when (new.status = 'reported')
          execute function require_proportion()
        """,
    ),

    // A failed study may fail `proportionality` too, so every one is judged. An older build can't
    // read that test's name.
    db.step(
      "judge_by_eight_tests",
      """
        update study set status = 'pending', fit_due_at = now(), failed_tests = '[]',
          diffusion_cm2_per_s = null, correlation = null, slope = null, intercept_a = null
        """,
    ).block_rollback(),
  ]
}
