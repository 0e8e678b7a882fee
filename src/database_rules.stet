// What the database checks today, by subject, whichever route or job makes a change.
//
// Each constant is a step in database.stet, so it can't be edited or renamed once it has run. To
// change a rule, add a step that replaces it, and move the old one's text into that file's list.
// A rule that came with a table or a column is only named here, along with its step. Those steps
// also have the keys, and each column's own range.
//
// A trigger fails with db_rules' code, 23R01, which gets a 500 and logs the rule's name.
import server/db
import server/db_rules

// ## A coefficient passes every test
// The first three rules have their own copies of the limits in reversibility.stet and
// analysis.stet. They allow more slack, so that rounding can't refuse a right result. They use
// `numeric`, since a float's underflow is an error here.

// Despite its name, this checks only `correlation`, `peak_current_ratio`, the size of the
// separation in `peak_separation`, and that three scan rates differ at all. It's one rule because
// each of db_rules' that reads `status` slows every change of it.
pub const coefficient_passes_every_test = db_rules.always(
  "coefficient_passes_every_test",
  "study",
  """
    status <> 'reported' or (
      correlation > (select correlation_threshold from research_group where id = study.group_id)
      and (
        select count(distinct scan_rate_v_per_s) >= 3 and bool_and(coalesce(
          1000 * abs(
              (peaks -> 'forward' ->> 'potential_v')::numeric
              - (peaks -> 'reverse' ->> 'potential_v')::numeric)
            between 50 * study.temperature_k::numeric / 298.15 / study.electrons - 0.00001
            and 80 * study.temperature_k::numeric / 298.15 / study.electrons + 0.00001
          and abs((peaks -> 'forward' ->> 'current_a')::numeric) >= 1e-18
          and 0.086 + (
              0.485 * (peaks ->> 'switching_current_a')::numeric
              - (peaks -> 'reverse' ->> 'current_a')::numeric)
            / nullif((peaks -> 'forward' ->> 'current_a')::numeric, 0)
            between 0.89999999 and 1.10000001,
          false))
        from sweep where study_id = study.id))
    """,
)

// This checks `scan_rates`, the side of the return peak in `peak_separation`, `same_couple` and
// `coefficient_size`. Checking as a result is saved is enough, since any change to a study's sweeps
// has to withdraw it. A rule of db_rules' would also slow each upload, which updates its study.
pub const sweeps_support_coefficient = db.step(
  "sweeps_support_coefficient",
  """
    create function require_support() returns trigger language plpgsql as $$
    declare
      is_supported boolean;
    begin
      with wave as (
        select scan_rate_v_per_s as rate, sets_off,
          (peaks -> 'forward' ->> 'potential_v')::numeric as forward_v,
          (peaks -> 'reverse' ->> 'potential_v')::numeric as reverse_v
        from sweep where study_id = new.id)
      select bool_or((select min(rate) from wave) * 1.05 < rate
          and rate * 1.05 < (select max(rate) from wave))
        and bool_and((reverse_v < forward_v) = (sets_off = 'rising'))
        and min(sets_off) = max(sets_off)
        and max(forward_v + reverse_v) / 2 - min(forward_v + reverse_v) / 2 <= 0.10000001
        and new.diffusion_cm2_per_s <= 1e-3
      into is_supported from wave;

      if is_supported is not true then
        raise 'a coefficient is unsupported' using errcode = '23R01', constraint = tg_name;
      end if;
      return null;
    end $$;
    create constraint trigger sweeps_support_coefficient
      after update on study initially deferred for each row when (new.status = 'reported')
      execute function require_support()
    """,
)

// This checks `proportionality`. It also stops an older build that's still serving from reporting a
// study that fails it.
pub const sweeps_are_in_proportion = db.step(
  "sweeps_are_in_proportion",
  """
    create function require_proportion() returns trigger language plpgsql as $$
    begin
      if exists (select 1 from sweep where study_id = new.id and (
          abs((peaks -> 'forward' ->> 'current_a')::numeric)
            / nullif(new.slope::numeric * sqrt(scan_rate_v_per_s)::numeric, 0)
          between 0.89999999 and 1.10000001) is not true) then
        raise 'a peak is out of proportion' using errcode = '23R01', constraint = tg_name;
      end if;
      return null;
    end $$;
    create constraint trigger sweeps_are_in_proportion
      after update on study initially deferred for each row when (new.status = 'reported')
      execute function require_proportion()
    """,
)

// This checks `blanks`, for a fit as well as a coefficient. Checking as those are saved is enough,
// since a change of blanks has to withdraw them.
pub const fit_lacks_no_blank = db.step(
  "fit_lacks_no_blank",
  """
    create function require_blanks() returns trigger language plpgsql as $$
    begin
      if exists (select 1 from sweep where study_id = new.id and blank_id is null) then
        raise 'a fitted sweep lacks a blank' using errcode = '23R01', constraint = tg_name;
      end if;
      return null;
    end $$;
    create constraint trigger fit_lacks_no_blank
      after update on study initially deferred for each row
      when (new.blank_count > 0 and coalesce(
        new.correlation, new.slope, new.intercept_a, new.diffusion_cm2_per_s) is not null)
      execute function require_blanks()
    """,
)

// ## A result is whole
// - `status_is_known` allows only pending, reported and failed (add_study_result).
// - `reported_has_coefficient` gives one to just the reported studies (add_study_result).
// - `failed_says_why` gives failed tests to just the failed studies (add_study_result).
// - `pending_has_no_fit` leaves a pending study with no line (conditions_withdraw_result, below).

// ## A result is never out of date
// A change to anything that a result depends on has to leave the study pending and due at the
// commit, so a route can't forget `fitting.start_over`. The group's lock keeps a job from running
// meanwhile. Five triggers check that: the three below, and these two.
// - `blanks_withdraw_result` covers any change to a blank (create_blank).
// - `pairing_withdraws_result` covers a change of a sweep's `blank_id` (add_sweep_blank).

// Each of those triggers calls this. Rules of db_rules' would also run whenever a status changes,
// which made uploads and judging a third slower.
pub const require_withdrawal = db.step(
  "require_withdrawal",
  """
    create function require_withdrawal() returns trigger language plpgsql as $$
    declare
      is_stale boolean;
    begin
      if tg_table_name = 'research_group' then
        is_stale = exists (select 1 from study where group_id = new.id
          and (status <> 'pending' or fit_due_at is null));
      elsif tg_table_name = 'study' then
        is_stale = exists (select 1 from study where id = new.id
          and (status <> 'pending' or fit_due_at is null));
      else
        is_stale = exists (select 1 from study where id in (old.study_id, new.study_id)
          and (status <> 'pending' or fit_due_at is null));
      end if;

      if is_stale then
        raise 'a result is out of date' using errcode = '23R01', constraint = tg_name;
      end if;
      return null;
    end $$
    """,
)

pub const sweeps_withdraw_result = db.step(
  "sweeps_withdraw_result",
  """
    create constraint trigger sweeps_withdraw_result
      after insert or delete
        or update of study_id, scan_rate_v_per_s, area_cm2, concentration_mmol_per_l, peaks
      on sweep initially deferred for each row execute function require_withdrawal()
    """,
)

pub const conditions_withdraw_result = db.step(
  "conditions_withdraw_result",
  """
    create constraint trigger conditions_withdraw_result
      after update on study initially deferred for each row
      when (new.electrons <> old.electrons or new.temperature_k <> old.temperature_k)
      execute function require_withdrawal();
    alter table study add constraint pending_has_no_fit
      check (status <> 'pending' or coalesce(correlation, slope, intercept_a) is null)
    """,
)

pub const threshold_withdraws_results = db.step(
  "threshold_withdraws_results",
  """
    create constraint trigger threshold_withdraws_results
      after update on research_group initially deferred for each row
      when (new.correlation_threshold <> old.correlation_threshold)
      execute function require_withdrawal()
    """,
)

// ## A study has one setup
// Judging a study requires this. setups.stet tests an upload first, to refuse it with its own code.

pub const sweeps_share_setup = db_rules.always(
  "sweeps_share_setup",
  "study",
  """
    (select count(*) = 0
        or min(area_cm2) = max(area_cm2)
          and min(concentration_mmol_per_l) = max(concentration_mmol_per_l)
      from sweep where study_id = study.id)
    """,
)

// `sweeps_share_setup` gives the sweeps one area, so it's enough to compare with their least.
pub const blanks_share_area = db_rules.always(
  "blanks_share_area",
  "study",
  """
    (select count(*) = 0
        or min(area_cm2) = max(area_cm2)
          and coalesce(
            min(area_cm2) = (select min(area_cm2) from sweep where study_id = study.id), true)
      from blank where study_id = study.id)
    """,
)

// ## Blanks are counted, and go with the right sweeps
// - `one_blank_for_a_scan_rate` holds within each study (create_blank).
// - `blank_is_of_its_study_and_rate` limits which blank a sweep can have (add_sweep_blank).

pub const blanks_are_counted = db_rules.always(
  "blanks_are_counted",
  "study",
  "blank_count = (select count(*) from blank where study_id = study.id)",
)

// ## A sweep's peaks and direction are its own
// - `peaks_are_for_its_blank` keeps only peaks that were found with its blank (add_sweep_blank).
// - `direction_fits_points` makes `sets_off` the way that its points go (add_sweep_direction).

// This is today's `peaks_are_in_their_halves`. Peaks are proved for a curve, and it ties them to
// the sweep that they're saved with. A current that has had a blank subtracted isn't one that was
// sent, so that peak is tied to its point by the potential. SQL's arrays count from 1.
pub const corrected_peaks_are_in_their_halves = db.step(
  "corrected_peaks_are_in_their_halves",
  """
    alter table sweep drop constraint peaks_are_in_their_halves,
      add constraint peaks_are_in_their_halves check (peaks is null or coalesce(
        (peaks -> 'forward' ->> 'index')::int <= turn_index
        and (peaks -> 'reverse' ->> 'index')::int > turn_index
        and case when blank_id is null then
          (peaks -> 'forward' ->> 'current_a')::float8
            = currents_a[(peaks -> 'forward' ->> 'index')::int + 1]
          and (peaks -> 'reverse' ->> 'current_a')::float8
            = currents_a[(peaks -> 'reverse' ->> 'index')::int + 1]
        else
          (peaks -> 'forward' ->> 'potential_v')::float8
            = potentials_v[(peaks -> 'forward' ->> 'index')::int + 1]
          and (peaks -> 'reverse' ->> 'potential_v')::float8
            = potentials_v[(peaks -> 'reverse' ->> 'index')::int + 1]
        end,
        false)) not valid
    """,
)
