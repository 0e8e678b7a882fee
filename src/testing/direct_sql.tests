// Statements that a scene sends straight to the database, to do what no route can.
import sql
import tasks
import server/db
import server/scenarios { TestClient, wait }
import server/test_db

// Runs the statements as one transaction. Returns the rule that they broke, or "" if they commit.
pub fn broken_rule(statements: [sql.Statement]) -> Text {
  with db.Pool = db.new_pool(), db.Db = test_db.of_scene() {
    db.transaction(tx => for statement in statements { tx.execute(statement) }) catch e {
      return "{e.detail()}".trim_prefix("it broke the rule ")
    }
  }

  ""
}

// ## Holding jobs back

// From now on, finding a sweep's peaks and judging a study are each put off for a day. A scene can
// then see what a request has left, before any job changes it.
pub fn postpone_new_jobs() {
  with db.Pool = db.new_pool(), db.Db = test_db.of_scene() {
    _ = db.execute("""
      create function postpone() returns trigger language plpgsql as $$
      begin
        if tg_table_name = 'study' then new.fit_due_at = new.fit_due_at + interval '1 day';
        else new.next = new.next + 24 * 3600 * 1000;
        end if;
        return new;
      end $$
      """)
    _ = db.execute(
      "create trigger postpone before insert or update on study for each row execute function postpone()"
    )
    _ = db.execute(
      "create trigger postpone before insert on st_call for each row execute function postpone()"
    )
  }
}

// Lets new jobs run at once again. Those that were held back still wait.
pub fn stop_postponing() { expect broken_rule(["drop function postpone cascade"]) == "" }

// Makes the jobs that find peaks due now. Each then has its study judged.
pub fn release_postponed_jobs() { expect broken_rule(["update st_call set next = 0"]) == "" }

// Ends `postpone_new_jobs`, and makes the jobs that it held back due.
pub fn resume_jobs() {
  stop_postponing()
  release_postponed_jobs()
}

// ## Keeping a group locked

// Runs `meanwhile` as a change to the study begins to keep its group locked for ten seconds.
pub fn during_slow_change(by: TestClient, study: Str, meanwhile: fn()) {
  _ = tasks.all(
    () => {
      wait(1s)
      meanwhile()
    },
    () => make_change_slow(10.5s),
    () => {
      wait(500ms)
      began = Clock.monotonic()
      expect by.patch(study, `{"solvent":"slow"}`).status() == 200
      expect Clock.monotonic() - began > 9s
    },
  )
}

// A statement takes none of a test's time, so this has a trigger wait for a lock that it holds.
fn make_change_slow(time: Duration) {
  with db.Pool = db.new_pool(), db.Db = test_db.of_scene() {
    _ = db.execute("""
      create function be_slow() returns trigger language plpgsql as $$
      begin perform pg_advisory_xact_lock(1); return new; end $$
      """)
    _ = db.execute("""
      create trigger be_slow before update on study for each row when (new.solvent = 'slow')
      execute function be_slow()
      """)

    // A transaction's function can't wait, so the lock is the session's. This pool has only one.
    _ = db.execute("create view take_lock as select 1 as n from pg_advisory_lock(1)")
    _ = db.all<Int?>("select n from take_lock")
    wait(time)
    expect db.one<Bool>("select pg_advisory_unlock(1)") == some(true)
  }
}
