// A scene runs the real server beside its own database, on a simulated network and clock. This file
// starts one, and has those that try every route. The others are in scenes/, by subject.
import sql
import server/access_test { Customer }
import server/db { Schema }
import server/request_search
import server/test_db
import ./testing/clients { add_group, add_member, admin }
import ./testing/requests { add_blanks, add_study_of, found }
import ./testing/samples { example_blanks, wave }

with main

pub fn with_server(scene: fn()) { test_db.run(main, database.Migrations.steps, scene) }

// The database has only this many of its steps, and these rows. The server runs the other steps.
pub fn with_upgraded_server(step_count: Int, inserts: [Sql], scene: fn()) {
  test_db.run(main, database.Migrations.steps[..step_count], inserts: inserts, scene)
}

// ## Every route

fn set_up_group(name: Str) -> Customer {
  group = add_group(name)
  lead = add_member(group, "{name} lead", "lead").client
  student = add_member(group, "{name} student", "student").client
  leaver = add_member(group, "{name} leaver", "lead")
  for _ in 0..2 {
    sweeps = [wave(0.1), wave(0.2), wave(0.5)]
    _ = add_study_of(student, sweeps, "{name} compound", "{name} solvent")
  }

  with_blanks = add_study_of(student, [wave(0.1)], "{name} corrected")
  _ = add_blanks(student, with_blanks, example_blanks()[..2])

  expect found(student, `solvent contains "solvent"`, "-compound").contains(name)
  Customer {
    people: [lead, student],
    refused: [(student, "PATCH /group")],
    leavers: [(leaver.client, admin().new_request("DELETE", "/members/{leaver.id}", ""))],
  }
}

// This finds each route by itself, and fails if one group can see or change another's data.
test "each route keeps groups apart" {
  set_time_limit(5m)
  access_test.run(with_server, set_up_group, [:untested("/groups/*"), :untested("/members/*")])
}

// The database refuses a route that breaks one of its rules with a 500, which this looks for.
test "no sequence of members' requests breaks a rule, panics or gets a 500" (
  seed: request_search.Seed,
) {
  set_time_limit(10m)
  admin_routes = [
    "POST /groups",
    "POST /groups/:group_id/members",
    "POST /members/:id/token",
    "DELETE /members/:id",
  ]
  request_search.run(with_server, seed, set_up_group, except: admin_routes, requests: 100)
}
