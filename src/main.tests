// These tests run the real server beside an empty database, on a simulated network and clock.
import keys { FakeKeys }
import server/db { Schema }
import server/scenarios { anonymous }
import server/test_db
import ./clients { add_group, add_member, admin, admin_token, new_lead, with_token }

with scenarios

// The test database accepts any client, so its password is empty.
with Keys, KeyChecks =
  FakeKeys.with_keys([("DATABASE_URL", "".bytes), ("ADMIN_TOKEN", admin_token.bytes)])

fn with_server(scene: fn()) { test_db.run(main, database.Migrations.steps, scene) }

// ## Groups and members

test "the admin adds groups, each with a name of its own" {
  with_server(() => {
    expect anonymous().post("/groups", `{"name":"Volta"}`).status() == 401
    added = admin().post("/groups", `{"name":"Volta"}`)
    expect added.status() == 201 and added.json_at("correlation_threshold") == "0.99"
    expect admin().post("/groups", `{"name":"Volta"}`).status() == 409
    expect admin().post("/groups", `{"name":" "}`).status() == 400
    expect admin().get("/groups").text_at("items.0.name") == "Volta"
  })
}

test "only the admin manages members, and an old or a removed member's token stops working" {
  with_server(() => {
    (group, _) = (add_group("Volta"), new_lead("Faraday"))
    ann = add_member(group, "ann", "lead")
    expect ann.client.get("/group").text_at("name") == "Volta"
    expect ann.client.post("/members/{ann.id}/token", "").status() == 403
    expect admin().get("/group").status() == 403
    expect admin().get("/groups/{group}/members").int_at("items.size") == 1
    expect admin().post("/groups/{ann.id}/members", `{"name":"bo","role":"lead"}`).status() == 404

    renewed = with_token("ann", admin().post("/members/{ann.id}/token", "").text_at("token"))
    expect ann.client.get("/group").status() == 401 and renewed.get("/group").status() == 200
    expect admin().delete("/members/{ann.id}").status() == 204
    expect renewed.get("/group").status() == 401
  })
}

test "only a group's lead sets its threshold" {
  with_server(() => {
    (group, other) = (add_group("Volta"), new_lead("Faraday"))
    (lead, student) = (add_member(group, "ann", "lead"), add_member(group, "bo", "student"))
    expect student.client.patch("/group", `{"correlation_threshold":0.5}`).status() == 403
    expect lead.client.patch("/group", `{"correlation_threshold":1}`).status() == 400
    expect lead.client.patch("/group", `{"correlation_threshold":-0.1}`).status() == 400
    expect lead.client.patch("/group", `{"correlation_threshold":0.995}`).status() == 200
    expect student.client.get("/group").json_at("correlation_threshold") == "0.995"
    expect other.get("/group").json_at("correlation_threshold") == "0.99"
  })
}
