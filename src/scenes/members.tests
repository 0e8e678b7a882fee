// Groups and their members: who may do what, and when a token ends.
import tasks
import server/scenarios { Call, TestClient, anonymous, fill_in_path, served_routes, wait }
import ../main { with_server }
import ../testing/clients { add_group, add_member, admin, new_lead, with_token }
import ../testing/direct_sql { during_slow_change }
import ../testing/requests { add_study, settled }

with main

// ## Roles

test "the admin adds groups, each with a name of its own" {
  with_server(() => {
    expect anonymous().post("/groups", `{"name":"Volta"}`).status() == 401
    added = admin().post("/groups", `{"name":"Volta"}`)
    expect added.status() == 201 and added.json_at("correlation_threshold") == "0.99"
    expect admin().post("/groups", `{"name":"Volta"}`).status() == 409
    expect admin().post("/groups", `{"name":" "}`).status() == 400
    expect admin().get("/groups").text_at("items.0.name") == "Volta"
  })
}

test "only the admin manages members, and an old or a removed member's token stops working" {
  with_server(() => {
    (group, _) = (add_group("Volta"), new_lead("Faraday"))
    ann = add_member(group, "ann", "lead")
    expect ann.client.get("/group").text_at("name") == "Volta"
    expect ann.client.post("/members/{ann.id}/token", "").status() == 403
    expect admin().get("/group").status() == 403
    expect admin().get("/groups/{group}/members").int_at("items.size") == 1
    expect admin().post("/groups/{ann.id}/members", `{"name":"bo","role":"lead"}`).status() == 404

    renewed = with_token("ann", admin().post("/members/{ann.id}/token", "").text_at("token"))
    expect ann.client.get("/group").status() == 401 and renewed.get("/group").status() == 200
    expect admin().delete("/members/{ann.id}").status() == 204
    expect renewed.get("/group").status() == 401
  })
}

// The test above leaves these out, since no member can make them work.
test "the admin's routes refuse even a lead" {
  with_server(() => {
    group = add_group("Volta")
    ann = add_member(group, "ann", "lead")
    for (method, path, body) in [
      ("GET", "/groups", ""),
      ("POST", "/groups", `{"name":"Faraday"}`),
      ("GET", "/groups/{group}/members", ""),
      ("POST", "/groups/{group}/members", `{"name":"bo","role":"lead"}`),
      ("POST", "/members/{ann.id}/token", ""),
      ("DELETE", "/members/{ann.id}", ""),
    ] {
      expect ann.client.call(method, path, body).status() == 403
    }
  })
}

test "only a group's lead sets its threshold" {
  with_server(() => {
    (group, other) = (add_group("Volta"), new_lead("Faraday"))
    (lead, student) = (add_member(group, "ann", "lead"), add_member(group, "bo", "student"))
    expect student.client.patch("/group", `{"correlation_threshold":0.5}`).status() == 403
    expect lead.client.patch("/group", `{"correlation_threshold":1}`).status() == 400
    expect lead.client.patch("/group", `{"correlation_threshold":-0.1}`).status() == 400
    expect lead.client.patch("/group", `{"correlation_threshold":0.995}`).status() == 200
    expect student.client.get("/group").json_at("correlation_threshold") == "0.995"
    expect other.get("/group").json_at("correlation_threshold") == "0.99"
  })
}

// ## Tokens that end during a request

test "a request that has begun can't use a token that has since been replaced" {
  with_server(() => {
    group = add_group("Volta")
    (ann, bo) = (add_member(group, "ann", "student"), add_member(group, "bo", "student").client)
    study = add_study(bo)
    (begun, replaced) = tasks.all(
      () => ann.client.with_slow_body(1s).patch(study, `{"solvent":"water"}`),
      () => {
        wait(300ms)
        admin().post("/members/{ann.id}/token", "")
      },
    )

    expect replaced.status() == 201 and begun.status() == 401
    expect bo.get(study).text_at("solvent") == "acetonitrile"
  })
}

// The method and path of each route that's for members, including any that's added later.
fn member_routes(id: Text) -> List<(Text, Text)> {
  others = ["/groups", "/members", "/healthz"]
  served_routes()
    .filter(((_, pattern)) => not others.any(other => pattern.starts_with(other)))
    .map(((method, pattern)) => (method, fill_in_path(pattern, [id])[0]))
}

// Calls every route at once, and ends the caller's token while those calls wait.
fn expect_all_refused(by: TestClient, routes: [(Text, Text)], end_token: Call) {
  (statuses, ended) = tasks.all(
    () => tasks.map(routes, ((method, path)) => by.call(method, path, "\{}").status()),
    () => {
      wait(300ms)
      end_token.send().status()
    },
  )

  expect ended is 201 | 204
  expect not routes.is_empty() and statuses == routes.map(_ => 401)
}

test "once a token has ended, every request that was waiting with it is refused" {
  with_server(() => {
    group = add_group("Volta")
    (ann, bo) = (add_member(group, "ann", "lead"), add_member(group, "bo", "student").client)
    study = add_study(bo)
    routes = member_routes(settled(bo, study).text_at("id"))
    end_token = each(
      admin().new_request("POST", "/members/{ann.id}/token", ""),
      admin().new_request("DELETE", "/members/{ann.id}", ""),
    )

    if each("for its body", "for the group's lock") == "for its body" {
      expect_all_refused(ann.client.with_slow_body(1s), routes, end_token)
    } else {
      writes = routes.filter(((method, _)) => method != "GET")
      during_slow_change(bo, study, () => expect_all_refused(ann.client, writes, end_token))
    }
  })
}
