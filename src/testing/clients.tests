// The people who call the server: the archive's admin, and the members of groups.
import json
import server/scenarios { TestClient, as_user }
import ../main { admin_token }

pub fn with_token(name: Str, token: Str) -> TestClient {
  as_user(name).with_header("authorization", "Bearer {token}")
}

pub fn admin() -> TestClient { with_token("admin", admin_token) }

pub data Person { id: Text, client: TestClient }

pub fn add_group(name: Str) -> Text {
  admin().post("/groups", json.object().put("name", name).finish()).text_at("id")
}

pub fn add_member(group_id: Str, name: Str, role: Str) -> Person {
  body = json.object().put("name", name).put("role", role).finish()
  added = admin().post("/groups/{group_id}/members", body)
  Person { id: added.text_at("id"), client: with_token(name, added.text_at("token")) }
}

// The lead of a new group.
pub fn new_lead(name: Str) -> TestClient { add_member(add_group(name), name, "lead").client }
