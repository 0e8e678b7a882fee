// The admin adds people to groups, hands out their tokens, and removes them.
import error
import json { Json }
import sql { Row }
import uuid { Uuid }
import server/auth
import server/db { Page, Tx }
import server/http { Staff }
import server/row
import server/verbs { Verbs }
import ./access { Bearer, Role }
import ./lists { Paging }
import ./names { Name }

pub fn add_routes(edit router: http.Router<Bearer>) {
  router.query("GET /groups/:group_id/members", list_members)
  router.change("DELETE /members/:id", remove_member)

  // A token is never stored, so a retry can't be sent the same one.
  router.change("POST /groups/:group_id/members", add_member, key: :ignored)
  router.change("POST /members/:id/token", replace_token, key: :ignored)
}

data Profile is Json, Row { id: Uuid, name: Text, role: Role }
data NewMember is Json { name: Name, role: Role }

fn require_group(admin: Staff<Bearer>, edit tx: Tx, id: Uuid) {
  _ = error.found(tx.one<Uuid>("select id from {access.all_groups(admin)} where id = {id}"))
}

fn list_members(
  admin: Staff<Bearer>,
  edit tx: Tx,
  group_id: Uuid,
  request: http.Request,
  paging: Paging,
) -> Page<Profile> {
  wanted = lists.wanted_page(request, paging)
  require_group(admin, edit tx, group_id)
  members = access.all_members(admin).where("group_id = {group_id}")
  tx.page<Profile>(members, "name, id", wanted)
}

fn add_member(admin: Staff<Bearer>, edit tx: Tx, group_id: Uuid, new: NewMember) -> http.Response {
  require_group(admin, edit tx, group_id)
  token = auth.new_token()
  added = row.required(tx.execute_one<Profile>("""
    insert into {access.all_members(admin)} (group_id, name, role, token_hash)
    values ({group_id}, {new.name}, {new.role}, {token.hash}) returning id, name, role
    """))

  http.json(201, json.encode(added)).with_token("token", token)
}

// The member's last token stops working.
fn replace_token(admin: Staff<Bearer>, edit tx: Tx, id: Uuid) -> http.Response {
  token = auth.new_token()
  tx.must_change("update {access.all_members(admin)} set token_hash = {token.hash} where id = {id}")
  http.json_with_token(201, "token", token)
}

// What they uploaded stays with the group.
fn remove_member(admin: Staff<Bearer>, edit tx: Tx, id: Uuid) {
  tx.must_change("delete from {access.all_members(admin)} where id = {id}")
}
