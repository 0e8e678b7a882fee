// Who is calling, and which rows they may reach. A statement takes each table from one of these
// functions, and the library adds the group's condition, so a handler can't forget it.

import keys
import sql
import uuid { Uuid }
import server/auth
import server/http { Staff }
import server/row_ids
import server/tables

// ## Callers

// The library knows a caller's rank by its number. Only the archive's admin has this one.
pub const admin_rank = 1

// The admin's token is a setting.
pub fn sign_in(request: http.SignInRequest, admin_token: keys.Key) -> auth.SignIn<Text> {
  proof = auth.verify_key("ADMIN_TOKEN", request.bearer(), admin_token) catch e {
    return auth.key_unavailable(e)
  }

  auth.by_proof_lookup(proof, _ => :found("admin", admin_rank))
}

// ## Groups

pub type Group {}
pub Group is auth.TenantKind { name = "group" }

pub type Groups {}

Groups is tables.OfTenant {
  Tenant = Group
  name = "research_group"
  tenant_column = "id"
}

pub Groups is row_ids.Table {
  Key = Uuid
  fn column() -> row_ids.Column { Groups.whole().ids_in("id") }
}

pub fn all_groups(admin: Staff<Text>) -> sql.Writable<Groups, sql.Everyone> {
  Groups.whole().for_staff(admin)
}
