// Who is calling, and which rows they may reach. A statement takes each table from one of these
// functions, and the library adds the group's condition, so a handler can't forget it.

import error
import json { Json }
import keys
import sql { Row }
import uuid { Uuid }
import server/auth
import server/db { Tx }
import server/http { SignedIn, Staff }
import server/owned
import server/row_ids { Id }
import server/tables
import server/verbs

// ## Callers

// The library knows a caller's rank by its number. The archive's admin is in no group.
pub const admin_rank = 1
const member_rank = 0

pub type Role = student | lead
pub Role is Json, Row

// Whose token a request came with. Only a member's is stored.
pub type Bearer { id: Text, stored: StoredToken? }
data StoredToken { group_id: Text, hash: [u8; 32] }

data TokenOwner is Row { id: Text, group_id: Text }

// The admin's token is a setting. Every other is stored, as its hash.
pub fn sign_in(request: http.SignInRequest, admin_token: keys.Key) -> auth.SignIn<Bearer> {
  proof = auth.verify_key("ADMIN_TOKEN", request.bearer(), admin_token) catch e {
    return auth.key_unavailable(e)
  }

  if proof is not none {
    admin = Bearer { id: "admin", stored: none }
    return auth.by_proof_lookup_with_id(proof, _ => :found(admin, admin_rank), it => it.id)
  }

  // Groups take turns at a busy server, or a large one would get a turn for each of its members.
  auth
    .by_hash_with_id(request.bearer(), find_member, it => it.id)
    .limit_by_tenant(it => it.stored?.group_id else "")
}

fn find_member(take hash: [u8; 32]) -> auth.LookupResult<Bearer> {
  owner = Members.whole().find_by_token<TokenOwner>("token_hash", hash) else return :unknown
  :found(
    Bearer { id: owner.id, stored: StoredToken { group_id: owner.group_id, hash } },
    member_rank,
  )
}

pub type GroupKind {}
pub GroupKind is auth.TenantKind { name = "group" }

// The right to reach one group's rows.
pub type GroupAccess = owned.TenantOf<GroupKind>

// A member of a group. In a change, their group stays locked until the commit. So a group's writes
// take turns, and what one of them has read is still true when it commits.
pub check Member { pub group: GroupAccess, role: Role }

pub Member is verbs.Caller<Bearer> {
  checks = ["member"]

  fn admit(take by: SignedIn<Bearer>, _given: (), edit tx: Tx) -> Member {
    token = by.id.stored else fail error.forbidden("only a group's members may do this")
    (group, membership) = Members.admit_in(
      edit tx,
      by.owner(),
      token.group_id,
      lock: true,
    ) catch error.Error { status: 404, .. } {
      fail error.new(401, "this member has been removed")
    }

    // The request may have waited a long time since it signed in, above all for that lock.
    own_row = Members.rows_naming(by.owner())
    _ = tx.one<Uuid>("select id from {own_row} where token_hash = {token.hash}")
      else fail error.new(401, "this token has been replaced")

    Member { group, role: membership.role }
  }
}

// A background job of one group's. Its change locks the group, as a member's does.
pub check Worker { pub group: GroupAccess }

pub Worker is owned.Worker<GroupAccess> {
  fn admit(take group: GroupAccess, _work: Str, edit tx: Tx) -> Worker {
    claim if succeeds { Tx.lock called }

    tx.lock(group)
    Worker { group }
  }
}

// ## Groups

pub type Groups {}

Groups is tables.OfTenant {
  Tenant = GroupKind
  name = "research_group"
  tenant_column = "id"
}

pub Groups is row_ids.Table {
  Key = Uuid
  fn column() -> row_ids.Column { Groups.whole().ids_in("id") }
}

pub fn all_groups(admin: Staff<Bearer>) -> sql.Writable<Groups, sql.Everyone> {
  Groups.whole().for_staff(admin)
}

pub fn own_group(group: GroupAccess) -> sql.Rows<Groups> { Groups.readable(group) }

pub fn group_to_manage(me: Member) -> sql.Writable<Groups> {
  if me.role is not :lead { fail error.forbidden("only the group's lead may do this") }
  Groups.writable(me.group)
}

// ## Members

pub type Members {}

Members is tables.OfTenant {
  Tenant = GroupKind
  name = "member"
  tenant_column = "group_id"
}

data Membership is Row { role: Role }

Members is tables.Admits {
  Row = Membership
  member_column = "id"
}

pub fn all_members(admin: Staff<Bearer>) -> sql.Writable<Members, sql.Everyone> {
  Members.whole().for_staff(admin)
}

// ## Studies, sweeps and blanks
// Every member may read and write all of their group's.

pub type Studies {}

Studies is tables.OfTenant {
  Tenant = GroupKind
  name = "study"
  tenant_column = "group_id"
}

pub Studies is row_ids.Table {
  Key = Uuid
  fn column() -> row_ids.Column { Studies.whole().ids_in("id") }
}

pub fn studies(group: GroupAccess) -> sql.Writable<Studies> { Studies.writable(group) }

pub fn study(group: GroupAccess, id: Id<Studies>) -> sql.Writable<Studies> {
  studies(group).where("id = {id}")
}

// Every group's, for the job to see which are due. package.stet lets only fitting.stet call this.
pub fn studies_to_fit() -> owned.Whole<Studies, GroupKind> { Studies.whole() }

pub type Sweeps {}

Sweeps is tables.OfTenant {
  Tenant = GroupKind
  name = "sweep"
  tenant_column = "group_id"
  fixed = [
    "study_id",
    "scan_rate_v_per_s",
    "potentials_v",
    "currents_a",
    "turn_index",
    "sets_off",
  ]
}

pub Sweeps is row_ids.Table {
  Key = Uuid
  fn column() -> row_ids.Column { Sweeps.whole().ids_in("id") }
}

pub fn sweeps(group: GroupAccess) -> sql.Writable<Sweeps> { Sweeps.writable(group) }

pub fn sweeps_of(group: GroupAccess, study_id: Id<Studies>) -> sql.Writable<Sweeps> {
  sweeps(group).where("study_id = {study_id}")
}

pub type Blanks {}

Blanks is tables.OfTenant {
  Tenant = GroupKind
  name = "blank"
  tenant_column = "group_id"
  fixed = ["study_id", "scan_rate_v_per_s", "potentials_v", "currents_a", "turn_index"]
}

pub Blanks is row_ids.Table {
  Key = Uuid
  fn column() -> row_ids.Column { Blanks.whole().ids_in("id") }
}

pub fn blanks(group: GroupAccess) -> sql.Writable<Blanks> { Blanks.writable(group) }

pub fn blanks_of(group: GroupAccess, study_id: Id<Studies>) -> sql.Writable<Blanks> {
  blanks(group).where("study_id = {study_id}")
}
