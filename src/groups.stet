// Research groups. The archive's admin adds them, and each one's lead sets its threshold.
import error
import json { Json }
import sql { Row }
import server/db { Page, Tx }
import server/http { Created, Staff }
import server/row
import server/row_ids { Id }
import server/verbs { Verbs }
import ./access { Bearer, Groups, Member }
import ./fitting
import ./lists { Paging }
import ./names { Name }
import ./quantities { Threshold }

pub fn add_routes(edit router: http.Router<Bearer>) {
  router.change("POST /groups", add_group)
  router.read("GET /groups", list_groups)
  router.query("GET /group", show_own_group)
  router.change("PATCH /group", set_threshold)
}

data Group is Json, Row { id: Id<Groups>, name: Text, correlation_threshold: F64 }
data NewGroup is Json { name: Name }

fn add_group(admin: Staff<Bearer>, edit tx: Tx, new: NewGroup) -> Created<Group> {
  added = tx.execute_one<Group>("""
    insert into {access.all_groups(admin)} (name) values ({new.name})
    on conflict (name) do nothing returning *
    """)
    else fail error.conflict("another group has that name", code: "name_taken")

  Created(added)
}

fn list_groups(admin: Staff<Bearer>, request: http.Request, paging: Paging) -> Page<Group> {
  db.page<Group>(access.all_groups(admin), "name, id", lists.wanted_page(request, paging))
}

fn show_own_group(me: Member, edit tx: Tx) -> Group {
  row.required(tx.one<Group>("select * from {access.own_group(me.group)}"))
}

data NewThreshold is Json { correlation_threshold: Threshold }

fn set_threshold(me: Member, edit tx: Tx, new: NewThreshold) -> Group {
  changed = row.required(tx.execute_one<Group>("""
    update {access.group_to_manage(me)} set correlation_threshold = {new.correlation_threshold}
    returning *
    """))

  fitting.start_over(edit tx, access.studies(me.group))
  changed
}
