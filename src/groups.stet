// Research groups, which the archive's admin adds.
import error
import json { Json }
import sql { Row }
import server/db { Tx }
import server/http { Created, Staff }
import server/row_ids { Id }
import server/verbs { Verbs }
import ./access { Groups }
import ./names { Name }

pub fn add_routes(edit router: http.Router<Text>) { router.change("POST /groups", add_group) }

data Group is Json, Row { id: Id<Groups>, name: Text, correlation_threshold: F64 }
data NewGroup is Json { name: Name }

fn add_group(admin: Staff<Text>, edit tx: Tx, new: NewGroup) -> Created<Group> {
  added = tx.execute_one<Group>("""
    insert into {access.all_groups(admin)} (name) values ({new.name})
    on conflict (name) do nothing returning *
    """)
    else fail error.conflict("another group has that name", code: "name_taken")

  Created(added)
}
