// The bakery's shops.
import error
import json { Json }
import tzdata
import server/db { Tx }
import server/http { Created }
import server/verbs { Verbs }
import ./access { Manager }
import ./api { Added, Name }

pub fn add_routes(edit router: http.Router<Text>) { router.change("POST /branches", add_branch) }

data NewBranch is Json { name: Name, time_zone: Text }

fn add_branch(manager: Manager, edit tx: Tx, new: NewBranch) -> Created<Added> {
  _ = error.check_field("time_zone", tzdata.load(new.time_zone), "must be like Europe/London")
  added = tx.execute_one<Added>("""
    insert into {access.editable_branches(manager)} (name, time_zone)
    values ({new.name}, {new.time_zone}) on conflict (name) do nothing returning id
    """)
  Created(added else fail error.conflict("That name is taken.", code: "name_taken"))
}
