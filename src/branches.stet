// The bakery's shops.
import error
import json { Json }
import sql { Row }
import time { Date }
import tzdata
import zone { Zone }
import server/db { Page, Tx }
import server/http { Created, SignedIn }
import server/verbs { Verbs }
import ./access { Manager }
import ./api { Added, Name, Paging }

pub fn add_routes(edit router: http.Router<Text>) {
  router.read("GET /branches", list_branches)
  router.change("POST /branches", add_branch)
}

pub data Branch is Json, Row { id: Int, name: Text, time_zone: Text }

pub fn Branch.zone(self) -> Zone {
  tzdata.load(@time_zone) else panic("a time zone is checked before it's saved")
}

// The date on the branch's own calendar.
pub fn Branch.day_at(self, moment: Moment) -> Date { @zone().to_local(moment).date }

pub fn find(edit tx: Tx, id: Int) -> Branch? { tx.find<Branch>(access.branches(), id) }

pub fn other_than(edit tx: Tx, branch: Branch) -> List<Branch> {
  tx.all<Branch>("select * from {access.branches()} where id <> {branch.id} order by name")
}

fn list_branches(_: SignedIn<Text>, paging: Paging) -> Page<Branch> {
  db.page<Branch>(access.branches(), "id", paging.page())
}

data NewBranch is Json { name: Name, time_zone: Text }

fn add_branch(manager: Manager, edit tx: Tx, new: NewBranch) -> Created<Added> {
  _ = error.check_field("time_zone", tzdata.load(new.time_zone), "must be like Europe/London")
  taken = tx.all<Text>("select name from {access.branches()}")
  api.add_named(edit tx, new.name, taken, """
    insert into {access.editable_branches(manager)} (name, time_zone)
    values ({new.name}, {new.time_zone}) on conflict (name) do nothing returning id
    """)
}
