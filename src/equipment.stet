// Bakers list their branch's equipment, and log its cleanings.
import error
import json { Json }
import sql { Row }
import server/db { Page, Tx }
import server/http { Created, SignedIn }
import server/row
import server/verbs { Verbs }
import ./access { Baker }
import ./api { Added, Name, Paging }
import ./branches
import ./residue { CleaningKind }

pub fn add_routes(edit router: http.Router<Text>) {
  router.query("GET /branches/:branch_id/equipment", list_equipment)
  router.change("POST /branches/:branch_id/equipment", add_equipment)
  router.query("GET /branches/:branch_id/cleanings", list_cleanings)
  router.change("POST /branches/:branch_id/cleanings", log_cleaning)
  router.change("POST /branches/:branch_id/cleanings/:id/retract", retract_cleaning)
}

pub data Equipment is Json, Row { id: Int, name: Text }

fn list_equipment(
  _: SignedIn<Text>,
  edit tx: Tx,
  branch_id: Int,
  paging: Paging,
) -> Page<Equipment> {
  _ = error.found(branches.find(edit tx, branch_id))
  tx.page<Equipment>(access.equipment(branch_id), "id", paging.page())
}

data NewEquipment is Json { name: Name }

fn add_equipment(baker: Baker, edit tx: Tx, new: NewEquipment) -> Created<Added> {
  taken = tx.all<Text>("select name from {access.equipment(baker.branch_id())}")
  api.add_named(edit tx, new.name, taken, """
    insert into {access.editable_equipment(baker)} (branch_id, name)
    values ({baker.branch_id()}, {new.name}) on conflict do nothing returning id
    """)
}

data LoggedCleaning is Json, Row {
  id: Int,
  equipment_id: Int,
  kind: CleaningKind,
  finished_at: Moment,
  logged_by: Int,
  retracted_by: Int?,
}

fn list_cleanings(
  _: SignedIn<Text>,
  edit tx: Tx,
  branch_id: Int,
  paging: Paging,
) -> Page<LoggedCleaning> {
  _ = error.found(branches.find(edit tx, branch_id))
  tx.page<LoggedCleaning>(access.logged_cleanings(branch_id), "id desc", paging.page())
}

// The time has no default. If it were the time of logging, a cleaning that's logged late would
// wipe out the batches that really came after it.
data NewCleaning is Json { equipment_id: Int, kind: CleaningKind, finished_at: Moment }

fn log_cleaning(baker: Baker, edit tx: Tx, new: NewCleaning) -> Created<Added> {
  if new.finished_at > Clock.now() { fail api.invalid("finished_at", "is in the future") }
  if tx.find<Equipment>(access.equipment(baker.branch_id()), new.equipment_id) is none {
    fail api.invalid("equipment_id", "isn't this branch's equipment")
  }

  Created(row.required(tx.execute_one<Added>("""
    insert into {access.editable_cleanings(baker)}
      (branch_id, equipment_id, kind, finished_at, logged_by)
    values ({baker.branch_id()}, {new.equipment_id}, {new.kind}, {new.finished_at}, {baker.account_id()})
    returning id
    """)))
}

// For one that was logged by mistake. It stays in the log, but no longer counts.
fn retract_cleaning(baker: Baker, edit tx: Tx, id: Int) {
  tx.must_change("""
    update {access.editable_cleanings(baker)}
    set retracted_by = coalesce(retracted_by, {baker.account_id()}) where id = {id}
    """)
}
