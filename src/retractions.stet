// A baker retracts a batch that was logged wrong. It stays in the log, but no longer counts.
import error
import server/db { Tx }
import server/http
import server/verbs { Verbs }
import ./access { Baker }
import ./batch_dates { SavedBatch }

pub fn add_routes(edit router: http.Router<Text>) {
  router.change("POST /branches/:branch_id/batches/:id/retract", retract_batch)
}

fn retract_batch(baker: Baker, edit tx: Tx, id: Int) {
  saved = error.found(tx.find<SavedBatch>(access.logged_batches(baker.branch_id()), id))
  if saved.retracted_by is not none { return }
  check_not_in_use(edit tx, baker, id)
  tx.must_change(
    "update {access.editable_batches(baker)} set retracted_by = {baker.account_id()} where id = {id}"
  )
}

// Without its custard, a tart would pass for milk. Transactions are serializable, so a batch can't
// be used while it's being retracted.
fn check_not_in_use(edit tx: Tx, baker: Baker, id: Int) {
  holder = tx.one<Int>("""
    select batch_id from {access.uses(baker.branch_id())} where component_id = {id}
    order by batch_id limit 1
    """)
    else return
  fail error.conflict(
    "That batch went into batch {holder}. Log that one again with the right component, and retract it first.",
    code: "in_use",
  )
}
