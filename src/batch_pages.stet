// Anyone on the staff can read a branch's log of batches, including those that were retracted.
import error
import json { Json }
import sql { Row }
import time { Date }
import server/db { Page, Tx }
import server/http { SignedIn }
import server/verbs { Verbs }
import ./access
import ./api { Paging }
import ./batch_steps { BatchStep }
import ./batches { Status }
import ./branches
import ./components { BatchUse }
import ./ingredients { Ingredient }

pub fn add_routes(edit router: http.Router<Text>) {
  router.query("GET /branches/:branch_id/batches", list_batches)
  router.query("GET /branches/:branch_id/batches/:id", show_batch)
}

data Batch is Json, Row {
  id: Int,
  product_id: Int,
  day: Date,
  status: Status,
  logged_by: Int,
  retracted_by: Int?,
}

data OnDay is http.Query { day: Date? = none }

fn list_batches(
  _: SignedIn<Text>,
  edit tx: Tx,
  branch_id: Int,
  on: OnDay,
  paging: Paging,
) -> Page<Batch> {
  _ = error.found(branches.find(edit tx, branch_id))
  var rows = access.logged_batches(branch_id)
  if on.day is some(day) { rows = rows.where("day = {day}") }
  tx.page<Batch>(rows, "id desc", paging.page())
}

data WholeBatch is Json {
  batch: Batch,
  ingredients: List<Ingredient>,
  steps: List<BatchStep>,
  components: List<BatchUse>,
  used_in: List<BatchUse>,
}

fn show_batch(_: SignedIn<Text>, edit tx: Tx, branch_id: Int, id: Int) -> WholeBatch {
  WholeBatch {
    batch: error.found(tx.find<Batch>(access.logged_batches(branch_id), id)),
    ingredients: tx.all<Ingredient>("""
      select ingredient.* from {access.ingredients()}
      join {access.batch_ingredients(branch_id)} on ingredient_id = ingredient.id
      where batch_id = {id} order by ingredient.id
      """),
    steps: tx.all<BatchStep>(
      "select * from {access.logged_steps(branch_id)} where batch_id = {id} order by started_at, id"
    ),
    components: tx.all<BatchUse>("""
      select component_id as batch_id, used_at from {access.logged_uses(branch_id)}
      where batch_id = {id} order by used_at, component_id
      """),
    used_in: tx.all<BatchUse>("""
      select batch_id, used_at from {access.logged_uses(branch_id)}
      where component_id = {id} order by used_at, batch_id
      """),
  }
}
