// Bakers log each batch: the ingredients and other batches that went into it, and when it was on
// which equipment.
import error
import json { Json }
import sql { Row }
import time { Date }
import server/db { Tx }
import server/http { Created }
import server/row
import server/verbs { Verbs }
import ./access { Baker, Seller }
import ./api { Added }
import ./batch_dates { SavedBatch, days_of }
import ./batch_steps { BatchStep }
import ./branches
import ./hazards { Days }
import ./products

pub fn add_routes(edit router: http.Router<Text>) {
  router.change("POST /branches/:branch_id/batches", log_batch)
  router.change("POST /branches/:branch_id/batches/:id/additions", add_to_batch)
  router.change("PUT /branches/:branch_id/batches/:id/status", set_status)
}

// A `kitchen` batch is made to go into others, as custard is. Only one that's `on_sale` is listed.
pub type Status = on_sale | withdrawn | kitchen
pub Status is Json
pub Status is Row

// A use as one of its two batches sees it. `batch_id` is the other.
pub data BatchUse is Json, Row { batch_id: Int, used_at: Moment }

// `day` is the day that it's for sale.
data NewBatch {
  product_id: Int,
  day: Date,
  status: Status = :on_sale,
  ingredient_ids: List<Int>?,
  steps: List<BatchStep>?,
  components: List<BatchUse> = [],
}

NewBatch is Json { null_is_none = false }

// An empty list would pass for "no recorded contact", so only a batch with a component may have
// one.
fn NewBatch.listed<T: Copy>(self, field: Str, items: List<T>?) -> List<T> {
  if not @components.is_empty() { return items else [] }
  given = items else fail api.invalid(field, "is needed")
  if given.is_empty() { fail api.invalid(field, "can't be empty") }
  given
}

fn log_batch(baker: Baker, edit tx: Tx, new: NewBatch) -> Created<Added> {
  ingredient_ids = new.listed("ingredient_ids", new.ingredient_ids)
  sent_steps = new.listed("steps", new.steps)
  _ = error.check_field("product_id", products.find(edit tx, new.product_id), "isn't a product")
  steps = batch_steps.dated(edit tx, baker, sent_steps)
  step_days = steps.map(each => each.days)
  if not steps.is_empty() {
    batch_dates.check_close("steps", new.day, days_of(step_days))
  }

  batch_steps.check_times(steps)
  if ingredient_ids.is_empty() and steps.is_empty() { check_leftovers(edit tx, baker, new) }
  uses = checked_uses(edit tx, baker, new.components)
  days = days_of(step_days + uses.map(each => each.days()))
  batch_dates.check_close("components", new.day, days)
  if new.day < days.first_day { fail api.invalid("day", "is before the batch was started") }

  added = row.required(tx.execute_one<Added>("""
    insert into {access.editable_batches(baker)}
      (branch_id, product_id, day, status, first_day, last_day, logged_by)
    values ({baker.branch_id()}, {new.product_id}, {new.day}, {new.status}, {days.first_day},
      {days.last_day}, {baker.account_id()})
    returning id
    """))
  save_ingredients(edit tx, baker, added.id, ingredient_ids)
  batch_steps.check_equipment(edit tx, baker, steps)
  batch_steps.save(edit tx, baker, added.id, steps)
  save_uses(edit tx, baker, added.id, uses)
  Created(added)
}

data Additions is Json {
  ingredient_ids: List<Int> = [],
  steps: List<BatchStep> = [],
  components: List<BatchUse> = [],
}

fn find_to_change(edit tx: Tx, branch_id: Int, id: Int) -> SavedBatch {
  saved = error.found(tx.find<SavedBatch>(access.logged_batches(branch_id), id))
  if saved.retracted_by is not none {
    fail error.conflict("That batch was retracted, and can't be changed.", code: "retracted")
  }

  saved
}

// For later work, such as slicing or glazing, and for what was forgotten. Nothing can be taken out.
fn add_to_batch(baker: Baker, edit tx: Tx, id: Int, more: Additions) {
  var saved = find_to_change(edit tx, baker.branch_id(), id)
  save_ingredients(edit tx, baker, id, more.ingredient_ids)
  if not more.steps.is_empty() {
    steps = batch_steps.dated(edit tx, baker, more.steps)
    saved.days = add_days(edit tx, baker, saved, steps.map(each => each.days), "steps")
    batch_steps.check_times(steps)
    batch_steps.check_equipment(edit tx, baker, steps)
    batch_steps.save(edit tx, baker, id, steps)
  }

  if not more.components.is_empty() {
    uses = checked_uses(edit tx, baker, more.components)
    check_no_loop(edit tx, baker, id, more.components)
    _ = add_days(edit tx, baker, saved, uses.map(each => each.days()), "components")
    save_uses(edit tx, baker, id, uses)
  }
}

// Returns all of the batch's days. If they're too far apart, it blames `field`.
fn add_days(edit tx: Tx, baker: Baker, saved: SavedBatch, more: [Days], field: Str) -> Days {
  days = saved.days_with(more)
  batch_dates.check_close(field, saved.day, days)
  batch_dates.save(edit tx, baker, saved, days)
  days
}

data NewStatus is Json { status: Status }

// A batch that's sold out or thrown away leaves the lists, but its residue stays on the equipment.
fn set_status(seller: Seller, edit tx: Tx, id: Int, new: NewStatus) {
  _ = find_to_change(edit tx, seller.branch_id(), id)
  tx.must_change(
    "update {access.batches_to_sell(seller)} set status = {new.status} where id = {id}"
  )
}

data BatchIngredient is Row { branch_id: Int, batch_id: Int, ingredient_id: Int }

fn save_ingredients(edit tx: Tx, baker: Baker, batch_id: Int, ids: [Int]) {
  known = tx.all<Int>("select id from {access.ingredients()} where id = any({ids})")
  if known.size != Set.of(ids).size {
    fail api.invalid("ingredient_ids", "one isn't an ingredient")
  }

  rows =
    known.map(id => BatchIngredient { branch_id: baker.branch_id(), batch_id, ingredient_id: id })
  _ = tx.insert_all(
    access.editable_batch_ingredients(baker),
    rows,
    on_conflict: "(batch_id, ingredient_id) do nothing",
  )
}

// ## Components

// `day` is by the branch's clock.
data DatedUse is Row { component_id: Int, used_at: Moment, day: Date }

fn DatedUse.days(self) -> Days { Days { first_day: @day, last_day: @day } }

data Start is Row { id: Int, started_at: Moment }

// Refuses a use whose component wasn't there at the time.
fn checked_uses(edit tx: Tx, baker: Baker, components: [BatchUse]) -> List<DatedUse> {
  if components.is_empty() { return [] }
  (branch_id, ids) = (baker.branch_id(), components.map(each => each.batch_id))
  found = tx.all<Start>("""
    select id, min(at) as started_at from (
      select batch_id, started_at from {access.logged_steps(branch_id)} where batch_id = any({ids})
      union all
      select batch_id, used_at from {access.logged_uses(branch_id)} where batch_id = any({ids})
    ) as work (id, at) group by id
    """)
  starts = Map.of(found, each => (each.id, each.started_at))

  now = Clock.now()
  zone = row.required(branches.find(edit tx, branch_id)).zone()
  components.map(each => {
    (component_id, used_at) = (each.batch_id, each.used_at)
    started_at =
      starts.get(component_id) else fail api.invalid("components", "one isn't this branch's batch")
    if used_at > now { fail api.invalid("components", "one is used in the future") }
    if used_at < started_at {
      fail api.invalid("components", "one is used before it was started")
    }

    DatedUse { component_id, used_at, day: zone.to_local(used_at).date }
  })
}

data Finish is Row { id: Int, finished_at: Moment }

// A batch with nothing of its own is the leftovers of any component from an earlier day. That only
// passes on what it had by its use, so too early a time would lose what it picked up later.
fn check_leftovers(edit tx: Tx, baker: Baker, new: NewBatch) {
  (branch_id, ids) = (baker.branch_id(), new.components.map(each => each.batch_id))
  found = tx.all<Finish>("""
    select id, max(at) as finished_at from (
      select batch_id, ended_at from {access.logged_steps(branch_id)} where batch_id = any({ids})
      union all
      select batch_id, used_at from {access.logged_uses(branch_id)} where batch_id = any({ids})
    ) as work (id, at) join {access.batches(branch_id)} using (id)
    where batch.day < {new.day} group by id
    """)
  finishes = Map.of(found, each => (each.id, each.finished_at))
  for use in new.components {
    if finishes.get(use.batch_id) is some(earliest) and use.used_at < earliest {
      fail api.invalid(
        "components",
        "leftovers of batch {use.batch_id} can't be taken before it was finished, at {earliest}",
      )
    }
  }
}

// Transactions are serializable, so two bakers can't each add half of a loop. A new batch isn't in
// any other yet, and needs no check.
fn check_no_loop(edit tx: Tx, baker: Baker, batch_id: Int, components: [BatchUse]) {
  ids = components.map(each => each.batch_id)
  looped = tx.one<Int>("""
    with recursive holder (id) as (
      select {batch_id}::bigint
      union select batch_id from {access.logged_uses(baker.branch_id())} join holder on component_id = holder.id)
    select id from holder where id = any({ids}) limit 1
    """)
  if looped is not none {
    fail api.invalid("components", "one would put a batch inside itself")
  }
}

data UseRow is Row { branch_id: Int, batch_id: Int, use: DatedUse }

// Also adds their days to their components'. Postgres refuses to commit them unless the batch's own
// days cover them too.
fn save_uses(edit tx: Tx, baker: Baker, batch_id: Int, uses: [DatedUse]) {
  if uses.is_empty() { return }
  by_component = uses.group_by(each => each.component_id)
  for component in tx.all<SavedBatch>(
    "select * from {access.logged_batches(baker.branch_id())} where id = any({by_component.keys()}) order by id"
  ) {
    if component.retracted_by is not none { fail api.invalid("components", "one was retracted") }
    days = by_component[component.id].map(each => each.days())
    _ = add_days(edit tx, baker, component, days, "components")
  }

  rows = uses.map(use => UseRow { branch_id: baker.branch_id(), batch_id, use })
  _ = tx.insert_all(
    access.editable_uses(baker),
    rows,
    on_conflict: "(batch_id, component_id, used_at) do nothing",
  )
}
