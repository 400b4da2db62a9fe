// Bakers log each batch: the ingredients and other batches that went into it, and when it was on
// which equipment.
import error
import json { Json }
import sql { Row }
import time { Date }
import server/db { Tx }
import server/http { Created }
import server/row
import server/verbs { Verbs }
import ./access { Baker, Seller }
import ./api { Added }
import ./batch_dates { SavedBatch, days_of }
import ./batch_steps { BatchStep, DatedStep }
import ./components { BatchUse }
import ./hazards { Days }
import ./products

pub fn add_routes(edit router: http.Router<Text>) {
  router.change("POST /branches/:branch_id/batches", log_batch)
  router.change("POST /branches/:branch_id/batches/:id/additions", add_to_batch)
  router.change("PUT /branches/:branch_id/batches/:id/status", set_status)
}

// A `kitchen` batch is made to go into others, as custard is. Only one that's `on_sale` is listed.
pub type Status = on_sale | withdrawn | kitchen
pub Status is Json
pub Status is Row

// ## Logging a batch

// `day` is the day that it's for sale.
data NewBatch {
  product_id: Int,
  day: Date,
  status: Status = :on_sale,
  ingredient_ids: List<Int>?,
  steps: List<BatchStep>?,
  components: List<BatchUse> = [],
}

NewBatch is Json { null_is_none = false }

// An empty list would pass for "no recorded contact", so only a batch with a component may have
// one.
fn NewBatch.listed<T: Copy>(self, field: Str, items: List<T>?) -> List<T> {
  if not @components.is_empty() { return items else [] }
  given = items else fail api.invalid(field, "is needed")
  if given.is_empty() { fail api.invalid(field, "can't be empty") }
  given
}

// A batch with no ingredients or steps of its own is the leftovers of each of its components that
// was for an earlier day, and hasn't been retracted. Returns their ids.
fn NewBatch.leftovers_of(self, edit tx: Tx, branch_id: Int) -> Set<Int> {
  if not (@ingredient_ids else []).is_empty() or not (@steps else []).is_empty() { return Set() }
  ids = @components.map(use => use.batch_id)
  Set.of(
    tx.all<Int>("select id from {access.batches(branch_id)} where id = any({ids}) and day < {@day}")
  )
}

// A batch with several mistakes is refused for the first that's checked. Callers see which that is,
// so the order stays as it is, here and in `add_to_batch`.
fn log_batch(baker: Baker, edit tx: Tx, new: NewBatch) -> Created<Added> {
  ingredient_ids = new.listed("ingredient_ids", new.ingredient_ids)
  sent_steps = new.listed("steps", new.steps)
  _ = error.check_field("product_id", products.find(edit tx, new.product_id), "isn't a product")

  steps = batch_steps.dated(edit tx, baker, sent_steps)
  uses = components.load(edit tx, baker, new.components)
  leftovers_of = new.leftovers_of(edit tx, baker.branch_id())
  days = days_of(steps.map(step => step.days) + uses.days())

  check_steps(new.day, steps)
  uses.check_leftovers(leftovers_of)  // It comes first, since it says which time would do.
  uses.check_were_there()
  batch_dates.check_close("components", new.day, days)  // The steps alone have passed this.
  if new.day < days.first_day { fail api.invalid("day", "is before the batch was started") }

  // This refuses a date that Postgres can't hold. A later refusal rolls it back.
  added = insert(edit tx, baker, new, days)
  check_ingredients(edit tx, ingredient_ids)
  batch_steps.check_equipment(edit tx, baker, steps)
  uses.check_components_can_change()

  save_ingredients(edit tx, baker, added.id, ingredient_ids)
  batch_steps.save(edit tx, baker, added.id, steps)
  uses.save(edit tx, baker, added.id)
  Created(added)
}

// A mistyped year often puts a step backwards or in the future too. The dates are checked first,
// since their refusal shows the slip.
fn check_steps(day: Date, steps: [DatedStep]) {
  if steps.is_empty() { return }
  batch_dates.check_close("steps", day, days_of(steps.map(step => step.days)))
  batch_steps.check_times(steps)
}

fn insert(edit tx: Tx, baker: Baker, new: NewBatch, days: Days) -> Added {
  row.required(tx.execute_one<Added>("""
    insert into {access.editable_batches(baker)}
      (branch_id, product_id, day, status, first_day, last_day, logged_by)
    values ({baker.branch_id()}, {new.product_id}, {new.day}, {new.status}, {days.first_day},
      {days.last_day}, {baker.account_id()})
    returning id
    """))
}

// ## Changing one

data Additions is Json {
  ingredient_ids: List<Int> = [],
  steps: List<BatchStep> = [],
  components: List<BatchUse> = [],
}

fn find_to_change(edit tx: Tx, branch_id: Int, id: Int) -> SavedBatch {
  saved = error.found(tx.find<SavedBatch>(access.logged_batches(branch_id), id))
  if saved.retracted_by is not none {
    fail error.conflict("That batch was retracted, and can't be changed.", code: "retracted")
  }

  saved
}

// For later work, such as slicing or glazing, and for what was forgotten. Nothing can be taken out.
fn add_to_batch(baker: Baker, edit tx: Tx, id: Int, more: Additions) {
  var saved = find_to_change(edit tx, baker.branch_id(), id)
  check_ingredients(edit tx, more.ingredient_ids)
  save_ingredients(edit tx, baker, id, more.ingredient_ids)
  if not more.steps.is_empty() {
    steps = batch_steps.dated(edit tx, baker, more.steps)
    saved.days = add_days(edit tx, baker, saved, steps.map(step => step.days), "steps")
    batch_steps.check_times(steps)
    batch_steps.check_equipment(edit tx, baker, steps)
    batch_steps.save(edit tx, baker, id, steps)
  }

  if not more.components.is_empty() {
    uses = components.load(edit tx, baker, more.components)
    uses.check_were_there()
    uses.check_no_loop(edit tx, baker, id)
    _ = add_days(edit tx, baker, saved, uses.days(), "components")
    uses.check_components_can_change()
    uses.save(edit tx, baker, id)
  }
}

// Returns all of the batch's days. If they're too far apart, it blames `field`.
fn add_days(edit tx: Tx, baker: Baker, saved: SavedBatch, more: [Days], field: Str) -> Days {
  days = saved.days_with(more)
  batch_dates.check_close(field, saved.day, days)
  batch_dates.save(edit tx, baker, saved, days)
  days
}

data NewStatus is Json { status: Status }

// A batch that's sold out or thrown away leaves the lists, but its residue stays on the equipment.
fn set_status(seller: Seller, edit tx: Tx, id: Int, new: NewStatus) {
  _ = find_to_change(edit tx, seller.branch_id(), id)
  tx.must_change(
    "update {access.batches_to_sell(seller)} set status = {new.status} where id = {id}"
  )
}

// ## Its ingredients

fn check_ingredients(edit tx: Tx, ids: [Int]) {
  known = tx.all<Int>("select id from {access.ingredients()} where id = any({ids})")
  if known.size != Set.of(ids).size {
    fail api.invalid("ingredient_ids", "one isn't an ingredient")
  }
}

data BatchIngredient is Row { branch_id: Int, batch_id: Int, ingredient_id: Int }

// They're sorted so that two additions to one batch can't deadlock.
fn save_ingredients(edit tx: Tx, baker: Baker, batch_id: Int, ids: [Int]) {
  rows = Set.of(ids)
    .keys()
    .sorted()
    .map(id => BatchIngredient { branch_id: baker.branch_id(), batch_id, ingredient_id: id })

  _ = tx.insert_all(
    access.editable_batch_ingredients(baker),
    rows,
    on_conflict: "(batch_id, ingredient_id) do nothing",
  )
}
