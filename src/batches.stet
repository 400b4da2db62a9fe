// Bakers log each batch: what went into it, and when it was on which equipment.
import error
import json { Json }
import sql { Row }
import time { Date }
import server/db { Page, Tx }
import server/http { Created, SignedIn }
import server/row
import server/verbs { Verbs }
import ./access { Baker, Seller }
import ./api { Added, Paging }
import ./branches
import ./hazards { Days }
import ./ingredients { Ingredient }
import ./products

pub fn add_routes(edit router: http.Router<Text>) {
  router.query("GET /branches/:branch_id/batches", list_batches)
  router.query("GET /branches/:branch_id/batches/:id", show_batch)
  router.change("POST /branches/:branch_id/batches", log_batch)
  router.change("POST /branches/:branch_id/batches/:id/additions", add_to_batch)
  router.change("PUT /branches/:branch_id/batches/:id/status", set_status)
}

// ## Reading the log

// A `kitchen` batch is made to go into others, as custard is. Only one that's `on_sale` is listed.
type Status = on_sale | withdrawn | kitchen
Status is Json
Status is Row

data Batch is Json, Row { id: Int, product_id: Int, day: Date, status: Status, logged_by: Int }
data OnDay is http.Query { day: Date? = none }

fn list_batches(
  _: SignedIn<Text>,
  edit tx: Tx,
  branch_id: Int,
  on: OnDay,
  paging: Paging,
) -> Page<Batch> {
  _ = error.found(branches.find(edit tx, branch_id))
  var rows = access.batches(branch_id)
  if on.day is some(day) { rows = rows.where("day = {day}") }
  tx.page<Batch>(rows, "id desc", paging.page())
}

data BatchStep is Json, Row { equipment_id: Int, started_at: Moment, ended_at: Moment }

data WholeBatch is Json { batch: Batch, ingredients: List<Ingredient>, steps: List<BatchStep> }

fn show_batch(_: SignedIn<Text>, edit tx: Tx, branch_id: Int, id: Int) -> WholeBatch {
  WholeBatch {
    batch: error.found(tx.find<Batch>(access.batches(branch_id), id)),
    ingredients: tx.all<Ingredient>("""
      select ingredient.* from {access.ingredients()}
      join {access.batch_ingredients(branch_id)} on ingredient_id = ingredient.id
      where batch_id = {id} order by ingredient.id
      """),
    steps: tx.all<BatchStep>(
      "select * from {access.steps(branch_id)} where batch_id = {id} order by started_at, id"
    ),
  }
}

// ## Writing it

// An empty list would pass for "no recorded contact", so a batch needs something in each.
type IngredientIds = List<Int> where not it.is_empty(), "can't be empty"
type Steps = List<BatchStep> where not it.is_empty(), "can't be empty"

// `day` is the day that it's for sale.
data NewBatch is Json {
  product_id: Int,
  day: Date,
  status: Status = :on_sale,
  ingredient_ids: IngredientIds,
  steps: Steps,
}

fn log_batch(baker: Baker, edit tx: Tx, new: NewBatch) -> Created<Added> {
  _ = error.check_field("product_id", products.find(edit tx, new.product_id), "isn't a product")
  steps = dated(edit tx, baker, new.steps)
  days = days_of(steps)
  check_dates(new.day, days)
  check_times(new.steps)
  if new.day < days.first_day { fail api.invalid("day", "is before the batch was started") }

  added = row.required(tx.execute_one<Added>("""
    insert into {access.editable_batches(baker)}
      (branch_id, product_id, day, status, first_day, last_day, logged_by)
    values ({baker.branch_id()}, {new.product_id}, {new.day}, {new.status}, {days.first_day},
      {days.last_day}, {baker.account_id()})
    returning id
    """))
  save_ingredients(edit tx, baker, added.id, new.ingredient_ids)
  save_steps(edit tx, baker, added.id, steps)
  Created(added)
}

data Additions is Json { ingredient_ids: List<Int> = [], steps: List<BatchStep> = [] }
data SavedDates is Row { id: Int, day: Date, days: Days }

// For later work, such as slicing or glazing, and for what was forgotten. Nothing can be taken out.
fn add_to_batch(baker: Baker, edit tx: Tx, id: Int, more: Additions) {
  saved = error.found(tx.find<SavedDates>(access.batches(baker.branch_id()), id))
  save_ingredients(edit tx, baker, id, more.ingredient_ids)
  if more.steps.is_empty() { return }

  steps = dated(edit tx, baker, more.steps)
  days = saved.days.widened_to(days_of(steps))
  check_dates(saved.day, days)
  check_times(more.steps)
  tx.must_change("""
    update {access.editable_batches(baker)}
    set first_day = {days.first_day}, last_day = {days.last_day} where id = {id}
    """)
  save_steps(edit tx, baker, id, steps)
}

data NewStatus is Json { status: Status }

// A batch that's sold out or thrown away leaves the lists, but its residue stays on the equipment.
fn set_status(seller: Seller, edit tx: Tx, id: Int, new: NewStatus) {
  tx.must_change(
    "update {access.batches_to_sell(seller)} set status = {new.status} where id = {id}"
  )
}

// Postgres has the same limit, in the rule batch_dates_stay_close.
const max_days_apart = 180

// Takes a batch's day of sale, and the days of all of its steps.
fn check_dates(day: Date, days: Days) {
  (earliest, latest) = (min(day, days.first_day), max(day, days.last_day))
  if time.days_between(earliest, latest) > max_days_apart {
    span: error.Sentence = "from {api.spelled(earliest)} to {api.spelled(latest)}"
    fail api.invalid("steps", "the batch's dates run {span}, which is over {max_days_apart} days")
  }
}

fn check_times(steps: [BatchStep]) {
  now = Clock.now()
  for step in steps {
    if step.ended_at < step.started_at { fail api.invalid("steps", "one ends before it starts") }
    if step.ended_at > now { fail api.invalid("steps", "one ends in the future") }
  }
}

// A step, and the days that it's on by its branch's clock.
data DatedStep is Row { step: BatchStep, days: Days }

fn dated(edit tx: Tx, baker: Baker, steps: Steps) -> List<DatedStep> {
  zone = row.required(branches.find(edit tx, baker.branch_id())).zone()
  steps.map(step => {
    // Where the clocks go back just after midnight, a step can end on the day before it started.
    (start, end) = (zone.to_local(step.started_at).date, zone.to_local(step.ended_at).date)
    DatedStep { step, days: Days { first_day: min(start, end), last_day: max(start, end) } }
  })
}

fn days_of(steps: [DatedStep]) -> Days {
  require not steps.is_empty()

  // They cover every step, and go no further.
  claim every each in steps {
    result.first_day <= each.days.first_day and each.days.last_day <= result.last_day
  }

  claim any each in steps { each.days.first_day == result.first_day }
  claim any each in steps { each.days.last_day == result.last_day }

  var days = steps[0].days
  for each in steps { days = days.widened_to(each.days) }
  days
}

data BatchIngredient is Row { branch_id: Int, batch_id: Int, ingredient_id: Int }

fn save_ingredients(edit tx: Tx, baker: Baker, batch_id: Int, ids: [Int]) {
  known = tx.all<Int>("select id from {access.ingredients()} where id = any({ids})")
  if known.size != Set.of(ids).size {
    fail api.invalid("ingredient_ids", "one isn't an ingredient")
  }

  rows =
    known.map(id => BatchIngredient { branch_id: baker.branch_id(), batch_id, ingredient_id: id })
  _ = tx.insert_all(
    access.editable_batch_ingredients(baker),
    rows,
    on_conflict: "(batch_id, ingredient_id) do nothing",
  )
}

data StepRow is Row { branch_id: Int, batch_id: Int, step: DatedStep }

// Postgres refuses to commit these unless their batch's days cover them.
fn save_steps(edit tx: Tx, baker: Baker, batch_id: Int, steps: [DatedStep]) {
  known = Set.of(tx.all<Int>("select id from {access.equipment(baker.branch_id())}"))
  if not steps.all(each => known.has(each.step.equipment_id)) {
    fail api.invalid("steps", "one isn't on this branch's equipment")
  }

  rows = steps.map(step => StepRow { branch_id: baker.branch_id(), batch_id, step })
  _ = tx.insert_all(access.editable_steps(baker), rows)
}
