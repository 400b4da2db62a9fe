// Reads from the database what's needed to judge a branch's batches.
import sql { Row }
import time { Date }
import server/db { Tx }
import ./access
import ./hazards { Allergen, Declaration }
import ./residue { Cleaning, Step }
import ./verdicts { Batch, History, Judged }

// What a branch has for sale on a day, in the order of logging.
pub fn for_sale(edit tx: Tx, branch_id: Int, day: Date) -> List<Batch> {
  load_batches(edit tx, branch_id, "day = {day}")
}

pub fn judge(edit tx: Tx, branch_id: Int, batches: [Batch], avoided: [Allergen]) -> List<Judged> {
  verdicts.judge(load_history(edit tx, branch_id), batches, avoided)
}

fn load_batches(edit tx: Tx, branch_id: Int, wanted: sql.Fragment<Batch>) -> List<Batch> {
  tx.all<Batch>("""
    select id, product_id, first_day, last_day, array(
      select ingredient_id from {access.batch_ingredients(branch_id)}
      where batch_id = batch.id order by ingredient_id) as ingredient_ids
    from {access.batches(branch_id)} where {wanted} order by id
    """)
}

data Declared is Row { ingredient_id: Int, declaration: Declaration }

fn load_history(edit tx: Tx, branch_id: Int) -> History {
  steps = tx.all<Step>("""
    select batch_id, equipment_id, started_at, ended_at from {access.steps(branch_id)} order by id
    """)
  cleanings =
    tx.all<Cleaning>("select equipment_id, kind, finished_at from {access.cleanings(branch_id)}")
  batch_ids = Set.of(steps.map(step => step.batch_id)).keys()
  batches = load_batches(edit tx, branch_id, "id = any({batch_ids})")

  ingredient_ids = Set.of(batches.flat_map(batch => batch.ingredient_ids)).keys()
  var declarations = Map<Int, List<Declaration>>()
  for row in tx.all<Declared>(
    "select * from {access.declarations()} where ingredient_id = any({ingredient_ids})"
  ) {
    declarations.get_or_insert(row.ingredient_id, []).push(row.declaration)
  }

  History { batches: Map.of(batches, batch => (batch.id, batch)), steps, cleanings, declarations }
}
