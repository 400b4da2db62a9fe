// The steps that a baker logs: when a batch was on which equipment.
import json { Json }
import sql { Row }
import server/db { Tx }
import server/row
import ./access { Baker }
import ./api
import ./branches
import ./hazards { Days }

pub data BatchStep is Json, Row { equipment_id: Int, started_at: Moment, ended_at: Moment }

// A step, and the days that it's on by its branch's clock.
pub data DatedStep is Row { step: BatchStep, days: Days }

pub fn dated(edit tx: Tx, baker: Baker, steps: [BatchStep]) -> List<DatedStep> {
  zone = row.required(branches.find(edit tx, baker.branch_id())).zone()
  steps.map(step => {
    // Where the clocks go back just after midnight, a step can end on the day before it started.
    (start, end) = (zone.to_local(step.started_at).date, zone.to_local(step.ended_at).date)
    DatedStep { step, days: Days { first_day: min(start, end), last_day: max(start, end) } }
  })
}

pub fn check_times(steps: [DatedStep]) {
  now = Clock.now()
  for step in steps.map(each => each.step) {
    if step.ended_at < step.started_at { fail api.invalid("steps", "one ends before it starts") }
    if step.ended_at > now { fail api.invalid("steps", "one ends in the future") }
  }
}

pub fn check_equipment(edit tx: Tx, baker: Baker, steps: [DatedStep]) {
  known = Set.of(tx.all<Int>("select id from {access.equipment(baker.branch_id())}"))
  if not steps.all(each => known.has(each.step.equipment_id)) {
    fail api.invalid("steps", "one isn't on this branch's equipment")
  }
}

data StepRow is Row { branch_id: Int, batch_id: Int, step: DatedStep }

// Postgres refuses to commit these unless their batch's days cover them.
pub fn save(edit tx: Tx, baker: Baker, batch_id: Int, steps: [DatedStep]) {
  rows = steps.map(step => StepRow { branch_id: baker.branch_id(), batch_id, step })
  _ = tx.insert_all(access.editable_steps(baker), rows)
}
