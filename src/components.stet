// The rules about using one batch, a component, in another. `load` reads all that they go by, each
// check refuses one kind of mistake, and `save` refuses nothing.
import json { Json }
import sql { Row }
import time { Date }
import server/db { Tx }
import server/row
import ./access { Baker }
import ./api
import ./batch_dates { SavedBatch }
import ./branches
import ./hazards { Days }

// A use as one of its two batches sees it. `batch_id` is the other.
pub data BatchUse is Json, Row { batch_id: Int, used_at: Moment }

// `day` is by the branch's clock.
data DatedUse is Row { component_id: Int, used_at: Moment, day: Date }

fn DatedUse.days(self) -> Days { Days { first_day: @day, last_day: @day } }

// From a batch's first step, or the first component that it took, to its last.
data Span is Row { id: Int, started_at: Moment, finished_at: Moment }

// `new_days` are its days once the uses are saved.
data Component { saved: SavedBatch, span: Span, new_days: Days }

// The uses in a request, and by id, those of their components that are this branch's batches.
pub type Uses { sent: List<DatedUse>, components: Map<Int, Component> }

pub fn load(edit tx: Tx, baker: Baker, uses: [BatchUse]) -> Uses {
  if uses.is_empty() { return Uses { sent: [], components: Map() } }
  (branch_id, ids) = (baker.branch_id(), uses.map(use => use.batch_id))
  zone = row.required(branches.find(edit tx, branch_id)).zone()
  sent = uses.map(use => DatedUse {
    component_id: use.batch_id,
    used_at: use.used_at,
    day: zone.to_local(use.used_at).date,
  })

  (by_component, spans) =
    (sent.group_by(use => use.component_id), spans_of(edit tx, branch_id, ids))
  found = tx.all<SavedBatch>(
    "select * from {access.logged_batches(branch_id)} where id = any({ids}) order by id"
  )
  components = Map.of(found, saved => {
    span = spans.get(saved.id) else panic("a saved batch has a step or a component")
    new_days = saved.days_with(by_component[saved.id].map(use => use.days()))
    (saved.id, Component { saved, span, new_days })
  })

  Uses { sent, components }
}

fn spans_of(edit tx: Tx, branch_id: Int, ids: [Int]) -> Map<Int, Span> {
  spans = tx.all<Span>("""
    select id, min(started_at) as started_at, max(ended_at) as finished_at from (
      select batch_id, started_at, ended_at from {access.logged_steps(branch_id)} where batch_id = any({ids})
      union all
      select batch_id, used_at, used_at from {access.logged_uses(branch_id)} where batch_id = any({ids})
    ) as work (id, started_at, ended_at) group by id
    """)
  Map.of(spans, span => (span.id, span))
}

pub fn Uses.days(self) -> List<Days> { @sent.map(use => use.days()) }

// ## Checks

// A component only passes on what it had by its use, so leftovers that are taken too early would
// lose what it picked up later.
pub fn Uses.check_leftovers(self, leftovers_of: Set<Int>) {
  for use in @sent {
    if not leftovers_of.has(use.component_id) { continue }
    earliest = @components[use.component_id].span.finished_at
    if use.used_at < earliest {
      fail api.invalid(
        "components",
        "leftovers of batch {use.component_id} can't be taken before it was finished, at {earliest}",
      )
    }
  }
}

// Each component was at this branch at the time of its use.
pub fn Uses.check_were_there(self) {
  now = Clock.now()
  for use in @sent {
    component = @components.get(use.component_id)
      else fail api.invalid("components", "one isn't this branch's batch")
    if use.used_at > now { fail api.invalid("components", "one is used in the future") }
    if use.used_at < component.span.started_at {
      fail api.invalid("components", "one is used before it was started")
    }
  }
}

// Transactions are serializable, so two bakers can't each add half of a loop. A new batch isn't in
// any other yet, and needs no check.
pub fn Uses.check_no_loop(self, edit tx: Tx, baker: Baker, batch_id: Int) {
  looped = tx.one<Int>("""
    with recursive holder (id) as (
      select {batch_id}::bigint
      union select batch_id from {access.logged_uses(baker.branch_id())} join holder on component_id = holder.id)
    select id from holder where id = any({@components.keys()}) limit 1
    """)
  if looped is not none {
    fail api.invalid("components", "one would put a batch inside itself")
  }
}

// A use changes its component too, by adding to its dates. So that can't have been retracted, and
// its dates have to stay close.
pub fn Uses.check_components_can_change(self) {
  for _, component in @components {
    if component.saved.retracted_by is not none {
      fail api.invalid("components", "one was retracted")
    }

    batch_dates.check_close("components", component.saved.day, component.new_days)
  }
}

// ## Saving

data UseRow is Row { branch_id: Int, batch_id: Int, use: DatedUse }

// Also adds their days to their components'. Postgres refuses to commit them unless the batch's own
// days cover them too.
pub fn Uses.save(self, edit tx: Tx, baker: Baker, batch_id: Int) {
  if @sent.is_empty() { return }
  for _, component in @components {
    batch_dates.save(edit tx, baker, component.saved, component.new_days)
  }

  rows = @sent.map(use => UseRow { branch_id: baker.branch_id(), batch_id, use })
  _ = tx.insert_all(
    access.editable_uses(baker),
    rows,
    on_conflict: "(batch_id, component_id, used_at) do nothing",
  )
}
