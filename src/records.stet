// Reads from the database what's needed to judge a branch's batches.
import cores
import error
import sql { Row }
import time { Date }
import server/db { Tx }
import server/row
import ./access
import ./hazards { Allergen, Days, Declaration, Timeline }
import ./lookback { Cuts, Enough, Excerpt, LastUse, LooseEnds, Unread }
import ./residue { Cleaning, Step, Use, Work }
import ./verdicts { Batch, History, Judged }

// What a branch has for sale on a day, in the order of logging.
pub fn for_sale(edit tx: Tx, branch_id: Int, day: Date) -> List<Batch> {
  load_batches(edit tx, branch_id, "day = {day} and status = 'on_sale'")
}

pub fn judge(edit tx: Tx, branch_id: Int, batches: [Batch], avoided: [Allergen]) -> List<Judged> {
  // Batches are only judged on work that was read at their branch, and goes back far enough for
  // them.
  claim before verdicts.judge(history, wanted, allergens) {
    allergens == avoided and any load_work(_, read_at, _) returned enough {
      read_at == branch_id and history.work == enough.excerpt.work and wanted == enough.wanted
    }
  }

  if batches.is_empty() { return [] }
  ids = batches.map(batch => batch.id)
  enough = load_work(edit tx, branch_id, ids)
  history = load_history(edit tx, branch_id, enough.excerpt.work)
  cores.compute(() => verdicts.judge(history, enough.wanted, avoided)) else fail too_busy()
}

fn too_busy() -> error.Error {
  error.unavailable("the search was given up, or too many are waiting")
}

fn load_batches(edit tx: Tx, branch_id: Int, condition: sql.Fragment<Batch>) -> List<Batch> {
  tx.all<Batch>("""
    select id, product_id, day, first_day, last_day, array(
      select ingredient_id from {access.batch_ingredients(branch_id)}
      where batch_id = batch.id order by ingredient_id) as ingredient_ids
    from {access.batches(branch_id)} where {condition} order by id
    """)
}

// ## How far back to read

data Span is Row { started_at: Moment, ended_at: Moment }

// Reads back from the wanted batches' own steps and uses until nothing earlier could reach them. If
// the equipment is cleaned every night, and nothing but a starter on equipment of its own is kept
// overnight, the first round is enough.
fn load_work(edit tx: Tx, branch_id: Int, wanted: [Int]) -> Enough {
  span = row.required(tx.one<Span>("""
    select min(started_at) as started_at, max(ended_at) as ended_at from (
      select started_at, ended_at from {access.steps(branch_id)} where batch_id = any({wanted})
      union all
      select used_at, used_at from {access.uses(branch_id)} where batch_id = any({wanted})
    ) as work having count(*) > 0
    """))
  oldest = row.required(tx.one<Moment>("""
    (select ended_at as at from {access.steps(branch_id)} order by ended_at limit 1)
    union all
    (select used_at from {access.uses(branch_id)} order by used_at limit 1)
    order by at limit 1
    """))

  var reach = 0h, lineage = load_lineage(edit tx, branch_id, wanted)
  loop {
    cut = max(span.started_at - reach, oldest)
    excerpt = load_excerpt(edit tx, branch_id, cut, span.ended_at, lineage)
    outcome = cores.compute(() => excerpt.check(wanted)) else fail too_busy()
    match take outcome {
      :enough(enough) => return enough
      :cut_short(loose_ends) => {
        // An eighth more usually takes in what came just before those. Doubling keeps the rounds
        // few where each day only leads back to the last.
        needed = span.started_at - cut_before(edit tx, branch_id, loose_ends)
        reach = max(needed + needed / 8, reach * 2)
        lineage.add_all(load_lineage(edit tx, branch_id, loose_ends.batch_ids))
      }
    }
  }
}

// A cut that takes in these batches, and this equipment back to the full cleaning before its last
// use.
fn cut_before(edit tx: Tx, branch_id: Int, loose_ends: LooseEnds) -> Moment {
  equipment_ids = loose_ends.last_uses.map(last => last.equipment_id)
  ends = loose_ends.last_uses.map(last => last.ended_at)
  row.required(tx.one<Moment>("""
    select min(at) from (
      select ended_at from {access.steps(branch_id)} where batch_id = any({loose_ends.batch_ids})
      union all
      select used_at from {access.uses(branch_id)} where batch_id = any({loose_ends.batch_ids})
      union all
      select first.ended_at
      from unnest({equipment_ids}::bigint[], {ends}::timestamptz[]) as last (id, ended_at), lateral (
        select ended_at from {access.steps(branch_id)} where equipment_id = last.id and ended_at > coalesce(
          (select max(finished_at) from {access.cleanings(branch_id)}
            where equipment_id = last.id and kind = 'full' and finished_at < last.ended_at),
          '-infinity')
        order by ended_at limit 1) as first
    ) as work (at) having count(*) > 0
    """))
}

// These batches, and all that went into them at any depth.
fn load_lineage(edit tx: Tx, branch_id: Int, batch_ids: [Int]) -> Set<Int> {
  // With a join, Postgres goes through all the uses for each batch, whenever its statistics are
  // behind.
  Set.of(tx.all<Int>("""
    with recursive lineage (id) as (
      select unnest({batch_ids}::bigint[])
      union
      select unnest(array(
        select component_id from {access.uses(branch_id)} where batch_id = lineage.id order by component_id))
      from lineage)
    select id from lineage
    """))
}

// ## Reading one excerpt

// Reads all that was done from `cut` on. From before that, it reads all of the lineage's own work,
// and what came after it on the same equipment. So a starter that has a jar of its own doesn't
// bring in years of other work.
fn load_excerpt(
  edit tx: Tx,
  branch_id: Int,
  cut: Moment,
  until: Moment,
  lineage: Set<Int>,
) -> Excerpt {
  cuts = load_cuts(edit tx, branch_id, cut, lineage)
  steps = load_steps(edit tx, branch_id, cuts, until)
  uses = load_uses(edit tx, branch_id, cut, until, lineage)
  unread = load_unread(edit tx, branch_id, steps, uses, cuts, lineage)
  cleanings = load_cleanings(edit tx, branch_id, cuts, until, unread)
  Excerpt { cuts, until, work: Work { steps, cleanings, uses }, unread }
}

data FirstUse is Row { equipment_id: Int, ended_at: Moment }

// Equipment that the lineage was on before the usual cut is read from its first step there.
fn load_cuts(edit tx: Tx, branch_id: Int, usual: Moment, lineage: Set<Int>) -> Cuts {
  earliest = tx.all<FirstUse>("""
    select equipment_id, min(ended_at) as ended_at from {access.steps(branch_id)}
    where batch_id = any({lineage}) and ended_at < {usual} group by equipment_id
    """)
  Cuts { usual, earlier: Map.of(earliest, each => (each.equipment_id, each.ended_at)) }
}

fn earlier_cuts(cuts: Cuts) -> sql.Fragment<Cuts> {
  "unnest({cuts.earlier.keys()}::bigint[], {cuts.earlier.values()}::timestamptz[]) as own (equipment_id, cut)"
}

fn load_steps(edit tx: Tx, branch_id: Int, cuts: Cuts, until: Moment) -> List<Step> {
  tx.all<Step>("""
    select batch_id, equipment_id, started_at, ended_at from (
      select * from {access.steps(branch_id)} where ended_at >= {cuts.usual} and started_at <= {until}
      union all
      select step.* from {access.steps(branch_id)} join {earlier_cuts(cuts)} using (equipment_id)
      where ended_at >= own.cut and ended_at < {cuts.usual}
    ) as step order by id
    """)
}

fn load_uses(
  edit tx: Tx,
  branch_id: Int,
  cut: Moment,
  until: Moment,
  lineage: Set<Int>,
) -> List<Use> {
  tx.all<Use>("""
    select batch_id, component_id, used_at from {access.uses(branch_id)}
    where used_at between {cut} and {until} or (used_at < {cut} and batch_id = any({lineage}))
    order by used_at, batch_id, component_id
    """)
}

fn load_unread(
  edit tx: Tx,
  branch_id: Int,
  steps: [Step],
  uses: [Use],
  cuts: Cuts,
  lineage: Set<Int>,
) -> Unread {
  equipment_ids = Set.of(steps.map(step => step.equipment_id)).keys()
  their_cuts = equipment_ids.map(id => cuts.on(id))

  // Nothing that the lineage did before the cut was left out.
  batch_ids = Set.of(steps.map(step => step.batch_id) + uses.map(use => use.component_id))
    .difference(lineage)
    .keys()
  Unread {
    last_uses: tx.all<LastUse>("""
      select last.* from unnest({equipment_ids}::bigint[], {their_cuts}::timestamptz[]) as used (id, cut), lateral (
        select equipment_id, ended_at from {access.steps(branch_id)}
        where equipment_id = used.id and ended_at < used.cut order by ended_at desc limit 1) as last
      """),
    batch_ids: tx.all<Int>("""
      select batch_id from {access.steps(branch_id)} left join {earlier_cuts(cuts)} using (equipment_id)
      where ended_at < {cuts.usual} and (own.cut is null or ended_at < own.cut) and batch_id = any({batch_ids})
      union
      select batch_id from {access.uses(branch_id)} where used_at < {cuts.usual} and batch_id = any({batch_ids})
      """),
  }
}

// These go back to the last unread step on each piece, since a cleaning after that cuts it off.
fn load_cleanings(
  edit tx: Tx,
  branch_id: Int,
  cuts: Cuts,
  until: Moment,
  unread: Unread,
) -> List<Cleaning> {
  since =
    (unread.last_uses.map(last => last.ended_at) + cuts.earlier.values()).min() else cuts.usual
  tx.all<Cleaning>("""
    select equipment_id, kind, finished_at from {access.cleanings(branch_id)}
    where finished_at between {since} and {until}
    """)
}

// ## The batches in the work, and their declarations

fn load_history(edit tx: Tx, branch_id: Int, take work: Work) -> History {
  claim if succeeds { result.work == old work }

  in_uses = work.uses.flat_map(use => [use.batch_id, use.component_id])
  batch_ids = Set.of(work.steps.map(step => step.batch_id) + in_uses).keys()
  batches = load_batches(edit tx, branch_id, "id = any({batch_ids})")

  timelines = load_declarations(edit tx, batches)
  History { batches: Map.of(batches, batch => (batch.id, batch)), work, timelines }
}

data Declared is Row { ingredient_id: Int, declaration: Declaration }

// An ingredient is needed from the first day of any batch that lists it through the last. This
// reads the declarations that begin on those days, and the earlier one that's still in force on the
// first.
fn load_declarations(edit tx: Tx, batches: [Batch]) -> Map<Int, Timeline> {
  var needed = Map<Int, Days>()
  for batch in batches {
    days = batch.counted_days()
    for id in batch.ingredient_ids { needed[id] = (needed.get(id) else days).widened_to(days) }
  }

  (firsts, lasts) =
    (needed.map((_, days) => days.first_day), needed.map((_, days) => days.last_day))
  found = tx.all<Declared>("""
    select found.* from unnest({needed.keys()}::bigint[], {firsts}::date[], {lasts}::date[])
      as needed (id, first_day, last_day), lateral (
      (select * from {access.declarations()}
        where ingredient_id = needed.id and effective_from <= needed.first_day
        order by effective_from desc, id desc limit 1)
      union all
      select * from {access.declarations()} where ingredient_id = needed.id
        and effective_from > needed.first_day and effective_from <= needed.last_day) as found
    """)
  Map.of_pairs(
    found
      .group_by(each => each.ingredient_id)
      .map((id, rows) => (id, Timeline.of(rows.map(each => each.declaration))))
  )
}
