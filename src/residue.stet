// Follows one hazard through a branch's equipment, in the order in which the work was done.
part proofs/residue

import json { Json }
import sql { Row }

// A batch's time on one piece of equipment.
pub data Step is Row { batch_id: Int, equipment_id: Int, started_at: Moment, ended_at: Moment }
  where started_at <= ended_at

pub type CleaningKind = full | partial
pub CleaningKind is Json
pub CleaningKind is Row

pub data Cleaning is Row { equipment_id: Int, kind: CleaningKind, finished_at: Moment }

// What was done at a branch, in any order.
pub data Work { steps: List<Step>, cleanings: List<Cleaning> }

// A piece of equipment from one full cleaning to the next. The steps of a run share its residue.
data Run { equipment_id: Int, cleaned_at: Moment? }

data Contact { step: Step, run: Run }

// The run that a piece of equipment is in, and when its last batch so far leaves it.
data Occupied { cleaned_at: Moment?, until: Moment }

// The equipment had a full cleaning that finished at this time, and no batch was on it then. A tie
// with a step doesn't say which came first, so it doesn't count.
pub spec fn Work.is_cleared(self, equipment_id: Int, time: Moment) -> Bool {
  was_cleaned = any each in @cleanings {
    each.kind is :full and each.equipment_id == equipment_id and each.finished_at == time
  }

  was_cleaned and every step in @steps {
    step.equipment_id != equipment_id or time < step.started_at or step.ended_at < time
  }
}

// The steps are on the same equipment, and it wasn't cleared in the gap between them.
pub spec fn Work.share_residue(self, a: Step, b: Step) -> Bool {
  a.equipment_id == b.equipment_id and every time: Moment {
    if @is_cleared(a.equipment_id, time) {
      not (a.ended_at < time < b.started_at or b.ended_at < time < a.started_at)
    }
  }
}

// A hazard passes from one batch to another on a piece of equipment. The first batch has it there
// at `left_at`, and the second is there then or later.
pub data Hop { from: Step, to: Step, left_at: Moment }

pub spec fn Hop.arrives_at(self) -> Moment { max(@left_at, @to.started_at) }

pub spec fn Work.allows(self, hop: Hop) -> Bool {
  @steps.has(hop.from)
    and @steps.has(hop.to)
    and @share_residue(hop.from, hop.to)
    and hop.from.started_at <= hop.left_at <= hop.from.ended_at
    and hop.left_at <= hop.to.ended_at
}

// First-hand contact is a path of one hop, and second-hand contact has two. There's no limit.
pub spec data Path { hops: List<Hop> }

// Each batch passes the hazard on only once it has it.
pub spec fn are_joined(hops: [Hop]) -> Bool {
  every i in 1..hops.size {
    hops[i - 1].to.batch_id == hops[i].from.batch_id and hops[i - 1].arrives_at() <= hops[i].left_at
  }
}

pub spec fn Work.leads(self, path: Path, source: Int, batch_id: Int, arrives_at: Moment) -> Bool {
  hops = path.hops
  hops.size > 0
    and hops[0].from.batch_id == source
    and hops[hops.size - 1].to.batch_id == batch_id
    and hops[hops.size - 1].arrives_at() == arrives_at
    and every hop in hops { @allows(hop) }
    and are_joined(hops)
}

// All of the work's steps and no others. Two are in the same run exactly if they share residue.
// The maps have each run's and each batch's positions in `contacts`.
pub type Arranged {
  contacts: List<Contact>,
  by_run: Map<Run, List<Int>>,
  by_batch: Map<Int, List<Int>>,
  pub readonly work: ProofOnly<Work>,
}
  claim every i, contact in @contacts {
    @by_run.get(contact.run) is some(positions) and positions.has(i)
  }
  claim every i, contact in @contacts {
    @by_batch.get(contact.step.batch_id) is some(positions) and positions.has(i)
  }
  claim every step in @work.steps {
    any contact in @contacts { contact.step == step }
  }
  claim every contact in @contacts { @work.steps.has(contact.step) }
  claim every a in @contacts, b in @contacts {
    @work.share_residue(a.step, b.step) == (a.run == b.run)
  }

// Sorts the steps by their start, and puts each in its run. A cleaning only starts a new run if
// every earlier step ended before it, and the next starts after it.
pub fn arrange(work: Work) -> Arranged {
  claim result.work == work

  full = work.cleanings
    .filter(each => each.kind is :full)
    .sorted_by(each => (each.equipment_id, each.finished_at))
  var contacts = List<Contact>(), occupied = Map<Int, Occupied>()
  ordered = work.steps.sorted_by(each => each.started_at)
  for at, step in ordered {
    invariant contacts.size == at and every i in 0..at { contacts[i].step == ordered[i] }
    invariant every a in contacts {
      occupied.get(a.step.equipment_id) is some(state) and state.follows(a, work)
    }

    invariant every _, state in occupied {
      if state.cleaned_at is some(time) { time < state.until }
    }

    // If a later step starts before `until`, an earlier one is on the equipment all that time.
    invariant every id, state in occupied, later in ordered[at..], time: Moment {
      if later.started_at <= time <= state.until { not work.is_cleared(id, time) }
    }

    invariant every _, state in occupied, later in ordered[at..] {
      if state.cleaned_at is some(time) { time < later.started_at }
    }

    invariant every a in contacts, b in contacts {
      work.share_residue(a.step, b.step) == (a.run == b.run)
    }

    var now = Occupied { cleaned_at: none, until: step.ended_at }
    if occupied.get(step.equipment_id) is some(before) {
      cleaned_at = cleaning_between(full, step.equipment_id, before.until, step.started_at)
      prove if cleaned_at is some(time) { work.is_cleared(step.equipment_id, time) }

      // If none was found, the equipment wasn't cleared at any time in the gap.
      prove every time: Moment {
        if before.until < time < step.started_at and cleaned_at is none {
          not work.is_cleared(step.equipment_id, time)
        }
      }

      now.cleaned_at = cleaned_at else before.cleaned_at
      now.until = max(before.until, step.ended_at)
    }

    run = Run { equipment_id: step.equipment_id, cleaned_at: now.cleaned_at }

    // So the step shares residue with just those earlier ones that are in its run.
    prove every a in contacts {
      work.share_residue(a.step, step) == (a.run == run)
        and work.share_residue(step, a.step) == (a.run == run)
    }

    occupied[step.equipment_id] = now
    contacts.push(Contact { step, run })
  }

  positions = List.filled_by(contacts.size, i => i)
  Arranged {
    by_run: positions.group_by(i => contacts[i].run),
    by_batch: positions.group_by(i => contacts[i].step.batch_id),
    contacts,
    work: proof_only(work),
  }
}

fn cleaning_between(
  sorted: [Cleaning],
  equipment_id: Int,
  after: Moment,
  before: Moment,
) -> Moment? {
  proved require every j in 0..sorted.size, i in 0..j {
    (sorted[i].equipment_id, sorted[i].finished_at)
      <= (sorted[j].equipment_id, sorted[j].finished_at)
  }

  claim if result is some(time) {
    after < time < before and any each in sorted {
      each.equipment_id == equipment_id and each.finished_at == time
    }
  }

  claim every each in sorted {
    if each.equipment_id == equipment_id and after < each.finished_at < before {
      result is not none
    }
  }

  at = sorted.partition_point(
    each => (each.equipment_id, each.finished_at) <= (equipment_id, after)
  )
  next = try sorted.get(at)
  if next.equipment_id == equipment_id and next.finished_at < before {
    next.finished_at
  } else {
    none
  }
}

// How a hazard first got onto a run, or into a batch: `left_by` left it on the equipment. It came
// from an ingredient of `source`, which is that batch or one before it.
pub data Trace { since: Moment, equipment_id: Int, left_by: Int, source: Int }

// The trace tells of a real path from its source to the batch, and names that path's last hop.
pub spec fn Work.bears_out(self, trace: Trace, batch_id: Int) -> Bool {
  trace.left_by != batch_id and any path: Path { @is_shown_by(path, trace, batch_id) }
}

spec fn Work.is_shown_by(self, path: Path, trace: Trace, batch_id: Int) -> Bool {
  @leads(path, trace.source, batch_id, trace.since)
    and path.hops[path.hops.size - 1].from.batch_id == trace.left_by
    and path.hops[path.hops.size - 1].from.equipment_id == trace.equipment_id
}

// No contact is missed, at first hand or at any remove, and each batch's trace is of the earliest.
pub spec fn Work.is_covered_by(self, traces: Map<Int, Trace>, sources: Set<Int>) -> Bool {
  every path: Path, source: Int, batch_id: Int, time: Moment {
    if sources.has(source) and @leads(path, source, batch_id, time) {
      has_it_by(time, batch_id, sources, traces)
    }
  }
}

pub spec fn has_it_by(
  time: Moment,
  batch_id: Int,
  sources: Set<Int>,
  traces: Map<Int, Trace>,
) -> Bool {
  sources.has(batch_id) or (traces.get(batch_id) is some(trace) and trace.since <= time)
}

pub spec fn Hop.is_followed(self, sources: Set<Int>, traces: Map<Int, Trace>) -> Bool {
  not has_it_by(@left_at, @from.batch_id, sources, traces)
    or has_it_by(@arrives_at(), @to.batch_id, sources, traces)
}

// No contact is made up.
pub spec fn are_true_of_batches(traces: Map<Int, Trace>, work: Work, sources: Set<Int>) -> Bool {
  every batch_id, trace in traces {
    sources.has(trace.source) and not sources.has(batch_id) and work.bears_out(trace, batch_id)
  }
}

// Returns the batches that pick a hazard up, given the `sources` that have it as an ingredient. A
// batch that has picked it up passes it on to the equipment that it touches from then on.
pub fn spread(arranged: Arranged, sources: Set<Int>) -> Map<Int, Trace> {
  claim every hop: Hop {
    if arranged.work.allows(hop) { hop.is_followed(sources, result) }
  }

  claim arranged.work.is_covered_by(result, sources)
  claim are_true_of_batches(result, arranged.work, sources)

  contacts = arranged.contacts
  var in_batch = Map<Int, Trace>(), on_run = Map<Run, Trace>()
  if sources.is_empty() { return in_batch }

  // A step can affect one that started earlier and is still going on. So when the hazard reaches a
  // run or a batch, its steps so far are due again. In order of time, that happens once for each.
  var due = List<Int>()
  for at in 0..contacts.size {
    invariant are_true_of_batches(in_batch, arranged.work, sources)
    invariant every run, trace in on_run { is_true_of_run(trace, run, arranged, sources, in_batch) }
    invariant due.is_empty()
    invariant every i in 0..at { is_settled(contacts[i], sources, in_batch, on_run) }

    due.push(at)
    while due.pop() is some(next) {
      invariant are_true_of_batches(in_batch, arranged.work, sources)
      invariant every run, trace in on_run {
        is_true_of_run(trace, run, arranged, sources, in_batch)
      }

      invariant every i in due { 0 <= i <= at }
      invariant every i in 0..=at {
        due.has(i) or is_settled(contacts[i], sources, in_batch, on_run)
      }

      contact = contacts[next]
      step = contact.step
      if left_on_equipment(step, sources, in_batch) is some(trace) {
        proof leaving_is_true(contact, trace, arranged, sources, in_batch)
        if keep_earliest(edit on_run, contact.run, trace) {
          due.append(arranged.by_run[contact.run].filter(i => 0 <= i <= at))
        }
      }

      if not sources.has(step.batch_id) and picked_up(contact, on_run) is some(trace) {
        proof picking_up_is_true(contact, on_run[contact.run], trace, arranged, sources, in_batch)
        if keep_earliest(edit in_batch, step.batch_id, trace) {
          due.append(arranged.by_batch[step.batch_id].filter(i => 0 <= i <= at))
        }
      }
    }
  }

  proof settled_covers_all(arranged, sources, in_batch, on_run)
  in_batch
}

fn left_on_equipment(step: Step, sources: Set<Int>, in_batch: Map<Int, Trace>) -> Trace? {
  (equipment_id, left_by) = (step.equipment_id, step.batch_id)
  if sources.has(left_by) {
    return Trace { since: step.started_at, equipment_id, left_by, source: left_by }
  }

  carried = try in_batch.get(left_by)
  if carried.since > step.ended_at { return none }
  Trace {
    since: max(carried.since, step.started_at),
    equipment_id,
    left_by,
    source: carried.source,
  }
}

fn picked_up(contact: Contact, on_run: Map<Run, Trace>) -> Trace? {
  residue = try on_run.get(contact.run)
  if residue.since > contact.step.ended_at { return none }
  Trace { ..residue, since: max(residue.since, contact.step.started_at) }
}

// Returns true if the trace is news.
fn keep_earliest<K: Key + Plain>(edit traces: Map<K, Trace>, key: K, trace: Trace) -> Bool {
  if traces.get(key) is some(known) and known.since <= trace.since { return false }
  traces[key] = trace
  true
}
