// Follows one hazard through a branch's equipment, in the order in which the work was done.
import json { Json }
import sql { Row }

// A batch's time on one piece of equipment.
pub data Step is Row { batch_id: Int, equipment_id: Int, started_at: Moment, ended_at: Moment }

pub type CleaningKind = full | partial
pub CleaningKind is Json
pub CleaningKind is Row

pub data Cleaning is Row { equipment_id: Int, kind: CleaningKind, finished_at: Moment }

// A piece of equipment from one full cleaning to the next. The steps of a run share its residue.
pub data Run { equipment_id: Int, cleaned_at: Moment? }

pub data Contact { step: Step, run: Run }

// The run that a piece of equipment is in, and when its last batch so far leaves it.
data Occupied { cleaned_at: Moment?, until: Moment }

// Sorts the steps by their start, and puts each in its run. A cleaning only starts a new run if
// every earlier step ended before it, and the next starts after it. A tie doesn't say which came
// first, so it doesn't count.
pub fn arrange(steps: [Step], cleanings: [Cleaning]) -> List<Contact> {
  full = cleanings
    .filter(each => each.kind is :full)
    .sorted_by(each => (each.equipment_id, each.finished_at))
  var contacts = List<Contact>(), occupied = Map<Int, Occupied>()
  for step in steps.sorted_by(each => each.started_at) {
    var now = Occupied { cleaned_at: none, until: step.ended_at }
    if occupied.get(step.equipment_id) is some(before) {
      cleaned_at = cleaning_between(full, step.equipment_id, before.until, step.started_at)
      now.cleaned_at = cleaned_at else before.cleaned_at
      now.until = max(before.until, step.ended_at)
    }

    occupied[step.equipment_id] = now
    run = Run { equipment_id: step.equipment_id, cleaned_at: now.cleaned_at }
    contacts.push(Contact { step, run })
  }

  contacts
}

// The cleanings are sorted by equipment, and then by time.
fn cleaning_between(
  sorted: [Cleaning],
  equipment_id: Int,
  after: Moment,
  before: Moment,
) -> Moment? {
  at = sorted.partition_point(
    each => (each.equipment_id, each.finished_at) <= (equipment_id, after)
  )
  next = try sorted.get(at)
  if next.equipment_id == equipment_id and next.finished_at < before {
    next.finished_at
  } else {
    none
  }
}

// How a hazard first got onto a run, or into a batch: `left_by` left it on the equipment. It came
// from an ingredient of `source`, which is that batch or one before it.
pub data Trace { since: Moment, equipment_id: Int, left_by: Int, source: Int }

// Returns the batches that pick a hazard up, given the `sources` that have it as an ingredient. A
// batch that has picked it up passes it on to the equipment that it touches from then on.
pub fn spread(contacts: [Contact], sources: Set<Int>) -> Map<Int, Trace> {
  var in_batch = Map<Int, Trace>(), on_run = Map<Run, Trace>()
  if sources.is_empty() { return in_batch }

  // Where steps overlap, a later one can affect an earlier one, so one pass may not be enough.
  loop {
    var has_changed = false
    for contact in contacts {
      step = contact.step
      if left_on_equipment(step, sources, in_batch) is some(trace) {
        if keep_earliest(edit on_run, contact.run, trace) { has_changed = true }
      }

      if not sources.has(step.batch_id) and picked_up(contact, on_run) is some(trace) {
        if keep_earliest(edit in_batch, step.batch_id, trace) { has_changed = true }
      }
    }

    if not has_changed { return in_batch }
  }
}

fn left_on_equipment(step: Step, sources: Set<Int>, in_batch: Map<Int, Trace>) -> Trace? {
  (equipment_id, left_by) = (step.equipment_id, step.batch_id)
  if sources.has(left_by) {
    return Trace { since: step.started_at, equipment_id, left_by, source: left_by }
  }

  carried = try in_batch.get(left_by)
  if carried.since > step.ended_at { return none }
  Trace {
    since: max(carried.since, step.started_at),
    equipment_id,
    left_by,
    source: carried.source,
  }
}

fn picked_up(contact: Contact, on_run: Map<Run, Trace>) -> Trace? {
  residue = try on_run.get(contact.run)
  if residue.since > contact.step.ended_at { return none }
  Trace { ..residue, since: max(residue.since, contact.step.started_at) }
}

// Returns true if the trace is news.
fn keep_earliest<K: Key + Plain>(edit traces: Map<K, Trace>, key: K, trace: Trace) -> Bool {
  if traces.get(key) is some(known) and known.since <= trace.since { return false }
  traces[key] = trace
  true
}
