// Why `arrange` finds the right runs, and `spread` follows every path and no others.
part of residue

// ## Runs

// An earlier contact with this equipment is in its present run if it hasn't been cleared since, and
// otherwise in an older one.
spec fn Occupied.follows(self, earlier: Contact, work: Work) -> Bool {
  (id, ended_at) = (earlier.step.equipment_id, earlier.step.ended_at)
  is_in_its_run = if earlier.run.cleaned_at == @cleaned_at {
    every time: Moment {
      if ended_at < time <= @until { not work.is_cleared(id, time) }
    }
  } else {
    @cleaned_at is some(time) and ended_at < time and work.is_cleared(id, time)
  }

  is_in_its_run
    and earlier.run.equipment_id == id
    and ended_at <= @until
    and (if earlier.run.cleaned_at is some(began) { began < @until } else { true })
}

// ## No contact is missed

// Neither the batch nor the equipment has anything more to give the other.
spec fn is_settled(
  contact: Contact,
  sources: Set<Int>,
  in_batch: Map<Int, Trace>,
  on_run: Map<Run, Trace>,
) -> Bool {
  step = contact.step
  gives = if left_on_equipment(step, sources, in_batch) is some(left) {
    on_run.get(contact.run) is some(known) and known.since <= left.since
  } else {
    true
  }

  takes = if picked_up(contact, on_run) is some(taken) {
    has_it_by(taken.since, step.batch_id, sources, in_batch)
  } else {
    true
  }

  gives and takes
}

proof fn settled_covers_all(
  arranged: Arranged,
  sources: Set<Int>,
  in_batch: Map<Int, Trace>,
  on_run: Map<Run, Trace>,
) {
  require every contact in arranged.contacts { is_settled(contact, sources, in_batch, on_run) }
  claim arranged.work.is_covered_by(in_batch, sources)
  claim every hop: Hop {
    if arranged.work.allows(hop) { hop.is_followed(sources, in_batch) }
  }

  prove every hop: Hop {
    if arranged.work.allows(hop) { hop.is_followed(sources, in_batch) }
  }

  prove every path: Path, source: Int, batch_id: Int, time: Moment {
    if sources.has(source) and arranged.work.leads(path, source, batch_id, time) {
      has_it_by(time, batch_id, sources, in_batch)
    }
  } by {
    hop_by_hop(path.hops, path.hops.size - 1, sources, in_batch)
  }
}

proof fn hop_by_hop(hops: [Hop], at: Int, sources: Set<Int>, traces: Map<Int, Trace>) {
  require 0 <= at < hops.size, sources.has(hops[0].from.batch_id)
  require every hop in hops { hop.is_followed(sources, traces) }
  require are_joined(hops)
  claim has_it_by(hops[at].arrives_at(), hops[at].to.batch_id, sources, traces)

  if at > 0 { hop_by_hop(hops, at - 1, sources, traces) }
}

// ## No contact is made up

// By this time, the batch has the hazard that came from the source.
spec fn Work.carries(self, source: Int, batch_id: Int, time: Moment) -> Bool {
  source == batch_id or any path: Path, arrives_at: Moment {
    arrives_at <= time and @leads(path, source, batch_id, arrives_at)
  }
}

spec fn is_left_in(step: Step, trace: Trace) -> Bool {
  step.batch_id == trace.left_by
    and step.equipment_id == trace.equipment_id
    and step.started_at <= trace.since <= step.ended_at
}

spec fn is_true_of_run(
  trace: Trace,
  run: Run,
  arranged: Arranged,
  sources: Set<Int>,
  in_batch: Map<Int, Trace>,
) -> Bool {
  sources.has(trace.source)
    and has_it_by(trace.since, trace.left_by, sources, in_batch)
    and arranged.work.carries(trace.source, trace.left_by, trace.since)
    and any contact in arranged.contacts { contact.run == run and is_left_in(contact.step, trace) }
}

proof fn leaving_is_true(
  contact: Contact,
  trace: Trace,
  arranged: Arranged,
  sources: Set<Int>,
  in_batch: Map<Int, Trace>,
) {
  require arranged.contacts.has(contact), are_true_of_batches(in_batch, arranged.work, sources)
  require left_on_equipment(contact.step, sources, in_batch) == trace
  claim is_true_of_run(trace, contact.run, arranged, sources, in_batch)
}

proof fn picking_up_is_true(
  contact: Contact,
  left: Trace,
  taken: Trace,
  arranged: Arranged,
  sources: Set<Int>,
  in_batch: Map<Int, Trace>,
) {
  require arranged.contacts.has(contact),
    is_true_of_run(left, contact.run, arranged, sources, in_batch)
  require left.since <= contact.step.ended_at
  require taken == Trace { ..left, since: max(left.since, contact.step.started_at) }
  claim any path: Path {
    arranged.work.is_shown_by(path, taken, contact.step.batch_id)
  }

  if arranged.contacts.first_where(each => each.run == contact.run and is_left_in(each.step, left))
      is some(earlier) {
    one_more_hop(
      arranged.work,
      Hop { from: earlier.step, to: contact.step, left_at: left.since },
      taken,
    )
  }
}

proof fn one_more_hop(work: Work, hop: Hop, trace: Trace) {
  require work.allows(hop), work.carries(trace.source, hop.from.batch_id, hop.left_at)
  require trace.left_by == hop.from.batch_id, trace.equipment_id == hop.from.equipment_id
  require trace.since == hop.arrives_at()
  claim any path: Path { work.is_shown_by(path, trace, hop.to.batch_id) }

  if trace.source == hop.from.batch_id {
    prove work.is_shown_by(Path { hops: [hop] }, trace, hop.to.batch_id)
  } else {
    prove every path: Path, time: Moment {
      if time <= hop.left_at and work.leads(path, trace.source, hop.from.batch_id, time) {
        any longer: Path { work.is_shown_by(longer, trace, hop.to.batch_id) }
      }
    } by {
      prove work.is_shown_by(Path { hops: path.hops + [hop] }, trace, hop.to.batch_id)
    }
  }
}
