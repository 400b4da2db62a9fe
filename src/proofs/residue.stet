// Why `spread` follows every path.
part of residue

// Neither the batch nor the equipment has anything more to give the other.
spec fn is_settled(
  contact: Contact,
  sources: Set<Int>,
  in_batch: Map<Int, Trace>,
  on_run: Map<Run, Trace>,
) -> Bool {
  step = contact.step
  gives = if left_on_equipment(step, sources, in_batch) is some(left) {
    on_run.get(contact.run) is some(known) and known.since <= left.since
  } else {
    true
  }

  takes = if picked_up(contact, on_run) is some(taken) {
    has_it_by(taken.since, step.batch_id, sources, in_batch)
  } else {
    true
  }

  gives and takes
}

proof fn settled_covers_all(
  arranged: Arranged,
  sources: Set<Int>,
  in_batch: Map<Int, Trace>,
  on_run: Map<Run, Trace>,
) {
  require every contact in arranged.contacts { is_settled(contact, sources, in_batch, on_run) }
  claim arranged.work.is_covered_by(in_batch, sources)

  prove every hop: Hop {
    if arranged.work.allows(hop) { is_followed(hop, sources, in_batch) }
  }

  prove every path: Path, source: Int, batch_id: Int, time: Moment {
    if sources.has(source) and arranged.work.leads(path, source, batch_id, time) {
      has_it_by(time, batch_id, sources, in_batch)
    }
  } by {
    hop_by_hop(path.hops, path.hops.size - 1, sources, in_batch)
  }
}

spec fn is_followed(hop: Hop, sources: Set<Int>, traces: Map<Int, Trace>) -> Bool {
  not has_it_by(hop.left_at, hop.from.batch_id, sources, traces)
    or has_it_by(hop.arrives_at(), hop.to.batch_id, sources, traces)
}

proof fn hop_by_hop(hops: [Hop], at: Int, sources: Set<Int>, traces: Map<Int, Trace>) {
  require 0 <= at < hops.size, sources.has(hops[0].from.batch_id)
  require every hop in hops { is_followed(hop, sources, traces) }
  require every i in 1..hops.size {
    hops[i - 1].to.batch_id == hops[i].from.batch_id and hops[i - 1].arrives_at() <= hops[i].left_at
  }

  claim has_it_by(hops[at].arrives_at(), hops[at].to.batch_id, sources, traces)

  if at > 0 { hop_by_hop(hops, at - 1, sources, traces) }
}
