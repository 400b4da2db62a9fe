// Why `contacts_of` finds the right runs, and `spread` follows every path and no others.
part of residue

// ## Runs

// An earlier contact with this equipment is in its present run if it hasn't been cleared since, and
// otherwise in an older one.
spec fn Occupied.follows(self, earlier: Contact, work: Work) -> Bool {
  (id, ended_at) = (earlier.step.equipment_id, earlier.step.ended_at)
  is_in_its_run = if earlier.run.cleaned_at == @cleaned_at {
    every time: Moment {
      if ended_at < time <= @until { not work.is_cleared(id, time) }
    }
  } else {
    @cleaned_at is some(time) and ended_at < time and work.is_cleared(id, time)
  }

  is_in_its_run
    and earlier.run.equipment_id == id
    and ended_at <= @until
    and (if earlier.run.cleaned_at is some(began) { began < @until } else { true })
}

// ## No contact is missed

// Neither side has anything more to give the other.
spec fn is_settled(
  event: Event,
  sources: Set<Int>,
  in_batch: Map<Int, Trace>,
  on_run: Map<Run, Residue>,
) -> Bool {
  gives = if event is :worked(contact)
      and left_on_equipment(contact.step, sources, in_batch) is some(left) {
    on_run.get(contact.run) is some(known) and known.since <= left.since
  } else {
    true
  }

  takes = if received(event, sources, in_batch, on_run) is some(taken) {
    has_it_by(taken.since, event.taker(), sources, in_batch)
  } else {
    true
  }

  gives and takes
}

proof fn settled_covers_all(
  arranged: Arranged,
  sources: Set<Int>,
  in_batch: Map<Int, Trace>,
  on_run: Map<Run, Residue>,
) {
  require every event in arranged.events { is_settled(event, sources, in_batch, on_run) }
  claim arranged.work.is_covered_by(in_batch, sources)
  claim every link: Link {
    if arranged.work.has_link(link) { link.is_followed(sources, in_batch) }
  }

  prove every link: Link {
    if arranged.work.has_link(link) { link.is_followed(sources, in_batch) }
  }

  prove every path: Path, source: Int, batch_id: Int, time: Moment {
    if sources.has(source) and arranged.work.leads(path, source, batch_id, time) {
      has_it_by(time, batch_id, sources, in_batch)
    }
  } by {
    link_by_link(path.links, path.links.size - 1, sources, in_batch)
  }
}

proof fn link_by_link(links: [Link], at: Int, sources: Set<Int>, traces: Map<Int, Trace>) {
  require 0 <= at < links.size, sources.has(links[0].giver())
  require every link in links { link.is_followed(sources, traces) }
  require are_joined(links)
  claim has_it_by(links[at].arrives_at(), links[at].taker(), sources, traces)

  if at > 0 { link_by_link(links, at - 1, sources, traces) }
}

// ## No contact is made up

// By this time, the batch has the hazard that came from the source. It's inside the batch exactly
// if it met no equipment on the way.
spec fn Work.carries(self, source: Int, batch_id: Int, time: Moment, is_inside: Bool) -> Bool {
  (source == batch_id and is_inside) or any trace: Trace {
    trace.source == source
      and trace.since <= time
      and (trace.pickup is none) == is_inside
      and @bears_out(trace, batch_id)
  }
}

spec fn is_left_in(step: Step, left: Residue) -> Bool {
  step.batch_id == left.left_by and step.started_at <= left.since <= step.ended_at
}

spec fn is_true_of_run(
  left: Residue,
  run: Run,
  arranged: Arranged,
  sources: Set<Int>,
  in_batch: Map<Int, Trace>,
) -> Bool {
  sources.has(left.source)
    and has_it_by(left.since, left.left_by, sources, in_batch)
    and arranged.work.carries(left.source, left.left_by, left.since, left.was_inside)
    and any contact in arranged.contacts { contact.run == run and is_left_in(contact.step, left) }
}

proof fn leaving_is_true(
  contact: Contact,
  left: Residue,
  arranged: Arranged,
  sources: Set<Int>,
  in_batch: Map<Int, Trace>,
) {
  require arranged.contacts.has(contact), are_true_of_batches(in_batch, arranged.work, sources)
  require left_on_equipment(contact.step, sources, in_batch) == left
  claim is_true_of_run(left, contact.run, arranged, sources, in_batch)
}

proof fn receiving_is_true(
  event: Event,
  taken: Trace,
  arranged: Arranged,
  sources: Set<Int>,
  in_batch: Map<Int, Trace>,
  on_run: Map<Run, Residue>,
) {
  require arranged.events.has(event), are_true_of_batches(in_batch, arranged.work, sources)
  require every run, left in on_run { is_true_of_run(left, run, arranged, sources, in_batch) }
  require received(event, sources, in_batch, on_run) == taken
  require not has_it_by(taken.since, event.taker(), sources, in_batch)
  claim sources.has(taken.source) and arranged.work.bears_out(taken, event.taker())

  match event {
    :worked(contact) => {
      left = on_run[contact.run]
      if arranged.contacts.first_where(it => it.run == contact.run and is_left_in(it.step, left))
          is some(earlier) {
        hop = Hop { from: earlier.step, to: contact.step, left_at: left.since }
        one_more_hop(arranged.work, hop, left, taken)
      }
    }
    :used(use) => if sources.has(use.component_id) {
      prove arranged.work.is_shown_by(Path { links: [:by_use(use)] }, taken, use.batch_id)
    } else {
      one_more_link(arranged.work, in_batch[use.component_id], :by_use(use), taken)
    }
  }
}

proof fn one_more_hop(work: Work, hop: Hop, left: Residue, taken: Trace) {
  require work.allows(hop), is_left_in(hop.from, left), hop.left_at == left.since
  require work.carries(left.source, left.left_by, left.since, left.was_inside)
  require picked_up(hop.to, left) == taken
  claim any path: Path { work.is_shown_by(path, taken, hop.to.batch_id) }

  if left.source == left.left_by and left.was_inside {
    prove work.is_shown_by(Path { links: [:by_equipment(hop)] }, taken, hop.to.batch_id)
  } else {
    prove every trace: Trace {
      if trace.source == left.source
          and trace.since <= left.since
          and (trace.pickup is none) == left.was_inside
          and work.bears_out(trace, left.left_by) {
        any path: Path { work.is_shown_by(path, taken, hop.to.batch_id) }
      }
    } by {
      one_more_link(work, trace, :by_equipment(hop), taken)
    }
  }
}

// The giver's trace is true, and the taker's follows from it.
proof fn one_more_link(work: Work, given: Trace, link: Link, taken: Trace) {
  require work.has_link(link), work.bears_out(given, link.giver()), given.since <= link.leaves_at()
  require taken.source == given.source, taken.since == link.arrives_at()
  require match link {
    :by_equipment(hop) => taken.component_id is none
      and taken.pickup == Pickup {
        at: hop.arrives_at(),
        equipment_id: hop.from.equipment_id,
        left_by: hop.from.batch_id,
        taken_by: hop.to.batch_id,
        was_inside: given.pickup is none,
      }
    :by_use(use) => taken.component_id == use.component_id and taken.pickup == given.pickup
  }

  claim any path: Path { work.is_shown_by(path, taken, link.taker()) }

  prove every path: Path {
    if work.is_shown_by(path, given, link.giver()) {
      any longer: Path { work.is_shown_by(longer, taken, link.taker()) }
    }
  } by {
    links = path.links + [link]
    prove work.is_shown_by(Path { links }, taken, link.taker())
  }
}
