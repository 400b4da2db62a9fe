// Follows one hazard through a branch's equipment, and from each batch into those that it's used
// in, in the order in which the work was done.
part proofs/residue

import json { Json }
import sql { Row }

// A batch's time on one piece of equipment.
pub data Step is Row { batch_id: Int, equipment_id: Int, started_at: Moment, ended_at: Moment }
  where started_at <= ended_at

pub type CleaningKind = full | partial
pub CleaningKind is Json
pub CleaningKind is Row

pub data Cleaning is Row { equipment_id: Int, kind: CleaningKind, finished_at: Moment }

// Some of one batch, the component, went into another.
pub data Use is Row { batch_id: Int, component_id: Int, used_at: Moment }

// What was done at a branch, in any order.
pub data Work { steps: List<Step>, cleanings: List<Cleaning>, uses: List<Use> = [] }

// A piece of equipment from one full cleaning to the next. The steps of a run share its residue.
data Run { equipment_id: Int, cleaned_at: Moment? }

data Contact { step: Step, run: Run }

// The run that a piece of equipment is in, and when its last batch so far leaves it.
data Occupied { cleaned_at: Moment?, until: Moment }

// The equipment had a full cleaning that finished at this time, and no batch was on it then. A tie
// with a step doesn't say which came first, so it doesn't count.
pub spec fn Work.is_cleared(self, equipment_id: Int, time: Moment) -> Bool {
  was_cleaned = any each in @cleanings {
    each.kind is :full and each.equipment_id == equipment_id and each.finished_at == time
  }

  was_cleaned and every step in @steps {
    step.equipment_id != equipment_id or time < step.started_at or step.ended_at < time
  }
}

// The steps are on the same equipment, and it wasn't cleared in the gap between them.
pub spec fn Work.share_residue(self, a: Step, b: Step) -> Bool {
  a.equipment_id == b.equipment_id and every time: Moment {
    if @is_cleared(a.equipment_id, time) {
      not (a.ended_at < time < b.started_at or b.ended_at < time < a.started_at)
    }
  }
}

// A hazard passes from one batch to another on a piece of equipment. The first batch has it there
// at `left_at`, and the second is there then or later.
pub data Hop { from: Step, to: Step, left_at: Moment }

pub spec fn Hop.arrives_at(self) -> Moment { max(@left_at, @to.started_at) }

pub spec fn Work.allows(self, hop: Hop) -> Bool {
  @steps.has(hop.from)
    and @steps.has(hop.to)
    and @share_residue(hop.from, hop.to)
    and hop.from.started_at <= hop.left_at <= hop.from.ended_at
    and hop.left_at <= hop.to.ended_at
}

// The two ways for a hazard to get from one batch, the giver, to another.
pub type Link = by_equipment(Hop) | by_use(Use)

pub spec fn Link.giver(self) -> Int {
  match self {
    :by_equipment(hop) => hop.from.batch_id
    :by_use(use) => use.component_id
  }
}

pub spec fn Link.taker(self) -> Int {
  match self {
    :by_equipment(hop) => hop.to.batch_id
    :by_use(use) => use.batch_id
  }
}

pub spec fn Link.leaves_at(self) -> Moment {
  match self {
    :by_equipment(hop) => hop.left_at
    :by_use(use) => use.used_at
  }
}

pub spec fn Link.arrives_at(self) -> Moment {
  match self {
    :by_equipment(hop) => hop.arrives_at()
    :by_use(use) => use.used_at
  }
}

pub spec fn Work.has_link(self, link: Link) -> Bool {
  match link {
    :by_equipment(hop) => @allows(hop)
    :by_use(use) => @uses.has(use)
  }
}

// First-hand contact is a path of one link, and second-hand contact has two. There's no limit.
pub spec data Path { links: List<Link> }

// Each batch passes the hazard on only once it has it.
pub spec fn are_joined(links: [Link]) -> Bool {
  every i in 1..links.size {
    links[i - 1].taker() == links[i].giver() and links[i - 1].arrives_at() <= links[i].leaves_at()
  }
}

pub spec fn Work.leads(self, path: Path, source: Int, batch_id: Int, arrives_at: Moment) -> Bool {
  links = path.links
  links.size > 0
    and links[0].giver() == source
    and links[links.size - 1].taker() == batch_id
    and links[links.size - 1].arrives_at() == arrives_at
    and every link in links { @has_link(link) }
    and are_joined(links)
}

// What takes such a path is inside the batch that it leads to.
pub spec fn Path.is_all_uses(self) -> Bool {
  every link in @links { link is :by_use(_) }
}

pub fn Work.without_equipment(self) -> Work {
  claim every link: Link {
    result.has_link(link) == (@has_link(link) and link is :by_use(_))
  }

  Work { steps: [], cleanings: [], uses: @uses }
}

type Event = worked(Contact) | used(Use)

fn Event.starts_at(self) -> Moment {
  match self {
    :worked(contact) => contact.step.started_at
    :used(use) => use.used_at
  }
}

// The batch that may pass something on in it.
fn Event.giver(self) -> Int {
  match self {
    :worked(contact) => contact.step.batch_id
    :used(use) => use.component_id
  }
}

fn Event.taker(self) -> Int {
  match self {
    :worked(contact) => contact.step.batch_id
    :used(use) => use.batch_id
  }
}

fn Event.run(self) -> Run? {
  if self is :worked(contact) { contact.run } else { none }
}

// All of the work's steps and uses, and no others. Two steps are in the same run exactly if they
// share residue. The maps have each run's and each giver's positions in `events`.
pub type Arranged {
  events: List<Event>,
  by_run: Map<Run?, List<Int>>,
  by_giver: Map<Int, List<Int>>,
  contacts: ProofOnly<List<Contact>>,
  pub readonly work: ProofOnly<Work>,
}
  claim every i, event in @events {
    @by_run.get(event.run()) is some(positions) and positions.has(i)
  }
  claim every i, event in @events {
    @by_giver.get(event.giver()) is some(positions) and positions.has(i)
  }
  claim every event in @events {
    match event {
      :worked(contact) => @contacts.has(contact)
      :used(use) => @work.uses.has(use)
    }
  }
  claim every contact in @contacts { @events.has(:worked(contact)) }
  claim every use in @work.uses { @events.has(:used(use)) }
  claim are_contacts_of(@contacts, @work)

spec fn are_contacts_of(contacts: [Contact], work: Work) -> Bool {
  has_all = every step in work.steps {
    any contact in contacts { contact.step == step }
  }

  has_all
    and every contact in contacts { work.steps.has(contact.step) }
    and every a in contacts, b in contacts {
      work.share_residue(a.step, b.step) == (a.run == b.run)
    }
}

pub fn arrange(work: Work) -> Arranged {
  claim result.work == work

  contacts = contacts_of(work)
  var events = contacts.map(each => Event.worked(each)) + work.uses.map(each => Event.used(each))
  events.sort_by(event => event.starts_at())
  positions = List.filled_by(events.size, i => i)
  Arranged {
    by_run: positions.group_by(i => events[i].run()),
    by_giver: positions.group_by(i => events[i].giver()),
    events,
    contacts: proof_only(contacts),
    work: proof_only(work),
  }
}

// Sorts the steps by their start, and puts each in its run. A cleaning only starts a new run if
// every earlier step ended before it, and the next starts after it.
fn contacts_of(work: Work) -> List<Contact> {
  claim are_contacts_of(result, work)

  full = work.cleanings
    .filter(each => each.kind is :full)
    .sorted_by(each => (each.equipment_id, each.finished_at))
  var contacts = List<Contact>(), occupied = Map<Int, Occupied>()
  ordered = work.steps.sorted_by(each => each.started_at)
  for at, step in ordered {
    invariant contacts.size == at and every i in 0..at { contacts[i].step == ordered[i] }
    invariant every a in contacts {
      occupied.get(a.step.equipment_id) is some(state) and state.follows(a, work)
    }

    invariant every _, state in occupied {
      if state.cleaned_at is some(time) { time < state.until }
    }

    // If a later step starts before `until`, an earlier one is on the equipment all that time.
    invariant every id, state in occupied, later in ordered[at..], time: Moment {
      if later.started_at <= time <= state.until { not work.is_cleared(id, time) }
    }

    invariant every _, state in occupied, later in ordered[at..] {
      if state.cleaned_at is some(time) { time < later.started_at }
    }

    invariant every a in contacts, b in contacts {
      work.share_residue(a.step, b.step) == (a.run == b.run)
    }

    var now = Occupied { cleaned_at: none, until: step.ended_at }
    if occupied.get(step.equipment_id) is some(before) {
      cleaned_at = cleaning_between(full, step.equipment_id, before.until, step.started_at)
      prove if cleaned_at is some(time) { work.is_cleared(step.equipment_id, time) }

      // If none was found, the equipment wasn't cleared at any time in the gap.
      prove every time: Moment {
        if before.until < time < step.started_at and cleaned_at is none {
          not work.is_cleared(step.equipment_id, time)
        }
      }

      now.cleaned_at = cleaned_at else before.cleaned_at
      now.until = max(before.until, step.ended_at)
    }

    run = Run { equipment_id: step.equipment_id, cleaned_at: now.cleaned_at }

    // So the step shares residue with just those earlier ones that are in its run.
    prove every a in contacts {
      work.share_residue(a.step, step) == (a.run == run)
        and work.share_residue(step, a.step) == (a.run == run)
    }

    occupied[step.equipment_id] = now
    contacts.push(Contact { step, run })
  }

  contacts
}

fn cleaning_between(
  sorted: [Cleaning],
  equipment_id: Int,
  after: Moment,
  before: Moment,
) -> Moment? {
  proved require every j in 0..sorted.size, i in 0..j {
    (sorted[i].equipment_id, sorted[i].finished_at)
      <= (sorted[j].equipment_id, sorted[j].finished_at)
  }

  claim if result is some(time) {
    after < time < before and any each in sorted {
      each.equipment_id == equipment_id and each.finished_at == time
    }
  }

  claim every each in sorted {
    if each.equipment_id == equipment_id and after < each.finished_at < before {
      result is not none
    }
  }

  at = sorted.partition_point(
    each => (each.equipment_id, each.finished_at) <= (equipment_id, after)
  )
  next = try sorted.get(at)
  if next.equipment_id == equipment_id and next.finished_at < before {
    next.finished_at
  } else {
    none
  }
}

// A batch picked a hazard up from equipment. The one that left it there either had it inside, or
// had it from equipment too.
pub data Pickup { at: Moment, equipment_id: Int, left_by: Int, taken_by: Int, was_inside: Bool }

// How a hazard first got into a batch, from an ingredient that `source` lists. If it came in with a
// component, that was used at `since`. `pickup` is the last contact with equipment on the way, so
// with none, the ingredient is inside the batch.
pub data Trace { since: Moment, source: Int, component_id: Int?, pickup: Pickup? }

// How a hazard first got onto a run.
data Residue { since: Moment, source: Int, left_by: Int, was_inside: Bool }

pub spec fn last_pickup(links: [Link]) -> Pickup? {
  claim (result is none) == every link in links { link is :by_use(_) }

  last = links.last() else return none
  before = last_pickup(links[..links.size - 1])
  :by_equipment(hop) = last else return before
  Pickup {
    at: hop.arrives_at(),
    equipment_id: hop.from.equipment_id,
    left_by: hop.from.batch_id,
    taken_by: hop.to.batch_id,
    was_inside: before is none,
  }
}

// The trace tells of a real path from its source to the batch. It names that path's last contact
// with equipment, and the component if its last link is a use.
pub spec fn Work.bears_out(self, trace: Trace, batch_id: Int) -> Bool {
  (if trace.pickup is some(pickup) { pickup.left_by != pickup.taken_by } else { true })
    and any path: Path { @is_shown_by(path, trace, batch_id) }
}

pub spec fn Work.is_shown_by(self, path: Path, trace: Trace, batch_id: Int) -> Bool {
  @leads(path, trace.source, batch_id, trace.since)
    and trace.pickup == last_pickup(path.links)
    and match path.links[path.links.size - 1] {
      :by_equipment(_) => trace.component_id is none
      :by_use(use) => trace.component_id == use.component_id
    }
}

// No contact is missed, at first hand or at any remove, and each batch's trace is of the earliest.
pub spec fn Work.is_covered_by(self, traces: Map<Int, Trace>, sources: Set<Int>) -> Bool {
  every path: Path, source: Int, batch_id: Int, time: Moment {
    if sources.has(source) and @leads(path, source, batch_id, time) {
      has_it_by(time, batch_id, sources, traces)
    }
  }
}

pub spec fn has_it_by(
  time: Moment,
  batch_id: Int,
  sources: Set<Int>,
  traces: Map<Int, Trace>,
) -> Bool {
  sources.has(batch_id) or (traces.get(batch_id) is some(trace) and trace.since <= time)
}

pub spec fn Link.is_followed(self, sources: Set<Int>, traces: Map<Int, Trace>) -> Bool {
  not has_it_by(@leaves_at(), @giver(), sources, traces)
    or has_it_by(@arrives_at(), @taker(), sources, traces)
}

// No contact is made up.
pub spec fn are_true_of_batches(traces: Map<Int, Trace>, work: Work, sources: Set<Int>) -> Bool {
  every batch_id, trace in traces {
    sources.has(trace.source) and not sources.has(batch_id) and work.bears_out(trace, batch_id)
  }
}

// Returns the batches that a hazard reaches, given the `sources` that list it as an ingredient.
// From then on, a batch passes it to the equipment that it touches and the batches that it's used
// in.
pub fn spread(arranged: Arranged, sources: Set<Int>) -> Map<Int, Trace> {
  claim every link: Link {
    if arranged.work.has_link(link) { link.is_followed(sources, result) }
  }

  claim arranged.work.is_covered_by(result, sources)
  claim are_true_of_batches(result, arranged.work, sources)

  events = arranged.events
  var in_batch = Map<Int, Trace>(), on_run = Map<Run, Residue>()
  if sources.is_empty() { return in_batch }

  // An event can affect one that ties with it, or a step that's still going on. So when the hazard
  // reaches a run or a batch, its events so far are due again. In order of time, that happens once
  // for each.
  var due = List<Int>()
  for at in 0..events.size {
    invariant are_true_of_batches(in_batch, arranged.work, sources)
    invariant every run, left in on_run { is_true_of_run(left, run, arranged, sources, in_batch) }
    invariant due.is_empty()
    invariant every i in 0..at { is_settled(events[i], sources, in_batch, on_run) }

    due.push(at)
    while due.pop() is some(next) {
      invariant are_true_of_batches(in_batch, arranged.work, sources)
      invariant every run, left in on_run { is_true_of_run(left, run, arranged, sources, in_batch) }
      invariant every i in due { 0 <= i <= at }
      invariant every i in 0..=at {
        due.has(i) or is_settled(events[i], sources, in_batch, on_run)
      }

      event = events[next]
      if event is :worked(contact)
          and left_on_equipment(contact.step, sources, in_batch) is some(left)
          and is_news(left.since, on_run.get(contact.run)?.since) {
        proof leaving_is_true(contact, left, arranged, sources, in_batch)
        on_run[contact.run] = left
        due.append(arranged.by_run[event.run()].filter(i => 0 <= i <= at))
      }

      taker = event.taker()
      if not sources.has(taker)
          and received(event, sources, in_batch, on_run) is some(trace)
          and is_news(trace.since, in_batch.get(taker)?.since) {
        proof receiving_is_true(event, trace, arranged, sources, in_batch, on_run)
        in_batch[taker] = trace
        if arranged.by_giver.get(taker) is some(positions) {
          due.append(positions.filter(i => 0 <= i <= at))
        }
      }
    }
  }

  proof settled_covers_all(arranged, sources, in_batch, on_run)
  in_batch
}

fn is_news(since: Moment, known_since: Moment?) -> Bool {
  if known_since is some(known) { since < known } else { true }
}

fn left_on_equipment(step: Step, sources: Set<Int>, in_batch: Map<Int, Trace>) -> Residue? {
  left_by = step.batch_id
  if sources.has(left_by) {
    return Residue { since: step.started_at, source: left_by, left_by, was_inside: true }
  }

  carried = try in_batch.get(left_by)
  if carried.since > step.ended_at { return none }
  Residue {
    since: max(carried.since, step.started_at),
    source: carried.source,
    left_by,
    was_inside: carried.pickup is none,
  }
}

fn received(
  event: Event,
  sources: Set<Int>,
  in_batch: Map<Int, Trace>,
  on_run: Map<Run, Residue>,
) -> Trace? {
  match event {
    :worked(contact) => picked_up(contact.step, try on_run.get(contact.run))
    :used(use) => passed_on(use, sources, in_batch)
  }
}

fn picked_up(step: Step, residue: Residue) -> Trace? {
  if residue.since > step.ended_at { return none }
  pickup = Pickup {
    at: max(residue.since, step.started_at),
    equipment_id: step.equipment_id,
    left_by: residue.left_by,
    taken_by: step.batch_id,
    was_inside: residue.was_inside,
  }

  Trace { since: pickup.at, source: residue.source, component_id: none, pickup }
}

fn passed_on(use: Use, sources: Set<Int>, in_batch: Map<Int, Trace>) -> Trace? {
  (since, component_id) = (use.used_at, use.component_id)
  if sources.has(component_id) {
    return Trace { since, source: component_id, component_id, pickup: none }
  }

  carried = try in_batch.get(component_id)
  if carried.since > since { return none }
  Trace { ..carried, since, component_id }
}
