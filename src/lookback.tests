import ./model { Logged, SmallBatch, SmallMinute, cleaned, minute, played, step, used, work_in }
import ./residue { Cleaning }

fn excerpt_of(
  steps: List<Step>,
  cleanings: List<Cleaning>,
  unread: Unread,
  uses: List<Use> = [],
) -> Excerpt {
  Excerpt {
    cuts: Cuts { usual: minute(10) },
    until: minute(20),
    work: Work { steps, cleanings, uses },
    unread,
  }
}

fn Excerpt.is_far_enough(self, wanted: [Int]) -> Bool { @check(wanted) is :enough(_) }

test "a cleaning since the equipment's last use ends the search, and only that" {
  (steps, unread) = (
    [step(5, 1, 10, 12)],
    Unread { last_uses: [LastUse { equipment_id: 1, ended_at: minute(3) }], batch_ids: [] },
  )
  expect excerpt_of(steps, [cleaned(1, 4)], unread).is_far_enough([5])
  expect not excerpt_of(steps, [cleaned(1, 4, :partial), cleaned(1, 3)], unread).is_far_enough([5])
}

test "a dough that was started before the cut could bring anything with it" {
  steps = [step(4, 1, 10, 11), step(5, 1, 12, 13)]
  excerpt = excerpt_of(steps, [], Unread { last_uses: [], batch_ids: [4] })
  expect not excerpt.is_far_enough([each(4, 5)])
}

test "so could a component, but not a batch that the wanted one went into" {
  unread = Unread { last_uses: [], batch_ids: [4] }
  excerpt = excerpt_of([], [], unread, uses: [used(4, 5, 12), used(6, 5, 12)])
  expect not excerpt.is_far_enough([5]) and excerpt.is_far_enough([6])
}

test "only the unread work that could reach a wanted batch is a loose end" {
  last_uses = [1, 2].map(id => LastUse { equipment_id: id, ended_at: minute(3) })
  steps = [step(5, 1, 10, 12), step(7, 2, 10, 12)]
  excerpt = excerpt_of(steps, [], Unread { last_uses, batch_ids: [4, 7] }, uses: [used(4, 6, 12)])
  expect excerpt.loose_ends([5, 6]) == LooseEnds { last_uses: [last_uses[0]], batch_ids: [4] }
}

test "when it's far enough, what was left out makes no difference" (
  log: List<Logged>,
  wanted: SmallBatch,
  at: SmallMinute,
  sooner: [SmallMinute; 3],
  in_lineage: SmallBatch,
) {
  Work { steps, cleanings, uses } = work_in(log)
  starts = steps.filter(each => each.batch_id == wanted).map(each => each.started_at)
    + uses.filter(each => each.batch_id == wanted).map(each => each.used_at)
  cut = (starts + [minute(at)]).min() else return
  cuts = Cuts { usual: cut, earlier: Map.of([1, 2, 3], id => (id, cut - 1m * sooner[id - 1])) }
  before = steps.filter(each => each.ended_at < cuts.on(each.equipment_id))
  after = steps.filter(each => not before.has(each))
  last_uses = [1, 2, 3].filter_map(id => {
    last = try before.filter(each => each.equipment_id == id).max_by(each => each.ended_at)
    LastUse { equipment_id: id, ended_at: last.ended_at }
  })

  later_uses = uses.filter(each => each.used_at >= cut or each.batch_id == in_lineage)
  batch_ids = before.map(each => each.batch_id)
    + uses.filter(each => not later_uses.has(each)).map(each => each.batch_id)
  excerpt = Excerpt {
    ..excerpt_of(after, cleanings, Unread { last_uses, batch_ids }, uses: later_uses),
    cuts,
  }

  expect excerpt.is_of(work_in(log), [wanted])
  if not excerpt.is_far_enough([wanted]) { return }

  for source in 1..=6 {
    sources = Set.of([source])
    expect played(after, cleanings, sources, later_uses).get(wanted)
      == played(steps, cleanings, sources, uses).get(wanted)
  }
}
