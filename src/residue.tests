import random
import ./model { Logged, cleaned, minute, played, step, used, work_in }

const mixer = 1
const oven = 2

// Batch 1 has the hazard.
fn exposed(steps: [Step], cleanings: [Cleaning] = [], uses: [Use] = []) -> List<Int> {
  spread(arrange(Work { steps, cleanings, uses }), Set.of([1])).keys().sorted()
}

test "it stays for every later batch, until a full cleaning of that equipment" {
  steps = [
    step(4, mixer, 0, 5),
    step(1, mixer, 10, 15),
    step(2, mixer, 20, 25),
    step(3, mixer, 30, 35),
  ]
  expect exposed(steps) == [2, 3]
  expect exposed(steps, [cleaned(mixer, 27)]) == [2]
  expect exposed(steps, [cleaned(mixer, 17)]) == []
  expect exposed(steps, [cleaned(mixer, 17, :partial), cleaned(oven, 17), cleaned(mixer, 7)])
    == [2, 3]
}

test "a cleaning doesn't count if it ties with a step, or falls inside one" {
  steps = [step(1, mixer, 10, 15), step(2, mixer, 20, 25)]
  expect exposed(steps, [cleaned(mixer, each(10, 12, 15, 20, 22))]) == [2]
}

test "batches that share an oven expose each other, but not one that has left" {
  expect exposed([step(2, oven, 0, 60), step(3, oven, 0, 10), step(1, oven, 30, 40)]) == [2]
}

test "a batch carries it to the next piece of equipment, but not to the last" {
  steps = [
    step(1, mixer, 0, 5),
    step(2, mixer, 10, 15),
    step(2, oven, 20, 25),
    step(3, oven, 30, 35),
  ]
  pickup = Pickup { at: minute(30), equipment_id: oven, left_by: 2, taken_by: 3, was_inside: false }
  expect spread(arrange(Work { steps, cleanings: [] }), Set.of([1])).get(3)
    == Trace { since: minute(30), source: 1, component_id: none, pickup }
  expect exposed([
    step(1, mixer, 0, 5),
    step(2, oven, 6, 9),
    step(2, mixer, 10, 15),
    step(3, oven, 30, 35),
  ]) == [2]
}

test "a use passes on what its component has by then, and nothing goes back" {
  steps = [step(1, mixer, 0, 5), step(2, mixer, 10, 15)]
  expect exposed(steps, uses: [used(2, 3, 10), used(2, 4, 9), used(5, 2, 12)]) == [2, 3]
  expect exposed([], uses: [used(3, 4, 7), used(2, 3, 7), used(1, 2, 7), used(3, 5, 6)])
    == [2, 3, 4]
}

test "a batch leaves what it got from a component only at steps that end then or later" {
  steps = [
    step(2, mixer, 0, 9),
    step(3, mixer, 20, 25),
    step(2, oven, 5, 10),
    step(4, oven, 20, 25),
  ]
  expect exposed(steps, uses: [used(1, 2, 10)]) == [2, 4]
}

test "it agrees with playing the day through, and blames the right batches" (log: List<Logged>) {
  Work { steps, cleanings, uses } = work_in(log)
  sources = Set.of([1, 2])
  traces = spread(arrange(work_in(log)), sources)
  expected = played(steps, cleanings, sources, uses)
  expect traces.size == expected.size
  for batch, trace in traces {
    expect expected.get(batch) == trace.since

    // The source is enough by itself.
    source = Set.of([trace.source])
    expect sources.has(trace.source) and played(steps, cleanings, source, uses).has(batch)
    expect match trace.component_id {
      some(component_id) => uses.has(Use { batch_id: batch, component_id, used_at: trace.since })
      none => trace.pickup is some(last) and last.taken_by == batch and last.at == trace.since
    }

    Pickup { at, equipment_id, left_by, taken_by, .. } = trace.pickup else {
      expect played([], [], source, uses).get(batch) == trace.since
      continue
    }

    // The batch that's named was there no later than the one that picked it up.
    expect left_by != taken_by and (left_by == trace.source or expected.has(left_by))
    there = steps.filter(each => each.equipment_id == equipment_id)
    expect there.any(each => each.batch_id == left_by and each.started_at <= at)
    expect there.any(each => each.batch_id == taken_by and each.started_at <= at <= each.ended_at)
  }
}

test "a dough that's left in the fridge each night doesn't make every day cost more" {
  set_time_limit(30s)
  (fridge, bench, days) = (1, 2, 30_000)
  var steps = List<Step>(), cleanings = List<Cleaning>()
  for day in 0..days {
    // The tart is made on the bench after last night's dough, and joins tonight's in the fridge.
    (tart, dough, at) = (2 * day + 1, 2 * day + 2, 24 * day)
    steps.push(step(tart, bench, at + 13, at + 14))
    steps.push(step(dough, fridge, at + 15, at + 25))
    steps.push(step(tart, fridge, at + 16, at + 17))
    steps.push(step(dough, bench, at + 26, at + 27))
    cleanings.append([cleaned(fridge, at + 12), cleaned(bench, at + 20)])
  }

  expect exposed(steps, cleanings) == List.filled_by(2 * days - 1, n => n + 2)
}

test "a long chain is followed quickly, however its steps overlap and whichever was logged first" {
  set_time_limit(60s)
  (links, pace, head_start) = (20_000, each(0, 2), each(0, 5, 50_000))
  var rng = random.new(1), steps = List<Step>()
  for id in 1..=links {
    // Each batch is on two pieces of equipment, which it shares with its neighbors in the chain.
    for equipment in [id, id + 1] {
      steps.push(step(id, equipment, id * pace - rng.below(head_start + 1), (id + 1) * pace))
    }
  }

  rng.shuffle(edit steps)
  expect exposed(steps) == List.filled_by(links - 1, n => n + 2)
}

test "a long chain of components is followed quickly, even if they're all used at once" {
  set_time_limit(60s)
  (links, pace) = (20_000, each(0, 1))
  var rng = random.new(1), uses = List.filled_by(links, n => used(n + 1, n + 2, n * pace))
  rng.shuffle(edit uses)
  expect exposed([], uses: uses) == List.filled_by(links, n => n + 2)
}
