const mixer = 1
const oven = 2

fn minute(n: Int) -> Moment { Moment.from_seconds(n * 60) }

fn step(batch_id: Int, equipment_id: Int, from: Int, until: Int) -> Step {
  Step { batch_id, equipment_id, started_at: minute(from), ended_at: minute(until) }
}

fn cleaned(equipment_id: Int, at: Int, kind: CleaningKind = :full) -> Cleaning {
  Cleaning { equipment_id, kind, finished_at: minute(at) }
}

// Batch 1 has the hazard.
fn exposed(steps: [Step], cleanings: [Cleaning] = []) -> List<Int> {
  spread(arrange(steps, cleanings), Set.of([1])).keys().sorted()
}

test "it stays for every later batch, until a full cleaning of that equipment" {
  steps = [
    step(4, mixer, 0, 5),
    step(1, mixer, 10, 15),
    step(2, mixer, 20, 25),
    step(3, mixer, 30, 35),
  ]
  expect exposed(steps) == [2, 3]
  expect exposed(steps, [cleaned(mixer, 27)]) == [2]
  expect exposed(steps, [cleaned(mixer, 17)]) == []
  expect exposed(steps, [cleaned(mixer, 17, :partial), cleaned(oven, 17), cleaned(mixer, 7)])
    == [2, 3]
}

test "a cleaning doesn't count if it ties with a step, or falls inside one" {
  steps = [step(1, mixer, 10, 15), step(2, mixer, 20, 25)]
  expect exposed(steps, [cleaned(mixer, each(10, 12, 15, 20, 22))]) == [2]
}

test "batches that share an oven expose each other, but not one that has left" {
  expect exposed([step(2, oven, 0, 60), step(3, oven, 0, 10), step(1, oven, 30, 40)]) == [2]
}

test "a batch carries it to the next piece of equipment, but not to the last" {
  steps = [
    step(1, mixer, 0, 5),
    step(2, mixer, 10, 15),
    step(2, oven, 20, 25),
    step(3, oven, 30, 35),
  ]
  expect spread(arrange(steps, []), Set.of([1])).get(3)
    == Trace { since: minute(30), equipment_id: oven, left_by: 2, source: 1 }
  expect exposed([
    step(1, mixer, 0, 5),
    step(2, oven, 6, 9),
    step(2, mixer, 10, 15),
    step(3, oven, 30, 35),
  ]) == [2]
}

// ## A plain model
// The world is small, so that steps often tie and overlap.

type SmallBatch = Int where 1 <= it <= 6
type SmallEquipment = Int where 1 <= it <= 3
type SmallMinute = Int where 0 <= it <= 15
type SmallLength = Int where 0 <= it <= 3

type Logged =
  | worked(SmallBatch, SmallEquipment, SmallMinute, SmallLength)
  | washed(SmallEquipment, SmallMinute, CleaningKind)

// Plays the day a minute at a time, and returns when each batch first picks the hazard up.
fn played(steps: [Step], cleanings: [Cleaning], sources: Set<Int>) -> Map<Int, Moment> {
  var dirty = Set<Int>(), since = Map<Int, Moment>()
  for n in 0..20 {
    now = minute(n)
    going = steps.filter(each => each.started_at <= now <= each.ended_at)
    for _ in 0..10 {
      for one in going {
        if sources.has(one.batch_id) or since.has(one.batch_id) {
          _ = dirty.add(one.equipment_id)
        } else if dirty.has(one.equipment_id) {
          since[one.batch_id] = now
        }
      }
    }

    for cleaning in cleanings {
      is_empty = going.all(each => each.equipment_id != cleaning.equipment_id)
      if cleaning.finished_at == now and cleaning.kind is :full and is_empty {
        _ = dirty.swap_remove(cleaning.equipment_id)
      }
    }
  }

  since
}

test "it agrees with playing the day through, and blames the right batches" (log: List<Logged>) {
  var steps = List<Step>(), cleanings = List<Cleaning>()
  for entry in log {
    match entry {
      :worked(batch, equipment, at, length) => steps.push(step(batch, equipment, at, at + length))
      :washed(equipment, at, kind) => cleanings.push(cleaned(equipment, at, kind))
    }
  }

  sources = Set.of([1, 2])
  traces = spread(arrange(steps, cleanings), sources)
  expected = played(steps, cleanings, sources)
  expect traces.size == expected.size
  for batch, trace in traces {
    expect expected.get(batch) == trace.since

    // The source is enough by itself, and the batch that's named was there no later than this one.
    expect sources.has(trace.source) and played(steps, cleanings, Set.of([trace.source])).has(batch)
    expect trace.left_by != batch and (trace.left_by == trace.source or expected.has(trace.left_by))
    there = steps.filter(each => each.equipment_id == trace.equipment_id)
    expect there.any(each => each.batch_id == trace.left_by and each.started_at <= trace.since)
    expect there.any(
      each => each.batch_id == batch and each.started_at <= trace.since <= each.ended_at
    )
  }
}
