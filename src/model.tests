// A plain model of residue, which shares only its types with the code.
import ./residue { Cleaning, CleaningKind, Step, Use, Work }

pub fn minute(n: Int) -> Moment { Moment.from_seconds(n * 60) }

pub fn step(batch_id: Int, equipment_id: Int, from: Int, until: Int) -> Step {
  Step { batch_id, equipment_id, started_at: minute(from), ended_at: minute(until) }
}

pub fn cleaned(equipment_id: Int, at: Int, kind: CleaningKind = :full) -> Cleaning {
  Cleaning { equipment_id, kind, finished_at: minute(at) }
}

pub fn used(component_id: Int, batch_id: Int, at: Int) -> Use {
  Use { batch_id, component_id, used_at: minute(at) }
}

// The world is small, so that steps often tie and overlap.

pub type SmallBatch = Int where 1 <= it <= 6
pub type SmallEquipment = Int where 1 <= it <= 3
pub type SmallMinute = Int where 0 <= it <= 15
pub type SmallLength = Int where 0 <= it <= 3

pub type Logged =
  | worked(SmallBatch, SmallEquipment, SmallMinute, SmallLength)
  | washed(SmallEquipment, SmallMinute, CleaningKind)
  | put_in(SmallBatch, SmallBatch, SmallMinute)

pub fn work_in(log: [Logged]) -> Work {
  var steps = List<Step>(), cleanings = List<Cleaning>(), uses = List<Use>()
  for entry in log {
    match entry {
      :worked(batch, equipment, at, length) => steps.push(step(batch, equipment, at, at + length))
      :washed(equipment, at, kind) => cleanings.push(cleaned(equipment, at, kind))
      :put_in(component, batch, at) => uses.push(used(component, batch, at))
    }
  }

  Work { steps, cleanings, uses }
}

// Plays the day a minute at a time, and returns when the hazard first reaches each batch.
pub fn played(
  steps: [Step],
  cleanings: [Cleaning],
  sources: Set<Int>,
  uses: [Use] = [],
) -> Map<Int, Moment> {
  var dirty = Set<Int>(), since = Map<Int, Moment>()
  for n in 0..20 {
    now = minute(n)
    going = steps.filter(each => each.started_at <= now <= each.ended_at)
    for _ in 0..10 {
      for one in going {
        if sources.has(one.batch_id) or since.has(one.batch_id) {
          _ = dirty.add(one.equipment_id)
        } else if dirty.has(one.equipment_id) {
          since[one.batch_id] = now
        }
      }

      for use in uses {
        is_given =
          use.used_at == now and (sources.has(use.component_id) or since.has(use.component_id))
        if is_given and not sources.has(use.batch_id) and not since.has(use.batch_id) {
          since[use.batch_id] = now
        }
      }
    }

    for cleaning in cleanings {
      is_empty = going.all(each => each.equipment_id != cleaning.equipment_id)
      if cleaning.finished_at == now and cleaning.kind is :full and is_empty {
        _ = dirty.swap_remove(cleaning.equipment_id)
      }
    }
  }

  since
}
