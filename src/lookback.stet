// Residue can be any age, but a search shouldn't read years of records. So it reads the steps that
// ended after some cut, and asks here whether anything before the cut could still matter.
import sql { Row }
import ./residue { Cleaning, Step, Work }

// When a piece of equipment was last used before the cut.
pub data LastUse is Row { equipment_id: Int, ended_at: Moment }

// What was left out: the equipment and the batches that also have steps before the cut.
pub data Unread { last_uses: List<LastUse>, batch_ids: List<Int> }

// This stands for every batch before the cut. Real ids start at 1.
const unread_batch = 0

// Supposes that all that's unread had a hazard, and returns true if that would reach none of the
// `wanted` batches. Their own steps all have to be among the `steps`.
pub fn is_far_enough(steps: [Step], cleanings: [Cleaning], unread: Unread, wanted: [Int]) -> Bool {
  stand_ins = unread.last_uses.map(last => Step {
    batch_id: unread_batch,
    equipment_id: last.equipment_id,
    started_at: last.ended_at,
    ended_at: last.ended_at,
  })

  sources = Set.of(unread.batch_ids + [unread_batch])
  reached = residue.spread(residue.arrange(Work { steps: stand_ins + steps, cleanings }), sources)
  not wanted.any(id => reached.has(id))
}
