// Residue can be any age, but a search shouldn't read years of records. So it reads an excerpt of
// the log, and asks here whether anything that was left out could still matter. Each piece of
// equipment is read from its cut on. Most share the usual cut, and some have an earlier one.
part proofs/lookback

import sql { Row }
import ./residue { Hop, Link, Path, Step, Trace, Use, Work }

// When a piece of equipment was last used before its cut.
pub data LastUse is Row { equipment_id: Int, ended_at: Moment }

// All that was left out: the equipment and the batches that also have steps before their cuts, and
// the batches that took a component in a use that wasn't read.
pub data Unread { last_uses: List<LastUse>, batch_ids: List<Int> }

// Where the reading starts. Some equipment, such as a starter's jar, has an earlier cut of its own.
pub data Cuts { usual: Moment, earlier: Map<Int, Moment> = Map() }

pub fn Cuts.on(self, equipment_id: Int) -> Moment { @earlier.get(equipment_id) else @usual }

// The part of a branch's work that was read.
pub data Excerpt { cuts: Cuts, until: Moment, work: Work, unread: Unread }

fn Excerpt.is_early(self, step: Step) -> Bool { step.ended_at < @cuts.on(step.equipment_id) }
fn Excerpt.spans(self, step: Step) -> Bool { not @is_early(step) and step.started_at <= @until }

// This is all that the proof takes for granted about the statements that read an excerpt. The
// server never runs it, but records.tests does, on what they return.
pub fn Excerpt.is_of(self, whole: Work, wanted: [Int]) -> Bool {
  is_part = @work.steps.all(step => whole.steps.has(step) and @spans(step))
    and @work.cleanings.all(each => whole.cleanings.has(each))
    and @work.uses.all(use => whole.uses.has(use) and use.used_at <= @until)
  has_span = whole.steps.all(step => @work.steps.has(step) or not @spans(step))
    and whole.cleanings.all(
      each => @work.cleanings.has(each)
        or not (@cuts.on(each.equipment_id) <= each.finished_at <= @until)
    )
  has_wanted = whole.steps.all(
    step => (not @is_early(step) and step.ended_at <= @until) or not wanted.has(step.batch_id)
  ) and whole.uses.all(use => @work.uses.has(use) or not wanted.has(use.batch_id))
  has_unread = @unread.last_uses.all(last => last.ended_at < @cuts.on(last.equipment_id))
    and whole.steps.all(step => not @is_early(step) or @tells_of(step))
    and whole.uses.all(
      use => @work.uses.has(use) or use.used_at > @until or @tells_of_batch(use.batch_id)
    )
  is_part and has_span and has_wanted and has_unread
}

// `unread` has this early step's batch and equipment, if they come up again in what was read.
fn Excerpt.tells_of(self, early: Step) -> Bool {
  (id, last_uses) = (early.equipment_id, @unread.last_uses)
  has_equipment = last_uses.any(last => last.equipment_id == id)
    or @work.steps.all(step => step.equipment_id != id)
  @tells_of_batch(early.batch_id)
    and has_equipment
    and last_uses.all(last => last.equipment_id != id or early.ended_at <= last.ended_at)
}

// `unread` has this batch, if it could pass anything on in what was read.
fn Excerpt.tells_of_batch(self, id: Int) -> Bool {
  @unread.batch_ids.has(id)
    or (@work.steps.all(step => step.batch_id != id)
      and @work.uses.all(use => use.component_id != id))
}

// The same paths lead to the wanted batches in both, so nothing is missed and nothing is made up.
pub spec fn has_same_paths(work: Work, whole: Work, wanted: [Int]) -> Bool {
  every batch_id in wanted, path: Path, source: Int, time: Moment {
    work.leads(path, source, batch_id, time) == whole.leads(path, source, batch_id, time)
  }
}

// An excerpt that's known to go back far enough for the `wanted` batches.
pub type Enough { pub readonly excerpt: Excerpt, pub readonly wanted: List<Int> }
  // However long ago it happened, what was left out makes no difference.
  claim every whole: Work {
    if @excerpt.is_of(whole, @wanted) { has_same_paths(@excerpt.work, whole, @wanted) }
  }

// Some of the unread work that could reach the wanted batches, which is where to read next.
pub data LooseEnds { last_uses: List<LastUse>, batch_ids: List<Int> }

pub type Outcome = enough(Enough) | cut_short(LooseEnds)

pub fn Excerpt.check(self, wanted: [Int]) -> Outcome {
  if @loose_ends(wanted) is some(loose_ends) { return :cut_short(loose_ends) }
  :enough(Enough { excerpt: self, wanted })
}

// Arithmetic on a Moment is clamped, so there's none earlier.
const dawn_of_time = Moment.epoch() - Duration.from_ms(Int.max_value())

// This stands for every batch that was on the equipment before its cut, however early. Real
// batches' ids are positive.
fn LastUse.stand_in(self) -> Step {
  Step {
    batch_id: -@equipment_id,
    equipment_id: @equipment_id,
    started_at: dawn_of_time,
    ended_at: @ended_at,
  }
}

// Supposes that all that's unread had a hazard, and returns what it would first come from in each
// of the `wanted` batches. Returns none if it would reach none of them.
fn Excerpt.loose_ends(self, wanted: [Int]) -> LooseEnds? {
  claim every whole: Work {
    if result is none and @is_of(whole, wanted) { has_same_paths(@work, whole, wanted) }
  }

  stand_ins = @unread.last_uses.map(last => last.stand_in())
  padded = Work { ..@work, steps: stand_ins + @work.steps }
  sources = Set.of(@unread.batch_ids + stand_ins.map(step => step.batch_id))
  reached = residue.spread(residue.arrange(padded), sources)
  if wanted.any(id => sources.has(id) or reached.has(id)) {
    blamed = Set.of(wanted.map(id => reached.get(id)?.source else id))
    return LooseEnds {
      last_uses: @unread.last_uses.filter(last => blamed.has(last.stand_in().batch_id)),
      batch_ids: @unread.batch_ids.filter(id => blamed.has(id)),
    }
  }

  spec worst = Worst { padded, sources, reached }
  prove every whole: Work {
    if @is_of(whole, wanted) { has_same_paths(@work, whole, wanted) }
  } by {
    no_path_is_cut(self, whole, wanted, worst)
  }

  none
}
