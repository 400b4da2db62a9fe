// Judges batches against what a customer avoids, from a branch's records.
import json { Json }
import sql { Row }
import ./hazards { Allergen, Days, Declaration, Hazard }
import ./residue { Cleaning, Contact, Step, Trace }

pub data Batch is Row { id: Int, product_id: Int, days: Days, ingredient_ids: List<Int> }

// A branch's records. `declarations` has them by ingredient, and lacks one that has none.
pub data History {
  batches: Map<Int, Batch>,
  steps: List<Step>,
  cleanings: List<Cleaning>,
  declarations: Map<Int, List<Declaration>>,
}

fn History.brings(self, batch: Batch, ingredient_id: Int, hazard: Hazard) -> Bool {
  declarations = @declarations.get(ingredient_id) else return hazard is :undeclared
  hazards.brings(declarations, batch.days, hazard)
}

// The batches that have the hazard in their own ingredients.
fn History.sources(self, hazard: Hazard) -> Set<Int> {
  var sources = Set<Int>()
  for id, batch in @batches {
    if batch.ingredient_ids.any(each => @brings(batch, each, hazard)) { _ = sources.add(id) }
  }

  sources
}

// With no `trace`, the ingredient is the batch's own. With one, it's the source batch's.
pub data Warning { hazard: Hazard, ingredient_id: Int, trace: Trace? = none }

fn History.warnings(self, batch: Batch, hazard: Hazard, trace: Trace?) -> List<Warning> {
  var warnings = batch.ingredient_ids
    .filter(id => @brings(batch, id, hazard))
    .map(id => Warning { hazard, ingredient_id: id })
  if trace is some(found) {
    source = @batches.get(found.source) else panic("a trace starts at one of the sources")
    ingredient_id = source.ingredient_ids.first_where(id => @brings(source, id, hazard))
      else panic("a source has an ingredient that brings the hazard")
    warnings.push(Warning { hazard, ingredient_id, trace })
  }

  warnings
}

pub type Verdict = contains | possibly_exposed | no_recorded_contact
pub Verdict is Json

pub data Judged { batch: Batch, warnings: List<Warning> }

pub fn Judged.verdict(self) -> Verdict {
  if @warnings.any(warning => warning.hazard is :contains(_) and warning.trace is none) {
    return :contains
  }

  if @warnings.is_empty() { :no_recorded_contact } else { :possibly_exposed }
}

pub fn judge(history: History, batches: [Batch], avoided: [Allergen]) -> List<Judged> {
  contacts = residue.arrange(history.steps, history.cleanings)
  var judged = batches.map(batch => Judged { batch, warnings: [] })
  for hazard in hazards.for_customer(avoided) {
    traces = residue.spread(contacts, history.sources(hazard))
    for edit each in judged {
      each.warnings.append(history.warnings(each.batch, hazard, traces.get(each.batch.id)))
    }
  }

  judged
}

// A product is only as safe as its worst batch, since its batches may share a shelf.
pub fn worst(batches: [Judged]) -> Verdict {
  if batches.any(each => each.verdict() is :contains) { return :contains }
  if batches.any(each => each.verdict() is :possibly_exposed) { return :possibly_exposed }
  :no_recorded_contact
}

pub fn suitable_ids(batches: [Judged]) -> List<Int> {
  batches.filter(each => each.verdict() is :no_recorded_contact).map(each => each.batch.id)
}
