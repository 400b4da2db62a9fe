// Judges batches against what a customer avoids, from a branch's records.
part proofs/verdicts

import json { Json }
import sql { Row }
import time { Date }
import ./hazards { Allergen, Days, Hazard, Timeline }
import ./residue { Arranged, Link, Path, Trace, Use, Work }

// It's for sale on `day`. Its steps, and the uses that it's on either side of, are on `days`.
pub data Batch is Row { id: Int, product_id: Int, day: Date, days: Days, ingredient_ids: List<Int> }

// The days whose declarations it gets. An ingredient can go in by hand, with no step, right up to
// the sale.
pub fn Batch.counted_days(self) -> Days {
  claim every day: Date {
    (result.first_day <= day <= result.last_day)
      == (@days.first_day <= day and (day <= @day or day <= @days.last_day))
  }

  Days { ..@days, last_day: max(@days.last_day, @day) }
}

// A branch's records. `timelines` is by ingredient, and lacks one that has no declarations.
pub data History { batches: Map<Int, Batch>, work: Work, timelines: Map<Int, Timeline> }

fn History.brings(self, batch: Batch, ingredient_id: Int, hazard: Hazard) -> Bool {
  claim if not @timelines.has(ingredient_id) { result == (hazard is :undeclared) }
  claim if @timelines.get(ingredient_id) is some(timeline) {
    result == hazards.brings(timeline, batch.counted_days(), hazard)
  }

  timeline = @timelines.get(ingredient_id) else return hazard is :undeclared
  hazards.brings(timeline, batch.counted_days(), hazard)
}

spec fn History.is_source(self, batch_id: Int, hazard: Hazard) -> Bool {
  @batches.get(batch_id) is some(batch)
    and any id in batch.ingredient_ids { @brings(batch, id, hazard) }
}

// One of its ingredients declares the hazard on some day from its start through its sale.
spec fn History.is_declared_by_sale(self, batch_id: Int, hazard: Hazard) -> Bool {
  @batches.get(batch_id) is some(batch) and any id in batch.ingredient_ids, day: Date {
    batch.days.first_day <= day <= batch.day
      and @timelines.get(id) is some(timeline)
      and hazards.is_declared(hazard, timeline.declarations, day)
  }
}

// The batches that have the hazard in their own ingredients.
fn History.sources(self, hazard: Hazard) -> Set<Int> {
  claim every id: Int { result.has(id) == @is_source(id, hazard) }

  var sources = Set<Int>()
  for id, batch in @batches {
    if batch.ingredient_ids.any(each => @brings(batch, each, hazard)) { _ = sources.add(id) }
  }

  sources
}

// With no `trace`, the ingredient is the batch's own. With one, it's the source batch's.
pub data Warning { hazard: Hazard, ingredient_id: Int, trace: Trace? = none }

// The batch lists the ingredient, or got it by components alone.
fn Warning.is_inside(self) -> Bool { @trace?.pickup is none }

// The ingredient that it names is in the batch that it blames, and does bring the hazard. If that's
// another batch, a path leads here from it, by the component and the equipment named.
spec fn History.bears_out(self, warning: Warning, batch_id: Int) -> Bool {
  blamed = if warning.trace is some(trace) { trace.source } else { batch_id }
  @batches.get(blamed) is some(batch)
    and batch.ingredient_ids.has(warning.ingredient_id)
    and @brings(batch, warning.ingredient_id, warning.hazard)
    and (if warning.trace is some(route) { @work.bears_out(route, batch_id) } else { true })
}

fn History.batch(self, id: Int) -> read Batch {
  @batches.get(id) else panic("a history has the wanted batches, and all that its work names")
}

// A culprit is an ingredient that brings the hazard, on the days of the batch that lists it.
fn History.lists_culprit(self, batch_id: Int, ingredient_id: Int, hazard: Hazard) -> Bool {
  @batches.get(batch_id) is some(batch)
    and batch.ingredient_ids.has(ingredient_id)
    and @brings(batch, ingredient_id, hazard)
}

fn History.culprits(self, batch_id: Int, hazard: Hazard) -> List<Int> {
  claim every id: Int { result.has(id) == @lists_culprit(batch_id, id, hazard) }

  batch = @batch(batch_id)
  batch.ingredient_ids.filter(id => @brings(batch, id, hazard))
}

fn History.culprits_in(self, batch_ids: [Int], hazard: Hazard) -> List<Int> {
  claim every batch_id in batch_ids, id: Int {
    if @lists_culprit(batch_id, id, hazard) { result.has(id) }
  }

  var ids = Set<Int>()
  for at, batch_id in batch_ids {
    invariant every done in batch_ids[..at], id: Int {
      if @lists_culprit(done, id, hazard) { ids.has(id) }
    }

    ids.extend(@culprits(batch_id, hazard))
  }

  ids.keys().sorted()
}

// The batch lists the ingredient, or some of a batch that does went into it, at any depth.
spec fn History.has_inside(self, batch_id: Int, ingredient_id: Int, hazard: Hazard) -> Bool {
  @lists_culprit(batch_id, ingredient_id, hazard) or any path: Path, source: Int, time: Moment {
    @lists_culprit(source, ingredient_id, hazard)
      and path.is_all_uses()
      and @work.leads(path, source, batch_id, time)
  }
}

// The batches that got an ingredient from their components, and don't list it themselves.
data Inherited { ingredient_id: Int, traces: Map<Int, Trace> }

// Each trace comes by components alone, from a batch that lists the ingredient as a culprit.
spec fn History.bears_out_inherited(self, inherited: Inherited, hazard: Hazard) -> Bool {
  opaque
  every id, trace in inherited.traces {
    trace.pickup is none
      and @lists_culprit(trace.source, inherited.ingredient_id, hazard)
      and @work.bears_out(trace, id)
  }
}

// No ingredient that brings the hazard is left out, however deep inside the batch it is.
spec fn History.finds_all_inherited(
  self,
  inherited: [Inherited],
  batch_id: Int,
  hazard: Hazard,
) -> Bool {
  opaque
  every id: Int {
    if @has_inside(batch_id, id, hazard) and not @lists_culprit(batch_id, id, hazard) {
      any each in inherited { each.ingredient_id == id and each.traces.has(batch_id) }
    }
  }
}

// Follows each of the components' ingredients that brings the hazard into the wanted batches.
// `uses_alone` is the work without its equipment.
fn History.inherited(self, uses_alone: Arranged, wanted: [Int], hazard: Hazard) -> List<Inherited> {
  proved require uses_alone.work == @work.without_equipment()
  claim every each in result { @bears_out_inherited(each, hazard) }
  claim every id in wanted { @finds_all_inherited(result, id, hazard) }

  components = Set.of(@work.uses.map(use => use.component_id)).keys()
  ingredient_ids = @culprits_in(components, hazard)
  prove every use in @work.uses { components.has(use.component_id) }
  prove every batch_id in wanted, id: Int {
    if @has_inside(batch_id, id, hazard) and not @lists_culprit(batch_id, id, hazard) {
      ingredient_ids.has(id)
    }
  } by {
    some_component_lists(self, batch_id, id, hazard)
  }

  ingredient_ids.map(id => @follow_ingredient(uses_alone, components, wanted, id, hazard))
}

fn History.follow_ingredient(
  self,
  uses_alone: Arranged,
  components: [Int],
  wanted: [Int],
  ingredient_id: Int,
  hazard: Hazard,
) -> Inherited {
  proved require uses_alone.work == @work.without_equipment()
  proved require every use in @work.uses { components.has(use.component_id) }
  claim result.ingredient_id == ingredient_id and @bears_out_inherited(result, hazard)
  claim every id in wanted {
    if @has_inside(id, ingredient_id, hazard) {
      @lists_culprit(id, ingredient_id, hazard) or result.traces.has(id)
    }
  }

  sources = Set.of((components + wanted).filter(id => @lists_culprit(id, ingredient_id, hazard)))
  reached = residue.spread(uses_alone, sources)
  prove every id, trace in reached { trace.pickup is none and @work.bears_out(trace, id) } by {
    true_without_equipment(@work, trace, id)
  }

  prove every id in wanted {
    if @has_inside(id, ingredient_id, hazard) {
      @lists_culprit(id, ingredient_id, hazard) or reached.has(id)
    }
  } by {
    inside_is_reached(self, sources, reached, id, ingredient_id, hazard)
  }

  // A starter reaches years of batches, so only the wanted ones are kept.
  traces = Map.of(wanted.filter(id => reached.has(id)), id => (id, reached[id]))
  Inherited { ingredient_id, traces }
}

// Names each ingredient inside the batch that brings the hazard, or else the first exposure to it.
fn History.warnings(
  self,
  batch_id: Int,
  hazard: Hazard,
  inherited: [Inherited],
  first: Trace?,
) -> List<Warning> {
  proved require every each in inherited { @bears_out_inherited(each, hazard) }
  proved require @finds_all_inherited(inherited, batch_id, hazard)
  proved require if first is some(trace) { @work.bears_out(trace, batch_id) }
  claim every warning in result { warning.hazard == hazard and @bears_out(warning, batch_id) }
  claim every id: Int {
    if @has_inside(batch_id, id, hazard) {
      any warning in result { warning.ingredient_id == id and warning.is_inside() }
    }
  }

  claim @is_source(batch_id, hazard) == any warning in result { warning.trace is none }
  claim if first is not none { not result.is_empty() }

  own = @culprits(batch_id, hazard).map(id => Warning { hazard, ingredient_id: id })
  prove every warning in own { warning.hazard == hazard and @bears_out(warning, batch_id) }
  brought = inherited.filter(each => each.traces.has(batch_id)).map(each => Warning {
    hazard,
    ingredient_id: each.ingredient_id,
    trace: each.traces[batch_id],
  })

  prove every warning in brought { warning.hazard == hazard and @bears_out(warning, batch_id) }
  if not own.is_empty() or not brought.is_empty() { return own + brought }

  trace = first else return []
  ingredient_id = @culprits(trace.source, hazard).first()
    else panic("a source has an ingredient that brings the hazard")
  [Warning { hazard, ingredient_id, trace }]
}

pub type Verdict = contains | possibly_exposed | no_recorded_contact
pub Verdict is Json

// Only `judge` makes one, so no other module can pass a batch or drop a warning.
pub type Judged {
  pub readonly batch_id: Int,
  pub readonly product_id: Int,
  pub readonly warnings: List<Warning>,
}

pub fn Judged.verdict(self) -> Verdict {
  claim (result is :no_recorded_contact) == @warnings.is_empty()
  claim (result is :contains)
    == any warning in @warnings { warning.hazard is :contains(_) and warning.is_inside() }

  if @warnings.any(warning => warning.hazard is :contains(_) and warning.is_inside()) {
    return :contains
  }

  if @warnings.is_empty() { :no_recorded_contact } else { :possibly_exposed }
}

spec fn Judged.warns_of(self, hazard: Hazard) -> Bool {
  any warning in @warnings { warning.hazard == hazard }
}

spec fn Judged.names_inside(self, ingredient_id: Int, hazard: Hazard) -> Bool {
  any warning in @warnings {
    warning.hazard == hazard and warning.ingredient_id == ingredient_id and warning.is_inside()
  }
}

// Some path leads to the batch from one that has the hazard in its ingredients.
spec fn History.follows_source(self, batch_id: Int, hazard: Hazard) -> Bool {
  any path: Path, source: Int, time: Moment {
    @is_source(source, hazard) and @work.leads(path, source, batch_id, time)
  }
}

spec fn History.had_by(self, time: Moment, batch_id: Int, hazard: Hazard) -> Bool {
  @is_source(batch_id, hazard) or any path: Path, source: Int, arrives_at: Moment {
    arrives_at <= time
      and @is_source(source, hazard)
      and @work.leads(path, source, batch_id, arrives_at)
  }
}

// The batches that the hazard reaches from others, at first hand or at any remove.
fn History.exposed(self, arranged: Arranged, hazard: Hazard) -> Map<Int, Trace> {
  proved require arranged.work == @work
  claim every id: Int {
    if @follows_source(id, hazard) { @is_source(id, hazard) or result.has(id) }
  }

  claim every id, trace in result { @work.bears_out(trace, id) }

  residue.spread(arranged, @sources(hazard))
}

// Adds the warnings about one more hazard, and keeps those that there are.
fn Judged.warned(
  self,
  history: History,
  hazard: Hazard,
  inherited: [Inherited],
  exposed: Map<Int, Trace>,
) -> Judged {
  proved require every each in inherited { history.bears_out_inherited(each, hazard) }
  proved require history.finds_all_inherited(inherited, @batch_id, hazard)
  proved require every id, trace in exposed { history.work.bears_out(trace, id) }
  claim result.batch_id == @batch_id and result.product_id == @product_id
  claim every id: Int, other: Hazard {
    if @names_inside(id, other) { result.names_inside(id, other) }
  }

  claim every id: Int {
    if history.has_inside(@batch_id, id, hazard) { result.names_inside(id, hazard) }
  }

  claim every other: Hazard {
    if @warns_of(other) { result.warns_of(other) }
  }

  claim if history.is_source(@batch_id, hazard) or exposed.has(@batch_id) {
    result.warns_of(hazard)
  }

  claim every warning in result.warnings {
    @warnings.has(warning) or (warning.hazard == hazard and history.bears_out(warning, @batch_id))
  }

  more = history.warnings(@batch_id, hazard, inherited, exposed.get(@batch_id))
  Judged { ..self, warnings: @warnings + more }
}

pub fn judge(history: History, batch_ids: [Int], avoided: [Allergen]) -> List<Judged> {
  claim result.size == batch_ids.size and every i, one in result { one.batch_id == batch_ids[i] }
  claim every one in result {
    history.batches.get(one.batch_id) is some(batch) and one.product_id == batch.product_id
  }

  // A batch is said to contain an allergen exactly if an ingredient inside it does.
  claim every one in result {
    (one.verdict() is :contains) == any allergen in avoided, id: Int {
      history.has_inside(one.batch_id, id, :contains(allergen))
    }
  } by {
    contains_what_is_inside(history, one, avoided)
  }

  // Each ingredient inside it is named, for each thing that it brings.
  claim every one in result, hazard in hazards.concerning(avoided), id: Int {
    if history.has_inside(one.batch_id, id, hazard) { one.names_inside(id, hazard) }
  }

  // The harm that must never happen: a customer isn't warned of something that's in a batch, or
  // that could have reached it from another, through any number of batches in between.
  claim every one in result, hazard in hazards.concerning(avoided) {
    if history.is_source(one.batch_id, hazard) or history.follows_source(one.batch_id, hazard) {
      one.warns_of(hazard)
    }
  }

  // Nor is a batch passed if one of its components was unsuitable by the time that it went in.
  claim every one in result, hazard in hazards.concerning(avoided), use in history.work.uses {
    if use.batch_id == one.batch_id and history.had_by(use.used_at, use.component_id, hazard) {
      one.warns_of(hazard)
    }
  } by {
    component_passes_it_on(history, use, hazard)
  }

  // Nor does a date hide it, however late before the sale an ingredient went in.
  claim every one in result, hazard in hazards.concerning(avoided) {
    if history.is_declared_by_sale(one.batch_id, hazard) { one.warns_of(hazard) }
  } by {
    declared_is_brought(history, one.batch_id, hazard)
  }

  // Each warning names a real cause, and is about something that the customer avoids.
  claim every one in result, warning in one.warnings {
    history.bears_out(warning, one.batch_id) and hazards.concerning(avoided).has(warning.hazard)
  }

  // The other harm: a customer is warned of something that couldn't have reached the batch.
  claim every one in result, warning in one.warnings {
    history.is_source(one.batch_id, warning.hazard)
      or history.follows_source(one.batch_id, warning.hazard)
  } by {
    cause_is_contact(history, warning, one.batch_id)
  }

  arranged = residue.arrange(history.work)
  uses_alone = residue.arrange(history.work.without_equipment())
  var judged = batch_ids.map(id => Judged {
    batch_id: id,
    product_id: history.batch(id).product_id,
    warnings: [],
  })

  feared = hazards.concerning(avoided)
  for at, hazard in feared {
    invariant judged.size == batch_ids.size
      and every i, one in judged { one.batch_id == batch_ids[i] }

    invariant every one in judged, done in feared[..at], id: Int {
      if history.has_inside(one.batch_id, id, done) { one.names_inside(id, done) }
    }

    invariant every one in judged, done in feared[..at] {
      if history.is_source(one.batch_id, done) or history.follows_source(one.batch_id, done) {
        one.warns_of(done)
      }
    }

    invariant every one in judged, warning in one.warnings {
      history.bears_out(warning, one.batch_id) and feared.has(warning.hazard)
    }

    exposed = history.exposed(arranged, hazard)
    inherited = history.inherited(uses_alone, batch_ids, hazard)
    judged = judged.map(one => {
      prove history.finds_all_inherited(inherited, one.batch_id, hazard)
      one.warned(history, hazard, inherited, exposed)
    })
  }

  judged
}

// A product is only as safe as its worst batch, since its batches may share a shelf.
pub fn worst(batches: [Judged]) -> Verdict {
  claim (result is :no_recorded_contact) == every each in batches { each.warnings.is_empty() }
  claim (result is :contains) == any each in batches { each.verdict() is :contains }

  if batches.any(each => each.verdict() is :contains) { return :contains }
  if batches.any(each => each.verdict() is :possibly_exposed) { return :possibly_exposed }
  :no_recorded_contact
}

pub fn suitable_ids(batches: [Judged]) -> List<Int> {
  claim every id: Int {
    result.has(id) == any each in batches { each.batch_id == id and each.warnings.is_empty() }
  }

  batches.filter(each => each.verdict() is :no_recorded_contact).map(each => each.batch_id)
}
