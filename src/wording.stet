// Turns a warning's ids into names, and into a sentence that can be read out at the counter.
import json { Json }
import sql { Row }
import server/db { Tx }
import ./access
import ./equipment { Equipment }
import ./hazards { Allergen, Hazard }
import ./ingredients { Ingredient }
import ./residue { Pickup, Trace }
import ./verdicts { Warning }

data NamedBatch is Json, Row { id: Int, product: Text }

pub type Names {
  ingredients: Map<Int, Ingredient>,
  equipment: Map<Int, Equipment>,
  batches: Map<Int, NamedBatch>,
}
  claim every id, each in @ingredients { each.id == id }
  claim every id, each in @equipment { each.id == id }
  claim every id, each in @batches { each.id == id }

// Looks up everything that these warnings mention.
pub fn names_in(edit tx: Tx, branch_id: Int, warnings: [Warning]) -> Names {
  ingredient_ids = Set.of(warnings.map(warning => warning.ingredient_id)).keys()
  traces = warnings.filter_map(warning => warning.trace)
  batch_ids = Set.of(traces.flat_map(trace => batches_in(trace))).keys()

  ingredients =
    tx.all<Ingredient>("select * from {access.ingredients()} where id = any({ingredient_ids})")
  equipment = tx.all<Equipment>("select * from {access.equipment(branch_id)}")
  batches = tx.all<NamedBatch>("""
    select batch.id, product.name as product from {access.batches(branch_id)}
    join {access.products()} on product.id = batch.product_id where batch.id = any({batch_ids})
    """)
  Names {
    ingredients: Map.of(ingredients, each => (each.id, each)),
    equipment: Map.of(equipment, each => (each.id, each)),
    batches: Map.of(batches, each => (each.id, each)),
  }
}

fn batches_in(trace: Trace) -> List<Int> {
  var ids: List<Int> = [trace.source]
  if trace.component_id is some(id) { ids.push(id) }
  if trace.pickup is some(pickup) { ids.append([pickup.left_by, pickup.taken_by]) }
  ids
}

type Reason = contains | may_contain | undeclared

// `earlier_batch` left it on the equipment, and `source_batch` had the ingredient. They differ if
// it came second-hand.
data Via { equipment: Equipment, at: Moment, earlier_batch: NamedBatch, source_batch: NamedBatch }

// It came in with `batch`, and `source_batch` lists the ingredient.
data Component { used_at: Moment, batch: NamedBatch, source_batch: NamedBatch }

pub data WordedWarning is Json {
  message: Text,
  reason: Reason,
  allergen: Allergen?,
  ingredient: Ingredient,
  component: Component?,
  via: Via?,
}

// Its fields have the warning's own hazard and ids. This says nothing of the `message`.
pub spec fn WordedWarning.tells(self, warning: Warning) -> Bool {
  has_hazard = match warning.hazard {
    :contains(which) => @reason is :contains and @allergen == which
    :may_contain(which) => @reason is :may_contain and @allergen == which
    :undeclared => @reason is :undeclared and @allergen is none
  }

  has_route = if warning.trace is some(trace) and trace.pickup is some(pickup) {
    @via is some(via)
      and via.equipment.id == pickup.equipment_id
      and via.at == pickup.at
      and via.earlier_batch.id == pickup.left_by
      and via.source_batch.id == trace.source
  } else {
    @via is none
  }

  has_component = if warning.trace is some(trace) and trace.component_id is some(id) {
    @component is some(component)
      and component.used_at == trace.since
      and component.batch.id == id
      and component.source_batch.id == trace.source
  } else {
    @component is none
  }

  has_hazard and has_route and has_component and @ingredient.id == warning.ingredient_id
}

pub fn Names.word(self, warning: Warning) -> WordedWarning {
  claim result.tells(warning)

  ingredient = named(@ingredients, warning.ingredient_id)
  (reason, allergen): (Reason, Allergen?) = match warning.hazard {
    :contains(which) => (:contains, which)
    :may_contain(which) => (:may_contain, which)
    :undeclared => (:undeclared, none)
  }

  WordedWarning {
    message: @sentence(warning, ingredient),
    reason,
    allergen,
    ingredient,
    component: if warning.trace is some(trace) { @component(trace) } else { none },
    via: if warning.trace is some(trace) { @via(trace) } else { none },
  }
}

fn Names.component(self, trace: Trace) -> Component? {
  Component {
    used_at: trace.since,
    batch: named(@batches, try trace.component_id),
    source_batch: named(@batches, trace.source),
  }
}

fn Names.via(self, trace: Trace) -> Via? {
  pickup = try trace.pickup
  Via {
    equipment: named(@equipment, pickup.equipment_id),
    at: pickup.at,
    earlier_batch: named(@batches, pickup.left_by),
    source_batch: named(@batches, trace.source),
  }
}

fn named<T: Copy>(rows: Map<Int, T>, id: Int) -> T {
  rows.get(id) else panic("names_in looked up every id in the warning")
}

fn Names.sentence(self, warning: Warning, ingredient: Ingredient) -> Text {
  fact = match warning.hazard {
    :contains(allergen) => "contains {allergen.name.replace("_", " ")}"
    :may_contain(allergen) => "may contain {allergen.name.replace("_", " ")}"
    :undeclared => "has no declaration"
  }

  made_with = "{ingredient.name} from {ingredient.supplier}, which {fact}"
  trace = warning.trace else return "Made with {made_with}."
  "{@route(trace)}, made with {made_with}."
}

// Goes back from the batch to the trace's source.
fn Names.route(self, trace: Trace) -> Text {
  match (trace.component_id, trace.pickup) {
    (some(id), none) => "Made with {@holding(id, trace.source)}"
    (some(id), some(pickup)) =>
      "Made with {@holding(id, pickup.taken_by)}, which shared {@shared_with(pickup, trace.source)}"
    (none, some(pickup)) => "Shared {@shared_with(pickup, trace.source)}"
    (none, none) => panic("a hazard comes by a component or by equipment")
  }
}

fn Names.shared_with(self, pickup: Pickup, source: Int) -> Text {
  earlier = if pickup.was_inside {
    @holding(pickup.left_by, source)
  } else {
    "{@label(pickup.left_by)}, which was exposed to {@label(source)}"
  }

  "the {named(@equipment, pickup.equipment_id).name} with {earlier}"
}

// Names a batch, and then one that's inside it, unless they're the same.
fn Names.holding(self, outer: Int, inner: Int) -> Text {
  if outer == inner { @label(outer) } else { "{@label(outer)}, which held some of {@label(inner)}" }
}

fn Names.label(self, batch_id: Int) -> Text {
  "batch {batch_id} ({named(@batches, batch_id).product})"
}
