// Turns a warning's ids into names, and into a sentence that can be read out at the counter.
import json { Json }
import sql { Row }
import server/db { Tx }
import ./access
import ./equipment { Equipment }
import ./hazards { Allergen, Hazard }
import ./ingredients { Ingredient }
import ./residue { Trace }
import ./verdicts { Warning }

data NamedBatch is Json, Row { id: Int, product: Text }

pub type Names {
  ingredients: Map<Int, Ingredient>,
  equipment: Map<Int, Equipment>,
  batches: Map<Int, NamedBatch>,
}
  claim every id, each in @ingredients { each.id == id }
  claim every id, each in @equipment { each.id == id }
  claim every id, each in @batches { each.id == id }

// Looks up everything that these warnings mention.
pub fn names_in(edit tx: Tx, branch_id: Int, warnings: [Warning]) -> Names {
  ingredient_ids = Set.of(warnings.map(warning => warning.ingredient_id)).keys()
  traces = warnings.filter_map(warning => warning.trace)
  earlier_ids = traces.filter_map(trace => trace.pickup?.left_by)
  batch_ids = Set.of(traces.map(trace => trace.source) + earlier_ids).keys()

  ingredients =
    tx.all<Ingredient>("select * from {access.ingredients()} where id = any({ingredient_ids})")
  equipment = tx.all<Equipment>("select * from {access.equipment(branch_id)}")
  batches = tx.all<NamedBatch>("""
    select batch.id, product.name as product from {access.batches(branch_id)}
    join {access.products()} on product.id = batch.product_id where batch.id = any({batch_ids})
    """)
  Names {
    ingredients: Map.of(ingredients, each => (each.id, each)),
    equipment: Map.of(equipment, each => (each.id, each)),
    batches: Map.of(batches, each => (each.id, each)),
  }
}

type Reason = contains | may_contain | undeclared

// `earlier_batch` left it on the equipment, and `source_batch` had the ingredient. They differ if
// it came second-hand.
data Via { equipment: Equipment, at: Moment, earlier_batch: NamedBatch, source_batch: NamedBatch }

pub data WordedWarning is Json {
  message: Text,
  reason: Reason,
  allergen: Allergen?,
  ingredient: Ingredient,
  via: Via?,
}

// Its fields have the warning's own hazard and ids. This says nothing of the `message`.
pub spec fn WordedWarning.tells(self, warning: Warning) -> Bool {
  has_hazard = match warning.hazard {
    :contains(which) => @reason is :contains and @allergen == which
    :may_contain(which) => @reason is :may_contain and @allergen == which
    :undeclared => @reason is :undeclared and @allergen is none
  }

  has_route = if warning.trace is some(trace) and trace.pickup is some(pickup) {
    @via is some(via)
      and via.equipment.id == pickup.equipment_id
      and via.at == pickup.at
      and via.earlier_batch.id == pickup.left_by
      and via.source_batch.id == trace.source
  } else {
    @via is none
  }

  has_hazard and has_route and @ingredient.id == warning.ingredient_id
}

pub fn Names.word(self, warning: Warning) -> WordedWarning {
  claim result.tells(warning)

  ingredient = named(@ingredients, warning.ingredient_id)
  via = if warning.trace is some(trace) { @via(trace) } else { none }
  (reason, allergen): (Reason, Allergen?) = match warning.hazard {
    :contains(which) => (:contains, which)
    :may_contain(which) => (:may_contain, which)
    :undeclared => (:undeclared, none)
  }

  WordedWarning {
    message: sentence(warning.hazard, ingredient, via),
    reason,
    allergen,
    ingredient,
    via,
  }
}

fn Names.via(self, trace: Trace) -> Via? {
  pickup = try trace.pickup
  Via {
    equipment: named(@equipment, pickup.equipment_id),
    at: pickup.at,
    earlier_batch: named(@batches, pickup.left_by),
    source_batch: named(@batches, trace.source),
  }
}

fn named<T: Copy>(rows: Map<Int, T>, id: Int) -> T {
  rows.get(id) else panic("names_in looked up every id in the warning")
}

fn sentence(hazard: Hazard, ingredient: Ingredient, via: Via?) -> Text {
  fact = match hazard {
    :contains(allergen) => "contains {allergen.name.replace("_", " ")}"
    :may_contain(allergen) => "may contain {allergen.name.replace("_", " ")}"
    :undeclared => "has no declaration"
  }

  made_with = "{ingredient.name} from {ingredient.supplier}, which {fact}"
  Via { equipment, earlier_batch: earlier, source_batch: source, .. } =
    via else return "Made with {made_with}."
  shared_with = "Shared the {equipment.name} with batch {earlier.id} ({earlier.product})"
  if earlier.id == source.id { return "{shared_with}, made with {made_with}." }
  "{shared_with}, which was exposed to batch {source.id} ({source.product}), made with {made_with}."
}
