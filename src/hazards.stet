// What an ingredient brings into a batch, going by its supplier's declarations.
import json { Json }
import sql { Row }
import time { Date }

// The 14 that UK and EU law name.
pub type Allergen =
  | celery
  | crustaceans
  | eggs
  | fish
  | gluten
  | lupin
  | milk
  | molluscs
  | mustard
  | peanuts
  | sesame
  | soya
  | sulphites
  | tree_nuts

pub Allergen is Json
pub Allergen is Row

// An ingredient that's undeclared could hold any allergen.
pub type Hazard = contains(Allergen) | may_contain(Allergen) | undeclared

// It's in force from its day until the next one's. Ids rise in the order of recording, so of two
// with the same day, the higher id is the correction.
pub data Declaration is Json, Row {
  id: Int,
  effective_from: Date,
  contains: List<Allergen>,
  may_contain: List<Allergen>,
}

fn Declaration.replaces(self, other: Declaration) -> Bool {
  @effective_from > other.effective_from
    or (@effective_from == other.effective_from and @id > other.id)
}

fn Declaration.lists(self, hazard: Hazard) -> Bool {
  match hazard {
    :contains(allergen) => @contains.has(allergen)
    :may_contain(allergen) => @may_contain.has(allergen)
    :undeclared => false
  }
}

// The days on which a batch was worked on.
pub data Days is Row { first_day: Date, last_day: Date }

// We don't know on which of its days an ingredient went into a batch, so each of them counts.
pub fn brings(declarations: [Declaration], days: Days, hazard: Hazard) -> Bool {
  if hazard is :undeclared {
    return not declarations.any(each => each.effective_from <= days.first_day)
  }

  declarations.any(each => each.lists(hazard) and applies(each, declarations, days))
}

fn applies(declaration: Declaration, declarations: [Declaration], days: Days) -> Bool {
  day = max(declaration.effective_from, days.first_day)
  day <= days.last_day
    and not declarations.any(other => other.effective_from <= day and other.replaces(declaration))
}

// The hazards that matter to someone who avoids these allergens, worst first.
pub fn for_customer(avoided: [Allergen]) -> List<Hazard> {
  allergens = Allergen.all.filter(allergen => avoided.has(allergen))
  allergens.map(allergen => Hazard.contains(allergen))
    + allergens.map(allergen => Hazard.may_contain(allergen))
    + [Hazard.undeclared]
}
