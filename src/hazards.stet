// What an ingredient brings into a batch, going by its supplier's declarations.
import json { Json }
import sql { Row }
import time { Date }

// The 14 that UK and EU law name.
pub type Allergen =
  | celery
  | crustaceans
  | eggs
  | fish
  | gluten
  | lupin
  | milk
  | molluscs
  | mustard
  | peanuts
  | sesame
  | soya
  | sulphites
  | tree_nuts

pub Allergen is Json
pub Allergen is Row

// An ingredient that's undeclared could hold any allergen.
pub type Hazard = contains(Allergen) | may_contain(Allergen) | undeclared

// It's in force from its day until the next one's. Ids rise in the order of recording, so of two
// with the same day, the higher id is the correction.
pub data Declaration is Json, Row {
  id: Int,
  effective_from: Date,
  contains: List<Allergen>,
  may_contain: List<Allergen>,
}

fn Declaration.replaces(self, other: Declaration) -> Bool {
  @effective_from > other.effective_from
    or (@effective_from == other.effective_from and @id > other.id)
}

fn Declaration.lists(self, hazard: Hazard) -> Bool {
  match hazard {
    :contains(allergen) => @contains.has(allergen)
    :may_contain(allergen) => @may_contain.has(allergen)
    :undeclared => false
  }
}

// Of those that have begun by `day`, it began last, and was the last recorded for its date.
spec fn is_in_force(declaration: Declaration, all: [Declaration], day: Date) -> Bool {
  declaration.effective_from <= day and every other in all {
    if other.effective_from <= day {
      other.effective_from <= declaration.effective_from
        and (other.effective_from != declaration.effective_from or other.id <= declaration.id)
    }
  }
}

spec fn is_listed(hazard: Hazard, declaration: Declaration) -> Bool {
  (hazard is :contains(allergen) and declaration.contains.has(allergen))
    or (hazard is :may_contain(trace) and declaration.may_contain.has(trace))
}

pub spec fn is_declared(hazard: Hazard, all: [Declaration], day: Date) -> Bool {
  any each in all { is_in_force(each, all, day) and is_listed(hazard, each) }
}

// A run of days, which includes both ends.
pub data Days is Row { first_day: Date, last_day: Date }

pub fn Days.widened_to(self, other: Days) -> Days {
  Days { first_day: min(@first_day, other.first_day), last_day: max(@last_day, other.last_day) }
}

// We don't know on which of its days an ingredient went into a batch, so each of them counts.
pub fn brings(declarations: [Declaration], days: Days, hazard: Hazard) -> Bool {
  // It's undeclared exactly when no declaration had begun by the batch's first day.
  claim if hazard is :undeclared {
    result == every each in declarations { each.effective_from > days.first_day }
  }

  // Whatever was declared on any of the batch's days counts.
  claim every day: Date {
    every each in declarations {
      if days.first_day <= day <= days.last_day and is_in_force(each, declarations, day) {
        if is_listed(hazard, each) { result }
      }
    }
  }

  // Nothing else does.
  claim if result and hazard is not :undeclared {
    any each in declarations {
      spec day = max(each.effective_from, days.first_day)
      is_listed(hazard, each) and day <= days.last_day and is_in_force(each, declarations, day)
    }
  }

  if hazard is :undeclared {
    return not declarations.any(each => each.effective_from <= days.first_day)
  }

  declarations.any(each => each.lists(hazard) and applies(each, declarations, days))
}

fn applies(declaration: Declaration, declarations: [Declaration], days: Days) -> Bool {
  day = max(declaration.effective_from, days.first_day)
  day <= days.last_day
    and not declarations.any(other => other.effective_from <= day and other.replaces(declaration))
}

// The hazards that matter to someone who avoids these allergens, worst first.
pub fn for_customer(avoided: [Allergen]) -> List<Hazard> {
  claim result.has(:undeclared)
  claim every allergen: Allergen {
    result.has(:contains(allergen)) == avoided.has(allergen)
      and result.has(:may_contain(allergen)) == avoided.has(allergen)
  }

  allergens = Allergen.all.filter(allergen => avoided.has(allergen))
  allergens.map(allergen => Hazard.contains(allergen))
    + allergens.map(allergen => Hazard.may_contain(allergen))
    + [Hazard.undeclared]
}
