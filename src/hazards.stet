// What an ingredient brings into a batch, going by its supplier's declarations.
import json { Json }
import sql { Row }
import time { Date }

// The 14 that UK and EU law name.
pub type Allergen =
  | celery
  | crustaceans
  | eggs
  | fish
  | gluten
  | lupin
  | milk
  | molluscs
  | mustard
  | peanuts
  | sesame
  | soya
  | sulphites
  | tree_nuts

pub Allergen is Json
pub Allergen is Row

// An ingredient that's undeclared could hold any allergen.
pub type Hazard = contains(Allergen) | may_contain(Allergen) | undeclared

// It's in force from its day until the next one's. Ids rise in the order of recording, so of two
// with the same day, the higher id is the correction.
pub data Declaration is Json, Row {
  id: Int,
  effective_from: Date,
  contains: List<Allergen>,
  may_contain: List<Allergen>,
}

fn Declaration.replaces(self, other: Declaration) -> Bool {
  @effective_from > other.effective_from
    or (@effective_from == other.effective_from and @id > other.id)
}

fn Declaration.lists(self, hazard: Hazard) -> Bool {
  match hazard {
    :contains(allergen) => @contains.has(allergen)
    :may_contain(allergen) => @may_contain.has(allergen)
    :undeclared => false
  }
}

// Of those that have begun by `day`, it began last, and was the last recorded for its date.
spec fn is_in_force(declaration: Declaration, all: [Declaration], day: Date) -> Bool {
  declaration.effective_from <= day and every other in all {
    if other.effective_from <= day {
      other.effective_from <= declaration.effective_from
        and (other.effective_from != declaration.effective_from or other.id <= declaration.id)
    }
  }
}

spec fn is_listed(hazard: Hazard, declaration: Declaration) -> Bool {
  (hazard is :contains(allergen) and declaration.contains.has(allergen))
    or (hazard is :may_contain(trace) and declaration.may_contain.has(trace))
}

pub spec fn is_declared(hazard: Hazard, all: [Declaration], day: Date) -> Bool {
  any each in all { is_in_force(each, all, day) and is_listed(hazard, each) }
}

// A run of days, which includes both ends.
pub data Days is Row { first_day: Date, last_day: Date }

pub fn Days.widened_to(self, other: Days) -> Days {
  Days { first_day: min(@first_day, other.first_day), last_day: max(@last_day, other.last_day) }
}

// An ingredient's declarations, each after those that it replaces. There may be one for every
// delivery, so a batch's are found without going through them all. `ever_listed` saves looking for
// a hazard that none of them has.
pub type Timeline { pub readonly declarations: List<Declaration>, ever_listed: List<Hazard> }
  where every i in 1..declarations.size { declarations[i].replaces(declarations[i - 1]) }
  claim every j in 0..@declarations.size, i in 0..j {
    (@declarations[i].effective_from, @declarations[i].id)
      <= (@declarations[j].effective_from, @declarations[j].id)
  }
  claim every each in @declarations, hazard: Hazard {
    if is_listed(hazard, each) { @ever_listed.has(hazard) }
  }

pub fn Timeline.of(declarations: [Declaration]) -> Timeline {
  claim every each: Declaration { result.declarations.has(each) == declarations.has(each) }

  Timeline {
    declarations: declarations.sorted_by(each => (each.effective_from, each.id)),
    ever_listed: concerning(Allergen.all)
      .filter(hazard => declarations.any(each => each.lists(hazard))),
  }
}

// We don't know on which of its days an ingredient went into a batch, so each of them counts.
pub fn brings(timeline: Timeline, days: Days, hazard: Hazard) -> Bool {
  // It's undeclared exactly when no declaration had begun by the batch's first day.
  claim if hazard is :undeclared {
    result == every each in timeline.declarations { each.effective_from > days.first_day }
  }

  // Whatever was declared on any of the batch's days counts.
  claim every day: Date {
    every each in timeline.declarations {
      if days.first_day <= day <= days.last_day and is_in_force(each, timeline.declarations, day) {
        if is_listed(hazard, each) { result }
      }
    }
  }

  // Nothing else does.
  claim if result and hazard is not :undeclared {
    any each in timeline.declarations {
      spec day = max(each.effective_from, days.first_day)
      is_listed(hazard, each)
        and day <= days.last_day
        and is_in_force(each, timeline.declarations, day)
    }
  }

  all = timeline.declarations
  if hazard is :undeclared {
    return all.is_empty() or all[0].effective_from > days.first_day
  }

  if not timeline.ever_listed.has(hazard) { return false }

  // The last one to have begun by the first day is still in force then, so the loop starts with it.
  // One that's corrected by another for the same date is never in force, so that's skipped.
  begun = all.partition_point(each => each.effective_from <= days.first_day)
  for at in max(begun - 1, 0)..all.size {
    day = max(all[at].effective_from, days.first_day)
    if day > days.last_day { break }
    is_replaced = all.get(at + 1) is some(next) and next.effective_from <= day
    if all[at].lists(hazard) and not is_replaced { return true }
  }

  false
}

// The hazards that could mean one of these allergens, worst first.
pub fn concerning(allergens: [Allergen]) -> List<Hazard> {
  claim result.has(:undeclared)
  claim every allergen: Allergen {
    result.has(:contains(allergen)) == allergens.has(allergen)
      and result.has(:may_contain(allergen)) == allergens.has(allergen)
  }

  in_order = Allergen.all.filter(allergen => allergens.has(allergen))
  in_order.map(allergen => Hazard.contains(allergen))
    + in_order.map(allergen => Hazard.may_contain(allergen))
    + [Hazard.undeclared]
}
