// Buyers record the suppliers' ingredients, and what each is declared to hold.
import error
import json { Json }
import sql { Row }
import time { Date }
import server/db { Page, Tx }
import server/http { Created, SignedIn }
import server/row
import server/verbs { Verbs }
import ./access { Buyer }
import ./api { Added, Name, Paging }
import ./hazards { Allergen, Declaration }

pub fn add_routes(edit router: http.Router<Text>) {
  router.read("GET /allergens", (_: SignedIn<Text>) => AllergenList {
    items: copy Allergen.all[..],
  })

  router.read("GET /ingredients", list_ingredients)
  router.change("POST /ingredients", add_ingredient)
  router.query("GET /ingredients/:id/declarations", list_declarations)
  router.change("POST /ingredients/:id/declarations", declare)
}

data AllergenList is Json { items: List<Allergen> }

// Two suppliers' flours are two ingredients.
pub data Ingredient is Json, Row { id: Int, name: Text, supplier: Text }

fn list_ingredients(_: SignedIn<Text>, paging: Paging) -> Page<Ingredient> {
  db.page<Ingredient>(access.ingredients(), "id", paging.page())
}

data NewIngredient is Json { name: Name, supplier: Name }
data Supplier is Row { name: Text, ingredients: List<Text> }

fn add_ingredient(buyer: Buyer, edit tx: Tx, new: NewIngredient) -> Created<Added> {
  suppliers = tx.all<Supplier>("""
    select supplier as name, array_agg(name) as ingredients from {access.ingredients()}
    group by supplier
    """)
  taken = suppliers
    .filter(supplier => api.is_same_name(supplier.name, new.supplier))
    .flat_map(supplier => supplier.ingredients)
  api.add_named(edit tx, new.name, taken, """
    insert into {access.editable_ingredients(buyer)} (name, supplier)
    values ({new.name}, {new.supplier}) on conflict (supplier, name) do nothing returning id
    """)
}

fn list_declarations(_: SignedIn<Text>, edit tx: Tx, id: Int, paging: Paging) -> Page<Declaration> {
  _ = error.found(tx.find<Ingredient>(access.ingredients(), id))
  tx.page<Declaration>(access.declarations().where("ingredient_id = {id}"), "id", paging.page())
}

// Neither list has a default, since an empty one is a promise that the buyer has to make.
data NewDeclaration is Json {
  effective_from: Date,
  contains: Set<Allergen>,
  may_contain: Set<Allergen>,
  backdated: Bool = false,
  drops_allergens: Bool = false,
}

fn NewDeclaration.dropped_from(self, before: Declaration) -> List<Allergen> {
  Allergen.all.filter(allergen => {
    was_listed = before.contains.has(allergen) or before.may_contain.has(allergen)
    was_listed and not @contains.has(allergen) and not @may_contain.has(allergen)
  })
}

// Whatever the other warned of, this one warns of too.
spec fn NewDeclaration.keeps_all_of(self, other: Declaration) -> Bool {
  every allergen in other.contains + other.may_contain {
    @contains.has(allergen) or @may_contain.has(allergen)
  }
}

const max_days_ahead = 180

fn declare(buyer: Buyer, edit tx: Tx, id: Int, new: NewDeclaration) -> Created<Added> {
  // It's never saved behind a later-dated one unless the buyer said so.
  claim before access.editable_declarations(_) {
    new.backdated or any latest_date(_, asked_about) returned found {
      asked_about == id and not (found is some(date) and date > new.effective_from)
    }
  }

  // Nor does it take a warning off old stock.
  claim before access.editable_declarations(_) {
    new.drops_allergens or any in_force(_, asked_about, day) returned found {
      asked_about == id
        and day == new.effective_from
        and (if found is some(other) { new.keeps_all_of(other) } else { true })
    }
  }

  _ = error.found(tx.find<Ingredient>(access.ingredients(), id))
  if time.days_between(time.date(Clock.now()), new.effective_from) > max_days_ahead {
    fail api.invalid("effective_from", "is more than {max_days_ahead} days after today")
  }

  if not new.backdated
      and latest_date(edit tx, id) is some(latest)
      and new.effective_from < latest {
    fail behind(latest)
  }

  // The records can't tell old stock from new. Transactions are serializable, so another buyer
  // can't add an allergen between this check and the commit.
  if not new.drops_allergens and in_force(edit tx, id, new.effective_from) is some(before) {
    dropped = new.dropped_from(before)
    if not dropped.is_empty() { fail unconfirmed(dropped) }
  }

  Created(row.required(tx.execute_one<Added>("""
    insert into {access.editable_declarations(buyer)}
      (ingredient_id, effective_from, contains, may_contain, recorded_by)
    values ({id}, {new.effective_from}, {new.contains.keys()}::text[],
      {new.may_contain.keys()}::text[], {buyer.account_id()})
    returning id
    """)))
}

fn latest_date(edit tx: Tx, ingredient_id: Int) -> Date? {
  tx.one<Date>("""
    select effective_from from {access.declarations()} where ingredient_id = {ingredient_id}
    order by effective_from desc limit 1
    """)
}

fn behind(latest: Date) -> error.Error {
  advice: error.Sentence = `If the date is right, send it again with "backdated": true.`
  refusal = error.conflict("is before the latest declaration, from {api.spelled(latest)}. {advice}")
  error.with_field(refusal, "effective_from")
}

fn in_force(edit tx: Tx, ingredient_id: Int, day: Date) -> Declaration? {
  tx.one<Declaration>("""
    select * from {access.declarations()}
    where ingredient_id = {ingredient_id} and effective_from <= {day}
    order by effective_from desc, id desc limit 1
    """)
}

fn unconfirmed(dropped: [Allergen]) -> error.Error {
  require not dropped.is_empty()

  var names: error.Sentence = "{dropped[0]}"
  for allergen in dropped[1..] { names = "{names}, {allergen}" }
  advice: error.Sentence = `Otherwise, send it again with "drops_allergens": true.`
  error.conflict(
    "That drops {names}. While old stock is in use, add a separate ingredient for the new recipe. {advice}",
    code: "drops_allergens",
  )
}
