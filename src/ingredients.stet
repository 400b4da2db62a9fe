// Buyers record the suppliers' ingredients, and what each is declared to hold.
import error
import json { Json }
import sql { Row }
import time { Date }
import server/db { Page, Tx }
import server/http { Created, SignedIn }
import server/row
import server/verbs { Verbs }
import ./access { Buyer }
import ./api { Added, Name, Paging }
import ./hazards { Allergen, Declaration }

pub fn add_routes(edit router: http.Router<Text>) {
  router.read("GET /allergens", (_: SignedIn<Text>) => AllergenList {
    items: copy Allergen.all[..],
  })

  router.read("GET /ingredients", list_ingredients)
  router.change("POST /ingredients", add_ingredient)
  router.query("GET /ingredients/:id/declarations", list_declarations)
  router.change("POST /ingredients/:id/declarations", declare)
}

data AllergenList is Json { items: List<Allergen> }

// Two suppliers' flours are two ingredients.
pub data Ingredient is Json, Row { id: Int, name: Text, supplier: Text }

fn list_ingredients(_: SignedIn<Text>, paging: Paging) -> Page<Ingredient> {
  db.page<Ingredient>(access.ingredients(), "id", paging.page())
}

data NewIngredient is Json { name: Name, supplier: Name }

fn add_ingredient(buyer: Buyer, edit tx: Tx, new: NewIngredient) -> Created<Added> {
  is_taken = tx.all<Ingredient>("select * from {access.ingredients()}").any(each => {
    api.is_same_name(each.name, new.name) and api.is_same_name(each.supplier, new.supplier)
  })

  if is_taken { fail api.name_taken() }

  added = tx.execute_one<Added>("""
    insert into {access.editable_ingredients(buyer)} (name, supplier)
    values ({new.name}, {new.supplier}) on conflict (supplier, name) do nothing returning id
    """)
  Created(added else fail api.name_taken())
}

fn list_declarations(_: SignedIn<Text>, edit tx: Tx, id: Int, paging: Paging) -> Page<Declaration> {
  _ = error.found(tx.find<Ingredient>(access.ingredients(), id))
  tx.page<Declaration>(access.declarations().where("ingredient_id = {id}"), "id", paging.page())
}

// Neither list has a default, since an empty one is a promise that the buyer has to make.
data NewDeclaration is Json {
  effective_from: Date,
  contains: Set<Allergen>,
  may_contain: Set<Allergen>,
}

fn declare(buyer: Buyer, edit tx: Tx, id: Int, new: NewDeclaration) -> Created<Added> {
  _ = error.found(tx.find<Ingredient>(access.ingredients(), id))
  Created(row.required(tx.execute_one<Added>("""
    insert into {access.editable_declarations(buyer)}
      (ingredient_id, effective_from, contains, may_contain, recorded_by)
    values ({id}, {new.effective_from}, {new.contains.keys()}::text[],
      {new.may_contain.keys()}::text[], {buyer.account_id()})
    returning id
    """)))
}
