// Staff who log and correct things at random, both on the server and in the ledger.
import json
import random { Rng }
import ./bakery {
  Shop, add_product, add_undeclared, admin, batch_json, declaration_json, open_shop,
}
import ./hazards { Allergen }
import ./ledger { Baked, Cleaned, Declared, Ledger, Town, january, time_for }
import ./model
import ./residue { Step, Use }

pub const allergens: List<Allergen> = [:milk, :sesame, :tree_nuts]
const ingredient_count = 6
pub const product_count = 2

// The shops are in the order of the towns, and each has three pieces of equipment.
pub data Business { rng: Rng, logs_uses: Bool, shops: List<Shop> = [], ledger: Ledger = Ledger {} }

pub fn open_business(seed: u64, logs_uses: Bool = true) -> Business {
  var business = Business { rng: random.new(seed), logs_uses }
  for town in Town.all {
    shop = open_shop(town.name, town.time_zone)
    _ = shop.buy("tray")
    business.shops.push(shop)
  }

  for id in 1..=product_count { _ = add_product("product {id}") }
  for id in 1..=ingredient_count { _ = add_undeclared("ingredient {id}") }
  for id in 1..ingredient_count { business.declare(id, 1) }
  business
}

pub fn Business.a_town(edit self) -> Town { Town.all[@rng.below(3)] }
fn Business.an_ingredient(edit self) -> Int { 1 + @rng.below(ingredient_count) }
pub fn Business.a_product(edit self) -> Int { 1 + @rng.below(product_count) }
fn Business.equipment_in(edit self, town: Town) -> Int { 1 + 3 * Int(town) + @rng.below(3) }

pub fn Business.some_allergens(edit self, one_in: Int) -> List<Allergen> {
  allergens.filter(_ => @rng.below(one_in) == 0)
}

fn Business.a_step(edit self, town: Town, batch_id: Int, earliest: Int) -> Step {
  from = earliest + @rng.below(4)
  equipment_id = @equipment_in(town)
  model.step(batch_id, equipment_id, from, from + @rng.below(2))
}

fn as_sent(steps: [Step]) -> List<bakery.Step> {
  steps.map(it => bakery.step(it.equipment_id, time_for(it.started_at), time_for(it.ended_at)))
}

// It may be one that's refused. A batch with components is likelier to be picked, so they nest.
fn Business.a_use(edit self, town: Town, batch_id: Int) -> Use? {
  if not @logs_uses { return none }
  any_town = @rng.below(12) == 0
  ids = @ledger.baked.filter(it => any_town or it.town == town).map(it => it.id)
    + @ledger.uses(town).map(it => it.batch_id)
  if ids.is_empty() { return none }
  model.used(ids[@rng.below(ids.size)], batch_id, 4 + @rng.below(16))
}

fn uses_as_sent(uses: [Use]) -> List<bakery.Use> {
  uses.map(it => bakery.used(it.component_id, time_for(it.used_at)))
}

fn Business.declare(edit self, ingredient_id: Int, day: Int) {
  contains = @some_allergens(7)
  may_contain = @some_allergens(12)
  (names, traces) = (contains.map(it => it.name), may_contain.map(it => it.name))
  path = "/ingredients/{ingredient_id}/declarations"
  declared = Declared { ingredient_id, day, contains, may_contain }
  var reply = admin().post(path, declaration_json(names, traces, january(day))), backdated = false
  if @ledger.declared.any(it => it.ingredient_id == ingredient_id and it.day > day) {
    expect reply.status() == 409
    backdated = true
    reply = admin().post(path, declaration_json(names, traces, january(day), backdated))
  }

  if @ledger.drops_any(declared) {
    expect reply.status() == 409 and reply.text_at("code") == "drops_allergens"
    reply = admin().post(path, declaration_json(names, traces, january(day), backdated, true))
  }

  expect reply.status() == 201
  @ledger.declared.push(declared)
}

fn Business.bake(edit self, town: Town) {
  (id, earliest) = (@ledger.baked.size + 1, @rng.below(16))
  uses = List
    .filled_by(@rng.below(3), _ => @a_use(town, id))
    .filter_map(it => it)
    .filter(it => @ledger.accepts(town, it))
  least = if uses.is_empty() { 1 } else { 0 }
  steps = List.filled_by(least + @rng.below(3), _ => @a_step(town, id, earliest))
  ingredient_ids = List.filled_by(least + @rng.below(2), _ => @an_ingredient())

  // Only every fourth day is a market day, so that batches are often for sale together.
  day = town.day_at(steps.first()?.started_at else uses[0].used_at).round_up(4)
  product_id = @a_product()
  shop = @shops[Int(town)]
  body = batch_json(product_id, ingredient_ids, as_sent(steps), january(day), uses_as_sent(uses))
  reply = shop.baker.post("/branches/{shop.id}/batches", body)
  is_bare = ingredient_ids.is_empty() and steps.is_empty()
  if is_bare and not uses.all(it => @ledger.accepts_leftovers(day, it)) {
    expect reply.status() == 400 and reply.text_at("field") == "components"
    return
  }

  expect reply.int_at("id") == id
  @ledger.used.append(uses)
  @ledger.baked.push(Baked {
    id,
    town,
    product_id,
    day,
    ingredient_ids: Set.of(ingredient_ids),
    steps,
  })
}

fn Business.add_to(edit self, at: Int) {
  (id, town) = (@ledger.baked[at].id, @ledger.baked[at].town)
  earliest = @rng.below(16)
  steps = List.filled_by(@rng.below(2), _ => @a_step(town, id, earliest))
  ingredient_ids = List.filled_by(@rng.below(2), _ => @an_ingredient())
  uses = List.filled_by(@rng.below(2), _ => @a_use(town, id)).filter_map(it => it)
  reply = @shops[Int(town)].add(id, ingredient_ids, as_sent(steps), uses_as_sent(uses))
  if @ledger.baked[at].is_retracted {
    expect reply.status() == 409
    return
  }

  if not uses.all(it => @ledger.accepts(town, it)) {
    expect reply.status() == 400 and reply.text_at("field") == "components"
    return
  }

  expect reply.status() == 204
  @ledger.used.append(uses)
  @ledger.baked[at].steps.append(steps)
  @ledger.baked[at].ingredient_ids.extend(ingredient_ids)
}

fn Business.switch_status(edit self, at: Int) {
  off_sale = if @rng.below(2) == 0 { "withdrawn" } else { "kitchen" }
  edit batch = @ledger.baked[at]
  status = if batch.status == "on_sale" { off_sale } else { "on_sale" }
  if not batch.is_retracted { batch.status = status }
  body = json.object().put("status", status).finish()
  path = "/branches/{batch.town.id()}/batches/{batch.id}/status"
  expect @shops[Int(batch.town)].counter.put(path, body).status()
    == if batch.is_retracted { 409 } else { 204 }
}

fn Business.retract_batch(edit self, at: Int) {
  batch = @ledger.baked[at]
  is_refused = @ledger.is_in_use(batch)
  expect @shops[Int(batch.town)].retract(batch.id).status() == if is_refused { 409 } else { 204 }
  if not is_refused { @ledger.baked[at].is_retracted = true }
}

fn Business.clean(edit self, town: Town) {
  equipment_id = @equipment_in(town)
  cleaning =
    model.cleaned(equipment_id, @rng.below(20), if @rng.below(5) == 0 { :partial } else { :full })
  reply = @shops[Int(town)].clean(equipment_id, time_for(cleaning.finished_at), cleaning.kind.name)
  @ledger.cleaned.push(Cleaned { id: reply.int_at("id"), town, cleaning })
}

fn Business.retract_cleaning(edit self, at: Int) {
  edit cleaned = @ledger.cleaned[at]
  cleaned.is_retracted = true
  path = "/branches/{cleaned.town.id()}/cleanings/{cleaned.id}/retract"
  expect @shops[Int(cleaned.town)].baker.post(path, "").status() == 204
}

pub fn Business.change_something(edit self) {
  town = @a_town()
  (batches, cleanings) = (@ledger.baked.size, @ledger.cleaned.size)
  match @rng.below(20) {
    0 | 1 => @declare(@an_ingredient(), 2 * (1 + @rng.below(9)))
    2 | 3 | 16 | 17 if batches > 0 => @add_to(@rng.below(batches))
    4 if batches > 0 => @switch_status(@rng.below(batches))
    5 if cleanings > 0 => @retract_cleaning(@rng.below(cleanings))
    18 if batches > 0 => @retract_batch(@rng.below(batches))
    6..=10 => @clean(town)
    else => @bake(town)
  }
}
