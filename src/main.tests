// The whole server against the ledger. Staff log and correct things at random at three branches,
// and after each change, all that a customer is told is compared with what the ledger says.
import json { Json }
import random { Rng }
import server/scenarios
import ./bakery {
  Shop, add_product, add_undeclared, admin, declaration_json, name_json, open_shop, with_server,
}
import ./hazards { Allergen, Hazard }
import ./ledger { Baked, Cleaned, Declared, Ledger, Town, feared, january, time_for }
import ./model { played }
import ./residue { Step }

with scenarios

// ## Logging

const allergens: List<Allergen> = [:milk, :sesame, :tree_nuts]
const ingredient_count = 6
const product_count = 2

// The shops are in the order of the towns, and each has three pieces of equipment.
data Business { rng: Rng, shops: List<Shop> = [], ledger: Ledger = Ledger {} }

fn open_business(seed: u64) -> Business {
  var business = Business { rng: random.new(seed) }
  for town in Town.all {
    shop = open_shop(town.name, town.time_zone)
    _ = shop.baker.post("/branches/{shop.id}/equipment", name_json("tray"))
    business.shops.push(shop)
  }

  for id in 1..=product_count { _ = add_product("product {id}") }
  for id in 1..=ingredient_count { _ = add_undeclared("ingredient {id}") }
  for id in 1..ingredient_count { business.declare(id, 1) }
  business
}

fn Business.a_town(edit self) -> Town { Town.all[@rng.below(3)] }
fn Business.an_ingredient(edit self) -> Int { 1 + @rng.below(ingredient_count) }
fn Business.a_product(edit self) -> Int { 1 + @rng.below(product_count) }
fn Business.equipment_in(edit self, town: Town) -> Int { 1 + 3 * Int(town) + @rng.below(3) }

fn Business.some_allergens(edit self, one_in: Int) -> List<Allergen> {
  allergens.filter(_ => @rng.below(one_in) == 0)
}

fn Business.a_step(edit self, town: Town, batch_id: Int, earliest: Int) -> Step {
  from = earliest + @rng.below(4)
  equipment_id = @equipment_in(town)
  model.step(batch_id, equipment_id, from, from + @rng.below(2))
}

fn as_sent(steps: [Step]) -> List<bakery.Step> {
  steps.map(it => bakery.step(it.equipment_id, time_for(it.started_at), time_for(it.ended_at)))
}

fn Business.declare(edit self, ingredient_id: Int, day: Int) {
  contains = @some_allergens(7)
  may_contain = @some_allergens(12)
  body = declaration_json(contains.map(it => it.name), may_contain.map(it => it.name), january(day))
  expect admin().post("/ingredients/{ingredient_id}/declarations", body).status() == 201
  @ledger.declared.push(Declared { ingredient_id, day, contains, may_contain })
}

fn Business.bake(edit self, town: Town) {
  (id, earliest) = (@ledger.baked.size + 1, @rng.below(16))
  steps = List.filled_by(1 + @rng.below(3), _ => @a_step(town, id, earliest))
  ingredient_ids = List.filled_by(1 + @rng.below(2), _ => @an_ingredient())

  // Only every fourth day is a market day, so that batches are often for sale together.
  day = town.day_at(steps[0].started_at).round_up(4)
  product_id = @a_product()
  expect @shops[Int(town)].bake(product_id, ingredient_ids, as_sent(steps), january(day)) == id
  @ledger.baked.push(Baked {
    id,
    town,
    product_id,
    day,
    ingredient_ids: Set.of(ingredient_ids),
    steps,
  })
}

fn Business.add_to(edit self, at: Int) {
  (id, town) = (@ledger.baked[at].id, @ledger.baked[at].town)
  earliest = @rng.below(16)
  steps = List.filled_by(@rng.below(2), _ => @a_step(town, id, earliest))
  ingredient_ids = List.filled_by(@rng.below(2), _ => @an_ingredient())
  body = json.object().put("ingredient_ids", ingredient_ids).put("steps", as_sent(steps)).finish()
  path = "/branches/{town.id()}/batches/{id}/additions"
  expect @shops[Int(town)].baker.post(path, body).status() == 204
  @ledger.baked[at].steps.append(steps)
  @ledger.baked[at].ingredient_ids.extend(ingredient_ids)
}

fn Business.switch_status(edit self, at: Int) {
  edit batch = @ledger.baked[at]
  batch.is_on_sale = not batch.is_on_sale
  body = if batch.is_on_sale { `{"status":"on_sale"}` } else { `{"status":"withdrawn"}` }
  path = "/branches/{batch.town.id()}/batches/{batch.id}/status"
  expect @shops[Int(batch.town)].counter.put(path, body).status() == 204
}

fn Business.clean(edit self, town: Town) {
  equipment_id = @equipment_in(town)
  cleaning =
    model.cleaned(equipment_id, @rng.below(20), if @rng.below(5) == 0 { :partial } else { :full })
  reply = @shops[Int(town)].clean(equipment_id, time_for(cleaning.finished_at), cleaning.kind.name)
  @ledger.cleaned.push(Cleaned { id: reply.int_at("id"), town, cleaning })
}

fn Business.retract(edit self, at: Int) {
  edit cleaned = @ledger.cleaned[at]
  cleaned.is_retracted = true
  path = "/branches/{cleaned.town.id()}/cleanings/{cleaned.id}/retract"
  expect @shops[Int(cleaned.town)].baker.post(path, "").status() == 204
}

fn Business.change_something(edit self) {
  town = @a_town()
  (batches, cleanings) = (@ledger.baked.size, @ledger.cleaned.size)
  match @rng.below(16) {
    0 | 1 => @declare(@an_ingredient(), 2 * (1 + @rng.below(9)))
    2 | 3 if batches > 0 => @add_to(@rng.below(batches))
    4 if batches > 0 => @switch_status(@rng.below(batches))
    5 if cleanings > 0 => @retract(@rng.below(cleanings))
    6..=10 => @clean(town)
    else => @bake(town)
  }
}

// ## Asking

data Named { id: Int }
data Via { equipment: Named, at: Text, earlier_batch: Named, source_batch: Named }
data Warning { reason: Text, allergen: Allergen?, ingredient: Named, via: Via? }
data ShownBatch { id: Int, verdict: Text, warnings: List<Warning> }
data ShownProduct is Json { product: Named, batches: List<ShownBatch> }

const groups: [Str] = ["contains", "possibly_exposed", "no_recorded_contact"]

fn Warning.is_about(self, hazard: Hazard) -> Bool {
  match hazard {
    :contains(allergen) => @reason == "contains" and @allergen == allergen
    :may_contain(allergen) => @reason == "may_contain" and @allergen == allergen
    :undeclared => @reason == "undeclared" and @allergen is none
  }
}

fn query(day: Int, avoided: [Allergen]) -> Text {
  "day={january(day)}" + avoided.map(it => "&avoid={it.name}").join("")
}

// Returns the batches that were shown.
fn Business.check_search(self, town: Town, day: Int, avoided: [Allergen]) -> List<ShownBatch> {
  reply = @shops[Int(town)].search(query(day, avoided))
  for_sale = @ledger.for_sale(town, day)
  var seen = List<ShownBatch>()
  for group in groups {
    for shown in json.decode<List<ShownProduct>>(reply.json_at(group)) {
      batches = for_sale.filter(batch => batch.product_id == shown.product.id)
      verdicts = batches.map(batch => @ledger.verdict(batch, avoided))
      expect shown.batches.map(it => it.id) == batches.map(it => it.id)
      expect shown.batches.map(it => it.verdict) == verdicts
      expect groups.first_where(it => verdicts.has(it)) == group
      for at, batch in batches {
        check_warnings(@ledger, batch, shown.batches[at].warnings, avoided)
      }

      seen.extend(shown.batches)
    }
  }

  expect seen.map(it => it.id).sorted() == for_sale.map(it => it.id)
  seen
}

fn check_warnings(ledger: Ledger, batch: Baked, warnings: [Warning], avoided: [Allergen]) {
  expect warnings.all(warning => feared(avoided).any(hazard => warning.is_about(hazard)))
  for hazard in feared(avoided) {
    own = warnings.filter(it => it.is_about(hazard) and it.via is none)
    expect own.map(it => it.ingredient.id) == ledger.culprits(batch, hazard)

    carried = warnings.filter(it => it.is_about(hazard) and it.via is not none)
    since = ledger.exposed(batch.town, hazard).get(batch.id)
    expect carried.size == if since is none { 0 } else { 1 }
    if carried is [Warning { ingredient, via: some(via), .. }] and since is some(moment) {
      expect via.at == time_for(moment)
      expect ledger.culprits(ledger.baked[via.source_batch.id - 1], hazard).has(ingredient.id)
      check_route(ledger, batch, via, moment)
    }
  }
}

// The source is enough by itself, and so is the earlier batch's time on that equipment.
fn check_route(ledger: Ledger, batch: Baked, via: Via, since: Moment) {
  (steps, cleanings) = (ledger.steps(batch.town), ledger.cleanings(batch.town))
  (source, earlier) = (via.source_batch.id, via.earlier_batch.id)
  from_source = played(steps, cleanings, Set.of([source]))
  expect from_source.get(batch.id) == since
  expect earlier == source or (from_source.get(earlier) is some(moment) and moment <= since)

  there = steps.filter(it => it.equipment_id == via.equipment.id)
  expect played(there, cleanings, Set.of([earlier])).get(batch.id) is some(met) and met <= since
}

data Offer { product: Named, batch_ids: List<Int>, has_unsuitable_batches: Bool }
data Alternative is Json { branch: Named, products: List<Offer> }

// Returns the offers that were made.
fn Business.check_alternatives(
  self,
  here: Town,
  day: Int,
  avoided: [Allergen],
  wanted: Int?,
) -> List<Offer> {
  var expected = List<Alternative>()
  for town in Town.all.filter(it => it != here) {
    var products = List<Offer>()
    for id in 1..=product_count {
      batches = @ledger.for_sale(town, day).filter(it => it.product_id == id)
      suitable = batches.filter(it => @ledger.verdict(it, avoided) == "no_recorded_contact")
      if suitable.is_empty() or (wanted else id) != id { continue }
      products.push(Offer {
        product: Named { id },
        batch_ids: suitable.map(it => it.id),
        has_unsuitable_batches: suitable != batches,
      })
    }

    if not products.is_empty() {
      expected.push(Alternative { branch: Named { id: town.id() }, products })
    }
  }

  only = if wanted is some(id) { "&product_id={id}" } else { "" }
  path = "/branches/{here.id()}/alternatives?{query(day, avoided)}{only}"
  reply = @shops[Int(here)].counter.get(path)
  expect json.decode<List<Alternative>>(reply.json_at("branches")) == expected
  expected.flat_map(it => it.products)
}

test "every verdict, warning and offer agrees with the ledger, as the log grows and is corrected" {
  set_time_limit(5m)
  var shown = List<ShownBatch>(), offers = List<Offer>()
  for seed in 0..7 {
    with_server(() => {
      var business = open_business(u64(seed))
      for _ in 0..100 {
        business.change_something()
        (town, day) = (business.a_town(), 4 * (1 + business.rng.below(5)))
        avoided = business.some_allergens(4) + [allergens[business.rng.below(3)]]
        wanted: Int? = if business.rng.below(3) == 0 { business.a_product() } else { none }
        shown.append(business.check_search(town, day, avoided))
        offers.append(business.check_alternatives(town, day, avoided, wanted))
      }
    })
  }

  // It would show little if some kind of answer hardly came up.
  for group in groups { expect shown.count(it => it.verdict == group) >= 50 }
  vias = shown.flat_map(it => it.warnings).filter_map(it => it.via)
  expect vias.count(it => it.earlier_batch != it.source_batch) >= 20
  expect offers.count(it => it.has_unsuitable_batches) >= 20
}
