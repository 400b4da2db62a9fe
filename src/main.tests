// The whole server against the ledger. Staff log and correct things at random at three branches,
// and after each change, all that a customer is told is compared with what the ledger says.
import json { Json }
import server/scenarios
import ./bakery { with_server }
import ./business { Business, allergens, open_business, product_count }
import ./hazards { Allergen, Hazard }
import ./ledger { Baked, Ledger, Town, feared, january, time_for }
import ./model { minute, played }
import ./replies { Component, Named, ShownBatch, Via, Warning, groups, products_under }

with scenarios

fn Warning.is_about(self, hazard: Hazard) -> Bool {
  match hazard {
    :contains(allergen) => @reason == "contains" and @allergen == allergen
    :may_contain(allergen) => @reason == "may_contain" and @allergen == allergen
    :undeclared => @reason == "undeclared" and @allergen is none
  }
}

fn query(day: Int, avoided: [Allergen]) -> Text {
  "day={january(day)}" + avoided.map(it => "&avoid={it.name}").join("")
}

// Returns the batches that were shown.
fn Business.check_search(self, town: Town, day: Int, avoided: [Allergen]) -> List<ShownBatch> {
  reply = @shops[Int(town)].search(query(day, avoided))
  for_sale = @ledger.for_sale(town, day)
  var seen = List<ShownBatch>()
  for group in groups {
    for shown in products_under(reply, group) {
      batches = for_sale.filter(batch => batch.product_id == shown.product.id)
      verdicts = batches.map(batch => @ledger.verdict(batch, avoided))
      expect shown.batches.map(it => it.id) == batches.map(it => it.id)
      expect shown.batches.map(it => it.verdict) == verdicts
      expect groups.first_where(it => verdicts.has(it)) == group
      for at, batch in batches {
        check_warnings(@ledger, batch, shown.batches[at].warnings, avoided)
      }

      seen.extend(shown.batches)
    }
  }

  expect seen.map(it => it.id).sorted() == for_sale.map(it => it.id)
  seen
}

fn check_warnings(ledger: Ledger, batch: Baked, warnings: [Warning], avoided: [Allergen]) {
  expect warnings.all(warning => feared(avoided).any(hazard => warning.is_about(hazard)))
  for hazard in feared(avoided) {
    inside = warnings.filter(it => it.is_about(hazard) and it.via is none)
    own = inside.filter(it => it.component is none)
    expect own.map(it => it.ingredient.id) == ledger.culprits(batch, hazard)
    expect inside.map(it => it.ingredient.id).sorted() == ledger.inside(batch, hazard)
    for warning in inside {
      component = warning.component else continue
      source = ledger.batch(component.source_batch.id)
      expect ledger.culprits(source, hazard).has(warning.ingredient.id)
      expect brought_by(ledger, batch, component).has(source.id)
    }

    carried = warnings.filter(it => it.is_about(hazard) and it.via is not none)
    since = ledger.exposed(batch.town, hazard).get(batch.id)
    expect carried.size == if since is none or not inside.is_empty() { 0 } else { 1 }
    if carried is [Warning { ingredient, component, via: some(via), .. }]
        and since is some(moment) {
      expect (component?.used_at else via.at) == time_for(moment)
      expect (component?.source_batch else via.source_batch) == via.source_batch
      expect ledger.culprits(ledger.batch(via.source_batch.id), hazard).has(ingredient.id)
      check_route(ledger, batch, component, via, moment)
    }
  }
}

fn moment_for(time: Str) -> Moment {
  List.filled_by(20, n => minute(n)).first_where(it => time_for(it) == time)
    else panic("it's one of the model's")
}

// Checks that the use was logged, and returns the batches that came in with it.
fn brought_by(ledger: Ledger, batch: Baked, component: Component) -> List<Int> {
  used_at = moment_for(component.used_at)
  expect ledger.used.any(
    it => (it.batch_id, it.component_id, it.used_at) == (batch.id, component.batch.id, used_at)
  )
  ledger.contents(component.batch.id, used_at)
}

// The source is enough by itself, and so is the earlier batch's time on that equipment.
fn check_route(ledger: Ledger, batch: Baked, component: Component?, via: Via, since: Moment) {
  (steps, cleanings) = (ledger.steps(batch.town), ledger.cleanings(batch.town))
  (source, earlier, at) = (via.source_batch.id, via.earlier_batch.id, moment_for(via.at))
  from_source = played(steps, cleanings, Set.of([source]), ledger.uses(batch.town))
  expect from_source.get(batch.id) == since and at <= since
  expect earlier == source or (from_source.get(earlier) is some(moment) and moment <= at)

  there = steps.filter(it => it.equipment_id == via.equipment.id)
  met = played(there, cleanings, Set.of([earlier]))
  takers: List<Int> = if component is some(used) {
    brought_by(ledger, batch, used)
  } else {
    [batch.id]
  }

  expect takers.any(id => met.get(id) is some(moment) and moment <= at)
}

data Offer { product: Named, batch_ids: List<Int>, has_unsuitable_batches: Bool }
data Alternative is Json { branch: Named, products: List<Offer> }

// Returns the offers that were made.
fn Business.check_alternatives(
  self,
  here: Town,
  day: Int,
  avoided: [Allergen],
  wanted: Int?,
) -> List<Offer> {
  var expected = List<Alternative>()
  for town in Town.all.filter(it => it != here) {
    var products = List<Offer>()
    for id in 1..=product_count {
      batches = @ledger.for_sale(town, day).filter(it => it.product_id == id)
      suitable = batches.filter(it => @ledger.verdict(it, avoided) == "no_recorded_contact")
      if suitable.is_empty() or (wanted else id) != id { continue }
      products.push(Offer {
        product: Named { id },
        batch_ids: suitable.map(it => it.id),
        has_unsuitable_batches: suitable != batches,
      })
    }

    if not products.is_empty() {
      expected.push(Alternative { branch: Named { id: town.id() }, products })
    }
  }

  only = if wanted is some(id) { "&product_id={id}" } else { "" }
  path = "/branches/{here.id()}/alternatives?{query(day, avoided)}{only}"
  reply = @shops[Int(here)].counter.get(path)
  expect json.decode<List<Alternative>>(reply.json_at("branches")) == expected
  expected.flat_map(it => it.products)
}

test "every verdict, warning and offer agrees with the ledger, as the log grows and is corrected" {
  set_time_limit(5m)
  var shown = List<ShownBatch>(), offers = List<Offer>(), retracted = List<Baked>()

  // Uses spread hazards so widely that few batches suit, so half of the businesses log none.
  for seed in 0..14 {
    with_server(() => {
      var firm = open_business(u64(seed), logs_uses: seed < 7)
      for _ in 0..100 {
        firm.change_something()
        (town, day) = (firm.a_town(), 4 * (1 + firm.rng.below(5)))
        avoided = firm.some_allergens(4) + [allergens[firm.rng.below(3)]]
        wanted: Int? = if firm.rng.below(3) == 0 { firm.a_product() } else { none }
        shown.append(firm.check_search(town, day, avoided))
        offers.append(firm.check_alternatives(town, day, avoided, wanted))
      }

      retracted.append(firm.ledger.baked.filter(it => it.is_retracted))
    })
  }

  // It would show little if some kind of answer hardly came up.
  for group in groups { expect shown.count(it => it.verdict == group) >= 50 }
  vias = shown.flat_map(it => it.warnings).filter_map(it => it.via)
  expect vias.count(it => it.earlier_batch != it.source_batch) >= 20
  brought = shown.flat_map(it => it.warnings).filter(it => it.component is not none)
  expect brought.count(it => it.via is not none) >= 20
  expect brought.count(it => it.via is none and it.component?.batch != it.component?.source_batch)
    >= 20
  expect offers.count(it => it.has_unsuitable_batches) >= 20
  expect retracted.count(it => it.status == "on_sale") >= 20
}
