// Batches that go into other batches. leftovers.tests and retractions.tests have those two rules.
import json
import tasks
import server/scenarios { Reply }
import server/test_db
import ./bakery {
  Pantry, Shop, Step, add_product, add_undeclared, admin, batch_json, declaration_json,
  expect_too_far_apart, jan_6, leftovers_json, mixed_on, open_shop, step, stock, stock_pantry, used,
  with_server,
}

with scenarios

// ## What a component passes on

// Custard goes into a tart, which shares the mixer with a roll and the tray with a scone. The
// batches are numbered 1 to 4, in that order.
data Morning {
  shop: Shop,
  flour: Int,
  almonds: Int,
  seeds: Int,
  pan: Int,
  custard: Int,
  tart: Int,
  roll: Int,
}

fn morning() -> Morning {
  shop = open_shop("Quay")
  (pan, tray) = (shop.buy("pan"), shop.buy("tray"))
  (flour, milk) = (stock("flour", "gluten"), stock("milk", "milk"))
  (almonds, seeds) = (stock("almonds", "tree_nuts"), stock("seeds", "sesame"))

  custard = shop.bake(add_product("custard"), [milk], [step(pan, "05:00", "05:10", jan_6)], jan_6)
  shop.set_status(custard, "kitchen")
  steps = [step(shop.mixer, "05:30", "05:40", jan_6), step(tray, "06:30", "06:40", jan_6)]
  tart = shop.bake(add_product("tart"), [flour], steps, jan_6, [used(custard, "06:00", jan_6)])
  roll = shop.bake(add_product("roll"), [flour], [step(shop.mixer, "05:45", "05:50", jan_6)], jan_6)
  _ = shop.bake(add_product("scone"), [flour], [step(tray, "07:00", "07:10", jan_6)], jan_6)
  Morning { shop, flour, almonds, seeds, pan, custard, tart, roll }
}

fn Morning.sorted(self, allergen: Str) -> Text { @shop.sorted("avoid={allergen}&day={jan_6}") }
fn Morning.search(self, allergen: Str) -> Reply { @shop.search("avoid={allergen}&day={jan_6}") }

// Where the only warning of a product's first batch is in a reply.
fn only_warning(reply: Reply, group: Str, product: Int) -> Text {
  expect reply.int_at("{group}.{product}.batches.0.warnings.size") == 1
  "{group}.{product}.batches.0.warnings.0"
}

test "the custard's milk is inside the tart, and on the equipment that the tart touches next" {
  with_server(() => {
    it = morning()
    expect it.sorted("milk") == "tart | scone | roll"
    reply = it.search("milk")

    tart = only_warning(reply, "contains", 0)
    custard = `{"id":1,"product":"custard"}`
    expect reply.text_at("{tart}.ingredient.name") == "milk"
    expect reply.text_at("{tart}.component.used_at") == "2027-01-06T06:00:00.000Z"
    expect reply.json_at("{tart}.component.batch") == custard
    expect reply.json_at("{tart}.component.source_batch") == custard
    expect not reply.json_at(tart).contains(`"via"`)
    expect reply.text_at("{tart}.message")
      == "Made with batch 1 (custard), made with milk from Mill & Co, which contains milk."

    scone = only_warning(reply, "possibly_exposed", 0)
    expect reply.text_at("{scone}.via.equipment.name") == "tray"
    expect reply.int_at("{scone}.via.earlier_batch.id") == it.tart
    expect reply.json_at("{scone}.via.source_batch") == custard
    expect not reply.json_at(scone).contains(`"component"`)
    expect reply.text_at("{scone}.message")
      == "Shared the tray with batch 2 (tart), which held some of batch 1 (custard), "
        + "made with milk from Mill & Co, which contains milk."

    expect it.shop.page(it.tart).int_at("components.0.batch_id") == it.custard
    expect it.shop.page(it.custard).int_at("used_in.0.batch_id") == it.tart
  })
}

test "nothing passes back into the custard, and a correction to it follows through" {
  with_server(() => {
    (it, hill) = (morning(), open_shop("Hill"))
    expect it.shop.add(it.tart, [it.almonds]).status() == 204
    it.shop.set_status(it.custard, "on_sale")
    expect it.sorted("tree_nuts") == "tart | roll scone | custard"
    elsewhere = "/branches/{hill.id}/alternatives?avoid=eggs&day={jan_6}"
    expect hill.counter.get(elsewhere).contains(`"name":"tart"`)

    expect it.shop.add(it.custard, [add_undeclared("vanilla")]).status() == 204
    it.shop.set_status(it.custard, "withdrawn")
    expect it.sorted("eggs") == "- | scone tart | roll"
    reply = it.search("eggs")
    for product in 0..2 {
      warning = only_warning(reply, "possibly_exposed", product)
      expect reply.text_at("{warning}.ingredient.name") == "vanilla"
    }

    expect hill.counter.get(elsewhere).json_at("branches.0.products")
      == `[{"product":{"id":3,"name":"roll"},"batch_ids":[3],"has_unsuitable_batches":false}]`
  })
}

test "what the custard picked up from the pan exposes the tart, unless the pan was cleaned" {
  with_server(() => {
    it = morning()
    bagel =
      it.shop.bake(add_product("bagel"), [it.seeds], [step(it.pan, "04:00", "04:10", jan_6)], jan_6)
    expect it.sorted("sesame") == "bagel | scone tart | roll"

    reply = it.search("sesame")
    tart = only_warning(reply, "possibly_exposed", 1)
    expect reply.int_at("{tart}.component.batch.id") == it.custard
    expect reply.text_at("{tart}.via.equipment.name") == "pan"
    expect reply.text_at("{tart}.via.at") == "2027-01-06T05:00:00.000Z"
    for field in ["component.source_batch", "via.earlier_batch", "via.source_batch"] {
      expect reply.int_at("{tart}.{field}.id") == bagel
    }

    expect reply.text_at("{tart}.message")
      == "Made with batch 1 (custard), which shared the pan with batch 5 (bagel), "
        + "made with seeds from Mill & Co, which contains sesame."

    cleaning = it.shop.clean(it.pan, "{jan_6}T04:30:00Z").int_at("id")
    expect it.sorted("sesame") == "bagel | - | roll scone tart"
    _ = it.shop.baker.post("/branches/{it.shop.id}/cleanings/{cleaning}/retract", "")
    expect it.search("sesame").body == reply.body
  })
}

test "what reaches the custard as it's used passes on, and what comes a minute later doesn't" {
  (from, expected) =
    each(("06:00", "bagel | scone tart | roll"), ("06:01", "bagel | - | roll scone tart"))
  with_server(() => {
    it = morning()
    bowl = it.shop.buy("bowl")
    _ = it.shop.bake(add_product("bagel"), [it.seeds], [step(bowl, "05:50", "05:55", jan_6)], jan_6)
    expect it.shop.add(it.custard, steps: [step(bowl, from, "06:10", jan_6)]).status() == 204
    expect it.sorted("sesame") == expected
  })
}

fn Morning.add_praline(self, grinder: Int, time: Str) -> Int {
  praline =
    @shop.bake(add_product("praline"), [@almonds], [step(grinder, "04:00", "04:10", jan_6)], jan_6)
  expect @shop.add(@custard, components: [used(praline, time, jan_6)]).status() == 204
  praline
}

test "praline in the custard is inside the tart, and what it picked up is only exposure" {
  with_server(() => {
    it = morning()
    grinder = it.shop.buy("grinder")
    praline = it.add_praline(grinder, "05:05")
    expect it.sorted("tree_nuts") == "praline tart | scone | roll"
    reply = it.search("tree_nuts")
    tart = only_warning(reply, "contains", 1)
    expect reply.int_at("{tart}.component.batch.id") == it.custard
    expect reply.int_at("{tart}.component.source_batch.id") == praline
    expect reply.text_at("{tart}.message")
      == "Made with batch 1 (custard), which held some of batch 5 (praline), "
        + "made with almonds from Mill & Co, which contains tree nuts."

    _ = it.shop.bake(
      add_product("tahini"),
      [it.seeds],
      [step(grinder, "03:00", "03:10", jan_6)],
      jan_6,
    )
    expect it.search("sesame").text_at("possibly_exposed.2.batches.0.warnings.0.message")
      == "Made with batch 1 (custard), which held some of batch 5 (praline), which shared the "
        + "grinder with batch 6 (tahini), made with seeds from Mill & Co, which contains sesame."
  })
}

test "praline that goes into the custard after the tart was filled isn't in the tart" {
  with_server(() => {
    it = morning()
    _ = it.add_praline(it.shop.buy("grinder"), "06:01")
    expect it.sorted("tree_nuts") == "praline | - | roll scone tart"
  })
}

test "yesterday's rolls go on sale again, with the declarations of both days" {
  with_server(() => {
    (it, roll, yesterday) = (morning(), 3, "2027-01-05")
    baked = step(it.shop.oven, "05:00", "05:10", yesterday)
    seeded = it.shop.bake(roll, [it.flour, it.seeds], [baked], yesterday)
    traces = declaration_json(["sesame"], ["peanuts"], from: jan_6)
    expect admin().post("/ingredients/{it.seeds}/declarations", traces).status() == 201
    expect it.shop.sorted("avoid=peanuts&day={yesterday}") == "- | - | roll"

    leftovers = leftovers_json(roll, [used(seeded, "07:30", jan_6)], jan_6)
    expect it.shop.baker.post("/branches/{it.shop.id}/batches", leftovers).status() == 201
    expect it.sorted("sesame") == "roll | - | scone tart"
    expect it.search("sesame").int_at("contains.0.batches.0.id") == it.roll
    expect it.search("sesame").text_at("contains.0.batches.0.verdict") == "no_recorded_contact"
    expect it.sorted("peanuts") == "- | roll | scone tart"
    expect it.shop.sorted("avoid=peanuts&day={yesterday}") == "- | roll | -"
  })
}

// ## Logging a use

fn Shop.knead(self, has: Pantry, day: Str = "2027-03-01") -> Int {
  @bake(has.bun, [has.flour], [mixed_on(self, day)], day)
}

fn is_refused(reply: Reply) -> Bool {
  reply.status() == 400 and reply.text_at("field") == "components"
}

test "a page has a batch's uses both ways, by time and then id, and an exact repeat once" {
  with_server(() => {
    (quay, has) = (open_shop("Quay"), stock_pantry())
    (a, b, c) = (quay.knead(has), quay.knead(has), quay.knead(has))
    sent = [used(b, "07:00"), used(a, "07:00"), used(b, "06:00"), used(b, "07:00")]
    d = quay.bake(has.loaf, [has.flour], [step(quay.oven, "08:00", "08:10")], components: sent)
    expect quay.add(d, components: [used(a, "2027-03-01T08:00:00+01:00")]).status() == 204
    expect quay.add(c, components: [used(b, "07:00")]).status() == 204

    (six, seven) = ("2027-03-01T06:00:00.000Z", "2027-03-01T07:00:00.000Z")
    expect quay.page(d).json_at("components")
      == json.encode([used(b, six), used(a, seven), used(b, seven)])
    expect quay.page(b).json_at("used_in")
      == json.encode([used(d, six), used(c, seven), used(d, seven)])
    expect quay.page(d).json_at("used_in") == "[]" and quay.page(b).json_at("components") == "[]"
  })
}

test "a new batch is refused whole if one of its components wasn't there to be used" {
  with_server(() => {
    (quay, hill, has) = (open_shop("Quay"), open_shop("Hill"), stock_pantry())
    (dough, elsewhere) = (quay.knead(has), hill.knead(has))
    for wrong in [
      used(elsewhere, "06:00"),
      used(elsewhere + 1, "06:00"),  // This is the id that the new batch would get.
      used(dough, "04:59"),
      used(dough, "09:30"),
      used(dough, "0000-01-01T00:00:00Z"),
      used(dough, "9999-12-31T23:59:59Z"),
    ] {
      steps = [step(quay.oven, "08:00", "08:10")]
      body = batch_json(has.loaf, [has.flour], steps, components: [used(dough, "06:00"), wrong])
      expect is_refused(quay.baker.post("/branches/{quay.id}/batches", body))
    }

    expect test_db.rows("select id from batch").size == 2
  })
}

test "an addition with a use that can't be true is refused whole" {
  with_server(() => {
    (it, hill, dough) = (morning(), open_shop("Hill"), add_product("dough"))
    elsewhere = hill.bake(dough, [it.flour], [step(hill.mixer, "05:00", "05:10", jan_6)], jan_6)
    [too_old, old_enough] = ["2026-07-09", "2026-07-10"].map(date => {
      it.shop.bake(dough, [it.flour], [step(it.shop.oven, "12:00", "12:00", date)], date)
    }) else panic("there are two")

    for (batch, use) in [
      (it.custard, used(it.tart, "06:30", jan_6)),
      (it.tart, used(it.tart, "06:30", jan_6)),
      (it.roll, used(elsewhere, "05:45", jan_6)),
      (it.roll, used(it.custard, "04:59", jan_6)),
      (it.roll, used(it.custard, "09:30", bakery.today)),
      (it.roll, used(too_old, "05:45", jan_6)),
    ] {
      before = it.shop.page(batch).body
      reply = it.shop.add(batch, [it.almonds], components: [use])
      expect reply.status() == 400 and reply.text_at("field") == "components"
      expect it.shop.page(batch).body == before
    }

    no_steps = batch_json(dough, [it.flour], [], jan_6)
    expect it.shop.baker.post("/branches/{it.shop.id}/batches", no_steps).status() == 400
    for use in [used(it.custard, "05:00", jan_6), used(old_enough, "05:45", jan_6)] {
      expect it.shop.add(it.roll, [it.almonds], components: [use]).status() == 204
    }
  })
}

test "only a batch with a component may leave out its ingredients or its steps" {
  with_server(() => {
    (quay, has) = (open_shop("Quay"), stock_pantry())
    (path, dough) = ("/branches/{quay.id}/batches", used(quay.knead(has), "06:00"))
    mixed = mixed_on(quay, "2027-03-01")
    bare = json.object().put("product_id", has.bun).put("day", "2027-03-01")
    for (body, error) in [
      (bare.put("steps", [mixed]), "ingredient_ids: is needed"),
      (bare.put("ingredient_ids", [has.flour]), "steps: is needed"),
      (
        bare.put("ingredient_ids", List<Int>()).put("steps", [mixed]),
        "ingredient_ids: can't be empty",
      ),
      (bare.put("ingredient_ids", [has.flour]).put("steps", List<Step>()), "steps: can't be empty"),
    ] {
      for without in [body, body.put("components", List<bakery.Use>())] {
        expect quay.baker.post(path, without.finish()).text_at("error") == error
      }

      expect quay.baker.post(path, body.put("components", [dough]).finish()).status() == 201
    }

    expect quay.baker.post(path, leftovers_json(has.bun, [dough], "2027-02-28")).text_at("field")
      == "day"
    expect is_refused(quay.baker.post(path, leftovers_json(has.bun, [dough], "2028-03-01")))
  })
}

test "a batch starts at its first component's use, if that's before its first step" {
  with_server(() => {
    (quay, has) = (open_shop("Quay"), stock_pantry())
    (starter, bun) = (quay.knead(has, "2027-02-27"), quay.knead(has))
    fed = used(starter, "2027-02-28T06:00:00Z")
    dough = quay.bake(has.loaf, [has.flour], [mixed_on(quay, "2027-03-01")], "2027-02-28", [fed])
    expect is_refused(quay.add(bun, components: [used(dough, "2027-02-28T05:59:59Z")]))
    expect quay.add(bun, components: [used(dough, "2027-02-28T06:00:00Z")]).status() == 204
  })
}

test "a use's day, by the branch's clock, has to be within 180 days of both batches' dates" {
  with_server(() => {
    (tokyo, has) = (open_shop("Ginza", "Asia/Tokyo"), stock_pantry())
    (jam, bun) = (tokyo.knead(has, "2026-07-10"), tokyo.knead(has, "2027-01-06"))
    (last, too_late) = (used(jam, "2027-01-06T14:59:00Z"), used(jam, "2027-01-06T15:00:00Z"))
    var reply = tokyo.add(bun, components: [last, too_late])
    expect_too_far_apart(reply, "2026-07-10", "2027-01-07", "components")
    expect tokyo.add(bun, components: [last]).status() == 204

    // The jam's dates now run through that use.
    reply = tokyo.add(jam, steps: [mixed_on(tokyo, "2026-07-09")])
    expect_too_far_apart(reply, "2026-07-09", "2027-01-06")

    // Each of these fits the bun alone, but not with the other.
    early = used(jam, "2026-07-10T06:00:00Z")
    reply = tokyo.add(bun, steps: [mixed_on(tokyo, "2027-01-07")], components: [early])
    expect_too_far_apart(reply, "2026-07-10", "2027-01-07", "components")

    for (mixed, field) in [("2027-01-07", "components"), ("2026-07-10", "steps")] {
      body = batch_json(has.bun, [has.flour], [mixed_on(tokyo, mixed)], "2027-01-07", [early])
      reply = tokyo.baker.post("/branches/{tokyo.id}/batches", body)
      expect_too_far_apart(reply, "2026-07-10", "2027-01-07", field)
    }
  })
}

test "of a retracted component and one that's too old, the first that was logged is blamed" {
  with_server(() => {
    (quay, has) = (open_shop("Quay"), stock_pantry())
    (early_jam, dough, late_jam, bun) = (
      quay.knead(has, "2026-07-01"),
      quay.knead(has),
      quay.knead(has, "2026-07-02"),
      quay.knead(has),
    )
    expect quay.retract(dough).status() == 204

    reply = quay.add(bun, components: [used(dough, "06:00"), used(early_jam, "06:00")])
    expect_too_far_apart(reply, "2026-07-01", "2027-03-01", "components")
    expect quay.add(bun, components: [used(late_jam, "06:00"), used(dough, "06:00")])
        .text_at("error")
      == "components: one was retracted"
  })
}

test "of two uses at once that would make a loop together, one is saved" {
  set_time_limit(120s)
  with_server(() => {
    (quay, has) = (open_shop("Quay"), stock_pantry())
    (a, c) = (quay.knead(has), quay.knead(has))

    // In the longer loop, the two requests have no batch in common.
    var b = a, d = c
    if each(false, true) {
      mixed = [mixed_on(quay, "2027-03-01")]
      b = quay.bake(has.bun, [has.flour], mixed, components: [used(a, "08:00")])
      d = quay.bake(has.bun, [has.flour], mixed, components: [used(c, "08:00")])
    }

    (first, second) = simulate(
      only: [],
      () => tasks.all(
        () => quay.add(c, components: [used(b, "06:00")]),
        () => quay.add(a, components: [used(d, "07:00")]),
      ),
    )
    expect (first.status() == 204 and is_refused(second))
      or (second.status() == 204 and is_refused(first))
  })
}

test "bakers who use one batch at the same time all count among its dates" {
  set_time_limit(120s)
  with_server(() => {
    (quay, has) = (open_shop("Quay"), stock_pantry())
    (jam, a, b) = (quay.knead(has, "2027-02-01"), quay.knead(has), quay.knead(has))
    statuses = simulate(
      only: [],
      () => tasks.all(
        () => quay.add(a, components: [used(jam, "06:00")]).status(),
        () => quay.add(b, components: [used(jam, "2027-02-15T06:00:00Z")]).status(),
      ),
    )
    expect statuses == (204, 204)
    expect test_db.rows("select last_day from batch where id = {jam}") == [["2027-03-01"]]
  })
}
