// Custard goes into a tart, which shares the mixer with a roll and the tray with a scone.
import server/scenarios { Reply }
import ./bakery {
  Shop, add_product, add_undeclared, declaration_json, admin, declare, leftovers_json, jan_6,
  open_shop, step, stock, used, with_server,
}

with scenarios

// The batches are numbered 1 to 4, in this order.
data Morning {
  shop: Shop,
  flour: Int,
  almonds: Int,
  seeds: Int,
  pan: Int,
  custard: Int,
  tart: Int,
  roll: Int,
}

fn morning() -> Morning {
  shop = open_shop("Quay")
  (pan, tray) = (shop.buy("pan"), shop.buy("tray"))
  (flour, milk) = (stock("flour", "gluten"), stock("milk", "milk"))
  (almonds, seeds) = (stock("almonds", "tree_nuts"), stock("seeds", "sesame"))

  custard = shop.bake(add_product("custard"), [milk], [step(pan, "05:00", "05:10", jan_6)], jan_6)
  shop.set_status(custard, "kitchen")
  steps = [step(shop.mixer, "05:30", "05:40", jan_6), step(tray, "06:30", "06:40", jan_6)]
  tart = shop.bake(add_product("tart"), [flour], steps, jan_6, [used(custard, "06:00", jan_6)])
  roll = shop.bake(add_product("roll"), [flour], [step(shop.mixer, "05:45", "05:50", jan_6)], jan_6)
  _ = shop.bake(add_product("scone"), [flour], [step(tray, "07:00", "07:10", jan_6)], jan_6)
  Morning { shop, flour, almonds, seeds, pan, custard, tart, roll }
}

fn Morning.sorted(self, allergen: Str) -> Text { @shop.sorted("avoid={allergen}&day={jan_6}") }
fn Morning.search(self, allergen: Str) -> Reply { @shop.search("avoid={allergen}&day={jan_6}") }

// Where the only warning of a product's first batch is in a reply.
fn only_warning(reply: Reply, group: Str, product: Int) -> Text {
  expect reply.int_at("{group}.{product}.batches.0.warnings.size") == 1
  "{group}.{product}.batches.0.warnings.0"
}

test "the custard's milk is inside the tart, and on the equipment that the tart touches next" {
  with_server(() => {
    it = morning()
    expect it.sorted("milk") == "tart | scone | roll"
    reply = it.search("milk")

    tart = only_warning(reply, "contains", 0)
    custard = `{"id":1,"product":"custard"}`
    expect reply.text_at("{tart}.ingredient.name") == "milk"
    expect reply.text_at("{tart}.component.used_at") == "2027-01-06T06:00:00.000Z"
    expect reply.json_at("{tart}.component.batch") == custard
    expect reply.json_at("{tart}.component.source_batch") == custard
    expect not reply.json_at(tart).contains(`"via"`)
    expect reply.text_at("{tart}.message")
      == "Made with batch 1 (custard), made with milk from Mill & Co, which contains milk."

    scone = only_warning(reply, "possibly_exposed", 0)
    expect reply.text_at("{scone}.via.equipment.name") == "tray"
    expect reply.int_at("{scone}.via.earlier_batch.id") == it.tart
    expect reply.json_at("{scone}.via.source_batch") == custard
    expect not reply.json_at(scone).contains(`"component"`)
    expect reply.text_at("{scone}.message")
      == "Shared the tray with batch 2 (tart), which held some of batch 1 (custard), "
        + "made with milk from Mill & Co, which contains milk."

    expect it.shop.page(it.tart).int_at("components.0.batch_id") == it.custard
    expect it.shop.page(it.custard).int_at("used_in.0.batch_id") == it.tart
  })
}

test "nothing passes back into the custard, and a correction to it follows through" {
  with_server(() => {
    (it, hill) = (morning(), open_shop("Hill"))
    expect it.shop.add(it.tart, [it.almonds]).status() == 204
    it.shop.set_status(it.custard, "on_sale")
    expect it.sorted("tree_nuts") == "tart | roll scone | custard"
    elsewhere = "/branches/{hill.id}/alternatives?avoid=eggs&day={jan_6}"
    expect hill.counter.get(elsewhere).contains(`"name":"tart"`)

    expect it.shop.add(it.custard, [add_undeclared("vanilla")]).status() == 204
    it.shop.set_status(it.custard, "withdrawn")
    expect it.sorted("eggs") == "- | scone tart | roll"
    reply = it.search("eggs")
    for product in 0..2 {
      warning = only_warning(reply, "possibly_exposed", product)
      expect reply.text_at("{warning}.ingredient.name") == "vanilla"
    }

    expect hill.counter.get(elsewhere).json_at("branches.0.products")
      == `[{"product":{"id":3,"name":"roll"},"batch_ids":[3],"has_unsuitable_batches":false}]`
  })
}

test "what the custard picked up from the pan exposes the tart, unless the pan was cleaned" {
  with_server(() => {
    it = morning()
    bagel =
      it.shop.bake(add_product("bagel"), [it.seeds], [step(it.pan, "04:00", "04:10", jan_6)], jan_6)
    expect it.sorted("sesame") == "bagel | scone tart | roll"

    reply = it.search("sesame")
    tart = only_warning(reply, "possibly_exposed", 1)
    expect reply.int_at("{tart}.component.batch.id") == it.custard
    expect reply.text_at("{tart}.via.equipment.name") == "pan"
    expect reply.text_at("{tart}.via.at") == "2027-01-06T05:00:00.000Z"
    for field in ["component.source_batch", "via.earlier_batch", "via.source_batch"] {
      expect reply.int_at("{tart}.{field}.id") == bagel
    }

    expect reply.text_at("{tart}.message")
      == "Made with batch 1 (custard), which shared the pan with batch 5 (bagel), "
        + "made with seeds from Mill & Co, which contains sesame."

    cleaning = it.shop.clean(it.pan, "{jan_6}T04:30:00Z").int_at("id")
    expect it.sorted("sesame") == "bagel | - | roll scone tart"
    _ = it.shop.baker.post("/branches/{it.shop.id}/cleanings/{cleaning}/retract", "")
    expect it.search("sesame").body == reply.body
  })
}

test "what reaches the custard as it's used passes on, and what comes a minute later doesn't" {
  (from, expected) =
    each(("06:00", "bagel | scone tart | roll"), ("06:01", "bagel | - | roll scone tart"))
  with_server(() => {
    it = morning()
    bowl = it.shop.buy("bowl")
    _ = it.shop.bake(add_product("bagel"), [it.seeds], [step(bowl, "05:50", "05:55", jan_6)], jan_6)
    expect it.shop.add(it.custard, steps: [step(bowl, from, "06:10", jan_6)]).status() == 204
    expect it.sorted("sesame") == expected
  })
}

fn Morning.add_praline(self, grinder: Int, time: Str) -> Int {
  praline =
    @shop.bake(add_product("praline"), [@almonds], [step(grinder, "04:00", "04:10", jan_6)], jan_6)
  expect @shop.add(@custard, components: [used(praline, time, jan_6)]).status() == 204
  praline
}

test "praline in the custard is inside the tart, and what it picked up is only exposure" {
  with_server(() => {
    it = morning()
    grinder = it.shop.buy("grinder")
    praline = it.add_praline(grinder, "05:05")
    expect it.sorted("tree_nuts") == "praline tart | scone | roll"
    reply = it.search("tree_nuts")
    tart = only_warning(reply, "contains", 1)
    expect reply.int_at("{tart}.component.batch.id") == it.custard
    expect reply.int_at("{tart}.component.source_batch.id") == praline
    expect reply.text_at("{tart}.message")
      == "Made with batch 1 (custard), which held some of batch 5 (praline), "
        + "made with almonds from Mill & Co, which contains tree nuts."

    _ = it.shop.bake(
      add_product("tahini"),
      [it.seeds],
      [step(grinder, "03:00", "03:10", jan_6)],
      jan_6,
    )
    expect it.search("sesame").text_at("possibly_exposed.2.batches.0.warnings.0.message")
      == "Made with batch 1 (custard), which held some of batch 5 (praline), which shared the "
        + "grinder with batch 6 (tahini), made with seeds from Mill & Co, which contains sesame."
  })
}

test "praline that goes into the custard after the tart was filled isn't in the tart" {
  with_server(() => {
    it = morning()
    _ = it.add_praline(it.shop.buy("grinder"), "06:01")
    expect it.sorted("tree_nuts") == "praline | - | roll scone tart"
  })
}

test "yesterday's rolls go on sale again, with the declarations of both days" {
  with_server(() => {
    (it, roll, yesterday) = (morning(), 3, "2027-01-05")
    baked = step(it.shop.oven, "05:00", "05:10", yesterday)
    seeded = it.shop.bake(roll, [it.flour, it.seeds], [baked], yesterday)
    traces = declaration_json(["sesame"], ["peanuts"], from: jan_6)
    expect admin().post("/ingredients/{it.seeds}/declarations", traces).status() == 201
    expect it.shop.sorted("avoid=peanuts&day={yesterday}") == "- | - | roll"

    leftovers = leftovers_json(roll, [used(seeded, "07:30", jan_6)], jan_6)
    expect it.shop.baker.post("/branches/{it.shop.id}/batches", leftovers).status() == 201
    expect it.sorted("sesame") == "roll | - | scone tart"
    expect it.search("sesame").int_at("contains.0.batches.0.id") == it.roll
    expect it.search("sesame").text_at("contains.0.batches.0.verdict") == "no_recorded_contact"
    expect it.sorted("peanuts") == "- | roll | scone tart"
    expect it.shop.sorted("avoid=peanuts&day={yesterday}") == "- | roll | -"
  })
}

test "an addition with a use that can't be true is refused whole" {
  with_server(() => {
    (it, hill, dough) = (morning(), open_shop("Hill"), add_product("dough"))
    elsewhere = hill.bake(dough, [it.flour], [step(hill.mixer, "05:00", "05:10", jan_6)], jan_6)
    [too_old, old_enough] = ["2026-07-09", "2026-07-10"].map(date => {
      it.shop.bake(dough, [it.flour], [step(it.shop.oven, "12:00", "12:00", date)], date)
    }) else panic("there are two")

    for (batch, use) in [
      (it.custard, used(it.tart, "06:30", jan_6)),
      (it.tart, used(it.tart, "06:30", jan_6)),
      (it.roll, used(elsewhere, "05:45", jan_6)),
      (it.roll, used(it.custard, "04:59", jan_6)),
      (it.roll, used(it.custard, "09:30", bakery.today)),
      (it.roll, used(too_old, "05:45", jan_6)),
    ] {
      before = it.shop.page(batch).body
      reply = it.shop.add(batch, [it.almonds], components: [use])
      expect reply.status() == 400 and reply.text_at("field") == "components"
      expect it.shop.page(batch).body == before
    }

    no_steps = bakery.batch_json(dough, [it.flour], [], jan_6)
    expect it.shop.baker.post("/branches/{it.shop.id}/batches", no_steps).status() == 400
    for use in [used(it.custard, "05:00", jan_6), used(old_enough, "05:45", jan_6)] {
      expect it.shop.add(it.roll, [it.almonds], components: [use]).status() == 204
    }
  })
}
