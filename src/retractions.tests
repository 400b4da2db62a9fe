// A bagel is logged on the mixer, ahead of a roll that then shares the tray with a scone. A loaf is
// in the bowl.
import tasks
import server/scenarios
import ./bakery {
  Shop, add_product, admin, declare, hire, jan_6, jan_7, leftovers_json, open_shop, step, stock,
  used, with_server,
}

with scenarios

// The batches are numbered 1 to 4, and so are their products.
const bagel = 1
const roll = 2
const scone = 3
const loaf = 4

data Morning { shop: Shop, hill: Shop, flour: Int, milk: Int, seeds: Int, tray: Int, bowl: Int }

fn morning() -> Morning {
  shop = open_shop("Quay")
  (tray, bowl) = (shop.buy("tray"), shop.buy("bowl"))
  (flour, milk, seeds) = (stock("flour", "gluten"), stock("milk", "milk"), stock("seeds", "sesame"))
  ids = [
    shop.bake(add_product("bagel"), [seeds], [step(shop.mixer, "05:00", "05:10", jan_6)], jan_6),
    shop.bake(
      add_product("roll"),
      [flour],
      [step(shop.mixer, "05:30", "05:40", jan_6), step(tray, "06:00", "06:10", jan_6)],
      jan_6,
    ),
    shop.bake(add_product("scone"), [flour], [step(tray, "06:30", "06:40", jan_6)], jan_6),
    shop.bake(add_product("loaf"), [flour], [step(bowl, "05:30", "05:40", jan_6)], jan_6),
  ]
  expect ids == [bagel, roll, scone, loaf]
  Morning { shop, hill: open_shop("Hill"), flour, milk, seeds, tray, bowl }
}

fn Morning.sorted(self, allergen: Str = "sesame") -> Text {
  @shop.sorted("avoid={allergen}&day={jan_6}")
}

fn Morning.path(self, batch: Int) -> Text { "/branches/{@shop.id}/batches/{batch}" }

// The ids of the batches that the other branch is offered, in the order of their products' names.
fn Morning.offered(self, allergen: Str) -> Text {
  reply = @hill.counter.get("/branches/{@hill.id}/alternatives?avoid={allergen}&day={jan_6}")
  List
    .filled_by(
      reply.int_at("branches.0.products.size"),
      i => reply.json_at("branches.0.products.{i}.batch_ids"),
    )
    .join("")
}

// ## Searches

test "a bagel that's withdrawn still exposes what followed it, and one that's retracted doesn't" {
  with_server(() => {
    it = morning()
    again = it.shop.bake(bagel, [it.seeds], [step(it.bowl, "05:00", "05:10", jan_6)], jan_6)
    it.shop.set_status(bagel, "withdrawn")
    expect it.sorted() == "bagel | loaf roll scone | -"

    expect it.shop.retract(bagel).status() == 204
    expect it.sorted() == "bagel | loaf | roll scone"
    expect it.offered("sesame") == "[{roll}][{scone}]"
    reply = it.shop.search("avoid=sesame&day={jan_6}")
    expect reply.int_at("contains.0.batches.size") == 1
    expect reply.int_at("contains.0.batches.0.id") == again
    expect reply.int_at("possibly_exposed.0.batches.0.warnings.0.via.source_batch.id") == again
  })
}

test "a retracted roll isn't listed or offered, and carries nothing from the mixer to the tray" {
  with_server(() => {
    it = morning()
    expect it.shop.retract(roll).status() == 204
    expect it.shop.page(roll).text_at("batch.status") == "on_sale"
    expect it.sorted() == "bagel | - | loaf scone"
    expect it.offered("milk") == "[{bagel}][{loaf}][{scone}]"
  })
}

test "a cleaning that fell inside a retracted batch's step counts again" {
  with_server(() => {
    it = morning()
    expect it.shop.clean(it.shop.mixer, "{jan_6}T05:20:00Z").status() == 201
    bun = it.shop.bake(
      add_product("bun"),
      [it.flour],
      [step(it.shop.mixer, "04:00", "14:10", jan_6)],
      jan_6,
    )
    expect it.sorted() == "bagel | bun roll scone | loaf"
    expect it.shop.retract(bun).status() == 204
    expect it.sorted() == "bagel | - | loaf roll scone"
  })
}

test "the look-back goes past a retracted batch to the sesame before it, and ends without any" {
  with_server(() => {
    it = morning()
    [first, second] = ["2026-02-01", "2026-09-01"].map(date => {
      it.shop.bake(bagel, [it.seeds], [step(it.bowl, "05:00", "05:10", date)], date)
    }) else panic("there are two")

    expect it.shop.retract(second).status() == 204
    expect it.sorted() == "bagel | loaf roll scone | -"
    expect it.shop.retract(first).status() == 204
    expect it.sorted() == "bagel | roll scone | loaf"
    for batch in [bagel, roll, scone, loaf] { expect it.shop.retract(batch).status() == 204 }
    expect it.sorted() == "- | - | -"
  })
}

// ## The log

test "a retracted batch keeps all that it said, names who was first to retract it, and is final" {
  with_server(() => {
    it = morning()
    before = it.shop.page(roll)
    baker_id = before.int_at("batch.logged_by")
    expect not before.contains("retracted_by")
    expect it.shop.retract(roll).status() == 204
    expect admin().post("{it.path(roll)}/retract", "").status() == 204

    page = it.shop.page(roll)
    expect page.text_at("ingredients.0.name") == "flour" and page.int_at("steps.size") == 2
    expect page.int_at("batch.retracted_by") == baker_id
    expect page.body.replace(",\"retracted_by\":{baker_id}", "") == before.body
    list = it.shop.counter.get("/branches/{it.shop.id}/batches{each("", "?day=2027-01-06")}")
    expect list.int_at("items.size") == 4 and list.json_at("items.2") == page.json_at("batch")
    expect list.body.count("retracted_by") == 1

    for reply in [
      it.shop.add(roll, [it.milk]),
      it.shop.add(roll, steps: [step(it.bowl, "07:00", "07:10", jan_6)]),
      it.shop.add(roll, components: [used(loaf, "07:00", jan_6)]),
      it.shop.baker.put("{it.path(roll)}/status", `{"status":"withdrawn"}`),
      it.shop.counter.put("{it.path(roll)}/status", `{"status":"on_sale"}`),
    ] {
      expect reply.status() == 409 and reply.text_at("code") == "retracted"
    }

    expect it.shop.page(roll).body == page.body
  })
}

test "only a branch's own bakers, or a manager, retract its batches" {
  with_server(() => {
    it = morning()
    for client in [it.shop.counter, hire("buyer"), it.hill.baker] {
      expect client.post("{it.path(bagel)}/retract", "").status() == 403
    }

    expect it.hill.retract(bagel).status() == 404 and it.shop.retract(99).status() == 404
    expect it.sorted() == "bagel | roll scone | loaf"

    expect admin().post("{it.path(bagel)}/retract", "").status() == 204
    expect it.shop.page(bagel).int_at("batch.retracted_by") == 1
    expect it.hill.retract(bagel).status() == 404
  })
}

test "what's sent as a batch is retracted is either saved first, or refused" {
  set_time_limit(120s)
  with_server(() => {
    it = morning()
    (by_baker, by_manager, added, set) = simulate(
      only: [],
      () => tasks.all(
        () => it.shop.retract(roll).status(),
        () => admin().post("{it.path(roll)}/retract", "").status(),
        () => it.shop.add(roll, [it.milk]).status(),
        () => it.shop.counter.put("{it.path(roll)}/status", `{"status":"kitchen"}`).status(),
      ),
    )
    page = it.shop.page(roll)
    expect by_baker == 204 and by_manager == 204 and page.contains("retracted_by")
    expect (added, page.int_at("ingredients.size")) is ((204, 2) | (409, 1))
    expect (set, page.text_at("batch.status")) is ((204, "kitchen") | (409, "on_sale"))
  })
}

// ## Components

// Custard goes into a tart, which is on the tray before the scone. Returns them both.
fn Morning.fill_tart(self) -> (Int, Int) {
  custard = @shop.bake(
    add_product("custard"),
    [@milk],
    [step(@shop.buy("pan"), "05:00", "05:10", jan_6)],
    jan_6,
  )
  steps = [step(@tray, "06:15", "06:20", jan_6)]
  (
    custard,
    @shop.bake(add_product("tart"), [@flour], steps, jan_6, [used(custard, "05:50", jan_6)]),
  )
}

test "a retracted tart leaves no milk on the tray, and stays on its custard's page" {
  with_server(() => {
    it = morning()
    (custard, tart) = it.fill_tart()
    expect it.sorted("milk") == "custard tart | scone | bagel loaf roll"
    expect it.shop.retract(tart).status() == 204
    expect it.sorted("milk") == "custard | - | bagel loaf roll scone"
    expect it.shop.page(custard).int_at("used_in.0.batch_id") == tart
  })
}

test "the days that retracted leftovers added to their component's dates stay" {
  with_server(() => {
    it = morning()
    declare(it.seeds, ["sesame", "eggs"], from: jan_7)
    expect it.sorted("eggs") == "- | - | bagel loaf roll scone"
    leftovers = it.shop.bake(bagel, [], [], jan_7, [used(bagel, "07:00", jan_7)])
    expect it.shop.retract(leftovers).status() == 204
    expect it.sorted("eggs") == "bagel | roll scone | loaf"
    expect it.shop.sorted("avoid=eggs&day={jan_7}") == "- | - | -"
  })
}

test "a batch can't be retracted until all that it went into have been, whatever their status" {
  with_server(() => {
    it = morning()
    (custard, tart) = it.fill_tart()
    slice = it.shop.bake(add_product("slice"), [], [], jan_6, [used(tart, "07:00", jan_6)])
    it.shop.set_status(tart, each("on_sale", "withdrawn", "kitchen"))
    before = it.shop.search("avoid=milk&day={jan_6}").body
    for (batch, holder) in [(custard, tart), (tart, slice)] {
      reply = it.shop.retract(batch)
      expect reply.status() == 409 and reply.text_at("code") == "in_use"
      expect reply.text_at("error").contains("went into batch {holder}.")
      expect not it.shop.page(batch).contains("retracted_by")
    }

    expect it.shop.search("avoid=milk&day={jan_6}").body == before
    for batch in [slice, tart, custard] { expect it.shop.retract(batch).status() == 204 }
    expect it.shop.page(tart).int_at("components.0.batch_id") == custard
    expect it.shop.page(tart).int_at("used_in.0.batch_id") == slice
  })
}

test "a retracted batch can't be used, in a new batch or an addition" {
  with_server(() => {
    it = morning()
    expect it.shop.retract(bagel).status() == 204
    uses = [used(loaf, "07:00", jan_6), used(bagel, "07:00", jan_6)]
    for reply in [
      it.shop.baker.post("/branches/{it.shop.id}/batches", leftovers_json(bagel, uses, jan_6)),
      it.shop.add(scone, components: uses),
    ] {
      expect reply.status() == 400 and reply.text_at("field") == "components"
      expect reply.text_at("error") == "components: one was retracted"
    }

    expect it.shop.page(loaf).json_at("used_in") == "[]"
  })
}

test "of a use and its component's retraction at once, one is saved" {
  set_time_limit(120s)
  with_server(() => {
    it = morning()
    outcome = simulate(
      only: [],
      () => tasks.all(
        () => it.shop.add(loaf, components: [used(bagel, "05:35", jan_6)]).status(),
        () => it.shop.retract(bagel).status(),
      ),
    )
    expect outcome is ((204, 409) | (400, 204))
    expect it.shop.page(bagel).int_at("used_in.size") == if outcome.0 == 204 { 1 } else { 0 }
  })
}
