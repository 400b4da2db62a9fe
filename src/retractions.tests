// A bagel is logged on the mixer, ahead of a roll that then shares the tray with a scone. A loaf is
// in the bowl.
import tasks
import server/scenarios
import ./bakery { Shop, Step, add_product, admin, hire, open_shop, stock, with_server }

with scenarios

const day: Str = "2027-01-06"

fn on(equipment: Int, from: Str, until: Str) -> Step {
  bakery.step(equipment, "{day}T{from}:00Z", "{day}T{until}:00Z")
}

// The batches are numbered 1 to 4, and so are their products.
const bagel = 1
const roll = 2
const scone = 3
const loaf = 4

data Morning { shop: Shop, hill: Shop, flour: Int, milk: Int, seeds: Int, tray: Int, bowl: Int }

fn morning() -> Morning {
  shop = open_shop("Quay")
  (tray, bowl) = (shop.buy("tray"), shop.buy("bowl"))
  (flour, milk, seeds) = (stock("flour", "gluten"), stock("milk", "milk"), stock("seeds", "sesame"))
  ids = [
    shop.bake(add_product("bagel"), [seeds], [on(shop.mixer, "05:00", "05:10")], day),
    shop.bake(
      add_product("roll"),
      [flour],
      [on(shop.mixer, "05:30", "05:40"), on(tray, "06:00", "06:10")],
      day,
    ),
    shop.bake(add_product("scone"), [flour], [on(tray, "06:30", "06:40")], day),
    shop.bake(add_product("loaf"), [flour], [on(bowl, "05:30", "05:40")], day),
  ]
  expect ids == [bagel, roll, scone, loaf]
  Morning { shop, hill: open_shop("Hill"), flour, milk, seeds, tray, bowl }
}

fn Morning.sorted(self, allergen: Str = "sesame") -> Text {
  @shop.sorted("avoid={allergen}&day={day}")
}

fn Morning.path(self, batch: Int) -> Text { "/branches/{@shop.id}/batches/{batch}" }

// ## The log

test "a retracted batch keeps all that it said, names who was first to retract it, and is final" {
  with_server(() => {
    it = morning()
    before = it.shop.page(roll)
    baker_id = before.int_at("batch.logged_by")
    expect not before.contains("retracted_by")
    expect it.shop.retract(roll).status() == 204
    expect admin().post("{it.path(roll)}/retract", "").status() == 204

    page = it.shop.page(roll)
    expect page.text_at("ingredients.0.name") == "flour" and page.int_at("steps.size") == 2
    expect page.int_at("batch.retracted_by") == baker_id
    expect page.body.replace(",\"retracted_by\":{baker_id}", "") == before.body
    list = it.shop.counter.get("/branches/{it.shop.id}/batches{each("", "?day=2027-01-06")}")
    expect list.int_at("items.size") == 4 and list.json_at("items.2") == page.json_at("batch")
    expect list.body.count("retracted_by") == 1

    for reply in [
      it.shop.add(roll, [it.milk]),
      it.shop.add(roll, steps: [on(it.bowl, "07:00", "07:10")]),
      it.shop.add(roll, components: [bakery.used(loaf, "{day}T07:00:00Z")]),
      it.shop.baker.put("{it.path(roll)}/status", `{"status":"withdrawn"}`),
      it.shop.counter.put("{it.path(roll)}/status", `{"status":"on_sale"}`),
    ] {
      expect reply.status() == 409 and reply.text_at("code") == "retracted"
    }

    expect it.shop.page(roll).body == page.body
  })
}

test "only a branch's own bakers, or a manager, retract its batches" {
  with_server(() => {
    it = morning()
    for client in [it.shop.counter, hire("buyer"), it.hill.baker] {
      expect client.post("{it.path(bagel)}/retract", "").status() == 403
    }

    expect it.hill.retract(bagel).status() == 404 and it.shop.retract(99).status() == 404
    expect it.sorted() == "bagel | roll scone | loaf"

    expect admin().post("{it.path(bagel)}/retract", "").status() == 204
    expect it.shop.page(bagel).int_at("batch.retracted_by") == 1
    expect it.hill.retract(bagel).status() == 404
  })
}

test "what's sent as a batch is retracted is either saved first, or refused" {
  set_time_limit(120s)
  with_server(() => {
    it = morning()
    (by_baker, by_manager, added, set) = simulate(
      only: [],
      () => tasks.all(
        () => it.shop.retract(roll).status(),
        () => admin().post("{it.path(roll)}/retract", "").status(),
        () => it.shop.add(roll, [it.milk]).status(),
        () => it.shop.counter.put("{it.path(roll)}/status", `{"status":"kitchen"}`).status(),
      ),
    )
    page = it.shop.page(roll)
    expect by_baker == 204 and by_manager == 204 and page.contains("retracted_by")
    expect (added, page.int_at("ingredients.size")) is ((204, 2) | (409, 1))
    expect (set, page.text_at("batch.status")) is ((204, "kitchen") | (409, "on_sale"))
  })
}
