// A batch that's put on sale again on a later day, with nothing of its own.
import json { Json }
import server/scenarios { Reply }
import server/test_db
import ./bakery {
  Shop, Step, Use, batch_json, leftovers_json, open_shop, stock_pantry, with_server,
}
import ./business { open_business }
import ./ledger { january, time_for }
import ./model { minute }

with scenarios

const day: Str = "2027-01-06"
const next_day: Str = "2027-01-07"

fn on(equipment: Int, from: Str, until: Str) -> Step {
  bakery.step(equipment, "{day}T{from}:00Z", "{day}T{until}:00Z")
}

fn used(batch: Int, time: Str) -> Use { bakery.used(batch, "{day}T{time}:00Z") }

fn Shop.log_again(self, components: [Use], sold_on: Str = next_day) -> Reply {
  @baker.post("/branches/{@id}/batches", leftovers_json(1, components, sold_on))
}

fn is_too_early(reply: Reply, earliest: Str) -> Bool {
  reply.status() == 400
    and reply.text_at("field") == "components"
    and reply.text_at("error").contains(earliest)
}

test "leftovers can't be taken before their batch's last step ended" {
  with_server(() => {
    (quay, has) = (open_shop("Quay"), stock_pantry())
    slicer = quay.buy("slicer")
    bagel = quay.bake(has.bagel, [has.seeds], [on(slicer, "08:00", "08:10")], day)
    steps = [on(quay.mixer, "05:00", "05:10"), on(slicer, "09:00", "09:10")]
    buns = quay.bake(has.bun, [has.flour], steps, day)
    for time in ["07:00", "09:09", "04:00"] {
      expect is_too_early(quay.log_again([used(buns, time)]), "{day}T09:10:00")
    }

    expect test_db.rows("select id from batch").size == 2
    expect quay.log_again([used(buns, "09:10")]).status() == 201
    expect quay.sorted("avoid=sesame&day={next_day}") == "- | bun | -"
    via = "possibly_exposed.0.batches.0.warnings.0.via"
    expect quay.search("avoid=sesame&day={next_day}").int_at("{via}.source_batch.id") == bagel

    // Some that are set aside for the same day aren't leftovers.
    unsliced = quay.log_again([used(buns, "07:00")], sold_on: day).int_at("id")
    reply = quay.search("avoid=sesame&day={day}")
    expect reply.int_at("possibly_exposed.0.batches.1.id") == unsliced
    expect reply.text_at("possibly_exposed.0.batches.1.verdict") == "no_recorded_contact"
  })
}

test "nor before it took its own last component" {
  with_server(() => {
    (quay, has) = (open_shop("Quay"), stock_pantry())
    glaze = quay.bake(has.loaf, [has.seeds], [on(quay.buy("pan"), "06:00", "06:10")], day)
    quay.set_status(glaze, "kitchen")
    mixed = on(quay.mixer, "05:00", "05:10")
    buns = quay.bake(has.bun, [has.flour], [mixed], day, [used(glaze, "10:00")])
    expect is_too_early(quay.log_again([used(buns, "09:30")]), "{day}T10:00:00")
    expect quay.log_again([used(buns, "10:00")]).status() == 201
    expect quay.sorted("avoid=sesame&day={next_day}") == "bun | - | -"
  })
}

test "only a new batch with nothing of its own is checked, and only against earlier days' batches" {
  with_server(() => {
    (quay, has) = (open_shop("Quay"), stock_pantry())
    baked = on(quay.oven, "05:00", "06:00")
    (old_buns, new_buns) = (
      quay.bake(has.bun, [has.flour], [baked], day),
      quay.bake(has.bun, [has.flour], [baked], next_day),
    )
    (early, late) = (used(old_buns, "05:30"), used(old_buns, "06:00"))
    expect is_too_early(quay.log_again([late, used(new_buns, "06:00"), early]), "{day}T06:00:00")
    leftovers = quay.log_again([late, used(new_buns, "05:30")]).int_at("id")
    expect quay.add(leftovers, components: [early]).status() == 204

    for body in [
      batch_json(has.bun, [has.flour], [], next_day, [early]),
      batch_json(has.bun, [], [on(quay.mixer, "07:00", "07:10")], next_day, [early]),
    ] {
      expect quay.baker.post("/branches/{quay.id}/batches", body).status() == 201
    }

    empty_lists = batch_json(has.bun, [], [], next_day, [early])
    expect is_too_early(quay.baker.post("/branches/{quay.id}/batches", empty_lists), "T06:00:00")
  })
}

data Cause { reason: Text, allergen: Text? }
data ShownBatch { id: Int, verdict: Text, warnings: List<Cause> }
data ShownProduct is Json { batches: List<ShownBatch> }

fn Shop.shown(self, batch_id: Int, sold_on: Str) -> ShownBatch {
  reply = @search("day={sold_on}" + business.allergens.map(it => "&avoid={it.name}").join(""))
  ["contains", "possibly_exposed", "no_recorded_contact"]
      .flat_map(group => json.decode<List<ShownProduct>>(reply.json_at(group)))
      .flat_map(product => product.batches)
      .first_where(batch => batch.id == batch_id)
    else panic("it's on sale")
}

test "however early they're logged as taken, leftovers get every warning that their batch had" {
  set_time_limit(120s)
  with_server(() => {
    var firm = open_business(u64(each(0..3))), warned = 0
    for _ in 0..100 { firm.change_something() }
    for batch in firm.ledger.baked.filter(it => it.status == "on_sale" and not it.is_retracted) {
      shop = firm.shops[Int(batch.town)]
      had = shop.shown(batch.id, january(batch.day))
      var refusals = List<Reply>()
      for n in 0..20 {
        time = time_for(minute(n))
        reply = shop.log_again([bakery.used(batch.id, time)], sold_on: january(28))
        if reply.status() != 201 {
          refusals.push(reply)
          continue
        }

        got = shop.shown(reply.int_at("id"), january(28))
        expect had.warnings.all(it => got.warnings.has(it))
        expect got.verdict == "contains" or had.verdict != "contains"
        expect refusals.all(it => is_too_early(it, time))
        break
      }

      expect refusals.size < 20
      if not had.warnings.is_empty() { warned += 1 }
    }

    expect warned >= 10
  })
}
