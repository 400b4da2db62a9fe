// A batch that's put on sale again on a later day, with nothing of its own.
import server/scenarios { Reply }
import server/test_db
import ./bakery {
  Shop, Use, batch_json, jan_6, jan_7, leftovers_json, mixed_on, open_shop, step, stock_pantry,
  used, with_server,
}
import ./business { open_business }
import ./hazards { Allergen }
import ./ledger { january, time_for }
import ./model { minute }
import ./replies { ShownBatch, batch_in }

with scenarios

fn Shop.log_again(self, components: [Use], sold_on: Str = jan_7) -> Reply {
  @baker.post("/branches/{@id}/batches", leftovers_json(1, components, sold_on))
}

fn is_too_early(reply: Reply, earliest: Str) -> Bool {
  reply.status() == 400
    and reply.text_at("field") == "components"
    and reply.text_at("error").contains(earliest)
}

test "leftovers can't be taken before their batch's last step ended" {
  with_server(() => {
    (quay, has) = (open_shop("Quay"), stock_pantry())
    slicer = quay.buy("slicer")
    bagel = quay.bake(has.bagel, [has.seeds], [step(slicer, "08:00", "08:10", jan_6)], jan_6)
    steps = [step(quay.mixer, "05:00", "05:10", jan_6), step(slicer, "09:00", "09:10", jan_6)]
    buns = quay.bake(has.bun, [has.flour], steps, jan_6)
    for time in ["07:00", "09:09", "04:00"] {
      expect is_too_early(quay.log_again([used(buns, time, jan_6)]), "{jan_6}T09:10:00")
    }

    expect test_db.rows("select id from batch").size == 2
    expect quay.log_again([used(buns, "09:10", jan_6)]).status() == 201
    expect quay.sorted("avoid=sesame&day={jan_7}") == "- | bun | -"
    via = "possibly_exposed.0.batches.0.warnings.0.via"
    expect quay.search("avoid=sesame&day={jan_7}").int_at("{via}.source_batch.id") == bagel

    // Some that are set aside for the same day aren't leftovers.
    unsliced = quay.log_again([used(buns, "07:00", jan_6)], sold_on: jan_6).int_at("id")
    reply = quay.search("avoid=sesame&day={jan_6}")
    expect reply.int_at("possibly_exposed.0.batches.1.id") == unsliced
    expect reply.text_at("possibly_exposed.0.batches.1.verdict") == "no_recorded_contact"
  })
}

test "nor before it took its own last component" {
  with_server(() => {
    (quay, has) = (open_shop("Quay"), stock_pantry())
    glaze =
      quay.bake(has.loaf, [has.seeds], [step(quay.buy("pan"), "06:00", "06:10", jan_6)], jan_6)
    quay.set_status(glaze, "kitchen")
    mixed = step(quay.mixer, "05:00", "05:10", jan_6)
    buns = quay.bake(has.bun, [has.flour], [mixed], jan_6, [used(glaze, "10:00", jan_6)])
    expect is_too_early(quay.log_again([used(buns, "09:30", jan_6)]), "{jan_6}T10:00:00")
    expect quay.log_again([used(buns, "10:00", jan_6)]).status() == 201
    expect quay.sorted("avoid=sesame&day={jan_7}") == "bun | - | -"
  })
}

test "only a new batch with nothing of its own is checked, and only against earlier days' batches" {
  with_server(() => {
    (quay, has) = (open_shop("Quay"), stock_pantry())
    baked = step(quay.oven, "05:00", "06:00", jan_6)
    (old_buns, new_buns) = (
      quay.bake(has.bun, [has.flour], [baked], jan_6),
      quay.bake(has.bun, [has.flour], [baked], jan_7),
    )
    (early, late) = (used(old_buns, "05:30", jan_6), used(old_buns, "06:00", jan_6))
    expect is_too_early(
      quay.log_again([late, used(new_buns, "06:00", jan_6), early]),
      "{jan_6}T06:00:00",
    )
    leftovers = quay.log_again([late, used(new_buns, "05:30", jan_6)]).int_at("id")
    expect quay.add(leftovers, components: [early]).status() == 204

    for body in [
      batch_json(has.bun, [has.flour], [], jan_7, [early]),
      batch_json(has.bun, [], [step(quay.mixer, "07:00", "07:10", jan_6)], jan_7, [early]),
    ] {
      expect quay.baker.post("/branches/{quay.id}/batches", body).status() == 201
    }

    empty_lists = batch_json(has.bun, [], [], jan_7, [early])
    expect is_too_early(quay.baker.post("/branches/{quay.id}/batches", empty_lists), "T06:00:00")
  })
}

test "a retracted batch has no leftovers, and is refused as any component would be" {
  with_server(() => {
    (quay, has) = (open_shop("Quay"), stock_pantry())
    buns = quay.bake(has.bun, [has.flour], [mixed_on(quay, jan_6)], jan_6)
    expect quay.retract(buns).status() == 204
    for (time, error) in [
      ("05:05", "components: one was retracted"),
      ("04:00", "components: one is used before it was started"),
    ] {
      reply = quay.log_again([used(buns, time, jan_6)])
      expect reply.status() == 400 and reply.text_at("error") == error
    }
  })
}

test "leftovers of leftovers can't be taken before the first were" {
  with_server(() => {
    (tokyo, has, jan_5) = (open_shop("Ginza", "Asia/Tokyo"), stock_pantry(), "2027-01-05")
    bagel = tokyo.bake(has.bagel, [has.seeds], [mixed_on(tokyo, jan_5)], jan_5)
    first = tokyo.log_again([used(bagel, "07:00", jan_6)], sold_on: jan_6).int_at("id")
    expect is_too_early(tokyo.log_again([used(first, "06:59", jan_6)]), "2027-01-06T07:00:00.000Z")

    second = tokyo.log_again([used(first, "07:00", jan_6)])
    expect second.status() == 201
    shown = batch_in(tokyo.search("avoid=sesame&day={jan_7}"), second.int_at("id"))
    expect shown.verdict == "contains" and shown.warnings.size == 1
    component = shown.warnings[0].component
    expect component?.batch.id == first and component?.source_batch.id == bagel
  })
}

fn Shop.shown(self, batch_id: Int, sold_on: Str) -> ShownBatch {
  avoided = business.allergens.map(it => "&avoid={it.name}").join("")
  batch_in(@search("day={sold_on}{avoided}"), batch_id)
}

fn hazards_of(batch: ShownBatch) -> Set<(Text, Allergen?)> {
  Set.of(batch.warnings.map(it => (it.reason, it.allergen)))
}

test "however early they're logged as taken, leftovers get every warning that their batch had" {
  set_time_limit(120s)
  with_server(() => {
    var firm = open_business(u64(each(0..3))), warned = 0
    for _ in 0..100 { firm.change_something() }
    for batch in firm.ledger.baked.filter(it => it.status == "on_sale" and not it.is_retracted) {
      shop = firm.shops[Int(batch.town)]
      had = shop.shown(batch.id, january(batch.day))
      var refusals = List<Reply>()
      for n in 0..20 {
        time = time_for(minute(n))
        reply = shop.log_again([used(batch.id, time)], sold_on: january(28))
        if reply.status() != 201 {
          refusals.push(reply)
          continue
        }

        got = shop.shown(reply.int_at("id"), january(28))
        expect hazards_of(got).has_all(hazards_of(had))
        expect got.verdict == "contains" or had.verdict != "contains"
        expect refusals.all(it => is_too_early(it, time))
        break
      }

      expect refusals.size < 20
      if not had.warnings.is_empty() { warned += 1 }
    }

    expect warned >= 10
  })
}
