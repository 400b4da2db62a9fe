import json
import random { Rng }
import tasks
import server/scenarios
import server/test_db
import ./bakery {
  Pantry, Shop, with_old_rows, declare, stock_pantry, add_product, add_undeclared, batch_json,
  expect_too_far_apart, hire, jan_6, jan_7, mixed_on, open_shop, step, used, with_server,
}
import ./ledger { Town }

with scenarios

test "a branch's own baker logs a batch, and anyone can look it up" {
  with_server(() => {
    (quay, hill) = (open_shop("Quay"), open_shop("Hill"))
    (bun, flour) = (add_product("bun"), add_undeclared("flour"))
    steps = [step(quay.oven, "07:00", "07:20"), step(quay.mixer, "05:00", "05:10")]
    path = "/branches/{quay.id}/batches"
    for client in [hill.baker, quay.counter, hire("buyer")] {
      expect client.post(path, batch_json(bun, [flour], steps)).status() == 403
    }

    id = quay.bake(bun, [flour, flour], steps)
    shown = hill.counter.get("{path}/{id}")
    expect shown.json_at("ingredients") == `[{"id":1,"name":"flour","supplier":"Mill & Co"}]`
    expect shown.int_at("steps.size") == 2 and shown.int_at("steps.0.equipment_id") == quay.mixer
    expect quay.counter.get("{path}?day=2027-03-01").int_at("items.size") == 1
    expect quay.counter.get("{path}?day=2027-03-02").int_at("items.size") == 0
    expect quay.counter.get("/branches/{hill.id}/batches/{id}").status() == 404
  })
}

test "a batch with a gap or a mistake in it is refused whole" {
  with_server(() => {
    (quay, hill) = (open_shop("Quay"), open_shop("Hill"))
    (bun, flour, mixed) =
      (add_product("bun"), add_undeclared("flour"), step(quay.mixer, "05:00", "05:10"))
    for (field, body) in [
      ("product_id", batch_json(99, [flour], [mixed])),
      ("ingredient_ids", batch_json(bun, [], [mixed])),
      ("ingredient_ids", batch_json(bun, [flour, 99], [mixed])),
      ("steps", batch_json(bun, [flour], [])),
      ("steps", batch_json(bun, [flour], [mixed, step(hill.oven, "06:00", "06:10")])),
      ("steps", batch_json(bun, [flour], [mixed, step(quay.oven, "06:10", "06:00")])),
      ("steps", batch_json(bun, [flour], [mixed, step(quay.oven, "08:50", "09:30")])),
      ("day", batch_json(bun, [flour], [mixed], day: "2027-02-28")),
    ] {
      expect quay.baker.post("/branches/{quay.id}/batches", body).text_at("field") == field
    }

    ancient = batch_json(bun, [flour], [step(quay.oven, "0000-01-01T00:00:00Z", "06:00")])
    expect quay.baker.post("/branches/{quay.id}/batches", ancient).status() == 400
    all_ancient = batch_json(bun, [flour], [mixed_on(quay, "0000-01-01")], day: "0000-01-01")
    expect quay.baker.post("/branches/{quay.id}/batches", all_ancient).status() == 400
    expect test_db.rows("select id from batch").is_empty()
  })
}

test "a new batch with several mistakes is refused for them in a fixed order" {
  with_server(() => {
    (quay, hill, has) = (open_shop("Quay"), open_shop("Hill"), stock_pantry())
    backwards = step(hill.mixer, "05:10", "05:00", jan_6)
    (elsewhere, unknown) = (step(hill.mixer, "05:00", "05:10", jan_6), used(99, "05:00", jan_6))
    for (field, body) in [
      ("ingredient_ids", batch_json(99, [], [backwards], jan_6)),
      ("product_id", batch_json(99, [99], [backwards], jan_6, [unknown])),
      ("steps", batch_json(has.bun, [99], [backwards], jan_6, [unknown])),
      ("components", batch_json(has.bun, [99], [elsewhere], jan_6, [unknown])),
      ("day", batch_json(has.bun, [99], [elsewhere], "2027-01-05")),
      ("ingredient_ids", batch_json(has.bun, [99], [elsewhere], jan_6)),
      ("steps", batch_json(has.bun, [has.flour], [elsewhere], jan_6)),
    ] {
      reply = quay.baker.post("/branches/{quay.id}/batches", body)
      expect reply.status() == 400 and reply.text_at("field") == field
    }

    expect test_db.rows("select id from batch").is_empty()
  })
}

test "so is an addition" {
  with_server(() => {
    (quay, hill, has) = (open_shop("Quay"), open_shop("Hill"), stock_pantry())
    roll = quay.bake(add_product("roll"), [has.flour], [mixed_on(quay, jan_6)], jan_6)
    before = quay.page(roll).body
    for (field, ingredient, mixer) in [
      ("ingredient_ids", 99, hill.mixer),
      ("steps", has.seeds, hill.mixer),
      ("components", has.seeds, quay.mixer),
    ] {
      mixed = step(mixer, "06:00", "06:10", jan_6)
      reply = quay.add(roll, [ingredient], [mixed], [used(99, "06:00", jan_6)])
      expect reply.status() == 400 and reply.text_at("field") == field
    }

    expect quay.page(roll).body == before
  })
}

test "a day's batches are listed a page at a time, the latest first" {
  with_server(() => {
    (quay, has) = (open_shop("Quay"), stock_pantry())
    ids = [jan_6, jan_6, jan_6, jan_7].map(
      day => quay.bake(has.bun, [has.flour], [mixed_on(quay, day)], day)
    )
    path = "/branches/{quay.id}/batches?day={jan_6}&limit=2"
    first = quay.counter.get(path)
    expect first.int_at("items.size") == 2
    expect first.int_at("items.0.id") == ids[2] and first.int_at("items.1.id") == ids[1]

    last = quay.counter.get("{path}&after={first.text_at("next")}")
    expect last.int_at("items.size") == 1 and last.int_at("items.0.id") == ids[0]
    expect not last.body.contains(`"next"`)
  })
}

test "a retry doesn't log a batch twice, even if a reply is lost" {
  with_server(() => {
    quay = open_shop("Quay")
    (baker, path) = (quay.baker.with_header("idempotency-key", "k"), "/branches/{quay.id}/batches")
    body = batch_json(
      add_product("bun"),
      [add_undeclared("flour")],
      [step(quay.mixer, "05:00", "05:10")],
    )
    _ = simulate(only: [:lost_reply], () => baker.post(path, body))
    expect baker.post(path, body).status() == 201
    expect baker.get(path).int_at("items.size") == 1
  })
}

test "a step or an ingredient that's added later counts like any other" {
  with_server(() => {
    (quay, hill, has) = (open_shop("Quay"), open_shop("Hill"), stock_pantry())
    bagels = quay.bake(has.bagel, [has.flour], [step(quay.mixer, "05:00", "05:10")])
    _ = quay.bake(has.bun, [has.flour], [step(quay.oven, "07:00", "07:10")])
    expect Shop { ..quay, baker: hill.baker }.add(bagels, [has.seeds]).status() == 403
    expect hill.baker.post("/branches/{hill.id}/batches/{bagels}/additions", "\{}").status() == 404
    expect quay.add(bagels, steps: [step(hill.oven, "06:00", "06:30")]).text_at("field") == "steps"

    expect quay.add(bagels, [has.flour, has.seeds]).status() == 204
    expect quay.sorted() == "bagel | - | bun"
    expect quay.add(bagels, steps: [step(quay.oven, "06:00", "06:30")]).status() == 204
    expect quay.sorted() == "bagel | bun | -"
  })
}

test "a step on another day brings in that day's declarations" {
  with_server(() => {
    (quay, has) = (open_shop("Quay"), stock_pantry())
    declare(has.flour, ["milk"], from: "2027-02-27", drops: true)
    declare(has.flour, [], from: "2027-02-28", drops: true)
    declare(has.flour, ["eggs"], from: "2027-03-01")
    id = quay.bake(
      has.bun,
      [has.flour],
      [step(quay.mixer, "2027-02-28T18:00:00Z", "2027-02-28T18:10:00Z")],
      day: "2027-02-28",
    )
    expect quay.sorted("avoid=milk&avoid=eggs&day=2027-02-28") == "- | - | bun"

    steps = [
      step(quay.mixer, "2027-02-27T18:00:00Z", "2027-02-27T18:10:00Z"),
      step(quay.oven, "06:00", "06:30"),
    ]
    _ = quay.add(id, steps: steps)
    expect quay.sorted("avoid=milk&day=2027-02-28") == "bun | - | -"
    expect quay.sorted("avoid=eggs&day=2027-02-28") == "bun | - | -"
  })
}

// Buns are mixed on 5 January for sale on the 6th, and glazed by hand, with no step.
fn glaze_buns(shop: Shop, has: Pantry, eggs_from: Str, is_added_later: Bool) -> Int {
  glaze = add_undeclared("glaze")
  declare(glaze, [], from: "2026-01-01")
  declare(glaze, ["eggs"], from: eggs_from)
  mixed = step(shop.mixer, "2027-01-05T05:00:00Z", "2027-01-05T05:10:00Z")
  if not is_added_later {
    return shop.bake(has.bun, [has.flour, glaze], [mixed], "2027-01-06")
  }

  id = shop.bake(has.bun, [has.flour], [mixed], "2027-01-06")
  expect shop.add(id, [glaze]).status() == 204
  id
}

test "a glaze counts for what it declares on the day of sale, however it was logged" {
  with_server(() => {
    (quay, hill, has) = (open_shop("Quay"), open_shop("Hill"), stock_pantry())
    _ = glaze_buns(quay, has, eggs_from: "2027-01-06", is_added_later: each(true, false))
    question = "avoid=eggs&day=2027-01-06"
    expect quay.sorted(question) == "bun | - | -"
    expect quay.search(question).text_at("contains.0.batches.0.warnings.0.ingredient.name")
      == "glaze"
    expect hill.counter.get("/branches/{hill.id}/alternatives?{question}").json_at("branches")
      == "[]"
  })
}

test "a glaze doesn't count for what it declares after the day of sale" {
  with_server(() => {
    (quay, has) = (open_shop("Quay"), stock_pantry())
    _ = glaze_buns(quay, has, eggs_from: "2027-01-07", is_added_later: each(true, false))
    expect quay.sorted("avoid=eggs&day=2027-01-06") == "- | - | bun"
  })
}

test "what's declared by a batch's day of sale is left on the equipment at its earlier steps" {
  with_server(() => {
    (quay, has) = (open_shop("Quay"), stock_pantry())
    buns = glaze_buns(quay, has, eggs_from: "2027-01-06", is_added_later: true)
    mixed = step(quay.mixer, "2027-01-05T05:30:00Z", "2027-01-05T05:40:00Z")
    _ = quay.bake(add_product("roll"), [has.flour], [mixed], day: "2027-01-05")
    question = "avoid=eggs&day=2027-01-05"
    expect quay.sorted(question) == "- | roll | -"
    via = "possibly_exposed.0.batches.0.warnings.0.via"
    expect quay.search(question).int_at("{via}.earlier_batch.id") == buns

    expect quay.clean(quay.mixer, "2027-01-05T05:20:00Z").status() == 201
    expect quay.sorted(question) == "- | - | roll"
  })
}

test "a withdrawn batch isn't offered anywhere, but its residue stays" {
  with_server(() => {
    (quay, hill, has) = (open_shop("Quay"), open_shop("Hill"), stock_pantry())
    bagels = quay.bake(has.bagel, [has.seeds], [step(quay.mixer, "05:00", "05:10")])
    _ = quay.bake(has.bun, [has.flour], [step(quay.mixer, "06:00", "06:10")])
    (path, withdrawn) = ("/branches/{quay.id}/batches/{bagels}/status", `{"status":"withdrawn"}`)
    for client in [hill.counter, hill.baker, hire("buyer")] {
      expect client.put(path, withdrawn).status() == 403
    }

    expect hill.counter.put("/branches/{hill.id}/batches/{bagels}/status", withdrawn).status()
      == 404
    expect quay.counter.put(path, withdrawn).status() == 204
    expect quay.sorted() == "- | bun | -"
    elsewhere = "/branches/{hill.id}/alternatives?avoid=gluten&product_id={has.bagel}"
    expect hill.counter.get(elsewhere).int_at("branches.size") == 0

    expect quay.baker.put(path, `{"status":"on_sale"}`).status() == 204
    expect hill.counter.get(elsewhere).int_at("branches.size") == 1
  })
}

test "a batch may be logged with any status, and only one that's on sale is listed or offered" {
  with_server(() => {
    (quay, hill, has) = (open_shop("Quay"), open_shop("Hill"), stock_pantry())
    (path, status) = ("/branches/{quay.id}/batches", each("kitchen", "withdrawn", "on_sale"))
    body = json.object()
      .put("product_id", has.bagel)
      .put("day", "2027-03-01")
      .put("status", status)
      .put("ingredient_ids", [has.seeds])
      .put("steps", [step(quay.mixer, "05:00", "05:10")])
    id = quay.baker.post(path, body.finish()).int_at("id")
    _ = quay.bake(has.bun, [has.flour], [step(quay.mixer, "06:00", "06:10")])
    elsewhere = "/branches/{hill.id}/alternatives?avoid=gluten"
    expect quay.counter.get("{path}/{id}").text_at("batch.status") == status
    expect quay.sorted() == if status == "on_sale" { "bagel | bun | -" } else { "- | bun | -" }
    expect hill.counter.get(elsewhere).contains("bagel") == (status == "on_sale")

    expect quay.counter.put("{path}/{id}/status", `{"status":"kitchen"}`).status() == 204
    expect quay.sorted() == "- | bun | -" and not hill.counter.get(elsewhere).contains("bagel")
  })
}

test "whatever fails, a batch is saved with its ingredients and steps, or not at all" {
  set_time_limit(5m)
  with_server(() => {
    (quay, has) = (open_shop("Quay"), stock_pantry())
    body = batch_json(has.bagel, [has.flour, has.seeds], [step(quay.mixer, "05:00", "05:10")])
    reply = simulate(() => quay.baker.post("/branches/{quay.id}/batches", body))
    batches = test_db.rows("select id from batch").size
    expect batches == 1 or (batches == 0 and reply.end is not :status(201))
    expect test_db.rows("select batch_id from batch_ingredient").size == batches * 2
    expect test_db.rows("select batch_id from step").size == batches
  })
}

test "a step that spans the clocks going back past midnight is on both days" {
  with_server(() => {
    // At 02:31 UTC, the clocks there went from 00:01 on the 7th to 23:01 on the 6th.
    (shop, has) = (open_shop("Water Street", "America/St_Johns"), stock_pantry())
    mixed = step(shop.mixer, "2010-11-07T02:30:30Z", "2010-11-07T02:40:00Z")
    _ = shop.bake(has.bun, [has.flour], [mixed], day: "2010-11-07")
    for table in [
      test_db.rows("select first_day, last_day from batch"),
      test_db.rows("select first_day, last_day from step"),
    ] {
      expect table == [["2010-11-06", "2010-11-07"]]
    }
  })
}

// ## Dates that are too far apart

test "a batch is refused if its dates are more than 180 days apart" {
  with_server(() => {
    (quay, has) = (open_shop("Quay"), stock_pantry())
    (path, mixed) = ("/branches/{quay.id}/batches", mixed_on(quay, "2027-01-06"))
    _ = quay.bake(has.bagel, [has.seeds], [mixed], day: "2027-07-05")

    all_year = step(quay.mixer, "2026-01-06T05:00:00Z", "2027-01-06T05:10:00Z")
    backwards = step(quay.mixer, "2027-01-06T05:00:00Z", "2026-01-06T05:10:00Z")
    for (sent, day, earliest, latest) in [
      (mixed, "2027-07-06", "2027-01-06", "2027-07-06"),
      (mixed, "2072-01-06", "2027-01-06", "2072-01-06"),
      (mixed_on(quay, "2026-01-06"), "2027-01-06", "2026-01-06", "2027-01-06"),
      (all_year, "2027-01-06", "2026-01-06", "2027-01-06"),
      // These break another rule too, but it's the dates that show the slip.
      (mixed, "2026-01-06", "2026-01-06", "2027-01-06"),
      (backwards, "2027-01-06", "2026-01-06", "2027-01-06"),
      (mixed_on(quay, "9999-12-31"), "2027-01-06", "2027-01-06", "9999-12-31"),
    ] {
      reply = quay.baker.post(path, batch_json(has.bagel, [has.seeds], [sent], day))
      expect_too_far_apart(reply, earliest, latest)
    }

    expect quay.baker.get(path).int_at("items.size") == 1
  })
}

test "added steps are checked with the whole batch, by the branch's clock" {
  with_server(() => {
    (quay, has) = (open_shop("Quay"), stock_pantry())
    id = quay.bake(has.bun, [has.flour], [mixed_on(quay, "2027-01-06")], day: "2027-01-06")
    before = quay.page(id).body

    too_early = step(quay.mixer, "2026-07-09T22:30:00Z", "2026-07-09T22:40:00Z")
    reply = quay.add(id, [has.seeds], [too_early])
    expect_too_far_apart(reply, "2026-07-09", "2027-01-06")
    expect quay.page(id).body == before

    next_day = step(quay.mixer, "2026-07-09T23:30:00Z", "2026-07-09T23:40:00Z")
    expect quay.add(id, [has.seeds], [next_day]).status() == 204
    after = quay.page(id)
    expect after.int_at("ingredients.size") == 2 and after.int_at("steps.size") == 2
  })
}

test "of two additions at once that are too far apart together, one is saved" {
  with_server(() => {
    (quay, has) = (open_shop("Quay"), stock_pantry())
    id = quay.bake(has.bun, [has.flour], [mixed_on(quay, "2026-10-01")], day: "2026-10-01")
    (a, b) = simulate(
      only: [],
      () => tasks.all(
        () => quay.add(id, steps: [mixed_on(quay, "2026-06-01")]).status(),
        () => quay.add(id, steps: [mixed_on(quay, "2027-02-01")]).status(),
      ),
    )
    expect min(a, b) == 204 and max(a, b) == 400
    expect test_db.rows("select id from step").size == 2
  })
}

test "an added step can't end before it starts, or in the future" {
  with_server(() => {
    (quay, has) = (open_shop("Quay"), stock_pantry())
    id = quay.bake(has.bun, [has.flour], [step(quay.mixer, "05:00", "05:10")])
    for wrong in [step(quay.oven, "06:10", "06:00"), step(quay.oven, "08:50", "09:30")] {
      reply = quay.add(id, steps: [wrong])
      expect reply.status() == 400 and reply.text_at("field") == "steps"
    }
  })
}

test "a batch that was saved with a mistyped year still counts, and takes ingredients but no steps" {
  saved: Sql = """
    insert into branch (name, time_zone) values ('Quay', 'Europe/London');
    insert into equipment (branch_id, name) values (1, 'mixer'), (1, 'oven');
    insert into product (name) values ('bun');
    insert into ingredient (name, supplier) values ('flour', 'Mill & Co');
    with bun as (
      insert into batch (branch_id, product_id, day, first_day, last_day, logged_by)
      values (1, 1, '2027-01-06', '2026-01-06', '2026-01-06', 1)
    ), flour as (insert into batch_ingredient values (1, 1, 1))
    insert into step (branch_id, batch_id, equipment_id, started_at, ended_at, first_day, last_day)
    values (1, 1, 1, '2026-01-06T05:00Z', '2026-01-06T05:10Z', '2026-01-06', '2026-01-06')
    """
  with_old_rows([saved], () => {
    quay = Shop { id: 1, baker: hire("baker", 1), counter: hire("counter", 1), mixer: 1, oven: 2 }
    seeds = add_undeclared("sesame seeds")
    declare(1, ["gluten"], from: "2026-01-01")
    declare(seeds, ["sesame"], from: "2026-01-01")
    expect quay.counter.get("/branches/1/batches?day=2027-01-06").int_at("items.size") == 1
    expect quay.sorted("avoid=sesame&day=2027-01-06") == "- | - | bun"

    expect quay.add(1, [seeds]).status() == 204
    expect quay.sorted("avoid=sesame&day=2027-01-06") == "bun | - | -"
    for day in ["2026-01-06", "2027-01-06"] {
      reply = quay.add(1, steps: [mixed_on(quay, day)])
      expect_too_far_apart(reply, "2026-01-06", "2027-01-06")
    }

    other = quay.bake(1, [1], [mixed_on(quay, "2027-01-06")], day: "2027-01-06")
    for (batch, component) in [(1, other), (other, 1)] {
      reply = quay.add(batch, components: [used(component, "2027-01-06T06:00:00Z")])
      expect_too_far_apart(reply, "2026-01-06", "2027-01-06", "components")
    }

    expect quay.counter.put("/branches/1/batches/1/status", `{"status":"withdrawn"}`).status()
      == 204
    expect quay.retract(1).status() == 204
  })
}

// Days and hours are counted from the start of 2026-06-01, by UTC.
fn after_hours(hours: Int) -> Moment {
  (time.parse("2026-06-01T00:00:00Z") else panic("it's a time")) + 1h * hours
}

fn date_text(day: Int) -> Text { "{time.date(after_hours(day * 24))}" }

// Pairs of these are often just within the limit, or just past it.
fn an_hour(edit rng: Rng) -> Int { [1, 2, 90, 181, 182][rng.below(5)] * 24 + rng.below(24) }

test "steps are saved exactly if all of their batch's dates are then within 180 days" {
  with_server(() => {
    town = each(Town.ginza, Town.waikiki)  // Their clocks don't change in summer.
    (shop, has) = (open_shop(town.name, town.time_zone), stock_pantry())
    var rng = random.new(u64(town.id())), spans = List<Int>(), steps_saved = 0
    for _ in 0..60 {
      var dates = List<Int>(), id: Int? = none
      for _ in 0..4 {
        hours = List.filled_by(2 + 2 * rng.below(2), _ => an_hour(edit rng)).sorted()
        steps = hours.chunks(2).map(pair => {
          step(shop.mixer, time.format(after_hours(pair[0])), time.format(after_hours(pair[1])))
        })

        days = hours.map(hour => (hour + town.hours_ahead) / 24)
        if id is none { dates = [max(an_hour(edit rng) / 24, days[0])] }
        path = "/branches/{shop.id}/batches"
        reply = match id {
          some(batch) => shop.add(batch, steps: steps)
          none =>
            shop.baker.post(path, batch_json(has.bun, [has.flour], steps, date_text(dates[0])))
        }

        all = (dates + days).sorted()
        (earliest, latest) = (all[0], all[all.size - 1])
        spans.push(latest - earliest)
        if latest - earliest > 180 {
          expect_too_far_apart(reply, date_text(earliest), date_text(latest))
          continue
        }

        expect reply.status() == if id is none { 201 } else { 204 }
        if id is none { id = reply.int_at("id") }
        dates = all
        steps_saved += steps.size
      }
    }

    expect test_db.rows("select id from step").size == steps_saved
    expect spans.count(it => it == 180) >= 20 and spans.count(it => it == 181) >= 20
  })
}
