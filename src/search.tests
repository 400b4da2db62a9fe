import tasks
import server/scenarios { anonymous, checkpoint, move_clock }
import ./bakery {
  add_product, add_undeclared, admin, declaration_json, declare, jan_6, mixed_on, open_shop, step,
  stock_pantry, used, with_server,
}
import ./replies { batch_in }

with scenarios

test "the same bun differs between two branches, by the order of work" {
  with_server(() => {
    (quay, hill, has) = (open_shop("Quay"), open_shop("Hill"), stock_pantry())
    bagels = quay.bake(has.bagel, [has.flour, has.seeds], [step(quay.mixer, "05:00", "05:10")])
    _ = quay.bake(has.bun, [has.flour], [step(quay.mixer, "06:00", "06:10")])
    _ = hill.bake(has.bagel, [has.flour, has.seeds], [step(hill.mixer, "06:00", "06:10")])
    _ = hill.bake(has.bun, [has.flour], [step(hill.mixer, "05:00", "05:10")])
    expect quay.sorted() == "bagel | bun | -" and hill.sorted() == "bagel | - | bun"
    expect quay.sorted("avoid=milk") == "- | - | bagel bun"
    expect quay.sorted("avoid=milk&avoid=gluten") == "bagel bun | - | -"

    reply = quay.search()
    expect reply.text_at("contains.0.batches.0.warnings.0.message")
      == "Made with seeds from Mill & Co, which contains sesame."
    warning = "possibly_exposed.0.batches.0.warnings.0"
    expect reply.int_at("{warning}.via.earlier_batch.id") == bagels
    expect reply.text_at("{warning}.message")
      == "Shared the mixer with batch 1 (bagel), made with seeds from Mill & Co, which contains sesame."
  })
}

test "last year's sesame stays until a full cleaning is logged, and returns if that's retracted" {
  with_server(() => {
    (quay, has) = (open_shop("Quay"), stock_pantry())
    last_year = step(quay.mixer, "2026-03-01T05:00:00Z", "2026-03-01T05:10:00Z")
    _ = quay.bake(has.bagel, [has.seeds], [last_year], day: "2026-03-01")
    _ = quay.bake(has.bun, [has.flour], [step(quay.mixer, "06:00", "06:10")])
    _ = (quay.clean(quay.mixer, "05:00", "partial"), quay.clean(quay.oven, "05:00"))
    expect quay.sorted() == "- | bun | -"

    id = quay.clean(quay.mixer, "2026-06-01T12:00:00Z").int_at("id")
    expect quay.sorted() == "- | - | bun"
    _ = quay.baker.post("/branches/{quay.id}/cleanings/{id}/retract", "")
    expect quay.sorted() == "- | bun | -"
  })
}

test "a second-hand warning names both batches" {
  with_server(() => {
    (quay, has) = (open_shop("Quay"), stock_pantry())
    _ = quay.bake(has.bagel, [has.seeds], [step(quay.mixer, "05:00", "05:10")])
    _ = quay.bake(
      has.loaf,
      [has.flour],
      [step(quay.mixer, "05:20", "05:30"), step(quay.oven, "06:00", "06:30")],
    )
    _ = quay.bake(has.bun, [has.flour], [step(quay.oven, "07:00", "07:10")])
    expect quay.search().text_at("possibly_exposed.0.batches.0.warnings.0.message")
      == "Shared the oven with batch 2 (loaf), which was exposed to batch 1 (bagel), "
        + "made with seeds from Mill & Co, which contains sesame."
  })
}

test "a batch is unsuitable until its ingredient is declared, and follows corrections" {
  with_server(() => {
    (quay, has, glaze) = (open_shop("Quay"), stock_pantry(), add_undeclared("glaze"))
    _ = quay.bake(has.bun, [has.flour, glaze], [step(quay.mixer, "06:00", "06:10")])
    expect quay.search().text_at("possibly_exposed.0.batches.0.warnings.0.message")
      == "Made with glaze from Mill & Co, which has no declaration."
    declare(glaze, [], from: "2027-03-02")
    expect quay.sorted() == "- | bun | -"
    declare(glaze, [], from: "2027-03-01", backdated: true)
    expect quay.sorted() == "- | - | bun"
    declare(glaze, ["sesame"], from: "2027-03-01", backdated: true)
    expect quay.sorted() == "bun | - | -"
  })
}

test "a product goes with its worst batch, and each batch keeps its own verdict" {
  with_server(() => {
    (quay, has) = (open_shop("Quay"), stock_pantry())
    _ = quay.bake(has.bun, [has.flour], [step(quay.mixer, "05:00", "05:10")])
    _ = quay.bake(has.bun, [has.flour, has.seeds], [step(quay.mixer, "06:00", "06:10")])
    expect quay.sorted() == "bun | - | -"
    expect quay.search().text_at("contains.0.batches.0.verdict") == "no_recorded_contact"
  })
}

test "days go by the branch's own clock" {
  with_server(() => {
    (tokyo, has) = (open_shop("Ginza", "Asia/Tokyo"), stock_pantry())
    declare(has.flour, ["sesame"], from: "2027-03-01", drops: true)
    dawn = step(tokyo.mixer, "2027-02-28T20:00:00Z", "2027-02-28T20:10:00Z")
    _ = tokyo.bake(has.bun, [has.flour], [dawn])
    expect tokyo.sorted() == "bun | - | -"
    move_clock(7h)
    expect tokyo.sorted() == "- | - | -"
      and tokyo.sorted("avoid=sesame&day=2027-03-01") == "bun | - | -"
  })
}

test "bakers who log at the same time all count, whoever is first" {
  with_server(() => {
    (quay, has) = (open_shop("Quay"), stock_pantry())
    _ = simulate(
      only: [],
      () => tasks.all(
        () => quay.bake(has.bagel, [has.seeds], [step(quay.mixer, "05:00", "05:10")]),
        () => quay.bake(has.bun, [has.flour], [step(quay.mixer, "06:00", "06:10")]),
        () => quay.clean(quay.mixer, "06:30").int_at("id"),
        () => quay.bake(has.loaf, [has.flour], [step(quay.mixer, "07:00", "07:10")]),
      ),
    )
    expect quay.sorted() == "bagel | bun | loaf"
  })
}

test "a question that can't be read is refused, and one that can isn't logged" {
  with_server(() => {
    (quay, since) = (open_shop("Quay"), checkpoint())
    for query in [
      "", "avoid=", "avoid=nuts", "avoid=milk,eggs", "avoid=milk&avoid=egg", "avoid=milk&day=soon",
      "avoid=milk&day=0000-01-01",
    ] {
      expect quay.search(query).status() == 400
    }

    expect quay.search("avoid=lupin").status() == 200 and since.places_reached("lupin") == []
    expect quay.counter.get("/branches/99/search?avoid=milk").status() == 404
    expect anonymous().get("/branches/{quay.id}/search?avoid=milk").status() == 401
  })
}

test "sesame is followed across the days, through a dough that rested and a cleaned mixer" {
  with_server(() => {
    (quay, has) = (open_shop("Quay"), stock_pantry())
    _ = quay.bake(
      has.bagel,
      [has.seeds],
      [step(quay.mixer, "2027-01-05T05:00:00Z", "2027-01-05T05:10:00Z")],
      day: "2027-01-05",
    )
    mixed = step(quay.mixer, "2027-02-26T18:00:00Z", "2027-02-26T18:10:00Z")
    _ = quay.bake(
      has.loaf,
      [has.flour],
      [mixed, step(quay.oven, "06:00", "06:40")],
      day: "2027-03-02",
    )
    _ = (quay.clean(quay.mixer, "2027-02-26T19:00:00Z"), quay.clean(quay.oven, "04:00"))
    _ = quay.bake(has.bun, [has.flour], [step(quay.oven, "06:30", "06:50")])
    expect quay.sorted() == "- | bun | -"
  })
}

test "sesame is followed back through a starter, to what was in its jar before it" {
  with_server(() => {
    (quay, has, dec_1) = (open_shop("Quay"), stock_pantry(), "2026-12-01")
    (jar, starter) = (quay.buy("jar"), add_product("starter"))
    bagel = quay.bake(has.bagel, [has.seeds], [step(quay.mixer, "04:00", "04:10", dec_1)], dec_1)
    steps = [step(quay.mixer, "04:30", "04:40", dec_1), step(jar, "05:00", "05:10", dec_1)]
    paste = quay.bake(add_product("paste"), [has.flour], steps, dec_1)
    first = quay.bake(starter, [has.flour], [step(jar, "06:00", "06:10", dec_1)], dec_1)
    for piece in [quay.mixer, jar] {
      expect quay.clean(piece, "{dec_1}T20:00:00Z").status() == 201
    }

    fed = step(jar, "06:00", "06:10", jan_6)
    second = quay.bake(starter, [has.flour], [fed], jan_6, [used(first, "06:00", jan_6)])
    for batch in [first, second] { quay.set_status(batch, "kitchen") }
    loaf = quay.bake(has.loaf, [has.flour], [], jan_6, [used(second, "07:00", jan_6)])

    question = "avoid=sesame&day={jan_6}"
    expect quay.sorted(question) == "- | loaf | -"
    expect batch_in(quay.search(question), loaf).warnings is [warning]
      and warning.via is some(via)
      and (via.equipment.id, via.earlier_batch.id, via.source_batch.id) == (jar, paste, bagel)

    expect quay.clean(quay.mixer, "{dec_1}T04:20:00Z").status() == 201
    expect quay.sorted(question) == "- | - | loaf"
  })
}

test "what an ingredient contains is named before what it may contain, even for one allergen" {
  with_server(() => {
    (quay, praline) = (open_shop("Quay"), add_undeclared("praline"))
    declared = declaration_json(["tree_nuts"], ["tree_nuts", "milk"])
    expect admin().post("/ingredients/{praline}/declarations", declared).status() == 201
    _ = quay.bake(add_product("tart"), [praline], [mixed_on(quay, jan_6)], jan_6)

    reply = quay.search("avoid=tree_nuts&avoid=milk&day={jan_6}")
    warnings = "contains.0.batches.0.warnings"
    expect reply.int_at("{warnings}.size") == 3
    for i, fact in ["contains tree nuts", "may contain milk", "may contain tree nuts"] {
      expect reply.text_at("{warnings}.{i}.message").ends_with("which {fact}.")
    }
  })
}

test "other branches are searched for the asking branch's today, and not their own" {
  with_server(() => {
    (tokyo, honolulu) = (open_shop("Ginza", "Asia/Tokyo"), open_shop("Waikiki", "Pacific/Honolulu"))
    (has, mixed) = (stock_pantry(), step(honolulu.mixer, "05:00", "05:10"))
    ids = ["2027-02-28", "2027-03-01"].map(day => honolulu.bake(has.bun, [has.flour], [mixed], day))
    reply = tokyo.counter.get("/branches/{tokyo.id}/alternatives?avoid=sesame")
    expect reply.text_at("day") == "2027-03-01"
    expect reply.json_at("branches.0.products.0.batch_ids") == "[{ids[1]}]"
  })
}

test "other branches are offered only for their suitable batches" {
  with_server(() => {
    (quay, hill, park, has) =
      (open_shop("Quay"), open_shop("Hill"), open_shop("Park"), stock_pantry())
    _ = quay.bake(has.bun, [has.flour], [step(quay.mixer, "05:00", "05:10")])
    early = hill.bake(has.bun, [has.flour], [step(hill.mixer, "05:00", "05:10")])
    _ = hill.bake(has.bagel, [has.seeds], [step(hill.mixer, "06:00", "06:10")])
    _ = hill.bake(has.bun, [has.flour], [step(hill.mixer, "07:00", "07:10")])
    _ = park.bake(has.loaf, [has.flour], [step(park.oven, "05:00", "05:10")])
    _ = park.bake(has.bun, [has.flour], [step(park.oven, "05:20", "05:30")], day: "2027-03-02")
    _ = park.bake(has.bagel, [has.seeds], [step(park.mixer, "05:00", "05:10")])
    _ = park.bake(has.bun, [has.flour], [step(park.mixer, "06:00", "06:10")])

    path = "/branches/{quay.id}/alternatives?avoid=sesame"
    buns = quay.counter.get("{path}&product_id={has.bun}")
    expect buns.int_at("branches.size") == 1 and buns.text_at("branches.0.branch.name") == "Hill"
    expect buns.json_at("branches.0.products.0.batch_ids") == "[{early}]"
    expect buns.json_at("branches.0.products.0.has_unsuitable_batches") == "true"

    anything = quay.counter.get(path)
    expect anything.int_at("branches.size") == 2
    expect anything.json_at("branches.1.products")
      == `[{"product":{"id":3,"name":"loaf"},"batch_ids":[5],"has_unsuitable_batches":false}]`

    expect quay.counter.get("{path}&avoid=gluten").int_at("branches.size") == 0
    expect quay.counter.get("{path}&day=2027-03-02").json_at("branches.0.products.0.batch_ids")
      == "[6]"
    expect quay.counter.get("{path}&product_id=99").text_at("field") == "product_id"
  })
}

test "an allergen that's sent under a wrong name isn't left out of the question" {
  with_server(() => {
    (quay, hill, has) = (open_shop("Quay"), open_shop("Hill"), stock_pantry())
    _ = quay.bake(has.bagel, [has.seeds], [step(quay.mixer, "05:00", "05:10")])
    since = checkpoint()
    for slip in ["sesame", "amp;avoid=sesame", "Avoid=sesame", "avoid%5B%5D=sesame"] {
      expect quay.search("avoid=milk&{slip}").status() == 400
      expect hill.counter.get("/branches/{hill.id}/alternatives?avoid=milk&{slip}").status() == 400
    }

    expect since.places_reached("sesame") == []
  })
}

// The text with one character dropped, replaced or added, in every place.
fn slips_in(text: Str) -> List<Text> {
  List.filled_by(text.size, at => at).flat_map(at => {
    (before, rest, after) = (text[..at], text[at..], text[at + 1..])
    ["{before}{after}", "{before}X{after}", "{before}&{after}", "{before}X{rest}"]
  })
}

test "a question with a slip anywhere in it is refused, or gets the answer to the whole question" {
  with_server(() => {
    (quay, hill, has) = (open_shop("Quay"), open_shop("Hill"), stock_pantry())
    oats = add_undeclared("oats")
    declare(oats, [])
    for at, (product, ingredient) in [
      (has.loaf, oats),
      (has.bun, has.flour),
      (has.bagel, has.seeds),
    ] {
      time = "2027-02-28T0{at}:00:00Z"
      _ = quay.bake(product, [ingredient], [step(quay.mixer, time, time)], day: "2027-02-28")
    }

    // Each part of the question changes the answer.
    question = "avoid=gluten&avoid=sesame&day=2027-02-28"
    for path in ["/branches/{quay.id}/search", "/branches/{hill.id}/alternatives"] {
      whole = hill.counter.get("{path}?{question}")
      expect whole.status() == 200 and whole.contains("loaf")
      for slip in slips_in(question) {
        reply = hill.counter.get("{path}?{slip}")
        expect reply.status() == 400 or reply.body == whole.body
      }
    }
  })
}
