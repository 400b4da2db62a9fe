import random
import tasks
import server/scenarios { Reply, move_clock }
import ./bakery {
  Shop, add_branch, add_product, add_undeclared, admin, declaration_json, hire, ingredient_json,
  with_server, open_shop, step, stock_pantry, today,
}

with scenarios

test "a buyer records ingredients and declarations, which the shops' staff can only read" {
  with_server(() => {
    (buyer, quay) = (hire("buyer"), add_branch("Quay"))
    flour = buyer.post("/ingredients", ingredient_json("flour")).int_at("id")
    expect buyer.post("/ingredients", ingredient_json("flour")).status() == 409
    expect buyer.post("/ingredients", ingredient_json("flour", "Other Mill")).status() == 201

    path = "/ingredients/{flour}/declarations"
    expect buyer.post(path, declaration_json(["gluten"], ["soya"])).status() == 201
    expect buyer.post("/ingredients/99/declarations", declaration_json([])).status() == 404
    for client in [hire("baker", quay), hire("counter", quay)] {
      expect client.post(path, declaration_json([])).status() == 403
      expect client.post("/ingredients", ingredient_json("salt")).status() == 403
      expect client.get("/ingredients").int_at("items.size") == 2
      expect client.get("/allergens").int_at("items.size") == 14
      expect client.get(path).json_at("items")
        == `[{"id":1,"effective_from":"2020-01-01","contains":["gluten"],"may_contain":["soya"]}]`
    }
  })
}

test "a declaration that's misspelled or incomplete is refused, and not taken to be free of anything" {
  with_server(() => {
    path = "/ingredients/{add_undeclared("flour")}/declarations"
    for body in [
      declaration_json(["seasame"]),
      declaration_json([], from: "2027-02-30"),
      declaration_json([], from: "0000-01-01"),
      `{"effective_from":"2027-01-01","contains":[]}`,
      `{"effective_from":"2027-01-01","contains":null,"may_contain":[]}`,
      `{"effective_from":"2027-01-01","contains":[],"may_contain":[],"traces":["milk"]}`,
    ] {
      expect admin().post(path, body).status() == 400
    }

    expect admin().get(path).int_at("items.size") == 0
  })
}

test "a declaration that's dated behind a later one has to say that it's backdated" {
  with_server(() => {
    (quay, has, buyer) = (open_shop("Quay"), stock_pantry(), hire("buyer"))
    mix = add_undeclared("seed mix")
    bakery.declare(mix, [], from: "2026-06-01")
    mixed = step(quay.mixer, "2027-01-06T05:00:00Z", "2027-01-06T05:10:00Z")
    _ = quay.bake(has.bun, [has.flour, mix], [mixed], day: "2027-01-06")
    (path, question) = ("/ingredients/{mix}/declarations", "avoid=sesame&day=2027-01-06")

    reply = buyer.post(path, declaration_json(["sesame"], from: "2026-01-06"))
    expect reply.status() == 409 and reply.text_at("field") == "effective_from"
    expect reply.text_at("error").contains("2026-06-01")
    expect reply.text_at("error").contains(`"backdated": true`)
    expect buyer.get(path).int_at("items.size") == 1

    backdated = declaration_json(["sesame"], from: "2026-01-06", backdated: true)
    expect buyer.post(path, backdated).status() == 201
    expect quay.sorted(question) == "- | - | bun"
    expect buyer.post(path, declaration_json(["sesame"], from: "2026-06-01")).status() == 201
    expect quay.sorted(question) == "bun | - | -"
  })
}

test "a declaration can be dated up to 180 days after today" {
  with_server(() => {
    (buyer, path) = (hire("buyer"), "/ingredients/{add_undeclared("flour")}/declarations")
    expect buyer.post(path, declaration_json([], from: "2020-01-01")).status() == 201
    (last_day, too_late) = ("2027-08-28", "2027-08-29")
    reply = buyer.post(path, declaration_json([], from: too_late, backdated: each(none, true)))
    expect reply.status() == 400 and reply.text_at("field") == "effective_from"

    expect buyer.post(path, declaration_json([], from: last_day)).status() == 201
    expect buyer.post(path, declaration_json([], from: today)).status() == 409
    expect buyer.post(path, declaration_json([], from: today, backdated: true)).status() == 201
  })
}

// The date that's so many days after the tests' first.
fn date_after(days: Int) -> Text {
  "{Date.parse(today)?.plus_days(days) else panic("it's a date")}"
}

fn saved_dates(path: Str) -> List<Text> {
  reply = admin().get(path)
  List.filled_by(reply.int_at("items.size"), i => reply.text_at("items.{i}.effective_from"))
}

test "a declaration is saved exactly if it isn't too far ahead, or behind another unawares" {
  with_server(() => {
    var rng = random.new(1), statuses = List<Int>()
    for round in 0..30 {
      // The server's clock passes midnight by UTC in the middle of these.
      move_clock(1h)
      now = (10 + round) / 24
      path = "/ingredients/{add_undeclared("ingredient {round}")}/declarations"
      var saved = List<Int>()
      for _ in 0..8 {
        day = [-365, -1, 0, 1, 180, 181, 182][rng.below(7)]
        backdated: Bool? = if rng.below(2) == 0 { none } else { rng.below(2) == 0 }
        reply =
          admin().post(path, declaration_json([], from: date_after(day), backdated: backdated))
        statuses.push(reply.status())
        if day - now > 180 {
          expect reply.status() == 400 and reply.text_at("field") == "effective_from"
        } else if backdated != true and saved.any(other => other > day) {
          expect reply.status() == 409 and reply.text_at("field") == "effective_from"
          expect reply.text_at("error").contains(date_after(saved.sorted()[saved.size - 1]))
        } else {
          expect reply.status() == 201
          saved.push(day)
        }
      }

      expect saved_dates(path) == saved.map(day => date_after(day))
    }

    for status in [201, 400, 409] { expect statuses.count(it => it == status) >= 30 }
  })
}

test "of two declarations that are sent at once, neither is saved behind the other" {
  with_server(() => {
    path = "/ingredients/{add_undeclared("flour")}/declarations"
    (earlier, later) = simulate(
      only: [],
      () => tasks.all(
        () => admin().post(path, declaration_json([], from: "2026-01-06")).status(),
        () => admin().post(path, declaration_json([], from: "2026-06-01")).status(),
      ),
    )
    expect later == 201
    match saved_dates(path) {
      ["2026-06-01"] => expect earlier == 409
      dates => expect earlier == 201 and dates == ["2026-01-06", "2026-06-01"]
    }
  })
}

// ## Dropping an allergen

// The allergens that the refusal names.
fn said_to_drop(reply: Reply) -> List<Allergen> {
  expect reply.status() == 409 and reply.text_at("code") == "drops_allergens"
  expect reply.text_at("error").contains("separate ingredient")
  Allergen.all.filter(it => reply.text_at("error").contains(it.name))
}

test "a new recipe doesn't clear what was made from old stock, unless the buyer confirms it" {
  with_server(() => {
    (quay, has, buyer, day) = (open_shop("Quay"), stock_pantry(), hire("buyer"), "2027-01-06")
    _ = quay.bake(
      has.bagel,
      [has.seeds],
      [step(quay.mixer, "{day}T05:00:00Z", "{day}T05:10:00Z")],
      day,
    )
    _ = quay.bake(
      has.bun,
      [has.flour],
      [step(quay.mixer, "{day}T05:30:00Z", "{day}T05:40:00Z")],
      day,
    )
    (path, question) = ("/ingredients/{has.seeds}/declarations", "avoid=sesame&day={day}")

    expect said_to_drop(buyer.post(path, declaration_json([], from: day))) == [:sesame]
    expect buyer.get(path).int_at("items.size") == 1
    expect quay.sorted(question) == "bagel | bun | -"

    expect buyer.post(path, declaration_json([], from: day, drops: true)).status() == 201
    expect quay.sorted(question) == "- | - | bagel bun"
  })
}

test "what's dropped goes by both lists of the declaration in force, once the date has passed its checks" {
  with_server(() => {
    (buyer, path) = (hire("buyer"), "/ingredients/{stock_pantry().seeds}/declarations")
    expect buyer.post(path, declaration_json([], ["sesame", "milk"], "2027-01-06")).status() == 201
    expect said_to_drop(buyer.post(path, declaration_json(["milk"], from: "2027-01-06")))
      == [:sesame]

    expect buyer.post(path, declaration_json([], from: "2028-01-06")).status() == 400
    behind = buyer.post(path, declaration_json([], from: "2026-06-01"))
    expect behind.status() == 409 and behind.text_at("field") == "effective_from"
    expect said_to_drop(buyer.post(path, declaration_json([], [], "2026-06-01", backdated: true)))
      == [:sesame]
    confirmed = declaration_json([], from: "2026-06-01", backdated: true, drops: true)
    expect buyer.post(path, confirmed).status() == 201

    expect buyer.post(path, declaration_json([], [], "2009-01-01", backdated: true)).status() == 201
  })
}

test "a refusal names all that are dropped" {
  with_server(() => {
    mix = add_undeclared("mix")
    bakery.declare(mix, Allergen.all.map(it => it.name))
    reply = admin().post("/ingredients/{mix}/declarations", declaration_json([]))
    expect said_to_drop(reply).size == 14
  })
}

const some_allergens: List<Allergen> = [:milk, :sesame, :tree_nuts]

// Those that a customer is warned of, in anything that's for sale on the day.
fn warned_of(shop: Shop, day: Str) -> List<Allergen> {
  reply = shop.search("day={day}" + some_allergens.map(it => "&avoid={it.name}").join(""))
  some_allergens.filter(it => reply.body.contains("\"allergen\":\"{it.name}\""))
}

test "a declaration needs confirming exactly if it takes a warning off what's made on its date" {
  set_time_limit(120s)
  with_server(() => {
    var rng = random.new(1), refusals = 0
    bun = add_product("bun")
    for round in 0..20 {
      (shop, mix) = (open_shop("branch {round}"), add_undeclared("mix {round}"))
      days = List.filled_by(4, n => date_after(n - 4))
      for day in days {
        _ = shop.bake(bun, [mix], [step(shop.mixer, "{day}T05:00:00Z", "{day}T05:10:00Z")], day)
        _ = shop.clean(shop.mixer, "{day}T20:00:00Z")
      }

      path = "/ingredients/{mix}/declarations"
      for _ in 0..8 {
        contains = some_allergens.filter(_ => rng.below(3) == 0).map(it => it.name)
        traces = some_allergens.filter(_ => rng.below(3) == 0).map(it => it.name)
        (day, unsaid) = (days[rng.below(4)], if round < 10 { none } else { some(false) })
        (before, saved) = (warned_of(shop, day), saved_dates(path))
        reply = admin().post(path, declaration_json(contains, traces, day, true, drops: unsaid))
        if reply.status() != 201 {
          expect saved_dates(path) == saved
          confirmed = declaration_json(contains, traces, day, true, drops: true)
          expect admin().post(path, confirmed).status() == 201
          refusals += 1
        }

        after = warned_of(shop, day)
        lost = before.filter(it => not after.has(it))
        expect if lost.is_empty() { reply.status() == 201 } else { said_to_drop(reply) == lost }
      }
    }

    expect 40 <= refusals <= 120
  })
}

test "of two declarations that are sent at once, the second doesn't drop what the first added" {
  with_server(() => {
    flour = add_undeclared("flour")
    bakery.declare(flour, [])
    path = "/ingredients/{flour}/declarations"
    statuses = simulate(
      only: [],
      () => tasks.all(
        () => admin().post(path, declaration_json(["milk"], from: today)).status(),
        () => admin().post(path, declaration_json(["sesame"], from: today)).status(),
      ),
    )
    expect statuses == (201, 409) or statuses == (409, 201)
    expect saved_dates(path) == ["2020-01-01", today]
  })
}
