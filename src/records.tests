// The statements and the look-back together, against the plain model. Each of the model's minutes
// is a day of January here, so that a search often has to go back for more.
import random
import server/scenarios
import server/test_db
import ./bakery { Pantry, Shop, open_shop, stock_pantry, with_server }
import ./business { allergens, open_business }
import ./ledger { Ledger, Town }
import ./model { cleaned, minute, played }
import ./replies { batch_in }

with scenarios

fn day_for(moment: Moment) -> Text { "2027-01-{(moment.seconds() / 60 + 1).zero_pad(2)}" }
fn morning_for(moment: Moment) -> Text { "{day_for(moment)}T06:00:00Z" }

// Logs some random work at a new branch, and returns each batch's verdict and the model's.
fn try_branch(seed: Int, has: Pantry) -> List<(Text, Str)> {
  var rng = random.new(u64(seed))
  shop = open_shop("branch {seed}")
  equipment = [shop.mixer, shop.oven, shop.buy("tray")]

  var steps = List<Step>(), days = Map<Int, Text>(), sources = Set<Int>()
  for n in 0..8 {
    start = rng.below(15)
    own = List.filled_by(1 + rng.below(2), i => {
      from = start + i * rng.below(4)
      model.step(0, equipment[rng.below(3)], from, from + rng.below(2))
    })

    sent = own.map(
      each => bakery.step(
        each.equipment_id,
        morning_for(each.started_at),
        morning_for(each.ended_at),
      )
    )
    day = day_for(own[own.size - 1].ended_at)
    id = shop.bake(has.bun, [if n < 2 { has.seeds } else { has.flour }], sent, day)
    if n < 2 { _ = sources.add(id) } else { days[id] = day }
    steps.append(own.map(each => Step { ..each, batch_id: id }))
  }

  cleanings = List.filled_by(rng.below(12), _ => {
    cleaned(
      equipment[rng.below(3)],
      rng.below(19),
      if rng.below(4) == 0 { :partial } else { :full },
    )
  })

  for each in cleanings {
    expect shop.clean(each.equipment_id, morning_for(each.finished_at), each.kind.name).status()
      == 201
  }

  exposed = played(steps, cleanings, sources)
  days.map((id, day) => {
    (
      batch_in(shop.search("avoid=sesame&day={day}"), id).verdict,
      if exposed.has(id) { "possibly_exposed" } else { "no_recorded_contact" },
    )
  })
}

test "the server's verdicts agree with the model's" {
  set_time_limit(120s)
  with_server(() => {
    has = stock_pantry()
    verdicts = List.filled_by(25, seed => try_branch(seed, has)).flat_map(each => each)
    for (actual, expected) in verdicts { expect actual == expected }

    // It would show little if nearly all went one way.
    expect 40 < verdicts.count(((actual, _)) => actual == "possibly_exposed") < 110
  })
}

fn on_server(moment: Moment) -> Moment {
  time.parse(ledger.time_for(moment)) else panic("it's a time")
}

fn whole_log(logged: Ledger, town: Town) -> Work {
  Work {
    steps: logged.steps(town).map(it => Step {
      ..it,
      started_at: on_server(it.started_at),
      ended_at: on_server(it.ended_at),
    }),
    cleanings: logged.cleanings(town)
      .map(it => Cleaning { ..it, finished_at: on_server(it.finished_at) }),
    uses: logged.uses(town).map(it => Use { ..it, used_at: on_server(it.used_at) }),
  }
}

test "the statements return what the look-back's proof takes for granted" {
  set_time_limit(120s)
  with_server(() => {
    var firm = open_business(u64(each(0..3)))
    for _ in 0..150 { firm.change_something() }
    with db.Pool = db.new_pool(), db.Db = test_db.of_scene() {
      for town in Town.all {
        whole = whole_log(firm.ledger, town)
        ids = firm.ledger.standing(town).map(it => it.id)
        for n in 0..20 {
          picked = ids.filter(_ => firm.rng.below(8) == 0)
          lineage = db.snapshot(tx => load_lineage(edit tx, town.id(), picked))
          (cut, until) = (on_server(minute(n)), on_server(minute(n + 3)))
          expect db
            .snapshot(tx => load_excerpt(edit tx, town.id(), cut, until, lineage))
            .is_of(whole, [])
        }

        for wanted in ids.chunks(1).map(it => copy it) + ids.chunks(3).map(it => copy it) {
          enough = db.snapshot(tx => load_work(edit tx, town.id(), wanted))
          expect enough.wanted == wanted and enough.excerpt.is_of(whole, wanted)
        }
      }
    }
  })
}

test "a search gives the very warnings that it would from the whole log, however they tie" {
  set_time_limit(120s)
  with_server(() => {
    var firm = open_business(u64(each(3..6)))
    for _ in 0..200 { firm.change_something() }
    with db.Pool = db.new_pool(), db.Db = test_db.of_scene() {
      for town in Town.all {
        whole = db.snapshot(tx => {
          (first, last) = (on_server(minute(0)), on_server(minute(20)))
          load_history(
            edit tx,
            town.id(),
            load_excerpt(edit tx, town.id(), first, last, Set()).work,
          )
        })

        expect whole.work.steps.size == firm.ledger.steps(town).size
        for id, batch in whole.batches {
          [judged] = db.snapshot(tx => judge(edit tx, town.id(), [batch], allergens))
            else panic("one was asked for")
          expect judged.warnings == verdicts.judge(whole, [id], allergens)[0].warnings
        }
      }
    }
  })
}

// ## How much is read

// What could carry a hazard from one day to the next, and so takes a search back.
type Carrier = starter_in_a_jar | starter_on_the_mixer | sold_out_loaves | uncleaned_oven | dough

fn nth_day(n: Int) -> Text { "{time.date(Moment.from_seconds(1_780_000_000) + 24h * n)}" }

fn brief_step(equipment: Int, day: Int, time: Str) -> bakery.Step {
  bakery.step(equipment, "{nth_day(day)}T{time}:00Z", "{nth_day(day)}T{time}:30Z")
}

// Logs a day's work and the night's cleaning, and returns the batch that's on sale. The carrier is
// kept from day 0.
fn work_a_day(shop: Shop, has: Pantry, carrier: Carrier, day: Int, edit kept: Int?) -> Int {
  (date, jar) = (nth_day(day), shop.oven + 1)
  steps = [brief_step(shop.mixer, day, "05:00"), brief_step(shop.oven, day, "07:00")]
  bun = shop.bake(has.bun, [has.flour], steps, date)
  if day >= 0 and carrier is :dough {
    _ = shop.add(bun, steps: [brief_step(shop.mixer, day + 1, "04:00")])
  } else if day >= 0 and carrier is not :uncleaned_oven {
    fed = brief_step(if carrier is :starter_on_the_mixer { shop.mixer } else { jar }, day, "05:30")
    last: List<bakery.Use> = if kept is some(id) { [bakery.used(id, fed.started_at)] } else { [] }
    starter = shop.bake(has.loaf, [has.flour], [fed], date, last)
    raised = [bakery.used(starter, fed.ended_at)]
    if carrier is :sold_out_loaves {
      _ = shop.bake(has.loaf, [has.flour], [brief_step(shop.oven, day, "06:00")], date, raised)
    } else {
      _ = shop.add(bun, components: raised)
    }

    kept = starter
  }

  _ = shop.clean(shop.mixer, "{date}T20:00:00Z")
  if day < 0 or carrier is not :uncleaned_oven { _ = shop.clean(shop.oven, "{date}T20:00:00Z") }
  bun
}

test "one more day of anything that's kept at most about doubles what a search reads" {
  set_time_limit(120s)
  with_server(() => {
    (shop, has, carrier) = (open_shop("Quay"), stock_pantry(), each(Carrier.all))
    _ = shop.buy("jar")
    var kept: Int? = none
    buns = List.filled_by(100, n => work_a_day(shop, has, carrier, n - 60, edit kept))[60..]
    with db.Pool = db.new_pool(), db.Db = test_db.of_scene() {
      sizes =
        buns.map(id => db.snapshot(tx => load_work(edit tx, shop.id, [id])).excerpt.work.steps.size)

      // No day has more than four steps.
      for age, size in sizes {
        expect size <= 2 * 4 * (age + 1)
        if carrier is :starter_in_a_jar { expect size == age + 3 }
        if age > 0 { expect size <= 2 * sizes[age - 1] + 4 }
      }
    }
  })
}

test "a search reads no more declarations than were in force on its ingredients' days" {
  with_server(() => {
    (shop, has) = (open_shop("Quay"), stock_pantry())
    for day in -20..20 {
      bakery.declare(has.flour, ["gluten"], nth_day(day))
      bakery.declare(has.seeds, ["sesame"], nth_day(day))
    }

    dough = shop.bake(has.loaf, [has.flour], [brief_step(shop.oven, -9, "05:00")], nth_day(-9))
    mixed = brief_step(shop.mixer, 0, "05:00")
    bun = shop.bake(has.bun, [has.seeds], [mixed], nth_day(1), [bakery.used(dough, mixed.ended_at)])
    with db.Pool = db.new_pool(), db.Db = test_db.of_scene() {
      history = db.snapshot(
        tx => load_history(edit tx, shop.id, load_work(edit tx, shop.id, [bun]).excerpt.work)
      )
      expect history.timelines[has.flour].declarations.size == 10
        and history.timelines[has.seeds].declarations.size == 2
    }
  })
}
