// Plain statements, as a later route or another program might send them.
import sql
import server/scenarios
import server/test_db
import ./bakery { open_shop, step, stock_pantry, with_server }

with scenarios

// Runs the statements in one transaction, beside batch 1, and says why that failed if it did.
fn refusal_of(statements: [sql.Statement]) -> Text {
  with db.Pool = db.new_pool(), db.Db = test_db.of_scene() {
    db.transaction(tx => for each in statements { tx.execute(each) }) catch e { return "{e}" }
  }

  "saved"
}

// The whole refusal, since one rule's name can begin with another's.
fn broke(rule: Str) -> Text { "it broke the rule {rule}" }

fn with_a_batch(scene: fn()) {
  with_server(() => {
    (quay, has) = (open_shop("Quay"), stock_pantry())
    _ = quay.bake(
      has.bun,
      [has.flour, has.seeds],
      [step(quay.mixer, "05:00", "05:10"), step(quay.oven, "06:00", "06:10")],
    )
    scene()
  })
}

test "a batch can't be saved without a component, or else an ingredient and a step" {
  batch: sql.Statement = """
    insert into batch (id, branch_id, product_id, day, first_day, last_day, logged_by)
    values (2, 1, 1, '2027-03-01', '2027-03-01', '2027-03-01', 1)
    """
  flour: sql.Statement = "insert into batch_ingredient values (1, 2, 1)"
  mixed: sql.Statement = """
    insert into step (branch_id, batch_id, equipment_id, started_at, ended_at)
    values (1, 2, 1, '2027-03-01T07:00Z', '2027-03-01T07:10Z')
    """
  with_a_batch(() => {
    expect refusal_of([batch, mixed]) == broke("batch_has_an_ingredient_or_component")
    expect refusal_of([batch, flour]) == broke("batch_has_a_step_or_component")
    expect refusal_of(each([batch, flour, mixed], [batch, use_of(1, 2)])) == "saved"
  })
}

test "nothing can be taken out of a batch" {
  with_a_batch(() => {
    expect refusal_of(["delete from batch_ingredient where ingredient_id = 2"])
      == broke("batch_ingredient_stays")
    expect refusal_of(["update batch_ingredient set ingredient_id = 2 where ingredient_id = 2"])
      == broke("batch_ingredient_is_final")
    expect refusal_of(["delete from step where id = 2"]) == broke("step_stays")
    expect refusal_of(["update step set equipment_id = 1"]) == broke("step_is_final")
  })
}

test "a batch's days have to cover its steps, and never shrink" {
  early: sql.Statement = """
    insert into step (branch_id, batch_id, equipment_id, started_at, ended_at, first_day, last_day)
    values (1, 1, 1, '2027-02-28T23:00Z', '2027-03-01T01:00Z', '2027-02-28', '2027-03-01')
    """
  late: sql.Statement = """
    insert into step (branch_id, batch_id, equipment_id, started_at, ended_at, first_day, last_day)
    values (1, 1, 1, '2027-03-01T23:00Z', '2027-03-02T01:00Z', '2027-03-01', '2027-03-02')
    """
  with_a_batch(() => {
    expect refusal_of([early]) == broke("batch_days_cover_its_steps")
    expect refusal_of([late]) == broke("batch_days_cover_its_steps")
    expect refusal_of([early, "update batch set first_day = '2027-02-28'"]) == "saved"
    expect refusal_of([late, "update batch set last_day = '2027-03-02'"]) == "saved"
    expect refusal_of(["update batch set first_day = day"]) == broke("batch_days_never_shrink")
    expect refusal_of(["update batch set last_day = day"]) == broke("batch_days_never_shrink")
  })
}

test "a step can't be saved if its batch's dates are then more than 180 days apart" {
  mixed: sql.Statement = """
    insert into step (branch_id, batch_id, equipment_id, started_at, ended_at)
    values (1, 1, 1, '2027-03-01T07:00Z', '2027-03-01T07:10Z')
    """
  (furthest, too_far): (sql.Statement, sql.Statement) = match each(0..3) {
    0 => ("update batch set first_day = day - 180", "update batch set first_day = day - 181")
    1 => ("update batch set last_day = day + 180", "update batch set last_day = day + 181")
    else => ("update batch set day = first_day + 180", "update batch set day = first_day + 181")
  }

  with_a_batch(() => {
    expect refusal_of([mixed, too_far]) == broke("batch_dates_stay_close")
    expect refusal_of([mixed, furthest]) == "saved"
  })
}

// ## Uses

// Batches 1 to 3 are at one branch, and 4 is at another.
fn with_four_batches(scene: fn()) {
  with_server(() => {
    (quay, hill, has) = (open_shop("Quay"), open_shop("Hill"), stock_pantry())
    for shop in [quay, quay, quay, hill] {
      _ = shop.bake(has.bun, [has.flour], [step(shop.mixer, "05:00", "05:10")])
    }

    scene()
  })
}

fn use_of(component: Int, batch: Int, day: Str = "2027-03-01") -> sql.Statement {
  "insert into batch_component values (1, {batch}, {component}, now(), {day}::text::date)"
}

test "a use is of its own branch's batch, and can't be changed or taken out" {
  with_four_batches(() => {
    expect refusal_of([use_of(4, 1)]).contains("a link to another record")
    expect refusal_of([use_of(1, 2)]) == "saved"
    expect refusal_of(["update batch_component set component_id = 3"]) == broke("use_is_final")
    expect refusal_of(["delete from batch_component"]) == broke("use_stays")
  })
}

test "a use's day is among the dates of both batches, which stay within 180 days" {
  (id, other, rule) = each((1, 2, "use_fits_its_component"), (2, 1, "use_fits_its_batch"))
  with_four_batches(() => {
    late = use_of(1, 2, "2027-03-02")
    expect refusal_of(["update batch set last_day = day + 180 where id = {other}"]) == "saved"
    expect refusal_of([late]) == broke(rule)
    expect refusal_of([late, "update batch set last_day = day + 181 where id = {id}"])
      == broke(rule)
    expect refusal_of([late, "update batch set last_day = day + 180 where id = {id}"]) == "saved"
  })
}

test "no batch can be put inside itself" {
  with_four_batches(() => {
    expect refusal_of([use_of(1, 2), use_of(2, 3), use_of(1, 3)]) == "saved"
    expect refusal_of([use_of(each(1, 2, 3), 1)]) == broke("no_batch_is_inside_itself")
  })
}

// ## Retractions

fn retraction_of(batch: Int) -> sql.Statement {
  "update batch set retracted_by = 1 where id = {batch}"
}

test "a retracted batch can't be changed, brought back or removed" {
  with_a_batch(() => {
    expect refusal_of([retraction_of(1)]) == "saved"
    changes: [sql.Statement; 3] = [
      "update batch set retracted_by = null",
      "update batch set retracted_by = 2",
      "update batch set status = 'withdrawn'",
    ]
    for change in changes {
      expect refusal_of([change]) == broke("retracted_batch_is_final")
    }

    expect refusal_of(["delete from batch"]).contains("a link to another record")
  })
}

test "a retracted batch can't be used" {
  with_four_batches(() => {
    expect refusal_of([retraction_of(1)]) == "saved"
    expect refusal_of([use_of(1, 2)]) == broke("component_is_not_retracted")
    expect refusal_of([use_of(3, 2)]) == "saved"
  })
}
