// Helpers for the tests that run the real server beside an empty database. The simulated clock
// starts on 2027-03-01, just after 09:00 UTC.
import json { Json }
import sql
import server/db { Schema }
import server/scenarios { Reply, TestClient, as_user }
import server/test_db
import ./database
import ./main
import ./replies

const admin_token: Str = "the admin's token for tests"

pub fn with_server(scene: fn()) {
  test_db.run(main.main, database.Migrations.steps, settings: ["ADMIN_TOKEN={admin_token}"], scene)
}

// The migrations through admin_has_no_stored_token. The next one is batch_dates_stay_close.
const migrations_before_date_limit = 21

// Starts the server on rows that were saved before a batch's dates had a limit.
pub fn with_old_rows(inserts: [Sql], scene: fn()) {
  old_steps = database.Migrations.steps[..migrations_before_date_limit]
  test_db.run(
    main.main,
    old_steps,
    settings: ["ADMIN_TOKEN={admin_token}"],
    inserts: inserts,
    scene,
  )
}

pub fn with_token(name: Str, token: Str) -> TestClient {
  as_user(name).with_header("authorization", "Bearer {token}")
}

pub fn admin() -> TestClient { with_token("admin", admin_token) }

pub fn branch_json(name: Str, time_zone: Str = "Europe/London") -> Text {
  json.object().put("name", name).put("time_zone", time_zone).finish()
}

pub fn add_branch(name: Str, time_zone: Str = "Europe/London") -> Int {
  admin().post("/branches", branch_json(name, time_zone)).int_at("id")
}

pub fn account_json(role: Str, branch: Int? = none) -> Text {
  json.object().put("name", "a {role}").put("role", role).put("branch_id", branch).finish()
}

pub fn hire(role: Str, branch: Int? = none) -> TestClient {
  id = admin().post("/accounts", account_json(role, branch)).int_at("id")
  with_token("{role} {id}", admin().post("/accounts/{id}/token", "").text_at("token"))
}

pub fn ingredient_json(name: Str, supplier: Str = "Mill & Co") -> Text {
  json.object().put("name", name).put("supplier", supplier).finish()
}

pub fn declaration_json(
  contains: [Str],
  may_contain: [Str] = [],
  from: Str = "2020-01-01",
  backdated: Bool? = none,
  drops: Bool? = none,
) -> Text {
  var body = json.object()
    .put("effective_from", from)
    .put("contains", contains)
    .put("may_contain", may_contain)
  if backdated is some(said) { body = body.put("backdated", said) }
  if drops is some(said) { body = body.put("drops_allergens", said) }
  body.finish()
}

pub fn add_undeclared(name: Str) -> Int {
  admin().post("/ingredients", ingredient_json(name)).int_at("id")
}

pub fn name_json(name: Str) -> Text { json.object().put("name", name).finish() }

// A branch with a baker, someone at the counter, a mixer and an oven.
pub data Shop { id: Int, baker: TestClient, counter: TestClient, mixer: Int, oven: Int }

pub fn open_shop(name: Str, time_zone: Str = "Europe/London") -> Shop {
  id = add_branch(name, time_zone)
  baker = hire("baker", id)
  mixer = baker.post("/branches/{id}/equipment", name_json("mixer")).int_at("id")
  oven = baker.post("/branches/{id}/equipment", name_json("oven")).int_at("id")
  Shop { id, baker, counter: hire("counter", id), mixer, oven }
}

pub fn Shop.buy(self, equipment: Str) -> Int {
  @baker.post("/branches/{@id}/equipment", name_json(equipment)).int_at("id")
}

pub const today: Str = "2027-03-01"

// These days are over, so work can be logged for any time on them.
pub const jan_6: Str = "2027-01-06"
pub const jan_7: Str = "2027-01-07"

// Takes a time of day by UTC, such as "05:30", or else a whole time, which has its own day.
fn moment(time: Str, day: Str = today) -> Text {
  if time.size == 5 { "{day}T{time}:00Z" } else { time }
}

pub fn cleaning_json(equipment: Int, time: Str, kind: Str = "full") -> Text {
  json.object()
    .put("equipment_id", equipment)
    .put("kind", kind)
    .put("finished_at", moment(time))
    .finish()
}

pub fn Shop.clean(self, equipment: Int, time: Str, kind: Str = "full") -> Reply {
  @baker.post("/branches/{@id}/cleanings", cleaning_json(equipment, time, kind))
}

pub fn add_product(name: Str) -> Int { admin().post("/products", name_json(name)).int_at("id") }

pub data Step is Json { equipment_id: Int, started_at: Text, ended_at: Text }

pub fn step(equipment_id: Int, from: Str, until: Str, day: Str = today) -> Step {
  Step { equipment_id, started_at: moment(from, day), ended_at: moment(until, day) }
}

pub fn mixed_on(shop: Shop, day: Str) -> Step { step(shop.mixer, "05:00", "05:10", day) }

pub data Use is Json { batch_id: Int, used_at: Text }

pub fn used(batch_id: Int, time: Str, day: Str = today) -> Use {
  Use { batch_id, used_at: moment(time, day) }
}

pub fn batch_json(
  product: Int,
  ingredients: [Int],
  steps: [Step],
  day: Str = today,
  components: [Use] = [],
) -> Text {
  body = json.object()
    .put("product_id", product)
    .put("day", day)
    .put("ingredient_ids", ingredients)
    .put("steps", steps)
  if components.is_empty() { body.finish() } else { body.put("components", components).finish() }
}

// Logs a batch, and returns its id.
pub fn Shop.bake(
  self,
  product: Int,
  ingredients: [Int],
  steps: [Step],
  day: Str = today,
  components: [Use] = [],
) -> Int {
  body = batch_json(product, ingredients, steps, day, components)
  @baker.post("/branches/{@id}/batches", body).int_at("id")
}

// A batch that has nothing of its own.
pub fn leftovers_json(product: Int, components: [Use], day: Str = today) -> Text {
  json.object().put("product_id", product).put("day", day).put("components", components).finish()
}

pub fn Shop.add(
  self,
  batch: Int,
  ingredients: [Int] = [],
  steps: [Step] = [],
  components: [Use] = [],
) -> Reply {
  body = json.object()
    .put("ingredient_ids", ingredients)
    .put("steps", steps)
    .put("components", components)
  @baker.post("/branches/{@id}/batches/{batch}/additions", body.finish())
}

pub fn Shop.set_status(self, batch: Int, status: Str) {
  body = json.object().put("status", status).finish()
  expect @baker.put("/branches/{@id}/batches/{batch}/status", body).status() == 204
}

pub fn Shop.retract(self, batch: Int) -> Reply {
  @baker.post("/branches/{@id}/batches/{batch}/retract", "")
}

pub fn Shop.page(self, batch: Int) -> Reply { @counter.get("/branches/{@id}/batches/{batch}") }

pub fn expect_too_far_apart(reply: Reply, earliest: Str, latest: Str, field: Str = "steps") {
  expect reply.status() == 400 and reply.text_at("field") == field
  expect reply.text_at("error").contains(earliest) and reply.text_at("error").contains(latest)
}

// The products, and ingredients of which only the seeds have sesame.
pub data Pantry { bun: Int, bagel: Int, loaf: Int, flour: Int, seeds: Int }

pub fn declare(
  ingredient: Int,
  contains: [Str],
  from: Str = "2020-01-01",
  backdated: Bool? = none,
  drops: Bool? = none,
) {
  path = "/ingredients/{ingredient}/declarations"
  expect admin().post(path, declaration_json(contains, [], from, backdated, drops)).status() == 201
}

pub fn stock(name: Str, allergen: Str) -> Int {
  id = add_undeclared(name)
  declare(id, [allergen], from: "2026-01-01")
  id
}

pub fn stock_pantry() -> Pantry {
  (flour, seeds) = (add_undeclared("flour"), add_undeclared("seeds"))
  declare(flour, ["gluten"])
  declare(seeds, ["sesame"])
  Pantry {
    bun: add_product("bun"),
    bagel: add_product("bagel"),
    loaf: add_product("loaf"),
    flour,
    seeds,
  }
}

pub fn Shop.search(self, query: Str = "avoid=sesame") -> Reply {
  @counter.get("/branches/{@id}/search?{query}")
}

// The products' names, as "those that contain it | those possibly exposed | the rest".
pub fn Shop.sorted(self, query: Str = "avoid=sesame") -> Text {
  reply = @search(query)
  replies.groups
    .map(
      group => List
        .filled_by(reply.int_at("{group}.size"), i => reply.text_at("{group}.{i}.product.name"))
        .join(" ")
    )
    .map(names => if names.is_empty() { "-" } else { names })
    .join(" | ")
}
