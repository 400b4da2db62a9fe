// The roles, on every route, including any that's added later.
import server/access_test { Customer }
import server/scenarios { TestClient }
import server/test_db
import ./bakery {
  Shop, add_product, add_undeclared, declaration_json, hire, open_shop, step, used, with_server,
}

with scenarios

const only_for_managers: [Sql] = [
  "select to_jsonb(account)::text from account",
  "select to_jsonb(branch)::text from branch",
  "select to_jsonb(product)::text from product",
]

const only_for_buyers: [Sql] = [
  "select to_jsonb(ingredient)::text from ingredient",
  "select to_jsonb(declaration)::text from declaration",
]

// All that the branch's bakers log. A batch's status is left out, since counter staff may set it.
fn work_at(branch_id: Int) -> List<Sql> {
  [
    "select to_jsonb(equipment)::text from equipment where branch_id = {branch_id}",
    "select to_jsonb(cleaning)::text from cleaning where branch_id = {branch_id}",
    "select (to_jsonb(batch) - 'status')::text from batch where branch_id = {branch_id}",
    "select to_jsonb(batch_ingredient)::text from batch_ingredient where branch_id = {branch_id}",
    "select to_jsonb(step)::text from step where branch_id = {branch_id}",
    "select to_jsonb(batch_component)::text from batch_component where branch_id = {branch_id}",
  ]
}

// Opens a shop that has one of everything, and returns it with a buyer.
fn working_shop(name: Str) -> (Shop, TestClient) {
  (shop, buyer, flour) = (open_shop(name), hire("buyer"), add_undeclared("{name} flour"))

  // The test sends this again with other allergens, which drops these.
  declaration = declaration_json(["gluten"], ["sesame", "soya"], drops: true)
  expect buyer.post("/ingredients/{flour}/declarations", declaration).status() == 201
  (bun, mixed) = (add_product("{name} bun"), [step(shop.mixer, "05:00", "05:10")])
  dough = shop.bake(bun, [flour], mixed)
  _ = shop.bake(bun, [flour], mixed, components: [used(dough, "05:05")])
  expect shop.clean(shop.mixer, "06:00").status() == 201
  (shop, buyer)
}

// The test's "customer" is the whole business here, so another branch's staff are among its people.
fn set_up_business(name: Str) -> Customer {
  (shop, buyer) = working_shop(name)
  other = open_shop("{name} annex")
  outsiders = [other.baker, other.counter, buyer]
  shop_staff = [shop.baker, shop.counter, other.baker, other.counter]
  Customer {
    people: [hire("manager"), buyer] + shop_staff,
    never_changes: only_for_managers.map(rows => (shop_staff + [buyer], rows))
      + only_for_buyers.map(rows => (shop_staff, rows))
      + work_at(shop.id).map(rows => (outsiders + [shop.counter], rows))
      + [(outsiders, "select id, status from batch where branch_id = {shop.id}")],
  }
}

test "no route lets anyone change what their role or their branch may not" {
  set_time_limit(5m)
  access_test.run(with_server, set_up_business, [:shared("/*")], read_rows: test_db.rows)
}

// Here each branch is a "customer", so its staff also try the other's ids under their own path.
fn set_up_branch(name: Str) -> Customer {
  (shop, buyer) = working_shop(name)
  Customer {
    people: [shop.baker, shop.counter],
    staff: [hire("manager"), buyer],
    staff_only: ["/accounts/*", "POST /branches", "POST /products", "POST /ingredients/*"],
  }
}

test "no route lets one branch's staff change another's rows by their ids" {
  set_time_limit(5m)
  exceptions: List<access_test.Exception> = [
    :shared("GET /*"),

    // This test can't get its own requests to these to work. The one above does try them, and
    // batches.tests sends them another branch's batch and equipment.
    :untested("POST /branches/:branch_id/batches"),
    :untested("POST /branches/:branch_id/batches/:id/additions"),
  ]
  access_test.run(with_server, set_up_branch, exceptions, read_rows: test_db.rows)
}
