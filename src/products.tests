import server/scenarios
import ./bakery { admin, name_json, open_shop, with_server }

with scenarios

test "a manager keeps one list of products for all the branches" {
  with_server(() => {
    quay = open_shop("Quay")
    expect admin().post("/products", name_json("bun")).status() == 201
    expect admin().post("/products", name_json("bun")).status() == 409
    expect quay.baker.post("/products", name_json("bagel")).status() == 403
    expect quay.counter.get("/products").json_at("items") == `[{"id":1,"name":"bun"}]`
  })
}
