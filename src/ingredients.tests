import server/scenarios
import ./bakery {
  add_branch, add_undeclared, admin, declaration_json, hire, ingredient_json, with_server,
}

with scenarios

test "a buyer records ingredients and declarations, which the shops' staff can only read" {
  with_server(() => {
    (buyer, quay) = (hire("buyer"), add_branch("Quay"))
    flour = buyer.post("/ingredients", ingredient_json("flour")).int_at("id")
    expect buyer.post("/ingredients", ingredient_json("flour")).status() == 409
    expect buyer.post("/ingredients", ingredient_json("flour", "Other Mill")).status() == 201

    path = "/ingredients/{flour}/declarations"
    expect buyer.post(path, declaration_json(["gluten"], ["soya"])).status() == 201
    expect buyer.post("/ingredients/99/declarations", declaration_json([])).status() == 404
    for client in [hire("baker", quay), hire("counter", quay)] {
      expect client.post(path, declaration_json([])).status() == 403
      expect client.post("/ingredients", ingredient_json("salt")).status() == 403
      expect client.get("/ingredients").int_at("items.size") == 2
      expect client.get("/allergens").int_at("items.size") == 14
      expect client.get(path).json_at("items")
        == `[{"id":1,"effective_from":"2020-01-01","contains":["gluten"],"may_contain":["soya"]}]`
    }
  })
}

test "a declaration that's misspelled or incomplete is refused, and not taken to be free of anything" {
  with_server(() => {
    path = "/ingredients/{add_undeclared("flour")}/declarations"
    for body in [
      declaration_json(["seasame"]),
      declaration_json([], from: "2027-02-30"),
      declaration_json([], from: "0000-01-01"),
      `{"effective_from":"2027-01-01","contains":[]}`,
      `{"effective_from":"2027-01-01","contains":null,"may_contain":[]}`,
      `{"effective_from":"2027-01-01","contains":[],"may_contain":[],"traces":["milk"]}`,
    ] {
      expect admin().post(path, body).status() == 400
    }

    expect admin().get(path).int_at("items.size") == 0
  })
}
