import tasks
import server/scenarios
import ./bakery { admin, branch_json, ingredient_json, name_json, open_shop, with_server }

with scenarios

// Each route that names something, with a body for this name.
fn requests_for(name: Str) -> List<(Str, Text)> {
  [
    ("/branches/1/equipment", name_json(name)),
    ("/branches", branch_json(name)),
    ("/products", name_json(name)),
    ("/ingredients", ingredient_json(name)),
    ("/ingredients", ingredient_json("flour", supplier: name)),
  ]
}

test "one thing can't be added twice, under names that read the same" {
  with_server(() => {
    _ = open_shop("Quay")
    for (path, body) in requests_for("étuve") { expect admin().post(path, body).status() == 201 }
    for name in ["étuve\t", "étuve\n", "\u{a0}étuve", "e\u{301}tuve", "étuve ", "ÉTUVE"] {
      for (path, body) in requests_for(name) { expect admin().post(path, body).status() == 409 }
    }

    for (path, body) in requests_for("étuve 2") { expect admin().post(path, body).status() == 201 }
  })
}

test "of two spellings that are sent at the same time, one is added" {
  with_server(() => {
    _ = open_shop("Quay")
    at = each(0..5)
    ((path, first), (_, second)) = (requests_for("rack")[at], requests_for("Rack\t")[at])
    (a, b) = simulate(
      only: [],
      () => tasks.all(
        () => admin().post(path, first).status(),
        () => admin().post(path, second).status(),
      ),
    )
    expect min(a, b) == 201 and max(a, b) == 409
  })
}

test "a name isn't new for a different space inside it, or a character that can't be seen" {
  with_server(() => {
    _ = open_shop("Quay")
    for (path, body) in requests_for("big mixer") {
      expect admin().post(path, body).status() == 201
    }

    for name in ["big\u{a0}mixer", "big  mixer", "big mixer\u{200b}", "\u{feff}big mixer"] {
      for (path, body) in requests_for(name) { expect admin().post(path, body).status() == 409 }
    }
  })
}
