import server/scenarios { TestClient, anonymous }
import ./bakery { account_json, add_branch, admin, branch_json, hire, with_server, with_token }

with scenarios

test "only a manager adds accounts and branches, or hands out tokens" {
  with_server(() => {
    quay = add_branch("Quay")
    for client in [hire("counter", quay), hire("baker", quay), hire("buyer")] {
      expect client.get("/branches").text_at("items.0.name") == "Quay"
      expect client.get("/accounts").status() == 403
      expect client.post("/accounts", account_json("manager")).status() == 403
      expect client.post("/accounts/1/token", "").status() == 403
      expect client.delete("/accounts/2/token").status() == 403
      expect client.post("/branches", branch_json("Hill")).status() == 403
    }

    expect hire("manager").get("/accounts").int_at("items.size") == 5
    expect anonymous().get("/branches").status() == 401
  })
}

test "a token ends when it's replaced or revoked" {
  with_server(() => {
    first = hire("buyer")
    second = with_token("buyer", admin().post("/accounts/2/token", "").text_at("token"))
    expect first.get("/branches").status() == 401 and second.get("/branches").status() == 200
    expect admin().delete("/accounts/2/token").status() == 204
    expect second.get("/branches").status() == 401
  })
}

test "bakers and counter staff belong to a branch, and nobody else does" {
  with_server(() => {
    quay = add_branch("Quay")
    for body in [account_json("baker"), account_json("counter", 99), account_json("buyer", quay)] {
      expect admin().post("/accounts", body).text_at("field") == "branch_id"
    }
  })
}

test "the admin's token is a setting, so no route says that it has ended it" {
  with_server(() => {
    manager = hire("manager")
    expect manager.delete("/accounts/1/token").status() == 409
    expect manager.post("/accounts/1/token", "").status() == 409
    expect admin().get("/accounts").status() == 200
  })
}

test "whoever's account it is, their tokens end exactly when a manager is told that they have" {
  with_server(() => {
    quay = add_branch("Quay")
    holders = [admin(), hire("counter", quay), hire("baker", quay), hire("buyer"), hire("manager")]
    (manager, at) = (hire("manager"), each(0..holders.size))
    path = "/accounts/{at + 1}/token"
    var live: List<TestClient> = [holders[at]], ended = List<TestClient>()
    for _ in 0..2 {
      reply = if each(true, false) { manager.post(path, "") } else { manager.delete(path) }
      if reply.status() < 300 { ended.append(replace(edit live, [])) }
      if reply.status() == 201 { live.push(with_token("holder", reply.text_at("token"))) }
      expect live.all(client => client.get("/branches").status() == 200)
      expect ended.all(client => client.get("/branches").status() == 401)
    }
  })
}
