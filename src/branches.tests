import server/scenarios { anonymous }
import ./bakery { admin, branch_json, with_server }

with scenarios

test "a branch needs a name of its own and a real time zone" {
  with_server(() => {
    expect anonymous().post("/branches", branch_json("Quay")).status() == 401
    expect admin().post("/branches", branch_json("Quay")).status() == 201
    expect admin().post("/branches", branch_json("Quay")).text_at("code") == "name_taken"
    expect admin().post("/branches", branch_json(" ")).text_at("field") == "name"
    expect admin().post("/branches", branch_json("Hill", "Mars")).text_at("field") == "time_zone"
  })
}
