import server/scenarios
import ./bakery { admin, cleaning_json, hire, name_json, open_shop, with_server }

with scenarios

test "only a branch's own bakers, or a manager, log its equipment and cleanings" {
  with_server(() => {
    (quay, hill) = (open_shop("Quay"), open_shop("Hill"))
    (path, cleaning) = ("/branches/{quay.id}", cleaning_json(quay.mixer, "06:00"))
    id = quay.baker.post("{path}/cleanings", cleaning).int_at("id")
    for client in [hill.baker, quay.counter, hire("buyer")] {
      expect client.post("{path}/equipment", name_json("tray")).status() == 403
      expect client.post("{path}/cleanings", cleaning).status() == 403
      expect client.post("{path}/cleanings/{id}/retract", "").status() == 403
      expect client.get("{path}/equipment").int_at("items.size") == 2
    }

    // Nor can they get at it through their own branch.
    expect hill.clean(quay.mixer, "06:00").text_at("field") == "equipment_id"
    expect hill.baker.post("/branches/{hill.id}/cleanings/{id}/retract", "").status() == 404

    expect admin().post("{path}/cleanings", cleaning).status() == 201
    expect admin().post("/branches/99/cleanings", cleaning).status() == 404
    expect admin().post("{path}/equipment", name_json("oven")).status() == 409
    expect admin().post("{path}/equipment", name_json("Oven ")).status() == 409
  })
}

test "a cleaning needs a kind, and a time that has passed and says its offset" {
  with_server(() => {
    quay = open_shop("Quay")
    for time in ["09:30", "2027-03-01T06:00:00", ""] {
      expect quay.clean(quay.mixer, time).status() == 400
    }

    expect quay.clean(quay.mixer, "06:00", "quick").text_at("field") == "kind"

    // However long ago it was, it has to read back, or it would break the branch's log.
    expect quay.clean(quay.mixer, "0000-01-01T00:00:00Z").status() == 201
    log = quay.baker.get("/branches/{quay.id}/cleanings")
    expect log.text_at("items.0.finished_at") == "0000-01-01T00:00:00.000Z"
  })
}

test "a retracted cleaning stays in the log, which shows the latest first" {
  with_server(() => {
    quay = open_shop("Quay")
    _ = quay.clean(quay.oven, "05:00", "partial")
    id = quay.clean(quay.mixer, "06:00").int_at("id")
    expect quay.baker.post("/branches/{quay.id}/cleanings/{id}/retract", "").status() == 204
    log = quay.counter.get("/branches/{quay.id}/cleanings")
    expect log.int_at("items.0.retracted_by") == log.int_at("items.0.logged_by")
    expect log.text_at("items.1.kind") == "partial"
  })
}
