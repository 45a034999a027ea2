// These tests run the real server beside an empty database, on a simulated network and clock.
import json
import keys { FakeKeys }
import server/db { Schema }
import server/scenarios { TestClient, anonymous }
import server/test_db
import ./clients { add_user, admin, admin_token }
import ./layout
import ./sample

with scenarios

// The test database accepts any client, so its password is empty.
with Keys, KeyChecks =
  FakeKeys.with_keys([("DATABASE_URL", "".bytes), ("ADMIN_TOKEN", admin_token.bytes)])

fn with_server(scene: fn()) { test_db.run(main, database.Migrations.steps, scene) }

test "only an admin hands out tokens, and a new token ends the last one" {
  with_server(() => {
    ann = add_user("ann", :engineer)
    expect ann.get("/networks").int_at("items.size") == 0
    expect anonymous().get("/networks").status() == 401
    expect ann.post("/accounts/2/token", "").status() == 403
    expect admin().post("/accounts/2/token", "").status() == 201
    expect ann.get("/networks").status() == 401
  })
}

// ## Networks

test "a network reads back as it was entered, and can be replaced" {
  with_server(() => {
    (ann, ring) = (add_user("ann", :engineer), sample.ring())
    expect ann.get("/networks/town").status() == 404
    expect ann.put("/networks/town", json.encode(ring)).status() == 201
    expect ann.put("/networks/other", json.encode(ring)).status() == 201
    expect ann.get("/networks").json_at("items") == `[{"name":"other"},{"name":"town"}]`
    expect ann.get("/networks/town").body == json.encode(ring)

    var smaller = copy ring
    _ = smaller.valves.pop()
    _ = smaller.customers.pop()
    expect ann.put("/networks/town", json.encode(smaller)).status() == 204
    expect ann.get("/networks/town").body == json.encode(smaller)
    expect ann.get("/networks/other").body == json.encode(ring)
  })
}

test "a network that makes no sense is refused, and the field is named" {
  with_server(() => {
    var ring = sample.ring()
    ring.valves[2].at = "a"
    refusal = admin().put("/networks/town", json.encode(ring))
    expect refusal.status() == 400 and refusal.text_at("field") == "valves[2].at"
    expect admin().get("/networks/town").status() == 404
  })
}

test "a network is refused if a customer could never have water" {
  with_server(() => {
    var ring = sample.ring()
    ring.junctions.append(["f", "g"])
    ring.mains.push(layout.Main { id: "island", from: "f", to: "g" })
    ring.customers[2].mains = ["island"]
    refusal = admin().put("/networks/town", json.encode(ring))
    expect refusal.status() == 400 and refusal.text_at("field") == "customers[2]"
  })
}
