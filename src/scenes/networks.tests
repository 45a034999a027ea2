// Entering and reading networks.
import json
import /src/clients { add_user, admin, set_up_town, show_outage, start_repair }
import /src/layout
import /src/main { with_server }
import /src/sample

with main

test "a network reads back as it was entered, and can be replaced" {
  with_server(() => {
    (ann, ring) = (add_user("ann", :engineer), sample.ring())
    expect ann.get("/networks/town").status() == 404
    expect ann.put("/networks/town", json.encode(ring)).status() == 201
    expect ann.put("/networks/other", json.encode(ring)).status() == 201
    expect ann.get("/networks").json_at("items") == `[{"name":"other"},{"name":"town"}]`
    expect ann.get("/networks/town").body == json.encode(ring)

    var smaller = copy ring
    _ = smaller.valves.pop()
    _ = smaller.customers.pop()
    expect ann.put("/networks/town", json.encode(smaller)).status() == 200
    expect ann.get("/networks/town").body == json.encode(smaller)
    expect ann.get("/networks/other").body == json.encode(ring)
  })
}

test "a network that makes no sense is refused, and the field is named" {
  with_server(() => {
    var ring = sample.ring()
    ring.valves[2].at = "a"
    refusal = admin().put("/networks/town", json.encode(ring))
    expect refusal.status() == 400 and refusal.text_at("field") == "valves[2].at"
    expect admin().get("/networks/town").status() == 404
  })
}

test "a network is refused if a customer could never have water" {
  with_server(() => {
    var ring = sample.ring()
    ring.junctions.append(["f", "g"])
    ring.mains.push(layout.Main { id: "island", from: "f", to: "g" })
    ring.customers[2].mains = ["island"]
    refusal = admin().put("/networks/town", json.encode(ring))
    expect refusal.status() == 400 and refusal.text_at("field") == "customers[2]"
  })
}

test "work on one network leaves another alone, though their ids are the same" {
  with_server(() => {
    crew = set_up_town()
    id = start_repair(crew, "ab")
    before = show_outage(crew).body

    expect admin().put("/networks/other", json.encode(sample.ring())).status() == 201
    expect crew.put("/networks/other/valves/ab-b", `{"condition":"stuck_open"}`).status() == 200
    expect crew.put("/networks/other/valves/da-a/position", `{"position":"closed"}`).status() == 200
    leak = crew.post("/networks/other/repairs", `{"main":"ab"}`)
    expect crew.post("/networks/other/repairs/{id}/finish", `{"main":"ab"}`).status() == 404
    expect show_outage(crew).body == before
    expect crew.get("/networks/town/valves/ab-b").text_at("condition") == "working"

    done = crew.post("/networks/other/repairs/{leak.int_at("id")}/finish", `{"main":"ab"}`)
    expect done.json_at("reopen") == `["ab-a","bc-c"]`
  })
}
