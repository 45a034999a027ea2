// Tokens, and what each role may do.
import json
import server/access_test { Customer }
import server/scenarios { anonymous }
import /src/clients {
  add_user, admin, close, finish, report_leak, report_valve, start_repair, undo,
}
import /src/main { with_server }
import /src/sample

with main

// ## Tokens

test "only an admin hands out tokens, and a new token ends the last one" {
  with_server(() => {
    ann = add_user("ann", :engineer)
    expect ann.get("/networks").int_at("items.size") == 0
    expect anonymous().get("/networks").status() == 401
    expect ann.post("/accounts/2/token", "").status() == 403
    expect admin().post("/accounts/2/token", "").status() == 201
    expect ann.get("/networks").status() == 401
  })
}

test "a token that was issued to account 1 is ended by issuing another" {
  with_server(() => {
    token = admin().post("/accounts/1/token", "").text_at("token")
    holder = clients.with_token("holder", token)
    expect holder.get("/networks").status() == 200
    expect admin().post("/accounts/1/token", "").status() == 201
    expect holder.get("/networks").status() == 401
    expect admin().get("/networks").status() == 200
  })
}

test "the retry of a request for a token issues another" {
  with_server(() => {
    id = admin().post("/accounts", `{"name":"ann","role":"planner"}`).int_at("id")
    retrying = admin().with_header("idempotency-key", "k")
    (first, second) =
      (retrying.post("/accounts/{id}/token", ""), retrying.post("/accounts/{id}/token", ""))
    expect first.status() == 201 and second.status() == 201
    expect clients.with_token("first", first.text_at("token")).get("/networks").status() == 401
    expect clients.with_token("second", second.text_at("token")).get("/networks").status() == 200
  })
}

// ## Roles

fn set_up_roles(name: Str) -> Customer {
  engineer = add_user("{name} engineer", :engineer)
  (crew, planner) = (add_user("{name} crew", :crew), add_user("{name} planner", :planner))
  var ring = sample.ring()
  ring.reservoirs.push("spare")
  _ = engineer.put("/networks/town", json.encode(ring))

  id = start_repair(crew, "ab")
  _ = (report_leak(crew, "spur"), report_valve(crew, "ab-b", :stuck_open), finish(crew, id, "ab"))
  close(crew, ["spur-c", "cd-c"])
  expect undo(crew, "cd-c").status() == 200
  for path in ["", "/outage", "/repairs", "/repairs/{id}", "/valves/ab-b"] {
    expect planner.get("/networks/town{path}").status() == 200
  }

  Customer {
    people: [engineer, crew, planner],
    staff: [admin()],
    staff_only: ["/accounts/*"],
    refused: [(planner, "POST PUT PATCH DELETE /*"), (crew, "PUT /networks/:name")],
  }
}

// This finds each route by itself, including any that's added later.
test "planners only read, crews can't change a network, and only admins manage accounts" {
  set_time_limit(5m)
  access_test.run(with_server, set_up_roles, [:shared("/networks/*")])
}
