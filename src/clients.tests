// Callers for the tests that run the whole server. They work on the network "town", and know a
// repair by its id.
import json
import server/scenarios { Reply, TestClient, as_user }
import ./access { Role }
import ./layout { Layout }
import ./main { admin_token }
import ./operations { Condition, Position }
import ./sample

pub fn with_token(name: Str, token: Str) -> TestClient {
  as_user(name).with_header("authorization", "Bearer {token}")
}

pub fn admin() -> TestClient { with_token("admin", admin_token) }

pub fn add_user(name: Str, role: Role) -> TestClient {
  body = json.object().text("name", name).text("role", role.name).finish()
  id = admin().post("/accounts", body).int_at("id")
  with_token(name, admin().post("/accounts/{id}/token", "").text_at("token"))
}

// Enters a network as "town", and returns a crew.
pub fn set_up_town(layout: Layout = sample.ring()) -> TestClient {
  expect admin().put("/networks/town", json.encode(layout)).status() == 201
  add_user("crew", :crew)
}

pub fn report_leak(crew: TestClient, main: Str) -> Reply {
  crew.post("/networks/town/repairs", json.object().text("main", main).finish())
}

// Reports a leak, and returns the id of its repair.
pub fn start_repair(crew: TestClient, main: Str) -> Int { report_leak(crew, main).int_at("id") }

pub fn show_repair(user: TestClient, id: Int) -> Reply { user.get("/networks/town/repairs/{id}") }
pub fn show_outage(user: TestClient) -> Reply { user.get("/networks/town/outage") }

// Whether the repair is safe to dig, and its `to_close`, as in `unsafe ["v2"]`.
pub fn digging(user: TestClient, id: Int) -> Text {
  reply = show_repair(user, id)
  verdict = if json.decode<Bool>(reply.json_at("safe_to_dig")) { "safe" } else { "unsafe" }
  "{verdict} {reply.json_at("to_close")}"
}

pub fn finish(crew: TestClient, id: Int, main: Str) -> Reply {
  finish_with(crew, id, json.object().text("main", main).finish())
}

// For a finish whose body may not name a main.
pub fn finish_with(crew: TestClient, id: Int, body: Str) -> Reply {
  crew.post("/networks/town/repairs/{id}/finish", body)
}

pub fn report_valve(crew: TestClient, valve: Str, condition: Condition) -> Reply {
  crew.put(
    "/networks/town/valves/{valve}",
    json.object().text("condition", condition.name).finish(),
  )
}

pub fn turn(crew: TestClient, valve: Str, position: Position) -> Reply {
  crew.put(
    "/networks/town/valves/{valve}/position",
    json.object().text("position", position.name).finish(),
  )
}

pub fn undo(crew: TestClient, valve: Str) -> Reply {
  crew.post("/networks/town/valves/{valve}/position/undo", "")
}

pub fn close(crew: TestClient, valves: [Str]) {
  for valve in valves { expect turn(crew, valve, :closed).status() == 200 }
}

pub fn is_conflict(reply: Reply, code: Str) -> Bool {
  reply.status() == 409 and reply.text_at("code") == code
}
