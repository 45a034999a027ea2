// Callers for the tests that run the whole server.
import json
import server/scenarios { Reply, TestClient, as_user }
import ./access { Role }
import ./layout { Layout }
import ./operations { Condition, Position }
import ./sample

pub const admin_token: Str = "the admin's token for tests"

pub fn with_token(name: Str, token: Str) -> TestClient {
  as_user(name).with_header("authorization", "Bearer {token}")
}

pub fn admin() -> TestClient { with_token("admin", admin_token) }

pub fn add_user(name: Str, role: Role) -> TestClient {
  body = json.object().text("name", name).text("role", role.name).finish()
  id = admin().post("/accounts", body).int_at("id")
  with_token(name, admin().post("/accounts/{id}/token", "").text_at("token"))
}

// Enters a network as "town", and returns a crew.
pub fn set_up_town(layout: Layout = sample.ring()) -> TestClient {
  expect admin().put("/networks/town", json.encode(layout)).status() == 201
  add_user("crew", :crew)
}

pub fn report_leak(crew: TestClient, main: Str) -> Reply {
  crew.post("/networks/town/repairs", json.object().text("main", main).finish())
}

pub fn finish(crew: TestClient, id: Int, main: Str) -> Reply {
  crew.post("/networks/town/repairs/{id}/finish", json.object().text("main", main).finish())
}

pub fn report_valve(crew: TestClient, valve: Str, condition: Condition) -> Reply {
  crew.put(
    "/networks/town/valves/{valve}",
    json.object().text("condition", condition.name).finish(),
  )
}

pub fn turn(crew: TestClient, valve: Str, position: Position) -> Reply {
  crew.put(
    "/networks/town/valves/{valve}/position",
    json.object().text("position", position.name).finish(),
  )
}

pub fn undo(crew: TestClient, valve: Str) -> Reply {
  crew.post("/networks/town/valves/{valve}/position/undo", "")
}

pub fn close(crew: TestClient, valves: [Str]) {
  for valve in valves { expect turn(crew, valve, :closed).status() == 200 }
}

pub fn is_conflict(reply: Reply, code: Str) -> Bool {
  reply.status() == 409 and reply.text_at("code") == code
}
