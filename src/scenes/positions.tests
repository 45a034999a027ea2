// Turning valves, and when that makes a repair safe to dig.
import tasks
import /src/clients {
  add_user, close, digging, finish, is_conflict, report_leak, report_valve, set_up_town,
  show_outage, show_repair, start_repair, turn,
}
import /src/gardens { positions, set_up_kloof_leak }
import /src/main { with_server }
import /src/sample

with main

// ## Sending a position

test "a crew may turn a valve that nobody listed, unless it's stuck the other way" {
  with_server(() => {
    crew = set_up_town(sample.gardens())
    closed = turn(crew, "v3", :closed)
    expect closed.status() == 200 and positions(crew) == "open open closed"
    expect closed.json_at("valve") == crew.get("/networks/town/valves/v3").body
    expect closed.json_at("outage") == show_outage(crew).body
    expect turn(crew, "v3", :open).text_at("valve.position") == "open"

    _ = (report_valve(crew, "v2", :stuck_open), report_valve(crew, "v3", :stuck_closed))
    expect is_conflict(turn(crew, "v2", :closed), "stuck")
    expect is_conflict(turn(crew, "v3", :open), "stuck")
    expect turn(crew, "v2", :open).status() == 200 and turn(crew, "v3", :closed).status() == 200
    expect positions(crew) == "open open closed"
  })
}

test "a valve that a repair holds can't be opened, whatever its position or its condition" {
  with_server(() => {
    (crew, _) = set_up_kloof_leak()
    expect is_conflict(turn(crew, "v1", :open), "in_use")
    close(crew, ["v1"])
    expect is_conflict(turn(crew, "v1", :open), "in_use")
    _ = report_valve(crew, "v1", :stuck_closed)
    expect is_conflict(turn(crew, "v1", :open), "in_use")
    expect positions(crew) == "closed open open"
  })
}

test "a position has to come from a crew, be open or closed, and be of a valve in the network" {
  with_server(() => {
    crew = set_up_town(sample.gardens())
    expect turn(add_user("planner", :planner), "v3", :closed).status() == 403
    expect turn(crew, "nowhere", :closed).status() == 404
    expect turn(crew, "v3", :unknown).status() == 400
    expect crew.put("/networks/town/valves/v3/position", `{}`).status() == 400
    expect crew.put("/networks/other/valves/v3/position", `{"position":"closed"}`).status() == 404
    expect positions(crew) == "open open open"
  })
}

// ## Digging

test "a repair is safe to dig once its last valve is closed" {
  with_server(() => {
    (crew, repair) = set_up_kloof_leak()
    expect digging(crew, repair) == `unsafe ["v1","v2"]`
    close(crew, ["v1", "v1"])
    expect digging(crew, repair) == `unsafe ["v2"]`
    close(crew, ["v2"])
    expect digging(crew, repair) == "safe []"
  })
}

test "a closed valve serves any repair, and a late retry doesn't open it" {
  with_server(() => {
    (crew, first) = set_up_kloof_leak()
    second = start_repair(crew, "mill")
    close(crew, ["v1", "v2"])
    expect digging(crew, first) == "safe []" and digging(crew, second) == `unsafe ["v3"]`

    done = finish(crew, first, "kloof")
    expect done.json_at("reopen") == `["v1"]` and done.json_at("to_open") == `["v1"]`
    expect done.json_at("keep_closed") == `["v2"]`
    expect is_conflict(turn(crew, "v2", :open), "in_use")
    expect is_conflict(turn(crew, "v3", :open), "in_use")

    retrying = crew.with_header("idempotency-key", "k")
    expect turn(retrying, "v1", :open).status() == 200
    third = start_repair(crew, "kloof")
    expect digging(crew, third) == `unsafe ["v1"]`

    close(crew, ["v1"])
    again = turn(retrying, "v1", :open)
    expect again.status() == 200 and again.text_at("valve.position") == "closed"
    expect again.json_at("valve.keep_closed") == "true" and digging(crew, third) == "safe []"
  })
}

test "a repair that can't be isolated isn't safe, though it has nothing left to close" {
  with_server(() => {
    (crew, repair) = set_up_kloof_leak()
    close(crew, ["v1", "v2"])
    expect report_valve(crew, "v1", :stuck_open).text_at("valve.position") == "open"
    expect show_repair(crew, repair).text_at("status") == "cannot_isolate"
    expect digging(crew, repair) == "unsafe []"
    expect is_conflict(turn(crew, "v2", :open), "in_use")

    unlisted = turn(crew, "v3", :closed)
    expect unlisted.status() == 200 and unlisted.json_at("outage.to_open") == `["v3"]`
  })
}

test "when a valve is opened as a leak is reported, just one of the crews may go ahead" {
  with_server(() => {
    crew = set_up_town(sample.gardens())
    close(crew, ["v1", "v2"])
    opener = each(0, 1)
    replies = simulate(only: [], () => tasks.map_index(2, i => {
      if i == opener { turn(crew, "v1", :open) } else { report_leak(crew, "kloof") }
    }))

    if replies[1 - opener].json_at("safe_to_dig") == "true" {
      expect is_conflict(replies[opener], "in_use") and positions(crew) == "closed closed open"
    } else {
      expect replies[opener].status() == 200 and positions(crew) == "open closed open"
    }
  })
}
