// Taking back a position.
import json
import tasks
import server/scenarios { kill, start }
import /src/clients {
  add_user, admin, close, digging, finish, is_conflict, report_valve, set_up_town, show_outage,
  show_repair, start_repair, turn, undo,
}
import /src/gardens {
  gardens_with, gardens_with_v2_for_v3, positions, set_up_kloof_leak, set_up_wide_repair,
}
import /src/main { with_server }
import /src/operations
import /src/sample

with main

test "a crew takes back a slip on a valve that a repair holds, and only once" {
  with_server(() => {
    (crew, repair) = set_up_kloof_leak()
    close(crew, ["v1", "v2"])
    expect is_conflict(turn(crew, "v2", :open), "in_use")

    undone = undo(crew, "v2")
    expect undone.status() == 200 and undone.text_at("valve.position") == "open"
    expect undone.json_at("valve.keep_closed") == "true"
    expect show_repair(crew, repair).json_at("closing_list") == `["v1","v2"]`
    expect digging(crew, repair) == `unsafe ["v2"]`

    expect is_conflict(undo(crew, "v2"), "nothing_to_undo")
    close(crew, ["v2"])
    expect digging(crew, repair) == "safe []"
  })
}

test "the outage no longer names those whom a slip seemed to cut off" {
  with_server(() => {
    crew = set_up_town(sample.gardens())
    close(crew, ["v1", "v3"])
    expect show_outage(crew).json_at("affected")
      == `{"household_count":1,"households":["12-kloof"],"tanker_sites":["clinic"]}`

    undone = undo(crew, "v3")
    expect positions(crew) == "closed open open"
    expect undone.json_at("outage.closed_valves") == `["v1"]`
    expect undone.json_at("outage.to_open") == `["v1"]`
    expect undone.json_at("outage.affected")
      == `{"household_count":0,"households":[],"tanker_sites":[]}`
  })
}

test "a valve whose opening is taken back is to be opened again" {
  with_server(() => {
    (crew, repair) = set_up_kloof_leak()
    close(crew, ["v1", "v2"])
    _ = finish(crew, repair, "kloof")
    expect turn(crew, "v2", :open).json_at("outage.affected")
      == `{"household_count":0,"households":[],"tanker_sites":[]}`

    undone = undo(crew, "v2")
    expect undone.text_at("valve.position") == "unknown"
    expect show_repair(crew, repair).json_at("to_open") == `["v1","v2"]`
    expect undone.json_at("outage.to_open") == `["v1","v2"]`
    expect undone.json_at("outage.affected.households") == `["12-kloof"]`

    expect is_conflict(undo(crew, "v2"), "nothing_to_undo")
    expect positions(crew) == "closed unknown open"
  })
}

test "a repair that a slip has narrowed doesn't get its other valves back" {
  with_server(() => {
    (crew, repair) = set_up_wide_repair()
    close(crew, ["v2"])
    expect show_repair(crew, repair).json_at("closing_list") == `["v1","v2"]`

    undone = undo(crew, "v2")
    expect undone.text_at("valve.position") == "open"
    expect show_repair(crew, repair).json_at("closing_list") == `["v1","v2"]`
    expect digging(crew, repair) == `unsafe ["v2"]` and undone.json_at("outage.to_open") == `["v3"]`
  })
}

test "a repair doesn't narrow on an undo, but once a crew closes the last of its nearest valves" {
  with_server(() => {
    crew = set_up_town(sample.gardens())
    close(crew, ["v1", "v2"])
    _ = turn(crew, "v1", :open)
    repair = start_repair(crew, "kloof")
    _ = (report_valve(crew, "v2", :stuck_open), report_valve(crew, "v2", :working))
    close(crew, ["v2"])
    expect show_repair(crew, repair).json_at("closing_list") == `["v1","v2","v3"]`

    expect undo(crew, "v1").text_at("valve.position") == "unknown"
    expect show_repair(crew, repair).json_at("closing_list") == `["v1","v2","v3"]`
    close(crew, ["v1"])
    expect show_repair(crew, repair).json_at("closing_list") == `["v1","v2"]`
  })
}

test "an undo of the wrong valve doesn't make a repair safe to dig" {
  with_server(() => {
    crew = set_up_town(sample.gardens())
    _ = (turn(crew, "v2", :closed), turn(crew, "v2", :open))
    repair = start_repair(crew, "kloof")
    close(crew, ["v1"])

    undone = undo(crew, "v2")
    expect undone.status() == 200 and digging(crew, repair) == `unsafe ["v2"]`
    expect undone.text_at("valve.position") == "unknown"

    close(crew, ["v2"])
    expect digging(crew, repair) == "safe []"
    expect undo(crew, "v2").text_at("valve.position") == "unknown"
  })
}

test "an undo of a slip that changed nothing doesn't close a valve, though no repair holds it" {
  with_server(() => {
    crew = set_up_town(sample.gardens())
    _ = (turn(crew, "v2", :closed), turn(crew, "v2", :open), turn(crew, "v2", :open))

    undone = undo(crew, "v2")
    expect undone.text_at("valve.position") == "unknown"
    expect undone.json_at("outage.to_open") == `["v2"]`
    expect undone.json_at("outage.affected")
      == `{"household_count":0,"households":[],"tanker_sites":[]}`

    close(crew, ["v1"])
    expect digging(crew, start_repair(crew, "kloof")) == `unsafe ["v2"]`
  })
}

test "an undo has to come from a crew, and be of a valve that was sent a position in that network" {
  with_server(() => {
    crew = set_up_town(sample.gardens())
    close(crew, ["v3"])
    expect undo(add_user("planner", :planner), "v3").status() == 403
    expect is_conflict(undo(crew, "v1"), "nothing_to_undo")
    expect undo(crew, "nowhere").status() == 404

    elsewhere = "/networks/other/valves/v3/position/undo"
    expect crew.post(elsewhere, "").status() == 404
    expect admin().put("/networks/other", json.encode(sample.gardens())).status() == 201
    expect is_conflict(crew.post(elsewhere, ""), "nothing_to_undo")
    expect positions(crew) == "open open closed"
  })
}

test "another crew takes back a position that was sent twice, after a replacement and a restart" {
  with_server(() => {
    close(set_up_town(sample.gardens()), ["v3", "v3"])
    expect admin().put("/networks/town", json.encode(sample.gardens())).status() == 200
    kill()
    start([])

    undone = undo(add_user("other", :crew), "v3")
    expect undone.status() == 200 and undone.text_at("valve.position") == "open"
    expect undone.json_at("outage.closed_valves") == "[]"
  })
}

test "an undo doesn't make a repair safe with a valve that was only closed before it moved" {
  with_server(() => {
    crew = set_up_town(sample.gardens())
    close(crew, ["v1", "v2", "v3"])
    _ = (turn(crew, "v1", :open), turn(crew, "v2", :open))
    body = gardens_with([("v1", "kloof", "molteno"), ("v2", "mill", "b"), ("v3", "mill", "a")])
    expect admin().put("/networks/town", body).status() == 200
    expect positions(crew) == "open open unknown"

    for valve in ["v1", "v2", "v3"] { expect undo(crew, valve).status() == 200 }

    expect positions(crew) == "unknown unknown open"
    close(crew, ["v3"])
    expect digging(crew, start_repair(crew, "mill")) == `unsafe ["v2"]`
  })
}

test "a valve that's left out and put back is open, with nothing to take back" {
  with_server(() => {
    crew = set_up_town(sample.gardens())
    close(crew, ["v3"])
    without_v3 = gardens_with([("v1", "kloof", "molteno"), ("v2", "kloof", "a")])
    expect admin().put("/networks/town", without_v3).status() == 200
    expect admin().put("/networks/town", json.encode(sample.gardens())).status() == 200
    expect is_conflict(undo(crew, "v3"), "nothing_to_undo") and positions(crew) == "open open open"
  })
}

test "an undo doesn't close a valve that has since stuck open, even once it's mended" {
  with_server(() => {
    crew = set_up_town(sample.gardens())
    close(crew, ["v1", "v2"])
    _ = (turn(crew, "v2", :open), report_valve(crew, "v2", :stuck_open))
    condition = each(operations.Condition.stuck_open, :working)
    _ = report_valve(crew, "v2", condition)

    undone = undo(crew, "v2")
    expect undone.text_at("valve.position") == "open"
    expect undone.text_at("valve.condition") == condition.name
    expect undone.json_at("outage.affected.households") == "[]"
    expect is_conflict(undo(crew, "v2"), "nothing_to_undo")

    _ = report_valve(crew, "v2", :working)
    expect digging(crew, start_repair(crew, "kloof")) == `unsafe ["v2"]`
  })
}

test "an undo doesn't open a valve that has since stuck closed, so those behind it stay named" {
  with_server(() => {
    crew = set_up_town(sample.gardens())
    close(crew, ["v1", "v3"])
    _ = report_valve(crew, "v3", :stuck_closed)
    is_mended = each(true, false)
    if is_mended { _ = report_valve(crew, "v3", :working) }
    expect undo(crew, "v3").text_at("valve.position")
      == if is_mended { "unknown" } else { "closed" }

    mended = report_valve(crew, "v3", :working)
    expect mended.json_at("outage.to_open") == `["v1","v3"]`
    expect mended.json_at("outage.affected.tanker_sites") == `["clinic"]`
  })
}

test "a report of a condition is nothing to take back, and `working` leaves an undo as it was" {
  with_server(() => {
    crew = set_up_town(sample.gardens())
    close(crew, ["v1"])
    _ = (report_valve(crew, "v1", :working), report_valve(crew, "v3", :stuck_closed))
    expect is_conflict(undo(crew, "v3"), "nothing_to_undo")
    expect undo(crew, "v1").status() == 200 and positions(crew) == "open open closed"
  })
}

test "a slip on a valve that's stuck closed and has moved is taken back to unknown" {
  with_server(() => {
    crew = set_up_town(sample.gardens())
    _ = report_valve(crew, "v2", :stuck_closed)
    expect admin().put("/networks/town", gardens_with_v2_for_v3()).status() == 200
    close(crew, ["v2"])

    undone = undo(crew, "v2")
    expect undone.text_at("valve.position") == "unknown"
    expect undone.text_at("valve.condition") == "stuck_closed"
  })
}

test "when two crews take back a position at once, just one of them does" {
  with_server(() => {
    crews = [set_up_town(sample.gardens()), add_user("other", :crew)]
    close(crews[0], ["v3"])
    replies = simulate(only: [], () => tasks.map_index(2, i => undo(crews[i], "v3")))
    expect replies.count(reply => reply.status() == 200) == 1
    expect replies.count(reply => is_conflict(reply, "nothing_to_undo")) == 1
    expect positions(crews[0]) == "open open open"
  })
}
