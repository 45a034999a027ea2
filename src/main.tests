// These tests run the real server beside an empty database, on a simulated network and clock.
import json
import sql
import tasks
import server/db { Schema }
import server/scenarios { TestClient, anonymous, becomes_true, checkpoint, kill, move_clock, start }
import server/test_db
import ./clients {
  add_user, admin, close, digging, finish, finish_with, is_conflict, report_leak, report_valve,
  set_up_town, show_outage, show_repair, start_repair, turn, undo,
}
import ./field_day
import ./gardens {
  gardens_with, gardens_with_v2_for_v3, positions, set_up_kloof_leak, set_up_wide_repair,
  split_gardens,
}
import ./sample
import ./operations

with main

pub fn with_server(scene: fn()) { test_db.run(main, database.Migrations.steps, scene) }

// The database starts with just these migrations and rows, and the server runs the rest.
pub fn with_old_database(migrations: [db.Step], inserts: [Sql], autostart: Bool, scene: fn()) {
  test_db.run(main, migrations, autostart, inserts: inserts, scene)
}

// ## Stuck valves

test "a stuck valve widens every shutdown that relied on it, and later ones too" {
  with_server(() => {
    crew = set_up_town()
    _ = (report_leak(crew, "ab"), report_leak(crew, "bc"))

    stuck = report_valve(crew, "ab-b", :stuck_open)
    expect stuck.status() == 200 and stuck.json_at("also_close") == `["ab-a","bc-c"]`
    expect stuck.json_at("outage.repairs.0.closing_list") == `["ab-a","bc-c"]`
    expect stuck.json_at("outage.repairs.1.closing_list") == `["ab-a","bc-c"]`
    expect crew.get("/networks/town/valves/ab-b").body
      == `{"id":"ab-b","main":"ab","at":"b","condition":"stuck_open","position":"open","keep_closed":false}`

    expect report_leak(crew, "ab").json_at("closing_list") == `["ab-a","bc-c"]`
    expect report_valve(crew, "nowhere", :stuck_open).status() == 404
  })
}

test "a leak that can't be isolated gets a closing list once its valve is mended" {
  with_server(() => {
    crew = set_up_town()
    repair = start_repair(crew, "trunk")
    stuck = report_valve(crew, "trunk-dam", :stuck_open)
    expect stuck.text_at("outage.repairs.0.status") == "cannot_isolate"
    expect not stuck.contains("closing_list")
    expect show_repair(crew, repair).json_at("stuck_valves") == `["trunk-dam"]`
    expect show_repair(crew, repair).json_at("keep_closed") == `["ab-a","da-a"]`

    expect report_valve(crew, "trunk-dam", :working).json_at("also_close") == `["trunk-dam"]`
    expect show_repair(crew, repair).json_at("closing_list") == `["ab-a","da-a","trunk-dam"]`
  })
}

test "those behind a valve that's stuck closed stay dry until it's mended and opened" {
  with_server(() => {
    crew = set_up_town()
    id = start_repair(crew, "spur")
    _ = report_valve(crew, "spur-c", :stuck_closed)
    expect finish(crew, id, "spur").json_at("reopen") == "[]"
    expect show_outage(crew).json_at("affected.tanker_sites") == `["clinic"]`

    mended = report_valve(crew, "spur-c", :working)
    expect mended.json_at("valve.keep_closed") == "false"
    expect mended.json_at("outage.affected.tanker_sites") == `["clinic"]`
    expect turn(crew, "spur-c", :open).json_at("outage.affected.tanker_sites") == "[]"
  })
}

test "a leak and stuck valves that are reported at once all end up in its list" {
  with_server(() => {
    crew = set_up_town()
    _ = simulate(only: [], () => tasks.map_index(3, i => match i {
      0 => report_valve(crew, "ab-b", :stuck_open).status()
      1 => report_leak(crew, "ab").status()
      else => report_valve(crew, "bc-c", :stuck_open).status()
    }))

    expect show_outage(crew).json_at("repairs.0.closing_list") == `["ab-a","cd-c","spur-c"]`
  })
}

// ## Positions

test "a valve is where it stuck, and once it's mended is open or unknown" {
  with_server(() => {
    crew = set_up_town(sample.gardens())
    expect positions(crew) == "open open open"
    expect report_valve(crew, "v3", :stuck_closed).text_at("valve.position") == "closed"
    expect report_valve(crew, "v3", :working).text_at("valve.position") == "unknown"
    expect report_valve(crew, "v3", :stuck_open).text_at("valve.position") == "open"
    expect report_valve(crew, "v3", :working).text_at("valve.position") == "open"
  })
}

test "a crew may turn a valve that nobody listed, unless it's stuck the other way" {
  with_server(() => {
    crew = set_up_town(sample.gardens())
    closed = turn(crew, "v3", :closed)
    expect closed.status() == 200 and positions(crew) == "open open closed"
    expect closed.json_at("valve") == crew.get("/networks/town/valves/v3").body
    expect closed.json_at("outage") == show_outage(crew).body
    expect turn(crew, "v3", :open).text_at("valve.position") == "open"

    _ = (report_valve(crew, "v2", :stuck_open), report_valve(crew, "v3", :stuck_closed))
    expect is_conflict(turn(crew, "v2", :closed), "stuck")
    expect is_conflict(turn(crew, "v3", :open), "stuck")
    expect turn(crew, "v2", :open).status() == 200 and turn(crew, "v3", :closed).status() == 200
    expect positions(crew) == "open open closed"
  })
}

test "a valve that a repair holds can't be opened, whatever its position or its condition" {
  with_server(() => {
    (crew, _) = set_up_kloof_leak()
    expect is_conflict(turn(crew, "v1", :open), "in_use")
    close(crew, ["v1"])
    expect is_conflict(turn(crew, "v1", :open), "in_use")
    _ = report_valve(crew, "v1", :stuck_closed)
    expect is_conflict(turn(crew, "v1", :open), "in_use")
    expect positions(crew) == "closed open open"
  })
}

test "a position has to come from a crew, be open or closed, and be of a valve in the network" {
  with_server(() => {
    crew = set_up_town(sample.gardens())
    expect turn(add_user("planner", :planner), "v3", :closed).status() == 403
    expect turn(crew, "nowhere", :closed).status() == 404
    expect turn(crew, "v3", :unknown).status() == 400
    expect crew.put("/networks/town/valves/v3/position", `{}`).status() == 400
    expect crew.put("/networks/other/valves/v3/position", `{"position":"closed"}`).status() == 404
    expect positions(crew) == "open open open"
  })
}

// ## Digging

test "a repair is safe to dig once its last valve is closed" {
  with_server(() => {
    (crew, repair) = set_up_kloof_leak()
    expect digging(crew, repair) == `unsafe ["v1","v2"]`
    close(crew, ["v1", "v1"])
    expect digging(crew, repair) == `unsafe ["v2"]`
    close(crew, ["v2"])
    expect digging(crew, repair) == "safe []"
  })
}

test "a closed valve serves any repair, and a late retry doesn't open it" {
  with_server(() => {
    (crew, first) = set_up_kloof_leak()
    second = start_repair(crew, "mill")
    close(crew, ["v1", "v2"])
    expect digging(crew, first) == "safe []" and digging(crew, second) == `unsafe ["v3"]`

    done = finish(crew, first, "kloof")
    expect done.json_at("reopen") == `["v1"]` and done.json_at("to_open") == `["v1"]`
    expect done.json_at("keep_closed") == `["v2"]`
    expect is_conflict(turn(crew, "v2", :open), "in_use")
    expect is_conflict(turn(crew, "v3", :open), "in_use")

    retrying = crew.with_header("idempotency-key", "k")
    expect turn(retrying, "v1", :open).status() == 200
    third = start_repair(crew, "kloof")
    expect digging(crew, third) == `unsafe ["v1"]`

    close(crew, ["v1"])
    again = turn(retrying, "v1", :open)
    expect again.status() == 200 and again.text_at("valve.position") == "closed"
    expect again.json_at("valve.keep_closed") == "true" and digging(crew, third) == "safe []"
  })
}

test "a wrong report that a valve is stuck closed doesn't outlast the report that it's working" {
  with_server(() => {
    (crew, repair) = set_up_kloof_leak()
    close(crew, ["v1"])
    _ = report_valve(crew, "v2", :stuck_closed)
    expect digging(crew, repair) == "safe []"

    mended = report_valve(crew, "v2", :working)
    expect digging(crew, repair) == `unsafe ["v2"]`
    expect mended.text_at("valve.position") == "unknown" and mended.json_at("also_close") == "[]"

    expect report_valve(crew, "v1", :working).text_at("valve.position") == "closed"
    _ = report_valve(crew, "v3", :stuck_open)
    expect report_valve(crew, "v3", :working).text_at("valve.position") == "open"

    _ = report_valve(crew, "v1", :stuck_closed)
    undone = undo(crew, "v1")
    expect undone.status() == 200 and undone.text_at("valve.position") == "closed"
  })
}

test "a repair that can't be isolated isn't safe, though it has nothing left to close" {
  with_server(() => {
    (crew, repair) = set_up_kloof_leak()
    close(crew, ["v1", "v2"])
    expect report_valve(crew, "v1", :stuck_open).text_at("valve.position") == "open"
    expect show_repair(crew, repair).text_at("status") == "cannot_isolate"
    expect digging(crew, repair) == "unsafe []"
    expect is_conflict(turn(crew, "v2", :open), "in_use")

    unlisted = turn(crew, "v3", :closed)
    expect unlisted.status() == 200 and unlisted.json_at("outage.to_open") == `["v3"]`
  })
}

test "when a valve is opened as a leak is reported, just one of the crews may go ahead" {
  with_server(() => {
    crew = set_up_town(sample.gardens())
    close(crew, ["v1", "v2"])
    opener = each(0, 1)
    replies = simulate(only: [], () => tasks.map_index(2, i => {
      if i == opener { turn(crew, "v1", :open) } else { report_leak(crew, "kloof") }
    }))

    if replies[1 - opener].json_at("safe_to_dig") == "true" {
      expect is_conflict(replies[opener], "in_use") and positions(crew) == "closed closed open"
    } else {
      expect replies[opener].status() == 200 and positions(crew) == "open closed open"
    }
  })
}

// ## Taking back a position

test "a crew takes back a slip on a valve that a repair holds, and only once" {
  with_server(() => {
    (crew, repair) = set_up_kloof_leak()
    close(crew, ["v1", "v2"])
    expect is_conflict(turn(crew, "v2", :open), "in_use")

    undone = undo(crew, "v2")
    expect undone.status() == 200 and undone.text_at("valve.position") == "open"
    expect undone.json_at("valve.keep_closed") == "true"
    expect show_repair(crew, repair).json_at("closing_list") == `["v1","v2"]`
    expect digging(crew, repair) == `unsafe ["v2"]`

    expect is_conflict(undo(crew, "v2"), "nothing_to_undo")
    close(crew, ["v2"])
    expect digging(crew, repair) == "safe []"
  })
}

test "the outage no longer names those whom a slip seemed to cut off" {
  with_server(() => {
    crew = set_up_town(sample.gardens())
    close(crew, ["v1", "v3"])
    expect show_outage(crew).json_at("affected")
      == `{"household_count":1,"households":["12-kloof"],"tanker_sites":["clinic"]}`

    undone = undo(crew, "v3")
    expect positions(crew) == "closed open open"
    expect undone.json_at("outage.closed_valves") == `["v1"]`
    expect undone.json_at("outage.to_open") == `["v1"]`
    expect undone.json_at("outage.affected")
      == `{"household_count":0,"households":[],"tanker_sites":[]}`
  })
}

test "a valve whose opening is taken back is to be opened again" {
  with_server(() => {
    (crew, repair) = set_up_kloof_leak()
    close(crew, ["v1", "v2"])
    _ = finish(crew, repair, "kloof")
    expect turn(crew, "v2", :open).json_at("outage.affected")
      == `{"household_count":0,"households":[],"tanker_sites":[]}`

    undone = undo(crew, "v2")
    expect undone.text_at("valve.position") == "unknown"
    expect show_repair(crew, repair).json_at("to_open") == `["v1","v2"]`
    expect undone.json_at("outage.to_open") == `["v1","v2"]`
    expect undone.json_at("outage.affected.households") == `["12-kloof"]`

    expect is_conflict(undo(crew, "v2"), "nothing_to_undo")
    expect positions(crew) == "closed unknown open"
  })
}

test "a repair that a slip has narrowed doesn't get its other valves back" {
  with_server(() => {
    (crew, repair) = set_up_wide_repair()
    close(crew, ["v2"])
    expect show_repair(crew, repair).json_at("closing_list") == `["v1","v2"]`

    undone = undo(crew, "v2")
    expect undone.text_at("valve.position") == "open"
    expect show_repair(crew, repair).json_at("closing_list") == `["v1","v2"]`
    expect digging(crew, repair) == `unsafe ["v2"]` and undone.json_at("outage.to_open") == `["v3"]`
  })
}

test "a repair doesn't narrow on an undo, but once a crew closes the last of its nearest valves" {
  with_server(() => {
    crew = set_up_town(sample.gardens())
    close(crew, ["v1", "v2"])
    _ = turn(crew, "v1", :open)
    repair = start_repair(crew, "kloof")
    _ = (report_valve(crew, "v2", :stuck_open), report_valve(crew, "v2", :working))
    close(crew, ["v2"])
    expect show_repair(crew, repair).json_at("closing_list") == `["v1","v2","v3"]`

    expect undo(crew, "v1").text_at("valve.position") == "unknown"
    expect show_repair(crew, repair).json_at("closing_list") == `["v1","v2","v3"]`
    close(crew, ["v1"])
    expect show_repair(crew, repair).json_at("closing_list") == `["v1","v2"]`
  })
}

test "an undo of the wrong valve doesn't make a repair safe to dig" {
  with_server(() => {
    crew = set_up_town(sample.gardens())
    _ = (turn(crew, "v2", :closed), turn(crew, "v2", :open))
    repair = start_repair(crew, "kloof")
    close(crew, ["v1"])

    undone = undo(crew, "v2")
    expect undone.status() == 200 and digging(crew, repair) == `unsafe ["v2"]`
    expect undone.text_at("valve.position") == "unknown"

    close(crew, ["v2"])
    expect digging(crew, repair) == "safe []"
    expect undo(crew, "v2").text_at("valve.position") == "unknown"
  })
}

test "an undo of a slip that changed nothing doesn't close a valve, though no repair holds it" {
  with_server(() => {
    crew = set_up_town(sample.gardens())
    _ = (turn(crew, "v2", :closed), turn(crew, "v2", :open), turn(crew, "v2", :open))

    undone = undo(crew, "v2")
    expect undone.text_at("valve.position") == "unknown"
    expect undone.json_at("outage.to_open") == `["v2"]`
    expect undone.json_at("outage.affected")
      == `{"household_count":0,"households":[],"tanker_sites":[]}`

    close(crew, ["v1"])
    expect digging(crew, start_repair(crew, "kloof")) == `unsafe ["v2"]`
  })
}

test "an undo has to come from a crew, and be of a valve that was sent a position in that network" {
  with_server(() => {
    crew = set_up_town(sample.gardens())
    close(crew, ["v3"])
    expect undo(add_user("planner", :planner), "v3").status() == 403
    expect is_conflict(undo(crew, "v1"), "nothing_to_undo")
    expect undo(crew, "nowhere").status() == 404

    elsewhere = "/networks/other/valves/v3/position/undo"
    expect crew.post(elsewhere, "").status() == 404
    expect admin().put("/networks/other", json.encode(sample.gardens())).status() == 201
    expect is_conflict(crew.post(elsewhere, ""), "nothing_to_undo")
    expect positions(crew) == "open open closed"
  })
}

test "another crew takes back a position that was sent twice, after a replacement and a restart" {
  with_server(() => {
    close(set_up_town(sample.gardens()), ["v3", "v3"])
    expect admin().put("/networks/town", json.encode(sample.gardens())).status() == 200
    kill()
    start([])

    undone = undo(add_user("other", :crew), "v3")
    expect undone.status() == 200 and undone.text_at("valve.position") == "open"
    expect undone.json_at("outage.closed_valves") == "[]"
  })
}

test "an undo doesn't make a repair safe with a valve that was only closed before it moved" {
  with_server(() => {
    crew = set_up_town(sample.gardens())
    close(crew, ["v1", "v2", "v3"])
    _ = (turn(crew, "v1", :open), turn(crew, "v2", :open))
    body = gardens_with([("v1", "kloof", "molteno"), ("v2", "mill", "b"), ("v3", "mill", "a")])
    expect admin().put("/networks/town", body).status() == 200
    expect positions(crew) == "open open unknown"

    for valve in ["v1", "v2", "v3"] { expect undo(crew, valve).status() == 200 }

    expect positions(crew) == "unknown unknown open"
    close(crew, ["v3"])
    expect digging(crew, start_repair(crew, "mill")) == `unsafe ["v2"]`
  })
}

test "a valve that's left out and put back is open, with nothing to take back" {
  with_server(() => {
    crew = set_up_town(sample.gardens())
    close(crew, ["v3"])
    without_v3 = gardens_with([("v1", "kloof", "molteno"), ("v2", "kloof", "a")])
    expect admin().put("/networks/town", without_v3).status() == 200
    expect admin().put("/networks/town", json.encode(sample.gardens())).status() == 200
    expect is_conflict(undo(crew, "v3"), "nothing_to_undo") and positions(crew) == "open open open"
  })
}

test "an undo doesn't close a valve that has since stuck open, even once it's mended" {
  with_server(() => {
    crew = set_up_town(sample.gardens())
    close(crew, ["v1", "v2"])
    _ = (turn(crew, "v2", :open), report_valve(crew, "v2", :stuck_open))
    condition = each(operations.Condition.stuck_open, :working)
    _ = report_valve(crew, "v2", condition)

    undone = undo(crew, "v2")
    expect undone.text_at("valve.position") == "open"
    expect undone.text_at("valve.condition") == condition.name
    expect undone.json_at("outage.affected.households") == "[]"
    expect is_conflict(undo(crew, "v2"), "nothing_to_undo")

    _ = report_valve(crew, "v2", :working)
    expect digging(crew, start_repair(crew, "kloof")) == `unsafe ["v2"]`
  })
}

test "an undo doesn't open a valve that has since stuck closed, so those behind it stay named" {
  with_server(() => {
    crew = set_up_town(sample.gardens())
    close(crew, ["v1", "v3"])
    _ = report_valve(crew, "v3", :stuck_closed)
    is_mended = each(true, false)
    if is_mended { _ = report_valve(crew, "v3", :working) }
    expect undo(crew, "v3").text_at("valve.position")
      == if is_mended { "unknown" } else { "closed" }

    mended = report_valve(crew, "v3", :working)
    expect mended.json_at("outage.to_open") == `["v1","v3"]`
    expect mended.json_at("outage.affected.tanker_sites") == `["clinic"]`
  })
}

test "a report of a condition is nothing to take back, and `working` leaves an undo as it was" {
  with_server(() => {
    crew = set_up_town(sample.gardens())
    close(crew, ["v1"])
    _ = (report_valve(crew, "v1", :working), report_valve(crew, "v3", :stuck_closed))
    expect is_conflict(undo(crew, "v3"), "nothing_to_undo")
    expect undo(crew, "v1").status() == 200 and positions(crew) == "open open closed"
  })
}

test "a slip on a valve that's stuck closed and has moved is taken back to unknown" {
  with_server(() => {
    crew = set_up_town(sample.gardens())
    _ = report_valve(crew, "v2", :stuck_closed)
    expect admin().put("/networks/town", gardens_with_v2_for_v3()).status() == 200
    close(crew, ["v2"])

    undone = undo(crew, "v2")
    expect undone.text_at("valve.position") == "unknown"
    expect undone.text_at("valve.condition") == "stuck_closed"
  })
}

test "when two crews take back a position at once, just one of them does" {
  with_server(() => {
    crews = [set_up_town(sample.gardens()), add_user("other", :crew)]
    close(crews[0], ["v3"])
    replies = simulate(only: [], () => tasks.map_index(2, i => undo(crews[i], "v3")))
    expect replies.count(reply => reply.status() == 200) == 1
    expect replies.count(reply => is_conflict(reply, "nothing_to_undo")) == 1
    expect positions(crews[0]) == "open open open"
  })
}

// ## Everything together

test "crews who do as they're told keep every leak isolated, and the outage is as reported" {
  set_time_limit(5m)
  with_server(() => {
    with db.Pool = db.new_pool(), db.Db = test_db.of_scene() {
      field_day.play(u64(each(0..40)), steps: 70)
    }
  })
}
