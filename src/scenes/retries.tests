// Writes that are sent again with the same Idempotency-Key.
import tasks
import server/scenarios { kill, move_clock, start }
import /src/clients {
  admin, close, digging, finish, is_conflict, report_leak, report_valve, set_up_town, show_outage,
  start_repair, turn, undo,
}
import /src/gardens {
  gardens_with, gardens_with_v2_for_v3, positions, set_up_kloof_leak, split_gardens,
}
import /src/main { with_server }
import /src/sample

with main

// ## Writes that succeeded

test "a retry doesn't report a leak twice, even if a reply is lost" {
  with_server(() => {
    crew = set_up_town().with_header("idempotency-key", "k")
    _ = simulate(only: [:lost_reply], () => report_leak(crew, "ab"))
    expect report_leak(crew, "ab").status() == 201
    expect crew.get("/networks/town/repairs").int_at("items.size") == 1
  })
}

test "a repeated finish doesn't reopen a valve that a later repair needs" {
  with_server(() => {
    crew = set_up_town()
    (id, retrying) = (start_repair(crew, "ab"), crew.with_header("idempotency-key", "k"))
    done = finish(retrying, id, "ab")
    expect done.json_at("reopen") == `["ab-a","ab-b"]`

    _ = report_leak(crew, "bc")
    again = finish(retrying, id, "ab")
    expect again.json_at("reopen") == `["ab-a"]`
    expect again.text_at("finished_at") == done.text_at("finished_at")
  })
}

test "a repeated report doesn't ask for a valve that has since stuck open" {
  with_server(() => {
    crew = set_up_town()
    retrying = crew.with_header("idempotency-key", "k")
    _ = report_leak(crew, "spur")
    expect report_valve(retrying, "spur-c", :stuck_open).json_at("also_close") == `["bc-c","cd-c"]`

    _ = report_valve(crew, "bc-c", :stuck_open)
    expect report_valve(retrying, "spur-c", :stuck_open).json_at("also_close") == `["cd-c"]`
  })
}

test "a retry names a moved valve while it's needed, and a new request moves nothing" {
  with_server(() => {
    (crew, repair) = set_up_kloof_leak()
    (retrying, body) = (admin().with_header("idempotency-key", "k"), gardens_with_v2_for_v3())
    expect retrying.put("/networks/town", body).json_at("also_close") == `["v2"]`
    expect retrying.put("/networks/town", body).json_at("also_close") == `["v2"]`
    expect admin().put("/networks/town", body).json_at("also_close") == "[]"

    if each(true, false) {
      _ = finish(crew, repair, "kloof")
    } else {
      _ = report_valve(crew, "v2", :stuck_open)
    }

    expect retrying.put("/networks/town", body).json_at("also_close") == "[]"
  })
}

test "a late retry doesn't close a valve that has since been opened" {
  with_server(() => {
    crew = set_up_town(sample.gardens())
    retrying = crew.with_header("idempotency-key", "k")
    _ = (turn(retrying, "v1", :closed), turn(crew, "v1", :open))
    expect turn(retrying, "v1", :closed).text_at("valve.position") == "open"
  })
}

test "a late retry of an undo doesn't take back a later position" {
  with_server(() => {
    crew = set_up_town(sample.gardens())
    retrying = crew.with_header("idempotency-key", "k")
    close(crew, ["v3"])
    expect undo(retrying, "v3").status() == 200

    close(crew, ["v3"])
    again = undo(retrying, "v3")
    expect again.status() == 200 and again.text_at("valve.position") == "closed"
    expect undo(crew, "v3").text_at("valve.position") == "open"
  })
}

// ## Writes that were refused

test "the retry of a refused position is refused again, also after a restart" {
  with_server(() => {
    crew = set_up_town(sample.gardens())
    slipped = crew.with_header("idempotency-key", "first")
    _ = report_valve(crew, "v2", :stuck_open)
    expect is_conflict(turn(slipped, "v2", :closed), "stuck")

    _ = report_valve(crew, "v2", :working)
    repair = start_repair(crew, "kloof")
    close(crew, ["v1"])
    kill()
    start([])
    expect is_conflict(turn(slipped, "v2", :closed), "stuck")
    expect positions(crew) == "closed open open" and digging(crew, repair) == `unsafe ["v2"]`

    close(crew.with_header("idempotency-key", "second"), ["v2"])
    expect digging(crew, repair) == "safe []"

    too_soon = crew.with_header("idempotency-key", "third")
    expect is_conflict(turn(too_soon, "v1", :open), "in_use")
    expect finish(crew, repair, "kloof").status() == 200
    expect is_conflict(turn(too_soon, "v1", :open), "in_use")
    expect positions(crew) == "closed closed open"
  })
}

test "the retry of a refused undo doesn't take back a later position" {
  with_server(() => {
    crew = set_up_town(sample.gardens())
    retrying = crew.with_header("idempotency-key", "first")
    expect is_conflict(undo(retrying, "v3"), "nothing_to_undo")

    close(crew, ["v1", "v3"])
    expect is_conflict(undo(retrying, "v3"), "nothing_to_undo")
    expect show_outage(crew).json_at("affected")
      == `{"household_count":1,"households":["12-kloof"],"tanker_sites":["clinic"]}`

    undone = undo(crew.with_header("idempotency-key", "second"), "v3")
    expect undone.status() == 200 and undone.text_at("valve.position") == "open"
    expect undone.json_at("outage.affected")
      == `{"household_count":0,"households":[],"tanker_sites":[]}`
  })
}

test "a refusal keeps its key for 24 hours, and a later retry is a new request" {
  with_server(() => {
    crew = set_up_town(sample.gardens())
    retrying = crew.with_header("idempotency-key", "k")
    expect is_conflict(undo(retrying, "v3"), "nothing_to_undo")
    expect is_conflict(turn(retrying, "v3", :closed), "key_reused")
    close(crew, ["v3"])

    move_clock(23h + 59m)
    expect is_conflict(undo(retrying, "v3"), "nothing_to_undo")
    move_clock(2m)
    expect undo(retrying, "v3").status() == 200
  })
}

test "a position and its retry get one answer, though the valve is mended at the same time" {
  with_server(() => {
    crew = set_up_town(sample.gardens())
    (retrying, mender) = (crew.with_header("idempotency-key", "k"), each(0..3))
    _ = report_valve(crew, "v2", :stuck_open)
    var statuses = simulate(only: [], () => tasks.map_index(3, i => {
      if i == mender {
        report_valve(crew, "v2", :working).status()
      } else {
        turn(retrying, "v2", :closed).status()
      }
    }))

    expect statuses.remove(mender) == 200
    answer = if positions(crew) == "open closed open" { 200 } else { 409 }
    expect statuses == [answer, answer] and turn(retrying, "v2", :closed).status() == answer
  })
}

test "the retry of any other refused write is tried afresh" {
  with_server(() => {
    (crew, repair) = set_up_kloof_leak()
    (engineer, closer) =
      (admin().with_header("idempotency-key", "k"), crew.with_header("idempotency-key", "k"))
    expect is_conflict(engineer.put("/networks/town", split_gardens()), "in_use")
    expect turn(closer, "v4", :closed).status() == 404

    _ = finish(crew, repair, "kloof")
    expect engineer.put("/networks/town", split_gardens()).status() == 200
    expect turn(closer, "v4", :closed).text_at("valve.position") == "closed"
  })
}

test "once its valve is removed, a refusal is repeated, and a success is already done" {
  with_server(() => {
    crew = set_up_town(sample.gardens())
    (undoer, closer) =
      (crew.with_header("idempotency-key", "first"), crew.with_header("idempotency-key", "second"))
    expect is_conflict(undo(undoer, "v3"), "nothing_to_undo")
    close(closer, ["v3"])
    without_v3 = gardens_with([("v1", "kloof", "molteno"), ("v2", "kloof", "a")])
    expect admin().put("/networks/town", without_v3).status() == 200

    expect is_conflict(undo(undoer, "v3"), "nothing_to_undo")
    expect is_conflict(turn(closer, "v3", :closed), "already_done")
    expect turn(crew.with_header("idempotency-key", "third"), "v3", :closed).status() == 404
  })
}
