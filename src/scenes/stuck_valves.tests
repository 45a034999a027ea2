// Reporting a valve as stuck, or as working again.
import tasks
import /src/clients {
  close, digging, finish, report_leak, report_valve, set_up_town, show_outage, show_repair,
  start_repair, turn, undo,
}
import /src/gardens { positions, set_up_kloof_leak }
import /src/main { with_server }
import /src/sample

with main

test "a stuck valve widens every shutdown that relied on it, and later ones too" {
  with_server(() => {
    crew = set_up_town()
    _ = (report_leak(crew, "ab"), report_leak(crew, "bc"))

    stuck = report_valve(crew, "ab-b", :stuck_open)
    expect stuck.status() == 200 and stuck.json_at("also_close") == `["ab-a","bc-c"]`
    expect stuck.json_at("outage.repairs.0.closing_list") == `["ab-a","bc-c"]`
    expect stuck.json_at("outage.repairs.1.closing_list") == `["ab-a","bc-c"]`
    expect crew.get("/networks/town/valves/ab-b").body
      == `{"id":"ab-b","main":"ab","at":"b","condition":"stuck_open","position":"open","keep_closed":false}`

    expect report_leak(crew, "ab").json_at("closing_list") == `["ab-a","bc-c"]`
    expect report_valve(crew, "nowhere", :stuck_open).status() == 404
  })
}

test "a leak that can't be isolated gets a closing list once its valve is mended" {
  with_server(() => {
    crew = set_up_town()
    repair = start_repair(crew, "trunk")
    stuck = report_valve(crew, "trunk-dam", :stuck_open)
    expect stuck.text_at("outage.repairs.0.status") == "cannot_isolate"
    expect not stuck.contains("closing_list")
    expect show_repair(crew, repair).json_at("stuck_valves") == `["trunk-dam"]`
    expect show_repair(crew, repair).json_at("keep_closed") == `["ab-a","da-a"]`

    expect report_valve(crew, "trunk-dam", :working).json_at("also_close") == `["trunk-dam"]`
    expect show_repair(crew, repair).json_at("closing_list") == `["ab-a","da-a","trunk-dam"]`
  })
}

test "those behind a valve that's stuck closed stay dry until it's mended and opened" {
  with_server(() => {
    crew = set_up_town()
    id = start_repair(crew, "spur")
    _ = report_valve(crew, "spur-c", :stuck_closed)
    expect finish(crew, id, "spur").json_at("reopen") == "[]"
    expect show_outage(crew).json_at("affected.tanker_sites") == `["clinic"]`

    mended = report_valve(crew, "spur-c", :working)
    expect mended.json_at("valve.keep_closed") == "false"
    expect mended.json_at("outage.affected.tanker_sites") == `["clinic"]`
    expect turn(crew, "spur-c", :open).json_at("outage.affected.tanker_sites") == "[]"
  })
}

test "a leak and stuck valves that are reported at once all end up in its list" {
  with_server(() => {
    crew = set_up_town()
    _ = simulate(only: [], () => tasks.map_index(3, i => match i {
      0 => report_valve(crew, "ab-b", :stuck_open).status()
      1 => report_leak(crew, "ab").status()
      else => report_valve(crew, "bc-c", :stuck_open).status()
    }))

    expect show_outage(crew).json_at("repairs.0.closing_list") == `["ab-a","cd-c","spur-c"]`
  })
}

test "a valve is where it stuck, and once it's mended is open or unknown" {
  with_server(() => {
    crew = set_up_town(sample.gardens())
    expect positions(crew) == "open open open"
    expect report_valve(crew, "v3", :stuck_closed).text_at("valve.position") == "closed"
    expect report_valve(crew, "v3", :working).text_at("valve.position") == "unknown"
    expect report_valve(crew, "v3", :stuck_open).text_at("valve.position") == "open"
    expect report_valve(crew, "v3", :working).text_at("valve.position") == "open"
  })
}

test "a wrong report that a valve is stuck closed doesn't outlast the report that it's working" {
  with_server(() => {
    (crew, repair) = set_up_kloof_leak()
    close(crew, ["v1"])
    _ = report_valve(crew, "v2", :stuck_closed)
    expect digging(crew, repair) == "safe []"

    mended = report_valve(crew, "v2", :working)
    expect digging(crew, repair) == `unsafe ["v2"]`
    expect mended.text_at("valve.position") == "unknown" and mended.json_at("also_close") == "[]"

    expect report_valve(crew, "v1", :working).text_at("valve.position") == "closed"
    _ = report_valve(crew, "v3", :stuck_open)
    expect report_valve(crew, "v3", :working).text_at("valve.position") == "open"

    _ = report_valve(crew, "v1", :stuck_closed)
    undone = undo(crew, "v1")
    expect undone.status() == 200 and undone.text_at("valve.position") == "closed"
  })
}

test "a wrong report that a valve is stuck open forgets that it was closed, until that's sent again" {
  with_server(() => {
    crew = set_up_town(sample.gardens())
    close(crew, ["v1", "v2"])
    _ = report_valve(crew, "v2", :stuck_open)
    mended = report_valve(crew, "v2", :working)
    expect mended.text_at("valve.position") == "open"
    expect mended.json_at("outage.to_open") == `["v1"]`
    expect mended.json_at("outage.affected")
      == `{"household_count":0,"households":[],"tanker_sites":[]}`

    closed = turn(crew, "v2", :closed)
    expect closed.json_at("outage.to_open") == `["v1","v2"]`
    expect closed.json_at("outage.affected.households") == `["12-kloof"]`
  })
}
