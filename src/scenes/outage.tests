// Who is dry, during repairs and after them.
import /src/clients {
  close, finish, is_conflict, report_leak, report_valve, set_up_town, show_outage, show_repair,
  turn,
}
import /src/gardens { set_up_kloof_leak }
import /src/main { with_server }
import /src/sample

with main

// ## Several shutdowns

test "a household that is dry under two shutdowns counts once" {
  with_server(() => {
    crew = set_up_town()
    (spur, trunk) = (report_leak(crew, "spur"), report_leak(crew, "trunk"))
    expect spur.int_at("affected.household_count") == 1
    expect trunk.int_at("affected.household_count") == 4

    both = show_outage(crew)
    expect both.int_at("repairs.size") == 2 and both.int_at("affected.household_count") == 4
    expect both.json_at("closed_valves") == `["ab-a","da-a","spur-c","trunk-dam"]`
    expect both.json_at("affected.tanker_sites") == `["clinic","hospital"]`

    _ = finish(crew, trunk.int_at("id"), "trunk")
    expect show_outage(crew).json_at("affected") == spur.json_at("affected")
  })
}

test "two shutdowns on a loop cut off those whom neither would alone" {
  with_server(() => {
    crew = set_up_town()
    first = report_leak(crew, "ab")
    expect first.json_at("affected.tanker_sites") == "[]"
    expect report_leak(crew, "da").json_at("affected.tanker_sites") == `["clinic","hospital"]`
    expect show_repair(crew, first.int_at("id")).json_at("affected.households")
      == `["abrahams","botha","essop"]`
    expect show_outage(crew).int_at("affected.household_count") == 4
  })
}

// ## Giving water back

test "people stay on the outage after a repair, until its valves are opened" {
  with_server(() => {
    (crew, repair) = set_up_kloof_leak()
    close(crew, ["v1", "v2"])
    done = finish(crew, repair, "kloof")
    expect done.json_at("reopen") == `["v1","v2"]` and done.json_at("to_open") == `["v1","v2"]`

    left = show_outage(crew)
    expect left.json_at("repairs") == "[]" and left.json_at("affected.households") == `["12-kloof"]`
    expect left.json_at("closed_valves") == `["v1","v2"]`
      and left.json_at("to_open") == `["v1","v2"]`

    opened = turn(crew, "v2", :open)
    expect opened.json_at("outage.affected")
      == `{"household_count":0,"households":[],"tanker_sites":[]}`
    expect opened.json_at("outage.to_open") == `["v1"]`
    expect show_repair(crew, repair).json_at("to_open") == `["v1"]`
    expect show_repair(crew, repair).json_at("reopen") == `["v1","v2"]`
  })
}

test "a mended valve is to be opened, and until then a new leak cuts off more people" {
  with_server(() => {
    crew = set_up_town(sample.gardens())
    stuck = report_valve(crew, "v3", :stuck_closed)
    expect stuck.text_at("valve.position") == "closed" and stuck.json_at("outage.to_open") == "[]"
    expect is_conflict(turn(crew, "v3", :open), "stuck")

    mended = report_valve(crew, "v3", :working)
    expect mended.text_at("valve.position") == "unknown"
    expect mended.json_at("valve.keep_closed") == "false"
    expect mended.json_at("outage.closed_valves") == `["v3"]`
    expect mended.json_at("outage.to_open") == `["v3"]`

    leak = report_leak(crew, "kloof")
    expect leak.json_at("closing_list") == `["v1","v2"]`
    expect leak.json_at("affected")
      == `{"household_count":1,"households":["12-kloof"],"tanker_sites":["clinic"]}`

    close(crew, ["v1", "v2"])
    expect show_repair(crew, leak.int_at("id")).json_at("affected") == leak.json_at("affected")
  })
}
