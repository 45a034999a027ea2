// A repair lets go of its other valves once its nearest ones are all closed.
import json
import tasks
import /src/clients {
  admin, close, digging, finish, show_outage, is_conflict, report_valve, set_up_town, show_repair,
  start_repair, turn,
}
import /src/gardens { set_up_kloof_leak, set_up_wide_repair }
import /src/layout
import /src/main { with_server }
import /src/sample

with main

test "a repair narrows once its mended valve is closed, and water is back once the other is open" {
  with_server(() => {
    (crew, repair) = set_up_wide_repair()
    narrowed = turn(crew, "v2", :closed)
    expect show_repair(crew, repair).json_at("closing_list") == `["v1","v2"]`
    expect digging(crew, repair) == "safe []" and narrowed.json_at("outage.to_open") == `["v3"]`
    expect narrowed.json_at("outage.affected.tanker_sites") == `["clinic"]`
    expect show_repair(crew, repair).json_at("affected.tanker_sites") == `["clinic"]`

    expect turn(crew, "v3", :open).json_at("outage.affected.tanker_sites") == "[]"
    expect show_repair(crew, repair).json_at("affected.tanker_sites") == "[]"
    expect digging(crew, repair) == "safe []"
  })
}

test "a valve that one repair lets go of stays closed for another" {
  with_server(() => {
    (crew, first) = set_up_wide_repair()
    second = start_repair(crew, "mill")
    expect show_repair(crew, second).json_at("closing_list") == `["v2","v3"]`
    expect digging(crew, second) == `unsafe ["v2"]`

    expect turn(crew, "v2", :closed).json_at("outage.to_open") == "[]"
    expect show_repair(crew, first).json_at("closing_list") == `["v1","v2"]`
    expect digging(crew, first) == "safe []" and digging(crew, second) == "safe []"
    expect is_conflict(turn(crew, "v3", :open), "in_use")
  })
}

test "a repair narrows when the last of its nearest valves sticks closed" {
  with_server(() => {
    (crew, repair) = set_up_wide_repair()
    expect report_valve(crew, "v2", :stuck_closed).json_at("outage.to_open") == `["v3"]`
    expect show_repair(crew, repair).json_at("closing_list") == `["v1","v2"]`
  })
}

test "a replacement can narrow a repair, and sends nobody to a moved valve that it lets go of" {
  with_server(() => {
    crew = set_up_town()
    repair = start_repair(crew, "trunk")
    close(crew, ["da-a", "trunk-dam"])
    _ = report_valve(crew, "ab-a", :stuck_closed)

    // The main ab now runs from d, and so doesn't touch the leak's zone.
    var ring = sample.ring()
    ring.mains[0].from = "d"
    ring.valves[0].at = "d"
    reply = admin().put("/networks/town", json.encode(ring))
    expect reply.json_at("also_close") == "[]" and reply.json_at("unsafe") == "[]"
    expect show_repair(crew, repair).json_at("closing_list") == `["da-a","trunk-dam"]`
  })
}

test "a repair that can't be isolated never narrows" {
  with_server(() => {
    (crew, repair) = set_up_wide_repair()
    _ = report_valve(crew, "v1", :stuck_open)
    expect turn(crew, "v2", :closed).json_at("outage.to_open") == "[]"
    expect show_repair(crew, repair).json_at("keep_closed") == `["v2","v3"]`
  })
}

test "a repair lets go of all its valves if its main is cut off from the rest" {
  with_server(() => {
    crew = set_up_town()
    repair = start_repair(crew, "cd")

    // The ring now runs through f and g, and only the leaking main is left at c and d.
    var ring = json.decode<layout.Layout>(
      json.encode(sample.ring()).replace(`"c"`, `"f"`).replace(`"d"`, `"g"`)
    )
    ring.junctions.append(["c", "d"])
    ring.mains[2].id = "relaid"
    ring.mains.push(layout.Main { id: "cd", from: "c", to: "d" })
    for at in [3, 4] { ring.valves[at].main = "relaid" }

    expect admin().put("/networks/town", json.encode(ring)).json_at("unsafe") == "[]"
    expect show_repair(crew, repair).json_at("closing_list") == "[]"
  })
}

test "a repair narrows when two crews close its nearest valves at once" {
  with_server(() => {
    (crew, repair) = set_up_kloof_leak()
    _ = (report_valve(crew, "v2", :stuck_open), report_valve(crew, "v2", :working))
    _ = simulate(only: [], () => tasks.map_index(2, i => turn(crew, "v{i + 1}", :closed).status()))
    expect show_repair(crew, repair).json_at("closing_list") == `["v1","v2"]`
    expect digging(crew, repair) == "safe []"
  })
}

test "a valve that a repair let go of is left for the outage to have opened" {
  with_server(() => {
    (crew, repair) = set_up_wide_repair()
    close(crew, ["v2"])
    done = finish(crew, repair, "kloof")
    expect done.json_at("reopen") == `["v1","v2"]` and done.json_at("to_open") == `["v1","v2"]`
    expect show_outage(crew).json_at("to_open") == `["v1","v2","v3"]`
  })
}
