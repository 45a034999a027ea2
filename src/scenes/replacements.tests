// Replacing a network while crews are at work on it.
import json
import tasks
import /src/clients {
  admin, close, digging, finish, is_conflict, report_leak, report_valve, set_up_town, show_outage,
  show_repair, start_repair,
}
import /src/gardens {
  gardens_with, gardens_with_v2_for_v3, positions, set_up_kloof_leak, split_gardens,
}
import /src/layout
import /src/main { with_server }
import /src/sample

with main

// ## Changing a network under repair

test "a new main that bypasses a shutdown widens it, and a stuck valve stays stuck" {
  with_server(() => {
    crew = set_up_town()
    _ = (report_leak(crew, "spur"), report_valve(crew, "ab-b", :stuck_open))

    var ring = sample.ring()
    ring.mains.push(layout.Main { id: "bypass", from: "e", to: "b" })
    expect admin().put("/networks/town", json.encode(ring)).json_at("also_close")
      == `["ab-a","bc-c"]`
    expect show_outage(crew).json_at("repairs.0.closing_list") == `["ab-a","bc-c","spur-c"]`
  })
}

test "an engineer is told when a new main lets water into a repair, and no valve can stop it" {
  with_server(() => {
    crew = set_up_town()
    (id, _) = (start_repair(crew, "spur"), report_leak(crew, "ab"))

    var ring = sample.ring()
    ring.mains.push(layout.Main { id: "bypass", from: "dam", to: "e" })
    (retrying, body) = (admin().with_header("idempotency-key", "k"), json.encode(ring))
    reply = retrying.put("/networks/town", body)
    expect reply.status() == 200 and reply.json_at("also_close") == "[]"
    expect reply.json_at("cannot_isolate") == "[{id}]"

    _ = finish(crew, id, "spur")
    expect retrying.put("/networks/town", body).json_at("cannot_isolate") == "[]"
  })
}

test "a repair's main and valves can't be removed until it's finished" {
  with_server(() => {
    crew = set_up_town()
    id = start_repair(crew, "cd")

    var ring = sample.ring()
    if each(true, false) { ring.mains[2].id = "renamed" } else { ring.valves[3].id = "renamed" }
    for edit valve in ring.valves {
      if valve.main == "cd" { valve.main = ring.mains[2].id }
    }

    refusal = admin().put("/networks/town", json.encode(ring))
    expect refusal.status() == 409 and refusal.text_at("code") == "in_use"
    _ = finish(crew, id, "cd")
    expect admin().put("/networks/town", json.encode(ring)).status() == 200
    expect show_repair(crew, id).text_at("status") == "finished"
  })
}

test "a main can't be split until its repair is finished, though its ends can be swapped" {
  with_server(() => {
    (crew, repair) = set_up_kloof_leak()
    close(crew, ["v1", "v2"])
    before = crew.get("/networks/town").body
    expect is_conflict(admin().put("/networks/town", split_gardens()), "in_use")
    expect crew.get("/networks/town").body == before and digging(crew, repair) == "safe []"

    var swapped = sample.gardens()
    swapped.mains[0] = layout.Main { id: "kloof", from: "a", to: "molteno" }
    reply = admin().put("/networks/town", json.encode(swapped))
    expect reply.status() == 200
    expect reply.json_at("also_close") == "[]" and reply.json_at("unsafe") == "[]"

    _ = finish(crew, repair, "kloof")
    expect admin().put("/networks/town", split_gardens()).status() == 200
  })
}

test "a main keeps its ends while it has a leak that can't be isolated" {
  with_server(() => {
    crew = set_up_town(sample.gardens())
    expect report_leak(crew, "orange").text_at("status") == "cannot_isolate"

    var gardens = sample.gardens()
    gardens.mains[1].to = "a"
    expect is_conflict(admin().put("/networks/town", json.encode(gardens)), "in_use")
  })
}

test "a repair keeps a valve that's moved away, and gains those that take its place" {
  with_server(() => {
    crew = set_up_town()
    _ = report_leak(crew, "spur")

    var ring = sample.ring()
    ring.valves[6] = layout.Valve { id: "spur-c", main: "da", at: "d" }
    expect admin().put("/networks/town", json.encode(ring)).json_at("also_close")
      == `["bc-c","cd-c","spur-c"]`
    expect show_outage(crew).json_at("closed_valves") == `["bc-c","cd-c","spur-c"]`
  })
}

test "a leak that's reported as its valve is removed gets a list for the network that stands" {
  with_server(() => {
    crew = set_up_town()
    var ring = sample.ring()
    ring.valves.retain(valve => valve.id != "ab-b")
    (body, engineer_turn) = (json.encode(ring), each(0, 1))
    statuses = simulate(only: [], () => tasks.map_index(2, i => {
      if i == engineer_turn {
        admin().put("/networks/town", body).status()
      } else {
        report_leak(crew, "ab").status()
      }
    }))

    is_removed = crew.get("/networks/town/valves/ab-b").status() == 404
    expect statuses[engineer_turn] == if is_removed { 200 } else { 409 }
    expect statuses[1 - engineer_turn] == 201
    expect show_outage(crew).json_at("repairs.0.closing_list")
      == if is_removed { `["ab-a","bc-c"]` } else { `["ab-a","ab-b"]` }
  })
}

test "a valve that's renamed forgets its condition and its position" {
  with_server(() => {
    crew = set_up_town(sample.gardens())
    _ = (report_valve(crew, "v1", :stuck_closed), report_valve(crew, "v2", :stuck_closed))
    expect show_outage(crew).json_at("affected.households") == `["12-kloof"]`

    body = gardens_with([("v1", "kloof", "molteno"), ("w2", "kloof", "a"), ("v3", "mill", "b")])
    expect admin().put("/networks/town", body).status() == 200
    renamed = crew.get("/networks/town/valves/w2")
    expect renamed.text_at("condition") == "working" and renamed.text_at("position") == "open"
    expect show_outage(crew).json_at("affected")
      == `{"household_count":0,"households":[],"tanker_sites":[]}`

    expect report_valve(crew, "w2", :stuck_closed).json_at("outage.affected.households")
      == `["12-kloof"]`
  })
}

// ## Moving a valve

test "a crew is sent to a valve on its list that has moved" {
  with_server(() => {
    (crew, repair) = set_up_kloof_leak()
    reply = admin().put("/networks/town", gardens_with_v2_for_v3())
    expect reply.status() == 200 and reply.json_at("also_close") == `["v2"]`
    expect reply.json_at("cannot_isolate") == "[]"
    expect show_repair(crew, repair).json_at("closing_list") == `["v1","v2"]`
    expect show_repair(crew, repair).json_at("affected.tanker_sites") == `["clinic"]`
  })
}

test "a valve that has moved and one that's gained are each named once, in order" {
  with_server(() => {
    (crew, repair) = set_up_kloof_leak()
    body = gardens_with([("v1", "kloof", "molteno"), ("v2", "mill", "b"), ("v3", "kloof", "a")])
    expect admin().put("/networks/town", body).json_at("also_close") == `["v2","v3"]`
    expect show_repair(crew, repair).json_at("closing_list") == `["v1","v2","v3"]`
  })
}

test "valves that swap the ends of a main have both moved" {
  with_server(() => {
    (crew, repair) = set_up_kloof_leak()
    body = gardens_with([("v1", "kloof", "a"), ("v2", "kloof", "molteno"), ("v3", "mill", "b")])
    expect admin().put("/networks/town", body).json_at("also_close") == `["v1","v2"]`
    expect show_repair(crew, repair).json_at("closing_list") == `["v1","v2"]`
  })
}

test "nobody is sent to a moved valve that no repair holds, and it keeps its condition" {
  with_server(() => {
    (crew, _) = set_up_kloof_leak()
    _ = report_valve(crew, "v3", :stuck_closed)
    body = gardens_with([("v1", "kloof", "molteno"), ("v2", "kloof", "a"), ("v3", "mill", "a")])
    expect admin().put("/networks/town", body).json_at("also_close") == "[]"
    expect crew.get("/networks/town/valves/v3").text_at("condition") == "stuck_closed"
  })
}

test "a crew that can't isolate its leak is sent to a moved valve that it keeps closed" {
  with_server(() => {
    (crew, repair) = set_up_kloof_leak()
    _ = report_valve(crew, "v1", :stuck_open)
    expect show_repair(crew, repair).json_at("keep_closed") == `["v2"]`

    body = gardens_with([("v1", "kloof", "molteno"), ("v2", "mill", "a"), ("v3", "mill", "b")])
    reply = admin().put("/networks/town", body)
    expect reply.json_at("also_close") == `["v2"]`
    expect reply.json_at("cannot_isolate") == "[{repair}]"
  })
}

test "a closed valve that moves becomes unknown, even if it's stuck, and an open one stays open" {
  with_server(() => {
    crew = set_up_town(sample.gardens())
    _ = (report_valve(crew, "v1", :stuck_closed), report_valve(crew, "v2", :stuck_closed))
    body = gardens_with([("v1", "kloof", "molteno"), ("v2", "mill", "a"), ("v3", "kloof", "a")])
    expect admin().put("/networks/town", body).status() == 200
    expect positions(crew) == "closed unknown open"

    expect admin().put("/networks/town", json.encode(sample.gardens())).status() == 200
    expect positions(crew) == "closed unknown open"
  })
}

test "a replacement that moves a repair's closed valves makes it unsafe" {
  with_server(() => {
    (crew, repair) = set_up_kloof_leak()
    close(crew, ["v1", "v2"])
    expect admin().put("/networks/town", json.encode(sample.gardens())).json_at("unsafe") == "[]"

    body = gardens_with([("v1", "kloof", "a"), ("v2", "kloof", "molteno"), ("v3", "mill", "b")])
    reply = admin().put("/networks/town", body)
    expect reply.json_at("also_close") == `["v1","v2"]`
    expect reply.json_at("unsafe") == "[{repair}]"
    expect positions(crew) == "unknown unknown open"
    expect digging(crew, repair) == `unsafe ["v1","v2"]`

    expect finish(crew, repair, "kloof").json_at("to_open") == `["v1","v2"]`
    expect show_outage(crew).json_at("affected.households") == `["12-kloof"]`
  })
}

test "a valve that's stuck closed has to be confirmed again once it has moved" {
  with_server(() => {
    (crew, repair) = set_up_kloof_leak()
    _ = report_valve(crew, "v1", :stuck_closed)
    body = gardens_with([("v1", "kloof", "a"), ("v2", "kloof", "molteno")])
    expect admin().put("/networks/town", body).status() == 200
    close(crew, ["v2"])
    expect digging(crew, repair) == `unsafe ["v1"]`
    close(crew, ["v1"])
    expect digging(crew, repair) == "safe []"
  })
}
