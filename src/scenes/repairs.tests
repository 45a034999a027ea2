// Reporting leaks, and finishing their repairs.
import json
import tasks
import server/scenarios { Reply, kill, start }
import /src/clients {
  admin, close, digging, finish, finish_with, is_conflict, report_leak, set_up_town, show_repair,
  start_repair, turn,
}
import /src/gardens { set_up_kloof_leak }
import /src/main { with_server }
import /src/sample

with main

// ## Reporting a leak

test "a leak gets its closing list, its dry households and its tanker sites" {
  with_server(() => {
    crew = set_up_town()
    leak = report_leak(crew, "spur")
    expect leak.status() == 201 and leak.text_at("status") == "enclosed"
    expect leak.json_at("closing_list") == `["spur-c"]`
    expect leak.json_at("affected")
      == `{"household_count":1,"households":["essop"],"tanker_sites":["clinic"]}`

    kill()
    start([])
    expect show_repair(crew, leak.int_at("id")).body == leak.body
  })
}

test "a leak has to be in a main of the network, and a repair is only found in its own" {
  with_server(() => {
    crew = set_up_town()
    refusal = report_leak(crew, "dam")
    expect refusal.status() == 400 and refusal.text_at("field") == "main"
    expect crew.post("/networks/other/repairs", `{"main":"ab"}`).status() == 404

    id = start_repair(crew, "ab")
    expect admin().put("/networks/other", json.encode(sample.ring())).status() == 201
    expect crew.get("/networks/other/repairs/{id}").status() == 404
  })
}

test "a leak that no valves can isolate is recorded, and has no closing list" {
  with_server(() => {
    crew = set_up_town()
    var ring = sample.ring()
    ring.valves.retain(valve => valve.id != "trunk-dam")
    expect admin().put("/networks/town", json.encode(ring)).status() == 200

    leak = report_leak(crew, "trunk")
    expect leak.status() == 201 and leak.text_at("status") == "cannot_isolate"
    expect leak.json_at("fed_by") == `["dam"]` and not leak.contains("closing_list")
    expect leak.int_at("affected.household_count") == 0
  })
}

fn listed_ids(page: Reply) -> List<Int> {
  List.filled_by(page.int_at("items.size"), at => page.int_at("items.{at}.id"))
}

test "repairs are listed a page at a time, or by their status" {
  with_server(() => {
    crew = set_up_town(sample.gardens())
    ids = ["kloof", "mill", "orange"].map(main_id => start_repair(crew, main_id))

    first = crew.get("/networks/town/repairs?limit=2")
    expect listed_ids(first) == [ids[0], ids[1]]
    second = crew.get("/networks/town/repairs?limit=2&after={first.text_at("next")}")
    expect listed_ids(second) == [ids[2]]
    expect json.parse(second.body).at("next").opt_text() is none
    expect listed_ids(crew.get("/networks/town/repairs?status=cannot_isolate")) == [ids[2]]
  })
}

// ## Finishing

test "a valve that two repairs share is reopened by the second to finish" {
  with_server(() => {
    crew = set_up_town()
    (first, second) = (start_repair(crew, "ab"), start_repair(crew, "bc"))

    done = finish(crew, first, "ab")
    expect done.status() == 200 and done.text_at("status") == "finished"
    expect done.json_at("reopen") == `["ab-a"]` and done.json_at("keep_closed") == `["ab-b"]`
    expect crew.get("/networks/town/repairs?status=enclosed").int_at("items.size") == 1

    expect finish(crew, second, "bc").json_at("reopen") == `["ab-b","bc-c"]`
    expect finish(crew, second + 1, "bc").status() == 404
  })
}

test "a crew that mistypes its repair's number doesn't finish another's" {
  with_server(() => {
    (crew, repair) = set_up_kloof_leak()
    _ = report_leak(crew, "mill")
    close(crew, ["v1", "v2", "v3"])

    expect is_conflict(finish(crew, repair, "mill"), "wrong_main")
    expect is_conflict(finish(crew, repair, "nowhere"), "wrong_main")
    for body in ["", `{}`] { expect finish_with(crew, repair, body).status() == 400 }

    expect digging(crew, repair) == "safe []" and is_conflict(turn(crew, "v1", :open), "in_use")

    done = finish(crew, repair, "kloof")
    expect done.status() == 200 and done.json_at("to_open") == `["v1"]`
    expect done.json_at("keep_closed") == `["v2"]`
    expect finish(crew, repair, "kloof").body == done.body
    expect is_conflict(finish(crew, repair, "mill"), "wrong_main")
  })
}

test "finishing an unknown repair gets 404, with or without a main" {
  with_server(() => {
    crew = set_up_town(sample.gardens())
    for body in ["", `{}`, `{"main":"kloof"}`] { expect finish_with(crew, 1, body).status() == 404 }
  })
}

test "when two repairs finish at once, the valve that they share isn't forgotten" {
  with_server(() => {
    crew = set_up_town()
    mains: List<Text> = ["ab", "bc"]
    ids = mains.map(main_id => start_repair(crew, main_id))
    lists = simulate(
      only: [],
      () => tasks.map_index(2, i => finish(crew, ids[i], mains[i]).json_at("reopen")),
    )
    expect lists.any(list => list.contains("ab-b"))
  })
}

test "two reports of one leak are two repairs, and its valves stay closed until both have finished" {
  with_server(() => {
    (crew, first) = set_up_kloof_leak()
    second = start_repair(crew, "kloof")
    expect first != second
    close(crew, ["v1", "v2"])

    done = finish(crew, first, "kloof")
    expect done.json_at("reopen") == "[]" and done.json_at("keep_closed") == `["v1","v2"]`
    expect digging(crew, second) == "safe []"

    expect finish(crew, second, "kloof").json_at("to_open") == `["v1","v2"]`
    expect show_repair(crew, first).json_at("to_open") == `["v1","v2"]`
  })
}

test "a finish whose main isn't an id gets 400, unless the repair is unknown" {
  with_server(() => {
    (crew, repair) = set_up_kloof_leak()
    expect finish(crew, repair, "a b").status() == 400
    expect show_repair(crew, repair).text_at("status") == "enclosed"
    expect finish(crew, repair + 1, "a b").status() == 404
  })
}
