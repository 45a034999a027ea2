// Starting points and replacements for the tests that use README.md's network, `sample.gardens`.
import json
import server/scenarios { TestClient }
import ./clients {
  close, digging, is_conflict, report_leak, report_valve, set_up_town, show_repair, turn,
}
import ./layout { Main, Valve }
import ./sample

// Enters the gardens, and reports a leak in kloof. Returns its crew, and the id of its repair.
pub fn set_up_kloof_leak() -> (TestClient, Int) {
  crew = set_up_town(sample.gardens())
  leak = report_leak(crew, "kloof")
  expect leak.json_at("closing_list") == `["v1","v2"]`
  (crew, leak.int_at("id"))
}

// The repair in kloof is widened to v3 while v2 is stuck open, and then v2 is mended.
pub fn set_up_wide_repair() -> (TestClient, Int) {
  (crew, repair) = set_up_kloof_leak()
  _ = report_valve(crew, "v2", :stuck_open)
  expect is_conflict(turn(crew, "v2", :closed), "stuck")
  close(crew, ["v1", "v3"])
  expect digging(crew, repair) == "safe []"

  expect report_valve(crew, "v2", :working).json_at("also_close") == `["v2"]`
  expect show_repair(crew, repair).json_at("closing_list") == `["v1","v2","v3"]`
  expect digging(crew, repair) == `unsafe ["v2"]`
  (crew, repair)
}

// The positions of v1, v2 and v3, as in "closed open unknown".
pub fn positions(crew: TestClient, network: Str = "town") -> Text {
  ["v1", "v2", "v3"]
    .map(id => crew.get("/networks/{network}/valves/{id}").text_at("position"))
    .join(" ")
}

// The gardens with just these valves, each given as its id, its main and its node.
pub fn gardens_with(valves: [(Str, Str, Str)]) -> Text {
  var gardens = sample.gardens()
  gardens.valves = valves.map(((id, main, at)) => Valve { id, main, at })
  json.encode(gardens)
}

pub fn gardens_with_v2_for_v3() -> Text {
  gardens_with([("v1", "kloof", "molteno"), ("v2", "mill", "b")])
}

// The gardens, with kloof split at a new junction. The half by the reservoir keeps its id.
pub fn split_gardens() -> Text {
  var gardens = sample.gardens()
  gardens.junctions.push("c")
  gardens.mains[0].to = "c"
  gardens.mains.push(Main { id: "kloof2", from: "c", to: "a" })
  gardens.valves[1].main = "kloof2"
  gardens.valves.push(Valve { id: "v4", main: "kloof", at: "c" })
  json.encode(gardens)
}
