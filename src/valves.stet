// The routes by which crews report a valve as turned, stuck or mended, and anyone looks one up.
import error
import json { Json }
import server/db { NoNote, Tx }
import server/http { Noted, SignedIn }
import server/verbs { Verbs }
import ./access { Crew, Locked, Network }
import ./advice
import ./layout { Name, Valve }
import ./layout_rows
import ./operations { Condition, Operations, Position }
import ./operations_rows
import ./outage { Outage }
import ./tracking_rows
import ./turns { Refusal, Turn, turn_refusal }

pub fn add_routes(edit router: http.Router<Text>) {
  router.query("GET /networks/:name/valves/:id", show_valve)
  router.change_then("PUT /networks/:name/valves/:id", report_condition, show_reported)
  router.change_then("PUT /networks/:name/valves/:id/position", report_position, show_turned)
  router.change_then("POST /networks/:name/valves/:id/position/undo", undo_position, show_turned)
}

data Details is Json {
  id: Text,
  main: Text,
  at: Text,
  condition: Condition,
  position: Position,
  keep_closed: Bool,
}

fn details(edit tx: Tx, network: Network, operations: Operations, id: Text) -> Details {
  claim if succeeds { result.keep_closed == operations.must_stay_closed(id) }

  valve = error.found(tx.find<Valve>(network.valves(), id))
  Details {
    id,
    main: valve.main,
    at: valve.at,
    condition: operations.condition(id),
    position: operations.position(id),
    keep_closed: operations.keep_closed().has(id),
  }
}

fn show_valve(user: SignedIn<Text>, edit tx: Tx, name: Name, id: Name) -> Details {
  network = access.find_network(edit tx, user, name)
  details(edit tx, network, operations_rows.load(edit tx, network), id)
}

data Report is Json { condition: Condition }
data Reported is Json { network: Text, valve: Text, added: Set<Text> }

fn report_condition(
  crew: Crew,
  edit tx: Tx,
  name: Name,
  id: Name,
  report: Report,
) -> Noted<NoNote, Reported> {
  claim before tracking_rows.save(_, _, valve) {
    last tracking_rows.find returned was and valve == was.reported(report.condition)
  }

  claim if succeeds {
    after access.Locked.valves(_) returned _ { operations_rows.update_repairs returned _ }
  }

  claim if succeeds {
    last operations_rows.update_repairs returned gained and identical(result.reply.added, gained)
  }

  locked = access.lock_network(edit tx, crew, name)
  tracking_rows.save(
    edit tx,
    locked,
    tracking_rows.find(edit tx, locked.network, id).reported(report.condition),
  )
  layout = layout_rows.load_without_customers(edit tx, locked.network)
  added = operations_rows.update_repairs(edit tx, locked, layout)
  Noted { note: (), reply: Reported { network: name, valve: id, added } }
}

data Outcome is Json { valve: Details, also_close: List<Text>, outage: Outage }

fn show_reported(crew: Crew, edit tx: Tx, reported: Reported) -> Outcome? {
  network = access.find_network(edit tx, crew.caller, reported.network)
  layout = layout_rows.load(edit tx, network)
  if not layout.valves.any(valve => valve.id == reported.valve) { return none }

  operations = operations_rows.load(edit tx, network)
  Outcome {
    valve: details(edit tx, network, operations, reported.valve),
    also_close: advice.also_close(reported.added, operations),
    outage: Outage.of(layout, operations),
  }
}

data PositionReport is Json { position: Turn }

// This is stored for retries, and an older build's has no `refusal`. A change that failed with its
// refusal would roll its key back, and a late retry could then be carried out.
data Decision is Json { network: Text, valve: Text, refusal: Refusal? = none }

fn report_position(
  crew: Crew,
  edit tx: Tx,
  name: Name,
  id: Name,
  report: PositionReport,
) -> Noted<NoNote, Decision> {
  claim before access.Locked.valves(_) {
    last operations_rows.load returned loaded
      and any turn_refusal(operations, valve, turn) returned refusal {
        identical(operations, loaded)
          and valve == id
          and turn == report.position
          and refusal is none
      }
  }

  claim before tracking_rows.save(_, _, valve) {
    last tracking_rows.find returned was and valve == was.sent(report.position.position)
  }

  claim if succeeds {
    (result.reply.refusal is none) == (tracking_rows.save called)
  }

  claim if succeeds {
    after access.Locked.valves(_) returned _ { operations_rows.update_repairs returned _ }
  }

  locked = access.lock_network(edit tx, crew, name)
  if turn_refusal(operations_rows.load(edit tx, locked.network), id, report.position)
      is some(refusal) {
    return Noted { note: (), reply: Decision { network: name, valve: id, refusal } }
  }

  tracking_rows.save(
    edit tx,
    locked,
    tracking_rows.find(edit tx, locked.network, id).sent(report.position.position),
  )

  // This may be the last of a repair's nearest valves.
  layout = layout_rows.load_without_customers(edit tx, locked.network)
  _ = operations_rows.update_repairs(edit tx, locked, layout)
  Noted { note: (), reply: Decision { network: name, valve: id } }
}

// Nobody turns anything, so this is allowed while a repair holds the valve.
fn undo_position(crew: Crew, edit tx: Tx, name: Name, id: Name) -> Noted<NoNote, Decision> {
  // It saves no valve as `closed` that wasn't already.
  claim before tracking_rows.save(_, _, valve) {
    last tracking_rows.find returned was
      and valve.id == was.id
      and (valve.position != :closed or was.position is :closed)
  }

  claim if succeeds {
    (result.reply.refusal is none) == (tracking_rows.save called)
  }

  claim if succeeds {
    after access.Locked.valves(_) returned _ { operations_rows.update_repairs returned _ }
  }

  locked = access.lock_network(edit tx, crew, name)
  restored = tracking_rows.find(edit tx, locked.network, id).undone() else return Noted {
    note: (),
    reply: Decision { network: name, valve: id, refusal: :nothing_to_undo },
  }

  tracking_rows.save(edit tx, locked, restored)

  // An undo closes no valve, but a repair in old data may still be waiting to narrow.
  layout = layout_rows.load_without_customers(edit tx, locked.network)
  _ = operations_rows.update_repairs(edit tx, locked, layout)
  Noted { note: (), reply: Decision { network: name, valve: id } }
}

data Turned is Json { valve: Details, outage: Outage }

// Turning a valve adds none to any list, so there's nothing to `also_close`.
fn show_turned(crew: Crew, edit tx: Tx, decision: Decision) -> http.Attempt<Turned>? {
  if decision.refusal is some(refusal) { return :refused(refusal.to_error()) }

  reported = Reported { network: decision.network, valve: decision.valve, added: Set() }
  Outcome { valve, outage, .. } = try show_reported(crew, edit tx, reported)
  :passed(Turned { valve, outage })
}
