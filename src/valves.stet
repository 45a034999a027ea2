// The routes by which crews report a valve as turned, stuck or mended, and anyone looks one up.
// A write reads a `…Request` and returns a `Kept…`, which is stored for retries. Its `…Reply` is
// made from that after it commits, and afresh for each retry.
import error
import json { Json }
import server/db { NoNote, Tx }
import server/http { Noted, SignedIn }
import server/verbs { Verbs }
import ./access { Crew, Locked, Network }
import ./advice
import ./layout { Layout, Name, Valve }
import ./layout_rows
import ./operations { Condition, Operations, Position }
import ./operations_rows
import ./outage { Outage }
import ./tracking { Tracked }
import ./tracking_rows
import ./turns { Refusal, Turn, turn_refusal }

pub fn add_routes(edit router: http.Router<Text>) {
  router.query("GET /networks/:name/valves/:id", show_valve)
  router.change_then("PUT /networks/:name/valves/:id", report_condition, show_condition)
  router.change_then("PUT /networks/:name/valves/:id/position", report_position, show_position)
  router.change_then("POST /networks/:name/valves/:id/position/undo", undo_position, show_position)
}

// ## Looking a valve up

data Details is Json {
  id: Text,
  main: Text,
  at: Text,
  condition: Condition,
  position: Position,
  keep_closed: Bool,
}

fn details(edit tx: Tx, network: Network, operations: Operations, id: Text) -> Details {
  claim if succeeds { result.keep_closed == operations.must_stay_closed(id) }

  valve = error.found(tx.find<Valve>(network.valves(), id))
  Details {
    id,
    main: valve.main,
    at: valve.at,
    condition: operations.condition(id),
    position: operations.position(id),
    keep_closed: operations.keep_closed().has(id),
  }
}

fn show_valve(user: SignedIn<Text>, edit tx: Tx, name: Name, id: Name) -> Details {
  network = access.find_network(edit tx, user, name)
  details(edit tx, network, operations_rows.load(edit tx, network), id)
}

// ## What the writes share

// Each write ends with this, since a valve that sticks may widen a repair, and one that closes may
// narrow it. Returns the valves that repairs gained.
fn save_and_update_repairs(edit tx: Tx, locked: Locked, valve: Tracked) -> Set<Text> {
  tracking_rows.save(edit tx, locked, valve)
  layout = layout_rows.load_without_customers(edit tx, locked.network)
  operations_rows.update_repairs(edit tx, locked, layout)
}

// What a write's reply is made from.
data Snapshot { valve: Details, layout: Layout, operations: Operations }

// Returns none if the valve has been removed since the write.
fn load_snapshot(edit tx: Tx, crew: Crew, name: Text, id: Text) -> Snapshot? {
  network = access.find_network(edit tx, crew.caller, name)
  layout = layout_rows.load(edit tx, network)
  if not layout.valves.any(valve => valve.id == id) { return none }

  operations = operations_rows.load(edit tx, network)
  valve = details(edit tx, network, operations, id)
  Snapshot { valve, layout, operations }
}

// ## Reporting a condition

data ConditionRequest is Json { condition: Condition }
data KeptCondition is Json { network: Text, valve: Text, added: Set<Text> }
data ConditionReply is Json { valve: Details, also_close: List<Text>, outage: Outage }

fn report_condition(
  crew: Crew,
  edit tx: Tx,
  name: Name,
  id: Name,
  request: ConditionRequest,
) -> Noted<NoNote, KeptCondition> {
  claim before tracking_rows.save(_, _, valve) {
    last tracking_rows.find returned was and valve == was.reported(request.condition)
  }

  claim if succeeds {
    after access.Locked.valves(_) returned _ { operations_rows.update_repairs returned _ }
  }

  claim if succeeds {
    last operations_rows.update_repairs returned gained and identical(result.reply.added, gained)
  }

  locked = access.lock_network(edit tx, crew, name)
  reported = tracking_rows.find(edit tx, locked.network, id).reported(request.condition)
  added = save_and_update_repairs(edit tx, locked, reported)
  Noted { note: (), reply: KeptCondition { network: name, valve: id, added } }
}

fn show_condition(crew: Crew, edit tx: Tx, kept: KeptCondition) -> ConditionReply? {
  now = try load_snapshot(edit tx, crew, kept.network, kept.valve)
  ConditionReply {
    valve: now.valve,
    also_close: advice.also_close(kept.added, now.operations),
    outage: Outage.of(now.layout, now.operations),
  }
}

// ## Sending a position, and taking one back

data PositionRequest is Json { position: Turn }

// A change that failed with its refusal would roll its key back, and a late retry could then be
// carried out. What an older build kept has no `refusal`.
data KeptPosition is Json { network: Text, valve: Text, refusal: Refusal? = none }

// Turning a valve adds none to any list, so there's nothing to `also_close`.
data PositionReply is Json { valve: Details, outage: Outage }

fn report_position(
  crew: Crew,
  edit tx: Tx,
  name: Name,
  id: Name,
  request: PositionRequest,
) -> Noted<NoNote, KeptPosition> {
  claim before access.Locked.valves(_) {
    last operations_rows.load returned loaded
      and any turn_refusal(operations, valve, turn) returned refusal {
        identical(operations, loaded)
          and valve == id
          and turn == request.position
          and refusal is none
      }
  }

  claim before tracking_rows.save(_, _, valve) {
    last tracking_rows.find returned was and valve == was.sent(request.position.position)
  }

  claim if succeeds {
    (result.reply.refusal is none) == (tracking_rows.save called)
  }

  claim if succeeds {
    after access.Locked.valves(_) returned _ { operations_rows.update_repairs returned _ }
  }

  locked = access.lock_network(edit tx, crew, name)
  refusal = turn_refusal(operations_rows.load(edit tx, locked.network), id, request.position)
  if refusal is none {
    sent = tracking_rows.find(edit tx, locked.network, id).sent(request.position.position)
    _ = save_and_update_repairs(edit tx, locked, sent)
  }

  Noted { note: (), reply: KeptPosition { network: name, valve: id, refusal } }
}

// Nobody turns anything, so this is allowed while a repair holds the valve.
fn undo_position(crew: Crew, edit tx: Tx, name: Name, id: Name) -> Noted<NoNote, KeptPosition> {
  // It saves no valve as `closed` that wasn't already.
  claim before tracking_rows.save(_, _, valve) {
    last tracking_rows.find returned was
      and valve.id == was.id
      and (valve.position != :closed or was.position is :closed)
  }

  claim if succeeds {
    (result.reply.refusal is none) == (tracking_rows.save called)
  }

  claim if succeeds {
    after access.Locked.valves(_) returned _ { operations_rows.update_repairs returned _ }
  }

  locked = access.lock_network(edit tx, crew, name)
  var kept = KeptPosition { network: name, valve: id }
  match tracking_rows.find(edit tx, locked.network, id).undone() {
    some(restored) => _ = save_and_update_repairs(edit tx, locked, restored)
    none => kept.refusal = :nothing_to_undo
  }

  Noted { note: (), reply: kept }
}

fn show_position(crew: Crew, edit tx: Tx, kept: KeptPosition) -> http.Attempt<PositionReply>? {
  if kept.refusal is some(refusal) { return :refused(refusal.to_error()) }

  now = try load_snapshot(edit tx, crew, kept.network, kept.valve)
  :passed(PositionReply { valve: now.valve, outage: Outage.of(now.layout, now.operations) })
}
