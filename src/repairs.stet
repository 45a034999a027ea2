// The routes by which crews report leaks, and anyone follows their repairs.
import error
import format
import json { Json }
import sql { Row }
import server/db { NoNote, Page, Tx }
import server/http { Created, Noted, SignedIn }
import server/owned
import server/verbs { Verbs }
import ./access { Crew, Network }
import ./advice { Advice }
import ./layout { Name }
import ./layout_rows
import ./operations { Repair, Status }
import ./operations_rows

// A change's reply is made after it commits, and again for a retry. A stored one could be out of
// date about which valves to turn.
pub fn add_routes(edit router: http.Router<Text>) {
  router.change_then("POST /networks/:name/repairs", report_leak, show_reported)
  router.query("GET /networks/:name/repairs", list_repairs)
  router.query("GET /networks/:name/repairs/:id", show_repair)
  router.change_then("POST /networks/:name/repairs/:id/finish", finish_repair, show_finished)
}

data Leak is Json { main: Name }
data RepairKey is Json { network: Text, id: Int }

fn report_leak(crew: Crew, edit tx: Tx, name: Name, leak: Leak) -> Noted<NoNote, RepairKey> {
  locked = access.lock_network(edit tx, crew, name)
  layout = layout_rows.load_without_customers(edit tx, locked.network)
  if not layout.mains.any(main => main.id == leak.main) {
    fail error.with_field(error.bad_request("there's no such main", code: "unknown_main"), "main")
  }

  id = operations_rows.add_repair(edit tx, locked, layout, leak.main)
  Noted { note: (), reply: RepairKey { network: name, id } }
}

fn show_reported(crew: Crew, edit tx: Tx, key: RepairKey) -> Created<Details>? {
  Created(details(edit tx, access.find_network(edit tx, crew.caller, key.network), key.id))
}

data Summary is Json, Row {
  id: Int,
  main: Text,
  status: Status,
  reported_at: Moment,
  finished_at: Moment?,
}

data Filter is http.Query { status: Status? = none }

fn list_repairs(
  user: SignedIn<Text>,
  edit tx: Tx,
  name: Name,
  filter: Filter,
  paging: owned.Wanted<100>,
) -> Page<Summary> {
  var rows = access.find_network(edit tx, user, name).repairs()
  if filter.status is some(status) { rows = rows.where("status = {status}") }
  tx.page<Summary>(rows, "id", paging.page())
}

fn show_repair(user: SignedIn<Text>, edit tx: Tx, name: Name, id: Int) -> Details {
  details(edit tx, access.find_network(edit tx, user, name), id)
}

// A second finish changes nothing. The body is read later, so an unknown repair always gets 404.
fn finish_repair(
  crew: Crew,
  edit tx: Tx,
  name: Name,
  id: Int,
  leak: http.Later<Leak>,
) -> Noted<NoNote, RepairKey> {
  claim before operations_rows.finish_repair(_, _, finished) {
    last http.Later<Leak>.read returned named and any find_repair(_, _, sought) returned repair {
      sought == finished and repair.main == named.main
    }
  }

  locked = access.lock_network(edit tx, crew, name)
  if find_repair(edit tx, locked.network, id).main != leak.read().main {
    fail error.conflict("that repair is in another main, so check its number", code: "wrong_main")
  }

  operations_rows.finish_repair(edit tx, locked, id)
  Noted { note: (), reply: RepairKey { network: name, id } }
}

fn find_repair(edit tx: Tx, network: Network, id: Int) -> Repair {
  error.found(tx.find<Repair>(network.repairs(), id))
}

fn show_finished(crew: Crew, edit tx: Tx, key: RepairKey) -> Details? {
  details(edit tx, access.find_network(edit tx, crew.caller, key.network), key.id)
}

data Stored is Row { repair: Repair, reported_at: Moment, finished_at: Moment? }

data Details is Json {
  id: Int,
  main: Text,
  reported_at: Moment,
  finished_at: Moment?,
  advice: format.Flat<Advice>,
}

fn details(edit tx: Tx, network: Network, id: Int) -> Details {
  Stored { repair, reported_at, finished_at } = error.found(tx.find<Stored>(network.repairs(), id))
  operations = operations_rows.load(edit tx, network)
  told = match repair.status {
    :finished => advice.for_finished(repair, operations)
    :enclosed | :cannot_isolate =>
      advice.for_active(repair, layout_rows.load(edit tx, network), operations)
  }

  Details { id, main: repair.main, reported_at, finished_at, advice: format.Flat(told) }
}
