// Saves and loads what crews have reported.
import error
import server/db { Tx }
import server/row
import ./access { Locked, Network }
import ./layout { Layout }
import ./operations { Operations, Repair }
import ./tracking_rows

// A change goes over every active repair, and this bounds that work.
const max_active_repairs = 1_000

pub fn load(edit tx: Tx, network: Network) -> Operations {
  stuck = tracking_rows.load_stuck(edit tx, network)
  not_open = tracking_rows.load_not_open(edit tx, network)
  Operations {
    active: tx.all<Repair>(
      "select * from {network.repairs()} where status <> 'finished' order by id"
    ),
    stuck: Map.of(stuck, valve => (valve.id, valve.condition)),
    positions: Map.of(not_open, valve => (valve.id, valve.position)),
  }
}

// Adds a repair for a leak in `main`, and returns its id.
pub fn add_repair(edit tx: Tx, locked: Locked, layout: Layout, main: Text) -> Int {
  if load(edit tx, locked.network).active.size >= max_active_repairs {
    fail error.conflict(
      "a network can have {max_active_repairs} active repairs",
      code: "too_many_repairs",
    )
  }

  // It starts with no valves, and gets them as any other repair would.
  id = row.required(tx.execute_one<Int>("""
    insert into {locked.repairs()} (network_id, main, status, valves)
    values ({locked.network.id}, {main}, 'cannot_isolate', array[]::text[]) returning id
    """))
  _ = update_repairs(edit tx, locked, layout)
  id
}

// Brings every active repair up to date with the layout, and its valves' conditions and positions.
// Returns the valves that were added to any of them.
pub fn update_repairs(edit tx: Tx, locked: Locked, layout: Layout) -> Set<Text> {
  operations = load(edit tx, locked.network)
  updated = operations.updated(layout)
  for at, repair in updated {
    if repair == operations.active[at] { continue }
    tx.must_change("""
      update {locked.repairs()} set status = {repair.status}, valves = {repair.valves}::text[]
      where id = {repair.id}
      """)
  }

  operations.valves_gained(updated)
}

// Does nothing if it's finished already. The row keeps its valves, for the list to reopen.
pub fn finish_repair(edit tx: Tx, locked: Locked, id: Int) {
  tx.execute("""
    update {locked.repairs()} set status = 'finished', finished_at = now()
    where id = {id} and status <> 'finished'
    """)
}
