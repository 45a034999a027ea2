// Saves and loads what crews have reported.
import error
import server/db { Tx }
import server/row
import ./access { Locked, Network }
import ./layout { Layout }
import ./operations { Operations, Repair }
import ./pipework { Pipework }

// Some changes go over every active repair, and this bounds that work.
const max_active_repairs = 1_000

pub fn load(edit tx: Tx, network: Network) -> Operations {
  Operations {
    active: tx.all<Repair>(
      "select * from {network.repairs()} where status <> 'finished' order by id"
    ),
    stuck: Map(),
  }
}

// Adds a repair for a leak in `main`, and returns its id.
pub fn add_repair(edit tx: Tx, locked: Locked, layout: Layout, main: Text) -> Int {
  operations = load(edit tx, locked.network)
  if operations.active.size >= max_active_repairs {
    fail error.conflict(
      "a network can have {max_active_repairs} active repairs",
      code: "too_many_repairs",
    )
  }

  unplanned = Repair { id: 0, main, status: :cannot_isolate, valves: Set() }
  planned = unplanned.widened(Pipework.of(layout), operations.closable(layout.valves))
  row.required(tx.execute_one<Int>("""
    insert into {locked.repairs()} (network_id, main, status, valves)
    values ({locked.network.id}, {main}, {planned.status}, {planned.valves}::text[]) returning id
    """))
}

// Does nothing if it's finished already. The row keeps its valves, for the list to reopen.
pub fn finish_repair(edit tx: Tx, locked: Locked, id: Int) {
  tx.execute("""
    update {locked.repairs()} set status = 'finished', finished_at = now()
    where id = {id} and status <> 'finished'
    """)
}
