// Saves and loads a network's layout.
import sql { Row }
import server/db { Tx }
import ./access { Locked, Network }
import ./layout { Customer, Layout, Main, Name, Valve }
import ./operations { Condition, Operations, Position }

data Node is Row { id: Name, is_reservoir: Bool }
data ValveRow is Row { valve: Valve, condition: Condition, position: Position, undo_to: Position? }
data Undo is Row { id: Text, undo_to: Position }
data Part<T> { network_id: Int, part: T }

Part<T: Row> is Row

// `earlier` is the valves that the network has had until now.
pub fn replace(
  edit tx: Tx,
  locked: Locked,
  layout: Layout,
  operations: Operations,
  earlier: [Valve],
) {
  proved require layout.is_valid(), operations.fits(layout)

  undos = load_undos(edit tx, locked.network)
  tx.execute("delete from {locked.customers()}")
  tx.execute("delete from {locked.valves()}")
  tx.execute("delete from {locked.mains()}")
  tx.execute("delete from {locked.nodes()}")

  nodes = layout.reservoirs.map(id => Node { id, is_reservoir: true })
    + layout.junctions.map(id => Node { id, is_reservoir: false })
  valves = carried_over(operations, undos, earlier, layout.valves)
  _ = tx.insert_all(locked.nodes(), parts_of(locked, nodes))
  _ = tx.insert_all(locked.mains(), parts_of(locked, layout.mains))
  _ = tx.insert_all(locked.valves(), parts_of(locked, valves))
  _ = tx.insert_all(locked.customers(), parts_of(locked, layout.customers))
}

// The position that an undo would give each valve that has one to take back.
fn load_undos(edit tx: Tx, network: Network) -> Map<Text, Position> {
  undos = tx.all<Undo>("select * from {network.valves()} where undo_to is not null")
  Map.of(undos, undo => (undo.id, undo.undo_to))
}

// A valve that keeps its id keeps its condition, its position and its undo. But an id that has
// moved may now stand for a different valve, which no crew has closed.
fn carried_over(
  operations: Operations,
  undos: Map<Text, Position>,
  earlier: [Valve],
  later: [Valve],
) -> List<ValveRow> {
  claim result.size == later.size
  claim every at, row in result {
    row.valve == later[at]
      and row.condition == operations.condition(row.valve.id)
      and match operations.position(row.valve.id) {
        :closed => row.position == if earlier.has(row.valve) { :closed } else { :unknown }
        :open => row.position is :open
        :unknown => row.position is :unknown
      }
  }

  claim every row in result {
    if undos.get(row.valve.id) == some(:closed) and not earlier.has(row.valve) {
      row.undo_to == some(:unknown)
    } else {
      row.undo_to == undos.get(row.valve.id)
    }
  }

  were_closed = Set.of(earlier.filter(valve => {
    operations.position(valve.id) is :closed or undos.get(valve.id) == some(:closed)
  }))

  later.map(valve => {
    is_same = were_closed.has(valve)
    ValveRow {
      valve,
      condition: operations.condition(valve.id),
      position: carried(operations.position(valve.id), is_same),
      undo_to: undos.get(valve.id).map(was => carried(was, is_same)),
    }
  })
}

fn carried(was: Position, is_same_valve: Bool) -> Position {
  if was is :closed and not is_same_valve { :unknown } else { was }
}

fn parts_of<T: Copy + Owned>(locked: Locked, parts: [T]) -> List<Part<T>> {
  parts.map(part => Part { network_id: locked.network.id, part })
}

// Each list is in the order of its ids.
pub fn load(edit tx: Tx, network: Network) -> Layout {
  var layout = load_without_customers(edit tx, network)
  layout.customers = tx.all<Customer>("select * from {network.customers()} order by id")
  layout
}

// Most of a network's rows are customers, and choosing valves doesn't need those.
pub fn load_without_customers(edit tx: Tx, network: Network) -> Layout {
  nodes = tx.all<Node>("select * from {network.nodes()} order by id")
  Layout {
    reservoirs: nodes.filter(node => node.is_reservoir).map(node => node.id),
    junctions: nodes.filter(node => not node.is_reservoir).map(node => node.id),
    mains: load_mains(edit tx, network),
    valves: load_valves(edit tx, network),
    customers: [],
  }
}

pub fn load_mains(edit tx: Tx, network: Network) -> List<Main> {
  tx.all<Main>("select * from {network.mains()} order by id")
}

pub fn load_valves(edit tx: Tx, network: Network) -> List<Valve> {
  tx.all<Valve>("select * from {network.valves()} order by id")
}
