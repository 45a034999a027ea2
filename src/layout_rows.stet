// Saves and loads a network's layout.
import sql { Row }
import server/db { Tx }
import ./access { Locked, Network }
import ./layout { Customer, Layout, Main, Name, Valve }
import ./operations { Operations }
import ./tracking
import ./tracking_rows

data Node is Row { id: Name, is_reservoir: Bool }
data Part<T> { network_id: Int, part: T }

Part<T: Row> is Row

// `earlier` is the valves that the network has had until now. `operations` is only here so that
// each caller has to prove that the layout fits the active repairs.
pub fn replace(
  edit tx: Tx,
  locked: Locked,
  layout: Layout,
  operations: Operations,
  earlier: [Valve],
) {
  proved require layout.is_valid(), operations.fits(layout)

  // The records are those of this network, as its transaction has them.
  claim before tracking.carried_over(records, were, later) {
    any tracking_rows.load_touched(_, network) returned loaded {
      network.id == locked.network.id and identical(records, loaded)
    }
      and were == earlier
      and later == layout.valves
  }

  records = tracking_rows.load_touched(edit tx, locked.network)
  tx.execute("delete from {locked.customers()}")
  tx.execute("delete from {locked.valves()}")
  tx.execute("delete from {locked.mains()}")
  tx.execute("delete from {locked.nodes()}")

  nodes = layout.reservoirs.map(id => Node { id, is_reservoir: true })
    + layout.junctions.map(id => Node { id, is_reservoir: false })
  valves = tracking.carried_over(records, earlier, layout.valves)
  _ = tx.insert_all(locked.nodes(), parts_of(locked, nodes))
  _ = tx.insert_all(locked.mains(), parts_of(locked, layout.mains))
  _ = tx.insert_all(locked.valves(), parts_of(locked, valves))
  _ = tx.insert_all(locked.customers(), parts_of(locked, layout.customers))
}

fn parts_of<T: Copy + Owned>(locked: Locked, parts: [T]) -> List<Part<T>> {
  parts.map(part => Part { network_id: locked.network.id, part })
}

// Each list is in the order of its ids.
pub fn load(edit tx: Tx, network: Network) -> Layout {
  var layout = load_without_customers(edit tx, network)
  layout.customers = tx.all<Customer>("select * from {network.customers()} order by id")
  layout
}

// Most of a network's rows are customers, and choosing valves doesn't need those.
pub fn load_without_customers(edit tx: Tx, network: Network) -> Layout {
  nodes = tx.all<Node>("select * from {network.nodes()} order by id")
  Layout {
    reservoirs: nodes.filter(node => node.is_reservoir).map(node => node.id),
    junctions: nodes.filter(node => not node.is_reservoir).map(node => node.id),
    mains: load_mains(edit tx, network),
    valves: load_valves(edit tx, network),
    customers: [],
  }
}

pub fn load_mains(edit tx: Tx, network: Network) -> List<Main> {
  tx.all<Main>("select * from {network.mains()} order by id")
}

pub fn load_valves(edit tx: Tx, network: Network) -> List<Valve> {
  tx.all<Valve>("select * from {network.valves()} order by id")
}
