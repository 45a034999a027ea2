// The whole of a network's shutdowns, for planners.
import json { Json }
import server/db { Tx }
import server/http { SignedIn }
import server/verbs { Verbs }
import ./access
import ./layout { Layout, Name }
import ./layout_rows
import ./operations { Operations, Status }
import ./operations_rows
import ./pipework { Pipework }
import ./supply { Affected }

pub fn add_routes(edit router: http.Router<Text>) {
  router.query("GET /networks/:name/outage", show_outage)
}

data Shutdown { id: Int, main: Text, status: Status, closing_list: List<Text>? }

pub data Outage is Json { repairs: List<Shutdown>, closed_valves: List<Text>, affected: Affected }

pub fn Outage.of(layout: Layout, operations: Operations) -> Outage {
  closed = operations.closed_valves()
  Outage {
    repairs: operations.active.map(repair => Shutdown {
      id: repair.id,
      main: repair.main,
      status: repair.status,
      closing_list: if repair.status is :enclosed { repair.valves.keys().sorted() } else { none },
    }),
    closed_valves: closed.keys().sorted(),
    affected: supply.dry_customers(Pipework.of(layout), layout.customers, closed),
  }
}

fn show_outage(user: SignedIn<Text>, edit tx: Tx, name: Name) -> Outage {
  network = access.find_network(edit tx, user, name)
  Outage.of(layout_rows.load(edit tx, network), operations_rows.load(edit tx, network))
}
