// The whole of a network's shutdowns, for planners.
import json { Json }
import server/db { Tx }
import server/http { SignedIn }
import server/verbs { Verbs }
import ./access
import ./advice
import ./layout { CustomerKind, Layout, Name }
import ./layout_rows
import ./operations { Operations, Repair, Status }
import ./operations_rows
import ./pipework { Pipework }
import ./supply { Affected }
import ./water

pub fn add_routes(edit router: http.Router<Text>) {
  router.query("GET /networks/:name/outage", show_outage)
}

data Shutdown {
  id: Int,
  main: Text,
  status: Status,
  closing_list: List<Text>?,
  to_close: List<Text>,
  safe_to_dig: Bool,
}

// A leak that can't be isolated has no closing list, so nobody takes its valves for one.
spec fn Shutdown.describes(self, repair: Repair, operations: Operations) -> Bool {
  @id == repair.id
    and @main == repair.main
    and @status == repair.status
    and advice.lists(@to_close, operations.to_close(repair))
    and @safe_to_dig == operations.is_safe_to_dig(repair)
    and match @closing_list {
      some(told) => repair.status is :enclosed and advice.lists(told, repair.valves)
      none => repair.status != :enclosed
    }
}

fn Shutdown.of(repair: Repair, operations: Operations) -> Shutdown {
  claim result.describes(repair, operations)

  Shutdown {
    id: repair.id,
    main: repair.main,
    status: repair.status,
    closing_list: if repair.status is :enclosed { advice.in_order(repair.valves) } else { none },
    to_close: advice.in_order(operations.to_close(repair)),
    safe_to_dig: operations.is_safe_to_dig(repair),
  }
}

pub data Outage is Json {
  repairs: List<Shutdown>,
  closed_valves: List<Text>,
  to_open: List<Text>,
  affected: Affected,
}

pub fn Outage.of(layout: Layout, operations: Operations) -> Outage {
  claim result.repairs.size == operations.active.size
  claim every at, shutdown in result.repairs {
    shutdown.describes(operations.active[at], operations)
  }

  claim advice.lists(result.closed_valves, operations.closed_valves())
  claim advice.lists(result.to_open, operations.to_open())

  // No valve is forgotten, and none that a repair holds is offered.
  claim every valve: Text {
    if operations.condition(valve) is :working and operations.position(valve) != :open {
      result.closed_valves.has(valve) and result.to_open.has(valve) != operations.is_held(valve)
    }
  }

  claim if layout.is_valid() {
    every kind: CustomerKind, id: Text {
      result.affected.names(kind, id) == any customer in layout.customers {
        customer.kind == kind
          and customer.id == id
          and water.is_dry(layout, operations.closed_valves(), customer)
      }
    }
  }

  (pipes, closed) = (Pipework.of(layout), operations.closed_valves())

  Outage {
    repairs: operations.active.map(repair => Shutdown.of(repair, operations)),
    closed_valves: advice.in_order(closed),
    to_open: advice.in_order(operations.to_open()),
    affected: supply.dry_customers(pipes, layout.customers, closed),
  }
}

fn show_outage(user: SignedIn<Text>, edit tx: Tx, name: Name) -> Outage {
  network = access.find_network(edit tx, user, name)
  Outage.of(layout_rows.load(edit tx, network), operations_rows.load(edit tx, network))
}
