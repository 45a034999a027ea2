// The routes by which engineers enter networks, and anyone reads them.
import error
import json { Json }
import sql { Row }
import server/db { NoNote, Page, Tx }
import server/http { Noted, SignedIn }
import server/owned
import server/verbs { Verbs }
import ./access { Engineer }
import ./advice
import ./layout { Layout, Main, Name, invalid }
import ./layout_rows
import ./operations { Operations }
import ./operations_rows
import ./pipework { Pipework }
import ./supply
import ./water

pub fn add_routes(edit router: http.Router<Text>) {
  router.read("GET /networks", list_networks)
  router.with(http.Options { max_body: 32 << 20 }, group => {
    group.change_then("PUT /networks/:name", enter_network, show_entered)
  })

  router.query("GET /networks/:name", show_network)
}

data Listed is Json, Row { name: Text }

fn list_networks(user: SignedIn<Text>, paging: owned.Wanted<100>) -> Page<Listed> {
  db.page<Listed>(access.networks(user), "name", paging.page())
}

// This is stored for retries. A valve that has moved counts as `added`, in its new place.
data Entered is Json { network: Text, is_new: Bool, added: Set<Text> }

fn enter_network(
  engineer: Engineer,
  edit tx: Tx,
  name: Name,
  layout: Layout,
) -> Noted<NoNote, Entered> {
  claim if succeeds {
    after layout_rows.replace(_, _, _, _, _) returned _ {
      operations_rows.update_repairs returned _
    }
  }

  // Positions are carried over from the valves that it's about to replace.
  claim before layout_rows.replace(_, _, _, _, earlier) {
    last layout_rows.load_valves returned loaded and loaded == earlier
  }

  // It asks for just the valves that repairs gained, and those of theirs that it moved.
  claim before layout_rows.load_valves(_, _) { layout_rows.replace never called }
  claim if succeeds {
    after operations_rows.update_repairs(_, _, _) returned _ { operations_rows.load returned _ }
  }

  claim if succeeds {
    last layout_rows.load_valves returned earlier
      and last operations_rows.update_repairs returned gained
      and last operations_rows.load returned updated
      and every id: Text {
        result.reply.added.has(id)
          == (gained.has(id) or updated.has_moved(earlier, layout.valves, id))
      }
  }

  layout.validate()
  check_supply(layout)

  (locked, is_new) = access.lock_or_add_network(edit tx, engineer, name)
  operations = operations_rows.load(edit tx, locked.network)
  check_nothing_in_use_is_left_out(layout, operations)
  check_no_leak_is_moved(layout_rows.load_mains(edit tx, locked.network), layout.mains, operations)
  were = layout_rows.load_valves(edit tx, locked.network)
  layout_rows.replace(edit tx, locked, layout, operations, were)

  // A new main may bypass the valves of a repair that's under way.
  gained = operations_rows.update_repairs(edit tx, locked, layout)

  // The repairs are loaded again, so that nobody is sent to a valve that they've just let go of.
  moved = operations_rows.load(edit tx, locked.network).valves_moved(were, layout.valves)
  Noted { note: (), reply: Entered { network: name, is_new, added: gained.union(moved) } }
}

data Outcome is Json {
  name: Text,
  also_close: List<Text>,
  cannot_isolate: List<Int>,
  unsafe: List<Int>,
}

fn show_entered(engineer: Engineer, edit tx: Tx, entered: Entered) -> http.Response? {
  network = access.find_network(edit tx, engineer.caller, entered.network)
  operations = operations_rows.load(edit tx, network)
  http.json(if entered.is_new { 201 } else { 200 }, json.encode(Outcome {
    name: entered.network,
    also_close: advice.also_close(entered.added, operations),
    cannot_isolate: advice.cannot_isolate(operations),
    unsafe: advice.unsafe(operations),
  }))
}

// A layout can't leave out a main that's being repaired, or a valve that's closed for a repair.
fn check_nothing_in_use_is_left_out(layout: Layout, operations: Operations) {
  claim succeeds == operations.fits(layout)

  mains = Set.of<Text>(layout.mains.map(main => main.id))
  valves = Set.of<Text>(layout.valves.map(valve => valve.id))
  for repair in operations.active {
    if not mains.has(repair.main) or not valves.has_all(repair.valves) {
      fail error.conflict("it leaves out the main or a valve of repair {repair.id}", code: "in_use")
    }
  }
}

// A layout can't change an end of a main that's being repaired.
fn check_no_leak_is_moved(earlier: [Main], later: [Main], operations: Operations) {
  claim succeeds == operations.keeps_leaks_in_place(earlier, later)

  repair_in = Map.of(operations.active, repair => (repair.main, repair.id))
  kept = Set.of(later.filter(main => repair_in.has(main.id)))
  for was in earlier {
    repair = repair_in.get(was.id) else continue
    if not kept.has(was) and not kept.has(Main { id: was.id, from: was.to, to: was.from }) {
      fail error.conflict("it changes an end of the main of repair {repair}", code: "in_use")
    }
  }
}

// A customer who is dry with every valve open is a slip in the layout, and would be in every
// outage.
fn check_supply(layout: Layout) {
  claim if layout.is_valid() {
    succeeds == every customer in layout.customers { not water.is_dry(layout, Set(), customer) }
  }

  pipes = Pipework.of(layout)
  prove if layout.is_valid() {
    every customer in layout.customers {
      supply.is_dry(pipes, Set(), customer) == water.is_dry(layout, Set(), customer)
    }
  } by {
    supply.dries_alike(pipes, layout)
  }

  dry = supply.dry_customers(pipes, layout.customers, Set())
  for i, customer in layout.customers {
    if dry.households.has(customer.id) or dry.tanker_sites.has(customer.id) {
      fail invalid("customers[{i}]", "no reservoir can reach that customer")
    }
  }
}

fn show_network(user: SignedIn<Text>, edit tx: Tx, name: Name) -> Layout {
  layout_rows.load(edit tx, access.find_network(edit tx, user, name))
}
