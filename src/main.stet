// A service that finds the valves to close around a leak, and who loses supply. Any number of
// copies can share the database. NOTES.md lists the rules that must always hold.

import cores
import keys
import settings
import system
import server/config
import server/db { Db, Tx }
import server/http
import ./access { Role }
import ./accounts
import ./database
import ./layout_rows
import ./networks
import ./operations_rows
import ./outage
import ./repairs
import ./valves

// A new layout is checked against the repairs that its own transaction has loaded.
claim before layout_rows.replace(_, locked, _, operations, _) inside db.change {
  any operations_rows.load(_, network) returned loaded {
    network.id == locked.network.id and identical(loaded, operations)
  }
}

// No layout is saved that moves a leak from where its own transaction found it.
claim before layout_rows.replace(_, locked, layout, operations, _) inside db.change {
  any layout_rows.load_mains(_, network) returned earlier {
    network.id == locked.network.id and operations.keeps_leaks_in_place(earlier, layout.mains)
  }
}

// Repairs are updated for the layout that their own transaction has loaded or saved.
claim before operations_rows.update_repairs(_, locked, layout) inside db.change {
  (any layout_rows.load_without_customers(_, network) returned loaded {
    network.id == locked.network.id and identical(loaded, layout)
  })
    or any layout_rows.replace(_, target, saved, _, _) returned _ {
      target.network.id == locked.network.id and identical(saved, layout)
    }
}

// Only these write a layout's rows, and each claims that it then updates the repairs.
claim never uses access.Locked.nodes except [networks.enter_network]
claim never uses access.Locked.mains except [networks.enter_network]
claim never uses access.Locked.customers except [networks.enter_network]

claim never uses access.Locked.valves except [
  networks.enter_network,
  valves.report_condition,
  valves.report_position,
  valves.undo_position,
]

// That route claims that the crew has named the repair's main.
claim never uses operations_rows.finish_repair except [repairs.finish_repair]

fn add_routes(edit router: http.Router<Text>) {
  accounts.add_routes(edit router)

  // Most of these load and search a whole network, which takes far more than a usual request.
  router.with(http.Options { cpu: 10s, time_limit: 2m, memory: 1 << 30 }, group => {
    networks.add_routes(edit group)
    repairs.add_routes(edit group)

    // These show the outage, which can have each of a repair's valves on two lists.
    group.with(http.Options { memory: 1_536 << 20 }, larger => {
      valves.add_routes(edit larger)
      outage.add_routes(edit larger)
    })
  })

  router.health("/healthz", () => true)
}

// HOSTS lists the names that the server answers to, and DATABASE_URL names the database.
fn main() {
  system.private_file_modes()  // so that this machine's other users can't read what it saves
  host = settings.host("HOST") else "127.0.0.1"
  port = settings.port("PORT") else 8080
  admin_token = Keys.get("ADMIN_TOKEN") else fail config.invalid("ADMIN_TOKEN", "it isn't set")
  if not keys.has_min_size(admin_token, 16) {
    fail config.invalid("ADMIN_TOKEN", "it's under 16 bytes, so it could be guessed")
  }

  http_config = http.Config { max_body: 65_536, staff_role: Int(Role.admin) }

  // Check the settings first, since a migration can't be undone.
  http_config.validate(host)

  // A change reads its whole network, so under serializable any two would conflict. They take turns
  // by the network's lock instead (see access.stet).
  var opened = db.open_from_settings(db.all_read_committed())
  opened.idle_transaction_timeout = 30s  // A transaction stays open while its network is searched.
  opened.migrate<database.Migrations>()

  // Up to four cores serve requests. They share what's created above, and the database's
  // connections. Each has its own copy of anything that's created inside this call.
  cores.each(config.core_count(port), _ => {
    with Db = opened {
      http.serve(
        host,
        port,
        http_config,
        request => access.sign_in(request, admin_token),
        http.json_errors,
        add_routes,
      )
    }
  })
}
