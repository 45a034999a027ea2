// The routes by which engineers enter networks, and anyone reads them.
import json { Json }
import sql { Row }
import server/db { Page, Tx }
import server/http { SignedIn }
import server/owned
import server/verbs { Verbs }
import ./access { Engineer }
import ./layout { Layout, Name, invalid }
import ./layout_rows
import ./pipework { Pipework }
import ./supply

pub fn add_routes(edit router: http.Router<Text>) {
  router.read("GET /networks", list_networks)
  router.with(http.Options { max_body: 32 << 20 }, group => {
    group.change("PUT /networks/:name", enter_network)
  })

  router.query("GET /networks/:name", show_network)
}

data Listed is Json, Row { name: Text }

fn list_networks(user: SignedIn<Text>, paging: owned.Wanted<100>) -> Page<Listed> {
  db.page<Listed>(access.networks(user), "name", paging.page())
}

fn enter_network(engineer: Engineer, edit tx: Tx, name: Name, layout: Layout) -> http.Response {
  layout.validate()
  check_supply(layout)
  (locked, is_new) = access.lock_or_add_network(edit tx, engineer, name)
  layout_rows.replace(edit tx, locked, layout)
  http.empty(if is_new { 201 } else { 204 })
}

// A customer who is dry with every valve open is a slip in the layout, and would be in every
// outage.
fn check_supply(layout: Layout) {
  dry = supply.dry_customers(Pipework.of(layout), layout.customers, Set())
  for i, customer in layout.customers {
    if dry.households.has(customer.id) or dry.tanker_sites.has(customer.id) {
      fail invalid("customers[{i}]", "no reservoir can reach that customer")
    }
  }
}

fn show_network(user: SignedIn<Text>, edit tx: Tx, name: Name) -> Layout {
  layout_rows.load(edit tx, access.find_network(edit tx, user, name))
}
