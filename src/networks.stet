// The routes by which engineers enter networks, and anyone reads them.
import json { Json }
import sql { Row }
import server/db { Page }
import server/http { SignedIn }
import server/owned
import server/verbs { Verbs }
import ./access

pub fn add_routes(edit router: http.Router<Text>) { router.read("GET /networks", list_networks) }

data Listed is Json, Row { name: Text }

fn list_networks(user: SignedIn<Text>, paging: owned.Wanted<100>) -> Page<Listed> {
  db.page<Listed>(access.networks(user), "name", paging.page())
}
