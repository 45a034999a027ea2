# Which Valves to Close

An HTTP service on Postgres that finds the valves enclosing a leak in a water network, widens the
shutdown around stuck ones, and says who loses supply. NOTES.md has the decisions behind it.

## Run it
Postgres 14 or later has to be installed. This builds the server, and runs it on a development
database at http://127.0.0.1:8080:

    export ADMIN_TOKEN=$(openssl rand -hex 16)
    stet build && kit/bin/with-database tmp/main

To use your own database, set `DATABASE_URL`. `HOST`, `PORT` and `HOSTS` say where it listens and
what names it answers to. Several copies can share a database.

## Try it
In another shell with the same `ADMIN_TOKEN`, add an engineer, and enter a network:

    api() { path=$1; shift; curl -s "127.0.0.1:8080$path" -H "Authorization: Bearer $token" "$@"; echo; }
    token=$ADMIN_TOKEN
    id=$(api /accounts --json '{"name": "Thandi", "role": "engineer"}' | jq .id)
    token=$(api /accounts/$id/token -X POST | jq -r .token)

    api /networks/gardens -X PUT --json '{
      "reservoirs": ["molteno"],
      "junctions": ["a", "b"],
      "mains": [
        {"id": "kloof", "from": "molteno", "to": "a"},
        {"id": "orange", "from": "molteno", "to": "b"},
        {"id": "mill", "from": "a", "to": "b"}],
      "valves": [
        {"id": "v1", "main": "kloof", "at": "molteno"},
        {"id": "v2", "main": "kloof", "at": "a"},
        {"id": "v3", "main": "mill", "at": "b"}],
      "customers": [
        {"id": "12-kloof", "kind": "household", "mains": ["kloof"]},
        {"id": "clinic", "kind": "priority_site", "mains": ["mill"]}]}'

Then report a leak, report that one of its valves won't close, and finish the repair:

    api /networks/gardens/repairs --json '{"main": "kloof"}'
    # "closing_list":["v1","v2"],"affected":{"household_count":1,"households":["12-kloof"],"tanker_sites":[]}

    api /networks/gardens/valves/v2 -X PUT --json '{"condition": "stuck_open"}'
    # "also_close":["v3"], and the outage now has "tanker_sites":["clinic"]

    api /networks/gardens/repairs/1/finish -X POST
    # "reopen":["v1","v3"],"keep_closed":[]

## Routes
The roles are `planner`, `crew`, `engineer` and `admin`, and each may do all that those before it
may. A write with an `Idempotency-Key` header is safe to retry. A paged list takes `limit` and
`after`, which is the last page's `next`.

| Route | Role | What it does |
|-|-|-|
| `POST /accounts` | admin | Adds an account, with a `name` and a `role` |
| `POST /accounts/:id/token` | admin | Issues its token, and ends its last one |
| `PUT /networks/:name` | engineer | Enters or replaces a network. `also_close` is what active repairs now need as well |
| `GET /networks`, `GET /networks/:name` | planner | Pages through the networks, or shows one |
| `POST /networks/:name/repairs` | crew | Reports a leak in a `main`, and answers with its repair |
| `POST /networks/:name/repairs/:id/finish` | crew | Finishes a repair, and answers with it |
| `GET /networks/:name/repairs?status=` | planner | Pages through the repairs |
| `GET /networks/:name/repairs/:id` | planner | Shows a repair as things are now |
| `PUT /networks/:name/valves/:id` | crew | Reports a `condition`: `stuck_open`, `stuck_closed` or `working`. Answers with the `valve`, what to `also_close`, and the `outage` |
| `GET /networks/:name/valves/:id` | planner | Shows a valve's condition, and whether to `keep_closed` |
| `GET /networks/:name/outage` | planner | Shows the active repairs, all closed valves, and everyone who is dry |
| `GET /healthz` | anyone | Says whether the server is ready |

| A repair's `status` | What comes with it |
|-|-|
| `enclosed` | `closing_list`, and who is `affected` |
| `cannot_isolate` | The reservoirs that it's `fed_by`, the `stuck_valves` that it reaches, valves to `keep_closed`, and who is `affected` |
| `finished` | Its valves to `reopen`, and those to `keep_closed` |

A network can have 1,000 reservoirs, 50,000 junctions, 50,000 mains, 100,000 valves and 200,000
customers, in up to 32 MiB of JSON, and 1,000 active repairs. At that size, on four cores, a report
takes under a second and entering the network takes 5 to 8.

## What's proved
These hold for every network, of the functions that make the decisions:

- Closing the listed valves leaves no open path from any reservoir to the leak.
- No list has a valve that's stuck open, and an active repair lets go of no other. A leak is
  `cannot_isolate` only if water would reach it with every other valve closed.
- A leak's first list keeps water wherever any safe choice of valves would. This assumes that no
  two valves share an id, which is checked when a network is entered.
- A finished repair's list to reopen has no valve that an active repair needs closed, and has every
  other working valve of its own.
- The outage names exactly the customers who have no open path from a reservoir to any of their
  mains. Each household is named and counted once.

## What's only tested, or checked at run time
- Turning a network into the graph that those functions search is tested. It's only proved that no
  main is left out.
- Loading and saving, passing the right rows to those functions, and the replies are tested. Crews
  work on 40 random towns, and each step is compared with a plain model of the water.
- Changes to a network take turns, by a lock on its row. That's tested with crews who report at the
  same time, also through two copies of the server.
- Roles, the checks on a network that's entered, retries and the largest network are tested.
- On every commit, the database refuses to change a finished repair, or to let an active one drop a
  valve that isn't stuck open.
