# Which Valves to Close

An HTTP service on Postgres that finds the valves enclosing a leak in a water network, widens the
shutdown around stuck ones, and says who loses supply. It tracks valves as crews turn them, to say
when it's safe to dig and what's left to open. NOTES.md has the decisions behind it.

## Run it
Postgres 14 or later has to be installed. This builds the server, and runs it on a development
database at http://127.0.0.1:8080:

    export ADMIN_TOKEN=$(openssl rand -hex 16)
    stet build && kit/bin/with-database tmp/main

To use your own database, set `DATABASE_URL`. `HOST`, `PORT` and `HOSTS` say where it listens and
what names it answers to. Several copies can share a database.

`ADMIN_TOKEN` signs in as account 1, and changing it doesn't end a token that was issued to that
account. To end one, call `POST /accounts/1/token` with `ADMIN_TOKEN`, and throw the new token away.

**To upgrade from a build that has no undo, stop every copy of it first.** It doesn't keep what an
undo restores up to date, and it won't start again once this one has. If it had no valve positions
either, the valves of active repairs start as `unknown` unless they're stuck closed, so crews have to
report each as closed before it's safe to dig.

**To upgrade from a build whose finish names no main,** stop every copy of it too, and have crews' clients
send the main. That build could show an open valve as `closed`, after an undo, a wrong `stuck_closed` or
a retry, and let a main be split under repair. The upgrade keeps each `closed` that it saved, so have
crews check those valves, and the shutdown of any repair whose main was changed.

## Try it
In another shell with the same `ADMIN_TOKEN`, add an engineer, and enter a network:

    api() { path=$1; shift; curl -s "127.0.0.1:8080$path" -H "Authorization: Bearer $token" "$@"; echo; }
    token=$ADMIN_TOKEN
    id=$(api /accounts --json '{"name": "Thandi", "role": "engineer"}' | jq .id)
    token=$(api /accounts/$id/token -X POST | jq -r .token)

    api /networks/gardens -X PUT --json '{
      "reservoirs": ["molteno"],
      "junctions": ["a", "b"],
      "mains": [
        {"id": "kloof", "from": "molteno", "to": "a"},
        {"id": "orange", "from": "molteno", "to": "b"},
        {"id": "mill", "from": "a", "to": "b"}],
      "valves": [
        {"id": "v1", "main": "kloof", "at": "molteno"},
        {"id": "v2", "main": "kloof", "at": "a"},
        {"id": "v3", "main": "mill", "at": "b"}],
      "customers": [
        {"id": "12-kloof", "kind": "household", "mains": ["kloof"]},
        {"id": "clinic", "kind": "priority_site", "mains": ["mill"]}]}'

Then report a leak, report that one of its valves won't close, close the others, and finish:

    api /networks/gardens/repairs --json '{"main": "kloof"}'
    # "closing_list":["v1","v2"],"affected":{"household_count":1,"households":["12-kloof"],"tanker_sites":[]}

    api /networks/gardens/valves/v2 -X PUT --json '{"condition": "stuck_open"}'
    # "also_close":["v3"], and the outage now has "tanker_sites":["clinic"]

    api /networks/gardens/valves/v1/position -X PUT --json '{"position": "closed"}'
    api /networks/gardens/valves/v3/position -X PUT --json '{"position": "closed"}'
    # "to_close":[],"safe_to_dig":true

    api /networks/gardens/repairs/1/finish --json '{"main": "kloof"}'
    # "reopen":["v1","v3"],"to_open":["v1","v3"],"keep_closed":[]

    api /networks/gardens/valves/v1/position -X PUT --json '{"position": "open"}'
    # "keep_closed":false, and the outage now has "to_open":["v3"], with nobody dry

## Routes
The roles are `planner`, `crew`, `engineer` and `admin`, and each may do all that those before it
may. A paged list takes `limit` and `after`, which is the last page's `next`.

| Route | Role | What it does |
|-|-|-|
| `POST /accounts` | admin | Adds an account, with a `name` and a `role` |
| `POST /accounts/:id/token` | admin | Issues its token, and ends its last one. It ignores an `Idempotency-Key`, so a retry issues another |
| `PUT /networks/:name` | engineer | Enters or replaces a network. `also_close` has the valves that active repairs gained, and any of theirs that moved. `cannot_isolate` has the ids of those that no valves can isolate, whose crews need warning, and `unsafe` has the ids of all that aren't safe to dig |
| `GET /networks`, `GET /networks/:name` | planner | Pages through the networks, or shows one |
| `POST /networks/:name/repairs` | crew | Reports a leak in a `main`, and answers with its repair |
| `POST /networks/:name/repairs/:id/finish` | crew | Finishes a repair, and answers with it. The body has to name the repair's `main`, to catch a mistyped number. Any other main gets 409 `wrong_main`, even if it's finished already |
| `GET /networks/:name/repairs?status=` | planner | Pages through the repairs |
| `GET /networks/:name/repairs/:id` | planner | Shows a repair as things are now |
| `PUT /networks/:name/valves/:id` | crew | Reports a `condition`: `stuck_open`, `stuck_closed` or `working`. Answers with the `valve`, what to `also_close`, and the `outage` |
| `PUT /networks/:name/valves/:id/position` | crew | Reports a `position`: `closed` or `open`. Answers with the `valve` and the `outage` |
| `POST /networks/:name/valves/:id/position/undo` | crew | Takes back the last position that was sent for the valve. It has no body, and answers with the `valve` and the `outage` |
| `GET /networks/:name/valves/:id` | planner | Shows a valve's `condition` and `position`, and whether to `keep_closed` |
| `GET /networks/:name/outage` | planner | Shows the active repairs, the `closed_valves`, those `to_open`, and everyone who is dry |
| `GET /healthz` | anyone | Says whether the server is ready |

| A repair's `status` | What comes with it |
|-|-|
| `enclosed` | `closing_list`, what's left `to_close`, whether it's `safe_to_dig`, and who is `affected` |
| `cannot_isolate` | The reservoirs that it's `fed_by`, the `stuck_valves` that it reaches, valves to `keep_closed`, those of them left `to_close`, a `safe_to_dig` of false, and who is `affected` |
| `finished` | Its valves to `reopen`, those of them left `to_open`, and those to `keep_closed` |

**A write with an `Idempotency-Key` header can be retried for 24 hours.** If it succeeded, a retry
changes nothing. If it was a position or an undo that got `stuck`, `in_use` or `nothing_to_undo`, a
retry gets the same refusal and changes nothing. A new key is a new request. There are two limits:

- **A key lasts 24 hours.** After that a retry is carried out as a new request, so don't send one.
- Any other refused write is tried afresh, and may then succeed.

**Send `closed` just after closing a valve, and `open` just before opening one.** Open it only if
the reply shows it as `open`, with `keep_closed` false. A retry changes nothing, so if its reply shows
another position, send `open` again with a new key. Opening a valve that an active repair holds gets
409 `in_use`. Otherwise, turning one that's stuck the other way gets 409 `stuck`.

**If you sent a position for the wrong valve, undo it.** That gives the valve the position that it had
before. It only corrects the record, so any crew may do it, even while a repair holds the valve. It
goes back one step, and gets 409 `nothing_to_undo` if no position has been sent, or the last was taken
back already or was sent to a build that had no undo.

- An undo never changes a valve to `closed`. Where it would, the valve is `unknown` until a crew sends
  its position.
- **Don't undo a position that was refused, or that the valve already had.** Those don't count as
  sent, so you'd take back an earlier one, which may be right. If you can't tell, ask whoever turned
  the valve last.
- A repair that has narrowed doesn't get its other valves back, so they may still be opened. If the
  reply shows that a repair is no longer safe to dig, warn its crew.
- A valve that has since stuck open stays `open`, and one that has since stuck closed doesn't go back
  to `open`, even if it's been mended. One that has since moved is `unknown` in place of `closed`.

A new valve is `open`. One that's reported as stuck is where it stuck. If one that's stuck closed is
reported as `working`, it's `unknown` until a crew sends its position, so that's also how to take back
a wrong `stuck_closed`. Reporting any other valve as `working` leaves its position alone.

A repair is safe to dig when it's `enclosed` and all of its valves are `closed`. The outage counts a
valve as closed if it's `closed` or `unknown`, or an active repair holds it. Its `to_open` has the
working ones that no active repair holds.

A repair's *nearest* valves are those that a new report of its leak would list. Once they're all
`closed`, it *narrows*, by letting go of any others. One that can't be isolated never does.

A valve has *moved* when a replacement keeps its id and changes its `main` or its `at`. The service
can't know whether that's still the same real valve. So if an active repair has it on its
`closing_list` or its `keep_closed`, it stays there, and `also_close` sends a crew to its new place.
It also keeps its condition: a stuck valve's id, given to a different valve, takes the condition
with it. Give a different valve a new id, or report it as `working`. A `closed` valve that moves
becomes `unknown`, even if it's stuck.

**Engineers: a main can't be split or rerouted while it's being repaired,** since the service can't know
which part has the leak. A replacement that changes either end of an active repair's main gets 409
`in_use`, even if the leak can't be isolated. Swapping `from` and `to` isn't a change.

**Engineers: a valve that a replacement leaves out takes its position with it.** Any valve that no
active repair holds may be left out, even a closed one. So a closed valve that's only renamed counts
as `open`, and those behind it aren't named, until it's reported as closed again under its new id.

A network can have 1,000 reservoirs, 50,000 junctions, 50,000 mains, 100,000 valves and 200,000
customers, in up to 32 MiB of JSON, and 1,000 active repairs. At that size, on four cores, a report
takes about a second and entering the network takes 4 to 8.

A closing list has no largest size, and each repair keeps its own copy. With 25,000 valves around
one zone, 250 leaks in it work, at 5 to 13 seconds a report. With 330, a leak's report or a
replacement runs out of memory and gets 500, though it may have been saved.

## What's proved
The proofs are about the network as its engineer entered it, and src/water.stet says what an open
path in one is. They hold for every valid network, which is one whose ids are unique, whose
references make sense, and which has at most one valve at each end of a main. The numbers are those
of the rules in NOTES.md.

**The proofs take the record as true.** A wrong position or a wrong report of `stuck_closed` can leave
a valve `closed` that's really open, and a repair can then show as safe to dig when it isn't. Those,
or a wrong undo, can also have the outage name the wrong people.

**Entering a network**
- The check on a network passes just the valid ones, and no route saves any other.
- No route saves a network that leaves out a main or a valve of the active repairs that it loaded,
  and that check refuses nothing else.
- No route saves a network that changes an end of one of those repairs' mains, as it loaded them (13).
  That check refuses nothing else, and passes a swap of `from` and `to`.
- The check on supply refuses a network just when a customer is dry with every valve open.
- The graph that's searched has the network's reservoirs, joints and valves, and no others.

**Choosing valves**
- Closing the listed valves leaves no open path from any reservoir to the leak (1).
- No list has a valve that's stuck open. A leak is `cannot_isolate` just when water would reach it
  with all the rest closed (2).
- If a repair's nearest valves isolate its leak and are all `closed`, it holds just those. Otherwise
  it lets go of no valve of the network, unless that's stuck open (10).
- A list gains the nearest valves that can be closed, if those isolate the leak, and no others.
- A leak's first list keeps water wherever any safe choice of valves would, whichever valves are
  closed already (6).
- Every replacement, report on a valve and undo that succeeds runs the step that updates the repairs.

**Turning valves and digging**
- A position that a crew sends is only saved after a check. That refuses just the opening of a valve
  that an active repair holds or that's stuck closed, and the closing of one that's stuck open (3).
- If a slip changed a valve's position, an undo straight afterwards restores the old one, with
  `unknown` in place of `closed` (11), and leaves nothing more to take back. Sending the position that
  a valve already has changes nothing, so an undo after that takes back an earlier one, if there is one.
- A position, a report or an undo saves a valve as `closed` only if it loaded it as `closed`, or the
  crew sent `closed` or `stuck_closed` (12). A position or an undo that records a refusal saves no valve.
- A valve that's reported as stuck open becomes `open`, and an undo straight afterwards leaves it so.
  One that's reported as stuck closed becomes `closed`, and such an undo never makes it `open`.
  One that's reported as `working` becomes `unknown` if it was stuck closed, and otherwise stays put.
- A replacement keeps each valve's position, and the one that an undo would restore. If the valve has
  moved, `closed` becomes `unknown` in both.
- A repair's `to_close` has just those of its valves that aren't `closed`. It's `safe_to_dig` just
  when it's enclosed and has none left to close. No water can then reach its leak, even if every valve
  that isn't `closed` is really open (1).
- Opening the valves on `to_open` lets no water reach a repair that's safe to dig now (3). That
  doesn't cover a crew still in the trench of one that has stopped being safe, as after an undo.
- A finish is only saved if the request names the main of the repair that it loaded (13).
- The outage's `to_open` has just the working valves that aren't `open` and that no active repair
  holds (3, 5). A finished repair's has just those of them that are on its `reopen`.

**What people are told**
- A crew's closing list, and the outage's, have just that repair's valves. A leak that can't be
  isolated has none, and its crew is told just the reservoirs and stuck valves that it reaches.
- `also_close` has just the valves that repairs gained, and those of theirs that a replacement
  moved, if they should still be closed. With the lists from before the change, it covers the lists
  from after it, with each valve in the place where the network now has it (8).
- A replacement's `cannot_isolate` has just the active repairs that have no closing list, and its
  `unsafe` has just those that aren't safe to dig.
- A finished repair's `keep_closed` has just those of its valves that an active repair needs or
  that are stuck closed. Its `reopen` has all the others, except any that's stuck open (3). A
  valve's own `keep_closed` follows the same rule.
- The outage has every active repair, and every valve that's held, stuck closed or not `open`. It
  names just the customers who have no path from a reservoir to any of their mains with those closed
  (4, 5). A repair names just those whom it would leave dry alone, or who would have water but for
  it while the `to_open` valves stay closed.
- Each household is named and counted once (4).

**Where the proofs stop.** They cover how each answer is worked out, but not the SQL, nor most of the
code that joins the steps. So these are only tested:
- A network, its repairs, and its valves' conditions, positions and undos load as they were saved.
  That includes that a loaded network is still valid, and a loaded list still isolates its leak.
- A new leak is given its list. Updating the repairs saves the lists that the rules above call for,
  and passes the valves that they gained on to `also_close`.
- A position, an undo or a report of a condition loads the right valve, and an undo saves just what
  its rule above gives.
- A refusal is kept with its key, and a retry isn't carried out (14).
- Each check and reply is given the right data, and the reply that was worked out is the one sent.

## What's only tested
- Crews work on 80 random towns, and the lists in their replies are compared with a plain model of
  the water. Meanwhile the server is restarted, and an engineer adds, moves and removes valves,
  mains and reservoirs. The model says which of those changes have to be refused, and takes a valve
  that has moved to be open until a crew is sent to it. Crews also turn valves, both from their
  lists and at random, and the model says which repairs are then safe to dig, and which narrow.
- Those crews take positions back too. After each undo, every valve's position and condition is
  compared with the model's (11). After every step, each `closed` has to rest on a crew's word (12).
- They also finish repairs under the wrong main, while the engineer splits and reroutes mains (13), and
  they retry their earlier positions and undos (14). A key's 24 hours, a retry that races its first
  try, and keys that an older build saved have tests of their own.
- The positions of valves in old data, that they can't be taken back, and the choice between `in_use`
  and `stuck` are tested.
- Changes to a network take turns, by a lock on its row. That's tested with crews who report at the
  same time, also through two copies of the server, with two who undo at once, and with a replacement
  or the opening of a valve that races a leak's report.
- Roles (7), the form of an id, retries, keeping networks apart and the largest network are tested.
- The database commits just the edits that leave networks whole (9). That's tested with random
  transactions by hand, and with two that race, at each isolation level.
- The rows that Postgres reads for a network are counted, after several mixes of earlier networks,
  and stay in proportion to its size. Several scripts need `psql`.

## What's checked at run time
On every commit, the database refuses:

- to change a finished repair;
- to let an active repair drop a valve, unless that's in its network, and either it's stuck open or
  the repair is enclosed and left with just its nearest valves, all `closed` (10). The database finds
  the nearest valves for itself;
- to mark a valve as stuck open while an active repair still lists it;
- to remove an active repair's main;
- to leave a main without one of its nodes, or a valve without its main (9).

If a network was broken before that last check was added, the server won't start, and says that the
migration `check_saved_networks` was rejected. Postgres's log names the network. Enter it again with
the build that you had before, and then start this one.

**Editing the database by hand is unsupported,** and those checks don't catch every bad edit. If a
listed valve's row is deleted, for example, its repair still shows as `enclosed`, with the wrong
people affected. Reports of leaks and valves on that network then get 500, until an engineer enters
it again.
