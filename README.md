# Which Valves to Close

When a water main leaks, a crew has to close enough valves to keep water from it, and should leave as
few taps dry as it can. This HTTP service works out which valves those are.

Engineers enter a network of reservoirs, mains, valves and customers. A crew reports a leak, and gets
a list of valves to close, with the households that will be dry and the priority sites, such as
clinics, that will need a tanker. If a valve is stuck, the service widens the shutdown around it. As
crews report the valves that they turn, it says when it's safe to dig, and afterwards what's left to
open. It keeps its data in Postgres.

The choice of valves, the verdict that it's safe to dig and the list of who is dry are proved right
for the network and the positions on record. Saving, loading, roles and retries are only tested.
[What's proved](#whats-proved) has the details, and [Limits](#limits) says what can still go wrong.

## Run it
You need Stet, and Postgres 14 or later. These commands build the server, and run it on a development
database at http://127.0.0.1:8080:

    export ADMIN_TOKEN=$(openssl rand -hex 16); echo "export ADMIN_TOKEN=$ADMIN_TOKEN"
    stet build && kit/bin/with-database tmp/main

## Try it
Open another bash shell, and paste in the `export` line that the first one printed. You also need jq,
and curl 7.82 or later. Below, a line that begins with `#` shows what the command before it prints.

First add an engineer, and enter a small network. The development database keeps earlier runs, so
each run gives its network a new name.

    api() { curl -s -H "Authorization: Bearer $token" "127.0.0.1:8080$1" "${@:2}"; }
    token=$ADMIN_TOKEN
    account=$(api /accounts --json '{"name": "Thandi", "role": "engineer"}' | jq .id)
    token=$(api /accounts/$account/token -X POST | jq -r .token)
    gardens=/networks/gardens-$account

    api $gardens -X PUT --json '{
      "reservoirs": ["molteno"],
      "junctions": ["a", "b"],
      "mains": [
        {"id": "kloof", "from": "molteno", "to": "a"},
        {"id": "orange", "from": "molteno", "to": "b"},
        {"id": "mill", "from": "a", "to": "b"}],
      "valves": [
        {"id": "v1", "main": "kloof", "at": "molteno"},
        {"id": "v2", "main": "kloof", "at": "a"},
        {"id": "v3", "main": "mill", "at": "b"}],
      "customers": [
        {"id": "12-kloof", "kind": "household", "mains": ["kloof"]},
        {"id": "clinic", "kind": "priority_site", "mains": ["mill"]}]}' | jq -c '{also_close}'
    # {"also_close":[]}

Report a leak in the main `kloof`. The two valves at its ends enclose it, and one household will be dry.

    repair=$(api $gardens/repairs --json '{"main": "kloof"}' | jq .id)
    api $gardens/repairs/$repair | jq -c '{closing_list, households: .affected.households}'
    # {"closing_list":["v1","v2"],"households":["12-kloof"]}

The crew finds that `v2` won't close. The shutdown widens to `v3`, so the clinic now needs a tanker.

    api $gardens/valves/v2 -X PUT --json '{"condition": "stuck_open"}' |
      jq -c '{also_close, tanker_sites: .outage.affected.tanker_sites}'
    # {"also_close":["v3"],"tanker_sites":["clinic"]}

Close `v1` and `v3`, and it's safe to dig.

    turn() { api $gardens/valves/$1/position -X PUT --json "{\"position\": \"$2\"}"; }
    turn v1 closed | jq -c '.outage.repairs[0] | {to_close, safe_to_dig}'
    # {"to_close":["v3"],"safe_to_dig":false}
    turn v3 closed | jq -c '.outage.repairs[0] | {to_close, safe_to_dig}'
    # {"to_close":[],"safe_to_dig":true}

Finish the repair, and open both valves again. Nothing is left closed, and everyone has water.

    api $gardens/repairs/$repair/finish --json '{"main": "kloof"}' | jq -c '{to_open}'
    # {"to_open":["v1","v3"]}
    turn v1 open | jq -c '.outage | {to_open}'
    # {"to_open":["v3"]}
    turn v3 open | jq -c '.outage | {closed_valves, affected}'
    # {"closed_valves":[],"affected":{"household_count":0,"households":[],"tanker_sites":[]}}

## For crews
NOTES.md has the rules that must always hold, and the finer points that this page leaves out.

### Repairing a leak
Reporting a leak starts a *repair*, which is *active* until a crew finishes it. An active repair *holds*
the valves that it needs closed. It's safe to dig when it's `enclosed` and all of those are `closed`.

| A repair's `status` | What comes with it |
|-|-|
| `enclosed` | It has a `closing_list`, and says what's left `to_close`, whether it's `safe_to_dig`, and who is `affected`. |
| `cannot_isolate` | No valves can keep the water out. It names the reservoirs that it's `fed_by`, the `stuck_valves` that it reaches, the valves to `keep_closed`, those of them left `to_close`, and who is `affected`. Its `safe_to_dig` is false. |
| `finished` | It names its valves to `reopen`, those of them left `to_open`, and those to `keep_closed`. |

A repair's *nearest* valves are those that a new report of its leak would list. Once they're all
`closed`, it *narrows*, by letting go of any others. One that can't be isolated never does.

A network's *outage* shows all of its shutdowns together. It counts a valve as closed if it's `closed`
or `unknown`, or an active repair holds it. Its `to_open` has the working ones that no active repair
holds.

### Turning a valve
A valve's *position* is `open`, `closed` or `unknown`, and a new valve is `open`.

**Send `closed` just after closing a valve, and `open` just before opening one.** Open it only if
the reply shows it as `open`, with `keep_closed` false. A retry changes nothing, so if its reply shows
another position, send `open` again with a new key. Opening a valve that an active repair holds gets
409 `in_use`. Otherwise, turning one that's stuck the other way gets 409 `stuck`.

### Reporting a stuck valve
A valve's *condition* is `working`, `stuck_open` or `stuck_closed`. One that's reported as stuck takes
the position in which it stuck. One that's stuck open widens any shutdown that relied on it, so close
whatever the reply's `also_close` names.

If a valve that's stuck closed is reported as `working`, it's `unknown` until a crew sends its position.
That's also how to take back a wrong `stuck_closed`. Reporting any other valve as `working` leaves its
position alone.

### Taking back a slip
**If you sent a position for the wrong valve, undo it.** That gives the valve the position that it had
before. It only corrects the record, so any crew may do it, even while a repair holds the valve. It
goes back one step, and gets 409 `nothing_to_undo` if no position has been sent, or the last was taken
back already or was sent to a build that had no undo.

- An undo never changes a valve to `closed`. Where it would, the valve is `unknown` until a crew sends
  its position.
- **Don't undo a position that was refused, or that the valve already had.** Those don't count as
  sent, so you'd take back an earlier one, which may be right. If you can't tell, ask whoever turned
  the valve last.
- If the reply shows that a repair is no longer safe to dig, warn its crew.
- A valve that has since stuck open stays `open`, and one that has since stuck closed doesn't go back
  to `open`, even if it's been mended. One that has since moved is `unknown` in place of `closed`.

## For engineers
To change a network, enter the whole of it again. That *replacement* keeps its repairs, and the
condition and position of each valve that keeps its id. Its reply says what crews have to be told:

- `also_close` has the valves that active repairs gained, and any of theirs that moved.
- `cannot_isolate` has the ids of the repairs that no valves can isolate, whose crews need warning.
- `unsafe` has the ids of all the active repairs that aren't safe to dig.

**A main can't be split or rerouted while it's being repaired,** since the service can't know which
part has the leak. A replacement that changes either end of an active repair's main gets 409 `in_use`,
even if the leak can't be isolated. Swapping `from` and `to` isn't a change.

**A valve can't be left out while an active repair holds it,** and nor can that repair's main. Those
get 409 `in_use` too. Any other valve may be left out, even a closed one.

A valve has *moved* when a replacement keeps its id and changes its `main` or its `at`. The service
can't know whether that's still the same real valve. So if an active repair has it on its
`closing_list` or its `keep_closed`, it stays there, and `also_close` sends a crew to its new place.
A `closed` valve that moves becomes `unknown`, even if it's stuck. It keeps its condition, so a stuck
valve's id, given to a different valve, takes the condition with it. Give a different valve a new id,
or report it as `working`.

A network can have 1,000 reservoirs, 50,000 junctions, 50,000 mains, 100,000 valves and 200,000
customers, in up to 32 MiB of JSON, and 1,000 active repairs. At that size, on four cores, a report
takes about a second and entering the network takes 4 to 8.

## Routes
The roles are `planner`, `crew`, `engineer` and `admin`, and each may do all that those before it
may. A paged list takes `limit` and `after`, which is the last page's `next`.

| Route | Role | What it does |
|-|-|-|
| `POST /accounts` | admin | Adds an account, with a `name` and a `role` |
| `POST /accounts/:id/token` | admin | Issues its token, and ends its last one. It ignores an `Idempotency-Key`, so a retry issues another |
| `PUT /networks/:name` | engineer | Enters or replaces a network |
| `GET /networks`, `GET /networks/:name` | planner | Pages through the networks, or shows one |
| `POST /networks/:name/repairs` | crew | Reports a leak in a `main`, and answers with its repair |
| `POST /networks/:name/repairs/:id/finish` | crew | Finishes a repair, and answers with it. The body has to name the repair's `main`, to catch a mistyped number. Any other main gets 409 `wrong_main`, even if it's finished already |
| `GET /networks/:name/repairs?status=` | planner | Pages through the repairs |
| `GET /networks/:name/repairs/:id` | planner | Shows a repair as things are now |
| `PUT /networks/:name/valves/:id` | crew | Reports a `condition`. Answers with the `valve`, what to `also_close`, and the `outage` |
| `PUT /networks/:name/valves/:id/position` | crew | Reports a `position`: `closed` or `open`. Answers with the `valve` and the `outage` |
| `POST /networks/:name/valves/:id/position/undo` | crew | Takes back the last position that was sent for the valve. It has no body, and answers with the `valve` and the `outage` |
| `GET /networks/:name/valves/:id` | planner | Shows a valve's `condition` and `position`, and whether to `keep_closed` |
| `GET /networks/:name/outage` | planner | Shows the active repairs, the `closed_valves`, those `to_open`, and everyone who is dry |
| `GET /healthz` | anyone | Says whether the server is ready |

### Retries
A write with an `Idempotency-Key` header can be retried for 24 hours. If it succeeded, a retry changes
nothing. If it was a position or an undo that got `stuck`, `in_use` or `nothing_to_undo`, a retry gets
the same refusal and changes nothing. Any other refused write is tried afresh, and may then succeed.
A new key is a new request.

## Limits
- **A retry after 24 hours is carried out again,** so an old `closed` could count for a valve that has
  since been opened. Don't send one. Look at how things stand, and send what's true now with a new key.
- **A slip that narrows a repair frees its other valves for good.** An undo doesn't give them back, so
  they may be opened while a nearer valve is still open. Get the crew out of the trench, and keep it
  out until the repair's `to_close` is empty again.
- **An undo also takes back another crew's later, true report of the same position,** since that report
  changed nothing. Ask whether anyone has turned the valve since your slip. If they have, don't undo
  it, and if you already have, send the true position again.
- **A wrong `stuck_open` forgets that the valve was closed,** so those behind it may no longer be
  named. Report it as `working`, and then send `closed` again. A valve that you can't open is
  `stuck_closed`.
- **Renaming a valve forgets its condition, as well as its position.** It counts as a new valve, which
  is `working` and `open`, so those behind it may no longer be named. Look the valve up before you
  rename it, and afterwards report its condition and its position under the new id.
- **A `closed` that arrives after its valve has moved counts for the new place.** Check that the `main`
  and `at` in the reply are where you closed it, and undo it if they aren't. Engineers can avoid this
  by never giving a valve's id to another.
- **A crew that's been cleared to open a valve can't be called back,** even if a new leak needs that
  valve a moment later. Open a valve as soon as you're cleared, and if you're held up, send `open`
  again with a new key. Before you dig, ask whether anyone is about to open one of your valves.
- **A retry gets 409 `already_done` if its `also_close` is very long,** as with 30,000 UUIDs. The write
  was done, and isn't done again. Read the outage, and close what each repair has left `to_close`.
- **Past a request's memory limit, the outage, positions and undos fail too,** as well as reports and
  replacements. A closing list has no largest size, since a real leak must never be refused for that,
  and each repair keeps its own copy. With 25,000 valves around one zone, 250 leaks in it work, at 5 to
  13 seconds a report. With 330, a read of the outage or of a repair gets 507, and those writes get
  500, though they may have been saved. You can still look up a valve to see whether they were, and list
  and finish repairs. So finish any that are done or are duplicates, and don't report one leak twice.

## What's proved
The proofs are about the network as its engineer entered it, and src/water.stet says what an open
path in one is. They hold for every valid network, which is one whose ids are unique, whose
references make sense, and which has at most one valve at each end of a main. The numbers are those
of the rules in NOTES.md.

**The proofs take the record as true.** A wrong position or a wrong report of `stuck_closed` can leave
a valve `closed` that's really open, and a repair can then show as safe to dig when it isn't. Those,
or a wrong undo, can also have the outage name the wrong people.

**Entering a network**
- The check on a network passes just the valid ones, and no route saves any other.
- No route saves a network that leaves out a main or a valve of the active repairs that it loaded,
  and that check refuses nothing else.
- No route saves a network that changes an end of one of those repairs' mains, as it loaded them (13).
  That check refuses nothing else, and passes a swap of `from` and `to`.
- The check on supply refuses a network just when a customer is dry with every valve open.
- The graph that's searched has the network's reservoirs, joints and valves, and no others.

**Choosing valves**
- Closing the listed valves leaves no open path from any reservoir to the leak (1).
- No list has a valve that's stuck open. A leak is `cannot_isolate` just when water would reach it
  with all the rest closed (2).
- If a repair's nearest valves isolate its leak and are all `closed`, it holds just those. Otherwise
  it lets go of no valve of the network, unless that's stuck open (10).
- A list gains the nearest valves that can be closed, if those isolate the leak, and no others.
- A leak's first list keeps water wherever any safe choice of valves would, whichever valves are
  closed already (6).
- Every replacement, report on a valve and undo that succeeds runs the step that updates the repairs.

**Turning valves and digging**
- A position that a crew sends is only saved after a check. That refuses just the opening of a valve
  that an active repair holds or that's stuck closed, and the closing of one that's stuck open (3).
- If a slip changed a valve's position, an undo straight afterwards restores the old one, with
  `unknown` in place of `closed` (11), and leaves nothing more to take back. Sending the position that
  a valve already has changes nothing, so an undo after that takes back an earlier one, if there is one.
- A position, a report or an undo saves a valve as `closed` only if it loaded it as `closed`, or the
  crew sent `closed` or `stuck_closed` (12). A position or an undo that records a refusal saves no valve.
- A valve that's reported as stuck open becomes `open`, and an undo straight afterwards leaves it so.
  One that's reported as stuck closed becomes `closed`, and such an undo never makes it `open`.
  One that's reported as `working` becomes `unknown` if it was stuck closed, and otherwise stays put.
- A replacement keeps each valve's position, and the one that an undo would restore. If the valve has
  moved, `closed` becomes `unknown` in both.
- A repair's `to_close` has just those of its valves that aren't `closed`. It's `safe_to_dig` just
  when it's enclosed and has none left to close. No water can then reach its leak, even if every valve
  that isn't `closed` is really open (1).
- Opening the valves on `to_open` lets no water reach a repair that's safe to dig now (3). That
  doesn't cover a crew still in the trench of one that has stopped being safe, as after an undo.
- A finish is only saved if the request names the main of the repair that it loaded (13).
- The outage's `to_open` has just the working valves that aren't `open` and that no active repair
  holds (3, 5). A finished repair's has just those of them that are on its `reopen`.

**What people are told**
- A crew's closing list, and the outage's, have just that repair's valves. A leak that can't be
  isolated has none, and its crew is told just the reservoirs and stuck valves that it reaches.
- `also_close` has just the valves that repairs gained, and those of theirs that a replacement
  moved, if they should still be closed. With the lists from before the change, it covers the lists
  from after it, with each valve in the place where the network now has it (8).
- A replacement's `cannot_isolate` has just the active repairs that have no closing list, and its
  `unsafe` has just those that aren't safe to dig.
- A finished repair's `keep_closed` has just those of its valves that an active repair needs or
  that are stuck closed. Its `reopen` has all the others, except any that's stuck open (3). A
  valve's own `keep_closed` follows the same rule.
- The outage has every active repair, and every valve that's held, stuck closed or not `open`. It
  names just the customers who have no path from a reservoir to any of their mains with those closed
  (4, 5). A repair names just those whom it would leave dry alone, or who would have water but for
  it while the `to_open` valves stay closed.
- Each household is named and counted once (4).

**Where the proofs stop.** They cover how each answer is worked out, but not the SQL, nor most of the
code that joins the steps. So these are only tested:
- A network, its repairs, and its valves' conditions, positions and undos load as they were saved.
  That includes that a loaded network is still valid, and a loaded list still isolates its leak.
- A replacement loads the record of every valve that has been turned or has stuck.
- A new leak is given its list. Updating the repairs saves the lists that the rules above call for,
  and passes the valves that they gained on to `also_close`.
- A position, an undo or a report of a condition loads the right valve, and an undo saves just what
  its rule above gives.
- A refusal is kept with its key, and a retry isn't carried out (14).
- Each check and reply is given the right data, and the reply that was worked out is the one sent.

## What's only tested
- Crews work on 80 random towns, and the lists in their replies are compared with a plain model of
  the water. Meanwhile the server is restarted, and an engineer adds, moves and removes valves,
  mains and reservoirs. The model says which of those changes have to be refused, and takes a valve
  that has moved to be open until a crew is sent to it. Crews also turn valves, both from their
  lists and at random, and the model says which repairs are then safe to dig, and which narrow.
- Those crews take positions back too. After each undo, every valve's position and condition is
  compared with the model's (11). After every step, each `closed` has to rest on a crew's word (12).
- They also finish repairs under the wrong main, while the engineer splits and reroutes mains (13), and
  they retry their earlier positions and undos (14). A key's 24 hours, a retry that races its first
  try, and keys that an older build saved have tests of their own.
- The positions of valves in old data, that they can't be taken back, and the choice between `in_use`
  and `stuck` are tested.
- Changes to a network take turns, by a lock on its row. That's tested with crews who report at the
  same time, also through two copies of the server, with two who undo at once, and with a replacement
  or the opening of a valve that races a leak's report.
- Roles (7), the form of an id, retries, keeping networks apart and the largest network are tested.
- The database commits just the edits that leave networks whole (9). That's tested with random
  transactions by hand, and with two that race, at each isolation level.
- The rows that Postgres reads for a network are counted, after several mixes of earlier networks,
  and stay in proportion to its size. Several scripts need `psql`.
- The example under "Try it" is run twice on one database, and has to print just what it shows.

## What's checked at run time
On every commit, the database refuses:

- to change a finished repair;
- to let an active repair drop a valve, unless that's in its network, and either it's stuck open or
  the repair is enclosed and left with just its nearest valves, all `closed` (10). The database finds
  the nearest valves for itself;
- to mark a valve as stuck open while an active repair still lists it;
- to remove an active repair's main;
- to leave a main without one of its nodes, or a valve without its main (9).

## Running it for real
To use your own database, set `DATABASE_URL`. `HOST`, `PORT` and `HOSTS` say where the server listens and
what names it answers to. Several copies can share a database.

`ADMIN_TOKEN` always signs in as account 1, and changing it doesn't end a token that was issued to that
account. To end one, call `POST /accounts/1/token` with `ADMIN_TOKEN`, and throw the new token away.

**Editing the database by hand is unsupported,** and its checks don't catch every bad edit. If a
listed valve's row is deleted, for example, its repair still shows as `enclosed`, with the wrong
people affected. Reports of leaks and valves on that network then get 500, until an engineer enters
it again.

### Upgrading
The server upgrades its database as it starts. Stop every copy of an older build first.

**If the older build's finish names no main,** have crews' clients send the main. That build could show
an open valve as `closed`, after an undo, a wrong `stuck_closed` or a retry, and let a main be split
under repair. The upgrade keeps each `closed` that it saved, so have crews check those valves, and the
shutdown of any repair whose main was changed.

**If it has no undo,** it won't start again once this one has, since it doesn't keep what an undo
restores up to date.

**If it has no valve positions,** the valves of active repairs start as `unknown` unless they're stuck
closed, so crews have to report each as closed before it's safe to dig.

**If it saved a network in which a main has lost a node, or a valve its main,** the server won't start,
and says that the migration `check_saved_networks` was rejected. Postgres's log names the network.
Enter it again with the build that you had before, and then start this one.

## Working on it
`stet prove` proves the claims, and `stet test --scripts` runs the tests. The tests that run the whole
server are in src/scenes/, with a file for each subject, and the scripts are in test/.
