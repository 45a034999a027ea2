# Notes

## Open questions
SPEC.md and the tickets leave this open. It has the answer that the service gives today.

- **Should the upgrade distrust a `closed` that an older build saved?** It doesn't, though one may have
  come from an undo, a retry or a wrong `stuck_closed`. Not all of those can be told from true ones, and
  making them all `unknown` would stop every dig until its valves were confirmed. README.md says to
  check them.

## Rules that must always hold
1. Once I've closed the listed valves, no water can get from any reservoir to my leak.
2. I'm never told to close a valve that's stuck open, or that a leak can't be isolated when it can.
3. Finishing one repair never reopens a valve that another active repair needs closed.
4. Everyone who loses supply is named, even if it takes two shutdowns together to cut them off, and
   nobody who still has water is. For this, a valve counts as closed from when it's listed or closed
   until it's `open` and no active repair holds it.
5. A household that is dry under several shutdowns counts once.
6. A leak's first closing list leaves no tap dry that another safe choice of valves would spare.
7. Only engineers change a network, and only crews and engineers report on it.
8. If I've closed my list, and then close what each replacement's `also_close` names, I've been sent
   to every valve on my list in the place where the network now has it.
9. I'm never given a closing list or an outage from a network in which a main has lost a node, or a
   valve its main.
10. When my repair is safe to dig, no water can reach my leak, even if every valve that isn't
    `closed` is really open.
11. I'm never told or allowed to open a valve that an active repair holds, and opening everything on
    `to_open` never lets water reach a repair that's safe to dig.
12. No valve is forgotten: every working valve that isn't `open` is held by an active repair or is on
    the outage's `to_open`, and whoever it leaves dry is named.
13. My repair lets go of a valve only if it's stuck open, or if my leak's nearest valves isolate it
    without that one and are all `closed`.
14. If I take back a slip straight away, the valve has the position that it had before my slip, with
    `unknown` in place of `closed`. A position that was refused, or that the valve already had,
    doesn't count as sent.
15. Taking back a position changes no other valve's position, and no valve's condition.
16. A valve only becomes `closed` when a crew sends `closed` for it, or reports it as stuck closed.
17. My repair stays active, in a main between the same two nodes, until a crew finishes it by naming
    that main.
18. Retrying a position or an undo within 24 hours changes nothing, whether it first succeeded or got
    `stuck`, `in_use` or `nothing_to_undo`.

## Other rules
- An id is 1 to 64 ASCII letters, digits, `-`, `_` or `.`, and begins with a letter or digit. Case
  matters. Reservoirs and junctions share one set of ids, and mains, valves and customers each have
  their own.
- A main joins two different nodes, and each of its ends has at most one valve. For a valve in the
  middle of a street, split the main at a junction.
- A customer has 1 to 8 mains, and a network is refused if no reservoir could ever reach one of
  its customers.
- Water flows both ways in any main, and reservoirs never run out. Pressure isn't modeled.
- A closing list has every valve on the edge of the leak's zone, including those that only lead to
  a dead end, since that water would drain into the trench.
- A closing list has no largest size, since a real leak must never be refused for that.
- A valve can be stuck open or stuck closed, and the crew has to say which. One that's stuck open
  widens the shutdown. One that's stuck closed still holds water back, and whoever is behind it
  stays dry after the repair.
- A leak that no valves can isolate is recorded, with the reservoirs that feed it and the stuck
  valves to mend, and has no closing list. Valves that it had already closed stay closed, since its
  crew may be in the trench.
- One repair among several affects those whom it would leave dry by itself, and those who would have
  water but for it. For the second, the outage's `to_open` valves count as closed, with or without
  that repair. Someone who is cut off twice over may be on no repair's list, so tankers should be
  planned from the network's outage.
- Two reports of a leak in one main are two repairs. Finishing a repair twice changes nothing.
- A finish of an unknown repair gets 404, whatever its body. Otherwise, one whose `main` doesn't have
  the form of an id gets 400.
- Replacing a network keeps its repairs, and the conditions of valves that keep their ids. It's
  refused if it leaves out an active repair's main or one of its valves, even one that the repair
  would then let go of. It may leave out any other valve, whatever its position. If two engineers
  replace it, the later one wins.
- If a replacement moves a valve, and also narrows the last repair that held it, the valve isn't on
  `also_close`.
- A valve that a repair has let go of isn't on its `reopen` or its `to_open` once it's finished.
  It's on the outage's `to_open`.
- In data from before positions were kept, a valve that's stuck closed is `closed`, any other that
  an active repair holds is `unknown`, and the rest are `open`. The upgrade narrows no repair. One
  whose nearest valves are all stuck closed narrows at its network's next report or replacement.
- An undo turns nothing, so rule 11 doesn't stop it from making a valve that a repair holds `open`.
- An undo that leaves a valve where it stuck still gets 200, and is used up.
- A report of a condition isn't a position that was sent, so it can't be taken back.
- A valve that's left out of a network, and later put back, has nothing to take back.
- A retry's `also_close` has the same valves as the first reply's, whether gained or moved, apart
  from any that no longer has to be closed.
- One of rule 18's refusals uses up its key as a success does, so a different request under that key
  gets 409 `key_reused`. Its retry gets the same refusal even if the valve has since been removed.
- Editing the database by hand is unsupported. The database keeps rule 9 whoever writes to it, but
  the service doesn't check a network again as it loads it.
- Every account can read every network.
- `ADMIN_TOKEN` always signs in as account 1. A token that's issued to that account works beside it,
  and outlasts a change of `ADMIN_TOKEN`.
