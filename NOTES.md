# Notes

## Rules that must always hold
1. Once I've closed the listed valves, no water can get from any reservoir to my leak. When my repair
   is safe to dig, that holds even if every valve that isn't `closed` is really open.
2. I'm never told to close a valve that's stuck open, or that a leak can't be isolated when it can.
3. I'm never told or allowed to open a valve that an active repair holds, even when my own repair has
   finished. Opening everything on `to_open` never lets water reach a repair that's safe to dig.
4. Everyone who loses supply is named, even if it takes two shutdowns together to cut them off, and
   nobody who still has water is. A household that is dry under several shutdowns counts once. For
   this, a valve counts as closed from when it's listed or closed until it's `open` and no active
   repair holds it.
5. No valve is forgotten: every working valve that isn't `open` is held by an active repair or is on
   the outage's `to_open`.
6. A leak's first closing list leaves no tap dry that another safe choice of valves would spare.
7. Only engineers change a network, and only crews and engineers report on it.
8. If I've closed my list, and then close what each replacement's `also_close` names, I've been sent
   to every valve on my list in the place where the network now has it.
9. I'm never given a closing list or an outage from a network in which a main has lost a node, or a
   valve its main.
10. My repair lets go of a valve only if it's stuck open, or if my leak's nearest valves isolate it
    without that one and are all `closed`.
11. If I take back a slip straight away, the valve has the position that it had before my slip, with
    `unknown` in place of `closed`. A position that was refused, or that the valve already had,
    doesn't count as sent. No undo changes another valve's position, or any valve's condition.
12. A valve only becomes `closed` when a crew sends `closed` for it, or reports it as stuck closed.
13. My repair stays active, in a main between the same two nodes, until a crew finishes it by naming
    that main.
14. Retrying a position or an undo within 24 hours changes nothing, whether it first succeeded or got
    `stuck`, `in_use` or `nothing_to_undo`.

## Other rules
SPEC.md and README.md give the rest.

### Networks
- An id is 1 to 64 ASCII letters, digits, `-`, `_` or `.`, and begins with a letter or digit. Case
  matters. Reservoirs and junctions share one set of ids, and mains, valves and customers each have
  their own.
- A main joins two different nodes. For a valve in the middle of a street, split the main at a junction.
- A customer has 1 to 8 mains.
- Water flows both ways in any main, and reservoirs never run out. Pressure isn't modeled.
- If two engineers replace a network, the later one wins.
- A replacement is refused if it leaves out a valve of an active repair, even one that the repair
  would then let go of.
- If a replacement moves a valve, and also narrows the last repair that held it, the valve isn't on
  `also_close`.
- Every account can read every network.

### Repairs
- Two reports of a leak in one main are two repairs. Finishing a repair twice changes nothing.
- A closing list has every valve on the edge of the leak's zone, including those that only lead to
  a dead end, since that water would drain into the trench.
- A repair that can no longer be isolated keeps the valves that it had, apart from any that's stuck
  open, since its crew may be in the trench.
- A valve that a repair has let go of isn't on its `reopen` or its `to_open` once it's finished.
- A finish of an unknown repair gets 404, whatever its body. Otherwise, one whose `main` doesn't have
  the form of an id gets 400.
- Someone who is cut off twice over may be on no repair's list, so tankers should be planned from the
  network's outage.

### Valves
- A valve that's stuck closed still holds water back, and whoever is behind it stays dry after the
  repair.
- A report of a condition isn't a position that was sent, so it can't be taken back.
- An undo that leaves a valve where it stuck still gets 200, and is used up.
- A valve that's left out of a network, and later put back, has nothing to take back.

### Retries
- A retry's `also_close` has the same valves as the first reply's, whether gained or moved, apart
  from any that no longer has to be closed.
- One of rule 14's refusals uses up its key as a success does, so a different request under that key
  gets 409 `key_reused`. Its retry gets the same refusal even if the valve has since been removed.

### Saved data
- In data from before positions were kept, a valve that's stuck closed is `closed`, and one that no
  active repair holds is otherwise `open`. A repair there whose nearest valves are all stuck closed
  narrows at its network's next report or replacement.
- The service doesn't check a network again as it loads it. The database keeps rule 9, whoever writes
  to it.
