# Notes

## Open questions
SPEC.md is silent on these. Each has the answer that the service gives today.

- **Should a shutdown shrink when a stuck valve is mended?** It doesn't, so that no water is let in
  beside a crew at work. To narrow one, report the leak again, close the new list, and then finish
  the first repair.
- **When is a valve closed?** From the moment that it's listed. Crews don't confirm each valve, so
  the service can't know whether one has been reopened yet. A list to reopen is right when it's
  sent, but a leak that's reported a minute later may need one of those valves. A crew should look
  its repair or the valve up again just before opening it.

## Rules that must always hold
1. Once I've closed the listed valves, no water can get from any reservoir to my leak.
2. I'm never told to close a valve that's stuck open, or that a leak can't be isolated when it can.
3. Finishing one repair never reopens a valve that another active repair needs closed.
4. Everyone who loses supply is named, even if it takes two shutdowns together to cut them off, and
   nobody who still has water is.
5. A household that is dry under several shutdowns counts once.
6. A leak's first closing list leaves no tap dry that another safe choice of valves would spare.
7. Only engineers change a network, and only crews and engineers report on it.
8. If I've closed my list, and then close what each replacement's `also_close` names, I've been sent
   to every valve on my list in the place where the network now has it.
9. I'm never given a closing list or an outage from a network in which a main has lost a node, or a
   valve its main.

## Other rules
- An id is 1 to 64 ASCII letters, digits, `-`, `_` or `.`, and begins with a letter or digit. Case
  matters. Reservoirs and junctions share one set of ids, and mains, valves and customers each have
  their own.
- A main joins two different nodes, and each of its ends has at most one valve. For a valve in the
  middle of a street, split the main at a junction.
- A customer has 1 to 8 mains, and a network is refused if no reservoir could ever reach one of
  its customers.
- Water flows both ways in any main, and reservoirs never run out. Pressure isn't modeled.
- A closing list has every valve on the edge of the leak's zone, including those that only lead to
  a dead end, since that water would drain into the trench.
- A closing list has no largest size, since a real leak must never be refused for that.
- A valve can be stuck open or stuck closed, and the crew has to say which. One that's stuck open
  widens the shutdown. One that's stuck closed still holds water back, and whoever is behind it
  stays dry after the repair.
- A leak that no valves can isolate is recorded, with the reservoirs that feed it and the stuck
  valves to mend, and has no closing list. Valves that it had already closed stay closed, since its
  crew may be in the trench.
- One repair among several affects those whom it would leave dry by itself, and those who would have
  water but for it. Someone who is cut off twice over by combinations of repairs may be on no
  repair's list, so tankers should be planned from the network's outage.
- Two reports of a leak in one main are two repairs. Finishing a repair twice changes nothing.
- Replacing a network keeps its repairs, and the conditions of valves that keep their ids. It's
  refused if it leaves out an active repair's main or one of its valves. If two engineers replace
  it, the later one wins.
- A retry's `also_close` has the same valves as the first reply's, whether gained or moved, apart
  from any that no longer has to be closed.
- Editing the database by hand is unsupported. The database keeps rule 9 whoever writes to it, but
  the service doesn't check a network again as it loads it.
- Every account can read every network.
- `ADMIN_TOKEN` always signs in as account 1. A token that's issued to that account works beside it,
  and outlasts a change of `ADMIN_TOKEN`.
