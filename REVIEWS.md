# Reviews

## 2027-01-08, after undo was added (f2a489c)
One small bug. No wrong closing list, outage or position was found, and no lost data.

### What was tried
All of it was against the built server and Postgres.
- 72,000 random steps in 600 towns, compared after each with a new model of the rules: leaks,
  conditions, positions, undos, retries, and replacements that move, swap and remove valves.
- Twelve callers at once through two copies, six undos at once with and without a key, and `kill -9`
  during the replacement of a city.
- Strangers, each role, ended tokens, reused keys, bad paging, and ids such as `NULL` and `position`.
- An upgrade from the build before undo, with a retry across it.
- A network of 31.9 MiB at every limit on mains, valves and customers, a chain of 50,000 mains, 1,000
  repairs that narrow in one replacement, and 20 undos at once in a city. None took over 6 seconds.

### Bug: a retry loses a very long `also_close` (minor)
- **Input.** A main `feed` has the valve `u` at a junction where 30,000 other mains begin. Each has a
  valve there, with a UUID for its id. Report a leak in `feed`. Report `u` as `stuck_open` with an
  `Idempotency-Key`, and send that request again.
- **Right answer.** 200, with the same 30,000 valves. NOTES.md says that a retry's `also_close` has
  the same valves as the first reply's, and that a closing list has no largest size.
- **What it did.** The first reply was right, and the retry got 409 `already_done`, with no list. So
  did the retry of a replacement that moved those valves. With 25,000, both retries worked. Nothing
  is done twice, and the repair's `to_close` still has the valves.

### For the owner to decide
Each follows the rules as they're written, and could hurt someone. All but the last start from
README.md's `gardens`. NOTES.md already asks about 1 and 4.

1. **An undo can make a repair safe to dig while its valve is open.** Close `v2`, and later open it.
   A crew sends `open` for it by mistake, which changes nothing. Report a leak in `kloof`, and close
   `v1`. The crew undoes its slip: `v2` is `closed`, and `safe_to_dig` is true. An undo that's sent
   to the wrong valve does the same, to any valve that was last reopened. Should an undo give
   `unknown` where it now gives `closed`, if a repair holds the valve?
2. **A wrong report of `stuck_closed` can't be taken back, and leaves a false `closed`.** Report a
   leak in `kloof`, and close `v1`. Report `v2` as `stuck_closed` by mistake, and then as `working`.
   It stays `closed`, and `safe_to_dig` stays true. An undo gets `nothing_to_undo`, and `open` gets
   `in_use`. Reporting it as `stuck_open` and then `working` clears it, but nothing tells crews so,
   and that adds `v3` to the list, which cuts off the clinic.
3. **Splitting a main that's under repair can put the leak on the wrong side of a valve.** Report a
   leak in `kloof`, and close `v1` and `v2`. Split `kloof` at a new junction, as NOTES.md advises for
   a valve in the middle of a street. The half by the reservoir keeps the id and gets `v4`, and `v2`
   goes to the other half. Close what `also_close` names. The repair narrows to `v1` and `v4`, is
   safe to dig, and `v2` may be opened. If the trench is in the other half, that floods it. Nothing
   says that the leak is taken to be in the half that keeps the id. Should changing the ends of an
   active repair's main be refused?
4. **A slip that narrows a repair frees a valve for good.** In the ticket's case 5, `v3` may be
   opened after the undo, while `v2` is still open. Water then reaches a trench that had been safe.
5. **An undo also wipes out a later, true report.** Close `v1`. One crew sends `closed` for `v3` by
   mistake, and another really closes it and says so. The first undoes its slip. `v3` is `open` and
   off `to_open`, and the outage names nobody, though `12-kloof` and the clinic are dry.
6. **Renaming a valve that's stuck closed forgets that it's stuck.** Report `v1` and `v2` as
   `stuck_closed`, and rename `v2`. The outage stops naming `12-kloof`, and the replacement's reply
   says nothing. README.md warns engineers about the position, but not about the condition.
7. **Running out of memory stops more than README.md says.** With 330 leaks in one zone, a report of
   `stuck_open` widened them all to 25,000 valves with UUIDs for ids. It was saved, but got 500.
   After that the outage got 507, and positions and undos got 500. A real town is unlikely to get
   there.

### What README.md calls proved
Each sentence was read against its claims. These gaps are now stated there.
- Rules 10 and 11 are proved of the record. They need every `closed` valve to be really closed, and
  11 only protects a repair that's safe to dig at that moment (1 to 4 above).
- Rule 14 is proved only for a slip that changed the position.
- No claim says that the routes use `Tracked.sent`, `undone` or `reported`. Nor does any say that
  `update_repairs` uses `Operations.updated`, or returns the valves that were gained. So an undo that
  restored the wrong position, or an empty `also_close`, could leave every claim true.
