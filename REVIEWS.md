# Reviews

## 2027-01-08, after undo was added (f2a489c)
One small bug. No wrong closing list, outage or position was found, and no lost data.

### What was tried
All of it was against the built server and Postgres.
- 72,000 random steps in 600 towns, compared after each with a new model of the rules: leaks,
  conditions, positions, undos, retries, and replacements that move, swap and remove valves.
- Twelve callers at once through two copies, six undos at once with and without a key, and `kill -9`
  during the replacement of a city.
- Strangers, each role, ended tokens, reused keys, bad paging, and ids such as `NULL` and `position`.
- An upgrade from the build before undo, with a retry across it.
- A network of 31.9 MiB at every limit on mains, valves and customers, a chain of 50,000 mains, 1,000
  repairs that narrow in one replacement, and 20 undos at once in a city. None took over 6 seconds.

### Bug: a retry loses a very long `also_close` (minor)
- **Input.** A main `feed` has the valve `u` at a junction where 30,000 other mains begin. Each has a
  valve there, with a UUID for its id. Report a leak in `feed`. Report `u` as `stuck_open` with an
  `Idempotency-Key`, and send that request again.
- **Right answer.** 200, with the same 30,000 valves. NOTES.md says that a retry's `also_close` has
  the same valves as the first reply's, and that a closing list has no largest size.
- **What it did.** The first reply was right, and the retry got 409 `already_done`, with no list. So
  did the retry of a replacement that moved those valves. With 25,000, both retries worked. Nothing
  is done twice, and the repair's `to_close` still has the valves.

### For the owner to decide
Each follows the rules as they're written, and could hurt someone. All but the last start from
README.md's `gardens`. NOTES.md already asks about 1 and 4.

1. **An undo can make a repair safe to dig while its valve is open.** Close `v2`, and later open it.
   A crew sends `open` for it by mistake, which changes nothing. Report a leak in `kloof`, and close
   `v1`. The crew undoes its slip: `v2` is `closed`, and `safe_to_dig` is true. An undo that's sent
   to the wrong valve does the same, to any valve that was last reopened. Should an undo give
   `unknown` where it now gives `closed`, if a repair holds the valve?
2. **A wrong report of `stuck_closed` can't be taken back, and leaves a false `closed`.** Report a
   leak in `kloof`, and close `v1`. Report `v2` as `stuck_closed` by mistake, and then as `working`.
   It stays `closed`, and `safe_to_dig` stays true. An undo gets `nothing_to_undo`, and `open` gets
   `in_use`. Reporting it as `stuck_open` and then `working` clears it, but nothing tells crews so,
   and that adds `v3` to the list, which cuts off the clinic.
3. **Splitting a main that's under repair can put the leak on the wrong side of a valve.** Report a
   leak in `kloof`, and close `v1` and `v2`. Split `kloof` at a new junction, as NOTES.md advises for
   a valve in the middle of a street. The half by the reservoir keeps the id and gets `v4`, and `v2`
   goes to the other half. Close what `also_close` names. The repair narrows to `v1` and `v4`, is
   safe to dig, and `v2` may be opened. If the trench is in the other half, that floods it. Nothing
   says that the leak is taken to be in the half that keeps the id. Should changing the ends of an
   active repair's main be refused?
4. **A slip that narrows a repair frees a valve for good.** In the ticket's case 5, `v3` may be
   opened after the undo, while `v2` is still open. Water then reaches a trench that had been safe.
5. **An undo also wipes out a later, true report.** Close `v1`. One crew sends `closed` for `v3` by
   mistake, and another really closes it and says so. The first undoes its slip. `v3` is `open` and
   off `to_open`, and the outage names nobody, though `12-kloof` and the clinic are dry.
6. **Renaming a valve that's stuck closed forgets that it's stuck.** Report `v1` and `v2` as
   `stuck_closed`, and rename `v2`. The outage stops naming `12-kloof`, and the replacement's reply
   says nothing. README.md warns engineers about the position, but not about the condition.
7. **Running out of memory stops more than README.md says.** With 330 leaks in one zone, a report of
   `stuck_open` widened them all to 25,000 valves with UUIDs for ids. It was saved, but got 500.
   After that the outage got 507, and positions and undos got 500. A real town is unlikely to get
   there.

### What README.md calls proved
Each sentence was read against its claims. These gaps are now stated there.
- Rules 10 and 11 are proved of the record. They need every `closed` valve to be really closed, and
  11 only protects a repair that's safe to dig at that moment (1 to 4 above).
- Rule 14 is proved only for a slip that changed the position.
- No claim says that the routes use `Tracked.sent`, `undone` or `reported`. Nor does any say that
  `update_repairs` uses `Operations.updated`, or returns the valves that were gained. So an undo that
  restored the wrong position, or an empty `also_close`, could leave every claim true.

## 2027-01-08, a second look at the same code (c091038)
Two bugs, both in retries. Each needs a lost reply and an unlucky delay, but can then make a repair
safe to dig with a valve open. Nothing else was wrong, and no data was lost.

### What was tried
All of it was against the built server and Postgres, where the review above hadn't looked.
- 4,800 random steps while 2,700 database connections were cut, 334 of them just as a commit was
  confirmed. Each step was retried with its key, and its reply matched that of a server with no faults.
- 25,000 reads through one copy, while another replaced the network 1,000 times. None mixed two layouts.
- Upgrades from the first finished build and from the last without positions, with two copies starting
  at once, retries of old keys, and an attempt to go back. Then `pg_dump` and `pg_restore`.
- Odd account names, repair ids, paths and bodies, and paging through names that differ only in case
  or punctuation.
- Renaming all of a city's mains after 5,000 finished repairs, 200,000 customers with 8 mains each,
  and 1,000 separate zones that narrow at once. None took over 6 seconds.
- 200 leaks reported at once in a city. All were saved, in 67 seconds. A report on another network
  waited behind them for 63.

Everything below starts from README.md's `gardens`.

### Bug 1: a retry after 24 hours is done again
- **Input.** Close `v2` with an `Idempotency-Key`, and later open it. Report a leak in `kloof`, and
  close `v1`. Over a day after the first request, send it again with its key, as a phone that lost the
  reply might after a weekend. (The wait was simulated, by making the stored key 25 hours older.)
- **Right answer.** `v2` stays `open` and on `to_close`, as it does for a retry on the same day.
  README.md says that a write with a key "is safe to retry" and that "a retry changes nothing". No
  page of the project gives a time limit.
- **What it did.** 200, with `v2` as `closed` and `safe_to_dig` true, though `v2` is really open.

### Bug 2: a retry of a refused request is carried out
- **Input.** Report `v2` as `stuck_open`. Send `closed` for it by mistake, with a key, which gets 409
  `stuck`, and suppose that reply is lost. Report `v2` as `working`, report a leak in `kloof`, and
  close `v1`. Retry the slip with its key.
- **Right answer.** `v2` stays `open`, since README.md says that a retry changes nothing, and makes
  no exception for a request that was refused.
- **What it did.** 200, with `v2` as `closed` and `safe_to_dig` true.
- **The same goes for an undo.** Undo `v3` with a key, which gets 409 `nothing_to_undo`. Close `v1` and
  `v3`, and retry the undo. It takes back that later, true `closed`, and the outage stops naming
  `12-kloof` and the clinic. The ticket's case 6 guards against this only for an undo that succeeded.

### For the owner to decide
Each follows the rules as they're written, and could hurt someone.

1. **Finishing the wrong repair frees its valves at once.** Report leaks in `kloof` and `mill`, and
   close all three valves. The `mill` crew mistypes its repair's id by one, and finishes `kloof`'s. It's
   told to open `v1`, and is allowed to, which floods the other trench. Only the reply's `main` shows
   the slip, and a finish can't be taken back. Should a finish have to name its main too?
2. **A `closed` that arrives after its valve has moved counts for the new place.** Report a leak in
   `mill`, and close `v2`. While the crew is closing `v3`, an engineer swaps the ids `v1` and `v3`. The
   crew sends `closed` for `v3`, which is now the open valve at the reservoir. A leak in `kloof` is then
   safe to dig as soon as it's reported. Had the crew sent it before the swap, `v3` would be `unknown`.
   Should a position say where the crew found the valve?
3. **A crew that's been cleared to open a valve can't be called back.** Close `v1`. One crew sends
   `open`, and is cleared. Before it turns the valve, another reports a leak in `kloof`, finds `v1`
   shut, and sends `closed` for it and for `v2`. The repair is safe to dig, and the first crew then opens
   `v1`. Nothing tells the second crew that an opening was under way.
4. **A wrong report of `stuck_open` forgets a closed valve.** Close `v1` and `v2`. Report `v2` as
   `stuck_open`, as a crew that can't open it might, and then as `working`. It stays `open`, even after
   an undo, so it's off `to_open`, and `12-kloof` is dry but isn't named. Sending `closed` again mends
   that, but README.md only warns of a wrong `stuck_closed`.
