#!/usr/bin/env python3
"""Whatever Postgres's statistics say, the rows that it reads for a network grow only with its size.

Rows are counted, since a bad plan takes minutes for a city but too little to time at this size.
"""
import os
import sys
import time

sys.dont_write_bytecode = True
sys.path.insert(0, os.path.join(os.path.dirname(__file__), "lib"))
from service import freeze_statistics, grid, running, sql

SUBURB = "/networks/suburb"
hamlet, town = grid(side=1, customer_count=1), grid(side=4, customer_count=20)
suburb = grid(side=40, customer_count=1_000)
suburb_rows = sum(len(part) for part in suburb.values())


def rows_read():
    # A connection hands in its counts as it ends.
    for _ in range(100):
        if sql("select count(*) from pg_stat_activity where datname = current_database() and usename = user") == "1\n":
            break
        time.sleep(0.1)
    return int(sql("""select (select sum(idx_tup_read) from pg_stat_user_indexes)
                           + (select sum(seq_tup_read) from pg_stat_user_tables)"""))


def use_every_route(server):
    """Enters the suburb, and replaces it with itself and then with a town, during a repair."""
    server.call("PUT", SUBURB, suburb, 201)
    repair = server.call("POST", f"{SUBURB}/repairs", {"main": "e1-1"}, 201)
    server.call("PUT", f"{SUBURB}/valves/e1-1.to", {"condition": "stuck_open"})
    server.call("PUT", f"{SUBURB}/valves/e1-1.to", {"condition": "working"})
    for valve in repair["closing_list"]:
        server.call("PUT", f"{SUBURB}/valves/{valve}/position", {"position": "closed"})
    server.call("POST", f"{SUBURB}/valves/e1-1.to/position/undo")
    for path in ("", "/outage", "/repairs", f"/repairs/{repair['id']}", "/valves/e1-1.to"):
        server.call("GET", SUBURB + path)
    server.call("PUT", SUBURB, suburb)
    server.call("PUT", SUBURB, town)
    server.call("POST", f"{SUBURB}/repairs/{repair['id']}/finish", {"main": "e1-1"})


with running():
    pass  # It makes the tables.

costs = {}
for kind, earlier, count in [
    *(("towns", town, count) for count in (0, 1, 3, 8, 30, 150)),
    *(("hamlets", hamlet, count) for count in (1, 200)),
]:
    sql("truncate network, node, main, valve, customer, repair")
    before = rows_read()
    with running() as server:
        for n in range(count):
            server.call("PUT", f"/networks/earlier{n}", earlier, 201)
        freeze_statistics()

        # Postgres keeps the plans that it makes now, while the tables are small.
        for n in range(min(count, 3)):
            server.call("PUT", f"/networks/earlier{n}", earlier)
        use_every_route(server)
    costs[f"{count} {kind}"] = (rows_read() - before) // suburb_rows

print("reads for each row of the suburb, by what came before it:", costs)
assert all(1 <= cost <= 100 for cost in costs.values()), costs
