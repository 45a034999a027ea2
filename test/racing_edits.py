#!/usr/bin/env python3
"""Of two edits by hand that would only break a network together, the database commits just one."""
import os
import subprocess
import sys
from concurrent.futures import ThreadPoolExecutor

sys.dont_write_bytecode = True
sys.path.insert(0, os.path.join(os.path.dirname(__file__), "lib"))
from service import grid, running, sql

town = grid(side=2, customer_count=1, with_valves=False)
town["junctions"].append("spare")
clashes = [
    ("delete from node where id = 'spare'", "insert into main select id, 'new', 'dam', 'spare' from network"),
    ("delete from main where id = 'e0-0'", "insert into valve select id, 'new', 'e0-0', 'j0-0' from network"),
]


def commits(level, edit):
    # It's checked early, and then waits, so that the other is checked before this one commits.
    try:
        sql(f"begin isolation level {level}; {edit}; set constraints all immediate; select pg_sleep(0.5); commit")
    except subprocess.CalledProcessError:
        return False
    return True


with running() as server, ThreadPoolExecutor(2) as pool:
    server.call("PUT", "/networks/town", town, 201)
    for level in ("read committed", "repeatable read", "serializable"):
        for edits in clashes:
            outcomes = list(pool.map(commits, [level] * 2, edits))
            assert sorted(outcomes) == [False, True], (level, edits, outcomes)
            server.call("PUT", "/networks/town", town)
