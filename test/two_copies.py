#!/usr/bin/env python3
"""Crews race through two copies of the server, which share one database."""
import os
import random
import sys
from concurrent.futures import ThreadPoolExecutor

sys.dont_write_bytecode = True
sys.path.insert(0, os.path.join(os.path.dirname(__file__), "lib"))
from service import grid, running

TOWN = "/networks/town"
town = grid(side=5, customer_count=100)
mains = [main["id"] for main in town["mains"]]
valves = [valve["id"] for valve in town["valves"] if valve["main"] != "trunk"]


def wet_mains(closed):
    nodes, wet = {"dam"}, set()
    for _ in town["valves"]:
        for valve in town["valves"]:
            if valve["id"] not in closed and (valve["at"] in nodes or valve["main"] in wet):
                nodes.add(valve["at"])
                wet.add(valve["main"])
    return wet


def work(server, seed):
    """Returns the valves that this crew reported as stuck, and those that it was told to reopen."""
    rng, stuck, reopened = random.Random(seed), set(), set()
    for _ in range(4):
        server.call("POST", f"{TOWN}/repairs", {"main": rng.choice(mains)}, 201)
        quick = server.call("POST", f"{TOWN}/repairs", {"main": rng.choice(mains)}, 201)
        valve = rng.choice(valves)
        server.call("PUT", f"{TOWN}/valves/{valve}", {"condition": "stuck_open"})
        stuck.add(valve)
        finished = server.call("POST", f"{TOWN}/repairs/{quick['id']}/finish", {"main": quick["main"]})
        reopened.update(finished["reopen"])
    return stuck, reopened


with running(0) as first, running(1) as second:
    first.call("PUT", TOWN, town, 201)
    lasting = [second.call("POST", f"{TOWN}/repairs", {"main": main}, 201) for main in mains[::3]]

    with ThreadPoolExecutor(8) as pool:
        days = list(pool.map(work, [first, second] * 4, range(8)))
    stuck = set().union(*(day[0] for day in days))
    reopened = set().union(*(day[1] for day in days))

    held_throughout = {valve for repair in lasting for valve in repair["closing_list"]} - stuck
    assert reopened and not reopened & held_throughout

    outage = first.call("GET", f"{TOWN}/outage")
    assert len(outage["repairs"]) == len(lasting) + 8 * 4
    for repair in outage["repairs"]:
        closing_list = set(repair["closing_list"])
        assert not closing_list & stuck and repair["main"] not in wet_mains(closing_list), repair
