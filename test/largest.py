#!/usr/bin/env python3
"""Takes a network at the limits, with 50,000 mains and 200,000 customers, through every route."""
import os
import sys
import time

sys.dont_write_bytecode = True
sys.path.insert(0, os.path.join(os.path.dirname(__file__), "lib"))
from service import full_city, grid, running

city = full_city(customer_count=200_000)
city["junctions"] += [f"spare{n}" for n in range(50_000 - len(city["junctions"]))]

with running() as server:
    def call(method, path, body=None, expect=200):
        began = time.monotonic()
        reply = server.call(method, "/networks/city" + path, body, expect)
        print(f"{time.monotonic() - began:5.1f} s  {method} {path}", flush=True)
        return reply

    call("PUT", "", city, 201)
    assert len(call("GET", "")["valves"]) == 100_000

    street = call("POST", "/repairs", {"main": "e80-80"}, 201)
    assert street["closing_list"] == ["e80-80.from", "e80-80.to"]
    assert street["affected"]["household_count"] == 4

    stuck = call("PUT", "/valves/e80-80.to", {"condition": "stuck_open"})
    assert stuck["also_close"] == ["e81-80.from", "s81-79.to", "s81-80.from"]

    trunk = call("POST", "/repairs", {"main": "trunk"}, 201)
    assert trunk["affected"]["household_count"] == 199_800
    assert len(trunk["affected"]["tanker_sites"]) == 200
    assert call("GET", "/outage")["affected"] == trunk["affected"]

    assert call("PUT", "", city)["also_close"] == []
    rerouted = {
        **city,
        "mains": [{**main, "to": "spare0"} if main["id"] == "e80-80" else main for main in city["mains"]],
        "valves": [{**valve, "at": "spare0"} if valve["id"] == "e80-80.to" else valve for valve in city["valves"]],
    }
    assert call("PUT", "", rerouted, 409)["code"] == "in_use"
    assert call("PUT", "/valves/trunk.to/position", {"position": "open"}, 409)["code"] == "in_use"
    assert call("POST", f"/repairs/{trunk['id']}/finish", {"main": "e80-80"}, 409)["code"] == "wrong_main"

    finished = call("POST", f"/repairs/{trunk['id']}/finish", {"main": "trunk"})
    assert finished["reopen"] == ["trunk.from", "trunk.to"]
    assert call("GET", "/outage")["affected"] == street["affected"]

    for valve in ["e80-80.from", *stuck["also_close"]]:
        call("PUT", f"/valves/{valve}/position", {"position": "closed"})
    call("PUT", "/valves/e80-80.to", {"condition": "working"})
    narrowed = call("PUT", "/valves/e80-80.to/position", {"position": "closed"})["outage"]
    assert narrowed["repairs"][0]["safe_to_dig"] and narrowed["to_open"] == stuck["also_close"]
    opened = call("PUT", "/valves/e81-80.from/position", {"position": "open"})["outage"]
    assert opened["to_open"] == ["s81-79.to", "s81-80.from"]

    undone = call("POST", "/valves/e81-80.from/position/undo")["outage"]
    assert undone["to_open"] == stuck["also_close"]
    undone = call("POST", "/valves/e80-80.to/position/undo")["outage"]
    assert undone["repairs"][0]["to_close"] == ["e80-80.to"]

    city["junctions"].append("one-too-many")
    assert call("PUT", "", city, 400)["field"] == "junctions"

with running() as server:
    # With hardly any valves, every leak's zone is the whole city.
    server.call("PUT", "/networks/bare", grid(side=2, customer_count=1, with_valves=False), 201)
    for _ in range(1_000):
        server.call("POST", "/networks/bare/repairs", {"main": "e0-0"}, 201)
    refusal = server.call("POST", "/networks/bare/repairs", {"main": "e0-0"}, 409)
    assert refusal["code"] == "too_many_repairs"

    server.call("PUT", "/networks/bare", grid(side=158, customer_count=1, with_valves=False))
    stuck = server.call("PUT", "/networks/bare/valves/trunk.to", {"condition": "stuck_open"})
    assert [repair["closing_list"] for repair in stuck["outage"]["repairs"]] == [["trunk.from"]] * 1_000

    # One valve narrows all of them at once.
    server.call("PUT", "/networks/bare/valves/trunk.to", {"condition": "working"})
    narrowed = server.call("PUT", "/networks/bare/valves/trunk.to/position", {"position": "closed"})
    assert [repair["closing_list"] for repair in narrowed["outage"]["repairs"]] == [["trunk.to"]] * 1_000
