#!/usr/bin/env python3
"""Enters a city in a database that has only known towns, within the server's time limit."""
import os
import sys

sys.dont_write_bytecode = True
sys.path.insert(0, os.path.join(os.path.dirname(__file__), "lib"))
from service import freeze_statistics, grid, running

with running() as server:
    for n in range(10):
        server.call("PUT", f"/networks/town{n}", grid(side=10, customer_count=100), 201)
    freeze_statistics()

    server.call("PUT", "/networks/city", grid(side=158, customer_count=100), 201)
    street = server.call("POST", "/networks/city/repairs", {"main": "e80-80"}, 201)
    assert street["closing_list"] == ["e80-80.from", "e80-80.to"]
