#!/usr/bin/env python3
"""Enters and replaces a city in a database that has only known towns, in under 10 seconds each."""
import os
import sys
import time

sys.dont_write_bytecode = True
sys.path.insert(0, os.path.join(os.path.dirname(__file__), "lib"))
from service import freeze_statistics, full_city, grid, running

with running() as server:
    for n in range(10):
        server.call("PUT", f"/networks/town{n}", grid(side=10, customer_count=100), 201)
    freeze_statistics()

    city = full_city(customer_count=100)
    for status in (201, 200):
        began = time.monotonic()
        server.call("PUT", "/networks/city", city, status)
        seconds = time.monotonic() - began
        print(f"{seconds:5.1f} s  PUT, with {status}", flush=True)
        assert seconds < 10

    street = server.call("POST", "/networks/city/repairs", {"main": "e80-80"}, 201)
    assert street["closing_list"] == ["e80-80.from", "e80-80.to"]
