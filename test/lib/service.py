"""Starts the built program for a script, and calls it."""
import contextlib
import json
import os
import subprocess
import time
import urllib.error
import urllib.request

TOKEN = "an-admin-token-for-scripts"


class Server:
    def __init__(self, port):
        self.url = f"http://127.0.0.1:{port}"
        settings = {**os.environ, "PORT": str(port), "ADMIN_TOKEN": TOKEN}
        self.process = subprocess.Popen([os.environ["PROGRAM"]], env=settings)

    def wait_until_up(self):
        for _ in range(300):
            with contextlib.suppress(OSError):
                return urllib.request.urlopen(self.url + "/healthz").close()
            time.sleep(0.1)
        raise TimeoutError("the server didn't start")

    def call(self, method, path, body=None, expect=200):
        data = None if body is None else json.dumps(body, separators=(",", ":")).encode()
        headers = {"Authorization": f"Bearer {TOKEN}", "Content-Type": "application/json"}
        try:
            reply = urllib.request.urlopen(urllib.request.Request(self.url + path, data, headers, method=method))
        except urllib.error.HTTPError as refusal:
            reply = refusal
        text = reply.read()
        assert reply.status == expect, (method, path, reply.status, text[:300])
        return json.loads(text)


@contextlib.contextmanager
def running(copy=0):
    server = Server(int(os.environ["PORT"]) + copy)
    try:
        server.wait_until_up()
        yield server
    finally:
        server.process.terminate()
        server.process.wait()


def sql(statement):
    """Runs a statement behind the server's back, and returns what it printed."""
    psql = ["psql", os.environ["DATABASE_URL"], "--no-psqlrc", "-qAt", "-c", statement]
    return subprocess.run(psql, check=True, stdout=subprocess.PIPE, text=True).stdout


def freeze_statistics():
    """Has Postgres take its statistics now, as it soon would by itself, and not again unasked."""
    for table in ("node", "main", "valve", "customer", "repair"):
        sql(f"alter table {table} set (autovacuum_enabled = false); analyze {table}")


def grid(side, customer_count, with_valves=True):
    """A square grid of mains, fed at one corner. Its customers are spread over the mains in turn."""
    mains = [{"id": "trunk", "from": "dam", "to": "j0-0"}]
    for x in range(side):
        for y in range(side):
            if x + 1 < side:
                mains.append({"id": f"e{x}-{y}", "from": f"j{x}-{y}", "to": f"j{x + 1}-{y}"})
            if y + 1 < side:
                mains.append({"id": f"s{x}-{y}", "from": f"j{x}-{y}", "to": f"j{x}-{y + 1}"})
    return {
        "reservoirs": ["dam"],
        "junctions": [f"j{x}-{y}" for x in range(side) for y in range(side)],
        "mains": mains,
        "valves": [
            {"id": f"{main['id']}.{end}", "main": main["id"], "at": main[end]}
            for main in (mains if with_valves else mains[:1])
            for end in ("from", "to")
        ],
        "customers": [
            {"id": f"c{n}", "kind": "household" if n % 1000 else "priority_site", "mains": [mains[n % len(mains)]["id"]]}
            for n in range(customer_count)
        ],
    }


def full_city(customer_count):
    """A grid with as many mains and valves as a network can have."""
    city = grid(side=158, customer_count=customer_count)
    while len(city["mains"]) < 50_000:
        twin = f"twin{len(city['mains'])}"
        city["mains"].append({"id": twin, "from": "j0-0", "to": "j0-1"})
        city["valves"] += [{"id": f"{twin}.{at}", "main": twin, "at": at} for at in ("j0-0", "j0-1")]
    return city
