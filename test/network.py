#!/usr/bin/env python3
"""Runs the built program, $PROGRAM, against 600 controllers behind six gateways on loopback.

usage: network.py [STEPS [REQUESTS_PER_SECOND]]

Each further step takes ten real minutes, so by default there is one, through fast gateways.
"""
import json
import os
import subprocess
import sys
import tempfile
import threading
import time
from http.server import BaseHTTPRequestHandler, HTTPServer

STEPS = int(sys.argv[1]) if len(sys.argv) > 1 else 1
LIMIT = int(sys.argv[2]) if len(sys.argv) > 2 else 25
START = 80
TARGET = START - 2 * STEPS


def substation(name):
    """Every tenth controller takes whole degrees, and has a target that rounds to the others'."""
    planned = {"id": name, "min": 55, "max": 85, "target": TARGET}
    if name.endswith("3"):
        planned.update(target=TARGET - 0.5, resolution=1)
    return planned


class Handler(BaseHTTPRequestHandler):
    def do_GET(self):
        name = self.arrive()
        self.reply(200, json.dumps({"setpoint": self.server.setpoints[name]}))

    def do_PUT(self):
        name = self.arrive()
        setpoint = json.loads(self.rfile.read(int(self.headers["content-length"])))["setpoint"]
        gateway = self.server
        if name == "0-7":
            return self.reply(403)
        if name.endswith("-50") and gateway.throttled_at is None:
            gateway.throttled_at = len(gateway.arrivals) - 1
            return self.reply(429)
        gateway.writes[name].append((time.monotonic(), setpoint))
        gateway.setpoints[name] = setpoint + 5 if name == "1-7" else setpoint
        self.reply(200)

    def arrive(self):
        name = self.path.split("/")[2]
        self.server.arrivals.append((time.monotonic(), self.command, name))
        return name

    def reply(self, status, body=""):
        self.send_response(status)
        self.send_header("content-length", str(len(body)))
        self.end_headers()
        self.wfile.write(body.encode())

    def log_message(self, *_):
        pass


class Gateway(HTTPServer):
    def __init__(self, number):
        super().__init__(("127.0.0.1", 0), Handler)
        self.setpoints = {f"{number}-{i}": START for i in range(100)}
        self.writes = {name: [] for name in self.setpoints}
        self.arrivals = []
        self.throttled_at = None
        threading.Thread(target=self.serve_forever, daemon=True).start()

    def plan(self):
        return {
            "url": f"http://127.0.0.1:{self.server_port}",
            "max_requests": LIMIT,
            "substations": [substation(name) for name in self.setpoints],
        }

    def check(self):
        times = [at for at, _, _ in self.arrivals]
        assert all(b - a > 1 for a, b in zip(times, times[LIMIT:])), "over the rate limit"

        throttled, following = self.arrivals[self.throttled_at : self.throttled_at + 2]
        assert throttled[1:] == following[1:], f"{following} came ahead of a retry"

        for name, writes in self.writes.items():
            steps = {"0-7": 0, "1-7": 1}.get(name, STEPS)
            expected = [START - 2 * (i + 1) for i in range(steps)]
            assert [setpoint for _, setpoint in writes] == expected, (name, writes)
            assert all(b[0] - a[0] >= 600 for a, b in zip(writes, writes[1:])), (name, writes)


gateways = [Gateway(number) for number in range(6)]
with tempfile.TemporaryDirectory() as folder:
    plan = {"schedule": {"duration_minutes": 15 * STEPS}, "gateways": [g.plan() for g in gateways]}
    with open(f"{folder}/plan.json", "w") as file:
        json.dump(plan, file)
    run = subprocess.run(
        [os.environ["PROGRAM"], f"{folder}/plan.json"],
        env={**os.environ, "XDG_STATE_HOME": folder},
        capture_output=True,
        text=True,
        timeout=STEPS * 900,
    )

assert run.returncode == 1, (run.returncode, run.stderr[-2000:])
assert run.stdout.splitlines() == [
    "SUBSTATION  STATUS   SETPOINT  TARGET  DETAIL",
    f"0-7         refused  80        {TARGET}      status 403 on writing 78",
    f"1-7         drifted  83        {TARGET}      expected 78",
    "",
    "598 on target, 0 lagging, 1 refused, 1 drifted, 0 out of range",
], run.stdout
assert run.stderr.count(f" has its target rounded from {TARGET - 0.5} to {TARGET}\n") == 60
for gateway in gateways:
    gateway.check()
