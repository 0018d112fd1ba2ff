#!/usr/bin/env python3
"""Runs the built program, $PROGRAM, against 600 controllers behind six gateways on loopback.

usage: network.py [STEPS [REQUESTS_PER_SECOND]]

Each further step takes ten real minutes, so by default there is one, through fast gateways.
"""
import sys
import tempfile
import time

from harness import Reply, gateway, run, serve, substation, write_plan

STEPS = int(sys.argv[1]) if len(sys.argv) > 1 else 1
LIMIT = int(sys.argv[2]) if len(sys.argv) > 2 else 25
START = 80
TARGET = START - 2 * STEPS


def planned(name):
    """Every tenth controller takes whole degrees, and has a target that rounds to the others'."""
    if name.endswith("3"):
        return substation(name, TARGET - 0.5, resolution=1)
    return substation(name, TARGET)


class Region:
    """One gateway and its controllers."""

    def __init__(self, number):
        self.setpoints = {f"{number}-{i}": START for i in range(100)}
        self.writes = {name: [] for name in self.setpoints}
        self.arrivals = []
        self.throttled_at = None
        self.listing = gateway(serve(self.answer), LIMIT, [planned(n) for n in self.setpoints])

    def answer(self, request):
        method, name, setpoint = request
        self.arrivals.append((time.monotonic(), method, name))
        if method == "GET":
            return Reply(setpoint=self.setpoints[name])
        if name == "0-7":
            return Reply(403)
        if name.endswith("-50") and self.throttled_at is None:
            self.throttled_at = len(self.arrivals) - 1
            return Reply(429)
        self.writes[name].append((time.monotonic(), setpoint))
        self.setpoints[name] = setpoint + 5 if name == "1-7" else setpoint
        return Reply()

    def check(self):
        times = [at for at, _, _ in self.arrivals]
        assert all(b - a > 1 for a, b in zip(times, times[LIMIT:])), "over the rate limit"

        throttled, following = self.arrivals[self.throttled_at : self.throttled_at + 2]
        assert throttled[1:] == following[1:], f"{following} came ahead of a retry"

        for name, writes in self.writes.items():
            steps = {"0-7": 0, "1-7": 1}.get(name, STEPS)
            expected = [START - 2 * (i + 1) for i in range(steps)]
            assert [setpoint for _, setpoint in writes] == expected, (name, writes)
            assert all(b[0] - a[0] >= 600 for a, b in zip(writes, writes[1:])), (name, writes)


regions = [Region(number) for number in range(6)]
with tempfile.TemporaryDirectory() as folder:
    plan = write_plan(folder, 15 * STEPS, [region.listing for region in regions])
    result = run([plan], state=folder, timeout=STEPS * 900)

assert result.returncode == 1, (result.returncode, result.stderr[-2000:])
assert result.stdout.splitlines() == [
    "SUBSTATION  STATUS   SETPOINT  TARGET  DETAIL",
    f"0-7         refused  80        {TARGET}      status 403 on writing 78",
    f"1-7         drifted  83        {TARGET}      expected 78",
    "",
    "598 on target, 0 lagging, 1 refused, 1 drifted, 0 out of range",
], result.stdout
assert result.stderr.count(f" has its target rounded from {TARGET - 0.5} to {TARGET}\n") == 60
for region in regions:
    region.check()
