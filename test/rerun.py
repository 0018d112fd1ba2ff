#!/usr/bin/env python3
"""Runs the built program, $PROGRAM, twice against 100 gateways that each ask for half an hour."""
import signal
import tempfile

from harness import Reply, gateway, serve, start, substation, write_plan

GATEWAYS = 100
requests = []


def answer(request):
    requests.append(request)
    return Reply(503, retry_after=1800)


def run_until(progress):
    """Presses Ctrl-C once every gateway has had such a progress line, and returns the report."""
    with start([plan], state=folder) as run:
        lines = (line for line in run.stderr if progress in line)
        for _ in range(GATEWAYS):
            assert next(lines, None), f"too few lines with {progress!r}"
        run.send_signal(signal.SIGINT)
        return run.communicate()[0]


url = serve(answer)
gateways = [gateway(f"{url}/{n}", 3, [substation(f"N{n}", 70)]) for n in range(GATEWAYS)]
with tempfile.TemporaryDirectory() as folder:
    plan = write_plan(folder, 1, gateways)
    run_until("status 503")
    report = run_until("asked to wait until")

assert [request.method for request in requests] == ["GET"] * GATEWAYS, requests
assert report.count("gateway asked to wait\n") == GATEWAYS, report
