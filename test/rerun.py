#!/usr/bin/env python3
"""Runs the built program, $PROGRAM, twice against 100 gateways that each ask for half an hour."""
import json
import os
import signal
import subprocess
import tempfile
import threading
from http.server import BaseHTTPRequestHandler, HTTPServer

GATEWAYS = 100
requests = []


class Handler(BaseHTTPRequestHandler):
    def do_GET(self):
        requests.append(self.path)
        self.send_response(503)
        self.send_header("retry-after", "1800")
        self.send_header("content-length", "0")
        self.end_headers()

    def log_message(self, *_):
        pass


class Server(HTTPServer):
    request_queue_size = GATEWAYS


def run_until(folder, progress):
    """Presses Ctrl-C once every gateway has had such a progress line, and returns the report."""
    with subprocess.Popen(
        [os.environ["PROGRAM"], f"{folder}/plan.json"],
        env={**os.environ, "XDG_STATE_HOME": folder},
        stdout=subprocess.PIPE,
        stderr=subprocess.PIPE,
        text=True,
    ) as run:
        lines = (line for line in run.stderr if progress in line)
        for _ in range(GATEWAYS):
            assert next(lines, None), f"too few lines with {progress!r}"
        run.send_signal(signal.SIGINT)
        return run.communicate()[0]


server = Server(("127.0.0.1", 0), Handler)
threading.Thread(target=server.serve_forever, daemon=True).start()
gateways = [
    {
        "url": f"http://127.0.0.1:{server.server_port}/{number}",
        "max_requests": 3,
        "substations": [{"id": f"N{number}", "min": 55, "max": 85, "target": 70}],
    }
    for number in range(GATEWAYS)
]
with tempfile.TemporaryDirectory() as folder:
    with open(f"{folder}/plan.json", "w") as file:
        json.dump({"schedule": {"duration_minutes": 1}, "gateways": gateways}, file)
    run_until(folder, "status 503")
    report = run_until(folder, "asked to wait until")

assert len(requests) == GATEWAYS, requests
assert report.count("gateway asked to wait\n") == GATEWAYS, report
