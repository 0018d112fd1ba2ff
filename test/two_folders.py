#!/usr/bin/env python3
"""Launches the built program, $PROGRAM, from two folders with the same relative XDG_STATE_HOME."""
import json
import os
import subprocess
import tempfile
import threading
from http.server import BaseHTTPRequestHandler, HTTPServer

requests = []


class Handler(BaseHTTPRequestHandler):
    body = b'{"setpoint": 76}'

    def do_GET(self):
        requests.append(self.command)
        self.send_response(200)
        self.send_header("content-length", str(len(Handler.body)))
        self.end_headers()
        self.wfile.write(Handler.body)

    def do_PUT(self):
        Handler.body = self.rfile.read(int(self.headers["content-length"]))
        self.do_GET()

    def log_message(self, *_):
        pass


def from_new_folder(home):
    return {
        "args": [os.path.abspath(os.environ["PROGRAM"]), f"{home}/plan.json"],
        "cwd": tempfile.mkdtemp(dir=home),
        "env": {**os.environ, "HOME": home, "XDG_STATE_HOME": "state"},
        "stderr": subprocess.PIPE,
        "text": True,
    }


server = HTTPServer(("127.0.0.1", 0), Handler)
threading.Thread(target=server.serve_forever, daemon=True).start()
gateway = {
    "url": f"http://127.0.0.1:{server.server_port}",
    "max_requests": 3,
    "substations": [{"id": "E", "min": 55, "max": 90, "target": 70}],
}
with tempfile.TemporaryDirectory() as home:
    with open(f"{home}/plan.json", "w") as file:
        json.dump({"schedule": {"duration_minutes": 2}, "gateways": [gateway]}, file)

    with subprocess.Popen(**from_new_folder(home)) as first:
        try:
            assert any(line.endswith("E at 74\n") for line in first.stderr)
            second = subprocess.run(**from_new_folder(home), timeout=30)
        finally:
            first.kill()

assert (second.returncode, second.stderr) == (2, "rollout: another rollout is running\n"), second
assert requests == ["GET", "PUT", "GET"], requests
