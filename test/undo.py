#!/usr/bin/env python3
"""Runs the built program, $PROGRAM, with a journal against 600 controllers, and then undoes that.

Each run gets its own state folder, so that it needn't wait ten real minutes for the last.
"""
import json
import os
import resource
import subprocess
import tempfile
import threading
from http.server import BaseHTTPRequestHandler, HTTPServer

GATEWAYS = 30
setpoints = {f"{gateway}-{i}": 76 for gateway in range(GATEWAYS) for i in range(20)}
unjournaled = []


class Handler(BaseHTTPRequestHandler):
    def do_GET(self):
        self.reply(json.dumps({"setpoint": setpoints[self.path.split("/")[3]]}))

    def do_PUT(self):
        name = self.path.split("/")[3]
        setpoint = json.loads(self.rfile.read(int(self.headers["content-length"])))["setpoint"]
        with open(journal) as file:
            file.seek(size_before_run)
            if f"Z {name} {setpoints[name]:g} {setpoint:g}\n" not in file.read():
                unjournaled.append((name, setpoint))
        setpoints[name] = setpoint
        self.reply("")

    def reply(self, body):
        self.send_response(200)
        self.send_header("content-length", str(len(body)))
        self.end_headers()
        self.wfile.write(body.encode())

    def log_message(self, *_):
        pass


class Server(HTTPServer):
    request_queue_size = GATEWAYS

    def handle_error(self, *_):
        """A run that's stopped hangs up on the requests that are under way."""


def run(option, file=None, room=None):
    """Runs the program, and lets the journal grow by no more than `room` bytes."""
    global size_before_run
    size_before_run = os.path.getsize(journal) if os.path.exists(journal) else 0

    def limit_files():
        resource.setrlimit(resource.RLIMIT_FSIZE, (size_before_run + room,) * 2)

    return subprocess.run(
        [os.environ["PROGRAM"], option, file or journal, f"{folder}/plan.json"],
        env={**os.environ, "XDG_STATE_HOME": tempfile.mkdtemp(dir=folder)},
        preexec_fn=limit_files if room else None,
        capture_output=True,
        text=True,
        timeout=300,
    )


server = Server(("127.0.0.1", 0), Handler)
threading.Thread(target=server.serve_forever, daemon=True).start()
gateways = [
    {
        "url": f"http://127.0.0.1:{server.server_port}/{gateway}",
        "max_requests": 25,
        "substations": [
            {"id": f"{gateway}-{i}", "min": 55, "max": 90, "target": 74.5} for i in range(20)
        ],
    }
    for gateway in range(GATEWAYS)
]
with tempfile.TemporaryDirectory() as folder:
    journal = f"{folder}/spring.journal"
    with open(f"{folder}/plan.json", "w") as file:
        json.dump({"schedule": {"duration_minutes": 4}, "gateways": gateways}, file)

    refused = run("--journal", f"{folder}/plan.json")
    assert refused.returncode == 2 and "line 1 " in refused.stderr, refused

    stopped = run("--journal", room=5000)
    assert stopped.returncode == 3 and "spring.journal" in stopped.stderr, stopped
    assert " lagging, 0 refused, 0 drifted" in stopped.stdout, stopped.stdout

    rerun = run("--journal")
    assert rerun.returncode == 0 and set(setpoints.values()) == {74.5}, rerun

    # This is far more than years of rollouts would leave.
    with open(journal, "a") as file:
        file.writelines(f"2027-04-12T04:00:01Z other-{i % 1000} 76 74\n" for i in range(200_000))
    setpoints["3-7"] = 80

    undo = run("--undo")
    assert undo.returncode == 1 and "leaves out 1000 " in undo.stderr, undo
    assert undo.stdout.splitlines() == [
        "SUBSTATION  STATUS   SETPOINT  TARGET  DETAIL",
        "3-7         drifted  80        76      expected 74.5",
        "",
        "599 on target, 0 lagging, 0 refused, 1 drifted, 0 out of range",
    ], undo.stdout
    assert setpoints.pop("3-7") == 80 and set(setpoints.values()) == {76}

assert not unjournaled, unjournaled
