#!/usr/bin/env python3
"""Runs a rollout against a pretend gateway, whose controllers all start at 72.

usage: with_gateway.py PROGRAM PLAN

The gateway listens on loopback, at the port that the plan gives. The run gets a state
folder of its own, so it neither waits for a real rollout nor holds one back.
"""
import json
import os
import subprocess
import sys
import tempfile
from pathlib import Path
from urllib.parse import urlsplit

sys.path.insert(0, str(Path(__file__).resolve().parent.parent / "test"))
from harness import Reply, serve

setpoints = {}


def answer(request):
    if request.method == "PUT":
        setpoints[request.name] = request.setpoint
    return Reply(setpoint=setpoints.get(request.name, 72))


if len(sys.argv) != 3:
    sys.exit(__doc__)
program, plan = sys.argv[1:]

# A real gateway mustn't be written to by a run that doesn't know of the real ones.
urls = [gateway["url"] for gateway in json.loads(Path(plan).read_text())["gateways"]]
port = urlsplit(urls[0]).port
if urls != [f"http://127.0.0.1:{port}"]:
    sys.exit("the plan has to have just one gateway, at http://127.0.0.1:PORT")

try:
    serve(answer, port)
except OSError as error:
    sys.exit(f"can't use port {port}, so give the plan another: {error}")

with tempfile.TemporaryDirectory() as state:
    sys.exit(subprocess.call([program, plan], env={**os.environ, "XDG_STATE_HOME": state}))
