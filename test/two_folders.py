#!/usr/bin/env python3
"""Launches the built program, $PROGRAM, from two folders with the same relative XDG_STATE_HOME."""
import tempfile

from harness import Reply, gateway, run, serve, start, substation, write_plan

setpoints = {"E": 76}
methods = []


def answer(request):
    methods.append(request.method)
    if request.method == "PUT":
        setpoints[request.name] = request.setpoint
    return Reply(setpoint=setpoints[request.name])


with tempfile.TemporaryDirectory() as home:
    plan = write_plan(home, 2, [gateway(serve(answer), 3, [substation("E", 70)])])
    here, elsewhere = tempfile.mkdtemp(dir=home), tempfile.mkdtemp(dir=home)
    with start([plan], state="state", home=home, cwd=here) as first:
        try:
            assert any(line.endswith("E at 74\n") for line in first.stderr)
            second = run([plan], state="state", home=home, cwd=elsewhere, timeout=30)
        finally:
            first.kill()

assert (second.returncode, second.stderr) == (2, "rollout: another rollout is running\n"), second
assert methods == ["GET", "PUT", "GET"], methods
