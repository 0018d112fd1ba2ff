#!/usr/bin/env python3
"""Runs the built program, $PROGRAM, with a journal against 600 controllers, and then undoes that.

Each run gets its own state folder, so that it needn't wait ten real minutes for the last.
"""
import os
import resource
import tempfile

from harness import Reply, gateway, run, serve, substation, write_plan

GATEWAYS = 30
setpoints = {f"{n}-{i}": 76 for n in range(GATEWAYS) for i in range(20)}
unjournaled = []


def answer(request):
    method, name, setpoint = request
    if method == "GET":
        return Reply(setpoint=setpoints[name])
    with open(journal) as file:
        file.seek(size_before_run)
        if f"Z {name} {setpoints[name]:g} {setpoint:g}\n" not in file.read():
            unjournaled.append((name, setpoint))
    setpoints[name] = setpoint
    return Reply()


def run_with(option, file=None, room=None):
    """Runs the program, and lets the journal grow by no more than `room` bytes."""
    global size_before_run
    size_before_run = os.path.getsize(journal) if os.path.exists(journal) else 0

    def limit_files():
        resource.setrlimit(resource.RLIMIT_FSIZE, (size_before_run + room,) * 2)

    return run(
        [option, file or journal, plan],
        state=tempfile.mkdtemp(dir=folder),
        preexec_fn=limit_files if room else None,
        timeout=300,
    )


url = serve(answer)
gateways = [
    gateway(f"{url}/{n}", 25, [substation(f"{n}-{i}", 74.5) for i in range(20)])
    for n in range(GATEWAYS)
]
with tempfile.TemporaryDirectory() as folder:
    journal = f"{folder}/spring.journal"
    plan = write_plan(folder, 4, gateways)

    refused = run_with("--journal", plan)
    assert refused.returncode == 2 and "line 1 " in refused.stderr, refused

    stopped = run_with("--journal", room=5000)
    assert stopped.returncode == 3 and "spring.journal" in stopped.stderr, stopped
    assert " lagging, 0 refused, 0 drifted" in stopped.stdout, stopped.stdout

    rerun = run_with("--journal")
    assert rerun.returncode == 0 and set(setpoints.values()) == {74.5}, rerun

    # This is far more than years of rollouts would leave.
    with open(journal, "a") as file:
        file.writelines(f"2027-04-12T04:00:01Z other-{i % 1000} 76 74\n" for i in range(200_000))
    setpoints["3-7"] = 80

    undo = run_with("--undo")
    assert undo.returncode == 1 and "leaves out 1000 " in undo.stderr, undo
    assert undo.stdout.splitlines() == [
        "SUBSTATION  STATUS   SETPOINT  TARGET  DETAIL",
        "3-7         drifted  80        76      expected 74.5",
        "",
        "599 on target, 0 lagging, 0 refused, 1 drifted, 0 out of range",
    ], undo.stdout
    assert setpoints.pop("3-7") == 80 and set(setpoints.values()) == {76}

assert not unjournaled, unjournaled
