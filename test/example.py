#!/usr/bin/env python3
"""Runs README.md's example twice with the built program, $PROGRAM, on the free port $PORT."""
import os
import subprocess
import sys
import tempfile
from pathlib import Path

project = Path(__file__).resolve().parent.parent
readme = (project / "README.md").read_text()
plan = (project / "example/plan.json").read_text()
assert plan in readme, "README.md shows another plan"

with tempfile.TemporaryDirectory() as home:
    Path(home, "plan.json").write_text(plan.replace(":18081", f":{os.environ['PORT']}"))
    script = project / "example/with_gateway.py"

    # A second run would wait ten minutes if the first had left a note where it looks.
    for _ in range(2):
        result = subprocess.run(
            [sys.executable, script, os.environ["PROGRAM"], f"{home}/plan.json"],
            env={**os.environ, "HOME": home, "XDG_STATE_HOME": home},
            capture_output=True,
            text=True,
            timeout=60,
        )
        assert result.returncode == 0, result
        for line in (result.stderr + result.stdout).splitlines():
            assert line.split("Z ")[-1] + "\n" in readme, f"README.md doesn't show {line!r}"

    assert os.listdir(home) == ["plan.json"], os.listdir(home)
