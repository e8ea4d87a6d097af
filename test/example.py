#!/usr/bin/env python3
"""Runs README.md's example against the built server, and compares what it prints with what's shown."""
import os
import re
import subprocess

from harness import PORT, PROJECT

readme = (PROJECT / "README.md").read_text()
commands = "".join(re.findall(r"^```sh\n(.*?)^```", readme, re.MULTILINE | re.DOTALL))
[shown] = re.findall(r"^```text\n(.*?)^```", readme, re.MULTILINE | re.DOTALL)

# The server is built already, and the example's ports may be taken.
stand_ins = {"stet build": "", "tmp/main": '"$PROGRAM"', "7000": str(PORT), "7001": str(PORT + 1)}
script = re.sub("|".join(stand_ins), lambda found: stand_ins[found[0]], commands) + "wait"
variables = os.environ | {"TMPDIR": os.getcwd()}
printed = subprocess.check_output(["sh", "-c", script], cwd=PROJECT, env=variables, text=True)
assert printed == f"listening on 127.0.0.1:{PORT}\n{shown}", printed
