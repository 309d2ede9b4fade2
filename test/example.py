#!/usr/bin/env python3
"""Runs examples/onboarding.py against the built server."""
import subprocess
import sys

from support.harness import EXAMPLES, PORT, running

with running():
    command = [sys.executable, EXAMPLES / "onboarding.py", str(PORT)]
    output = subprocess.run(command, check=True, capture_output=True, text=True, timeout=60).stdout

assert output == "create_account for Ann\nsend_reminder for Ann\nAnn is on board\n", output
