#!/usr/bin/env python3
"""Runs examples/onboarding.py against the built server."""
import subprocess
import sys

from support.harness import EXAMPLES, PORT, connect, expect, running
from support.steps import send_signals
from onboarding import QUEUE, make_decision


def check_long_run():
    client = connect()
    expect(client.call("start", process="p", queue=QUEUE), "ok")
    send_signals(client, "p", 40, name="doc")  # That's three pages.
    make_decision(client)
    assert client.call("status", process="p")["open_tasks"] == 1


with running():
    command = [sys.executable, EXAMPLES / "onboarding.py", str(PORT)]
    output = subprocess.run(command, check=True, capture_output=True, text=True, timeout=60).stdout
    check_long_run()

assert output == "create_account for Ann\nsend_reminder for Ann\nAnn is on board\n", output
