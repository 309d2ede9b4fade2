"""Starts the built server for a script. The test runner sets PROGRAM and PORT."""
import contextlib
import json
import os
import pathlib
import subprocess
import sys
import time

EXAMPLES = pathlib.Path(__file__).resolve().parents[2] / "examples"
sys.path.insert(0, str(EXAMPLES))
from onboarding import Server

PORT = int(os.environ["PORT"])
COMMAND = [os.environ["PROGRAM"], "--listen", f"127.0.0.1:{PORT}", "--data", "data"]


@contextlib.contextmanager
def running():
    """Runs the server. Unless the block kills it, it has to stop cleanly on SIGTERM afterward."""
    server = subprocess.Popen(COMMAND, stdout=subprocess.PIPE)
    try:
        assert server.stdout.readline().startswith(b"listening"), "the server didn't start"
        yield server
        if server.returncode is None:
            server.terminate()
            assert server.wait(30) == 0, "the server didn't stop cleanly"
    finally:
        server.kill()
        server.wait()


def connect():
    client = Server(PORT)
    client.socket.settimeout(120)
    return client


def line(op, **fields):
    """Returns a request as it's sent, for a client that doesn't wait for the reply."""
    return json.dumps({"op": op, **fields}).encode() + b"\n"


def reply_on(client):
    return json.loads(client.lines.readline())


def expect(reply, kind):
    """Checks a reply's type, or for an error, its name."""
    assert reply.get("error", reply["type"]) == kind, str(reply)[:300]
    return reply


def sleep_until(moment):
    time.sleep(max(moment - time.monotonic(), 0))


def wait_until(condition, seconds, complaint, pause=0.1):
    """Calls `condition` until it returns something true, and returns that, unless time runs out."""
    give_up_at = time.monotonic() + seconds
    while not (found := condition()):
        assert time.monotonic() < give_up_at, complaint
        time.sleep(pause)
    return found
