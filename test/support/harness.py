"""Starts the built server for a script. The test runner sets PROGRAM and PORT."""
import contextlib
import os
import pathlib
import subprocess
import sys
import time

EXAMPLES = pathlib.Path(__file__).resolve().parents[2] / "examples"
sys.path.insert(0, str(EXAMPLES))
from onboarding import Server

PORT = int(os.environ["PORT"])
COMMAND = [os.environ["PROGRAM"], "--listen", f"127.0.0.1:{PORT}", "--data", "data"]


@contextlib.contextmanager
def running():
    """Runs the server. Unless the block kills it, it has to stop cleanly on SIGTERM afterward."""
    server = subprocess.Popen(COMMAND, stdout=subprocess.PIPE)
    try:
        assert server.stdout.readline().startswith(b"listening"), "the server didn't start"
        yield server
        if server.returncode is None:
            server.terminate()
            assert server.wait(30) == 0, "the server didn't stop cleanly"
    finally:
        server.kill()
        server.wait()


def connect():
    client = Server(PORT)
    client.socket.settimeout(120)
    return client


def expect(reply, kind):
    """Checks a reply's type, or for an error, its name."""
    assert reply.get("error", reply["type"]) == kind, str(reply)[:300]
    return reply


def hold(process, decision_timeout_ms=3_600_000):
    """Starts a process on a queue and a connection of its own, and takes its first decision."""
    client = connect()
    expect(client.call("start", process=process, queue=process,
                       decision_timeout_ms=decision_timeout_ms), "ok")
    expect(client.call("poll_decision", queue=process), "decision")
    return client


def answer(client, process, commands):
    expect(client.call("decide", process=process, decision=1, commands=commands), "ok")


def sleep_until(moment):
    time.sleep(max(moment - time.monotonic(), 0))
