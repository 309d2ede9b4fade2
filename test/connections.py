#!/usr/bin/env python3
"""Has clients close their sending sides, and take every connection that a small server allows."""
import os
import shutil
import socket
import time

from support.harness import connect, expect, line, reply_on, running, wait_until
from support.steps import TASK, decide, history


def poll_and_stop_sending():
    client = connect()
    client.socket.sendall(line("poll_task", wait_ms=2000))
    client.socket.shutdown(socket.SHUT_WR)
    return client


def check_closed_sending_side():
    """Such a poll gets no reply if it has to wait, but uses up an attempt if one is ready."""
    assert poll_and_stop_sending().lines.read() == b""

    client = connect()
    expect(client.call("start", process="p"), "ok")
    expect(client.call("poll_decision"), "decision")
    expect(decide(client, "p", [{**TASK, "timeout_ms": 500, "max_attempts": 1}], seen=1), "ok")
    task = expect(reply_on(poll_and_stop_sending()), "task")
    assert (task["task"], task["attempt"]) == (3, 1)

    events = wait_until(lambda: history(client, "p", first=4), 20, "the task didn't time out")
    assert [event["type"] for event in events] == ["task_timed_out"]


def check_polls_hold_every_connection():
    pollers = [connect() for _ in range(128)]
    for poller in pollers:
        poller.socket.sendall(line("poll_task", wait_ms=60_000))
    time.sleep(1)  # Until its poll has been read, a connection can lose its place to a new one.
    expect(connect().call("start", process="p"), "unavailable")

    pollers[0].lines.close()
    pollers[0].socket.close()
    time.sleep(1)
    expect(connect().call("start", process="p"), "ok")


os.environ["STET_MEMORY"] = str(256 << 20)
for check in [check_closed_sending_side, check_polls_hold_every_connection]:
    with running():
        check()
    shutil.rmtree("data")
