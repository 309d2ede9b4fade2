#!/usr/bin/env python3
"""Fills a small server with processes, and checks that those it has accepted can still go on."""
import concurrent.futures
import itertools
import os

from support.harness import connect, expect, running

PAYLOAD = "x" * 16384
BUFFERED = (4 << 20) // len(PAYLOAD)


def start_until_refused(sender):
    client = connect()
    for number in itertools.count():
        reply = client.call("start", process=f"{sender}-{number}".ljust(200), queue="q" * 200)
        if reply["type"] != "ok":
            return expect(reply, "unavailable")


os.environ["STET_MEMORY"] = str(128 << 20)
with running():
    client = connect()
    expect(client.call("start", process="p", decision_timeout_ms=600_000), "ok")
    expect(client.call("poll_decision"), "decision")
    for _ in range(BUFFERED):
        expect(client.call("signal", process="p", name="s", input=PAYLOAD), "ok")

    with concurrent.futures.ThreadPoolExecutor(40) as pool:
        list(pool.map(start_until_refused, range(40)))

    task = {"type": "start_task", "name": "t"}
    expect(client.call("decide", process="p", decision=1, commands=[task]), "ok")
    assert client.call("status", process="p")["last_event"] == 3 + BUFFERED
