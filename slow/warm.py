#!/usr/bin/env python3
"""Records the fullest buffer on the smallest server, once its caches and its room are both full.

It takes a few minutes. Run it after `stet build`: PROGRAM=$PWD/tmp/main PORT=7233 slow/warm.py
"""
import concurrent.futures
import os
import pathlib
import random
import sys
import tempfile

sys.path.insert(0, str(pathlib.Path(__file__).resolve().parents[1] / "test"))
import largest
from support.harness import connect, expect, running


def long_name():
    return random.randbytes(100).hex()


def hold_new_process(client):
    name = long_name()
    expect(client.call("start", process=name, queue=name, decision_timeout_ms=600_000), "ok")
    expect(client.call("poll_decision", queue=name), "decision")
    return name


def fill_caches(count):
    client, finished = connect(), []
    commands = [{"type": "start_task", "name": "t"}] * 200 + [{"type": "finish"}]
    for _ in range(count):
        finished.append(hold_new_process(client))
        expect(client.call("decide", process=finished[-1], decision=1, commands=commands), "ok")
        expect(client.call("history", process=random.choice(finished)), "history")


def fill_room(client):
    for name in [hold_new_process(client) for _ in range(100)]:
        tasks = [{"type": "start_task", "name": long_name(), "queue": long_name()}
                 for _ in range(1000)]
        reply = client.call("decide", process=name, decision=1, commands=tasks)
    expect(reply, "unavailable")


os.environ["STET_MEMORY"] = str(256 << 20)
with tempfile.TemporaryDirectory() as folder:
    os.chdir(folder)
    with running(), concurrent.futures.ThreadPoolExecutor(20) as pool:
        list(pool.map(fill_caches, [250] * 20))
        client = connect()
        delivery = largest.fill_buffer(client)
        fill_room(client)
        expect(largest.decide(client, delivery, []), "ok")
