#!/usr/bin/env python3
"""Ends decisions that have full buffers, on the smallest server, beside 4 GB of finished histories.

It takes half an hour. Run it after `stet build`: PROGRAM=$PWD/tmp/main PORT=7233 slow/history.py
"""
import concurrent.futures
import os
import pathlib
import random
import sys
import tempfile
import time

sys.path.insert(0, str(pathlib.Path(__file__).resolve().parents[1] / "test"))
from support.full_server import answer_until_accepted, check_recorded_once, fill_room, long_name
from support.harness import connect, expect, running
from support.heaviest import CANCELS, NAME, fill_buffer
from support.steps import FINISH, TASK, decide, having_seen, hold, send_signals, take_decision
from support.steps import wait_for_decision_timeout


def finish_many(count):
    client, finished = connect(), [long_name() for _ in range(count)]
    for name in finished:
        expect(decide(hold(name, client), name, [TASK] * 999 + [FINISH]), "ok")
    return finished


def query_and_signal(finished, open_names):
    """Fills the store's caches, by two minutes of lookups in its histories and signals' keys."""
    until = time.monotonic() + 120

    def keep_calling(number):
        client = connect()
        while time.monotonic() < until:
            if number < 8:
                client.call("status", process=random.choice(finished))
            else:
                client.call("signal", process=random.choice(open_names), name="s", key=long_name(),
                            input="x" * 1000)

    with concurrent.futures.ThreadPoolExecutor(16) as pool:
        list(pool.map(keep_calling, range(16)))


def check_next_delivery(client, process, kinds):
    delivery = take_decision(client, process)
    assert delivery["decision"] == 2
    assert [event["type"] for event in client.events_of(delivery)] == kinds + ["signal"] * 256


def check_decisions_end(finished):
    client = hold("a")
    expect(client.call("start", process="t", queue="t", decision_timeout_ms=10_000), "ok")
    fullest = fill_buffer(client, results=0)
    query_and_signal(finished, fill_room(client)[:20])

    send_signals(client, "a")
    answer_until_accepted("a", [], decision=1, seen=1)
    check_next_delivery(client, "a", ["started", "decided"])

    take_decision(client, "t")
    give_up_at = time.monotonic() + 20
    send_signals(client, "t")
    wait_for_decision_timeout(client, "t", give_up_at - time.monotonic())
    check_next_delivery(client, "t", ["started"])

    answer_until_accepted(NAME, CANCELS, **having_seen(fullest))
    check_recorded_once(fullest, {"signal": 1000, "timer_fired": 1000, "cancel_requested": 1000,
                                  "task_canceled": 1000})


os.environ["STET_MEMORY"] = str(256 << 20)
with tempfile.TemporaryDirectory() as folder:
    os.chdir(folder)
    with running():
        finished = finish_many(20_000)
    with running():
        check_decisions_end(finished)
