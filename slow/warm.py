#!/usr/bin/env python3
"""Records the fullest buffer on the smallest server, once its caches and its room are both full.

That answer may get no reply, but has to be accepted within ten tries, and recorded once. The
largest finish request has to be accepted at its first.

It takes a few minutes. Run it after `stet build`: PROGRAM=$PWD/tmp/main PORT=7233 slow/warm.py
"""
import collections
import concurrent.futures
import contextlib
import json
import os
import pathlib
import random
import sys
import tempfile
import time

sys.path.insert(0, str(pathlib.Path(__file__).resolve().parents[1] / "test"))
import finish
import largest
from support.harness import connect, expect, running
from support.steps import FINISH, TASK, decide, having_seen, hold, take_decision


def long_name():
    return random.randbytes(100).hex()


def fill_caches(count):
    client, finished = connect(), []
    for _ in range(count):
        finished.append(name := long_name())
        expect(decide(hold(name, client), name, [TASK] * 200 + [FINISH]), "ok")
        expect(client.call("history", process=random.choice(finished)), "history")


def fill_room(client):
    names = [long_name() for _ in range(100)]
    for name in names:
        hold(name, client)
    for name in names:
        tasks = [{**TASK, "name": long_name(), "queue": long_name()} for _ in range(1000)]
        reply = decide(client, name, tasks)
    expect(reply, "unavailable")
    return names


def answer_until_accepted(process, commands, decision, seen):
    for tries in range(1, 11):
        try:
            reply = decide(connect(), process, commands, decision, seen=seen)
        except (ConnectionError, json.JSONDecodeError):  # The connection ended with no reply.
            time.sleep(1)
            continue
        # An earlier try may have been accepted without a reply. The history will show if it was.
        if tries == 1 or reply.get("error") != "stale_decision":
            expect(reply, "ok")
        return print(f"accepted by try {tries}")
    print("no try got a reply")


def check_recorded_once(delivery, counts):
    client = connect()
    events = client.events_of(take_decision(client, largest.NAME))
    kinds = [event["type"] for event in events if event["id"] > delivery["through"]]
    assert kinds[0] == "decided" and collections.Counter(kinds[1:]) == counts


@contextlib.contextmanager
def warm_server():
    with tempfile.TemporaryDirectory() as folder:
        os.chdir(folder)
        with running(), concurrent.futures.ThreadPoolExecutor(20) as pool:
            list(pool.map(fill_caches, [250] * 20))
            yield connect()


def check_answer(results, commands, counts):
    with warm_server() as client:
        delivery = largest.fill_buffer(client, results)
        fill_room(client)
        answer_until_accepted(largest.NAME, commands, **having_seen(delivery))
        check_recorded_once(delivery, {"signal": 1000, "timer_fired": 1000, **counts})


def check_finish_request(results, is_buffered):
    with warm_server() as client:
        finish.fill_without_signals(client, results, is_buffered)
        fill_room(client)
        expect(finish.request_finish(client), "ok")
        finish.check_finished_once(client, results)


if __name__ == "__main__":
    os.environ["STET_MEMORY"] = str(256 << 20)
    check_answer(1000, [], {"task_completed": 1000})
    check_answer(0, largest.CANCELS, {"cancel_requested": 1000, "task_canceled": 1000})
    for results, is_buffered in finish.SHAPES:
        check_finish_request(results, is_buffered)
