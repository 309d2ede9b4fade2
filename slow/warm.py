#!/usr/bin/env python3
"""Records the fullest buffer on the smallest server, once its caches and its room are both full.

That answer may get no reply, but has to be accepted within ten tries, and recorded once. The
largest finish request has to be accepted at its first.

It takes a few minutes. Run it after `stet build`: PROGRAM=$PWD/tmp/main PORT=7233 slow/warm.py
"""
import concurrent.futures
import contextlib
import os
import pathlib
import random
import sys
import tempfile

sys.path.insert(0, str(pathlib.Path(__file__).resolve().parents[1] / "test"))
from support.full_server import answer_until_accepted, check_recorded_once, fill_room, long_name
from support.harness import connect, expect, running
from support.heaviest import CANCELS, FINISH_SHAPES, NAME, check_finished_once, fill_buffer
from support.heaviest import fill_without_signals, request_finish
from support.steps import FINISH, TASK, decide, having_seen, hold


def finish_and_read(count):
    """Fills the store's caches, by finishing processes and reading their histories."""
    client, finished = connect(), []
    for _ in range(count):
        finished.append(name := long_name())
        expect(decide(hold(name, client), name, [TASK] * 200 + [FINISH]), "ok")
        expect(client.call("history", process=random.choice(finished)), "history")


@contextlib.contextmanager
def warm_server():
    with tempfile.TemporaryDirectory() as folder:
        os.chdir(folder)
        with running(), concurrent.futures.ThreadPoolExecutor(20) as pool:
            list(pool.map(finish_and_read, [250] * 20))
            yield connect()


def check_answer(results, commands, counts):
    with warm_server() as client:
        delivery = fill_buffer(client, results)
        fill_room(client)
        answer_until_accepted(NAME, commands, **having_seen(delivery))
        check_recorded_once(delivery, {"signal": 1000, "timer_fired": 1000, **counts})


def check_finish_request(results, is_buffered):
    with warm_server() as client:
        fill_without_signals(client, results, is_buffered)
        fill_room(client)
        expect(request_finish(client), "ok")
        check_finished_once(client, results)


os.environ["STET_MEMORY"] = str(256 << 20)
check_answer(1000, [], {"task_completed": 1000})
check_answer(0, CANCELS, {"cancel_requested": 1000, "task_canceled": 1000})
for results, is_buffered in FINISH_SHAPES:
    check_finish_request(results, is_buffered)
