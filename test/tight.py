#!/usr/bin/env python3
"""Ends a decision that has a full buffer in each way, when no request has the memory for that.

A large history takes that memory on a server of 256 MB, as in slow/history.py. A server that's far
too small gets there at once.
"""
import collections
import concurrent.futures
import os
import time

from support.harness import answer, connect, expect, hold, running

PAYLOAD = "x" * 16384
TASKS = 300
FINISH = {"type": "finish"}


def hold_with_results(process):
    """Leaves decision 2 outstanding, with 256 of the tasks' results in its buffer."""
    client = hold(process)
    answer(client, process, [{"type": "start_task", "name": "t"}] * TASKS)
    for number in range(257):
        task = expect(client.call("poll_task", queue=process), "task")["task"]
        expect(client.call("complete_task", process=process, task=task, attempt=1,
                           result=PAYLOAD), "ok")
        if number == 0:
            expect(client.call("poll_decision", queue=process), "decision")
    return client


def hold_with_signals(process, decision_timeout_ms=3_600_000):
    client = hold(process, decision_timeout_ms)
    for _ in range(256):
        expect(client.call("signal", process=process, name="s", input=PAYLOAD), "ok")
    return client


def check_recorded(client, process, first, **counts):
    last = client.call("status", process=process)["last_event"]
    events = client.events_of({"process": process, "through": last, "events": [], "next": first})
    assert collections.Counter(event["type"] for event in events) == counts


def check_answer(process, commands, **counts):
    client = hold_with_results(process)
    expect(client.call("decide", process=process, decision=2, commands=commands), "ok")
    check_recorded(client, process, TASKS + 4, decided=1, task_completed=256, **counts)


def check_finish_request():
    client = hold_with_results("operator")
    expect(client.call("finish", process="operator"), "ok")
    check_recorded(client, "operator", TASKS + 4, task_completed=256, finish_requested=1,
                   task_canceled=43, finished=1)


def check_refused_finish():
    client = hold_with_signals("refused")
    expect(client.call("decide", process="refused", decision=1, commands=[FINISH]), "unseen_signals")
    check_recorded(client, "refused", 2, signal=256)


def check_timeout():
    client = hold_with_signals("late", decision_timeout_ms=15_000)
    give_up_at = time.monotonic() + 35
    while client.call("status", process="late")["decision"] != "due":
        assert time.monotonic() < give_up_at, "the decision didn't time out"
        time.sleep(0.2)
    check_recorded(client, "late", 2, signal=256)


def check_answers_at_once():
    def send_answer(process):
        reply = connect().call("decide", process=process, decision=1)
        return process, reply.get("error", reply["type"])

    names = ["a", "b", "c"]
    for name in names:
        hold_with_signals(name)
    with concurrent.futures.ThreadPoolExecutor(6) as pool:
        replies = sorted(pool.map(send_answer, names * 2))
    assert replies == [(name, kind) for name in names for kind in ["ok", "stale_decision"]], replies
    for name in names:
        check_recorded(connect(), name, 2, decided=1, signal=256)


os.environ["STET_MEMORY"] = str(32 << 20)
with running():
    check_answer("plain", [])
    cancels = [{"type": "cancel_task", "task": task} for task in range(3, TASKS + 3)]
    check_answer("cancels", cancels, cancel_requested=43, task_canceled=43)
    check_answer("rolls", [{"type": "roll_over"}], rolled_over=1, started=1)
    check_answer("finishes", [FINISH], task_canceled=43, finished=1)
    check_finish_request()
    check_refused_finish()
    check_timeout()
    check_answers_at_once()
