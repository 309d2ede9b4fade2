#!/usr/bin/env python3
"""Ends a decision that has a full buffer in each way, when no request has the memory for that.

A large history takes that memory on a server of 256 MB, as in slow/history.py. A server that's far
too small gets there at once.
"""
import collections
import concurrent.futures
import os

from support.harness import connect, expect, running
from support.steps import BUFFERED, FINISH, TASK, complete_tasks, decide, history, hold
from support.steps import send_signals, take_decision, wait_for_decision_timeout

TASKS = 300


def hold_with_results(process):
    """Leaves decision 2 outstanding, with 256 of the tasks' results in its buffer."""
    client = hold(process)
    expect(decide(client, process, [TASK] * TASKS), "ok")
    complete_tasks(client, process, 1)
    take_decision(client, process)
    complete_tasks(client, process, BUFFERED)
    return client


def hold_with_signals(process, **options):
    client = hold(process, **options)
    send_signals(client, process)
    return client


def check_recorded(client, process, first, **counts):
    assert collections.Counter(event["type"] for event in history(client, process, first)) == counts


def check_answer(process, commands, **counts):
    client = hold_with_results(process)
    expect(decide(client, process, commands, decision=2), "ok")
    check_recorded(client, process, TASKS + 4, decided=1, task_completed=256, **counts)


def check_finish_request():
    client = hold_with_results("operator")
    expect(client.call("finish", process="operator"), "ok")
    check_recorded(client, "operator", TASKS + 4, task_completed=256, finish_requested=1,
                   task_canceled=43, finished=1)


def check_refused_finish():
    client = hold_with_signals("refused")
    expect(decide(client, "refused", [FINISH]), "unseen_signals")
    check_recorded(client, "refused", 2, signal=256)


def check_timeout():
    client = hold_with_signals("late", decision_timeout_ms=15_000)
    wait_for_decision_timeout(client, "late", 35)
    check_recorded(client, "late", 2, signal=256)


def check_answers_at_once():
    def send_answer(process):
        reply = decide(connect(), process, [])
        return process, reply.get("error", reply["type"])

    names = ["a", "b", "c"]
    for name in names:
        hold_with_signals(name)
    with concurrent.futures.ThreadPoolExecutor(6) as pool:
        replies = sorted(pool.map(send_answer, names * 2))
    assert replies == [(name, kind) for name in names for kind in ["ok", "stale_decision"]], replies
    for name in names:
        check_recorded(connect(), name, 2, decided=1, signal=256)


os.environ["STET_MEMORY"] = str(32 << 20)
with running():
    check_answer("plain", [])
    cancels = [{"type": "cancel_task", "task": task} for task in range(3, TASKS + 3)]
    check_answer("cancels", cancels, cancel_requested=43, task_canceled=43)
    check_answer("rolls", [{"type": "roll_over"}], rolled_over=1, started=1)
    check_answer("finishes", [FINISH], task_canceled=43, finished=1)
    check_finish_request()
    check_refused_finish()
    check_timeout()
    check_answers_at_once()
