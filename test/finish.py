#!/usr/bin/env python3
"""Sends the largest finish request to the largest processes that it can finish."""
import os
import shutil
import time

from largest import NAME, hold_with_most_work
from support.harness import connect, expect, running
from support.steps import PAYLOAD, complete_tasks, decide, having_seen, history, take_decision
from support.steps import wait_for_timers

# One has the fullest buffer to record, and the other the most history to search for a signal.
SHAPES = [(257, True), (1000, False)]


def fill_without_signals(client, results, is_buffered):
    """Has 1,000 timers fire, and some of 1,000 tasks return the largest result."""
    delivery = hold_with_most_work(client)
    expect(decide(client, NAME, [], **having_seen(delivery)), "ok")
    complete_tasks(client, NAME, 1)
    if is_buffered:
        take_decision(client, NAME)
    complete_tasks(client, NAME, results - 1)
    wait_for_timers(client, NAME)


def request_finish(client):
    return client.call("finish", process=NAME, reason=PAYLOAD, result=PAYLOAD)


def check_finished_once(client, results):
    expect(client.call("status", process=NAME), "finished")
    events = history(client, NAME, first=2007)
    kinds = [event["type"] for event in events]
    assert sorted(kinds[:1000 + results]) == ["task_completed"] * results + ["timer_fired"] * 1000
    canceled = ["task_canceled"] * (1000 - results)
    assert kinds[1000 + results:] == ["finish_requested", *canceled, "finished"]
    assert [event["task"] for event in events if "task" in event] == list(range(3, 1003))


def check_finish_request(results, is_buffered):
    client = connect()
    fill_without_signals(client, results, is_buffered)
    began = time.monotonic()
    expect(request_finish(client), "ok")
    print(f"finished after {results} results in {time.monotonic() - began:.2f} s")
    check_finished_once(client, results)


if __name__ == "__main__":
    os.environ["STET_MEMORY"] = str(128 << 20)
    for results, is_buffered in SHAPES:
        with running():
            check_finish_request(results, is_buffered)
        shutil.rmtree("data")
