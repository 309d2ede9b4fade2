#!/usr/bin/env python3
"""Has 400 tasks report the largest result while a dead worker holds their process's decision.

Only 256 fit in the buffer. The others are refused for longer than their timeout, and sent again.
"""
import concurrent.futures
import time

from support.harness import connect, expect, running
from support.steps import BUFFERED, PAYLOAD, TASK, decide, hold, take_decision

TASKS = 400
WORKERS = 40


def do_tasks(count):
    """Takes some tasks, and reports each until it's accepted. Returns how many had to wait."""
    client = connect()

    def is_refused(task):
        reply = client.call("complete_task", process="p", task=task["task"], attempt=1,
                            result=PAYLOAD)
        if reply["type"] != "ok":
            expect(reply, "buffer_full")
        return reply["type"] != "ok"

    taken = (expect(client.call("poll_task", queue="p"), "task") for _ in range(count))
    waiting = refused = [task for task in taken if is_refused(task)]
    while waiting:
        time.sleep(1)
        waiting = [task for task in waiting if is_refused(task)]
    return len(refused)


with running():
    client = hold("p", decision_timeout_ms=10_000)
    task = {**TASK, "timeout_ms": 5000, "max_attempts": 1}
    expect(decide(client, "p", [task] * TASKS), "ok")
    expect(client.call("signal", process="p", name="go"), "ok")
    take_decision(client, "p")  # This is never answered.

    with concurrent.futures.ThreadPoolExecutor(WORKERS) as pool:
        assert sum(pool.map(do_tasks, [TASKS // WORKERS] * WORKERS)) == TASKS - BUFFERED

    events = client.events_of(take_decision(client, "p"))
    assert [event["type"] for event in events[TASKS + 3:]] == ["task_completed"] * TASKS
