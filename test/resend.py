#!/usr/bin/env python3
"""Has 400 tasks report the largest result while a dead worker holds their process's decision.

Only 256 fit in the buffer. The others are refused for longer than their timeout, and sent again.
"""
import concurrent.futures
import time

from support.harness import connect, expect, running

TASKS = 400
WORKERS = 40
RESULT = "x" * 16384


def do_tasks(count):
    """Takes some tasks, and reports each until it's accepted. Returns how many had to wait."""
    client = connect()

    def is_refused(task):
        reply = client.call("complete_task", process="p", task=task["task"], attempt=1,
                            result=RESULT)
        if reply["type"] != "ok":
            expect(reply, "buffer_full")
        return reply["type"] != "ok"

    taken = (expect(client.call("poll_task"), "task") for _ in range(count))
    waiting = refused = [task for task in taken if is_refused(task)]
    while waiting:
        time.sleep(1)
        waiting = [task for task in waiting if is_refused(task)]
    return len(refused)


with running():
    client = connect()
    task = {"type": "start_task", "name": "t", "timeout_ms": 5000, "max_attempts": 1}
    expect(client.call("start", process="p", decision_timeout_ms=10_000), "ok")
    expect(client.call("poll_decision"), "decision")
    expect(client.call("decide", process="p", decision=1, commands=[task] * TASKS), "ok")
    expect(client.call("signal", process="p", name="go"), "ok")
    expect(client.call("poll_decision"), "decision")  # This is never answered.

    with concurrent.futures.ThreadPoolExecutor(WORKERS) as pool:
        assert sum(pool.map(do_tasks, [TASKS // WORKERS] * WORKERS)) == TASKS - 256

    events = client.events_of(expect(client.call("poll_decision"), "decision"))
    assert [event["type"] for event in events[TASKS + 3:]] == ["task_completed"] * TASKS
