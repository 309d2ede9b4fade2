#!/usr/bin/env python3
"""Runs many processes with many workers, kills the server twice, and then audits each history."""
import collections
import threading
import time

from support.harness import connect, expect, running, wait_until
from support.steps import FINISH, TASK, decide, history

PROCESSES = [f"process-{number}" for number in range(300)]
TASKS_EACH = 3
SIGNALS_EACH = 3
OUTCOMES = ("task_completed", "task_failed", "task_timed_out", "task_canceled")

is_over = threading.Event()
accepted_decisions = []  # (process, the events that the worker was shown)
accepted_results = []    # (process, task, result)


def keep_doing(step):
    """Repeats a step until the test is over, and reconnects whenever the server has been killed."""
    while not is_over.is_set():
        try:
            client = connect()
            while not is_over.is_set():
                step(client)
        except (OSError, ValueError):
            time.sleep(0.05)


def make_decision(client):
    delivery = client.call("poll_decision", wait_ms=500)
    if delivery["type"] != "decision":
        return
    events = client.events_of(delivery)
    counts = collections.Counter(event["type"] for event in events)
    commands = []
    if counts["task_scheduled"] == 0:
        task = {**TASK, "timeout_ms": 1000, "max_attempts": 1000}
        commands = [task] * TASKS_EACH
    elif counts["task_completed"] == TASKS_EACH and counts["signal"] == SIGNALS_EACH:
        commands = [FINISH]
    reply = decide(client, delivery["process"], commands, delivery["decision"])
    if reply["type"] == "ok":
        accepted_decisions.append((delivery["process"], events))


def do_task(client):
    task = client.call("poll_task", wait_ms=500)
    if task["type"] != "task":
        return
    for result in ["first", "second"]:  # Every attempt reports twice.
        reply = client.call("complete_task", process=task["process"], task=task["task"],
                            attempt=task["attempt"], result=result)
        if reply["type"] == "ok":
            accepted_results.append((task["process"], task["task"], result))


def send_next_signal(client, unconfirmed):
    if not unconfirmed:
        return is_over.wait()
    process, key = unconfirmed[-1]
    if client.call("signal", process=process, name=key, key=key)["type"] == "ok":
        unconfirmed.pop()


def wait_for_progress(condition):
    # It looks often, so that a kill comes while there's still work to do.
    wait_until(condition, 120, "the workers made no progress", pause=0.005)


def audit(client):
    histories = {name: history(client, name) for name in PROCESSES}
    for events in histories.values():
        scheduled = [event["id"] for event in events if event["type"] == "task_scheduled"]
        ended = [event["task"] for event in events if event["type"] in OUTCOMES]
        signals = [event["name"] for event in events if event["type"] == "signal"]
        assert len(scheduled) == TASKS_EACH and sorted(ended) == scheduled, events
        assert len(set(signals)) == len(signals) == SIGNALS_EACH, events
    for name, shown in accepted_decisions:
        assert histories[name][:len(shown)] == shown
        assert histories[name][len(shown)]["type"] == "decided"
    for name, task, result in accepted_results:
        assert [e["result"] for e in histories[name] if e.get("task") == task] == [result]


with running() as server:
    client = connect()
    for name in PROCESSES:
        expect(client.call("start", process=name, decision_timeout_ms=1000), "ok")

    steps = [make_decision, do_task] * 20
    for number in range(SIGNALS_EACH):
        keys = [(name, f"key-{number}") for name in PROCESSES]
        steps.append(lambda client, keys=keys: send_next_signal(client, keys))
    for step in steps:
        threading.Thread(target=keep_doing, args=[step], daemon=True).start()

    wait_for_progress(lambda: len(accepted_results) >= 100)
    server.kill()
    server.wait()

with running() as server:
    wait_for_progress(lambda: len(accepted_results) >= 500)
    server.kill()
    server.wait()

with running():
    client = connect()
    for name in PROCESSES:
        wait_for_progress(lambda: client.call("status", process=name)["type"] == "finished")
    is_over.set()
    audit(client)
