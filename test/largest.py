#!/usr/bin/env python3
"""Sends the largest requests, and makes the largest change, that the limits allow."""
import concurrent.futures
import json
import os
import shutil
import time

from support.harness import connect, expect, running
from support.steps import FINISH, PAYLOAD, complete_tasks, decide, having_seen, hold, send_signals
from support.steps import take_decision, wait_for_timers

NAME = "n" * 200
SHARE = "x" * ((4 << 20) // 2000)  # With 2,000 of these, the buffer is full.
LARGE_TASK = {"type": "start_task", "name": NAME, "input": "i" * 700, "timeout_ms": 600_000}
CANCELS = [{"type": "cancel_task", "task": task} for task in range(3, 1003)]


def check_longest_line():
    request = b'{"op":"status","process":"nobody"}'
    for size, error in [(1 << 20, "unknown_process"), ((1 << 20) + 1, "bad_request")]:
        client = connect()
        client.socket.sendall(request.ljust(size) + b"\n")
        expect(json.loads(client.lines.readline()), error)


def hold_with_most_work(client):
    """Starts 1,000 tasks and 1,000 timers, and returns a delivery that's made before those fire."""
    hold(NAME, client)
    expect(decide(client, NAME, [LARGE_TASK] * 1000, seen=1), "ok")

    expect(client.call("signal", process=NAME, name="go"), "ok")
    timer = {"type": "set_timer", "name": NAME, "delay_ms": 15_000}
    expect(decide(client, NAME, [timer] * 1000, **having_seen(take_decision(client, NAME))), "ok")

    expect(client.call("signal", process=NAME, name="go"), "ok")
    return take_decision(client, NAME)


def fill_buffer(client, results=1000):
    """Buffers 1,000 each of signals and timers, and the results of up to 1,000 tasks.

    Returns the delivery that they wait for.
    """
    delivery = hold_with_most_work(client)
    # The signals have to be in before the timers fire. Writes that overlap share a sync, so even a
    # slow disk is quick enough.
    with concurrent.futures.ThreadPoolExecutor(50) as pool:
        payload = "x" * (((4 << 20) - results * len(SHARE)) // 1000)
        list(pool.map(lambda _: send_signals(connect(), NAME, 20, NAME, payload), range(50)))
    expect(client.call("signal", process=NAME, name=NAME), "buffer_full")
    complete_tasks(client, NAME, results, SHARE)
    wait_for_timers(client, NAME)
    return delivery


def check_fullest_buffer():
    client = connect()
    delivery = fill_buffer(client)
    expect(decide(client, NAME, [], delivery["decision"]), "unread_events")
    began = time.monotonic()
    expect(decide(client, NAME, [FINISH], **having_seen(delivery)), "unseen_signals")
    print(f"recorded the buffer in {time.monotonic() - began:.2f} s")

    delivery = take_decision(client, NAME)
    events = client.events_of(delivery)
    assert [event["id"] for event in events] == list(range(1, 5006))
    kinds = [event["type"] for event in events[2005:]]
    assert sorted(kinds) == sorted(["signal", "task_completed", "timer_fired"] * 1000)
    commands = [LARGE_TASK] * 999 + [{**FINISH, "result": PAYLOAD}]
    expect(decide(client, NAME, commands, **having_seen(delivery)), "ok")
    assert client.call("status", process=NAME)["result"] == PAYLOAD


def check_most_cancels():
    client = connect()
    delivery = fill_buffer(client, results=0)
    began = time.monotonic()
    expect(decide(client, NAME, CANCELS, **having_seen(delivery)), "ok")
    print(f"canceled 1,000 tasks and recorded the buffer in {time.monotonic() - began:.2f} s")

    delivery = take_decision(client, NAME)
    kinds = [event["type"] for event in client.events_of(delivery)[2006:]]
    assert kinds[:1000] == ["cancel_requested"] * 1000 and kinds[3000:] == ["task_canceled"] * 1000

    # Each of these has to be looked up in the history.
    expect(decide(client, NAME, CANCELS, **having_seen(delivery)), "ok")
    assert client.call("status", process=NAME)["last_event"] == delivery["through"] + 1


if __name__ == "__main__":
    os.environ["STET_MEMORY"] = str(128 << 20)  # Even a small server has to manage.
    with running():
        check_longest_line()
        check_fullest_buffer()
    shutil.rmtree("data")
    with running():
        check_most_cancels()
