#!/usr/bin/env python3
"""Sends the largest requests, and makes the largest change, that the limits allow."""
import concurrent.futures
import json
import os
import time

from support.harness import connect, expect, running

NAME = "n" * 200
PAYLOAD = "x" * 16384
SHARE = "x" * ((4 << 20) // 2000)  # With 2,000 of these, the buffer is full.
TASK = {"type": "start_task", "name": NAME, "input": "i" * 700, "timeout_ms": 600_000}


def poll_decision(client):
    return expect(client.call("poll_decision", queue=NAME), "decision")


def decide(client, delivery, commands):
    return client.call("decide", process=NAME, decision=delivery["decision"],
                       seen=delivery["through"], commands=commands)


def send_large_signals(count):
    client = connect()
    for _ in range(count):
        expect(client.call("signal", process=NAME, name=NAME, input=SHARE), "ok")


def check_longest_line():
    request = b'{"op":"status","process":"nobody"}'
    for size, error in [(1 << 20, "unknown_process"), ((1 << 20) + 1, "bad_request")]:
        client = connect()
        client.socket.sendall(request.ljust(size) + b"\n")
        expect(json.loads(client.lines.readline()), error)


def fill_buffer(client):
    """Buffers 1,000 each of signals, results and timers. Returns the delivery that they wait for."""
    expect(client.call("start", process=NAME, queue=NAME, decision_timeout_ms=600_000), "ok")
    expect(decide(client, poll_decision(client), [TASK] * 1000), "ok")

    expect(client.call("signal", process=NAME, name="go"), "ok")
    timer = {"type": "set_timer", "name": NAME, "delay_ms": 15_000}
    expect(decide(client, poll_decision(client), [timer] * 1000), "ok")

    expect(client.call("signal", process=NAME, name="go"), "ok")
    delivery = poll_decision(client)
    # The signals have to be in before the timers fire. Writes that overlap share a sync, so even a
    # slow disk is quick enough.
    with concurrent.futures.ThreadPoolExecutor(50) as pool:
        list(pool.map(send_large_signals, [20] * 50))
    expect(client.call("signal", process=NAME, name=NAME), "buffer_full")
    for _ in range(1000):
        attempt = expect(client.call("poll_task", queue=NAME), "task")
        expect(client.call("complete_task", process=NAME, task=attempt["task"], attempt=1,
                           result=SHARE), "ok")
    while client.call("status", process=NAME)["open_timers"] > 0:
        time.sleep(0.1)
    return delivery


def check_fullest_buffer():
    client = connect()
    delivery = fill_buffer(client)
    expect(client.call("decide", process=NAME, decision=delivery["decision"]), "unread_events")
    began = time.monotonic()
    expect(decide(client, delivery, [{"type": "finish"}]), "unseen_signals")
    print(f"recorded the buffer in {time.monotonic() - began:.2f} s")

    delivery = poll_decision(client)
    events = client.events_of(delivery)
    assert [event["id"] for event in events] == list(range(1, 5006))
    kinds = [event["type"] for event in events[2005:]]
    assert sorted(kinds) == sorted(["signal", "task_completed", "timer_fired"] * 1000)
    expect(decide(client, delivery, [TASK] * 999 + [{"type": "finish", "result": PAYLOAD}]), "ok")
    assert client.call("status", process=NAME)["result"] == PAYLOAD


if __name__ == "__main__":
    os.environ["STET_MEMORY"] = str(128 << 20)  # Even a small server has to manage.
    with running():
        check_longest_line()
        check_fullest_buffer()
