#!/usr/bin/env python3
"""Sends the largest requests, and makes the largest change, that the limits allow."""
import os
import shutil
import time

from support.harness import connect, expect, reply_on, running
from support.heaviest import CANCELS, LARGE_TASK, NAME, fill_buffer
from support.steps import FINISH, PAYLOAD, decide, having_seen, take_decision


def check_longest_line():
    request = b'{"op":"status","process":"nobody"}'
    for size, error in [(1 << 20, "unknown_process"), ((1 << 20) + 1, "bad_request")]:
        client = connect()
        client.socket.sendall(request.ljust(size) + b"\n")
        expect(reply_on(client), error)


def check_fullest_buffer():
    client = connect()
    delivery = fill_buffer(client)
    expect(decide(client, NAME, [], delivery["decision"]), "unread_events")
    began = time.monotonic()
    expect(decide(client, NAME, [FINISH], **having_seen(delivery)), "unseen_signals")
    print(f"recorded the buffer in {time.monotonic() - began:.2f} s")

    delivery = take_decision(client, NAME)
    events = client.events_of(delivery)
    assert [event["id"] for event in events] == list(range(1, 5006))
    kinds = [event["type"] for event in events[2005:]]
    assert sorted(kinds) == sorted(["signal", "task_completed", "timer_fired"] * 1000)
    commands = [LARGE_TASK] * 999 + [{**FINISH, "result": PAYLOAD}]
    expect(decide(client, NAME, commands, **having_seen(delivery)), "ok")
    assert client.call("status", process=NAME)["result"] == PAYLOAD


def check_most_cancels():
    client = connect()
    delivery = fill_buffer(client, results=0)
    began = time.monotonic()
    expect(decide(client, NAME, CANCELS, **having_seen(delivery)), "ok")
    print(f"canceled 1,000 tasks and recorded the buffer in {time.monotonic() - began:.2f} s")

    delivery = take_decision(client, NAME)
    kinds = [event["type"] for event in client.events_of(delivery)[2006:]]
    assert kinds[:1000] == ["cancel_requested"] * 1000 and kinds[3000:] == ["task_canceled"] * 1000

    # Each of these has to be looked up in the history.
    expect(decide(client, NAME, CANCELS, **having_seen(delivery)), "ok")
    assert client.call("status", process=NAME)["last_event"] == delivery["through"] + 1


os.environ["STET_MEMORY"] = str(128 << 20)  # Even a small server has to manage.
with running():
    check_longest_line()
    check_fullest_buffer()
shutil.rmtree("data")
with running():
    check_most_cancels()
