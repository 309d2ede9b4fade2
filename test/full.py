#!/usr/bin/env python3
"""Fills a small server with each thing that it keeps in memory, until it refuses more.

However it was filled, the work that it has accepted has to go on, and finishing has to make room.
"""
import concurrent.futures
import itertools
import os
import shutil

from support.harness import connect, expect, running
from support.steps import BUFFERED, FINISH, HOUR_MS, PAYLOAD, decide, hold, send_signals
from support.steps import take_decision

LONG_NAME = "n" * 200


def task(name):
    return {"type": "start_task", "name": name, "timeout_ms": HOUR_MS}


def timer(name):
    return {"type": "set_timer", "name": name, "delay_ms": HOUR_MS}


def in_parallel(count, send):
    with concurrent.futures.ThreadPoolExecutor(count) as pool:
        list(pool.map(lambda number: send(connect(), number), range(count)))


def hold_p_with_full_buffer():
    hold("p")
    in_parallel(16, lambda client, _: send_signals(client, "p", BUFFERED // 16))


def finish_p(client):
    delivery = take_decision(client, "p")
    events = client.events_of(delivery)
    assert [event["type"] for event in events].count("signal") == BUFFERED
    expect(decide(client, "p", [FINISH], delivery["decision"], seen=events[-1]["id"]), "ok")


def check_full_of_processes(name):
    def start_until_refused(client, sender):
        for number in itertools.count():
            reply = client.call("start", process=f"{sender}-{number}".ljust(len(name)), queue=name)
            if reply["type"] != "ok":
                return expect(reply, "unavailable")

    with running():
        hold_p_with_full_buffer()
        in_parallel(32, start_until_refused)

        client = connect()
        expect(decide(client, "p", [task(name), timer(name)]), "ok")
        expect(client.call("poll_task", queue="p"), "task")
        expect(client.call("complete_task", process="p", task=3, attempt=1, result=PAYLOAD), "ok")
        finish_p(client)

        delivery = take_decision(client, name)
        expect(decide(client, delivery["process"], [FINISH]), "ok")
        expect(client.call("start", process=name, queue=name), "ok")

        start_until_refused(client, "last")
        expect(client.call("start", process=name.upper(), queue=name), "unavailable")
        expect(client.call("finish", process=name), "ok")
        expect(client.call("start", process=name.upper(), queue=name), "ok")


def check_full_of(command, name):
    fillers = [str(number).ljust(len(name)) for number in range(2_048)]
    commands = [command(name)] * 1000

    with running():
        hold_p_with_full_buffer()
        in_parallel(32, lambda client, first: [hold(each, client) for each in fillers[first::32]])

        client = connect()
        for refused in fillers:
            if (reply := decide(client, refused, commands))["type"] != "ok":
                break
        expect(reply, "unavailable")

    with running():  # It's just as full after a restart.
        client = connect()
        expect(decide(client, "p", [FINISH]), "unseen_signals")
        expect(decide(client, refused, commands), "unavailable")
        expect(decide(client, refused, commands, seen=2), "unread_events")
        finish_p(client)

        expect(decide(client, fillers[-1], commands[1:] + [FINISH]), "ok")
        expect(client.call("signal", process=fillers[0], name="stop"), "ok")
        delivery = take_decision(client, fillers[0])
        seen = client.events_of(delivery)[-1]["id"]
        expect(decide(client, fillers[0], [FINISH], decision=2, seen=seen), "ok")
        expect(decide(client, refused, commands), "ok")


def fill_to_the_brim(client):
    """Sets timers until not even one fits. Returns a process that has 1,000, and a held one."""
    fillers = [str(number).ljust(len(LONG_NAME)) for number in range(100)]
    for filler in fillers:
        hold(filler, client)
    first_filled = fillers[-1]
    for count in [1000, 100, 10, 1]:
        while decide(client, fillers[-1], [timer(LONG_NAME)] * count)["type"] == "ok":
            fillers.pop()
    return first_filled, fillers[-1]


def check_cancels_when_full():
    with running():
        client = hold("p")
        long_task = {**task("a"), "heartbeat_timeout_ms": HOUR_MS // 2}
        expect(decide(client, "p", [long_task, task("b"), timer("t")]), "ok")
        expect(client.call("poll_task", queue="p"), "task")
        expect(client.call("signal", process="p", name="stop"), "ok")
        take_decision(client, "p")

        fill_to_the_brim(client)
        expect(decide(client, "p", [timer("t")] * 10, decision=2), "unavailable")

        beat = {"process": "p", "task": 3, "attempt": 1}
        assert not expect(client.call("heartbeat", **beat), "running")["cancel_requested"]
        expect(decide(client, "p", [{"type": "cancel_task", "task": 3}], decision=2), "ok")
        assert expect(client.call("heartbeat", **beat), "running")["cancel_requested"]

        expect(client.call("signal", process="p", name="stop"), "ok")
        take_decision(client, "p")
        cancels = [{"type": "cancel_task", "task": 4}, {"type": "cancel_timer", "timer": 5}]
        expect(decide(client, "p", cancels, decision=3), "ok")
        status = client.call("status", process="p")
        assert (status["open_tasks"], status["open_timers"]) == (1, 0)


def check_finish_request_when_full():
    """It needs no room, and frees its process's at once."""
    with running():
        client = connect()
        filled, held = fill_to_the_brim(client)
        expect(decide(client, held, [timer(LONG_NAME)] * 1000), "unavailable")
        expect(client.call("finish", process=filled), "ok")
        expect(decide(client, held, [timer(LONG_NAME)] * 1000), "ok")


os.environ["STET_MEMORY"] = str(128 << 20)
for name in ["n" * 20, LONG_NAME]:
    check_full_of_processes(name)
    shutil.rmtree("data")
    for command in [task, timer]:
        check_full_of(command, name)
        shutil.rmtree("data")
check_cancels_when_full()
shutil.rmtree("data")
check_finish_request_when_full()
