#!/usr/bin/env python3
"""Has a process's timers fall due behind 300,000 others, or while the data folder is missing.

It takes a minute. Run it after `stet build`: PROGRAM=$PWD/tmp/main PORT=7233 slow/timer_order.py
"""
import os
import pathlib
import sys
import tempfile
import time

sys.path.insert(0, str(pathlib.Path(__file__).resolve().parents[1] / "test"))
from support.harness import connect, expect, running, sleep_until, wait_until
from support.steps import decide, history, hold, wait_for_timers


def timer(name, delay_ms):
    return {"type": "set_timer", "name": name, "delay_ms": delay_ms}


def fired(events):
    return [event["name"] for event in events if event["type"] == "timer_fired"]


def history_once_fired(process):
    client = connect()
    wait_for_timers(client, process)
    return history(client, process)


def check_behind_many():
    others = {name: hold(name) for name in map(str, range(300))}
    ann, bob = hold("ann"), hold("bob")
    due = time.monotonic() + 25
    for name, client in others.items():
        first = max(int((due - time.monotonic()) * 1000), 0)
        expect(decide(client, name, [timer("t", first + number) for number in range(1000)]), "ok")

    sleep_until(due - 0.5)
    timers = [timer("remind", 1000), timer("give_up", 5000)]
    expect(decide(ann, "ann", timers), "ok")
    expect(decide(bob, "bob", timers), "ok")

    def poll_bob():
        reply = bob.call("poll_decision", queue="bob", wait_ms=60_000)
        return reply["type"] != "empty" and expect(reply, "decision")

    shown = wait_until(poll_bob, due + 120 - time.monotonic(), "the timers didn't fire")
    assert fired(shown["events"])[0] == "remind"
    assert fired(history_once_fired("ann")[4:6]) == ["remind", "give_up"]
    print(f"fired {time.monotonic() - due:.1f} s after the first of the others fell due")


def check_after_failed_writes():
    timers = [timer(str(seconds), seconds * 1000) for seconds in [2, 3, 13]]
    answers = {"a": timers, "b": timers[::-1], "c": timers + [{"type": "roll_over"}]}
    for name, commands in answers.items():
        expect(decide(hold(name), name, commands), "ok")
    os.rename("data", "away")
    time.sleep(12)
    os.rename("away", "data")
    for name in answers:
        assert fired(history_once_fired(name)) == ["2", "3", "13"]


for check in [check_behind_many, check_after_failed_writes]:
    with tempfile.TemporaryDirectory() as folder:
        os.chdir(folder)
        with running():
            check()
