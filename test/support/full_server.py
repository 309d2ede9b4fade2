"""What the scripts in slow/ share: filling a server's room, and ending a decision even so."""
import collections
import json
import random
import time

from .harness import connect, expect
from .heaviest import NAME
from .steps import TASK, decide, hold, take_decision


def long_name():
    return random.randbytes(100).hex()


def fill_room(client):
    names = [long_name() for _ in range(100)]
    for name in names:
        hold(name, client)
    for name in names:
        tasks = [{**TASK, "name": long_name(), "queue": long_name()} for _ in range(1000)]
        reply = decide(client, name, tasks)
    expect(reply, "unavailable")
    return names


def answer_until_accepted(process, commands, decision, seen):
    for tries in range(1, 11):
        try:
            reply = decide(connect(), process, commands, decision, seen=seen)
        except (ConnectionError, json.JSONDecodeError):  # The connection ended with no reply.
            time.sleep(1)
            continue
        # An earlier try may have been accepted without a reply. The history will show if it was.
        if tries == 1 or reply.get("error") != "stale_decision":
            expect(reply, "ok")
        return print(f"accepted by try {tries}")
    print("no try got a reply")


def check_recorded_once(delivery, counts):
    client = connect()
    events = client.events_of(take_decision(client, NAME))
    kinds = [event["type"] for event in events if event["id"] > delivery["through"]]
    assert kinds[0] == "decided" and collections.Counter(kinds[1:]) == counts
