"""What the scripts in slow/ share: filling a server's room, and ending a decision even so."""
import collections
import json
import random
import time

from .harness import connect, expect
from .heaviest import NAME
from .steps import TASK, decide, hold, take_decision


def long_name():
    return random.randbytes(100).hex()


def fill_room(client):
    names = [long_name() for _ in range(100)]
    for name in names:
        hold(name, client)
    for name in names:
        tasks = [{**TASK, "name": long_name(), "queue": long_name()} for _ in range(1000)]
        reply = decide(client, name, tasks)
    expect(reply, "unavailable")
    return names


def answer_until_accepted(process, commands, decision, seen):
    """Sends an answer each second until it gets a reply. Fails unless ten tries get it accepted."""
    for tries in range(1, 11):
        try:
            reply = decide(connect(), process, commands, decision, seen=seen)
        except (ConnectionError, json.JSONDecodeError):  # The connection ended with no reply.
            time.sleep(1)
            continue
        if tries == 1 or reply.get("error") != "stale_decision":
            expect(reply, "ok")
        break

    # A try may have been accepted without a reply, so it's the history that tells.
    page = connect().call("history", process=process, through=seen + 1, **{"from": seen + 1})
    assert [event["type"] for event in page["events"]] == ["decided"], "no try was accepted"
    print(f"accepted by try {tries}")


def check_recorded_once(delivery, counts):
    client = connect()
    events = client.events_of(take_decision(client, NAME))
    kinds = [event["type"] for event in events if event["id"] > delivery["through"]]
    assert kinds[0] == "decided" and collections.Counter(kinds[1:]) == counts
