"""Builds the heaviest process that the limits allow. It has the longest name, NAME."""
import concurrent.futures

from .harness import connect, expect
from .steps import PAYLOAD, complete_tasks, decide, having_seen, history, hold, send_signals
from .steps import take_decision, wait_for_timers

NAME = "n" * 200
SHARE = "x" * ((4 << 20) // 2000)  # With 2,000 of these, the buffer is full.
LARGE_TASK = {"type": "start_task", "name": NAME, "input": "i" * 700, "timeout_ms": 600_000}
CANCELS = [{"type": "cancel_task", "task": task} for task in range(3, 1003)]

# The arguments for `fill_without_signals` that make a finish request hardest.
# One has the fullest buffer to record, and the other the most history to search for a signal.
FINISH_SHAPES = [(257, True), (1000, False)]


def hold_with_most_work(client):
    """Starts 1,000 tasks and 1,000 timers, and returns a delivery that's made before those fire."""
    hold(NAME, client)
    expect(decide(client, NAME, [LARGE_TASK] * 1000, seen=1), "ok")

    expect(client.call("signal", process=NAME, name="go"), "ok")
    timer = {"type": "set_timer", "name": NAME, "delay_ms": 15_000}
    expect(decide(client, NAME, [timer] * 1000, **having_seen(take_decision(client, NAME))), "ok")

    expect(client.call("signal", process=NAME, name="go"), "ok")
    return take_decision(client, NAME)


def fill_buffer(client, results=1000):
    """Buffers 1,000 each of signals and timers, and the results of up to 1,000 tasks.

    Returns the delivery that they wait for.
    """
    delivery = hold_with_most_work(client)
    # The signals have to be in before the timers fire. Writes that overlap share a sync, so even a
    # slow disk is quick enough.
    with concurrent.futures.ThreadPoolExecutor(50) as pool:
        payload = "x" * (((4 << 20) - results * len(SHARE)) // 1000)
        list(pool.map(lambda _: send_signals(connect(), NAME, 20, NAME, payload), range(50)))
    expect(client.call("signal", process=NAME, name=NAME), "buffer_full")
    complete_tasks(client, NAME, results, SHARE)
    wait_for_timers(client, NAME)
    return delivery


def fill_without_signals(client, results, is_buffered):
    """Has 1,000 timers fire, and some of 1,000 tasks return the largest result."""
    delivery = hold_with_most_work(client)
    expect(decide(client, NAME, [], **having_seen(delivery)), "ok")
    complete_tasks(client, NAME, 1)
    if is_buffered:
        take_decision(client, NAME)
    complete_tasks(client, NAME, results - 1)
    wait_for_timers(client, NAME)


def request_finish(client):
    return client.call("finish", process=NAME, reason=PAYLOAD, result=PAYLOAD)


def check_finished_once(client, results):
    expect(client.call("status", process=NAME), "finished")
    events = history(client, NAME, first=2007)
    kinds = [event["type"] for event in events]
    assert sorted(kinds[:1000 + results]) == ["task_completed"] * results + ["timer_fired"] * 1000
    canceled = ["task_canceled"] * (1000 - results)
    assert kinds[1000 + results:] == ["finish_requested", *canceled, "finished"]
    assert [event["task"] for event in events if "task" in event] == list(range(3, 1003))
