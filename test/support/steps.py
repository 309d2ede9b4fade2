"""The steps that several scripts take as a client or a worker. A process's queue has its name."""
from .harness import connect, expect, wait_until

HOUR_MS = 3_600_000
PAYLOAD = "x" * 16384  # This is the largest.
BUFFERED = 256         # This many of them fill a buffer.
TASK = {"type": "start_task", "name": "t"}
FINISH = {"type": "finish"}


def hold(process, client=None, decision_timeout_ms=HOUR_MS):
    """Starts a process and takes its first decision. Returns the client, by default a new one."""
    client = client or connect()
    expect(client.call("start", process=process, queue=process,
                       decision_timeout_ms=decision_timeout_ms), "ok")
    take_decision(client, process)
    return client


def take_decision(client, process):
    return expect(client.call("poll_decision", queue=process), "decision")


def decide(client, process, commands, decision=1, **fields):
    """Answers a decision, and returns the reply."""
    return client.call("decide", process=process, decision=decision, commands=commands, **fields)


def having_seen(delivery):
    """Returns the fields for `decide` that answer this delivery, with the right `seen`."""
    return {"decision": delivery["decision"], "seen": delivery["through"]}


def send_signals(client, process, count=BUFFERED, name="s", payload=PAYLOAD):
    """By default they fill the buffer of a process that's held."""
    for _ in range(count):
        expect(client.call("signal", process=process, name=name, input=payload), "ok")


def complete_tasks(client, process, count, result=PAYLOAD):
    for _ in range(count):
        task = expect(client.call("poll_task", queue=process), "task")["task"]
        expect(client.call("complete_task", process=process, task=task, attempt=1, result=result),
               "ok")


def history(client, process, first=1):
    """Returns a process's events from the id `first` on, however many pages they take."""
    events = []
    while first is not None:
        page = expect(client.call("history", process=process, **{"from": first}), "history")
        events += page["events"]
        first = page.get("next")
    return events


def wait_for_timers(client, process):
    wait_until(lambda: client.call("status", process=process)["open_timers"] == 0, 120,
               "the timers didn't fire")


def wait_for_decision_timeout(client, process, seconds):
    wait_until(lambda: client.call("status", process=process)["decision"] == "due", seconds,
               "the decision didn't time out")
