#!/usr/bin/env python3
"""Has reports, heartbeats and answers arrive in time at a server that gets to them too late."""
import concurrent.futures
import itertools
import random
import shutil
import signal
import threading
import time

from support.harness import connect, expect, line, reply_on, running, sleep_until, wait_until
from support.steps import FINISH, TASK, decide, history, hold


def take_task(process, **policy):
    client = hold(process)
    expect(decide(client, process, [{**TASK, **policy}]), "ok")
    expect(client.call("poll_task", queue=process), "task")
    return client


def outcome(process):
    events = history(connect(), process, first=4)
    return events[0]["type"] if events else None


def wait_for_timeout(process, seconds):
    ended = wait_until(lambda: outcome(process), seconds, "a silent worker didn't time out")
    assert ended == "task_timed_out"


def check_behind_large_answers(_):
    others = [(hold(name), line("decide", process=name, decision=1, commands=[TASK] * 1000))
              for name in map(str, range(300))]  # A fast machine gets through 100 in time.
    began = time.monotonic()
    a = take_task("a", timeout_ms=5000, max_attempts=1)
    b = take_task("b", timeout_ms=5000)
    c = take_task("c", heartbeat_timeout_ms=5000, max_attempts=1)
    take_task("d", timeout_ms=5000, max_attempts=1)
    e = hold("e", decision_timeout_ms=5000)

    sleep_until(began + 3.9)
    for client, request in others:
        client.socket.sendall(request)
    sleep_until(began + 4)
    a.socket.sendall(line("complete_task", process="a", task=3, attempt=1, result="paid"))
    b.socket.sendall(line("fail_task", process="b", task=3, attempt=1, retry=False))
    c.socket.sendall(line("heartbeat", process="c", task=3, attempt=1))
    e.socket.sendall(line("decide", process="e", decision=1))

    for client, kind in [(a, "ok"), (b, "ok"), (c, "running"), (e, "ok")]:
        expect(reply_on(client), kind)
    assert (outcome("a"), outcome("b")) == ("task_completed", "task_failed")
    expect(b.call("poll_task", queue="b"), "empty")
    wait_for_timeout("d", 20)


def check_every_way_to_wait(server, load):
    """Freezes the server past the deadlines, so that it finds them and the requests all at once."""
    attempt = {"task": 3, "attempt": 1}
    requests = [("complete_task", attempt, "ok"), ("fail_task", attempt, "ok"),
                ("heartbeat", attempt, "running"), ("decide", {"decision": 1}, "ok")]
    expect(decide(hold("long"), "long", [TASK] * 1000), "ok")
    sends = [(hold(name), load(name), None) for name in map(str, range(200))]

    # Each is sent on an old connection and a new one, and as a line that takes many reads.
    names = (f"worker-{number}" for number in itertools.count())
    workers = list(zip(names, itertools.product(requests, [False, True], [0, 60_000])))
    began = time.monotonic()
    for name, ((op, fields, kind), is_new, padding) in workers:
        client = hold(name, decision_timeout_ms=8000) if op == "decide" else take_task(
            name, heartbeat_timeout_ms=8000, max_attempts=1)
        request = b" " * padding + line(op, process=name, **fields)
        sends.append((None if is_new else client, request, kind))
    take_task("silent", timeout_ms=8000, max_attempts=1)
    all_due_at = time.monotonic() + 8

    server.send_signal(signal.SIGSTOP)
    random.shuffle(sends)
    sent = []
    for client, request, kind in sends:
        if client is None or (kind is None and random.random() < 0.5):
            client = connect()
        client.socket.sendall(request)
        sent.append((client, kind))
    assert time.monotonic() < began + 8, "this machine is too slow to send them in time"
    sleep_until(all_due_at + 0.1)
    server.send_signal(signal.SIGCONT)

    for client, kind in sent:
        reply = reply_on(client)
        if kind is not None:
            expect(reply, kind)
    wait_for_timeout("silent", 20)


def check_behind_writes(server):
    check_every_way_to_wait(server, lambda name: line("decide", process=name, decision=1,
                                                      commands=[TASK] * 1000))


def check_behind_reads(server):
    check_every_way_to_wait(server, lambda _: line("history", process="long"))


def check_silent_worker_under_load(_):
    is_over = threading.Event()

    def keep_answering(caller):
        for number in itertools.takewhile(lambda _: not is_over.is_set(), itertools.count()):
            name = f"{caller}-{number}"
            expect(decide(hold(name), name, [TASK] * 999 + [FINISH]), "ok")

    take_task("silent", timeout_ms=2000, max_attempts=1)
    with concurrent.futures.ThreadPoolExecutor(8) as pool:
        callers = pool.map(keep_answering, range(8))
        try:
            wait_for_timeout("silent", 20)
        finally:
            is_over.set()
        list(callers)


def check_silent_worker_beside_unread_replies(_):
    """Neither client reads. One sends its requests at once, and one is always partway through."""
    expect(decide(hold("long"), "long", [TASK] * 400), "ok")
    request = line("history", process="long")
    eager, steady = connect(), connect()
    steady.socket.sendall(request[:5])
    for _ in range(400):
        steady.socket.sendall(request[5:] + request[:5])
        time.sleep(0.005)
    eager.socket.sendall(request * 400)
    take_task("silent", timeout_ms=1000, max_attempts=1)
    wait_for_timeout("silent", 20)
    for client in [eager, steady]:
        for _ in range(400):
            expect(reply_on(client), "history")


for check in [check_behind_writes, check_behind_reads, check_behind_large_answers,
              check_silent_worker_under_load, check_silent_worker_beside_unread_replies]:
    with running() as server:
        check(server)
    shutil.rmtree("data")
