#!/usr/bin/env python3
"""onboarding.py PORT: runs one customer's onboarding, playing the client and both kinds of worker.

The workers remember nothing between requests, so any copy of them could take the next step.
"""
import json
import socket
import sys
import uuid

QUEUE = "onboarding"
OUTCOMES = ("task_completed", "task_failed", "task_timed_out")


class Server:
    def __init__(self, port):
        self.socket = socket.create_connection(("127.0.0.1", port))
        self.lines = self.socket.makefile("rb")

    def call(self, op, **fields):
        self.socket.sendall(json.dumps({"op": op, **fields}).encode() + b"\n")
        return json.loads(self.lines.readline())

    def events_of(self, delivery):
        """Returns the whole of a delivery's run, which may take several pages."""
        page, events = delivery, list(delivery["events"])
        while "next" in page:
            page = self.call("history", process=delivery["process"],
                             through=delivery["through"], **{"from": page["next"]})
            events += page["events"]
        return events


def next_commands(events):
    """Replays a run's events, and returns the commands for the steps that are now ready."""
    customer = events[0]["input"]
    happened = {(event["type"], event.get("name")) for event in events}

    def has_ended(task):
        return any((outcome, task) in happened for outcome in OUTCOMES)

    def start_once(task):
        if ("task_scheduled", task) in happened:
            return []
        return [{"type": "start_task", "name": task, "input": customer}]

    if not has_ended("create_account"):
        return start_once("create_account")
    if ("task_completed", "create_account") not in happened:
        return [{"type": "finish", "result": f"couldn't create an account for {customer}"}]
    if ("signal", "email_confirmed") in happened:
        return [{"type": "finish", "result": f"{customer} is on board"}]
    if ("timer_fired", "reminder") in happened:
        return start_once("send_reminder")
    if ("timer_set", "reminder") not in happened:
        return [{"type": "set_timer", "name": "reminder", "delay_ms": 500}]
    return []


def make_decision(server):
    delivery = server.call("poll_decision", queue=QUEUE, wait_ms=100)
    if delivery["type"] == "decision":
        events = server.events_of(delivery)
        # If this is refused, the process is delivered again, so the reply needs no handling.
        server.call("decide", process=delivery["process"], decision=delivery["decision"],
                    seen=events[-1]["id"], commands=next_commands(events))


def do_task(server):
    task = server.call("poll_task", queue=QUEUE)
    if task["type"] != "task":
        return
    print(f"{task['name']} for {task['input']}")
    server.call("complete_task", process=task["process"], task=task["task"],
                attempt=task["attempt"])
    if task["name"] == "send_reminder":  # This customer needed only one.
        server.call("signal", process=task["process"], name="email_confirmed")


def main():
    server = Server(int(sys.argv[1]))
    process = f"onboarding-{uuid.uuid4()}"
    server.call("start", process=process, queue=QUEUE, input="Ann")
    while (status := server.call("status", process=process))["type"] == "open":
        make_decision(server)
        do_task(server)
    print(status["result"])


if __name__ == "__main__":
    main()
