# Notes

## Rules that must always hold
1. Only one worker at a time holds a process's decision, and only that worker's commands count.
2. What a history has recorded never changes.
3. Replaying a history shows each decision exactly the events that its worker saw. So no answer is accepted unless its whole run fitted in the delivery, or its worker says that it replayed through the delivery's last event.
4. A process never finishes with a signal that it hasn't seen, even at an operator's `finish` request.
5. Each task gets exactly one recorded outcome, however many attempts report back and however its process finishes. A result that got `ok` is that outcome, and a worker is shown it unless the process finishes first.
6. Nothing that the server has confirmed is lost, even in a crash.
7. Whatever happens to an open process is delivered to a worker, even if other workers die holding it.
8. A worker that's on time is never timed out, however busy the server is, and a silent one times out under any load. An answer, a report or a heartbeat is on time if it arrives before its deadline, and isn't behind an unanswered request on its own connection. Heartbeats that are each on time carry an attempt to its `timeout_ms`, and a report that gets `buffer_full` has 10 seconds to arrive again, each time.
9. An attempt that was running when the server stopped doesn't time out in the first 10 seconds after it's listening again.
10. Cancels and `finish` requests are final, even after a crash. Once a cancel is accepted, no new attempt at that task is handed out, and a timer that hadn't yet fired never does. Once a `finish` request gets `ok`, that goes for all of its process's tasks and timers, and no decision of it is handed out.
11. A timer never fires while an earlier one of its process is still open.
12. A full server ends every decision that's answered or overdue, however much history it holds, so long as the store's own index of that fits (README.md says how much memory to allow). The largest answer may get no reply, but it's accepted within ten tries, a second apart, and recorded once.

## Other rules
Queues
- A queue hands out what has waited longest, to the worker that has waited longest. Ties within a millisecond go by the process's name, and then the task's id.
- Decisions and tasks wait in separate lines, even if their queues have the same name.
- A decision that times out, or is refused for unseen signals, leaves no event, and its process goes to the back of the queue. It's delivered again without limit.
- A poll that has to wait gets no reply if its client has closed its sending side.
- A poll whose reply is lost has still used up an attempt, so a task can time out without any worker having seen it.

Signals, answers and finishes
- A signal that repeats a key gets `ok` and is dropped, whatever its name and input, even if the buffer is full, in a later run or after the finish.
- An answer gets `unknown_process`, `finished` or `stale_decision` before `unread_events`, and that before `unseen_signals`. Next comes the first command that has an unknown id or passes the limit on tasks or timers, and last the limit on room.
- A buffered task outcome or timer doesn't stop a finish. It's recorded, and no decision sees it.
- A finish cancels even a task whose report is being refused with `buffer_full`. One that the finishing answer itself starts is canceled before any worker gets it.
- A poll that was served just before a `finish` request may get its reply just after that request's `ok`. Its worker then gets `finished` or `task_ended`.

Time
- Deadlines and event times follow the machine's clock, and time passes while the server is down or its writes fail. A new signal or a task's outcome may be recorded before a timer that's overdue.
- A task's timeout starts when a worker takes it. Until then it waits indefinitely.
- A deadline has no effect until the server acts on it. Until then a late answer, report or heartbeat still counts, and a cancel treats the attempt as running, or the timer as not yet fired. A server that's shutting down times nothing out.
- The 10 seconds after a `buffer_full` count from when the server refuses the report, and not from when its reply arrives. A heartbeat's time counts in the same way. A report or a heartbeat that gets `unavailable` or no reply may have gained no time.
- Each restart gives the running attempts another 10 seconds, even one whose deadline had passed before the server stopped. They're told from new attempts by when they were taken, so one may miss out if the clock is set back during the outage.

Load
- All callers share the room for open work. If long timers fill it, no new task starts until some fire or are canceled, or `STET_MEMORY` is raised.
- An overloaded server keeps new connections waiting, and doesn't turn them away while it has a place for them.
