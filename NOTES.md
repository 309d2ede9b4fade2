# Notes

## Open questions
- **Should histories be stored under shorter keys, so that rule 12 holds for more of them?** The ticket asks for it however much is stored, but the store itself keeps about 7 MB in memory for each GB of history under 200-byte names. So at 256 MB the rule holds to about 6 GB. Past that, the server refuses writes until `STET_MEMORY` is raised, and at 14 GB it did so with nothing open, so no smaller room would cure it. Short keys would move the limit a long way, though not remove it, and would mean converting every stored event.

## Rules that must always hold
1. Only one worker at a time holds a process's decision, and only that worker's commands count.
2. What a history has recorded never changes.
3. Replaying a history shows each decision exactly the events that its worker saw.
4. A process never finishes with a signal that it hasn't seen, even at an operator's `finish` request.
5. Each task gets exactly one recorded outcome, however many attempts report back, and a worker is shown it unless the process finishes first.
6. Nothing that the server has confirmed is lost, even in a crash.
7. Whatever happens to an open process is delivered to a worker, even if other workers die holding it.
8. An attempt that's reported before its deadline, and again within 10 seconds of each `buffer_full`, never times out.
9. No answer is accepted unless its whole run fitted in the delivery, or its worker says that it replayed through the delivery's last event.
10. Once a cancel is accepted, no new attempt at that task is handed out, and a timer that hadn't yet fired never does.
11. An attempt whose heartbeats each arrive in time doesn't time out before its `timeout_ms`.
12. A full server ends every decision that's answered or overdue, however much history it holds, so long as the store's own index of that fits (see the open question). The largest answer may get no reply, but it's accepted within ten tries, a second apart, and recorded once.
13. Once a `finish` request gets `ok`, no decision or task of that process is handed out, and none of its timers fires, even after a crash.
14. After a `finish` request, each task still has exactly one outcome, and a result that got `ok` is that outcome.
15. A timer never fires while an earlier one of its process is still open.
16. A report, a heartbeat or an answer that arrives before its deadline counts, however busy the server is, unless it's behind an unanswered request on its own connection. A silent worker still times out under any load.
17. An attempt that was running when the server stopped doesn't time out in the first 10 seconds after it's listening again.

## Other rules
- A task that's still open when its process finishes gets the outcome `task_canceled`, even if its report is being refused with `buffer_full`.
- Unseen signals don't stop a roll-over. They go to the fresh run, and so do open tasks and timers.
- A late result counts, from an attempt that has timed out, if the task has no outcome yet. A late failure doesn't.
- A finished process's name can't be used again, and nothing removes an old history.
- Open work stays in memory, and the server takes only what fits in a share of it (README.md has the sizes). All callers share that, and if long timers fill it, no new task starts until some fire or are canceled, or `STET_MEMORY` is raised.
- A worker's answer or a `finish` request can end a process, and anyone who can connect may send either. If the worker that holds a process dies, no other gets it until its `decision_timeout_ms` is up, however long that is.
- A signal is unseen until an answer to a delivery that included it has been accepted. So one that a worker is still deciding on stops a `finish` request too.
- A poll that was served just before a `finish` request may get its reply just after that request's `ok`. Its worker then gets `finished` or `task_ended`.
- Anyone who can reach the address may connect. There's no sign-in and no TLS.
- A queue hands out what has waited longest, to the worker that has waited longest. Ties within a millisecond go by the process's name, and then the task's id.
- Decisions and tasks wait in separate lines, even if their queues have the same name.
- A decision that times out, or is refused for unseen signals, leaves no event, and its process goes to the back of the queue. It's delivered again without limit.
- An answer gets `unknown_process`, `finished` or `stale_decision` before `unread_events`, and that before `unseen_signals`. Next comes the first command that has an unknown id or passes the limit on tasks or timers, and last the limit on room.
- A canceled task counts toward its process's limit until its outcome, so it makes no place for a `start_task` in the same answer. A canceled timer makes one at once.
- A cancel treats an attempt as running, and a timer as not yet fired, until the server has acted on its deadline.
- An answer, a report or a heartbeat that's past its deadline still counts if the server hasn't yet acted on that deadline.
- A server that's shutting down times nothing out. One that's overloaded keeps new connections waiting, and doesn't turn them away while it has a place for them.
- A task's timeout starts when a worker takes it. Until then it waits indefinitely.
- The 10 seconds after a `buffer_full` count from when the server refuses the report, and not from when its reply arrives. A heartbeat's time counts in the same way. A report or a heartbeat that gets `unavailable` or no reply may have gained no time.
- A poll whose reply is lost has still used up an attempt, so a task can time out without any worker having seen it.
- A poll that has to wait gets no reply if its client has closed its sending side.
- A signal that repeats a key gets `ok` and is dropped, whatever its name and input, even in a later run or after the finish.
- A task that's started in the decision that finishes its process is canceled before any worker gets it.
- A buffered task outcome or timer doesn't stop a finish. It's recorded, and no decision sees it.
- While the server is up and its writes fail, as on a full disk, that counts against both of a task's timeouts. A heartbeat that can't be saved gains no time, so a longer failure times out attempts whose workers are alive.
- Each restart gives the running attempts another 10 seconds, even one whose deadline had passed before the server stopped. They're told from new attempts by when they were taken, so one may miss out if the clock is set back during the outage.
- Deadlines and event times follow the machine's clock, and time passes while the server is down. A new signal or a task's outcome may be recorded before a timer that's overdue.
