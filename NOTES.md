# Notes

## Open questions
SPEC.md is silent on these. Each says what the server does today.

- **What becomes of a task that's still open when its process finishes?** It gets the outcome `task_canceled`, so that it too has exactly one. Refusing to finish would trap a process whose task no worker ever takes.
- **Do unseen signals also stop a roll-over?** No. They go to the fresh run, and so do open tasks and timers. A process with a steady stream of signals is the one that most needs to roll over.
- **Does a late result count, from an attempt that has timed out?** Yes, if the task has no outcome yet, since the work was done. A late failure doesn't.
- **Can a finished process's name be used again?** No, so a repeated `start` never runs a process twice. Nothing removes an old history.
- **How much open work should a server take?** What fits in a share of its memory (README.md has the sizes). All callers share that, and if long timers fill it, no new task starts until some fire or `STET_MEMORY` is raised. The alternative is to keep open work on disk, which needs no limit, but is slower and can't be rolled back without a backup.
- **Can anyone but a worker end a process?** No. If the worker that holds it dies, it waits out its `decision_timeout_ms`, however long that is. The alternative is a request that cancels a process, or takes its decision back.
- **Who may connect?** Anyone who can reach the address. There's no sign-in and no TLS.

## Rules that must always hold
1. Only one worker at a time holds a process's decision, and only that worker's commands count.
2. What a history has recorded never changes.
3. Replaying a history shows each decision exactly the events that its worker saw.
4. A process never finishes with a signal that it hasn't seen.
5. Each task gets exactly one recorded outcome, however many attempts report back.
6. Nothing that the server has confirmed is lost, even in a crash.
7. Whatever happens to an open process is delivered to a worker, even if other workers die holding it.
8. An attempt that's reported before its deadline, and again within 10 seconds of each `buffer_full`, never times out.
9. No answer is accepted unless its whole run fitted in the delivery, or its worker says that it replayed through the delivery's last event.

## Other rules
- A queue hands out what has waited longest, to the worker that has waited longest. Ties within a millisecond go by the process's name, and then the task's id.
- Decisions and tasks wait in separate lines, even if their queues have the same name.
- A decision that times out, or is refused for unseen signals, leaves no event, and its process goes to the back of the queue. It's delivered again without limit.
- An answer gets `unknown_process`, `finished` or `stale_decision` before `unread_events`, and that before `unseen_signals` or a limit on tasks, timers or room.
- An answer or a report that's past its deadline still counts if the server hasn't yet acted on that deadline.
- A task's timeout starts when a worker takes it. Until then it waits indefinitely.
- The 10 seconds after a `buffer_full` count from when the server refuses the report, and not from when its reply arrives. A report that gets `unavailable` or no reply may have gained no time.
- A task whose report is still being refused is open, so a finish cancels it.
- A poll whose reply is lost has still used up an attempt, so a task can time out without any worker having seen it.
- A poll that has to wait gets no reply if its client has closed its sending side.
- A signal that repeats a key gets `ok` and is dropped, whatever its name and input, even in a later run or after the finish.
- A task that's started in the decision that finishes its process is canceled before any worker gets it.
- A buffered task outcome or timer doesn't stop a finish. It's recorded, and no decision sees it.
- Deadlines and event times follow the machine's clock, and time passes while the server is down. Timers that fall due together may fire in any order, and just after a restart a new signal may be recorded before a timer that's overdue.
