# Replayable workflow histories
This server keeps track of processes that last for weeks, such as a customer's onboarding, which is far longer than any one worker stays up. It stores an ordered history of each process's tasks, results, timers and outside signals. Whenever something new happens, it delivers that history to one of your workers. The worker replays it, and answers with commands to start tasks, set timers or finish. That step is called a decision. Workers need no memory of their own, so they can come and go.

## Running it
Build the server, and start it. It keeps its histories in the folder `data`, for good.

    stet build
    tmp/main --listen 127.0.0.1:7233 --data data

In another terminal, run a whole onboarding:

    python3 examples/onboarding.py 7233

The script starts a process for Ann, and then plays its workers. They create her account, wait for a timer, and send her a reminder. She confirms her address with a signal, and the process finishes. It prints:

    create_account for Ann
    send_reminder for Ann
    Ann is on board

There's no sign-in and no TLS, and anyone who can connect may send any request. So listen only where you trust everyone. By default the server may use all of the machine's memory. If you limit it with `STET_MEMORY`, which is in bytes, allow at least 256 MB, and more for many GB of histories (see [Memory](#memory)).

## Writing a worker
A worker is any program that connects over TCP and sends lines of JSON, which [the protocol](#the-protocol) describes. examples/onboarding.py is a short one to start from, though it doesn't send anything again or send heartbeats.

**To make decisions,** send `poll_decision`, replay the events, and answer with `decide`.
- Read every page. If the delivery has `next`, ask for `history` from there, `through` the delivery's last event, until a reply has no `next`.
- Set `seen` to the id of the last event that you really read, and don't copy `through`. The server takes your word for it.
- Expect a `task_completed` for a task that you canceled, and a `timer_fired` for a timer, since a cancel can come too late. Go by its id, since a newer timer may have the same name.
- When a history grows long, answer with `roll_over`, and pass whatever the fresh run needs to know as its `input`.
- Give a long task a `heartbeat_timeout_ms`, so that a dead worker is noticed without waiting out `timeout_ms`.

**To do tasks,** send `poll_task`, do the work, and report with `complete_task` or `fail_task`.
- Make each task safe to repeat, since it may run more than once.
- If a report gets `buffer_full`, send it again within 10 seconds, and keep doing so until it fits. Once a second leaves time for a slow reply or a restart.
- Send heartbeats several times as often as `heartbeat_timeout_ms`, and not on a connection where a poll is waiting. If one's reply is slow, send the next on another connection. Each reply says whether the task has been asked to cancel.

**After `unavailable` or no reply,** send the request again. No write is done twice, except a signal that has no `key`. A repeat may get an error that says it's too late, such as `already_started` or `task_ended`.
- While the server is down, keep sending a report or a heartbeat about once a second. You have 10 seconds once it's back.
- If an answer gets no reply from a full server, send it again each second. It's accepted within ten tries, and recorded once.

## The protocol
A request is one line of JSON, and so is its reply. A write is answered once it's on disk. Here `>` marks what's sent:

    > {"op":"start","process":"ann","input":"ann@example.com"}
    {"type":"ok"}
    > {"op":"poll_decision"}
    {"type":"decision","process":"ann","decision":1,"run":1,"through":1,"events":[{"type":"started","id":1,"at":"…","run":1,"input":"ann@example.com"}]}
    > {"op":"decide","process":"ann","decision":1,"seen":1,"commands":[{"type":"start_task","name":"welcome"}]}
    {"type":"ok"}
    > {"op":"poll_task"}
    {"type":"task","process":"ann","task":3,"attempt":1,"name":"welcome","input":""}
    > {"op":"complete_task","process":"ann","task":3,"attempt":1,"result":"sent"}
    {"type":"ok"}
    > {"op":"status","process":"ann"}
    {"type":"open","run":1,"last_event":4,"decision":"due","open_tasks":0,"open_timers":0}

A field with `=` has that default, and one with `?` may be left out. An `input`, a `result` or a `reason` is any text, and is empty by default.

| `op` | Fields | Reply's `type` |
|-|-|-|
| `start` | `process`, `input`, `queue="default"`, `decision_timeout_ms=30000` | `ok` |
| `signal` | `process`, `name`, `input`, `key?` | `ok` |
| `finish` | `process`, `reason`, `result` | `ok` |
| `status` | `process` | `open`, or `finished` with the `result` |
| `history` | `process`, `from=1`, `through?` | `history` |
| `poll_decision` | `queue="default"`, `wait_ms=0` | `decision` or `empty` |
| `decide` | `process`, `decision`, `seen?`, `commands=[]` | `ok` |
| `poll_task` | `queue="default"`, `wait_ms=0` | `task` or `empty` |
| `heartbeat` | `process`, `task`, `attempt` | `running`, with `cancel_requested` |
| `complete_task` | `process`, `task`, `attempt`, `result` | `ok` |
| `fail_task` | `process`, `task`, `attempt`, `reason`, `retry=true` | `ok` |

### Decisions
A `decision` has the events of the process's current run. If they don't fit in one reply, it has `next`, as a `history` reply can too. That's the id of the first event that was left out.

In the answer, `seen` is the id of the last event that the worker replayed, and has to equal `through`. It may be left out only if the delivery had no `next`.

Events that arrive during a decision are buffered. An accepted answer records `decided`, then an event for each command, and then the buffer. So each `decided` comes right after the last event that its worker saw. If the answer doesn't come within `decision_timeout_ms`, the buffer is recorded and the history is delivered again. Until then no other worker gets the process, even if its own has died.

| Command's `type` | Fields | Records |
|-|-|-|
| `start_task` | `name`, `input`, `queue?` (the process's), `timeout_ms=60000`, `heartbeat_timeout_ms?`, `max_attempts=3`, `retry_delay_ms=1000` | `task_scheduled`, and later one outcome |
| `cancel_task` | `task` | `cancel_requested`. If no attempt is running, `task_canceled` follows the buffer |
| `set_timer` | `name`, `delay_ms` | `timer_set`, and later `timer_fired` |
| `cancel_timer` | `timer` | `timer_canceled` |
| `finish` | `result` | The buffer, `task_canceled` for each open task, and `finished`. Open timers are dropped |
| `roll_over` | `input` | `rolled_over`, and the fresh run's `started`. The buffer, open tasks and timers carry over |

`finish` or `roll_over` can only be the last command. The server never rolls over by itself, and unseen signals don't stop a roll-over.

Every event has a `type`, the time `at` which it was recorded, and an `id`, which counts from 1 through all of a process's runs. The id of a `task_scheduled` or a `timer_set` is also that task's or timer's. Each later event about it gives that id as `task` or `timer`, along with its `name`.

### Timers
A process's timers are recorded in the order that they fell due, however late they are, and across decisions, roll-overs and restarts. Those that are due in the same millisecond may go in any order, and so may different processes'.

A timer is never early, but **timers can be late without limit when they're set faster than they can fire.** Nothing slows down the callers who set them, and every process's timers wait.

### Tasks
An attempt that fails is retried after `retry_delay_ms`, and one that times out at once, until there have been `max_attempts`. Only the task's outcome is recorded:

- `task_completed`, for the first `result` from any attempt, even one that had timed out
- `task_failed`, with the `reason`, if the last attempt fails, or one fails with `"retry":false`
- `task_timed_out`, if the last attempt times out
- `task_canceled`, if it's canceled while no attempt is running, or its process finishes first

A report that doesn't fit in the buffer gets `buffer_full`. Each such refusal moves the running attempt's deadline to 10 seconds later, unless it's already later than that. If the worker goes quiet, the attempt times out then. An attempt that has already failed or timed out gets no more time.

### Heartbeats
If a task has a `heartbeat_timeout_ms`, an attempt also times out once that long has passed since it was taken, or last sent a `heartbeat`.

A heartbeat that can't be saved gains no time. So if the server is up and its writes fail for longer than `heartbeat_timeout_ms`, attempts time out though their workers are alive.

    > {"op":"poll_decision"}
    {"type":"decision","process":"ann","decision":2,"run":1,"through":4,"events":[…]}
    > {"op":"decide","process":"ann","decision":2,"seen":4,"commands":[{"type":"start_task","name":"import","timeout_ms":3600000,"heartbeat_timeout_ms":30000},{"type":"set_timer","name":"remind","delay_ms":86400000}]}
    {"type":"ok"}
    > {"op":"poll_task"}
    {"type":"task","process":"ann","task":6,"attempt":1,"name":"import","input":""}
    > {"op":"heartbeat","process":"ann","task":6,"attempt":1}
    {"type":"running","cancel_requested":false}

Heartbeats never carry an attempt past its `timeout_ms`, and the 10 seconds after a `buffer_full` or a restart outrank both timeouts. Without `heartbeat_timeout_ms`, a heartbeat moves no deadline, but still tells of a cancel. It records no event, and never gets `buffer_full`. An attempt that's no longer running gets the error that `fail_task` would, such as `stale_attempt` or `task_ended`.

### Deadlines on a busy server
**A report, a heartbeat or an answer that arrives before its deadline counts,** however long the server takes to get to it. Before the server times a worker out, it carries out every request that had arrived by the deadline. So a silent worker times out later on a busy server, but it does time out.

That doesn't cover a request that's sent behind an unanswered one on the same connection, or a line that's only partly sent.

### After a restart
An attempt that was running when the server stopped doesn't time out, by either timeout, in the first 10 seconds after the server is listening again. Until then it's running like any other, and after that its deadline applies as usual. Timers, retries, decisions' timeouts and newly taken attempts don't wait.

### Canceling
A cancel names a task or a timer by its id, which may come from an earlier run, or from earlier in the same answer. Here Ann withdraws. The task's worker learns of that from its next heartbeat, and stops:

    > {"op":"signal","process":"ann","name":"withdrew"}
    {"type":"ok"}
    > {"op":"poll_decision"}
    {"type":"decision","process":"ann","decision":3,"run":1,"through":8,"events":[…]}
    > {"op":"decide","process":"ann","decision":3,"seen":8,"commands":[{"type":"cancel_task","task":6},{"type":"cancel_timer","timer":7}]}
    {"type":"ok"}
    > {"op":"heartbeat","process":"ann","task":6,"attempt":1}
    {"type":"running","cancel_requested":true}
    > {"op":"fail_task","process":"ann","task":6,"attempt":1,"reason":"stopped"}
    {"type":"ok"}

A canceled timer never fires, and stops counting toward the limit at once. A canceled task is never handed out again, but stays open, and counts toward the limit, until its outcome. That makes a decision due, while `timer_canceled` and `cancel_requested` don't.

- If no attempt is running, the outcome is `task_canceled`. Those are recorded in the commands' order, after the buffer and before a finish's own. After a roll-over they go to the fresh run.
- A running attempt may already have done the work, so it carries on as the task's last, and ends in `task_completed`, `task_failed` or `task_timed_out`. A finish still cancels it.

**A cancel can come too late, and its answer still gets `ok`.** Canceling what has already ended, fired or been asked to cancel does nothing and records nothing. That includes an outcome or a `timer_fired` that was buffered during the decision, which is recorded as usual.

### Finishing a process by name
The `finish` request needs no worker. So an operator can end a process that was started on a misspelled queue, or whose history crashes its workers:

    > {"op":"start","process":"bob","queue":"typo"}
    {"type":"ok"}
    > {"op":"finish","process":"bob","reason":"wrong queue","result":"void"}
    {"type":"ok"}
    > {"op":"history","process":"bob","from":2}
    {"type":"history","events":[{"type":"finish_requested","id":2,"at":"…","reason":"wrong queue"},{"type":"finished","id":3,"at":"…","result":"void"}]}

It records any buffer, then `finish_requested`, `task_canceled` for each open task in order of id, and `finished`. It records no `decided`. Open timers are dropped, and a decision that's due isn't delivered. One that's outstanding is taken back, and its worker's answer gets `finished`. The request never gets `buffer_full`, and the process's room is free at once. A process that has already finished gets `finished`, and keeps its result.

**Even an operator can't finish a process that has an unseen signal,** which is one that's buffered, or has no `decided` after it. The request then gets `unseen_signals`, and changes nothing. Send it again once a worker has decided. If none can, stand in for one: poll the process's queue until it's delivered, read its signals, and answer with the `finish` command. That way has two costs:
- **On a shared queue, it stalls other processes.** A poll can't choose its process, so you first take the decision of each one that's ahead in line. No worker gets those until their `decision_timeout_ms` is up, and you can't hand them back. Don't answer them with no commands, since that marks their news as decided on. So only do this on a queue that the process has to itself, or if the others can wait that long.
- **It records no `finish_requested`,** and so no reason. The history has a `decided`, and reads as a worker's finish.

### Errors and limits
An error is `{"type":"error","error":"…","message":"…"}`. Only `unavailable` and an answer's `unseen_signals` may have changed anything, except that `buffer_full` can put off an attempt's deadline.

| `error` | Meaning |
|-|-|
| `bad_request` | The line isn't a request, or a value is out of range. The connection is then closed |
| `unknown_process`, `unknown_task`, `unknown_timer` | There's no such process, task, attempt or timer. If a cancel named it, the whole answer is refused, and the decision is still outstanding |
| `already_started`, `finished`, `task_ended` | The name has been used, the process is over, or the task has its outcome. No name can be used twice |
| `stale_decision`, `stale_attempt` | That decision isn't outstanding, or that attempt has already failed or timed out |
| `unread_events` | An answer's `seen` isn't the delivery's `through`, or is left out though the delivery had `next`. The decision is still outstanding, with the same deadline. Replay every page, and answer again |
| `unseen_signals` | A `finish` command was refused, along with the others, and the history is delivered again, with the signals. Or a `finish` request was refused, and nothing changed |
| `buffer_full` | A signal found 1,000 events in the buffer, or a payload would take it past 4 MiB. The buffer empties when the decision ends, so send a signal again after that |
| `too_many_tasks`, `too_many_timers` | The process would have over 1,000 open. The decision is still outstanding |
| `unavailable` | There's no room for more open work, the disk or memory is full or failing, or there are too many connections |

A name or a key has 1 to 200 bytes, a payload up to 16 KiB, a line up to 1 MiB, and a decision up to 1,000 commands. A poll may wait for a minute, and a delay or a timeout may be 3,650 days. A connection that's idle for five minutes is closed. There may be one connection for each 2 MB of memory, and a waiting poll holds one.

### Memory
Open processes, tasks and timers are kept in memory as well as on disk. They have room of half the memory less 80 MB, or an eighth of it if that's more. With names of 20 bytes, each counts as about 250 bytes. A `start` is refused once a third of that room is taken, so that the processes already open can go on: about 70,000 of them at 256 MB. A decision whose tasks and timers wouldn't fit in the rest is refused, and is still outstanding. Polls, signals, heartbeats, reports, cancels and finishes need none of that room.

A full server still ends a decision that has a full buffer, whether by its answer, its timeout or a `finish` request. Its log may say that a task was stopped for memory, after which it makes that change again, in the quarter of the memory that's closed to requests.

**Histories take some memory too,** for the store's index of its files. That's about 7 MB for each GB in the data folder if processes have names of 200 bytes, and several times less with names of 36. With the longest names and a full room, 256 MB is enough for about 6 GB. Allow 64 MB more for each further GB, since much of any extra goes to the room and the caches. A server that has outgrown its memory refuses writes, and can't end decisions either, until it's restarted with more.

## What's proved, and what's only tested
The compiler proves some rules for every input, starting from an empty store. The sentences marked † are also checked at run time, before each change is saved. Three limits apply to all of the proofs:
- They assume that the store library works as documented. They also rely on checks at run time that each new row's key is unused, and that a row is there when the code expects it. If one of those fails, its change saves nothing.
- They're about the moment when the server carries a request out, and not when it arrives. A request that they accept can still get `unavailable` or no reply, if the disk or memory fails.
- They don't show that anything ever happens, and a server that refused everything would keep most of them. So it's only tested that valid requests are accepted, with the defaults and limits above, that errors come in the right order, and that commands are carried out, with the timeouts that they give. Reading requests and writing replies is only tested too, including `status` and the input that a task's worker is given.

### A history never changes, and replays as its workers saw it
**Proved:** A recorded event is never changed or removed.† An open process's event ids have no gaps. A delivery runs from the latest `started` through the last event, and has those events in order. If it leaves some out, `next` is the first of those, and the same goes for each `history` page that asks for the rest, with that `through`. An answer is accepted only if its `seen` is the delivery's `through`, or it has no `seen` and the delivery had no `next`. Each `decided` comes right after the last event that was delivered.

**Only tested:** Confirmed writes survive a crash. Each event has the right time, fields and JSON, though the fields of `signal` and `timer_fired` are proved. A `history` with no `through` is right. The server fills in a missing `seen` only when the same connection was just sent that decision's whole run. Nothing at all checks that a worker has really read the events that its `seen` covers.

### One worker at a time decides
**Proved:** A process isn't delivered while it has a decision outstanding, and its history doesn't grow during one.† Its decision number goes up by one at each delivery, and changes at no other time.† Only an answer with the outstanding decision's number is accepted.

**Only tested:** A decision that's lost is delivered again.

### Whatever happens is shown to a worker
**Proved:** An accepted signal is recorded or buffered once, as it was sent, unless its key is already on record, in which case it changes nothing. A signal's key is never forgotten.† No decision ends with events left in the buffer.† Each keeps its place until the decision ends, however it ends, and is then recorded once, unchanged and in order of arrival. An open process is never idle while it has a start, a signal, a task's outcome or a fired timer that no decision has followed. The first decision to follow one was made on a delivery that included it, even across a roll-over. When a poll's turn comes, it gets one of its queue's processes if any is due, or one of its tasks if any is ready.

**Only tested:** A poll gets its turn when there's work, whether or not it waits, and queues keep their order.

### A process finishes only when its signals have been seen
**Proved:** A process never finishes while a signal is buffered, or with a task or a timer still open.† Each of a finished process's signals was in a delivery whose answer was accepted. A process closes only by recording `finished`, and its history then never grows.

An answer gets `unseen_signals` only if it's a finish, and only when a signal is buffered. That refusal, like a decision's timeout, records nothing but the buffer. A `finish` request is refused exactly when its process isn't open or has an unseen signal, and then changes nothing. Otherwise the process has finished, and no later change opens it again, or gives it a task or a timer.

**Only tested:** A `finish` request records the events that the protocol gives, in that order.

### Each task gets exactly one outcome
**Proved:** A task has no outcome while it's open, and exactly one once it isn't, whether in the history or in the buffer. A poll never gets a task that's running or waiting for a retry, and each new attempt has the next number.

**Only tested:** A result that got `ok` is its task's outcome. Tasks are retried, in time and never early, and a failure with `"retry":false` isn't.

### A worker that's on time isn't timed out
**Proved:** A new attempt's deadline is the sooner of its two timeouts, and no heartbeat, report or cancel brings it closer. A heartbeat is accepted exactly when its attempt is running, and records nothing. It moves the deadline to `heartbeat_timeout_ms` from now, or to the end of `timeout_ms` if that's sooner, unless the deadline is already later or the task has no `heartbeat_timeout_ms`. A report from a running attempt either ends that attempt or leaves its deadline at least 10 seconds away, even if it gets `buffer_full`.

When its turn to time out comes, a decision or a running attempt does so exactly if requests have been carried out through its deadline. But an attempt that was taken before the server began listening stays running, and records nothing, until they've been carried out through the first 10 seconds.

**Only tested:** The server finds those two times correctly, which are when it began listening, and how far it has carried requests out. For a connection that's still waiting to be accepted, that relies on how the runtime takes turns, and on Linux's count of the connection's age. Timeouts come in time, and never early. A report that gets `buffer_full` gains no more than its 10 seconds, and changes nothing else.

### Timers fire once, in order and never early
**Proved:** Only an open timer fires, and never early, or while an earlier one of its process is open. Its `timer_fired` is recorded or buffered once, and it's never open again.

**Only tested:** A timer that's due fires in time.

### A cancel is final
**Proved:** When an answer is accepted, no timer that it cancels is open, or ever is again. Each task that it cancels has ended, or is running and marked as asked to cancel, which its heartbeats are told. Once a task has ended or been asked to cancel, it begins no attempt, and that's never undone.

**Only tested:** A cancel records the events that the protocol gives, in that order.

### A full server carries on with the work that it has
**Proved:** The check for room never lets open work grow past its room, and never refuses a change that takes no more room.

**Only tested:** Requests go through that check, and room is counted correctly. Polls, signals, heartbeats, reports, cancels and finishes need none. A full server has enough memory left to record the fullest buffer, where the tests allow an answer ten tries, and a `finish` request one.

## Running the tests
    stet test                          # the tests in src/, after each edit
    stet prove --thorough              # the proofs
    stet test --thorough --scripts     # every test in src/, with more faults, and the scripts in test/

A change has to pass the last two, which take a few minutes each. The tests in src/ compare the server with a plain model, read every field of every kind of event, and simulate crashes, disk faults and races. The scripts in test/ need Python 3. They run the built server at its limits, under load and through kills.

The scripts in slow/ take too long for that, so run them by hand, one at a time, when you've changed timers or how memory is used:

    stet build
    export PROGRAM=$PWD/tmp/main PORT=7233
    slow/timer_order.py    # a minute: timers that fall due behind 300,000 others
    slow/warm.py           # a few minutes: the fullest buffer, on a full server with full caches
    slow/history.py        # half an hour: the same, beside 4 GB of histories in a temporary folder

## How it's built
These modules are in src/, and a module's tests are in the .tests file of the same name.
- **main**, **talk** and **protocol** start the server, handle a connection, and declare the messages. **values** has the ranges of their fields, and **refusal** the errors. **lobby** keeps polls waiting in line.
- **changes** saves what a request does, and finds the memory to record a buffer.
- **deadlines** runs what falls due. Before a timeout, it asks **inbox** to wait for the requests that have arrived, and passes on the span of time that's then been **served**.
- **clients** starts and signals processes, **decisions** delivers them and carries out answers, and **finishing** finishes them, for a worker or an operator. **work** schedules and cancels tasks, **attempts** hands them out and times them out, and **reports** takes heartbeats, results and failures. **timers** sets and fires timers, and **queries** only reads. Nothing in these waits.
- **state** has the stored tables and the rules for every change. **process**, **task** and **events** are its rows, and **room** limits the memory that they take.
- **outcomes**, **buffering**, **replay**, **news** and **canceling** define the rules that are only proved, in the terms of **state_terms**.

src/scene.tests has the helpers that run the real server on a simulated network, disk and clock, and src/model.tests has the plain model. test/support/ has the helpers for the scripts in both test/ and slow/. NOTES.md lists the rules that a change has to keep.
