# Reviews

## 2027-01-07, of cf609d0
One bug, and five gaps for the owner to decide on.

### Bug: on a busy server, an attempt that was reported in time is timed out
**Input,** on a fresh server with the default memory. Each process has its own queue and connection.
1. Start 100 processes with a `decision_timeout_ms` of 3600000, and take decision 1 of each.
2. Start `a`, `b` and `c`, and answer decision 1 of each with one task, which is 3:
   - `a`: `"timeout_ms":5000,"max_attempts":1`
   - `b`: `"timeout_ms":5000`
   - `c`: `"heartbeat_timeout_ms":5000,"max_attempts":1`
3. Take the three tasks.
4. 3.9 seconds later, answer all 100 decisions, each with 1,000 `start_task` commands. Don't wait for the replies, which are all `ok`.
5. At 4.0 seconds, a whole second before the deadlines, send `complete_task` with "paid" for `a`, `fail_task` with "stolen card" and `"retry":false` for `b`, and a `heartbeat` for `c`.

**The right answer** is `ok` and `task_completed` for `a`, `ok` and `task_failed` for `b`, and `running` for `c`. Rule 8 in NOTES.md says that an attempt that's reported before its deadline never times out. The ticket that added heartbeats (6d26147) says the same of an attempt whose heartbeats each arrive in time. The server was up throughout, and nothing got `buffer_full` or `unavailable`.

**The program** replied about half a second after the deadlines:
- `a` got `task_ended`, and its history has `task_timed_out`. The result is lost, so a charge that was made is recorded as not made.
- `b` got `stale_attempt`, and the next poll got attempt 2. So a charge is tried again after a final refusal.
- `c` got `task_ended`, and its history has `task_timed_out`, though its worker was alive.

That happened in 3 of 3 runs on four cores, to all four copies of each task. The margin that's lost grows with the load. With two workers each sending such answers in a loop, 12 of 122 results that were sent 20 to 100 ms early were lost. With a burst of 32 answers, all that were 0.25 s early were, and with 300, most that were 3 s early. With no other load, none of 236 was. Rule 11 in NOTES.md adds "and get `running`" to the ticket's words, so as it's written it doesn't rule out `c`.

### For the owner to decide
README.md or NOTES.md gives each of these rules. Each case was seen.
1. **One signal stops an operator's `finish`,** in both of the cases that the ticket is for. A process on a misspelled queue gets `unseen_signals`, and so does one whose workers keep dying. That's the open question in NOTES.md. README.md's way round it has a cost that it doesn't mention: polling a shared queue takes other processes' decisions. With five ahead of the stuck one, all five were left outstanding, and no worker could get them for their `decision_timeout_ms`, here an hour. The way round also leaves a `decided` and no `finish_requested`, so it reads as a worker's finish.
2. **A `finish` request discards a result that's waiting to fit.** "paid" got `buffer_full`, the `finish` got `ok`, and the repeat got `task_ended`. The history says `task_canceled`, just as it does for a task that no worker ever took.
3. **A task can time out without any worker having seen it.** A client sent `poll_task` and closed its connection. The task had `max_attempts` 1, as a payment might, and ended as `task_timed_out`.
4. **A different signal with a used key gets `ok`, and is dropped.** Signals `a` and `b`, both with the key "1", left only `a` in the history. The sender isn't told.
5. **Timers alone can stop every `start`.** At 256 MB, 300 processes with 1,000 timers each made a `start` get `unavailable`. One caller can do that to all the others, for as long as its timers last.

### What else was tried, with no bug found
- Names with NULs, shared prefixes and odd Unicode, through a restart. Malformed, cut, deeply nested and oversized lines, HTTP, repeated fields, and numbers at the ends of their ranges.
- 21 callers sending every kind of request and command at random for 70 seconds, through kills and clean stops. In 2,807 histories, every confirmed signal, result, answer and finish was there once, no timer was early, and no poll that was sent after a finish's `ok` got that process's work.
- Waiting polls whose clients had left, the order of waiters, and a bad line among pipelined requests.
- A second server on the same folder through a link, writes that fail and then recover, and each data file cut, changed or removed. A log that's cut in half after a kill loses what was cut off, and the store logs only that it removed a torn end. Other damage was refused or did no harm.
- A full room at 256 MB and 1 GB, with restarts. A history of 160,000 events, 1 GB of finished histories, 300,000 timers due together (28 s), and 100 full buffers overdue after a kill. On a full, warm server, a roll-over, a `finish` command and a decision's timeout, each with a full buffer.

## 2027-01-07, of 4ea65ef
A second look at the same code, where the first didn't go. Two more bugs, and three more gaps.

### Bug: a process's timers fire in the wrong order, and the earlier one can be lost
**Input,** on a fresh server with the default memory. Each process has its own queue.
1. Start 300 processes, and `ann` and `bob`, with a `decision_timeout_ms` of 3600000. Take decision 1 of each.
2. Choose a time T, 18 seconds away. Answer each of the 300 with 1,000 timers, due at T, T + 1 ms, and so on to T + 999 ms.
3. Half a second before T, answer `ann` and `bob`, each with a timer `remind` of 1000 ms and a timer `give_up` of 5000 ms.
4. Leave `ann` alone. Wait for `bob`'s next decision, and answer with `finish` if it shows that `give_up` has fired.

**The right answer** is that `remind` fires before `give_up`, however late both are. Workers go by the history's order. NOTES.md allows any order only for timers that fall due together, and these are four seconds apart. `remind` was already overdue when `give_up` fell due.

**The program** recorded `give_up` for `ann` as event 5, on time, and `remind` as event 6, about 15 seconds after it was set. `bob`'s worker was shown only `give_up`, and its finish got `ok`. So `bob` was given up on, and his reminder never fired.

That happened in 4 of 4 runs on four cores, and in 2 of 2 with 100 processes, but not with 30. It also happened:
- **After an outage,** with 96,000 other processes that had just one timer each, due while the server was down. `remind` fell due during the outage, and `give_up` 8 seconds later, with the server back up. `give_up` fired first.
- **With just one process,** after writes had failed for a while. It had timers of 2, 3 and 21 seconds, and the data folder was moved away for the first 20 and then put back. They fired in the order 21, 2, 3.

### Bug: once many processes have finished, a full server can't end a decision that has a full buffer
**Input,** with `STET_MEMORY` at 256 MB. It takes about half an hour. A long name is 200 random hex digits.
1. Run 20,000 processes with long names. Answer decision 1 of each with 999 tasks and a `finish`. That leaves 40 million events in 4 GB, and nothing open. Restart the server.
2. Start `a`, and 100 processes with long names, each on a queue of that name, with a `decision_timeout_ms` of 3600000. Take decision 1 of each. Start `t` with a timeout of 10000.
3. Answer each of the 100 with 1,000 tasks that have long names and long queues. 32 are accepted, and then the room is full.
4. For two minutes, have eight connections ask for the `status` of random long names. Have eight more send signals to the first 20 of those processes, each with a long key and an input of 1,000 bytes.
5. Send `a` 256 signals of 16 KiB. Then answer its decision with no commands, once a second.
6. Take decision 1 of `t`, send it 256 such signals, and don't answer.

**The right answer** is that `a`'s answer is accepted within ten tries (rule 12), and that `t` is due again after 10 seconds (rule 7). README.md says that 256 MB is enough, and sets no limit on the histories, which it keeps for good.

**The program** gave no reply to any of 60 tries, though the server was otherwise idle. `t` was still `outstanding` after 130 seconds, with its 256 confirmed signals undelivered. Only a restart was seen to free them. That happened in 2 of 2 runs.

With half as many finished processes, one answer in six failed all of 12 tries. With a quarter as many, or none, every answer was accepted at once. So it was if the room wasn't full, and with 80 million events under names of 36 bytes (1.4 GB).

### For the owner to decide
README.md or NOTES.md allows the first two. Each case was seen.
1. **An outage costs a finished task its result, even with no heartbeats.** The owner's ruling on outages names only a heartbeat's timeout, but `timeout_ms` runs on too, and README.md's advice leaves it out. Two tasks had 2 seconds, and the server was down for 3. Just after it came back, "paid" got `task_ended`, and the history says `task_timed_out`. A `"retry":false` failure got `stale_attempt`, and that task was handed out again. By default, a minute's outage does that to every running attempt.
2. **Idle workers can shut out a report.** At 256 MB, 128 waiting polls took every connection. A worker that connected each second to send "paid" got `unavailable` each time, and its task timed out.
3. **Timers can be set faster than they fire, and nothing slows the callers down.** For 30 seconds, 64 callers each kept starting processes with ten timers of 100 ms. Every request got `ok`, and another process's timer of 100 ms fired 40 seconds late. With 32 callers and 100 timers each, it was 116 seconds. Nothing says how late a timer may be.

### What else was tried, with no bug found
- Data from the builds at 6a1d771, 2947159 and f4a3698, after a kill and after a clean stop, with tasks at each stage and a buffer. It opened unchanged, and its work could be canceled and finished. Going back to an older build is refused.
- The data folder moved, removed or replaced while in use, after which writes get `unavailable`. A restart with an eighth of the memory. In a simulation, the clock set 21 days forward and a day back.
- Every Unicode character in payloads, payloads that look like HTTP, lines of exactly 1 MiB, and 15,000 mutated requests.
- 6,000 requests pipelined behind a poll, six minutes of pipelined polls, and idle or stalled connections. Polls of a queue of 400,000 tasks. Twenty copies of the example worker at once.
- On a fresh server at 256 MB, 100 callers at once who sent the largest lines, read the largest pages, never read their replies, or answered with full buffers.
