# Reviews

## 2027-01-07, of cf609d0
One bug, and five gaps for the owner to decide on.

### Bug: on a busy server, an attempt that was reported in time is timed out
**Input,** on a fresh server with the default memory. Each process has its own queue and connection.
1. Start 100 processes with a `decision_timeout_ms` of 3600000, and take decision 1 of each.
2. Start `a`, `b` and `c`, and answer decision 1 of each with one task, which is 3:
   - `a`: `"timeout_ms":5000,"max_attempts":1`
   - `b`: `"timeout_ms":5000`
   - `c`: `"heartbeat_timeout_ms":5000,"max_attempts":1`
3. Take the three tasks.
4. 3.9 seconds later, answer all 100 decisions, each with 1,000 `start_task` commands. Don't wait for the replies, which are all `ok`.
5. At 4.0 seconds, a whole second before the deadlines, send `complete_task` with "paid" for `a`, `fail_task` with "stolen card" and `"retry":false` for `b`, and a `heartbeat` for `c`.

**The right answer** is `ok` and `task_completed` for `a`, `ok` and `task_failed` for `b`, and `running` for `c`. Rule 8 in NOTES.md says that an attempt that's reported before its deadline never times out. The ticket that added heartbeats (6d26147) says the same of an attempt whose heartbeats each arrive in time. The server was up throughout, and nothing got `buffer_full` or `unavailable`.

**The program** replied about half a second after the deadlines:
- `a` got `task_ended`, and its history has `task_timed_out`. The result is lost, so a charge that was made is recorded as not made.
- `b` got `stale_attempt`, and the next poll got attempt 2. So a charge is tried again after a final refusal.
- `c` got `task_ended`, and its history has `task_timed_out`, though its worker was alive.

That happened in 3 of 3 runs on four cores, to all four copies of each task. The margin that's lost grows with the load. With two workers each sending such answers in a loop, 12 of 122 results that were sent 20 to 100 ms early were lost. With a burst of 32 answers, all that were 0.25 s early were, and with 300, most that were 3 s early. With no other load, none of 236 was. Rule 11 in NOTES.md adds "and get `running`" to the ticket's words, so as it's written it doesn't rule out `c`.

### For the owner to decide
README.md or NOTES.md gives each of these rules. Each case was seen.
1. **One signal stops an operator's `finish`,** in both of the cases that the ticket is for. A process on a misspelled queue gets `unseen_signals`, and so does one whose workers keep dying. That's the open question in NOTES.md. README.md's way round it has a cost that it doesn't mention: polling a shared queue takes other processes' decisions. With five ahead of the stuck one, all five were left outstanding, and no worker could get them for their `decision_timeout_ms`, here an hour. The way round also leaves a `decided` and no `finish_requested`, so it reads as a worker's finish.
2. **A `finish` request discards a result that's waiting to fit.** "paid" got `buffer_full`, the `finish` got `ok`, and the repeat got `task_ended`. The history says `task_canceled`, just as it does for a task that no worker ever took.
3. **A task can time out without any worker having seen it.** A client sent `poll_task` and closed its connection. The task had `max_attempts` 1, as a payment might, and ended as `task_timed_out`.
4. **A different signal with a used key gets `ok`, and is dropped.** Signals `a` and `b`, both with the key "1", left only `a` in the history. The sender isn't told.
5. **Timers alone can stop every `start`.** At 256 MB, 300 processes with 1,000 timers each made a `start` get `unavailable`. One caller can do that to all the others, for as long as its timers last.

### What else was tried, with no bug found
- Names with NULs, shared prefixes and odd Unicode, through a restart. Malformed, cut, deeply nested and oversized lines, HTTP, repeated fields, and numbers at the ends of their ranges.
- 21 callers sending every kind of request and command at random for 70 seconds, through kills and clean stops. In 2,807 histories, every confirmed signal, result, answer and finish was there once, no timer was early, and no poll that was sent after a finish's `ok` got that process's work.
- Waiting polls whose clients had left, the order of waiters, and a bad line among pipelined requests.
- A second server on the same folder through a link, writes that fail and then recover, and each data file cut, changed or removed. A log that's cut in half after a kill loses what was cut off, and the store logs only that it removed a torn end. Other damage was refused or did no harm.
- A full room at 256 MB and 1 GB, with restarts. A history of 160,000 events, 1 GB of finished histories, 300,000 timers due together (28 s), and 100 full buffers overdue after a kill. On a full, warm server, a roll-over, a `finish` command and a decision's timeout, each with a full buffer.
