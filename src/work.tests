import json
import tasks
import server/scenarios { wait }
import ./clients
import ./decisions
import ./scene { cancel_task, cancel_timer, decide, events_from, history_of_p, next_decision }
import ./scene { next_task, ok, send, start_long_task, start_p_with, start_task }
import ./scene { status_of_p, with_server }

with scenarios

test "a task goes to a worker on its queue, and its result goes to the next decision" {
  with_server(() => {
    start_p_with([`{"type":"start_task","name":"mail","queue":"post","input":"Ann"}`])
    expect next_task() == "empty"
    expect send(`{"op":"poll_task","queue":"post"}`)
      == `{"type":"task","process":"p","task":3,"attempt":1,"name":"mail","input":"Ann"}`
    expect send(`{"op":"poll_task","queue":"post"}`) == `{"type":"empty"}`
    expect next_decision() == "empty"

    expect send(`{"op":"complete_task","process":"p","task":3,"attempt":1,"result":"sent"}`) == ok
    expect send(scene.poll_decision).contains(`"task":3,"name":"mail","attempt":1,"result":"sent"`)
  })
}

test "a queue hands out the oldest task, and a tie goes by process and then by id" {
  now = Moment.epoch()
  var state = State {}
  arrivals: List<(Name, Moment)> = [("b", now + 1ms), ("a", now + 1ms), ("c", now)]
  for (process, at) in arrivals {
    clients.start(edit state, protocol.Start { process }, at)
    for _ in 0..2 {
      schedule(edit state, process, protocol.StartTask { name: "t" }, at)
    }
  }

  for key in [("c", 2), ("c", 3), ("a", 2), ("a", 3), ("b", 2), ("b", 3)] {
    ((process, id), _) = assign_next(edit state, "default", now + 1s) else panic("one is left")
    expect (process[..], id) == key
  }
}

test "a task that's started by a finishing decision is canceled, and no worker gets it" {
  with_server(() => {
    start_p_with([start_task("a"), scene.finish])
    expect next_task() == "empty"
    expect history_of_p().ends_with("3 task_scheduled a, 4 task_canceled a, 5 finished")
  })
}

test "a report has to name an attempt that was handed out" {
  with_server(() => {
    expect scene.complete(3, 1) == "unknown_task"
    start_p_with([start_task("a")])
    expect scene.complete(3, 1) == "unknown_task"

    expect next_task() == "task 3 attempt 1"
    for (task, attempt) in [(2, 1), (4, 1), (3, 0), (3, 2)] {
      expect scene.complete(task, attempt) == "unknown_task"
    }

    expect scene.complete(3, 1) == "ok"
    expect scene.complete(3, 1) == "task_ended"
  })
}

test "at a finish, a buffered outcome is kept, and the tasks that have none are canceled" {
  with_server(() => {
    start_p_with([start_task("done"), start_task("running"), start_task("waiting")])
    expect next_task() == "task 3 attempt 1"
    expect next_task() == "task 4 attempt 1"
    expect scene.signal("stop") == "ok"
    expect next_decision().ends_with("6 signal stop")
    expect scene.complete(3, 1) == "ok"
    expect scene.complete(3, 1) == "task_ended"

    expect decide(2, [scene.finish]) == "ok"
    expect scene.complete(4, 1) == "task_ended"
    expect next_task() == "empty"
    expect history_of_p().ends_with(
      "7 decided, 8 task_completed done, 9 task_canceled running, 10 task_canceled waiting, 11 finished"
    )
  })
}

test "a refused finish starts none of its decision's tasks" {
  with_server(() => {
    scene.start_p()
    expect next_decision() == "p #1: 1 started"
    expect scene.signal("wait") == "ok"
    expect decide(1, [start_task("a"), scene.finish]) == "unseen_signals"
    expect history_of_p() == "1 started, 2 signal wait"
  })
}

test "a process may have 1,000 open tasks, and no more" {
  with_server(() => {
    task = start_task("a")
    start_p_with(List.filled(1_000, task[..]))
    expect scene.signal("more") == "ok"
    expect next_decision().ends_with("1003 signal more")
    expect decide(2, [task]) == "too_many_tasks"

    expect next_task() == "task 3 attempt 1"
    expect scene.complete(3, 1) == "ok"
    expect decide(2, [task]) == "ok"
  })
}

test "a payload that doesn't fit in the buffer is refused until the decision ends" {
  now = Moment.epoch()
  large: values.Payload = "x".repeat(values.max_payload_size)
  var state = State {}
  clients.start(edit state, protocol.Start { process: "p" }, now)
  schedule(edit state, "p", protocol.StartTask { name: "a", max_attempts: 1 }, now)
  _ = assign_next(edit state, "default", now)
  _ = decisions.deliver_next(edit state, "default", now)

  signal = protocol.Signal { process: "p", name: "s", input: large }
  for _ in 0..256 { clients.signal(edit state, signal, now) }

  result = protocol.CompleteTask { process: "p", task: 2, attempt: 1, result: "x" }
  failure = protocol.FailTask { process: "p", task: 2, attempt: 1, reason: "x" }
  expect clients.signal(edit state, signal, now) fails :buffer_full
  expect complete(edit state, result, now) == :buffer_full
  expect fail_attempt(edit state, failure, now) == :buffer_full

  decisions.withdraw(edit state, "p", now)
  _ = decisions.deliver_next(edit state, "default", now)
  expect complete(edit state, result, now) == :accepted
}

// ## Attempts

const tried_twice = `{"type":"start_task","name":"a","timeout_ms":5000,"max_attempts":2}`

// Leaves the first attempt timed out, and the second one running.
fn start_two_attempts() {
  start_p_with([tried_twice])
  expect next_task() == "task 3 attempt 1"
  wait(4s)
  expect next_task() == "empty"
  wait(2s)
  expect next_task() == "task 3 attempt 2"
}

test "a failed attempt is retried after a delay, and only the last failure is recorded" {
  with_server(() => {
    start_p_with([tried_twice])
    expect next_task() == "task 3 attempt 1"
    expect scene.report_failure(3, 1) == "ok"
    expect scene.report_failure(3, 1) == "stale_attempt"
    expect next_task() == "empty"
    expect next_decision() == "empty"

    wait(1100ms)
    expect next_task() == "task 3 attempt 2"
    expect scene.report_failure(3, 2) == "ok"
    expect next_decision() == "p #2: 1 started, 2 decided, 3 task_scheduled a, 4 task_failed a"
  })
}

test "a failed attempt rests for its own task's delay" {
  with_server(() => {
    delay = each(300ms, 7_500ms)
    task = json.object().put("type", "start_task").put("name", "a")
    start_p_with([task.put("retry_delay_ms", delay.ms()).finish()])
    expect next_task() == "task 3 attempt 1"
    for attempt in 1..=2 {
      expect scene.report_failure(3, attempt) == "ok"
      expect scene.time_until_work("poll_task") == delay
    }
  })
}

test "by default a task gets three attempts of a minute, and rests a second after a failure" {
  with_server(() => {
    start_p_with([start_task("a")])
    wait(2m)  // Its timeout doesn't start until a worker takes it.
    expect next_task() == "task 3 attempt 1"
    expect scene.time_until_work("poll_task") == 1m
    expect scene.report_failure(3, 2) == "ok"
    expect scene.time_until_work("poll_task") == 1s
    expect scene.report_failure(3, 3) == "ok"
    expect history_of_p() == "1 started, 2 decided, 3 task_scheduled a, 4 task_failed a"
  })
}

test "a worker can say that a failure isn't worth retrying" {
  with_server(() => {
    start_p_with([tried_twice])
    expect next_task() == "task 3 attempt 1"
    request = `{"op":"fail_task","process":"p","task":3,"attempt":1,"reason":"no","retry":false}`
    expect send(request) == ok
    expect send(scene.poll_decision).contains(`"task":3,"name":"a","attempt":1,"reason":"no"`)
  })
}

test "a task whose last attempt times out keeps that outcome" {
  with_server(() => {
    start_two_attempts()
    wait(6s)
    expect scene.complete(3, each(1, 2)) == "task_ended"
    expect next_task() == "empty"
    expect history_of_p() == "1 started, 2 decided, 3 task_scheduled a, 4 task_timed_out a"
  })
}

test "a late failure doesn't count, but a late result does" {
  with_server(() => {
    start_two_attempts()
    expect scene.report_failure(3, 1) == "stale_attempt"
    expect scene.complete(3, 1) == "ok"
    expect scene.complete(3, 2) == "task_ended"
    wait(1m)
    expect history_of_p() == "1 started, 2 decided, 3 task_scheduled a, 4 task_completed a"
  })
}

test "when several attempts report at once, the one that's accepted is the one that's recorded" {
  with_server(() => {
    start_two_attempts()
    reports = [("complete_task", 1), ("complete_task", 2), ("fail_task", 2)]
    statuses = simulate(only: [], () => tasks.map(reports, ((op, attempt)) => {
      scene.status(scene.send_on("{op}-{attempt}", scene.report_request(op, 3, attempt)))
    }))

    expect statuses.sorted() == ["ok", "task_ended", "task_ended"]

    outcome = if statuses[2] == "ok" { "task_failed" } else { "task_completed" }
    attempt = if statuses[0] == "ok" { 1 } else { 2 }
    recorded = send(`{"op":"history","process":"p","from":4}`)
    expect scene.outline(recorded) == "4 {outcome} a"
    expect recorded.contains("\"attempt\":{attempt}")
  })
}

// ## Reports that don't fit in the buffer

const paid = `{"op":"complete_task","process":"p","task":3,"attempt":1,"result":"paid"}`

const stolen_card =
  `{"op":"fail_task","process":"p","task":3,"attempt":1,"reason":"stolen card","retry":false}`

// Leaves decision 2 outstanding with a full buffer, and tasks 3 and 4 on their first attempts.
fn take_tasks_with_full_buffer(timeout: Duration = 2s, max_attempts: Int = 3) {
  task = json.object()
    .put("type", "start_task")
    .put("name", "a")
    .put("timeout_ms", timeout.ms())
    .put("max_attempts", max_attempts)
    .finish()

  expect send(`{"op":"start","process":"p","decision_timeout_ms":600000}`) == ok
  expect next_decision() == "p #1: 1 started"
  expect decide(1, [task, task]) == "ok"
  expect scene.signal("go") == "ok"
  expect next_decision().ends_with("5 signal go")
  scene.send_large_signals(256)
  for id in [3, 4] { expect next_task() == "task {id} attempt 1" }
}

fn is_refused(report: Str) -> Bool { scene.status(send(report)) == "buffer_full" }

fn events_after_buffer() -> Text { send(`{"op":"history","process":"p","from":263}`) }

test "a result that's sent again until it fits is recorded, while a quiet attempt times out" {
  with_server(() => {
    take_tasks_with_full_buffer(max_attempts: 1)
    for _ in 0..4 {
      expect is_refused(paid)
      wait(1s)
    }

    expect decide(2) == "ok"
    expect send(paid) == ok
    recorded = events_after_buffer()
    expect scene.outline(recorded) == "263 task_timed_out a, 264 task_completed a"
    expect recorded.contains(`"task":4,"name":"a","attempt":1}`)
    expect recorded.contains(`"task":3,"name":"a","attempt":1,"result":"paid"`)
  })
}

test "a final failure that's sent again until it fits isn't retried" {
  with_server(() => {
    take_tasks_with_full_buffer()
    for _ in 0..4 {
      expect is_refused(stolen_card)
      wait(1s)
    }

    expect next_task() == "task 4 attempt 2"
    expect next_task() == "empty"
    expect decide(2) == "ok"
    expect send(stolen_card) == ok
    recorded = events_after_buffer()
    expect scene.outline(recorded) == "263 task_failed a"
    expect recorded.contains(`"task":3,"name":"a","attempt":1,"reason":"stolen card"`)
  })
}

test "a refusal gives an attempt ten seconds, or what it had if that's more, even across a crash" {
  (timeout, time_left) = each((2s, 10s), (1m, 1m))
  with_server(() => {
    take_tasks_with_full_buffer(timeout)
    expect scene.complete(4, 1) == "ok"  // An empty result always fits.
    expect is_refused(paid)
    refused_at = Clock.now()

    if each(true, false) { scenarios.kill() } else { scenarios.power_loss() }
    scenarios.start([])
    scene.reconnect()
    wait(refused_at + time_left - 1s - Clock.now())
    expect next_task() == "empty"
    wait(2s)
    expect next_task() == "task 3 attempt 2"
  })
}

test "a refused result from an attempt that has timed out gives the next one no more time" {
  with_server(() => {
    take_tasks_with_full_buffer()
    expect scene.complete(4, 1) == "ok"
    wait(2s)
    expect next_task() == "task 3 attempt 2"
    expect is_refused(paid)
    wait(3s)
    expect next_task() == "task 3 attempt 3"
  })
}

// The new deadline is still on its way to the disk when the old one falls due.
test "attempts that are refused together, just before their deadlines, don't time out" {
  with_server(() => {
    take_tasks_with_full_buffer()
    wait(1s)
    scenarios.set_disk_fault(:slow(2s))
    reports = [stolen_card, paid.replace(`"task":3`, `"task":4`)]
    statuses = simulate(only: [], () => {
      tasks.map_index(2, i => scene.status(scene.send_on("worker-{i}", reports[i])))
    })

    expect statuses == ["buffer_full", "buffer_full"]
    scenarios.set_disk_fault(:ok)
    wait(4s)
    expect next_task() == "empty"
    expect decide(2) == "ok"
    for report in reports { expect send(report) == ok }

    expect scene.outline(events_after_buffer()) == "263 task_failed a, 264 task_completed a"
  })
}

// ## Canceling

test "a task that's canceled before a roll-over ends in the fresh run, and is never handed out" {
  with_server(() => {
    scene.hold_charge_and_remind()
    commands = [cancel_task(3), cancel_timer(4), cancel_task(3), `{"type":"roll_over"}`]
    expect decide(2, commands) == "ok"
    scene.crash()
    wait(6s)
    expect events_from(6)
      == "6 decided, 7 cancel_requested charge, 8 timer_canceled remind, 9 rolled_over, "
        + "10 started, 11 task_canceled charge"
    expect next_task() == "empty"
    expect next_decision() == "p #3: 10 started, 11 task_canceled charge"
  })
}

test "a running attempt carries on after a cancel, as its task's last" {
  stopped = `{"op":"fail_task","process":"p","task":3,"attempt":1,"reason":"stopped"}`
  (report, outcome, fields) = each(
    (paid, "task_completed", `"attempt":1,"result":"paid"}`),
    (stopped, "task_failed", `"attempt":1,"reason":"stopped"}`),
    ("", "task_timed_out", `"attempt":1}`),
  )
  with_server(() => {
    scene.hold_charge_and_remind()
    expect next_task() == "task 3 attempt 1"
    beat = scene.report_request("heartbeat", 3, 1)
    expect send(beat) == `{"type":"running","cancel_requested":false}`
    expect decide(2, [cancel_task(3), cancel_timer(4)]) == "ok"
    expect status_of_p() == "event 8, idle, 1 tasks, 0 timers"
    expect send(beat) == `{"type":"running","cancel_requested":true}`
    scene.crash()
    expect send(beat) == `{"type":"running","cancel_requested":true}`

    if not report.is_empty() { expect send(report) == ok }
    wait(61s)
    expect next_task() == "empty"
    expect events_from(9) == "9 {outcome} charge"
    expect send(scene.poll_decision).contains(fields)
  })
}

test "a second cancel of a running task records nothing, and a finish still ends it" {
  with_server(() => {
    scene.hold_charge_and_remind()
    expect next_task() == "task 3 attempt 1"
    expect decide(2, [cancel_task(3), cancel_task(3)]) == "ok"
    expect scene.signal("again") == "ok"
    expect next_decision().ends_with("6 decided, 7 cancel_requested charge, 8 signal again")
    expect decide(3, [cancel_task(3), scene.finish]) == "ok"
    expect events_from(9) == "9 decided, 10 task_canceled charge, 11 finished"
  })
}

test "a cancel is too late for an outcome or a fired timer that's still buffered" {
  with_server(() => {
    scene.hold_charge_and_remind()
    expect next_task() == "task 3 attempt 1"
    expect scene.complete(3, 1) == "ok"
    wait(6s)
    expect decide(2, [cancel_task(3), cancel_timer(4)]) == "ok"
    expect events_from(6) == "6 decided, 7 task_completed charge, 8 timer_fired remind"
  })
}

test "a cancel has to name a task, which may be one that its own answer has started" {
  with_server(() => {
    scene.hold_charge_and_remind()
    expect decide(2, [cancel_timer(4), cancel_task(4)]) == "unknown_task"
    expect decide(2, [cancel_timer(3)]) == "unknown_timer"
    expect decide(2, [cancel_task(3), cancel_task(8), start_task("b")]) == "unknown_task"
    expect status_of_p() == "event 5, outstanding, 1 tasks, 1 timers"

    expect decide(2, [start_task("b"), cancel_task(7)]) == "ok"
    expect events_from(6)
      == "6 decided, 7 task_scheduled b, 8 cancel_requested b, 9 task_canceled b"
    expect send(scene.poll_decision).count(`"task":7,`) == 2
    expect next_task() == "task 3 attempt 1"
  })
}

test "a task that's waiting for a retry is canceled after the buffer, and takes no late result" {
  with_server(() => {
    scene.hold_charge_and_remind()
    expect next_task() == "task 3 attempt 1"
    expect scene.report_failure(3, 1) == "ok"
    expect scene.signal("late") == "ok"
    expect decide(2, [cancel_task(3)]) == "ok"
    expect events_from(6)
      == "6 decided, 7 cancel_requested charge, 8 signal late, 9 task_canceled charge"

    wait(2s)
    expect next_task() == "empty"
    expect scene.complete(3, 1) == "task_ended"
  })
}

test "canceled tasks end in the commands' order, before those that a finish cancels" {
  with_server(() => {
    started = ["a", "b", "c"].map(name => start_task(name))
    commands = started + [cancel_task(5), cancel_task(4), cancel_task(5), copy scene.finish]
    start_p_with(commands.map(command => command[..]))
    expect events_from(8) == "8 task_canceled c, 9 task_canceled b, 10 task_canceled a, 11 finished"
  })
}

test "unseen signals come before an unknown id, and a refused finish cancels nothing" {
  with_server(() => {
    scene.hold_charge_and_remind()
    expect scene.signal("wait") == "ok"
    commands = [cancel_task(3), cancel_timer(4), cancel_task(1), cancel_timer(1), scene.finish]
    expect decide(2, commands) == "unseen_signals"
    expect status_of_p() == "event 6, due, 1 tasks, 1 timers"
    expect next_task() == "task 3 attempt 1"
  })
}

test "a canceled task counts toward the limit until its outcome" {
  with_server(() => {
    task = start_task("a")
    start_p_with(List.filled(1_000, task[..]))
    expect scene.signal("more") == "ok"
    expect next_decision().ends_with("1003 signal more")
    expect decide(2, [task, cancel_task(2)]) == "too_many_tasks"
    expect decide(2, [cancel_task(2), task]) == "unknown_task"
    expect decide(2, [cancel_task(3), task]) == "too_many_tasks"

    expect decide(2, [cancel_task(3)]) == "ok"
    expect next_decision().ends_with("1006 task_canceled a")
    expect decide(3, [task]) == "ok"
  })
}

// ## Heartbeats

test "a silent attempt times out early, and heartbeats carry one as far as its timeout" {
  with_server(() => {
    start_p_with([start_long_task(5s, 2s)])
    expect next_task() == "task 3 attempt 1"
    expect scene.time_until_work("poll_task") == 2s
    taken_at = Clock.now()
    expect scene.heartbeat(3, 1) == "stale_attempt"

    for second in 1..=4 {
      wait(taken_at + 1s * second - Clock.now())
      expect scene.heartbeat(3, 2) == "running"
    }

    expect status_of_p() == "event 3, idle, 1 tasks, 0 timers"
    delivered = send(`{"op":"poll_decision","wait_ms":60000}`)
    expect 4_950ms < Clock.now() - taken_at < 5_050ms
    expect scene.outline(delivered).ends_with("3 task_scheduled long, 4 task_timed_out long")
    expect delivered.contains(`"attempt":2`)
    expect scene.heartbeat(3, 2) == "task_ended"
  })
}

test "a heartbeat moves no deadline unless its task has a shorter timeout for heartbeats" {
  task = each(copy tried_twice, start_long_task(5s, scenarios.day * 3_650))
  with_server(() => {
    start_p_with([task])
    expect next_task() == "task 3 attempt 1"
    wait(4s)
    expect scene.heartbeat(3, 1) == "running"
    wait(1100ms)
    expect next_task() == "task 3 attempt 2"
  })
}

test "a heartbeat that isn't from a running attempt gets the error that a failure would" {
  with_server(() => {
    expect scene.heartbeat(3, 1) == "unknown_task"
    start_p_with([start_long_task(1m, 5s)])
    expect scene.heartbeat(3, 1) == "unknown_task"

    expect next_task() == "task 3 attempt 1"
    for (task, attempt) in [(2, 1), (4, 1), (3, 0), (3, 2)] {
      expect scene.heartbeat(task, attempt) == "unknown_task"
    }

    expect scene.report_failure(3, 1) == "ok"
    expect scene.heartbeat(3, 1) == "stale_attempt"
    expect scene.complete(3, 1) == "ok"
    expect scene.heartbeat(3, 1) == "task_ended"
  })
}

test "a heartbeat's time survives a crash" {
  with_server(() => {
    start_p_with([start_long_task(1h, 20s)])
    expect next_task() == "task 3 attempt 1"
    wait(15s)
    expect scene.heartbeat(3, 1) == "running"
    heard_at = Clock.now()

    scene.crash()
    wait(heard_at + 19s - Clock.now())
    expect next_task() == "empty"
    wait(2s)
    expect next_task() == "task 3 attempt 2"
  })
}

test "the ten seconds after a refusal outrank both timeouts, and a heartbeat keeps them" {
  timeout = each(1m, 3s)
  with_server(() => {
    expect send(`{"op":"start","process":"p","decision_timeout_ms":600000}`) == ok
    expect next_decision() == "p #1: 1 started"
    expect decide(1, [start_long_task(timeout, 2s)]) == "ok"
    expect scene.signal("go") == "ok"
    expect next_decision().ends_with("4 signal go")
    scene.send_large_signals(256)
    expect next_task() == "task 3 attempt 1"

    expect is_refused(paid)
    wait(1s)
    expect scene.heartbeat(3, 1) == "running"
    wait(8s)
    expect next_task() == "empty"
    wait(2s)
    expect next_task() == "task 3 attempt 2"
  })
}

test "a late heartbeat counts until the server has acted on the deadline" {
  now = Moment.epoch()
  var state = State {}
  clients.start(edit state, protocol.Start { process: "p" }, now)
  schedule(edit state, "p", protocol.StartTask { name: "a", heartbeat_timeout_ms: 2_000 }, now)
  _ = assign_next(edit state, "default", now)
  _ = heartbeat(edit state, protocol.Heartbeat { process: "p", task: 2, attempt: 1 }, now + 3s)
  expect open_task(state, ("p", 2)).stage == :running(now + 5s)
}

// The new deadlines are still on their way to the disk when the old ones fall due.
test "attempts that send heartbeats together, just before their deadlines, don't time out" {
  with_server(() => {
    task = start_long_task(1m, 10s)
    start_p_with([task, task])
    for id in [3, 4] { expect next_task() == "task {id} attempt 1" }

    wait(9s)
    scenarios.set_disk_fault(:slow(2s))
    statuses = simulate(only: [], () => tasks.map([3, 4], id => {
      scene.status(scene.send_on("worker-{id}", scene.report_request("heartbeat", id, 1)))
    }))

    expect statuses == ["running", "running"]
    scenarios.set_disk_fault(:ok)
    expect next_task() == "empty"
    for id in [3, 4] { expect scene.heartbeat(id, 1) == "running" }
  })
}
