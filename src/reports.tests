import tasks
import server/scenarios { wait }
import ./attempts
import ./clients
import ./decisions
import ./scene { decide, next_decision, next_task, ok, send, start_p_with, start_task }
import ./scene { status_of_p, with_server }
import ./values

with scenarios

test "a report has to name an attempt that was handed out" {
  with_server(() => {
    expect scene.complete(3, 1) == "unknown_task"
    start_p_with([start_task("a")])
    expect scene.complete(3, 1) == "unknown_task"

    expect next_task() == "task 3 attempt 1"
    for (task, attempt) in [(2, 1), (4, 1), (3, 0), (3, 2)] {
      expect scene.complete(task, attempt) == "unknown_task"
    }

    expect scene.complete(3, 1) == "ok"
    expect scene.complete(3, 1) == "task_ended"
  })
}

// ## Reports that don't fit in the buffer

test "a payload that doesn't fit in the buffer is refused until the decision ends" {
  now = Moment.epoch()
  large: values.Payload = "x".repeat(values.max_payload_size)
  var state = State {}
  clients.start(edit state, protocol.Start { process: "p" }, now)
  work.schedule(edit state, "p", protocol.StartTask { name: "a", max_attempts: 1 }, now)
  _ = attempts.assign_next(edit state, "default", now)
  _ = decisions.deliver_next(edit state, "default", now)

  signal = protocol.Signal { process: "p", name: "s", input: large }
  for _ in 0..256 { clients.signal(edit state, signal, now) }

  result = protocol.CompleteTask { process: "p", task: 2, attempt: 1, result: "x" }
  failure = protocol.FailTask { process: "p", task: 2, attempt: 1, reason: "x" }
  expect clients.signal(edit state, signal, now) fails :buffer_full
  expect complete(edit state, result, now) == :buffer_full
  expect fail_attempt(edit state, failure, now) == :buffer_full

  decisions.withdraw(edit state, "p", now)
  _ = decisions.deliver_next(edit state, "default", now)
  expect complete(edit state, result, now) == :accepted
}

const paid = `{"op":"complete_task","process":"p","task":3,"attempt":1,"result":"paid"}`

const stolen_card =
  `{"op":"fail_task","process":"p","task":3,"attempt":1,"reason":"stolen card","retry":false}`

// Leaves decision 2 outstanding with a full buffer, and tasks 3 and 4 on their first attempts.
fn take_tasks_with_full_buffer(timeout: Duration = 2s, max_attempts: Int = 3) {
  task = start_task("a", timeout: timeout, max_attempts: max_attempts)
  expect send(`{"op":"start","process":"p","decision_timeout_ms":600000}`) == ok
  expect next_decision() == "p #1: 1 started"
  expect decide(1, [task, task]) == "ok"
  expect scene.signal("go") == "ok"
  expect next_decision().ends_with("5 signal go")
  scene.send_large_signals(256)
  for id in [3, 4] { expect next_task() == "task {id} attempt 1" }
}

fn is_refused(report: Str) -> Bool { scene.kind_of(send(report)) == "buffer_full" }

fn events_after_buffer() -> Text { send(`{"op":"history","process":"p","from":263}`) }

test "a result that's sent again until it fits is recorded, while a quiet attempt times out" {
  with_server(() => {
    take_tasks_with_full_buffer(max_attempts: 1)
    for _ in 0..4 {
      expect is_refused(paid)
      wait(1s)
    }

    expect decide(2) == "ok"
    expect send(paid) == ok
    recorded = events_after_buffer()
    expect scene.outline(recorded) == "263 task_timed_out a, 264 task_completed a"
    expect recorded.contains(`"task":4,"name":"a","attempt":1}`)
    expect recorded.contains(`"task":3,"name":"a","attempt":1,"result":"paid"`)
  })
}

test "a final failure that's sent again until it fits isn't retried" {
  with_server(() => {
    take_tasks_with_full_buffer()
    for _ in 0..4 {
      expect is_refused(stolen_card)
      wait(1s)
    }

    expect next_task() == "task 4 attempt 2"
    expect next_task() == "empty"
    expect decide(2) == "ok"
    expect send(stolen_card) == ok
    recorded = events_after_buffer()
    expect scene.outline(recorded) == "263 task_failed a"
    expect recorded.contains(`"task":3,"name":"a","attempt":1,"reason":"stolen card"`)
  })
}

test "a refusal gives an attempt ten seconds, or what it had if that's more, even across a crash" {
  (timeout, time_left) = each((2s, 10s), (1m, 1m))
  with_server(() => {
    take_tasks_with_full_buffer(timeout)
    expect scene.complete(4, 1) == "ok"  // An empty result always fits.
    expect is_refused(paid)
    refused_at = Clock.now()

    scene.restart(each(scene.crashes))
    wait(refused_at + time_left - 1s - Clock.now())
    expect next_task() == "empty"
    wait(2s)
    expect next_task() == "task 3 attempt 2"
  })
}

test "a refused result from an attempt that has timed out gives the next one no more time" {
  with_server(() => {
    take_tasks_with_full_buffer()
    expect scene.complete(4, 1) == "ok"
    wait(2s)
    expect next_task() == "task 3 attempt 2"
    expect is_refused(paid)
    wait(3s)
    expect next_task() == "task 3 attempt 3"
  })
}

// The new deadline is still on its way to the disk when the old one falls due.
test "attempts that are refused together, just before their deadlines, don't time out" {
  with_server(() => {
    take_tasks_with_full_buffer()
    wait(1s)
    scenarios.set_disk_fault(:slow(2s))
    reports = [stolen_card, paid.replace(`"task":3`, `"task":4`)]
    kinds = simulate(only: [], () => {
      tasks.map_index(2, i => scene.kind_of(scene.send_on("worker-{i}", reports[i])))
    })

    expect kinds == ["buffer_full", "buffer_full"]
    scenarios.set_disk_fault(:ok)
    wait(4s)
    expect next_task() == "empty"
    expect decide(2) == "ok"
    for report in reports { expect send(report) == ok }

    expect scene.outline(events_after_buffer()) == "263 task_failed a, 264 task_completed a"
  })
}

// ## Heartbeats

test "a silent attempt times out early, and heartbeats carry one as far as its timeout" {
  with_server(() => {
    start_p_with([start_task("long", timeout: 5s, heartbeat_timeout: 2s, max_attempts: 2)])
    expect next_task() == "task 3 attempt 1"
    expect scene.time_until_work("poll_task") == 2s
    taken_at = Clock.now()
    expect scene.heartbeat(3, 1) == "stale_attempt"

    for second in 1..=4 {
      wait(taken_at + 1s * second - Clock.now())
      expect scene.heartbeat(3, 2) == "running"
    }

    expect status_of_p() == "event 3, idle, 1 tasks, 0 timers"
    delivered = send(`{"op":"poll_decision","wait_ms":60000}`)
    expect 4_950ms < Clock.now() - taken_at < 5_050ms
    expect scene.outline(delivered).ends_with("3 task_scheduled long, 4 task_timed_out long")
    expect delivered.contains(`"attempt":2`)
    expect scene.heartbeat(3, 2) == "task_ended"
  })
}

test "a heartbeat moves no deadline unless its task has a shorter timeout for heartbeats" {
  heartbeat_timeout: Duration? = each(none, some(scenarios.day * 3_650))
  task = start_task("a", timeout: 5s, heartbeat_timeout: heartbeat_timeout, max_attempts: 2)
  with_server(() => {
    start_p_with([task])
    expect next_task() == "task 3 attempt 1"
    wait(4s)
    expect scene.heartbeat(3, 1) == "running"
    wait(1100ms)
    expect next_task() == "task 3 attempt 2"
  })
}

test "a heartbeat that isn't from a running attempt gets the error that a failure would" {
  with_server(() => {
    expect scene.heartbeat(3, 1) == "unknown_task"
    start_p_with([start_task("long", timeout: 1m, heartbeat_timeout: 5s, max_attempts: 2)])
    expect scene.heartbeat(3, 1) == "unknown_task"

    expect next_task() == "task 3 attempt 1"
    for (task, attempt) in [(2, 1), (4, 1), (3, 0), (3, 2)] {
      expect scene.heartbeat(task, attempt) == "unknown_task"
    }

    expect scene.report_failure(3, 1) == "ok"
    expect scene.heartbeat(3, 1) == "stale_attempt"
    expect scene.complete(3, 1) == "ok"
    expect scene.heartbeat(3, 1) == "task_ended"
  })
}

test "a heartbeat's time survives a crash" {
  with_server(() => {
    start_p_with([start_task("long", timeout: 1h, heartbeat_timeout: 20s, max_attempts: 2)])
    expect next_task() == "task 3 attempt 1"
    wait(15s)
    expect scene.heartbeat(3, 1) == "running"
    heard_at = Clock.now()

    scene.restart(each(scene.crashes))
    wait(heard_at + 19s - Clock.now())
    expect next_task() == "empty"
    wait(2s)
    expect next_task() == "task 3 attempt 2"
  })
}

test "the ten seconds after a refusal outrank both timeouts, and a heartbeat keeps them" {
  timeout = each(1m, 3s)
  with_server(() => {
    expect send(`{"op":"start","process":"p","decision_timeout_ms":600000}`) == ok
    expect next_decision() == "p #1: 1 started"
    expect decide(1, [start_task("long", timeout: timeout, heartbeat_timeout: 2s, max_attempts: 2)])
      == "ok"
    expect scene.signal("go") == "ok"
    expect next_decision().ends_with("4 signal go")
    scene.send_large_signals(256)
    expect next_task() == "task 3 attempt 1"

    expect is_refused(paid)
    wait(1s)
    expect scene.heartbeat(3, 1) == "running"
    wait(8s)
    expect next_task() == "empty"
    wait(2s)
    expect next_task() == "task 3 attempt 2"
  })
}

test "a late heartbeat counts until the server has acted on the deadline" {
  now = Moment.epoch()
  var state = State {}
  clients.start(edit state, protocol.Start { process: "p" }, now)
  work.schedule(edit state, "p", protocol.StartTask { name: "a", heartbeat_timeout_ms: 2_000 }, now)
  _ = attempts.assign_next(edit state, "default", now)
  _ = heartbeat(edit state, protocol.Heartbeat { process: "p", task: 2, attempt: 1 }, now + 3s)
  expect work.open_task(state, ("p", 2)).stage == :running(now + 5s)
}

// The new deadlines are still on their way to the disk when the old ones fall due.
test "attempts that send heartbeats together, just before their deadlines, don't time out" {
  with_server(() => {
    task = start_task("long", timeout: 1m, heartbeat_timeout: 10s, max_attempts: 2)
    start_p_with([task, task])
    for id in [3, 4] { expect next_task() == "task {id} attempt 1" }

    wait(9s)
    scenarios.set_disk_fault(:slow(2s))
    kinds = simulate(only: [], () => tasks.map([3, 4], id => {
      scene.kind_of(scene.send_on("worker-{id}", scene.report_request("heartbeat", id, 1)))
    }))

    expect kinds == ["running", "running"]
    scenarios.set_disk_fault(:ok)
    expect next_task() == "empty"
    for id in [3, 4] { expect scene.heartbeat(id, 1) == "running" }
  })
}
