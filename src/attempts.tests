import tasks
import server/scenarios { wait }
import ./clients
import ./protocol
import ./scene { history_of_p, next_decision, next_task, ok, send, start_p_with, start_task }
import ./scene { with_server }

with scenarios

test "a queue hands out the oldest task, and a tie goes by process and then by id" {
  now = Moment.epoch()
  var state = State {}
  arrivals: List<(Name, Moment)> = [("b", now + 1ms), ("a", now + 1ms), ("c", now)]
  for (process, at) in arrivals {
    clients.start(edit state, protocol.Start { process }, at)
    for _ in 0..2 {
      work.schedule(edit state, process, protocol.StartTask { name: "t" }, at)
    }
  }

  for key in [("c", 2), ("c", 3), ("a", 2), ("a", 3), ("b", 2), ("b", 3)] {
    ((process, id), _) = assign_next(edit state, "default", now + 1s) else panic("one is left")
    expect (process[..], id) == key
  }
}

// ## Retries and timeouts

const tried_twice = start_task("a", timeout: 5s, max_attempts: 2)

// Leaves the first attempt timed out, and the second one running.
fn start_two_attempts() {
  start_p_with([tried_twice])
  expect next_task() == "task 3 attempt 1"
  wait(4s)
  expect next_task() == "empty"
  wait(2s)
  expect next_task() == "task 3 attempt 2"
}

test "a failed attempt is retried after a delay, and only the last failure is recorded" {
  with_server(() => {
    start_p_with([tried_twice])
    expect next_task() == "task 3 attempt 1"
    expect scene.report_failure(3, 1) == "ok"
    expect scene.report_failure(3, 1) == "stale_attempt"
    expect next_task() == "empty"
    expect next_decision() == "empty"

    wait(1100ms)
    expect next_task() == "task 3 attempt 2"
    expect scene.report_failure(3, 2) == "ok"
    expect next_decision() == "p #2: 1 started, 2 decided, 3 task_scheduled a, 4 task_failed a"
  })
}

test "a failed attempt rests for its own task's delay" {
  with_server(() => {
    delay = each(300ms, 7_500ms)
    start_p_with([start_task("a", retry_delay: delay)])
    expect next_task() == "task 3 attempt 1"
    for attempt in 1..=2 {
      expect scene.report_failure(3, attempt) == "ok"
      expect scene.time_until_work("poll_task") == delay
    }
  })
}

test "by default a task gets three attempts of a minute, and rests a second after a failure" {
  with_server(() => {
    start_p_with([start_task("a")])
    wait(2m)  // Its timeout doesn't start until a worker takes it.
    expect next_task() == "task 3 attempt 1"
    expect scene.time_until_work("poll_task") == 1m
    expect scene.report_failure(3, 2) == "ok"
    expect scene.time_until_work("poll_task") == 1s
    expect scene.report_failure(3, 3) == "ok"
    expect history_of_p() == "1 started, 2 decided, 3 task_scheduled a, 4 task_failed a"
  })
}

test "a worker can say that a failure isn't worth retrying" {
  with_server(() => {
    start_p_with([tried_twice])
    expect next_task() == "task 3 attempt 1"
    request = `{"op":"fail_task","process":"p","task":3,"attempt":1,"reason":"no","retry":false}`
    expect send(request) == ok
    expect send(scene.poll_decision).contains(`"task":3,"name":"a","attempt":1,"reason":"no"`)
  })
}

test "a task whose last attempt times out keeps that outcome" {
  with_server(() => {
    start_two_attempts()
    wait(6s)
    expect scene.complete(3, each(1, 2)) == "task_ended"
    expect next_task() == "empty"
    expect history_of_p() == "1 started, 2 decided, 3 task_scheduled a, 4 task_timed_out a"
  })
}

test "a late failure doesn't count, but a late result does" {
  with_server(() => {
    start_two_attempts()
    expect scene.report_failure(3, 1) == "stale_attempt"
    expect scene.complete(3, 1) == "ok"
    expect scene.complete(3, 2) == "task_ended"
    wait(1m)
    expect history_of_p() == "1 started, 2 decided, 3 task_scheduled a, 4 task_completed a"
  })
}

test "when several attempts report at once, the one that's accepted is the one that's recorded" {
  with_server(() => {
    start_two_attempts()
    reports = [("complete_task", 1), ("complete_task", 2), ("fail_task", 2)]
    kinds = simulate(only: [], () => tasks.map(reports, ((op, attempt)) => {
      scene.kind_of(scene.send_on("{op}-{attempt}", scene.report_request(op, 3, attempt)))
    }))

    expect kinds.sorted() == ["ok", "task_ended", "task_ended"]

    outcome = if kinds[2] == "ok" { "task_failed" } else { "task_completed" }
    attempt = if kinds[0] == "ok" { 1 } else { 2 }
    recorded = send(`{"op":"history","process":"p","from":4}`)
    expect scene.outline(recorded) == "4 {outcome} a"
    expect recorded.contains("\"attempt\":{attempt}")
  })
}
