// Tests of the deadlines that fall during an outage, or just after one.
import server/scenarios { wait }
import ./scene { events_from, next_decision, next_task, ok, restart, send, start_p_with }
import ./scene { start_task, status_of_p, Stop, with_server }

with scenarios

fn wait_until(time: Moment) { wait(max(time - Clock.now(), 0s)) }

test "after a restart, workers have ten seconds to be heard, and a silent one then times out" {
  with_server(() => {
    start_p_with([
      start_task("a", timeout: 2s, max_attempts: 1),
      start_task("b", timeout: 2s, max_attempts: 3),
      start_task("c", heartbeat_timeout: 2s, max_attempts: 1),
      start_task("d", timeout: 2s, max_attempts: 1),
    ])
    for id in 3..=6 { expect next_task() == "task {id} attempt 1" }

    restart(each(Stop.all), 3s)
    back_at = Clock.now()
    wait(2s)
    expect send(`{"op":"complete_task","process":"p","task":3,"attempt":1,"result":"paid"}`) == ok
    expect send(`{"op":"fail_task","process":"p","task":4,"attempt":1,"retry":false}`) == ok
    reported = "7 task_completed a, 8 task_failed b"
    for beat in 6..=30 {
      wait_until(back_at + 500ms * beat)
      expect scene.heartbeat(5, 1) == "running"
      if beat == 16 { expect events_from(7) == reported }
      if beat == 24 { expect events_from(7) == "{reported}, 9 task_timed_out d" }
    }

    expect next_task() == "empty"
  })
}

test "timers, decisions, retries and new attempts don't wait after a restart" {
  with_server(() => {
    start_p_with([
      start_task("retried", retry_delay: 2s),
      start_task("new", timeout: 1s, max_attempts: 1),
      scene.set_timer("t", 2s),
    ])
    expect next_task() == "task 3 attempt 1"
    expect scene.report_failure(3, 1) == "ok"
    expect send(`{"op":"start","process":"q","queue":"q","decision_timeout_ms":2000}`) == ok
    expect scene.kind_of(send(`{"op":"poll_decision","queue":"q"}`)) == "decision"

    restart(each(Stop.all), 3s)
    expect next_task() == "task 4 attempt 1"
    expect next_task() == "task 3 attempt 2"
    expect send(`{"op":"status","process":"q"}`).contains(`"decision":"due"`)
    wait(1s)
    expect events_from(6) == "6 timer_fired t, 7 task_timed_out new"
  })
}

// The deadline falls during the outage, in the ten seconds after it, or later than those.
test "an attempt that outlives the server times out at its deadline, or ten seconds after it's back" {
  set_time_limit(120s)
  (timeout, max_attempts) = (each(2s, 9s, 40s), each(1, 2))
  task = each(
    start_task("a", timeout: timeout, max_attempts: max_attempts),
    start_task("a", heartbeat_timeout: timeout, max_attempts: max_attempts),
  )
  (stop, restarts) = (each(Stop.all), each(1, 2))
  with_server(() => {
    start_p_with([task])
    expect next_task() == "task 3 attempt 1"
    var ends_at = Clock.now() + timeout
    for _ in 0..restarts {
      restart(stop, 3s)
      ends_at = max(ends_at, Clock.now() + 10s)
      wait(5s)
      expect next_task() == "empty"
    }

    wait_until(ends_at - 500ms)
    expect next_task() == "empty" and events_from(4) == ""
    wait_until(ends_at + 200ms)
    if max_attempts == 1 {
      expect events_from(4) == "4 task_timed_out a"
    } else {
      expect next_task() == "task 3 attempt 2"
    }
  })
}

test "in those ten seconds, an overdue attempt is running like any other" {
  with_server(() => {
    start_p_with([start_task("a", timeout: 2s, max_attempts: 2), scene.set_timer("t", 2s)])
    expect next_task() == "task 3 attempt 1"
    restart(:killed, 3s)
    back_at = Clock.now()
    wait(2s)
    expect scene.heartbeat(3, 1) == "running"
    expect next_decision().ends_with("5 timer_fired t")

    if each(true, false) {
      expect scene.decide(2, [scene.cancel_task(3)]) == "ok"
      expect send(scene.report_request("heartbeat", 3, 1)).contains(`"cancel_requested":true`)
      wait_until(back_at + 10_200ms)  // Heartbeats carry it no further past its timeout.
      expect events_from(7) == "7 cancel_requested a, 8 task_timed_out a"
    } else {
      expect scene.report_failure(3, 1) == "ok"
      wait(1s)
      expect next_task() == "task 3 attempt 2"
      wait(2200ms)  // The next attempt is a new one, and doesn't wait.
      expect status_of_p() == "event 5, outstanding, 0 tasks, 0 timers"
    }
  })
}

test "setting the clock after a restart neither cuts the ten seconds short nor spares new attempts" {
  with_server(() => {
    start_p_with([
      start_task("old", timeout: 1m, max_attempts: 1),
      start_task("new", timeout: 1s, max_attempts: 1),
    ])
    expect next_task() == "task 3 attempt 1"
    restart(:killed, 3s)
    scenarios.move_clock(each(1h, -1h))
    expect next_task() == "task 4 attempt 1"
    wait(3s)
    expect events_from(5) == "5 task_timed_out new"
  })
}

test "a clock that's set back while a timeout waits its turn doesn't time out a new attempt" {
  with_server(() => {
    start_p_with([
      start_task("old", timeout: 1s, max_attempts: 1),
      start_task("new", timeout: 1m, max_attempts: 1),
    ])
    expect next_task() == "task 3 attempt 1"
    scenarios.set_disk_fault(:slow(2s))
    _ = scenarios.write_bytes("sender", scene.signal_request("s") + "\n", 0s)
    wait(1500ms)
    scenarios.move_clock(-1h)
    scenarios.set_disk_fault(:ok)
    expect next_task() == "task 4 attempt 1"
    wait(10s)
    expect scene.heartbeat(4, 1) == "running"
  })
}

test "an attempt isn't timed out while the server is shutting down" {
  with_server(() => {
    start_p_with([start_task("a", timeout: 2s, max_attempts: 1)])
    expect next_task() == "task 3 attempt 1"
    _ = scenarios.write_bytes("slow", `{"op"`, 0s)  // This holds up the shutdown.
    stopped_at = Clock.now()
    restart(:clean)
    expect Clock.now() - stopped_at > 3s
    expect scene.complete(3, 1) == "ok"
  })
}
