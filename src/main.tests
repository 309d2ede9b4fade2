// These tests run whole processes while things go wrong. `simulate` runs each one many times, with
// a different fault: a crash, a power loss, a full disk or a failed sync, at each step in turn.
import json
import tasks
import server/scenarios { set_disk_fault, wait }
import ./scene { decide, history_of_p, kind_of, next_decision, send, send_on, with_server }

with scenarios

// Plays a worker that finishes "p" at its next decision, after any that was lost has timed out.
fn finish_p() {
  scene.reconnect()
  wait(31s)
  reply = send(scene.poll_decision)
  if kind_of(reply) == "empty" { return }
  expect decide(json.parse(reply).at("decision").int(), [scene.finish_command]) == "ok"
}

test "whatever fails, a finish loses no confirmed signal or result, and the past stays as it was" {
  with_server(() => {
    scene.start_p_with([scene.start_task("a"), scene.set_timer("now", 0s)])
    expect scene.next_task() == "task 3 attempt 1"
    expect next_decision().ends_with("5 timer_fired now")
    past = send(`{"op":"history","process":"p"}`)

    (signaled, completed, decided) = simulate(
      () => tasks.all(
        () => kind_of(send_on("sender", scene.signal_request("s"))),
        () => kind_of(send_on("doer", scene.report_request("complete_task", 3, 1))),
        () => kind_of(send_on("decider", scene.decide_request(2, [scene.finish_command]))),
      )
    )
    finish_p()

    expect send(`{"op":"history","process":"p","through":5}`) == past
    history = history_of_p()
    expect history.ends_with("finished")
    expect history.count("task_completed") + history.count("task_canceled") == 1
    if completed == "ok" { expect history.contains("task_completed") }
    if signaled == "ok" { expect history.count("signal s") == 1 }
    if decided == "ok" { expect not history.contains("signal s") }

    (_, after_signal) = history.cut_text("signal s")
    if after_signal is some(rest) { expect rest.contains("decided") }
  })
}

test "whatever fails, a decision's commands are carried out together or not at all" {
  with_server(() => {
    scene.start_p()
    commands = [scene.start_task("a"), `{"type":"roll_over"}`]
    reply = simulate(() => {
      _ = send_on("decider", scene.poll_decision)
      kind_of(send_on("decider", scene.decide_request(1, commands)))
    })

    scene.reconnect()
    wait(31s)
    if history_of_p() == "1 started" {
      expect reply != "ok"
      expect next_decision().ends_with(": 1 started")
      expect scene.next_task() == "empty"
    } else {
      expect history_of_p() == "1 started, 2 decided, 3 task_scheduled a, 4 rolled_over, 5 started"
      expect next_decision() == "p #2: 5 started"
      expect scene.next_task() == "task 3 attempt 1"
    }
  })
}

test "whatever fails, a timer fires once, and a task times out once" {
  set_time_limit(120s)
  with_server(() => {
    task = scene.start_task("a", timeout: 2s, max_attempts: 1)
    scene.start_p_with([task, scene.set_timer("t", 2s)])
    expect scene.next_task() == "task 3 attempt 1"
    simulate(() => wait(3s))

    scene.reconnect()
    wait(2m)
    delivered = next_decision()
    expect delivered.count("timer_fired") == 1 and delivered.count("task_timed_out") == 1
  })
}

test "whatever fails, a cancel that races a poll and a timer stops both from then on" {
  set_time_limit(120s)
  with_server(() => {
    scene.start_p_with([scene.start_task("a"), scene.set_timer("t", 1s)])
    fires_at = Clock.now() + 1s
    expect scene.signal("stop") == "ok"
    expect next_decision().ends_with("5 signal stop")

    answer = scene.decide_request(2, [scene.cancel_task(3), scene.cancel_timer(4)])
    wait(fires_at - each(100ms, 0s) - Clock.now())
    (decided, polled) = simulate(
      () => tasks.all(
        () => kind_of(send_on("decider", answer)),
        () => kind_of(send_on("doer", `{"op":"poll_task"}`)),
      )
    )

    scene.reconnect()
    wait(2m)
    history = history_of_p()
    expect history.count("timer_fired") + history.count("timer_canceled") == 1
    if decided == "ok" { expect history.contains("cancel_requested") }
    if history.contains("cancel_requested") {
      expect scene.next_task() == "empty"
      expect history.count("task_canceled") + history.count("task_timed_out") == 1
      if polled == "task" { expect history.contains("task_timed_out") }
    } else {
      expect history.contains("timer_fired") and scene.next_task().starts_with("task 3")
    }
  })
}

test "whatever fails, a finish request keeps a confirmed result, and stops all work from then on" {
  set_time_limit(120s)
  with_server(() => {
    scene.start_p_with([
      scene.start_task("a"),
      scene.start_task("b"),
      scene.set_timer("later", 10m),  // A fault can take minutes to recover from.
      scene.set_timer("now", 0s),
    ])
    expect scene.next_task() == "task 3 attempt 1"
    expect next_decision().ends_with("7 timer_fired now")

    (completed, finished) = simulate(
      () => tasks.all(
        () => kind_of(send_on("doer", scene.report_request("complete_task", 3, 1))),
        () => kind_of(send_on("operator", scene.finish_request)),
      )
    )

    scene.reconnect()
    wait(5s)
    again = scene.request_finish()
    expect again == "finished" or (again == "ok" and finished != "ok")

    wait(10m)
    scene.reconnect()
    expect next_decision() == "empty" and scene.next_task() == "empty"
    with_result = "8 task_completed a, 9 finish_requested, 10 task_canceled b, 11 finished"
    without_result = "8 finish_requested, 9 task_canceled a, 10 task_canceled b, 11 finished"
    ending = scene.events_from(8)
    expect ending == with_result or (ending == without_result and completed != "ok")
  })
}

test "whatever fails, a heartbeat that's confirmed keeps its attempt running" {
  with_server(() => {
    scene.start_p_with([
      scene.start_task("long", timeout: 1h, heartbeat_timeout: 10m, max_attempts: 2),
    ])
    expect scene.next_task() == "task 3 attempt 1"
    wait(9m)
    sent_at = Clock.now()
    reply = simulate(() => kind_of(send_on("doer", scene.report_request("heartbeat", 3, 1))))

    scene.reconnect()
    wait(sent_at + 9m - Clock.now())
    if reply == "running" { expect scene.next_task() == "empty" }
  })
}

test "while the disk is full, writes and polls are refused, and reads go on" {
  with_server(() => {
    scene.start_p()
    set_disk_fault(:full)
    expect scene.signal("lost") == "unavailable"
    expect next_decision() == "unavailable"
    expect history_of_p() == "1 started"

    set_disk_fault(:ok)
    wait(5s)
    expect next_decision() == "p #1: 1 started"
  })
}

// A repeat saves nothing itself, but its sender takes the reply to mean that the first one is safe.
test "whatever fails, a repeat is told that it's too late only once the first is on disk" {
  set_time_limit(120s)
  (request, too_late, process, event) = each(
    (`{"op":"start","process":"q"}`, "already_started", "q", `"started"`),
    (`{"op":"signal","process":"p","name":"s","key":"k"}`, "ok", "p", `"signal"`),
    (`{"op":"finish","process":"p"}`, "finished", "p", "finish_requested"),
    (`{"op":"complete_task","process":"p","task":3,"attempt":1}`, "task_ended", "p", "completed"),
  )
  with_server(() => {
    scene.start_p_with([scene.start_task("a")])
    expect scene.next_task() == "task 3 attempt 1"
    replies = simulate(() => tasks.map_index(2, i => kind_of(send_on("sender-{i}", request))))

    scene.reconnect()
    wait(5s)
    history = send(json.object().put("op", "history").put("process", process).finish())
    expect history.count(event) <= 1
    if replies.any(reply => reply == "ok" or reply == too_late) { expect history.contains(event) }
  })
}
