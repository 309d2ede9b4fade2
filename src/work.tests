import server/scenarios { wait }
import ./scene { cancel_task, cancel_timer, decide, events_from, history_of_p, next_decision }
import ./scene { next_task, ok, send, start_p_with, start_task, status_of_p, with_server }

with scenarios

test "a task goes to a worker on its queue, and its result goes to the next decision" {
  with_server(() => {
    start_p_with([`{"type":"start_task","name":"mail","queue":"post","input":"Ann"}`])
    expect next_task() == "empty"
    expect send(`{"op":"poll_task","queue":"post"}`)
      == `{"type":"task","process":"p","task":3,"attempt":1,"name":"mail","input":"Ann"}`
    expect send(`{"op":"poll_task","queue":"post"}`) == `{"type":"empty"}`
    expect next_decision() == "empty"

    expect send(`{"op":"complete_task","process":"p","task":3,"attempt":1,"result":"sent"}`) == ok
    expect send(scene.poll_decision).contains(`"task":3,"name":"mail","attempt":1,"result":"sent"`)
  })
}

test "a task that's started by a finishing decision is canceled, and no worker gets it" {
  with_server(() => {
    start_p_with([start_task("a"), scene.finish_command])
    expect next_task() == "empty"
    expect history_of_p().ends_with("3 task_scheduled a, 4 task_canceled a, 5 finished")
  })
}

test "at a finish, a buffered outcome is kept, and the tasks that have none are canceled" {
  with_server(() => {
    start_p_with([start_task("done"), start_task("running"), start_task("waiting")])
    expect next_task() == "task 3 attempt 1"
    expect next_task() == "task 4 attempt 1"
    expect scene.signal("stop") == "ok"
    expect next_decision().ends_with("6 signal stop")
    expect scene.complete(3, 1) == "ok"
    expect scene.complete(3, 1) == "task_ended"

    expect decide(2, [scene.finish_command]) == "ok"
    expect scene.complete(4, 1) == "task_ended"
    expect next_task() == "empty"
    expect history_of_p().ends_with(
      "7 decided, 8 task_completed done, 9 task_canceled running, 10 task_canceled waiting, 11 finished"
    )
  })
}

test "a refused finish starts none of its decision's tasks" {
  with_server(() => {
    scene.start_p()
    expect next_decision() == "p #1: 1 started"
    expect scene.signal("wait") == "ok"
    expect decide(1, [start_task("a"), scene.finish_command]) == "unseen_signals"
    expect history_of_p() == "1 started, 2 signal wait"
  })
}

test "a process may have 1,000 open tasks, and no more" {
  with_server(() => {
    task = start_task("a")
    start_p_with(List.filled(1_000, task[..]))
    expect scene.signal("more") == "ok"
    expect next_decision().ends_with("1003 signal more")
    expect decide(2, [task]) == "too_many_tasks"

    expect next_task() == "task 3 attempt 1"
    expect scene.complete(3, 1) == "ok"
    expect decide(2, [task]) == "ok"
  })
}

// ## Canceling

test "a task that's canceled before a roll-over ends in the fresh run, and is never handed out" {
  with_server(() => {
    scene.hold_charge_and_remind()
    commands = [cancel_task(3), cancel_timer(4), cancel_task(3), `{"type":"roll_over"}`]
    expect decide(2, commands) == "ok"
    scene.restart(each(scene.crashes))
    wait(6s)
    expect events_from(6)
      == "6 decided, 7 cancel_requested charge, 8 timer_canceled remind, 9 rolled_over, "
        + "10 started, 11 task_canceled charge"
    expect next_task() == "empty"
    expect next_decision() == "p #3: 10 started, 11 task_canceled charge"
  })
}

test "a running attempt carries on after a cancel, as its task's last" {
  paid = `{"op":"complete_task","process":"p","task":3,"attempt":1,"result":"paid"}`
  stopped = `{"op":"fail_task","process":"p","task":3,"attempt":1,"reason":"stopped"}`
  (report, outcome, fields) = each(
    (paid, "task_completed", `"attempt":1,"result":"paid"}`),
    (stopped, "task_failed", `"attempt":1,"reason":"stopped"}`),
    ("", "task_timed_out", `"attempt":1}`),
  )
  with_server(() => {
    scene.hold_charge_and_remind()
    expect next_task() == "task 3 attempt 1"
    beat = scene.report_request("heartbeat", 3, 1)
    expect send(beat) == `{"type":"running","cancel_requested":false}`
    expect decide(2, [cancel_task(3), cancel_timer(4)]) == "ok"
    expect status_of_p() == "event 8, idle, 1 tasks, 0 timers"
    expect send(beat) == `{"type":"running","cancel_requested":true}`
    scene.restart(each(scene.crashes))
    expect send(beat) == `{"type":"running","cancel_requested":true}`

    if not report.is_empty() { expect send(report) == ok }
    wait(61s)
    expect next_task() == "empty"
    expect events_from(9) == "9 {outcome} charge"
    expect send(scene.poll_decision).contains(fields)
  })
}

test "a second cancel of a running task records nothing, and a finish still ends it" {
  with_server(() => {
    scene.hold_charge_and_remind()
    expect next_task() == "task 3 attempt 1"
    expect decide(2, [cancel_task(3), cancel_task(3)]) == "ok"
    expect scene.signal("again") == "ok"
    expect next_decision().ends_with("6 decided, 7 cancel_requested charge, 8 signal again")
    expect decide(3, [cancel_task(3), scene.finish_command]) == "ok"
    expect events_from(9) == "9 decided, 10 task_canceled charge, 11 finished"
  })
}

test "a cancel is too late for an outcome or a fired timer that's still buffered" {
  with_server(() => {
    scene.hold_charge_and_remind()
    expect next_task() == "task 3 attempt 1"
    expect scene.complete(3, 1) == "ok"
    wait(6s)
    expect decide(2, [cancel_task(3), cancel_timer(4)]) == "ok"
    expect events_from(6) == "6 decided, 7 task_completed charge, 8 timer_fired remind"
  })
}

test "a cancel has to name a task, which may be one that its own answer has started" {
  with_server(() => {
    scene.hold_charge_and_remind()
    expect decide(2, [cancel_timer(4), cancel_task(4)]) == "unknown_task"
    expect decide(2, [cancel_timer(3)]) == "unknown_timer"
    expect decide(2, [cancel_task(3), cancel_task(8), start_task("b")]) == "unknown_task"
    expect status_of_p() == "event 5, outstanding, 1 tasks, 1 timers"

    expect decide(2, [start_task("b"), cancel_task(7)]) == "ok"
    expect events_from(6)
      == "6 decided, 7 task_scheduled b, 8 cancel_requested b, 9 task_canceled b"
    expect send(scene.poll_decision).count(`"task":7,`) == 2
    expect next_task() == "task 3 attempt 1"
  })
}

test "a task that's waiting for a retry is canceled after the buffer, and takes no late result" {
  with_server(() => {
    scene.hold_charge_and_remind()
    expect next_task() == "task 3 attempt 1"
    expect scene.report_failure(3, 1) == "ok"
    expect scene.signal("late") == "ok"
    expect decide(2, [cancel_task(3)]) == "ok"
    expect events_from(6)
      == "6 decided, 7 cancel_requested charge, 8 signal late, 9 task_canceled charge"

    wait(2s)
    expect next_task() == "empty"
    expect scene.complete(3, 1) == "task_ended"
  })
}

test "canceled tasks end in the commands' order, before those that a finish cancels" {
  with_server(() => {
    started = ["a", "b", "c"].map(name => start_task(name))
    commands = started + [cancel_task(5), cancel_task(4), cancel_task(5), copy scene.finish_command]
    start_p_with(commands.map(command => command[..]))
    expect events_from(8) == "8 task_canceled c, 9 task_canceled b, 10 task_canceled a, 11 finished"
  })
}

test "unseen signals come before an unknown id, and a refused finish cancels nothing" {
  with_server(() => {
    scene.hold_charge_and_remind()
    expect scene.signal("wait") == "ok"
    commands = [
      cancel_task(3),
      cancel_timer(4),
      cancel_task(1),
      cancel_timer(1),
      scene.finish_command,
    ]
    expect decide(2, commands) == "unseen_signals"
    expect status_of_p() == "event 6, due, 1 tasks, 1 timers"
    expect next_task() == "task 3 attempt 1"
  })
}

test "a canceled task counts toward the limit until its outcome" {
  with_server(() => {
    task = start_task("a")
    start_p_with(List.filled(1_000, task[..]))
    expect scene.signal("more") == "ok"
    expect next_decision().ends_with("1003 signal more")
    expect decide(2, [task, cancel_task(2)]) == "too_many_tasks"
    expect decide(2, [cancel_task(2), task]) == "unknown_task"
    expect decide(2, [cancel_task(3), task]) == "too_many_tasks"

    expect decide(2, [cancel_task(3)]) == "ok"
    expect next_decision().ends_with("1006 task_canceled a")
    expect decide(3, [task]) == "ok"
  })
}
