import json
import tasks
import server/scenarios { wait }
import ./scene { events_from, history_of_p, kind_of, next_decision, next_task, ok, request_finish }
import ./scene { send, send_on, start_p, start_task, with_server }

with scenarios

// ## A worker's command

test "a finished process keeps its history, and takes nothing more" {
  with_server(() => {
    start_p()
    keyed = `{"op":"signal","process":"p","name":"a","key":"k"}`
    expect send(keyed) == ok
    expect next_decision() == "p #1: 1 started, 2 signal a"
    expect scene.decide(1, [`{"type":"finish","result":"welcomed"}`]) == "ok"

    expect scene.decide(1, [scene.finish_command]) == "finished"
    expect scene.signal("late") == "finished"
    expect send(keyed) == ok
    expect kind_of(send(`{"op":"start","process":"p"}`)) == "already_started"
    wait(1m)
    expect next_decision() == "empty"
    expect history_of_p() == "1 started, 2 signal a, 3 decided, 4 finished"
    expect send(`{"op":"history","process":"p","from":4}`).contains(`"result":"welcomed"`)
  })
}

test "a finish is refused while a signal is unseen, and the decision is made again" {
  with_server(() => {
    start_p()
    expect next_decision() == "p #1: 1 started"
    expect scene.signal("wait") == "ok"
    expect scene.decide(1, [scene.finish_command]) == "unseen_signals"
    expect scene.decide(1, [scene.finish_command]) == "stale_decision"

    expect next_decision() == "p #2: 1 started, 2 signal wait"
    expect scene.decide(2, [scene.finish_command]) == "ok"
  })
}

test "when a signal races a finish, exactly one of them is refused" {
  with_server(() => {
    start_p()
    expect next_decision() == "p #1: 1 started"
    replies = simulate(
      only: [],
      () => tasks.all(
        () => kind_of(send_on("sender", scene.signal_request("wait"))),
        () => kind_of(send_on("worker", scene.decide_request(1, [scene.finish_command]))),
      ),
    )
    expect replies == ("ok", "unseen_signals") or replies == ("finished", "ok")
  })
}

// ## An operator's request

test "a process on a queue that no worker polls can be finished, once" {
  with_server(() => {
    expect send(`{"op":"start","process":"ann","queue":"typo"}`) == ok
    expect send(`{"op":"finish","process":"ann","reason":"wrong queue","result":"void"}`) == ok
    history = send(`{"op":"history","process":"ann"}`)
    expect scene.outline(history) == "1 started, 2 finish_requested, 3 finished"
    expect history.contains(`"reason":"wrong queue"`) and history.contains(`"result":"void"`)
    expect kind_of(send(`{"op":"poll_decision","queue":"typo"}`)) == "empty"

    expect kind_of(send(`{"op":"finish","process":"ann","result":"other"}`)) == "finished"
    expect send(`{"op":"status","process":"ann"}`)
      == `{"type":"finished","last_event":3,"result":"void"}`
    expect kind_of(send(`{"op":"start","process":"ann"}`)) == "already_started"
    expect kind_of(send(`{"op":"signal","process":"ann","name":"late"}`)) == "finished"
    expect kind_of(send(`{"op":"finish","process":"nobody"}`)) == "unknown_process"
  })
}

test "a finish request cancels tasks and drops timers, even across a crash" {
  with_server(() => {
    scene.start_p_with([start_task("b"), start_task("a"), scene.set_timer("t", 2s)])
    expect next_task() == "task 3 attempt 1"
    expect request_finish() == "ok"
    ending = "6 finish_requested, 7 task_canceled b, 8 task_canceled a, 9 finished"
    expect events_from(6) == ending

    scene.restart(each(scene.crashes))
    wait(3s)
    expect events_from(6) == ending
    expect next_task() == "empty"
    expect scene.heartbeat(3, 1) == "task_ended"
    expect scene.complete(3, 1) == "task_ended"
  })
}

test "a finish request takes a decision back, and records its buffer first" {
  with_server(() => {
    scene.start_p_with([start_task("a"), start_task("b"), start_task("c")])
    expect next_task() == "task 3 attempt 1"
    expect scene.complete(3, 1) == "ok"
    expect next_decision().starts_with("p #2")
    expect next_task() == "task 4 attempt 1"
    expect send(`{"op":"complete_task","process":"p","task":4,"attempt":1,"result":"paid"}`) == ok

    expect request_finish() == "ok"
    expect scene.decide(2) == "finished"
    expect events_from(7)
      == "7 task_completed b, 8 finish_requested, 9 task_canceled c, 10 finished"
    expect send(`{"op":"history","process":"p","from":7,"through":7}`).contains(`"result":"paid"`)
  })
}

fn complete_with(task: Int, result: Str) -> Text {
  request = json.object().put("op", "complete_task").put("process", "p").put("task", task)
  kind_of(send(request.put("attempt", 1).put("result", result).finish()))
}

test "a finish request cancels a task whose result is waiting to fit in the buffer" {
  set_time_limit(120s)
  with_server(() => {
    task = start_task("a")
    scene.start_p_with(List.filled(258, task[..]))
    for id in 3..=260 { expect next_task() == "task {id} attempt 1" }

    expect scene.complete(3, 1) == "ok"
    expect next_decision().ends_with("261 task_completed a")
    for id in 4..=259 { expect complete_with(id, "x".repeat(16_384)) == "ok" }

    expect complete_with(260, "paid") == "buffer_full"
    expect request_finish() == "ok"
    expect complete_with(260, "paid") == "task_ended"

    for id in 262..=517 by 16 {  // That's how many of them fill a page.
      expect events_from(id) == List.filled_by(16, i => "{id + i} task_completed a").join(", ")
    }

    expect events_from(518) == "518 finish_requested, 519 task_canceled a, 520 finished"
    expect send(`{"op":"history","process":"p","from":519}`).contains(`"task":260`)
  })
}

test "a decision that a finish request took back isn't delivered again" {
  with_server(() => {
    expect send(`{"op":"start","process":"p","decision_timeout_ms":1000}`) == ok
    expect next_decision() == "p #1: 1 started"
    expect request_finish() == "ok"
    expect events_from(2) == "2 finish_requested, 3 finished"
    expect kind_of(send(`{"op":"poll_decision","wait_ms":2000}`)) == "empty"
  })
}

test "a finish request ends an earlier run's task that was asked to cancel" {
  with_server(() => {
    scene.start_p_with([start_task("a"), `{"type":"roll_over"}`])
    expect next_task() == "task 3 attempt 1"
    expect next_decision() == "p #2: 5 started"
    expect scene.decide(2, [scene.cancel_task(3)]) == "ok"
    expect request_finish() == "ok"
    expect events_from(6)
      == "6 decided, 7 cancel_requested a, 8 finish_requested, 9 task_canceled a, 10 finished"
    tail = send(`{"op":"history","process":"p","from":8}`)
    expect tail.contains(`"reason":""`) and tail.contains(`"result":""`)
  })
}

fn finish_with_sizes(connection: Str, reason_size: Size, result_size: Size) -> Text {
  request = json.object()
    .put("op", "finish")
    .put("process", "p")
    .put("reason", "x".repeat(reason_size))
    .put("result", "x".repeat(result_size))
  kind_of(send_on(connection, request.finish()))
}

test "a finish request's reason and result may each have 16 KiB, and no more" {
  (reason_size, result_size) = each((16_385, 0), (0, 16_385))
  with_server(() => {
    start_p()
    expect finish_with_sizes("first", reason_size, result_size) == "bad_request"
    expect scene.status_of_p() == "event 1, due, 0 tasks, 0 timers"
    expect finish_with_sizes("second", 16_384, 16_384) == "ok"
  })
}

test "a finish request is refused until a signal has been decided on" {
  with_server(() => {
    start_p()
    expect scene.signal("paid") == "ok"
    expect request_finish() == "unseen_signals"

    // Neither a delivery nor its timeout shows that a worker saw the signal.
    expect next_decision() == "p #1: 1 started, 2 signal paid"
    expect request_finish() == "unseen_signals"
    wait(31s)
    expect request_finish() == "unseen_signals"

    expect next_decision() == "p #2: 1 started, 2 signal paid"
    expect scene.decide(2) == "ok"
    expect request_finish() == "ok"
    expect events_from(3) == "3 decided, 4 finish_requested, 5 finished"
  })
}

test "a finish request that's refused leaves the decision with its worker" {
  with_server(() => {
    scene.start_p_with([start_task("a"), scene.set_timer("t", 0s)])
    expect next_task() == "task 3 attempt 1"
    expect next_decision().ends_with("5 timer_fired t")
    expect scene.signal("paid") == "ok"
    expect scene.complete(3, 1) == "ok"
    expect send(scene.finish_request).contains("a worker has to decide")
    expect scene.status_of_p() == "event 5, outstanding, 0 tasks, 0 timers"

    // The signal is still unseen in the fresh run, where it isn't the last event.
    expect scene.decide(2, [`{"type":"roll_over"}`]) == "ok"
    expect request_finish() == "unseen_signals"
    expect next_decision() == "p #3: 8 started, 9 signal paid, 10 task_completed a"
  })
}

test "an operator and a worker get different messages for an unseen signal" {
  with_server(() => {
    start_p()
    expect next_decision() == "p #1: 1 started"
    expect scene.signal("paid") == "ok"

    refusal = `{"type":"error","error":"unseen_signals","message":`
    expect send(scene.finish_request)
      == refusal + `"a worker has to decide on the process's signals first"}`
    expect send(scene.decide_request(1, [scene.finish_command]))
      == refusal + `"signals arrived during the decision, so it will be delivered again"}`
  })
}

// Sends a finish request and another request at once, and returns their replies in that order.
fn race_finish_with(request: Str) -> (Text, Text) {
  simulate(
    only: [],
    () => tasks.all(
      () => kind_of(send_on("operator", scene.finish_request)),
      () => kind_of(send_on("rival", request)),
    ),
  )
}

test "when a finish request races a signal, exactly one of them is refused" {
  with_server(() => {
    start_p()
    if each(true, false) { expect next_decision() == "p #1: 1 started" }
    replies = race_finish_with(scene.signal_request("wait"))
    expect replies == ("unseen_signals", "ok") or replies == ("ok", "finished")
  })
}

test "when a finish request races a worker's finish, just one is recorded" {
  with_server(() => {
    start_p()
    expect next_decision() == "p #1: 1 started"
    replies = race_finish_with(scene.decide_request(1, [scene.finish_command]))
    if replies == ("ok", "finished") {
      expect events_from(2) == "2 finish_requested, 3 finished"
    } else {
      expect replies == ("finished", "ok") and events_from(2) == "2 decided, 3 finished"
    }
  })
}

test "a poll that races a finish request gets nothing, or work that has ended" {
  (poll, work_type) = each((scene.poll_decision, "decision"), (`{"op":"poll_task"}`, "task"))
  with_server(() => {
    scene.start_p_with([start_task("a"), `{"type":"roll_over"}`])
    (finished, polled) = race_finish_with(poll)
    expect finished == "ok" and (polled == work_type or polled == "empty")
    expect kind_of(send(poll)) == "empty"
    expect scene.decide(2) == "finished" and scene.complete(3, 1) == "task_ended"
    expect events_from(6) == "6 finish_requested, 7 task_canceled a, 8 finished"
  })
}
