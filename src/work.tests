import server/scenarios
import ./scene { decide, history_of_p, next_decision, next_task, ok, send, start_p_with }
import ./scene { start_task, with_server }

with scenarios

test "a task goes to a worker on its queue, and its result goes to the next decision" {
  with_server(() => {
    start_p_with([`{"type":"start_task","name":"mail","queue":"post","input":"Ann"}`])
    expect next_task() == "empty"
    expect send(`{"op":"poll_task","queue":"post"}`)
      == `{"type":"task","process":"p","task":3,"attempt":1,"name":"mail","input":"Ann"}`
    expect send(`{"op":"poll_task","queue":"post"}`) == `{"type":"empty"}`
    expect next_decision() == "empty"

    expect send(`{"op":"complete_task","process":"p","task":3,"attempt":1,"result":"sent"}`) == ok
    expect send(scene.poll_decision).contains(`"task":3,"name":"mail","attempt":1,"result":"sent"`)
  })
}

test "a report has to name an attempt that was handed out" {
  with_server(() => {
    expect scene.complete(3, 1) == "unknown_task"
    start_p_with([start_task("a")])
    expect scene.complete(3, 1) == "unknown_task"

    expect next_task() == "task 3 attempt 1"
    for (task, attempt) in [(2, 1), (4, 1), (3, 0), (3, 2)] {
      expect scene.complete(task, attempt) == "unknown_task"
    }

    expect scene.complete(3, 1) == "ok"
    expect scene.complete(3, 1) == "task_ended"
  })
}

test "at a finish, a buffered outcome is kept, and the tasks that have none are canceled" {
  with_server(() => {
    start_p_with([start_task("done"), start_task("running"), start_task("waiting")])
    expect next_task() == "task 3 attempt 1"
    expect next_task() == "task 4 attempt 1"
    expect scene.signal("stop") == "ok"
    expect next_decision().ends_with("6 signal stop")
    expect scene.complete(3, 1) == "ok"
    expect scene.complete(3, 1) == "task_ended"

    expect decide(2, [scene.finish]) == "ok"
    expect scene.complete(4, 1) == "task_ended"
    expect next_task() == "empty"
    expect history_of_p().ends_with(
      "7 decided, 8 task_completed done, 9 task_canceled running, 10 task_canceled waiting, 11 finished"
    )
  })
}

test "a refused finish starts none of its decision's tasks" {
  with_server(() => {
    scene.start_p()
    expect next_decision() == "p #1: 1 started"
    expect scene.signal("wait") == "ok"
    expect decide(1, [start_task("a"), scene.finish]) == "unseen_signals"
    expect history_of_p() == "1 started, 2 signal wait"
  })
}

test "a process may have 1,000 open tasks, and no more" {
  with_server(() => {
    task = start_task("a")
    start_p_with(List.filled(1_000, task[..]))
    expect scene.signal("more") == "ok"
    expect next_decision().ends_with("1003 signal more")
    expect decide(2, [task]) == "too_many_tasks"

    expect next_task() == "task 3 attempt 1"
    expect scene.complete(3, 1) == "ok"
    expect decide(2, [task]) == "ok"
  })
}
