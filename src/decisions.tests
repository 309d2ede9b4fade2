import tasks
import server/scenarios { wait }
import ./attempts
import ./clients
import ./reports
import ./scene { history_of_p, kind_of, next_decision, ok, send, send_on, start_p, with_server }

with scenarios

test "a decision is delivered once, and answered once" {
  with_server(() => {
    expect scene.decide(1) == "unknown_process"
    start_p()
    expect scene.decide(each(0, 1)) == "stale_decision"

    expect next_decision() == "p #1: 1 started"
    expect next_decision() == "empty"
    expect scene.decide(2) == "stale_decision"
    expect scene.decide(1) == "ok"
    expect scene.decide(1) == "stale_decision"

    expect next_decision() == "empty"
    expect history_of_p() == "1 started, 2 decided"
  })
}

test "a queue delivers its own processes, in order of arrival" {
  with_server(() => {
    expect send(`{"op":"start","process":"other","queue":"default2"}`) == ok
    expect send(`{"op":"start","process":"z"}`) == ok
    wait(1s)
    expect send(`{"op":"start","process":"a"}`) == ok

    expect next_decision() == "z #1: 1 started"
    expect next_decision() == "a #1: 1 started"
    expect next_decision() == "empty"
    expect kind_of(send(`{"op":"poll_decision","queue":"default2"}`)) == "decision"
  })
}

test "more news keeps a process's place in line, and a withdrawn decision goes to the back" {
  with_server(() => {
    start_p()
    expect send(`{"op":"start","process":"q"}`) == ok
    expect scene.signal("a") == "ok"
    expect next_decision() == "p #1: 1 started, 2 signal a"

    expect scene.signal("b") == "ok"
    if each(true, false) {
      wait(31s)
    } else {
      expect scene.decide(1, [scene.finish_command]) == "unseen_signals"
    }

    expect next_decision() == "q #1: 1 started"
    expect next_decision() == "p #2: 1 started, 2 signal a, 3 signal b"
  })
}

test "processes that fall due in the same millisecond are delivered by name" {
  now = Moment.epoch()
  var state = State {}
  clients.start(edit state, protocol.Start { process: "b" }, now)
  clients.start(edit state, protocol.Start { process: "a" }, now)
  expect deliver_next(edit state, "default", now) is some(("a", _))
}

test "when several workers poll at once, only one gets the decision" {
  with_server(() => {
    start_p()
    replies = simulate(only: [], () => {
      tasks.map_index(3, i => send_on("worker-{i}", scene.poll_decision))
    })

    expect replies.map(reply => kind_of(reply)).sorted() == ["decision", "empty", "empty"]
  })
}

test "signals that arrive before a delivery share one decision" {
  with_server(() => {
    expect scene.signal("early") == "unknown_process"
    start_p()
    expect scene.signal("a") == "ok"
    expect next_decision() == "p #1: 1 started, 2 signal a"
    expect scene.decide(1) == "ok"
    expect next_decision() == "empty"

    expect scene.signal("b") == "ok"
    expect next_decision() == "p #2: 1 started, 2 signal a, 3 decided, 4 signal b"
  })
}

test "signals that arrive during a decision are recorded after it, in order" {
  with_server(() => {
    start_p()
    expect next_decision() == "p #1: 1 started"
    for name in ["b", "a"] { expect scene.signal(name) == "ok" }

    expect history_of_p() == "1 started"
    expect next_decision() == "empty"

    expect scene.decide(1) == "ok"
    expect next_decision() == "p #2: 1 started, 2 decided, 3 signal b, 4 signal a"
  })
}

test "a decision that times out goes to another worker, and the first one's answer is refused" {
  with_server(() => {
    expect send(`{"op":"start","process":"p","decision_timeout_ms":5000}`) == ok
    expect next_decision() == "p #1: 1 started"
    expect scene.signal("a") == "ok"
    wait(4s)
    expect next_decision() == "empty"

    wait(1s)
    expect scene.decide(1) == "stale_decision"
    expect next_decision() == "p #2: 1 started, 2 signal a"
    expect scene.decide(1) == "stale_decision"
    expect scene.decide(2) == "ok"

    wait(10s)
    expect next_decision() == "empty"
  })
}

test "by default a worker has 30 seconds, and a decision is redelivered however often it's lost" {
  with_server(() => {
    start_p()
    wait(1m)  // The time doesn't start until a worker takes it.
    expect next_decision() == "p #1: 1 started"
    for _ in 0..12 { expect scene.time_until_work("poll_decision") == 30s }

    expect scene.decide(13) == "ok"
    expect history_of_p() == "1 started, 2 decided"
  })
}

test "an answer or a report that's past its deadline counts until the server acts on that" {
  now = Moment.epoch()
  var state = State {}
  clients.start(edit state, protocol.Start { process: "p" }, now)
  _ = deliver_next(edit state, "default", now)
  task = protocol.Command.start_task(protocol.StartTask { name: "a" })
  answer = protocol.Decide { process: "p", decision: 1, commands: [task] }
  expect decide(edit state, answer, now + 1h) == :accepted

  _ = attempts.assign_next(edit state, "default", now + 1h)
  report = protocol.FailTask { process: "p", task: 3, attempt: 1 }
  expect reports.fail_attempt(edit state, report, now + 2h) == :accepted
}

test "an outstanding decision, its buffer and its deadline survive a power failure" {
  with_server(() => {
    start_p()
    expect next_decision() == "p #1: 1 started"
    expect scene.signal("a") == "ok"

    scene.restart(:power_cut)
    expect next_decision() == "empty"
    if each(true, false) {
      expect scene.decide(1) == "ok"
      expect next_decision() == "p #2: 1 started, 2 decided, 3 signal a"
    } else {
      wait(31s)
      expect next_decision() == "p #2: 1 started, 2 signal a"
    }
  })
}

// ## Commands

test "no command may follow a finish or a roll-over" {
  ending = each(scene.finish_command, `{"type":"roll_over"}`)
  with_server(() => {
    start_p()
    expect next_decision() == "p #1: 1 started"
    expect kind_of(send_on("worker", scene.decide_request(1, [ending, scene.finish_command])))
      == "bad_request"
    expect scene.decide(1, [scene.finish_command]) == "ok"
  })
}

test "a decision may have 1,000 commands, and no more" {
  with_server(() => {
    start_p()
    expect next_decision() == "p #1: 1 started"
    timer = scene.set_timer("t", 1h)
    commands = List.filled(1_000, timer[..]) + [scene.finish_command]
    expect kind_of(send_on("worker", scene.decide_request(1, commands))) == "bad_request"
    expect scene.decide(1, commands[1..]) == "ok"
  })
}

// ## Rolling over

const roll_over_at_step_9 = `{"type":"roll_over","input":"step 9"}`

test "a fresh run is delivered without the old one, which can still be read" {
  with_server(() => {
    scene.start_p_with([roll_over_at_step_9])
    reply = send(scene.poll_decision)
    expect scene.outline(reply) == "4 started"
    expect reply.contains(`"decision":2,"run":2,"through":4`)
    expect reply.contains(`"run":2,"input":"step 9"`)

    expect scene.decide(1) == "stale_decision"
    expect history_of_p() == "1 started, 2 decided, 3 rolled_over, 4 started"
  })
}

test "unseen signals, open tasks and timers all carry over to the fresh run" {
  with_server(() => {
    scene.start_p_with([scene.start_task("a"), scene.set_timer("t", 10s)])
    expect scene.signal("seen") == "ok"
    expect next_decision().ends_with("5 signal seen")
    expect scene.signal("unseen") == "ok"
    expect scene.decide(2, [roll_over_at_step_9]) == "ok"

    expect scene.next_task() == "task 3 attempt 1"
    expect scene.complete(3, 1) == "ok"
    wait(11s)
    expect next_decision()
      == "p #3: 8 started, 9 signal unseen, 10 task_completed a, 11 timer_fired t"
  })
}

test "a signal that repeats a key is dropped, whatever it says, even in a later run" {
  with_server(() => {
    repeat = `{"op":"signal","process":"p","name":"other","input":"2","key":"k"}`
    start_p()
    expect next_decision() == "p #1: 1 started"
    expect send(`{"op":"signal","process":"p","name":"first","input":"1","key":"k"}`) == ok
    expect send(repeat) == ok
    expect scene.decide(1, [roll_over_at_step_9]) == "ok"
    expect send(repeat) == ok
    expect next_decision() == "p #2: 4 started, 5 signal first"
  })
}

// ## Deliveries of more than one page

// Leaves decision 1 outstanding, with its last event on a second page.
fn deliver_two_pages() {
  start_p()
  scene.send_large_signals(16)
  expect scene.signal("withdraw_consent") == "ok"
  reply = send(scene.poll_decision)
  expect reply.contains(`"decision":1,"run":1,"through":18`) and reply.ends_with(`"next":18}`)
}

fn decide_having_seen(seen: Int, decision: Int, commands: [Str] = []) -> Text {
  kind_of(send(scene.decide_request(decision, commands).trim_suffix("}") + ",\"seen\":{seen}}"))
}

test "an answer to a long delivery has to name its last event, even after a restart" {
  with_server(() => {
    deliver_two_pages()
    expect scene.decide(1, [scene.finish_command]) == "unread_events"
    for seen in [17, 19] {
      expect decide_having_seen(seen, 1, [scene.finish_command]) == "unread_events"
    }

    expect scene.decide(1) == "unread_events"
    scene.restart(:power_cut)
    expect scene.decide(1) == "unread_events"
    expect send(`{"op":"status","process":"p"}`)
      .contains(`"last_event":18,"decision":"outstanding"`)

    expect decide_having_seen(18, 1, [scene.finish_command]) == "ok"
    expect scene.outline(send(`{"op":"history","process":"p","from":18}`))
      == "18 signal withdraw_consent, 19 decided, 20 finished"
    expect scene.decide(1) == "finished"
  })
}

test "unread events come after a stale decision, and before unseen signals" {
  with_server(() => {
    deliver_two_pages()
    expect scene.signal("more") == "ok"
    expect scene.decide(1, [scene.finish_command]) == "unread_events"
    expect send(`{"op":"status","process":"p"}`).contains(`"decision":"outstanding"`)
    expect decide_having_seen(18, 1, [scene.finish_command]) == "unseen_signals"
    expect scene.decide(1) == "stale_decision"
  })
}

test "unread events come before the limits on tasks and timers" {
  (command, limit) =
    each((scene.start_task("a"), "too_many_tasks"), (scene.set_timer("t", 1h), "too_many_timers"))
  with_server(() => {
    scene.start_p_with(List.filled(1_000, command[..]))
    expect scene.signal("more") == "ok"
    expect next_decision().ends_with("1003 signal more")
    expect decide_having_seen(1_002, 2, [command]) == "unread_events"
    expect decide_having_seen(1_003, 2, [command]) == limit
  })
}

test "a refusal for unread events leaves the decision's deadline as it was" {
  with_server(() => {
    deliver_two_pages()
    wait(20s)
    expect scene.decide(1) == "unread_events"
    wait(9s)
    expect next_decision() == "empty"
    wait(1s)
    expect next_decision().starts_with("p #2")
  })
}

test "a roll-over has to name the last event too, and the fresh run is then a short one" {
  with_server(() => {
    deliver_two_pages()
    expect scene.decide(1, [roll_over_at_step_9]) == "unread_events"
    expect decide_having_seen(18, 1, [roll_over_at_step_9]) == "ok"

    reply = send(scene.poll_decision)
    expect reply.contains(`"decision":2,"run":2,"through":21`) and not reply.contains(`"next"`)
    expect decide_having_seen(20, 2) == "unread_events"
    expect scene.decide(2) == "ok"
  })
}

test "a delivery that has its whole run needs no `seen`, even if it's over a page's size" {
  with_server(() => {
    start_p()
    scene.send_large_signals(16)
    reply = send(scene.poll_decision)
    expect reply.size > 256 << 10
    expect reply.contains(`"through":17`) and not reply.contains(`"next"`)
    if each(true, false) { scene.reconnect() }
    expect scene.decide(1, [scene.finish_command]) == "ok"
  })
}

test "a short delivery of another process doesn't excuse a long one's `seen`" {
  with_server(() => {
    deliver_two_pages()
    expect send(`{"op":"start","process":"q"}`) == ok
    for _ in 0..17 {
      expect send(`{"op":"signal","process":"q","name":"s"}`) == ok
    }

    expect send(scene.poll_decision).contains(`"process":"q","decision":1,"run":1,"through":18`)
    expect scene.decide(1) == "unread_events"
  })
}

test "an answer is judged by its own delivery, and not by an earlier one on its connection" {
  (signals, verdict) = each((1, "ok"), (17, "unread_events"))
  with_server(() => {
    scene.start_p_with([])
    scene.send_large_signals(signals)
    expect kind_of(send_on("poller", scene.poll_decision)) == "decision"
    expect scene.decide(2) == verdict
  })
}
