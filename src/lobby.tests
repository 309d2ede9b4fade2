import json
import server/scenarios { checkpoint, close, send_sigterm, wait, write_bytes }
import ./scene { kind_of, next_decision, ok, send, start_p, with_server }

with scenarios

fn begin_polling(worker: Str, op: Str = "poll_decision", queue: Str = "default") {
  poll = json.object().put("op", op).put("queue", queue).put("wait_ms", 60_000).finish()
  expect write_bytes(worker, "{poll}\n", 10ms).bytes() == ""
}

// Waits much less than the second after which a waiter would look for itself.
fn answer_to(worker: Str) -> Text { kind_of(write_bytes(worker, "", 10ms).bytes().utf8_lossy()) }

test "new work goes at once to the worker that has waited longest" {
  with_server(() => {
    for worker in ["first", "second"] { begin_polling(worker) }

    start_p()
    expect answer_to("first") == "decision"
    expect answer_to("second") == "no reply"

    expect scene.decide(1) == "ok"
    wait(1m)
    expect answer_to("second") == "empty"
  })
}

test "new tasks wake as many workers as there are tasks" {
  with_server(() => {
    workers = ["first", "second", "third"]
    for worker in workers { begin_polling(worker, op: "poll_task") }

    scene.start_p_with([scene.start_task("a"), scene.start_task("b")])
    expect workers.map(worker => answer_to(worker)) == ["task", "task", "no reply"]
  })
}

test "a worker isn't held up by one that waits for another queue, or for the other kind of work" {
  with_server(() => {
    begin_polling("other decider", queue: "other")
    begin_polling("other doer", op: "poll_task", queue: "other")
    begin_polling("doer", op: "poll_task")
    begin_polling("decider")

    start_p()
    expect answer_to("decider") == "decision"
    expect scene.decide(1, [scene.start_task("a")]) == "ok"
    expect answer_to("doer") == "task"
    for worker in ["other decider", "other doer"] { expect answer_to(worker) == "no reply" }
  })
}

test "by default a poll doesn't wait" {
  with_server(() => {
    poll = each(scene.poll_decision, `{"op":"poll_task"}`)
    expect kind_of(write_bytes("worker", "{poll}\n", 10ms).bytes().utf8_lossy()) == "empty"
  })
}

test "work that a deadline makes wakes a worker too" {
  with_server(() => {
    expect send(`{"op":"start","process":"p","decision_timeout_ms":2300}`) == ok
    expect next_decision() == "p #1: 1 started"
    since = checkpoint()
    expect kind_of(send(`{"op":"poll_decision","wait_ms":60000}`)) == "decision"
    elapsed_ms = checkpoint().at - since.at
    expect 2_200 <= elapsed_ms <= 2_400
  })
}

test "a reply isn't held back by a poll that was sent along with its request" {
  with_server(() => {
    start = `{"op":"start","process":"p"}`
    poll = `{"op":"poll_task","wait_ms":60000}`
    expect write_bytes("worker", "{start}\n{poll}\n", 1s).bytes() == "{ok}\n"
  })
}

test "a worker that has disconnected is given nothing" {
  with_server(() => {
    begin_polling("gone")
    close("gone")
    start_p()
    expect next_decision() == "p #1: 1 started"
  })
}

test "a shutdown ends a poll" {
  with_server(() => {
    begin_polling("worker")
    since = checkpoint()
    send_sigterm()
    expect since.exit_codes() == [0]
    expect answer_to("worker") == "empty"
  })
}
