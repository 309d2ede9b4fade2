import json
import tasks
import server/scenarios
import ./decisions
import ./scene { events_from, history_of_p, kind_of, next_decision, ok, send, send_on, with_server }
import ./timers
import ./values
import ./work

const start_request = `{"op":"start","process":"p"}`

test "a name can be started only once, even across a power failure" with scenarios {
  with_server(() => {
    expect send(start_request) == ok
    scene.restart(:power_cut)
    expect kind_of(send_on("later", start_request)) == "already_started"
    expect send_on("later", `{"op":"start","process":"q"}`) == ok
  })
}

test "when several clients start one name at once, only one succeeds" with scenarios {
  with_server(() => {
    replies =
      simulate(only: [], () => tasks.map_index(3, i => send_on("client-{i}", start_request)))
    expect replies.map(reply => kind_of(reply)).sorted()
      == ["already_started", "already_started", "ok"]
  })
}

const paid = `{"op":"signal","process":"p","name":"paid","key":"k1"}`

test "a signal's key is remembered for its own process" with scenarios {
  with_server(() => {
    expect kind_of(send(paid)) == "unknown_process"
    expect send(start_request) == ok
    expect send(`{"op":"start","process":"q"}`) == ok
    expect send(`{"op":"signal","process":"q","name":"paid","key":"k1"}`) == ok

    replies = simulate(only: [], () => tasks.map_index(2, i => send_on("client-{i}", paid)))
    expect replies == [ok, ok]
    expect send(`{"op":"signal","process":"p","name":"paid","key":"k2"}`) == ok
    expect history_of_p() == "1 started, 2 signal paid, 3 signal paid"
  })
}

// This runs many times, each with a different fault: a crash, a power loss, a full disk or a failed
// sync, at each write and sync in turn.
test "whatever fails, a confirmed signal is kept, and a repeat is recorded once" with scenarios {
  with_server(() => {
    expect send(start_request) == ok
    reply = simulate(() => send_on("unlucky", paid))

    scene.reconnect()
    if reply == ok { expect history_of_p() == "1 started, 2 signal paid" }
    expect send(paid) == ok
    expect history_of_p() == "1 started, 2 signal paid"
  })
}

test "signals are refused while the buffer is full, and accepted again after the decision" {
  now = Moment.epoch()
  ping = protocol.Signal { process: "p", name: "ping" }
  var state = State {}
  start(edit state, protocol.Start { process: "p" }, now)
  _ = decisions.deliver_next(edit state, "default", now)

  for _ in 0..1_000 { signal(edit state, ping, now) }
  expect signal(edit state, ping, now) fails :buffer_full

  _ = decisions.decide(edit state, protocol.Decide { process: "p", decision: 1 }, now)
  signal(edit state, ping, now)
  expect state.process("p").last_event == 1_003
}

fn signal_with_key(key: Str) -> Text {
  request = json.object().put("op", "signal").put("process", "p").put("name", "s").put("key", key)
  kind_of(send(request.finish()))
}

test "a full buffer lets a repeated key through, and forgets one that it refuses" with scenarios {
  set_time_limit(120s)
  with_server(() => {
    // A scene's requests take 100 ms each, so these outlast the default timeout.
    expect send(`{"op":"start","process":"p","decision_timeout_ms":600000}`) == ok
    expect next_decision() == "p #1: 1 started"
    for key in 1..=1_000 { expect signal_with_key("{key}") == "ok" }

    expect signal_with_key("1") == "ok"
    expect signal_with_key("new") == "buffer_full"
    expect scene.decide(1) == "ok"
    expect signal_with_key("new") == "ok"
    expect events_from(1_003) == "1003 signal s"
  })
}

test "a process that's at its limits uses up none of another's" {
  now = Moment.epoch()
  var state = State {}
  names: List<values.Name> = ["p", "pp"]
  for process in names {
    start(edit state, protocol.Start { process }, now)
    for _ in 0..1_000 {
      work.schedule(edit state, process, protocol.StartTask { name: "a" }, now)
      timers.set(edit state, process, protocol.SetTimer { name: "t", delay_ms: 1 }, now)
    }

    _ = decisions.deliver_next(edit state, "default", now)
    for _ in 0..1_000 {
      signal(edit state, protocol.Signal { process, name: "ping" }, now)
    }

    expect state.buffer.count_under(process) == 1_000
  }
}
