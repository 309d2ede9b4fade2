import tasks
import server/scenarios { power_loss }
import ./decisions
import ./scene { ok, send, send_on, status, with_server }

const start_p = `{"op":"start","process":"p"}`

test "a name can be started only once, even across a power failure" with scenarios {
  with_server(() => {
    expect send(start_p) == ok
    power_loss()
    scenarios.start([])
    expect status(send_on("later", start_p)) == "already_started"
    expect send_on("later", `{"op":"start","process":"q"}`) == ok
  })
}

test "when several clients start one name at once, only one succeeds" with scenarios {
  with_server(() => {
    replies = simulate(only: [], () => tasks.map_index(3, i => send_on("client-{i}", start_p)))
    expect replies.map(reply => status(reply)).sorted()
      == ["already_started", "already_started", "ok"]
  })
}

test "signals are refused while the buffer is full, and accepted again after the decision" {
  now = Moment.epoch()
  ping = protocol.Signal { process: "p", name: "ping" }
  var state = State {}
  start(edit state, protocol.Start { process: "p" }, now)
  _ = decisions.deliver_next(edit state, "default")

  for _ in 0..1_000 { signal(edit state, ping, now) }
  expect signal(edit state, ping, now) fails :buffer_full

  decisions.decide(edit state, protocol.Decide { process: "p", decision: 1 }, now)
  signal(edit state, ping, now)
  expect state.process("p").last_event == 1_003
}
