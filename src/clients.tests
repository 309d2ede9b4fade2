import tasks
import server/scenarios { power_loss }
import ./scene { ok, send, send_on, status, with_server }

with scenarios

const start_p = `{"op":"start","process":"p"}`

test "a name can be started only once, even across a power failure" {
  with_server(() => {
    expect send(start_p) == ok
    power_loss()
    scenarios.start([])
    expect status(send_on("later", start_p)) == "already_started"
    expect send_on("later", `{"op":"start","process":"q"}`) == ok
  })
}

test "when several clients start one name at once, only one succeeds" {
  with_server(() => {
    replies = simulate(only: [], () => tasks.map_index(3, i => send_on("client-{i}", start_p)))
    expect replies.map(reply => status(reply)).sorted()
      == ["already_started", "already_started", "ok"]
  })
}
