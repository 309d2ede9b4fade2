// A scene has no memory limit, so test/full.py is what fills a whole server.
import ./attempts
import ./clients
import ./decisions
import ./protocol { Command }
import ./reports
import ./timers

expect capacity_within(128 << 20) == 16 << 20
expect capacity_within(256 << 20) == 48 << 20
expect capacity_within(1 << 30) == 432 << 20

test "a start may take the rows to a third of their room, and anything else to all of it" {
  before = Usage { processes: 1, bytes: 10 }
  expect allows(before, Usage { processes: 2, bytes: 100 }, 300)
  expect not allows(before, Usage { processes: 2, bytes: 101 }, 300)
  expect allows(before, Usage { processes: 1, bytes: 300 }, 300)
  expect not allows(before, Usage { processes: 1, bytes: 301 }, 300)
}

// Otherwise a full server would refuse polls and reports.
test "a row takes the same room at every stage, and gives it back when it ends" {
  now = Moment.epoch()
  var state = State {}
  clients.start(edit state, protocol.Start { process: "p", queue: "q" }, now)
  expect Usage.of(state) == Usage { processes: 1, bytes: 133 }
  _ = decisions.deliver_next(edit state, "q", now)
  expect Usage.of(state).bytes == 133

  commands: List<Command> = [
    :start_task(protocol.StartTask { name: "a" }),
    :set_timer(protocol.SetTimer { name: "soon", delay_ms: 0 }),
  ]
  _ = decisions.decide(edit state, protocol.Decide { process: "p", decision: 1, commands }, now)
  busy = Usage { processes: 1, bytes: 133 + 135 + 139 }
  expect Usage.of(state) == busy
  _ = attempts.assign_next(edit state, "q", now)
  expect Usage.of(state) == busy
  _ = reports.fail_attempt(edit state, protocol.FailTask { process: "p", task: 3, attempt: 1 }, now)
  expect Usage.of(state) == busy

  _ = reports.complete(edit state, protocol.CompleteTask { process: "p", task: 3, attempt: 1 }, now)
  timers.fire(edit state, ("p", 4), now)
  expect Usage.of(state).bytes == 133
}
