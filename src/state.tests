// These tests break each of `State.rules` on purpose, which no request does.
import server/saved_state { fake_tx, run_rules }
import ./clients
import ./decisions
import ./protocol
import ./timers
import ./work

const now = Moment.epoch()

// Returns the rule that an edit breaks. At first, "p" is with a worker and has a buffered signal,
// "q" has an open task, and "r" has an open timer and has had a decision taken back.
fn broken_rule(make_edit: fn(edit State)) -> Text {
  var before = State {}
  clients.start(edit before, protocol.Start { process: "p" }, now)
  _ = decisions.deliver_next(edit before, "default", now)
  clients.signal(edit before, protocol.Signal { process: "p", name: "s", key: "k" }, now)
  clients.start(edit before, protocol.Start { process: "r" }, now)
  _ = decisions.deliver_next(edit before, "default", now)
  decisions.withdraw(edit before, "r", now)
  timers.set(edit before, "r", protocol.SetTimer { name: "t", delay_ms: 1 }, now)
  clients.start(edit before, protocol.Start { process: "q" }, now)
  work.schedule(edit before, "q", protocol.StartTask { name: "a" }, now)

  var after = copy before, tx = fake_tx("", now)
  tx.skip_proof()
  make_edit(edit after)
  run_rules(before, after, edit tx)
  if tx.broken_rule is some(failure) { "{failure.text()}" } else { "none" }
}

test "a fair change breaks no rule" {
  expect broken_rule(state => decisions.withdraw(edit state, "p", now)) == "none"
}

test "a recorded event can't be replaced or removed" {
  other = Entry { at: now, event: :decided }
  expect broken_rule(state => state.history.put(("p", 1), other)).contains("never changes")
  expect broken_rule(state => state.history.remove(("p", 1))).contains("never changes")
}

test "an outstanding decision can't be delivered again" {
  rule = broken_rule(state => state.edit_process("p", process => {
    process.end_decision()
    process.mark_due(now)
    process.deliver(now)
  }))

  expect rule.contains("isn't delivered")
}

test "nothing can be recorded during a decision" {
  expect broken_rule(state => { _ = state.record("p", :decided, now) }).contains("doesn't grow")
}

test "a process can't finish with a buffered signal" {
  expect broken_rule(state => state.processes.remove("p")).contains("doesn't finish")
}

test "a decision can't end and leave its buffer behind" {
  expect broken_rule(state => state.edit_process("p", process => process.end_decision()))
    .contains("leaves nothing")
}

test "a process can't finish with an open task" {
  expect broken_rule(state => state.processes.remove("q")).contains("no open task")
}

test "a process can't finish with an open timer" {
  expect broken_rule(state => state.processes.remove("r")).contains("no open timer")
}

test "a process's deliveries can't be numbered afresh" {
  fresh = Process("default", 30s)
  expect broken_rule(state => state.processes.put("r", fresh)).contains("new number")
}

test "a signal's key can't be removed" {
  expect broken_rule(state => state.signal_keys.remove(("p", "k"))).contains("never forgotten")
}
