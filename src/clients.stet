// What the outside world can do to a process.
import ./events { Signal, Started }
import ./process { Process }
import ./protocol
import ./refusal { Refusal }
import ./state { State }

// A signal is refused once this many events are buffered, since one change has to record them all.
const max_buffered = 1_000

pub fn start(edit state: State, request: protocol.Start, now: Moment) {
  if state.was_started(request.process) { fail Refusal.already_started }
  timeout = Duration.from_ms(request.decision_timeout_ms)
  state.processes.insert(request.process, Process(request.queue, timeout))
  state.add_news(request.process, :started(Started { run: 1, input: request.input }), now)
}

// A signal that repeats an earlier one's key succeeds and does nothing, so it's safe to send again.
pub fn signal(edit state: State, request: protocol.Signal, now: Moment) {
  name = request.process
  if request.key is some(key) and state.signal_keys.has((name, key)) { return }

  _ = state.open_process(name)
  if state.buffer.count_under(name) >= max_buffered { fail Refusal.buffer_full }
  state.reserve_buffer(name, request.input)
  if request.key is some(key) { state.signal_keys.insert((name, key), now) }
  state.add_news(name, :signal(Signal { name: request.name, input: request.input }), now)
}
