// Starts processes, and takes their signals.
import ./events { Signal, Started }
import ./news
import ./process { Process }
import ./protocol
import ./refusal { Refusal }
import ./state { State }

// A signal is refused once this many events are buffered, since one change has to record them all.
const max_buffered = 1_000

pub fn start(edit state: State, request: protocol.Start, now: Moment) {
  if state.was_started(request.process) { fail Refusal.already_started }
  timeout = Duration.from_ms(request.decision_timeout_ms)
  state.processes.insert(request.process, Process(request.queue, timeout))
  state.add_news(request.process, :started(Started { run: 1, input: request.input }), now)
}

// A signal that repeats an earlier one's key succeeds and does nothing, so it's safe to send again.
pub fn signal(edit state: State, request: protocol.Signal, now: Moment) {
  // Any other signal that's accepted is kept, once, as it was sent.
  claim if is_repeat(old state, request) {
    succeeds and identical(state, old state)
  } else if succeeds {
    sent = Signal { name: request.name, input: request.input }
    state.has_gained(request.process, :signal(sent), old state)
  }

  claim if succeeds and request.key is not none { is_repeat(state, request) }
  claim if (old state).is_between_decisions(request.process)
      and (old state).buffered_count(request.process) == 0 {
    succeeds
  }

  claim if succeeds { news.is_kept(old state, state) }

  name = request.process
  if request.key is some(key) and state.signal_keys.has((name, key)) { return }

  _ = state.open_process(name)
  if state.buffer.count_under(name) >= max_buffered { fail Refusal.buffer_full }
  state.reserve_buffer(name, request.input)
  if request.key is some(key) { state.signal_keys.insert((name, key), now) }
  state.add_news(name, :signal(Signal { name: request.name, input: request.input }), now)
}

pub spec fn is_repeat(state: State, request: protocol.Signal) -> Bool {
  request.key is some(key) and state.signal_keys.row((request.process, key)) is not none
}
