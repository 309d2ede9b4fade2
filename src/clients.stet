// What the outside world can do to a process.
import ./buffering
import ./canceling
import ./decisions
import ./events { FinishRequested, Signal, Started }
import ./news
import ./outcomes
import ./process { Process }
import ./protocol
import ./refusal { Refusal }
import ./replay
import ./state { Key, State }
import ./values { EventId, Name }

// A signal is refused once this many events are buffered, since one change has to record them all.
const max_buffered = 1_000

pub fn start(edit state: State, request: protocol.Start, now: Moment) {
  if state.was_started(request.process) { fail Refusal.already_started }
  timeout = Duration.from_ms(request.decision_timeout_ms)
  state.processes.insert(request.process, Process(request.queue, timeout))
  state.add_news(request.process, :started(Started { run: 1, input: request.input }), now)
}

// A signal that repeats an earlier one's key succeeds and does nothing, so it's safe to send again.
pub fn signal(edit state: State, request: protocol.Signal, now: Moment) {
  // Any other signal that's accepted is kept, once, as it was sent.
  claim if is_repeat(old state, request) {
    succeeds and identical(state, old state)
  } else if succeeds {
    sent = Signal { name: request.name, input: request.input }
    state.has_gained(request.process, :signal(sent), old state)
  }

  claim if succeeds and request.key is not none { is_repeat(state, request) }
  claim if (old state).is_between_decisions(request.process)
      and (old state).buffered_count(request.process) == 0 {
    succeeds
  }

  claim if succeeds { news.is_kept(old state, state) }

  name = request.process
  if request.key is some(key) and state.signal_keys.has((name, key)) { return }

  _ = state.open_process(name)
  if state.buffer.count_under(name) >= max_buffered { fail Refusal.buffer_full }
  state.reserve_buffer(name, request.input)
  if request.key is some(key) { state.signal_keys.insert((name, key), now) }
  state.add_news(name, :signal(Signal { name: request.name, input: request.input }), now)
}

pub spec fn is_repeat(state: State, request: protocol.Signal) -> Bool {
  request.key is some(key) and state.signal_keys.row((request.process, key)) is not none
}

// Finishes a process without a worker. Even an operator can't finish it with an unseen signal.
pub fn finish(edit state: State, request: protocol.FinishProcess, now: Moment) {
  // Nothing but an unseen signal stops an open process from finishing.
  claim succeeds
    == ((old state).processes.row(request.process) is not none
      and not (old state).has_buffered_signal(request.process)
      and not has_undecided_signal(old state, request.process))
  claim if fails { identical(state, old state) }

  // It leaves nothing that could be handed out or could fire.
  claim if succeeds { state.has_nothing_open(request.process) }
  claim if succeeds and replay.is_valid(old state) { state.has_finished(request.process) }

  // The rest is what `State.rules` needs to know.
  claim if succeeds { state.has_released(request.process, old state) }
  claim if succeeds and (old state).is_held(request.process) {
    state.buffered_count(request.process) == 0
  }

  claim if succeeds { outcomes.stay_sound(old state, state) }
  claim if succeeds { buffering.is_kept(old state, state) }
  claim if succeeds { replay.is_kept(old state, state) }
  claim if succeeds { news.is_kept(old state, state) }
  claim if succeeds { canceling.is_kept(old state, state) }

  name = request.process
  process = state.open_process(name)
  if decisions.has_buffered_signals(state, name) or has_signal_since_decision(state, name) {
    fail Refusal.unseen_signals
  }

  if process.is_outstanding() { decisions.withdraw(edit state, name, now) }
  spec released = state
  record_finish(edit state, request, now)
  proof finish_keeps_buffer(old state, released, state, name)
  proof finish_keeps_rules(old state, released, state, name)
}

fn record_finish(edit state: State, request: protocol.FinishProcess, now: Moment) {
  proved require state.is_between_decisions(request.process)
  claim has_closed_on_request(old state, state, request.process)
  claim state.tasks.count_in(:under(request.process)) == 0
  claim state.timers.count_in(:under(request.process)) == 0
  claim outcomes.stay_sound(old state, state)
  claim canceling.is_kept(old state, state)

  protocol.FinishProcess { process, reason, result: outcome } = request
  _ = state.record(process, :finish_requested(FinishRequested { reason }), now)
  decisions.finish(edit state, process, outcome, now)
}

// However long the history is, this reads no more than one answer's events, and those of the tasks
// and timers that were open after it.
fn has_signal_since_decision(state: State, name: Name) -> Bool {
  claim result == has_undecided_signal(state, name)

  for row in state.history.all().under(name).reversed() {
    invariant every key: Key {
      if key.0 == name and _rest.rows_left().get(key) is none {
        state.history.row(key)?.event is not some(:decided | :signal(_))
      }
    }

    event = row.value().event
    if event is :decided { return false }
    if event is :signal(_) { return true }
  }

  false
}

spec fn has_undecided_signal(state: State, name: Name) -> Bool {
  any id: EventId {
    state.history.row((name, id))?.event is some(:signal(_))
      and not news.is_decided_on(state, (name, id))
  }
}

// The process has closed with a `finished`, and has recorded no decision and no arrival.
spec fn has_closed_on_request(before: State, after: State, name: Name) -> Bool {
  after.has_released(name, before)
    and after.processes.row(name) is none
    and identical(after.buffer, before.buffer)
    and every key: Key {
      after.new_event(key, before) is none
        | some(:finish_requested(_) | :task_canceled(_) | :finished(_))
    }
    and any id: EventId { after.new_event((name, id), before) is some(:finished(_)) }
}

// The process is open and nobody holds it. If a worker did, its buffer has been recorded.
spec fn was_taken_back(before: State, after: State, name: Name) -> Bool {
  after.only_adds_to(name, before)
    and if before.is_held(name) {
      after.has_moved_buffer(name, before.buffered_count(name), before)
    } else {
      identical(after, before)
    }
}

proof fn finish_keeps_buffer(open: State, released: State, closed: State, name: Name) {
  require was_taken_back(open, released, name) and has_closed_on_request(released, closed, name)
  require buffering.is_kept(open, released)
  claim buffering.is_kept(open, closed)

  if not buffering.is_valid(open) or not open.is_held(name) { return }
  prove every previous: Int {
    if buffering.is_recorded_after(open, released, name, previous) {
      buffering.is_recorded_after(open, closed, name, previous)
    }
  }
}

proof fn finish_keeps_rules(open: State, released: State, closed: State, name: Name) {
  require not open.has_buffered_signal(name) and not has_undecided_signal(open, name)
  require was_taken_back(open, released, name) and has_closed_on_request(released, closed, name)
  require replay.is_kept(open, released) and news.is_kept(open, released)
  claim closed.has_released(name, open)
  claim if replay.is_valid(open) and open.processes.row(name) is not none {
    closed.has_finished(name)
  }

  claim replay.is_kept(open, closed)
  claim news.is_kept(open, closed)

  prove every key: Key { closed.new_event(key, open) is not some(:signal(_)) }
  prove if replay.is_valid(open) and open.processes.row(name) is some(process) {
    open.history.row((name, process.first_event)) is not none
  }
}
