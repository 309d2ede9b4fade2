// Finishes a process, at a worker's command or an operator's request. Either way, unseen signals
// are ruled out first, then any decision ends, and then `close` does the rest.
import ./buffering
import ./canceling
import ./decisions
import ./events { Finished, FinishRequested }
import ./news
import ./outcomes
import ./protocol
import ./refusal { Refusal }
import ./replay
import ./state { Key, State }
import ./timers
import ./values { EventId, Name, Payload }
import ./work

pub type Finisher = worker | operator(reason: Payload)

// Finishes a process without a worker. Even an operator can't finish it with an unseen signal.
pub fn by_request(edit state: State, request: protocol.FinishRequest, now: Moment) {
  // Nothing but an unseen signal stops an open process from finishing.
  claim succeeds
    == ((old state).processes.row(request.process) is not none
      and not (old state).has_buffered_signal(request.process)
      and not has_undecided_signal(old state, request.process))
  claim if fails { identical(state, old state) }

  // It leaves nothing that could be handed out or could fire.
  claim if succeeds { state.has_nothing_open(request.process) }
  claim if succeeds and replay.is_valid(old state) { state.has_finished(request.process) }

  // The rest is what `State.rules` needs to know.
  claim if succeeds { state.has_released(request.process, old state) }
  claim if succeeds and (old state).is_held(request.process) {
    state.buffered_count(request.process) == 0
  }

  claim if succeeds { state.has_kept_proved_rules(old state) }

  name = request.process
  process = state.open_process(name)
  if has_buffered_signals(state, name) or has_signal_since_decision(state, name) {
    fail Refusal.undecided_signals
  }

  if process.is_outstanding() { decisions.withdraw(edit state, name, now) }
  spec released = state
  finisher = Finisher.operator(request.reason)
  close(edit state, name, finisher, request.result, now)
  proof closing_keeps_rules(old state, released, state, name, finisher)
}

pub fn close(edit state: State, name: Name, finisher: Finisher, result: Payload, now: Moment) {
  proved require state.is_between_decisions(name)
  claim has_closed(old state, state, name, finisher)
  claim state.tasks.count_in(:under(name)) == 0 and state.timers.count_in(:under(name)) == 0
  claim outcomes.is_kept(old state, state)
  claim canceling.is_kept(old state, state)

  if finisher is :operator(reason) {
    _ = state.record(name, :finish_requested(FinishRequested { reason }), now)
  }

  work.cancel_all(edit state, name, now)
  timers.drop_all(edit state, name)
  _ = state.record(name, :finished(Finished { result }), now)
  state.processes.remove(name)
}

pub fn has_buffered_signals(state: State, name: Name) -> Bool {
  claim result == state.has_buffered_signal(name)

  state.buffer.all().under(name).values().any(event => event is :signal(_))
}

// However long the history is, this reads no more than one answer's events, and those of the tasks
// and timers that were open after it.
fn has_signal_since_decision(state: State, name: Name) -> Bool {
  claim result == has_undecided_signal(state, name)

  for row in state.history.all().under(name).reversed() {
    invariant every key: Key {
      if key.0 == name and _rest.rows_left().get(key) is none {
        state.history.row(key)?.event is not some(:decided | :signal(_))
      }
    }

    event = row.value().event
    if event is :decided { return false }
    if event is :signal(_) { return true }
  }

  false
}

// ## Terms for proofs

spec fn has_undecided_signal(state: State, name: Name) -> Bool {
  any id: EventId {
    state.history.row((name, id))?.event is some(:signal(_))
      and not news.is_decided_on(state, (name, id))
  }
}

// The process has closed with a `finished`. It has recorded nothing else but canceled tasks, and an
// operator's request.
spec fn has_closed(before: State, after: State, name: Name, finisher: Finisher) -> Bool {
  after.has_released(name, before)
    and after.processes.row(name) is none
    and identical(after.buffer, before.buffer)
    and every key: Key {
      match after.new_event(key, before) {
        none | some(:task_canceled(_) | :finished(_)) => true
        some(:finish_requested(_)) => finisher is :operator(_)
        else => false
      }
    }
    and any id: EventId { after.new_event((name, id), before) is some(:finished(_)) }
}

// `released` is the state once any decision has ended. No signal is left to decide on by then.
pub proof fn closing_keeps_rules(
  open: State,
  released: State,
  closed: State,
  name: Name,
  finisher: Finisher,
) {
  require released.only_adds_to_unheld(name, open) and has_closed(released, closed, name, finisher)
  require released.has_decided(name, open) or not has_undecided_signal(open, name)
  require every key: Key { released.new_event(key, open) is not some(:signal(_)) }
  require open.processes.row(name) is not none
  require buffering.is_kept(open, released)
  require replay.is_kept(open, released)
  require news.is_kept(open, released)
  claim closed.has_released(name, open)
  claim if replay.is_valid(open) { closed.has_finished(name) }
  claim buffering.is_kept(open, closed)
  claim replay.is_kept(open, closed)
  claim news.is_kept(open, closed)

  prove every key: Key { closed.new_event(key, open) is not some(:signal(_)) }
  prove if replay.is_valid(open) { open.history.row((name, open.first_event(name))) is not none }

  if not buffering.is_valid(open) or not open.is_held(name) { return }
  prove every previous: Int {
    if buffering.is_recorded_after(open, released, name, previous) {
      buffering.is_recorded_after(open, closed, name, previous)
    }
  }
}
