// What it means for a worker to be shown whatever happens to a process. Only proofs use this. A new
// store starts out valid, and `State.rules` requires `is_kept` of every change.
import ./buffering
import ./events { Event }
import ./replay
import ./state { Key, State }
import ./values { EventId, Name }

// Everything is news, except what a worker's own answer has already told it.
spec fn is_news(event: Event) -> Bool {
  event is not :decided
    | :task_scheduled(_)
    | :cancel_requested(_)
    | :timer_set(_)
    | :timer_canceled(_)
    | :rolled_over
    | :finished(_)
}

pub spec fn is_decided_on(state: State, key: Key) -> Bool {
  any id: EventId {
    id > key.1 and state.history.row((key.0, id))?.event is some(:decided)
  }
}

pub spec fn is_valid(state: State) -> Bool {
  every key: Key { is_decided_on(state, key) or may_be_undecided(state, key) } and every key: Key {
    if state.history.row(key)?.event is some(:finished(_)) { state.processes.row(key.0) is none }
  }
}

pub proof fn new_state_is_valid() { claim is_valid(State {}) }

// An open process with news isn't idle, and its delivery includes that news. A process that has
// finished has no signal left to decide on.
spec fn may_be_undecided(state: State, key: Key) -> Bool {
  event = state.history.row(key)?.event else return true
  process = state.processes.row(key.0) else return event is not :signal(_)
  if is_news(event) {
    process.decision is not :idle and process.first_event <= key.1 <= process.last_event
  }
}

pub spec fn is_kept(before: State, after: State) -> Bool {
  if buffering.is_valid(before) and replay.is_valid(before) and is_valid(before) {
    is_valid(after)
      and was_delivered_first(before, after)
      and closes_only_by_finishing(before, after)
  }
}

// The first decision that follows a piece of news was made on a delivery that included it.
spec fn was_delivered_first(before: State, after: State) -> Bool {
  every key: Key {
    if after.history.row(key) is some(entry)
        and is_news(entry.event)
        and is_decided_on(after, key)
        and not is_decided_on(before, key) {
      before.is_held(key.0) and before.first_event(key.0) <= key.1 <= before.last_event(key.0)
    }
  }
}

spec fn closes_only_by_finishing(before: State, after: State) -> Bool {
  every name: Name {
    if before.processes.row(name) is not none and after.processes.row(name) is none {
      any id: EventId { after.new_event((name, id), before) is some(:finished(_)) }
    }
  }
}

// ## An event arrives

pub proof fn arrival_is_kept(before: State, after: State, name: Name) {
  require after.has_extended(name, before)
  require every key: Key {
    if after.new_event(key, before) is some(event) { buffering.is_arrival(event) }
  }

  require before.processes.row(name) is not none
  require after.processes.differs_only_at(before.processes, name)
  require after.is_due(name) or after.is_held(name)
  require after.first_event(name) == before.first_event(name)
  claim is_kept(before, after)
}
