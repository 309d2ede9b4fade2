// What it means for each buffered event to be recorded once, in order of arrival. Only proofs use
// this. A new store starts out valid, and `State.rules` requires `is_kept` of every change.
import ./events { Event }
import ./state { Key, State }
import ./values { Name }

// Only a process that a worker holds has a buffer. It has arrivals, numbered from 0 with no gaps.
pub spec fn is_valid(state: State) -> Bool {
  every key: (Name, Int) {
    is_in_use = 0 <= key.1 < state.buffered_count(key.0)
    match state.buffer.row(key) {
      some(event) => is_in_use and state.is_held(key.0) and is_arrival(event)
      none => not is_in_use
    }
  }
}

pub proof fn new_state_is_valid() { claim is_valid(State {}) }

// Whether this is an event that can happen while a worker is deciding.
pub spec fn is_arrival(event: Event) -> Bool {
  event is :signal(_) | :timer_fired(_) | :task_completed(_) | :task_failed(_) | :task_timed_out(_)
}

pub spec fn is_kept(before: State, after: State) -> Bool {
  if is_valid(before) {
    is_valid(after) and every name: Name {
      if before.is_held(name) {
        if after.is_held(name) {
          stays_buffered(before, after, name)
        } else {
          is_recorded(before, after, name)
        }
      }
    }
  }
}

// Each event keeps its position, so a new one can only go behind them.
spec fn stays_buffered(before: State, after: State, name: Name) -> Bool {
  every position: Int {
    before.buffer.row((name, position)) is none
      or identical(after.buffer.row((name, position)), before.buffer.row((name, position)))
  }
}

spec fn is_recorded(before: State, after: State, name: Name) -> Bool {
  any previous: Int { is_recorded_after(before, after, name, previous) }
}

// The history has gained the whole buffer, unchanged and in order, right after the event
// `previous`. It has gained no other arrival, so none is there twice.
pub spec fn is_recorded_after(before: State, after: State, name: Name, previous: Int) -> Bool {
  previous >= 0 and previous + before.buffered_count(name) <= Int.max_value() and every key: Key {
    if key.0 == name {
      if previous < key.1 <= previous + before.buffered_count(name) {
        after.new_event(key, before) is some(event)
          and identical(before.buffered_at(name, key.1 - previous - 1), some(event))
      } else {
        not (after.new_event(key, before) is some(other) and is_arrival(other))
      }
    }
  }
}
