// What it means for a history to show which events each decision's worker was given. Only proofs
// use this. A new store starts out valid, and `State.rules` requires `is_kept` of every change.
import ./buffering
import ./state { Key, State }
import ./values { Name }

pub spec fn is_valid(state: State) -> Bool { has_no_gaps(state) and knows_each_run(state) }

pub proof fn new_state_is_valid() { claim is_valid(State {}) }

// An open process has an event for each id up to its `last_event`, and no others. One that isn't
// open either has no events, or has a first one, which keeps its name from being used again.
spec fn has_no_gaps(state: State) -> Bool {
  every key: Key {
    match state.processes.row(key.0) {
      some(process) => (state.history.row(key) is not none) == (key.1 <= process.last_event)
      none => state.history.row(key) is none or state.history.row((key.0, 1)) is not none
    }
  }
}

// An open process's `first_event`, where its deliveries begin, is its latest `started`.
spec fn knows_each_run(state: State) -> Bool {
  every key: Key {
    if state.processes.row(key.0) is some(process) and key.1 >= process.first_event {
      (state.history.row(key)?.event is some(:started(_))) == (key.1 == process.first_event)
    }
  }
}

pub spec fn is_kept(before: State, after: State) -> Bool {
  if buffering.is_valid(before) and is_valid(before) {
    is_valid(after)
      and deliveries_stand_still(before, after)
      and decided_follows_delivery(before, after)
      and finished_stays_finished(before, after)
  }
}

// While a worker holds a process, its row goes on saying which events were delivered.
spec fn deliveries_stand_still(before: State, after: State) -> Bool {
  every name: Name {
    if after.is_held(name) {
      after.first_event(name) == before.first_event(name)
        and after.last_event(name) == before.last_event(name)
    }
  }
}

spec fn decided_follows_delivery(before: State, after: State) -> Bool {
  every key: Key {
    if after.new_event(key, before) is some(:decided) {
      before.is_held(key.0) and key.1 == before.last_event(key.0) + 1
    }
  }
}

spec fn finished_stays_finished(before: State, after: State) -> Bool {
  every key: Key {
    if before.has_finished(key.0) {
      after.has_finished(key.0) and after.new_event(key, before) is none
    }
  }
}
