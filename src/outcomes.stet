// What it means for each task to get exactly one outcome. Only proofs use this. A new store starts
// out valid, and `State.rules` requires `is_kept` of every change.
import ./events { Event }
import ./state { Key, State }
import ./values { EventId, Name }

// A task that was scheduled is either open with no outcome, or has ended with exactly one, in the
// history or on its way there in the buffer. Nothing else has an outcome.
pub spec fn is_valid(state: State) -> Bool {
  every key: Key { is_accounted_for(state, key) } and buffer_schedules_nothing(state)
}

pub proof fn new_state_is_valid() { claim is_valid(State {}) }

pub spec fn is_accounted_for(state: State, task: Key) -> Bool {
  was_scheduled = state.history.row(task)?.event is some(:task_scheduled(_))
  if state.tasks.row(task) is not none {
    was_scheduled and has_no_outcome(state, task)
  } else if was_scheduled {
    not has_no_outcome(state, task) and has_at_most_one_outcome(state, task)
  } else {
    has_no_outcome(state, task)
  }
}

pub spec fn has_no_outcome(state: State, task: Key) -> Bool {
  every id: EventId { not is_recorded_at(state, task, id) }
    and every position: Int { not is_buffered_at(state, task, position) }
}

pub spec fn has_at_most_one_outcome(state: State, task: Key) -> Bool {
  every a: EventId, b: EventId {
    if is_recorded_at(state, task, a) and is_recorded_at(state, task, b) { a == b }
  }
    and every a: Int, b: Int {
      if is_buffered_at(state, task, a) and is_buffered_at(state, task, b) { a == b }
    }
    and every id: EventId, position: Int {
      not (is_recorded_at(state, task, id) and is_buffered_at(state, task, position))
    }
}

pub spec fn is_recorded_at(state: State, task: Key, id: EventId) -> Bool {
  state.history.row((task.0, id)) is some(entry) and ended_task(entry.event) == task.1
}

pub spec fn is_buffered_at(state: State, task: Key, position: Int) -> Bool {
  state.buffer.row((task.0, position)) is some(event) and ended_task(event) == task.1
}

spec fn buffer_schedules_nothing(state: State) -> Bool {
  every key: (Name, Int) { state.buffer.row(key) is not some(:task_scheduled(_)) }
}

// Returns the task that an event is the outcome of.
pub spec fn ended_task(event: Event) -> EventId? {
  match event {
    :task_completed(outcome) => outcome.task
    :task_failed(outcome) => outcome.task
    :task_timed_out(outcome) => outcome.task
    :task_canceled(outcome) => outcome.task
    :started(_)
      | :signal(_)
      | :decided
      | :task_scheduled(_)
      | :cancel_requested(_)
      | :timer_set(_)
      | :timer_fired(_)
      | :timer_canceled(_)
      | :rolled_over
      | :finish_requested(_)
      | :finished(_) => none
  }
}

pub spec fn is_about_a_task(event: Event) -> Bool {
  event is :task_scheduled(_) or ended_task(event) is not none
}

pub spec fn is_kept(before: State, after: State) -> Bool {
  if is_valid(before) { is_valid(after) }
}

// ## Ending a task

pub proof fn ending_is_kept(before: State, after: State, task: Key, outcome: Event) {
  require ended_task(outcome) == task.1
  require before.tasks.row(task) is not none and after.tasks.row(task) is none
  require after.tasks.differs_only_at(before.tasks, task)
  require after.has_gained(task.0, outcome, before)
  claim is_kept(before, after)

  if not is_valid(before) { return }

  // The other tasks have the same outcomes as before, in the same places.
  prove every other: Key {
    if other != task { is_accounted_for(after, other) }
  } by {
    prove every id: EventId {
      is_recorded_at(after, other, id) == is_recorded_at(before, other, id)
    }

    prove every position: Int {
      is_buffered_at(after, other, position) == is_buffered_at(before, other, position)
    }
  }
}
