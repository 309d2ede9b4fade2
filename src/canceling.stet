// What it means for a cancel to be final. Only proofs use this. A new store starts out valid, and
// `State.rules` requires `is_kept` of every change.
import ./buffering
import ./protocol { Command }
import ./replay
import ./state { Key, State }
import ./values { Name }

// Each open task or timer has an event under its id, so that id can't be given out again.
pub spec fn is_valid(state: State) -> Bool {
  every key: Key {
    if state.tasks.row(key) is not none or state.timers.row(key) is not none {
      state.history.row(key) is not none
    }
  }
}

pub proof fn new_state_is_valid() { claim is_valid(State {}) }

// The task has ended, or is on its last attempt.
pub spec fn is_task_off(state: State, key: Key) -> Bool {
  state.history.row(key) is not none
    and if state.tasks.row(key) is some(task) { task.is_cancel_requested }
}

// The timer isn't open, and only an open one can fire.
pub spec fn is_timer_off(state: State, key: Key) -> Bool {
  state.history.row(key) is not none and state.timers.row(key) is none
}

pub spec fn has_taken_effect(state: State, name: Name, command: Command) -> Bool {
  match command {
    :cancel_task(cancel) => is_task_off(state, (name, cancel.task))
    :cancel_timer(cancel) => is_timer_off(state, (name, cancel.timer))
    else => true
  }
}

// What's off stays off, and such a task begins no attempt.
pub spec fn is_kept(before: State, after: State) -> Bool {
  if is_valid(before) {
    is_valid(after)
      and every key: Key {
        if is_timer_off(before, key) { is_timer_off(after, key) }
      }
      and every key: Key {
        if is_task_off(before, key) {
          is_task_off(after, key)
            and if after.tasks.row(key) is some(task) {
              before.tasks.row(key)?.attempts == task.attempts
            }
        }
      }
  }
}

// A process that has finished with nothing open stays so, whatever change comes next. Only an open
// process or task is handed out, and only an open timer fires.
pub proof fn a_finish_is_final(before: State, after: State, name: Name) {
  require buffering.is_valid(before) and replay.is_valid(before) and is_valid(before)
  require replay.is_kept(before, after) and is_kept(before, after)
  require before.has_finished(name) and before.has_nothing_open(name)
  claim after.has_finished(name) and after.has_nothing_open(name)
}
