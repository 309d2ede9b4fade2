// Why a request was refused. The client gets its `error_name` and its message.
pub table Refusal   | message: Str {
  already_started   | "a process with this name has already been started"
  unknown_process   | "no process has this name"
  finished          | "the process has finished"
  unseen_signals    | "signals arrived during the decision, so it will be delivered again"
  undecided_signals | "a worker has to decide on the process's signals first"
  stale_decision    | "this decision isn't outstanding"
  unread_events     | "replay every page, then answer again with `seen` set to the last event's id"
  buffer_full       | "too much is waiting for a decision to end, so try again later"
  too_many_timers   | "the process would have too many open timers"
  too_many_tasks    | "the process would have too many open tasks"
  unknown_task      | "there's no such task, or no such attempt at it"
  unknown_timer     | "there's no such timer"
  task_ended        | "the task already has an outcome"
  stale_attempt     | "this attempt has already failed or timed out"
  unavailable       | "the server has no room for more open work, so try again later"
}

// An operator's `undecided_signals` is the same error as a worker's, with a message of its own.
pub fn Refusal.error_name(self) -> Str {
  if self is :undecided_signals { Refusal.unseen_signals.name } else { @name }
}
