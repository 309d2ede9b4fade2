// Why a request was refused. The client gets the case's name and its message.
pub table Refusal | message: Str {
  already_started | "a process with this name has already been started"
  unknown_process | "no process has this name"
  finished        | "the process has finished"
  unseen_signals  | "signals arrived during the decision, so it will be delivered again"
  stale_decision  | "this decision isn't outstanding"
  unread_events   | "replay every page, then answer again with `seen` set to the last event's id"
  buffer_full     | "too much is waiting for a decision to end, so try again later"
  too_many_timers | "the process would have too many open timers"
  too_many_tasks  | "the process would have too many open tasks"
  unknown_task    | "there's no such task, or no such attempt at it"
  unknown_timer   | "there's no such timer"
  task_ended      | "the task already has an outcome"
  stale_attempt   | "this attempt has already failed or timed out"
  unavailable     | "the server has no room for more open work, so try again later"
}
