// What a history is made of. These types are both saved to disk and sent to workers.
import json { Json }
import ./values { DelayMs, EventId, Name, Payload }

pub type Event =
  | started(Started)
  | signal(Signal)
  | decided  // A worker saw exactly the events before this one.
  | task_scheduled(TaskScheduled)
  | cancel_requested(CancelRequested)  // The task is still open, until its outcome.
  | task_completed(TaskCompleted)
  | task_failed(TaskFailed)
  | task_timed_out(TaskTimedOut)
  | task_canceled(TaskCanceled)  // No attempt was running, or its process finished first.
  | timer_set(TimerSet)
  | timer_fired(TimerFired)
  | timer_canceled(TimerCanceled)
  | rolled_over                        // The next event starts a fresh run.
  | finish_requested(FinishRequested)  // An operator, and not a worker, is finishing the process.
  | finished(Finished)

pub Event is Json { tag = :member("type") }

pub data Started is Json { run: Int, input: Payload }
pub data Signal is Json { name: Name, input: Payload }

// A task's id is that of the event that scheduled it.
pub data TaskScheduled is Json { name: Name, queue: Name, input: Payload }
pub data CancelRequested is Json { task: EventId, name: Name }
pub data TaskCompleted is Json { task: EventId, name: Name, attempt: Int, result: Payload }
pub data TaskFailed is Json { task: EventId, name: Name, attempt: Int, reason: Payload }
pub data TaskTimedOut is Json { task: EventId, name: Name, attempt: Int }
pub data TaskCanceled is Json { task: EventId, name: Name }

// A timer's id is that of the event that set it.
pub data TimerSet is Json { name: Name, delay_ms: DelayMs }
pub data TimerFired is Json { timer: EventId, name: Name }
pub data TimerCanceled is Json { timer: EventId, name: Name }

pub data FinishRequested is Json { reason: Payload }
pub data Finished is Json { result: Payload }

// An event as a history holds it, with the time at which it was recorded.
pub data Entry { at: Moment, event: Event }
