// Takes a worker's word on its attempt, which is a heartbeat, a result or a failure.
import ./buffering
import ./events { Event, TaskCompleted, TaskFailed }
import ./news
import ./outcomes
import ./protocol
import ./refusal { Refusal }
import ./state { Key, State }
import ./task { Task }
import ./values { Payload }
import ./work

const time_to_resend = 10s  // after a report is refused with `buffer_full`

pub fn heartbeat(edit state: State, beat: protocol.Heartbeat, now: Moment) -> protocol.Running {
  // Just a running attempt is heard. It's told of a cancel, and nothing is recorded.
  claim succeeds == is_running(old state, (beat.process, beat.task), beat.attempt)
  claim if succeeds {
    (old state).tasks.row((beat.process, beat.task))?.is_cancel_requested == result.cancel_requested
  }

  claim identical(state.history, old state.history) and identical(state.buffer, old state.buffer)
  claim if succeeds {
    (old state).tasks.row((beat.process, beat.task)) is some(earlier)
      and state.tasks.row((beat.process, beat.task)) is some(later)
      and has_been_heard(earlier, later, now)
  }

  key = (beat.process, beat.task)
  var task = running_task(state, key, beat.attempt)
  if task.policy.heartbeat_timeout is not none {
    task.extend_to(task.deadline_if_heard_at(now))
    state.tasks.put(key, task)
  }

  protocol.Running { cancel_requested: task.is_cancel_requested }
}

// The attempt lasts for another heartbeat's timeout, or until its whole timeout is up. It loses no
// time, and gains none past either of those.
spec fn has_been_heard(earlier: Task, later: Task, now: Moment) -> Bool {
  silence = earlier.policy.heartbeat_timeout else return identical(later, earlier)
  limit = earlier.taken_at + earlier.policy.timeout
  earlier.stage is :running(was)
    and later.stage is :running(deadline)
    and (deadline >= now + silence or deadline >= limit)
    and (deadline == was or (was < deadline <= limit and deadline <= now + silence))
}

// A refusal for a full buffer is a result and not a failure, because it may have an edit to save.
pub type ReportVerdict = accepted | buffer_full

// The first result wins, even from an attempt that has timed out, since the work has been done.
pub fn complete(edit state: State, report: protocol.CompleteTask, now: Moment) -> ReportVerdict {
  claim if is_running(old state, (report.process, report.task), report.attempt) {
    succeeds and is_safe_until(state, (report.process, report.task), now + 10s)
  }

  claim if succeeds { news.is_kept(old state, state) }

  protocol.CompleteTask { process, task: id, attempt, result } = report
  task = reported_task(state, (process, id), attempt)
  outcome = Event.task_completed(TaskCompleted { task: id, name: task.name, attempt, result })
  record_or_put_off(edit state, (process, id), attempt, outcome, result, now)
}

// Only the running attempt can fail, or a late report would spoil the attempt that replaced it.
pub fn fail_attempt(edit state: State, report: protocol.FailTask, now: Moment) -> ReportVerdict {
  claim if is_running(old state, (report.process, report.task), report.attempt) {
    succeeds and is_safe_until(state, (report.process, report.task), now + 10s)
  }

  claim if succeeds { news.is_kept(old state, state) }

  protocol.FailTask { process, task: id, attempt, reason, retry } = report
  var task = running_task(state, (process, id), attempt)
  if retry and task.has_attempts_left() {
    task.rest(now)
    state.tasks.put((process, id), task)
    return :accepted
  }

  outcome = Event.task_failed(TaskFailed { task: id, name: task.name, attempt, reason })
  record_or_put_off(edit state, (process, id), attempt, outcome, reason, now)
}

// Ends a task with a reported outcome, if there's space in the buffer for that outcome's `payload`.
fn record_or_put_off(
  edit state: State,
  key: Key,
  attempt: Int,
  take outcome: Event,
  payload: Payload,
  now: Moment,
) -> ReportVerdict {
  proved require state.tasks.row(key) is not none
  proved require outcomes.ended_task(outcome) == key.1 and buffering.is_arrival(outcome)

  state.reserve_buffer(key.0, payload) catch :buffer_full {
    return put_off(edit state, key, attempt, now)
  }

  work.end(edit state, key, outcome, now)
  proof news.arrival_is_kept(old state, state, key.0)
  :accepted
}

// Refuses a report that doesn't fit in the buffer. That's no fault of its worker's, so if the
// attempt is still running, it gets time for the report to be sent again.
fn put_off(edit state: State, key: Key, attempt: Int, now: Moment) -> ReportVerdict {
  var task = work.open_task(state, key)
  if task.is_running(attempt) {
    task.extend_to(now + time_to_resend)
    state.tasks.put(key, task)
  }

  :buffer_full
}

pub spec fn is_running(state: State, key: Key, attempt: Int) -> Bool {
  state.tasks.row(key) is some(task) and task.stage is :running(_) and 1 <= attempt == task.attempts
}

// The task has no attempt that could time out before `time`. So a worker that has reported on its
// running attempt has either been heard, or has until then to report again.
pub spec fn is_safe_until(state: State, key: Key, time: Moment) -> Bool {
  if state.tasks.row(key)?.stage is some(:running(deadline)) { deadline >= time }
}

// Looks up the task that a worker's report names.
fn reported_task(state: State, key: Key, attempt: Int) -> Task {
  task = state.tasks.get(key) else {
    fail if work.was_scheduled(state, key) { Refusal.task_ended } else { Refusal.unknown_task }
  }

  if not task.has_had(attempt) { fail Refusal.unknown_task }
  task
}

// The same, for what only the running attempt may send.
fn running_task(state: State, key: Key, attempt: Int) -> Task {
  task = reported_task(state, key, attempt)
  if not task.is_running(attempt) { fail Refusal.stale_attempt }
  task
}
