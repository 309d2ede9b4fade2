// Schedules tasks, hands them to workers, and records their outcomes. A task is open while it has a
// row, and `end` is the only way to remove that.
import ./canceling
import ./events { CancelRequested, Event, TaskCanceled, TaskCompleted, TaskFailed, TaskScheduled }
import ./events { TaskTimedOut }
import ./news
import ./outcomes
import ./protocol
import ./refusal { Refusal }
import ./state { Key, State }
import ./task { Policy, Task }
import ./values { EventId, Name }

const max_open_tasks = 1_000   // for one process
const time_to_resend = 10s     // after a report is refused with `buffer_full`
const time_to_reconnect = 10s  // after a restart

pub fn schedule(edit state: State, process: Name, command: protocol.StartTask, now: Moment) {
  proved require state.is_between_decisions(process)
  claim if succeeds { state.only_adds_to(process, old state) }
  claim if succeeds { outcomes.stay_sound(old state, state) }
  claim if succeeds { state.has_recorded_commands(process, old state) }
  claim if succeeds { state.is_in_same_run(process, old state) }
  claim if succeeds { canceling.is_kept(old state, state) }

  if state.tasks.count_under(process) >= max_open_tasks { fail Refusal.too_many_tasks }

  name = command.name
  queue = command.queue else state.process(process).queue
  event = Event.task_scheduled(TaskScheduled { name, queue, input: command.input })
  id = state.record(process, event, now)

  policy = Policy {
    timeout: Duration.from_ms(command.timeout_ms),
    heartbeat_timeout: command.heartbeat_timeout_ms.map(ms => Duration.from_ms(ms)),
    max_attempts: command.max_attempts,
    retry_delay: Duration.from_ms(command.retry_delay_ms),
  }

  state.tasks.insert((process, id), Task(name, queue, policy, now))
}

// Begins an attempt at the task that has waited longest in this queue, if there is one.
pub fn assign_next(edit state: State, queue: Name, now: Moment) -> (Key, Task)? {
  // A worker gets only its own queue's ready tasks, and gets one whenever there is one.
  claim match result {
    some((assigned, _)) => is_ready_in(old state, queue, assigned)
    none => every waiting: Key { not is_ready_in(old state, queue, waiting) }
  }

  // The attempt has the next number, and the task is then no longer ready for another worker.
  claim if result is some((assigned, held)) {
    identical(state.tasks.row(assigned), some(held))
      and held.stage is :running(_)
      and (old state).tasks.row(assigned)?.attempts == held.attempts - 1
  }

  // Its task hasn't been asked to cancel, and both of its timeouts start now.
  claim if result is some((_, held)) {
    silence = held.policy.heartbeat_timeout else held.policy.timeout
    not held.is_cancel_requested
      and held.taken_at == now
      and held.stage == :running(min(now + held.policy.timeout, now + silence))
  }

  key = try state.tasks.all_by(it => it.waiting).under(queue).limit(1).keys().first()
  var task = open_task(state, key)
  task.begin_attempt(now)
  state.tasks.put(key, task)
  (key, task)
}

pub spec fn is_ready_in(state: State, queue: Name, key: Key) -> Bool {
  state.tasks.row(key) is some(task) and task.stage is :ready(_) and task.queue == queue
}

pub fn heartbeat(edit state: State, beat: protocol.Heartbeat, now: Moment) -> protocol.Running {
  // Just a running attempt is heard. It's told of a cancel, and nothing is recorded.
  claim succeeds == is_running(old state, (beat.process, beat.task), beat.attempt)
  claim if succeeds {
    (old state).tasks.row((beat.process, beat.task))?.is_cancel_requested == result.cancel_requested
  }

  claim identical(state.history, old state.history) and identical(state.buffer, old state.buffer)
  claim if succeeds {
    (old state).tasks.row((beat.process, beat.task)) is some(earlier)
      and state.tasks.row((beat.process, beat.task)) is some(later)
      and has_been_heard(earlier, later, now)
  }

  key = (beat.process, beat.task)
  var task = running_task(state, key, beat.attempt)
  if task.policy.heartbeat_timeout is not none {
    task.extend_to(task.deadline_if_heard_at(now))
    state.tasks.put(key, task)
  }

  protocol.Running { cancel_requested: task.is_cancel_requested }
}

// The attempt lasts for another heartbeat's timeout, or until its whole timeout is up. It loses no
// time, and gains none past either of those.
spec fn has_been_heard(earlier: Task, later: Task, now: Moment) -> Bool {
  silence = earlier.policy.heartbeat_timeout else return identical(later, earlier)
  limit = earlier.taken_at + earlier.policy.timeout
  earlier.stage is :running(was)
    and later.stage is :running(deadline)
    and (deadline >= now + silence or deadline >= limit)
    and (deadline == was or (was < deadline <= limit and deadline <= now + silence))
}

// A refusal for a full buffer is a result and not a failure, because it may have an edit to save.
pub type Verdict = accepted | buffer_full

// The first result wins, even from an attempt that has timed out, since the work has been done.
pub fn complete(edit state: State, report: protocol.CompleteTask, now: Moment) -> Verdict {
  claim if is_running(old state, (report.process, report.task), report.attempt) {
    succeeds and is_safe_until(state, (report.process, report.task), now + 10s)
  }

  claim if succeeds { news.is_kept(old state, state) }

  protocol.CompleteTask { process, task: id, attempt, result } = report
  task = reported_task(state, (process, id), attempt)
  state.reserve_buffer(process, result) catch :buffer_full {
    return put_off(edit state, (process, id), attempt, now)
  }

  outcome = Event.task_completed(TaskCompleted { task: id, name: task.name, attempt, result })
  end(edit state, (process, id), outcome, now)
  proof news.arrival_is_kept(old state, state, process)
  :accepted
}

// Only the running attempt can fail, or a late report would spoil the attempt that replaced it.
pub fn fail_attempt(edit state: State, report: protocol.FailTask, now: Moment) -> Verdict {
  claim if is_running(old state, (report.process, report.task), report.attempt) {
    succeeds and is_safe_until(state, (report.process, report.task), now + 10s)
  }

  claim if succeeds { news.is_kept(old state, state) }

  protocol.FailTask { process, task: id, attempt, reason, retry } = report
  var task = running_task(state, (process, id), attempt)
  if retry and task.has_attempts_left() {
    task.rest(now)
    state.tasks.put((process, id), task)
  } else {
    state.reserve_buffer(process, reason) catch :buffer_full {
      return put_off(edit state, (process, id), attempt, now)
    }

    outcome = Event.task_failed(TaskFailed { task: id, name: task.name, attempt, reason })
    end(edit state, (process, id), outcome, now)
    proof news.arrival_is_kept(old state, state, process)
  }

  :accepted
}

// Refuses a report that doesn't fit in the buffer. That's no fault of its worker's, so if the
// attempt is still running, it gets time for the report to be sent again.
fn put_off(edit state: State, key: Key, attempt: Int, now: Moment) -> Verdict {
  var task = open_task(state, key)
  if task.is_running(attempt) {
    task.extend_to(now + time_to_resend)
    state.tasks.put(key, task)
  }

  :buffer_full
}

pub spec fn is_running(state: State, key: Key, attempt: Int) -> Bool {
  state.tasks.row(key) is some(task) and task.stage is :running(_) and 1 <= attempt == task.attempts
}

// The task has no attempt that could time out before `time`. So a worker that has reported on its
// running attempt has either been heard, or has until then to report again.
pub spec fn is_safe_until(state: State, key: Key, time: Moment) -> Bool {
  if state.tasks.row(key)?.stage is some(:running(deadline)) { deadline >= time }
}

// Every request that arrived by `heard_through` has been carried out, and one of those may have
// ended the attempt or given it more time. The server has been listening since `listening_at`.
pub fn time_out(
  edit state: State,
  key: Key,
  heard_through: Moment,
  listening_at: Moment,
  now: Moment,
) {
  // Only a running attempt times out, and only if its deadline came before `heard_through`.
  claim if not is_overdue(old state, key, heard_through) { identical(state, old state) }

  // One from before the restart is still running until 10 seconds after it. Any other is over.
  claim if is_overdue(old state, key, heard_through)
      and (old state).tasks.row(key) is some(earlier) {
    if earlier.taken_at.ms() < listening_at.ms() and heard_through < listening_at + 10s {
      state.tasks.row(key) is some(later)
        and later.stage == :running(listening_at + 10s)
        and later.attempts == earlier.attempts
        and identical(state.history, old state.history)
        and identical(state.buffer, old state.buffer)
    } else {
      state.tasks.row(key)?.stage is not some(:running(_))
    }
  }

  var task = state.tasks.get(key) else return
  :running(deadline) = task.stage else return
  if deadline > heard_through { return }

  // Its worker may have been trying to report all through the outage. Stored times are whole
  // milliseconds.
  spared_until = listening_at + time_to_reconnect
  if task.taken_at.ms() < listening_at.ms() and heard_through < spared_until {
    task.extend_to(spared_until)
    state.tasks.put(key, task)
  } else {
    pass_deadline(edit state, key, now)
  }
}

spec fn is_overdue(state: State, key: Key, time: Moment) -> Bool {
  state.tasks.row(key)?.stage is some(:running(deadline)) and deadline <= time
}

// The running attempt has timed out, or the rest after a failed one is over.
pub fn pass_deadline(edit state: State, key: Key, now: Moment) {
  claim news.is_kept(old state, state)

  var task = open_task(state, key)
  if task.has_attempts_left() {
    task.make_ready(now)
    state.tasks.put(key, task)
  } else {
    timed_out = TaskTimedOut { task: key.1, name: task.name, attempt: task.attempts }
    end(edit state, key, :task_timed_out(timed_out), now)
    proof news.arrival_is_kept(old state, state, key.0)
  }
}

// Does nothing to a task that has ended or been asked to cancel. One with no running attempt joins
// `to_end`, which the caller has to pass to `cancel_each` in the same change.
pub fn request_cancel(
  edit state: State,
  process: Name,
  id: EventId,
  edit to_end: List<EventId>,
  now: Moment,
) {
  proved require state.is_between_decisions(process)
  claim if succeeds { state.only_adds_to(process, old state) }
  claim if succeeds { outcomes.stay_sound(old state, state) }
  claim if succeeds { state.has_recorded_commands(process, old state) }
  claim if succeeds { state.is_in_same_run(process, old state) }
  claim if succeeds { canceling.is_kept(old state, state) }
  claim if succeeds and canceling.is_valid(old state) {
    canceling.is_task_off(state, (process, id)) or to_end.has(id)
  }

  claim every earlier in old to_end { to_end.has(earlier) }

  var task = state.tasks.get((process, id)) else {
    if was_scheduled(state, (process, id)) { return }
    fail Refusal.unknown_task
  }

  if task.is_cancel_requested or to_end.has(id) { return }
  _ = state.record(process, :cancel_requested(CancelRequested { task: id, name: task.name }), now)
  if task.stage is :running(_) {
    task.request_cancel()
    state.tasks.put((process, id), task)
  } else {
    to_end.push(id)
  }
}

pub fn cancel_each(edit state: State, process: Name, ids: [EventId], now: Moment) {
  proved require state.is_between_decisions(process)
  claim state.only_adds_to(process, old state)
  claim outcomes.stay_sound(old state, state)
  claim identical(state.buffer, old state.buffer)
  claim has_only_canceled(old state, state, process)
  claim state.first_event(process) == (old state).first_event(process)
  claim if ids.is_empty() { identical(state, old state) } else { state.is_due(process) }
  claim canceling.is_kept(old state, state)
  claim if canceling.is_valid(old state) {
    every id in ids { canceling.is_task_off(state, (process, id)) }
  }

  for id in ids { cancel(edit state, (process, id), now) }
}

pub fn cancel_all(edit state: State, process: Name, now: Moment) {
  proved require state.is_between_decisions(process)
  claim state.only_adds_to(process, old state)
  claim outcomes.stay_sound(old state, state)
  claim state.tasks.count_in(:under(process)) == 0 and identical(state.buffer, old state.buffer)
  claim has_only_canceled(old state, state, process)
  claim canceling.is_kept(old state, state)

  keys = state.tasks.keys_in(:under(process))
  for done, key in keys {
    invariant has_only_canceled(old state, state, process)
    invariant state.tasks.count_in(:under(process)) == keys.size - done
    invariant state.only_adds_to(process, old state)

    cancel(edit state, key, now)
  }
}

fn cancel(edit state: State, key: Key, now: Moment) {
  proved require state.is_between_decisions(key.0)
  claim state.only_adds_to(key.0, old state) and state.is_due(key.0)
  claim outcomes.stay_sound(old state, state)
  claim identical(state.buffer, old state.buffer)
  claim has_only_canceled(old state, state, key.0)
  claim state.first_event(key.0) == (old state).first_event(key.0)
  claim state.tasks.differs_only_at(old state.tasks, key) and state.tasks.row(key) is none
  claim (old state).tasks.row(key) is not none

  outcome = Event.task_canceled(TaskCanceled { task: key.1, name: open_task(state, key).name })
  end(edit state, key, outcome, now)
}

spec fn has_only_canceled(before: State, after: State, process: Name) -> Bool {
  after.has_extended(process, before) and every key: Key {
    after.new_event(key, before) is none | some(:task_canceled(_))
  }
}

fn end(edit state: State, key: Key, take outcome: Event, now: Moment) {
  proved require state.tasks.row(key) is not none and outcomes.ended_task(outcome) == key.1
  claim outcomes.stay_sound(old state, state)

  state.tasks.remove(key)
  state.add_news(key.0, outcome, now)
  proof outcomes.ending_is_sound(old state, state, key, old outcome)
}

fn open_task(state: State, key: Key) -> Task { state.tasks.get(key) else panic("the task is open") }

fn was_scheduled(state: State, key: Key) -> Bool {
  state.history.get(key)?.event is some(:task_scheduled(_))
}

// Looks up the task that a worker's report names.
fn reported_task(state: State, key: Key, attempt: Int) -> Task {
  task = state.tasks.get(key) else {
    fail if was_scheduled(state, key) { Refusal.task_ended } else { Refusal.unknown_task }
  }

  if not task.has_had(attempt) { fail Refusal.unknown_task }
  task
}

// The same, for what only the running attempt may send.
fn running_task(state: State, key: Key, attempt: Int) -> Task {
  task = reported_task(state, key, attempt)
  if not task.is_running(attempt) { fail Refusal.stale_attempt }
  task
}
