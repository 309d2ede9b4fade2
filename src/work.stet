// Schedules tasks, cancels them, and records their outcomes. A task is open while it has a row, and
// `end` is the only way to remove that. attempts.stet and reports.stet have the steps between.
import ./canceling
import ./events { CancelRequested, Event, TaskCanceled, TaskScheduled }
import ./outcomes
import ./protocol
import ./refusal { Refusal }
import ./state { Key, State }
import ./task { Policy, Task }
import ./values { EventId, Name }

const max_open_tasks = 1_000  // for one process

pub fn schedule(edit state: State, process: Name, command: protocol.StartTask, now: Moment) {
  proved require state.is_between_decisions(process)
  claim if succeeds { state.has_carried_out_command(process, old state) }

  if state.tasks.count_under(process) >= max_open_tasks { fail Refusal.too_many_tasks }

  name = command.name
  queue = command.queue else state.process(process).queue
  event = Event.task_scheduled(TaskScheduled { name, queue, input: command.input })
  id = state.record(process, event, now)

  policy = Policy {
    timeout: Duration.from_ms(command.timeout_ms),
    heartbeat_timeout: command.heartbeat_timeout_ms.map(ms => Duration.from_ms(ms)),
    max_attempts: command.max_attempts,
    retry_delay: Duration.from_ms(command.retry_delay_ms),
  }

  state.tasks.insert((process, id), Task(name, queue, policy, now))
}

// Does nothing to a task that has ended or been asked to cancel. One with no running attempt joins
// `to_end`, which the caller has to pass to `cancel_each` in the same change.
pub fn request_cancel(
  edit state: State,
  process: Name,
  id: EventId,
  edit to_end: List<EventId>,
  now: Moment,
) {
  proved require state.is_between_decisions(process)
  claim if succeeds { state.has_carried_out_command(process, old state) }
  claim if succeeds and canceling.is_valid(old state) {
    canceling.is_task_off(state, (process, id)) or to_end.has(id)
  }

  claim every earlier in old to_end { to_end.has(earlier) }

  var task = state.tasks.get((process, id)) else {
    if was_scheduled(state, (process, id)) { return }
    fail Refusal.unknown_task
  }

  if task.is_cancel_requested or to_end.has(id) { return }
  _ = state.record(process, :cancel_requested(CancelRequested { task: id, name: task.name }), now)
  if task.stage is :running(_) {
    task.request_cancel()
    state.tasks.put((process, id), task)
  } else {
    to_end.push(id)
  }
}

pub fn cancel_each(edit state: State, process: Name, ids: [EventId], now: Moment) {
  proved require state.is_between_decisions(process)
  claim state.only_adds_to_unheld(process, old state)
  claim outcomes.is_kept(old state, state)
  claim identical(state.buffer, old state.buffer)
  claim has_only_canceled(old state, state, process)
  claim state.first_event(process) == (old state).first_event(process)
  claim if ids.is_empty() { identical(state, old state) } else { state.is_due(process) }
  claim canceling.is_kept(old state, state)
  claim if canceling.is_valid(old state) {
    every id in ids { canceling.is_task_off(state, (process, id)) }
  }

  for id in ids { cancel(edit state, (process, id), now) }
}

pub fn cancel_all(edit state: State, process: Name, now: Moment) {
  proved require state.is_between_decisions(process)
  claim state.only_adds_to_unheld(process, old state)
  claim outcomes.is_kept(old state, state)
  claim state.tasks.count_in(:under(process)) == 0 and identical(state.buffer, old state.buffer)
  claim has_only_canceled(old state, state, process)
  claim canceling.is_kept(old state, state)

  keys = state.tasks.keys_in(:under(process))
  for done, key in keys {
    invariant has_only_canceled(old state, state, process)
    invariant state.tasks.count_in(:under(process)) == keys.size - done
    invariant state.only_adds_to_unheld(process, old state)

    cancel(edit state, key, now)
  }
}

fn cancel(edit state: State, key: Key, now: Moment) {
  proved require state.is_between_decisions(key.0)
  claim state.only_adds_to_unheld(key.0, old state) and state.is_due(key.0)
  claim outcomes.is_kept(old state, state)
  claim identical(state.buffer, old state.buffer)
  claim has_only_canceled(old state, state, key.0)
  claim state.first_event(key.0) == (old state).first_event(key.0)
  claim state.tasks.differs_only_at(old state.tasks, key) and state.tasks.row(key) is none
  claim (old state).tasks.row(key) is not none

  outcome = Event.task_canceled(TaskCanceled { task: key.1, name: open_task(state, key).name })
  end(edit state, key, outcome, now)
}

spec fn has_only_canceled(before: State, after: State, process: Name) -> Bool {
  after.has_extended(process, before) and every key: Key {
    after.new_event(key, before) is none | some(:task_canceled(_))
  }
}

pub fn end(edit state: State, key: Key, take outcome: Event, now: Moment) {
  proved require state.tasks.row(key) is not none and outcomes.ended_task(outcome) == key.1
  claim outcomes.is_kept(old state, state)

  state.tasks.remove(key)
  state.add_news(key.0, outcome, now)
  proof outcomes.ending_is_kept(old state, state, key, old outcome)
}

pub fn open_task(state: State, key: Key) -> Task {
  state.tasks.get(key) else panic("the task is open")
}

pub fn was_scheduled(state: State, key: Key) -> Bool {
  state.history.get(key)?.event is some(:task_scheduled(_))
}
