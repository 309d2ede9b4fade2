// Schedules tasks, hands them to workers, and records their outcomes. A task is open while it has a
// row, and `end` is the only way to remove that.
import ./events { Event, TaskCanceled, TaskCompleted, TaskScheduled }
import ./protocol
import ./refusal { Refusal }
import ./state { Key, State }
import ./task { Task }
import ./values { EventId, Name }

const max_open_tasks = 1_000  // for one process

pub fn schedule(edit state: State, process: Name, command: protocol.StartTask, now: Moment) {
  if state.tasks.count_under(process) >= max_open_tasks { fail Refusal.too_many_tasks }

  name = command.name
  queue = command.queue else state.process(process).queue
  event = Event.task_scheduled(TaskScheduled { name, queue, input: command.input })
  id = state.record(process, event, now)
  state.tasks.insert((process, id), Task(name, queue, now))
}

// Begins an attempt at the task that has waited longest in this queue, if there is one.
pub fn assign_next(edit state: State, queue: Name) -> (Key, Task)? {
  key = try state.tasks.all_by(it => it.waiting).under(queue).limit(1).keys().first()
  var task = open_task(state, key)
  task.begin_attempt()
  state.tasks.put(key, task)
  (key, task)
}

pub fn complete(edit state: State, report: protocol.CompleteTask, now: Moment) {
  protocol.CompleteTask { process, task: id, attempt, result } = report
  task = reported_task(state, (process, id), attempt)
  outcome = Event.task_completed(TaskCompleted { task: id, name: task.name, attempt, result })
  end(edit state, (process, id), outcome, now)
}

pub fn cancel_all(edit state: State, process: Name, now: Moment) {
  for key in state.tasks.keys_in(:under(process)) {
    outcome = Event.task_canceled(TaskCanceled { task: key.1, name: open_task(state, key).name })
    end(edit state, key, outcome, now)
  }
}

fn end(edit state: State, key: Key, outcome: Event, now: Moment) {
  state.tasks.remove(key)
  state.add_news(key.0, outcome, now)
}

fn open_task(state: State, key: Key) -> Task { state.tasks.get(key) else panic("the task is open") }

// Looks up the task that a worker's report names.
fn reported_task(state: State, key: Key, attempt: Int) -> Task {
  task = state.tasks.get(key) else {
    was_scheduled = state.history.get(key)?.event is some(:task_scheduled(_))
    fail if was_scheduled { Refusal.task_ended } else { Refusal.unknown_task }
  }

  if not task.has_had(attempt) { fail Refusal.unknown_task }
  task
}
