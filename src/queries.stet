// The requests that only read.
import format
import json
import ./process { Decision, Process }
import ./protocol { Assignment, Delivery, Ended, Open, Page, Reply, ShownEvent }
import ./refusal { Refusal }
import ./state { Key, State }
import ./task { Task }
import ./values { EventId, Name }

pub fn history(state: State, request: protocol.History) -> Page {
  if not state.was_started(request.process) { fail Refusal.unknown_process }
  page(state, request.process, request.from, request.through else Int.max_value())
}

pub fn status(state: State, name: Name) -> Reply {
  process = state.processes.get(name) else return :finished(ending(state, name))
  :open(Open {
    run: process.run,
    last_event: process.last_event,
    decision: describe(process.decision),
    open_tasks: state.tasks.count_under(name),
    open_timers: state.timers.count_under(name),
  })
}

table describe(decision: Decision) -> Str {
  :idle           => "idle"
  :due(_)         => "due"
  :outstanding(_) => "outstanding"
}

fn ending(state: State, name: Name) -> Ended {
  last = state.history.all().under(name).reversed().first() else fail Refusal.unknown_process
  :finished(finished) = last.value().event else panic("a process is open until it has finished")
  Ended { last_event: last.key().1, result: finished.result }
}

// `process` is as it was when it was delivered, so the worker is shown nothing that came later.
pub fn delivery(state: State, name: Name, process: Process) -> Delivery {
  Delivery {
    process: name,
    decision: process.last_delivery,
    run: process.run,
    through: process.last_event,
    page: format.Flat(page(state, name, process.first_event, process.last_event)),
  }
}

pub fn assignment(state: State, key: Key, task: Task) -> Assignment {
  some(:task_scheduled(scheduled)) =
    state.history.get(key)?.event else panic("a task's id is that of the event that scheduled it")

  (process, id) = key
  Assignment { process, task: id, attempt: task.attempts, name: task.name, input: scheduled.input }
}

// Returns the events in a range, or as many of the first ones as fill a page.
fn page(state: State, name: Name, from: EventId, through: EventId) -> Page {
  var events = List<json.RawJson>(), size = 0
  for row in state.history.all().from((name, from)).through((name, through)) {
    id = row.key().1
    if size >= protocol.page_size { return Page { events, next: id } }

    entry = row.value()
    shown = json.encode_raw(ShownEvent { id, at: entry.at, event: format.Flat(entry.event) })
    size += shown.text().size
    events.push(shown)
  }

  Page { events, next: none }
}
