// The requests that only read.
import format
import json
import ./events { Entry }
import ./process { Decision, Process }
import ./protocol { Assignment, Delivery, Ended, Open, Page, Reply, ShownEvent }
import ./refusal { Refusal }
import ./replay
import ./state { Key, State }
import ./task { Task }
import ./values { EventId, Name }

pub fn history(state: State, request: protocol.History) -> Page {
  claim if succeeds
      and request.through is some(through)
      and has_events(state, request.process, request.from, through) {
    is_page_of(state, request.process, request.from, through, result)
  }

  if not state.was_started(request.process) { fail Refusal.unknown_process }
  page(state, request.process, request.from, request.through else Int.max_value())
}

pub fn status(state: State, name: Name) -> Reply {
  process = state.processes.get(name) else return :finished(ending(state, name))
  :open(Open {
    run: process.run,
    last_event: process.last_event,
    decision: describe(process.decision),
    open_tasks: state.tasks.count_under(name),
    open_timers: state.timers.count_under(name),
  })
}

table describe(decision: Decision) -> Str {
  :idle           => "idle"
  :due(_)         => "due"
  :outstanding(_) => "outstanding"
}

fn ending(state: State, name: Name) -> Ended {
  last = state.history.all().under(name).reversed().first() else fail Refusal.unknown_process
  :finished(finished) = last.value().event else panic("a process is open until it has finished")
  Ended { last_event: last.key().1, result: finished.result }
}

// `process` is as it was when it was delivered, so the worker is shown nothing that came later.
pub fn delivery(state: State, name: Name, process: Process) -> Delivery {
  claim result.process == name
    and result.decision == process.last_delivery
    and result.through == process.last_event
  claim if has_events(state, name, process.first_event, process.last_event) {
    is_page_of(state, name, process.first_event, process.last_event, result.page.value)
      and (result.page.value.next is none)
        == fits_in_page(state, name, process.first_event, process.last_event)
  }

  Delivery {
    process: name,
    decision: process.last_delivery,
    run: process.run,
    through: process.last_event,
    page: format.Flat(page(state, name, process.first_event, process.last_event)),
  }
}

pub fn assignment(state: State, key: Key, task: Task) -> Assignment {
  some(:task_scheduled(scheduled)) =
    state.history.get(key)?.event else panic("a task's id is that of the event that scheduled it")

  (process, id) = key
  Assignment { process, task: id, attempt: task.attempts, name: task.name, input: scheduled.input }
}

// Returns the events in a range, or as many of the first ones as fill a page.
fn page(state: State, name: Name, from: EventId, through: EventId) -> Page {
  claim if has_events(state, name, from, through) { is_page_of(state, name, from, through, result) }
  claim if has_events(state, name, from, through) {
    (result.next is none) == fits_in_page(state, name, from, through)
  }

  spec is_whole = has_events(state, name, from, through)
  var events = List<json.RawJson>(), size = 0
  for row in state.history.all().from((name, from)).through((name, through)) {
    invariant if events.is_empty() { size == 0 }
    invariant if is_whole {
      from + events.size <= through + 1 and are_shown(state, name, from, events)
    }

    invariant if is_whole {
      size == size_before(state, name, from, from + events.size)
        and fits_in_page(state, name, from, from + events.size - 1)
    }

    invariant if is_whole {
      has_just(_rest.rows_left(), name, from + events.size, through)
    }

    id = row.key().1
    prove if is_whole { row.key().0 == name and from + events.size <= id <= through }
    prove if is_whole { id == from + events.size }
    if size >= protocol.page_size { return Page { events, next: id } }

    shown = show(id, row.value())
    size += shown.text().size
    events.push(shown)
  }

  Page { events, next: none }
}

fn show(id: EventId, entry: Entry) -> json.RawJson {
  json.encode_raw(ShownEvent { id, at: entry.at, event: format.Flat(entry.event) })
}

// ## Terms for proofs

spec fn has_events(state: State, name: Name, from: Int, through: Int) -> Bool {
  from <= through and every id: EventId {
    if from <= id <= through { state.history.row((name, id)) is not none }
  }
}

// So a delivery always meets the condition of its claim, since no event is ever removed.
pub proof fn a_run_has_its_events(state: State, name: Name) {
  require replay.is_valid(state) and state.is_held(name)
  claim has_events(state, name, state.first_event(name), state.last_event(name))

  prove state.history.row((name, state.first_event(name))) is not none
}

// A page has the first events of its range, and at least one. It either has them all, or says where
// the rest begin.
spec fn is_page_of(state: State, name: Name, from: Int, through: Int, found: Page) -> Bool {
  last = from + found.events.size - 1
  from <= last <= through
    and are_shown(state, name, from, found.events)
    and if found.next is some(next) {
      next == last + 1 and next <= through
    } else {
      last == through
    }
}

// A page of this range isn't yet full when it comes to any of its events.
pub spec fn fits_in_page(state: State, name: Name, from: Int, through: Int) -> Bool {
  every id: Int {
    if from <= id <= through { size_before(state, name, from, id) < protocol.page_size }
  }
}

// How many bytes the events from `from` take in a page, up to the event `id`.
spec fn size_before(state: State, name: Name, from: Int, id: Int) -> Int {
  decreases max(id - from, 0)

  if id <= from { return 0 }
  previous = EventId.of(id - 1) else return 0
  entry = state.history.row((name, previous)) else return 0
  size_before(state, name, from, previous) + show(previous, entry).text().size
}

spec fn are_shown(state: State, name: Name, from: Int, shown: [json.RawJson]) -> Bool {
  every id: EventId {
    if from <= id < from + shown.size {
      state.history.row((name, id)) is some(entry) and identical(shown[id - from], show(id, entry))
    }
  }
}

spec fn has_just(rows: SpecMap<Key, Entry>, name: Name, from: Int, through: Int) -> Bool {
  // The first part follows from the second, but the prover only tries keys that are mentioned.
  (if 1 <= from <= through <= Int.max_value() { rows.get((name, from)) is not none })
    and every key: Key {
      (rows.get(key) is not none) == (key.0 == name and from <= key.1 <= through)
    }
}
