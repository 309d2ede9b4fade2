// Hands a process's history to one worker, and carries out that worker's answer.
import ./process { Process }
import ./protocol
import ./refusal { Refusal }
import ./state { State }
import ./values { Name }

// Takes the process that has waited longest in this queue, if there is one.
pub fn deliver_next(edit state: State, queue: Name, now: Moment) -> (Name, Process)? {
  name = try state.processes.all_by(it => it.waiting).under(queue).limit(1).keys().first()
  state.edit_process(name, process => process.deliver(now))
  (name, state.process(name))
}

pub fn decide(edit state: State, request: protocol.Decide, now: Moment) {
  name = request.process
  if not state.open_process(name).is_held_by(request.decision) { fail Refusal.stale_decision }

  state.edit_process(name, process => process.end_decision())
  _ = state.record(name, :decided, now)
  state.flush_buffer(name, now)
}

// Takes a decision back from a worker that didn't answer in time. That leaves no event, so workers
// that keep crashing don't make the history grow.
pub fn withdraw(edit state: State, name: Name, now: Moment) {
  state.edit_process(name, process => {
    process.end_decision()
    process.mark_due(now)
  })

  state.flush_buffer(name, now)
}
