// Hands a process's history to one worker, and carries out that worker's answer.
import ./process { Process }
import ./protocol
import ./refusal { Refusal }
import ./state { State }
import ./values { Name }

// Takes the process that has waited longest in this queue, if there is one.
pub fn deliver_next(edit state: State, queue: Name) -> (Name, Process)? {
  name = try state.processes.all_by(it => it.waiting).under(queue).limit(1).keys().first()
  state.edit_process(name, process => process.deliver())
  (name, state.process(name))
}

pub fn decide(edit state: State, request: protocol.Decide, now: Moment) {
  name = request.process
  if not state.open_process(name).is_held_by(request.decision) { fail Refusal.stale_decision }

  state.edit_process(name, process => process.end_decision())
  _ = state.record(name, :decided, now)
  state.flush_buffer(name, now)
}
