// What the outside world can do to a process.
import ./events { Entry, Started }
import ./protocol
import ./refusal { Refusal }
import ./state { State }

pub fn start(edit state: State, request: protocol.Start, now: Moment) {
  if state.was_started(request.process) { fail Refusal.already_started }
  event = events.Event.started(Started { input: request.input })
  state.history.insert((request.process, 1), Entry { at: now, event })
}
