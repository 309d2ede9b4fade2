// What the outside world can do to a process.
import ./events { Started }
import ./process { Process }
import ./protocol
import ./refusal { Refusal }
import ./state { State }

pub fn start(edit state: State, request: protocol.Start, now: Moment) {
  if state.was_started(request.process) { fail Refusal.already_started }
  state.processes.insert(request.process, Process(request.queue))
  state.add_news(request.process, :started(Started { input: request.input }), now)
}
