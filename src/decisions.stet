// Hands a process's history to one worker, and carries out that worker's answer.
import ./buffering
import ./canceling
import ./events { Started }
import ./finishing
import ./news
import ./outcomes
import ./process { Process }
import ./protocol { Command, Commands }
import ./queries
import ./refusal { Refusal }
import ./replay
import ./served { Served }
import ./state { Key, State }
import ./timers
import ./values { EventId, Name, Payload }
import ./work

// Takes the process that has waited longest in this queue, if there is one.
pub fn deliver_next(edit state: State, queue: Name, now: Moment) -> (Name, Process)? {
  // A delivery is of a process that nobody holds, and has a higher number than the one before.
  claim if result is some((delivered, held)) {
    (old state).is_between_decisions(delivered)
      and identical(state.processes.row(delivered), some(held))
      and held.decision is :outstanding(_)
      and (old state).processes.row(delivered)?.last_delivery == held.last_delivery - 1
  }

  // A worker gets only its own queue's processes, and gets one whenever one is due.
  claim match result {
    some((delivered, _)) => (old state).is_due_in(queue, delivered)
    none => every waiting: Name { not (old state).is_due_in(queue, waiting) }
  }

  name = try state.processes.all_by(it => it.waiting).under(queue).limit(1).keys().first()
  state.edit_process(name, process => process.deliver(now))
  (name, state.process(name))
}

// A refusal for unseen signals is a result and not a failure, because it has edits to save.
pub type AnswerVerdict = accepted | unseen_signals

pub fn decide(edit state: State, request: protocol.Decide, now: Moment) -> AnswerVerdict {
  // Only the latest delivery can be answered, and only while it's outstanding.
  claim if succeeds {
    (old state).processes.row(request.process) is some(held)
      and held.decision is :outstanding(_)
      and held.last_delivery == request.decision
  }

  // No answer counts unless its worker has the whole run.
  claim if succeeds and replay.is_valid(old state) { has_whole_run(old state, request) }

  // A signal that's waiting stops a finish, and stops nothing else.
  claim if succeeds {
    (result is :unseen_signals)
      == (request.commands.last() is some(:finish(_))
        and (old state).has_buffered_signal(request.process))
  }

  // An answer that's accepted is recorded. One that's refused records only the buffer.
  claim if succeeds {
    match result {
      :accepted => state.has_decided(request.process, old state)
      :unseen_signals => state.has_moved_buffer(
        request.process,
        (old state).buffered_count(request.process),
        old state,
      )
    }
  }

  // Once an answer is accepted, whatever it canceled is off.
  claim if succeeds and result is :accepted and canceling.is_valid(old state) {
    every command in request.commands {
      canceling.has_taken_effect(state, request.process, command)
    }
  }

  // The rest is what `State.rules` needs to know.
  claim if succeeds { state.has_released(request.process, old state) }
  claim if succeeds { state.buffered_count(request.process) == 0 }
  claim if succeeds and state.processes.row(request.process) is none {
    not (old state).has_buffered_signal(request.process)
      and state.tasks.count_in(:under(request.process)) == 0
      and state.timers.count_in(:under(request.process)) == 0
  }

  claim if succeeds { state.has_kept_proved_rules(old state) }

  name = request.process
  if not state.open_process(name).is_held_by(request.decision) { fail Refusal.stale_decision }
  if has_unread_events(state, request) { fail Refusal.unread_events }

  if request.commands.last() is some(:finish(_)) and finishing.has_buffered_signals(state, name) {
    withdraw(edit state, name, now)
    return :unseen_signals
  }

  accept(edit state, name, request.commands, now)
  if request.commands.last() is some(:finish(command)) {
    spec answered = state
    finishing.close(edit state, name, :worker, command.result, now)
    proof finishing.closing_keeps_rules(old state, answered, state, name, :worker)
  }

  :accepted
}

// Ends a decision, and records all of its answer but a finish.
fn accept(edit state: State, name: Name, commands: Commands, now: Moment) {
  proved require state.is_held(name)
  claim if succeeds { has_accepted(old state, state, name) }
  claim if succeeds { state.has_kept_proved_rules(old state) }
  claim if succeeds and canceling.is_valid(old state) {
    every command in commands { canceling.has_taken_effect(state, name, command) }
  }

  state.edit_process(name, process => process.end_decision())
  _ = state.record(name, :decided, now)
  to_end = carry_out(edit state, name, commands, now)
  spec answered = state
  state.flush_buffer(name, now)
  prove buffering.is_recorded_after(old state, state, name, answered.last_event(name))
  prove replay.is_kept(old state, state)
  prove news.is_kept(old state, state)
  prove has_accepted(old state, state, name)
  work.cancel_each(edit state, name, to_end, now)
  prove buffering.is_recorded_after(old state, state, name, answered.last_event(name))
}

// The decision is recorded and its buffer is empty. Any new signal came from that buffer.
spec fn has_accepted(before: State, after: State, name: Name) -> Bool {
  after.only_adds_to_unheld(name, before)
    and after.has_decided(name, before)
    and after.buffered_count(name) == 0
    and every key: Key {
      if after.new_event(key, before) is some(:signal(_)) { before.has_buffered_signal(name) }
    }
}

// The worker says that it replayed through the delivery's last event, or else says nothing, and the
// delivery itself had every event.
spec fn has_whole_run(state: State, answer: protocol.Decide) -> Bool {
  name = answer.process
  match answer.seen {
    some(id) => id == state.last_event(name)
    none => queries.fits_in_page(state, name, state.first_event(name), state.last_event(name))
  }
}

// Returns the tasks that were canceled with no attempt running, whose outcomes follow the buffer.
fn carry_out(edit state: State, name: Name, commands: Commands, now: Moment) -> List<EventId> {
  proved require state.is_between_decisions(name)
  claim if succeeds { state.only_adds_to_unheld(name, old state) }
  claim if succeeds { outcomes.is_kept(old state, state) }
  claim if succeeds { state.has_recorded_commands(name, old state) }
  claim if succeeds {
    state.is_in_same_run(name, old state) or state.has_begun_run(name, old state)
  }

  claim if succeeds { canceling.is_kept(old state, state) }
  claim if succeeds and canceling.is_valid(old state) {
    every command in commands { is_under_way(state, name, command, result) }
  }

  var to_end = List<EventId>()
  for done, command in commands {
    invariant state.is_in_same_run(name, old state)
      or (done == commands.size and state.has_begun_run(name, old state))
    invariant state.has_recorded_commands(name, old state)
    invariant state.only_adds_to_unheld(name, old state)
    invariant canceling.is_kept(old state, state)
    invariant if canceling.is_valid(old state) {
      every i in 0..done { is_under_way(state, name, commands[i], to_end) }
    }

    match command {
      :start_task(task) => work.schedule(edit state, name, task, now)
      :cancel_task(cancel) => work.request_cancel(edit state, name, cancel.task, edit to_end, now)
      :set_timer(timer) => timers.set(edit state, name, timer, now)
      :cancel_timer(cancel) => timers.cancel(edit state, name, cancel.timer, now)
      :roll_over(next) => roll_over(edit state, name, next.input, now)
      :finish(_) => {}  // That has to wait until the buffer has been recorded.
    }
  }

  to_end
}

spec fn is_under_way(state: State, name: Name, command: Command, to_end: [EventId]) -> Bool {
  canceling.has_taken_effect(state, name, command)
    or (command is :cancel_task(cancel) and to_end.has(cancel.task))
}

// A run stands still during its decision, so it has the same pages now as when it was delivered.
fn has_unread_events(state: State, answer: protocol.Decide) -> Bool {
  claim if replay.is_valid(state) and state.is_held(answer.process) {
    result == not has_whole_run(state, answer)
  }

  process = state.process(answer.process)
  if answer.seen is some(id) { return id != process.last_event }
  prove if replay.is_valid(state) and state.is_held(answer.process) {
    process.first_event <= process.last_event
  } by {
    queries.a_run_has_its_events(state, answer.process)
  }

  queries.delivery(state, answer.process, process).page.value.next is not none
}

// Tasks, timers and the buffer belong to the process and not to a run, so the fresh run gets them.
fn roll_over(edit state: State, name: Name, input: Payload, now: Moment) {
  proved require state.is_between_decisions(name)
  claim state.only_adds_to_unheld(name, old state)
  claim outcomes.is_kept(old state, state)
  claim state.has_recorded_commands(name, old state)
  claim state.has_begun_run(name, old state)
  claim canceling.is_kept(old state, state)

  _ = state.record(name, :rolled_over, now)
  state.edit_process(name, process => process.begin_next_run())
  state.add_news(name, :started(Started { run: state.process(name).run, input }), now)
}

// A request that was served since the deadline was found may have ended the decision.
pub fn time_out(edit state: State, name: Name, served: Served, now: Moment) {
  // A decision is taken back exactly if requests have been served through its deadline.
  claim if (old state).processes.row(name)?.decision is some(:outstanding(deadline))
      and deadline <= served.through {
    state.is_due(name)
  } else {
    identical(state, old state)
  }

  if state.processes.get(name)?.decision is some(:outstanding(deadline))
      and deadline <= served.through {
    withdraw(edit state, name, now)
  }
}

// Takes a decision back from a worker that's late, whose answer was refused, or whose process an
// operator is finishing. That leaves no event, so workers that keep crashing don't make the history
// grow.
pub fn withdraw(edit state: State, name: Name, now: Moment) {
  // It records the buffer, and nothing else.
  claim state.has_moved_buffer(name, (old state).buffered_count(name), old state)
  claim state.has_kept_proved_rules(old state)

  state.edit_process(name, process => {
    process.end_decision()
    process.mark_due(now)
  })

  state.flush_buffer(name, now)
  prove buffering.is_recorded_after(old state, state, name, (old state).last_event(name))
}
