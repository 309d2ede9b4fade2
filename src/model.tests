// Compares the real State with a plain model of one process, which calls none of the real code.
// Two processes take their steps in turn, so that one's rows can be mistaken for the other's.
import server/saved_state { fake_tx, run_rules }
import ./attempts
import ./clients
import ./decisions
import ./events { Event }
import ./finishing
import ./protocol { Command }
import ./reports
import ./served { Served }
import ./state { State }
import ./task { Task }
import ./timers
import ./values { EventId, Name, Payload }

type Few = Int where 0 <= it <= 2
type Small = Int where 1 <= it <= 3
type Timeout = Int where 1 <= it <= 5
type Offset = Int where -1 <= it <= 1
type StepIndex = Int where 0 <= it < 280
type Ending = go_on | roll_over | finish

// What one decision gives each of its tasks and timers. The times are in seconds.
data Settings {
  timeout: Timeout,
  heartbeat_timeout: Small?,
  max_attempts: Small,
  retry_delay: Small,
  timer_delay: Small,
}

data Answer { is_late: Bool, tasks: Few, timers: Few, settings: Settings, ending: Ending }

// This names one of the latest tasks or timers, which may be the answer's own.
type Cancel = task(ago: Few) | timer(ago: Few)

// A report names an attempt by how many have been handed out since, so that most reports are real.
type Step =
  | signal(key: Few)  // 0 is no key.
  | large_signal
  | request_finish
  | poll_decision
  | decide(Answer)                          // Its `seen` is right.
  | decide_unsure(Answer, offset: Offset?)  // Its `seen` is off by this much, or is left out.
  | decide_canceling(Answer, [Cancel; 3])
  | decide_guessing(Answer, Cancel)  // Its id is one of the latest events', whatever that is.
  | poll_task
  | heartbeat(ago: Few)
  | complete(ago: Few, has_text: Bool)
  | fail_task(ago: Few, has_text: Bool, retry: Bool)
  | fill_buffer  // This stands for 4 MiB of payloads, if a decision is outstanding.
  | tick         // One second passes.

const decision_timeout = 3

// This is 96 KiB in JSON. So three of them fill a page, and two with all the other events don't.
const large_input: Payload = "\u{1}".repeat(16_384)

// ## The model

// A task is running if it has `taken_at`, and otherwise can be handed out from `ready_at` on.
data ModelTask {
  id: Int,
  settings: Settings,
  ready_at: Int,
  attempts: Int = 0,
  taken_at: Int? = none,
  heard_at: Int = 0,
  refused_at: Int? = none,
  spared_until: Int = 0,
  is_asked_to_cancel: Bool = false,
}

// Either timeout ends an attempt, and the 10 seconds after a refused report outrank both.
fn ModelTask.deadline(self) -> Int? {
  var deadline = (try @taken_at) + @settings.timeout
  if @settings.heartbeat_timeout is some(seconds) { deadline = min(deadline, @heard_at + seconds) }
  if @refused_at is some(refused) { max(deadline, refused + 10) } else { deadline }
}

fn ModelTask.times_out_at(self) -> Int? { max(try @deadline(), @spared_until) }

fn ModelTask.is_on_last_attempt(self) -> Bool {
  @is_asked_to_cancel or @attempts == @settings.max_attempts
}

data Model {
  now: Int = 0,
  back_at: Int = 0,
  signal_count: Int = 0,  // Each signal has this as its input, so that no two are alike.
  history: List<Text> = ["started 1"],
  buffer: List<Text> = [],
  is_full: Bool = false,
  keys: List<Int> = [],
  tasks: List<ModelTask> = [],
  timers: List<(Int, Int)> = [],
  handed_out: List<(Int, Int)> = [],
  seen: Int = 0,  // How much of the history needs no decision.
  run: Int = 1,
  run_start: Int = 1,
  delivery: Int = 0,
  held_until: Int? = none,
}

fn Model.is_finished(self) -> Bool { @history.last() == "finished" }

fn Model.happen(edit self, event: Str) {
  if @held_until is none { @history.push(event) } else { @buffer.push(event) }
}

fn Model.release(edit self) {
  @held_until = none
  @is_full = false
  @history.append(replace(edit @buffer, []))
}

fn Model.end_task(edit self, id: Int, outcome: Str) {
  @tasks.retain(task => task.id != id)
  @happen("{outcome} {id}")
}

fn Model.refuse_report(edit self, id: Int, attempt: Int) -> Text {
  for edit task in @tasks {
    if task.id == id and task.attempts == attempt { task.refused_at = @now }
  }

  "buffer_full"
}

fn Model.attempt(self, ago: Few) -> (Int, Int) {
  @handed_out.get(@handed_out.size - 1 - ago) else (1, 1)
}

// Returns the ids that this kind of event will have once an answer has started its work.
fn Model.ids_of(self, event: Str, answer: Answer) -> List<EventId> {
  var events = @history + ["decided"]
  events.grow_by(answer.tasks, "scheduled")
  events.grow_by(answer.timers, "set")

  var ids = List<EventId>()
  for index, each in events {
    if each == event { ids.push(index + 1) }
  }

  ids
}

fn Model.aim(self, answer: Answer, cancels: [Cancel]) -> List<Command> {
  cancels.filter_map(cancel => match cancel {
    :task(ago) => cancel.of(try @ids_of("scheduled", answer).reversed().get(ago))
    :timer(ago) => cancel.of(try @ids_of("set", answer).reversed().get(ago))
  })
}

fn Model.guess(self, cancel: Cancel) -> List<Command> {
  match cancel {
    :task(ago) | :timer(ago) => [cancel.of(max(@history.size - ago, 1))]
  }
}

fn Cancel.of(self, id: EventId) -> Command {
  match self {
    :task(_) => :cancel_task(protocol.CancelTask { task: id })
    :timer(_) => :cancel_timer(protocol.CancelTimer { timer: id })
  }
}

fn Model.seen_id(self, offset: Offset?) -> EventId? { EventId.of(@history.size + try offset) }

// Whether a page is full before the run's last event.
fn Model.has_next(self) -> Bool {
  @history[@run_start - 1..@history.size - 1].count(event => event == "signal large") >= 3
}

fn Model.step(edit self, step: Step) -> Text {
  match step {
    :signal(key) => {
      if @keys.has(key) { return "ok" }
      if @is_finished() { return "finished" }
      if @is_full { return "buffer_full" }
      if key != 0 { @keys.push(key) }
      @happen("signal {key} with {@signal_count}")
      @signal_count += 1
      "ok"
    }
    :large_signal => {
      if @is_finished() { return "finished" }
      if @is_full { return "buffer_full" }
      @happen("signal large")
      "ok"
    }
    :request_finish => {
      if @is_finished() { return "finished" }
      if (@history[@seen..] + @buffer).any(event => event.starts_with("signal")) {
        return "unseen_signals"
      }

      @release()
      @history.push("asked to finish")
      @finish()
      "ok"
    }
    :poll_decision => {
      if @is_finished() or @held_until is not none or @seen == @history.size { return "empty" }
      @delivery += 1
      @held_until = @now + decision_timeout
      "decision {@delivery}: {@run_start} to {@history.size}"
    }
    :decide(answer) => @decide(answer, @seen_id(0))
    :decide_unsure(answer, offset) => @decide(answer, @seen_id(offset))
    :decide_canceling(answer, cancels) => @decide(answer, @seen_id(0), @aim(answer, cancels))
    :decide_guessing(answer, cancel) => @decide(answer, @seen_id(0), @guess(cancel))
    :poll_task => {
      ready = @tasks.filter(task => task.taken_at is none and task.ready_at <= @now)
      id = ready.min_by(task => task.ready_at)?.id else return "empty"
      edit task = @tasks.first_where(each => each.id == id) else panic("it was just found")
      task.attempts += 1
      task = ModelTask { ..task, taken_at: @now, heard_at: @now, refused_at: none, spared_until: 0 }
      @handed_out.push((id, task.attempts))
      "task {id} attempt {task.attempts}"
    }
    :heartbeat(ago) => {
      (id, attempt) = @attempt(ago)
      if id == 1 { return "unknown_task" }
      edit task = @tasks.first_where(each => each.id == id) else return "task_ended"
      if task.taken_at is none or task.attempts != attempt { return "stale_attempt" }
      task.heard_at = @now
      "running {task.is_asked_to_cancel}"
    }
    :complete(ago, has_text) => {
      (id, attempt) = @attempt(ago)
      if id == 1 { return "unknown_task" }
      if not @tasks.any(task => task.id == id) { return "task_ended" }
      if has_text and @is_full { return @refuse_report(id, attempt) }
      @end_task(id, "attempt {attempt} completed")
      "ok"
    }
    :fail_task(ago, has_text, retry) => {
      (id, attempt) = @attempt(ago)
      if id == 1 { return "unknown_task" }
      edit task = @tasks.first_where(each => each.id == id) else return "task_ended"
      if task.taken_at is none or task.attempts != attempt { return "stale_attempt" }
      is_final = not retry or task.is_on_last_attempt()
      if is_final and has_text and @is_full { return @refuse_report(id, attempt) }
      task.taken_at = none
      task.ready_at = @now + task.settings.retry_delay
      if is_final { @end_task(id, "attempt {attempt} failed") }
      "ok"
    }
    :fill_buffer => {
      @is_full = @held_until is not none
      "ok"
    }
    :tick => {
      @tick()
      "ok"
    }
  }
}

fn Model.decide(edit self, answer: Answer, seen: EventId?, cancels: [Command] = []) -> Text {
  Answer { is_late, tasks, timers, settings, ending } = answer
  if @is_finished() { return "finished" }
  if is_late or @held_until is none { return "stale_decision" }
  if seen is some(id) and id != @history.size { return "unread_events" }
  if seen is none and @has_next() { return "unread_events" }
  if ending is :finish and @buffer.any(event => event.starts_with("signal")) {
    @release()
    return "unseen_signals"
  }

  for cancel in cancels {
    if cancel is :cancel_task(named) and not @ids_of("scheduled", answer).has(named.task) {
      return "unknown_task"
    }

    if cancel is :cancel_timer(named) and not @ids_of("set", answer).has(named.timer) {
      return "unknown_timer"
    }
  }

  @history.push("decided")
  for _ in 0..tasks {
    @history.push("scheduled")
    @tasks.push(ModelTask { id: @history.size, settings, ready_at: @now })
  }

  for _ in 0..timers {
    @history.push("set")
    @timers.push((@history.size, @now + settings.timer_delay))
  }

  for cancel in cancels {
    if cancel is :cancel_task(named) { @ask_to_cancel(named.task) }
    if cancel is :cancel_timer(named) { @cancel_timer(named.timer) }
  }

  @seen = @history.size
  if ending is :roll_over {
    @run += 1
    @history.append(["rolled over", "started {@run}"])
    @run_start = @history.size
  }

  @release()
  for cancel in cancels {
    :cancel_task(named) = cancel else continue
    if @tasks.any(task => task.id == named.task and task.taken_at is none) {
      @end_task(named.task, "canceled")
    }
  }

  if ending is :finish { @finish() }
  "ok"
}

fn Model.finish(edit self) {
  for task in copy @tasks { @end_task(task.id, "canceled") }

  @timers.clear()
  @history.push("finished")
}

fn Model.ask_to_cancel(edit self, id: Int) {
  edit task = @tasks.first_where(each => each.id == id and not each.is_asked_to_cancel) else return
  task.is_asked_to_cancel = true
  @history.push("asked to cancel {id}")
}

fn Model.cancel_timer(edit self, id: Int) {
  if not @timers.any(timer => timer.0 == id) { return }
  @timers.retain(timer => timer.0 != id)
  @history.push("unset {id}")
}

// The server stops, and is back by the next tick, which has to be the next step.
fn Model.stop(edit self) {
  @back_at = @now + 1
  for edit task in @tasks { task.spared_until = @back_at + 10 }
}

fn Model.tick(edit self) {
  @now += 1
  if @held_until == @now { @release() }

  for task in @tasks.filter(each => each.times_out_at() == @now) {
    if not task.is_on_last_attempt() { continue }
    @end_task(task.id, "attempt {task.attempts} timed out")
  }

  for edit task in @tasks {
    if task.times_out_at() == @now { task = ModelTask { ..task, ready_at: @now, taken_at: none } }
  }

  for (id, _) in @timers.filter(timer => timer.1 == @now) { @happen("fired {id}") }

  @timers.retain(timer => timer.1 > @now)
}

// ## The real thing

// `model` only supplies the time, and the numbers that a worker would have been given.
fn take_step(edit state: State, process: Name, step: Step, model: Model) -> Text {
  now = Moment.from_seconds(model.now)
  match step {
    :signal(key) => {
      name: Name = "{key}"
      input = "{model.signal_count}"
      request = protocol.Signal { process, name, input, key: if key == 0 { none } else { name } }
      clients.signal(edit state, request, now)
    }
    :large_signal => {
      request = protocol.Signal { process, name: "large", input: large_input }
      clients.signal(edit state, request, now)
    }
    :request_finish => finishing.by_request(edit state, protocol.FinishRequest { process }, now)
    :poll_decision => {
      (_, held) = decisions.deliver_next(edit state, process, now) else return "empty"
      return "decision {held.last_delivery}: {held.first_event} to {held.last_event}"
    }
    :decide(answer) => return send_answer(edit state, process, answer, 0, model)
    :decide_unsure(answer, offset) => return send_answer(edit state, process, answer, offset, model)
    :decide_canceling(answer, cancels) => {
      return send_answer(edit state, process, answer, 0, model, model.aim(answer, cancels))
    }
    :decide_guessing(answer, cancel) => {
      return send_answer(edit state, process, answer, 0, model, model.guess(cancel))
    }
    :poll_task => {
      ((_, id), task) = attempts.assign_next(edit state, process, now) else return "empty"
      return "task {id} attempt {task.attempts}"
    }
    :heartbeat(ago) => {
      (task, attempt) = model.attempt(ago)
      reply = reports.heartbeat(edit state, protocol.Heartbeat { process, task, attempt }, now)
      return "running {reply.cancel_requested}"
    }
    :complete(ago, has_text) => {
      (task, attempt) = model.attempt(ago)
      report = protocol.CompleteTask { process, task, attempt, result: text_if(has_text) }
      if reports.complete(edit state, report, now) is :buffer_full { return "buffer_full" }
    }
    :fail_task(ago, has_text, retry) => {
      (task, attempt) = model.attempt(ago)
      report = protocol.FailTask { process, task, attempt, reason: text_if(has_text), retry }
      if reports.fail_attempt(edit state, report, now) is :buffer_full { return "buffer_full" }
    }
    :fill_buffer => if state.processes.get(process) is some(held) and held.is_outstanding() {
      state.edit_process(process, each => each.count_buffered((4 << 20) - held.buffered_bytes))
    }
    :tick => pass_deadlines(edit state, process, Moment.from_seconds(model.back_at), now + 1s)
  }

  "ok"
}

fn send_answer(
  edit state: State,
  process: Name,
  answer: Answer,
  offset: Offset?,
  model: Model,
  cancels: [Command] = [],
) -> Text {
  request = protocol.Decide {
    process,
    decision: if answer.is_late { model.delivery - 1 } else { model.delivery },
    seen: model.seen_id(offset),
    commands: commands_for(answer, cancels),
  }

  verdict = decisions.decide(edit state, request, Moment.from_seconds(model.now))
  if verdict is :unseen_signals { "unseen_signals" } else { "ok" }
}

fn text_if(has_text: Bool) -> Payload {
  if has_text { "x" } else { "" }
}

fn commands_for(answer: Answer, cancels: [Command]) -> List<Command> {
  Settings { timeout, heartbeat_timeout, max_attempts, retry_delay, timer_delay } = answer.settings
  task = protocol.StartTask {
    name: "a",
    timeout_ms: timeout * 1_000,
    heartbeat_timeout_ms: heartbeat_timeout.map(seconds => seconds * 1_000),
    max_attempts,
    retry_delay_ms: retry_delay * 1_000,
  }

  timer = protocol.SetTimer { name: "t", delay_ms: timer_delay * 1_000 }
  var commands = List.filled(answer.tasks, Command.start_task(task))
  commands.grow_by(answer.timers, :set_timer(timer))
  commands.extend(cancels)
  match answer.ending {
    :go_on => {}
    :roll_over => commands.push(:roll_over(protocol.RollOver {}))
    :finish => commands.push(:finish(protocol.FinishCommand {}))
  }

  commands
}

fn pass_deadlines(edit state: State, process: Name, listening_at: Moment, now: Moment) {
  served = Served { since: listening_at, through: now }
  decisions.time_out(edit state, process, served, now)
  for key in state.tasks.keys_in(:under(process)) {
    attempts.time_out(edit state, key, served, now)
  }

  for key in state.tasks.all_by(it => it.retry.index).through(now).keys() {
    if key.0 == process { attempts.end_rest(edit state, key, now) }
  }

  for key in state.timers.all_by(it => it.deadline).through(now).keys() {
    if key.0 == process { timers.fire(edit state, key, now) }
  }
}

fn deadline_of(task: Task) -> Int? {
  if task.stage is :running(deadline) { deadline.seconds() } else { none }
}

fn in_words(event: Event) -> Text {
  match event {
    :started(started) => "started {started.run}"
    :signal(signal) if signal.input == large_input => "signal large"
    :signal(signal) => "signal {signal.name} with {signal.input}"
    :decided => "decided"
    :task_scheduled(_) => "scheduled"
    :cancel_requested(request) => "asked to cancel {request.task}"
    :task_completed(outcome) => "attempt {outcome.attempt} completed {outcome.task}"
    :task_failed(outcome) => "attempt {outcome.attempt} failed {outcome.task}"
    :task_timed_out(outcome) => "attempt {outcome.attempt} timed out {outcome.task}"
    :task_canceled(outcome) => "canceled {outcome.task}"
    :timer_set(_) => "set"
    :timer_fired(fired) => "fired {fired.timer}"
    :timer_canceled(canceled) => "unset {canceled.timer}"
    :rolled_over => "rolled over"
    :finish_requested(_) => "asked to finish"
    :finished(_) => "finished"
  }
}

// ## The comparison

const names: List<Name> = ["p", "pp"]

// A process may finish only in the second half, or most runs would be over before they got far.
fn delay_finish(step: Step, is_early: Bool) -> Step {
  if not is_early { return step }
  match step {
    :decide(answer) => :decide(without_finish(answer))
    :decide_unsure(answer, offset) => :decide_unsure(without_finish(answer), offset)
    :decide_canceling(answer, cancels) => :decide_canceling(without_finish(answer), cancels)
    :decide_guessing(answer, cancel) => :decide_guessing(without_finish(answer), cancel)
    else => step
  }
}

fn without_finish(answer: Answer) -> Answer {
  if answer.ending is :finish { Answer { ..answer, ending: :go_on } } else { answer }
}

fn compare_step(edit state: State, edit model: Model, name: Name, step: Step) {
  var draft = copy state, tx = fake_tx("", Moment.epoch())
  reply = take_step(edit draft, name, step, model) catch refusal {
    draft = copy state
    copy refusal.error_name()
  }

  run_rules(state, draft, edit tx)
  expect tx.broken_rule is none
  state = draft

  old_size = model.history.size
  expect reply == model.step(step)

  entries = state.history.all().under(name).values()
  expect entries.map(entry => in_words(entry.event)) == model.history
  expect entries[old_size..].all(entry => entry.at == Moment.from_seconds(model.now))
  expect state.buffer.all().under(name).values().map(event => in_words(event)) == model.buffer

  // The State only notes that an attempt is spared once its own deadline has come.
  tasks = state.tasks.all().under(name).values()
  expect tasks.size == model.tasks.size
  for index, task in model.tasks {
    stored = deadline_of(tasks[index])
    if task.spared_until == 0 {
      expect stored == task.deadline()
    } else {
      expect stored.map(time => max(time, task.spared_until)) == task.times_out_at()
    }
  }
}

test "the State agrees with the model, and no fair change breaks a rule" (
  steps: [Step; 280],
  restarts: [StepIndex; 2],
) {
  var state = State {}, models = [Model {}, Model {}]
  for name in names {
    decision_timeout_ms = decision_timeout * 1_000
    start = protocol.Start { process: name, queue: name, decision_timeout_ms }
    clients.start(edit state, start, Moment.epoch())
  }

  for index, drawn in steps {
    name = names[index % 2]
    edit model = models[index % 2]
    if restarts.has(index) {  // As a Step, it would be so common that no attempt ever timed out.
      model.stop()
      compare_step(edit state, edit model, name, :tick)
    }

    is_early = index < steps.size / 2
    if is_early and drawn is :request_finish {  // It's tried on copies, so that the run goes on.
      var spare_state = copy state, spare_model = copy model
      compare_step(edit spare_state, edit spare_model, name, drawn)
    } else {
      compare_step(edit state, edit model, name, delay_finish(drawn, is_early))
    }
  }
}
