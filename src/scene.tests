// Helpers for tests that run the real main on a simulated network, disk and clock.
import json
import server/scenarios { write_bytes_until }
import ./main

pub const ok = `{"type":"ok"}`

pub fn with_server(scene: fn()) {
  scenarios.run(main.main, settings: ["--listen", "127.0.0.1:8090"], scene)
}

// Sends a request on the named connection, which stays open. Returns the reply, which is empty if
// there wasn't one within two minutes.
pub fn send_on(connection: Str, request: Str) -> Text {
  reply = write_bytes_until(connection, "{request}\n", 2m, sent => sent.bytes().ends_with("\n"))
  reply.bytes().utf8_lossy().trim_end()
}

pub fn send(request: Str) -> Text { send_on("client", request) }

// Call this after the server may have restarted, so that `send` uses a new connection.
pub fn reconnect() { scenarios.close("client") }

pub type Stop = killed | power_cut | clean

pub const crashes: List<Stop> = [:killed, :power_cut]

pub fn restart(stop: Stop, outage: Duration = 0s) {
  stop_server(stop)
  scenarios.wait(outage)
  start_server()
}

// These are the halves of `restart`, for a test that has more to do in between.
pub fn stop_server(stop: Stop) {
  match stop {
    :killed => scenarios.kill()
    :power_cut => scenarios.power_loss()
    :clean => scenarios.send_sigterm()
  }
}

pub fn start_server() {
  scenarios.start([])
  reconnect()
}

// Returns "ok", or whatever else the reply's type is. For an error, returns the error's name.
pub fn kind_of(reply: Str) -> Text {
  if reply.is_empty() { return "no reply" }
  parsed = json.parse(reply)
  parsed.at("error").opt_text() else parsed.at("type").text()
}

// Returns a page's events in short, as their ids, types and names: "1 started, 2 signal paid".
pub fn outline(reply: Str) -> Text {
  parsed = json.parse(reply)
  events = parsed.at("events").items()
  events.map(event => outline_event(event)).join(", ")
}

fn outline_event(event: json.Node) -> Text {
  start = "{event.at("id").int()} {event.at("type").text()}"
  if event.at("name").opt_text() is some(name) { "{start} {name}" } else { start }
}

// Most tests have one process, which is called "p".
pub fn history_of_p() -> Text { outline(send(`{"op":"history","process":"p"}`)) }

// Returns its events in short, from this id on.
pub fn events_from(id: Int) -> Text {
  outline(send(json.object().put("op", "history").put("process", "p").put("from", id).finish()))
}

// Returns its status in short, as in "event 5, idle, 1 tasks, 0 timers".
pub fn status_of_p() -> Text {
  open = json.parse(send(`{"op":"status","process":"p"}`))
  counts = "{open.at("open_tasks").int()} tasks, {open.at("open_timers").int()} timers"
  "event {open.at("last_event").int()}, {open.at("decision").text()}, {counts}"
}

pub fn start_p() { expect send(`{"op":"start","process":"p"}`) == ok }

pub fn signal_request(name: Str) -> Text {
  json.object().put("op", "signal").put("process", "p").put("name", name).finish()
}

pub fn signal(name: Str) -> Text { kind_of(send(signal_request(name))) }

// Sends signals named "doc", each with the largest input.
pub fn send_large_signals(count: Int) {
  request = `{"op":"signal","process":"p","name":"doc","input":"` + "x".repeat(16_384) + `"}`
  for _ in 0..count { expect send(request) == ok }
}

pub const finish_request = `{"op":"finish","process":"p"}`

// Finishes "p" as an operator does.
pub fn request_finish() -> Text { kind_of(send(finish_request)) }

pub const poll_decision = `{"op":"poll_decision"}`

// Polls for a decision, and returns it in short, as in "p #1: 1 started".
pub fn next_decision() -> Text {
  reply = send(poll_decision)
  if kind_of(reply) != "decision" { return kind_of(reply) }
  parsed = json.parse(reply)
  "{parsed.at("process").text()} #{parsed.at("decision").int()}: {outline(reply)}"
}

pub const finish_command = `{"type":"finish"}`

// A setting that isn't given is left out, so that the server's default applies.
pub fn start_task(
  name: Str,
  timeout: Duration? = none,
  heartbeat_timeout: Duration? = none,
  max_attempts: Int? = none,
  retry_delay: Duration? = none,
) -> Text {
  settings = [
    ("timeout_ms", timeout?.ms()),
    ("heartbeat_timeout_ms", heartbeat_timeout?.ms()),
    ("max_attempts", max_attempts),
    ("retry_delay_ms", retry_delay?.ms()),
  ]

  var command = json.object().put("type", "start_task").put("name", name)
  for (field, setting) in settings {
    if setting is some(value) { command = command.put(field, value) }
  }

  command.finish()
}

pub fn cancel_task(id: Int) -> Text {
  json.object().put("type", "cancel_task").put("task", id).finish()
}

pub fn set_timer(name: Str, delay: Duration) -> Text {
  json.object().put("type", "set_timer").put("name", name).put("delay_ms", delay.ms()).finish()
}

pub fn cancel_timer(id: Int) -> Text {
  json.object().put("type", "cancel_timer").put("timer", id).finish()
}

pub fn decide_request(decision: Int, commands: [Str]) -> Text {
  list = commands.join(",")
  `{"op":"decide","process":"p","decision":` + "{decision}" + `,"commands":[` + list + "]}"
}

pub fn decide(decision: Int, commands: [Str] = []) -> Text {
  kind_of(send(decide_request(decision, commands)))
}

// Starts "p", and answers its first decision with these commands.
pub fn start_p_with(commands: [Str]) {
  start_p()
  expect next_decision() == "p #1: 1 started"
  expect decide(1, commands) == "ok"
}

// Leaves decision 2 outstanding, with "charge" as task 3 and "remind" as timer 4, due in 5 seconds.
pub fn hold_charge_and_remind() {
  start_p_with([start_task("charge"), set_timer("remind", 5s)])
  expect signal("go") == "ok"
  expect next_decision().ends_with("3 task_scheduled charge, 4 timer_set remind, 5 signal go")
}

// Polls for a task, and returns it in short, as in "task 3 attempt 1".
pub fn next_task() -> Text {
  reply = send(`{"op":"poll_task"}`)
  if kind_of(reply) != "task" { return kind_of(reply) }
  parsed = json.parse(reply)
  "task {parsed.at("task").int()} attempt {parsed.at("attempt").int()}"
}

pub fn report_request(op: Str, task: Int, attempt: Int) -> Text {
  json.object().put("op", op).put("process", "p").put("task", task).put("attempt", attempt).finish()
}

pub fn heartbeat(task: Int, attempt: Int) -> Text {
  kind_of(send(report_request("heartbeat", task, attempt)))
}

pub fn complete(task: Int, attempt: Int) -> Text {
  kind_of(send(report_request("complete_task", task, attempt)))
}

pub fn report_failure(task: Int, attempt: Int) -> Text {
  kind_of(send(report_request("fail_task", task, attempt)))
}

// Waits for work, and returns how long after the previous reply it came. That's rounded down to
// 100 ms, since the deadline's own change takes a few milliseconds to reach the disk.
pub fn time_until_work(op: Str) -> Duration {
  began = Clock.now()
  reply = send(json.object().put("op", op).put("wait_ms", 60_000).finish())
  expect kind_of(reply) == op.trim_prefix("poll_")
  Duration.from_ms((Clock.now() - began).ms() / 100 * 100)
}
