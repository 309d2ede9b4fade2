// The requests and the replies. Each is one line of JSON, and README.md describes them.
import format
import json { Json }
import ./events { Event }
import ./values { DelayMs, EventId, MaxAttempts, Name, Payload, TimeoutMs, WaitMs }

pub const max_request_size = 1 << 20

// A page of history ends with the event that brings it to this many bytes.
pub const page_size = 256 << 10

const max_commands = 1_000
const default_queue = "default"

// ## Requests

pub type Request =
  | start(Start)
  | signal(Signal)
  | finish(FinishRequest)
  | history(History)
  | status(Status)
  | poll_decision(Poll)
  | decide(Decide)
  | poll_task(Poll)
  | heartbeat(Heartbeat)
  | complete_task(CompleteTask)
  | fail_task(FailTask)

pub Request is Json { tag = :member("op") }

pub data Start {
  process: Name,
  queue: Name = default_queue,
  input: Payload = "",
  decision_timeout_ms: TimeoutMs = 30_000,
}

pub data Signal { process: Name, name: Name, input: Payload = "", key: Name? = none }
pub data FinishRequest { process: Name, reason: Payload = "", result: Payload = "" }
pub data History { process: Name, from: EventId = 1, through: EventId? = none }
pub data Status { process: Name }
pub data Poll { queue: Name = default_queue, wait_ms: WaitMs = 0 }

// `seen` is the id of the last event that the worker replayed.
pub data Decide { process: Name, decision: Int, seen: EventId? = none, commands: Commands = [] }

pub data Heartbeat { process: Name, task: EventId, attempt: Int }
pub data CompleteTask { process: Name, task: EventId, attempt: Int, result: Payload = "" }

pub data FailTask {
  process: Name,
  task: EventId,
  attempt: Int,
  reason: Payload = "",
  retry: Bool = true,
}

// ## Commands

pub type Command =
  | start_task(StartTask)
  | cancel_task(CancelTask)
  | set_timer(SetTimer)
  | cancel_timer(CancelTimer)
  | finish(FinishCommand)
  | roll_over(RollOver)

pub Command is Json { tag = :member("type") }

pub data StartTask {
  name: Name,
  queue: Name? = none,  // By default it's the process's.
  input: Payload = "",
  timeout_ms: TimeoutMs = 60_000,  // for each attempt
  heartbeat_timeout_ms: TimeoutMs? = none,
  max_attempts: MaxAttempts = 3,
  retry_delay_ms: DelayMs = 1_000,
}

pub data CancelTask { task: EventId }
pub data SetTimer { name: Name, delay_ms: DelayMs }
pub data CancelTimer { timer: EventId }
pub data FinishCommand { result: Payload = "" }
pub data RollOver { input: Payload = "" }

pub type Commands = List<Command>
  where it.size <= max_commands and ends_only_last(it),
    "must be at most 1000, with finish or roll_over only as the last"

fn ends_only_last(commands: [Command]) -> Bool {
  every i in 1..commands.size { commands[i - 1] is not :finish(_) | :roll_over(_) }
}

// ## Replies

pub type Reply =
  | ok
  | empty
  | history(Page)
  | open(Open)
  | finished(Ended)
  | decision(Delivery)
  | task(Assignment)
  | running(Running)
  | error(Failure)

pub Reply is Json { tag = :member("type") }

pub data ShownEvent is Json { id: EventId, at: Moment, event: format.Flat<Event> }

// Each event is a ShownEvent. `next` is the id of the first one that didn't fit.
pub data Page { events: List<json.RawJson>, next: EventId? }

pub data Open { run: Int, last_event: Int, decision: Text, open_tasks: Int, open_timers: Int }
pub data Ended { last_event: EventId, result: Payload }

// `through` is the id of the last event that the worker has to replay.
pub data Delivery {
  process: Name,
  decision: Int,
  run: Int,
  through: EventId,
  page: format.Flat<Page>,
}

pub data Assignment { process: Name, task: EventId, attempt: Int, name: Name, input: Payload }
pub data Running { cancel_requested: Bool }

pub data Failure { error: Text, message: Text }

pub fn error_reply(error: Str, message: Str) -> Reply { :error(Failure { error, message }) }
