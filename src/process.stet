// One open process, and the steps that its decision goes through. Other modules can't write its
// fields.
import server/store
import ./values { EventId, Name }

pub type Decision =
  | idle                           // A worker has decided on everything in the history.
  | due(since: Moment)             // There's news, and the process is waiting for a worker.
  | outstanding(deadline: Moment)  // A worker has the history, and hasn't answered yet.

pub type Process {
  pub readonly queue: Name,
  pub readonly decision_timeout: Duration,

  // The current run is the part of the history from `first_event` through `last_event`.
  pub readonly run: Size = 1,
  pub readonly first_event: EventId = 1,
  pub readonly last_event: Size = 0,

  pub readonly decision: Decision = :idle,

  // Each delivery has the next number, which its worker has to give back with the commands.
  pub readonly last_delivery: Size = 0,

  // The size of the payloads that have been buffered during the outstanding decision.
  pub readonly buffered_bytes: Size = 0,
}

pub Process is store.Row, Equal

pub fn Process.new(queue: Name, decision_timeout: Duration) -> Process {
  Process { queue, decision_timeout }
}

pub fn Process.is_outstanding(self) -> Bool { @decision is :outstanding(_) }

pub fn Process.next_event_id(edit self) -> EventId {
  @last_event += 1
  @last_event
}

// The next event is the new run's first.
pub fn Process.begin_next_run(edit self) {
  @run += 1
  @first_event = @last_event + 1
}

// A process that's already waiting keeps its place in line.
pub fn Process.mark_due(edit self, now: Moment) {
  if @decision is :idle { @decision = :due(now) }
}

pub fn Process.deliver(edit self, now: Moment) {
  require @decision is :due(_)

  @decision = :outstanding(now + @decision_timeout)
  @last_delivery += 1
}

pub fn Process.is_held_by(self, delivery: Int) -> Bool {
  @is_outstanding() and delivery == @last_delivery
}

pub fn Process.count_buffered(edit self, bytes: Size) { @buffered_bytes += bytes }

pub fn Process.end_decision(edit self) {
  @decision = :idle
  @buffered_bytes = 0
}
