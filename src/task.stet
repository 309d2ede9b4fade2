// One open task, and the steps that its attempts go through. Other modules can't write its fields.
import server/store
import ./values { MaxAttempts, Name }

pub type Stage =
  | ready(since: Moment)       // It's waiting for a worker.
  | running(deadline: Moment)  // A worker has the latest attempt.
  | resting(until: Moment)     // The latest attempt failed, and it's too soon for the next.

pub data Policy {
  timeout: Duration,
  heartbeat_timeout: Duration? = none,
  max_attempts: MaxAttempts,
  retry_delay: Duration,
}

// Its input isn't here, but in the event that scheduled it.
pub type Task {
  pub readonly name: Name,
  pub readonly queue: Name,
  pub readonly policy: Policy,
  pub readonly stage: Stage,
  pub readonly attempts: Size = 0,  // How many have been handed out. They're numbered from 1.
  pub readonly is_cancel_requested: Bool = false,

  // When the latest attempt was handed out. Rows from before there were heartbeats do without.
  pub readonly taken_at: Moment = Moment.epoch(),
}
  // A task that outlives its cancel is on its last attempt, so it never waits for another.
  claim if @is_cancel_requested { @stage is :running(_) }

  // A running attempt never loses time that it has been given, and its timeout's start is fixed.
  claim every method {
    if old @stage is :running(earlier) and @stage is :running(later) {
      later >= earlier and @taken_at == old @taken_at
    }
  }

pub Task is store.Row, Equal

pub fn Task.new(name: Name, queue: Name, policy: Policy, now: Moment) -> Task {
  Task { name, queue, policy, stage: :ready(now) }
}

pub fn Task.has_had(self, attempt: Int) -> Bool { 1 <= attempt <= @attempts }

pub fn Task.is_running(self, attempt: Int) -> Bool {
  @stage is :running(_) and attempt == @attempts
}

pub fn Task.has_attempts_left(self) -> Bool {
  @attempts < @policy.max_attempts and not @is_cancel_requested
}

pub fn Task.begin_attempt(edit self, now: Moment) {
  require @stage is :ready(_)

  @taken_at = now
  @stage = :running(@deadline_if_heard_at(now))
  @attempts += 1
}

// Returns when the latest attempt would time out, if its worker was last heard from at `time`.
pub fn Task.deadline_if_heard_at(self, time: Moment) -> Moment {
  limit = @taken_at + @policy.timeout
  if @policy.heartbeat_timeout is some(silence) { min(time + silence, limit) } else { limit }
}

// Gives the running attempt until `time`, unless it already has longer.
pub fn Task.extend_to(edit self, time: Moment) {
  :running(deadline) = @stage else panic("an attempt is running")
  @stage = :running(max(deadline, time))
}

// The running attempt may already have done the work, so it carries on, as the last.
pub fn Task.request_cancel(edit self) {
  require @stage is :running(_)

  @is_cancel_requested = true
}

pub fn Task.rest(edit self, now: Moment) {
  require @has_attempts_left()

  @stage = :resting(now + @policy.retry_delay)
}

pub fn Task.make_ready(edit self, now: Moment) {
  require @has_attempts_left()

  @stage = :ready(now)
}
