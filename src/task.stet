// One open task, and the steps that its attempts go through. Other modules can't write its fields.
import server/store
import ./values { Name }

pub type Stage =
  | ready(since: Moment)  // It's waiting for a worker.
  | running               // A worker has the latest attempt.

// Its input isn't here, but in the event that scheduled it.
pub type Task {
  pub readonly name: Name,
  pub readonly queue: Name,
  pub readonly stage: Stage,
  pub readonly attempts: Size = 0,  // How many have been handed out. They're numbered from 1.
}

pub Task is store.Row, Equal

pub fn Task.new(name: Name, queue: Name, now: Moment) -> Task {
  Task { name, queue, stage: :ready(now) }
}

pub fn Task.begin_attempt(edit self) {
  require @stage is :ready(_)

  @stage = :running
  @attempts += 1
}

pub fn Task.has_had(self, attempt: Int) -> Bool { 1 <= attempt <= @attempts }
