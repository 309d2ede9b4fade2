// Hands tasks to workers, times their attempts out, and readies them for a retry.
import ./events { TaskTimedOut }
import ./news
import ./served { Served }
import ./state { Key, State }
import ./task { Task }
import ./values { Name }
import ./work

const time_to_reconnect = 10s  // after a restart

// Begins an attempt at the task that has waited longest in this queue, if there is one.
pub fn assign_next(edit state: State, queue: Name, now: Moment) -> (Key, Task)? {
  // A worker gets only its own queue's ready tasks, and gets one whenever there is one.
  claim match result {
    some((assigned, _)) => is_ready_in(old state, queue, assigned)
    none => every waiting: Key { not is_ready_in(old state, queue, waiting) }
  }

  // The attempt has the next number, and the task is then no longer ready for another worker.
  claim if result is some((assigned, held)) {
    identical(state.tasks.row(assigned), some(held))
      and held.stage is :running(_)
      and (old state).tasks.row(assigned)?.attempts == held.attempts - 1
  }

  // Its task hasn't been asked to cancel, and both of its timeouts start now.
  claim if result is some((_, held)) {
    silence = held.policy.heartbeat_timeout else held.policy.timeout
    not held.is_cancel_requested
      and held.taken_at == now
      and held.stage == :running(min(now + held.policy.timeout, now + silence))
  }

  key = try state.tasks.all_by(it => it.waiting).under(queue).limit(1).keys().first()
  var task = work.open_task(state, key)
  task.begin_attempt(now)
  state.tasks.put(key, task)
  (key, task)
}

pub spec fn is_ready_in(state: State, queue: Name, key: Key) -> Bool {
  state.tasks.row(key) is some(task) and task.stage is :ready(_) and task.queue == queue
}

// A request that was served since the deadline was found may have ended the attempt, or given it
// more time.
pub fn time_out(edit state: State, key: Key, served: Served, now: Moment) {
  // Only a running attempt times out, and only if requests have been served through its deadline.
  claim if not is_overdue(old state, key, served.through) { identical(state, old state) }

  // One from before the restart is still running until 10 seconds after it. Any other is over.
  claim if is_overdue(old state, key, served.through)
      and (old state).tasks.row(key) is some(earlier) {
    if earlier.taken_at.ms() < served.since.ms() and served.through < served.since + 10s {
      state.tasks.row(key) is some(later)
        and later.stage == :running(served.since + 10s)
        and later.attempts == earlier.attempts
        and identical(state.history, old state.history)
        and identical(state.buffer, old state.buffer)
    } else {
      state.tasks.row(key)?.stage is not some(:running(_))
    }
  }

  var task = state.tasks.get(key) else return
  :running(deadline) = task.stage else return
  if deadline > served.through { return }

  // Its worker may have been trying to report all through the outage. Stored times are whole
  // milliseconds.
  spared_until = served.since + time_to_reconnect
  if task.taken_at.ms() < served.since.ms() and served.through < spared_until {
    task.extend_to(spared_until)
    state.tasks.put(key, task)
  } else {
    retry_or_give_up(edit state, key, now)
  }
}

spec fn is_overdue(state: State, key: Key, time: Moment) -> Bool {
  state.tasks.row(key)?.stage is some(:running(deadline)) and deadline <= time
}

// An attempt that has timed out is retried at once, unless it was the last.
fn retry_or_give_up(edit state: State, key: Key, now: Moment) {
  claim news.is_kept(old state, state)

  var task = work.open_task(state, key)
  if task.has_attempts_left() {
    task.make_ready(now)
    state.tasks.put(key, task)
  } else {
    timed_out = TaskTimedOut { task: key.1, name: task.name, attempt: task.attempts }
    work.end(edit state, key, :task_timed_out(timed_out), now)
    proof news.arrival_is_kept(old state, state, key.0)
  }
}

// The delay after a failed attempt is over. A task only rests if it has attempts left.
pub fn end_rest(edit state: State, key: Key, now: Moment) {
  claim news.is_kept(old state, state)

  var task = work.open_task(state, key)
  task.make_ready(now)
  state.tasks.put(key, task)
}
