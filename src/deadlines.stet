// The changes that happen because time has passed. Each one's time is saved in its row, so it
// survives a restart.
import error
import tasks
import server/jobs
import server/store
import ./attempts
import ./changes { change }
import ./inbox
import ./refusal { Refusal }
import ./served { Served }
import ./state { database, State }
import ./timers

const batch_size = 256  // How many changes are made at once, so that they share a sync.

// Call this as the server begins to listen. It runs until the server stops.
pub fn run() {
  _ = tasks.all(time_out_decisions, time_out_attempts, retry_tasks, fire_timers)
}

fn time_out_decisions() {
  whenever_overdue(
    state => state.processes.all_by(it => it.deadline).first()?.walk_key(),
    (state, time) => state.processes
      .all_by(it => it.deadline)
      .through(time)
      .limit(batch_size)
      .keys(),
    (name, served) => changes.save_large(:decision_timeout(name, served)),
  )
}

fn time_out_attempts() {
  whenever_overdue(
    state => state.tasks.all_by(it => it.deadline).first()?.walk_key(),
    (state, time) => state.tasks.all_by(it => it.deadline).through(time).limit(batch_size).keys(),
    (key, served) => change((state, now) => attempts.time_out(edit state, key, served, now)),
  )
}

// Acts on a worker's deadline only once every request that arrived before it has been carried out.
fn whenever_overdue<K: Copy + Owned>(
  first_due: pure fn(State) -> Moment?,
  next_batch: pure fn(State, Moment) -> List<K>,
  act: concurrent fn(K, Served) fails Refusal | error.Error,
) {
  began = Clock.monotonic()
  whenever_due(first_due, () => {
    through = inbox.catch_up() else return
    loop {
      // The clock may have been set back since.
      keys = next_batch(database.state(), min(through, Clock.now()))
      if keys.is_empty() { return }

      // A row whose change is stopped, as by a panic, holds up no others.
      were_saved = tasks.map(keys, key => {
        served = Served { since: as_moment(began), through }
        tasks.isolated(() => act(key, served)) catch tasks.StopReport(_) { return false }
        true
      })

      if were_saved.has(false) { fail error.new(500, "a change was stopped") }
    }
  })
}

// Returns what the clock would have said at this time, even if it has been set since.
fn as_moment(time: MonotonicTime) -> Moment { Clock.now() - (Clock.monotonic() - time) }

// Only retries can use `jobs.when_due`, and so a `store.Due`. It makes each row's change as soon as
// that's due, in any order. That suits a retry, which records no event and takes nothing from a
// worker. But a timeout has to wait for the requests that have arrived, and timers go in order.
fn retry_tasks() {
  jobs.when_due(
    database,
    state => state.tasks.times(it => it.retry),
    (state, tx, key) => attempts.end_rest(edit state, key, tx.now),
  )
}

// Each change chooses its own timer, so they stay in order whichever change runs first, or fails.
fn fire_timers() {
  whenever_due(
    state => state.timers.all_by(it => it.deadline).first()?.walk_key(),
    () => {
      due = database.state().timers.all_by(it => it.deadline).through(Clock.now())
      tasks.each_index(due.limit(batch_size).count(), _ => {
        change((state, now) => timers.fire_next(edit state, now))
      })
    },
  )
}

// Calls `act` whenever the time that `first_due` finds has come, until the server stops.
fn whenever_due(
  first_due: pure fn(State) -> Moment?,
  act: concurrent fn() fails Refusal | error.Error,
) {
  while not tasks.is_canceled() {
    next = first_due(database.state())
    time_left = if next is some(time) { time - Clock.now() } else { forever }
    if time_left > 0s {
      // It looks again each second, in case the clock is set.
      _ = store.on_sync.wait_until(min(time_left, 1s), () => first_due(database.state()) != next)
      continue
    }

    tasks.isolated(act) catch e {
      Log.line("couldn't act on a deadline: {e}")
      _ = tasks.sleep(1s)
    }
  }
}
