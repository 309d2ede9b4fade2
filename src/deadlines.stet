// The changes that happen because time has passed. Each one's time is saved in its row, so it
// survives a restart.
import error
import tasks
import server/jobs
import server/rules
import server/store
import ./decisions
import ./state { database, State }
import ./timers
import ./work

const batch_size = 256  // How many changes are made at once, so that they share a sync.

// Runs until the server stops.
pub fn run() {
  _ = tasks.all(withdraw_late_decisions, pass_task_deadlines, fire_timers)
}

fn withdraw_late_decisions() {
  jobs.when_due(
    database,
    state => state.processes.times(it => it.deadline),
    (state, tx, name) => decisions.withdraw(edit state, name, tx.now),
  )
}

fn pass_task_deadlines() {
  jobs.when_due(
    database,
    state => state.tasks.times(it => it.deadline),
    (state, tx, key) => work.pass_deadline(edit state, key, tx.now),
  )
}

// `jobs.when_due` won't do here, since it takes overdue rows out of order. Each change chooses its
// own timer, so it doesn't matter which of them runs first, or fails.
fn fire_timers() {
  whenever_due(
    state => state.timers.all_by(it => it.deadline).first()?.walk_key(),
    () => {
      due = database.state().timers.all_by(it => it.deadline).through(Clock.now())
      tasks.each_index(due.limit(batch_size).count(), _ => {
        database.change(rules.no_caller(), (state, tx) => timers.fire_next(edit state, tx.now))
      })
    },
  )
}

// Calls `act` whenever the time that `first_due` finds has come, until the server stops.
fn whenever_due(first_due: pure fn(State) -> Moment?, act: concurrent fn() fails error.Error) {
  while not tasks.is_canceled() {
    next = first_due(database.state())
    time_left = if next is some(time) { time - Clock.now() } else { forever }
    if time_left > 0s {
      // It looks again each second, in case the clock is set.
      _ = store.on_sync.wait_until(min(time_left, 1s), () => first_due(database.state()) != next)
      continue
    }

    tasks.isolated(act) catch e {
      Log.line("couldn't act on a deadline: {e}")
      _ = tasks.sleep(1s)
    }
  }
}
