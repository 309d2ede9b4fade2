// The changes that happen because time has passed. Each one's time is saved in its row, so it
// survives a restart.
import tasks
import server/jobs
import ./decisions
import ./state { database }
import ./timers
import ./work

// Runs until the server stops.
pub fn run() {
  _ = tasks.all(withdraw_late_decisions, pass_task_deadlines, fire_timers)
}

fn withdraw_late_decisions() {
  jobs.when_due(
    database,
    state => state.processes.times(it => it.deadline),
    (state, tx, name) => decisions.withdraw(edit state, name, tx.now),
  )
}

fn pass_task_deadlines() {
  jobs.when_due(
    database,
    state => state.tasks.times(it => it.deadline),
    (state, tx, key) => work.pass_deadline(edit state, key, tx.now),
  )
}

fn fire_timers() {
  jobs.when_due(
    database,
    state => state.timers.times(it => it.deadline),
    (state, tx, key) => timers.fire(edit state, key, tx.now),
  )
}
