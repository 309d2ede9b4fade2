// The changes that happen because time has passed. Each one's time is saved in its row, so it
// survives a restart.
import server/jobs
import ./decisions
import ./state { database }

// Runs until the server stops.
pub fn run() {
  jobs.when_due(
    database,
    state => state.processes.times(it => it.deadline),
    (state, tx, name) => decisions.withdraw(edit state, name, tx.now),
  )
}
