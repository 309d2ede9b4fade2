// The stored data, and the rules that every change to it has to follow.
import server/saved_state
import server/store
import ./events { Entry }
import ./values { Name }

// A process's name, and a number that's unique within that process.
pub type Key = (Text, Int)

pub type State {
  // The events of every process, by their ids. This only grows, so it's on disk.
  pub history: store.Table<Key, Entry, store.OnDisk> = store.Table(),
}

pub State is store.Tables

pub const database = saved_state.Database<State>.new()

pub State is saved_state.Stored {
  // This runs after every change, and nothing is saved if a rule is broken.
  fn rules(before: State, after: State, edit tx: saved_state.Tx) {
    history_is_fixed = after.history.all_old_rows(before.history, _ => false)
    tx.guard_rule("a recorded event never changes", history_is_fixed)
  }
}

pub fn State.was_started(self, name: Name) -> Bool { @history.has((name, 1)) }
