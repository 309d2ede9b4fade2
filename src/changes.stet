// Saves the changes that requests make, and finds the memory for those that record a buffer.
//
// The fullest buffer takes some 40 MB to record. The runtime stops any request that needs more than
// a few once three quarters of the memory is in use, and a full room and the store's caches can
// stay close to that for good. But it doesn't stop main's own tasks. So a change that has been
// stopped is made again by one of those, which uses the last quarter for one change at a time.
import error
import tasks
import server/mailbox
import server/marks
import server/rules
import ./decisions
import ./finishing
import ./protocol
import ./refusal { Refusal }
import ./room
import ./served { Served }
import ./state { database, State }
import ./values { Name }

// Runs `apply` on a draft of the State, and waits until its edits are on disk. If it fails, or
// there's no room for what it adds, they're discarded.
pub fn change<T: Copy + Owned>(
  apply: pure fn(edit State, Moment) -> T fails Refusal allowing marks.Rows,
) -> T {
  capacity = room.capacity()
  database.change(rules.no_caller(), (state, tx) => {
    before = room.Usage.of(state)
    answer = apply(edit state, tx.now)
    if not room.allows(before, room.Usage.of(state), capacity) { fail Refusal.unavailable }
    answer
  })
}

// The changes that may have a whole buffer to record.
pub type LargeChange =
  | answer(protocol.Decide)
  | finish_request(protocol.FinishRequest)
  | decision_timeout(process: Name, served: Served)

// A mailbox can't pass on a failure, so that comes out as a value.
pub type SaveResult = saved | refused(Refusal) | failed(error.Error)

pub shared port Stopped = mailbox.Mailbox<LargeChange, SaveResult>

// Saves the change even if a request hasn't the memory for it. An answer that fails with
// `unseen_signals` has still been saved, since that refusal records the buffer.
pub fn save_large(large: LargeChange) {
  // A panic in one of main's tasks would end the server, so this always goes first.
  result = tasks.isolated(() => try_to_save(large)) catch stop {
    if stop.reason is not :memory or stop.had_side_effect {
      fail error.new(500, "a change was stopped")
    }

    mailbox.call(Stopped, large)
  }

  match take result {
    :saved => {}
    :refused(refusal) => fail refusal
    :failed(failure) => fail failure
  }
}

// Runs until the server stops. Call it from one of main's tasks, and not inside `tasks.isolated`.
pub fn save_stopped_changes() { mailbox.serve(Stopped, large => try_to_save(large)) }

fn try_to_save(large: LargeChange) -> SaveResult {
  save(large) catch e {
    return match e {
      Refusal(refusal) => SaveResult.refused(refusal)
      error.Error(failure) => SaveResult.failed(failure)
    }
  }

  :saved
}

fn save(large: LargeChange) {
  match large {
    :answer(answer) => match change((state, now) => decisions.decide(edit state, answer, now)) {
      :accepted => {}
      :unseen_signals => fail Refusal.unseen_signals
    }
    :finish_request(request) => {
      change((state, now) => finishing.by_request(edit state, request, now))
    }
    :decision_timeout(name, served) => {
      change((state, now) => decisions.time_out(edit state, name, served, now))
    }
  }
}
