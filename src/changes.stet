// Saves the changes that requests make, and finds the memory for those that record a buffer.
//
// The fullest buffer takes some 40 MB to record. The runtime stops any request that needs more than
// a few once three quarters of the memory is in use, and a full room and the store's caches can
// stay close to that for good. But it doesn't stop main's own tasks. So a change that has been
// stopped is made again by one of those, which uses the last quarter for one change at a time.
import error
import tasks
import server/mailbox
import server/marks
import server/rules
import ./decisions { Verdict }
import ./finishing
import ./protocol
import ./refusal { Refusal }
import ./room
import ./served { Served }
import ./state { database, State }
import ./values { Name }

// Runs `apply` on a draft of the State, and waits until its edits are on disk. If it fails, or
// there's no room for what it adds, they're discarded.
pub fn change<T: Copy + Owned>(
  apply: pure fn(edit State, Moment) -> T fails Refusal allowing marks.Rows,
) -> T {
  capacity = room.capacity()
  database.change(rules.no_caller(), (state, tx) => {
    before = room.Usage.of(state)
    answer = apply(edit state, tx.now)
    if not room.allows(before, room.Usage.of(state), capacity) { fail Refusal.unavailable }
    answer
  })
}

// The changes that can end a decision, and so record its buffer.
pub type Ending =
  | answer(protocol.Decide)
  | finish(protocol.FinishRequest)
  | timeout(process: Name, served: Served)

// A mailbox can't pass on a failure, so that comes out as a value.
pub type Outcome = saved(Verdict) | refused(Refusal) | failed(error.Error)

pub shared port Stopped = mailbox.Mailbox<Ending, Outcome>

pub fn end_decision(ending: Ending) -> Verdict {
  // A panic in one of main's tasks would end the server, so this always goes first.
  outcome = tasks.isolated(() => try_to_save(ending)) catch stop {
    if stop.reason is not :memory or stop.had_side_effect {
      fail error.new(500, "a change was stopped")
    }

    mailbox.call(Stopped, ending)
  }

  match take outcome {
    :saved(verdict) => verdict
    :refused(refusal) => fail refusal
    :failed(failure) => fail failure
  }
}

// Runs until the server stops. Call it from one of main's tasks, and not inside `tasks.isolated`.
pub fn save_stopped_endings() { mailbox.serve(Stopped, ending => try_to_save(ending)) }

fn try_to_save(ending: Ending) -> Outcome {
  Outcome.saved(save(ending)) catch e {
    match e {
      Refusal(refusal) => Outcome.refused(refusal)
      error.Error(failure) => Outcome.failed(failure)
    }
  }
}

fn save(ending: Ending) -> Verdict {
  match ending {
    :answer(answer) => return change((state, now) => decisions.decide(edit state, answer, now))
    :finish(request) => change((state, now) => finishing.by_request(edit state, request, now))
    :timeout(name, served) => {
      change((state, now) => decisions.time_out(edit state, name, served, now))
    }
  }

  :accepted
}
