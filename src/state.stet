// The stored data, and the rules that every change to it has to follow.
import server/saved_state
import server/store
import ./buffering
import ./canceling
import ./events { Entry, Event }
import ./news
import ./outcomes
import ./process { Process }
import ./refusal { Refusal }
import ./replay
import ./room
import ./task { Task }
import ./values { EventId, Name, Payload }

part state_terms

const max_buffered_bytes = 4 << 20  // for one process
const remembered_edits = 2_000      // for lobby.stet, which follows them

// A process's name, and the id of one of its events, tasks or timers.
pub type Key = (Name, EventId)

// An index in which every row gives an amount for the key 0, so the store keeps their sum.
pub type Total = store.Index<Int>

// `waiting` has the processes that need a decision, by their queue and then in order of arrival.
pub data ProcessIndexes {
  waiting: store.Index<(Text, Moment)>,
  deadline: store.Index<Moment>,
  bytes: Total,
}

pub ProcessIndexes is store.Indexes<Name, Process> {
  fn add_keys(edit self, name: Name, process: Process) {
    @bytes.add_amount(0, room.row_size(name.size, process.queue.size))
    match process.decision {
      :idle => {}
      :due(since) => @waiting.add((process.queue, since))
      :outstanding(deadline) => @deadline.add(deadline)
    }
  }
}

pub data TaskIndexes {
  waiting: store.Index<(Text, Moment)>,
  deadline: store.Index<Moment>,
  retry: store.Due,  // deadlines.retry_tasks says why no other deadline is one of these.
  bytes: Total,
}

pub TaskIndexes is store.Indexes<Key, Task> {
  fn add_keys(edit self, key: Key, task: Task) {
    @bytes.add_amount(0, room.row_size(key.0.size, task.name.size + task.queue.size))
    match task.stage {
      :ready(since) => @waiting.add((task.queue, since))
      :running(deadline) => @deadline.add(deadline)
      :resting(until) => @retry.add(until)
    }
  }
}

pub data Timer { name: Name, fires_at: Moment }
pub data TimerIndexes { deadline: store.Index<Moment>, bytes: Total }

pub TimerIndexes is store.Indexes<Key, Timer> {
  fn add_keys(edit self, key: Key, timer: Timer) {
    @bytes.add_amount(0, room.row_size(key.0.size, timer.name.size))
    @deadline.add(timer.fires_at)
  }
}

pub type State {
  // The events of every process, by their ids. This only grows, so it's on disk.
  pub history: store.Table<Key, Entry, store.OnDisk> = store.Table(),

  // Only the processes that are open. One that has finished leaves just its history.
  pub processes: store.Table<Name, Process, store.InMemory, ProcessIndexes> =
    store.Table(max_history: remembered_edits),

  // The tasks that have no outcome yet, by their ids.
  pub tasks: store.Table<Key, Task, store.InMemory, TaskIndexes> =
    store.Table(max_history: remembered_edits),

  // The timers that haven't fired, by their ids.
  pub timers: store.Table<Key, Timer, store.InMemory, TimerIndexes> = store.Table(),

  // The events that arrived during an outstanding decision, numbered from 0 in order of arrival.
  pub buffer: store.Table<(Name, Int), Event, store.OnDisk> = store.Table(),

  // When each signal that had a key was accepted, by its process and that key.
  pub signal_keys: store.Table<(Text, Text), Moment, store.OnDisk> = store.Table(),
}

pub State is store.Tables

pub const database = saved_state.Database<State>.new()

pub State is saved_state.Stored {
  // This runs after every change, and nothing is saved if a rule is broken.
  fn rules(before: State, after: State, edit tx: saved_state.Tx) {
    history_is_fixed = after.history.all_old_rows(before.history, _ => false)
    kept_history_is_fixed = tx.keeps_rule("a recorded event never changes", history_is_fixed)
    proved require kept_history_is_fixed

    one_at_a_time = after.processes.all_changes(before.processes, (_, was, is_now) => {
      (some(earlier), some(later)) = (was, is_now) else return true
      later.last_delivery == earlier.last_delivery or not earlier.is_outstanding()
    })

    kept_one_at_a_time =
      tx.keeps_rule("a history isn't delivered while a decision is outstanding", one_at_a_time)
    proved require kept_one_at_a_time

    // Otherwise a worker whose decision was taken back could answer a later one.
    numbers_only_rise = after.processes.all_changes(before.processes, (_, was, is_now) => {
      (some(earlier), some(later)) = (was, is_now) else return true
      is_delivered = later.is_outstanding() and not earlier.is_outstanding()
      later.last_delivery - earlier.last_delivery == (if is_delivered { 1 } else { 0 })
    })

    kept_numbers_only_rise = tx.keeps_rule("each delivery has a new number", numbers_only_rise)
    proved require kept_numbers_only_rise

    history_stands_still = after.history.all_changes(before.history, (key, _, _) => {
      after.processes.get(key.0)?.decision is not some(:outstanding(_))
    })

    kept_history_stands_still =
      tx.keeps_rule("a history doesn't grow while a decision is outstanding", history_stands_still)
    proved require kept_history_stands_still

    no_unseen_signals = after.processes.all_changes(before.processes, (name, _, is_now) => {
      is_now is not none
        or before.buffer.all().under(name).values().all(event => event is not :signal(_))
    })

    kept_no_unseen_signals =
      tx.keeps_rule("a process doesn't finish while a signal is buffered", no_unseen_signals)
    proved require kept_no_unseen_signals

    buffer_is_emptied = after.processes.all_changes(before.processes, (name, was, is_now) => {
      has_ended =
        was?.decision is some(:outstanding(_)) and is_now?.decision is not some(:outstanding(_))
      not has_ended or after.buffer.count_under(name) == 0
    })

    kept_buffer_is_emptied =
      tx.keeps_rule("a decision leaves nothing in the buffer", buffer_is_emptied)
    proved require kept_buffer_is_emptied

    no_task_is_left = after.processes.all_changes(before.processes, (name, _, is_now) => {
      is_now is not none or after.tasks.count_under(name) == 0
    })

    kept_no_task_is_left = tx.keeps_rule("a finished process has no open task", no_task_is_left)
    proved require kept_no_task_is_left

    no_timer_is_left = after.processes.all_changes(before.processes, (name, _, is_now) => {
      is_now is not none or after.timers.count_under(name) == 0
    })

    kept_no_timer_is_left = tx.keeps_rule("a finished process has no open timer", no_timer_is_left)
    proved require kept_no_timer_is_left

    keys_are_fixed = after.signal_keys.all_old_rows(before.signal_keys, _ => false)
    kept_keys_are_fixed = tx.keeps_rule("a signal's key is never forgotten", keys_are_fixed)
    proved require kept_keys_are_fixed

    // These are too slow to test as the server runs.
    if not tx.skips_proof {
      // Each task gets exactly one outcome.
      proved require outcomes.is_kept(before, after)

      // Each buffered event is recorded once, in order, when its decision ends.
      proved require buffering.is_kept(before, after)

      // Each `decided` comes right after the last event that was delivered.
      proved require replay.is_kept(before, after)

      // An open process with news isn't idle, and a finished one was shown each of its signals.
      proved require news.is_kept(before, after)

      // A canceled task begins no attempt, and a canceled timer is never open again.
      proved require canceling.is_kept(before, after)
    }
  }
}

pub fn State.was_started(self, name: Name) -> Bool { @history.has((name, 1)) }

// Looks up a name that came from a client.
pub fn State.open_process(self, name: Name) -> Process {
  if @processes.get(name) is some(process) { return process }
  fail if @was_started(name) { Refusal.finished } else { Refusal.unknown_process }
}

// Looks up a name that's known to be an open process's.
pub fn State.process(self, name: Name) -> Process {
  @processes.get(name) else panic("the process is open")
}

pub fn State.edit_process(edit self, name: Name, make_edit: fn(edit Process)) {
  if not @processes.update(name, make_edit) { panic("the process is open") }
}

// Adds an event to the end of a history.
pub fn State.record(edit self, name: Name, take event: Event, now: Moment) -> EventId {
  claim if not outcomes.is_about_a_task(old event) { outcomes.is_kept(old self, self) }

  var process = @process(name)
  id = process.next_event_id()
  @processes.put(name, process)
  @history.insert((name, id), Entry { at: now, event })
  id
}

// One change has to record the whole buffer, and takes several times its size in memory. If that
// didn't fit, the decision could never end. So call this before adding news that has a payload.
pub fn State.reserve_buffer(edit self, name: Name, payload: Payload) {
  process = @process(name)
  if not process.is_outstanding() { return }
  if process.buffered_bytes + payload.size > max_buffered_bytes { fail Refusal.buffer_full }
  @edit_process(name, each => each.count_buffered(payload.size))
}

// Adds an event that a worker has to decide on. During a decision it's buffered, because it has to
// come after that decision in the history, as it did for the worker.
pub fn State.add_news(edit self, name: Name, take event: Event, now: Moment) {
  claim identical(@tasks, old @tasks)
  claim @first_event(name) == (old self).first_event(name)

  claim if (old self).is_between_decisions(name) {
    @only_adds_to_unheld(name, old self)
      and identical(@buffer, old @buffer)
      and @has_appended(name, old event, old self)
      and @is_due(name)
  } else {
    @has_buffered(name, old event, old self) and identical(@processes, old @processes)
  }

  claim if not outcomes.is_about_a_task(old event) { outcomes.is_kept(old self, self) }

  if @process(name).is_outstanding() {
    return @buffer.insert((name, @buffer.count_under(name)), event)
  }

  _ = @record(name, event, now)
  @edit_process(name, process => process.mark_due(now))
}

// Records the events that were buffered during a decision that has now ended.
pub fn State.flush_buffer(edit self, name: Name, now: Moment) {
  proved require @is_between_decisions(name)
  claim @only_adds_to_unheld(name, old self)
  claim outcomes.is_kept(old self, self)
  claim @buffer.count_in(:under(name)) == 0
  claim @is_due(name) == ((old self).is_due(name) or (old self).buffered_count(name) > 0)
  claim @first_event(name) == (old self).first_event(name)
  claim @has_moved_buffer(name, (old self).buffered_count(name), old self)

  count = @buffer.count_under(name)
  for position in 0..count {
    invariant @has_moved_buffer(name, position, old self)
    invariant @only_adds_to_unheld(name, old self)
    invariant @is_due(name) == ((old self).is_due(name) or position > 0)
    invariant @first_event(name) == (old self).first_event(name)

    @record_buffered(name, position, now)
  }
}

fn State.record_buffered(edit self, name: Name, position: Int, now: Moment) {
  proved require @is_between_decisions(name)
  claim @only_adds_to_unheld(name, old self)
  claim outcomes.is_kept(old self, self)
  claim @buffer.count_in(:under(name)) == old @buffer.count_in(:under(name)) - 1
  claim @is_due(name)
  claim @first_event(name) == (old self).first_event(name)
  claim @buffer.differs_only_at(old @buffer, (name, position))
    and @buffer.row((name, position)) is none
  claim (old self).buffer.row((name, position)) is some(moved)
    and @has_appended(name, moved, old self)

  event = @buffer.get((name, position)) else panic("each position is recorded once")
  @buffer.remove((name, position))
  @add_news(name, event, now)
}
