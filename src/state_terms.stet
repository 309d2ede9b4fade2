// The terms in which claims describe a State, and how it has changed. Only proofs use them.
part of state

pub spec fn State.is_held(self, name: Name) -> Bool {
  @processes.row(name) is some(process) and process.decision is :outstanding(_)
}

pub spec fn State.is_due(self, name: Name) -> Bool {
  @processes.row(name) is some(process) and process.decision is :due(_)
}

pub spec fn State.is_due_in(self, queue: Name, name: Name) -> Bool {
  @is_due(name) and @processes.row(name)?.queue == queue
}

pub spec fn State.is_between_decisions(self, name: Name) -> Bool {
  @processes.row(name) is some(process) and process.decision is not :outstanding(_)
}

pub spec fn State.has_finished(self, name: Name) -> Bool {
  @processes.row(name) is none and @history.row((name, 1)) is not none
}

pub spec fn State.has_nothing_open(self, name: Name) -> Bool {
  @processes.row(name) is none and every key: Key {
    if key.0 == name { @tasks.row(key) is none and @timers.row(key) is none }
  }
}

pub spec fn State.first_event(self, name: Name) -> EventId {
  @processes.row(name)?.first_event else 1
}

pub spec fn State.last_event(self, name: Name) -> Int { @processes.row(name)?.last_event else 0 }

// Returns the event with this id, if it has been recorded since `earlier`.
pub spec fn State.new_event(self, key: Key, earlier: State) -> Event? {
  if earlier.history.row(key) is none { @history.row(key)?.event } else { none }
}

pub spec fn State.buffered_at(self, name: Name, position: Int) -> Event? {
  if 0 <= position <= Int.max_value() { @buffer.row((name, position)) } else { none }
}

pub spec fn State.buffered_count(self, name: Name) -> Int { @buffer.count_in(:under(name)) }

pub spec fn State.has_buffered_signal(self, name: Name) -> Bool {
  any key: (Name, Int) { key.0 == name and @buffer.row(key) is some(:signal(_)) }
}

// ## Changes

// Since `earlier`, this event has been recorded under its process's next id, and no other has.
pub spec fn State.has_appended(self, name: Name, event: Event, earlier: State) -> Bool {
  id = @last_event(name)
  id == earlier.last_event(name) + 1
    and @history.differs_only_at(earlier.history, (name, id))
    and earlier.history.row((name, id)) is none
    and identical(@history.row((name, id))?.event, some(event))
}

// Since `earlier`, this event has joined the end of the buffer of a process that a worker holds.
pub spec fn State.has_buffered(self, name: Name, event: Event, earlier: State) -> Bool {
  position = earlier.buffered_count(name)
  earlier.is_held(name)
    and position <= Int.max_value()
    and identical(@history, earlier.history)
    and @buffer.differs_only_at(earlier.buffer, (name, position))
    and earlier.buffer.row((name, position)) is none
    and identical(@buffer.row((name, position)), some(event))
}

// Since `earlier`, this event has been recorded or buffered, and no other has.
pub spec fn State.has_gained(self, name: Name, event: Event, earlier: State) -> Bool {
  (@has_appended(name, event, earlier) and identical(@buffer, earlier.buffer))
    or @has_buffered(name, event, earlier)
}

// Since `earlier`, the only new events are this process's, and they've taken its next ids.
pub spec fn State.has_extended(self, name: Name, earlier: State) -> Bool {
  @last_event(name) >= earlier.last_event(name) and every key: Key {
    if key.0 == name and earlier.last_event(name) < key.1 <= @last_event(name) {
      @new_event(key, earlier) is not none
    } else {
      identical(@history.row(key), earlier.history.row(key))
    }
  }
}

// The same, where each of them is an event that a command records.
pub spec fn State.has_recorded_commands(self, name: Name, earlier: State) -> Bool {
  @has_extended(name, earlier) and identical(@buffer, earlier.buffer) and every key: Key {
    if @new_event(key, earlier) is some(event) {
      event is :task_scheduled(_)
        | :cancel_requested(_)
        | :timer_set(_)
        | :timer_canceled(_)
        | :rolled_over
        | :started(_)
    }
  }
}

// The first event that this process has recorded since `earlier` is a `decided`.
pub spec fn State.has_decided(self, name: Name, earlier: State) -> Bool {
  @new_event((name, earlier.last_event(name) + 1), earlier) is some(:decided)
}

pub spec fn State.is_in_same_run(self, name: Name, earlier: State) -> Bool {
  @first_event(name) == earlier.first_event(name)
    and every key: Key { @new_event(key, earlier) is not some(:started(_)) }
}

// Since `earlier`, this process has begun just one run, whose `started` is its last event.
pub spec fn State.has_begun_run(self, name: Name, earlier: State) -> Bool {
  first = @first_event(name)
  @is_due(name)
    and first == @last_event(name)
    and first > earlier.last_event(name)
    and every key: Key {
      (@new_event(key, earlier) is some(:started(_))) == (key == (name, first))
    }
}

// Since `earlier`, the first `count` events of this process's buffer have moved to the end of its
// history, in order, and nothing else has been recorded or has left a buffer.
pub spec fn State.has_moved_buffer(self, name: Name, count: Int, earlier: State) -> Bool {
  first = earlier.last_event(name) + 1
  @last_event(name) == earlier.last_event(name) + count
    and every key: Key {
      if key.0 == name and first <= key.1 < first + count {
        earlier.history.row(key) is none
          and @history.row(key) is some(entry)
          and identical(earlier.buffered_at(name, key.1 - first), some(entry.event))
      } else {
        identical(@history.row(key), earlier.history.row(key))
      }
    }
    and every key: (Name, Int) {
      if key.0 == name and 0 <= key.1 < count {
        @buffer.row(key) is none
      } else {
        identical(@buffer.row(key), earlier.buffer.row(key))
      }
    }
    and every other: Name {
      @buffered_count(other)
        == earlier.buffered_count(other) - (if other == name { count } else { 0 })
    }
}

// Since `earlier`, no recorded event has changed, no other process or history has, and this process
// hasn't been delivered. Nobody holds it now, and it may have finished.
pub spec fn State.has_released(self, name: Name, earlier: State) -> Bool {
  @history.has_same_origin(earlier.history)
    and every key: Key {
      identical(@history.row(key), earlier.history.row(key))
        or (key.0 == name and earlier.history.row(key) is none)
    }
    and @processes.differs_only_at(earlier.processes, name)
    and not @is_held(name)
    and (@processes.row(name) is none
      or @processes.row(name)?.last_delivery == earlier.processes.row(name)?.last_delivery)
}

// The same, of a process that's still open, and so is between decisions.
pub spec fn State.only_adds_to_unheld(self, name: Name, earlier: State) -> Bool {
  @has_released(name, earlier) and @is_between_decisions(name)
}

// What a command that starts or cancels a task or a timer has done since `earlier`.
pub spec fn State.has_carried_out_command(self, name: Name, earlier: State) -> Bool {
  @only_adds_to_unheld(name, earlier)
    and @has_recorded_commands(name, earlier)
    and @is_in_same_run(name, earlier)
    and outcomes.is_kept(earlier, self)
    and canceling.is_kept(earlier, self)
}

// The change since `earlier` has kept all five of the rules that `State.rules` leaves to proofs.
pub spec fn State.has_kept_proved_rules(self, earlier: State) -> Bool {
  outcomes.is_kept(earlier, self)
    and buffering.is_kept(earlier, self)
    and replay.is_kept(earlier, self)
    and news.is_kept(earlier, self)
    and canceling.is_kept(earlier, self)
}
