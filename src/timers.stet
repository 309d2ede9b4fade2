// Sets timers, and fires or cancels them.
import ./canceling
import ./events { TimerCanceled, TimerFired, TimerSet }
import ./news
import ./protocol
import ./refusal { Refusal }
import ./state { Key, State, Timer }
import ./values { EventId, Name }

const max_open_timers = 1_000  // for one process

pub fn set(edit state: State, process: Name, command: protocol.SetTimer, now: Moment) {
  proved require state.is_between_decisions(process)
  claim if succeeds { state.has_carried_out_command(process, old state) }

  if state.timers.count_under(process) >= max_open_timers { fail Refusal.too_many_timers }

  protocol.SetTimer { name, delay_ms } = command
  id = state.record(process, :timer_set(TimerSet { name, delay_ms }), now)
  state.timers.insert((process, id), Timer { name, fires_at: now + Duration.from_ms(delay_ms) })
}

// Fires the timer that fell due first, if any has.
pub fn fire_next(edit state: State, now: Moment) {
  key = state.timers.all_by(it => it.deadline).through(now).limit(1).keys().first() else return
  fire(edit state, key, now)
}

pub fn fire(edit state: State, key: Key, now: Moment) {
  // A timer never fires early, or while an earlier one of its process is still open.
  proved require state.timers.row(key) is some(firing)
    and firing.fires_at <= now
    and every other: Key {
      if other.0 == key.0 and state.timers.row(other) is some(open) {
        open.fires_at >= firing.fires_at
      }
    }

  claim state.timers.row(key) is none
  claim (old state).timers.row(key) is some(due)
    and state.has_gained(
      key.0,
      :timer_fired(TimerFired { timer: key.1, name: due.name }),
      old state,
    )
  claim news.is_kept(old state, state)

  timer = state.timers.get(key) else panic("a timer that's due is there")
  state.timers.remove(key)

  (process, id) = key
  state.add_news(process, :timer_fired(TimerFired { timer: id, name: timer.name }), now)
  proof news.arrival_is_kept(old state, state, process)
}

// Does nothing to a timer that has already fired or been canceled.
pub fn cancel(edit state: State, process: Name, id: EventId, now: Moment) {
  proved require state.is_between_decisions(process)
  claim if succeeds { state.has_carried_out_command(process, old state) }
  claim if succeeds and canceling.is_valid(old state) {
    canceling.is_timer_off(state, (process, id))
  }

  timer = state.timers.get((process, id)) else {
    if state.history.get((process, id))?.event is some(:timer_set(_)) { return }
    fail Refusal.unknown_timer
  }

  state.timers.remove((process, id))
  _ = state.record(process, :timer_canceled(TimerCanceled { timer: id, name: timer.name }), now)
}

pub fn drop_all(edit state: State, process: Name) {
  claim state.timers.count_in(:under(process)) == 0
  claim every key: Key {
    if (old state).timers.row(key) is none { state.timers.row(key) is none }
  }

  keys = state.timers.keys_in(:under(process))
  for key in keys { state.timers.remove(key) }
}
