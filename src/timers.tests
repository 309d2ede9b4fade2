import server/scenarios { day, move_clock, wait }
import ./scene { cancel_timer, decide, events_from, history_of_p, next_decision, set_timer }
import ./scene { start_p_with, status_of_p, with_server }

with scenarios

test "a timer fires once, and not early" {
  with_server(() => {
    start_p_with([set_timer("slow", 10s), set_timer("quick", 0s)])
    wait(8s)
    expect next_decision()
      == "p #2: 1 started, 2 decided, 3 timer_set slow, 4 timer_set quick, 5 timer_fired quick"
    expect decide(2) == "ok"

    wait(1m)
    expect history_of_p().ends_with("5 timer_fired quick, 6 decided, 7 timer_fired slow")
    expect scene.send(`{"op":"history","process":"p","from":7}`).contains(`"timer":3`)
  })
}

test "a timer that fell due while the server was down fires after the restart" {
  with_server(() => {
    start_p_with([set_timer("trial", day * 21)])
    scene.stop_server(:power_cut)
    move_clock(day * 22)
    scene.start_server()
    wait(2s)
    expect next_decision() == "p #2: 1 started, 2 decided, 3 timer_set trial, 4 timer_fired trial"
  })
}

test "a timer that fires during a decision doesn't stop a finish, and a later one never fires" {
  with_server(() => {
    start_p_with([set_timer("soon", 5s), set_timer("later", 20s)])
    expect scene.signal("go") == "ok"
    expect next_decision().ends_with("5 signal go")
    wait(10s)
    expect decide(2, [scene.finish_command]) == "ok"

    wait(1m)
    expect history_of_p().ends_with("5 signal go, 6 decided, 7 timer_fired soon, 8 finished")
  })
}

test "a decision that would set too many timers changes nothing, and can be answered again" {
  with_server(() => {
    timer = set_timer("t", day)
    start_p_with(List.filled(999, timer[..]))
    expect scene.signal("more") == "ok"
    expect next_decision().ends_with("1002 signal more")

    expect decide(2, [timer, timer]) == "too_many_timers"
    expect decide(2, [timer]) == "ok"
    expect history_of_p().ends_with("1002 signal more, 1003 decided, 1004 timer_set t")
  })
}

// ## Order

// Returns the names of the timers that "p" has recorded as fired.
fn fired() -> List<Text> {
  history_of_p().split_text(", ").filter_map(event => copy try event.cut_text("timer_fired ").1)
}

test "timers fire in order once writes work again" {
  (two, three, thirteen) = (set_timer("2", 2s), set_timer("3", 3s), set_timer("13", 13s))
  commands: List<Str> = each(
    [two, three, thirteen],
    [thirteen, three, two],
    [two, three, thirteen, `{"type":"roll_over"}`],
  )
  with_server(() => {
    start_p_with(commands)
    scenarios.set_disk_fault(each(:full, :error))
    wait(12s)
    scenarios.set_disk_fault(:ok)
    wait(1m)
    expect fired() == ["2", "3", "13"]
  })
}

test "after an outage, a timer that was set later but fell due earlier fires first" {
  with_server(() => {
    start_p_with([set_timer("late", 3s)])
    expect scene.signal("go") == "ok"
    expect next_decision().ends_with("3 timer_set late, 4 signal go")
    expect decide(2, [set_timer("early", 1_500ms)]) == "ok"

    scene.restart(:killed, 4s)
    wait(1s)
    expect events_from(6) == "6 timer_set early, 7 timer_fired early, 8 timer_fired late"
    expect scene.send(`{"op":"history","process":"p","from":7,"through":7}`).contains(`"timer":6`)
    expect scene.send(`{"op":"history","process":"p","from":8}`).contains(`"timer":3`)
  })
}

type Trouble = full_disk | failing_disk | slow_disk | outage

// A timer falls due every half second, so some do during the trouble, and some just after it.
test "whatever holds them up, timers are recorded in the order that they fell due" {
  set_time_limit(120s)
  (trouble, lasts) = (each(Trouble.all), each(3s, 12s))
  (rolls_over, is_deciding) = (each(false, true), each(false, true))
  delays = List.filled_by(40, i => i * 17 % 40 * 500)
  with_server(() => {
    var commands = delays.map(ms => set_timer("{ms}", Duration.from_ms(ms)))
    if rolls_over { commands.push(`{"type":"roll_over"}`) }
    start_p_with(commands.map(command => command[..]))
    if is_deciding { expect next_decision().starts_with("p #2") }

    match trouble {
      :full_disk => scenarios.set_disk_fault(:full)
      :failing_disk => scenarios.set_disk_fault(:error)
      :slow_disk => scenarios.set_disk_fault(:slow(3s))
      :outage => scene.stop_server(:killed)
    }

    wait(lasts)
    scenarios.set_disk_fault(:ok)
    if trouble is :outage { scene.start_server() } else { scene.reconnect() }
    wait(1m)
    expect fired() == delays.sorted().map(ms => "{ms}")
  })
}

// ## Canceling

test "a canceled timer is recorded once, makes no decision due, and never fires" {
  with_server(() => {
    scene.hold_charge_and_remind()
    expect decide(2, [cancel_timer(4), cancel_timer(4)]) == "ok"
    scene.restart(each(scene.crashes))
    wait(6s)
    expect status_of_p() == "event 7, idle, 1 tasks, 0 timers"
    expect events_from(6) == "6 decided, 7 timer_canceled remind"
  })
}

test "a timer can be canceled from a later run, or in the answer that sets it" {
  with_server(() => {
    start_p_with([set_timer("old", 5s), `{"type":"roll_over"}`])
    expect next_decision() == "p #2: 5 started"
    expect decide(2, [set_timer("new", 0s), cancel_timer(7), cancel_timer(3)]) == "ok"
    wait(6s)
    expect events_from(6)
      == "6 decided, 7 timer_set new, 8 timer_canceled new, 9 timer_canceled old"
  })
}

test "an id that isn't yet one of this process's timers refuses the whole answer" {
  with_server(() => {
    scene.hold_charge_and_remind()
    for id in [1, 3, 5, 6, 7, 8, Int.max_value()] {
      expect decide(2, [cancel_timer(4), cancel_timer(id), set_timer("t", 1s)]) == "unknown_timer"
    }

    expect status_of_p() == "event 5, outstanding, 1 tasks, 1 timers"
  })
}

test "a canceled timer makes a place for the commands after it, and not those before" {
  with_server(() => {
    timer = set_timer("t", day)
    start_p_with(List.filled(1_000, timer[..]))
    expect scene.signal("visit") == "ok"
    expect next_decision().ends_with("1003 signal visit")

    expect decide(2, [timer, cancel_timer(3)]) == "too_many_timers"
    expect decide(2, [timer, cancel_timer(2)]) == "too_many_timers"
    expect decide(2, [cancel_timer(2), timer]) == "unknown_timer"
    expect decide(2, [cancel_timer(3), timer]) == "ok"
    expect status_of_p() == "event 1006, idle, 0 tasks, 1000 timers"
  })
}
