import server/scenarios { day, move_clock, power_loss, wait }
import ./scene { decide, history_of_p, next_decision, set_timer, start_p_with, with_server }

with scenarios

test "a timer fires once, and not early" {
  with_server(() => {
    start_p_with([set_timer("slow", 10s), set_timer("quick", 0s)])
    wait(8s)
    expect next_decision()
      == "p #2: 1 started, 2 decided, 3 timer_set slow, 4 timer_set quick, 5 timer_fired quick"
    expect decide(2) == "ok"

    wait(1m)
    expect history_of_p().ends_with("5 timer_fired quick, 6 decided, 7 timer_fired slow")
    expect scene.send(`{"op":"history","process":"p","from":7}`).contains(`"timer":3`)
  })
}

test "a timer that fell due while the server was down fires after the restart" {
  with_server(() => {
    start_p_with([set_timer("trial", day * 21)])
    power_loss()
    move_clock(day * 22)
    scenarios.start([])
    scene.reconnect()
    wait(2s)
    expect next_decision() == "p #2: 1 started, 2 decided, 3 timer_set trial, 4 timer_fired trial"
  })
}

test "a timer that fires during a decision doesn't stop a finish, and a later one never fires" {
  with_server(() => {
    start_p_with([set_timer("soon", 5s), set_timer("later", 20s)])
    expect scene.signal("go") == "ok"
    expect next_decision().ends_with("5 signal go")
    wait(10s)
    expect decide(2, [scene.finish]) == "ok"

    wait(1m)
    expect history_of_p().ends_with("5 signal go, 6 decided, 7 timer_fired soon, 8 finished")
  })
}

test "a decision that would set too many timers changes nothing, and can be answered again" {
  with_server(() => {
    timer = set_timer("t", day)
    start_p_with(List.filled(999, timer[..]))
    expect scene.signal("more") == "ok"
    expect next_decision().ends_with("1002 signal more")

    expect decide(2, [timer, timer]) == "too_many_timers"
    expect decide(2, [timer]) == "ok"
    expect history_of_p().ends_with("1002 signal more, 1003 decided, 1004 timer_set t")
  })
}
