// Tests of every field of every event, as a worker reads it.
import server/scenarios { wait }
import ./scene { decide, next_decision, next_task, ok, send, with_server }

with scenarios

const read_history = `{"op":"history","process":"p"}`

// Returns each event of a page as it was sent, but without its time.
fn without_times(reply: Str) -> List<Text> {
  parsed = json.parse(reply)
  events = parsed.at("events").items()
  events.map(event => event.json().replace(",\"at\":{event.at("at").json()}", ""))
}

fn times_in(reply: Str) -> List<Moment> {
  parsed = json.parse(reply)
  events = parsed.at("events").items()
  events.map(event => event.at("at").decode<Moment>())
}

test "a start, signals, a timer, a roll-over and a finish record what was sent" {
  with_server(() => {
    expect send(`{"op":"start","process":"p","input":"Ann"}`) == ok
    expect send(`{"op":"signal","process":"p","name":"direct","input":"é \"1\"\n"}`) == ok
    expect next_decision().starts_with("p #1")
    expect send(`{"op":"signal","process":"p","name":"buffered","input":"2","key":"k"}`) == ok
    expect decide(1, [scene.set_timer("t", 4321ms), `{"type":"roll_over","input":"on"}`]) == "ok"
    wait(5s)
    delivered = send(scene.poll_decision)
    expect decide(2, [`{"type":"finish","result":"done"}`]) == "ok"

    expected: List<Text> = [
      `{"type":"started","id":1,"run":1,"input":"Ann"}`,
      `{"type":"signal","id":2,"name":"direct","input":"é \"1\"\n"}`,
      `{"type":"decided","id":3}`,
      `{"type":"timer_set","id":4,"name":"t","delay_ms":4321}`,
      `{"type":"rolled_over","id":5}`,
      `{"type":"started","id":6,"run":2,"input":"on"}`,
      `{"type":"signal","id":7,"name":"buffered","input":"2"}`,
      `{"type":"timer_fired","id":8,"timer":4,"name":"t"}`,
      `{"type":"decided","id":9}`,
      `{"type":"finished","id":10,"result":"done"}`,
    ]
    expect without_times(send(read_history)) == expected
    expect without_times(delivered) == expected[5..8]
  })
}

test "a task records its queue and input, and each outcome records its own attempt" {
  with_server(() => {
    expect send(`{"op":"start","process":"p","queue":"own"}`) == ok
    expect scene.kind_of(send(`{"op":"poll_decision","queue":"own"}`)) == "decision"
    commands = [
      `{"type":"start_task","name":"a","input":"A","timeout_ms":5000}`,
      `{"type":"start_task","name":"b","input":"B","timeout_ms":5000}`,
      `{"type":"start_task","name":"c","timeout_ms":5000}`,
      `{"type":"start_task","name":"d","queue":"other"}`,
    ]
    expect decide(1, commands) == "ok"

    for _ in 0..3 {
      wait(6s)
      for _ in 0..3 {
        expect scene.kind_of(send(`{"op":"poll_task","queue":"own"}`)) == "task"
      }
    }

    expect send(`{"op":"complete_task","process":"p","task":3,"attempt":2,"result":"yes"}`) == ok
    expect send(`{"op":"fail_task","process":"p","task":4,"attempt":3,"reason":"no"}`) == ok
    wait(6s)
    expect scene.kind_of(send(`{"op":"poll_decision","queue":"own"}`)) == "decision"
    expect decide(2, [scene.finish_command]) == "ok"

    expect without_times(send(read_history)) == [
      `{"type":"started","id":1,"run":1,"input":""}`,
      `{"type":"decided","id":2}`,
      `{"type":"task_scheduled","id":3,"name":"a","queue":"own","input":"A"}`,
      `{"type":"task_scheduled","id":4,"name":"b","queue":"own","input":"B"}`,
      `{"type":"task_scheduled","id":5,"name":"c","queue":"own","input":""}`,
      `{"type":"task_scheduled","id":6,"name":"d","queue":"other","input":""}`,
      `{"type":"task_completed","id":7,"task":3,"name":"a","attempt":2,"result":"yes"}`,
      `{"type":"task_failed","id":8,"task":4,"name":"b","attempt":3,"reason":"no"}`,
      `{"type":"task_timed_out","id":9,"task":5,"name":"c","attempt":3}`,
      `{"type":"decided","id":10}`,
      `{"type":"task_canceled","id":11,"task":6,"name":"d"}`,
      `{"type":"finished","id":12,"result":""}`,
    ]
  })
}

test "a cancel records which task or timer it was for" {
  with_server(() => {
    scene.hold_charge_and_remind()
    expect decide(2, [scene.cancel_timer(4), scene.cancel_task(3)]) == "ok"
    expect without_times(send(read_history))[6..] == [
      `{"type":"timer_canceled","id":7,"timer":4,"name":"remind"}`,
      `{"type":"cancel_requested","id":8,"task":3,"name":"charge"}`,
      `{"type":"task_canceled","id":9,"task":3,"name":"charge"}`,
    ]
  })
}

test "a finish request records its reason and its result, which are empty by default" {
  (fields, reason, result) =
    each((`,"reason":"wrong queue","result":"void"`, "wrong queue", "void"), ("", "", ""))
  with_server(() => {
    scene.start_p_with([scene.start_task("a")])
    expect send(`{"op":"finish","process":"p"` + fields + "}") == ok
    expect without_times(send(read_history))[3..] == [
      `{"type":"finish_requested","id":4,"reason":"` + reason + `"}`,
      `{"type":"task_canceled","id":5,"task":3,"name":"a"}`,
      `{"type":"finished","id":6,"result":"` + result + `"}`,
    ]
  })
}

// Returns the times just before and just after a step, which it takes a while after the last one.
fn timed(step: fn()) -> (Moment, Moment) {
  wait(5s)
  began = Clock.now()
  step()
  (began - 1ms, Clock.now())  // An event's time is rounded down to a millisecond.
}

test "an event keeps the time at which it was recorded, which for a buffered one is later" {
  with_server(() => {
    started = timed(scene.start_p)
    signaled = timed(() => { expect scene.signal("direct") == "ok" })
    delivered = send(scene.poll_decision)
    expect scene.signal("buffered") == "ok"
    decided = timed(() => { expect decide(1, [scene.start_task("a")]) == "ok" })
    expect next_task() == "task 4 attempt 1"
    completed = timed(() => { expect scene.complete(4, 1) == "ok" })

    scene.restart(:power_cut)

    times = times_in(send(read_history))
    spans = [started, signaled, decided, decided, decided, completed]
    expect times.size == spans.size
    for index, (earliest, latest) in spans { expect earliest <= times[index] <= latest }

    expect times_in(delivered) == times[..2]
  })
}
