import server/scenarios
import ./clients
import ./decisions
import ./events { Entry, Started }
import ./scene { history_of_p, ok, send, with_server }

test "a history has only its own process's events" with scenarios {
  with_server(() => {
    expect scene.kind_of(send(`{"op":"history","process":"p"}`)) == "unknown_process"
    expect send(`{"op":"start","process":"p","input":"for \"Ann\"\n"}`) == ok
    expect send(`{"op":"start","process":"pp"}`) == ok

    expect history_of_p() == "1 started"
    reply = json.parse(send(`{"op":"history","process":"p"}`))
    expect reply.at("events").item(0).at("input").text() == "for \"Ann\"\n"
    expect send(`{"op":"history","process":"p","from":2}`) == `{"type":"history","events":[]}`
    expect send(`{"op":"history","process":"p","from":9,"through":1}`)
      == `{"type":"history","events":[]}`
  })
}

test "a status follows a process from its start to its result" with scenarios {
  with_server(() => {
    request = `{"op":"status","process":"p"}`
    expect scene.kind_of(send(request)) == "unknown_process"

    scene.start_p_with([scene.start_task("a"), scene.start_task("b"), scene.set_timer("t", 1h)])
    expect send(request)
      == `{"type":"open","run":1,"last_event":5,"decision":"idle","open_tasks":2,"open_timers":1}`
    expect scene.signal("stop") == "ok"
    expect send(request).contains(`"decision":"due"`)
    expect scene.next_decision().ends_with("6 signal stop")
    expect send(request).contains(`"decision":"outstanding"`)

    expect scene.decide(2, [`{"type":"finish","result":"stopped"}`]) == "ok"
    expect send(request) == `{"type":"finished","last_event":10,"result":"stopped"}`
  })
}

test "a status has its own process's run, tasks and timers" with scenarios {
  with_server(() => {
    scene.start_p_with([scene.start_task("a"), scene.set_timer("t", 1h), `{"type":"roll_over"}`])
    expect send(`{"op":"start","process":"pp"}`) == ok

    expect send(`{"op":"status","process":"p"}`)
      == `{"type":"open","run":2,"last_event":6,"decision":"due","open_tasks":1,"open_timers":1}`
    expect send(`{"op":"status","process":"pp"}`)
      == `{"type":"open","run":1,"last_event":1,"decision":"due","open_tasks":0,"open_timers":0}`
  })
}

test "the pages of a range have each of its events once, in order" {
  var state = State {}
  event = events.Event.started(Started { run: 1, input: "x".repeat(values.max_payload_size) })
  for id in 1..=50 {
    state.history.insert(("p", id), Entry { at: Moment.epoch(), event })
  }

  var ids = List<Int>(), next: EventId? = 3, page_count = 0
  while next is some(from) {
    found = page(state, "p", from, 45)
    for shown in found.events { ids.push(shown.decode<ShownEvent>().id) }

    next = found.next
    page_count += 1
  }

  expect ids == List.filled_by(43, i => i + 3)
  expect page_count == 3
}

fn ids_in(found: Page) -> List<Int> { found.events.map(shown => shown.decode<ShownEvent>().id) }

// The reply is built after the delivery has been saved, so other changes can come in between.
test "a delivery shows nothing that was recorded after it was made" {
  now = Moment.epoch()
  var state = State {}
  clients.start(edit state, protocol.Start { process: "p" }, now)
  (name, held) = decisions.deliver_next(edit state, "default", now) else panic("p is due")

  clients.signal(edit state, protocol.Signal { process: "p", name: "later" }, now)
  decisions.withdraw(edit state, "p", now)
  _ = decisions.deliver_next(edit state, "default", now)

  shown = delivery(state, name, held)
  expect (shown.decision, shown.through) == (1, 1)
  expect ids_in(shown.page.value) == [1]
  expect shown.page.value.next is none
}

test "a worker that pages through a long delivery stops at its last event" with scenarios {
  with_server(() => {
    scene.start_p_with([`{"type":"roll_over"}`])
    scene.send_large_signals(18)

    first = send(scene.poll_decision)
    expect first.contains(`"through":22`) and first.ends_with(`"next":21}`)
    expect scene.outline(first).starts_with("4 started, 5 signal doc")
    expect scene.outline(first).ends_with("20 signal doc")

    expect scene.signal("later") == "ok"
    scenarios.wait(31s)
    rest = send(`{"op":"history","process":"p","from":21,"through":22}`)
    expect scene.outline(rest) == "21 signal doc, 22 signal doc"
    expect not rest.contains(`"next"`)
  })
}
