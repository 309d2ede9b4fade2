import server/scenarios
import ./events { Entry, Started }
import ./scene { history_of_p, ok, send, with_server }

test "a history has only its own process's events" with scenarios {
  with_server(() => {
    expect scene.status(send(`{"op":"history","process":"p"}`)) == "unknown_process"
    expect send(`{"op":"start","process":"p","input":"for \"Ann\"\n"}`) == ok
    expect send(`{"op":"start","process":"pp"}`) == ok

    expect history_of_p() == "1 started"
    reply = json.parse(send(`{"op":"history","process":"p"}`))
    expect reply.at("events").item(0).at("input").text() == "for \"Ann\"\n"
    expect send(`{"op":"history","process":"p","from":2}`) == `{"type":"history","events":[]}`
    expect send(`{"op":"history","process":"p","from":9,"through":1}`)
      == `{"type":"history","events":[]}`
  })
}

test "a status follows a process from its start to its result" with scenarios {
  with_server(() => {
    request = `{"op":"status","process":"p"}`
    expect scene.status(send(request)) == "unknown_process"

    scene.start_p_with([scene.start_task("a"), scene.start_task("b"), scene.set_timer("t", 1h)])
    expect send(request)
      == `{"type":"open","run":1,"last_event":5,"decision":"idle","open_tasks":2,"open_timers":1}`
    expect scene.signal("stop") == "ok"
    expect send(request).contains(`"decision":"due"`)
    expect scene.next_decision().ends_with("6 signal stop")
    expect send(request).contains(`"decision":"outstanding"`)

    expect scene.decide(2, [`{"type":"finish","result":"stopped"}`]) == "ok"
    expect send(request) == `{"type":"finished","last_event":10,"result":"stopped"}`
  })
}

test "the pages of a range have each of its events once, in order" {
  var state = State {}
  event = events.Event.started(Started { run: 1, input: "x".repeat(values.max_payload_size) })
  for id in 1..=50 {
    state.history.insert(("p", id), Entry { at: Moment.epoch(), event })
  }

  var ids = List<Int>(), next: EventId? = 3, page_count = 0
  while next is some(from) {
    found = page(state, "p", from, 45)
    for shown in found.events { ids.push(shown.decode<ShownEvent>().id) }

    next = found.next
    page_count += 1
  }

  expect ids == List.filled_by(43, i => i + 3)
  expect page_count == 3
}
