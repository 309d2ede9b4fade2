import server/scenarios
import ./events { Entry, Started }
import ./scene { history_of_p, ok, send, status, with_server }

test "a history has only its own process's events" with scenarios {
  with_server(() => {
    expect status(send(`{"op":"history","process":"p"}`)) == "unknown_process"
    expect send(`{"op":"start","process":"p","input":"for \"Ann\"\n"}`) == ok
    expect send(`{"op":"start","process":"pp"}`) == ok

    expect history_of_p() == "1 started"
    reply = json.parse(send(`{"op":"history","process":"p"}`))
    expect reply.at("events").item(0).at("input").text() == "for \"Ann\"\n"
    expect send(`{"op":"history","process":"p","from":2}`) == `{"type":"history","events":[]}`
    expect send(`{"op":"history","process":"p","from":9,"through":1}`)
      == `{"type":"history","events":[]}`
  })
}

test "the pages of a range have each of its events once, in order" {
  var state = State {}
  event = events.Event.started(Started { run: 1, input: "x".repeat(values.max_payload_size) })
  for id in 1..=50 {
    state.history.insert(("p", id), Entry { at: Moment.epoch(), event })
  }

  var ids = List<Int>(), next: EventId? = 3, page_count = 0
  while next is some(from) {
    found = page(state, "p", from, 45)
    for shown in found.events { ids.push(shown.decode<ShownEvent>().id) }

    next = found.next
    page_count += 1
  }

  expect ids == List.filled_by(43, i => i + 3)
  expect page_count == 3
}
