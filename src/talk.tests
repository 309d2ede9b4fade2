// Tests of the connection itself, and of requests that aren't valid.
import server/scenarios { checkpoint, day, move_clock, send_sigterm, wait, write_bytes }
import ./scene { kind_of, ok, send, send_on, with_server }

with scenarios

test "a bad request closes the connection, and the lines after it aren't run" {
  bad_line = each(
    "hello",
    "",
    `{"op":"dance"}`,
    `{"op":"start"}`,
    `{"op":"start","process":""}`,
    `{"op":"start","process":"p","inptu":"typo"}`,
    `{"op":"start","process":"\ud800"}`,
    `{"op":"start","process":"p","decision_timeout_ms":0}`,
    `{"op":"history","process":"p","from":0}`,
    `{"op":"decide","process":"p","decision":1,"seen":0}`,
    `{"op":"poll_task","wait_ms":60001}`,
    scene.decide_request(1, [`{"type":"set_timer","name":"t","delay_ms":9223372036854775807}`]),
    scene.decide_request(1, [scene.set_timer("t", day * 3_650 + 1ms)]),
    scene.decide_request(1, [scene.start_task("t", max_attempts: 0)]),
    scene.decide_request(1, [scene.start_task("t", heartbeat_timeout: 0s)]),
    scene.decide_request(1, [scene.start_task("t", heartbeat_timeout: day * 3_650 + 1ms)]),
  )
  with_server(() => {
    start = `{"op":"start","process":"p"}`
    reply = write_bytes("stranger", "{bad_line}\n{start}\n", 1s)
    expect kind_of(reply.bytes().utf8_lossy()) == "bad_request"
    expect reply.is_closed()
    expect send(start) == ok
  })
}

test "names and payloads may be as long as their limits, and no longer" {
  with_server(() => {
    expect start_with_sizes(201, 0) == "bad_request"
    expect start_with_sizes(1, 16_385) == "bad_request"
    expect start_with_sizes(200, 16_384) == "ok"
  })
}

fn start_with_sizes(name_size: Size, input_size: Size) -> Text {
  request = json.object()
    .put("op", "start")
    .put("process", "n".repeat(name_size))
    .put("input", "i".repeat(input_size))
  kind_of(send_on("client-{name_size}", request.finish()))
}

test "a name's limit counts bytes, and a line may end in CR LF" {
  name = "é".repeat(100)
  signal = `{"op":"signal","process":"` + name + `","name":"s","key":"` + name
  with_server(() => {
    expect send(json.object().put("op", "start").put("process", name).finish()) == ok
    expect send(signal + `"}` + "\r") == ok

    reply = write_bytes("client", signal + `x"}` + "\r\n", 1s)
    expect kind_of(reply.bytes().utf8_lossy()) == "bad_request" and reply.is_closed()
    expect send_on("later", json.object().put("op", "status").put("process", name).finish())
      .contains(`"last_event":2,`)
  })
}

test "names that differ only by odd characters are different processes" {
  with_server(() => {
    scene.start_p()
    for name in ["p\u{0}", "p\u{0}\u{1}", "p/", "p\n", "P"] {
      expect send(json.object().put("op", "start").put("process", name).finish()) == ok
    }

    expect scene.history_of_p() == "1 started"
  })
}

test "the longest timeout and delay are accepted, and that timer waits over a year" {
  with_server(() => {
    expect send(`{"op":"start","process":"p","decision_timeout_ms":315360000000}`) == ok
    expect scene.next_decision() == "p #1: 1 started"
    expect scene.decide(1, [scene.set_timer("t", day * 3_650)]) == "ok"
    move_clock(day * 365)
    wait(5s)
    expect scene.next_decision() == "empty"
  })
}

test "a connection is closed once it has been idle for five minutes" {
  with_server(() => {
    scene.start_p()
    wait(298s)
    expect not write_bytes("client", "", 1s).is_closed()
    expect write_bytes("client", "", 3s).is_closed()
  })
}

test "a shutdown doesn't wait for an idle client" {
  with_server(() => {
    expect send(`{"op":"start","process":"p"}`) == ok
    since = checkpoint()
    send_sigterm()
    expect since.exit_codes() == [0]
    elapsed_ms = checkpoint().at - since.at
    expect elapsed_ms < 1000
  })
}
