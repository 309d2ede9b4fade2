// Tests of the connection itself, and of requests that aren't valid.
import server/scenarios { checkpoint, send_sigterm, write_bytes }
import ./scene { ok, send, send_on, status, with_server }

with scenarios

test "a bad request closes the connection, and the lines after it aren't run" {
  bad_line = each(
    "hello",
    "",
    `{"op":"dance"}`,
    `{"op":"start"}`,
    `{"op":"start","process":""}`,
    `{"op":"start","process":"p","inptu":"typo"}`,
  )
  with_server(() => {
    start = `{"op":"start","process":"p"}`
    reply = write_bytes("stranger", "{bad_line}\n{start}\n", 1s)
    expect status(reply.bytes().utf8_lossy()) == "bad_request"
    expect reply.is_closed()
    expect send(start) == ok
  })
}

test "names and payloads may be as long as their limits, and no longer" {
  with_server(() => {
    expect start_with_sizes(201, 0) == "bad_request"
    expect start_with_sizes(1, 16_385) == "bad_request"
    expect start_with_sizes(200, 16_384) == "ok"
  })
}

fn start_with_sizes(name_size: Size, input_size: Size) -> Text {
  request = json.object()
    .put("op", "start")
    .put("process", "n".repeat(name_size))
    .put("input", "i".repeat(input_size))
  status(send_on("client-{name_size}", request.finish()))
}

test "a shutdown doesn't wait for an idle client" {
  with_server(() => {
    expect send(`{"op":"start","process":"p"}`) == ok
    since = checkpoint()
    send_sigterm()
    expect since.exit_codes() == [0]
    elapsed_ms = checkpoint().at - since.at
    expect elapsed_ms < 1000
  })
}
