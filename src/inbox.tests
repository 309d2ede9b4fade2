// A scene's work takes no time, so test/busy.py is what keeps a request waiting. These tests show
// that no client can use that wait to hold up a timeout.
import server/scenarios { wait, write_bytes }
import ./scene { kind_of, next_task, send, send_on, start_p_with, with_server }

with scenarios

const quick_task = scene.start_task("a", timeout: 5s, max_attempts: 1_000)
const ask_status = `{"op":"status","process":"p"}`

// Sends without waiting for a reply.
fn post(text: Str) { _ = write_bytes("other", text, 0s) }

type Nuisance = silent | idle | half_a_line | waiting_poll | bad_line | gone

test "a silent worker times out on time, whatever another connection is doing" {
  nuisance = each(Nuisance.all)
  with_server(() => {
    start_p_with([quick_task])
    match nuisance {
      :silent => post("")
      :idle => expect kind_of(send_on("other", ask_status)) == "open"
      :half_a_line => post(`{"op":"heartbeat",`)
      :waiting_poll => post(`{"op":"poll_task","queue":"none","wait_ms":60000}` + "\n")
      :bad_line => post("hello\n")
      :gone => {
        post(`{"op":"heartbeat",`)
        scenarios.close("other")
      }
    }

    expect next_task() == "task 3 attempt 1"
    expect scene.time_until_work("poll_task") == 5s
  })
}

test "a line that's arriving while an attempt times out is still read whole" {
  with_server(() => {
    start_p_with([quick_task])
    expect next_task() == "task 3 attempt 1"
    post(`{"op":"complete_task","process":"p",`)
    wait(6s)
    expect next_task() == "task 3 attempt 2"
    expect send_on("other", `"task":3,"attempt":1}`) == scene.ok
  })
}

test "timeouts don't keep an idle or stalled connection open" {
  (text, limit) = each((ask_status + "\n", 300s), (copy `{"op"`, 30s))
  with_server(() => {
    start_p_with([quick_task])
    _ = write_bytes("other", text, 100ms)
    closes_at = Clock.now() + limit
    while Clock.now() < closes_at - 7s {
      expect kind_of(send(`{"op":"poll_task","wait_ms":6000}`)) == "task"
    }

    expect not write_bytes("other", "", 100ms).is_closed()
    expect write_bytes("other", "", 8s).is_closed()
  })
}
