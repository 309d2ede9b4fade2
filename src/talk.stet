// Handles one connection. A write gets its reply only once it's safely on disk, and a read sees
// only what's on disk.
import error
import json
import net
import server/listener
import server/marks
import server/store
import ./attempts
import ./changes { change }
import ./clients
import ./decisions
import ./inbox
import ./lobby
import ./process { Process }
import ./protocol { error_reply, Reply, Request }
import ./queries
import ./refusal { Refusal }
import ./reports
import ./state { database, State }
import ./values { EventId, Name }

pub const options: listener.Options = listener.Options {
  idle_timeout: 5m,
  request_read_timeout: 30s,
  shutdown_timeout: 4s,
  accept_queue_timeout: forever,  // A caller who has waited long may have a report that's in time.
  files_per_connection: 0,
  memory_per_connection: protocol.max_request_size,
}

pub fn handle_connection(edit connection: listener.Connection) {
  var last_whole: WholeDelivery? = none
  var reader = inbox.Reader()
  loop {
    line = reader.read_line(edit connection, protocol.max_request_size)

    // The client may be speaking another protocol, so its later lines mustn't run as requests.
    var request = json.decode_strict<Request>(line) catch e {
      reader.step_aside()
      return connection.send(as_line(error_reply("bad_request", "{e}")))
    }

    if edit request is :decide(answer) { fill_in_seen(edit answer, last_whole) }
    if request is :poll_decision(_) | :poll_task(_) { reader.step_aside() }

    reply = respond(edit connection, request) catch e {
      match e {
        Refusal(refusal) => error_reply(refusal.error_name(), refusal.message)
        error.Error(failure) => store_failure(failure)
        listener.EndReason(reason) => fail reason
      }
    }

    if reply is :decision(delivery) { last_whole = WholeDelivery.of(delivery) }
    reader.step_aside()
    connection.send(as_line(reply))
  }
}

// A delivery that had no `next`.
data WholeDelivery { process: Name, decision: Int, through: EventId }

fn WholeDelivery.of(delivery: protocol.Delivery) -> WholeDelivery? {
  protocol.Delivery { process, decision, through, page, .. } = delivery
  if page.value.next is none { WholeDelivery { process, decision, through } } else { none }
}

// This is only for speed. Without `seen`, `decide` has to build the delivery again while other
// writers wait, just to learn whether it had `next`.
fn fill_in_seen(edit answer: protocol.Decide, sent: WholeDelivery?) {
  whole = sent else return
  if answer.seen is none and answer.process == whole.process and answer.decision == whole.decision {
    answer.seen = whole.through
  }
}

fn respond(edit connection: listener.Connection, request: Request) -> Reply {
  match request {
    :start(start) => confirm((state, now) => clients.start(edit state, start, now))
    :signal(signal) => confirm((state, now) => clients.signal(edit state, signal, now))
    :finish(finish) => confirm_large(:finish_request(finish))
    :history(range) => :history(query(state => queries.history(state, range)))
    :status(subject) => query(state => queries.status(state, subject.process))
    :poll_decision(poll) => {
      wait = Duration.from_ms(poll.wait_ms)
      lobby.wait_for_work(
        edit connection,
        :decisions(poll.queue),
        wait,
        () => take_decision(poll.queue),
      ) else :empty
    }
    :decide(answer) => confirm_large(:answer(answer))
    :poll_task(poll) => {
      wait = Duration.from_ms(poll.wait_ms)
      lobby.wait_for_work(edit connection, :tasks(poll.queue), wait, () => take_task(poll.queue))
        else :empty
    }
    :heartbeat(beat) => :running(change((state, now) => reports.heartbeat(edit state, beat, now)))
    :complete_task(report) =>
      confirm_report((state, now) => reports.complete(edit state, report, now))
    :fail_task(report) =>
      confirm_report((state, now) => reports.fail_attempt(edit state, report, now))
  }
}

// Returns none if another worker got there first.
fn take_decision(queue: Name) -> Reply? {
  // The reply is built from the process as it was delivered, and not as it may have become since.
  claim before queries.delivery(_, shown_name, shown) {
    last change<(Name, Process)?>(_) returned taken and identical(taken, some((shown_name, shown)))
  }

  (name, process) = try change((state, now) => decisions.deliver_next(edit state, queue, now))

  // This is outside the change, so that other writers don't wait for it.
  :decision(query(state => queries.delivery(state, name, process)))
}

fn take_task(queue: Name) -> Reply? {
  (key, task) = try change((state, now) => attempts.assign_next(edit state, queue, now))
  :task(query(state => queries.assignment(state, key, task)))
}

fn confirm(apply: pure fn(edit State, Moment) fails Refusal allowing marks.Rows) -> Reply {
  change(apply)
  :ok
}

fn confirm_large(large: changes.LargeChange) -> Reply {
  changes.save_large(large)
  :ok
}

fn confirm_report(
  apply: pure fn(edit State, Moment) -> reports.ReportVerdict fails Refusal allowing marks.Rows,
) -> Reply {
  match change(apply) {
    :accepted => :ok
    :buffer_full => fail Refusal.buffer_full
  }
}

fn query<T: Copy + Owned>(find: pure fn(State) -> T fails Refusal allowing marks.Rows) -> T {
  store.read_state(database.state(), find)
}

fn store_failure(failure: error.Error) -> Reply {
  Log.line("the store failed: {failure}")
  error_reply("unavailable", "the request may or may not have taken effect, so send it again")
}

// The listener calls this whenever a connection ends, unless handle_connection returned normally.
pub fn send_goodbye(socket: net.Conn, reason: listener.EndReason) {
  reply = match reason {
    :full => error_reply("unavailable", "the server is full, so try again later")
    :too_long => error_reply("bad_request", "the line is over {protocol.max_request_size} bytes")
    :draining | :idle | :stopped(_) | :closed | :aborted => return
  }

  _ = Net.write(socket, as_line(reply))
}

fn as_line(reply: Reply) -> Text { "{json.encode(reply)}\n" }
