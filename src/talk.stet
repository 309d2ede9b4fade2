// Handles one connection. A write gets its reply only once it's safely on disk, and a read sees
// only what's on disk.
import error
import json
import net
import server/listener
import server/rules
import server/store
import ./clients
import ./protocol { error_reply, Reply, Request }
import ./queries
import ./refusal { Refusal }
import ./state { database }

pub const options: listener.Options = listener.Options {
  idle_timeout: 5m,
  request_read_timeout: 30s,
  shutdown_timeout: 4s,
  files_per_connection: 0,
  memory_per_connection: protocol.max_request_size,
}

pub fn handle_connection(edit connection: listener.Connection) {
  loop {
    connection.mark_idle()  // A shutdown doesn't wait for a connection that is between requests.
    line = connection.read_line(protocol.max_request_size)

    // The client may be speaking another protocol, so its later lines mustn't run as requests.
    request = json.decode_strict<Request>(line) catch e {
      return connection.send(as_line(error_reply("bad_request", "{e}")))
    }

    reply = respond(request) catch e {
      match e {
        Refusal(refusal) => error_reply(refusal.name, refusal.message)
        error.Error(failure) => store_failure(failure)
      }
    }

    connection.send(as_line(reply))
  }
}

fn respond(request: Request) -> Reply {
  match request {
    :start(start) => {
      database.change(rules.no_caller(), (state, tx) => clients.start(edit state, start, tx.now))
      :ok
    }
    :history(range) =>
      :history(store.read_state(database.state(), state => queries.history(state, range)))
  }
}

fn store_failure(failure: error.Error) -> Reply {
  Log.line("the store failed: {failure}")
  error_reply("unavailable", "the request may or may not have taken effect, so send it again")
}

// The listener calls this whenever a connection ends, unless handle_connection returned normally.
pub fn send_goodbye(socket: net.Conn, reason: listener.EndReason) {
  reply = match reason {
    :full => error_reply("unavailable", "the server is full, so try again later")
    :too_long => error_reply("bad_request", "the line is over {protocol.max_request_size} bytes")
    :draining | :idle | :stopped(_) | :closed | :aborted => return
  }

  _ = Net.write(socket, as_line(reply))
}

fn as_line(reply: Reply) -> Text { "{json.encode(reply)}\n" }
