// Finds out when the server has dealt with every request that had arrived by some time. A busy
// server can be seconds behind, and mustn't time out a worker whose report it hasn't got to yet.
//
// Only a connection can tell whether it has unread input, so `catch_up` calls the roll. Each one
// answers by finding its socket empty, or else by carrying out the request that's there.
import net
import runtime
import semaphore
import tasks
import server/listener

// A connection that's waiting to be accepted, or to resume after a reply, can't answer yet. But one
// of those gets to run at every turn, so this many turns without one show that none is left.
const quiet_turns = 5

// How far out the system's count of a connection's age may be.
const age_error = 20ms

const roll_called = tasks.Notify.new()

pub shared port Inbox = Roll { new_id, enter, leave, call, is_behind, was_anyone_behind, take_turn }

pub type Roll {
  last_id: Int = 0,

  // For each connection that has to answer, the time through which it has dealt with its input.
  present: Map<Int, MonotonicTime> = Map(),

  called_at: MonotonicTime,
  has_entered_behind: Bool = false,
  callers: semaphore.Semaphore,
}

pub fn new() -> Roll {
  Roll { called_at: Clock.monotonic(), callers: semaphore.Semaphore.new(1) }
}

fn Roll.new_id(edit self) -> Int {
  @last_id += 1
  @last_id
}

fn Roll.enter(edit self, id: Int, done_through: MonotonicTime) {
  @present[id] = done_through
  if @is_behind(done_through) { @has_entered_behind = true }
}

fn Roll.leave(edit self, id: Int) { @present.swap_remove(id) }

fn Roll.call(edit self, now: MonotonicTime) {
  @called_at = now
  roll_called.wake_all()
}

fn Roll.is_behind(self, done_through: MonotonicTime) -> Bool { done_through < @called_at }

// This includes any that have come and gone since it was last asked.
fn Roll.was_anyone_behind(edit self) -> Bool {
  replace(edit @has_entered_behind, false) or @present.any((_, time) => @is_behind(time))
}

fn Roll.take_turn(edit self, request: semaphore.Request) -> semaphore.Response {
  @callers.handle(request)
}

// Waits until every request that has arrived by now has been carried out, and returns that time.
// Later requests don't hold it up, so it ends under any load. It returns none if the server is
// stopping, since workers can't reach it then.
pub fn catch_up() -> Moment? {
  semaphore.with_permit_from(
    request => Inbox.take_turn(request),
    () => {
      now = Clock.now()
      Inbox.call(Clock.monotonic())

      var quiet = 0
      while quiet < quiet_turns {
        if tasks.sleep(1ms) is not :woke or listener.is_draining() { return none }
        quiet = if Inbox.was_anyone_behind() { 0 } else { quiet + 1 }
      }

      some(now)
    },
  ) catch _ {
    none
  }
}

// One connection's place on the roll.
pub unique type Reader { id: Int, done_through: MonotonicTime } cleanup Inbox.leave(id)

// Call this as the connection begins. Its first request may be as old as it is.
pub fn Reader.new() -> Reader {
  age = Duration.from_ms(runtime.read(:since_sent_ms) else 0)
  Reader { id: Inbox.new_id(), done_through: Clock.monotonic() - age - age_error }
}

// Returns the next request, which holds up `catch_up` until `step_aside` is called.
pub fn Reader.read_line(
  edit self,
  edit connection: listener.Connection,
  max_size: Int,
) -> List<u8> {
  // Reading would send any replies that are held back, and a client may be slow to take them.
  if not connection.buffered().has('\n') { connection.flush() }
  connection.mark_idle()  // A shutdown doesn't wait for a connection that is between requests.

  loop {
    done_through = @done_through
    Inbox.enter(@id, done_through)
    found = connection.read_line_or(max_size, roll_called, () => Inbox.is_behind(done_through))
    if take found is some(line) { return line }

    if Net.peek(connection.socket) is :quiet {
      @done_through = Clock.monotonic()
    } else {
      connection.fill_buffer()
    }
  }
}

// Call this before a wait that the client can prolong. What it has sent since its last request is
// behind an unanswered one, so nothing waits for that.
pub fn Reader.step_aside(edit self) {
  Inbox.leave(@id)
  @done_through = Clock.monotonic()
}
