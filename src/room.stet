// Limits the memory that open processes, tasks and timers take. If they could fill it, there would
// be none to record a buffer or start a task with, so nothing would finish and make room.
//
// It goes by the rows' sizes, because the memory in use also has the store's caches, which come and
// go, and can take half of a small server.
import runtime
import system
import ./state { State }

// For the store's caches, and for the requests that are being served.
const reserved_bytes = 80 << 20

// Returns about how many bytes a row takes, given the size of the text in its key and elsewhere.
// The table and two indexes each hold the key, and one of those may repeat the rest.
pub fn row_size(key_bytes: Size, other_bytes: Size) -> Size {
  128 + 3 * key_bytes + 2 * other_bytes
}

// Returns how many bytes all the rows may take.
pub fn capacity() -> Size {
  capacity_within(runtime.read(:memory_limit) else system.no_limit)
}

fn capacity_within(memory: Size) -> Size { max(memory / 2 - reserved_bytes, memory / 8) }

pub data Usage { processes: Size, bytes: Int }

pub fn Usage.of(state: State) -> Usage {
  Usage {
    processes: state.processes.size(),
    bytes: state.processes.sum_by(it => it.bytes, 0)
      + state.tasks.sum_by(it => it.bytes, 0)
      + state.timers.sum_by(it => it.bytes, 0),
  }
}

// Starts are refused once a third of the room is taken, which leaves the rest for the tasks and
// timers of the processes that are already open.
pub fn allows(before: Usage, after: Usage, room: Size) -> Bool {
  // Nothing takes the rows past their room, and whatever adds nothing is allowed however full it
  // is.
  claim if result { after.bytes <= max(before.bytes, room) }
  claim if after.bytes <= before.bytes { result }

  limit = if after.processes > before.processes { room / 3 } else { room }
  after.bytes <= before.bytes or after.bytes <= limit
}
