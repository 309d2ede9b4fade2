// Where idle workers wait in line for work. New work wakes only as many of them as it needs.
import tasks
import server/listener
import server/waiters
import ./state { database, State }
import ./values { Name }

// What a worker is waiting for.
pub type Line = decisions(queue: Name) | tasks(queue: Name)

fn Line.key(self) -> Text {
  match self {
    :decisions(queue) => "decisions {queue}"
    :tasks(queue) => "tasks {queue}"
  }
}

// Returns how many workers this line could serve right now.
fn Line.supply(self, state: State) -> Size {
  match self {
    :decisions(queue) => state.processes.all_by(it => it.waiting).under(queue).count()
    :tasks(queue) => state.tasks.all_by(it => it.waiting).under(queue).count()
  }
}

pub shared port Lobby = Lines { answer, wake }

pub type Lines { waiting: waiters.Waiters = waiters.Waiters.new() }

pub fn new() -> Lines { Lines {} }

fn Lines.answer(edit self, query: waiters.Query, supply: Size) -> waiters.Reply {
  @waiting.answer(query, _ => supply)
}

fn Lines.wake(edit self, key: Str, supply: Size) { @waiting.wake(key, supply) }

// wait_in_queue can't pass on a failure, so that comes out as a value.
type Turn<T, E> = took(T) | failed(E)

// Calls `take_work` when this worker's turn comes. Returns none if the time runs out first, or if
// the server is stopping.
pub fn wait_for_work<T: Owned, E: Copy + Owned>(
  edit connection: listener.Connection,
  line: Line,
  timeout: Duration,
  take_work: concurrent fn() -> T? fails E,
) -> T? {
  key = line.key()
  turn = try waiters.wait_in_queue(
    edit connection,
    [key.bytes],
    timeout,
    waiters.WaitOptions {},
    query => Lobby.answer(query, line.supply(database.state())),
    _ => Turn<T, E>.took(try take_work()) catch e { Turn<T, E>.failed(e) },
  )

  match take turn {
    :took(work) => work
    :failed(e) => fail e
  }
}

// Follows the saved changes, whether a request or a deadline made them, and wakes the lines that
// they give work to. It runs until the server stops. A wake that's missed only makes a worker up to
// a second late, since waiters also look for themselves.
pub fn wake_workers() {
  var seen = Position.of(database.state())
  while not tasks.is_canceled() {
    news = database.watch(state => Position.of(state) != seen) catch _ {
      _ = tasks.sleep(1s)
      continue
    }

    _ = news.key.wait_until(forever, () => news.is_due())

    latest = database.state()
    for line in lines_with_new_work(latest, seen) { Lobby.wake(line.key(), line.supply(latest)) }

    seen = Position.of(latest)
  }
}

// How many edits each table has had. Keeping a whole State would hold on to its rows and files.
data Position { processes: Int, tasks: Int }

fn Position.of(state: State) -> Position {
  Position { processes: state.processes.watch_position(), tasks: state.tasks.watch_position() }
}

fn lines_with_new_work(state: State, since: Position) -> Set<Line> {
  var lines = Set<Line>()
  _ = state.processes.edits_since(since.processes, (_, row) => {
    if row is some(process) and process.decision is :due(_) { lines.add(:decisions(process.queue)) }
  })

  _ = state.tasks.edits_since(since.tasks, (_, row) => {
    if row is some(task) and task.stage is :ready(_) { lines.add(:tasks(task.queue)) }
  })

  lines
}
