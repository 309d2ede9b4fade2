// histories --listen HOST:PORT [--data DIR]
//
// Stores the histories of long-running processes, and delivers them to workers. README.md describes
// the protocol.
import cli
import net
import system
import tasks
import server/listener
import server/mailbox
import server/saved_state
import server/saved_state_disk
import ./changes
import ./deadlines
import ./inbox
import ./lobby
import ./state { database }
import ./talk

data Options is cli.Cli {
  listen: net.Address,  // where clients and workers connect
  data: cli.File?,      // the folder that holds the histories (data by default)
}

fn run_listener(address: net.Address) {
  has_listened = listener.serve(
    address.host,
    address.port,
    talk.options,
    port => Console.line("listening on {address.line_with_port(port)}"),
    connection => talk.handle_connection(edit connection),
    talk.send_goodbye,
    background: () => {
      _ = tasks.all(deadlines.run, lobby.wake_workers, changes.save_stopped_changes)
    },
  )
  if not has_listened { tasks.quit(1) }
}

fn main() {
  system.private_file_modes()  // so that this machine's other users can't read what it saves
  options = cli.read<Options>("histories")
  folder: Path = options.data?.path() else "data"
  with saved_state.Store = saved_state_disk.open_in(database, folder),
      lobby.Lobby = lobby.new(),
      inbox.Inbox = inbox.new(),
      changes.Stopped = mailbox.new() {
    database.upkeep().run(() => run_listener(options.listen))
  }
}
