// swap-circles --listen HOST:PORT [--data DIR]
//
// Finds rings of quilters who can swap fabric. README.md lists the commands.
import cli
import net
import system
import tasks
import server/account
import server/listener
import server/saved_state
import ./commands
import ./door
import ./matcher
import ./news
import ./privacy
import ./ring
import ./rooms
import ./state { database }
import ./talk

// A member's listings, answers and talk change only by a command on her own connection.
claim never uses talk.save except [talk.handle_connection]
claim never uses commands.apply except [talk.save]
claim never uses ring.Ring.agree except [commands.apply]
claim never uses ring.Ring.reject except [commands.apply]
claim never uses ring.Ring.withdraw except [commands.apply]
claim never uses state.State.add_listing except [commands.apply]
claim never uses state.State.resize_listing except [commands.apply]
claim never uses state.State.drop_listing except [commands.apply]
claim never uses rooms.Rooms.post except [commands.apply, state.State.open_ring]

// The rules on saved data can't see who made a change. So only these functions make one, and each
// claims what its change does to the listings.
claim never uses saved_state.Database.change except [
  talk.save,
  door.join,
  matcher.search_and_open,
  news.Feed.mark_told,
]

data Options is cli.Cli {
  listen: net.Address,  // where members connect
  data: cli.File?,      // the folder that holds the guild's data (data by default)
}

fn run_listener(address: net.Address) {
  has_listened = listener.serve(
    address.host,
    address.port,
    talk.options,
    port => Console.line("listening on {address.line_with_port(port)}"),
    connection => talk.handle_connection(edit connection),
    talk.send_goodbye,
    background: matcher.run,
  )
  if not has_listened { tasks.quit(1) }
}

fn main() {
  system.private_file_modes()  // so that this machine's other users can't read what it saves
  options = cli.read<Options>("swap-circles")
  folder: Path = options.data?.path() else "data"
  account.reserve_hash_memory()
  var recent_logins = account.MemoryLoginCache.new()
  with saved_state.Store = database.open_in(folder), account.LoginCache = edit recent_logins {
    database.upkeep().run(() => run_listener(options.listen))
  }
}
