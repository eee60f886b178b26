// Handles one connection. A change gets its reply only once it's on disk.
import net
import tasks
import server/account
import server/listener
import server/rate
import server/rules
import server/saved_state
import ./commands
import ./daily_limit
import ./door
import ./memory
import ./news
import ./protocol
import ./refusal { Refusal }
import ./state { database }
import ./words { Name }

const change_rate = rate.Rate { name: "changes", n: 300, per: 1m }  // by each member

pub const options: listener.Options = listener.Options {
  idle_timeout: 5m,
  shutdown_timeout: 4s,
  files_per_connection: 0,
  max_per_address: 50,  // This applies only once the server is three quarters full.
  limits: tasks.Limits { cpu: :per_slice(10s), memory: account.hash_memory_bytes + (16 << 20) },
}

pub fn handle_connection(edit connection: listener.Connection) {
  // Each command is carried out as it was parsed, for whoever logged in on this connection.
  claim before save(who, change) {
    door.admit returned some(who) and last protocol.parse returned :change(change)
  }

  claim before commands.answer(_, who, _) { door.admit returned some(who) }
  claim before news.Feed.new(who) { door.admit returned some(who) }

  member = door.admit(edit connection) else return
  connection.send("OK welcome, {member}\n")

  // A member may only listen, for days. TCP keepalive drops a dead connection.
  connection.read_timeout = options.idle_timeout
  connection.idle_timeout = forever
  var feed = news.Feed(member)
  loop {
    line = feed.read_line(edit connection)
    reply = match protocol.parse(line) {
      :query(query) => commands.answer(database.state(), member, query)
      :change(change) => save(member, change)
      :join(..) | :login(..) => Refusal.already.line()
      :help => protocol.help
      :blank => continue
      :quit => return connection.send("BYE\n")
    } catch Refusal(reason) {
      reason.line()
    }

    connection.send("{reply}\n")
  }
}

fn save(member: Name, change: protocol.Change) -> Text {
  claim before commands.apply(_, who, what) { who == member and what == change }
  claim before commands.apply(_, who, _) { daily_limit.Counts.begin(who) returned some(_) }
  claim saved_state.Database.change.calls.size <= 1

  // Her day comes second, so that a try that's too fast uses none of it.
  if not rate.spend(change_rate, member, 1) { fail Refusal.slow }
  _attempt = daily_limit.begin(member) else fail Refusal.slow

  // Only the change shows what it adds, and memory can't be measured inside it.
  headroom = memory.measure(database.state())
  outcome = refusal.on_failure(() => {
    database.change(rules.no_caller(), (state, _) => {
      claim if succeeds { commands.lists_only_as(member, change, old state, state) }

      applied = commands.apply(edit state, member, change)
      headroom.check_change(change, applied)
      applied
    })
  })

  for line in outcome.printed { Console.print(line) }

  outcome.reply
}

pub fn send_goodbye(socket: net.Conn, reason: listener.EndReason) {
  why = match reason {
    :full => "the server is full"
    :idle => "you were silent for too long"
    :draining => "the server is stopping"
    :too_long => "that line is too long"
    :stopped(_) | :closed | :aborted => return
  }

  _ = Net.write(socket, "BYE {why}\n")
}
