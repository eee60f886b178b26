// Handles one connection. A change gets its reply only once it's on disk.
import error
import net
import tasks
import server/account
import server/listener
import server/rate
import server/rules
import ./protocol
import ./refusal { Refusal }
import ./state { database }
import ./words { Name }

const max_line_size = 1_024
const join_rate = rate.Rate { name: "joins", n: 50, per: 1h }  // from each address

pub const options: listener.Options = listener.Options {
  idle_timeout: 5m,
  shutdown_timeout: 4s,
  files_per_connection: 0,
  limits: tasks.Limits { cpu: :per_slice(10s), memory: account.hash_memory_bytes + (16 << 20) },
}

pub fn handle_connection(edit connection: listener.Connection) {
  connection.send("Fabric Swap Circles\n")
  loop {
    connection.mark_idle()
    line = connection.read_line(max_line_size)
    reply = respond(connection, line) catch e {
      match e {
        // The client may be speaking another protocol, so its later lines mustn't run as commands.
        Refusal(:unknown) => return connection.send("{Refusal.unknown.line()}\n")
        Refusal(refusal) => refusal.line()
        error.Error(failure) => refusal_for(failure).line()
      }
    }

    connection.send("{reply}\n")
  }
}

fn respond(connection: listener.Connection, line: [u8]) -> Text {
  match protocol.parse(line) {
    :join(name, password) => {
      join(connection, name, password)
      "OK welcome, {name}"
    }
  }
}

fn join(connection: listener.Connection, name: Name, password: Str) {
  if not rate.spend(join_rate, "{connection.source()}", 1) { fail Refusal.slow }
  hash = account.check_and_hash(
    password,
    account.PasswordRules {},
  ) catch error.Error { status: 400, .. } {
    fail Refusal.password
  }

  database.change(rules.no_caller(), (state, _) => state.add_member(name, hash))
}

fn refusal_for(failure: error.Error) -> Refusal {
  Log.line("a command failed: {failure}")
  if failure.had_no_effect() { :busy } else { :unsure }
}

pub fn send_goodbye(socket: net.Conn, reason: listener.EndReason) {
  why = match reason {
    :full => "the server is full"
    :idle => "you were silent for too long"
    :draining => "the server is stopping"
    :too_long => "that line is too long"
    :stopped(_) | :closed | :aborted => return
  }

  _ = Net.write(socket, "BYE {why}\n")
}
