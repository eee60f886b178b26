// Finds out who is on a new connection.
import server/account
import server/credentials
import server/listener
import server/rate
import server/rules
import server/saved_state
import ./memory
import ./protocol
import ./refusal { Refusal }
import ./state { database }
import ./words { Name }

const join_rate = rate.Rate { name: "joins", n: 50, per: 1h }  // from each address

// Answers lines until the caller has joined or logged in. Returns none if it's time to hang up.
pub fn admit(edit connection: listener.Connection) -> Name? {
  claim if succeeds and result is some(member) { join returned member or log_in returned member }

  connection.send("Fabric Swap Circles. JOIN or LOGIN with a name and a password, or try HELP.\n")
  loop {
    connection.mark_idle()
    line = connection.read_line(protocol.max_line_size)
    {
      match protocol.parse(line) {
        :join(name, password) => return refusal.on_failure(() => join(connection, name, password))
        :login(name, password) => return log_in(connection, name, password)
        :change(_) | :query(_) => fail Refusal.stranger
        :help => connection.send("{protocol.help}\n")
        :blank => {}
        :quit => {
          connection.send("BYE\n")
          return none
        }
      }
    } catch Refusal(reason) {
      connection.send("{reason.line()}\n")

      // After :unknown, the client may be speaking another protocol, whose lines mustn't run.
      if reason is :unknown | :login { return none }
    }
  }
}

fn join(connection: listener.Connection, name: Name, password: Str) -> Name {
  claim if succeeds { result == name and saved_state.Database.change returned _ }
  claim saved_state.Database.change.calls.size <= 1

  if not rate.spend(join_rate, "{connection.source()}", 1) { fail Refusal.slow }
  hash = account.check_and_hash(password, account.PasswordRules {}) catch e {
    if e.status == 400 { fail Refusal.password }
    fail e
  }

  headroom = memory.measure(database.state())  // This can't be done inside a change.
  database.change(rules.no_caller(), (state, _) => {
    claim state.has_same_items(old state)
    claim if succeeds { not (old state).has_member(name) and state.has_member(name) }

    state.add_member(name, hash)
    headroom.check_join()  // This comes last, so that she hears if the name is taken.
  })

  name
}

fn log_in(connection: listener.Connection, name: Name, password: Str) -> Name {
  claim if succeeds {
    result == name and account.authenticate_conn returned :known(_)
  }

  claim before credentials.wrap_password(who, typed) { who == name and typed == password.bytes }

  given = credentials.wrap_password(name, password)
  match account.authenticate_conn(connection.socket, given, find_member) {
    :known(_) => name
    :unknown | :bad | :bad_with_reason(_) | :expired => fail Refusal.login
    :down | :failed(_) => fail Refusal.busy
  }
}

// Returns a member's id, her password's hash and her role, which is the same for everyone.
fn find_member(name: Str) -> (Text, Text, Int)? {
  (name, try database.state().password_hash(name), 0)
}
