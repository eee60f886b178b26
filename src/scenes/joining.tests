// Joining and logging in.
import tasks
import server/scenarios { power_loss, start, wait, write_bytes }
import ../main { dial, exchange, join, log_in, send, with_server }
import ../protocol
import ../refusal { Refusal }

with scenarios

test "a name stays taken after a power failure" {
  with_server(() => {
    join("ann")
    power_loss()
    start([])
    dial("other")
    expect send("other", "JOIN Ann log cabin 7") == Refusal.taken.line()
    expect log_in("again", "Ann") == "OK welcome, ann"
  })
}

test "a stranger may ask for help, and a second word in her name goes into her password" {
  with_server(() => {
    for connection in ["mary", "right", "wrong"] { dial(connection) }
    expect send("mary", "HELP") == protocol.help
    expect send("mary", "LIST") == Refusal.stranger.line()
    expect send("mary", "JOIN Mary Ann flying geese") == "OK welcome, mary"
    expect send("right", "LOGIN MARY Ann flying geese") == "OK welcome, mary"

    reply = write_bytes("wrong", "LOGIN mary flying geese\n", 2s)
    expect reply.bytes() == "{Refusal.login.line()}\n"
    expect reply.is_closed()
  })
}

test "a short or common password is refused" {
  with_server(() => {
    dial("ann")
    for password in ["quilt", "iloveyou"] {
      expect send("ann", "JOIN ann {password}") == Refusal.password.line()
    }
  })
}

test "when two people want one name at once, one of them gets it" {
  with_server(() => {
    for connection in ["a", "b"] { dial(connection) }
    replies =
      simulate(only: [], () => tasks.map(["a", "b"], who => send(who, "JOIN ann bear paw {who}")))
    expect replies.sorted() == [Refusal.taken.line(), "OK welcome, ann"]
  })
}

test "an address may try to join fifty times an hour" {
  with_server(() => {
    dial("ann")
    expect not send("ann", "JOIN ann quilt\n".repeat(50)).contains("ERR slow")
    expect send("ann", "JOIN ann flying geese") == Refusal.slow.line()
    expect send("ann", "QUIT") == "BYE"
    wait(1h)
    dial("later")
    expect send("later", "JOIN ann flying geese") == "OK welcome, ann"
  })
}

test "a stranger's line that isn't a command closes the connection" {
  with_server(() => {
    dial("stranger")
    reply = write_bytes("stranger", "EHLO\nJOIN ann flying geese\n", 2s)
    expect reply.bytes() == "{Refusal.unknown.line()}\n"
    expect reply.is_closed()
    join("ann")
  })
}

test "a wrong name or password closes the connection" {
  with_server(() => {
    join("ann")
    dial("stranger")
    login = each("ann flying ducks", "bo flying geese")
    reply = write_bytes("stranger", "LOGIN {login}\nHELP\n", 2s)
    expect reply.bytes() == "{Refusal.login.line()}\n"
    expect reply.is_closed()
  })
}

test "a member can make a typo or stay silent, but a silent stranger is dropped" {
  with_server(() => {
    join("ann")
    dial("stranger")
    wait(6m)
    expect exchange("stranger", "") == "BYE you were silent for too long"
    expect send("ann", "HLEP") == Refusal.unknown.line()
    expect send("ann", "JOIN bo flying geese") == Refusal.already.line()
    expect send("ann", "\nquit") == "BYE"
  })
}
