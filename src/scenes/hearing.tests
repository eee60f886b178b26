// Hearing news, and when it counts as told.
import server/scenarios {
  checkpoint, close, power_loss, send_sigterm, set_disk_fault, start, wait, write_bytes,
}
import ../main {
  dial, exchange, join, listen, news_at_login, open_pair, pair_proposed, pair_swapped, send,
  with_server,
}

with scenarios

test "a ring's members, and nobody else, hear of each step as it happens" {
  with_server(() => {
    join("di")
    open_pair()
    for name in ["ann", "bo"] { expect listen(name) == pair_proposed }
    expect exchange("ann", "AGREE 1\n") == "OK\n* ring 1: ann agrees"
    expect listen("bo") == "* ring 1: ann agrees"

    expect exchange("bo", "AGREE 1\n") == "OK\n* ring 1: bo agrees\n{pair_swapped}"
    expect listen("ann") == "* ring 1: bo agrees\n{pair_swapped}"
    expect listen("di") == ""
  })
}

test "a member who was away hears what she missed, until she shows that she's there" {
  with_server(() => {
    open_pair()
    expect send("ann", "QUIT") == "BYE"
    expect send("bo", "REJECT 1") == "OK"
    power_loss()
    start([])

    missed = "* ring 1: bo rejects it, so its pieces and needs are free again"
    expect news_at_login("dropped", "ann") == missed
    close("dropped")
    expect news_at_login("second", "ann") == missed
    expect send("second", "QUIT") == "BYE"
    expect news_at_login("third", "ann") == ""
  })
}

test "a line that she sent with her login doesn't show that she heard the news" {
  with_server(() => {
    open_pair()
    expect send("ann", "QUIT") == "BYE"
    expect send("bo", "SAY 1 Tuesday?") == "OK"

    dial("dropped")
    _ = send("dropped", "LOGIN ann flying geese\nLIST")
    close("dropped")
    expect news_at_login("again", "ann") == "* ring 1: bo says: Tuesday?"
  })
}

type Typed = query | change | blank | typo

table typed_line(typed: Typed) -> Str {
  :query  => "LIST\n"
  :change => "HAVE tan wool 1x1\n"
  :blank  => "\n"
  :typo   => "HLEP\n"
}

// The server is busy saving while Ann types, and Bo's message is saved first. What she types comes
// in two parts, so that the server may have read some of it and not the rest.
test "news counts as told exactly when she sends a line after it, whatever she typed ahead" (
  typed: [Typed; 3],
  split: u8,
  answers: Bool,
) {
  ahead = typed.map(each => Text(typed_line(each))).join("")
  first_part = ahead.first_bytes(Int(split) % (ahead.size + 1))
  with_server(() => {
    open_pair()
    _ = send("ann", "LIST")

    set_disk_fault(:slow(1s))
    _ = write_bytes("bo", "SAY 1 Tuesday?\n", 10ms)
    _ = write_bytes("ann", "HAVE tan silk 1x1\n{first_part}", 10ms)
    _ = write_bytes("ann", ahead.trim_prefix(first_part), 10ms)
    set_disk_fault(:ok)
    wait(5s)

    news = "* ring 1: bo says: Tuesday?"
    expect listen("ann").contains(news)
    if answers { _ = send("ann", "HELP") }
    close("ann")
    expect news_at_login("again", "ann") == if answers { "" } else { news }
  })
}

test "a member with two connections hears the news on both" {
  with_server(() => {
    open_pair()
    expect news_at_login("phone", "ann") == pair_proposed
    expect send("ann", "AGREE 1") == "OK"
    expect listen("phone") == "* ring 1: ann agrees"
  })
}

test "a shutdown says goodbye to a waiting member, and doesn't wait for her" {
  with_server(() => {
    join("ann")
    since = checkpoint()
    send_sigterm()
    expect since.exit_codes() == [0]
    expect checkpoint().at - since.at < 1000
    expect listen("ann") == "BYE the server is stopping"
  })
}
