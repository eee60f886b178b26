// Talking in a ring's room.
import tasks
import server/scenarios { close }
import ../main { exchange, join, listen, news_at_login, open_pair, send, with_server }
import ../refusal { Refusal }

with scenarios

test "only a ring's members talk in its room, or hear what's said there" {
  with_server(() => {
    join("di")
    open_pair()
    _ = listen("bo")
    expect send("ann", "SAY 1 Is it prewashed?") == "OK"
    expect listen("bo") == "* ring 1: ann says: Is it prewashed?"
    expect send("bo", "SHOW 1").ends_with("need 2)\n- ring 1: ann says: Is it prewashed?\nOK")
    expect exchange("di", "SAY 1 Hello\n") == Refusal.missing.line()
  })
}

test "a room stays open after its swap, but not after a rejection" {
  with_server(() => {
    open_pair()
    (answer, reply) = each(("AGREE 1", "OK"), ("REJECT 1", Refusal.closed.line()))
    expect send("ann", "AGREE 1") == "OK"
    expect send("bo", answer) == "OK"
    expect send("ann", "SAY 1 Tuesday?") == reply
  })
}

test "when two members talk at once, both hear everything in the same order" {
  with_server(() => {
    open_pair()
    for name in ["ann", "bo"] { _ = listen(name) }
    heard = simulate(only: [], () => {
      tasks.map(["ann", "bo"], name => exchange(name, "SAY 1 one\nSAY 1 two\n"))
    })

    [ann, bo] = heard.map(text => text.lines().filter(line => line != "OK").join("\n"))
      else panic("two listened")
    expect ann == bo and ann.count("says") == 4
  })
}

test "a flood of talk pushes out only its own author's oldest messages" {
  with_server(() => {
    open_pair()
    expect send("bo", "SAY 1 Hello") == "OK"
    close("bo")
    for first in [0, 70, 140] {
      _ = send("ann", List.filled_by(70, i => "SAY 1 {first + i}").join("\n"))
    }

    missed = news_at_login("back", "bo").lines().filter(line => line.contains("says")).join("\n")
    kept = List.filled_by(200, i => "* ring 1: ann says: {10 + i}").join("\n")
    expect missed == "* ring 1: bo says: Hello\n{kept}"
  })
}
