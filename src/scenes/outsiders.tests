// What a member can find out about a ring that she isn't in.
import server/scenarios { wait }
import ../main { exchange, join, news_at_login, open_pair, send, with_server }

with scenarios

// Bo shares ring 1 with Ann, and Di is in no ring. Ring 2 is between Ann and Cy, who hands over
// `cloth`, and they then send `secret_lines`. Returns all that Bo and Di can find out afterward.
fn seen_by_outsiders(cloth: Str, secret_lines: [(Text, Text)]) -> List<Text> {
  var seen = List<Text>()
  with_server(() => {
    open_pair()
    expect send("ann", "SAY 1 Is it prewashed?") == "OK"
    for name in ["cy", "di"] { join(name) }
    _ = send("ann", "HAVE gold silk 5x5\nNEED {cloth}")
    _ = send("cy", "HAVE {cloth}\nNEED gold silk 5x5")
    wait(2s)
    expect send("cy", "RINGS") == "- ring 2 (ann, cy): waiting for ann, cy\nOK"
    for (name, lines) in secret_lines { expect not send(name, lines).contains("ERR") }

    probes = ["LIST", "RINGS", "SHOW 1", "SHOW 2", "AGREE 2", "REJECT 2", "SAY 2 Hi", "DROP 5"]
    for name in ["bo", "di"] {
      seen.push(news_at_login("{name} again", name))
      for line in probes[..] + ["RESIZE 5 5x5", "RESIZE 5 6x6", "HAVE tan wool 1x1", "SAY 1 Hi"] {
        seen.push(exchange(name, "{line}\n"))
      }
    }
  })

  seen
}

test "an outsider can't tell what a ring hands over, how it was answered or what's said in it" {
  flood = "SAY 2 Tuesday?\n".repeat(70)
  secrets: List<List<(Text, Text)>> = [
    [("cy", "AGREE 2")],
    [("cy", "AGREE 2"), ("ann", "AGREE 2")],
    [("ann", "SAY 2 Not that one"), ("ann", "REJECT 2")],
    [("cy", "AGREE 2"), ("ann", "RESIZE 5 4x4")],
    [("ann", flood), ("ann", flood), ("ann", flood)],
  ]
  seen = seen_by_outsiders("teal linen 7x8", each(secrets))
  expect seen == seen_by_outsiders("pink wool 3x3", [])
  expect seen[0].ends_with("* ring 1: ann says: Is it prewashed?")
}
