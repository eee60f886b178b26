// Helpers for the tests in scenes/, which run the real main on a simulated network, disk and clock.
import server/scenarios { wait, write_bytes, write_bytes_until }

pub fn with_server(scenario: fn()) {
  scenarios.run(main, settings: ["--listen", "127.0.0.1:8090"], scenario)
}

// ## Connections

// Returns what arrives on the named connection within two seconds of sending it `text`.
pub fn exchange(connection: Str, text: Str) -> Text {
  write_bytes(connection, text, 2s).bytes().utf8_lossy().trim_end()
}

pub fn listen(connection: Str) -> Text { exchange(connection, "") }

// Returns the reply to a command, without any news that came with it.
pub fn send(connection: Str, line: Str) -> Text {
  exchange(connection, "{line}\n").lines().filter(each => not each.starts_with("* ")).join("\n")
}

// Sends the lines together, and returns the last line of each one's reply.
pub fn send_all(connection: Str, lines: [Text]) -> List<Text> {
  text = lines.join("\n") + "\n"
  reply_ends(write_bytes_until(connection, text, 1m, got => reply_ends(got).size == lines.size))
}

fn reply_ends(reply: scenarios.Reply) -> List<Text> {
  reply.bytes()
    .utf8_lossy()
    .lines()
    .filter(line => line.starts_with("OK") or line.starts_with("ERR"))
    .map(line => Text(line))
}

pub fn dial(connection: Str) { expect listen(connection).starts_with("Fabric Swap Circles") }

// Joins the guild on a connection that has the member's name.
pub fn join(name: Str) {
  dial(name)
  expect send(name, "JOIN {name} flying geese") == "OK welcome, {name}"
}

pub fn log_in(connection: Str, name: Str) -> Text {
  dial(connection)
  send(connection, "LOGIN {name} flying geese")
}

// Logs in on a new connection, and returns the news that was waiting.
pub fn news_at_login(connection: Str, name: Str) -> Text {
  dial(connection)
  text = exchange(connection, "LOGIN {name} flying geese\n")
  (text.strip_prefix("OK welcome, {name}") else panic("the login failed")).trim()
}

// ## Setting members up

// Sends these lines, none of which may be refused, and gives a ring time to open.
pub fn send_and_wait(connection: Str, lines: [Text]) {
  expect send_all(connection, lines).count(reply => reply.starts_with("OK")) == lines.size
  wait(2s)
}

pub fn join_and_send(name: Str, lines: [Text]) {
  join(name)
  send_and_wait(name, lines)
}

// The lines that list one piece of cotton and one need.
pub fn cotton(has: Str, needs: Str, size: Str = "10x20") -> List<Text> {
  ["HAVE {has} cotton {size}", "NEED {needs} cotton {size}"]
}

// Opens ring 1, between Ann and Bo.
pub fn open_pair() {
  join_and_send("ann", cotton(has: "red", needs: "blue"))
  join_and_send("bo", cotton(has: "blue", needs: "red"))
}

const pair_handovers = """
  * ring 1: ann hands bo red cotton 10x20 (piece 1 for need 4)
  * ring 1: bo hands ann blue cotton 10x20 (piece 3 for need 2)
  """

pub const pair_proposed = "* ring 1: proposed, so AGREE 1 or REJECT 1\n{pair_handovers}"
pub const pair_swapped = "* ring 1: everyone has agreed, so it's a swap\n{pair_handovers}"

// Opens rings 1 and 2, which are alike, between Ann and Bo.
pub fn open_twins() {
  for name in ["ann", "bo"] { join(name) }
  for _ in 0..2 {
    send_and_wait("ann", cotton(has: "red", needs: "blue", size: "9x9"))
    send_and_wait("bo", cotton(has: "blue", needs: "red", size: "9x9"))
  }
}

// Ann has reds of these sizes and needs Bo's linen, and Bo needs red.
pub fn offer_reds(reds: [Str], needed: Str = "10x10", linen: Str = "9x9") {
  join_and_send("ann", reds.map(red => "HAVE red cotton {red}") + ["NEED blue linen 9x9"])
  join_and_send("bo", ["HAVE blue linen {linen}", "NEED red cotton {needed}"])
}

// Ann's list after `offer_reds(["44x36 cut"])`.
pub const uncut_list = """
  - piece 1: red cotton 44x36 cut (in ring 1)
  - need 2: blue linen 9x9 (in ring 1)
  OK
  """

// Returns what SHOW tells Ann of a ring's handovers.
pub fn shown(ring_id: Int) -> List<Text> {
  send("ann", "SHOW {ring_id}")
    .lines()
    .filter_map(line => line.strip_prefix("- ring {ring_id}: ").map(rest => Text(rest)))
}

// ## Failures

// Ann's RINGS and LIST must be as they are once a change is `saved`. Unless its `reply` confirmed
// it, they may also be as they were.
pub fn check_saved_whole(reply: Str, saved: (Text, Text), unsaved: (Text, Text)) {
  // A save that's still under way mustn't land between the two reads.
  wait(10s)
  _ = log_in("reader", "ann")
  seen = (send("reader", "RINGS"), send("reader", "LIST"))
  expect seen == saved or (seen == unsaved and reply != "OK")
}
