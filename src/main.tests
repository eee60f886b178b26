// These tests run the real main on a simulated network, disk and clock.
import runtime
import sim
import tasks
import server/scenarios {
  checkpoint, close, power_loss, send_sigterm, set_disk_fault, start, stored_rows, wait,
  write_bytes, write_bytes_until,
}
import ./refusal { Refusal }

with scenarios

fn with_server(scenario: fn()) {
  scenarios.run(main, settings: ["--listen", "127.0.0.1:8090"], scenario)
}

// ## Connections

// Returns what arrives on the named connection within two seconds of sending it `text`.
fn exchange(connection: Str, text: Str) -> Text {
  write_bytes(connection, text, 2s).bytes().utf8_lossy().trim_end()
}

fn listen(connection: Str) -> Text { exchange(connection, "") }

// Returns the reply to a command, without any news that came with it.
fn send(connection: Str, line: Str) -> Text {
  exchange(connection, "{line}\n").lines().filter(each => not each.starts_with("* ")).join("\n")
}

// Sends the lines together, and returns the last line of each one's reply.
fn send_all(connection: Str, lines: [Text]) -> List<Text> {
  text = lines.join("\n") + "\n"
  reply_ends(write_bytes_until(connection, text, 1m, got => reply_ends(got).size == lines.size))
}

fn reply_ends(reply: scenarios.Reply) -> List<Text> {
  reply.bytes()
    .utf8_lossy()
    .lines()
    .filter(line => line.starts_with("OK") or line.starts_with("ERR"))
    .map(line => Text(line))
}

fn dial(connection: Str) { expect listen(connection).starts_with("Fabric Swap Circles") }

// Joins the guild on a connection that has the member's name.
fn join(name: Str) {
  dial(name)
  expect send(name, "JOIN {name} flying geese") == "OK welcome, {name}"
}

fn log_in(connection: Str, name: Str) -> Text {
  dial(connection)
  send(connection, "LOGIN {name} flying geese")
}

// Logs in on a new connection, and returns the news that was waiting.
fn news_at_login(connection: Str, name: Str) -> Text {
  dial(connection)
  text = exchange(connection, "LOGIN {name} flying geese\n")
  (text.strip_prefix("OK welcome, {name}") else panic("the login failed")).trim()
}

// ## Setting members up

// Has a new member send these lines, none of which may be refused, and gives a ring time to open.
fn join_and_send(name: Str, lines: [Text]) {
  join(name)
  expect send_all(name, lines).count(reply => reply.starts_with("OK")) == lines.size
  wait(2s)
}

// The lines that list one piece of cotton and one need.
fn cotton(has: Str, needs: Str, size: Str = "10x20") -> List<Text> {
  ["HAVE {has} cotton {size}", "NEED {needs} cotton {size}"]
}

// Opens ring 1, between Ann and Bo.
fn open_pair() {
  join_and_send("ann", cotton(has: "red", needs: "blue"))
  join_and_send("bo", cotton(has: "blue", needs: "red"))
}

const pair_handovers = """
  * ring 1: ann hands bo red cotton 10x20 (piece 1 for need 4)
  * ring 1: bo hands ann blue cotton 10x20 (piece 3 for need 2)
  """

const pair_proposed = "* ring 1: proposed, so AGREE 1 or REJECT 1\n{pair_handovers}"
const pair_swapped = "* ring 1: everyone has agreed, so it's a swap\n{pair_handovers}"

// Ann has reds of these sizes and needs Bo's linen, and Bo needs red.
fn offer_reds(reds: [Str], needed: Str = "10x10", linen: Str = "9x9") {
  join_and_send("ann", reds.map(red => "HAVE red cotton {red}") + ["NEED blue linen 9x9"])
  join_and_send("bo", ["HAVE blue linen {linen}", "NEED red cotton {needed}"])
}

// Ann's list after `offer_reds(["44x36 cut"])`.
const uncut_list = """
  - piece 1: red cotton 44x36 cut (in ring 1)
  - need 2: blue linen 9x9 (in ring 1)
  OK
  """

// Returns what SHOW tells Ann of a ring's handovers.
fn shown(ring_id: Int) -> List<Text> {
  send("ann", "SHOW {ring_id}")
    .lines()
    .filter_map(line => line.strip_prefix("- ring {ring_id}: ").map(rest => Text(rest)))
}

// ## Failures

// Ann's RINGS and LIST must be as they are once a change is `saved`. Unless its `reply` confirmed
// it, they may also be as they were.
fn check_saved_whole(reply: Str, saved: (Text, Text), unsaved: (Text, Text)) {
  // A save that's still under way mustn't land between the two reads.
  wait(10s)
  _ = log_in("reader", "ann")
  seen = (send("reader", "RINGS"), send("reader", "LIST"))
  expect seen == saved or (seen == unsaved and reply != "OK")
}

// ## Joining and logging in

test "a name stays taken after a power failure" {
  with_server(() => {
    join("ann")
    power_loss()
    start([])
    dial("other")
    expect send("other", "JOIN Ann log cabin 7") == Refusal.taken.line()
    expect log_in("again", "Ann") == "OK welcome, ann"
  })
}

test "a short or common password is refused" {
  with_server(() => {
    dial("ann")
    for password in ["quilt", "iloveyou"] {
      expect send("ann", "JOIN ann {password}") == Refusal.password.line()
    }
  })
}

test "when two people want one name at once, one of them gets it" {
  with_server(() => {
    for connection in ["a", "b"] { dial(connection) }
    replies =
      simulate(only: [], () => tasks.map(["a", "b"], who => send(who, "JOIN ann bear paw {who}")))
    expect replies.sorted() == [Refusal.taken.line(), "OK welcome, ann"]
  })
}

test "an address may try to join fifty times an hour" {
  with_server(() => {
    dial("ann")
    expect not send("ann", "JOIN ann quilt\n".repeat(50)).contains("ERR slow")
    expect send("ann", "JOIN ann flying geese") == Refusal.slow.line()
    expect send("ann", "QUIT") == "BYE"
    wait(1h)
    dial("later")
    expect send("later", "JOIN ann flying geese") == "OK welcome, ann"
  })
}

test "a stranger's line that isn't a command closes the connection" {
  with_server(() => {
    dial("stranger")
    reply = write_bytes("stranger", "EHLO\nJOIN ann flying geese\n", 2s)
    expect reply.bytes() == "{Refusal.unknown.line()}\n"
    expect reply.is_closed()
    join("ann")
  })
}

test "a wrong name or password closes the connection" {
  with_server(() => {
    join("ann")
    dial("stranger")
    login = each("ann flying ducks", "bo flying geese")
    reply = write_bytes("stranger", "LOGIN {login}\nHELP\n", 2s)
    expect reply.bytes() == "{Refusal.login.line()}\n"
    expect reply.is_closed()
  })
}

test "a member can make a typo or stay silent, but a silent stranger is dropped" {
  with_server(() => {
    join("ann")
    dial("stranger")
    wait(6m)
    expect exchange("stranger", "") == "BYE you were silent for too long"
    expect send("ann", "HLEP") == Refusal.unknown.line()
    expect send("ann", "JOIN bo flying geese") == Refusal.already.line()
    expect send("ann", "\nquit") == "BYE"
  })
}

// ## Listing

test "a member lists and drops her own pieces and needs, and nobody else's" {
  with_server(() => {
    for name in ["ann", "bo"] { join(name) }
    expect send("ann", "HAVE Red Cotton 18x22.50") == "OK piece 1"
    expect send("ann", "need sky-blue linen 5x9 turn") == "OK need 2"
    expect send("ann", "LIST")
      == "- piece 1: red cotton 18x22.5\n- need 2: sky-blue linen 5x9 turn\nOK"

    expect send("bo", "LIST") == "OK"
    expect send("bo", "DROP 2") == Refusal.missing.line()
    expect send("ann", "DROP 2") == "OK"
    expect send("ann", "DROP 2") == Refusal.missing.line()
    expect send("ann", "NEED red wool 1x1") == "OK need 3"
  })
}

test "a stranger can't list anything" {
  with_server(() => {
    dial("stranger")
    expect send("stranger", each("HAVE red cotton 5x5", "RESIZE 1 5x5", "LIST"))
      == Refusal.stranger.line()
  })
}

test "a size with a sign or an exponent is refused, and changes nothing" {
  with_server(() => {
    join_and_send("ann", ["HAVE red cotton 18x22"])
    saved = stored_rows()
    for line in [
      "HAVE red cotton 1e2x5",
      "NEED red cotton 5x1e-2",
      "HAVE red cotton +5x5",
      "RESIZE 1 1E2x5",
    ] {
      expect send("ann", line) == Refusal.size.line()
    }

    expect stored_rows() == saved
    for (typed, size) in [
      (".5x5", "0.5x5"),
      ("09x9", "9x9"),
      ("9X9", "9x9"),
      ("2.5000x9", "2.5x9"),
    ] {
      expect send("ann", "RESIZE 1 {typed}") == "OK"
      expect send("ann", "LIST") == "- piece 1: red cotton {size}\nOK"
    }
  })
}

test "a member may list fifty pieces and fifty needs" {
  with_server(() => {
    for name in ["ann", "bo"] { join(name) }
    _ = send("ann", "HAVE red cotton 5x5\n".repeat(49) + "NEED red wool 5x5\n".repeat(49))
    expect send("ann", "HAVE red cotton 5x5") == "OK piece 99"
    expect send("ann", "NEED red wool 5x5") == "OK need 100"
    expect send("ann", each("HAVE red silk 5x5", "NEED red silk 5x5")) == Refusal.many.line()
    expect send("bo", "HAVE red silk 5x5") == "OK piece 101"
  })
}

test "a member who floods the server with changes is slowed, and nobody else is" {
  with_server(() => {
    for name in ["ann", "bo"] { join(name) }
    expect not send("ann", "DROP 1\n".repeat(300)).contains("ERR slow")
    expect send("ann", "HAVE red cotton 5x5") == Refusal.slow.line()
    expect send("bo", "HAVE red cotton 5x5") == "OK piece 1"
    wait(2m)
    expect send("ann", "HAVE red cotton 5x5") == "OK piece 2"
  })
}

test "a listing that can't be saved is refused" {
  with_server(() => {
    join("ann")
    set_disk_fault(:full)
    expect send("ann", "HAVE red cotton 5x5") == Refusal.busy.line()
    set_disk_fault(:ok)
    expect send("ann", "LIST") == "OK"
  })
}

test "short of memory, only the changes that add data are refused" {
  with_server(() => {
    open_pair()
    expect send("ann", "HAVE tan wool 1x1") == "OK piece 5"
    dial("cy")
    saved = stored_rows()

    runtime.simulate_memory_shortage(true)
    lines = ["HAVE a a 1x1", "NEED a a 1x1", "RESIZE 1 9x9", "SAY 1 Hi", "AGREE 1", "REJECT 1"]
    for line in lines { expect send("ann", line) == Refusal.busy.line() }
    expect send("cy", "JOIN cy flying geese") == Refusal.busy.line()
    expect stored_rows() == saved
    expect send("bo", "RESIZE 1 9x9") == Refusal.missing.line()
    for line in ["RESIZE 1 10x20", "DROP 5"] { expect send("ann", line) == "OK" }
  })
}

// ## A member's day

test "a member may make 2,000 changes a day over all of her connections, and nobody else is slowed" {
  with_server(() => {
    for name in ["ann", "bo"] { join(name) }
    _ = log_in("phone", "ann")
    for minute in 0..10 {
      lines = List.filled_by(200, i => {
        if i % 2 == 0 { "HAVE red cotton 9x9" } else { "DROP {100 * minute + i / 2 + 1}" }
      })

      replies = send_all(["ann", "phone"][minute % 2], lines)
      expect replies.count(reply => reply.starts_with("OK")) == 200
      wait(1m)
    }

    wait(2m)
    expect log_in("again", "Ann") == "OK welcome, ann"
    expect send("again", "HAVE red cotton 9x9") == Refusal.slow.line()
    expect send("again", "LIST") == "OK"
    expect send("bo", "HAVE red cotton 9x9") == "OK piece 1001"
    wait(25h)
    expect send("again", "HAVE red cotton 9x9") == "OK piece 1002"
  })
}

test "tries that were too fast don't use up her day" {
  with_server(() => {
    join("ann")
    replies = send_all("ann", List.filled(2_500, Text("DROP 1")))
    expect replies
      == List.filled(300, Refusal.missing.line()) + List.filled(2_200, Refusal.slow.line())
    wait(2m)
    expect send("ann", "HAVE red cotton 9x9") == "OK piece 1"
  })
}

fn use_up_day(connection: Str) {
  for _ in 0..7 {
    _ = send_all(connection, List.filled(300, Text("DROP 0")))
    wait(61s)
  }
}

test "past her day's limit nothing is saved, but she still looks, hears and is offered rings" {
  with_server(() => {
    join_and_send("ann", cotton(has: "red", needs: "blue"))
    use_up_day("ann")

    join_and_send("bo", cotton(has: "blue", needs: "red"))
    wait(2s)
    expect listen("ann") == pair_proposed
    expect send("ann", "SHOW 1").starts_with("- ring 1 (ann, bo): waiting for ann, bo\n")

    wait(23h + 50m)
    saved = stored_rows()
    expect send_all("ann", Try.all.map(each => Text(each.line)))
      == List.filled(7, Refusal.slow.line())
    expect stored_rows() == saved
    wait(3m)
    expect send("ann", "AGREE 1") == "OK"
  })
}

table Try | line: Str {
  have    | "HAVE tan wool 1x1"
  need    | "NEED tan silk 1x1"
  resize  | "RESIZE 5 2x2"
  drop    | "DROP 5"
  say     | "SAY 1 Tuesday?"
  agree   | "AGREE 1"
  reject  | "REJECT 1"
}

// No twelve of these add up to nearly a minute or nearly a day, where a save's own time would tell.
table Gap | time: Duration {
  minutes | 2m
  moment  | 1ms
  hours   | 7h
  long    | 23h
}

data Burst { after: Gap, kind: Try, size: Size } where 1 <= size <= 400

test "a try is slowed exactly when she has had 300 in the last minute or 2,000 in the last day" (
  bursts: [Burst; 12],
) {
  nearly_a_day = List.filled(6, Burst { after: :minutes, kind: :drop, size: 300 })
  with_server(() => {
    open_pair()
    _ = log_in("phone", "ann")
    var tried_at = List.filled(2, checkpoint().at)  // She has listed a piece and a need.
    for i, burst in nearly_a_day + bursts[..] {
      wait(burst.after.time, jumps: 2)
      now = checkpoint().at
      allowed = min(
        min(burst.size, 300 - tried_at.count(at => now - at < 60_000)),
        2_000 - tried_at.count(at => now - at < 86_400_000),
      )
      replies = send_all(["ann", "phone"][i % 2], List.filled(burst.size, Text(burst.kind.line)))
      expect replies.map(reply => reply != Refusal.slow.line())
        == List.filled_by(burst.size, n => n < allowed)
      tried_at.grow_by(allowed, now)
    }
  })
}

test "connections that send at once can't take her past her day's limit" {
  with_server(() => {
    join("ann")
    for _ in 0..9 {
      _ = send_all("ann", List.filled(222, Text("DROP 0")))
      wait(61s)
    }

    phones = ["a", "b", "c", "d"]
    for phone in phones { _ = log_in(phone, "ann") }
    replies = simulate(only: [], () => tasks.map(phones, phone => send(phone, Try.have.line)))
    expect replies.sorted() == List.filled(2, Refusal.slow.line()) + ["OK piece 1", "OK piece 2"]
  })
}

test "a change that was slow to save counts for a day from when it was saved" {
  with_server(() => {
    join("ann")
    set_disk_fault(:slow(20s))
    expect send_all("ann", ["HAVE red cotton 9x9"]) == ["OK piece 1"]
    saved_at = checkpoint().at
    set_disk_fault(:ok)
    use_up_day("ann")

    wait(24h - 10s - Duration.from_ms(checkpoint().at - saved_at))
    expect send("ann", "HAVE red cotton 9x9") == Refusal.slow.line()
    wait(10s)
    expect send("ann", "HAVE red cotton 9x9") == "OK piece 2"
  })
}

// ## Finding rings

test "three members who can't swap in pairs are put in a ring, which only they can see" {
  with_server(() => {
    join_and_send("ann", cotton(has: "red", needs: "gold"))
    join_and_send("bo", cotton(has: "blue", needs: "red"))
    join_and_send("di", cotton(has: "pink", needs: "red"))
    join("cy")
    _ = send("cy", "HAVE gold cotton 12x24\nNEED blue cotton 20x10")
    wait(2s)
    expect send("cy", "RINGS") == "OK"

    expect send("cy", "NEED blue cotton 20x10 turn") == "OK need 9"
    wait(2s)
    expect send("bo", "SHOW 1") == """
      - ring 1 (ann, bo, cy): waiting for ann, bo, cy
      - ring 1: ann hands bo red cotton 10x20 (piece 1 for need 4)
      - ring 1: bo hands cy blue cotton 10x20 (piece 3 for need 9, turned sideways)
      - ring 1: cy hands ann gold cotton 12x24 (piece 7 for need 2)
      OK
      """
    expect send("ann", "RINGS") == "- ring 1 (ann, bo, cy): waiting for ann, bo, cy\nOK"
    expect send("ann", "LIST").starts_with("- piece 1: red cotton 10x20 (in ring 1)\n")
    expect send("di", "RINGS") == "OK"
    expect send("di", "SHOW 1") == Refusal.missing.line()
  })
}

test "a ring that couldn't be saved is opened once the disk has room" {
  with_server(() => {
    join_and_send("ann", cotton(has: "red", needs: "blue"))
    join("bo")
    wait(2s)
    _ = send("bo", "HAVE blue cotton 10x20\nNEED red cotton 10x20")
    set_disk_fault(:full)
    wait(5s)
    expect send("ann", "RINGS") == "OK"

    set_disk_fault(:ok)
    wait(5s)
    expect send("ann", "RINGS").ends_with("- ring 1 (ann, bo): waiting for ann, bo\nOK")
  })
}

test "more rings than one search can open are all opened, with no further change to prompt them" {
  with_server(() => {
    pairs = List.filled_by(9, i => i)
    for i in pairs {
      for name in ["a{i}", "b{i}"] { join(name) }
      _ = send("a{i}", "HAVE a{i} silk 5x5\nNEED b{i} silk 5x5\n".repeat(50))
      _ = send("b{i}", "NEED a{i} silk 5x5\n".repeat(50))
    }

    wait(3s)
    _ = tasks.map(pairs, i => send("b{i}", "HAVE b{i} silk 5x5\n".repeat(50)))
    wait(5s)
    for i in pairs { expect send("a{i}", "RINGS").count("waiting for") == 50 }
  })
}

test "a listing is matched even if it comes while a round is being saved" {
  with_server(() => {
    join_and_send("cy", cotton(has: "gold", needs: "pink"))
    join("di")
    _ = send("di", "HAVE pink cotton 10x20")
    join_and_send("ann", cotton(has: "red", needs: "blue"))
    join("bo")
    _ = send("bo", "HAVE blue cotton 10x20")
    wait(3s)

    // Bo's need calls for a round a second later, and Di's comes at about that time.
    replies = simulate(
      only: [],
      () => tasks.all(
        () => send("bo", "NEED red cotton 10x20"),
        () => {
          wait(Duration.from_ms(990 + Sim.below(30)))
          send("di", "NEED gold cotton 10x20")
        },
      ),
    )
    expect replies == ("OK need 7", "OK need 8")
    wait(5s)
    for name in ["ann", "di"] { expect send(name, "RINGS").count("waiting for") == 1 }
  })
}

// Eve's need is the oldest. Each round finds her a ring, and she has dropped its piece by the time
// that it's opened. The slow disk stands in for a long search.
test "a member who keeps dropping her pieces doesn't hold up other people's rings" {
  with_server(() => {
    join("eve")
    _ = send("eve", "HAVE gold cotton 10x20\n".repeat(50) + "NEED pink cotton 10x20")
    for name in ["pat", "ann", "bo"] { join(name) }
    _ = send("pat", "HAVE pink cotton 10x20")
    _ = send("ann", "HAVE red cotton 10x20\nNEED blue cotton 10x20")
    _ = send("bo", "HAVE blue cotton 10x20")

    set_disk_fault(:slow(700ms))
    _ = send("eve", List.filled_by(50, i => "DROP {i + 1}").join("\n"))
    _ = send("pat", "NEED gold cotton 10x20")
    _ = send("bo", "NEED red cotton 10x20")
    wait(10s)
    set_disk_fault(:ok)
    expect send("ann", "RINGS").contains("(ann, bo): waiting for ann, bo")
  })
}

// The first search gives Bo's piece to Ann and Cy's to Di, who has waited less.
test "a member keeps her turn when the piece that was found for her is dropped meanwhile" {
  with_server(() => {
    for name in ["ann", "bo", "cy", "di"] { join(name) }
    _ = send("ann", "NEED blue cotton 10x20\nHAVE red cotton 10x20")
    _ = send("bo", "HAVE blue cotton 10x20")
    _ = send("di", "NEED blue cotton 10x20\nHAVE red cotton 10x20")
    _ = send("cy", "HAVE blue cotton 10x20")
    wait(3s)

    for name in ["bo", "cy"] { _ = send(name, "NEED red cotton 10x20") }
    set_disk_fault(:slow(1.5s))
    expect send("bo", "DROP 3") == "OK"
    set_disk_fault(:ok)
    wait(5s)
    expect send("cy", "RINGS") == "- ring 1 (ann, cy): waiting for ann, cy\nOK"
  })
}

test "one drop that's slow to save spoils only one search, so her next piece is offered" {
  with_server(() => {
    for name in ["ann", "bo", "cy"] { join(name) }
    _ = send("bo", "HAVE blue cotton 10x20\n".repeat(2) + "NEED red cotton 10x20")
    _ = send("cy", "HAVE blue cotton 10x20\nNEED red cotton 10x20")
    _ = send("ann", "HAVE red cotton 10x20")
    wait(3s)

    _ = send("ann", "NEED blue cotton 10x20")
    set_disk_fault(:slow(1.5s))
    expect send("bo", "DROP 1") == "OK"
    set_disk_fault(:ok)
    wait(5s)
    expect send("ann", "SHOW 1").contains("bo hands ann blue cotton 10x20 (piece 2 for need 7)")
  })
}

// What a member does next to her lists, where she begins with 40 pieces and 40 needs.
type Churn = drop_piece | drop_need | list_piece | list_need | reject

// Repeats `habit` for 40 lines, each time with her oldest listing or the next ring.
fn churn_lines(habit: [Churn]) -> Text {
  var pieces = 0, needs = 40, rings = 0
  lines = List.filled_by(40, i => match habit[i % habit.size] {
    :drop_piece => {
      pieces += 1
      "DROP {pieces}"
    }
    :drop_need => {
      needs += 1
      "DROP {needs}"
    }
    :list_piece => "HAVE gold cotton 11x20"
    :list_need => "NEED pink cotton 9x20"
    :reject => {
      rings += 1
      "REJECT {rings}"
    }
  })

  lines.join("\n")
}

type SaveMs = Int where 400 <= it <= 900

test "whatever those ahead of them do, two members who can swap soon get their ring" (
  first: Churn,
  then: Churn?,
  save_ms: SaveMs,
) {
  with_server(() => {
    for name in ["eve", "pat", "ann", "bo"] { join(name) }
    _ = send("eve", "HAVE gold cotton 10x20\n".repeat(40) + "NEED pink cotton 10x20\n".repeat(40))
    _ = send("pat", "HAVE pink cotton 10x20")
    _ = send("ann", "HAVE red cotton 10x20\nNEED blue cotton 10x20")
    _ = send("bo", "HAVE blue cotton 10x20")

    set_disk_fault(:slow(Duration.from_ms(save_ms)))
    _ = send("eve", churn_lines([first, then else first]))
    _ = send("pat", "NEED gold cotton 10x20")
    _ = send("bo", "NEED red cotton 10x20")
    wait(8s)
    set_disk_fault(:ok)
    expect send("ann", "RINGS").contains("(ann, bo): waiting for ann, bo")
  })
}

// ## Answering

test "a swap waits for everyone, and then takes its pieces and needs off the lists" {
  with_server(() => {
    open_pair()
    join("di")
    expect send("di", each("AGREE 1", "REJECT 1")) == Refusal.missing.line()
    expect send("ann", "AGREE 1") == "OK"
    expect send("ann", "AGREE 1") == Refusal.agreed.line()
    expect send("ann", "DROP 1") == Refusal.held.line()
    expect send("bo", "RINGS") == "- ring 1 (ann, bo): waiting for bo\nOK"

    expect send("bo", "AGREE 1") == "OK"
    expect send("ann", "RINGS") == "- ring 1 (ann, bo): swapped\nOK"
    expect send("ann", "REJECT 1") == Refusal.closed.line()
    for name in ["ann", "bo"] { expect send(name, "LIST") == "OK" }
  })
}

test "a rejected ring doesn't come back after a restart or a new listing, but a changed one does" {
  with_server(() => {
    open_pair()
    expect send("bo", "REJECT 1") == "OK"
    power_loss()
    start([])
    _ = log_in("again", "ann")
    _ = send("again", "DROP 1\nDROP 2\nHAVE red cotton 10x20\nNEED blue cotton 9x9 turn")
    wait(2s)
    expect send("again", "RINGS") == "- ring 1 (ann, bo): rejected by bo\nOK"

    expect send("again", "HAVE red cotton 11x20") == "OK piece 7"
    wait(2s)
    expect send("again", "SHOW 2").contains("ann hands bo red cotton 11x20")
  })
}

test "after a rejection, the piece goes to whoever has waited longest" {
  with_server(() => {
    open_pair()
    for name in ["cy", "di"] { join_and_send(name, cotton(has: "blue", needs: "red")) }
    expect send("bo", "REJECT 1") == "OK"
    wait(2s)
    expect send("cy", "RINGS") == "- ring 2 (ann, cy): waiting for ann, cy\nOK"
    expect send("di", "RINGS") == "OK"
  })
}

test "when the last agreement and a rejection come at once, exactly one counts" {
  with_server(() => {
    open_pair()
    expect send("ann", "AGREE 1") == "OK"
    (agreed, rejected) = simulate(
      only: [],
      () => tasks.all(() => send("bo", "AGREE 1"), () => send("ann", "REJECT 1")),
    )
    expect [agreed, rejected].sorted() == [Refusal.closed.line(), "OK"]
    expect send("bo", "RINGS").contains(if agreed == "OK" { "swapped" } else { "rejected by ann" })
    expect (send("bo", "LIST") == "OK") == (agreed == "OK")
  })
}

fn check_swap_is_whole(send_last_agreement: fn() -> Text) {
  held = "- piece 1: red cotton 10x20 (in ring 1)\n- need 2: blue cotton 10x20 (in ring 1)\nOK"
  with_server(() => {
    open_pair()
    expect send("ann", "AGREE 1") == "OK"
    check_saved_whole(
      send_last_agreement(),
      saved: ("- ring 1 (ann, bo): swapped\nOK", "OK"),
      unsaved: ("- ring 1 (ann, bo): waiting for bo\nOK", held),
    )
  })
}

test "whatever fails, a swap happens whole or not at all, and a confirmed one is kept" {
  check_swap_is_whole(() => simulate(() => send("bo", "AGREE 1")))
}

// Returns while Bo's agreement is being saved.
fn begin_slow_agreement() {
  _ = send("bo", "LIST")  // Otherwise the slow save would be of what he's been told.
  set_disk_fault(:slow(700ms))
  expect write_bytes("bo", "AGREE 1\n", 400ms).bytes().is_empty()
}

test "a swap is whole when its connection is reset during a slow save" {
  check_swap_is_whole(() => {
    begin_slow_agreement()
    close("bo")
    ""
  })
}

test "a swap is whole when the power fails during a slow save" {
  check_swap_is_whole(() => {
    begin_slow_agreement()
    power_loss()
    set_disk_fault(:ok)
    start([])
    ""
  })
}

// ## News

test "a ring's members, and nobody else, hear of each step as it happens" {
  with_server(() => {
    join("di")
    open_pair()
    for name in ["ann", "bo"] { expect listen(name) == pair_proposed }
    expect exchange("ann", "AGREE 1\n") == "OK\n* ring 1: ann agrees"
    expect listen("bo") == "* ring 1: ann agrees"

    expect exchange("bo", "AGREE 1\n") == "OK\n* ring 1: bo agrees\n{pair_swapped}"
    expect listen("ann") == "* ring 1: bo agrees\n{pair_swapped}"
    expect listen("di") == ""
  })
}

test "a member who was away hears what she missed, until she shows that she's there" {
  with_server(() => {
    open_pair()
    expect send("ann", "QUIT") == "BYE"
    expect send("bo", "REJECT 1") == "OK"
    power_loss()
    start([])

    missed = "* ring 1: bo rejects it, so its pieces and needs are free again"
    expect news_at_login("dropped", "ann") == missed
    close("dropped")
    expect news_at_login("second", "ann") == missed
    expect send("second", "QUIT") == "BYE"
    expect news_at_login("third", "ann") == ""
  })
}

test "a line that she sent with her login doesn't show that she heard the news" {
  with_server(() => {
    open_pair()
    expect send("ann", "QUIT") == "BYE"
    expect send("bo", "SAY 1 Tuesday?") == "OK"

    dial("dropped")
    _ = send("dropped", "LOGIN ann flying geese\nLIST")
    close("dropped")
    expect news_at_login("again", "ann") == "* ring 1: bo says: Tuesday?"
  })
}

type Typed = query | change | blank | typo

table typed_line(typed: Typed) -> Str {
  :query  => "LIST\n"
  :change => "HAVE tan wool 1x1\n"
  :blank  => "\n"
  :typo   => "HLEP\n"
}

// The server is busy saving while Ann types, and Bo's message is saved first. What she types comes
// in two parts, so that the server may have read some of it and not the rest.
test "news counts as told exactly when she sends a line after it, whatever she typed ahead" (
  typed: [Typed; 3],
  split: u8,
  answers: Bool,
) {
  ahead = typed.map(each => Text(typed_line(each))).join("")
  first_part = ahead.first_bytes(Int(split) % (ahead.size + 1))
  with_server(() => {
    open_pair()
    _ = send("ann", "LIST")

    set_disk_fault(:slow(1s))
    _ = write_bytes("bo", "SAY 1 Tuesday?\n", 10ms)
    _ = write_bytes("ann", "HAVE tan silk 1x1\n{first_part}", 10ms)
    _ = write_bytes("ann", ahead.trim_prefix(first_part), 10ms)
    set_disk_fault(:ok)
    wait(5s)

    news = "* ring 1: bo says: Tuesday?"
    expect listen("ann").contains(news)
    if answers { _ = send("ann", "HELP") }
    close("ann")
    expect news_at_login("again", "ann") == if answers { "" } else { news }
  })
}

test "a member with two connections hears the news on both" {
  with_server(() => {
    open_pair()
    expect news_at_login("phone", "ann") == pair_proposed
    expect send("ann", "AGREE 1") == "OK"
    expect listen("phone") == "* ring 1: ann agrees"
  })
}

test "a shutdown says goodbye to a waiting member, and doesn't wait for her" {
  with_server(() => {
    join("ann")
    since = checkpoint()
    send_sigterm()
    expect since.exit_codes() == [0]
    expect checkpoint().at - since.at < 1000
    expect listen("ann") == "BYE the server is stopping"
  })
}

// ## Talking

test "only a ring's members talk in its room, or hear what's said there" {
  with_server(() => {
    join("di")
    open_pair()
    _ = listen("bo")
    expect send("ann", "SAY 1 Is it prewashed?") == "OK"
    expect listen("bo") == "* ring 1: ann says: Is it prewashed?"
    expect send("bo", "SHOW 1").ends_with("need 2)\n- ring 1: ann says: Is it prewashed?\nOK")
    expect exchange("di", "SAY 1 Hello\n") == Refusal.missing.line()
  })
}

test "a room stays open after its swap, but not after a rejection" {
  with_server(() => {
    open_pair()
    (answer, reply) = each(("AGREE 1", "OK"), ("REJECT 1", Refusal.closed.line()))
    expect send("ann", "AGREE 1") == "OK"
    expect send("bo", answer) == "OK"
    expect send("ann", "SAY 1 Tuesday?") == reply
  })
}

test "when two members talk at once, both hear everything in the same order" {
  with_server(() => {
    open_pair()
    for name in ["ann", "bo"] { _ = listen(name) }
    heard = simulate(only: [], () => {
      tasks.map(["ann", "bo"], name => exchange(name, "SAY 1 one\nSAY 1 two\n"))
    })

    [ann, bo] = heard.map(text => text.lines().filter(line => line != "OK").join("\n"))
      else panic("two listened")
    expect ann == bo and ann.count("says") == 4
  })
}

test "a flood of talk pushes out only its own author's oldest messages" {
  with_server(() => {
    open_pair()
    expect send("bo", "SAY 1 Hello") == "OK"
    close("bo")
    for first in [0, 70, 140] {
      _ = send("ann", List.filled_by(70, i => "SAY 1 {first + i}").join("\n"))
    }

    missed = news_at_login("back", "bo").lines().filter(line => line.contains("says")).join("\n")
    kept = List.filled_by(200, i => "* ring 1: ann says: {10 + i}").join("\n")
    expect missed == "* ring 1: bo says: Hello\n{kept}"
  })
}

// ## Privacy

// Bo shares ring 1 with Ann, and Di is in no ring. Ring 2 is between Ann and Cy, who hands over
// `cloth`, and they then send `secret_lines`. Returns all that Bo and Di can find out afterward.
fn seen_by_outsiders(cloth: Str, secret_lines: [(Text, Text)]) -> List<Text> {
  var seen = List<Text>()
  with_server(() => {
    open_pair()
    expect send("ann", "SAY 1 Is it prewashed?") == "OK"
    for name in ["cy", "di"] { join(name) }
    _ = send("ann", "HAVE gold silk 5x5\nNEED {cloth}")
    _ = send("cy", "HAVE {cloth}\nNEED gold silk 5x5")
    wait(2s)
    expect send("cy", "RINGS") == "- ring 2 (ann, cy): waiting for ann, cy\nOK"
    for (name, lines) in secret_lines { expect not send(name, lines).contains("ERR") }

    probes = ["LIST", "RINGS", "SHOW 1", "SHOW 2", "AGREE 2", "REJECT 2", "SAY 2 Hi", "DROP 5"]
    for name in ["bo", "di"] {
      seen.push(news_at_login("{name} again", name))
      for line in probes[..] + ["RESIZE 5 5x5", "RESIZE 5 6x6", "HAVE tan wool 1x1", "SAY 1 Hi"] {
        seen.push(exchange(name, "{line}\n"))
      }
    }
  })

  seen
}

test "an outsider can't tell what a ring hands over, how it was answered or what's said in it" {
  flood = "SAY 2 Tuesday?\n".repeat(70)
  secrets: List<List<(Text, Text)>> = [
    [("cy", "AGREE 2")],
    [("cy", "AGREE 2"), ("ann", "AGREE 2")],
    [("ann", "SAY 2 Not that one"), ("ann", "REJECT 2")],
    [("cy", "AGREE 2"), ("ann", "RESIZE 5 4x4")],
    [("ann", flood), ("ann", flood), ("ann", flood)],
  ]
  seen = seen_by_outsiders("teal linen 7x8", each(secrets))
  expect seen == seen_by_outsiders("pink wool 3x3", [])
  expect seen[0].ends_with("* ring 1: ann says: Is it prewashed?")
}

// ## Cutting

test "only a piece can be marked cut, and only once" {
  with_server(() => {
    join("ann")
    for line in [
      "NEED red cotton 9x9 cut",
      "HAVE red cotton 9x9 turn",
      "HAVE red cotton 9x9 cut cut",
    ] {
      expect send("ann", line) == Refusal.usage.line()
    }

    expect send("ann", "HAVE red cotton 9x9 Cut") == "OK piece 1"
    expect send("ann", "LIST") == "- piece 1: red cotton 9x9 cut\nOK"
    expect send("ann", "HELP").contains("HAVE color material WxL [cut]")
  })
}

test "news of a cut says what she hands over and what she keeps" {
  handovers = """
    * ring 1: ann hands bo red cotton 10x10 (cut from piece 1 for need 4)
    * ring 1: ann keeps red cotton 44x26 and 34x10
    * ring 1: bo hands ann blue linen 9x9 (piece 3 for need 2)
    """
  with_server(() => {
    offer_reds(["44x36 cut"])
    expect listen("bo") == "* ring 1: proposed, so AGREE 1 or REJECT 1\n{handovers}"
    expect send("ann", "AGREE 1") == "OK"
    expect exchange("bo", "AGREE 1\n").ends_with("so it's a swap\n{handovers}")
  })
}

test "SHOW has each kind of cut" {
  (red, needed, handed, kept) = each(
    (
      "12x30 cut",
      "24x10 turn",
      "10x24 (cut from piece 1 for need 4, turned sideways)",
      "12x6 and 2x24",
    ),
    ("44x36 CUT", "24x10 turn", "24x10 (cut from piece 1 for need 4)", "44x26 and 20x10"),
    ("22x18 cut", "20.001x9", "22x9 (cut from piece 1 for need 4)", "22x9"),
    ("42x2.5 cut", "10x2", "10x2.5 (cut from piece 1 for need 4)", "32x2.5"),
  )
  with_server(() => {
    offer_reds([red], needed)
    expect shown(1) == [
      "ann hands bo red cotton {handed}",
      "ann keeps red cotton {kept}",
      "bo hands ann blue linen 9x9 (piece 3 for need 2)",
    ]
  })
}

test "a piece goes whole if it isn't marked, or if only slivers would be left" {
  (size, mark) = each(("11x11", "cut"), ("44x36", ""))
  with_server(() => {
    offer_reds(["{size} {mark}"])
    expect shown(1) == [
      "ann hands bo red cotton {size} (piece 1 for need 4)",
      "bo hands ann blue linen 9x9 (piece 3 for need 2)",
    ]

    for name in ["ann", "bo"] { expect send(name, "AGREE 1") == "OK" }
    expect send("ann", "LIST") == "OK"
  })
}

test "a piece isn't cut sideways unless she allows it" {
  with_server(() => {
    offer_reds(["12x30 cut"], "24x10")
    expect send("ann", "RINGS") == "OK"
  })
}

test "a rejected size isn't offered again from any piece, but a newer need's size is" {
  with_server(() => {
    offer_reds(["44x36 cut"])
    expect send("bo", "REJECT 1") == "OK"
    expect send("ann", "LIST") == "- piece 1: red cotton 44x36 cut\n- need 2: blue linen 9x9\nOK"
    _ = send("ann", "HAVE red cotton 22x18 cut\nHAVE red cotton 10x10")
    wait(2s)
    expect send("ann", "RINGS") == "- ring 1 (ann, bo): rejected by bo\nOK"

    expect send("bo", "NEED red cotton 12x12") == "OK need 7"
    wait(2s)
    expect shown(2)[..2] == [
      "ann hands bo red cotton 12x12 (cut from piece 5 for need 7)",
      "ann keeps red cotton 22x6 and 10x12",
    ]
  })
}

test "her smallest piece is offered, whether or not it may be cut" {
  with_server(() => {
    offer_reds(["44x72", "22x18 cut", "18x22"])
    expect shown(1)[..2] == [
      "ann hands bo red cotton 10x10 (cut from piece 2 for need 6)",
      "ann keeps red cotton 22x8 and 12x10",
    ]
  })

  with_server(() => {
    offer_reds(["44x72", "22x18 cut", "18x22", "12x12"])
    expect shown(1)[0] == "ann hands bo red cotton 12x12 (piece 4 for need 7)"
  })
}

// ## Leftovers

const leftover_list = "- piece 5: red cotton 44x26 cut\n- piece 6: red cotton 34x10 cut\nOK"

test "leftovers are listed once everyone agrees, in the order shown, and outlast a power failure" {
  (first, last) = each(("ann", "bo"), ("bo", "ann"))
  (linen, bo_list) = each(("9x9", "OK"), ("9x20 cut", "- piece 7: blue linen 9x11 cut\nOK"))
  with_server(() => {
    offer_reds(["44x36 cut"], linen: linen)
    expect send(first, "AGREE 1") == "OK"
    expect send("ann", "LIST") == uncut_list
    expect send(last, "AGREE 1") == "OK"
    expect send("ann", "LIST") == leftover_list
    expect send("bo", "LIST") == bo_list

    power_loss()
    start([])
    _ = log_in("again", "ann")
    expect send("again", "AGREE 1") == Refusal.closed.line()
    expect send("again", "LIST") == leftover_list
  })
}

test "a piece serves one ring at a time, and its leftovers are matched with nothing more sent" {
  with_server(() => {
    offer_reds(["44x36 cut"])
    join("cy")
    _ = send("ann", "NEED green wool 9x9")
    _ = send("cy", "HAVE green wool 9x9\nNEED red cotton 10x10")
    wait(5s)
    expect send("cy", "RINGS") == "OK"

    for name in ["ann", "bo"] { expect send(name, "AGREE 1") == "OK" }
    wait(2s)
    expect shown(2)[..2] == [
      "ann hands cy red cotton 10x10 (cut from piece 9 for need 7)",
      "ann keeps red cotton 24x10",
    ]
    expect send("ann", "LIST").contains("- piece 8: red cotton 44x26 cut\n")
  })
}

test "leftovers never take her past fifty pieces, and one that isn't listed takes no number" {
  (others, reds) = each(
    (49, "- piece 54: red cotton 34x10 cut"),
    (48, "- piece 53: red cotton 44x2 cut\n- piece 54: red cotton 34x10 cut"),
  )
  with_server(() => {
    offer_reds(["44x12 cut"])
    _ = send_all("ann", List.filled(others, Text("HAVE tan wool 1x1")))
    for name in ["ann", "bo"] { expect send(name, "AGREE 1") == "OK" }

    listed = send("ann", "LIST")
    expect listed.count("- piece") == 50
    expect listed.lines().filter(line => line.contains("red")).join("\n") == reds
    expect shown(1)[1] == "ann keeps red cotton 44x2 and 34x10"
    expect send("bo", "HAVE tan wool 1x1") == "OK piece 55"
  })
}

test "leftovers use none of her minute or her day" {
  with_server(() => {
    offer_reds(["44x36 cut"])
    for _ in 0..6 {
      _ = send_all("ann", List.filled(283, Text("DROP 0")))
      wait(61s)
    }

    // With her two listings that was 1,700 tries, so both limits now allow just 300.
    for name in ["bo", "ann"] { expect send(name, "AGREE 1") == "OK" }
    expect send_all("ann", List.filled(300, Text("DROP 0")))
      == List.filled(299, Refusal.missing.line()) + [Refusal.slow.line()]
    expect send("ann", "LIST") == leftover_list
  })
}

test "when agreements come at once, even twice, the leftovers are listed once" {
  with_server(() => {
    offer_reds(["44x36 cut"])
    _ = log_in("phone", "bo")
    replies =
      simulate(only: [], () => tasks.map(["ann", "bo", "phone"], who => send(who, "AGREE 1")))
    expect replies.count(reply => reply == "OK") == 2
    expect send("ann", "LIST") == leftover_list
  })
}

test "when a new piece and a leftover want her last place at once, one of them gets it" {
  with_server(() => {
    offer_reds(["44x36 cut"])
    _ = send_all("ann", List.filled(48, Text("HAVE tan wool 1x1")))
    expect send("ann", "AGREE 1") == "OK"
    (agreed, added) = simulate(
      only: [],
      () => tasks.all(() => send("bo", "AGREE 1"), () => send("ann", "HAVE tan wool 1x1")),
    )
    listed = send("ann", "LIST")
    expect agreed == "OK" and listed.count("- piece") == 50
    expect listed.count("red") == if added == Refusal.many.line() { 2 } else { 1 }
  })
}

test "whatever fails, a swap is saved with its leftovers or not at all" {
  with_server(() => {
    offer_reds(["44x36 cut"])
    expect send("ann", "AGREE 1") == "OK"
    check_saved_whole(
      simulate(() => send("bo", "AGREE 1")),
      saved: ("- ring 1 (ann, bo): swapped\nOK", leftover_list),
      unsaved: ("- ring 1 (ann, bo): waiting for bo\nOK", uncut_list),
    )
  })
}

// ## Correcting a size

test "a correction changes only the size, uses no number, and outlasts a power failure" {
  corrected = "- piece 1: red cotton 17.5x21 cut\n- need 2: blue linen 20x12 turn\nOK"
  with_server(() => {
    join_and_send("ann", ["HAVE red cotton 18x22 cut", "NEED blue linen 24x12 turn"])
    for line in ["RESIZE 1 17.5x21", "resize 2 20x12", "RESIZE 2 20x12"] {
      expect send("ann", line) == "OK"
    }

    expect send("ann", "LIST") == corrected
    power_loss()
    start([])
    _ = log_in("again", "ann")
    expect send("again", "LIST") == corrected
    expect send("again", "HAVE tan wool 1x1") == "OK piece 3"
    expect send("again", "HELP").contains("RESIZE number WxL")
  })
}

test "a corrected need keeps its place in line" {
  with_server(() => {
    join_and_send("ann", ["HAVE red cotton 9x9", "NEED blue linen 30x30"])
    join_and_send("cy", ["HAVE red cotton 9x9", "NEED blue linen 9x9"])
    expect send("ann", "RESIZE 2 10x10") == "OK"
    join_and_send("bo", ["HAVE blue linen 12x12", "NEED red cotton 9x9"])
    expect shown(1) == [
      "ann hands bo red cotton 9x9 (piece 1 for need 6)",
      "bo hands ann blue linen 12x12 (piece 5 for need 2)",
    ]
    expect send("cy", "RINGS") == "OK"
  })
}

test "a corrected piece is matched with nothing more sent, and its leftovers can be corrected" {
  with_server(() => {
    offer_reds(["4x36 cut"])
    wait(5s)
    expect send("ann", "RINGS") == "OK"
    expect send("ann", "RESIZE 1 44x36") == "OK"
    expect listen("bo") == """
      * ring 1: proposed, so AGREE 1 or REJECT 1
      * ring 1: ann hands bo red cotton 10x10 (cut from piece 1 for need 4)
      * ring 1: ann keeps red cotton 44x26 and 34x10
      * ring 1: bo hands ann blue linen 9x9 (piece 3 for need 2)
      """

    for name in ["ann", "bo"] { expect send(name, "AGREE 1") == "OK" }
    expect send("ann", "RESIZE 6 33.5x10") == "OK"
    expect send("ann", "LIST")
      == "- piece 5: red cotton 44x26 cut\n- piece 6: red cotton 33.5x10 cut\nOK"
    expect send("ann", "RESIZE 1 44x36") == Refusal.missing.line()
  })
}

test "a piece isn't offered at the size that it used to have" {
  with_server(() => {
    join_and_send("ann", ["HAVE red cotton 18x22", "NEED blue linen 9x9", "RESIZE 1 9x22"])
    join_and_send("bo", ["HAVE blue linen 9x9", "NEED red cotton 10x10"])
    wait(5s)
    expect send("ann", "RINGS") == "OK"
  })
}

test "a full list can be corrected" {
  with_server(() => {
    join_and_send("ann", List.filled_by(100, i => "{["HAVE", "NEED"][i / 50]} red cotton 9x9"))
    expect send_all("ann", ["RESIZE 1 5x5", "RESIZE 100 5x5"]) == ["OK", "OK"]
  })
}

test "a correction is refused for its words, then its size, then its number, and changes nothing" {
  with_server(() => {
    join_and_send("ann", ["HAVE red cotton 18x22"])
    join("bo")
    for rest in ["", "1", "one 5x5", "1 5x5 cut", "one big", "9 big cut"] {
      expect send("ann", "RESIZE {rest}") == Refusal.usage.line()
    }

    for rest in ["1 0x5", "1 100001x5", "1 5x5.0001", "9 big"] {
      expect send("ann", "RESIZE {rest}") == Refusal.size.line()
    }

    for (name, rest) in [("ann", "9 5x5"), ("bo", "1 5x5"), ("bo", "1 18x22")] {
      expect send(name, "RESIZE {rest}") == Refusal.missing.line()
    }

    expect send("ann", "LIST") == "- piece 1: red cotton 18x22\nOK"
  })
}

test "a correction that's refused, or is to the same size, withdraws nothing" {
  with_server(() => {
    offer_reds(["44x36 cut"])
    expect send("bo", "AGREE 1") == "OK"
    for rest in ["1 5x5", "1 43x35", "1 45x37", "2 8x8", "2 10x10"] {
      expect send("bo", "RESIZE {rest}") == Refusal.missing.line()
    }

    expect send("ann", "RESIZE 1 0x35") == Refusal.size.line()
    set_disk_fault(:full)
    expect send("ann", "RESIZE 1 43x35") == Refusal.busy.line()
    set_disk_fault(:ok)
    wait(5s)

    expect send_all("ann", ["RESIZE 1 44x36", "RESIZE 2 9.0x9"]) == ["OK", "OK"]
    expect send("ann", "LIST") == uncut_list
    expect send("ann", "RINGS") == "- ring 1 (ann, bo): waiting for ann\nOK"

    // The corrected piece would give Bo the same 10x10, so only his own correction brings a ring.
    expect send_all("ann", ["REJECT 1", "RESIZE 1 43x35"]) == ["OK", "OK"]
    wait(5s)
    expect send("ann", "RINGS") == "- ring 1 (ann, bo): rejected by ann\nOK"
    expect send("bo", "RESIZE 4 9x9") == "OK"
    wait(2s)
    expect shown(1)[1] == "ann keeps red cotton 44x26 and 34x10"
    expect shown(2)[1] == "ann keeps red cotton 43x26 and 34x9"
  })
}

test "when a correction comes as its ring opens, the ring is withdrawn or never opened" {
  with_server(() => {
    join_and_send("ann", ["HAVE red cotton 18x22", "NEED blue linen 9x9"])
    join_and_send("bo", ["HAVE blue linen 9x9"])
    (_, reply) = simulate(
      only: [],
      () => tasks.all(
        () => send("bo", "NEED red cotton 10x10"),
        () => {
          wait(Duration.from_ms(990 + Sim.below(30)))
          send("ann", "RESIZE 1 9x22")
        },
      ),
    )
    wait(5s)
    expect reply == "OK"
    expect send("ann", "LIST") == "- piece 1: red cotton 9x22\n- need 2: blue linen 9x9\nOK"
    expect send("ann", "RINGS") is "OK" | "- ring 1 (ann, bo): withdrawn by ann\nOK"
  })
}

test "whatever fails, a listing has its old size or its new one, and a confirmed one is kept" {
  with_server(() => {
    join_and_send("ann", ["NEED blue linen 24x12 turn"])
    check_saved_whole(
      simulate(() => send("ann", "RESIZE 1 20x12")),
      saved: ("OK", "- need 1: blue linen 20x12 turn\nOK"),
      unsaved: ("OK", "- need 1: blue linen 24x12 turn\nOK"),
    )
  })
}

// ## Correcting a held listing

// Ring 1 is Ann's and Bo's, and he has agreed. Cy's newer need could have Bo's blue too.
fn open_pair_with_rival() {
  join_and_send("ann", ["HAVE red cotton 18x22", "NEED blue cotton 9x9"])
  join_and_send("bo", ["HAVE blue cotton 9x9", "NEED red cotton 10x10"])
  expect send("bo", "AGREE 1") == "OK"
  join_and_send("cy", ["HAVE red cotton 10x10", "NEED blue cotton 9x9"])
}

test "correcting a held piece withdraws its ring, which comes back ahead of a newer need" {
  with_server(() => {
    open_pair_with_rival()
    expect send("ann", "RESIZE 1 18x22") == "OK"
    expect send("bo", "RESIZE 1 5x5") == Refusal.missing.line()
    expect send("ann", "RINGS") == "- ring 1 (ann, bo): waiting for ann\nOK"

    expect send("ann", "RESIZE 1 17.5x21") == "OK"
    wait(2s)
    expect listen("bo") == """
      * ring 1: ann corrects a size, so its pieces and needs are free again
      * ring 2: proposed, so AGREE 2 or REJECT 2
      * ring 2: ann hands bo red cotton 17.5x21 (piece 1 for need 4)
      * ring 2: bo hands ann blue cotton 9x9 (piece 3 for need 2)
      """
    expect listen("cy") == ""

    power_loss()
    start([])
    _ = log_in("again", "ann")
    expect send_all("again", ["AGREE 1", "REJECT 1", "SAY 1 Sorry"])
      == List.filled(3, Refusal.closed.line())
    expect send("again", "RINGS")
      == "- ring 1 (ann, bo): withdrawn by ann\n- ring 2 (ann, bo): waiting for ann, bo\nOK"
    expect send("again", "SHOW 1") == """
      - ring 1 (ann, bo): withdrawn by ann
      - ring 1: ann hands bo red cotton 18x22 (piece 1 for need 4)
      - ring 1: bo hands ann blue cotton 9x9 (piece 3 for need 2)
      OK
      """
    expect news_at_login("rival", "cy") == ""
    expect send("rival", "RINGS") == "OK"
  })
}

test "if her corrected piece is too small, her partner is matched with someone else" {
  with_server(() => {
    open_pair_with_rival()
    expect send("ann", "RESIZE 1 9x9") == "OK"
    wait(2s)
    expect send("bo", "RINGS")
      == "- ring 1 (ann, bo): withdrawn by ann\n- ring 2 (bo, cy): waiting for bo, cy\nOK"
    expect send("ann", "LIST") == "- piece 1: red cotton 9x9\n- need 2: blue cotton 9x9\nOK"
  })
}

test "a withdrawn ring comes back with the same handovers, but a rejected one doesn't" {
  with_server(() => {
    join_and_send("ann", [
      "HAVE red cotton 44x36 cut",
      "NEED blue cotton 9x9",
      "NEED green cotton 9x9",
    ])
    join_and_send("bo", ["HAVE blue cotton 9x9", "NEED red cotton 10x10"])
    join_and_send("cy", ["HAVE green cotton 9x9", "NEED red cotton 20x20"])
    for name in ["ann", "bo"] { expect send(name, "AGREE 1") == "OK" }
    wait(2s)
    hands = Text("ann hands cy red cotton 20x20 (cut from piece 8 for need 7)")
    expect shown(2)[..2] == [hands, "ann keeps red cotton 44x6 and 24x20"]

    expect send("ann", "RESIZE 8 42x24") == "OK"
    wait(2s)
    expect shown(3)[..2] == [hands, "ann keeps red cotton 42x4 and 22x20"]

    expect send("cy", "REJECT 3") == "OK"
    expect send("ann", "RESIZE 8 40x24") == "OK"
    wait(5s)
    expect send("cy", "RINGS")
      == "- ring 2 (ann, cy): withdrawn by ann\n- ring 3 (ann, cy): rejected by cy\nOK"
  })
}

test "when the last agreement and a correction come at once, exactly one counts" {
  with_server(() => {
    open_pair()
    expect send("ann", "AGREE 1") == "OK"
    replies = simulate(
      only: [],
      () => tasks.all(() => send("bo", "AGREE 1"), () => send("ann", "RESIZE 2 9x20")),
    )
    wait(2s)
    seen = (replies, send("bo", "RINGS"))
    expect seen == (("OK", Refusal.missing.line()), "- ring 1 (ann, bo): swapped\nOK")
      or seen
        == (
          (Refusal.closed.line(), "OK"),
          "- ring 1 (ann, bo): withdrawn by ann\n- ring 2 (ann, bo): waiting for ann, bo\nOK",
        )
  })
}

test "whatever fails, a correction is saved with its withdrawal or not at all" {
  with_server(() => {
    offer_reds(["44x36 cut"])
    corrected = "- piece 1: red cotton 5x5 cut\n- need 2: blue linen 9x9\nOK"
    check_saved_whole(
      simulate(() => send("ann", "RESIZE 1 5x5")),
      saved: ("- ring 1 (ann, bo): withdrawn by ann\nOK", corrected),
      unsaved: ("- ring 1 (ann, bo): waiting for ann, bo\nOK", uncut_list),
    )
  })
}
