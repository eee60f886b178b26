// The limits on a member's changes in a minute and in a day.
import tasks
import server/scenarios { checkpoint, set_disk_fault, stored_rows, wait }
import ../main {
  cotton, join, join_and_send, listen, log_in, open_pair, pair_proposed, send, send_all,
  with_server,
}
import ../refusal { Refusal }

with scenarios

test "a member who floods the server with changes is slowed, and nobody else is" {
  with_server(() => {
    for name in ["ann", "bo"] { join(name) }
    expect not send("ann", "DROP 1\n".repeat(300)).contains("ERR slow")
    expect send("ann", "HAVE red cotton 5x5") == Refusal.slow.line()
    expect send("bo", "HAVE red cotton 5x5") == "OK piece 1"
    wait(2m)
    expect send("ann", "HAVE red cotton 5x5") == "OK piece 2"
  })
}

test "a member may make 2,000 changes a day over all of her connections, and nobody else is slowed" {
  with_server(() => {
    for name in ["ann", "bo"] { join(name) }
    _ = log_in("phone", "ann")
    for minute in 0..10 {
      lines = List.filled_by(200, i => {
        if i % 2 == 0 { "HAVE red cotton 9x9" } else { "DROP {100 * minute + i / 2 + 1}" }
      })

      replies = send_all(["ann", "phone"][minute % 2], lines)
      expect replies.count(reply => reply.starts_with("OK")) == 200
      wait(1m)
    }

    wait(2m)
    expect log_in("again", "Ann") == "OK welcome, ann"
    expect send("again", "HAVE red cotton 9x9") == Refusal.slow.line()
    expect send("again", "LIST") == "OK"
    expect send("bo", "HAVE red cotton 9x9") == "OK piece 1001"
    wait(25h)
    expect send("again", "HAVE red cotton 9x9") == "OK piece 1002"
  })
}

test "tries that were too fast don't use up her day" {
  with_server(() => {
    join("ann")
    replies = send_all("ann", List.filled(2_500, Text("DROP 1")))
    expect replies
      == List.filled(300, Refusal.missing.line()) + List.filled(2_200, Refusal.slow.line())
    wait(2m)
    expect send("ann", "HAVE red cotton 9x9") == "OK piece 1"
  })
}

fn use_up_day(connection: Str) {
  for _ in 0..7 {
    _ = send_all(connection, List.filled(300, Text("DROP 0")))
    wait(61s)
  }
}

test "past her day's limit nothing is saved, but she still looks, hears and is offered rings" {
  with_server(() => {
    join_and_send("ann", cotton(has: "red", needs: "blue"))
    use_up_day("ann")

    join_and_send("bo", cotton(has: "blue", needs: "red"))
    wait(2s)
    expect listen("ann") == pair_proposed
    expect send("ann", "SHOW 1").starts_with("- ring 1 (ann, bo): waiting for ann, bo\n")

    wait(23h + 50m)
    saved = stored_rows()
    expect send_all("ann", Try.all.map(each => Text(each.line)))
      == List.filled(7, Refusal.slow.line())
    expect stored_rows() == saved
    wait(3m)
    expect send("ann", "AGREE 1") == "OK"
  })
}

table Try | line: Str {
  have    | "HAVE tan wool 1x1"
  need    | "NEED tan silk 1x1"
  resize  | "RESIZE 5 2x2"
  drop    | "DROP 5"
  say     | "SAY 1 Tuesday?"
  agree   | "AGREE 1"
  reject  | "REJECT 1"
}

// No twelve of these add up to nearly a minute or nearly a day, where a save's own time would tell.
table Gap | time: Duration {
  minutes | 2m
  moment  | 1ms
  hours   | 7h
  long    | 23h
}

data Burst { after: Gap, kind: Try, size: Size } where 1 <= size <= 400

test "a try is slowed exactly when she has had 300 in the last minute or 2,000 in the last day" (
  bursts: [Burst; 12],
) {
  nearly_a_day = List.filled(6, Burst { after: :minutes, kind: :drop, size: 300 })
  with_server(() => {
    open_pair()
    _ = log_in("phone", "ann")
    var tried_at = List.filled(2, checkpoint().at)  // She has listed a piece and a need.
    for i, burst in nearly_a_day + bursts[..] {
      wait(burst.after.time, jumps: 2)
      now = checkpoint().at
      allowed = min(
        min(burst.size, 300 - tried_at.count(at => now - at < 60_000)),
        2_000 - tried_at.count(at => now - at < 86_400_000),
      )
      replies = send_all(["ann", "phone"][i % 2], List.filled(burst.size, Text(burst.kind.line)))
      expect replies.map(reply => reply != Refusal.slow.line())
        == List.filled_by(burst.size, n => n < allowed)
      tried_at.grow_by(allowed, now)
    }
  })
}

test "connections that send at once can't take her past her day's limit" {
  with_server(() => {
    join("ann")
    for _ in 0..9 {
      _ = send_all("ann", List.filled(222, Text("DROP 0")))
      wait(61s)
    }

    phones = ["a", "b", "c", "d"]
    for phone in phones { _ = log_in(phone, "ann") }
    replies = simulate(only: [], () => tasks.map(phones, phone => send(phone, Try.have.line)))
    expect replies.sorted() == List.filled(2, Refusal.slow.line()) + ["OK piece 1", "OK piece 2"]
  })
}

test "a change that was slow to save counts for a day from when it was saved" {
  with_server(() => {
    join("ann")
    set_disk_fault(:slow(20s))
    expect send_all("ann", ["HAVE red cotton 9x9"]) == ["OK piece 1"]
    saved_at = checkpoint().at
    set_disk_fault(:ok)
    use_up_day("ann")

    wait(24h - 10s - Duration.from_ms(checkpoint().at - saved_at))
    expect send("ann", "HAVE red cotton 9x9") == Refusal.slow.line()
    wait(10s)
    expect send("ann", "HAVE red cotton 9x9") == "OK piece 2"
  })
}
