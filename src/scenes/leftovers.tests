// What's listed once a piece has been cut.
import tasks
import server/scenarios { power_loss, start, wait }
import ../main {
  check_saved_whole, join, log_in, offer_reds, send, send_all, shown, uncut_list, with_server,
}
import ../refusal { Refusal }

with scenarios

const leftover_list = "- piece 5: red cotton 44x26 cut\n- piece 6: red cotton 34x10 cut\nOK"

test "leftovers are listed once everyone agrees, in the order shown, and outlast a power failure" {
  (first, last) = each(("ann", "bo"), ("bo", "ann"))
  (linen, bo_list) = each(("9x9", "OK"), ("9x20 cut", "- piece 7: blue linen 9x11 cut\nOK"))
  with_server(() => {
    offer_reds(["44x36 cut"], linen: linen)
    expect send(first, "AGREE 1") == "OK"
    expect send("ann", "LIST") == uncut_list
    expect send(last, "AGREE 1") == "OK"
    expect send("ann", "LIST") == leftover_list
    expect send("bo", "LIST") == bo_list

    power_loss()
    start([])
    _ = log_in("again", "ann")
    expect send("again", "AGREE 1") == Refusal.closed.line()
    expect send("again", "LIST") == leftover_list
  })
}

test "a piece serves one ring at a time, and its leftovers are matched with nothing more sent" {
  with_server(() => {
    offer_reds(["44x36 cut"])
    join("cy")
    _ = send("ann", "NEED green wool 9x9")
    _ = send("cy", "HAVE green wool 9x9\nNEED red cotton 10x10")
    wait(5s)
    expect send("cy", "RINGS") == "OK"

    for name in ["ann", "bo"] { expect send(name, "AGREE 1") == "OK" }
    wait(2s)
    expect shown(2)[..2] == [
      "ann hands cy red cotton 10x10 (cut from piece 9 for need 7)",
      "ann keeps red cotton 24x10",
    ]
    expect send("ann", "LIST").contains("- piece 8: red cotton 44x26 cut\n")
  })
}

test "leftovers never take her past fifty pieces, and one that isn't listed takes no number" {
  (others, reds) = each(
    (49, "- piece 54: red cotton 34x10 cut"),
    (48, "- piece 53: red cotton 44x2 cut\n- piece 54: red cotton 34x10 cut"),
  )
  with_server(() => {
    offer_reds(["44x12 cut"])
    _ = send_all("ann", List.filled(others, Text("HAVE tan wool 1x1")))
    for name in ["ann", "bo"] { expect send(name, "AGREE 1") == "OK" }

    listed = send("ann", "LIST")
    expect listed.count("- piece") == 50
    expect listed.lines().filter(line => line.contains("red")).join("\n") == reds
    expect shown(1)[1] == "ann keeps red cotton 44x2 and 34x10"
    expect send("bo", "HAVE tan wool 1x1") == "OK piece 55"
  })
}

test "leftovers use none of her minute or her day" {
  with_server(() => {
    offer_reds(["44x36 cut"])
    for _ in 0..6 {
      _ = send_all("ann", List.filled(283, Text("DROP 0")))
      wait(61s)
    }

    // With her two listings that was 1,700 tries, so both limits now allow just 300.
    for name in ["bo", "ann"] { expect send(name, "AGREE 1") == "OK" }
    expect send_all("ann", List.filled(300, Text("DROP 0")))
      == List.filled(299, Refusal.missing.line()) + [Refusal.slow.line()]
    expect send("ann", "LIST") == leftover_list
  })
}

test "when agreements come at once, even twice, the leftovers are listed once" {
  with_server(() => {
    offer_reds(["44x36 cut"])
    _ = log_in("phone", "bo")
    replies =
      simulate(only: [], () => tasks.map(["ann", "bo", "phone"], who => send(who, "AGREE 1")))
    expect replies.count(reply => reply == "OK") == 2
    expect send("ann", "LIST") == leftover_list
  })
}

test "when a new piece and a leftover want her last place at once, one of them gets it" {
  with_server(() => {
    offer_reds(["44x36 cut"])
    _ = send_all("ann", List.filled(48, Text("HAVE tan wool 1x1")))
    expect send("ann", "AGREE 1") == "OK"
    (agreed, added) = simulate(
      only: [],
      () => tasks.all(() => send("bo", "AGREE 1"), () => send("ann", "HAVE tan wool 1x1")),
    )
    listed = send("ann", "LIST")
    expect agreed == "OK" and listed.count("- piece") == 50
    expect listed.count("red") == if added == Refusal.many.line() { 2 } else { 1 }
  })
}

test "whatever fails, a swap is saved with its leftovers or not at all" {
  with_server(() => {
    offer_reds(["44x36 cut"])
    expect send("ann", "AGREE 1") == "OK"
    check_saved_whole(
      simulate(() => send("bo", "AGREE 1")),
      saved: ("- ring 1 (ann, bo): swapped\nOK", leftover_list),
      unsaved: ("- ring 1 (ann, bo): waiting for bo\nOK", uncut_list),
    )
  })
}
