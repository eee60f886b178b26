// Correcting the size of a listing.
import sim
import tasks
import server/scenarios { power_loss, set_disk_fault, start, wait }
import ../main {
  check_saved_whole, join, join_and_send, listen, log_in, offer_reds, send, send_all, shown,
  uncut_list, with_server,
}
import ../refusal { Refusal }

with scenarios

test "a correction changes only the size, uses no number, and outlasts a power failure" {
  corrected = "- piece 1: red cotton 17.5x21 cut\n- need 2: blue linen 20x12 turn\nOK"
  with_server(() => {
    join_and_send("ann", ["HAVE red cotton 18x22 cut", "NEED blue linen 24x12 turn"])
    for line in ["RESIZE 1 17.5x21", "resize 2 20x12", "RESIZE 2 20x12"] {
      expect send("ann", line) == "OK"
    }

    expect send("ann", "LIST") == corrected
    power_loss()
    start([])
    _ = log_in("again", "ann")
    expect send("again", "LIST") == corrected
    expect send("again", "HAVE tan wool 1x1") == "OK piece 3"
    expect send("again", "HELP").contains("RESIZE number WxL")
  })
}

test "a corrected need keeps its place in line" {
  with_server(() => {
    join_and_send("ann", ["HAVE red cotton 9x9", "NEED blue linen 30x30"])
    join_and_send("cy", ["HAVE red cotton 9x9", "NEED blue linen 9x9"])
    expect send("ann", "RESIZE 2 10x10") == "OK"
    join_and_send("bo", ["HAVE blue linen 12x12", "NEED red cotton 9x9"])
    expect shown(1) == [
      "ann hands bo red cotton 9x9 (piece 1 for need 6)",
      "bo hands ann blue linen 12x12 (piece 5 for need 2)",
    ]
    expect send("cy", "RINGS") == "OK"
  })
}

test "a corrected piece is matched with nothing more sent, and its leftovers can be corrected" {
  with_server(() => {
    offer_reds(["4x36 cut"])
    wait(5s)
    expect send("ann", "RINGS") == "OK"
    expect send("ann", "RESIZE 1 44x36") == "OK"
    expect listen("bo") == """
      * ring 1: proposed, so AGREE 1 or REJECT 1
      * ring 1: ann hands bo red cotton 10x10 (cut from piece 1 for need 4)
      * ring 1: ann keeps red cotton 44x26 and 34x10
      * ring 1: bo hands ann blue linen 9x9 (piece 3 for need 2)
      """

    for name in ["ann", "bo"] { expect send(name, "AGREE 1") == "OK" }
    expect send("ann", "RESIZE 6 33.5x10") == "OK"
    expect send("ann", "LIST")
      == "- piece 5: red cotton 44x26 cut\n- piece 6: red cotton 33.5x10 cut\nOK"
    expect send("ann", "RESIZE 1 44x36") == Refusal.missing.line()
  })
}

test "a piece isn't offered at the size that it used to have" {
  with_server(() => {
    join_and_send("ann", ["HAVE red cotton 18x22", "NEED blue linen 9x9", "RESIZE 1 9x22"])
    join_and_send("bo", ["HAVE blue linen 9x9", "NEED red cotton 10x10"])
    wait(5s)
    expect send("ann", "RINGS") == "OK"
  })
}

test "a full list can be corrected" {
  with_server(() => {
    join_and_send("ann", List.filled_by(100, i => "{["HAVE", "NEED"][i / 50]} red cotton 9x9"))
    expect send_all("ann", ["RESIZE 1 5x5", "RESIZE 100 5x5"]) == ["OK", "OK"]
  })
}

test "a correction is refused for its words, then its size, then its number, and changes nothing" {
  with_server(() => {
    join_and_send("ann", ["HAVE red cotton 18x22"])
    join("bo")
    for rest in ["", "1", "one 5x5", "1 5x5 cut", "one big", "9 big cut"] {
      expect send("ann", "RESIZE {rest}") == Refusal.usage.line()
    }

    for rest in ["1 0x5", "1 100001x5", "1 5x5.0001", "9 big"] {
      expect send("ann", "RESIZE {rest}") == Refusal.size.line()
    }

    for (name, rest) in [("ann", "9 5x5"), ("bo", "1 5x5"), ("bo", "1 18x22")] {
      expect send(name, "RESIZE {rest}") == Refusal.missing.line()
    }

    expect send("ann", "LIST") == "- piece 1: red cotton 18x22\nOK"
  })
}

test "a correction that's refused, or is to the same size, withdraws nothing" {
  with_server(() => {
    offer_reds(["44x36 cut"])
    expect send("bo", "AGREE 1") == "OK"
    for rest in ["1 5x5", "1 43x35", "1 45x37", "2 8x8", "2 10x10"] {
      expect send("bo", "RESIZE {rest}") == Refusal.missing.line()
    }

    expect send("ann", "RESIZE 1 0x35") == Refusal.size.line()
    set_disk_fault(:full)
    expect send("ann", "RESIZE 1 43x35") == Refusal.busy.line()
    set_disk_fault(:ok)
    wait(5s)

    expect send_all("ann", ["RESIZE 1 44x36", "RESIZE 2 9.0x9"]) == ["OK", "OK"]
    expect send("ann", "LIST") == uncut_list
    expect send("ann", "RINGS") == "- ring 1 (ann, bo): waiting for ann\nOK"

    // The corrected piece would give Bo the same 10x10, so only his own correction brings a ring.
    expect send_all("ann", ["REJECT 1", "RESIZE 1 43x35"]) == ["OK", "OK"]
    wait(5s)
    expect send("ann", "RINGS") == "- ring 1 (ann, bo): rejected by ann\nOK"
    expect send("bo", "RESIZE 4 9x9") == "OK"
    wait(2s)
    expect shown(1)[1] == "ann keeps red cotton 44x26 and 34x10"
    expect shown(2)[1] == "ann keeps red cotton 43x26 and 34x9"
  })
}

test "when a correction comes as its ring opens, the ring is withdrawn or never opened" {
  with_server(() => {
    join_and_send("ann", ["HAVE red cotton 18x22", "NEED blue linen 9x9"])
    join_and_send("bo", ["HAVE blue linen 9x9"])
    (_, reply) = simulate(
      only: [],
      () => tasks.all(
        () => send("bo", "NEED red cotton 10x10"),
        () => {
          wait(Duration.from_ms(990 + Sim.below(30)))
          send("ann", "RESIZE 1 9x22")
        },
      ),
    )
    wait(5s)
    expect reply == "OK"
    expect send("ann", "LIST") == "- piece 1: red cotton 9x22\n- need 2: blue linen 9x9\nOK"
    expect send("ann", "RINGS") is "OK" | "- ring 1 (ann, bo): withdrawn by ann\nOK"
  })
}

test "whatever fails, a listing has its old size or its new one, and a confirmed one is kept" {
  with_server(() => {
    join_and_send("ann", ["NEED blue linen 24x12 turn"])
    check_saved_whole(
      simulate(() => send("ann", "RESIZE 1 20x12")),
      saved: ("OK", "- need 1: blue linen 20x12 turn\nOK"),
      unsaved: ("OK", "- need 1: blue linen 24x12 turn\nOK"),
    )
  })
}
