// Correcting a listing that a ring holds, which withdraws that ring.
import tasks
import server/scenarios { power_loss, start, wait }
import ../main {
  check_saved_whole, cotton, join_and_send, listen, log_in, news_at_login, offer_reds, open_pair,
  open_twins, send, send_all, send_and_wait, shown, uncut_list, with_server,
}
import ../refusal { Refusal }

with scenarios

// Ring 1 is Ann's and Bo's, and he has agreed. Cy's newer need could have Bo's blue too.
fn open_pair_with_rival() {
  join_and_send("ann", ["HAVE red cotton 18x22", "NEED blue cotton 9x9"])
  join_and_send("bo", ["HAVE blue cotton 9x9", "NEED red cotton 10x10"])
  expect send("bo", "AGREE 1") == "OK"
  join_and_send("cy", ["HAVE red cotton 10x10", "NEED blue cotton 9x9"])
}

test "correcting a held piece withdraws its ring, which comes back ahead of a newer need" {
  with_server(() => {
    open_pair_with_rival()
    expect send("ann", "RESIZE 1 18x22") == "OK"
    expect send("bo", "RESIZE 1 5x5") == Refusal.missing.line()
    expect send("ann", "RINGS") == "- ring 1 (ann, bo): waiting for ann\nOK"

    expect send("ann", "RESIZE 1 17.5x21") == "OK"
    wait(2s)
    expect listen("bo") == """
      * ring 1: ann corrects a size, so its pieces and needs are free again
      * ring 2: proposed, so AGREE 2 or REJECT 2
      * ring 2: ann hands bo red cotton 17.5x21 (piece 1 for need 4)
      * ring 2: bo hands ann blue cotton 9x9 (piece 3 for need 2)
      """
    expect listen("cy") == ""

    power_loss()
    start([])
    _ = log_in("again", "ann")
    expect send_all("again", ["AGREE 1", "REJECT 1", "SAY 1 Sorry"])
      == List.filled(3, Refusal.closed.line())
    expect send("again", "RINGS")
      == "- ring 1 (ann, bo): withdrawn by ann\n- ring 2 (ann, bo): waiting for ann, bo\nOK"
    expect send("again", "SHOW 1") == """
      - ring 1 (ann, bo): withdrawn by ann
      - ring 1: ann hands bo red cotton 18x22 (piece 1 for need 4)
      - ring 1: bo hands ann blue cotton 9x9 (piece 3 for need 2)
      OK
      """
    expect news_at_login("rival", "cy") == ""
    expect send("rival", "RINGS") == "OK"
  })
}

test "if her corrected piece is too small, her partner is matched with someone else" {
  with_server(() => {
    open_pair_with_rival()
    expect send("ann", "RESIZE 1 9x9") == "OK"
    wait(2s)
    expect send("bo", "RINGS")
      == "- ring 1 (ann, bo): withdrawn by ann\n- ring 2 (bo, cy): waiting for bo, cy\nOK"
    expect send("ann", "LIST") == "- piece 1: red cotton 9x9\n- need 2: blue cotton 9x9\nOK"
  })
}

test "a withdrawn ring comes back with the same handovers, but a rejected one doesn't" {
  with_server(() => {
    join_and_send("ann", [
      "HAVE red cotton 44x36 cut",
      "NEED blue cotton 9x9",
      "NEED green cotton 9x9",
    ])
    join_and_send("bo", ["HAVE blue cotton 9x9", "NEED red cotton 10x10"])
    join_and_send("cy", ["HAVE green cotton 9x9", "NEED red cotton 20x20"])
    for name in ["ann", "bo"] { expect send(name, "AGREE 1") == "OK" }
    wait(2s)
    hands = Text("ann hands cy red cotton 20x20 (cut from piece 8 for need 7)")
    expect shown(2)[..2] == [hands, "ann keeps red cotton 44x6 and 24x20"]

    expect send("ann", "RESIZE 8 42x24") == "OK"
    wait(2s)
    expect shown(3)[..2] == [hands, "ann keeps red cotton 42x4 and 22x20"]

    expect send("cy", "REJECT 3") == "OK"
    expect send("ann", "RESIZE 8 40x24") == "OK"
    wait(5s)
    expect send("cy", "RINGS")
      == "- ring 2 (ann, cy): withdrawn by ann\n- ring 3 (ann, cy): rejected by cy\nOK"
  })
}

test "when the last agreement and a correction come at once, exactly one counts" {
  with_server(() => {
    open_pair()
    expect send("ann", "AGREE 1") == "OK"
    replies = simulate(
      only: [],
      () => tasks.all(() => send("bo", "AGREE 1"), () => send("ann", "RESIZE 2 9x20")),
    )
    wait(2s)
    seen = (replies, send("bo", "RINGS"))
    expect seen == (("OK", Refusal.missing.line()), "- ring 1 (ann, bo): swapped\nOK")
      or seen
        == (
          (Refusal.closed.line(), "OK"),
          "- ring 1 (ann, bo): withdrawn by ann\n- ring 2 (ann, bo): waiting for ann, bo\nOK",
        )
  })
}

test "whatever fails, a correction is saved with its withdrawal or not at all" {
  with_server(() => {
    offer_reds(["44x36 cut"])
    corrected = "- piece 1: red cotton 5x5 cut\n- need 2: blue linen 9x9\nOK"
    check_saved_whole(
      simulate(() => send("ann", "RESIZE 1 5x5")),
      saved: ("- ring 1 (ann, bo): withdrawn by ann\nOK", corrected),
      unsaved: ("- ring 1 (ann, bo): waiting for ann, bo\nOK", uncut_list),
    )
  })
}

// Ring 1 is Ann's, Bo's and Cy's, and waits only for Cy, who has said something.
fn open_trio() {
  join_and_send("ann", cotton(has: "red", needs: "gold", size: "9x9"))
  join_and_send("bo", cotton(has: "blue", needs: "red", size: "9x9"))
  join_and_send("cy", cotton(has: "gold", needs: "blue", size: "9x9"))
  for name in ["ann", "bo"] { expect send(name, "AGREE 1") == "OK" }
  expect send("cy", "SAY 1 Tuesday?") == "OK"
}

test "a withdrawn ring comes back without its agreements or its talk" {
  with_server(() => {
    open_trio()
    expect send("bo", "RESIZE 4 8x8") == "OK"
    wait(2s)
    expect send("ann", "RINGS") == """
      - ring 1 (ann, bo, cy): withdrawn by bo
      - ring 2 (ann, bo, cy): waiting for ann, bo, cy
      OK
      """
    expect shown(1)[3..] == ["cy says: Tuesday?"]
    expect shown(2) == shown(1)[..3]
  })
}

test "a withdrawn ring has no priority, so its oldest need may get a shorter one with a newcomer" {
  with_server(() => {
    open_trio()
    join_and_send("di", cotton(has: "gold", needs: "red", size: "9x9"))
    expect send("bo", "RESIZE 4 8x8") == "OK"
    wait(2s)
    expect send("ann", "RINGS")
      == "- ring 1 (ann, bo, cy): withdrawn by bo\n- ring 2 (ann, di): waiting for ann, di\nOK"
    expect send("bo", "LIST") == "- piece 3: blue cotton 9x9\n- need 4: red cotton 8x8\nOK"
    expect send("cy", "LIST") == "- piece 5: gold cotton 9x9\n- need 6: blue cotton 9x9\nOK"
  })
}

test "a withdrawn ring doesn't come back if its twin was rejected" {
  with_server(() => {
    open_twins()
    expect send_all("ann", ["REJECT 1", "RESIZE 6 8x8"]) == ["OK", "OK"]
    wait(5s)
    expect send("ann", "RINGS")
      == "- ring 1 (ann, bo): rejected by ann\n- ring 2 (ann, bo): withdrawn by ann\nOK"
  })
}

test "after many withdrawals, RINGS has her open rings and her latest fifty, and SHOW has all" {
  with_server(() => {
    join_and_send("ann", cotton(has: "red", needs: "blue", size: "9x9"))
    join_and_send("bo", cotton(has: "blue", needs: "red", size: "9x9"))
    send_and_wait("ann", cotton(has: "tan", needs: "gold", size: "9x9"))
    join_and_send("cy", cotton(has: "gold", needs: "tan", size: "9x9"))
    for length in 10..=60 { send_and_wait("ann", ["RESIZE 5 9x{length}"]) }

    expect send("ann", "RINGS")
      == "- ring 1 (ann, bo): waiting for ann, bo\n"
        + List.filled_by(49, i => "- ring {4 + i} (ann, cy): withdrawn by ann\n").join("")
        + "- ring 53 (ann, cy): waiting for ann, cy\nOK"
    expect shown(2)[0] == "ann hands cy tan cotton 9x9 (piece 5 for need 8)"
  })
}
