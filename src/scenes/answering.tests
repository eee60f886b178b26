// Agreeing to a ring, and rejecting one.
import tasks
import server/scenarios { close, power_loss, set_disk_fault, start, wait, write_bytes }
import ../main {
  check_saved_whole, cotton, join, join_and_send, log_in, open_pair, open_twins, send, with_server,
}
import ../refusal { Refusal }

with scenarios

test "a swap waits for everyone, and then takes its pieces and needs off the lists" {
  with_server(() => {
    open_pair()
    join("di")
    expect send("di", each("AGREE 1", "REJECT 1")) == Refusal.missing.line()
    expect send("ann", "AGREE 1") == "OK"
    expect send("ann", "AGREE 1") == Refusal.agreed.line()
    expect send("ann", "DROP 1") == Refusal.held.line()
    expect send("bo", "RINGS") == "- ring 1 (ann, bo): waiting for bo\nOK"

    expect send("bo", "AGREE 1") == "OK"
    expect send("ann", "RINGS") == "- ring 1 (ann, bo): swapped\nOK"
    expect send("ann", "REJECT 1") == Refusal.closed.line()
    for name in ["ann", "bo"] { expect send(name, "LIST") == "OK" }
  })
}

test "a rejected ring doesn't come back after a restart or a new listing, but a changed one does" {
  with_server(() => {
    open_pair()
    expect send("bo", "REJECT 1") == "OK"
    power_loss()
    start([])
    _ = log_in("again", "ann")
    _ = send("again", "DROP 1\nDROP 2\nHAVE red cotton 10x20\nNEED blue cotton 9x9 turn")
    wait(2s)
    expect send("again", "RINGS") == "- ring 1 (ann, bo): rejected by bo\nOK"

    expect send("again", "HAVE red cotton 11x20") == "OK piece 7"
    wait(2s)
    expect send("again", "SHOW 2").contains("ann hands bo red cotton 11x20")
  })
}

test "after a rejection, the piece goes to whoever has waited longest" {
  with_server(() => {
    open_pair()
    for name in ["cy", "di"] { join_and_send(name, cotton(has: "blue", needs: "red")) }
    expect send("bo", "REJECT 1") == "OK"
    wait(2s)
    expect send("cy", "RINGS") == "- ring 2 (ann, cy): waiting for ann, cy\nOK"
    expect send("di", "RINGS") == "OK"
  })
}

test "rejecting a ring leaves its twin open, and the twin's swap doesn't undo the rejection" {
  rejected = "- ring 1 (ann, bo): rejected by ann"
  with_server(() => {
    open_twins()
    expect send("ann", "REJECT 1") == "OK"
    expect send("ann", "RINGS") == "{rejected}\n- ring 2 (ann, bo): waiting for ann, bo\nOK"

    for name in ["ann", "bo"] { expect send(name, "AGREE 2") == "OK" }
    wait(5s)
    expect send("ann", "RINGS") == "{rejected}\n- ring 2 (ann, bo): swapped\nOK"
    expect send("ann", "LIST") == "- piece 1: red cotton 9x9\n- need 2: blue cotton 9x9\nOK"
  })
}

test "when the last agreement and a rejection come at once, exactly one counts" {
  with_server(() => {
    open_pair()
    expect send("ann", "AGREE 1") == "OK"
    (agreed, rejected) = simulate(
      only: [],
      () => tasks.all(() => send("bo", "AGREE 1"), () => send("ann", "REJECT 1")),
    )
    expect [agreed, rejected].sorted() == [Refusal.closed.line(), "OK"]
    expect send("bo", "RINGS").contains(if agreed == "OK" { "swapped" } else { "rejected by ann" })
    expect (send("bo", "LIST") == "OK") == (agreed == "OK")
  })
}

fn check_swap_is_whole(send_last_agreement: fn() -> Text) {
  held = "- piece 1: red cotton 10x20 (in ring 1)\n- need 2: blue cotton 10x20 (in ring 1)\nOK"
  with_server(() => {
    open_pair()
    expect send("ann", "AGREE 1") == "OK"
    check_saved_whole(
      send_last_agreement(),
      saved: ("- ring 1 (ann, bo): swapped\nOK", "OK"),
      unsaved: ("- ring 1 (ann, bo): waiting for bo\nOK", held),
    )
  })
}

test "whatever fails, a swap happens whole or not at all, and a confirmed one is kept" {
  check_swap_is_whole(() => simulate(() => send("bo", "AGREE 1")))
}

// Returns while Bo's agreement is being saved.
fn begin_slow_agreement() {
  _ = send("bo", "LIST")  // Otherwise the slow save would be of what he's been told.
  set_disk_fault(:slow(700ms))
  expect write_bytes("bo", "AGREE 1\n", 400ms).bytes().is_empty()
}

test "a swap is whole when its connection is reset during a slow save" {
  check_swap_is_whole(() => {
    begin_slow_agreement()
    close("bo")
    ""
  })
}

test "a swap is whole when the power fails during a slow save" {
  check_swap_is_whole(() => {
    begin_slow_agreement()
    power_loss()
    set_disk_fault(:ok)
    start([])
    ""
  })
}
