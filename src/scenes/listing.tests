// Listing and dropping pieces and needs, and when those are refused.
import runtime
import server/scenarios { set_disk_fault, stored_rows }
import ../main { dial, join, join_and_send, open_pair, send, with_server }
import ../refusal { Refusal }

with scenarios

test "a member lists and drops her own pieces and needs, and nobody else's" {
  with_server(() => {
    for name in ["ann", "bo"] { join(name) }
    expect send("ann", "HAVE Red Cotton 18x22.50") == "OK piece 1"
    expect send("ann", "need sky-blue linen 5x9 turn") == "OK need 2"
    expect send("ann", "LIST")
      == "- piece 1: red cotton 18x22.5\n- need 2: sky-blue linen 5x9 turn\nOK"

    expect send("bo", "LIST") == "OK"
    expect send("bo", "DROP 2") == Refusal.missing.line()
    expect send("ann", "DROP 2") == "OK"
    expect send("ann", "DROP 2") == Refusal.missing.line()
    expect send("ann", "NEED red wool 1x1") == "OK need 3"
  })
}

test "a stranger can't list anything" {
  with_server(() => {
    dial("stranger")
    expect send("stranger", each("HAVE red cotton 5x5", "RESIZE 1 5x5", "LIST"))
      == Refusal.stranger.line()
  })
}

test "a size with a sign or an exponent is refused, and changes nothing" {
  with_server(() => {
    join_and_send("ann", ["HAVE red cotton 18x22"])
    saved = stored_rows()
    for line in [
      "HAVE red cotton 1e2x5",
      "NEED red cotton 5x1e-2",
      "HAVE red cotton +5x5",
      "RESIZE 1 1E2x5",
    ] {
      expect send("ann", line) == Refusal.size.line()
    }

    expect stored_rows() == saved
    for (typed, size) in [
      (".5x5", "0.5x5"),
      ("09x9", "9x9"),
      ("9X9", "9x9"),
      ("2.5000x9", "2.5x9"),
    ] {
      expect send("ann", "RESIZE 1 {typed}") == "OK"
      expect send("ann", "LIST") == "- piece 1: red cotton {size}\nOK"
    }
  })
}

test "a member may list fifty pieces and fifty needs" {
  with_server(() => {
    for name in ["ann", "bo"] { join(name) }
    _ = send("ann", "HAVE red cotton 5x5\n".repeat(49) + "NEED red wool 5x5\n".repeat(49))
    expect send("ann", "HAVE red cotton 5x5") == "OK piece 99"
    expect send("ann", "NEED red wool 5x5") == "OK need 100"
    expect send("ann", each("HAVE red silk 5x5", "NEED red silk 5x5")) == Refusal.many.line()
    expect send("bo", "HAVE red silk 5x5") == "OK piece 101"
  })
}

test "a listing that can't be saved is refused" {
  with_server(() => {
    join("ann")
    set_disk_fault(:full)
    expect send("ann", "HAVE red cotton 5x5") == Refusal.busy.line()
    set_disk_fault(:ok)
    expect send("ann", "LIST") == "OK"
  })
}

test "short of memory, only the changes that add data are refused" {
  with_server(() => {
    open_pair()
    expect send("ann", "HAVE tan wool 1x1") == "OK piece 5"
    dial("cy")
    saved = stored_rows()

    runtime.simulate_memory_shortage(true)
    lines = ["HAVE a a 1x1", "NEED a a 1x1", "RESIZE 1 9x9", "SAY 1 Hi", "AGREE 1", "REJECT 1"]
    for line in lines { expect send("ann", line) == Refusal.busy.line() }
    expect send("cy", "JOIN cy flying geese") == Refusal.busy.line()
    expect stored_rows() == saved
    expect send("bo", "RESIZE 1 9x9") == Refusal.missing.line()
    for line in ["RESIZE 1 10x20", "DROP 5"] { expect send("ann", line) == "OK" }
  })
}
