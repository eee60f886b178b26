// Offering a piece that may be cut.
import server/scenarios { wait }
import ../main { exchange, join, listen, offer_reds, send, shown, with_server }
import ../refusal { Refusal }

with scenarios

test "only a piece can be marked cut, and only once" {
  with_server(() => {
    join("ann")
    for line in [
      "NEED red cotton 9x9 cut",
      "HAVE red cotton 9x9 turn",
      "HAVE red cotton 9x9 cut cut",
    ] {
      expect send("ann", line) == Refusal.usage.line()
    }

    expect send("ann", "HAVE red cotton 9x9 Cut") == "OK piece 1"
    expect send("ann", "LIST") == "- piece 1: red cotton 9x9 cut\nOK"
    expect send("ann", "HELP").contains("HAVE color material WxL [cut]")
  })
}

test "news of a cut says what she hands over and what she keeps" {
  handovers = """
    * ring 1: ann hands bo red cotton 10x10 (cut from piece 1 for need 4)
    * ring 1: ann keeps red cotton 44x26 and 34x10
    * ring 1: bo hands ann blue linen 9x9 (piece 3 for need 2)
    """
  with_server(() => {
    offer_reds(["44x36 cut"])
    expect listen("bo") == "* ring 1: proposed, so AGREE 1 or REJECT 1\n{handovers}"
    expect send("ann", "AGREE 1") == "OK"
    expect exchange("bo", "AGREE 1\n").ends_with("so it's a swap\n{handovers}")
  })
}

test "SHOW has each kind of cut" {
  (red, needed, handed, kept) = each(
    (
      "12x30 cut",
      "24x10 turn",
      "10x24 (cut from piece 1 for need 4, turned sideways)",
      "12x6 and 2x24",
    ),
    ("44x36 CUT", "24x10 turn", "24x10 (cut from piece 1 for need 4)", "44x26 and 20x10"),
    ("22x18 cut", "20.001x9", "22x9 (cut from piece 1 for need 4)", "22x9"),
    ("42x2.5 cut", "10x2", "10x2.5 (cut from piece 1 for need 4)", "32x2.5"),
  )
  with_server(() => {
    offer_reds([red], needed)
    expect shown(1) == [
      "ann hands bo red cotton {handed}",
      "ann keeps red cotton {kept}",
      "bo hands ann blue linen 9x9 (piece 3 for need 2)",
    ]
  })
}

test "a piece goes whole if it isn't marked, or if only slivers would be left" {
  (size, mark) = each(("11x11", "cut"), ("44x36", ""))
  with_server(() => {
    offer_reds(["{size} {mark}"])
    expect shown(1) == [
      "ann hands bo red cotton {size} (piece 1 for need 4)",
      "bo hands ann blue linen 9x9 (piece 3 for need 2)",
    ]

    for name in ["ann", "bo"] { expect send(name, "AGREE 1") == "OK" }
    expect send("ann", "LIST") == "OK"
  })
}

test "a piece isn't cut sideways unless she allows it" {
  with_server(() => {
    offer_reds(["12x30 cut"], "24x10")
    expect send("ann", "RINGS") == "OK"
  })
}

test "a rejected size isn't offered again from any piece, but a newer need's size is" {
  with_server(() => {
    offer_reds(["44x36 cut"])
    expect send("bo", "REJECT 1") == "OK"
    expect send("ann", "LIST") == "- piece 1: red cotton 44x36 cut\n- need 2: blue linen 9x9\nOK"
    _ = send("ann", "HAVE red cotton 22x18 cut\nHAVE red cotton 10x10")
    wait(2s)
    expect send("ann", "RINGS") == "- ring 1 (ann, bo): rejected by bo\nOK"

    expect send("bo", "NEED red cotton 12x12") == "OK need 7"
    wait(2s)
    expect shown(2)[..2] == [
      "ann hands bo red cotton 12x12 (cut from piece 5 for need 7)",
      "ann keeps red cotton 22x6 and 10x12",
    ]
  })
}

test "her smallest piece is offered, whether or not it may be cut" {
  with_server(() => {
    offer_reds(["44x72", "22x18 cut", "18x22"])
    expect shown(1)[..2] == [
      "ann hands bo red cotton 10x10 (cut from piece 2 for need 6)",
      "ann keeps red cotton 22x8 and 12x10",
    ]
  })

  with_server(() => {
    offer_reds(["44x72", "22x18 cut", "18x22", "12x12"])
    expect shown(1)[0] == "ann hands bo red cotton 12x12 (piece 4 for need 7)"
  })
}
